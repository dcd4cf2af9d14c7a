// Each test changes a few things in this, which is how the first growth ends.
const wired = Situation {
  operation: :whole,
  experiment: :untouched,
  phase: :wired,
  can_grow: true,
  room: 2,
  grown_at: [2],
}

const preparing = Situation { ..wired, phase: :preparing, grown_at: [] }

test "with a whole eye, the sheet is explained, as it is at the chosen Room" {
  room = Room(each(2, 3))
  expect Situation { ..wired, experiment: :half, room, grown_at: [room] }.caption()
    == "Half the fibers have lost their match. Crowding can squeeze the whole map onto what's left."
  expect Situation { ..wired, experiment: :half, room: 1, grown_at: [1] }.caption()
    == "Half the fibers have lost their match. At Room 1, what's left has too few places for them all."
  expect Situation { ..preparing, experiment: none }.caption()
    == "Prepare the sheet as you like, and then press Grow."
}

test "on an untouched sheet, a ready-made eye is explained" {
  expect Situation { ..wired, operation: :turned }.caption()
    == "The eye has been given a half turn, but its fibers still seek their old places."
}

test "otherwise the eye and the sheet are both summed up" {
  expect Situation { ..wired, operation: :half, experiment: :half, phase: :growing }.caption()
    == "The far half of the eye is dead. The far half of the sheet has been removed."
  expect Situation { ..preparing, operation: :doubled, experiment: none }.caption()
    == "The eye's near half is doubled. You've painted the sheet. Press Grow."
  expect Situation { ..wired, operation: none, experiment: :knockout }.caption()
    == "You've operated on the eye. The sheet has no B."
}

test "fibers that grew at another Room, or an eye with no living cell, come before all of that" {
  expect Situation { ..wired, experiment: :half, room: 1, grown_at: [3] }.caption()
    == "These fibers grew at another Room. Press Regrow to see what this Room gives."
  growing = Situation { ..wired, operation: :half, experiment: none, phase: :growing }
  expect Situation { ..growing, grown_at: [2, 3] }.caption()
    == "These fibers grew partly at another Room. Press Regrow to see what this Room gives."
  expect Situation { ..preparing, operation: none, experiment: :graft, can_grow: false }.caption()
    == "No cell in the eye is alive, so nothing can grow. Revive some, or choose an eye."
}
