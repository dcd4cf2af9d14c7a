// The sentence under the title, which says what has been done to the eye and the sheet.
import ./controls { Phase }
import ./rules/experiments { Experiment }
import ./rules/operations { Operation }
import ./rules/room { Room }

const grew_elsewhere =
  "These fibers grew at another Room. Press Regrow to see what this Room gives."

const grew_partly_elsewhere =
  "These fibers grew partly at another Room. Press Regrow to see what this Room gives."

// All that a caption depends on. `grown_at` has each Room at which the fibers have done some of
// their growing.
pub data Situation {
  operation: Operation?,
  experiment: Experiment?,
  phase: Phase,
  can_grow: Bool,
  room: Room,
  grown_at: List<Room>,
}

pub fn Situation.is_of_another_room(self) -> Bool { @grown_at.any(other => other != @room) }

pub fn Situation.caption(self) -> Text {
  // Nothing else is said of a map that the chosen Room didn't make alone.
  claim if any other in @grown_at { other != @room } {
    result == grew_elsewhere or result == grew_partly_elsewhere
  }

  if @is_of_another_room() {
    return if @grown_at.has(@room) { grew_partly_elsewhere } else { grew_elsewhere }
  }

  if not @can_grow {
    return "No cell in the eye is alive, so nothing can grow. Revive some, or choose an eye."
  }

  // There's space to explain the eye or the sheet in full, or else to sum up both.
  match (@operation, @experiment) {
    (some(:whole), _) => @about_sheet()
    (some(operation), some(:untouched)) => operations.explanation(operation)
    else => @about_both()
  }
}

fn Situation.about_sheet(self) -> Str {
  if @experiment == :untouched and @phase == :wired {
    return "The wiring is done. Point to trace a fiber, draw on the eye, or try an experiment."
  }

  if @experiment is some(chosen) { return experiments.explanation(chosen, @room) }
  match @phase {
    :preparing => "Prepare the sheet as you like, and then press Grow."
    :growing => "The fibers are growing over the sheet that you prepared."
    :wired => "Your wiring is done. Draw on the eye to see where it sends each spot."
  }
}

fn Situation.about_both(self) -> Text {
  eye = @operation?.summary else "You've operated on the eye."
  sheet = @experiment?.summary else "You've painted the sheet."
  if @phase == :preparing { "{eye} {sheet} Press Grow." } else { "{eye} {sheet}" }
}
