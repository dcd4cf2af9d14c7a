test caption {
  :whole, :half, :wired, true, 2, [2]       => "Half the fibers have lost their match. Crowding can squeeze the whole map onto what's left."
  :whole, :half, :wired, true, 3, [3]       => "Half the fibers have lost their match. Crowding can squeeze the whole map onto what's left."
  :whole, :half, :wired, true, 1, [1]       => "Half the fibers have lost their match. At Room 1, what's left has too few places for them all."
  :whole, :half, :wired, true, 1, [3]       => "These fibers grew at another Room. Press Regrow to see what this Room gives."
  :half, none, :growing, true, 2, [2, 3]    => "These fibers grew partly at another Room. Press Regrow to see what this Room gives."
  :whole, none, :preparing, true, 2, []     => "Prepare the sheet as you like, and then press Grow."
  :turned, :untouched, :wired, true, 2, [2] => "The eye has been given a half turn, but its fibers still seek their old places."
  :half, :half, :growing, true, 2, [2]      => "The far half of the eye is dead. The far half of the sheet has been removed."
  :doubled, none, :preparing, true, 2, []   => "The eye's near half is doubled. You've painted the sheet. Press Grow."
  none, :knockout, :wired, true, 2, [2]     => "You've operated on the eye. The sheet has no B."
  none, :graft, :preparing, false, 2, []    => "No cell in the eye is alive, so nothing can grow. Revive some, or choose an eye."
}
