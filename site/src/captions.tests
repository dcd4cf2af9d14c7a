test caption {
  :whole, :half, :wired, true       => "Half the fibers have lost their match. Crowding can squeeze the whole map onto what's left."
  :whole, none, :preparing, true    => "Prepare the sheet as you like, and then press Grow."
  :turned, :untouched, :wired, true => "The eye has been given a half turn, but its fibers still seek their old places."
  :half, :half, :growing, true      => "The far half of the eye is dead. The far half of the sheet has been removed."
  :doubled, none, :preparing, true  => "The eye's near half is doubled. You've painted the sheet. Press Grow."
  none, :knockout, :wired, true     => "You've operated on the eye. The sheet has no B."
  none, :graft, :preparing, false   => "No cell in the eye is alive, so nothing can grow. Revive some, or choose an eye."
}
