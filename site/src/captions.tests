test caption {
  :whole, :half, :wired       => "Half the fibers have lost their match. Crowding can squeeze the whole map onto what's left."
  :whole, none, :preparing    => "Prepare the sheet as you like, and then press Grow."
  :turned, :untouched, :wired => "The eye has been given a half turn, but its fibers still seek their old places."
  :half, :half, :growing      => "The far half of the eye is dead. The far half of the sheet has been removed."
  :doubled, none, :preparing  => "The eye's near half is doubled. You've painted the sheet. Press Grow."
  none, :knockout, :wired     => "You've operated on the eye. The sheet has no B."
}
