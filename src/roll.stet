// Who is on the council.

// An invited councilor holds a seat and has a vote, but hasn't chosen a password yet. One who has
// left stays on the roll, since chains still count them.
pub type Standing = invited | joined | left

pub data Councilor {
  name: Text,
  standing: Standing,

  // Only messages with later ids can be read. The clerk sees each invitation's code, so a new one
  // mustn't open what came before it.
  mail_after: Text = "",
}

pub const max_seats = 100
