// Who is on the council.

// An invited councilor holds a seat and has a vote, but hasn't chosen a password yet.
pub type Standing = invited | joined

pub data Councilor { name: Text, standing: Standing }

pub const max_seats = 100
