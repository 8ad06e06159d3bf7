// Who is on the council.
import server/store

// An invited councilor holds a seat, but hasn't chosen a password yet. They have a vote until that
// invitation lapses. One who has left stays on the roll, since chains still count them.
pub type Standing = invited | joined | left

pub data Councilor {
  name: Text,
  standing: Standing,

  // The id of their latest invitation, or "" for their first. Ids sort in time order, so this also
  // says which messages came before it.
  invitation_id: Text = "",

  has_ever_joined: Bool = false,
  seconded_by: Text? = none,  // the id of whoever seconded their latest joining
} where standing != :joined or has_ever_joined

pub Councilor is store.Row {
  version = 2
  invitation_id as "mail_after"

  // The first version didn't record who had joined, and only set `mail_after` at a new invitation.
  fn upgrade(take old: CouncilorV1) -> Councilor {
    CouncilorV1 { name, standing, mail_after } = take old
    has_ever_joined = standing != :invited or mail_after != ""
    Councilor { name, standing, invitation_id: mail_after, has_ever_joined }
  }
}

data CouncilorV1 { name: Text, standing: Standing, mail_after: Text = "" }
pub CouncilorV1 is store.Row

// A councilor's backing for the invitation that has this id.
pub data Seconding { invitation: Text, code_hash: [u8; 32] }

pub const max_seats = 100
