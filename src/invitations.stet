// An invitation to a seat: making it, seconding it, joining on it, and its lapsing. The routes are
// in council.stet and accounts.stet.
import error
import sha256
import client/new_token { NewToken }
import server/members { Member, Permission }
import server/password_reset
import server/saved_state { Tx }
import ./access { Viewer }
import ./roll { Councilor, Seconding }
import ./seats
import ./state { database, State }

pub const lifetime = 168h  // a week

// One that's cut short stays lapsed, whatever the clock says. `lapse_all` does that, and so did the
// upgrade from builds that recorded no end.
pub type Term = until(Moment) | cut_short

// The library keeps its code. The clerk sees that code, so it alone mustn't open a seat that has
// had a holder, which `needs_second`.
pub data Invitation { id: Str, term: Term, needs_second: Bool }

// Returns none unless the seat is invited.
pub fn held_by(state: State, id: Str, seat: Councilor) -> Invitation? {
  if seat.standing is not :invited { return none }
  term: Term = if state.invited_until.get(id) is some(end) { :until(end) } else { :cut_short }
  Invitation { id: seat.invitation_id, term, needs_second: seat.has_ever_joined }
}

fn Invitation.has_lapsed(self, now: Moment) -> Bool {
  match @term {
    :until(end) => now >= end
    :cut_short => true
  }
}

// Whether this seat is still invited, on an invitation that can no longer be used.
pub fn has_lapsed(state: State, id: Str, seat: Councilor, now: Moment) -> Bool {
  held_by(state, id, seat)?.has_lapsed(now) == true
}

pub spec fn is_in_time(state: State, id: Text, now: Moment) -> Bool {
  state.invited_until.row(id) is some(end) and now < end
}

// Starts the week in which `code` opens the account with this name, which is added if it's new.
pub fn issue(
  edit state: State,
  edit tx: Tx,
  name: Str,
  code: NewToken,
  permission: Permission,
) -> Member {
  member = password_reset.invite_by_hand(edit tx, name, code, permission, database, lifetime)
  state.invited_until.put(member.id, tx.now + lifetime)
  member
}

pub fn lapse_all(edit state: State) { state.invited_until.clear() }

// Puts a seat that's on the roll back to `invited`, on an invitation with this id.
pub fn reopen_seat(edit state: State, id: Str, invitation_id: Text) -> Councilor {
  require state.comes_last(invitation_id)

  // Whoever uses the new code can't open any message that has been sent so far.
  claim every message_id: Text { not access.is_open_to(state, id, message_id) }

  was = error.found(state.councilors.get(id))
  councilor = Councilor { ..was, standing: :invited, invitation_id }
  state.councilors.put(id, councilor)
  councilor
}

// Records a councilor's second code for the invitation that a seat holds, in place of their last.
pub fn second(edit state: State, id: Str, by: Viewer, code_hash: [u8; 32]) {
  seat = error.found(state.councilors.get(id))
  invitation_id = to_be_seconded(state, id, seat) else fail error.conflict(
    "That seat has no invitation that needs seconding.",
    code: "not_needed",
  )
  state.second_codes.put((id, by.id()), Seconding { invitation: invitation_id, code_hash })
}

// The id of the invitation that a seat holds, if that needs a second code.
pub fn to_be_seconded(state: State, id: Str, seat: Councilor) -> Text? {
  invitation = try held_by(state, id, seat)
  if invitation.needs_second { invitation.id } else { none }
}

// A councilor's seconding of the invitation that this seat holds now.
pub fn seconding_of(state: State, id: Str, by: Str) -> Seconding? {
  (seat, seconding) = (try state.councilors.get(id), try state.second_codes.get((id, by)))
  if to_be_seconded(state, id, seat) == seconding.invitation { seconding } else { none }
}

// Whether this is that councilor's latest second code for the seat's latest invitation.
spec fn was_given(state: State, id: Text, by: Text, second_code: Text?) -> Bool {
  (some(code), some(seconding)) = (second_code, state.second_codes.row((id, by))) else return false
  state.councilors.row(id)?.invitation_id == seconding.invitation
    and seconding.code_hash == sha256.sha256(code)
}

spec fn opens(state: State, id: Text, second_code: Text?, now: Moment) -> Bool {
  seat = state.councilors.row(id) else return false
  is_in_time(state, id, now)
    and (not seat.has_ever_joined or any by: Text { was_given(state, id, by, second_code) })
}

// For someone who has shown the code of this seat's invitation.
pub fn take_seat(edit state: State, id: Str, second_code: Text?, now: Moment) {
  claim succeeds == opens(old state, id, second_code, now)
  claim if succeeds { seats.has_joined(state, id) } else { identical(state, old state) }

  // The roll names the seconder whose code was used.
  claim if succeeds and (old state).councilors.row(id)?.has_ever_joined == true {
    state.councilors.row(id)?.seconded_by is some(by) and was_given(old state, id, by, second_code)
  }

  var councilor = state.councilors.get(id) else panic("only councilors are invited")
  invitation = held_by(state, id, councilor) else panic("joining or leaving ends an invitation")
  if invitation.has_lapsed(now) {
    fail error.forbidden("That invitation has lapsed.", code: "bad_code")
  }

  if invitation.needs_second {
    councilor.seconded_by = seconder(state, id, second_code)
      else fail error.forbidden("This needs a councilor's latest second code.", code: "bad_code")
  }

  councilor.has_ever_joined = true
  councilor.standing = :joined
  state.councilors.put(id, councilor)
}

// Returns who gave this second code, if it's for the invitation that the seat holds.
fn seconder(state: State, id: Str, second_code: Text?) -> Text? {
  claim if result is some(by) { was_given(state, id, by, second_code) }
  claim if result is none and state.councilors.row(id) is some(seat) {
    to_be_seconded(state, id, seat) is none
      or every by: Text { not was_given(state, id, by, second_code) }
  }

  code_hash = sha256.sha256(try second_code)
  for (_, by) in state.second_codes.all().under(id).keys() {
    if seconding_of(state, id, by)?.code_hash == code_hash { return by }
  }

  none
}
