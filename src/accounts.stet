// Accepting an invitation, logging in and out, and changing a password.
import error
import json { Json }
import sha256
import system
import server/account { Password }
import server/http { Anyone, NoLimit, Request, Response, SignedIn }
import server/members
import server/password_reset
import server/saved_state { Draft }
import server/verbs { Verbs }
import ./seats
import ./state { database, State }

pub fn add_routes(edit router: http.Router<Text>) {
  router.write("POST /logout", log_out)

  // These hash a password, so they get a longer time limit.
  router.with(members.slow, group => {
    group.write("POST /join", join)
    group.write("POST /login", log_in)
    group.write("PUT /password", change_password)
  })
}

data Joining is Json { code: Text, second_code: Text? = none, password: Password }

// Tries aren't limited, since wrong second codes have to leave the right ones usable. Both codes
// are too long to guess, and a try costs no more than a stranger's login does.
fn join(_: Anyone<NoLimit>, request: Request, form: Joining) -> Response {
  password_reset.finish(
    request,
    form.code,
    form.password,
    database,
    max_hourly_attempts: system.no_limit,
    (Draft { state, tx }, _) => {
      take_seat(edit state, tx.user_id, form.second_code, tx.now)
      http.empty(204)
    },
  )
}

// Whether this is that councilor's latest second code for the seat's latest invitation.
spec fn was_given(state: State, id: Text, by: Text, second_code: Text?) -> Bool {
  (some(code), some(seconding)) = (second_code, state.second_codes.row((id, by))) else return false
  state.councilors.row(id)?.invitation_id == seconding.invitation
    and seconding.code_hash == sha256.sha256(code)
}

spec fn opens(state: State, id: Text, second_code: Text?, now: Moment) -> Bool {
  seat = state.councilors.row(id) else return false
  state.is_in_time(id, now)
    and (not seat.has_ever_joined or any by: Text { was_given(state, id, by, second_code) })
}

// For someone who has shown the code of this seat's invitation.
fn take_seat(edit state: State, id: Str, second_code: Text?, now: Moment) {
  claim succeeds == opens(old state, id, second_code, now)
  claim if succeeds { seats.has_joined(state, id) } else { identical(state, old state) }

  // The roll names the seconder whose code was used.
  claim if succeeds and (old state).councilors.row(id)?.has_ever_joined == true {
    state.councilors.row(id)?.seconded_by is some(by) and was_given(old state, id, by, second_code)
  }

  var councilor = state.councilors.get(id) else panic("only councilors are invited")
  if councilor.standing is not :invited { panic("joining or leaving ends an invitation") }
  if state.has_lapsed(id, councilor, now) {
    fail error.forbidden("That invitation has lapsed.", code: "bad_code")
  }

  if councilor.needs_second() {
    councilor.seconded_by = seconder(state, id, second_code)
      else fail error.forbidden("This needs a councilor's latest second code.", code: "bad_code")
  }

  councilor.has_ever_joined = true
  councilor.standing = :joined
  state.councilors.put(id, councilor)
}

// Returns who gave this second code, if it's for the invitation that the seat holds.
fn seconder(state: State, id: Str, second_code: Text?) -> Text? {
  code_hash = sha256.sha256(try second_code)
  for (_, by) in state.second_codes.all().under(id).keys() {
    if state.seconding_of(id, by)?.code_hash == code_hash { return by }
  }

  none
}

// The library limits the rate of this itself.
fn log_in(_: Anyone<NoLimit>, request: Request) -> Response {
  members.log_in_by_name(request, database)
}

fn log_out(caller: SignedIn<Text>, request: Request) -> Response {
  members.log_out(request, caller, database)
}

data PasswordChange is Json { old_password: Password, new_password: Password }

fn change_password(caller: SignedIn<Text>, request: Request, form: PasswordChange) -> Response {
  members.new_password(
    request,
    caller,
    form.old_password,
    form.new_password,
    database,
    (_, member) => { member.to_response() },
  )
}
