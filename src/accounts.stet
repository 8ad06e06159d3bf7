// Accepting an invitation, logging in and out, and changing a password.
import json { Json }
import system
import server/account { Password }
import server/http { Anyone, NoLimit, Request, Response, SignedIn }
import server/members
import server/password_reset
import server/saved_state { Draft }
import server/verbs { Verbs }
import ./invitations
import ./seats
import ./state { database }

pub fn add_routes(edit router: http.Router<Text>) {
  router.write("POST /logout", log_out)

  // These hash a password, so they get a longer time limit.
  router.with(members.slow, group => {
    group.write("POST /join", join)
    group.write("POST /login", log_in)
    group.write("PUT /password", change_password)
  })
}

data Joining is Json { code: Text, second_code: Text? = none, password: Password }

// Tries aren't limited, since wrong second codes have to leave the right ones usable. Both codes
// are too long to guess, and a try costs no more than a stranger's login does.
fn join(_: Anyone<NoLimit>, request: Request, form: Joining) -> Response {
  password_reset.finish(
    request,
    form.code,
    form.password,
    database,
    max_hourly_attempts: system.no_limit,
    (Draft { state, tx }, _) => {
      invitations.take_seat(edit state, tx.user_id, form.second_code, tx.now)
      http.empty(204)
    },
  )
}

// The library limits the rate of this itself.
fn log_in(_: Anyone<NoLimit>, request: Request) -> Response {
  members.log_in_by_name(request, database)
}

fn log_out(caller: SignedIn<Text>, request: Request) -> Response {
  members.log_out(request, caller, database)
}

data PasswordChange is Json { old_password: Password, new_password: Password }

fn change_password(caller: SignedIn<Text>, request: Request, form: PasswordChange) -> Response {
  members.new_password(
    request,
    caller,
    form.old_password,
    form.new_password,
    database,
    (_, member) => { member.to_response() },
  )
}
