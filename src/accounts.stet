// Accepting an invitation, logging in and out, and changing a password.
import json { Json }
import server/account { Password }
import server/http { Anyone, NoLimit, Request, Response, SignedIn }
import server/members
import server/password_reset
import server/saved_state { Draft }
import server/verbs { Verbs }
import ./state { database }

pub fn add_routes(edit router: http.Router<Text>) {
  router.write("POST /logout", log_out)

  // These hash a password, so they get a longer time limit.
  router.with(members.slow, group => {
    group.write("POST /join", join)
    group.write("POST /login", log_in)
    group.write("PUT /password", change_password)
  })
}

data Joining is Json { code: Text, password: Password }

// The library limits the rate of this and of `log_in` itself.
fn join(_: Anyone<NoLimit>, request: Request, form: Joining) -> Response {
  password_reset.finish(request, form.code, form.password, database, (Draft { state, tx }, _) => {
    var councilor = state.councilors.get(tx.user_id) else panic("only councilors are invited")
    if councilor.standing is not :invited { panic("joining or leaving ends an invitation") }
    councilor.has_ever_joined = true
    councilor.standing = :joined
    state.councilors.put(tx.user_id, councilor)
    http.empty(204)
  })
}

fn log_in(_: Anyone<NoLimit>, request: Request) -> Response {
  members.log_in_by_name(request, database)
}

fn log_out(caller: SignedIn<Text>, request: Request) -> Response {
  members.log_out(request, caller, database)
}

data PasswordChange is Json { old_password: Password, new_password: Password }

fn change_password(caller: SignedIn<Text>, request: Request, form: PasswordChange) -> Response {
  members.new_password(
    request,
    caller,
    form.old_password,
    form.new_password,
    database,
    (_, member) => { member.to_response() },
  )
}
