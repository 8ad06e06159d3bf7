// Settles who the clerk is, as the server starts.
import settings
import server/members
import server/rules
import server/saved_state { Draft, Tx }
import ./state { clerk_role, database, State }

// Makes the account that CLERK_NAME names the only clerk, adding it if it's new. If that name can't
// be the clerk's, this fails and shuts nobody out.
pub fn appoint_clerk() {
  name = settings.text("CLERK_NAME") else return

  // A new clerk takes over in one change, so that a crash can't leave two.
  members.add_admin_from_env_with(
    "CLERK_NAME",
    "CLERK_PASSWORD",
    database,
    role: clerk_role,
    (Draft { state, tx }, clerk) => shut_out_others(edit state, edit tx, clerk.id),
  )

  // If the library couldn't add them, it has only logged why.
  clerk = database.members().by_name(name) else fail refusal("that account couldn't be made")
  if clerk.role < clerk_role { fail refusal("that's a councilor's name") }
  if clerk.disabled { fail refusal("that clerk has been shut out for good") }

  // Earlier builds could leave several clerks.
  database.change(rules.no_caller(), (state, tx) => shut_out_others(edit state, edit tx, clerk.id))
}

fn refusal(reason: LogLine) -> settings.Invalid { settings.invalid("CLERK_NAME", reason) }

// They keep their role, which puts their account out of any later clerk's reach.
fn shut_out_others(edit state: State, edit tx: Tx, clerk_id: Str) {
  // A clerk may have kept any code, so every invitation lapses just when one is shut out.
  claim if succeeds and members.disable.calls.size > 0 {
    every id: Text, now: Moment { not state.is_in_time(id, now) }
  }

  claim if members.disable.calls.size == 0 { identical(state, old state) }

  tx.allow_when_full()
  for member in tx.members.list().items {
    if member.role >= clerk_role and member.id != clerk_id and not member.disabled {
      members.disable(edit tx, member.id, members.allowed_by_app(), database)
      state.invited_until.clear()
    }
  }
}
