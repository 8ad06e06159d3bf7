// Settles who the clerk is, as the server starts.
import error
import settings
import server/account
import server/members { Member }
import server/rules
import server/saved_state { Draft, Tx }
import ./access
import ./invitations
import ./safeguards
import ./state { clerk_role, database, State }

// Makes the account that CLERK_NAME names the only clerk, adding it if it's new. If that name can't
// be the clerk's, or CLERK_PASSWORD isn't the one that it was made with, this fails and changes
// nothing.
pub fn appoint_clerk() {
  name = settings.text("CLERK_NAME") else return
  match database.members().by_name(name) {
    none => add_clerk(name)
    some(member) => {
      confirm_clerk(member)
      upgrade_old_clerk(member.id)
    }
  }
}

// A new clerk takes over in one change, so that a crash can't leave two.
fn add_clerk(name: Str) {
  password_hash = hash_given_password()
  members.add_admin_from_env_with(
    "CLERK_NAME",
    "CLERK_PASSWORD",
    database,
    role: clerk_role,
    (Draft { state, tx }, clerk) => take_office(edit state, edit tx, clerk.id, password_hash),
  )

  // If the library couldn't add them, it has only logged why.
  if database.members().by_name(name) is none { fail refusal("that account couldn't be made") }
}

// Fails unless this is a serving clerk, and the start gives their original password or none.
fn confirm_clerk(member: Member) {
  if member.role < clerk_role { fail refusal("that's a councilor's name") }
  if member.disabled { fail refusal("that clerk has been shut out for good") }
  if database.state().original_passwords.get(member.id) is some(hash)
      and gives_other_password(hash) {
    fail refusal(
      "that clerk was made with another CLERK_PASSWORD, and a new clerk needs a new name"
    )
  }
}

// Earlier builds recorded no original password, and could leave several clerks. On any other data,
// this saves nothing.
fn upgrade_old_clerk(clerk_id: Text) {
  is_recorded = database.state().original_passwords.has(clerk_id)
  password_hash = if is_recorded { none } else { hash_given_password() }
  database.change(rules.no_caller(), (state, tx) => {
    take_office(edit state, edit tx, clerk_id, password_hash)
  })
}

fn refusal(reason: LogLine) -> settings.Invalid { settings.invalid("CLERK_NAME", reason) }

fn take_office(edit state: State, edit tx: Tx, clerk_id: Str, password_hash: Text?) {
  tx.allow_when_full()
  if password_hash is some(hash) { state.original_passwords.insert(clerk_id, hash) }
  shut_out_others_and_lapse_invitations(edit state, edit tx, clerk_id)
}

// A former clerk keeps their role, which puts their account out of any later clerk's reach.
fn shut_out_others_and_lapse_invitations(edit state: State, edit tx: Tx, clerk_id: Str) {
  require access.may_be_a_start(tx)

  // A clerk may have kept any code, so every invitation lapses just when one is shut out.
  claim if succeeds and members.disable.calls.size > 0 {
    every id: Text { state.invited_until.row(id) is none }
  }

  claim if members.disable.calls.size == 0 { identical(state, old state) }

  // The proof of this safeguard needs it in these words.
  claim if succeeds { safeguards.invited_for_a_week(old state, state, tx) }

  for member in tx.members.list().items {
    if member.role >= clerk_role and member.id != clerk_id and not member.disabled {
      members.disable(edit tx, member.id, members.allowed_by_app(), database)
      invitations.lapse_all(edit state)
    }
  }
}

// The library judges a new clerk's password as it adds them. This module only records and compares.
const any_password = account.PasswordRules {
  min_chars: 1,
  common_passwords: account.allow_common_passwords(),
}

fn hash_given_password() -> Text? {
  if settings.secret("CLERK_PASSWORD") is none { return none }
  account.hash_env_password("CLERK_PASSWORD", any_password)
}

fn gives_other_password(original_hash: Str) -> Bool {
  if settings.secret("CLERK_PASSWORD") is none { return false }

  // The library gives 500 for a text that can't be a password, such as one with a line break.
  {
    account.hash_env_password_if_changed("CLERK_PASSWORD", any_password, original_hash) is not none
  } catch error.Error { status: 500, .. } {
    true
  }
}
