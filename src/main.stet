// A messaging service for a parish council, which keeps a deciding majority from discussing an
// agenda item in private. NOTES.md lists the rules that must always hold.

import cores
import settings
import system
import server/auth
import server/config
import server/http
import server/members
import server/private_rows
import server/saved_state
import ./access
import ./accounts
import ./council
import ./items
import ./messages
import ./oversight
import ./posts
import ./privacy  // for its proofs
import ./publishing
import ./state { clerk_role, database }
import ./succession

// A mailbox can only be opened for its owner, once they've signed in.
claim never uses private_rows.read_as except [access.viewer_for, access.writer_for]

// And `read_message` is the only way to look inside a copy.
claim never uses private_rows.Private.read except [access.read_message]
claim never uses private_rows.Private.read_for_index

// The clerk can only reset a password by a new invitation, which closes that councilor's mail.
claim never uses members.set_password except [council.invite_again]

// Only a start makes a clerk, and only a new invitation lets a shut-out account back in.
claim never uses members.add_admin_from_env_with except [succession.add_clerk]
claim never uses members.add_admin_from_env
claim never uses members.set_role
claim never uses members.enable except [council.invite_again]

// Only a start shuts a clerk out, and that makes the invitations lapse.
claim never uses members.disable except [
  council.record_leaving,
  succession.shut_out_others_and_lapse_invitations,
]

// A new invitation removes all of a councilor's keys in one change, so there can't be very many.
const store_options = saved_state.Options { max_idempotency_keys_per_caller: 10_000 }

fn add_routes(edit router: http.Router<Text>) {
  accounts.add_routes(edit router)
  council.add_routes(edit router)
  items.add_routes(edit router)
  messages.add_routes(edit router)
  oversight.add_routes(edit router)
  posts.add_routes(edit router)
  publishing.add_routes(edit router)
  router.health("/healthz", () => true)
}

fn sign_in(request: http.SignInRequest) -> auth.SignIn<Text> {
  members.identify_caller(request, database.members())
}

pub fn main() {
  system.private_file_modes()  // so that this machine's other users can't read what it saves
  host = settings.host("HOST") else "127.0.0.1"
  port = settings.port("PORT") else 8080
  http_config = http.Config { max_body: 65_536, staff_role: clerk_role, logged_params: ["id"] }

  // Check the settings first, since opening the data may upgrade it, and that can't be undone.
  http_config.validate(host)
  with saved_state.Store = database.open(store_options) {
    succession.appoint_clerk()
    cores.each(config.core_count(port), _ => {
      http.serve(
        host,
        port,
        http_config,
        sign_in,
        http.coded_errors,
        add_routes,
        store: database.upkeep(),
      )
    })
  }
}
