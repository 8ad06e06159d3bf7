// Who may do what, beyond the routes that take `http.Staff`, which are the clerk's alone.
import error
import server/saved_state { Tx }
import ./state { clerk_role }

// A councilor declares their own interest, or the clerk records one that was declared at a meeting.
pub fn permit_stepping_aside(tx: Tx, councilor: Str) {
  if tx.user_id != councilor and tx.role < clerk_role {
    fail error.forbidden("Only that councilor or the clerk can do this.", code: "not_allowed")
  }
}
