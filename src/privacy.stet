// Proofs that a reply doesn't depend on anyone else's private text. Each makes the reply, rewrites
// a copy of a message, and makes it again. Nothing calls this code.
import error
import server/private_rows { Private }
import ./access { Viewer }
import ./mail { Contents }
import ./messages
import ./oversight
import ./paging { Wanted }
import ./state { State }

// A refusal could give something away too.
type Outcome<T> = replied(T) | refused(error.Error)

fn outcome<T>(reply: fn() -> T fails error.Error) -> Outcome<T> {
  :replied(reply() catch refusal { return :refused(refusal) })
}

// Other contents for one copy. Its sender's use of storage changes too, since that tells its
// length.
pub data Rewrite { owner: Text, id: Text, contents: Contents, sender: Text, bytes_stored: Int }

fn rewrite(edit state: State, change: Rewrite) {
  state.mailboxes.put((change.owner, change.id), Private(change.owner, change.contents))
  state.bytes_stored.put(change.sender, change.bytes_stored)
}

pub fn chains_hide_text(
  edit state: State,
  item_id: Str,
  now: Moment,
  change: Rewrite,
) -> ProofOnly<Bool> fails nothing {
  claim result

  before = outcome(() => oversight.chains_on(state, item_id, now))
  rewrite(edit state, change)
  after = outcome(() => oversight.chains_on(state, item_id, now))
  proof_only(identical(before, after))
}

pub fn envelopes_hide_text(
  edit state: State,
  item_id: Str,
  wanted: Wanted,
  change: Rewrite,
) -> ProofOnly<Bool> fails nothing {
  claim result

  before = outcome(() => oversight.envelopes_on(state, item_id, wanted))
  rewrite(edit state, change)
  after = outcome(() => oversight.envelopes_on(state, item_id, wanted))
  proof_only(identical(before, after))
}

pub fn a_message_hides_other_mail(
  edit state: State,
  viewer: Viewer,
  id: Str,
  change: Rewrite,
) -> ProofOnly<Bool> fails nothing {
  claim result

  if change.owner == viewer.id() { return proof_only(true) }
  before = outcome(() => messages.open(state, viewer, id))
  rewrite(edit state, change)
  after = outcome(() => messages.open(state, viewer, id))
  proof_only(identical(before, after))
}
