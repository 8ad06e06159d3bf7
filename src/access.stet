// Who may do what, beyond the routes that take `http.Staff`, which are the clerk's alone.
import error
import server/http
import server/private_rows { Private, Reader }
import server/saved_state { Tx }
import ./mail { Contents }
import ./seats
import ./state { clerk_role, State }

// A councilor declares their own interest, or the clerk records one that was declared at a meeting.
pub fn permit_stepping_aside(tx: Tx, councilor: Str) {
  if tx.user_id != councilor and tx.role < clerk_role {
    fail error.forbidden("Only that councilor or the clerk can do this.", code: "not_allowed")
  }
}

// A start acts as the clerk whom it adds, or else as nobody. A stranger's change would be made for
// nobody too, so this only tells a start from a councilor.
pub fn may_be_a_start(tx: Tx) -> Bool { tx.role >= clerk_role or tx.user_id == "" }

// A councilor who is asking, and can open their own mailbox. The clerk is never one.
pub check Viewer { reader: Reader }

pub fn Viewer.id(self) -> Str { @reader.owner }

pub fn viewer_for(state: State, caller: http.SignedIn<Text>) -> Viewer {
  claim if succeeds { result.reader.owner == caller.id }

  permit_councilor(state, caller.id)
  Viewer { reader: private_rows.read_as(caller.id) }
}

// The same inside a change, for whoever it's made for.
pub fn writer_for(state: State, tx: Tx) -> Viewer {
  claim if succeeds { result.reader.owner == tx.user_id }

  permit_councilor(state, tx.user_id)
  Viewer { reader: private_rows.read_as(tx.user_id) }
}

fn permit_councilor(state: State, id: Str) {
  if not seats.has_joined(state, id) {
    fail error.forbidden("Only a councilor can do this.", code: "not_allowed")
  }
}

// Whether a councilor's copy of a message is still open to them. A new invitation closes it, since
// the clerk sees its code. Nobody knows whether a message has been read yet, so stepping aside also
// closes those that had already arrived about the item.
pub spec fn is_open_to(state: State, reader_id: Text, id: Text) -> Bool {
  state.councilors.row(reader_id) is some(reader)
    and id > reader.invitation_id
    and state.envelopes.row(id) is some(envelope)
    and (envelope.exchange.sender == reader_id or every item_id in envelope.items {
      state.items.row(item_id) is some(item) and not item.stepped_aside.has(reader_id)
    })
}

// Returns none if the viewer has no such message.
pub fn read_message(state: State, viewer: Viewer, id: Str) -> Contents? {
  claim (result is not none)
    == (state.mailboxes.row((viewer.id(), id))?.owner == viewer.id()
      and is_open_to(state, viewer.id(), id))
  claim if result is some(contents) {
    identical(state.mailboxes.row((viewer.id(), id)), some(Private(viewer.id(), contents)))
  }

  stored = try state.mailboxes.get((viewer.id(), id))
  if id <= (try state.councilors.get(viewer.id())).invitation_id { return none }
  envelope = state.envelope(id)
  if envelope.exchange.sender != viewer.id() {
    for item_id in envelope.items {
      item = state.items.get(item_id) else panic("an item is never removed")
      if item.stepped_aside.has(viewer.id()) { return none }
    }
  }

  stored.read(viewer.reader)
}

// A message's sender sees everyone who has asked them to publish it. Anyone else sees only their
// own ask.
pub fn askers_shown(state: State, viewer: Viewer, id: Str) -> Set<Text> {
  claim every asker: Text {
    result.has(asker)
      == (state.asks.row(id)?.has(asker) == true
        and (asker == viewer.id() or state.envelopes.row(id)?.exchange.sender == viewer.id()))
  }

  is_sender = state.envelope(id).exchange.sender == viewer.id()
  state.askers(id).filter(asker => is_sender or asker == viewer.id())
}
