// Decides whether a private message may be delivered, and delivers it.
import server/private_rows { Private }
import ./mail { Envelope, Outgoing }
import ./state { State }

pub type Refusal =
  | unknown_item(item: Text)
  | unreachable(councilor: Text)
  | stepped_aside(item: Text, councilor: Text)
  | chain_limit(item: Text)

// The limit comes last, so that public posting is only offered for a message that's otherwise
// sound.
fn refusal(state: State, envelope: Envelope) -> Refusal? {
  exchange = envelope.exchange
  for recipient in exchange.recipients {
    if not state.has_joined(recipient) { return :unreachable(recipient) }
  }

  for item_id in envelope.items {
    item = state.items.get(item_id) else return :unknown_item(item_id)
    for recipient in exchange.recipients {
      if item.stepped_aside.has(recipient) { return :stepped_aside(item_id, recipient) }
    }
  }

  for item_id in envelope.items {
    item = state.items.get(item_id) else return :unknown_item(item_id)
    if item.decided_at is none and not item.reach.admits(exchange, state.limit_on(item)) {
      return :chain_limit(item_id)
    }
  }

  none
}

// Delivers the message to all of its recipients, or fails with a Refusal and changes nothing.
pub fn deliver(edit state: State, id: Text, message: Outgoing) {
  envelope = message.envelope
  if refusal(state, envelope) is some(reason) { fail reason }

  for item_id in envelope.items {
    var item = state.items.get(item_id) else panic("`refusal` found every item")
    if item.decided_at is none {
      item.reach = item.reach.after(envelope.exchange)
      state.items.put(item_id, item)
    }
  }

  state.envelopes.insert(id, envelope)
  for party in envelope.exchange.parties() {
    state.mailboxes.insert((party, id), Private(party, message.contents))
    state.charge(envelope.exchange.sender, message.contents.stored_size())
  }
}
