// Decides whether a private message may be delivered, and delivers it.
import server/private_rows { Private }
import ./agenda { Item }
import ./chains { Exchange }
import ./mail { Envelope, Outgoing }
import ./state { State }

pub type Refusal =
  | unknown_item(item: Text)
  | unreachable(councilor: Text)
  | stepped_aside(item: Text, councilor: Text)
  | chain_limit(item: Text)

// Whether an item allows this exchange: it's on the agenda, no recipient has stepped aside from it,
// and no chain on it would be at the limit while it's undecided.
spec fn allows(state: State, item_id: Text, exchange: Exchange) -> Bool {
  state.items.row(item_id) is some(item)
    and (every recipient in exchange.recipients { not item.stepped_aside.has(recipient) })
    and (item.decided_at is not none or item.reach.stays_below(exchange, state.limit_on(item)))
}

spec fn is_deliverable(state: State, envelope: Envelope) -> Bool {
  (every recipient in envelope.exchange.recipients { state.has_joined(recipient) })
    and every item_id in envelope.items { allows(state, item_id, envelope.exchange) }
}

// The limit comes last, so that public posting is only offered for a message that's otherwise
// sound.
fn refusal(state: State, envelope: Envelope) -> Refusal? {
  claim (result is none) == is_deliverable(state, envelope)

  exchange = envelope.exchange
  for recipient in exchange.recipients {
    if not state.has_joined(recipient) { return :unreachable(recipient) }
  }

  for item_id in envelope.items {
    item = state.items.get(item_id) else return :unknown_item(item_id)
    if item.first_stepped_aside(exchange.recipients) is some(recipient) {
      return :stepped_aside(item_id, recipient)
    }
  }

  for item_id in envelope.items {
    item = state.items.get(item_id) else return :unknown_item(item_id)
    if item.decided_at is none and not item.reach.admits(exchange, state.limit_on(item)) {
      return :chain_limit(item_id)
    }
  }

  none
}

spec fn is_counted(earlier: Item?, later: Item?, exchange: Exchange) -> Bool {
  (some(was), some(item)) = (earlier, later) else return false
  was.decided_at is not none or every source: Text, hearer: Text {
    item.reach.connects(source, hearer) == was.reach.would_connect(exchange, source, hearer)
  }
}

// Delivers the message to all of its recipients, or fails with a Refusal and changes nothing.
pub fn deliver(edit state: State, id: Text, message: Outgoing) {
  claim succeeds == is_deliverable(old state, message.envelope)
  claim if fails { identical(state, old state) }
  claim if succeeds {
    every item_id in message.envelope.items {
      is_counted(
        (old state).items.row(item_id),
        state.items.row(item_id),
        message.envelope.exchange,
      )
    }
  }

  envelope = message.envelope
  if refusal(state, envelope) is some(reason) { fail reason }

  for item_id in envelope.items {
    var item = state.items.get(item_id) else panic("`refusal` found every item")
    if item.decided_at is none {
      item.reach = item.reach.after(envelope.exchange)
      state.items.put(item_id, item)
    }
  }

  state.envelopes.insert(id, envelope)
  for party in envelope.exchange.parties() {
    state.mailboxes.insert((party, id), Private(party, message.contents))
    state.charge(envelope.exchange.sender, message.contents.stored_size())
  }
}
