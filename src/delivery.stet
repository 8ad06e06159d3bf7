// Decides whether a private message may be delivered, and delivers it.
import server/private_rows { Private }
import ./access
import ./agenda { Item }
import ./chains { Exchange }
import ./mail { Envelope, Outgoing }
import ./record
import ./seats
import ./state { State }
import ./voting

pub type Refusal =
  | unknown_item(item: Text)
  | unreachable(councilor: Text)
  | stepped_aside(item: Text, councilor: Text)
  | chain_limit(item: Text)

// Whether an item allows this exchange: it's on the agenda, no party has stepped aside from it, and
// no chain on it would be at the limit while it's undecided.
spec fn allows(state: State, item_id: Text, exchange: Exchange, now: Moment) -> Bool {
  state.items.row(item_id) is some(item)
    and not item.stepped_aside.has(exchange.sender)
    and (every recipient in exchange.recipients { not item.stepped_aside.has(recipient) })
    and (item.decided_at is not none
      or item.reach.stays_below(exchange, voting.limit_on(state, item, now)))
}

pub spec fn is_deliverable(state: State, envelope: Envelope) -> Bool {
  (every recipient in envelope.exchange.recipients { seats.has_joined(state, recipient) })
    and every item_id in envelope.items {
      allows(state, item_id, envelope.exchange, envelope.sent_at)
    }
}

spec fn has_stepped_aside(state: State, id: Text, items: Set<Text>) -> Bool {
  any item_id in items {
    state.items.row(item_id) is some(item) and item.stepped_aside.has(id)
  }
}

// A refusal is true, and only names one of the message's own items or parties. It doesn't blame a
// recipient's stepping aside if the sender has stepped aside too.
pub spec fn is_fair(state: State, envelope: Envelope, reason: Refusal) -> Bool {
  Envelope { exchange, items, .. } = envelope
  match reason {
    :unknown_item(item_id) => items.has(item_id) and state.items.row(item_id) is none
    :unreachable(id) => exchange.recipients.has(id) and not seats.has_joined(state, id)
    :stepped_aside(item_id, id) => items.has(item_id)
      and exchange.has_party(id)
      and (id == exchange.sender or not has_stepped_aside(state, exchange.sender, items))
      and state.items.row(item_id) is some(item)
      and item.stepped_aside.has(id)
    :chain_limit(item_id) => items.has(item_id)
      and state.items.row(item_id) is some(item)
      and item.decided_at is none
      and not allows(state, item_id, exchange, envelope.sent_at)
  }
}

// The limit comes last, so that public posting is only offered for a message that's otherwise
// sound.
fn refusal(state: State, envelope: Envelope) -> Refusal? {
  claim (result is none) == is_deliverable(state, envelope)
  claim if result is some(reason) { is_fair(state, envelope, reason) }

  exchange = envelope.exchange
  for recipient in exchange.recipients {
    if not seats.has_joined(state, recipient) { return :unreachable(recipient) }
  }

  for item_id in envelope.items {
    if state.items.get(item_id) is some(item) and item.stepped_aside.has(exchange.sender) {
      return :stepped_aside(item_id, exchange.sender)
    }
  }

  for item_id in envelope.items {
    item = state.items.get(item_id) else return :unknown_item(item_id)
    if item.first_stepped_aside(exchange.recipients) is some(recipient) {
      return :stepped_aside(item_id, recipient)
    }
  }

  for item_id in envelope.items {
    item = state.items.get(item_id) else return :unknown_item(item_id)
    if item.decided_at is none
        and not item.reach.admits(exchange, voting.limit_on(state, item, envelope.sent_at)) {
      return :chain_limit(item_id)
    }
  }

  none
}

// The message is in the chains of its undecided items, and nothing else on the agenda has changed.
pub spec fn is_counted(before: State, after: State, envelope: Envelope) -> Bool {
  every item_id: Text {
    if envelope.items.has(item_id)
        and before.items.row(item_id) is some(was)
        and was.decided_at is none {
      after.items.row(item_id) is some(item)
        and identical(item, Item { ..was, reach: Frozen.of(was.reach.after(envelope.exchange)) })
        and every source: Text, hearer: Text {
          item.reach.connects(source, hearer)
            == was.reach.would_connect(envelope.exchange, source, hearer)
        }
    } else {
      identical(after.items.row(item_id), before.items.row(item_id))
    }
  }
}

// Each party has a copy of what was sent, and no other copy has been added, changed or lost.
pub spec fn is_copied(before: State, after: State, id: Text, message: Outgoing) -> Bool {
  every owner: Text, other_id: Text {
    stored = after.mailboxes.row((owner, other_id))
    if other_id == id and message.envelope.exchange.has_party(owner) {
      identical(stored, some(Private(owner, message.contents)))
    } else {
      identical(stored, before.mailboxes.row((owner, other_id)))
    }
  }
}

// Delivers the message to all of its recipients, or fails with a Refusal and changes nothing.
pub fn deliver(edit state: State, id: Text, message: Outgoing) {
  require state.comes_last(id)

  claim succeeds == is_deliverable(old state, message.envelope)
  claim if fails { identical(state, old state) }
  claim if fails Refusal(reason) { is_fair(state, message.envelope, reason) }
  claim if succeeds { is_counted(old state, state, message.envelope) }
  claim if succeeds { is_copied(old state, state, id, message) }
  claim if succeeds {
    identical(state.envelopes.row(id), some(message.envelope))
      and state.envelopes.differs_only_at(old state.envelopes, id)
  }

  claim if succeeds {
    every recipient in message.envelope.exchange.recipients {
      access.is_open_to(state, recipient, id)
    }
  }

  claim if succeeds and record.chains_match_messages(old state) {
    record.chains_match_messages(state)
      and record.draws_in_no_majority(old state, state, message.envelope.sent_at)
  }

  // So nothing is made public.
  claim identical(state.posts, old state.posts)
  claim identical(state.publications, old state.publications)

  envelope = message.envelope
  if refusal(state, envelope) is some(reason) { fail reason }

  for item_id in envelope.items {
    var item = state.items.get(item_id) else panic("`refusal` found every item")
    if item.decided_at is none {
      item.reach = Frozen.of((copy item.reach.value).after(envelope.exchange))
      state.items.put(item_id, item)
    }
  }

  state.envelopes.insert(id, envelope)
  parties = envelope.exchange.parties()
  for party in parties {
    invariant every owner: Text, other_id: Text {
      stored = state.mailboxes.row((owner, other_id))
      if other_id == id and parties.has(owner) and not _rest.has(owner) {
        identical(stored, some(Private(owner, message.contents)))
      } else {
        identical(stored, (old state).mailboxes.row((owner, other_id)))
      }
    }

    state.mailboxes.insert((party, id), Private(party, message.contents))
    state.charge(envelope.exchange.sender, message.contents.stored_size())
  }

  proof record.delivery_keeps_both_rules(old state, state, id, envelope)
}
