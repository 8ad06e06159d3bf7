// What history.stet's proofs mean for the stored data. `State.rules` proves both rules here for
// every route, starting from an empty store. None of this runs.
import ./chains { Exchange }
import ./delivery { is_counted, is_deliverable }
import ./history { agrees, has_reached }
import ./mail { Envelope }
import ./state { State }

// The messages about an item that are still private, oldest first.
pub spec fn history_of(state: State, item_id: Text) -> [Exchange] {
  state.envelopes.entries()
    .filter(((id, envelope)) => envelope.items.has(item_id) and state.publications.row(id) is none)
    .map(((_, envelope)) => envelope.exchange)
}

// An undecided item's chains are just what its private messages make them, and no message is about
// an item that's yet to be added.
spec fn is_true_of(state: State, item_id: Text) -> Bool {
  messages = history_of(state, item_id)
  item = state.items.row(item_id) else return messages.is_empty()
  item.decided_at is not none or agrees(item.reach, messages)
}

pub spec fn is_true(state: State) -> Bool {
  every item_id: Text { is_true_of(state, item_id) }
}

pub proof fn a_new_store_is_true() { claim is_true(State {}) }

spec fn has_told(history: [Exchange], source: Text, group: Set<Text>) -> Bool {
  every member in group { has_reached(history, source, member) }
}

spec fn has_heard(history: [Exchange], hearer: Text, group: Set<Text>) -> Bool {
  every member in group { has_reached(history, member, hearer) }
}

spec fn leaves_out(before: State, after: State, item_id: Text, id: Text, group: Set<Text>) -> Bool {
  item = before.items.row(item_id) else return true
  if item.decided_at is not none or not before.is_at_limit(item, group.size) { return true }
  (earlier, later) = (history_of(before, item_id), history_of(after, item_id))
  (has_told(earlier, id, group) or not has_told(later, id, group))
    and (has_heard(earlier, id, group) or not has_heard(later, id, group))
}

// The harm, in terms of the roll and the messages alone. Take a group that could outvote the other
// voters on an undecided item, or is at the council's own limit. No change completes the passing of
// one councilor's views to all of them, or of all their views to one councilor.
pub spec fn draws_in_no_majority(before: State, after: State) -> Bool {
  every item_id: Text, id: Text, group: Set<Text> { leaves_out(before, after, item_id, id, group) }
}

spec fn is_appended(before: State, after: State, id: Text, envelope: Envelope) -> Bool {
  (every other: Text { before.envelopes.row(other) is none or other < id })
    and after.envelopes.differs_only_at(before.envelopes, id)
    and identical(after.envelopes.row(id), some(envelope))
}

proof fn history_grows(before: State, after: State, id: Text, envelope: Envelope, item_id: Text) {
  require is_appended(before, after, id, envelope)

  spec earlier = history_of(before, item_id)
  claim identical(
    history_of(after, item_id),
    if envelope.items.has(item_id) { earlier + [envelope.exchange] } else { earlier },
  )
}

pub proof fn delivery_keeps_it(before: State, after: State, id: Text, envelope: Envelope) {
  require is_appended(before, after, id, envelope)
  require is_deliverable(before, envelope), is_counted(before, after, envelope)

  claim if is_true(before) { is_true(after) }
  claim if is_true(before) { draws_in_no_majority(before, after) }

  prove every item_id: Text {
    if is_true_of(before, item_id) { is_true_of(after, item_id) }
  } by {
    history_grows(before, after, id, envelope, item_id)
  }

  prove every item_id: Text, other: Text, group: Set<Text> {
    if is_true_of(before, item_id) { leaves_out(before, after, item_id, other, group) }
  } by {
    history_grows(before, after, id, envelope, item_id)
  }
}
