// What history.stet's proofs mean for the stored data. `State.rules` proves two rules here for
// every route, starting from an empty store: `chains_match_messages` and `draws_in_no_majority`.
// None of this runs.
import server/store
import ./agenda { Item }
import ./chains { Exchange }
import ./delivery { is_counted, is_deliverable }
import ./history { agrees, has_reached }
import ./mail { Envelope, Publication }
import ./state { State }
import ./voting

type Publications = store.Table<Text, Publication>

spec fn private_among(
  rows: [(Text, Envelope)],
  published: Publications,
  item_id: Text,
) -> [(Text, Envelope)] {
  rows.filter(((id, envelope)) => envelope.items.has(item_id) and published.row(id) is none)
}

spec fn exchanges(rows: [(Text, Envelope)]) -> [Exchange] {
  rows.map(((_, envelope)) => envelope.exchange)
}

// The messages about an item that are still private, oldest first.
pub spec fn history_of(state: State, item_id: Text) -> [Exchange] {
  exchanges(private_among(state.envelopes.entries(), state.publications, item_id))
}

// An undecided item's chains are just what its private messages make them, and no message is about
// an item that's yet to be added.
spec fn item_matches_messages(state: State, item_id: Text) -> Bool {
  messages = history_of(state, item_id)
  item = state.items.row(item_id) else return messages.is_empty()
  item.decided_at is not none or agrees(item.reach, messages)
}

// That holds of every item, and no message is published before it's sent.
pub spec fn chains_match_messages(state: State) -> Bool {
  (every item_id: Text { item_matches_messages(state, item_id) }) and every id: Text {
    state.publications.row(id) is none or state.envelopes.row(id) is not none
  }
}

pub proof fn a_new_store_matches() { claim chains_match_messages(State {}) }

spec fn has_told(history: [Exchange], source: Text, group: Set<Text>) -> Bool {
  every member in group { has_reached(history, source, member) }
}

spec fn has_heard(history: [Exchange], hearer: Text, group: Set<Text>) -> Bool {
  every member in group { has_reached(history, member, hearer) }
}

// If this group is at the item's limit, the change doesn't complete the passing of `id`'s views to
// all of them, or of all their views to `id`.
spec fn does_not_draw_in(
  before: State,
  after: State,
  item_id: Text,
  id: Text,
  group: Set<Text>,
  now: Moment,
) -> Bool {
  item = before.items.row(item_id) else return true
  if item.decided_at is not none or not voting.is_at_limit(before, item, group.size, now) {
    return true
  }

  (earlier, later) = (history_of(before, item_id), history_of(after, item_id))
  (has_told(earlier, id, group) or not has_told(later, id, group))
    and (has_heard(earlier, id, group) or not has_heard(later, id, group))
}

// The harm, in terms of the roll and the messages alone. Take a group that could outvote the other
// voters on an undecided item, or is at the council's own limit. No change completes the passing of
// one councilor's views to all of them, or of all their views to one councilor.
pub spec fn draws_in_no_majority(before: State, after: State, now: Moment) -> Bool {
  every item_id: Text, id: Text, group: Set<Text> {
    does_not_draw_in(before, after, item_id, id, group, now)
  }
}

spec fn is_appended(before: State, after: State, id: Text, envelope: Envelope) -> Bool {
  (every other: Text { before.envelopes.row(other) is none or other < id })
    and after.envelopes.differs_only_at(before.envelopes, id)
    and identical(after.envelopes.row(id), some(envelope))
    and identical(after.publications, before.publications)
}

proof fn history_grows(before: State, after: State, id: Text, envelope: Envelope, item_id: Text) {
  require is_appended(before, after, id, envelope), before.publications.row(id) is none

  spec earlier = history_of(before, item_id)
  claim identical(
    history_of(after, item_id),
    if envelope.items.has(item_id) { earlier + [envelope.exchange] } else { earlier },
  )
}

pub proof fn delivery_keeps_both_rules(before: State, after: State, id: Text, envelope: Envelope) {
  require is_appended(before, after, id, envelope)
  require is_deliverable(before, envelope), is_counted(before, after, envelope)

  claim if chains_match_messages(before) { chains_match_messages(after) }
  claim if chains_match_messages(before) { draws_in_no_majority(before, after, envelope.sent_at) }

  if not chains_match_messages(before) { return }
  prove every item_id: Text {
    if item_matches_messages(before, item_id) { item_matches_messages(after, item_id) }
  } by {
    history_grows(before, after, id, envelope, item_id)
  }

  prove every item_id: Text, other: Text, group: Set<Text> {
    if item_matches_messages(before, item_id) {
      does_not_draw_in(before, after, item_id, other, group, envelope.sent_at)
    }
  } by {
    history_grows(before, after, id, envelope, item_id)
  }
}

// An item's history can be read off the ids of its private messages, in order.
pub proof fn ids_give_history(state: State, item_id: Text, ids: [Text]) {
  require every i in 0..ids.size, j in 0..i { ids[j] < ids[i] }
  require every id: Text {
    ids.has(id)
      == (state.envelopes.row(id)?.items.has(item_id) == true
        and state.publications.row(id) is none)
  }

  spec messages = history_of(state, item_id)
  claim messages.size == ids.size
  claim every i in 0..ids.size {
    state.envelopes.row(ids[i]) is some(envelope) and identical(envelope.exchange, messages[i])
  }

  spec rows = private_among(state.envelopes.entries(), state.publications, item_id)
  same_members_sorted(ids, rows.map(((id, _)) => id), (a, b) => a < b)
}

// With more of the same messages published, nobody's views have reached anyone new.
proof fn fewer_reach_less(
  rows: [(Text, Envelope)],
  earlier: Publications,
  later: Publications,
  item_id: Text,
) {
  require every id: Text { earlier.row(id) is none or later.row(id) is not none }

  claim every source: Text, hearer: Text {
    if has_reached(exchanges(private_among(rows, later, item_id)), source, hearer) {
      has_reached(exchanges(private_among(rows, earlier, item_id)), source, hearer)
    }
  }

  if rows.size > 0 {
    fewer_reach_less(rows[..rows.size - 1], earlier, later, item_id)
  }
}

// Each undecided one of these items has just the chains that its private messages make, and nothing
// else on the agenda has changed.
pub spec fn is_recounted(before: State, after: State, items: Set<Text>) -> Bool {
  every item_id: Text {
    if items.has(item_id) and before.items.row(item_id) is some(was) and was.decided_at is none {
      after.items.row(item_id) is some(item)
        and identical(item, Item { ..was, reach: item.reach })
        and agrees(item.reach, history_of(after, item_id))
    } else {
      identical(after.items.row(item_id), before.items.row(item_id))
    }
  }
}

proof fn same_rows_stay_private(
  rows: [(Text, Envelope)],
  earlier: Publications,
  later: Publications,
  item_id: Text,
) {
  spec is_untouched = every (id, envelope) in rows {
    not envelope.items.has(item_id) or (earlier.row(id) is none) == (later.row(id) is none)
  }

  claim if is_untouched {
    identical(private_among(rows, later, item_id), private_among(rows, earlier, item_id))
  }
}

pub proof fn publishing_keeps_both_rules(
  before: State,
  after: State,
  id: Text,
  items: Set<Text>,
  now: Moment,
) {
  require identical(after.envelopes, before.envelopes), before.envelopes.row(id)?.items == items
  require after.publications.differs_only_at(before.publications, id)
  require after.publications.row(id) is not none, is_recounted(before, after, items)

  claim if chains_match_messages(before) { chains_match_messages(after) }
  claim draws_in_no_majority(before, after, now)

  prove every item_id: Text {
    if item_matches_messages(before, item_id) { item_matches_messages(after, item_id) }
  } by {
    same_rows_stay_private(
      before.envelopes.entries(),
      before.publications,
      after.publications,
      item_id,
    )
  }

  prove every item_id: Text, other: Text, group: Set<Text> {
    does_not_draw_in(before, after, item_id, other, group, now)
  } by {
    fewer_reach_less(before.envelopes.entries(), before.publications, after.publications, item_id)
  }
}
