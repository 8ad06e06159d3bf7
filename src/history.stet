// What a chain is, in terms of an item's whole history of messages, oldest first, and proofs that
// chains.stet keeps to it. None of this runs.
import ./chains { Exchange, Reach }

// Views reach someone by a message whose sender had them before it was sent, or which quotes them.
pub spec fn has_reached(history: [Exchange], source: Text, hearer: Text) -> Bool {
  last = history.last() else return source == hearer
  earlier = history[..history.size - 1]
  is_carried = has_reached(earlier, source, last.sender) or last.quoted.has(source)
  has_reached(earlier, source, hearer) or (is_carried and last.has_party(hearer))
}

pub spec fn agrees(reach: Reach, history: [Exchange]) -> Bool {
  every source: Text, hearer: Text {
    reach.connects(source, hearer) == has_reached(history, source, hearer)
  }
}

pub proof fn a_new_item_agrees() { claim agrees(Reach.new(), []) }

pub proof fn recording_keeps_agreement(reach: Reach, history: [Exchange], next: Exchange) {
  require agrees(reach, history)

  claim agrees(reach.after(next), history + [next])
}

// The harm, from the public's side. Take any group as large as the limit. An admitted message never
// completes the passing of one councilor's views to all of them.
pub proof fn no_view_reaches_a_majority(
  reach: Reach,
  history: [Exchange],
  next: Exchange,
  limit: Int,
  group: Set<Text>,
  source: Text,
) {
  require agrees(reach, history), reach.stays_below(next, limit), group.size >= limit
  require any member in group { not has_reached(history, source, member) }

  claim any member in group { not has_reached(history + [next], source, member) }
}

// Nor does it complete the gathering of all their views by one councilor.
pub proof fn nobody_hears_a_majority(
  reach: Reach,
  history: [Exchange],
  next: Exchange,
  limit: Int,
  group: Set<Text>,
  hearer: Text,
) {
  require agrees(reach, history), reach.stays_below(next, limit), group.size >= limit
  require any member in group { not has_reached(history, member, hearer) }

  claim any member in group { not has_reached(history + [next], member, hearer) }
}

// The plainest kind of chain: each of these people wrote to the next, later than they were written
// to by the one before.
pub spec fn is_relay(history: [Exchange], people: [Text]) -> Bool {
  if people.size <= 1 { return true }
  last = history.last() else return false
  (earlier, leading) = (history[..history.size - 1], people[..people.size - 1])
  is_last_hop =
    last.sender == people[people.size - 2] and last.recipients.has(people[people.size - 1])
  is_relay(earlier, people) or (is_last_hop and is_relay(earlier, leading))
}

// So limiting outward chains limits every relay too.
pub proof fn a_relay_is_in_one_chain(history: [Exchange], people: [Text]) {
  require is_relay(history, people)

  claim every person in people { has_reached(history, people[0], person) }
}
