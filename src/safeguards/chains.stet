// The rules on chains and their limit. `State.rules` ends with two more, which are only proved.
part of safeguards

pub fn check_chains(before: State, after: State, edit tx: Tx) {
  kept_below_limit =
    tx.keeps_rule("no message brings a chain to the limit", below_limit(before, after, tx))
  proved require kept_below_limit

  kept_counts_in_chains = tx.keeps_rule(
    "a message counts in the chains of its undecided items",
    counts_in_chains(before, after),
  )
  proved require kept_counts_in_chains

  kept_forgets_by_recount = tx.keeps_rule(
    "a chain only forgets on reopening, or when a message on its undecided item is published",
    forgets_by_recount(before, after),
  )
  proved require kept_forgets_by_recount

  kept_changes_by_messages = tx.keeps_rule(
    "a chain only changes on reopening, or by a message on its undecided item",
    changes_by_messages(before, after),
  )
  proved require kept_changes_by_messages
}

fn below_limit(before: State, after: State, tx: Tx) -> Bool {
  all_new_envelopes(before, after, envelope => envelope.items.all(id => {
    item = before.items.get(id) else return false
    item.decided_at is not none
      or item.reach.admits(envelope.exchange, voting.limit_on(before, item, tx.now))
  }))
}

fn counts_in_chains(before: State, after: State) -> Bool {
  all_new_envelopes(before, after, envelope => envelope.items.all(id => {
    item = before.items.get(id) else return false
    item.decided_at is not none
      or after.items.get(id)?.reach.value == item.reach.after(envelope.exchange)
  }))
}

fn forgets_by_recount(before: State, after: State) -> Bool {
  after.items.all_changes(before.items, (id, earlier, later) => {
    was = earlier else return true
    later is some(item) and (item.reach.includes(was.reach) or calls_for_recount(before, after, id))
  })
}

// Otherwise a chain could stop a fair message, and show the clerk a talk that never happened.
fn changes_by_messages(before: State, after: State) -> Bool {
  after.items.all_changes(before.items, (id, earlier, later) => {
    item = later else return true
    was = earlier else return item.reach.value == Reach()
    is_discussed = not all_new_envelopes(before, after, envelope => not envelope.items.has(id))
    item.reach == was.reach
      or (was.decided_at is none and is_discussed)
      or calls_for_recount(before, after, id)
  })
}

// Whether the change reopens this item, or publishes a message about it while it's undecided. Its
// chains are then worked out afresh, and record.stet says what they have to be.
fn calls_for_recount(before: State, after: State, item_id: Text) -> Bool {
  if is_reopened(before, after, item_id) { return true }
  before.items.get(item_id) is some(item)
    and item.decided_at is none
    and not after.publications.all_changes(before.publications, (id, _, _) => {
      before.envelopes.get(id)?.items.has(item_id) != true
    })
}
