// The rules on the recorded limit, items, decisions and stepping aside.
part of safeguards

pub fn check_agenda(before: State, after: State, edit tx: Tx) {
  kept_clerk_sets_limit =
    tx.keeps_rule("only the clerk sets the limit", clerk_sets_limit(before, after, tx))
  proved require kept_clerk_sets_limit

  kept_clerk_sets_agenda =
    tx.keeps_rule("only the clerk sets the agenda", clerk_sets_agenda(before, after, tx))
  proved require kept_clerk_sets_agenda

  kept_nothing_is_undone =
    tx.keeps_rule("an item and a stepping aside are never undone", nothing_is_undone(before, after))
  proved require kept_nothing_is_undone

  kept_reopening_is_recorded = tx.keeps_rule(
    "a decision stands until its item is reopened, and the item says when that last was",
    reopening_is_recorded(before, after, tx),
  )
  proved require kept_reopening_is_recorded

  kept_declares_own_interest = tx.keeps_rule(
    "only that councilor or the clerk records a stepping aside",
    declares_own_interest(before, after, tx),
  )
  proved require kept_declares_own_interest
}

fn clerk_sets_limit(before: State, after: State, tx: Tx) -> Bool {
  is_clerk(tx) or after.adopted_limit == before.adopted_limit
}

fn clerk_sets_agenda(before: State, after: State, tx: Tx) -> Bool {
  is_clerk(tx) or after.items.all_changes(before.items, (_, earlier, later) => {
    earlier?.title == later?.title and earlier?.decided_at == later?.decided_at
  })
}

fn nothing_is_undone(before: State, after: State) -> Bool {
  after.items.all_changes(before.items, (_, earlier, later) => {
    was = earlier else return true
    later is some(item) and item.stepped_aside.has_all(was.stepped_aside)
  })
}

// So not even the clerk can take back or redate a decision unseen.
fn reopening_is_recorded(before: State, after: State, tx: Tx) -> Bool {
  after.items.all_changes(before.items, (id, earlier, later) => {
    item = later else return true
    was = earlier else return item.reopened_at is none
    if is_reopened(before, after, id) { return item.reopened_at == tx.now }
    item.reopened_at == was.reopened_at
      and (was.decided_at is none or item.decided_at == was.decided_at)
  })
}

// Stepping aside can't be undone and it lowers the limit, so nobody may do it to a colleague.
fn declares_own_interest(before: State, after: State, tx: Tx) -> Bool {
  is_clerk(tx) or after.items.all_changes(before.items, (_, earlier, later) => {
    item = later else return true
    item.stepped_aside.all(id => {
      id == tx.user_id or (earlier is some(was) and was.stepped_aside.has(id))
    })
  })
}

fn is_reopened(before: State, after: State, item_id: Text) -> Bool {
  before.items.get(item_id)?.decided_at is not none
    and after.items.get(item_id) is some(item)
    and item.decided_at is none
}
