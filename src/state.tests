// These tests break each rule in `State.rules` on purpose. The routes never do, so nothing else
// would notice if a rule were weakened or removed.

// Returns the name of the rule that `user_id` would break by this edit, if any.
fn broken_rule(before: State, user_id: Str, make_edit: fn(edit State)) -> Text? {
  role = if user_id == "clerk" { clerk_role } else { 0 }
  var after = copy before, tx = saved_state.fake_tx(user_id, Moment.epoch(), role)
  make_edit(edit after)
  saved_state.run_rules(before, after, edit tx)
  tx.broken_rule.map(failure => "{failure.text()}")
}

fn add_item(edit state: State) { state.items.insert("hall", Item { title: "Hall" }) }

test "only the clerk sets the agenda" {
  expect broken_rule(State {}, "clerk", add_item) is none
  expect broken_rule(State {}, "ann", add_item) == "only the clerk sets the agenda"
}

fn put_councilor(edit state: State, name: Str, standing: roll.Standing) {
  state.councilors.put(name, Councilor { name, standing })
}

test "only the clerk changes the roll, though a councilor can join" {
  rule = "only the clerk changes the roll, and nobody is erased"
  var start = State {}
  put_councilor(edit start, "ann", :invited)
  expect broken_rule(start, "ann", state => put_councilor(edit state, "ann", :joined)) is none
  expect broken_rule(start, "bo", state => put_councilor(edit state, "ann", :joined)) == rule
  expect broken_rule(start, "bo", state => put_councilor(edit state, "bo", :joined)) == rule
  expect broken_rule(start, "clerk", state => state.councilors.remove("ann")) == rule
}

test "a council has at most 100 seats" {
  var start = State {}
  for i in 0..99 { put_councilor(edit start, "{i}", :joined) }
  expect broken_rule(start, "clerk", state => put_councilor(edit state, "ann", :invited)) is none
  put_councilor(edit start, "ann", :invited)
  expect broken_rule(start, "clerk", state => put_councilor(edit state, "bo", :invited))
    == "The council is full."
}

test "only the clerk sets the limit" {
  expect broken_rule(State {}, "clerk", state => { state.adopted_limit = 3 }) is none
  expect broken_rule(State {}, "ann", state => { state.adopted_limit = 3 })
    == "only the clerk sets the limit"
}

fn edit_hall(edit state: State, make_edit: fn(edit Item)) {
  expect state.items.update("hall", make_edit)
}

test "an item, a decision and a stepping aside are never undone" {
  rule = "an item, a decision and a stepping aside are never undone"
  var start = State {}
  start.items.put("hall", Item {
    title: "Hall",
    decided_at: Moment.epoch(),
    stepped_aside: Set.of<Text>(["ann"]),
  })

  expect broken_rule(start, "clerk", state => state.items.remove("hall")) == rule
  expect broken_rule(start, "clerk", state => edit_hall(edit state, item => {
    item.decided_at = none
  })) == rule

  expect broken_rule(
    start,
    "ann",
    state => edit_hall(edit state, item => item.stepped_aside.clear()),
  ) == rule
}
