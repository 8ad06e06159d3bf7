// Taking a decision back.
import server/scenarios { anonymous, kill, Reply, start, stored_rows }
import ./scenes { chain_lines, Council, decide, is_refused, reopen, set_up_council, with_server }

with scenarios

fn shown(item: Str) -> Reply { anonymous().get("/items/{item}") }

// Ann has sent Bo "Sell it." on the hall, which was then decided. Returns when it's reopened.
fn reopen_the_hall(council: Council) -> Text {
  Council { clerk, members: [_, bo, cy, di, ed], hall, .. } = council
  expect shown(hall).json_at("limit") == "null" and shown(hall).json_at("reopened_at") == "null"
  reply = reopen(clerk, hall)
  expect reply.status() == 200 and reply.json_at("decided_at") == "null"
  expect reply.text_at("id") == hall and reply.text_at("title") == "Hall"
  expect reply.int_at("limit") == 3 and reply.is_time_near("reopened_at", 0s)
  expect shown(hall).body == reply.body
  expect anonymous().get("/items").json_at("results.1") == reply.body

  expect chain_lines(clerk, hall) == ["ann outward: ann bo", "bo inward: ann bo"]
  expect clerk.get("/items/{hall}/envelopes").int_at("results.size") == 1
  stopped = bo.write([cy], [hall], "Agreed?")
  expect is_refused(stopped, 409, "chain_limit") and stopped.text_at("offer.body.text") == "Agreed?"
  expect di.write([ed], [hall]).status() == 201
  reply.text_at("reopened_at")
}

test "only the clerk can reopen an item" {
  with_server(() => {
    Council { clerk, members, hall, .. } = set_up_council()
    decided = decide(clerk, hall)
    expect reopen(members[0].client, hall).status() == 403
    expect reopen(anonymous(), hall).status() == 401
    expect reopen(clerk, "moon").status() == 404
    expect shown(hall).body == decided.body
  })
}

test "a reopened item picks up where it left off, and can be decided and reopened again" {
  with_server(() => {
    council = set_up_council()
    Council { clerk, members: [ann, bo, cy, _, _], hall, .. } = council
    id = ann.write([bo], [hall], "Sell it.").text_at("id")
    decided_at = decide(clerk, hall).text_at("decided_at")
    reopened_at = reopen_the_hall(council)

    kill()
    start([])
    expect shown(hall).json_at("decided_at") == "null"
    expect shown(hall).text_at("reopened_at") == reopened_at
    expect ann.publish(id).status() == 200 and bo.write([cy], [hall], "Agreed?").status() == 201

    again = decide(clerk, hall)
    expect again.text_at("decided_at") > decided_at and again.json_at("limit") == "null"
    expect again.text_at("reopened_at") == reopened_at
    expect reopen(clerk, hall).text_at("reopened_at") > reopened_at
    expect is_refused(cy.write([ann], [hall]), 409, "chain_limit")
  })
}

test "reopening an item that isn't decided changes nothing" {
  with_server(() => {
    Council { clerk, hall, pond, .. } = set_up_council()
    _ = decide(clerk, hall)
    first = reopen(clerk, hall)
    stored = stored_rows().map(row => row.value)
    (again, never_decided) = (reopen(clerk, hall), reopen(clerk, pond))
    expect again.status() == 200 and again.body == first.body
    expect never_decided.status() == 200 and never_decided.json_at("reopened_at") == "null"
    expect stored_rows().map(row => row.value) == stored
  })
}

test "reopening keeps the posts and steppings aside, and its limit is of the council as it is now" {
  with_server(() => {
    Council { clerk, members: [ann, bo, cy, di, ed], pond, .. } = set_up_council()
    _ = decide(clerk, pond)
    _ = cy.post([pond], "Well done.")
    for member in [di, ed] { member.step_aside(pond) }

    reply = reopen(clerk, pond)
    expect reply.int_at("limit") == 2 and reply.int_at("stepped_aside.size") == 2
    expect reply.text_at("stepped_aside.0.id") == di.id
      and reply.text_at("stepped_aside.1.id") == ed.id
    expect scenes.texts_on(pond) == ["Well done."]
    expect is_refused(ann.write([ed], [pond]), 409, "stepped_aside")
    expect is_refused(ann.write([bo], [pond]), 409, "chain_limit")
  })
}

test "what was sent while an item was decided counts once it's reopened, even past the limit" {
  with_server(() => {
    Council { clerk, members: [ann, bo, cy, di, ed], hall, .. } = set_up_council()
    _ = ann.write([bo], [hall])
    _ = decide(clerk, hall)
    relayed = bo.write([cy], [hall]).text_at("id")
    expect reopen(clerk, hall).status() == 200 and cy.message_count() == 1
    expect chain_lines(clerk, hall) == [
      "ann outward: ann bo cy",
      "cy inward: ann bo cy",
      "bo outward: bo cy",
      "bo inward: ann bo",
    ]
    expect is_refused(cy.write([di], [hall]), 409, "chain_limit")
    expect di.write([ed], [hall]).status() == 201

    expect bo.publish(relayed).status() == 200 and cy.write([ann], [hall]).status() == 201
  })
}

test "what was published while an item was decided stops counting once it's reopened" {
  with_server(() => {
    Council { clerk, members: [ann, bo, cy, _, _], hall, .. } = set_up_council()
    id = ann.write([bo], [hall]).text_at("id")
    _ = decide(clerk, hall)
    expect ann.publish(id).status() == 200 and chain_lines(clerk, hall).size == 2
    expect reopen(clerk, hall).status() == 200 and chain_lines(clerk, hall).is_empty()
    expect bo.write([cy], [hall]).status() == 201
  })
}

test "a late retry under its key doesn't undo a later decision or reopening" {
  with_server(() => {
    council = set_up_council()
    Council { clerk, hall, .. } = council
    deciding = council.clerk_as_member().with_key("1").client
    reopening = council.clerk_as_member().with_key("2").client
    decided = decide(deciding, hall)
    reopened = reopen(reopening, hall)
    expect decide(deciding, hall).body == decided.body and shown(hall).body == reopened.body

    again = decide(clerk, hall)
    expect reopen(reopening, hall).body == reopened.body and shown(hall).body == again.body
  })
}

test "items that an old build stored as decided can be reopened" {
  scenes.with_old_data(scenes.before_reopening, () => {
    council = scenes.find_council()
    _ = reopen_the_hall(council)

    Council { clerk, pond, .. } = council
    expect chain_lines(clerk, pond) == ["di outward: di ed", "ed inward: di ed"]
    expect reopen(clerk, pond).status() == 200
    expect chain_lines(clerk, pond) == ["ann outward: ann cy", "cy inward: ann cy"]
  })
}
