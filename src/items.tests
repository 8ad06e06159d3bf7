import tasks
import server/scenarios { anonymous, day, kill, start, wait }
import ./chains { Exchange, Reach }
import ./roll
import ./scenes { add_item, adopt_limit, Council, limit_on, log_in, set_up_council, with_server }

with scenarios

test "the clerk keeps the agenda, and anyone can read it, newest first" {
  with_server(() => {
    clerk = log_in("clerk")
    for title in ["Allotments", "Bus shelter"] { _ = add_item(clerk, title) }
    expect clerk.post("/items", `{"title":" "}`).status() == 400
    expect anonymous().post("/items", `{"title":"Pond"}`).status() == 401

    kill()
    start([])
    first = anonymous().get("/items?limit=1")
    expect first.text_at("results.0.title") == "Bus shelter"
    second = anonymous().get("/items?limit=1&from={first.text_at("next")}")
    expect second.text_at("results.0.title") == "Allotments" and second.json_at("next") == "null"
  })
}

test "a title's size is counted in bytes" {
  with_server(() => {
    (clerk, longest) = (set_up_council().clerk, "é".repeat(250))
    for (title, status) in [(longest, 201), (longest + "a", 400)] {
      expect clerk.post("/items", json.object().put("title", title).finish()).status() == status
    }
  })
}

test "the limit is a majority of those who can vote, or the council's own if that's lower" {
  with_server(() => {
    council = set_up_council()
    expect limit_on(council.hall) == 3
    for member in council.members[..2] { member.step_aside(council.hall) }
    expect limit_on(council.hall) == 2 and limit_on(council.pond) == 3

    expect adopt_limit(council.clerk, 2).status() == 204 and limit_on(council.pond) == 2
    expect adopt_limit(council.clerk, 5).status() == 204 and limit_on(council.pond) == 3
    expect adopt_limit(council.clerk, 1).status() == 400
    expect adopt_limit(council.members[0].client, 3).status() == 403
    expect anonymous().get("/council").int_at("adopted_limit") == 5
  })
}

test "only a councilor or the clerk can record that they've stepped aside" {
  with_server(() => {
    council = set_up_council()
    (ann, bo) = (council.members[0], council.members[1])
    path = "/items/{council.hall}/stepped-aside"
    expect bo.client.put("{path}/{ann.id}", "").status() == 403
    expect council.clerk.put("{path}/nobody", "").status() == 404
    expect council.clerk.put("{path}/{ann.id}", "").text_at("stepped_aside.0.name") == "ann"
    expect ann.client.put("{path}/{ann.id}", "").int_at("stepped_aside.size") == 1
  })
}

test "the clerk records a decision once" {
  with_server(() => {
    Council { clerk, members, hall, .. } = set_up_council()
    expect scenes.decide(members[0].client, hall).status() == 403
    first = scenes.decide(clerk, hall)
    expect first.json_at("limit") == "null"
    wait(day)
    expect scenes.decide(clerk, hall).text_at("decided_at") == first.text_at("decided_at")
  })
}

// Most requests look up an item, and a list of messages does so for each one that it passes over.
test "looking up an item doesn't copy its chains" {
  ids = List.filled_by(roll.max_seats, i => i.zero_pad(33))
  var reach = Reach()
  for sender in ids {
    reach = reach.after(Exchange { sender, recipients: Set.of(ids) })
  }

  var state = State {}
  state.items.put("hall", Item { title: "Hall", reach: Frozen.of(reach) })

  // The chains take over 300 KB.
  limits = tasks.Limits { memory: 64 << 10 }
  expect tasks.isolated(limits, () => List.filled_by(20, _ => state.items.get("hall")).size) == 20
}
