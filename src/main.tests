// Tests of the whole server, against faults and generated requests. model.tests has a plain model.
import tasks
import server/access_test { Customer }
import server/request_search
import server/scenarios { anonymous, Reply }
import ./scenes {
  add_item, Council, decide, invite_again, log_in, mark_left, Member, reopen, seat, set_up_council,
  texts_on, with_server,
}

with scenarios

// Ann writes to Bo and to Cy at once, which would make a majority, while the server is crashed, its
// power is cut or its disk fails at each point in turn.
test "whatever fails, an accepted message is kept, and a retry neither repeats it nor passes the limit" {
  set_time_limit(120s)
  with_server(() => {
    Council { members, hall, .. } = set_up_council()
    (ann, others) = (members[0], members[1..3])
    replies = simulate(() => tasks.map_index(2, i => write_once(ann, others[i], hall)))
    for i, reply in replies {
      if reply.end is :status(201) { expect others[i].message_count() == 1 }
    }

    retries = tasks.map_index(2, i => write_once(ann, others[i], hall).status())
    expect retries.sorted() == [201, 409]
    expect ann.message_count() == 1 and others.sum(member => member.message_count()) == 1
  })
}

// Ann publishes what stands in Bo's way, as he asks her to and writes to Cy.
test "whatever fails, a message leaves its chains just when it's public, and is posted once" {
  set_time_limit(120s)
  with_server(() => {
    Council { clerk, members: [ann, bo, cy, _, _], hall, pond } = set_up_council()
    id = ann.write([bo], [hall, pond]).text_at("id")
    replies = simulate(() => tasks.map_index(4, i => match i {
      0 | 1 => ann.publish(id)
      2 => bo.ask(id)
      else => write_once(bo, cy, hall)
    }))

    is_public = texts_on(hall).size == 1
    if replies[..2].any(reply => reply.end is :status(200)) or cy.message_count() == 1 {
      expect is_public
    }

    for item in [hall, pond] {
      expect texts_on(item).size == Int(is_public)
      expect scenes.chain_lines(clerk, item).any(line => line.contains("ann")) == not is_public
    }

    expect ann.publish(id).status() == 200 and write_once(bo, cy, hall).status() == 201
    expect texts_on(hall).size == 1 and texts_on(pond).size == 1
    expect scenes.chain_lines(clerk, hall) == ["bo outward: bo cy", "cy inward: bo cy"]
  })
}

// The clerk reopens the hall twice over, as Bo relays Ann's view to Cy, which only a decided item
// allows.
test "whatever fails, a message that races a reopening is either stopped or counted" {
  set_time_limit(120s)
  with_server(() => {
    Council { clerk, members: [ann, bo, cy, _, _], hall, .. } = set_up_council()
    _ = ann.write([bo], [hall])
    _ = decide(clerk, hall)
    replies = simulate(() => tasks.map_index(3, i => match i {
      0 | 1 => reopen(clerk, hall)
      else => write_once(bo, cy, hall)
    }))

    item = anonymous().get("/items/{hall}")
    expect (item.json_at("decided_at") == "null") == (item.json_at("reopened_at") != "null")
    for reply in replies[..2] {
      if reply.end is :status(200) { expect reply.body == item.body }
    }

    expect reopen(clerk, hall).status() == 200
    is_delivered = cy.message_count() == 1
    if replies[2].end is :status(201) { expect is_delivered }
    expect scenes.chain_lines(clerk, hall)[0]
      == if is_delivered { "ann outward: ann bo cy" } else { "ann outward: ann bo" }
    expect bo.write([cy], [hall]).status() == 409
  })
}

fn write_once(sender: Member, recipient: Member, item: Text) -> Reply {
  sender.with_key(recipient.id).write([recipient], [item])
}

// To the first access test and the search, a pair who write to each other are a customer, and the
// clerk is staff.
fn set_up_pair(name: Str) -> Customer {
  clerk = log_in("clerk")
  (writer, reader, leaver) =
    (seat(clerk, "{name}a"), seat(clerk, "{name}b"), seat(clerk, "{name}c"))
  returner = seat(clerk, "{name}d")  // With a fourth seat, a pair isn't a majority.
  _ = invite_again(clerk, returner.id)
  expect writer.second(returner.id).status() == 201
  (item, other) = (add_item(clerk, "Hall"), add_item(clerk, "Pond"))
  _ = decide(clerk, item)
  id = writer.write([reader, leaver], [item], "The view of {name}").text_at("id")
  _ = reader.forward(id, [writer, leaver])
  _ = writer.write([leaver], [other], "Another view of {name}")
  expect reader.ask(id).status() == 200
  expect writer.publish(writer.write([reader], [item], "For all").text_at("id")).status() == 200
  _ = writer.post([item], "Hello")
  reader.step_aside(other)
  _ = mark_left(clerk, leaver.id)
  Customer {
    people: [writer.client, reader.client],
    staff: [clerk],
    staff_only: [
      "POST /items",
      "/items/:id/decided",
      "/items/:id/chains",
      "/items/:id/envelopes",
      "/council/limit",
      "POST /councilors",
      "/councilors/:id/invitation",
      "/councilors/:id/left",
    ],
  }
}

test "each route keeps private messages private, and the clerk's work to the clerk" {
  set_time_limit(5m)

  // A councilor may write to anyone on any item, so the next test has POST /messages.
  access_test.run(with_server, set_up_pair, [
    :shared("GET /council"),
    :shared("GET /items"),
    :shared("GET /items/:id"),
    :shared("GET /items/:id/posts"),
    :shared_input("PUT /items/:id/stepped-aside/:councilor", "id"),
    :shared_input("POST /join", "code"),                 // It works for whoever has it.
    :shared_input("POST /councilors/:id/second", "id"),  // Any councilor may second any seat.
    :shared("POST /posts"),
    :shared("POST /messages"),
  ])
}

// The access test takes any message between two customers for a leak. So here they share decided
// items, and only write to a chair.
fn with_chair(scene: fn()) {
  with_server(() => {
    clerk = log_in("clerk")
    _ = seat(clerk, "chair")
    for title in ["Hall", "Pond"] { _ = decide(clerk, add_item(clerk, title)) }
    scene()
  })
}

fn set_up_writer(name: Str) -> Customer {
  clerk = log_in("clerk")
  chair = Member { id: clerk.get("/council").text_at("councilors.0.id"), client: log_in("chair") }
  agenda = clerk.get("/items")
  items = [agenda.text_at("results.0.id"), agenda.text_at("results.1.id")]
  writer = seat(clerk, name)
  id = writer.write([chair], items, "The view of {name}").text_at("id")
  expect writer.forward(id, [chair]).status() == 201
  expect writer.ask(chair.write([writer], items, "To {name}").text_at("id")).status() == 200
  Customer { people: [writer.client] }
}

test "no input to POST /messages reaches someone else's message" {
  set_time_limit(5m)
  access_test.run(with_chair, set_up_writer, [
    :shared("GET /council"),
    :shared("GET /items"),
    :untested("/* except /messages/*"),  // The first access test has those.
  ])
}

// These can't go in `set_up_pair`, since the test would then expect them to use the clerk's routes.
fn set_up_leavers(name: Str) -> Customer {
  clerk = log_in("clerk")
  (writer, resigner, locked_out) =
    (seat(clerk, "{name}a"), seat(clerk, "{name}b"), seat(clerk, "{name}c"))
  item = add_item(clerk, "Hall")
  _ = decide(clerk, item)
  id = writer.write([resigner, locked_out], [item], "The view of {name}").text_at("id")
  expect writer.forward(id, [resigner, locked_out]).status() == 201
  for leaver in [resigner, locked_out] {
    expect writer.ask(leaver.write([writer], [item], "To {name}").text_at("id")).status() == 200
  }

  Customer {
    people: [writer.client],
    leavers: [
      (resigner.client, clerk.new_request("PUT", "/councilors/{resigner.id}/left", "")),
      (locked_out.client, clerk.new_request("POST", "/councilors/{locked_out.id}/invitation", "")),
    ],
  }
}

test "a session reads no mail once its councilor has left, or has been invited again" {
  set_time_limit(5m)
  access_test.run(with_server, set_up_leavers, [
    :shared("POST /messages"),
    :untested("/* except /messages/*"),  // The first access test has those.
  ])
}

test "no sequence of requests breaks a rule" (seed: request_search.Seed) {
  set_time_limit(5m)
  request_search.run(with_server, seed, set_up_pair)
}
