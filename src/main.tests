// Tests of the whole server, against faults and generated requests. model.tests has a plain model.
import json
import tasks
import server/access_test { Customer }
import server/request_search
import server/scenarios { anonymous, Reply }
import ./scenes {
  add_item, Council, log_in, Member, message_body, seat, set_up_council, with_server,
}

with scenarios

// Ann writes to Bo and to Cy at once, which would make a majority, while the server is crashed, its
// power is cut or its disk fails at each point in turn.
test "whatever fails, an accepted message is kept, and a retry neither repeats it nor passes the limit" {
  set_time_limit(120s)
  with_server(() => {
    Council { members, hall, .. } = set_up_council()
    (ann, others) = (members[0], members[1..3])
    replies = simulate(() => tasks.map_index(2, i => write_once(ann, others[i], hall)))
    for i, reply in replies {
      if reply.end is :status(201) { expect others[i].message_count() == 1 }
    }

    retries = tasks.map_index(2, i => write_once(ann, others[i], hall).status())
    expect retries.sorted() == [201, 409]
    expect ann.message_count() == 1 and others.sum(member => member.message_count()) == 1
  })
}

fn write_once(sender: Member, recipient: Member, item: Text) -> Reply {
  sender.client.with_header("idempotency-key", recipient.id)
    .post("/messages", message_body([recipient], [item]))
}

// To the next two tests, a pair who write to each other are a customer, and the clerk is staff.
fn set_up_pair(name: Str) -> Customer {
  clerk = log_in("clerk")
  (writer, reader, leaver) =
    (seat(clerk, "{name}a"), seat(clerk, "{name}b"), seat(clerk, "{name}c"))
  _ = scenes.invite(clerk, "{name}d")  // With a fourth seat, a pair isn't a majority.
  (item, other) = (add_item(clerk, "Hall"), add_item(clerk, "Pond"))
  _ = clerk.put("/items/{item}/decided", "")
  id = writer.write([reader, leaver], [item], "The view of {name}").text_at("id")
  _ = reader.forward(id, [writer, leaver])
  _ = writer.write([leaver], [other], "Another view of {name}")
  _ = writer.client.post("/posts", json.object().put("items", [item]).put("text", "Hello").finish())
  reader.step_aside(other)
  _ = clerk.put("/councilors/{leaver.id}/left", "")
  Customer {
    people: [writer.client, reader.client],
    staff: [clerk],
    staff_only: [
      "POST /items",
      "/items/:id/decided",
      "/items/:id/chains",
      "/items/:id/envelopes",
      "/council/limit",
      "/councilors/*",
    ],
  }
}

test "each route keeps private messages private, and the clerk's work to the clerk" {
  set_time_limit(5m)

  // The roll, the agenda and the posts are public, and a councilor may write to anyone on any item.
  access_test.run(with_server, set_up_pair, [
    :shared("GET /council"),
    :shared("GET /items"),
    :shared("GET /items/:id"),
    :shared("GET /items/:id/posts"),
    :shared_input("PUT /items/:id/stepped-aside/:councilor", "id"),
    :shared_input("POST /join", "code"),  // It works for whoever has it.
    :shared("POST /posts"),
    :shared("POST /messages"),  // messages.tests checks who may forward a message.
  ])
}

test "no sequence of requests breaks a rule" (seed: request_search.Seed) {
  set_time_limit(5m)
  request_search.run(with_server, seed, set_up_pair)
}
