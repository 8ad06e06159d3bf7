import json { Json }
import server/scenarios { anonymous, Reply, stored_rows, wait }
import ./scenes { Council, is_refused, Member, set_up_council, with_server }

with scenarios

data Written { text: Text }
data Record is Json { results: List<Written> }

fn posts_on(item: Str) -> Reply { anonymous().get("/items/{item}/posts") }

fn texts_on(item: Str) -> List<Text> {
  json.decode<Record>(posts_on(item).body).results.map(post => post.text)
}

fn Member.post(self, item: Text, text: Str) -> Reply {
  @client.post("/posts", json.object().put("items", [item]).put("text", text).finish())
}

test "only its sender can publish a message" {
  with_server(() => {
    council = set_up_council()
    Council { clerk, members: [ann, bo, cy, _, _], hall, .. } = council
    id = ann.write([bo], [hall], "Sell it.").text_at("id")
    for other in [bo, council.clerk_as_member()] {
      expect is_refused(other.publish(id), 403, "not_allowed")
    }

    expect cy.publish(id).status() == 404 and ann.publish("moon").status() == 404
    expect anonymous().put("/messages/{id}/published", "").status() == 401
    bo.step_aside(hall)
    expect bo.publish(id).status() == 404

    expect texts_on(hall).is_empty()
    expect ann.client.get("/messages/{id}").json_at("published_at") == "null"
    expect clerk.get("/items/{hall}/envelopes").json_at("results.0.published_at") == "null"
  })
}

test "a published message is one post on each of its items, placed by when it was published" {
  with_server(() => {
    Council { clerk, members: [ann, bo, cy, _, _], hall, pond } = set_up_council()
    id = ann.write([bo], [hall, pond], " Sell it.\n").text_at("id")
    expect cy.post(hall, "Before").json_at("was_private") == "null"
    wait(1m)
    message = ann.publish(id)
    expect message.status() == 200 and message.body == bo.client.get("/messages/{id}").body
    published_at = message.text_at("published_at")
    expect published_at > message.text_at("sent_at")

    wait(1m)
    _ = cy.post(hall, "After")
    charged = stored_rows("bytes_stored").map(row => row.value)
    expect ann.publish(id).body == message.body
    expect stored_rows("bytes_stored").map(row => row.value) == charged
    expect texts_on(hall) == ["Before", " Sell it.\n", "After"] and texts_on(pond).size == 1

    shown = posts_on(hall)
    expect shown.json_at("results.0.was_private") == "null"
    expect shown.json_at("results.1") == posts_on(pond).json_at("results.0")
    expect shown.text_at("results.1.posted_at") == published_at
    for field in ["from", "items"] {
      expect shown.json_at("results.1.{field}") == message.json_at(field)
    }

    for field in ["id", "to", "sent_at", "forwarded"] {
      expect shown.json_at("results.1.was_private.{field}") == message.json_at(field)
    }

    expect clerk.get("/items/{hall}/envelopes").text_at("results.0.published_at") == published_at

    // It's still only its parties who have a copy.
    expect cy.client.get("/messages/{id}").status() == 404 and cy.publish(id).status() == 404
    expect is_refused(bo.publish(id), 403, "not_allowed")
  })
}

test "a sender may publish after a decision or stepping aside, but not after a new invitation" {
  with_server(() => {
    Council { clerk, members: [ann, bo, _, _, _], hall, pond } = set_up_council()
    (first, second) = (ann.write([bo], [hall, pond], "One"), ann.write([bo], [hall, pond], "Two"))
    _ = clerk.put("/items/{hall}/decided", "")
    ann.step_aside(pond)
    expect ann.publish(first.text_at("id")).status() == 200

    successor = scenes.rejoin(clerk, ann, "ann", seconder: bo)
    for sent in [first, second] { expect successor.publish(sent.text_at("id")).status() == 404 }
    expect texts_on(hall) == ["One"] and texts_on(pond) == ["One"]
  })
}

test "a forward can't be published while it quotes a private message" {
  with_server(() => {
    Council { members: [_, _, _, di, ed], pond, .. } = set_up_council()
    forward = ed.forward(di.write([ed], [pond]).text_at("id"), [di]).text_at("id")
    expect is_refused(ed.publish(forward), 409, "quotes_private") and texts_on(pond).is_empty()
  })
}
