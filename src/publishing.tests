import json { Json }
import server/saved_state
import server/scenarios { anonymous, Reply, stored_rows, wait }
import ./agenda
import ./chains
import ./delivery
import ./roll
import ./scenes {
  chain_lines, Council, decide, is_refused, log_in, Member, Named, posts_on, seat, set_up_council,
  texts_on, with_server,
}

with scenarios

test "only its sender can publish a message" {
  with_server(() => {
    council = set_up_council()
    Council { clerk, members: [ann, bo, cy, _, _], hall, .. } = council
    id = ann.write([bo], [hall], "Sell it.").text_at("id")
    for other in [bo, council.clerk_as_member()] {
      expect is_refused(other.publish(id), 403, "not_allowed")
    }

    expect cy.publish(id).status() == 404 and ann.publish("moon").status() == 404
    expect anonymous().put("/messages/{id}/published", "").status() == 401
    bo.step_aside(hall)
    expect bo.publish(id).status() == 404

    expect texts_on(hall).is_empty()
    expect ann.client.get("/messages/{id}").json_at("published_at") == "null"
    expect clerk.get("/items/{hall}/envelopes").json_at("results.0.published_at") == "null"
  })
}

test "a published message is one post on each of its items, placed by when it was published" {
  with_server(() => {
    Council { clerk, members: [ann, bo, cy, _, _], hall, pond } = set_up_council()
    id = ann.write([bo], [hall, pond], " Sell it.\n").text_at("id")
    expect cy.post([hall], "Before").json_at("was_private") == "null"
    wait(1m)
    message = ann.publish(id)
    expect message.status() == 200 and message.body == bo.client.get("/messages/{id}").body
    published_at = message.text_at("published_at")
    expect published_at > message.text_at("sent_at")

    wait(1m)
    _ = cy.post([hall], "After")
    stored = stored_rows().map(row => row.value)
    expect ann.publish(id).body == message.body
    expect stored_rows().map(row => row.value) == stored
    expect texts_on(hall) == ["Before", " Sell it.\n", "After"] and texts_on(pond).size == 1

    shown = posts_on(hall)
    expect shown.json_at("results.0.was_private") == "null"
    expect shown.json_at("results.1") == posts_on(pond).json_at("results.0")
    expect shown.text_at("results.1.posted_at") == published_at
    for field in ["from", "items"] {
      expect shown.json_at("results.1.{field}") == message.json_at(field)
    }

    for field in ["id", "to", "sent_at", "forwarded"] {
      expect shown.json_at("results.1.was_private.{field}") == message.json_at(field)
    }

    expect clerk.get("/items/{hall}/envelopes").text_at("results.0.published_at") == published_at

    // It's still only its parties who have a copy.
    expect cy.client.get("/messages/{id}").status() == 404 and cy.publish(id).status() == 404
    expect is_refused(bo.publish(id), 403, "not_allowed")
  })
}

test "a sender may publish after a decision or stepping aside, but not after a new invitation" {
  with_server(() => {
    Council { clerk, members: [ann, bo, _, _, _], hall, pond } = set_up_council()
    (first, second) = (ann.write([bo], [hall, pond], "One"), ann.write([bo], [hall, pond], "Two"))
    _ = decide(clerk, hall)
    ann.step_aside(pond)
    expect ann.publish(first.text_at("id")).status() == 200

    successor = scenes.rejoin(clerk, ann, "ann", seconder: bo)
    for sent in [first, second] { expect successor.publish(sent.text_at("id")).status() == 404 }
    expect texts_on(hall) == ["One"] and texts_on(pond) == ["One"]
  })
}

test "publishing or asking again needs no room on the disk" {
  with_server(() => {
    Council { members: [ann, bo, _, _, _], hall, .. } = set_up_council()
    id = ann.write([bo], [hall]).text_at("id")
    expect bo.ask(id).status() == 200 and ann.publish(id).status() == 200
    scenarios.set_disk_fault(:full, optional: true)
    expect bo.ask(id).status() == 200 and ann.publish(id).status() == 200
  })
}

test "a forward can be published once every message that it quotes has been" {
  with_server(() => {
    Council { members: [_, _, _, di, ed], hall, pond, .. } = set_up_council()
    first = di.write([ed], [pond], "Dredge it.").text_at("id")
    second = ed.forward(first, [di], text: "Why?").text_at("id")
    third = di.forward(second, [ed], [hall], "Silt.").text_at("id")

    // It isn't enough that the same words are public, in a post or in another message.
    _ = di.post([hall], "Dredge it.")
    expect di.publish(di.write([ed], [hall], "Dredge it.").text_at("id")).status() == 200
    expect is_refused(ed.publish(second), 409, "quotes_private")
    expect is_refused(di.publish(third), 409, "quotes_private") and texts_on(pond).is_empty()

    expect di.publish(first).status() == 200
    expect is_refused(di.publish(third), 409, "quotes_private")
    ed.step_aside(pond)  // This closes his copy of the first.
    expect ed.publish(second).status() == 200
    message = di.publish(third)
    expect texts_on(pond) == ["Dredge it.", "Why?", "Silt."]
    expect posts_on(pond).json_at("results.2.was_private.forwarded") == message.json_at("forwarded")
    expect message.text_at("forwarded.1.text") == "Dredge it."
  })
}

test "publishing makes room in a chain, which a stop says" {
  with_server(() => {
    Council { clerk, members: [ann, bo, cy, di, _], hall, .. } = set_up_council()
    id = ann.write([bo], [hall], "Sell it.").text_at("id")
    stopped = bo.write([cy], [hall], "Agreed?")
    expect is_refused(stopped, 409, "chain_limit")
    expect stopped.text_at("message").contains("publishing earlier messages can make room")

    expect ann.publish(id).status() == 200 and chain_lines(clerk, hall).is_empty()
    expect bo.write([cy], [hall], "Agreed?").status() == 201
    expect is_refused(cy.write([di], [hall]), 409, "chain_limit")
  })
}

// Di has sent Ed "Dredge it.", and he has forwarded it back to her with "Why?".
fn publish_the_pond(ann: Member, di: Member, ed: Member, pond: Text) {
  (clerk, mail) = (log_in("clerk"), ed.client.get("/messages"))
  (why, dredge) = (mail.text_at("results.0.id"), mail.text_at("results.1.id"))
  for i in 0..2 { expect mail.json_at("results.{i}.published_at") == "null" }
  expect is_refused(ed.publish(why), 409, "quotes_private") and texts_on(pond).is_empty()

  expect di.publish(dredge).status() == 200
  expect chain_lines(clerk, pond)
    == ["di outward: di ed", "di inward: di ed", "ed outward: di ed", "ed inward: di ed"]
  expect is_refused(di.write([ann], [pond]), 409, "chain_limit")

  expect ed.publish(why).status() == 200 and texts_on(pond) == ["Dredge it.", "Why?"]
  expect posts_on(pond).text_at("results.1.was_private.forwarded.0.text") == "Dredge it."
  expect chain_lines(clerk, pond).is_empty() and di.write([ann], [pond]).status() == 201
}

test "a private forward still counts with an author whose message is public" {
  with_server(() => {
    Council { members: [ann, _, _, di, ed], pond, .. } = set_up_council()
    _ = ed.forward(di.write([ed], [pond], "Dredge it.").text_at("id"), [di], text: "Why?")
    publish_the_pond(ann, di, ed, pond)
  })
}

test "a message and a forward that an old build stored can be published" {
  scenes.with_old_data(scenes.before_publishing, () => {
    Council { members: [ann, _, _, di, ed], pond, .. } = scenes.find_council()
    publish_the_pond(ann, di, ed, pond)
  })
}

test "the remaining messages count in the order that they were sent, also after a restart" {
  with_server(() => {
    Council { clerk, members: [ann, bo, cy, di, _], .. } = set_up_council()
    for name in ["fay", "gus"] { _ = seat(clerk, name) }
    bridge = scenes.add_item(clerk, "Bridge")
    one = ann.write([bo], [bridge], "One").text_at("id")
    _ = bo.write([cy], [bridge], "Two")
    three = ann.write([bo], [bridge], "Three").text_at("id")
    expect is_refused(cy.write([di], [bridge]), 409, "chain_limit")

    expect ann.publish(one).status() == 200
    expect chain_lines(clerk, bridge)
      == ["ann outward: ann bo", "bo outward: bo cy", "bo inward: ann bo", "cy inward: bo cy"]
    scenarios.power_loss()
    scenarios.start([])
    expect cy.write([di], [bridge]).status() == 201

    expect scenes.rejoin(clerk, ann, "ann", seconder: bo).publish(three).status() == 404
    expect chain_lines(clerk, bridge).has("ann outward: ann bo") and texts_on(bridge) == ["One"]
  })
}

test "publishing leaves a decided item's chains as they were" {
  with_server(() => {
    Council { clerk, members: [_, _, _, _, ed], hall, pond } = set_up_council()
    (fay, gus) = (seat(clerk, "fay"), seat(clerk, "gus"))
    id = ed.write([fay, gus], [hall, pond], "Paint both.").text_at("id")
    _ = decide(clerk, hall)
    ed.step_aside(pond)
    expect ed.publish(id).status() == 200
    expect chain_lines(clerk, hall)
      == ["ed outward: ed fay gus", "fay inward: ed fay", "gus inward: ed gus"]
    expect chain_lines(clerk, pond).is_empty()
  })
}

data Asked is Json { asked_by: List<Named> }

fn Member.sees_asked_by(self, id: Str) -> List<Text> {
  json.decode<Asked>(@client.get("/messages/{id}").body).asked_by.map(asker => asker.name)
}

test "only a recipient can ask for a message, and that counts in no chain" {
  with_server(() => {
    council = set_up_council()
    Council { clerk, members: [ann, bo, cy, _, _], hall, .. } = council
    id = ann.write([bo], [hall], "Sell it.").text_at("id")
    for _ in 0..2 {
      reply = bo.ask(id)
      expect reply.status() == 200 and reply.body == bo.client.get("/messages/{id}").body
      expect reply.text_at("asked_by.0.id") == bo.id
    }

    for other in [ann, council.clerk_as_member()] {
      expect is_refused(other.ask(id), 403, "not_allowed")
    }

    expect cy.ask(id).status() == 404 and bo.ask("moon").status() == 404
    expect ann.sees_asked_by(id) == ["bo"] and ann.message_count() == 1
    expect chain_lines(clerk, hall) == ["ann outward: ann bo", "bo inward: ann bo"]

    bo.step_aside(hall)
    expect bo.ask(id).status() == 404
    expect scenes.rejoin(clerk, ann, "ann", seconder: bo).ask(id).status() == 404
  })
}

test "a sender sees everyone who asked in time, in order of name, and a recipient only themself" {
  with_server(() => {
    Council { clerk, members: [ann, bo, cy, _, ed], hall, .. } = set_up_council()
    _ = decide(clerk, hall)
    id = ed.write([ann, bo, cy], [hall]).text_at("id")
    for asker in [cy, ann] { expect asker.ask(id).status() == 200 }
    expect ed.sees_asked_by(id) == ["ann", "cy"]
    expect cy.sees_asked_by(id) == ["cy"] and bo.sees_asked_by(id).is_empty()

    expect ed.publish(id).status() == 200
    expect bo.ask(id).json_at("asked_by") == "[]" and ed.sees_asked_by(id) == ["ann", "cy"]
    expect not posts_on(hall).contains("asked")
  })
}

test "its sender's standing or stepping aside doesn't prevent an ask" {
  with_server(() => {
    Council { clerk, members: [ann, bo, _, _, _], hall, .. } = set_up_council()
    id = ann.write([bo], [hall]).text_at("id")
    (method, path) = each(
      ("PUT", "/items/{hall}/stepped-aside/{ann.id}"),
      ("PUT", "/councilors/{ann.id}/left"),
      ("POST", "/councilors/{ann.id}/invitation"),
    )

    expect clerk.call(method, path, "").status() is 200 | 201
    expect bo.ask(id).status() == 200 and bo.sees_asked_by(id) == ["bo"]
  })
}

// The tests below have no server, so that every message can be sent at the same instant.
fn small_council() -> State {
  var state = State {}
  for name in ["ann", "bo", "cy"] {
    state.councilors.put(name, roll.Councilor { name, standing: :joined, has_ever_joined: true })
  }

  for id in ["hall", "pond"] {
    state.items.put(id, agenda.Item { title: "Item", decided_at: Moment.epoch() })
  }

  state
}

fn viewer(state: State, name: Str) -> Viewer {
  access.writer_for(state, saved_state.fake_tx(name, Moment.epoch(), 0))
}

data Draft {
  from: Text = "ann",
  to: Text = "bo",
  item: Text = "hall",
  text: Text = "Sell it.",
  sent_at: Moment = Moment.epoch(),
  forwards: Text? = none,
}

fn send(edit state: State, id: Text, draft: Draft) {
  exchange = chains.Exchange { sender: draft.from, recipients: Set.of([draft.to]) }
  envelope = Envelope { exchange, items: Set.of([draft.item]), sent_at: draft.sent_at }
  var message = mail.Outgoing(envelope, draft.text)
  if draft.forwards is some(original_id) {
    contents = error.found(access.read_message(state, viewer(state, draft.from), original_id))
    message = message.forwarding(original_id, state.envelope(original_id), contents)
  }

  delivery.deliver(edit state, id, message)
}

// Returns false if it gets 409.
fn publishes(edit state: State, id: Str) -> Bool {
  sender = viewer(state, state.envelope(id).exchange.sender)
  post = post_for(state, sender, id, Moment.epoch()) catch error.Error { status: 409, .. } {
    return false
  }

  publish(edit state, id, "post {id}", post else panic("it's public already"))
  true
}

test "a forward waits for the very message that it quotes, and not for its double" {
  var state = small_council()
  for id in ["1", "2"] { send(edit state, id, Draft {}) }
  send(edit state, "3", Draft { from: "bo", to: "cy", forwards: "2" })
  expect publishes(edit state, "1") and not publishes(edit state, "3")
  expect publishes(edit state, "2") and publishes(edit state, "3")
}

test "an old forward waits for a message that it could have been made from" {
  lookalike = each(
    Draft { from: "cy" },
    Draft { to: "cy" },
    Draft { item: "pond" },
    Draft { text: "Keep it." },
    Draft { sent_at: Moment.epoch() + 1ms },
    Draft { forwards: "0" },
  )

  var state = small_council()
  send(edit state, "0", Draft { text: "Hello." })
  send(edit state, "1", lookalike)
  send(edit state, "2", Draft {})
  send(edit state, "3", Draft { from: "bo", to: "cy", forwards: "2" })
  send(edit state, "4", Draft { from: "cy", to: "ann", forwards: "3" })
  for id in ["3", "4"] {
    _ = state.envelopes.update(id, envelope => { envelope.forwards = none })
  }

  expect publishes(edit state, "0") and publishes(edit state, "1")
  expect not publishes(edit state, "3") and publishes(edit state, "2")
  expect not publishes(edit state, "4") and publishes(edit state, "3")
  expect publishes(edit state, "4")
}
