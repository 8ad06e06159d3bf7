import tasks
import server/scenarios { anonymous, power_loss, start }
import ./scenes { Council, decide, invite, is_refused, Member, set_up_council, with_server }

with scenarios

test "only its sender and its recipients can read a message" {
  with_server(() => {
    Council { clerk, members: [ann, bo, cy, _, _], hall, .. } = set_up_council()
    path = "/messages/{ann.write([bo, bo], [hall, hall], "Sell it").text_at("id")}"
    for party in [ann, bo] {
      message = party.client.get(path)
      expect message.text_at("text") == "Sell it" and message.text_at("from.name") == "ann"
      expect message.int_at("to.size") == 1 and party.message_count() == 1
    }

    expect cy.client.get(path).status() == 404 and cy.message_count() == 0
    expect clerk.get(path).status() == 403 and clerk.get("/messages").status() == 403
    expect anonymous().get(path).status() == 401
  })
}

test "a message that would bring a chain to the limit reaches nobody, even after a power cut" {
  with_server(() => {
    Council { members: [ann, bo, cy, di, _], hall, pond, .. } = set_up_council()
    expect ann.write([bo], [hall]).status() == 201
    power_loss()
    start([])
    stopped = bo.write([cy], [pond, hall])
    expect is_refused(stopped, 409, "chain_limit") and stopped.text_at("item") == hall
    expect not stopped.contains(ann.id) and cy.message_count() == 0

    // It left no trace on either item.
    expect bo.write([di], [pond]).status() == 201 and bo.write([ann], [hall]).status() == 201
  })
}

test "of two messages that would make a majority between them, only one is delivered" {
  with_server(() => {
    Council { members: [ann, bo, cy, _, _], hall, .. } = set_up_council()
    to = [bo, cy]
    statuses =
      simulate(only: [], () => tasks.map_index(2, i => ann.write([to[i]], [hall]).status()))
    expect statuses.sorted() == [201, 409] and bo.message_count() + cy.message_count() == 1
  })
}

test "a message that races a stepping aside or a new invitation is refused, or else closed" {
  set_time_limit(120s)
  with_server(() => {
    Council { clerk, members: [ann, bo, _, _, _], hall, .. } = set_up_council()
    is_invitation = each(false, true)
    (sent, closing) = simulate(
      only: [],
      () => tasks.all(
        () => ann.write([bo], [hall]),
        () => if is_invitation {
          clerk.post("/councilors/{bo.id}/invitation", "")
        } else {
          bo.client.put("/items/{hall}/stepped-aside/{bo.id}", "")
        },
      ),
    )

    if is_invitation {
      expect sent.status() == 201 or is_refused(sent, 400, "unreachable")
      expect scenes.join("bo", closing.text_at("code"), ann.second_code(bo.id)).status() == 204
    } else {
      expect sent.status() == 201 or is_refused(sent, 409, "stepped_aside")
      expect closing.status() == 200
    }

    expect ann.message_count() == Int(sent.status() == 201)
    expect scenes.log_in("bo").get("/messages").int_at("results.size") == 0
  })
}

test "someone who has stepped aside receives nothing about the item, even once it's decided" {
  with_server(() => {
    Council { clerk, members: [ann, bo, cy, _, _], hall, pond } = set_up_council()
    earlier = ann.write([bo], [hall]).text_at("id")
    own = bo.write([ann], [hall]).text_at("id")
    bo.step_aside(hall)
    expect bo.client.get("/messages/{earlier}").status() == 404
    expect bo.client.get("/messages/{own}").status() == 200 and bo.message_count() == 1

    stopped = ann.write([bo], [pond, hall])
    expect is_refused(stopped, 409, "stepped_aside") and stopped.text_at("councilor") == bo.id
    expect ann.write([bo], [pond]).status() == 201

    _ = decide(clerk, hall)
    expect is_refused(ann.write([cy, bo], [hall]), 409, "stepped_aside") and cy.message_count() == 0
  })
}

fn is_stopped_by(reply: scenarios.Reply, councilor: Member, item: Str) -> Bool {
  is_refused(reply, 409, "stepped_aside")
    and reply.text_at("councilor") == councilor.id
    and reply.text_at("item") == item
}

test "someone who has stepped aside sends nothing private about the item, but may post" {
  with_server(() => {
    Council { members: [_, _, cy, di, ed], hall, pond, .. } = set_up_council()
    id = cy.write([di], [pond], "Dredge it.").text_at("id")
    cy.step_aside(pond)
    expect is_stopped_by(cy.write([di], [pond], "Vote for my bid"), cy, pond)
    expect is_stopped_by(cy.forward(id, [ed], [hall]), cy, pond)
    expect di.message_count() == 1 and ed.message_count() == 0
    for party in [cy, di] {
      expect party.client.get("/messages/{id}").text_at("text") == "Dredge it."
    }

    expect cy.post([pond], "I have bid.").status() == 201
    expect cy.write([ed], [hall]).status() == 201
  })
}

test "a sender who has stepped aside is named before any recipient, even once it's decided" {
  with_server(() => {
    Council { clerk, members: [ann, bo, cy, di, _], hall, pond } = set_up_council()
    cy.step_aside(pond)
    bo.step_aside(pond)
    di.step_aside(hall)
    if each(false, true) { expect decide(clerk, pond).status() == 200 }

    for recipient in [ann, bo, di] {
      expect is_stopped_by(cy.write([recipient], [hall, pond]), cy, pond)
      expect is_stopped_by(cy.write([recipient], [pond, hall]), cy, pond)
    }
  })
}

test "what someone sent before stepping aside stays in the chains, and others may forward it" {
  with_server(() => {
    Council { clerk, members: [ann, _, cy, di, ed], pond, .. } = set_up_council()
    for name in ["flo", "gus"] { _ = invite(clerk, name) }  // Four of six can then decide it.
    id = cy.write([di], [pond], "Dredge it.").text_at("id")
    cy.step_aside(pond)
    forward = di.forward(id, [ed]).text_at("id")
    expect ed.client.get("/messages/{forward}").text_at("forwarded.0.text") == "Dredge it."
    expect is_refused(ed.write([ann], [pond]), 409, "chain_limit")
  })
}

test "someone who has stepped aside can still read what their own forward quotes" {
  with_server(() => {
    Council { members: [ann, bo, _, _, _], hall, .. } = set_up_council()
    id = ann.write([bo], [hall], "Sell it.").text_at("id")
    forward = bo.forward(id, [ann]).text_at("id")
    bo.step_aside(hall)
    expect bo.client.get("/messages/{id}").status() == 404
    own = bo.client.get("/messages/{forward}")
    expect own.status() == 200 and own.text_at("forwarded.0.text") == "Sell it."
  })
}

test "a pair stops talking in private once they could decide the item alone" {
  with_server(() => {
    Council { members: [ann, bo, cy, di, _], hall, .. } = set_up_council()
    cy.step_aside(hall)
    expect ann.write([bo], [hall]).status() == 201
    di.step_aside(hall)
    expect is_refused(bo.write([ann], [hall]), 409, "chain_limit")
  })
}

test "a decided item has no limit" {
  with_server(() => {
    Council { clerk, members, hall, pond } = set_up_council()
    _ = decide(clerk, hall)
    expect members[0].write(members[1..], [hall]).status() == 201
    expect is_refused(members[0].write(members[1..], [hall, pond]), 409, "chain_limit")
  })
}

test "a message needs a councilor at each end, an item and some text" {
  with_server(() => {
    Council { clerk, members: [ann, bo, _, _, _], hall, .. } = set_up_council()
    invited = Member { id: invite(clerk, "flo").text_at("id"), client: anonymous() }
    the_clerk = Member { id: scenes.try_log_in("clerk").text_at("id"), client: clerk }
    for other in [invited, the_clerk] {
      expect is_refused(ann.write([other], [hall]), 400, "unreachable")
    }

    expect the_clerk.write([ann], [hall]).status() == 403
    expect is_refused(ann.write([bo], ["moon"]), 400, "unknown_item")
    expect ann.write([], [hall]).status() == 400 and ann.write([ann], [hall]).status() == 400
    expect ann.write([bo], []).status() == 400 and ann.write([bo], [hall], " ").status() == 400
    expect ann.write([bo], [hall], "a".repeat(8_001)).status() == 400
    expect ann.message_count() == 0
  })
}

test "a message's size is counted in bytes" {
  with_server(() => {
    Council { members: [ann, bo, _, _, _], hall, .. } = set_up_council()
    longest = "é".repeat(4_000)
    expect ann.write([bo], [hall], longest).status() == 201
    expect ann.write([bo], [hall], longest + "a").status() == 400
  })
}

test "an idempotency key serves one message of its own sender's, and a stop doesn't use it up" {
  with_server(() => {
    Council { members: [ann, bo, cy, _, _], hall, .. } = set_up_council()
    id = ann.with_key("1").write([bo], [hall], "Yes").text_at("id")
    expect is_refused(ann.with_key("1").write([bo], [hall], "No"), 409, "key_reused")
    expect bo.message_count() == 1

    expect is_refused(bo.with_key("1").write([cy], [hall]), 409, "chain_limit")
    expect ann.publish(id).status() == 200
    expect bo.with_key("1").write([cy], [hall]).status() == 201 and cy.message_count() == 1
  })
}

test "a forward stays on the original's items, whatever it's tagged with" {
  with_server(() => {
    Council { clerk, members: [ann, bo, cy, _, _], hall, pond } = set_up_council()
    id = ann.write([bo], [hall], "Sell it").text_at("id")
    _ = decide(clerk, pond)
    for stopped in [bo.forward(id, [cy]), bo.forward(id, [cy], [pond])] {
      expect is_refused(stopped, 409, "chain_limit") and stopped.text_at("item") == hall
      expect stopped.text_at("offer.body.text") == "See this" and not stopped.contains("Sell it")
    }

    cy.step_aside(hall)
    expect is_refused(bo.forward(id, [cy], [pond]), 409, "stepped_aside")
  })
}

test "the authors of forwarded material count on an item that the forward adds" {
  with_server(() => {
    Council { clerk, members: [ann, bo, cy, di, _], hall, pond } = set_up_council()
    _ = decide(clerk, pond)
    first = ann.write([bo], [pond], "Sell it").text_at("id")
    expect is_refused(bo.forward(first, [cy], [hall]), 409, "chain_limit")

    second = bo.forward(first, [cy]).text_at("id")
    expect is_refused(cy.forward(second, [bo], [hall]), 409, "chain_limit")
    shown = di.client.get("/messages/{cy.forward(second, [di]).text_at("id")}")
    expect shown.text_at("forwarded.0.from.name") == "bo"
      and shown.text_at("forwarded.1.text") == "Sell it"
    expect di.client.get("/messages/{first}").status() == 404
  })
}

test "a forward that adds an item doesn't count whoever had only reached the authors that it quotes" {
  with_server(() => {
    Council { clerk, members: [ann, bo, cy, di, _], hall, pond } = set_up_council()
    for name in ["fay", "gus"] { _ = scenes.seat(clerk, name) }
    expect scenes.limit_on(hall) == 4 and ann.write([bo], [hall]).status() == 201
    id = bo.write([cy], [pond]).text_at("id")
    expect cy.forward(id, [di], [hall]).status() == 201

    chains = scenes.chain_lines(clerk, hall)
    expect chains.has("bo outward: bo cy di") and chains.has("ann outward: ann bo")
  })
}

test "a councilor can only forward what they can read" {
  with_server(() => {
    Council { members: [ann, bo, cy, _, _], hall, .. } = set_up_council()
    id = ann.write([bo], [hall]).text_at("id")
    expect cy.forward(id, [ann]).status() == 404
    bo.step_aside(hall)
    expect bo.forward(id, [ann]).status() == 404
  })
}

test "a forward holds at most 20 messages and 10 items" {
  with_server(() => {
    Council { clerk, members: [ann, bo, _, _, _], hall, .. } = set_up_council()
    others = List.filled_by(10, i => scenes.add_item(clerk, "Item {i}"))
    var id = ann.write([bo], others).text_at("id")
    expect bo.forward(id, [ann], [hall]).status() == 400
    for _ in 0..20 { id = ann.forward(id, [bo]).text_at("id") }
    expect is_refused(ann.forward(id, [bo]), 400, "too_long")
  })
}

test "a list can be narrowed to one item, to what the caller has been asked to publish, or both" {
  with_server(() => {
    Council { clerk, members: [ann, bo, cy, _, _], hall, pond } = set_up_council()
    sell = ann.write([bo], [hall], "Sell it.").text_at("id")
    dredge = ann.write([bo], [pond], "Dredge it.").text_at("id")
    _ = bo.write([ann], [pond, hall], "Agreed?")
    expect bo.finds("item={hall}") == ["Agreed?", "Sell it."] and cy.finds("item={hall}").is_empty()
    expect ann.finds("asked=true").is_empty()

    for id in [sell, dredge] { _ = bo.ask(id) }
    expect ann.finds("asked=true") == ["Dredge it.", "Sell it."]
    expect ann.finds("asked=true&item={hall}") == ["Sell it."] and bo.finds("asked=true").is_empty()
    _ = ann.publish(sell)
    expect ann.finds("asked=true") == ["Dredge it."]
    expect ann.finds("item={hall}") == ["Agreed?", "Sell it."]

    // Neither filter finds a closed message.
    bo.step_aside(hall)
    expect bo.finds("item={hall}") == ["Agreed?"]
    expect scenes.rejoin(clerk, ann, "ann", seconder: bo).finds("asked=true").is_empty()
  })
}

test "a list refuses an unknown item, and any `asked` but true" {
  with_server(() => {
    Council { clerk, members: [ann, _, _, _, _], hall, .. } = set_up_council()
    for item in ["moon", ""] {
      expect ann.client.get("/messages?item={item}").status() == 404
    }

    for value in ["maybe", "false", "TRUE", "1", "", "true&asked=maybe"] {
      expect ann.client.get("/messages?asked={value}").status() == 400
    }

    expect clerk.get("/messages?item={hall}&asked=true").status() == 403
  })
}
