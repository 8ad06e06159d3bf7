// Most of these scenes run twice, with a secret that differs. The outsiders then try every route,
// and have to be sent the same bytes each time.
import server/scenarios { anonymous, as_user, checkpoint, count_writes_containing, wait }
import server/two_worlds
import ./scenes {
  add_item, Council, invite_again, is_refused, log_in, mark_left, Member, seat, set_up_council,
  with_server,
}

with scenarios

test "nothing that the clerk or another councilor is sent depends on a private text" {
  set_time_limit(120s)
  two_worlds.run(with_server, worlds => {
    clerk = log_in("clerk")
    (ann, bo, cy, _) = (seat(clerk, "ann"), seat(clerk, "bo"), seat(clerk, "cy"), seat(clerk, "di"))
    hall = add_item(clerk, "Hall")
    _ = worlds.secretly_either(
      owner: ann.client,
      outsiders: [clerk, cy.client, anonymous()],
      () => ann.write([bo], [hall], "Sell it"),
      () => ann.write([bo], [hall], "Keep it, and mend the roof"),
    )
  })
}

test "nobody outside a forward learns its text or what it quotes, not even the quoted author" {
  set_time_limit(120s)
  two_worlds.run(with_server, worlds => {
    Council { clerk, members: [ann, bo, cy, di, _], hall, .. } = set_up_council()
    _ = seat(clerk, "flo")
    first = ann.write([bo], [hall], "Sell it").text_at("id")
    second = ann.write([bo], [hall], "Keep it, and mend the roof").text_at("id")
    forward = worlds.secretly_either(
      owner: cy.client,
      outsiders: [clerk, ann.client, di.client, anonymous()],
      () => bo.forward(first, [cy], text: "I agree"),
      () => bo.forward(second, [cy], text: "She's wrong about this"),
    )

    expect forward.status() == 201
    expect ann.forward(forward.text_at("id"), [bo]).status() == 404
  })
}

test "nothing that a seat's next holder is sent depends on the text of its earlier mail" {
  set_time_limit(120s)
  has_left = each(false, true)
  two_worlds.run(with_server, worlds => {
    Council { clerk, members: [ann, bo, cy, _, _], hall, .. } = set_up_council()
    received = ann.write([bo], [hall], "Sell it?").text_at("id")
    sent = worlds
      .secretly_either(
        owner: ann.client,
        outsiders: [clerk],
        () => bo.with_key("1").write([ann], [hall], "Yes"),
        () => bo.with_key("1").write([ann], [hall], "No"),
      )
      .text_at("id")

    if has_left { _ = mark_left(clerk, bo.id) }
    code = invite_again(clerk, bo.id)
    expect scenes.join("bo", code, cy.second_code(bo.id)).status() == 204

    // With Cy's help, the clerk is now signed in as Bo.
    impostor = Member { id: bo.id, client: as_user("clerk").with_login(scenes.try_log_in("bo")) }
    _ = impostor.client.get("/messages")
    for id in [received, sent] {
      _ = impostor.client.get("/messages/{id}")
      _ = impostor.forward(id, [ann])
    }

    for guess in ["Yes", "No"] { _ = impostor.with_key("1").write([ann], [hall], guess) }
  })
}

test "neither the clerk, the public nor another recipient can tell that someone has asked" {
  set_time_limit(120s)
  two_worlds.run(with_server, worlds => {
    Council { clerk, members: [ann, bo, cy, di, _], hall, .. } = set_up_council()
    _ = seat(clerk, "flo")
    ids = List.filled_by(2, _ => ann.write([bo, cy], [hall], "Sell it").text_at("id"))
    _ = worlds.secretly(
      owner: ann.client,
      outsiders: [clerk, cy.client, di.client, anonymous()],
      () => {
        _ = bo.ask(ids[0])
        bo.ask(ids[1])
      },
    )

    expect ann.publish(ids[0]).status() == 200
  })
}

test "nobody but its sender can tell that a message was stopped" {
  set_time_limit(120s)
  two_worlds.run(with_server, worlds => {
    Council { clerk, members: [ann, bo, cy, di, _], hall, pond } = set_up_council()
    id = ann.write([bo], [hall], "Sell it").text_at("id")

    // The test needs the worlds to differ for Bo afterward, so he also writes to Di in each.
    _ = worlds.secretly_either(
      owner: bo.client,
      outsiders: [clerk, ann.client, cy.client, anonymous()],
      () => {
        sent = bo.write([di], [pond], "Yes")
        expect is_refused(bo.forward(id, [cy], [pond], "Agreed?"), 409, "chain_limit")
        sent
      },
      () => bo.write([di], [pond], "No"),
    )
  })
}

// Bo hears from Cy, who has heard from either Ann or Flo. Bo could find out which by writing to
// each of them (README.md), so he's only given the messages that are stopped in both worlds.
test "a refusal doesn't say who is in the chain" {
  set_time_limit(120s)
  two_worlds.run(
    with_server,
    worlds => {
      Council { clerk, members: [ann, bo, cy, di, ed], hall, pond } = set_up_council()
      flo = seat(clerk, "flo")
      _ = worlds.secretly_either(
        owner: cy.client,
        outsiders: [bo.client, anonymous()],
        () => ann.write([cy], [hall]),
        () => flo.write([cy], [hall]),
      )

      _ = invite_again(clerk, seat(clerk, "gus").id)  // for Bo to second
      id = cy.write([bo], [hall]).text_at("id")
      for stopped in [
        bo.write([di], [hall]),
        bo.write([ann, flo], [pond, hall]),
        bo.forward(id, [ed]),
      ] {
        expect is_refused(stopped, 409, "chain_limit")
      }
    },
    except: ["POST /messages"],
  )
}

test "a stopped message never reaches the disk, and no message reaches the log" {
  with_server(() => {
    Council { members: [ann, bo, cy, _, _], hall, .. } = set_up_council()
    since = checkpoint()
    id = ann.write([bo], [hall], "Sell the hall").text_at("id")

    // Some replies are stored for a retry, and this one has the text in its offer.
    expect bo.with_key("first").forward(id, [cy], text: "Do you agree?").contains("Do you agree?")
    wait(10s)
    expect count_writes_containing("Sell the hall") > 0
      and count_writes_containing("Do you agree?") == 0
    expect since.places_reached("Sell the hall").is_empty()
      and since.places_reached("Do you agree?").is_empty()
  })
}
