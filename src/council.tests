// Keeping the roll, and what leaving it or being invited again does to a councilor's mail.
import server/scenarios { anonymous, day, kill, move_clock, start, wait }
import ./scenes {
  Council, invite, is_refused, join, log_in, mark_left, Member, seat, set_up_council, try_log_in,
  with_server,
}

with scenarios

test "a name has one seat, and the clerk has none" {
  with_server(() => {
    clerk = log_in("clerk")
    _ = seat(clerk, "ann")
    code = invite(clerk, "bo").text_at("code")
    for name in ["ann", "ANN", "bo", "clerk"] { expect invite(clerk, name).status() == 409 }
    expect anonymous().get("/council").int_at("councilors.size") == 2
    expect join("bo", code).status() == 204
  })
}

test "a new invitation is for the seat's own account, whatever its name is like" {
  name = each("Ann Lee", "Ann@Council.example", "Zoë")
  with_server(() => {
    clerk = log_in("clerk")
    (member, seconder) = (seat(clerk, name), seat(clerk, "bo"))
    _ = scenes.rejoin(clerk, member, name, seconder)
    expect try_log_in(name).text_at("id") == member.id
  })
}

test "a councilor can't do the clerk's work" {
  with_server(() => {
    ann = seat(log_in("clerk"), "ann").client
    expect invite(ann, "bo").status() == 403
    expect ann.post("/items", `{"title":"Pond"}`).status() == 403
  })
}

test "someone who leaves is shut out and has no vote, but still counts in chains" {
  with_server(() => {
    Council { clerk, members: [ann, bo, cy, di, _], hall, .. } = set_up_council()
    _ = ann.write([bo], [hall])
    expect mark_left(clerk, ann.id).text_at("standing") == "left"
    expect ann.client.get("/messages").status() == 401 and try_log_in("ann").status() == 403
    expect is_refused(cy.write([ann], [hall]), 400, "unreachable")
    expect is_refused(bo.write([cy], [hall]), 409, "chain_limit")

    expect scenes.limit_on(hall) == 3
    _ = mark_left(clerk, di.id)
    expect scenes.limit_on(hall) == 2
  })
}

test "a new invitation doesn't open old messages, and doesn't reset a chain" {
  with_server(() => {
    Council { clerk, members: [ann, bo, cy, _, _], hall, .. } = set_up_council()
    id = ann.write([bo], [hall]).text_at("id")
    code = scenes.invite_again(clerk, bo.id)
    expect bo.client.get("/messages").status() == 401 and try_log_in("bo").status() == 401
    expect is_refused(ann.write([bo], [hall]), 400, "unreachable")

    expect join("bo", code, ann.second_code(bo.id)).status() == 204
    new_bo = Member { id: bo.id, client: log_in("bo") }
    expect new_bo.message_count() == 0 and new_bo.client.get("/messages/{id}").status() == 404
    expect new_bo.forward(id, [ann]).status() == 404
    expect is_refused(new_bo.write([cy], [hall]), 409, "chain_limit")
    expect ann.write([bo], [hall]).status() == 201 and new_bo.message_count() == 1
  })
}

test "old mail is closed, and new mail is open, though the clock has been set back" {
  with_server(() => {
    Council { clerk, members: [ann, bo, _, _, _], hall, .. } = set_up_council()
    _ = ann.write([bo], [hall], "Before")
    kill()
    move_clock(-1h)
    start([])
    code = scenes.invite_again(clerk, bo.id)
    expect join("bo", code, ann.second_code(bo.id)).status() == 204
    move_clock(-1h)
    expect ann.write([bo], [hall], "After").status() == 201
    mailbox = log_in("bo").get("/messages")
    expect mailbox.int_at("results.size") == 1 and mailbox.text_at("results.0.text") == "After"
  })
}

test "whoever uses a new invitation can't check a guess at an old message by retrying it" {
  with_server(() => {
    Council { clerk, members: [ann, bo, cy, _, _], hall, .. } = set_up_council()
    expect bo.with_key("1").write([ann], [hall], "Yes").status() == 201

    // The clerk keeps the code, gets Cy's too, and knows the rest of the request from its envelope.
    code = scenes.invite_again(clerk, bo.id)
    expect join("bo", code, cy.second_code(bo.id)).status() == 204
    impostor = Member { id: bo.id, client: log_in("bo") }.with_key("1")
    expect mark_left(clerk, ann.id).status() == 200  // So no guess is delivered.
    expect impostor.write([ann], [hall], "No").body == impostor.write([ann], [hall], "Yes").body
  })
}
