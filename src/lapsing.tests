// Invitations that go unused.
import server/scenarios { anonymous, day, move_clock, send_sigterm, start, wait }
import ./scenes {
  Council, invite, invite_again, is_refused, join, lapsed_names, limit_on, set_up_council,
  with_server,
}

with scenarios

test "an invitation whose week is up no longer lets a majority talk in private" {
  with_server(() => {
    Council { clerk, members: [ann, bo, cy, _, _], hall, pond } = set_up_council()
    code = invite(clerk, "fay").text_at("code")
    expect lapsed_names().is_empty() and limit_on(hall) == 4
    expect ann.write([bo, cy], [pond]).status() == 201

    wait(day * 8)
    expect anonymous().get("/council").text_at("councilors.5.standing") == "invited"
    expect lapsed_names() == ["fay"] and is_refused(join("fay", code), 403, "bad_code")
    expect is_refused(ann.write([bo, cy], [hall]), 409, "chain_limit") and limit_on(hall) == 3
  })
}

test "a seat stops counting just when its code stops working" {
  with_server(() => {
    Council { clerk, hall, .. } = set_up_council()
    code = invite(clerk, "fay").text_at("code")
    wait(day * 7 - 1s)
    expect lapsed_names().is_empty() and limit_on(hall) == 4
    if each(false, true) {
      expect join("fay", code).status() == 204
      wait(2s)
      expect lapsed_names().is_empty() and limit_on(hall) == 4
    } else {
      wait(1s)
      expect lapsed_names() == ["fay"] and is_refused(join("fay", code), 403, "bad_code")
      expect limit_on(hall) == 3 and anonymous().get("/items").int_at("results.1.limit") == 3
    }
  })
}

test "a seat that has been joined before lapses too, and counts once it's invited again" {
  with_server(() => {
    Council { clerk, members: [ann, bo, _, _, _], hall, .. } = set_up_council()
    _ = scenes.seat(clerk, "fay")
    _ = invite_again(clerk, bo.id)
    wait(day * 8)
    expect ann.second(bo.id).status() == 201
    expect lapsed_names() == ["bo"] and limit_on(hall) == 3

    code = invite_again(clerk, bo.id)
    expect lapsed_names().is_empty() and limit_on(hall) == 4
    expect join("bo", code, ann.second_code(bo.id)).status() == 204
  })
}

test "a lapsed seat gets no mail, keeps its name, and has no vote to lose" {
  with_server(() => {
    Council { clerk, members: [ann, _, _, _, _], hall, .. } = set_up_council()
    fay = scenes.Member { id: invite(clerk, "fay").text_at("id"), client: anonymous() }
    scenes.start_as("clerk2")
    successor = scenes.log_in("clerk2")
    expect lapsed_names() == ["fay"] and is_refused(ann.write([fay], [hall]), 400, "unreachable")
    expect is_refused(invite(successor, "fay"), 409, "taken")
    expect successor.put("/items/{hall}/stepped-aside/{fay.id}", "").status() == 200
    expect limit_on(hall) == 3

    left = scenes.mark_left(successor, fay.id)
    expect left.text_at("standing") == "left" and left.json_at("lapsed") == "false"
    expect anonymous().get("/council").json_at("councilors.5") == left.body
  })
}

test "the week goes by the server's clock" {
  with_server(() => {
    Council { clerk, hall, .. } = set_up_council()
    code = invite(clerk, "fay").text_at("code")
    move_clock(day * 8)
    expect lapsed_names() == ["fay"] and limit_on(hall) == 3
    move_clock(day * -2)
    expect lapsed_names().is_empty() and limit_on(hall) == 4 and join("fay", code).status() == 204
  })
}

test "an old build's unused invitations lapse at the upgrade, and can be made again" {
  scenes.with_old_data(scenes.before_lapsing, scenes.clerk_settings, () => {
    Council { clerk, members: [ann, _, _, _, _], hall, .. } = scenes.find_council()
    expect lapsed_names() == ["fay", "gus"] and limit_on(hall) == 3
    old_second_code = "d749921c89b21bc9955a11a506d6ef98"
    expect is_refused(join("fay", "d3d10f453defaf2251aff6d99d9bcfde"), 403, "bad_code")
    expect is_refused(
      join("gus", "0e1d9d0489e04dffaa30bb5088e72b7a", old_second_code),
      403,
      "bad_code",
    )

    roll = anonymous().get("/council")
    (fay, gus) = (roll.text_at("councilors.5.id"), roll.text_at("councilors.6.id"))
    expect join("fay", invite_again(clerk, fay)).status() == 204
    code = invite_again(clerk, gus)
    expect is_refused(join("gus", code, old_second_code), 403, "bad_code")
    expect join("gus", code, ann.second_code(gus)).status() == 204
  })
}
