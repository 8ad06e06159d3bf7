// Who gets into a seat, and with which codes.
import tasks
import server/scenarios { anonymous, checkpoint, count_writes_containing, day, kill, start, wait }
import ./scenes {
  Council, invite, invite_again, is_refused, join, log_in, mark_left, Member, set_up_council,
  try_log_in, with_server,
}

with scenarios

test "an invited councilor chooses a password, and the code works once" {
  with_server(() => {
    code = invite(log_in("clerk"), "ann").text_at("code")
    expect anonymous().get("/council").text_at("councilors.0.standing") == "invited"
    expect try_log_in("ann").status() == 401
    expect join("ann", "a guess").status() == 403
    expect join("ann", code).status() == 204
    expect join("thief", code).status() == 403
    expect try_log_in("ann").status() == 200
    expect anonymous().get("/council").text_at("councilors.0.standing") == "joined"
  })
}

test "a code stops working when its councilor leaves or is given another" {
  with_server(() => {
    clerk = log_in("clerk")
    first = invite(clerk, "ann")
    id = first.text_at("id")
    second = invite_again(clerk, id)
    expect join("ann", first.text_at("code")).status() == 403
    _ = mark_left(clerk, id)
    expect join("ann", second).status() == 403
    expect join("ann", invite_again(clerk, id)).status() == 204
  })
}

test "the clerk can't take over a seat with a new invitation's code" {
  with_server(() => {
    Council { clerk, members: [ann, bo, _, _, _], hall, .. } = set_up_council()
    code = invite_again(clerk, bo.id)
    expect is_refused(join("bo", code), 403, "bad_code") and try_log_in("bo").status() == 401
    expect anonymous().get("/council").text_at("councilors.1.standing") == "invited"
    expect is_refused(ann.write([bo], [hall], "Sell it."), 400, "unreachable")
  })
}

// The name of whoever seconded each seat, or "-".
fn seconders() -> Text {
  roll = anonymous().get("/council")
  names = List.filled_by(roll.int_at("councilors.size"), i => {
    path = "councilors.{i}.seconded_by"
    if roll.json_at(path) == "null" { "-" } else { roll.text_at("{path}.name") }
  })

  names.join(" ")
}

test "only a councilor seconds, and only a new invitation to a seat that has been joined" {
  with_server(() => {
    Council { clerk, members: [ann, bo, cy, di, _], .. } = set_up_council()
    _ = invite_again(clerk, bo.id)
    _ = mark_left(clerk, di.id)
    for id in [bo.id, cy.id, "nobody"] {
      expect clerk.post("/councilors/{id}/second", "").status() == 403
    }

    expect bo.second(bo.id).status() == 401 and di.second(bo.id).status() == 401
    expect ann.second("nobody").status() == 404
    for other in [ann, cy, di] { expect ann.second(other.id).status() == 409 }
  })
}

test "the clerk's code and a seconder's latest code open a seat, and the roll says who seconded" {
  with_server(() => {
    Council { clerk, members: [ann, bo, cy, di, ed], hall, .. } = set_up_council()
    var code = invite_again(clerk, bo.id)
    seconding = ann.second(bo.id)
    anns = seconding.text_at("second_code")
    expect seconding.status() == 201 and is_refused(join("bo", anns, anns), 403, "bad_code")
    expect seconders() == "- - - - -"
    expect join("bo", code, anns).status() == 204 and seconders() == "- ann - - -"
    expect anonymous().get("/council").text_at("councilors.1.standing") == "joined"
    expect anonymous().get("/council").text_at("councilors.1.seconded_by.id") == ann.id
    expect ann.write([bo], [hall], "Sell it.").status() == 201
    expect log_in("bo").get("/messages").text_at("results.0.text") == "Sell it."

    _ = invite_again(clerk, bo.id)
    cys = cy.second_code(bo.id)
    code = invite_again(clerk, bo.id)
    expect is_refused(join("bo", code, cys), 403, "bad_code")
    (replaced, dis) = (di.second_code(bo.id), di.second_code(bo.id))
    _ = ed.second_code(bo.id)
    start([])
    expect is_refused(join("bo", code, replaced), 403, "bad_code") and seconders() == "- ann - - -"
    expect join("bo", code, dis).status() == 204 and seconders() == "- di - - -"
    expect log_in("bo").get("/messages").int_at("results.size") == 0
  })
}

test "a councilor can't keep a colleague out by seconding them too" {
  with_server(() => {
    Council { clerk, members: [ann, bo, cy, _, _], .. } = set_up_council()
    var code = invite_again(clerk, bo.id)
    (anns, cys) = (ann.second_code(bo.id), cy.second(bo.id))
    expect cys.status() == 201
    expect join("bo", code, anns).status() == 204 and seconders() == "- ann - - -"

    // The unused code ended with its invitation. On the next, the later of two serves too.
    code = invite_again(clerk, bo.id)
    expect is_refused(join("bo", code, cys.text_at("second_code")), 403, "bad_code")
    _ = ann.second_code(bo.id)
    expect join("bo", code, cy.second_code(bo.id)).status() == 204 and seconders() == "- cy - - -"
  })
}

test "a seat that has never been joined needs no second code, and ignores one" {
  with_server(() => {
    Council { clerk, members: [ann, _, _, _, _], .. } = set_up_council()
    fay = invite(clerk, "fay").text_at("id")
    code = invite_again(clerk, fay)
    expect ann.second(fay).status() == 409
    expect join("fay", code, each<Str?>(none, "a guess")).status() == 204
    expect seconders() == "- - - - - -"

    _ = mark_left(clerk, fay)
    expect is_refused(join("fay", invite_again(clerk, fay)), 403, "bad_code")
  })
}

test "a council that has all left and been invited again needs a newcomer to second it" {
  with_server(() => {
    Council { clerk, members, .. } = set_up_council()
    [ann, bo, _, _, _] = members
    for member in members { expect mark_left(clerk, member.id).status() == 200 }
    codes = members.map(member => invite_again(clerk, member.id))
    for i, name in ["ann", "bo", "cy", "di", "ed"] {
      expect is_refused(join(name, codes[i]), 403, "bad_code")
    }

    expect ann.second(bo.id).status() == 401

    fay = scenes.seat(clerk, "fay")
    expect join("ann", codes[0], fay.second_code(ann.id)).status() == 204
    expect seconders() == "fay - - - - -"
  })
}

test "a second code is for one seat, and wrong ones never use up the right one" {
  with_server(() => {
    Council { clerk, members: [ann, bo, cy, _, _], .. } = set_up_council()
    (code, _) = (invite_again(clerk, bo.id), invite_again(clerk, cy.id))
    (for_bo, for_cy) = (ann.second_code(bo.id), ann.second_code(cy.id))
    for _ in 0..35 {
      expect is_refused(join("bo", code, for_cy), 403, "bad_code")
      expect is_refused(join("bo", code, ""), 403, "bad_code")
    }

    expect join("bo", code, for_bo).status() == 204
  })
}

test "a second code outlasts its seconder's seat, but not its invitation's week" {
  with_server(() => {
    Council { clerk, members: [ann, bo, cy, _, _], .. } = set_up_council()
    (bos_code, cys_code) = (invite_again(clerk, bo.id), invite_again(clerk, cy.id))
    (for_bo, for_cy) = (ann.second_code(bo.id), ann.second_code(cy.id))
    _ = mark_left(clerk, ann.id)
    expect join("bo", bos_code, for_bo).status() == 204 and seconders() == "- ann - - -"

    wait(day * 8)
    expect is_refused(join("cy", cys_code, for_cy), 403, "bad_code")
    expect is_refused(join("cy", invite_again(clerk, cy.id), for_cy), 403, "bad_code")
  })
}

test "a second code is shown once, and reaches neither the disk nor the log" {
  with_server(() => {
    Council { clerk, members: [ann, bo, _, _, _], .. } = set_up_council()
    (since, code) = (checkpoint(), invite_again(clerk, bo.id))
    second_code = ann.with_key("1").second_code(bo.id)
    repeat = ann.with_key("1").second(bo.id)
    expect is_refused(repeat, 409, "already_done")
    for reply in [repeat, clerk.get("/council"), join("bo", "a guess", second_code)] {
      expect not reply.contains(second_code)
    }

    expect join("bo", code, second_code).status() == 204
    wait(10s)
    expect count_writes_containing(second_code) == 0
    expect since.places_reached(second_code).is_empty()
  })
}

test "of two secondings and joinings at once, one gets the seat, and the roll names its seconder" {
  set_time_limit(120s)
  with_server(() => {
    Council { clerk, members: [ann, bo, cy, _, _], .. } = set_up_council()
    (code, by) = (invite_again(clerk, bo.id), [ann, cy])
    statuses = simulate(only: [], () => {
      second_codes = tasks.map_index(2, i => by[i].second_code(bo.id))
      tasks.map_index(2, i => join("bo", code, second_codes[i]).status())
    })

    expect statuses.sorted() == [204, 403]
    expect seconders() == if statuses[0] == 204 { "- ann - - -" } else { "- cy - - -" }
  })
}

test "whatever fails as two councilors second at once, each code that was given out serves" {
  set_time_limit(120s)
  used = each(0, 1)
  with_server(() => {
    Council { clerk, members: [ann, bo, cy, _, _], .. } = set_up_council()
    (code, by) = (invite_again(clerk, bo.id), [ann, cy])
    replies = simulate(() => tasks.map_index(2, i => by[i].second(bo.id)))
    if replies[used].end is :status(201) {
      expect join("bo", code, replies[used].text_at("second_code")).status() == 204
      expect seconders() == ["- ann - - -", "- cy - - -"][used]
    }
  })
}

test "a joining that races a new invitation leaves no way in without a new seconding" {
  set_time_limit(120s)
  with_server(() => {
    Council { clerk, members: [ann, bo, _, _, _], .. } = set_up_council()
    code = invite_again(clerk, bo.id)
    second_code = ann.second_code(bo.id)
    (joining, new_code) = simulate(
      only: [],
      () => tasks.all(() => join("bo", code, second_code), () => invite_again(clerk, bo.id)),
    )

    expect joining.status() == 204 or is_refused(joining, 403, "bad_code")
    expect is_refused(join("bo", new_code, second_code), 403, "bad_code")
    expect try_log_in("bo").status() == 401
  })
}

// What can happen to Fay's seat. Ann and Bo second it.
type Seconder = ann | bo
type Step = invite_again | leave | second(Seconder) | join(Seconder) | crash
type Steps = List<Step> where it.size <= 10

// A plain model of that seat, with every code that has been given out for it.
data Seat {
  id: Text,
  code: Text?,                                // of the invitation that it holds
  second_codes: Map<Seconder, Text> = Map(),  // each one's latest, for that invitation
  all_codes: List<Text>,
  standing: Text = "invited",
  times_joined: Int = 0,
  seconded_by: Seconder? = none,
}

fn Seat.opens_to(self, code: Text, second_code: Text?) -> Bool {
  @code == code and (@times_joined == 0 or @second_codes.any((_, right) => second_code == right))
}

// Tries each wrong pair of codes, and then a right one if there is one. Of several, that's the one
// from `preferred`.
fn Seat.try_every_pair(edit self, preferred: Seconder) {
  for code in @all_codes {
    if not @opens_to(code, none) { expect is_refused(join("fay", code), 403, "bad_code") }
    for second_code in @all_codes {
      if @opens_to(code, second_code) { continue }
      expect is_refused(join("fay", code, second_code), 403, "bad_code")
    }
  }

  expect (try_log_in("fay").status() == 200) == (@standing == "joined")
  code = @code else return
  seconder: Seconder? = if @second_codes.has(preferred) {
    preferred
  } else {
    @second_codes.keys().first()
  }

  second_code: Text? = if seconder is some(by) { @second_codes.get(by) } else { none }
  if not @opens_to(code, second_code) { return }
  expect join("fay", code, second_code).status() == 204
  @seconded_by = seconder
  @times_joined += 1
  @end_invitation("joined")
}

fn Seat.end_invitation(edit self, standing: Text) {
  @standing = standing
  @code = none
  @second_codes.clear()
}

fn Seat.take_step(edit self, council: Council, step: Step) {
  match step {
    :invite_again => {
      code = invite_again(council.clerk, @id)
      @end_invitation("invited")
      @code = code
      @all_codes.push(code)
    }
    :leave => {
      expect mark_left(council.clerk, @id).status() == 200
      @end_invitation("left")
    }
    :second(seconder) => {
      reply = council.members[Int(seconder)].second(@id)
      expect reply.status() == if @code is not none and @times_joined > 0 { 201 } else { 409 }
      if reply.status() == 201 {
        @second_codes[seconder] = reply.text_at("second_code")
        @all_codes.push(reply.text_at("second_code"))
      }
    }
    :join(preferred) => @try_every_pair(preferred)
    :crash => {
      kill()
      start([])
    }
  }
}

fn Seat.check_roll(self) {
  roll = anonymous().get("/council")
  expect roll.text_at("councilors.5.standing") == @standing
  match @seconded_by {
    some(seconder) => expect roll.text_at("councilors.5.seconded_by.name") == seconder.name
    none => expect roll.json_at("councilors.5.seconded_by") == "null"
  }
}

fn play(starts_joined: Bool, steps: [Step], preferred: Seconder) {
  with_server(() => {
    council = set_up_council()
    invitation = invite(council.clerk, "fay")
    code = invitation.text_at("code")
    var seat = Seat { id: invitation.text_at("id"), code, all_codes: [code] }
    if starts_joined {
      seat.try_every_pair(preferred)
      seat.take_step(council, :invite_again)
    }

    for step in steps { seat.take_step(council, step) }
    seat.try_every_pair(preferred)
    seat.check_roll()
  })
}

test "a seat opens to its latest invitation, with any seconder's latest code if it has ever been joined" (
  starts_joined: Bool,
  steps: Steps,
  preferred: Seconder,
) {
  set_time_limit(120s)
  play(starts_joined, steps, preferred)
}

// Drawn steps seldom have both councilors second one invitation.
test "in whatever order councilors second, nobody spoils another's code" {
  set_time_limit(120s)
  steps = List.filled_by(3, _ => Step.second(each(Seconder.all)))
  play(starts_joined: true, steps, each(Seconder.all))
}
