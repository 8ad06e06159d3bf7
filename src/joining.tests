// Who gets into a seat, and with which codes.
import server/scenarios { anonymous, kill, start }
import ./scenes {
  Council, invite, is_refused, join, Member, set_up_council, try_log_in, with_server,
}

with scenarios

test "the clerk can't take over a seat with a new invitation's code" {
  with_server(() => {
    Council { clerk, members: [ann, bo, _, _, _], hall, .. } = set_up_council()
    code = clerk.post("/councilors/{bo.id}/invitation", "").text_at("code")
    expect is_refused(join("bo", code), 403, "bad_code") and try_log_in("bo").status() == 401
    expect anonymous().get("/council").text_at("councilors.1.standing") == "invited"
    expect is_refused(ann.write([bo], [hall], "Sell it."), 400, "unreachable")
  })
}

// What can happen to Fay's seat. Ann and Bo second it.
type Seconder = ann | bo
type Step = invite_again | leave | second(Seconder) | join | crash
type Steps = List<Step> where it.size <= 10

// A plain model of that seat, with every code that has been given out for it.
data Seat {
  id: Text,
  code: Text?,  // of the invitation that it holds
  second: (Seconder, Text)? = none,
  all_codes: List<Text>,
  standing: Text = "invited",
  times_joined: Int = 0,
  seconded_by: Seconder? = none,
}

fn Seat.opens_to(self, code: Text, second_code: Text?) -> Bool {
  @code == code and (@times_joined == 0 or (@second is some((_, right)) and second_code == right))
}

// Tries each code in each field, with the right pair last if there is one.
fn Seat.try_every_pair(edit self) {
  for code in @all_codes {
    if not @opens_to(code, none) { expect is_refused(join("fay", code), 403, "bad_code") }
    for second_code in @all_codes {
      if @opens_to(code, second_code) { continue }
      expect is_refused(join("fay", code, second_code), 403, "bad_code")
    }
  }

  expect (try_log_in("fay").status() == 200) == (@standing == "joined")
  code = @code else return
  if not @opens_to(code, @second?.1) { return }
  expect join("fay", code, @second?.1).status() == 204
  @seconded_by = @second?.0
  @times_joined += 1
  @end_invitation("joined")
}

fn Seat.end_invitation(edit self, standing: Text) {
  @standing = standing
  @code = none
  @second = none
}

fn Seat.take_step(edit self, council: Council, step: Step) {
  match step {
    :invite_again => {
      code = council.clerk.post("/councilors/{@id}/invitation", "").text_at("code")
      @end_invitation("invited")
      @code = code
      @all_codes.push(code)
    }
    :leave => {
      expect council.clerk.put("/councilors/{@id}/left", "").status() == 200
      @end_invitation("left")
    }
    :second(seconder) => {
      reply = council.members[Int(seconder)].second(@id)
      expect reply.status() == if @code is not none and @times_joined > 0 { 201 } else { 409 }
      if reply.status() == 201 {
        @second = (seconder, reply.text_at("second_code"))
        @all_codes.push(reply.text_at("second_code"))
      }
    }
    :join => @try_every_pair()
    :crash => {
      kill()
      start([])
    }
  }
}

fn Seat.check_roll(self) {
  roll = anonymous().get("/council")
  expect roll.text_at("councilors.5.standing") == @standing
  match @seconded_by {
    some(seconder) => expect roll.text_at("councilors.5.seconded_by.name") == seconder.name
    none => expect roll.json_at("councilors.5.seconded_by") == "null"
  }
}

test "a seat opens to its latest invitation, with that one's latest second code if it has ever been joined" (
  starts_joined: Bool,
  steps: Steps,
) {
  set_time_limit(120s)
  with_server(() => {
    council = set_up_council()
    invitation = invite(council.clerk, "fay")
    code = invitation.text_at("code")
    var seat = Seat { id: invitation.text_at("id"), code, all_codes: [code] }
    if starts_joined {
      seat.try_every_pair()
      seat.take_step(council, :invite_again)
    }

    for step in steps { seat.take_step(council, step) }
    seat.try_every_pair()
    seat.check_roll()
  })
}
