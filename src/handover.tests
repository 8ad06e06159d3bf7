// One council's story, in which invitations lapse, the clerk is replaced and a majority turns up in
// a chain. Each part goes on from the one before.
import server/scenarios { anonymous, day, send_sigterm, start, TestClient, wait }
import ./scenes {
  Council, decide, invite, invite_again, is_refused, join, lapsed_names, limit_on, log_in, reopen,
  set_up_council, start_as, start_fails, try_log_in, with_server,
}

with scenarios

// Each chain's size, and whether it's at the limit.
fn marks(clerk: TestClient, item: Str) -> List<(Int, Bool)> {
  scenes.shown_chains(clerk, item).map(chain => (chain.size, chain.at_limit))
}

fn bos_seconder() -> Text {
  anonymous().get("/council").text_at("councilors.1.seconded_by.name")
}

// Returns Fay's id.
fn let_fays_invitation_lapse(council: Council) -> Text {
  Council { clerk, members: [ann, bo, cy, _, _], hall, pond } = council
  fay = invite(clerk, "fay")
  expect limit_on(hall) == 4 and lapsed_names().is_empty()
  expect ann.write([bo, cy], [pond]).status() == 201
  wait(day * 6)
  expect limit_on(hall) == 4
  wait(day * 2)
  expect anonymous().get("/council").text_at("councilors.5.standing") == "invited"
  expect lapsed_names() == ["fay"] and limit_on(hall) == 3
  expect is_refused(join("fay", fay.text_at("code")), 403, "bad_code")
  expect is_refused(ann.write([bo, cy], [hall]), 409, "chain_limit")
  fay.text_at("id")
}

// Returns her new code.
fn invite_fay_again(council: Council, fay: Str) -> Text {
  Council { clerk, pond, .. } = council
  expect marks(clerk, pond) == [(3, true), (2, false), (2, false)]
  code = invite_again(clerk, fay)
  expect lapsed_names().is_empty() and limit_on(pond) == 4
  expect marks(clerk, pond) == [(3, false), (2, false), (2, false)]
  code
}

fn replace_the_clerk(edit council: Council, fays_code: Str) {
  [ann, bo, _, _, _] = council.members
  code = invite_again(council.clerk, bo.id)
  second_code = ann.second_code(bo.id)
  send_sigterm()
  _ = start_fails("ann", "clerk password")
  start_as("clerk")
  expect lapsed_names().is_empty()

  start_as("clerk2")
  expect lapsed_names() == ["bo", "fay"] and limit_on(council.hall) == 3
  expect is_refused(join("fay", fays_code), 403, "bad_code")
  expect is_refused(join("bo", code, second_code), 403, "bad_code")
  council.clerk = log_in("clerk2")
}

fn second_bo_back_in(council: Council) {
  Council { clerk, members: [ann, bo, cy, _, _], .. } = council
  var code = invite_again(clerk, bo.id)
  (earlier, later, cys) = (ann.second_code(bo.id), ann.second_code(bo.id), cy.second_code(bo.id))
  start([])
  expect is_refused(join("bo", code, earlier), 403, "bad_code")
  expect join("bo", code, later).status() == 204 and bos_seconder() == "ann"

  code = invite_again(clerk, bo.id)
  expect is_refused(join("bo", code, cys), 403, "bad_code")
  _ = ann.second_code(bo.id)
  expect join("bo", code, cy.second_code(bo.id)).status() == 204 and bos_seconder() == "cy"
}

fn leave_a_pair_in_the_majority(council: Council) {
  Council { clerk, members: [ann, bo, _, di, ed], hall, .. } = council
  expect lapsed_names() == ["fay"] and ann.write([bo], [hall]).status() == 201
  expect marks(clerk, hall) == [(2, false), (2, false)]
  for member in [di, ed] { member.step_aside(hall) }
  expect limit_on(hall) == 2 and marks(clerk, hall) == [(2, true), (2, true)]
  _ = decide(clerk, hall)
  expect marks(clerk, hall) == [(2, false), (2, false)]
  _ = reopen(clerk, hall)
  expect marks(clerk, hall) == [(2, true), (2, true)]
}

fn start_with_other_passwords(council: Council) {
  send_sigterm()
  expect start_fails("clerk2", "another password").contains("a new clerk needs a new name")
  start(["CLERK_NAME=clerk2", "CLERK_PASSWORD="])
  change = `{"old_password":"clerk2 password","new_password":"a changed password"}`
  expect council.clerk.put("/password", change).status() == 200

  start_as("clerk2")
  expect try_log_in("clerk2", "a changed password").status() == 200
  expect try_log_in("clerk2").status() == 401
}

test "a council goes through lapsed invitations, a new clerk and a fallen limit" {
  with_server(() => {
    var council = set_up_council()
    fay = let_fays_invitation_lapse(council)
    fays_code = invite_fay_again(council, fay)
    replace_the_clerk(edit council, fays_code)
    second_bo_back_in(council)
    leave_a_pair_in_the_majority(council)
    start_with_other_passwords(council)
  })
}
