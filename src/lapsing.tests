// Invitations that go unused.
import server/scenarios { anonymous, day, wait }
import ./scenes { Council, invite, is_refused, join, set_up_council, with_server }

with scenarios

fn limit_on(item: Str) -> Int { anonymous().get("/items/{item}").int_at("limit") }

test "an invitation whose week is up no longer lets a majority talk in private" {
  with_server(() => {
    Council { clerk, members: [ann, bo, cy, _, _], hall, .. } = set_up_council()
    code = invite(clerk, "fay").text_at("code")
    wait(day * 8)
    expect is_refused(join("fay", code), 403, "bad_code")
    expect is_refused(ann.write([bo, cy], [hall]), 409, "chain_limit") and limit_on(hall) == 3
  })
}
