// Compares what a councilor makes the server keep, in every table, with what they're charged.
import json
import server/scenarios { stored_rows }
import ./scenes { add_item, Council, Member, set_up_council, with_server }

with scenarios

// A key isn't charged for, but an account only has 10,000 at a time.
const key_allowance = 1_000

fn bytes_uncharged() -> Int {
  kept = stored_rows().sum(row => row.key.size + row.value.size)
  kept - stored_rows("bytes_stored").sum(row => row.value.to_int() else panic("it's a number"))
}

fn Member.post(self, items: [Text], text: Str) -> scenarios.Reply {
  @client.post("/posts", json.object().put("items", items).put("text", text).finish())
}

test "a long post under an idempotency key is charged for, and so is its stored reply" {
  with_server(() => {
    Council { members: [ann, _, _, _, _], hall, .. } = set_up_council()
    (before, text) = (bytes_uncharged(), "a".repeat(8_000))
    first = ann.with_key("1").post([hall], text)
    expect first.status() == 201 and ann.with_key("1").post([hall], text).body == first.body
    expect bytes_uncharged() - before <= key_allowance
  })
}
