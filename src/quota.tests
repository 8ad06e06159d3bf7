// Compares what a councilor makes the server keep, in every table, with what they're charged.
import server/scenarios { served_routes, stored_rows }
import ./scenes { add_item, Council, invite_again, Member, set_up_council, with_server }

with scenarios

// A key isn't charged for, but an account only has 10,000 at a time.
const key_allowance = 1_000

fn bytes_uncharged() -> Int {
  kept = stored_rows().sum(row => row.key.size + row.value.size)
  kept - stored_rows("bytes_stored").sum(row => row.value.to_int() else panic("it's a number"))
}

test "a long post under an idempotency key is charged for, and so is its stored reply" {
  with_server(() => {
    Council { members: [ann, _, _, _, _], hall, .. } = set_up_council()
    (before, text) = (bytes_uncharged(), "a".repeat(8_000))
    first = ann.with_key("1").post([hall], text)
    expect first.status() == 201 and ann.with_key("1").post([hall], text).body == first.body
    expect bytes_uncharged() - before <= key_allowance
  })
}

table Write      | route: Str {
  message        | "POST /messages"
  forward        | "POST /messages"
  post           | "POST /posts"
  publishing     | "PUT /messages/:id/published"
  asking         | "PUT /messages/:id/asked"
  stepping_aside | "PUT /items/:id/stepped-aside/:councilor"
  seconding      | "POST /councilors/:id/second"
}

fn Write.send(self, by: Member, to: Member, items: [Text], text: Str, original: Str) {
  match self {
    :message => expect by.write([to], items, text).status() == 201
    :forward => expect by.forward(original, [to], text: text).status() == 201
    :post => expect by.post(items, text).status() == 201
    :publishing => expect by.publish(original).status() == 200
    :asking => expect to.with_key(original).ask(original).status() == 200
    :stepping_aside => by.step_aside(items[0])
    :seconding => expect by.second(to.id).status() == 201
  }
}

test "no write keeps more than it's charged for, however long its text or its reply" {
  set_time_limit(120s)
  (write, text, item_count) = (each(Write.all), each("a", "a".repeat(8_000)), each(1, 10))
  with_server(() => {
    Council { clerk, members: [ann, bo, _, _, _], .. } = set_up_council()
    items = List.filled_by(item_count, _ => add_item(clerk, "t".repeat(500)))
    originals = List.filled_by(2, _ => ann.write([bo], items, text).text_at("id"))
    if write is :seconding { _ = invite_again(clerk, bo.id) }

    // Chains, steppings aside and secondings only grow with the council, so the first write isn't
    // measured.
    write.send(ann.with_key("1"), bo, items, text, originals[0])
    before = bytes_uncharged()
    write.send(ann.with_key("2"), bo, items, text, originals[1])
    expect bytes_uncharged() - before <= key_allowance
  })
}

test "that test has every route by which a councilor can store something" {
  with_server(() => {
    ann = set_up_council().members[0]
    for (method, pattern) in served_routes() {
      route = "{method} {pattern}"

      // The library limits what it keeps for an account.
      if method == "GET"
          or route is "POST /join" | "POST /login" | "POST /logout" | "PUT /password" {
        continue
      }

      if Write.all.any(write => write.route == route) { continue }
      expect ann.client.call(method, pattern, `{}`).status() == 403
    }
  })
}

test "publishing the longest forward is charged for all that it quotes" {
  with_server(() => {
    Council { members: [ann, bo, _, _, _], hall, .. } = set_up_council()
    text = "a".repeat(8_000)
    var id = ann.write([bo], [hall], text).text_at("id")
    for _ in 0..20 {
      expect ann.publish(id).status() == 200
      id = ann.forward(id, [bo], text: text).text_at("id")
    }

    before = bytes_uncharged()
    expect ann.with_key("1").publish(id).status() == 200 and bytes_uncharged() <= before
  })
}
