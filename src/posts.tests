import server/scenarios { anonymous }
import ./scenes { Council, posts_on, set_up_council, with_server }

with scenarios

test "a stopped message can be posted in public, but only by taking up the offer" {
  with_server(() => {
    Council { members: [ann, bo, cy, di, _], hall, pond, .. } = set_up_council()
    stopped = ann.write([bo, cy], [hall], "Sell it")
    expect posts_on(hall).int_at("results.size") == 0

    (method, path) = (stopped.text_at("offer.method"), stopped.text_at("offer.path"))
    expect ann.client.call(method, path, stopped.json_at("offer.body")).status() == 201
    shown = posts_on(hall)
    expect shown.text_at("results.0.text") == "Sell it"
      and shown.text_at("results.0.from.name") == "ann"
    expect posts_on(pond).int_at("results.size") == 0

    // What's public starts no chain.
    expect bo.write([di], [hall]).status() == 201
  })
}

test "only a councilor posts, and only on the agenda's items" {
  with_server(() => {
    Council { clerk, members, hall, .. } = set_up_council()
    body = json.encode(NewPost { items: [hall], text: "Sell it" })
    expect anonymous().post("/posts", body).status() == 401
    expect clerk.post("/posts", body).status() == 403
    expect members[0].client.post("/posts", body.replace(hall, "moon")).status() == 400
    expect posts_on("moon").status() == 404
  })
}

test "a post's size is counted in bytes" {
  with_server(() => {
    Council { members: [ann, _, _, _, _], hall, .. } = set_up_council()
    longest = "é".repeat(4_000)
    expect ann.post([hall], longest).status() == 201
    expect ann.post([hall], longest + "a").status() == 400
  })
}
