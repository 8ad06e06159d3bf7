import server/scenarios { TestClient }
import ./scenes { Council, set_up_council, with_server }

with scenarios

// The ids on each page of a list, asked for with no `limit`, until one has a null `next`.
fn pages(client: TestClient, path: Str) -> List<List<Text>> {
  var ids = List<List<Text>>(), reply = client.get(path)
  loop {
    ids.push(List.filled_by(reply.int_at("results.size"), i => reply.text_at("results.{i}.id")))
    if reply.json_at("next") == "null" { return ids }
    reply = client.get("{path}?from={reply.text_at("next")}")
  }
}

test "a page has 50 unless it's told otherwise, of the oldest envelopes or the newest messages" {
  with_server(() => {
    Council { clerk, members: [ann, bo, _, _, _], hall, .. } = set_up_council()
    sent = List.filled_by(51, _ => ann.write([bo], [hall]).text_at("id"))
    expect pages(clerk, "/items/{hall}/envelopes") == [copy sent[..50], [sent[50]]]
    expect pages(bo.client, "/messages") == [sent[1..].reversed(), [sent[0]]]
  })
}

test "every list takes a limit of 1 to 200" {
  with_server(() => {
    Council { clerk, members: [ann, bo, _, _, _], hall, .. } = set_up_council()
    for _ in 0..51 { expect ann.write([bo], [hall]).status() == 201 }
    for (client, path) in [
      (clerk, "/items"),
      (clerk, "/items/{hall}/posts"),
      (bo.client, "/messages"),
      (clerk, "/items/{hall}/envelopes"),
    ] {
      for (limit, status) in [(0, 400), (1, 200), (200, 200), (201, 400)] {
        expect client.get("{path}?limit={limit}").status() == status
      }
    }
  })
}
