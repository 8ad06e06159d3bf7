import server/scenarios { anonymous }
import ./scenes { chain_lines, Council, seat, set_up_council, with_server }

with scenarios

test "the clerk sees each chain, and the envelopes that made it, in time order" {
  with_server(() => {
    Council { clerk, members: [ann, bo, cy, di, _], hall, pond } = set_up_council()
    _ = seat(clerk, "flo")
    _ = cy.write([di], [hall])
    _ = bo.forward(ann.write([bo], [hall]).text_at("id"), [cy])
    expect cy.write([di], [hall]).status() == 409

    expect chain_lines(clerk, pond).is_empty()
    expect chain_lines(clerk, hall) == [
      "ann outward: ann bo cy",
      "cy inward: ann bo cy",
      "bo outward: bo cy",
      "bo inward: ann bo",
      "cy outward: cy di",
      "di inward: cy di",
    ]

    envelopes = json.decode<Page<EnvelopeView>>(clerk.get("/items/{hall}/envelopes").body).results
    expect envelopes.map(envelope => envelope.from.name) == ["cy", "ann", "bo"]
    expect envelopes[2].to[0].name == "cy" and envelopes[2].forwarded_from[0].name == "ann"

    for path in ["/items/{hall}/chains", "/items/{hall}/envelopes"] {
      expect ann.client.get(path).status() == 403 and anonymous().get(path).status() == 401
      expect clerk.get(path.replace(hall, "moon")).status() == 404
    }
  })
}

test "the clerk is shown when a chain has come to hold a majority" {
  with_server(() => {
    Council { clerk, members: [ann, bo, _, di, ed], hall, .. } = set_up_council()
    _ = ann.write([bo], [hall])
    before = clerk.get("/items/{hall}/chains")
    for member in [di, ed] { member.step_aside(hall) }
    after = clerk.get("/items/{hall}/chains")
    expect after.body != before.body
    for path in ["chains.0.at_limit", "chains.1.at_limit"] {
      expect before.json_at(path) == "false" and after.json_at(path) == "true"
    }
  })
}
