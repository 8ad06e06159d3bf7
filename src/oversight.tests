import server/scenarios { anonymous, day, TestClient, wait }
import ./scenes {
  chain_lines, Council, decide, invite, invite_again, lapsed_names, limit_on, reopen, seat,
  set_up_council, with_server,
}

with scenarios

test "the clerk sees each chain, and the envelopes that made it, in time order" {
  with_server(() => {
    Council { clerk, members: [ann, bo, cy, di, _], hall, pond } = set_up_council()
    _ = seat(clerk, "flo")
    _ = cy.write([di], [hall])
    _ = bo.forward(ann.write([bo], [hall]).text_at("id"), [cy])
    expect cy.write([di], [hall]).status() == 409

    expect chain_lines(clerk, pond).is_empty()
    expect chain_lines(clerk, hall) == [
      "ann outward: ann bo cy",
      "cy inward: ann bo cy",
      "bo outward: bo cy",
      "bo inward: ann bo",
      "cy outward: cy di",
      "di inward: cy di",
    ]

    envelopes = json.decode<Page<EnvelopeView>>(clerk.get("/items/{hall}/envelopes").body).results
    expect envelopes.map(envelope => envelope.from.name) == ["cy", "ann", "bo"]
    expect envelopes[2].to[0].name == "cy" and envelopes[2].forwarded_from[0].name == "ann"

    for path in ["/items/{hall}/chains", "/items/{hall}/envelopes"] {
      expect ann.client.get(path).status() == 403 and anonymous().get(path).status() == 401
      expect clerk.get(path.replace(hall, "moon")).status() == 404
    }
  })
}

// Each chain's size, and whether it's at the limit.
fn marks(clerk: TestClient, item: Str) -> List<(Int, Bool)> {
  scenes.shown_chains(clerk, item).map(chain => (chain.size, chain.at_limit))
}

test "the clerk is shown when a chain has come to hold a majority, while its item is undecided" {
  with_server(() => {
    Council { clerk, members: [ann, bo, _, di, ed], hall, .. } = set_up_council()
    _ = ann.write([bo], [hall])
    expect marks(clerk, hall) == [(2, false), (2, false)]
    for member in [di, ed] { member.step_aside(hall) }
    expect limit_on(hall) == 2 and marks(clerk, hall) == [(2, true), (2, true)]
    _ = decide(clerk, hall)
    expect marks(clerk, hall) == [(2, false), (2, false)]
    _ = reopen(clerk, hall)
    expect marks(clerk, hall) == [(2, true), (2, true)]
  })
}

test "a chain can come to be at the limit as an invitation lapses, until that's made again" {
  with_server(() => {
    Council { clerk, members: [ann, bo, cy, _, _], pond, .. } = set_up_council()
    fay = invite(clerk, "fay").text_at("id")
    _ = ann.write([bo, cy], [pond])
    wait(day * 8)
    expect marks(clerk, pond) == [(3, true), (2, false), (2, false)]
    _ = invite_again(clerk, fay)
    expect lapsed_names().is_empty() and limit_on(pond) == 4
    expect marks(clerk, pond) == [(3, false), (2, false), (2, false)]
  })
}
