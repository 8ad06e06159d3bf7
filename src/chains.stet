// Follows whose views have reached whom on one agenda item. Councilors are named by their ids.
// history.stet proves that this agrees with the messages that were sent.
import server/store

// One private message, without its text. `quoted` is the authors of whatever it forwards.
pub data Exchange { sender: Text, recipients: Set<Text>, quoted: Set<Text> = Set() }

pub spec fn Exchange.has_party(self, id: Text) -> Bool { id == @sender or @recipients.has(id) }

// Who has the message.
pub fn Exchange.parties(self) -> Set<Text> {
  claim every id: Text { result.has(id) == @has_party(id) }

  Set.of([@sender]).union(@recipients)
}

// The outcome of every exchange so far. Each is recorded as it happens and passes on only what its
// sender had heard by then, which is why a chain can't run backward in time.
pub type Reach { heard: Map<Text, Set<Text>> = Map() }  // whose views have reached each councilor
pub Reach is store.Row
pub Reach is Equal

pub spec fn Reach.connects(self, source: Text, hearer: Text) -> Bool {
  source == hearer or (@heard.get(hearer) is some(sources) and sources.has(source))
}

pub spec fn Reach.would_carry(self, exchange: Exchange, source: Text) -> Bool {
  @connects(source, exchange.sender) or exchange.quoted.has(source)
}

pub spec fn Reach.would_connect(self, exchange: Exchange, source: Text, hearer: Text) -> Bool {
  @connects(source, hearer) or (@would_carry(exchange, source) and exchange.has_party(hearer))
}

pub fn Reach.new() -> Reach {
  claim every source: Text, hearer: Text { result.connects(source, hearer) == (source == hearer) }

  Reach {}
}

pub fn Reach.includes(self, earlier: Reach) -> Bool {
  claim result == every source: Text, hearer: Text {
    @connects(source, hearer) or not earlier.connects(source, hearer)
  }

  earlier.heard.all((hearer, sources) => @inward_chain(hearer).has_all(sources))
}

// Everyone whom this councilor's views have reached, and the councilor.
pub fn Reach.outward_chain(self, source: Text) -> Set<Text> {
  claim every hearer: Text { result.has(hearer) == @connects(source, hearer) }

  var chain = Set.of([source])
  for hearer, sources in @heard {
    if sources.has(source) { chain.add(hearer) }
  }

  chain
}

// Everyone whose views have reached this councilor, and the councilor.
pub fn Reach.inward_chain(self, hearer: Text) -> Set<Text> {
  claim every source: Text { result.has(source) == @connects(source, hearer) }

  var chain = copy (@heard.get(hearer) else return Set.of([hearer]))
  chain.add(hearer)
  chain
}

// Everyone whose views this exchange would carry.
fn Reach.sources(self, exchange: Exchange) -> Set<Text> {
  claim every source: Text { result.has(source) == @would_carry(exchange, source) }

  @inward_chain(exchange.sender).union(exchange.quoted)
}

// A quick test that most repeated exchanges pass, so that a long history is cheap to go over again.
fn Reach.gains_nothing(self, exchange: Exchange) -> Bool {
  sources = @heard.get(exchange.sender) else return false
  sources.has(exchange.sender)
    and sources.has_all(exchange.quoted)
    and exchange.recipients.all(hearer => @heard.get(hearer)?.has_all(sources) == true)
}

pub fn Reach.after(take self, exchange: Exchange) -> Reach {
  claim every source: Text, hearer: Text {
    result.connects(source, hearer) == @would_connect(exchange, source, hearer)
  }

  if @gains_nothing(exchange) { return self }
  (sources, parties) = (@sources(exchange), exchange.parties())
  spec before = self
  var next = self
  for hearer in parties {
    invariant every from: Text, to: Text {
      next.connects(from, to)
        == (before.connects(from, to)
          or (sources.has(from) and parties.has(to) and not _rest.has(to)))
    }

    next.heard[hearer] = next.inward_chain(hearer).union(sources)
  }

  next
}

// Whether the exchange would be part of a chain, outward or inward from `id`, that takes in the
// whole group.
pub spec fn Reach.would_span(self, exchange: Exchange, id: Text, group: Set<Text>) -> Bool {
  spreads = every member in group { @would_connect(exchange, id, member) }
  gathers = every member in group { @would_connect(exchange, member, id) }
  (@would_carry(exchange, id) and spreads) or (exchange.has_party(id) and gathers)
}

pub spec fn Reach.stays_below(self, exchange: Exchange, limit: Int) -> Bool {
  every id: Text, group: Set<Text> { not @would_span(exchange, id, group) or group.size < limit }
}

// Whether every chain that this exchange would be part of stays below `limit`. If a limit has
// fallen, a chain may be at it already. That chain goes no further, and the others aren't held up.
pub fn Reach.admits(self, exchange: Exchange, limit: Int) -> Bool {
  claim result == @stays_below(exchange, limit)

  next = @after(exchange)
  (sources, parties) = (@sources(exchange), exchange.parties())
  for source in sources {
    invariant every id: Text, group: Set<Text> {
      if sources.has(id) and not _rest.has(id) and group.size >= limit {
        any member in group { not next.connects(id, member) }
      }
    }

    chain = next.outward_chain(source)
    prove @would_span(exchange, source, chain)
    if chain.size >= limit { return false }
    proof larger_groups_stick_out(chain)
  }

  for hearer in parties {
    invariant every id: Text, group: Set<Text> {
      if parties.has(id) and not _rest.has(id) and group.size >= limit {
        any member in group { not next.connects(member, id) }
      }
    }

    chain = next.inward_chain(hearer)
    prove @would_span(exchange, hearer, chain)
    if chain.size >= limit { return false }
    proof larger_groups_stick_out(chain)
  }

  true
}

proof fn larger_groups_stick_out(chain: Set<Text>) {
  claim every group: Set<Text> {
    group.size <= chain.size or any member in group { not chain.has(member) }
  }
}
