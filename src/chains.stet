// Follows whose views have reached whom on one agenda item. Councilors are named by their ids.
import server/store

// One private message, without its text. `quoted` is the authors of whatever it forwards.
pub data Exchange { sender: Text, recipients: Set<Text>, quoted: Set<Text> = Set() }

// Who has the message.
pub fn Exchange.parties(self) -> Set<Text> { Set.of([@sender]).union(@recipients) }

// The outcome of every exchange so far. Each is recorded as it happens and passes on only what its
// sender had heard by then, which is why a chain can't run backward in time.
pub type Reach { pairs: Set<(Text, Text)> = Set() }  // (whose views, whom they reached)
pub Reach is store.Row
pub Reach is Equal

// Everyone whom this councilor's views have reached, and the councilor.
pub fn Reach.outward_chain(self, source: Text) -> Set<Text> {
  var chain = Set.of([source])
  for (from, to) in @pairs {
    if from == source { chain.add(to) }
  }

  chain
}

// Everyone whose views have reached this councilor, and the councilor.
pub fn Reach.inward_chain(self, hearer: Text) -> Set<Text> {
  var chain = Set.of([hearer])
  for (from, to) in @pairs {
    if to == hearer { chain.add(from) }
  }

  chain
}

// Everyone whose views this exchange would carry.
fn Reach.sources(self, exchange: Exchange) -> Set<Text> {
  @inward_chain(exchange.sender).union(exchange.quoted)
}

pub fn Reach.after(self, exchange: Exchange) -> Reach {
  var pairs = copy @pairs
  parties = exchange.parties()
  for source in @sources(exchange) {
    for hearer in parties { pairs.add((source, hearer)) }
  }

  Reach { pairs }
}

// Whether every chain that this exchange would be part of stays below `limit`. If a limit has
// fallen, a chain may be at it already. That chain goes no further, and the others aren't held up.
pub fn Reach.admits(self, exchange: Exchange, limit: Int) -> Bool {
  next = @after(exchange)
  @sources(exchange).all(source => next.outward_chain(source).size < limit)
    and exchange.parties().all(hearer => next.inward_chain(hearer).size < limit)
}
