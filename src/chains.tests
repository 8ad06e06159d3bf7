fn message(sender: Str, recipients: [Text], quoted: [Text] = []) -> Exchange {
  Exchange { sender, recipients: Set.of(recipients), quoted: Set.of(quoted) }
}

fn reach_of(history: [Exchange]) -> Reach {
  var reach = Reach()
  for exchange in history { reach = reach.after(exchange) }
  reach
}

test "a relay is stopped before it reaches the limit" {
  reach = reach_of([message("ann", ["bo"]), message("bo", ["cy"])])
  expect reach.outward_chain("ann") == Set.of<Text>(["ann", "bo", "cy"])
  expect not reach.admits(message("cy", ["di"]), 4)
  expect reach.admits(message("cy", ["di"]), 5)
}

test "a chain doesn't run backward in time" {
  reach = reach_of([message("cy", ["di"]), message("bo", ["cy"])])
  expect reach.outward_chain("bo") == Set.of<Text>(["bo", "cy"])
  expect reach.admits(message("ann", ["bo"]), 3)

  // Cy has heard from Bo since, so writing to Di again would pass on more than it did before.
  expect not reach.admits(message("cy", ["di"]), 3)
}

test "a councilor counts once, however often a chain comes back to them" {
  round = [message("ann", ["bo"]), message("bo", ["cy"]), message("cy", ["ann"])]
  reach = reach_of([round[0], round[1], round[2], round[0], round[1]])
  expect round.all(exchange => reach.admits(exchange, 4))
}

test "nobody can write to a majority, at once or one at a time" {
  expect not Reach().admits(message("ann", ["bo", "cy"]), 3)
  expect not reach_of([message("ann", ["bo"])]).admits(message("ann", ["cy"]), 3)
}

test "nobody can collect the views of a majority" {
  expect not reach_of([message("bo", ["ann"])]).admits(message("cy", ["ann"]), 3)
}

test "the author of forwarded material counts" {
  expect Reach().admits(message("bo", ["cy"]), 3)
  expect not Reach().admits(message("bo", ["cy"], quoted: ["ann"]), 3)
}

test "a chain that a lowered limit has overtaken stops, and the others go on" {
  reach = reach_of([message("ann", ["bo", "cy"])])
  expect not reach.admits(message("bo", ["ann"]), 3)
  expect reach.admits(message("di", ["ed"]), 3)
}

type Councilor = ann | bo | cy | di | ed | flo
data Step { sender: Councilor, to: Councilor, also_to: Councilor?, quoted: Councilor? }
type Limit = Int where 2 <= it <= 6

fn Step.exchange(self) -> Exchange {
  var exchange = message(@sender.name, [@to.name])
  if @also_to is some(other) { exchange.recipients.add(other.name) }
  if @quoted is some(author) { exchange.quoted.add(author.name) }
  exchange
}

// The model follows one councilor's views through the whole history, from the start.
fn model_spread(history: [Step], source: Councilor) -> Set<Councilor> {
  var holders = Set.of([source])
  for step in history {
    if holders.has(step.sender) or step.quoted == source {
      holders.extend([step.sender, step.to, step.also_to else step.to])
    }
  }

  holders
}

fn model_largest_chain(history: [Step]) -> Int {
  var largest = 0
  for councilor in Councilor.all {
    heard = Councilor.all.count(source => model_spread(history, source).has(councilor))
    largest = max(largest, max(heard, model_spread(history, councilor).size))
  }

  largest
}

test "it stops just the messages that a replay of the history would" (steps: [Step], limit: Limit) {
  var reach = Reach(), history = List<Step>()
  for step in steps {
    is_admitted = reach.admits(step.exchange(), limit)
    expect is_admitted == (model_largest_chain(history + [step]) < limit)
    if is_admitted {
      reach = reach.after(step.exchange())
      history.push(step)
    }
  }
}
