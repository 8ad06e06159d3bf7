// Compares the whole server with a plain model of the rules in README.md and NOTES.md, which works
// everything out afresh from the history each time. It has seven seats, so a chain of three is
// allowed at first.
import json { Json }
import server/scenarios { anonymous, day, kill, start, TestClient, wait }
import ./scenes {
  adopt_limit, Chain, decide, invite_again, is_refused, log_in, mark_left, Member, Named, reopen,
  with_server,
}

with scenarios

type Seat = ann | bo | cy | di | ed | flo | gus
type Matter = hall | pond
type Standing = invited | joined | left

// A forward is of the latest message that its sender can read, or of the latest that anyone sent.
type Forward = nothing | own_latest | anyones_latest

data Letter {
  from: Seat,
  to: Seat,
  also_to: Seat? = none,
  about: Matter = :hall,
  forwards: Forward = :nothing,
}

type Letters = List<Letter> where it.size <= 6

// Someone acts on the message that's this far `back` from the latest, going round if there are too
// few. Without a `by`, it's the sender who publishes, and the first recipient who asks.
type Distance = Int where 0 <= it <= 5
data Pick { back: Distance, by: Seat? = none }
type Picks = List<Pick> where it.size <= 4

type Limit = Int where 2 <= it <= 5
type Days = Int where 1 <= it <= 8

type Action =
  | write(Letters)
  | publish(Picks)
  | ask(Picks)
  | step_aside(Seat, Matter)
  | decide(Matter)
  | reopen(Matter)
  | adopt(Limit)
  | leave(Seat)
  | invite_again(seat: Seat, joins: Bool)
  | wait(Days)
  | crash

type Actions = List<Action> where it.size <= 12

data Quote { id: Text, author: Seat, text: Text }

data Message {
  id: Text = "",
  from: Seat,
  to: List<Seat>,
  about: List<Matter>,
  // those that have been undecided while it was private, less any undecided since it was published
  counts_on: List<Matter> = [],
  text: Text,
  quotes: List<Quote> = [],
  asked_by: List<Seat> = [],
}

fn Message.has_party(self, seat: Seat) -> Bool { @from == seat or @to.has(seat) }

data Model {
  history: List<Message> = [],
  published: List<Text> = [],  // ids, in the order that they were published
  standings: [Standing; 7] = [:joined; 7],
  days_waited: [Int; 7] = [0; 7],   // since each seat's latest invitation
  closed: List<(Seat, Text)> = [],  // the messages that came before each new invitation
  keys_used: [Int; 7] = [0; 7],     // since each seat's latest invitation
  aside: List<(Seat, Matter)> = [],
  decided: List<Matter> = [],
  reopened: List<Matter> = [],
  adopted: Int = 7,
}

fn Model.has_joined(self, seat: Seat) -> Bool { @standings[Int(seat)] is :joined }

fn Model.has_lapsed(self, seat: Seat) -> Bool {
  @standings[Int(seat)] is :invited and @days_waited[Int(seat)] >= 7
}

fn Model.can_read(self, seat: Seat, message: Message) -> Bool {
  is_aside = message.about.any(matter => @aside.has((seat, matter)))
  not @closed.has((seat, message.id))
    and (message.from == seat or (message.to.has(seat) and not is_aside))
}

fn told_by(history: [Message], matter: Matter, source: Seat) -> List<Seat> {
  var found = Set.of([source])
  for message in history.filter(message => message.counts_on.has(matter)) {
    if found.has(message.from) or message.quotes.any(quote => quote.author == source) {
      found.add(message.from)
      found.extend(message.to)
    }
  }

  Seat.all.filter(seat => found.has(seat))
}

fn heard_by(history: [Message], matter: Matter, hearer: Seat) -> List<Seat> {
  Seat.all.filter(source => told_by(history, matter, source).has(hearer))
}

fn Model.is_at_limit(self, matter: Matter, size: Int) -> Bool {
  voters = Seat.all.count(seat => {
    @standings[Int(seat)] != :left and not @has_lapsed(seat) and not @aside.has((seat, matter))
  })

  size * 2 > voters or size >= @adopted
}

fn Model.reaches_limit(self, message: Message, matter: Matter) -> Bool {
  history = @history + [message]
  Seat.all.any(seat => {
    (told, heard) = (told_by(history, matter, seat), heard_by(history, matter, seat))
    (told.has(message.from) and @is_at_limit(matter, told.size))
      or (message.has_party(seat) and @is_at_limit(matter, heard.size))
  })
}

data Refusal { status: Int, code: Text }

fn Model.refusal(self, message: Message, original: Message?) -> Refusal? {
  if not @has_joined(message.from) { return Refusal { status: 401, code: "bad_key" } }
  if original is some(first) and not @can_read(message.from, first) {
    return Refusal { status: 404, code: "not_found" }
  }

  if message.quotes.size > 20 { return Refusal { status: 400, code: "too_long" } }
  if not message.to.all(seat => @has_joined(seat)) {
    return Refusal { status: 400, code: "unreachable" }
  }

  if @aside.any(((seat, matter)) => message.has_party(seat) and message.about.has(matter)) {
    return Refusal { status: 409, code: "stepped_aside" }
  }

  if message.counts_on.any(matter => @reaches_limit(message, matter)) {
    return Refusal { status: 409, code: "chain_limit" }
  }

  none
}

// The real council, in the order of Seat and Matter.
data Server { clerk: TestClient, members: List<Member>, items: List<Text> }

fn Server.member(self, seat: Seat) -> Member { @members[Int(seat)] }
fn Server.item(self, matter: Matter) -> Text { @items[Int(matter)] }

fn Model.send(edit self, server: Server, letter: Letter) {
  to = Seat.all.filter(
    seat => seat != letter.from and (seat == letter.to or letter.also_to == seat)
  )
  if to.is_empty() { return }
  original: Message? = match letter.forwards {
    :nothing => none
    :own_latest => @history.last_where(earlier => @can_read(letter.from, earlier))
    :anyones_latest => @history.last()
  }

  var message = Message {
    from: letter.from,
    to,
    about: [letter.about],
    text: "View {@history.size}",
  }

  // Whoever uses an invitation inherits nothing, so they number their idempotency keys afresh.
  @keys_used[Int(letter.from)] += 1
  sender = server.member(letter.from).with_key("{@keys_used[Int(letter.from)]}")
  recipients = to.map(seat => server.member(seat))
  reply = if original is some(first) {
    message.about = Matter.all.filter(matter => matter == letter.about or first.about.has(matter))
    message.quotes = [Quote { id: first.id, author: first.from, text: first.text }]
    message.quotes.extend(first.quotes)
    sender.forward(first.id, recipients, [server.item(letter.about)], message.text)
  } else {
    sender.write(recipients, [server.item(letter.about)], message.text)
  }

  message.counts_on = message.about.filter(matter => not @decided.has(matter))
  if @refusal(message, original) is some(refusal) {
    expect is_refused(reply, refusal.status, refusal.code)
  } else {
    expect reply.status() == 201
    message.id = reply.text_at("id")
    @history.push(message)
  }
}

fn Model.position(self, pick: Pick) -> Int? {
  if @history.is_empty() { return none }
  @history.size - 1 - pick.back % @history.size
}

fn Model.refusal_to_open(self, seat: Seat, message: Message) -> Refusal? {
  if not @has_joined(seat) { return Refusal { status: 401, code: "bad_key" } }
  if not @can_read(seat, message) { return Refusal { status: 404, code: "not_found" } }
  none
}

fn Model.publish(edit self, server: Server, pick: Pick) {
  at = @position(pick) else return
  message = copy @history[at]
  by = pick.by else message.from
  reply = server.member(by).publish(message.id)
  if @refusal_to_open(by, message) is some(refusal) {
    expect is_refused(reply, refusal.status, refusal.code)
  } else if by != message.from {
    expect is_refused(reply, 403, "not_allowed")
  } else if not message.quotes.all(quote => @published.has(quote.id)) {
    expect is_refused(reply, 409, "quotes_private")
  } else {
    expect reply.status() == 200
    @published.push_unique(message.id)
    @history[at].counts_on = message.counts_on.filter(matter => @decided.has(matter))
  }
}

fn Model.ask(edit self, server: Server, pick: Pick) {
  at = @position(pick) else return
  message = copy @history[at]
  by = pick.by else message.to[0]
  reply = server.member(by).ask(message.id)
  if @refusal_to_open(by, message) is some(refusal) {
    expect is_refused(reply, refusal.status, refusal.code)
  } else if by == message.from {
    expect is_refused(reply, 403, "not_allowed")
  } else {
    expect reply.status() == 200
    if not @published.has(message.id) { @history[at].asked_by.push_unique(by) }
  }
}

fn Model.reopen(edit self, server: Server, matter: Matter) {
  expect reopen(server.clerk, server.item(matter)).status() == 200
  if not @decided.has(matter) { return }
  @decided.retain(other => other != matter)
  @reopened.push(matter)
  for edit message in @history {
    message.counts_on.retain(other => other != matter)
    if message.about.has(matter) and not @published.has(message.id) {
      message.counts_on.push(matter)
    }
  }
}

fn Model.act(edit self, edit server: Server, action: Action) {
  match action {
    :write(letters) => for letter in letters { @send(server, letter) }
    :publish(picks) => for pick in picks { @publish(server, pick) }
    :ask(picks) => for pick in picks { @ask(server, pick) }
    :step_aside(seat, matter) => {
      member = server.member(seat)
      by = if @has_joined(seat) { member.client } else { server.clerk }
      expect by.put("/items/{server.item(matter)}/stepped-aside/{member.id}", "").status() == 200
      @aside.push((seat, matter))
    }
    :decide(matter) => {
      expect decide(server.clerk, server.item(matter)).status() == 200
      @decided.push(matter)
    }
    :reopen(matter) => @reopen(server, matter)
    :adopt(limit) => {
      expect adopt_limit(server.clerk, limit).status() == 204
      @adopted = limit
    }
    :leave(seat) => {
      expect mark_left(server.clerk, server.member(seat).id).status() == 200
      @standings[Int(seat)] = :left
    }
    :invite_again(seat, joins) => {
      code = invite_again(server.clerk, server.member(seat).id)
      @closed.extend(@history.map(message => (seat, message.id)))
      @keys_used[Int(seat)] = 0
      @standings[Int(seat)] = :invited
      @days_waited[Int(seat)] = 0
      if joins and Seat.all.first_where(other => @has_joined(other)) is some(seconder) {
        second_code = server.member(seconder).second_code(server.member(seat).id)
        expect scenes.join(seat.name, code, second_code).status() == 204
        @standings[Int(seat)] = :joined
        server.members[Int(seat)].client = log_in(seat.name)
      }
    }
    :wait(days) => {
      wait(day * days, jumps: 1)
      for edit waited in @days_waited { waited += days }

      // A session only lasts for 30 days.
      server.clerk = log_in("clerk")
      for seat in Seat.all.filter(seat => @has_joined(seat)) {
        server.members[Int(seat)].client = log_in(seat.name)
      }
    }
    :crash => {
      kill()
      start([])
    }
  }
}

// The parts of replies that the model knows, with councilors by name.
data ShownQuote { from: Named, text: Text }

data ShownMessage {
  id: Text,
  from: Named,
  to: List<Named>,
  items: Set<Text>,
  text: Text,
  forwarded: List<ShownQuote>,
  asked_by: List<Named>,
}

data ShownOrigin { id: Text, to: List<Named>, forwarded: List<ShownQuote> }
data ShownPost { from: Named, items: Set<Text>, text: Text, was_private: ShownOrigin }
data Posts is Json { results: List<ShownPost> }

data ShownEnvelope { id: Text, from: Named, to: List<Named>, forwarded_from: List<Named> }

data Mailbox is Json { results: List<ShownMessage>, next: Text? }
data Envelopes is Json { results: List<ShownEnvelope> }

fn named(seat: Seat) -> Named { Named { name: seat.name } }

fn shown_quote(quote: Quote) -> ShownQuote {
  ShownQuote { from: named(quote.author), text: quote.text }
}

// In small pages, so that some begin and end among closed messages.
fn whole_mailbox(client: TestClient, filter: Str = "") -> List<ShownMessage> {
  var messages = List<ShownMessage>(), from = ""
  loop {
    page = json.decode<Mailbox>(client.get("/messages?limit=2&from={from}{filter}").body)
    messages.extend(page.results)
    from = page.next else return messages
  }
}

fn Model.check_mailbox(self, server: Server, seat: Seat) {
  client = server.member(seat).client
  if not @has_joined(seat) {
    expect client.get("/messages").status() == 401
    return
  }

  readable = @history.filter(message => @can_read(seat, message)).reversed()
  expect whole_mailbox(client) == readable.map(message => ShownMessage {
    id: message.id,
    from: named(message.from),
    to: message.to.map(named),
    items: Set.of(message.about.map(matter => server.item(matter))),
    text: message.text,
    forwarded: message.quotes.map(shown_quote),
    asked_by: Seat.all
      .filter(asker => message.asked_by.has(asker) and (seat == asker or seat == message.from))
      .map(named),
  })

  on_hall = readable.filter(message => message.about.has(:hall))
  expect whole_mailbox(client, "&item={server.item(:hall)}").map(message => message.id)
    == on_hall.map(message => message.id)

  asked = readable.filter(message => {
    message.from == seat and not message.asked_by.is_empty() and not @published.has(message.id)
  })

  expect whole_mailbox(client, "&asked=true").map(message => message.id)
    == asked.map(message => message.id)
}

fn Model.check_item(self, server: Server, matter: Matter) {
  path = "/items/{server.item(matter)}"
  var limit = 1
  while not @is_at_limit(matter, limit) { limit += 1 }
  expect anonymous().get(path).json_at("limit")
    == if @decided.has(matter) { "null" } else { "{limit}" }
  expect (anonymous().get(path).json_at("reopened_at") != "null") == @reopened.has(matter)

  var chains = List<Chain>()
  for seat in Seat.all {
    (told, heard) = (told_by(@history, matter, seat), heard_by(@history, matter, seat))
    for (direction, members) in [("outward", told), ("inward", heard)] {
      if members.size == 1 { continue }
      chains.push(Chain {
        councilor: named(seat),
        direction,
        size: members.size,
        at_limit: not @decided.has(matter) and @is_at_limit(matter, members.size),
        members: members.map(named),
      })
    }
  }

  expect scenes.shown_chains(server.clerk, server.item(matter))
    == chains.sorted_by(chain => -chain.size)

  envelopes = @history.filter(message => message.about.has(matter)).map(message => ShownEnvelope {
    id: message.id,
    from: named(message.from),
    to: message.to.map(named),
    forwarded_from: Seat.all
      .filter(seat => message.quotes.any(quote => quote.author == seat))
      .map(named),
  })

  expect json.decode<Envelopes>(server.clerk.get("{path}/envelopes?limit=200").body).results
    == envelopes

  posts = @published
    .filter_map(
      id => @history.first_where(message => message.id == id and message.about.has(matter))
    )
    .map(message => ShownPost {
      from: named(message.from),
      items: Set.of(message.about.map(other => server.item(other))),
      text: message.text,
      was_private: ShownOrigin {
        id: message.id,
        to: message.to.map(named),
        forwarded: message.quotes.map(shown_quote),
      },
    })

  expect json.decode<Posts>(anonymous().get("{path}/posts?limit=200").body).results == posts
}

fn Model.check_roll(self) {
  roll = anonymous().get("/council")
  for i, seat in Seat.all {
    expect roll.text_at("councilors.{i}.standing") == @standings[i].name
    expect roll.json_at("councilors.{i}.lapsed") == "{@has_lapsed(seat)}"
  }
}

// Plays the actions on a new server, and returns the model as it ends.
fn play(actions: [Action]) -> Model {
  clerk = log_in("clerk")
  members = Seat.all.map(seat => scenes.seat(clerk, seat.name))
  items = Matter.all.map(matter => scenes.add_item(clerk, matter.name))
  var server = Server { clerk, members, items }, model = Model {}
  for action in actions { model.act(edit server, action) }

  for seat in Seat.all { model.check_mailbox(server, seat) }
  for matter in Matter.all { model.check_item(server, matter) }
  model.check_roll()
  model
}

test "the server delivers and shows just what the model does" (actions: Actions) {
  set_time_limit(120s)
  with_server(() => { _ = play(actions) })
}

// Drawn actions may never get this far.
test "a chain of three is delivered, and outlasts its members' leaving and coming back" {
  with_server(() => {
    model = play([
      :write([
        Letter { from: :ann, to: :bo },
        Letter { from: :bo, to: :cy, forwards: :own_latest },
      ]),
      :leave(:ann),
      :invite_again(:bo, true),
      :crash,
      :write([
        Letter { from: :cy, to: :di },  // This would be a fourth.
        Letter { from: :cy, to: :di, about: :pond, forwards: :own_latest },
        Letter { from: :bo, to: :cy, forwards: :anyones_latest },  // Bo's copy is closed.
        Letter { from: :cy, to: :bo, about: :pond, forwards: :own_latest },
      ]),
      :step_aside(:gus, :hall),
      :write([Letter { from: :bo, to: :cy }]),  // Three of five can now decide it.
      :decide(:hall),
      :write([Letter { from: :cy, to: :di }]),
    ])

    expect model.history.map(message => (message.from, message.to[0]))
      == [(:ann, :bo), (:bo, :cy), (:cy, :bo), (:cy, :di)]
    for matter in Matter.all {
      expect told_by(model.history, matter, :ann) == [:ann, :bo, :cy]
    }
  })
}

// Most of the actions above stop later messages, so these runs have just the ones that don't.
data Round { letters: Letters, asks: Picks, publishings: Picks }
type Rounds = List<Round> where it.size <= 5

test "the server publishes and makes room just as the model does" (rounds: Rounds) {
  set_time_limit(120s)
  actions = rounds.flat_map(round => {
    steps: List<Action> = [:write(round.letters), :ask(round.asks), :publish(round.publishings)]
    steps
  })

  with_server(() => { _ = play(actions) })
}

// Drawn actions seldom write or publish between a decision and its reopening.
data Recess { matter: Matter, meanwhile: Letters, publishings: Picks, afterwards: Letters }
type Recesses = List<Recess> where it.size <= 3

test "the server reopens an item just as the model does" (first: Letters, recesses: Recesses) {
  set_time_limit(120s)
  var actions: List<Action> = [:write(first)]
  for Recess { matter, meanwhile, publishings, afterwards } in recesses {
    actions.extend([
      :decide(matter),
      :write(meanwhile),
      :publish(publishings),
      :reopen(matter),
      :write(afterwards),
    ])
  }

  with_server(() => { _ = play(actions) })
}

// Drawn actions seldom leave an invitation unused for about a week, and then write.
data Vacancy { seat: Seat, days: Days, afterwards: Letters }
type Vacancies = List<Vacancy> where it.size <= 4

test "the server's limit falls as invitations lapse, just as the model's does" (
  vacancies: Vacancies,
) {
  set_time_limit(120s)
  actions = vacancies.flat_map(vacancy => {
    steps: List<Action> = [
      :invite_again(vacancy.seat, false),
      :wait(vacancy.days),
      :write(vacancy.afterwards),
    ]
    steps
  })

  with_server(() => { _ = play(actions) })
}
