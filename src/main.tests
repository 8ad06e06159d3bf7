// Tests of the whole server, against a plain model, faults and generated requests.
import json
import tasks
import server/access_test { Customer }
import server/request_search
import server/scenarios { anonymous, kill, Reply, start }
import ./scenes {
  add_item, Council, log_in, Member, message_body, seat, set_up_council, with_server,
}

with scenarios

type Seat = ann | bo | cy | di | ed
type Matter = hall | pond
data Letter { from: Seat, to: Seat, also_to: Seat?, about: Matter, forwards_latest: Bool }
type Limit = Int where 2 <= it <= 4
type Letters = List<Letter> where it.size <= 6
type Action = write(Letters) | step_aside(Seat, Matter) | decide_pond | adopt(Limit) | crash
type Actions = List<Action> where it.size <= 8

data Delivered { id: Text, from: Seat, to: List<Seat>, about: List<Matter>, authors: List<Seat> }

// NOTES.md's rules, worked out afresh from the whole history each time.
data Model {
  history: List<Delivered> = [],
  aside: List<(Seat, Matter)> = [],
  is_pond_decided: Bool = false,
  adopted: Int = 5,
}

fn Model.can_read(self, seat: Seat, message: Delivered) -> Bool {
  message.from == seat
    or (message.to.has(seat) and message.about.all(matter => not @aside.has((seat, matter))))
}

fn holders(history: [Delivered], matter: Matter, source: Seat) -> Set<Seat> {
  var found = Set.of([source])
  for message in history.filter(message => message.about.has(matter)) {
    if found.has(message.from) or message.authors.has(source) {
      found.add(message.from)
      found.extend(message.to)
    }
  }

  found
}

fn Model.reaches_limit(self, message: Delivered, matter: Matter) -> Bool {
  if matter is :pond and @is_pond_decided { return false }
  voters = Seat.all.count(seat => not @aside.has((seat, matter)))
  history = @history + [message]
  Seat.all.any(seat => {
    told = holders(history, matter, seat)
    heard = Seat.all.count(source => holders(history, matter, source).has(seat))
    is_party = message.from == seat or message.to.has(seat)
    size = max(if told.has(message.from) { told.size } else { 0 }, if is_party { heard } else { 0 })
    size * 2 > voters or size >= @adopted
  })
}

fn Model.refusal(self, message: Delivered) -> Text? {
  if @aside.any(((seat, matter)) => message.to.has(seat) and message.about.has(matter)) {
    return "stepped_aside"
  }

  if message.about.any(matter => @reaches_limit(message, matter)) { "chain_limit" } else { none }
}

fn Council.item(self, matter: Matter) -> Text {
  if matter is :hall { @hall } else { @pond }
}

fn Model.send(edit self, council: Council, letter: Letter) {
  to = [letter.to, letter.also_to else letter.to].filter(seat => seat != letter.from)
  if to.is_empty() { return }
  var message = Delivered { id: "", from: letter.from, to, about: [letter.about], authors: [] }
  sender = council.members[Int(letter.from)]
  (recipients, tags) = (to.map(seat => council.members[Int(seat)]), [council.item(letter.about)])
  latest = @history.last_where(earlier => @can_read(letter.from, earlier))
  reply = if letter.forwards_latest and latest is some(original) and original.authors.size < 20 {
    message.about.extend(original.about)
    message.authors = original.authors + [original.from]
    sender.forward(original.id, recipients, tags)
  } else {
    sender.write(recipients, tags)
  }

  if @refusal(message) is some(code) {
    expect scenes.is_refused(reply, 409, code)
  } else {
    expect reply.status() == 201
    message.id = reply.text_at("id")
    @history.push(message)
  }
}

test "the server delivers just what the model does" (actions: Actions) {
  set_time_limit(120s)
  with_server(() => {
    council = set_up_council()
    var model = Model {}
    for action in actions {
      match action {
        :write(letters) => for letter in letters { model.send(council, letter) }
        :step_aside(seat, matter) => {
          council.members[Int(seat)].step_aside(council.item(matter))
          model.aside.push((seat, matter))
        }
        :decide_pond => {
          expect council.clerk.put("/items/{council.pond}/decided", "").status() == 200
          model.is_pond_decided = true
        }
        :adopt(limit) => {
          expect council.adopt_limit(limit).status() == 204
          model.adopted = limit
        }
        :crash => {
          kill()
          start([])
        }
      }
    }

    for seat in Seat.all {
      mailbox = council.members[Int(seat)].client.get("/messages")
      expect model.history.all(
        message => mailbox.contains(message.id) == model.can_read(seat, message)
      )
      expect mailbox.int_at("results.size")
        == model.history.count(message => model.can_read(seat, message))
    }
  })
}

// Ann writes to Bo and to Cy at once, which would make a majority, while the server is crashed, its
// power is cut or its disk fails at each point in turn.
test "whatever fails, an accepted message is kept, and a retry neither repeats it nor passes the limit" {
  set_time_limit(120s)
  with_server(() => {
    Council { members, hall, .. } = set_up_council()
    (ann, others) = (members[0], members[1..3])
    replies = simulate(() => tasks.map_index(2, i => write_once(ann, others[i], hall)))
    for i, reply in replies {
      if reply.end is :status(201) { expect others[i].message_count() == 1 }
    }

    retries = tasks.map_index(2, i => write_once(ann, others[i], hall).status())
    expect retries.sorted() == [201, 409]
    expect ann.message_count() == 1 and others.sum(member => member.message_count()) == 1
  })
}

fn write_once(sender: Member, recipient: Member, item: Text) -> Reply {
  sender.client.with_header("idempotency-key", recipient.id)
    .post("/messages", message_body([recipient], [item]))
}

// To the next two tests, a pair who write to each other are a customer, and the clerk is staff.
fn set_up_pair(name: Str) -> Customer {
  clerk = log_in("clerk")
  (writer, reader, leaver) =
    (seat(clerk, "{name}a"), seat(clerk, "{name}b"), seat(clerk, "{name}c"))
  _ = scenes.invite(clerk, "{name}d")  // With a fourth seat, a pair isn't a majority.
  (item, other) = (add_item(clerk, "Hall"), add_item(clerk, "Pond"))
  _ = clerk.put("/items/{item}/decided", "")
  id = writer.write([reader, leaver], [item], "The view of {name}").text_at("id")
  _ = reader.forward(id, [writer, leaver])
  _ = writer.write([leaver], [other], "Another view of {name}")
  _ = writer.client.post("/posts", json.object().put("items", [item]).put("text", "Hello").finish())
  reader.step_aside(other)
  _ = clerk.put("/councilors/{leaver.id}/left", "")
  Customer {
    people: [writer.client, reader.client],
    staff: [clerk],
    staff_only: [
      "POST /items",
      "/items/:id/decided",
      "/items/:id/chains",
      "/items/:id/envelopes",
      "/council/limit",
      "/councilors/*",
    ],
  }
}

test "each route keeps private messages private, and the clerk's work to the clerk" {
  set_time_limit(5m)

  // The roll, the agenda and the posts are public, and a councilor may write to anyone on any item.
  access_test.run(with_server, set_up_pair, [
    :shared("GET /council"),
    :shared("GET /items"),
    :shared("GET /items/:id"),
    :shared("GET /items/:id/posts"),
    :shared_input("PUT /items/:id/stepped-aside/:councilor", "id"),
    :shared_input("POST /join", "code"),  // It works for whoever has it.
    :shared("POST /posts"),
    :shared("POST /messages"),  // messages.tests checks who may forward a message.
  ])
}

test "no sequence of requests breaks a rule" (seed: request_search.Seed) {
  set_time_limit(5m)
  request_search.run(with_server, seed, set_up_pair)
}
