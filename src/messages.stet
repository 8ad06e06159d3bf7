// The routes for private messages between councilors.
import error
import json { Json }
import server/http { Created, Reply, Request, Response, SignedIn }
import server/verbs { Verbs }
import ./access
import ./chains { Exchange }
import ./delivery { Refusal }
import ./mail { Body, Contents, Envelope, Tags }
import ./paging { Page, Wanted }
import ./posts { Offer }
import ./roll { max_seats }
import ./state { database, Person, State }

pub fn add_routes(edit router: http.Router<Text>) {
  router.read("GET /messages", list)
  router.read("GET /messages/:id", show)
  router.write("POST /messages", send)
}

data MessageView is Json {
  id: Text,
  from: Person,
  to: List<Person>,
  items: List<Text>,
  sent_at: Moment,
  text: Text,
}

fn view(state: State, id: Str, contents: Contents) -> MessageView {
  Envelope { exchange, items, sent_at } = state.envelope(id)
  MessageView {
    id,
    from: state.person(exchange.sender),
    to: state.people(exchange.recipients),
    items: items.keys(),
    sent_at,
    text: contents.text,
  }
}

// What the caller has sent and received, newest first.
fn list(caller: SignedIn<Text>, request: Request, wanted: Wanted) -> Page<MessageView> {
  database.read(request, state => {
    viewer = access.viewer_for(state, caller)
    rows = state.mailboxes.all().under(viewer.id()).reversed()
    Page(rows.page(wanted.from, wanted.limit, ((_, id), _) => {
      view(state, id, try access.read_message(state, viewer, id))
    }))
  })
}

fn show(caller: SignedIn<Text>, request: Request, id: Str) -> MessageView {
  database.read(request, state => {
    viewer = access.viewer_for(state, caller)
    view(state, id, error.found(access.read_message(state, viewer, id)))
  })
}

type Recipients = List<Text> where 1 <= it.size < max_seats, "must list 1 to 99 councilors"
data NewMessage is Json { to: Recipients, items: Tags, text: Body }

// The reply is stored in case the request is repeated, so it leaves out the text.
data Sent is Json { id: Text }

fn send(caller: SignedIn<Text>, request: Request, new: NewMessage) -> Response {
  database.write(request, caller, (state, tx) => {
    sender = access.writer_for(state, tx)
    if new.to.has(sender.id()) { fail error.bad_request("You can't write to yourself.") }

    exchange = Exchange { sender: sender.id(), recipients: Set.of(new.to) }
    envelope = Envelope { exchange, items: Set.of(new.items), sent_at: tx.now }
    id = tx.new_id()
    delivery.deliver(edit state, id, envelope, Contents { text: new.text }) catch reason {
      return refuse(reason, posts.offer(new.items, new.text))
    }

    Created(Sent { id }).respond()
  })
}

// An error in the usual form, which also says what it's about. It never says who is in a chain.
data Stopped is Json {
  error: Text,
  message: Text,
  item: Text? = none,
  councilor: Text? = none,
  offer: Offer? = none,
}

fn Stopped.respond(self, status: u16) -> Response { http.json(status, json.encode(self)) }

fn refuse(reason: Refusal, offer: Offer) -> Response {
  match reason {
    :unknown_item(item) => Stopped {
      error: "unknown_item",
      message: "That item isn't on the agenda.",
      item,
    }.respond(400)
    :unreachable(councilor) => Stopped {
      error: "unreachable",
      message: "Messages only go to sitting councilors who have joined.",
      councilor,
    }.respond(400)
    :stepped_aside(item, councilor) => Stopped {
      error: "stepped_aside",
      message: "Nothing was sent, because a recipient has stepped aside from this item.",
      item,
      councilor,
    }.respond(409)
    :chain_limit(item) => Stopped {
      error: "chain_limit",
      message: "Nothing was sent, because a private chain would reach the limit. You can post it publicly.",
      item,
      offer,
    }.respond(409)
  }
}
