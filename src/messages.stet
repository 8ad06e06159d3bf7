// The routes for private messages between councilors.
import error
import json { Json }
import server/http { Created, Reply, Request, Response, SignedIn }
import server/private_rows
import server/verbs { Verbs }
import ./access { Viewer }
import ./chains { Exchange }
import ./delivery { Refusal }
import ./mail { Body, Contents, Envelope, max_quotes, Outgoing, Quote, Tags }
import ./paging { Page, Wanted }
import ./people { Person }
import ./posts { Offer, QuoteView }
import ./roll { max_seats }
import ./state { database, State }

pub fn add_routes(edit router: http.Router<Text>) {
  router.read("GET /messages", list)
  router.read("GET /messages/:id", show)
  router.write("POST /messages", send)
}

data MessageView {
  id: Text,
  from: Person,
  to: List<Person>,
  items: List<Text>,
  sent_at: Moment,
  text: Text,
  forwarded: List<QuoteView>,
  published_at: Moment?,
  asked_by: List<Person>,
}

pub MessageView is Json { writes_null = true }

fn view(state: State, viewer: Viewer, id: Str, contents: Contents) -> MessageView {
  Envelope { exchange, items, sent_at, forwards: _ } = state.envelope(id)
  MessageView {
    id,
    from: Person(state, exchange.sender),
    to: people.in_name_order(state, exchange.recipients),
    items: items.keys(),
    sent_at,
    text: contents.text,
    forwarded: posts.view_quotes(state, contents.forwarded),
    published_at: state.published_at(id),
    asked_by: people.in_name_order(state, access.askers_shown(state, viewer, id)),
  }
}

type OnlyTrue = Text where it == "true", "must be true"

data Filter { item: Text? = none, asked: OnlyTrue? = none }
Filter is http.Query { null_is_none = false }

fn Filter.keeps(self, state: State, viewer: Viewer, id: Str) -> Bool {
  if @item is some(item_id) and not state.envelope(id).items.has(item_id) { return false }
  @asked is none
    or (state.asks.has(id)
      and not state.publications.has(id)
      and state.envelope(id).exchange.sender == viewer.id())
}

// What the caller has sent and received, newest first.
fn list(
  caller: SignedIn<Text>,
  request: Request,
  filter: Filter,
  wanted: Wanted,
) -> Page<MessageView> {
  database.read(request, state => {
    viewer = access.viewer_for(state, caller)
    if filter.item is some(item_id) and not state.items.has(item_id) { fail error.not_found() }
    rows = state.mailboxes.all().under(viewer.id()).reversed()
    Page(rows.page(wanted.from, wanted.limit, ((_, id), _) => {
      if not filter.keeps(state, viewer, id) { return none }
      view(state, viewer, id, try access.read_message(state, viewer, id))
    }))
  })
}

fn show(caller: SignedIn<Text>, request: Request, id: Str) -> MessageView {
  database.read(request, state => open(state, access.viewer_for(state, caller), id))
}

pub fn open(state: State, viewer: Viewer, id: Str) -> MessageView {
  claim succeeds == (access.read_message(state, viewer, id) is not none)
  claim if succeeds { access.read_message(state, viewer, id)?.text == result.text }

  view(state, viewer, id, error.found(access.read_message(state, viewer, id)))
}

type Recipients = List<Text> where 1 <= it.size < max_seats, "must list 1 to 99 councilors"

// `forwards` is the id of an earlier message. A forward has that one's items, and may list more.
data NewMessage is Json {
  to: Recipients,
  items: List<Text> = [],
  text: Body,
  forwards: Text? = none,
}

fn compose(state: State, sender: Viewer, new: NewMessage, now: Moment) -> Outgoing {
  if new.to.has(sender.id()) { fail error.bad_request("You can't write to yourself.") }
  exchange = Exchange { sender: sender.id(), recipients: Set.of(new.to) }
  message = Outgoing(Envelope { exchange, items: Set.of(new.items), sent_at: now }, new.text)

  original_id = new.forwards else return message
  contents = error.found(access.read_message(state, sender, original_id))
  if contents.forwarded.size >= max_quotes {
    fail error.bad_request("A forward can hold at most 20 earlier messages.", code: "too_long")
  }

  message.forwarding(original_id, state.envelope(original_id), contents)
}

// The reply is stored in case the request is repeated, so it leaves out the text.
data Sent is Json { id: Text }

fn send(caller: SignedIn<Text>, request: Request, new: NewMessage) -> Response {
  database.write(request, caller, (state, tx) => {
    sender = access.writer_for(state, tx)
    submit(edit state, sender, new, tx.new_id(), tx.now)
  })
}

// The message is stored as it was asked for: from its sender, to just those recipients, on its own
// items and those of what it forwards, and with its text in every party's copy.
spec fn is_sent(state: State, sender_id: Text, new: NewMessage, id: Text) -> Bool {
  Envelope { exchange, items, forwards, .. } = state.envelopes.row(id) else return false
  original = if new.forwards is some(original_id) { state.envelopes.row(original_id) } else { none }
  exchange.sender == sender_id
    and (every other: Text { exchange.recipients.has(other) == new.to.has(other) })
    and (every item: Text {
      items.has(item)
        == (new.items.has(item) or (original is some(first) and first.items.has(item)))
    })
    and forwards == new.forwards
    and (if original is some(first) { exchange.quoted.has(first.exchange.sender) })
    and every party: Text {
      if exchange.has_party(party) {
        state.mailboxes.row((party, id))?.read(private_rows.read_as(party))?.text == new.text
      }
    }
}

// What a message should quote: the one that it forwards, word for word, and then that one's quotes.
spec fn quotes_for(state: State, sender: Viewer, new: NewMessage) -> List<Quote>? {
  original_id = new.forwards else return []
  Envelope { exchange, sent_at, .. } = try state.envelopes.row(original_id)
  contents = try access.read_message(state, sender, original_id)
  [Quote { author: exchange.sender, sent_at, text: contents.text }] + contents.forwarded
}

// Every copy has just these quotes, and the envelope names just their authors.
spec fn has_quotes(state: State, id: Text, quotes: List<Quote>) -> Bool {
  Envelope { exchange, .. } = state.envelopes.row(id) else return false
  mail.names_just_authors(exchange, quotes) and every party: Text {
    if exchange.has_party(party) {
      state.mailboxes.row((party, id))?.read(private_rows.read_as(party))?.forwarded == quotes
    }
  }
}

fn submit(edit state: State, sender: Viewer, new: NewMessage, id: Text, now: Moment) -> Response {
  claim if succeeds and result.status == 201 {
    is_sent(state, sender.id(), new, id)
  } else {
    identical(state, old state)
  }

  claim if succeeds and result.status == 201 {
    state.envelopes.row(id) is some(envelope)
      and envelope.sent_at == now
      and delivery.is_deliverable(old state, envelope)
  }

  // That covers stepping aside, but the proof of that safeguard needs it in these words.
  claim if succeeds and result.status == 201 and state.envelopes.row(id) is some(envelope) {
    every item_id in envelope.items {
      (old state).items.row(item_id) is some(item)
        and not item.stepped_aside.has(envelope.exchange.sender)
        and not item.stepped_aside.has_any(envelope.exchange.recipients)
    }
  }

  claim if succeeds and result.status == 201 {
    quotes_for(old state, sender, new) is some(quotes) and has_quotes(state, id, quotes)
  }

  // Only a message that's open to its sender can be forwarded.
  claim if succeeds and new.forwards is some(original_id) {
    (old state).mailboxes.row((sender.id(), original_id)) is not none
      and access.is_open_to(old state, sender.id(), original_id)
  }

  message = compose(state, sender, new, now)
  tags =
    error.check_field("items", Tags.of(message.envelope.items.keys()), "must list 1 to 10 items")
  delivery.deliver(edit state, id, message) catch reason {
    // What the message forwards is someone else's private word, so the offer leaves it out.
    return refuse(reason, sender.id(), posts.offer(tags, new.text))
  }

  Created(Sent { id }).respond()
}

// An error in the usual form, which also says what it's about. It never says who is in a chain.
data Stopped is Json {
  error: Text,
  message: Text,
  item: Text? = none,
  councilor: Text? = none,
  offer: Offer? = none,
}

fn Stopped.respond(self, status: u16) -> Response { http.json(status, json.encode(self)) }

fn refuse(reason: Refusal, sender_id: Str, offer: Offer) -> Response {
  match reason {
    :unknown_item(item) => Stopped {
      error: "unknown_item",
      message: "That item isn't on the agenda.",
      item,
    }.respond(400)
    :unreachable(councilor) => Stopped {
      error: "unreachable",
      message: "Messages only go to sitting councilors who have joined.",
      councilor,
    }.respond(400)
    :stepped_aside(item, councilor) => Stopped {
      error: "stepped_aside",
      message: if councilor == sender_id {
        "Nothing was sent, because you have stepped aside from this item."
      } else {
        "Nothing was sent, because a recipient has stepped aside from this item."
      },
      item,
      councilor,
    }.respond(409)
    :chain_limit(item) => Stopped {
      error: "chain_limit",
      message: "Nothing was sent, because a private chain would reach the limit. You can post it publicly, and publishing earlier messages can make room.",
      item,
      offer,
    }.respond(409)
  }
}
