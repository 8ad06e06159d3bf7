// The routes by which a private message's sender makes it public, which takes it out of the chains,
// and by which a recipient asks them to.
import error
import server/http { Request, Response, SignedIn }
import server/rules
import server/verbs { Verbs }
import ./access { Viewer }
import ./chains { Reach }
import ./mail { Contents, Envelope, Origin, Post, Publication, Quote }
import ./messages
import ./state { database, State }

pub fn add_routes(edit router: http.Router<Text>) {
  router.write("PUT /messages/:id/asked", put_asked)

  // This goes over every private message on the items, and nothing limits how many there are.
  router.with(http.Options { cpu: 60s }, group => {
    group.write("PUT /messages/:id/published", put_published)
  })
}

// Doing either of these twice does no harm, and a stored reply would get round the quota.
fn put_asked(caller: SignedIn<Text>, request: Request, id: Str) -> Response {
  database.write(request, rules.caller(caller).ignore_idempotency_key(), (state, tx) => {
    recipient = access.writer_for(state, tx)
    ask(edit state, recipient, id)
    http.json_of(200, messages.open(state, recipient, id))
  })
}

fn put_published(caller: SignedIn<Text>, request: Request, id: Str) -> Response {
  database.write(request, rules.caller(caller).ignore_idempotency_key(), (state, tx) => {
    sender = access.writer_for(state, tx)
    if post_for(state, sender, id, tx.now) is some(post) {
      publish(edit state, id, tx.new_id(), post)
    }

    http.json_of(200, messages.open(state, sender, id))
  })
}

// An ask isn't charged for. There's at most one for each copy, and the sender has paid for those.
fn ask(edit state: State, recipient: Viewer, id: Str) {
  _ = error.found(access.read_message(state, recipient, id))
  if not state.envelope(id).exchange.recipients.has(recipient.id()) {
    fail error.forbidden("Only a recipient can ask for a message.", code: "not_allowed")
  }

  var askers = state.askers(id)
  if not state.publications.has(id) and askers.add(recipient.id()) { state.asks.put(id, askers) }
}

// Two messages can read alike, so this looks for the very one that was forwarded, if any was.
fn is_original_published(state: State, forward: Envelope, quotes: [Quote]) -> Bool {
  if forward.forwards is some(original_id) { return state.publications.has(original_id) }
  newest = quotes.first() else return true

  // An old forward doesn't name its original, so any that it could have been made from will do.
  state.sources_of(newest).any(source => {
    original = state.envelope(source.id)
    original.exchange.parties().has(forward.exchange.sender)
      and forward.items.has_all(original.items)
      and source.forwarded == quotes[1..]
  })
}

// The post that a message would be published as, or none if it has been already.
fn post_for(state: State, sender: Viewer, id: Str, now: Moment) -> Post? {
  Contents { text, forwarded } = error.found(access.read_message(state, sender, id))
  envelope = state.envelope(id)
  if envelope.exchange.sender != sender.id() {
    fail error.forbidden("Only its sender can publish a message.", code: "not_allowed")
  }

  if state.publications.has(id) { return none }
  if not (state.are_public(forwarded) and is_original_published(state, envelope, forwarded)) {
    fail error.conflict("It quotes a message that's still private.", code: "quotes_private")
  }

  origin = Origin { id, sent_at: envelope.sent_at, forwarded }
  Post { author: sender.id(), items: envelope.items, posted_at: now, text, was_private: origin }
}

fn publish(edit state: State, id: Text, post_id: Text, post: Post) {
  state.posts.insert(post_id, post)
  state.publications.insert(id, Publication { post_id, at: post.posted_at })
  state.charge(post.author, post.stored_size())
  for item_id in post.items {
    var item = state.items.get(item_id) else panic("an item is never removed")
    if item.decided_at is none {
      item.reach = Frozen.of(private_reach(state, item_id))
      state.items.put(item_id, item)
    }
  }
}

// Works out an item's chains afresh. A message can't just be subtracted from them, since later ones
// have passed its views on, and others may have carried the same views.
fn private_reach(state: State, item_id: Text) -> Reach {
  var reach = Reach()
  for id in state.envelopes.all_with_key(it => it.item, item_id).keys() {
    if not state.publications.has(id) { reach = reach.after(state.envelope(id).exchange) }
  }

  reach
}
