// The routes by which a private message's sender makes it public, which takes it out of the chains,
// and by which a recipient asks them to.
import error
import server/http { Request, Response, SignedIn }
import server/rules
import server/verbs { Verbs }
import ./access { Viewer }
import ./mail { Contents, Envelope, Origin, Post, Publication, Quote }
import ./messages
import ./quotations
import ./record
import ./recount
import ./state { database, State }

pub fn add_routes(edit router: http.Router<Text>) {
  router.write("PUT /messages/:id/asked", put_asked)

  // This goes over every private message on the items, and nothing limits how many there are.
  router.with(http.Options { cpu: 30s }, group => {
    group.write("PUT /messages/:id/published", put_published)
  })
}

// Doing either of these twice does no harm, and a stored reply would get round the quota.
fn put_asked(caller: SignedIn<Text>, request: Request, id: Str) -> Response {
  database.write(request, rules.caller(caller).ignore_idempotency_key(), (state, tx) => {
    recipient = access.writer_for(state, tx)
    ask(edit state, recipient, id)
    http.json_of(200, messages.open(state, recipient, id))
  })
}

fn put_published(caller: SignedIn<Text>, request: Request, id: Str) -> Response {
  database.write(request, rules.caller(caller).ignore_idempotency_key(), (state, tx) => {
    sender = access.writer_for(state, tx)
    if post_for(state, sender, id, tx.now) is some(post) {
      publish(edit state, id, tx.new_id(), post)
    }

    http.json_of(200, messages.open(state, sender, id))
  })
}

// An ask isn't charged for. There's at most one for each copy, and the sender has paid for those.
fn ask(edit state: State, recipient: Viewer, id: Str) {
  claim succeeds
    == (access.read_message(old state, recipient, id) is not none
      and (old state).envelopes.row(id)?.exchange.recipients.has(recipient.id()) == true)
  claim if succeeds and state.publications.row(id) is none { state.askers(id).has(recipient.id()) }

  // So it counts in no chain.
  claim identical(state, State { ..old state, asks: state.asks })

  _ = error.found(access.read_message(state, recipient, id))
  if not state.envelope(id).exchange.recipients.has(recipient.id()) {
    fail error.forbidden("Only a recipient can ask for a message.", code: "not_allowed")
  }

  var askers = state.askers(id)
  if not state.publications.has(id) and askers.add(recipient.id()) { state.asks.put(id, askers) }
}

// Two messages can read alike, so this looks for the very one that was forwarded, if any was.
fn is_original_published(state: State, forward: Envelope, quotes: [Quote]) -> Bool {
  if forward.forwards is some(original_id) { return state.publications.has(original_id) }
  newest = quotes.first() else return true

  // An old forward doesn't name its original, so any that it could have been made from will do.
  quotations.sources_of(state, newest).any(source => {
    original = state.envelope(source.id)
    original.exchange.parties().has(forward.exchange.sender)
      and forward.items.has_all(original.items)
      and source.forwarded == quotes[1..]
  })
}

spec fn is_own(state: State, sender: Viewer, id: Text) -> Bool {
  access.read_message(state, sender, id) is not none
    and state.envelopes.row(id)?.exchange.sender == sender.id()
}

// The post has the whole message, word for word, and no words that aren't its sender's or public.
spec fn shows_just(state: State, sender: Viewer, id: Text, post: Post) -> Bool {
  access.read_message(state, sender, id) is some(contents)
    and state.envelopes.row(id) is some(envelope)
    and post.author == envelope.exchange.sender
    and post.items == envelope.items
    and post.text == contents.text
    and post.was_private == Origin { id, sent_at: envelope.sent_at, forwarded: contents.forwarded }
    and every quote in contents.forwarded { quotations.has_published(state, quote) }
}

// The post that a message would be published as, or none if it has been already.
fn post_for(state: State, sender: Viewer, id: Str, now: Moment) -> Post? {
  claim if succeeds {
    is_own(state, sender, id) and (result is none) == (state.publications.row(id) is not none)
  }

  claim if succeeds and result is some(post) {
    shows_just(state, sender, id, post) and post.posted_at == now
  }

  // Only what it quotes can keep a sender from publishing a message that they can open.
  claim if fails and is_own(state, sender, id) {
    state.publications.row(id) is none
      and state.envelopes.row(id) is some(envelope)
      and (envelope.forwards is not none
        or access.read_message(state, sender, id)?.forwarded.size != 0)
  }

  // A forward that names its original waits for that very message.
  claim if succeeds
      and result is not none
      and state.envelopes.row(id)?.forwards is some(original_id) {
    state.publications.row(original_id) is not none
  }

  Contents { text, forwarded } = error.found(access.read_message(state, sender, id))
  envelope = state.envelope(id)
  if envelope.exchange.sender != sender.id() {
    fail error.forbidden("Only its sender can publish a message.", code: "not_allowed")
  }

  if state.publications.has(id) { return none }
  if not (quotations.are_public(state, forwarded)
      and is_original_published(state, envelope, forwarded)) {
    fail error.conflict("It quotes a message that's still private.", code: "quotes_private")
  }

  origin = Origin { id, sent_at: envelope.sent_at, forwarded }
  Post { author: sender.id(), items: envelope.items, posted_at: now, text, was_private: origin }
}

fn publish(edit state: State, id: Text, post_id: Text, post: Post) {
  proved require state.envelopes.row(id)?.items == post.items

  claim identical(state.posts.row(post_id), some(post))
  claim record.is_recounted(old state, state, post.items)
  claim if record.chains_match_messages(old state) { record.chains_match_messages(state) }
  claim record.draws_in_no_majority(old state, state, post.posted_at)

  state.posts.insert(post_id, post)
  state.publications.insert(id, Publication { post_id, at: post.posted_at })
  state.charge(post.author, post.stored_size())
  for item_id in post.items {
    var item = state.items.get(item_id) else panic("an item is never removed")
    if item.decided_at is none {
      item.reach = Frozen.of(recount.private_reach(state, item_id))
      state.items.put(item_id, item)
    }
  }

  proof record.publishing_keeps_both_rules(old state, state, id, post.items, post.posted_at)
}
