// The route by which a private message's sender makes it public.
import error
import server/http { Request, Response, SignedIn }
import server/rules
import server/verbs { Verbs }
import ./access { Viewer }
import ./mail { Envelope, Origin, Post, Publication, Quote }
import ./messages
import ./state { database, State }

pub fn add_routes(edit router: http.Router<Text>) {
  router.write("PUT /messages/:id/published", put_published)
}

fn put_published(caller: SignedIn<Text>, request: Request, id: Str) -> Response {
  // Doing this twice does no harm, and a stored reply would get round the quota.
  database.write(request, rules.caller(caller).ignore_idempotency_key(), (state, tx) => {
    sender = access.writer_for(state, tx)
    publish(edit state, sender, id, Publication { post_id: tx.new_id(), at: tx.now })
    http.json_of(200, messages.open(state, sender, id))
  })
}

// Two messages can read alike, so this looks for the very one that was forwarded, if any was.
fn is_original_published(state: State, forward: Envelope, quotes: [Quote]) -> Bool {
  if forward.forwards is some(original_id) { return state.publications.has(original_id) }
  newest = quotes.first() else return true

  // An old forward doesn't name its original, so any that it could have been made from will do.
  state.sources_of(newest).any(source => {
    original = state.envelope(source.id)
    original.exchange.parties().has(forward.exchange.sender)
      and forward.items.has_all(original.items)
      and source.forwarded == quotes[1..]
  })
}

fn publish(edit state: State, sender: Viewer, id: Str, publication: Publication) {
  contents = error.found(access.read_message(state, sender, id))
  envelope = state.envelope(id)
  if envelope.exchange.sender != sender.id() {
    fail error.forbidden("Only its sender can publish a message.", code: "not_allowed")
  }

  if state.publications.has(id) { return }
  quotes = contents.forwarded
  if not (state.are_public(quotes) and is_original_published(state, envelope, quotes)) {
    fail error.conflict("It quotes a message that's still private.", code: "quotes_private")
  }

  state.publications.insert(id, publication)
  state.posts.insert(publication.post_id, Post {
    author: sender.id(),
    items: envelope.items,
    posted_at: publication.at,
    text: contents.text,
    was_private: Origin { id, sent_at: envelope.sent_at, forwarded: quotes },
  })

  state.charge(sender.id(), contents.stored_size())
}
