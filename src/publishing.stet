// The route by which a private message's sender makes it public.
import error
import server/http { Request, Response, SignedIn }
import server/rules
import server/verbs { Verbs }
import ./access { Viewer }
import ./mail { Origin, Post, Publication }
import ./messages
import ./state { database, State }

pub fn add_routes(edit router: http.Router<Text>) {
  router.write("PUT /messages/:id/published", put_published)
}

fn put_published(caller: SignedIn<Text>, request: Request, id: Str) -> Response {
  // Doing this twice does no harm, and a stored reply would get round the quota.
  database.write(request, rules.caller(caller).ignore_idempotency_key(), (state, tx) => {
    sender = access.writer_for(state, tx)
    publish(edit state, sender, id, Publication { post_id: tx.new_id(), at: tx.now })
    http.json_of(200, messages.open(state, sender, id))
  })
}

fn publish(edit state: State, sender: Viewer, id: Str, publication: Publication) {
  contents = error.found(access.read_message(state, sender, id))
  envelope = state.envelope(id)
  if envelope.exchange.sender != sender.id() {
    fail error.forbidden("Only its sender can publish a message.", code: "not_allowed")
  }

  if state.publications.has(id) { return }
  if not contents.forwarded.is_empty() {
    fail error.conflict("It quotes a message that's still private.", code: "quotes_private")
  }

  state.publications.insert(id, publication)
  state.posts.insert(publication.post_id, Post {
    author: sender.id(),
    items: envelope.items,
    posted_at: publication.at,
    text: contents.text,
    was_private: Origin { id, sent_at: envelope.sent_at, forwarded: contents.forwarded },
  })

  state.charge(sender.id(), contents.stored_size())
}
