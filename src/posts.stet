// The routes for public posts, which anyone may read and which no chain counts.
import error
import json { Json }
import server/http { Anyone, Request, Response, SignedIn }
import server/verbs { Verbs }
import ./access
import ./mail { Body, Origin, Post, Quote, Tags }
import ./paging { Page, Wanted }
import ./people { Person }
import ./state { database, State }

pub fn add_routes(edit router: http.Router<Text>) {
  router.read("GET /items/:id/posts", list)
  router.write("POST /posts", create)
}

pub data QuoteView is Json { from: Person, sent_at: Moment, text: Text }

pub fn view_quotes(state: State, quotes: [Quote]) -> List<QuoteView> {
  quotes.map(quote => {
    QuoteView { from: Person(state, quote.author), sent_at: quote.sent_at, text: quote.text }
  })
}

data OriginView { id: Text, to: List<Person>, sent_at: Moment, forwarded: List<QuoteView> }

fn view_origin(state: State, origin: Origin) -> OriginView {
  OriginView {
    id: origin.id,
    to: people.in_name_order(state, state.envelope(origin.id).exchange.recipients),
    sent_at: origin.sent_at,
    forwarded: view_quotes(state, origin.forwarded),
  }
}

data PostView {
  id: Text,
  from: Person,
  items: List<Text>,
  posted_at: Moment,
  text: Text,
  was_private: OriginView?,
}

PostView is Json { writes_null = true }

fn view(state: State, id: Str, post: Post) -> PostView {
  PostView {
    id,
    from: Person(state, post.author),
    items: post.items.keys(),
    posted_at: post.posted_at,
    text: post.text,
    was_private: post.was_private.map(origin => view_origin(state, origin)),
  }
}

// Oldest first, as a debate is read.
fn list(_: Anyone, request: Request, id: Str, wanted: Wanted) -> Page<PostView> {
  database.read(request, state => {
    if not state.items.has(id) { fail error.not_found() }
    rows = state.posts.all_with_key(it => it.item, id)
    Page(rows.page(wanted.from, wanted.limit, (post_id, post) => view(state, post_id, post)))
  })
}

data NewPost is Json { items: Tags, text: Body }

// The request that would post a stopped message. Nothing is kept or shown until it's sent.
pub data Offer { method: Text, path: Text, body: NewPost }
pub Offer is Json

pub fn offer(items: Tags, text: Body) -> Offer {
  Offer { method: "POST", path: "/posts", body: NewPost { items, text } }
}

fn create(caller: SignedIn<Text>, request: Request, new: NewPost) -> Response {
  database.write(request, caller, (state, tx) => {
    author = access.writer_for(state, tx)
    if not new.items.all(item => state.items.has(item)) {
      fail error.bad_request("That item isn't on the agenda.", code: "unknown_item")
    }

    post = Post { author: author.id(), items: Set.of(new.items), posted_at: tx.now, text: new.text }
    id = tx.new_id()
    state.posts.insert(id, post)

    // The reply has the text too, and may be stored in case the request is repeated.
    reply = json.encode(view(state, id, post))
    state.charge(post.author, post.stored_size() + reply.size)
    http.json(201, reply)
  })
}
