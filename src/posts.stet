// The routes for public posts, which anyone may read and which no chain counts.
import error
import json { Json }
import server/http { Anyone, Request, Response, SignedIn }
import server/verbs { Verbs }
import ./access
import ./mail { Body, Post, Tags }
import ./paging { Page, Wanted }
import ./state { database, Person, State }

pub fn add_routes(edit router: http.Router<Text>) {
  router.read("GET /items/:id/posts", list)
  router.write("POST /posts", publish)
}

data PostView is Json { id: Text, from: Person, items: List<Text>, posted_at: Moment, text: Text }

fn view(state: State, id: Str, post: Post) -> PostView {
  from = state.person(post.author)
  PostView { id, from, items: post.items.keys(), posted_at: post.posted_at, text: post.text }
}

// Oldest first, as a debate is read.
fn list(_: Anyone, request: Request, id: Str, wanted: Wanted) -> Page<PostView> {
  database.read(request, state => {
    if not state.items.has(id) { fail error.not_found() }
    rows = state.posts.all_with_key(it => it.item, id)
    Page(rows.page(wanted.from, wanted.limit, (post_id, post) => view(state, post_id, post)))
  })
}

data NewPost is Json { items: Tags, text: Body }

// The request that would publish a stopped message. Nothing is kept or shown until it's sent.
pub data Offer { method: Text, path: Text, body: NewPost }
pub Offer is Json

pub fn offer(items: Tags, text: Body) -> Offer {
  Offer { method: "POST", path: "/posts", body: NewPost { items, text } }
}

fn publish(caller: SignedIn<Text>, request: Request, new: NewPost) -> Response {
  database.write(request, caller, (state, tx) => {
    author = access.writer_for(state, tx)
    if not new.items.all(item => state.items.has(item)) {
      fail error.bad_request("That item isn't on the agenda.", code: "unknown_item")
    }

    post = Post { author: author.id(), items: Set.of(new.items), posted_at: tx.now, text: new.text }
    id = tx.new_id()
    state.posts.insert(id, post)

    // The reply has the text too, and may be stored in case the request is repeated.
    reply = json.encode(view(state, id, post))
    state.charge(post.author, mail.stored_size(post.text) + reply.size)
    http.json(201, reply)
  })
}
