// The routes for the agenda, which the clerk keeps and anyone may read.
import json { Json }
import server/http { Anyone, Created, Reply, Request, Response, Staff }
import server/verbs { Verbs }
import ./agenda { Item, Title }
import ./paging { Page, Wanted }
import ./state { database }

pub fn add_routes(edit router: http.Router<Text>) {
  router.read("GET /items", list)
  router.write("POST /items", create)
}

data ItemView is Json { id: Text, title: Text }

fn view(id: Str, item: Item) -> ItemView { ItemView { id, title: item.title } }

fn list(_: Anyone, request: Request, wanted: Wanted) -> Page<ItemView> {
  database.read(request, state => {
    Page(state.items.all().reversed().page(wanted.from, wanted.limit, (id, item) => view(id, item)))
  })
}

data NewItem is Json { title: Title }

fn create(clerk: Staff<Text>, request: Request, new: NewItem) -> Response {
  database.write(request, clerk, (state, tx) => {
    (id, item) = (tx.new_id(), Item { title: new.title })
    state.items.insert(id, item)
    Created(view(id, item)).respond()
  })
}
