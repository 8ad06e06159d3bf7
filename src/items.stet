// The routes for the agenda, which the clerk keeps and anyone may read.
import error
import json { Json }
import server/http { Anyone, Created, Reply, Request, Response, SignedIn, Staff }
import server/rules
import server/verbs { Verbs }
import ./access
import ./agenda { Item, Title }
import ./history { agrees }
import ./paging { Page, Wanted }
import ./people { Person }
import ./record
import ./recount
import ./state { database, State }
import ./voting

pub fn add_routes(edit router: http.Router<Text>) {
  router.read("GET /items", list)
  router.read("GET /items/:id", show)
  router.write("POST /items", create)
  router.write("PUT /items/:id/decided", decide)
  router.write("PUT /items/:id/stepped-aside/:councilor", step_aside)

  // This goes over every private message on the item, and nothing limits how many there are.
  router.with(http.Options { cpu: 30s }, group => {
    group.write("DELETE /items/:id/decided", take_back_decision)
  })
}

// A decided item has no limit.
data ItemView {
  id: Text,
  title: Text,
  limit: Int?,
  decided_at: Moment?,
  reopened_at: Moment?,
  stepped_aside: List<Person>,
}

ItemView is Json { writes_null = true }

fn view(state: State, id: Str, item: Item, now: Moment) -> ItemView {
  ItemView {
    id,
    title: item.title,
    limit: if item.decided_at is none { voting.limit_on(state, item, now) } else { none },
    decided_at: item.decided_at,
    reopened_at: item.reopened_at,
    stepped_aside: people.in_name_order(state, item.stepped_aside),
  }
}

fn list(_: Anyone, request: Request, wanted: Wanted) -> Page<ItemView> {
  now = Clock.now()
  database.read(request, state => {
    rows = state.items.all().reversed()
    Page(rows.page(wanted.from, wanted.limit, (id, item) => view(state, id, item, now)))
  })
}

fn show(_: Anyone, request: Request, id: Str) -> ItemView {
  now = Clock.now()
  database.read(request, state => view(state, id, error.found(state.items.get(id)), now))
}

data NewItem is Json { title: Title }

fn create(clerk: Staff<Text>, request: Request, new: NewItem) -> Response {
  database.write(request, clerk, (state, tx) => {
    (id, item) = (tx.new_id(), Item { title: new.title })
    state.items.insert(id, item)
    Created(view(state, id, item, tx.now)).respond()
  })
}

fn decide(clerk: Staff<Text>, request: Request, id: Str) -> Response {
  database.write(request, clerk, (state, tx) => {
    var item = error.found(state.items.get(id))
    if item.decided_at is none { item.decided_at = tx.now }
    state.items.put(id, item)
    http.json_of(200, view(state, id, item, tx.now))
  })
}

fn take_back_decision(clerk: Staff<Text>, request: Request, id: Str) -> Response {
  database.write(request, clerk, (state, tx) => {
    item = reopen(edit state, id, tx.now)
    http.json_of(200, view(state, id, item, tx.now))
  })
}

// Returns the item as it now is.
fn reopen(edit state: State, id: Text, now: Moment) -> Item {
  claim succeeds == ((old state).items.row(id) is not none)
  claim if succeeds { identical(state.items.row(id), some(result)) }
  claim if succeeds and (old state).items.row(id) is some(was) and was.decided_at is not none {
    identical(result, Item { ..was, decided_at: none, reopened_at: now, reach: result.reach })
      and agrees(result.reach, record.history_of(state, id))
  } else {
    identical(state, old state)
  }

  // So no message, post or ask is lost, and no other item is touched.
  claim identical(state, State { ..old state, items: state.items })
  claim state.items.differs_only_at(old state.items, id)

  var item = error.found(state.items.get(id))
  if item.decided_at is none { return item }
  item.decided_at = none
  item.reopened_at = now

  // Its chains stood still while it was decided, but messages could be sent and published.
  item.reach = Frozen.of(recount.private_reach(state, id))
  state.items.put(id, item)
  item
}

fn step_aside(caller: SignedIn<Text>, request: Request, id: Str, councilor: Str) -> Response {
  // Doing this twice does no harm, and a stored reply would get round the quota.
  database.write(request, rules.caller(caller).ignore_idempotency_key(), (state, tx) => {
    access.permit_stepping_aside(tx, councilor)
    if not state.councilors.has(councilor) { fail error.not_found() }
    var item = error.found(state.items.get(id))
    item.stepped_aside.add(councilor)
    state.items.put(id, item)
    http.json_of(200, view(state, id, item, tx.now))
  })
}
