// The routes for the council's roll and its limit, which the clerk keeps and anyone may read.
import error
import json { Json }
import server/auth
import server/http { Anyone, Created, Reply, Request, Response, SignedIn, Staff }
import server/members
import server/verbs { Verbs }
import ./access
import ./agenda { AdoptedLimit }
import ./invitations
import ./people { Person }
import ./roll { Councilor, Standing }
import ./state { database, State }

pub fn add_routes(edit router: http.Router<Text>) {
  router.read("GET /council", show)
  router.write("PUT /council/limit", adopt_limit)
  router.write("POST /councilors", add_councilor)
  router.write("POST /councilors/:id/invitation", invite_again)
  router.write("POST /councilors/:id/second", second)
  router.write("PUT /councilors/:id/left", record_leaving)
}

data CouncilorView { id: Text, name: Text, standing: Standing, lapsed: Bool, seconded_by: Person? }
CouncilorView is Json { writes_null = true }

data CouncilView { adopted_limit: Int?, councilors: List<CouncilorView> }
CouncilView is Json { writes_null = true }

fn view(state: State, id: Str, councilor: Councilor, now: Moment) -> CouncilorView {
  seconded_by = councilor.seconded_by.map(seconder => Person(state, seconder))
  CouncilorView {
    id,
    name: councilor.name,
    standing: councilor.standing,
    lapsed: invitations.has_lapsed(state, id, councilor, now),
    seconded_by,
  }
}

fn show(_: Anyone, request: Request) -> CouncilView {
  now = Clock.now()
  database.read(request, state => {
    councilors = state.councilors.all().map(row => view(state, row.key(), row.value(), now))
    CouncilView { adopted_limit: state.adopted_limit, councilors }
  })
}

data NewLimit is Json { limit: AdoptedLimit }

fn adopt_limit(clerk: Staff<Text>, request: Request, new: NewLimit) -> Response {
  database.write(request, clerk, (state, _) => {
    state.adopted_limit = new.limit
    http.empty(204)
  })
}

data NewCouncilor is Json { name: Text }

// The clerk hands over a code and never sets a password, which would open that councilor's
// messages.
fn add_councilor(clerk: Staff<Text>, request: Request, new: NewCouncilor) -> Response {
  (code, permission) = (auth.new_token(), members.as_staff(clerk))
  response = database.write(request, clerk, (state, tx) => {
    member = invitations.issue(edit state, edit tx, new.name, code, permission)
    if state.councilors.has(member.id) {
      fail error.conflict("That name is in use.", code: "taken")
    }

    councilor = Councilor { name: member.name, standing: :invited }
    state.councilors.insert(member.id, councilor)
    Created(view(state, member.id, councilor, tx.now)).respond()
  })

  response.with_token("code", code)
}

// For a lapsed invitation, a forgotten password, or someone who is back on the council. They keep
// their id, so that every chain still knows what they've heard.
fn invite_again(clerk: Staff<Text>, request: Request, id: Str) -> Response {
  claim before members.set_password(_, member_id, _, _, _) {
    invitations.reopen_seat(id: member_id) returned _
  }

  (code, permission) = (auth.new_token(), members.as_staff(clerk))
  response = database.write(request, clerk, (state, tx) => {
    // The prover can't know that a new id sorts last, so that's tested here.
    // allow(slow-guard): it's one pass over the roll, and only the clerk's invitations pay for it
    councilor = invitations.reopen_seat(edit state, id, tx.new_id())
    members.enable(edit tx, id, permission, database)
    members.set_password(edit tx, id, members.no_password(), permission, database)
    member = invitations.issue(edit state, edit tx, councilor.name, code, permission)
    if member.id != id { panic("a seat has its account's name") }

    // An idempotency key is stored with a hash of its request, so a retry could test a guess at the
    // text of an old message.
    while tx.remove_idempotency_keys(id) {}
    Created(view(state, id, councilor, tx.now)).respond()
  })

  response.with_token("code", code)
}

// A councilor backs a new invitation, and hands over the second code in person.
fn second(caller: SignedIn<Text>, request: Request, id: Str) -> Response {
  code = auth.new_token()
  response = database.write(request, caller, (state, tx) => {
    seconder = access.writer_for(state, tx)
    invitations.second(edit state, id, seconder, code.hash)
    http.json(201, `{}`)
  })

  response.with_token("second_code", code)
}

fn record_leaving(clerk: Staff<Text>, request: Request, id: Str) -> Response {
  permission = members.as_staff(clerk)
  database.write(request, clerk, (state, tx) => {
    var councilor = error.found(state.councilors.get(id))
    members.disable(edit tx, id, permission, database)
    councilor.standing = :left
    state.councilors.put(id, councilor)
    http.json_of(200, view(state, id, councilor, tx.now))
  })
}
