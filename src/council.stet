// The routes for the council's roll and its limit, which the clerk keeps and anyone may read.
import error
import json { Json }
import server/auth
import server/http { Anyone, Created, Reply, Request, Response, Staff }
import server/members
import server/password_reset
import server/verbs { Verbs }
import ./agenda { AdoptedLimit }
import ./roll { Councilor, Standing }
import ./state { database }

pub fn add_routes(edit router: http.Router<Text>) {
  router.read("GET /council", show)
  router.write("PUT /council/limit", adopt_limit)
  router.write("POST /councilors", add_councilor)
}

data CouncilorView is Json { id: Text, name: Text, standing: Standing }
data CouncilView { adopted_limit: Int?, councilors: List<CouncilorView> }
CouncilView is Json { writes_null = true }

fn view(id: Str, councilor: Councilor) -> CouncilorView {
  CouncilorView { id, name: councilor.name, standing: councilor.standing }
}

fn show(_: Anyone, request: Request) -> CouncilView {
  database.read(request, state => {
    councilors = state.councilors.all().map(row => view(row.key(), row.value()))
    CouncilView { adopted_limit: state.adopted_limit, councilors }
  })
}

data NewLimit is Json { limit: AdoptedLimit }

fn adopt_limit(clerk: Staff<Text>, request: Request, new: NewLimit) -> Response {
  database.write(request, clerk, (state, _) => {
    state.adopted_limit = new.limit
    http.empty(204)
  })
}

data NewCouncilor is Json { name: Text }

// The clerk hands over a code and never sets a password, which would open that councilor's
// messages.
fn add_councilor(clerk: Staff<Text>, request: Request, new: NewCouncilor) -> Response {
  (code, permission) = (auth.new_token(), members.as_staff(clerk))
  response = database.write(request, clerk, (state, tx) => {
    member = password_reset.invite_by_hand(edit tx, new.name, code, permission, database)
    if state.councilors.has(member.id) {
      fail error.conflict("That name is in use.", code: "taken")
    }

    councilor = Councilor { name: member.name, standing: :invited }
    state.councilors.insert(member.id, councilor)
    Created(view(member.id, councilor)).respond()
  })

  response.with_token("code", code)
}
