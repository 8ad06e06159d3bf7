// The clerk's view of an item's chains. It's made from envelopes alone, and never opens a mailbox.
import error
import json { Json }
import server/http { Request, Staff }
import server/verbs { Verbs }
import ./mail { Envelope }
import ./paging { Page, Wanted }
import ./state { database, Person, State }

pub fn add_routes(edit router: http.Router<Text>) {
  claim before http.Router.adds(_, route, _) { route.entry is :staff }

  router.read("GET /items/:id/chains", list_chains)
  router.read("GET /items/:id/envelopes", list_envelopes)
}

type Direction = outward | inward
data ChainView is Json { councilor: Person, direction: Direction, size: Int, members: List<Person> }
data ChainsView is Json { chains: List<ChainView> }

// Largest first. A councilor on their own isn't a chain.
fn list_chains(_: Staff<Text>, request: Request, id: Str) -> ChainsView {
  database.read(request, state => {
    reach = error.found(state.items.get(id)).reach
    var chains = List<ChainView>()
    for councilor in state.councilors.all().keys() {
      for direction in Direction.all {
        members = match direction {
          :outward => reach.outward_chain(councilor)
          :inward => reach.inward_chain(councilor)
        }

        if members.size == 1 { continue }
        chains.push(ChainView {
          councilor: state.person(councilor),
          direction,
          size: members.size,
          members: state.people(members),
        })
      }
    }

    ChainsView { chains: chains.sorted_by(chain => -chain.size) }
  })
}

data EnvelopeView is Json {
  id: Text,
  from: Person,
  to: List<Person>,
  forwarded_from: List<Person>,
  sent_at: Moment,
}

fn view(state: State, id: Str, envelope: Envelope) -> EnvelopeView {
  EnvelopeView {
    id,
    from: state.person(envelope.exchange.sender),
    to: state.people(envelope.exchange.recipients),
    forwarded_from: state.people(envelope.exchange.quoted),
    sent_at: envelope.sent_at,
  }
}

// In the order that they were delivered, which shows how each chain came about.
fn list_envelopes(_: Staff<Text>, request: Request, id: Str, wanted: Wanted) -> Page<EnvelopeView> {
  database.read(request, state => {
    if not state.items.has(id) { fail error.not_found() }
    rows = state.envelopes.all_with_key(it => it.item, id)
    Page(
      rows.page(
        wanted.from,
        wanted.limit,
        (message_id, envelope) => view(state, message_id, envelope),
      )
    )
  })
}
