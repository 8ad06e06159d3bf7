// The clerk's view of an item's chains. It's made from envelopes alone, and never opens a mailbox.
import error
import json { Json }
import server/http { Request, Staff }
import server/verbs { Verbs }
import ./mail { Envelope }
import ./paging { Page, Wanted }
import ./people { Person }
import ./state { database, State }
import ./voting

pub fn add_routes(edit router: http.Router<Text>) {
  claim before http.Router.adds(_, route, _) { route.entry is :staff }

  router.read("GET /items/:id/chains", list_chains)
  router.read("GET /items/:id/envelopes", list_envelopes)
}

type Direction = outward | inward

data ChainView is Json {
  councilor: Person,
  direction: Direction,
  size: Int,
  at_limit: Bool,
  members: List<Person>,
}

data ChainsView is Json { chains: List<ChainView> }

fn list_chains(_: Staff<Text>, request: Request, id: Str) -> ChainsView {
  now = Clock.now()
  database.read(request, state => chains_on(state, id, now))
}

// Largest first. A councilor on their own isn't a chain.
pub fn chains_on(state: State, id: Str, now: Moment) -> ChainsView {
  claim if succeeds and state.items.row(id) is some(row) {
    every chain in result.chains {
      chain.at_limit == (row.decided_at is none and voting.is_at_limit(state, row, chain.size, now))
    }
  }

  item = error.found(state.items.get(id))
  limit = voting.limit_on(state, item, now)
  var chains = List<ChainView>()
  for councilor in state.councilors.all().keys() {
    for direction in Direction.all {
      members = match direction {
        :outward => item.reach.outward_chain(councilor)
        :inward => item.reach.inward_chain(councilor)
      }

      if members.size == 1 { continue }
      chains.push(ChainView {
        councilor: Person(state, councilor),
        direction,
        size: members.size,
        at_limit: item.decided_at is none and members.size >= limit,
        members: people.in_name_order(state, members),
      })
    }
  }

  ChainsView { chains: chains.sorted_by(chain => -chain.size) }
}

data EnvelopeView {
  id: Text,
  from: Person,
  to: List<Person>,
  forwarded_from: List<Person>,
  sent_at: Moment,
  published_at: Moment?,
}

EnvelopeView is Json { writes_null = true }

fn view(state: State, id: Str, envelope: Envelope) -> EnvelopeView {
  EnvelopeView {
    id,
    from: Person(state, envelope.exchange.sender),
    to: people.in_name_order(state, envelope.exchange.recipients),
    forwarded_from: people.in_name_order(state, envelope.exchange.quoted),
    sent_at: envelope.sent_at,
    published_at: state.published_at(id),
  }
}

fn list_envelopes(_: Staff<Text>, request: Request, id: Str, wanted: Wanted) -> Page<EnvelopeView> {
  database.read(request, state => envelopes_on(state, id, wanted))
}

// In the order that they were delivered, which shows how each chain came about.
pub fn envelopes_on(state: State, id: Str, wanted: Wanted) -> Page<EnvelopeView> {
  if not state.items.has(id) { fail error.not_found() }
  rows = state.envelopes.all_with_key(it => it.item, id)
  Page(
    rows.page(
      wanted.from,
      wanted.limit,
      (message_id, envelope) => view(state, message_id, envelope),
    )
  )
}
