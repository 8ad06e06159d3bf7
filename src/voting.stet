// Who can vote on an item, and the limit that this puts on its chains.
import ./agenda { AdoptedLimit, Item }
import ./invitations
import ./state { State }

// How many will decide the item, counted straight from the roll.
spec fn voters_on(state: State, item: Item, now: Moment) -> Int {
  state.councilors.entries().count(((id, councilor)) => {
    (councilor.standing is :joined
        or (councilor.standing is :invited and invitations.is_in_time(state, id, now)))
      and not item.stepped_aside.has(id)
  })
}

// Whether a group of this size could outvote the item's other voters, or is at the council's limit.
pub spec fn is_at_limit(state: State, item: Item, size: Int, now: Moment) -> Bool {
  size > voters_on(state, item, now) - size
    or (state.adopted_limit is some(adopted) and size >= adopted)
}

// The size that no chain on this item may reach. It falls as councilors step aside or invitations
// lapse, since fewer of those who are left can then decide it.
pub fn limit_on(state: State, item: Item, now: Moment) -> Int {
  claim every size: Int { (size >= result) == is_at_limit(state, item, size, now) }

  voters = state.councilors.all().to_list().count(((id, seat)) => {
    seat.standing != :left
      and not invitations.has_lapsed(state, id, seat, now)
      and not item.stepped_aside.has(id)
  })

  limit_for(state.adopted_limit, voters)
}

// The size that no chain may reach, on an item that `voters` councilors will decide.
fn limit_for(adopted: AdoptedLimit?, voters: Size) -> Int {
  // A group is at the limit if it's at the council's own, or could outvote everyone else.
  claim every size: Int {
    (size >= result) == (size > voters - size or (adopted is some(limit) and size >= limit))
  }

  majority = voters / 2 + 1
  if adopted is some(limit) { min(limit, majority) } else { majority }
}

expect limit_for(none, 6) == 4 and limit_for(none, 7) == 4 and limit_for(none, 0) == 1
expect limit_for(3, 7) == 3 and limit_for(9, 7) == 4
