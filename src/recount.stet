// Works out an item's chains afresh, from the messages about it that are still private.
import ./chains { Reach }
import ./history { agrees }
import ./record
import ./state { State }

// A message can't just be subtracted from the chains, since later ones have passed its views on,
// and others may have carried the same views.
pub fn private_reach(state: State, item_id: Text) -> Reach {
  spec messages = record.history_of(state, item_id)
  claim agrees(result, messages)

  var ids = state.envelopes.all_with_key(it => it.item, item_id).keys()
  ids.retain(id => not state.publications.has(id))
  proof record.ids_give_history(state, item_id, ids)

  var reach = Reach()
  for at, id in ids {
    invariant agrees(reach, messages[..at])

    reach = reach.after(state.envelope(id).exchange)
  }

  reach
}
