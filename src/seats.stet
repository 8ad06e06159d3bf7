// Who holds a seat, and who has joined.
import ./state { State }

spec fn has_seat(state: State, id: Text) -> Bool {
  state.councilors.row(id) is some(councilor) and councilor.standing is :invited | :joined
}

// The seats that count toward `roll.max_seats`, by id. A lapsed one does, although it has no vote.
pub fn taken(state: State) -> List<Text> {
  claim every id: Text { result.has(id) == has_seat(state, id) }
  claim every i in 0..result.size, j in 0..i { result[j] != result[i] }

  state.councilors.all().keys().filter(id => state.councilors.get(id)?.standing != :left)
}

pub fn has_joined(state: State, id: Str) -> Bool { state.councilors.get(id)?.standing == :joined }
