// How replies name councilors.
import json { Json }
import ./state { State }

pub data Person is Json { id: Text, name: Text }

pub fn Person.new(state: State, id: Str) -> Person {
  councilor = state.councilors.get(id) else panic("nobody is erased from the roll")
  Person { id, name: councilor.name }
}

pub fn in_name_order(state: State, ids: Set<Text>) -> List<Person> {
  ids.map(id => Person(state, id)).sorted_by(person => person.name[..])
}
