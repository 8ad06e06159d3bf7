// An agenda item, and the rules for discussing it in private.
import ./chains { Reach }

pub type Title = Text where it.size <= 500 and not it.is_blank(), "must be 1 to 500 bytes of text"

pub data Item {
  title: Title,
  decided_at: Moment? = none,
  stepped_aside: Set<Text> = Set(),  // councilors' ids

  // Of its private messages, now or at its decision. It's large, and looking up an item copies the
  // item, so the copies share it.
  reach: Frozen<Reach> = Frozen.of(Reach()),

  reopened_at: Moment? = none,  // when a decision was last taken back
}

pub fn Item.first_stepped_aside(self, councilors: Set<Text>) -> Text? {
  claim (result is none) == every id in councilors { not @stepped_aside.has(id) }
  claim if result is some(id) { councilors.has(id) and @stepped_aside.has(id) }

  for id in councilors {
    if @stepped_aside.has(id) { return id }
  }

  none
}

// Every message has two parties, so a limit of 2 already stops them all.
pub type AdoptedLimit = Int where it >= 2

// The size that no chain may reach, on an item that `voters` councilors will decide.
pub fn limit_for(adopted: AdoptedLimit?, voters: Size) -> Int {
  // A group is at the limit if it's at the council's own, or could outvote everyone else.
  claim every size: Int {
    (size >= result) == (size > voters - size or (adopted is some(limit) and size >= limit))
  }

  majority = voters / 2 + 1
  if adopted is some(limit) { min(limit, majority) } else { majority }
}

expect limit_for(none, 6) == 4 and limit_for(none, 7) == 4 and limit_for(none, 0) == 1
expect limit_for(3, 7) == 3 and limit_for(9, 7) == 4
