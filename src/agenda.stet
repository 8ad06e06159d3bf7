// An agenda item, and the limit that a council may adopt for discussing one in private.
import ./chains { Reach }

pub type Title = Text where it.size <= 500 and not it.is_blank(), "must be 1 to 500 bytes of text"

pub data Item {
  title: Title,
  decided_at: Moment? = none,
  stepped_aside: Set<Text> = Set(),  // councilors' ids

  // Of its private messages, now or at its decision. It's large, and looking up an item copies the
  // item, so the copies share it.
  reach: Frozen<Reach> = Frozen.of(Reach()),

  reopened_at: Moment? = none,  // when a decision was last taken back
}

pub fn Item.first_stepped_aside(self, councilors: Set<Text>) -> Text? {
  claim (result is none) == every id in councilors { not @stepped_aside.has(id) }
  claim if result is some(id) { councilors.has(id) and @stepped_aside.has(id) }

  for id in councilors {
    if @stepped_aside.has(id) { return id }
  }

  none
}

// Every message has two parties, so a limit of 2 already stops them all.
pub type AdoptedLimit = Int where it >= 2
