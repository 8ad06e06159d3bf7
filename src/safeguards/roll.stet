// The rules on who is on the council.
part of safeguards

pub fn check_roll(before: State, after: State, edit tx: Tx) {
  kept_clerk_keeps_roll = tx.keeps_rule(
    "only the clerk changes the roll, and nobody is erased",
    clerk_keeps_roll(before, after, tx),
  )
  proved require kept_clerk_keeps_roll

  tx.guard_rule(
    "the seats are limited",
    seats.taken(after).size <= max_seats,
    message: "The council is full.",
  )
}

fn clerk_keeps_roll(before: State, after: State, tx: Tx) -> Bool {
  after.councilors.all_changes(before.councilors, (id, earlier, later) => {
    is_joining = id == tx.user_id and earlier?.standing == :invited and later?.standing == :joined
    later is not none and (is_clerk(tx) or is_joining)
  })
}
