// The rules on how much a councilor may store.
part of safeguards

pub fn check_storage(before: State, after: State, edit tx: Tx) {
  tx.guard_rule(
    "storage is limited",
    within_quota(before, after),
    message: "You have used all of your storage.",
  )
}

fn within_quota(before: State, after: State) -> Bool {
  after.bytes_stored.all_new_values(before.bytes_stored, it => it, it => it <= mail.quota)
}
