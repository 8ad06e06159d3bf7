// The rules on the clerk's account.
part of safeguards

pub fn check_clerk(before: State, after: State, edit tx: Tx) {
  kept_originals_stand =
    tx.keeps_rule("a clerk's original password never changes", originals_stand(before, after))
  proved require kept_originals_stand
}

fn originals_stand(before: State, after: State) -> Bool {
  after.original_passwords.all_old_rows(before.original_passwords, _ => false)
}
