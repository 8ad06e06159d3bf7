// The rules on private messages: their envelopes, their parties and their copies.
part of safeguards

pub fn check_messages(before: State, after: State, edit tx: Tx) {
  kept_envelopes_are_true = tx.keeps_rule(
    "an envelope names its sender and an item, and never changes",
    envelopes_are_true(before, after, tx),
  )
  proved require kept_envelopes_are_true

  kept_in_time_order = tx.keeps_rule(
    "a message comes after all earlier messages and invitations",
    in_time_order(before, after),
  )
  proved require kept_in_time_order

  kept_parties_have_joined = tx.keeps_rule(
    "only councilors who have joined send and receive",
    parties_have_joined(before, after),
  )
  proved require kept_parties_have_joined

  kept_none_stepped_aside =
    tx.keeps_rule("no party has stepped aside", none_stepped_aside(before, after))
  proved require kept_none_stepped_aside

  kept_copies_are_addressed = tx.keeps_rule(
    "a copy goes only to a party, along with its envelope",
    copies_are_addressed(before, after),
  )
  proved require kept_copies_are_addressed

  kept_every_party_has_a_copy =
    tx.keeps_rule("every party gets a copy", every_party_has_a_copy(before, after))
  proved require kept_every_party_has_a_copy
}

fn envelopes_are_true(before: State, after: State, tx: Tx) -> Bool {
  after.envelopes.all_changes(before.envelopes, (_, earlier, later) => {
    earlier is none
      and later is some(envelope)
      and envelope.exchange.sender == tx.user_id
      and not envelope.items.is_empty()
  })
}

fn in_time_order(before: State, after: State) -> Bool {
  after.envelopes.all_changes(before.envelopes, (id, _, _) => before.comes_last(id))
}

fn parties_have_joined(before: State, after: State) -> Bool {
  all_new_envelopes(before, after, envelope => {
    envelope.exchange.parties().all(party => before.councilors.get(party)?.standing == :joined)
  })
}

fn none_stepped_aside(before: State, after: State) -> Bool {
  all_new_envelopes(before, after, envelope => envelope.items.all(id => {
    before.items.get(id) is some(item)
      and not item.stepped_aside.has(envelope.exchange.sender)
      and not item.stepped_aside.has_any(envelope.exchange.recipients)
  }))
}

// So the rules on envelopes below cover everything that anyone can read.
fn copies_are_addressed(before: State, after: State) -> Bool {
  after.mailboxes.all_changes(before.mailboxes, ((owner, id), _, later) => {
    later is some(stored)
      and stored.owner == owner
      and not before.envelopes.has(id)
      and after.envelopes.get(id) is some(envelope)
      and envelope.exchange.parties().has(owner)
  })
}

// Only its owner can look inside a copy, so its text is left to the claims on `deliver`.
fn every_party_has_a_copy(before: State, after: State) -> Bool {
  after.envelopes.all_changes(before.envelopes, (id, _, later) => {
    envelope = later else return true
    envelope.exchange.parties().all(party => after.mailboxes.has((party, id)))
  })
}

fn all_new_envelopes(before: State, after: State, rule: fn(Envelope) -> Bool) -> Bool {
  after.envelopes.all_changes(before.envelopes, (_, _, later) => rule(later else return true))
}
