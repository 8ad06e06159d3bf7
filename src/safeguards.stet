// The rules that every change has to pass before it's saved, whichever route made it. Routes give
// their own refusals first, so a rule with no message only stops a route that has a bug.
import server/saved_state { Tx }
import ./mail { Envelope }
import ./roll { max_seats }
import ./state { clerk_role, State }

pub fn guard_council(before: State, after: State, edit tx: Tx) {
  State { councilors, items, adopted_limit, .. } = after
  is_clerk = tx.role >= clerk_role
  tx.guard_rule("only the clerk sets the limit", is_clerk or adopted_limit == before.adopted_limit)

  clerk_sets_agenda = is_clerk or items.all_changes(before.items, (_, earlier, later) => {
    earlier?.title == later?.title and earlier?.decided_at == later?.decided_at
  })

  tx.guard_rule("only the clerk sets the agenda", clerk_sets_agenda)

  nothing_is_undone = items.all_changes(before.items, (_, earlier, later) => {
    was = earlier else return true
    later is some(item)
      and item.stepped_aside.has_all(was.stepped_aside)
      and (was.decided_at is none or item.decided_at == was.decided_at)
  })

  tx.guard_rule("an item, a decision and a stepping aside are never undone", nothing_is_undone)

  // It can't be undone and it lowers the limit, so nobody may do it to a colleague.
  declared_own_interest = is_clerk or items.all_changes(before.items, (_, earlier, later) => {
    item = later else return true
    item.stepped_aside.all(id => {
      id == tx.user_id or (earlier is some(was) and was.stepped_aside.has(id))
    })
  })

  tx.guard_rule("only that councilor or the clerk records a stepping aside", declared_own_interest)

  clerk_keeps_roll = councilors.all_changes(before.councilors, (id, earlier, later) => {
    is_joining = id == tx.user_id and earlier?.standing == :invited and later?.standing == :joined
    later is not none and (is_clerk or is_joining)
  })

  tx.guard_rule("only the clerk changes the roll, and nobody is erased", clerk_keeps_roll)

  old_mail_is_closed = councilors.all_changes(before.councilors, (_, earlier, later) => {
    (some(was), some(now)) = (earlier, later) else return true
    if now.standing is :invited {
      now.mail_after > was.mail_after
    } else {
      now.mail_after >= was.mail_after
    }
  })

  tx.guard_rule("a new invitation closes the mail that came before it", old_mail_is_closed)
  tx.guard_rule(
    "the seats are limited",
    after.sitting().size <= max_seats,
    message: "The council is full.",
  )
}

pub fn guard_quotas(before: State, after: State, edit tx: Tx) {
  within_quota =
    after.bytes_stored.all_new_values(before.bytes_stored, it => it, it => it <= mail.quota)
  tx.guard_rule("storage is limited", within_quota, message: "You have used all of your storage.")
}

pub fn guard_posts(before: State, after: State, edit tx: Tx) {
  posted_by_author = after.posts.all_changes(before.posts, (_, earlier, later) => {
    earlier is none and later?.author == tx.user_id
  })

  tx.guard_rule("only its author makes a post, and it never changes", posted_by_author)
}

pub fn guard_messages(before: State, after: State, edit tx: Tx) {
  State { items, envelopes, mailboxes, .. } = after

  // So the rules on envelopes below cover everything that anyone can read.
  copies_are_addressed = mailboxes.all_changes(before.mailboxes, ((owner, id), _, later) => {
    later is some(stored)
      and stored.owner == owner
      and not before.envelopes.has(id)
      and envelopes.get(id) is some(envelope)
      and envelope.exchange.parties().has(owner)
  })

  tx.guard_rule("a copy goes only to a party, along with its envelope", copies_are_addressed)

  envelopes_are_true = envelopes.all_changes(before.envelopes, (_, earlier, later) => {
    earlier is none
      and later is some(envelope)
      and envelope.exchange.sender == tx.user_id
      and not envelope.items.is_empty()
  })

  tx.guard_rule("an envelope names its sender and an item, and never changes", envelopes_are_true)

  none_stepped_aside = all_new_envelopes(before, after, envelope => envelope.items.all(id => {
    before.items.get(id) is some(item)
      and not item.stepped_aside.has_any(envelope.exchange.recipients)
  }))

  tx.guard_rule("no recipient has stepped aside", none_stepped_aside)

  below_limit = all_new_envelopes(before, after, envelope => envelope.items.all(id => {
    item = before.items.get(id) else return false
    item.decided_at is not none or item.reach.admits(envelope.exchange, before.limit_on(item))
  }))

  tx.guard_rule("no message brings a chain to the limit", below_limit)

  is_counted = all_new_envelopes(before, after, envelope => envelope.items.all(id => {
    item = before.items.get(id) else return false
    item.decided_at is not none or items.get(id)?.reach == item.reach.after(envelope.exchange)
  }))

  tx.guard_rule("a message counts in the chains of its undecided items", is_counted)

  never_forgets = items.all_changes(before.items, (_, earlier, later) => {
    was = earlier else return true
    later is some(item) and item.reach.includes(was.reach)
  })

  tx.guard_rule("a chain never forgets", never_forgets)
}

fn all_new_envelopes(before: State, after: State, rule: fn(Envelope) -> Bool) -> Bool {
  after.envelopes.all_changes(before.envelopes, (_, _, later) => rule(later else return true))
}
