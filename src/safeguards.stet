// The rules that every change has to pass before it's saved, whichever route made it. `State.rules`
// lists them. Routes give their own refusals first, so most only stop a route that has a bug.
import server/saved_state { Tx }
import ./chains { Reach }
import ./mail { Envelope }
import ./roll
import ./state { clerk_role, State }

fn is_clerk(tx: Tx) -> Bool { tx.role >= clerk_role }

pub fn clerk_sets_limit(before: State, after: State, tx: Tx) -> Bool {
  is_clerk(tx) or after.adopted_limit == before.adopted_limit
}

pub fn originals_stand(before: State, after: State) -> Bool {
  after.original_passwords.all_old_rows(before.original_passwords, _ => false)
}

pub fn clerk_sets_agenda(before: State, after: State, tx: Tx) -> Bool {
  is_clerk(tx) or after.items.all_changes(before.items, (_, earlier, later) => {
    earlier?.title == later?.title and earlier?.decided_at == later?.decided_at
  })
}

pub fn nothing_is_undone(before: State, after: State) -> Bool {
  after.items.all_changes(before.items, (_, earlier, later) => {
    was = earlier else return true
    later is some(item) and item.stepped_aside.has_all(was.stepped_aside)
  })
}

fn is_reopened(before: State, after: State, item_id: Text) -> Bool {
  before.items.get(item_id)?.decided_at is not none
    and after.items.get(item_id) is some(item)
    and item.decided_at is none
}

// So not even the clerk can take back or redate a decision unseen.
pub fn reopening_is_recorded(before: State, after: State, tx: Tx) -> Bool {
  after.items.all_changes(before.items, (id, earlier, later) => {
    item = later else return true
    was = earlier else return item.reopened_at is none
    if is_reopened(before, after, id) { return item.reopened_at == tx.now }
    item.reopened_at == was.reopened_at
      and (was.decided_at is none or item.decided_at == was.decided_at)
  })
}

// Stepping aside can't be undone and it lowers the limit, so nobody may do it to a colleague.
pub fn declares_own_interest(before: State, after: State, tx: Tx) -> Bool {
  is_clerk(tx) or after.items.all_changes(before.items, (_, earlier, later) => {
    item = later else return true
    item.stepped_aside.all(id => {
      id == tx.user_id or (earlier is some(was) and was.stepped_aside.has(id))
    })
  })
}

pub fn clerk_keeps_roll(before: State, after: State, tx: Tx) -> Bool {
  after.councilors.all_changes(before.councilors, (id, earlier, later) => {
    is_joining = id == tx.user_id and earlier?.standing == :invited and later?.standing == :joined
    later is not none and (is_clerk(tx) or is_joining)
  })
}

pub fn old_mail_is_closed(before: State, after: State) -> Bool {
  after.councilors.all_changes(before.councilors, (_, earlier, later) => {
    (some(was), some(now)) = (earlier, later) else return true
    if now.standing is :invited {
      before.comes_last(now.mail_after)
    } else {
      now.mail_after >= was.mail_after
    }
  })
}

// A start may end an invitation early. It acts as the clerk whom it adds, or else as nobody.
pub fn invited_for_a_week(before: State, after: State, tx: Tx) -> Bool {
  after.invited_until.all_changes(before.invited_until, (id, _, later) => {
    end = later else return is_clerk(tx) or tx.user_id == ""
    end == tx.now + roll.invitation_lifetime
      and after.councilors.get(id) is some(seat)
      and seat.standing is :invited
      and before.councilors.get(id)?.mail_after != seat.mail_after
  })
}

pub fn joined_in_time(before: State, after: State, tx: Tx) -> Bool {
  after.councilors.all_changes(before.councilors, (id, earlier, later) => {
    was = earlier else return true
    later?.standing != :joined or not before.has_lapsed(id, was, tx.now)
  })
}

// So nobody can replace or remove a colleague's second code.
pub fn seconded_by_councilor(before: State, after: State, tx: Tx) -> Bool {
  after.second_codes.all_changes(before.second_codes, ((id, by), _, later) => {
    later is some(seconding)
      and by == tx.user_id
      and before.councilors.get(by)?.standing == :joined
      and before.councilors.get(id) is some(seat)
      and seat.needs_second()
      and seconding.invitation == seat.mail_after
  })
}

// Nor can the clerk get round that by making a seat look new, or hide who seconded it.
pub fn rejoining_is_seconded(before: State, after: State) -> Bool {
  after.councilors.all_changes(before.councilors, (id, earlier, later) => {
    now = later else return true
    was = earlier else return now.seconded_by is none
    if was.has_ever_joined and not now.has_ever_joined { return false }
    is_rejoining = was.has_ever_joined and was.standing != :joined and now.standing == :joined
    if is_rejoining {
      now.seconded_by is some(by) and before.seconding_of(id, by) is not none
    } else {
      now.seconded_by == was.seconded_by
    }
  })
}

pub fn within_quota(before: State, after: State) -> Bool {
  after.bytes_stored.all_new_values(before.bytes_stored, it => it, it => it <= mail.quota)
}

pub fn posted_by_author(before: State, after: State, tx: Tx) -> Bool {
  after.posts.all_changes(before.posts, (_, earlier, later) => {
    earlier is none and later?.author == tx.user_id
  })
}

// Only its owner can look inside a copy, so the post's text is left to the claims on `publish`.
pub fn published_by_sender(before: State, after: State, tx: Tx) -> Bool {
  after.publications.all_changes(before.publications, (id, earlier, later) => {
    earlier is none
      and later is some(publication)
      and before.envelopes.get(id) is some(envelope)
      and envelope.exchange.sender == tx.user_id
      and after.posts.get(publication.post_id) is some(post)
      and post.author == envelope.exchange.sender
      and post.items == envelope.items
      and post.posted_at == publication.at
      and post.was_private is some(origin)
      and origin.id == id
      and origin.sent_at == envelope.sent_at
  })
}

pub fn published_once(before: State, after: State) -> Bool {
  after.posts.all_changes(before.posts, (id, _, later) => {
    post = later else return true
    origin = post.was_private else return true
    after.publications.get(origin.id)?.post_id == id
  })
}

pub fn quotes_are_public(before: State, after: State) -> Bool {
  after.posts.all_changes(before.posts, (_, _, later) => {
    post = later else return true
    origin = post.was_private else return true
    before.are_public(origin.forwarded)
  })
}

pub fn asked_by_recipient(before: State, after: State, tx: Tx) -> Bool {
  after.asks.all_changes(before.asks, (id, _, later) => {
    earlier = before.askers(id)
    later is some(askers)
      and askers.has_all(earlier)
      and askers.all(asker => asker == tx.user_id or earlier.has(asker))
      and before.envelopes.get(id) is some(envelope)
      and envelope.exchange.recipients.has(tx.user_id)
      and not before.publications.has(id)
  })
}

// So the rules on envelopes below cover everything that anyone can read.
pub fn copies_are_addressed(before: State, after: State) -> Bool {
  after.mailboxes.all_changes(before.mailboxes, ((owner, id), _, later) => {
    later is some(stored)
      and stored.owner == owner
      and not before.envelopes.has(id)
      and after.envelopes.get(id) is some(envelope)
      and envelope.exchange.parties().has(owner)
  })
}

// Only its owner can look inside a copy, so its text is left to the claims on `deliver`.
pub fn every_party_has_a_copy(before: State, after: State) -> Bool {
  after.envelopes.all_changes(before.envelopes, (id, _, later) => {
    envelope = later else return true
    envelope.exchange.parties().all(party => after.mailboxes.has((party, id)))
  })
}

pub fn parties_have_joined(before: State, after: State) -> Bool {
  all_new_envelopes(before, after, envelope => {
    envelope.exchange.parties().all(party => before.councilors.get(party)?.standing == :joined)
  })
}

pub fn envelopes_are_true(before: State, after: State, tx: Tx) -> Bool {
  after.envelopes.all_changes(before.envelopes, (_, earlier, later) => {
    earlier is none
      and later is some(envelope)
      and envelope.exchange.sender == tx.user_id
      and not envelope.items.is_empty()
  })
}

pub fn in_time_order(before: State, after: State) -> Bool {
  after.envelopes.all_changes(before.envelopes, (id, _, _) => before.comes_last(id))
}

pub fn none_stepped_aside(before: State, after: State) -> Bool {
  all_new_envelopes(before, after, envelope => envelope.items.all(id => {
    before.items.get(id) is some(item)
      and not item.stepped_aside.has(envelope.exchange.sender)
      and not item.stepped_aside.has_any(envelope.exchange.recipients)
  }))
}

pub fn below_limit(before: State, after: State, tx: Tx) -> Bool {
  all_new_envelopes(before, after, envelope => envelope.items.all(id => {
    item = before.items.get(id) else return false
    item.decided_at is not none
      or item.reach.admits(envelope.exchange, before.limit_on(item, tx.now))
  }))
}

pub fn is_counted(before: State, after: State) -> Bool {
  all_new_envelopes(before, after, envelope => envelope.items.all(id => {
    item = before.items.get(id) else return false
    item.decided_at is not none
      or after.items.get(id)?.reach.value == item.reach.after(envelope.exchange)
  }))
}

// Whether the change reopens this item, or publishes a message about it while it's undecided. Its
// chains are then worked out afresh, and record.stet says what they have to be.
fn is_recounted(before: State, after: State, item_id: Text) -> Bool {
  if is_reopened(before, after, item_id) { return true }
  before.items.get(item_id) is some(item)
    and item.decided_at is none
    and not after.publications.all_changes(before.publications, (id, _, _) => {
      before.envelopes.get(id)?.items.has(item_id) != true
    })
}

pub fn forgets_by_recount(before: State, after: State) -> Bool {
  after.items.all_changes(before.items, (id, earlier, later) => {
    was = earlier else return true
    later is some(item) and (item.reach.includes(was.reach) or is_recounted(before, after, id))
  })
}

// Otherwise a chain could stop a fair message, and show the clerk a talk that never happened.
pub fn changes_by_messages(before: State, after: State) -> Bool {
  after.items.all_changes(before.items, (id, earlier, later) => {
    item = later else return true
    was = earlier else return item.reach.value == Reach()
    is_discussed = not all_new_envelopes(before, after, envelope => not envelope.items.has(id))
    item.reach == was.reach
      or (was.decided_at is none and is_discussed)
      or is_recounted(before, after, id)
  })
}

fn all_new_envelopes(before: State, after: State, rule: fn(Envelope) -> Bool) -> Bool {
  after.envelopes.all_changes(before.envelopes, (_, _, later) => rule(later else return true))
}
