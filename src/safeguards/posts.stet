// The rules on posts, publishing and asking to publish.
part of safeguards

pub fn check_posts(before: State, after: State, edit tx: Tx) {
  kept_posted_by_author = tx.keeps_rule(
    "only its author makes a post, and it never changes",
    posted_by_author(before, after, tx),
  )
  proved require kept_posted_by_author

  kept_published_by_sender = tx.keeps_rule(
    "only its sender publishes a message, for good, as a post on all of its items",
    published_by_sender(before, after, tx),
  )
  proved require kept_published_by_sender

  kept_published_once = tx.keeps_rule(
    "a post that was private is its message's only one",
    published_once(before, after),
  )
  proved require kept_published_once

  kept_quotes_are_public = tx.keeps_rule(
    "a post only quotes what its authors have published",
    quotes_are_public(before, after),
  )
  proved require kept_quotes_are_public

  kept_asked_by_recipient = tx.keeps_rule(
    "only a recipient asks, for themself and for a private message, and no ask is lost",
    asked_by_recipient(before, after, tx),
  )
  proved require kept_asked_by_recipient
}

fn posted_by_author(before: State, after: State, tx: Tx) -> Bool {
  after.posts.all_changes(before.posts, (_, earlier, later) => {
    earlier is none and later?.author == tx.user_id
  })
}

// Only its owner can look inside a copy, so the post's text is left to the claims on `post_for`.
fn published_by_sender(before: State, after: State, tx: Tx) -> Bool {
  after.publications.all_changes(before.publications, (id, earlier, later) => {
    earlier is none
      and later is some(publication)
      and before.envelopes.get(id) is some(envelope)
      and envelope.exchange.sender == tx.user_id
      and after.posts.get(publication.post_id) is some(post)
      and post.author == envelope.exchange.sender
      and post.items == envelope.items
      and post.posted_at == publication.at
      and post.was_private is some(origin)
      and origin.id == id
      and origin.sent_at == envelope.sent_at
  })
}

fn published_once(before: State, after: State) -> Bool {
  after.posts.all_changes(before.posts, (id, _, later) => {
    post = later else return true
    origin = post.was_private else return true
    after.publications.get(origin.id)?.post_id == id
  })
}

fn quotes_are_public(before: State, after: State) -> Bool {
  after.posts.all_changes(before.posts, (_, _, later) => {
    post = later else return true
    origin = post.was_private else return true
    quotations.are_public(before, origin.forwarded)
  })
}

fn asked_by_recipient(before: State, after: State, tx: Tx) -> Bool {
  after.asks.all_changes(before.asks, (id, _, later) => {
    earlier = before.askers(id)
    later is some(askers)
      and askers.has_all(earlier)
      and askers.all(asker => asker == tx.user_id or earlier.has(asker))
      and before.envelopes.get(id) is some(envelope)
      and envelope.exchange.recipients.has(tx.user_id)
      and not before.publications.has(id)
  })
}
