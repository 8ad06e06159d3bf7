// These tests break each rule on purpose. The routes never do, so nothing else would notice if a
// rule were weakened or removed.
import server/private_rows { Private }
import ./agenda { Item }
import ./chains { Exchange, Reach }
import ./delivery
import ./mail { Contents, Post, Publication, Quote }
import ./roll { Councilor, Seconding }

// Returns the name of the rule that `user_id` would break by this edit, if any.
fn broken_rule(before: State, user_id: Str, make_edit: fn(edit State)) -> Text? {
  role = if user_id == "clerk" { clerk_role } else { 0 }
  var after = copy before, tx = saved_state.fake_tx(user_id, Moment.epoch(), role)
  make_edit(edit after)
  saved_state.run_rules(before, after, edit tx)
  tx.broken_rule.map(failure => "{failure.text()}")
}

const week_ahead = Moment.epoch() + 168h

fn put_councilor(edit state: State, name: Str, standing: roll.Standing) {
  state.councilors.put(name, Councilor { name, standing, has_ever_joined: standing == :joined })
  if standing is :invited { state.invited_until.put(name, week_ahead) }
}

fn edit_hall(edit state: State, make_edit: fn(edit Item)) {
  expect state.items.update("hall", make_edit)
}

fn envelope_for(sender: Str, recipient: Text) -> Envelope {
  exchange = Exchange { sender, recipients: Set.of([recipient]) }
  Envelope { exchange, items: Set.of<Text>(["hall"]), sent_at: Moment.epoch() }
}

// Of five who can vote on the hall, Ann has written to Bo. Flo has stepped aside.
fn council_in_debate() -> State {
  var state = State {}
  for name in ["ann", "bo", "cy", "di", "ed", "flo"] { put_councilor(edit state, name, :joined) }
  state.items.put("hall", Item { title: "Hall", stepped_aside: Set.of<Text>(["flo"]) })
  delivery.deliver(edit state, "first", mail.Outgoing(envelope_for("ann", "bo"), "Sell"))
  state
}

// The rules in safeguards/clerk.stet

test "a clerk's original password never changes" {
  rule = "a clerk's original password never changes"
  var start = State {}
  start.original_passwords.put("clerk", "a hash")
  expect broken_rule(start, "", state => state.original_passwords.put("deputy", "another")) is none
  expect broken_rule(start, "clerk", state => state.original_passwords.put("clerk", "another"))
    == rule
  expect broken_rule(start, "clerk", state => state.original_passwords.remove("clerk")) == rule
}

// The rules in safeguards/agenda.stet

test "only the clerk sets the limit" {
  expect broken_rule(State {}, "clerk", state => { state.adopted_limit = 3 }) is none
  expect broken_rule(State {}, "ann", state => { state.adopted_limit = 3 })
    == "only the clerk sets the limit"
}

fn add_item(edit state: State) { state.items.insert("hall", Item { title: "Hall" }) }

test "only the clerk sets the agenda" {
  expect broken_rule(State {}, "clerk", add_item) is none
  expect broken_rule(State {}, "ann", add_item) == "only the clerk sets the agenda"
}

test "an item and a stepping aside are never undone" {
  rule = "an item and a stepping aside are never undone"
  var start = State {}
  start.items.put("hall", Item {
    title: "Hall",
    decided_at: Moment.epoch(),
    stepped_aside: Set.of<Text>(["ann"]),
  })

  expect broken_rule(start, "clerk", state => state.items.remove("hall")) == rule
  expect broken_rule(
    start,
    "ann",
    state => edit_hall(edit state, item => item.stepped_aside.clear()),
  ) == rule

  expect broken_rule(start, "clerk", state => {
    reopen_hall(edit state)
    edit_hall(edit state, item => item.stepped_aside.clear())
  }) == rule
}

// `broken_rule` makes each change at the epoch.
fn reopen_hall(edit state: State, reopened_at: Moment? = Moment.epoch()) {
  edit_hall(edit state, item => {
    item.decided_at = none
    item.reopened_at = reopened_at
  })
}

test "a decision stands until the clerk reopens its item, which says when that last was" {
  rule = "a decision stands until its item is reopened, and the item says when that last was"
  earlier = Moment.epoch() - 1h
  var start = State {}
  start.items.put("hall", Item { title: "Hall", decided_at: earlier, reopened_at: earlier })
  expect broken_rule(start, "clerk", state => reopen_hall(edit state)) is none
  expect broken_rule(start, "ann", state => reopen_hall(edit state))
    == "only the clerk sets the agenda"
  for time in [none, some(earlier)] {
    expect broken_rule(start, "clerk", state => reopen_hall(edit state, time)) == rule
  }

  expect broken_rule(start, "clerk", state => edit_hall(edit state, item => {
    item.decided_at = Moment.epoch()
  })) == rule

  expect broken_rule(start, "clerk", state => {
    state.items.put("pond", Item { title: "Pond", reopened_at: Moment.epoch() })
  }) == rule

  // Once it's undecided, there's nothing to reopen, and the record can't be wiped.
  reopen_hall(edit start, earlier)
  for time in [none, some(Moment.epoch())] {
    expect broken_rule(start, "clerk", state => reopen_hall(edit state, time)) == rule
  }
}

fn step_aside(edit state: State, ids: [Text]) {
  edit_hall(edit state, item => item.stepped_aside.extend(ids))
}

test "only that councilor or the clerk records a stepping aside" {
  (start, rule) = (council_in_debate(), "only that councilor or the clerk records a stepping aside")
  for user_id in ["ann", "clerk"] {
    expect broken_rule(start, user_id, state => step_aside(edit state, ["ann"])) is none
  }

  for user_id in ["bo", "flo", ""] {
    expect broken_rule(start, user_id, state => step_aside(edit state, ["ann"])) == rule
  }

  expect broken_rule(start, "ann", state => step_aside(edit state, ["ann", "bo"])) == rule
}

test "a reopening loses no message or post, and changes no other item's chains" {
  var start = council_in_debate()
  start.items.put("pond", Item { title: "Pond" })
  force_post(edit start, _ => {})
  edit_hall(edit start, item => { item.decided_at = Moment.epoch() })
  for change in 0..4 {
    expect broken_rule(start, "clerk", state => {
      reopen_hall(edit state)
      match change {
        0 => state.envelopes.remove("first")
        1 => state.mailboxes.remove(("bo", "first"))
        2 => state.posts.remove("post")
        else => invent_chain(edit state, "pond")
      }
    })
      == [
        "an envelope names its sender and an item, and never changes",
        "a copy goes only to a party, along with its envelope",
        "only its author makes a post, and it never changes",
        "a chain only changes on reopening, or by a message on its undecided item",
      ][change]
  }
}

// The rules in safeguards/roll.stet

test "only the clerk changes the roll, though a councilor can join" {
  rule = "only the clerk changes the roll, and nobody is erased"
  var start = State {}
  put_councilor(edit start, "ann", :invited)
  expect broken_rule(start, "ann", state => put_councilor(edit state, "ann", :joined)) is none
  expect broken_rule(start, "bo", state => put_councilor(edit state, "ann", :joined)) == rule
  expect broken_rule(start, "bo", state => put_councilor(edit state, "bo", :joined)) == rule
  expect broken_rule(start, "clerk", state => state.councilors.remove("ann")) == rule
}

test "a council has at most 100 seats" {
  var start = State {}
  for i in 0..99 { put_councilor(edit start, "{i}", :joined) }
  expect broken_rule(start, "clerk", state => put_councilor(edit state, "ann", :invited)) is none
  put_councilor(edit start, "ann", :invited)
  if each(false, true) { start.invited_until.put("ann", Moment.epoch()) }  // It has lapsed.
  expect broken_rule(start, "clerk", state => put_councilor(edit state, "bo", :invited))
    == "The council is full."
}

// The rules in safeguards/invitations.stet

fn invite_bo(edit state: State, invitation_id: Text) {
  expect state.councilors.update("bo", bo => {
    bo.standing = :invited
    bo.invitation_id = invitation_id
  })

  state.invited_until.put("bo", week_ahead)
}

test "a new invitation closes the mail that came before it" {
  (start, rule) = (council_in_debate(), "a new invitation closes the mail that came before it")
  expect broken_rule(start, "clerk", state => put_councilor(edit state, "bo", :invited)) == rule

  // Bo's message has the id "first".
  expect broken_rule(start, "clerk", state => invite_bo(edit state, invitation_id: "early")) == rule
  expect broken_rule(start, "clerk", state => invite_bo(edit state, invitation_id: "late")) is none

  var invited = copy start
  invite_bo(edit invited, invitation_id: "late")
  expect broken_rule(invited, "bo", state => put_councilor(edit state, "bo", :joined)) == rule
}

test "only a new invitation gives a seat more time, and that's a week" {
  rule = "only a new invitation gives a seat more time, and that's a week"
  var start = council_in_debate()
  invite_bo(edit start, invitation_id: "late")
  start.invited_until.put("bo", Moment.epoch())
  expect broken_rule(start, "clerk", state => invite_bo(edit state, invitation_id: "later")) is none
  for id in ["bo", "cy", "nobody"] {
    expect broken_rule(start, "clerk", state => state.invited_until.put(id, week_ahead)) == rule
  }

  expect broken_rule(start, "clerk", state => {
    invite_bo(edit state, invitation_id: "later")
    state.invited_until.put("bo", week_ahead + 1ms)
  }) == rule

  expect broken_rule(start, "ann", state => state.invited_until.remove("bo")) == rule
  for id in ["clerk", ""] {
    expect broken_rule(start, id, state => state.invited_until.remove("bo")) is none
  }
}

test "a lapsed invitation opens no seat" {
  rule = "a lapsed invitation opens no seat"
  var start = State {}
  put_councilor(edit start, "ann", :invited)
  start.invited_until.put("ann", Moment.epoch() + 1ms)
  expect broken_rule(start, "ann", state => put_councilor(edit state, "ann", :joined)) is none
  start.invited_until.put("ann", Moment.epoch())
  expect broken_rule(start, "ann", state => put_councilor(edit state, "ann", :joined)) == rule
  start.invited_until.remove("ann")
  expect broken_rule(start, "ann", state => put_councilor(edit state, "ann", :joined)) == rule
}

fn second_bo(edit state: State, by: Text, invitation: Text = "late") {
  state.second_codes.put(("bo", by), Seconding { invitation, code_hash: [0; 32] })
}

test "only a joined councilor seconds, for themself, and only the invitation that a seat holds" {
  rule = "only a joined councilor seconds, for themself, and only the invitation that a seat holds"
  var start = council_in_debate()
  expect broken_rule(start, "ann", state => second_bo(edit state, "ann", invitation: "")) == rule

  invite_bo(edit start, invitation_id: "late")
  put_councilor(edit start, "gus", :left)
  expect broken_rule(start, "ann", state => second_bo(edit state, "ann")) is none
  expect broken_rule(start, "ann", state => second_bo(edit state, "ann", "later")) == rule
  expect broken_rule(start, "clerk", state => second_bo(edit state, "ann")) == rule
  for id in ["clerk", "bo", "gus"] {
    expect broken_rule(start, id, state => second_bo(edit state, id)) == rule
  }

  // Cy can't spoil Ann's code.
  start.second_codes.put(("bo", "ann"), Seconding { invitation: "late", code_hash: [1; 32] })
  expect broken_rule(start, "cy", state => second_bo(edit state, "cy")) is none
  expect broken_rule(start, "cy", state => second_bo(edit state, "ann")) == rule
  expect broken_rule(start, "cy", state => state.second_codes.remove(("bo", "ann"))) == rule
}

fn admit_bo(edit state: State, seconded_by: Text?) {
  expect state.councilors.update("bo", bo => {
    bo.standing = :joined
    bo.seconded_by = seconded_by
  })
}

test "a seat is only joined again once that's seconded, and the roll says by whom" {
  rule = "a seat is only joined again once that's seconded, and the roll says by whom"
  var start = council_in_debate()
  invite_bo(edit start, invitation_id: "late")
  expect broken_rule(start, "bo", state => admit_bo(edit state, none)) == rule

  second_bo(edit start, "ann")
  expect broken_rule(start, "bo", state => admit_bo(edit state, "ann")) is none
  expect broken_rule(start, "bo", state => admit_bo(edit state, "cy")) == rule
  expect broken_rule(start, "bo", state => admit_bo(edit state, none)) == rule

  invite_bo(edit start, invitation_id: "later")
  expect broken_rule(start, "bo", state => admit_bo(edit state, "ann")) == rule

  // The clerk can't make the seat look new, or rewrite who seconded it.
  admit_bo(edit start, "ann")
  expect broken_rule(start, "clerk", state => admit_bo(edit state, "cy")) == rule
  expect broken_rule(start, "clerk", state => {
    invite_bo(edit state, invitation_id: "latest")
    _ = state.councilors.update("bo", bo => { bo.has_ever_joined = false })
  }) == rule
}

// The rules in safeguards/messages.stet

// Saves a message and counts it, without asking whether it may be delivered.
fn force(edit state: State, envelope: Envelope) {
  save_uncounted(edit state, envelope)
  edit_hall(edit state, item => { item.reach = Frozen.of(item.reach.after(envelope.exchange)) })
}

fn save_uncounted(edit state: State, envelope: Envelope) {
  state.envelopes.put("forced", envelope)
  for party in envelope.exchange.parties() {
    state.mailboxes.put((party, "forced"), Private(party, Contents { text: "Sell" }))
  }
}

test "an envelope names its sender and an item, and never changes" {
  (start, rule) =
    (council_in_debate(), "an envelope names its sender and an item, and never changes")
  untagged = Envelope { ..envelope_for("cy", "di"), items: Set() }
  expect broken_rule(start, "ed", state => force(edit state, envelope_for("cy", "di"))) == rule
  expect broken_rule(start, "cy", state => force(edit state, untagged)) == rule
  expect broken_rule(start, "ann", state => state.envelopes.remove("first")) == rule
}

test "a message comes after all earlier messages and invitations" {
  rule = "a message comes after all earlier messages and invitations"
  var written = council_in_debate(), invited = council_in_debate()
  written.envelopes.put("late", envelope_for("bo", "ann"))
  invite_bo(edit invited, invitation_id: "late")
  for start in [written, invited] {
    expect broken_rule(start, "cy", state => force(edit state, envelope_for("cy", "di"))) == rule
  }
}

test "only councilors who have joined send and receive" {
  rule = "only councilors who have joined send and receive"
  var start = council_in_debate()
  put_councilor(edit start, "gus", :invited)
  put_councilor(edit start, "hal", :left)
  for other in ["gus", "hal", "clerk"] {
    expect broken_rule(start, "cy", state => force(edit state, envelope_for("cy", other))) == rule
    expect broken_rule(start, other, state => force(edit state, envelope_for(other, "cy"))) == rule
  }
}

test "a route that skips the checks on a message can't save it" {
  start = council_in_debate()
  expect broken_rule(start, "cy", state => force(edit state, envelope_for("cy", "di"))) is none
  expect broken_rule(start, "bo", state => force(edit state, envelope_for("bo", "cy")))
    == "no message brings a chain to the limit"
  expect broken_rule(start, "cy", state => force(edit state, envelope_for("cy", "flo")))
    == "no party has stepped aside"
  expect broken_rule(start, "flo", state => force(edit state, envelope_for("flo", "cy")))
    == "no party has stepped aside"
}

test "a copy goes only to a party, along with its envelope" {
  (start, rule) = (council_in_debate(), "a copy goes only to a party, along with its envelope")
  contents = Contents { text: "Keep" }
  expect broken_rule(
    start,
    "ann",
    state => state.mailboxes.put(("bo", "first"), Private("bo", contents)),
  ) == rule
  expect broken_rule(start, "ann", state => state.mailboxes.remove(("bo", "first"))) == rule
  for (mailbox, owner) in [("ed", "ed"), ("di", "clerk")] {
    expect broken_rule(start, "cy", state => {
      force(edit state, envelope_for("cy", "di"))
      state.mailboxes.put((mailbox, "forced"), Private(owner, contents))
    }) == rule
  }
}

test "every party gets a copy" {
  for party in ["cy", "di"] {
    expect broken_rule(council_in_debate(), "cy", state => {
      force(edit state, envelope_for("cy", "di"))
      state.mailboxes.remove((party, "forced"))
    }) == "every party gets a copy"
  }
}

// The rules in safeguards/chains.stet

test "the safeguard's limit counts those who are invited, and not those who have lapsed or left" {
  var start = council_in_debate()
  put_councilor(edit start, "gus", :invited)
  expect broken_rule(start, "bo", state => force(edit state, envelope_for("bo", "cy"))) is none
  if each(false, true) {
    start.invited_until.put("gus", Moment.epoch())
  } else {
    put_councilor(edit start, "gus", :left)
  }

  expect broken_rule(start, "bo", state => force(edit state, envelope_for("bo", "cy")))
    == "no message brings a chain to the limit"
}

test "a message can't be left out of a chain" {
  start = council_in_debate()
  expect broken_rule(start, "cy", state => save_uncounted(edit state, envelope_for("cy", "di")))
    == "a message counts in the chains of its undecided items"
  expect broken_rule(start, "clerk", state => edit_hall(edit state, item => {
    item.reach = Frozen.of(Reach())
  })) == "a chain only forgets on reopening, or when a message on its undecided item is published"
}

fn publish_and_forget(edit state: State, item_id: Str) {
  force_post(edit state, _ => {})
  expect state.items.update(item_id, item => { item.reach = Frozen.of(Reach()) })
}

test "a chain only forgets on reopening, or when a message on its undecided item is published" {
  rule = "a chain only forgets on reopening, or when a message on its undecided item is published"
  var start = council_in_debate()
  start.items.put("pond", Item { title: "Pond" })
  invent_chain(edit start, "pond")
  expect broken_rule(start, "ann", state => publish_and_forget(edit state, "hall")) is none
  expect broken_rule(start, "ann", state => publish_and_forget(edit state, "pond")) == rule

  edit_hall(edit start, item => { item.decided_at = Moment.epoch() })
  expect broken_rule(start, "ann", state => publish_and_forget(edit state, "hall")) == rule
}

fn invent_chain(edit state: State, item_id: Str) {
  expect state.items.update(item_id, item => {
    item.reach = Frozen.of(item.reach.after(envelope_for("cy", "di").exchange))
  })
}

test "a chain only changes on reopening, or by a message on its undecided item" {
  rule = "a chain only changes on reopening, or by a message on its undecided item"
  var start = council_in_debate()
  start.items.put("pond", Item { title: "Pond" })
  expect broken_rule(start, "cy", state => invent_chain(edit state, "hall")) == rule
  expect broken_rule(start, "cy", state => {
    force(edit state, envelope_for("cy", "di"))
    invent_chain(edit state, "pond")
  }) == rule

  expect broken_rule(start, "clerk", state => {
    state.items.put("park", Item { title: "Park" })
    invent_chain(edit state, "park")
  }) == rule

  edit_hall(edit start, item => { item.decided_at = Moment.epoch() })
  expect broken_rule(start, "cy", state => force(edit state, envelope_for("cy", "di"))) == rule
}

// The rules in safeguards/posts.stet

test "only its author makes a post, and it never changes" {
  rule = "only its author makes a post, and it never changes"
  post = mail.Post { author: "ann", items: Set(), posted_at: Moment.epoch(), text: "Sell" }
  var start = State {}
  start.posts.put("first", post)
  expect broken_rule(start, "ann", state => state.posts.put("second", post)) is none
  expect broken_rule(start, "bo", state => state.posts.put("second", post)) == rule
  expect broken_rule(start, "ann", state => state.posts.remove("first")) == rule
}

// Saves a post as Ann's message, without asking whether it may be published.
fn force_post(edit state: State, post_id: Text = "post", change: fn(edit Post)) {
  at = Moment.epoch()
  var post = Post {
    author: "ann",
    items: Set.of<Text>(["hall"]),
    posted_at: at,
    text: "Sell",
    was_private: mail.Origin { id: "first", sent_at: at, forwarded: [] },
  }

  change(edit post)
  state.posts.put(post_id, post)
  state.publications.put("first", Publication { post_id, at })
}

test "only its sender publishes a message, for good, as a post on all of its items" {
  rule = "only its sender publishes a message, for good, as a post on all of its items"
  var start = council_in_debate()
  expect broken_rule(start, "ann", state => force_post(edit state, _ => {})) is none
  expect broken_rule(start, "bo", state => force_post(edit state, post => { post.author = "bo" }))
    == rule
  expect broken_rule(start, "ann", state => force_post(edit state, post => post.items.clear()))
    == rule
  expect broken_rule(start, "ann", state => {
    force_post(edit state, post => { post.was_private = none })
  }) == rule

  expect broken_rule(start, "ann", state => {
    force_post(edit state, _ => {})
    state.posts.remove("post")
  }) == rule

  force_post(edit start, _ => {})
  expect broken_rule(start, "ann", state => state.publications.remove("first")) == rule
  expect broken_rule(start, "ann", state => force_post(edit state, "again", _ => {})) == rule
}

test "a post that was private is its message's only one" {
  var start = council_in_debate()
  force_post(edit start, _ => {})
  post = start.posts.get("post") else panic("it was just put")
  expect broken_rule(start, "ann", state => state.posts.put("again", post))
    == "a post that was private is its message's only one"
}

// Bo forwards a message back to Ann, and publishes that.
fn force_quoting(before: State, quote: Quote) -> Text? {
  var start = copy before
  start.envelopes.put("second", envelope_for("bo", "ann"))
  at = Moment.epoch()
  origin = mail.Origin { id: "second", sent_at: at, forwarded: [quote] }
  items = Set.of<Text>(["hall"])
  post = Post { author: "bo", items, posted_at: at, text: "Why?", was_private: origin }
  broken_rule(start, "bo", state => {
    state.posts.put("reply", post)
    state.publications.put("second", Publication { post_id: "reply", at })
  })
}

test "a post only quotes what its authors have published" {
  rule = "a post only quotes what its authors have published"
  var start = council_in_debate()
  quote = Quote { author: "ann", sent_at: Moment.epoch(), text: "Sell" }
  expect force_quoting(start, quote) == rule

  force_post(edit start, _ => {})
  expect force_quoting(start, quote) is none
  expect force_quoting(start, Quote { ..quote, text: "Keep" }) == rule
  expect force_quoting(start, Quote { ..quote, author: "cy" }) == rule
}

fn put_askers(edit state: State, askers: [Text]) { state.asks.put("first", Set.of(askers)) }

test "only a recipient asks, for themself and for a private message, and no ask is lost" {
  rule = "only a recipient asks, for themself and for a private message, and no ask is lost"
  var start = council_in_debate(), published = council_in_debate()
  expect broken_rule(start, "bo", state => put_askers(edit state, ["bo"])) is none
  expect broken_rule(start, "bo", state => put_askers(edit state, ["bo", "cy"])) == rule
  for id in ["ann", "cy", "clerk"] {
    expect broken_rule(start, id, state => put_askers(edit state, [id])) == rule
  }

  force_post(edit published, _ => {})
  expect broken_rule(published, "bo", state => put_askers(edit state, ["bo"])) == rule

  put_askers(edit start, ["bo"])
  expect broken_rule(start, "bo", state => put_askers(edit state, [])) == rule
  expect broken_rule(start, "ann", state => state.asks.remove("first")) == rule
}

// The rules in safeguards/storage.stet

test "a sender's quota pays for every copy" {
  var start = council_in_debate()
  expect start.bytes_stored.get("ann") == 2 * 504 and not start.bytes_stored.has("bo")
  start.charge("cy", mail.quota - 2 * 504)
  for (text, outcome) in [("Sell", none), ("Sell!", some("You have used all of your storage."))] {
    message = mail.Outgoing(envelope_for("cy", "di"), text)
    expect broken_rule(start, "cy", state => {
      delivery.deliver(edit state, "last", message) catch _ { panic("it was refused") }
    }) == outcome
  }
}
