// The stored data. safeguards.stet has the rules that every change to it has to pass.
import json { Json }
import server/private_rows { Private }
import server/saved_state { Tx }
import server/store
import ./agenda { AdoptedLimit, Item }
import ./mail { Contents, Envelope, Post, Publication, Quote }
import ./record
import ./roll { Councilor, max_seats, Seconding }
import ./safeguards

// The clerk's rank in server/members. Councilors have rank 0.
pub const clerk_role = 1

pub data PostIndexes {
  item: store.Index<Text>,
  sending: store.Index<(Text, Moment)>,  // who sent a published message, and when
}

pub PostIndexes is store.Indexes<Text, Post> {
  fn add_keys(edit self, _id: Text, post: Post) {
    claim every key: (Text, Moment) {
      @sending.has(key)
        == ((old @sending).has(key)
          or (post.was_private is some(origin) and key == (post.author, origin.sent_at)))
    }

    for item in post.items { @item.add(item) }
    if post.was_private is some(origin) { @sending.add((post.author, origin.sent_at)) }
  }
}

pub data EnvelopeIndexes { item: store.Index<Text> }

pub EnvelopeIndexes is store.Indexes<Text, Envelope> {
  fn add_keys(edit self, _id: Text, envelope: Envelope) {
    claim every key: Text {
      @item.has(key) == ((old @item).has(key) or envelope.items.has(key))
    }

    for item in envelope.items { @item.add(item) }
  }
}

pub type State {
  pub bytes_stored: store.Table<Text, Int> = store.Table(),      // by the councilor who wrote them
  pub councilors: store.Table<Text, Councilor> = store.Table(),  // by member id
  pub items: store.Table<Text, Item> = store.Table(),
  pub adopted_limit: AdoptedLimit? = none,
  pub posts: store.Table<Text, Post, store.InMemory, PostIndexes> = store.Table(),
  pub envelopes: store.Table<Text, Envelope, store.InMemory, EnvelopeIndexes> = store.Table(),
  pub publications: store.Table<Text, Publication> = store.Table(),  // by the message's id
  pub asks: store.Table<Text, Set<Text>> = store.Table(),  // who has asked for each to be published

  // When each seat's latest invitation lapses, by its id. If there's no row, it already has.
  pub invited_until: store.Table<Text, Moment> = store.Table(),

  // Each councilor's latest seconding of each seat, by the seat's id and their own.
  pub second_codes: store.Table<(Text, Text), Seconding> = store.Table(),

  // The hash of the CLERK_PASSWORD that each clerk was made with, by member id. They may have
  // chosen another since.
  pub original_passwords: store.Table<Text, Text> = store.Table(),

  // Each party's own copy of a message, by their id and the message's. Only access.stet can open
  // one.
  pub mailboxes: store.Table<(Text, Text), Private<Contents>> = store.Table(),
}

// Earlier builds' secondings are of no use, since their invitations lapse at the upgrade.
pub State is store.Tables { removed = ["secondings"] }

pub const database = saved_state.Database<State>.new()

pub spec fn State.has_seat(self, id: Text) -> Bool {
  @councilors.row(id) is some(councilor) and councilor.standing is :invited | :joined
}

// The councilors who hold a seat.
pub fn State.sitting(self) -> List<Text> {
  claim every id: Text { result.has(id) == @has_seat(id) }
  claim every i in 0..result.size, j in 0..i { result[j] != result[i] }

  @councilors.all().keys().filter(id => @councilors.get(id)?.standing != :left)
}

// Whether this seat is still invited, on an invitation that can no longer be used.
pub fn State.has_lapsed(self, id: Str, seat: Councilor, now: Moment) -> Bool {
  seat.standing is :invited and now >= (@invited_until.get(id) else return true)
}

pub spec fn State.is_in_time(self, id: Text, now: Moment) -> Bool {
  @invited_until.row(id) is some(end) and now < end
}

// How many will decide the item, counted straight from the roll.
pub spec fn State.voters_on(self, item: Item, now: Moment) -> Int {
  @councilors.entries().count(((id, councilor)) => {
    (councilor.standing is :joined or (councilor.standing is :invited and @is_in_time(id, now)))
      and not item.stepped_aside.has(id)
  })
}

// Whether a group of this size could outvote the item's other voters, or is at the council's limit.
pub spec fn State.is_at_limit(self, item: Item, size: Int, now: Moment) -> Bool {
  size > @voters_on(item, now) - size or (@adopted_limit is some(adopted) and size >= adopted)
}

// The size that no chain on this item may reach. It falls as councilors step aside or invitations
// lapse, since fewer of those who are left can then decide it.
pub fn State.limit_on(self, item: Item, now: Moment) -> Int {
  claim every size: Int { (size >= result) == @is_at_limit(item, size, now) }

  voters = @councilors.all().to_list().count(((id, seat)) => {
    seat.standing != :left and not @has_lapsed(id, seat, now) and not item.stepped_aside.has(id)
  })

  agenda.limit_for(@adopted_limit, voters)
}

pub fn State.has_joined(self, id: Str) -> Bool { @councilors.get(id)?.standing == :joined }

// A councilor's seconding of the invitation that this seat holds now.
pub fn State.seconding_of(self, id: Str, by: Str) -> Seconding? {
  (councilor, seconding) = (try @councilors.get(id), try @second_codes.get((id, by)))
  if councilor.needs_second() and seconding.invitation == councilor.mail_after {
    seconding
  } else {
    none
  }
}

// Whether this id sorts after those of every message and invitation so far, as `tx.new_id()`
// promises. The order of ids is the order in time, both for chains and for closing old mail.
pub fn State.comes_last(self, id: Str) -> Bool {
  claim result == every other: Text {
    (@envelopes.row(other) is none or other < id)
      and (if @councilors.row(other) is some(councilor) { councilor.mail_after < id })
  }

  @envelopes.all().from(id).keys().is_empty()
    and @councilors.all().values().all(councilor => councilor.mail_after < id)
}

pub fn State.charge(edit self, id: Str, bytes: Int) {
  @bytes_stored.put(id, (@bytes_stored.get(id) else 0) + bytes)
}

pub fn State.envelope(self, id: Str) -> Envelope {
  @envelopes.get(id) else panic("every message in a mailbox has an envelope")
}

// Returns none while the message is private.
pub fn State.published_at(self, id: Str) -> Moment? { @publications.get(id)?.at }

pub fn State.askers(self, id: Str) -> Set<Text> { @asks.get(id) else Set() }

// The published messages that read just as this quote does.
pub fn State.sources_of(self, quote: Quote) -> List<mail.Origin> {
  claim (result.size > 0) == @has_published(quote)

  posts = @posts.all_with_key(it => it.sending, (quote.author, quote.sent_at)).values()
  posts.filter_map(post => if post.text == quote.text { post.was_private } else { none })
}

// Whether the quote's author has published a message with these words, sent at that time.
pub spec fn State.has_published(self, quote: Quote) -> Bool {
  any id: Text {
    @posts.row(id) is some(post)
      and post.author == quote.author
      and post.text == quote.text
      and post.was_private?.sent_at == quote.sent_at
  }
}

pub fn State.are_public(self, quotes: [Quote]) -> Bool {
  claim result == every quote in quotes { @has_published(quote) }

  quotes.all(quote => not @sources_of(quote).is_empty())
}

// A councilor, as replies name one.
pub data Person is Json { id: Text, name: Text }

pub fn State.person(self, id: Str) -> Person {
  councilor = @councilors.get(id) else panic("nobody is erased from the roll")
  Person { id, name: councilor.name }
}

pub fn State.people(self, ids: Set<Text>) -> List<Person> {
  ids.map(id => @person(id)).sorted_by(person => person.name[..])
}

pub State is saved_state.Stored {
  keeps_members = true

  fn rules(before: State, after: State, edit tx: Tx) {
    // A new table won't compile until it's listed here. Give it a rule.
    State {
      bytes_stored: _,
      councilors: _,
      items: _,
      adopted_limit: _,
      posts: _,
      envelopes: _,
      publications: _,
      asks: _,
      invited_until: _,
      second_codes: _,
      original_passwords: _,
      mailboxes: _,
    } = after

    clerk_sets_limit =
      tx.keeps_rule("only the clerk sets the limit", safeguards.clerk_sets_limit(before, after, tx))
    proved require clerk_sets_limit

    originals_stand = tx.keeps_rule(
      "a clerk's original password never changes",
      safeguards.originals_stand(before, after),
    )
    proved require originals_stand

    clerk_sets_agenda = tx.keeps_rule(
      "only the clerk sets the agenda",
      safeguards.clerk_sets_agenda(before, after, tx),
    )
    proved require clerk_sets_agenda

    nothing_is_undone = tx.keeps_rule(
      "an item and a stepping aside are never undone",
      safeguards.nothing_is_undone(before, after),
    )
    proved require nothing_is_undone

    reopening_is_recorded = tx.keeps_rule(
      "a decision stands until its item is reopened, and the item says when that last was",
      safeguards.reopening_is_recorded(before, after, tx),
    )
    proved require reopening_is_recorded

    declares_own_interest = tx.keeps_rule(
      "only that councilor or the clerk records a stepping aside",
      safeguards.declares_own_interest(before, after, tx),
    )
    proved require declares_own_interest

    clerk_keeps_roll = tx.keeps_rule(
      "only the clerk changes the roll, and nobody is erased",
      safeguards.clerk_keeps_roll(before, after, tx),
    )
    proved require clerk_keeps_roll

    old_mail_is_closed = tx.keeps_rule(
      "a new invitation closes the mail that came before it",
      safeguards.old_mail_is_closed(before, after),
    )
    proved require old_mail_is_closed

    invited_for_a_week = tx.keeps_rule(
      "only a new invitation gives a seat more time, and that's a week",
      safeguards.invited_for_a_week(before, after, tx),
    )
    proved require invited_for_a_week

    joined_in_time = tx.keeps_rule(
      "a lapsed invitation opens no seat",
      safeguards.joined_in_time(before, after, tx),
    )
    proved require joined_in_time

    seconded_by_councilor = tx.keeps_rule(
      "only a joined councilor seconds, for themself, and only the invitation that a seat holds",
      safeguards.seconded_by_councilor(before, after, tx),
    )
    proved require seconded_by_councilor

    rejoining_is_seconded = tx.keeps_rule(
      "a seat is only joined again once that's seconded, and the roll says by whom",
      safeguards.rejoining_is_seconded(before, after),
    )
    proved require rejoining_is_seconded

    tx.guard_rule(
      "the seats are limited",
      after.sitting().size <= max_seats,
      message: "The council is full.",
    )

    tx.guard_rule(
      "storage is limited",
      safeguards.within_quota(before, after),
      message: "You have used all of your storage.",
    )

    posted_by_author = tx.keeps_rule(
      "only its author makes a post, and it never changes",
      safeguards.posted_by_author(before, after, tx),
    )
    proved require posted_by_author

    published_by_sender = tx.keeps_rule(
      "only its sender publishes a message, for good, as a post on all of its items",
      safeguards.published_by_sender(before, after, tx),
    )
    proved require published_by_sender

    published_once = tx.keeps_rule(
      "a post that was private is its message's only one",
      safeguards.published_once(before, after),
    )
    proved require published_once

    quotes_are_public = tx.keeps_rule(
      "a post only quotes what its authors have published",
      safeguards.quotes_are_public(before, after),
    )
    proved require quotes_are_public

    asked_by_recipient = tx.keeps_rule(
      "only a recipient asks, for themself and for a private message, and no ask is lost",
      safeguards.asked_by_recipient(before, after, tx),
    )
    proved require asked_by_recipient

    copies_are_addressed = tx.keeps_rule(
      "a copy goes only to a party, along with its envelope",
      safeguards.copies_are_addressed(before, after),
    )
    proved require copies_are_addressed

    envelopes_are_true = tx.keeps_rule(
      "an envelope names its sender and an item, and never changes",
      safeguards.envelopes_are_true(before, after, tx),
    )
    proved require envelopes_are_true

    parties_have_joined = tx.keeps_rule(
      "only councilors who have joined send and receive",
      safeguards.parties_have_joined(before, after),
    )
    proved require parties_have_joined

    in_time_order = tx.keeps_rule(
      "a message comes after all earlier messages and invitations",
      safeguards.in_time_order(before, after),
    )
    proved require in_time_order

    none_stepped_aside =
      tx.keeps_rule("no party has stepped aside", safeguards.none_stepped_aside(before, after))
    proved require none_stepped_aside

    below_limit = tx.keeps_rule(
      "no message brings a chain to the limit",
      safeguards.below_limit(before, after, tx),
    )
    proved require below_limit

    is_counted = tx.keeps_rule(
      "a message counts in the chains of its undecided items",
      safeguards.is_counted(before, after),
    )
    proved require is_counted

    every_party_has_a_copy =
      tx.keeps_rule("every party gets a copy", safeguards.every_party_has_a_copy(before, after))
    proved require every_party_has_a_copy

    forgets_by_recount = tx.keeps_rule(
      "a chain only forgets on reopening, or when a message on its undecided item is published",
      safeguards.forgets_by_recount(before, after),
    )
    proved require forgets_by_recount

    changes_by_messages = tx.keeps_rule(
      "a chain only changes on reopening, or by a message on its undecided item",
      safeguards.changes_by_messages(before, after),
    )
    proved require changes_by_messages

    // These two are about all of the messages so far, so they're proved and never run.
    if not tx.skips_proof {
      proved require if record.is_true(before) { record.is_true(after) }
      proved require if record.is_true(before) {
        record.draws_in_no_majority(before, after, tx.now)
      }
    }
  }
}
