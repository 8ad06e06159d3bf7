// The stored data. safeguards/ has the rules that every change to it has to pass.
import server/private_rows { Private }
import server/saved_state { Tx }
import server/store
import ./agenda { AdoptedLimit, Item }
import ./mail { Contents, Envelope, Post, Publication }
import ./record
import ./roll { Councilor, Seconding }
import ./safeguards

// The clerk's rank in server/members. Councilors have rank 0.
pub const clerk_role = 1

pub data PostIndexes {
  item: store.Index<Text>,
  sending: store.Index<(Text, Moment)>,  // who sent a published message, and when
}

pub PostIndexes is store.Indexes<Text, Post> {
  fn add_keys(edit self, _id: Text, post: Post) {
    claim every key: (Text, Moment) {
      @sending.has(key)
        == ((old @sending).has(key)
          or (post.was_private is some(origin) and key == (post.author, origin.sent_at)))
    }

    for item in post.items { @item.add(item) }
    if post.was_private is some(origin) { @sending.add((post.author, origin.sent_at)) }
  }
}

pub data EnvelopeIndexes { item: store.Index<Text> }

pub EnvelopeIndexes is store.Indexes<Text, Envelope> {
  fn add_keys(edit self, _id: Text, envelope: Envelope) {
    claim every key: Text {
      @item.has(key) == ((old @item).has(key) or envelope.items.has(key))
    }

    for item in envelope.items { @item.add(item) }
  }
}

pub type State {
  pub bytes_stored: store.Table<Text, Int> = store.Table(),      // by the councilor who wrote them
  pub councilors: store.Table<Text, Councilor> = store.Table(),  // by member id
  pub items: store.Table<Text, Item> = store.Table(),
  pub adopted_limit: AdoptedLimit? = none,
  pub posts: store.Table<Text, Post, store.InMemory, PostIndexes> = store.Table(),
  pub envelopes: store.Table<Text, Envelope, store.InMemory, EnvelopeIndexes> = store.Table(),
  pub publications: store.Table<Text, Publication> = store.Table(),  // by the message's id
  pub asks: store.Table<Text, Set<Text>> = store.Table(),  // who has asked for each to be published

  // The end of each seat's latest invitation, by the seat's id. `invitations.held_by` reads it.
  pub invited_until: store.Table<Text, Moment> = store.Table(),

  // Each councilor's latest seconding of each seat, by the seat's id and their own.
  pub second_codes: store.Table<(Text, Text), Seconding> = store.Table(),

  // The hash of the CLERK_PASSWORD that each clerk was made with, by member id. They may have
  // chosen another since.
  pub original_passwords: store.Table<Text, Text> = store.Table(),

  // Each party's own copy of a message, by their id and the message's. Only access.stet can open
  // one.
  pub mailboxes: store.Table<(Text, Text), Private<Contents>> = store.Table(),
}

// Earlier builds' secondings are of no use, since their invitations lapse at the upgrade.
pub State is store.Tables { removed = ["secondings"] }

pub const database = saved_state.Database<State>.new()

// Whether this id sorts after those of every message and invitation so far, as `tx.new_id()`
// promises. The order of ids is the order in time, both for chains and for closing old mail.
pub fn State.comes_last(self, id: Str) -> Bool {
  claim result == every other: Text {
    (@envelopes.row(other) is none or other < id)
      and (if @councilors.row(other) is some(councilor) { councilor.invitation_id < id })
  }

  @envelopes.all().from(id).keys().is_empty()
    and @councilors.all().values().all(councilor => councilor.invitation_id < id)
}

pub fn State.charge(edit self, id: Str, bytes: Int) {
  @bytes_stored.put(id, (@bytes_stored.get(id) else 0) + bytes)
}

pub fn State.envelope(self, id: Str) -> Envelope {
  @envelopes.get(id) else panic("every message in a mailbox has an envelope")
}

// Returns none while the message is private.
pub fn State.published_at(self, id: Str) -> Moment? { @publications.get(id)?.at }

pub fn State.askers(self, id: Str) -> Set<Text> { @asks.get(id) else Set() }

pub State is saved_state.Stored {
  keeps_members = true

  fn rules(before: State, after: State, edit tx: Tx) {
    // A new table won't compile until it's listed here. Give it a rule.
    State {
      bytes_stored: _,
      councilors: _,
      items: _,
      adopted_limit: _,
      posts: _,
      envelopes: _,
      publications: _,
      asks: _,
      invited_until: _,
      second_codes: _,
      original_passwords: _,
      mailboxes: _,
    } = after

    safeguards.check_clerk(before, after, edit tx)
    safeguards.check_agenda(before, after, edit tx)
    safeguards.check_roll(before, after, edit tx)
    safeguards.check_invitations(before, after, edit tx)
    safeguards.check_messages(before, after, edit tx)
    safeguards.check_chains(before, after, edit tx)
    safeguards.check_posts(before, after, edit tx)
    safeguards.check_storage(before, after, edit tx)

    // These two are about all of the messages so far, so they're proved and never run. Being here,
    // they also pass the safeguards' own `proved require` lines on to every route.
    if not tx.skips_proof {
      proved require if record.chains_match_messages(before) { record.chains_match_messages(after) }
      proved require if record.chains_match_messages(before) {
        record.draws_in_no_majority(before, after, tx.now)
      }
    }
  }
}
