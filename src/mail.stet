// What councilors write. A private message has two parts: an envelope, which chains are worked out
// from, and contents, which only its parties can read. A post is public, and publishing a message
// makes one.
import ./chains { Exchange }

pub type Body = Text
  where it.size <= 8_000 and not it.is_blank(), "must be 1 to 8,000 bytes of text"

pub const max_tags = 10

// The ids of the items that a message is about. It needs one, or no chain would count it.
pub type Tags = List<Text> where 1 <= it.size <= max_tags, "must list 1 to 10 items"

pub data Envelope {
  exchange: Exchange,
  items: Set<Text>,
  sent_at: Moment,

  // The id of the message that it forwards. Builds from before publishing didn't record this.
  forwards: Text? = none,
}

// An earlier message, as a forward carries it.
pub data Quote { author: Text, sent_at: Moment, text: Text }

pub const max_quotes = 20

pub data Contents { text: Text, forwarded: List<Quote> = [] }  // newest first

// How much one councilor may make the server store, in bytes.
pub const quota = 200_000_000

// Roughly what it takes to store one copy of a text, with its ids and times.
pub fn stored_size(text: Str) -> Int { text.size + 500 }

pub fn Contents.stored_size(self) -> Int {
  stored_size(@text) + @forwarded.sum(quote => stored_size(quote.text))
}

// An author who was left out would escape a chain, and a name too many would invent one.
pub spec fn names_just_authors(exchange: Exchange, quotes: [Quote]) -> Bool {
  every id: Text {
    exchange.quoted.has(id) == any quote in quotes { quote.author == id }
  }
}

// A message that's ready to send. Its envelope has to own up to whatever it forwards.
pub type Outgoing { pub readonly envelope: Envelope, pub readonly contents: Contents }
  claim every quote in @contents.forwarded { @envelope.exchange.quoted.has(quote.author) }

pub fn Outgoing.new(envelope: Envelope, text: Str) -> Outgoing {
  Outgoing { envelope, contents: Contents { text } }
}

// Adds an earlier message, with all that it forwarded in turn.
pub fn Outgoing.forwarding(self, id: Text, original: Envelope, contents: Contents) -> Outgoing {
  // Giving a forward other tags doesn't take it off the original's items.
  claim every item: Text {
    result.envelope.items.has(item) == (@envelope.items.has(item) or original.items.has(item))
  }

  claim result.envelope.exchange.quoted.has(original.exchange.sender)
  claim names_just_authors(result.envelope.exchange, result.contents.forwarded)

  // It quotes the original word for word, and loses none of that one's own quotes.
  claim result.contents.forwarded
    == [Quote { author: original.exchange.sender, sent_at: original.sent_at, text: contents.text }]
      + contents.forwarded

  var forwarded: List<Quote> = [
    Quote { author: original.exchange.sender, sent_at: original.sent_at, text: contents.text },
  ]

  forwarded.extend(contents.forwarded)
  exchange = Exchange { ..@envelope.exchange, quoted: Set.of(forwarded.map(quote => quote.author)) }
  items = @envelope.items.union(original.items)
  Outgoing {
    envelope: Envelope { ..@envelope, exchange, items, forwards: id },
    contents: Contents { text: @contents.text, forwarded },
  }
}

// The message that a post was made from. Its envelope says who it went to.
pub data Origin { id: Text, sent_at: Moment, forwarded: List<Quote> }

pub data Post {
  author: Text,
  items: Set<Text>,
  posted_at: Moment,
  text: Text,
  was_private: Origin? = none,
}

pub fn Post.stored_size(self) -> Int {
  quotes = @was_private?.forwarded else []
  Contents { text: @text, forwarded: quotes }.stored_size()
}

// The post that a message was published as, and when.
pub data Publication { post_id: Text, at: Moment }
