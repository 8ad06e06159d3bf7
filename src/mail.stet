// What councilors write. A private message has two parts: an envelope, which chains are worked out
// from, and contents, which only its parties can read. A post is public.
import ./chains { Exchange }

pub type Body = Text
  where it.size <= 8_000 and not it.is_blank(), "must be 1 to 8,000 bytes of text"

pub const max_tags = 10

// The ids of the items that a message is about. It needs one, or no chain would count it.
pub type Tags = List<Text> where 1 <= it.size <= max_tags, "must list 1 to 10 items"

pub data Envelope { exchange: Exchange, items: Set<Text>, sent_at: Moment }

pub data Contents { text: Text }

pub data Post { author: Text, items: Set<Text>, posted_at: Moment, text: Text }
