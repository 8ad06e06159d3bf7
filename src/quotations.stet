// Finds out whether the words that a forward quotes have been published.
import ./mail { Origin, Quote }
import ./state { State }

// The published messages that read just as this quote does.
pub fn sources_of(state: State, quote: Quote) -> List<Origin> {
  claim (result.size > 0) == has_published(state, quote)

  posts = state.posts.all_with_key(it => it.sending, (quote.author, quote.sent_at)).values()
  posts.filter_map(post => if post.text == quote.text { post.was_private } else { none })
}

// Whether the quote's author has published a message with these words, sent at that time.
pub spec fn has_published(state: State, quote: Quote) -> Bool {
  any id: Text {
    state.posts.row(id) is some(post)
      and post.author == quote.author
      and post.text == quote.text
      and post.was_private?.sent_at == quote.sent_at
  }
}

pub fn are_public(state: State, quotes: [Quote]) -> Bool {
  claim result == every quote in quotes { has_published(state, quote) }

  quotes.all(quote => not sources_of(state, quote).is_empty())
}
