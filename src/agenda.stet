// An agenda item, and the rules for discussing it in private.

pub type Title = Text where it.size <= 500 and not it.is_blank(), "must be 1 to 500 bytes of text"

pub data Item { title: Title }
