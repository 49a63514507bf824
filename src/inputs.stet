// Inputs that several routes take.
import server/owned

pub type Name = Text
  where not it.is_blank() and it.char_count() <= 500, "must have 1 to 500 characters"

// Reads a list's `after` and `limit` from the query string.
pub type Paging = owned.Wanted<100>
