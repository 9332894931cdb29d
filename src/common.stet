// What the requests of several routes have in common.
import server/owned

pub type Name = Text
  where 1 <= it.char_count() <= 100 and not it.is_blank(),
    "must have 1 to 100 characters, and can't be blank"

// Reads a list's `after` and `limit` from the query string.
pub type Paging = owned.Wanted<50>

// These bounds are far past any ferry's. They keep every total well inside an Int.
pub type Centimeters = Int where 1 <= it <= 10_000_000
pub type Kilograms = Int where 1 <= it <= 1_000_000_000

// A higher priority is rebooked sooner.
pub type Priority = Int where 0 <= it <= 1000
