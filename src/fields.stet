// The kinds of value that several routes read.
import time { Date }
import server/owned

pub type Name = Text where not it.is_blank() and it.char_count() <= 100

// The range catches a mistyped year, and leaves room to count on from any day.
pub type Day = Date where 2000 <= it.year <= 2199

// A number of days, up to a year.
pub type Days = Int where 0 <= it <= 366

// A list's `after` and `limit`, from the query string.
pub type Paging = owned.Wanted<200>
