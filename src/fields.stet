// The kinds of value that several routes read.
import error
import time { Date }
import server/owned

pub type Name = Text where not it.is_blank() and it.char_count() <= 100

pub type Note = Text where not it.is_blank() and it.char_count() <= 1000

// What's printed on a piece, such as MATH1-A. It's kept and compared in capitals.
pub type Code = Text
  where 1 <= it.size <= 40 and it.bytes.all(is_code_byte),
    "has to be 1 to 40 letters, digits, dots or hyphens"

fn is_code_byte(byte: u8) -> Bool { byte.is_letter() or byte.is_digit() or byte is '-' | '.' }

// The range catches a mistyped year, and leaves room to count on from any day.
pub type Day = Date where 2000 <= it.year <= 2199

const max_span_days = 731

pub fn check_span(first: Day, last: Day) {
  span = time.days_between(first, last)
  error.check(0 <= span <= max_span_days, "last has to be from first to two years after it")
}

// A number of days, up to a year.
pub type Days = Int where 0 <= it <= 366

// A list's `after` and `limit`, from the query string.
pub type Paging = owned.Wanted<200>
