// Helpers for the tests of rules on plain values.
import time { Date }
import ./mail { Run }
import ./study { Break }

// Day 1 is March 1, 2027, and the count runs on past both ends of that month.
pub fn march(day: Int) -> Date {
  (Date.of(2027, 3, 1) else panic("that's a date")).plus_days(day - 1) else panic("it's near")
}

// Each plane's bag closes two days before it lands, and it's back at the school four days after.
pub fn planes(days: [Int]) -> List<Run> {
  days.map(day => Run {
    closes_on: march(day - 2),
    lands_on: march(day),
    returns_on: march(day + 4),
  })
}

pub fn off(first: Int, last: Int) -> Break { Break { first: march(first), last: march(last) } }

// From March 1, which is a Monday, to December 31.
pub fn weekends() -> Break { Break { ..off(1, 306), weekdays: [:sat, :sun] } }
