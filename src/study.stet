// A child's study days, which are the days that none of their breaks covers.
import json { Json }
import sql { Row }
import time { Date }
import ./mail { days_after }

pub type Weekday = mon | tue | wed | thu | fri | sat | sun
pub Weekday is Json
pub Weekday is Row

// The days from `first` to `last`, or with `weekdays`, only those of them.
pub data Break { first: Date, last: Date, weekdays: List<Weekday>? = none }
pub Break is Row

fn Break.covers(self, day: Date) -> Bool {
  @first <= day <= @last
    and (@weekdays is not some(listed) or listed.any(name => Int(name) + 1 == day.weekday()))
}

// The days off are kept as day numbers, in order, so that study days are counted by a binary search
// and not a day at a time.
pub type Calendar { days_off: List<Int> }

pub fn Calendar.new(breaks: [Break] = []) -> Calendar { Calendar { days_off: [] }.adding(breaks) }

pub fn Calendar.adding(self, breaks: [Break]) -> Calendar {
  var days_off = copy @days_off
  for off in breaks {
    for day in off.first.day_number()..=off.last.day_number() {
      if off.covers(Date.from_day_number(day)) { days_off.push(day) }
    }
  }

  days_off.sort()
  days_off.dedup()
  Calendar { days_off }
}

pub fn Calendar.is_study_day(self, day: Date) -> Bool {
  @position(day.day_number() + 1) > @position(day.day_number())
}

// The study days from `since` that are before `to`. It's negative if `to` is the earlier.
pub fn Calendar.days_between(self, since: Date, to: Date) -> Int {
  @position(to.day_number()) - @position(since.day_number())
}

// The first study day from `since`, once `passed` of them have gone by.
pub fn Calendar.study_day(self, since: Date, passed: Size) -> Date {
  wanted = @position(since.day_number()) + passed

  // Counts the days off that come before it.
  var low: Size = 0, high: Size = @days_off.size
  while low < high {
    middle = (low + high) / 2
    if @days_off[middle] - middle <= wanted { low = middle + 1 } else { high = middle }
  }

  days_after(since, wanted + low - since.day_number())
}

// The day after the last study day that some work needs, or `start` if it needs none.
pub fn Calendar.finish(self, start: Date, days: Size) -> Date {
  if days == 0 { start } else { days_after(@study_day(start, days - 1), 1) }
}

// A day number that only goes up after a study day.
fn Calendar.position(self, day: Int) -> Int { day - @days_off.partition_point(off => off < day) }
