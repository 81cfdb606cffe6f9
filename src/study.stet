// A child's study days, which are the days that none of their breaks covers.
import json { Json }
import sql { Row }
import time { Date }
import ./dates { days_after }

pub type Weekday = mon | tue | wed | thu | fri | sat | sun
pub Weekday is Json
pub Weekday is Row

// The days from `first` to `last`, or with `weekdays`, only those of them.
pub data Break { first: Date, last: Date, weekdays: List<Weekday>? = none }
pub Break is Row

fn Break.covers(self, day: Date) -> Bool {
  @first <= day <= @last
    and (@weekdays is not some(listed) or listed.any(name => Int(name) + 1 == day.weekday()))
}

// The days off are kept as day numbers, in order, so that study days are counted by a binary search
// and not a day at a time.
pub type Calendar { days_off: List<Int> }
  claim is_ascending(@days_off)

pub fn Calendar.new(breaks: [Break] = []) -> Calendar { Calendar { days_off: [] }.adding(breaks) }

pub fn Calendar.adding(self, breaks: [Break]) -> Calendar {
  claim every day: Date {
    result.is_off(day.day_number())
      == (@is_off(day.day_number()) or breaks.any(off => off.covers(day)))
  }

  var days_off = copy @days_off
  for at, off in breaks {
    invariant every date: Date {
      days_off.has(date.day_number())
        == (@is_off(date.day_number()) or breaks[..at].any(done => done.covers(date)))
    }

    for day in off.first.day_number()..off.last.day_number() + 1 {
      invariant every date: Date {
        days_off.has(date.day_number())
          == (@is_off(date.day_number())
            or breaks[..at].any(done => done.covers(date))
            or (date.day_number() < day and off.covers(date)))
      }

      if off.covers(Date.from_day_number(day)) { days_off.push(day) }
    }
  }

  days_off.sort()
  days_off.dedup()
  Calendar { days_off }
}

pub fn Calendar.is_study_day(self, day: Date) -> Bool {
  claim result == not @is_off(day.day_number())

  @position(day.day_number() + 1) > @position(day.day_number())
}

// The study days from `since` that are before `to`. It's negative if `to` is the earlier.
pub fn Calendar.days_between(self, since: Date, to: Date) -> Int {
  claim result == @rank(to.day_number()) - @rank(since.day_number())

  @position(to.day_number()) - @position(since.day_number())
}

// The first study day from `since`, once `passed` of them have gone by.
pub fn Calendar.study_day(self, since: Date, passed: Size) -> Date {
  claim result >= since and @is_study_day(result) and @days_between(since, result) == passed

  wanted = @position(since.day_number()) + passed

  // Counts the days off that come before it.
  var low: Size = 0, high: Size = @days_off.size
  while low < high {
    invariant low <= high <= @days_off.size
    invariant low == 0 or @days_off[low - 1] - (low - 1) <= wanted
    invariant high == @days_off.size or @days_off[high] - high > wanted

    middle = (low + high) / 2
    if @days_off[middle] - middle <= wanted { low = middle + 1 } else { high = middle }
  }

  proof counted(@days_off, wanted + low + 1, low)
  proof in_order(self, wanted + low + 1, since.day_number())
  days_after(since, wanted + low - since.day_number())
}

// The day after the last study day that some work needs, or `start` if it needs none.
pub fn Calendar.finish(self, start: Date, days: Size) -> Date {
  claim result >= start and @days_between(start, result) == days
  claim if days == 0 { result == start } else { not @is_off(result.day_number() - 1) }

  if days == 0 { start } else { days_after(@study_day(start, days - 1), 1) }
}

// A day number that only goes up after a study day.
fn Calendar.position(self, day: Int) -> Int {
  claim result == @rank(day)

  passed = @days_off.partition_point(off => off < day)
  proof counted(@days_off, day, passed)
  day - passed
}

// ## What the claims mean by study days

spec fn is_ascending(days: [Int]) -> Bool {
  every later in 0..days.size {
    every earlier in 0..later { days[earlier] < days[later] }
  }
}

pub spec fn Calendar.is_off(self, day: Int) -> Bool { @days_off.has(day) }

// What `position` finds by searching.
pub spec fn Calendar.rank(self, day: Int) -> Int {
  opaque
  day - @days_off.count(off => off < day)
}

// A search can count the days before `day` by finding where they end.
proof fn counted(days: [Int], day: Int, passed: Int) {
  require is_ascending(days), 0 <= passed <= days.size
  require passed == 0 or days[passed - 1] < day
  require passed == days.size or days[passed] >= day
  claim days.count(off => off < day) == passed
}

pub proof fn in_order(calendar: Calendar, earlier: Int, later: Int) {
  about calendar.rank(earlier), calendar.rank(later)
  claim if earlier <= later { calendar.rank(earlier) <= calendar.rank(later) }

  decreases later - earlier

  if earlier < later { in_order(calendar, earlier, later - 1) }
}

// So `days_between` is what a child would count who looked at each day in turn.
pub proof fn counts_study_days(calendar: Calendar, since: Int, to: Int) {
  require since <= to
  claim calendar.rank(to) - calendar.rank(since)
    == range_list(since, to).count(day => not calendar.is_off(day))
  decreases to - since

  if since < to { counts_study_days(calendar, since, to - 1) }
}
