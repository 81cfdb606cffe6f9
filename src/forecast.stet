// Forecasts how long a child's work will last, at a day's work each day. Only study days are
// counted, and the first from today is 0.
import ./mailbag { OutgoingBag, bagged_days, days_before, open_days_landed }
import ./situation { Situation, day_of }

// What's left of one bag's work. Work isn't counted past `due_in`, since the child may well have
// done it without anyone saying so.
pub data Supply { lands_in: Int, days: Size, due_in: Int }

// The work that the child can be counted on to have. Much of what's done isn't reported until a
// plane takes it, so a bag is counted only up to the day when a child who had worked each study day
// would be through it.
pub fn supplies_of(child: Situation) -> List<Supply> {
  claim every day: Int {
    days_landed(result, day) == open_days_landed(child, child.packs, day)
  }

  claim every supply in result {
    every day in supply.lands_in..supply.due_in {
      any bag in mailbag.gather(child) { is_current(child, bag, day) }
    }
  }

  bags = mailbag.gather(child)
  var found = List<Supply>(), done_in: Int? = none
  for at, bag in bags {
    invariant every day: Int {
      days_landed(found, day) == bagged_days(child, bags[..at], day)
    }

    lands_in = child.days_until(bag.lands_on)
    starts_in = max(lands_in, done_in else lands_in)
    ends_in = min(end_of(bag, starts_in, child), child.days_until(bag.finish_by))
    due_in = ends_in - skipped_days(bag)
    if bag.work.open_days > 0 {
      found.push(Supply { lands_in, days: bag.work.open_days, due_in })
    }

    done_in = due_in
  }

  found
}

// The work that was dropped while there was time left, so perhaps before the child got to it.
fn skipped_days(bag: OutgoingBag) -> Int {
  bag.work.dropped.sum(part => if part.on < bag.finish_by { part.days } else { 0 })
}

// When a child who starts on day `start` and works each study day is through the bag. Each report
// of work that's done shows how much can have been left by then.
fn end_of(bag: OutgoingBag, start: Int, child: Situation) -> Int {
  var left = Int(bag.study_days)
  var end = start + left
  for part in bag.work.done.sorted_by(part => part.on) {
    left -= part.days
    end = min(end, max(start, child.days_until(part.on)) + left)
  }

  end
}

// The day after the supply's last, if the child is free to start on it from day `free`.
fn Supply.end(self, free: Int) -> Int {
  start = max(free, @lands_in)
  end = min(start + @days, @due_in)
  if end > start { end } else { free }
}

// The first day on which the child has nothing to do. The supplies are in the order that they land.
pub fn first_idle_day(supplies: [Supply]) -> Int {
  claim result >= 0

  // The forecast is never hopeful: a child is counted as busy on a day only if enough work has
  // landed by then to fill every day so far, and some of that work isn't due yet.
  claim every day in 0..result { days_landed(supplies, day) > day }
  claim every day in 0..result {
    any supply in supplies { supply.lands_in <= day < supply.due_in }
  }

  var free = 0
  for supply in supplies {
    if supply.lands_in <= free { free = supply.end(free) }
  }

  free
}

// The day from which the child is through all of the supplies, whatever gaps there are between
// them. The size of a pack goes by this, so it errs early, and takes the child to have worked on
// each study day so far. Deadlines need the opposite, which is `backlog.latest_free_day`.
pub fn earliest_free_day(supplies: [Supply]) -> Int {
  var free = 0
  for supply in supplies { free = supply.end(free) }
  free
}

// ## What the claims mean by work that can be done

pub spec fn days_landed(supplies: [Supply], day: Int) -> Int {
  supplies.sum(supply => if supply.lands_in <= day { supply.days } else { 0 })
}

// The bag has open work, and its time isn't up, leaving out the days of any work that was skipped.
pub spec fn is_current(child: Situation, bag: OutgoingBag, day: Int) -> Bool {
  skipped = days_before(bag.work.dropped, bag.finish_by)
  bag.work.open_days > 0
    and day_of(child, bag.lands_on) <= day < day_of(child, bag.finish_by) - skipped
}
