// Forecasts how long a child's work will last, at a day's work each day. Only study days are
// counted, and the first from today is 0.

// What's left of one pack. Work isn't counted past `due_in`, since the child may well have done it
// without anyone saying so.
pub data Supply { lands_in: Int, days: Size, due_in: Int }

// The day after the supply's last, if the child is free to start on it from day `free`.
fn Supply.end(self, free: Int) -> Int {
  start = max(free, @lands_in)
  end = min(start + @days, @due_in)
  if end > start { end } else { free }
}

// The first day on which the child has nothing to do. The supplies are in the order that they land.
pub fn first_idle_day(supplies: [Supply]) -> Int {
  claim result >= 0

  // The forecast is never hopeful: a child is counted as busy on a day only if enough work has
  // landed by then to fill every day so far, and some of that work isn't due yet.
  claim every day in 0..result { days_landed(supplies, day) > day }
  claim every day in 0..result {
    any supply in supplies { supply.lands_in <= day < supply.due_in }
  }

  var free = 0
  for supply in supplies {
    if supply.lands_in <= free { free = supply.end(free) }
  }

  free
}

pub spec fn days_landed(supplies: [Supply], day: Int) -> Int {
  supplies.sum(supply => if supply.lands_in <= day { supply.days } else { 0 })
}

// The day from which the child is through all of the supplies, whatever gaps there are between
// them. The size of a pack goes by this, so it errs early, and takes the child to have worked on
// each study day so far. Deadlines need the opposite, which is `backlog.latest_free_day`.
pub fn earliest_free_day(supplies: [Supply]) -> Int {
  var free = 0
  for supply in supplies { free = supply.end(free) }
  free
}
