// A family's mail runs. Each is a row of its own and not a weekly pattern, so a new timetable can't
// invent a plane in the past, and a canceled one is simply absent. A list of runs may be in any
// order.
import json { Json }
import sql { Row }
import time { Date }

// The bag for the station closes at the school, the plane lands and swaps it for the station's bag,
// and that one reaches the school.
pub data Run { closes_on: Date, lands_on: Date, returns_on: Date }
pub Run is Json
pub Run is Row

// The run that takes what the school puts in the family's bag on `day`.
pub fn run_out(runs: [Run], day: Date) -> Run? {
  claim (result is none) == runs.all(run => run.closes_on < day)
  claim if result is some(first) {
    runs.has(first) and first.closes_on >= day and every run in runs {
      if run.closes_on >= day { first.lands_on <= run.lands_on }
    }
  }

  runs.filter(run => run.closes_on >= day).min_by(run => run.lands_on.day_number())
}

// Whether the bag that takes what was packed on `day` closed before `today`.
pub fn has_bag_closed(runs: [Run], day: Date, today: Date) -> Bool {
  // It's open for as long as there's no plane, and never once the pack's own bag has closed.
  claim match run_out(runs, day) {
    none => not result
    some(out) => result or today <= out.closes_on
  }

  // No bag overtakes another, and so it's open up to and including the day that its own closes.
  claim if is_in_order(runs) and run_out(runs, day) is some(out) {
    result == (out.closes_on < today)
  }

  runs.any(run => day <= run.closes_on < today)
}

spec fn is_in_order(runs: [Run]) -> Bool {
  every first in runs {
    every second in runs {
      if first.lands_on <= second.lands_on { first.closes_on <= second.closes_on }
    }
  }
}

// When the `run_out` for each of `days` lands. If those are in order, this takes one pass over the
// runs, which matters for a child with years of packs.
pub fn landings(runs: [Run], days: [Date]) -> List<Date?> {
  claim result.size == days.size
  claim every at, day in days { result[at] == run_out(runs, day)?.lands_on }

  by_landing = runs.sorted_by(run => run.lands_on)
  var found = List<Date?>(), next: Size = 0
  for at, day in days {
    // The runs that were passed over for one day have closed for any later day too.
    invariant at == 0 or every run in by_landing[..next] { run.closes_on < days[at - 1] }

    if at > 0 and day < days[at - 1] { next = 0 }
    while next < by_landing.size and by_landing[next].closes_on < day {
      invariant every run in by_landing[..next] { run.closes_on < day }

      next += 1
    }

    found.push(by_landing.get(next)?.lands_on)
  }

  found
}

// The run that picks up what the station has ready on `day`.
pub fn run_back(runs: [Run], day: Date) -> Run? {
  claim (result is none) == runs.all(run => run.lands_on < day)
  claim if result is some(first) {
    runs.has(first) and first.lands_on >= day and every run in runs {
      if run.lands_on >= day { first.lands_on <= run.lands_on }
    }
  }

  runs.filter(run => run.lands_on >= day).min_by(run => run.lands_on.day_number())
}

// The run that's taken to have brought what reached the school on `day`, since a bag can be early
// or late.
pub fn run_arriving(runs: [Run], day: Date) -> Run? {
  claim (result is none) == runs.all(run => run.lands_on > day)

  // Of the planes that have landed, its bag is due nearest that day, and it's the later in a tie.
  claim if result is some(best) {
    runs.has(best) and best.lands_on <= day and every run in runs {
      if run.lands_on <= day {
        days_apart(best.returns_on, day) < days_apart(run.returns_on, day)
          or (days_apart(best.returns_on, day) == days_apart(run.returns_on, day)
            and best.lands_on >= run.lands_on)
      }
    }
  }

  runs
    .filter(run => run.lands_on <= day)
    .min_by(run => (time.days_between(day, run.returns_on).abs(), -run.lands_on.day_number()))
}

spec fn days_apart(one: Date, other: Date) -> Int {
  max(one.day_number() - other.day_number(), other.day_number() - one.day_number())
}
