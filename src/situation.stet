// All that's known about one child, from which the next pack and the warnings are worked out.
import time { Date }
import ./choosing { Candidate }
import ./dates { days_after }
import ./deadlines { Pack }
import ./mail { Run, run_out }
import ./study { Calendar }

pub data Situation {
  today: Date,
  runs: List<Run>,
  calendar: Calendar,
  packs: List<Pack>,  // oldest first, without those that were taken back
  resend_days: Size,  // the work that has to go out again
  plan: List<Candidate>,
  cleared: Set<Int>,  // the units that have been sent or excused
  spare_days: Size,   // the work to have in hand when a plane is due, in case it doesn't come
}

// The study days from today that are before `day`.
pub fn Situation.days_until(self, day: Date) -> Int { @calendar.days_between(@today, day) }

// The first run whose bag will still be open once `run`'s has closed.
pub fn Situation.run_after(self, run: Run) -> Run? {
  claim (result is none) == @runs.all(other => other.closes_on <= run.closes_on)
  claim if result is some(first) {
    @runs.has(first) and first.closes_on > run.closes_on and every other in @runs {
      if other.closes_on > run.closes_on { first.lands_on <= other.lands_on }
    }
  }

  run_out(@runs, days_after(run.closes_on, 1))
}

// The study day that the claims mean by a date, where the first from today is 0.
pub spec fn day_of(child: Situation, date: Date) -> Int {
  child.calendar.days_between(child.today, date)
}
