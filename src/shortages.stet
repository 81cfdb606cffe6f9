// Finds whether a child will run out of work before another delivery, and why.
import json { Json }
import time { Date }
import ./choosing
import ./forecast { Supply, is_current }
import ./mail { Run, run_out }
import ./mailbag { open_days_landed }
import ./proposals { Proposal, propose }
import ./situation { Situation, day_of }

pub type Cause =
  | waiting_for_mail  // More work is coming, but not in time.
  | nothing_to_send   // The plan is used up, or the rest of it is waiting for prerequisites.
  | no_mail_day       // No plane is known that could bring more.

// `runs_out_on` is the first study day, from today, with no work.
pub data Shortage { runs_out_on: Date, next_delivery_on: Date?, cause: Cause }
pub Shortage is Json { writes_null = true }

// Returns none if the child has work for every study day until the bag after the next one lands.
// That counts on the office packing the next bag as it's proposed.
pub fn find(child: Situation) -> Shortage? {
  // A child is left off the list only if there's work for each study day until a plane whose bag is
  // still open after the next one has closed.
  claim if result is none {
    propose(child) is some(next) and any refill in child.runs {
      refill.closes_on > next.run.closes_on
        and every day in 0..child.days_until(refill.lands_on) { has_work(child, next, day) }
    }
  }

  // A warning is for a study day, and never a later one than the work can last.
  claim if result is some(warning) {
    warning.runs_out_on >= child.today
      and child.calendar.is_study_day(warning.runs_out_on)
      and every day in 0..child.days_until(warning.runs_out_on) {
        has_work(child, propose(child), day)
      }
  }

  // A warning is about a day before a delivery, or else no two bags are known to be open.
  claim if result is some(warning) {
    match warning.cause {
      :waiting_for_mail => warning.next_delivery_on is some(day) and day > warning.runs_out_on
      :nothing_to_send => propose(child) is some(next) and every run in child.runs {
        if run.closes_on > next.run.closes_on { run.lands_on > warning.runs_out_on }
      }
      :no_mail_day => propose(child) is not some(next)
        or every run in child.runs { run.closes_on <= next.run.closes_on }
    }
  }

  proposed = propose(child)
  var supplies = forecast.supplies_of(child)
  if proposed is some(next) and next.study_days > 0 {
    supplies.push(Supply {
      lands_in: child.days_until(next.run.lands_on),
      days: next.study_days,
      due_in: child.days_until(next.preview_day),
    })
  }

  idle_in = forecast.first_idle_day(supplies)
  prove every day in 0..idle_in { has_work(child, proposed, day) }
  runs_out_on = child.calendar.study_day(child.today, idle_in)
  if deliveries(child, proposed).first_where(day => day > runs_out_on) is some(next_delivery_on) {
    return Shortage { runs_out_on, next_delivery_on, cause: :waiting_for_mail }
  }

  refill = if proposed is some(next) { child.run_after(next.run) } else { none }
  if refill is some(run) and run.lands_on <= runs_out_on { return none }
  cause: Cause = if refill is none { :no_mail_day } else { :nothing_to_send }
  Shortage { runs_out_on, next_delivery_on: none, cause }
}

// When each pack that has work to do lands, which may be on a day off.
fn deliveries(child: Situation, proposed: Proposal?) -> List<Date> {
  packed = child.packs.filter(pack => pack.work.open_days > 0).map(pack => pack.packed_on)
  var found = mail.landings(child.runs, packed).filter_map(day => day)
  next = proposed else return found
  if next.study_days > 0 {
    found.push(next.run.lands_on)
  } else if deferred_run(child, next.run) is some(run) {
    found.push(run.lands_on)
  }

  found
}

// With no spare days, a unit that's ready isn't sent in a break until the break's last bag. Returns
// that bag's run, if it's later than `next`.
fn deferred_run(child: Situation, next: Run) -> Run? {
  resumes_on = child.calendar.study_day(next.lands_on, 0)
  later = child.runs.filter(run => run.closes_on > next.closes_on and run.lands_on <= resumes_on)
  closes_on = try later.map(run => run.closes_on).max()
  if choosing.choose(child.plan, child.cleared, 1).is_empty() {
    none
  } else {
    run_out(child.runs, closes_on)
  }
}

// ## What the claims mean by having work
// A `day` is a study day, and the first from today is 0.

// Enough work has landed by `day` to fill each day so far, and some of it is still current.
spec fn has_work(child: Situation, next: Proposal?, day: Int) -> Bool {
  proposed_days = if next is some(proposal) and day_of(child, proposal.run.lands_on) <= day {
    proposal.study_days
  } else {
    0
  }

  open_days_landed(child, child.packs, day) + proposed_days > day
    and (proposed_days > 0 or any bag in mailbag.gather(child) { is_current(child, bag, day) })
}
