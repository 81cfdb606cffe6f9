// Decides what goes into a child's next mailbag, and whether the child will run out of work.
import json { Json }
import time { Date }
import ./backlog { Commitment }
import ./choosing { Candidate, has_unit }
import ./deadlines { Pack }
import ./forecast { Supply }
import ./mail { Run, days_after, run_out }
import ./study { Calendar }
import ./tracking { Part, Workload }

// The packs that land on one plane. Children open a bag in any order, so the forecast takes them as
// one.
data Bag { lands_on: Date, finish_by: Date, study_days: Size = 0, work: Workload = Workload {} }

fn Bag.add(edit self, pack: Pack) {
  @finish_by = max(@finish_by, pack.finish_by)
  @study_days += pack.study_days
  @work.add(pack.work)
}

// The work that was dropped while there was time left, so perhaps before the child got to it.
fn Bag.skipped_days(self) -> Int {
  @work.dropped.sum(part => if part.on < @finish_by { part.days } else { 0 })
}

// When a child who starts on day `start` and works each study day is through the bag. Each report
// of work that's done shows how much can have been left by then. Study days are counted from
// `today`.
fn Bag.end(self, start: Int, today: Date, calendar: Calendar) -> Int {
  var left = Int(@study_days)
  var end = start + left
  for part in @work.done.sorted_by(part => part.on) {
    left -= part.days
    end = min(end, max(start, calendar.days_between(today, part.on)) + left)
  }

  end
}

// All that's known about one child.
pub data Situation {
  today: Date,
  runs: List<Run>,
  calendar: Calendar,
  packs: List<Pack>,  // oldest first, without those that were taken back
  resend_days: Size,  // the work that has to go out again
  plan: List<Candidate>,
  cleared: Set<Int>,  // the units that have been sent or excused
  spare_days: Size,   // the work to have in hand when a plane is due, in case it doesn't come
}

// The pack that would be made today. It has everything that has to go out again, and then `units`.
pub data Proposal {
  run: Run,
  units: List<Candidate>,
  packed_on: Date,
  study_days: Size,
  days_short: Int,

  // When the child can be through it, after the open work. Once it's packed, the rest of its bag
  // may give it a later day.
  preview_day: Date,
}

// How long a pack has to last if no later plane is known.
const usual_days_between_planes = 7

// The study days from today that are before `day`.
fn Situation.days_until(self, day: Date) -> Int { @calendar.days_between(@today, day) }

// The first run whose bag will still be open once `run`'s has closed.
fn Situation.run_after(self, run: Run) -> Run? {
  claim (result is none) == @runs.all(other => other.closes_on <= run.closes_on)
  claim if result is some(first) {
    @runs.has(first) and first.closes_on > run.closes_on and every other in @runs {
      if other.closes_on > run.closes_on { first.lands_on <= other.lands_on }
    }
  }

  run_out(@runs, days_after(run.closes_on, 1))
}

// A pack with no plane to take it is in none. The packs are oldest first, so those that share a
// plane are together.
fn Situation.bags(self) -> List<Bag> {
  // No open work is lost or counted twice, or lands before its plane.
  claim every day: Int {
    bagged_days(self, result, day) == open_days_landed(self, @packs, day)
  }

  // The same goes for work that was dropped, and a bag has no more time than one of its packs.
  claim every plane: Date, day: Date {
    dropped_in_bags(result, plane, day) == dropped_in_packs(self, @packs, plane, day)
  }

  claim every bag in result {
    any pack in @packs {
      run_out(@runs, pack.packed_on)?.lands_on == bag.lands_on and pack.finish_by == bag.finish_by
    }
  }

  landings = mail.landings(@runs, @packs.map(pack => pack.packed_on))
  var found = List<Bag>()
  for at, pack in @packs {
    invariant every day: Int {
      bagged_days(self, found, day) == open_days_landed(self, @packs[..at], day)
    }

    invariant every plane: Date, day: Date {
      dropped_in_bags(found, plane, day) == dropped_in_packs(self, @packs[..at], plane, day)
    }

    lands_on = landings[at] else continue
    if found.last()?.lands_on != lands_on {
      found.push(Bag { lands_on, finish_by: pack.finish_by })
    }

    found[found.size - 1].add(pack)
  }

  found
}

// The work that the child can be counted on to have. Much of what's done isn't reported until a
// plane takes it, so a bag is counted only up to the day when a child who had worked each study day
// would be through it.
fn Situation.supplies(self) -> List<Supply> {
  claim every day: Int {
    forecast.days_landed(result, day) == open_days_landed(self, @packs, day)
  }

  claim every supply in result {
    every day in supply.lands_in..supply.due_in {
      any bag in @bags() { is_current(self, bag, day) }
    }
  }

  bags = @bags()
  var found = List<Supply>(), done_in: Int? = none
  for at, bag in bags {
    invariant every day: Int {
      forecast.days_landed(found, day) == bagged_days(self, bags[..at], day)
    }

    lands_in = @days_until(bag.lands_on)
    starts_in = max(lands_in, done_in else lands_in)
    due_in =
      min(bag.end(starts_in, @today, @calendar), @days_until(bag.finish_by)) - bag.skipped_days()
    if bag.work.open_days > 0 {
      found.push(Supply { lands_in, days: bag.work.open_days, due_in })
    }

    done_in = due_in
  }

  found
}

// The work that the child may still have, since each pack may take until its deadline.
fn Situation.commitments(self) -> List<Commitment> {
  @packs.filter(pack => pack.work.open_days > 0).filter_map(pack => {
    out = try run_out(@runs, pack.packed_on)
    Commitment {
      lands_on: out.lands_on,
      days: pack.work.open_days,
      due_on: pack.ready_on(out, @calendar),
    }
  })
}

// Fills the next bag with enough work to last until the bag after it lands, and for the spare days
// beyond that. Returns none if no bag is open.
pub fn Situation.proposal(self) -> Proposal? {
  // A pack is proposed whenever a bag is open, and it's for the first of those to land.
  claim (result is none) == @runs.all(run => run.closes_on < @today)
  claim if result is some(next) {
    @runs.has(next.run) and next.run.closes_on >= @today and every run in @runs {
      if run.closes_on >= @today { next.run.lands_on <= run.lands_on }
    }
  }

  // Each prerequisite has been sent or excused, or is ahead of its unit in this pack.
  claim if result is some(next) {
    every at, unit in next.units {
      every need in unit.prerequisites { @cleared.has(need) or has_unit(next.units[..at], need) }
    }
  }

  // The pack has only planned units, once each, and none that the child has had or is excused from.
  claim if result is some(next) {
    every at, unit in next.units {
      @plan.has(unit) and not @cleared.has(unit.id) and not has_unit(next.units[..at], unit.id)
    }
  }

  // It's short only if each unit that's left is waiting for a prerequisite.
  claim if result is some(next) and next.days_short > 0 {
    every unit in @plan {
      @cleared.has(unit.id) or has_unit(next.units, unit.id) or any need in unit.prerequisites {
        not @cleared.has(need) and not has_unit(next.units, need)
      }
    }
  }

  // The child is given time for all that's in it, from the day that it lands.
  claim if result is some(next) {
    next.packed_on == @today
      and next.study_days == @resend_days + next.units.sum(unit => unit.days)
      and next.preview_day >= next.run.lands_on
      and @calendar.days_between(next.run.lands_on, next.preview_day) >= next.study_days
  }

  run = try run_out(@runs, @today)
  lands_in = @days_until(run.lands_on)
  refilled_in =
    @days_until(@run_after(run)?.lands_on else days_after(run.lands_on, usual_days_between_planes))

  // Where it's unsure how much the child has left, the pack errs toward more work and more time.
  needed_days = refilled_in + @spare_days - max(lands_in, forecast.earliest_free_day(@supplies()))
  starts_on = max(run.lands_on, backlog.latest_free_day(@commitments(), @today, @calendar))

  units = choosing.choose(@plan, @cleared, needed_days - @resend_days)
  study_days = @resend_days + units.sum(unit => unit.days)
  Proposal {
    run,
    units,
    packed_on: @today,
    study_days,
    preview_day: @calendar.finish(starts_on, study_days),
    days_short: max(needed_days - study_days, 0),
  }
}

pub type Cause =
  | waiting_for_mail  // More work is coming, but not in time.
  | nothing_to_send   // The plan is used up, or the rest of it is waiting for prerequisites.
  | no_mail_day       // No plane is known that could bring more.

// `runs_out_on` is the first study day, from today, with no work.
pub data Shortage { runs_out_on: Date, next_delivery_on: Date?, cause: Cause }
pub Shortage is Json { writes_null = true }

// Returns none if the child has work for every study day until the bag after the next one lands.
// That counts on the office packing the next bag as it's proposed.
pub fn Situation.shortage(self) -> Shortage? {
  // A child is left off the list only if there's work for each study day until a plane whose bag is
  // still open after the next one has closed.
  claim if result is none {
    @proposal() is some(next) and any refill in @runs {
      refill.closes_on > next.run.closes_on
        and every day in 0..@days_until(refill.lands_on) { has_work(self, next, day) }
    }
  }

  // A warning is for a study day, and never a later one than the work can last.
  claim if result is some(warning) {
    warning.runs_out_on >= @today
      and @calendar.is_study_day(warning.runs_out_on)
      and every day in 0..@days_until(warning.runs_out_on) { has_work(self, @proposal(), day) }
  }

  // A warning is about a day before a delivery, or else no two bags are known to be open.
  claim if result is some(warning) {
    match warning.cause {
      :waiting_for_mail => warning.next_delivery_on is some(day) and day > warning.runs_out_on
      :nothing_to_send => @proposal() is some(next) and every run in @runs {
        if run.closes_on > next.run.closes_on { run.lands_on > warning.runs_out_on }
      }
      :no_mail_day => @proposal() is not some(next)
        or every run in @runs { run.closes_on <= next.run.closes_on }
    }
  }

  proposed = @proposal()
  var supplies = @supplies()
  if proposed is some(next) and next.study_days > 0 {
    supplies.push(Supply {
      lands_in: @days_until(next.run.lands_on),
      days: next.study_days,
      due_in: @days_until(next.preview_day),
    })
  }

  idle_in = forecast.first_idle_day(supplies)
  prove every day in 0..idle_in { has_work(self, proposed, day) }
  runs_out_on = @calendar.study_day(@today, idle_in)
  if @deliveries(proposed).first_where(day => day > runs_out_on) is some(next_delivery_on) {
    return Shortage { runs_out_on, next_delivery_on, cause: :waiting_for_mail }
  }

  refill = if proposed is some(next) { @run_after(next.run) } else { none }
  if refill is some(run) and run.lands_on <= runs_out_on { return none }
  cause: Cause = if refill is none { :no_mail_day } else { :nothing_to_send }
  Shortage { runs_out_on, next_delivery_on: none, cause }
}

// When each pack that has work to do lands, which may be on a day off.
fn Situation.deliveries(self, proposed: Proposal?) -> List<Date> {
  packed = @packs.filter(pack => pack.work.open_days > 0).map(pack => pack.packed_on)
  var found = mail.landings(@runs, packed).filter_map(day => day)
  next = proposed else return found
  if next.study_days > 0 {
    found.push(next.run.lands_on)
  } else if @deferred_run(next.run) is some(run) {
    found.push(run.lands_on)
  }

  found
}

// With no spare days, a unit that's ready isn't sent in a break until the break's last bag. Returns
// that bag's run, if it's later than `next`.
fn Situation.deferred_run(self, next: Run) -> Run? {
  resumes_on = @calendar.study_day(next.lands_on, 0)
  later = @runs.filter(run => run.closes_on > next.closes_on and run.lands_on <= resumes_on)
  closes_on = try later.map(run => run.closes_on).max()
  if choosing.choose(@plan, @cleared, 1).is_empty() { none } else { run_out(@runs, closes_on) }
}

// ## What the claims mean by having work
// A `day` is a study day, and the first from today is 0.

// Enough work has landed by `day` to fill each day so far, and some of it is still current.
spec fn has_work(child: Situation, next: Proposal?, day: Int) -> Bool {
  proposed_days = if next is some(proposal) and day_of(child, proposal.run.lands_on) <= day {
    proposal.study_days
  } else {
    0
  }

  open_days_landed(child, child.packs, day) + proposed_days > day
    and (proposed_days > 0 or any bag in child.bags() { is_current(child, bag, day) })
}

spec fn day_of(child: Situation, date: Date) -> Int {
  child.calendar.days_between(child.today, date)
}

spec fn has_landed(child: Situation, pack: Pack, day: Int) -> Bool {
  any run in child.runs {
    run.closes_on >= pack.packed_on and day_of(child, run.lands_on) <= day
  }
}

spec fn open_days_landed(child: Situation, packs: [Pack], day: Int) -> Int {
  packs.sum(pack => if has_landed(child, pack, day) { pack.work.open_days } else { 0 })
}

spec fn bagged_days(child: Situation, bags: [Bag], day: Int) -> Int {
  bags.sum(bag => if day_of(child, bag.lands_on) <= day { bag.work.open_days } else { 0 })
}

spec fn days_before(parts: [Part], day: Date) -> Int {
  parts.sum(part => if part.on < day { part.days } else { 0 })
}

spec fn dropped_in_bags(bags: [Bag], plane: Date, day: Date) -> Int {
  bags.sum(bag => if bag.lands_on == plane { days_before(bag.work.dropped, day) } else { 0 })
}

spec fn dropped_in_packs(child: Situation, packs: [Pack], plane: Date, day: Date) -> Int {
  packs.sum(pack => {
    is_aboard = run_out(child.runs, pack.packed_on)?.lands_on == plane
    if is_aboard { days_before(pack.work.dropped, day) } else { 0 }
  })
}

// The bag has open work, and its time isn't up, leaving out the days of any work that was skipped.
spec fn is_current(child: Situation, bag: Bag, day: Int) -> Bool {
  skipped = days_before(bag.work.dropped, bag.finish_by)
  bag.work.open_days > 0
    and day_of(child, bag.lands_on) <= day < day_of(child, bag.finish_by) - skipped
}
