// Decides what goes into a child's next pack.
import time { Date }
import ./backlog { Commitment }
import ./choosing { Candidate, has_unit }
import ./dates { days_after }
import ./forecast
import ./mail { Run, run_out }
import ./situation { Situation }

// The pack that would be made today. It has everything that has to go out again, and then `units`.
pub data Proposal {
  run: Run,
  units: List<Candidate>,
  packed_on: Date,
  study_days: Size,
  days_short: Int,

  // When the child can be through it, after the open work. Once it's packed, the rest of its bag
  // may give it a later day.
  preview_day: Date,
}

// How long a pack has to last if no later plane is known.
const usual_days_between_planes = 7

// Fills the next bag with enough work to last until the bag after it lands, and for the spare days
// beyond that. Returns none if no bag is open.
pub fn propose(child: Situation) -> Proposal? {
  // A pack is proposed whenever a bag is open, and it's for the first of those to land.
  claim (result is none) == child.runs.all(run => run.closes_on < child.today)
  claim if result is some(next) {
    child.runs.has(next.run) and next.run.closes_on >= child.today and every run in child.runs {
      if run.closes_on >= child.today { next.run.lands_on <= run.lands_on }
    }
  }

  // Each prerequisite has been sent or excused, or is ahead of its unit in this pack.
  claim if result is some(next) {
    every at, unit in next.units {
      every need in unit.prerequisites {
        child.cleared.has(need) or has_unit(next.units[..at], need)
      }
    }
  }

  // The pack has only planned units, once each, and none that the child has had or is excused from.
  claim if result is some(next) {
    every at, unit in next.units {
      child.plan.has(unit)
        and not child.cleared.has(unit.id)
        and not has_unit(next.units[..at], unit.id)
    }
  }

  // It's short only if each unit that's left is waiting for a prerequisite.
  claim if result is some(next) and next.days_short > 0 {
    every unit in child.plan {
      child.cleared.has(unit.id)
        or has_unit(next.units, unit.id)
        or any need in unit.prerequisites {
          not child.cleared.has(need) and not has_unit(next.units, need)
        }
    }
  }

  // The child is given time for all that's in it, from the day that it lands.
  claim if result is some(next) {
    next.packed_on == child.today
      and next.study_days == child.resend_days + next.units.sum(unit => unit.days)
      and next.preview_day >= next.run.lands_on
      and child.calendar.days_between(next.run.lands_on, next.preview_day) >= next.study_days
  }

  run = try run_out(child.runs, child.today)
  lands_in = child.days_until(run.lands_on)
  refilled_in = child.days_until(
    child.run_after(run)?.lands_on else days_after(run.lands_on, usual_days_between_planes)
  )

  // Where it's unsure how much the child has left, the pack errs toward more work and more time.
  needed_days = refilled_in
    + child.spare_days
    - max(lands_in, forecast.earliest_free_day(forecast.supplies_of(child)))
  starts_on =
    max(run.lands_on, backlog.latest_free_day(commitments_of(child), child.today, child.calendar))

  units = choosing.choose(child.plan, child.cleared, needed_days - child.resend_days)
  study_days = child.resend_days + units.sum(unit => unit.days)
  Proposal {
    run,
    units,
    packed_on: child.today,
    study_days,
    preview_day: child.calendar.finish(starts_on, study_days),
    days_short: max(needed_days - study_days, 0),
  }
}

// The work that the child may still have, since each pack may take until its deadline.
fn commitments_of(child: Situation) -> List<Commitment> {
  child.packs.filter(pack => pack.work.open_days > 0).filter_map(pack => {
    out = try run_out(child.runs, pack.packed_on)
    Commitment {
      lands_on: out.lands_on,
      days: pack.work.open_days,
      due_on: pack.ready_on(out, child.calendar),
    }
  })
}
