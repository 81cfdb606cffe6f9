// Tells late work from work that's still traveling. How an item stands is never stored, so it
// follows the mail days and the breaks as they change.
import json { Json }
import time { Date }
import ./dates { days_after }
import ./deadlines { Pack }
import ./mail { Run, run_back, run_out }
import ./study { Calendar }

pub type Progress =
  | outbound    // Its pack hasn't landed.
  | with_child  // The plane that should pick it up hasn't come.
  | traveling   // It's reported mailed, or may be in a bag that hasn't reached the school.
  | overdue     // The bag that it should have been in has come, and nobody says that it was mailed.
  | missing     // It's reported mailed, but its bag has come without it.

// How an open item stands. A day is none if no mail run is known for it.
pub data Standing { progress: Progress, lands_on: Date?, mail_by: Date?, due_back_on: Date? }
pub Standing is Json { writes_null = true }

// `mailed_on` is what the home tutor has reported.
pub fn standing(
  pack: Pack,
  mailed_on: Date?,
  runs: [Run],
  calendar: Calendar,
  today: Date,
) -> Standing {
  // Whatever is reported, work isn't late in any way before one plane could have delivered it and a
  // later one brought it back.
  claim if result.progress is :overdue | :missing {
    any back in runs {
      follows_delivery(back, pack, runs) and back.returns_on < today
    }
  }

  // Work is overdue only if one plane could have delivered it, a later one could have picked it up
  // once the child had had time for it, and that one's bag was at the school before today.
  claim if result.progress is :overdue {
    any out in runs {
      any back in runs {
        out.closes_on >= pack.packed_on
          and back.lands_on > out.lands_on
          and calendar.days_between(out.lands_on, back.lands_on) >= pack.study_days
          and back.lands_on >= pack.finish_by
          and back.returns_on < today
      }
    }
  }

  // A family that has mailed its work isn't blamed for the mail, nor the mail before it's late.
  claim if mailed_on is not none { result.progress is :traveling | :missing }
  claim if result.progress is :missing {
    mailed_on is some(mailed)
      and any back in runs { back.lands_on >= mailed and back.returns_on < today }
  }

  // Mailed work is due back with the first plane that could have taken it, if there is one.
  claim if mailed_on is some(mailed) {
    match result.due_back_on {
      some(due) => any back in runs {
        back.returns_on == due and could_take(back, mailed, pack, runs) and every other in runs {
          if could_take(other, mailed, pack, runs) { back.lands_on <= other.lands_on }
        }
      }
      none => every back in runs { not could_take(back, mailed, pack, runs) }
    }
  }

  // Taking a pack back can't hide late work. The table of runs checks the order of their days.
  claim if result.progress is :overdue | :missing
      and runs.all(run => run.closes_on <= run.lands_on <= run.returns_on) {
    mail.has_bag_closed(runs, pack.packed_on, today)
  }

  // Late work does show, from the day after the one that's given for it.
  claim (result.progress is :overdue | :missing)
    == (result.due_back_on is some(due) and due < today)

  out = run_out(runs, pack.packed_on)
  expected = if out is some(run) { run_back(runs, pack.ready_on(run, calendar)) } else { none }

  // The plane that delivers a pack can't also take it away, whenever it's reported mailed.
  carrier = if mailed_on is some(day) and out is some(run) {
    run_back(runs, max(day, days_after(run.lands_on, 1)))
  } else {
    expected
  }

  is_late = carrier is some(run) and run.returns_on < today

  progress: Progress = if mailed_on is not none {
    if is_late { :missing } else { :traveling }
  } else if is_late {
    :overdue
  } else if has_landed(expected, today) {
    :traveling
  } else if has_landed(out, today) {
    :with_child
  } else {
    :outbound
  }

  Standing {
    progress,
    lands_on: out?.lands_on,
    mail_by: expected?.lands_on,
    due_back_on: carrier?.returns_on,
  }
}

fn has_landed(run: Run?, today: Date) -> Bool { run is some(known) and known.lands_on <= today }

// A plane that could have had the pack on board lands before `back` does.
spec fn follows_delivery(back: Run, pack: Pack, runs: [Run]) -> Bool {
  any out in runs {
    out.closes_on >= pack.packed_on and out.lands_on < back.lands_on
  }
}

spec fn could_take(back: Run, mailed_on: Date, pack: Pack, runs: [Run]) -> Bool {
  back.lands_on >= mailed_on and follows_delivery(back, pack, runs)
}
