// Tells late work from work that's still traveling. Nothing here is stored, so the answers follow
// the mail days as they change.
import json { Json }
import sql { Row }
import time { Date }
import ./mail { Run, days_after, run_back, run_out }

// `study_days` is how long the pack's work takes. `finish_by` is when the child was expected to be
// through it, as worked out on the day that it was packed. `earlier_transit` is the `transit_days`
// of the child's earlier packs as it stood on that day, which the oldest rows don't have.
pub data Pack { packed_on: Date, study_days: Size, finish_by: Date, earlier_transit: Int? = none }
pub Pack is Row

// The days from packing to landing, for all of the packs together.
pub fn transit_days(packs: [Pack], runs: [Run]) -> Int {
  var total = 0
  for at, landing in mail.landings(runs, packs.map(pack => pack.packed_on)) {
    if landing is some(lands_on) { total += time.days_between(packs[at].packed_on, lands_on) }
  }

  total
}

// Returns the packs, which are oldest first, with each `finish_by` put off for the planes that have
// been canceled since it was set. A pack that's held up also delays those that were to follow it,
// even if they landed on time.
pub fn put_off(packs: [Pack], runs: [Run]) -> List<Pack> {
  // No day is brought forward, and nothing else about a pack changes.
  claim result.size == packs.size
  claim every at, pack in result {
    pack.finish_by >= packs[at].finish_by
      and pack == Pack { ..packs[at], finish_by: pack.finish_by }
  }

  // Each pack has its own study days after it lands.
  claim every pack in result {
    if run_out(runs, pack.packed_on) is some(out) {
      time.days_between(out.lands_on, pack.finish_by) >= pack.study_days
    }
  }

  landings = mail.landings(runs, packs.map(pack => pack.packed_on))
  var found = List<Pack>(), transit = 0
  for at, pack in packs {
    var finish_by = pack.finish_by
    if found.last() is some(before)
        and pack.earlier_transit is some(expected)
        and transit > expected {
      in_turn = days_after(before.finish_by, pack.study_days)
      finish_by = max(finish_by, min(in_turn, days_after(finish_by, transit - expected)))
    }

    if landings[at] is some(lands_on) {
      finish_by = max(finish_by, days_after(lands_on, pack.study_days))
      transit += time.days_between(pack.packed_on, lands_on)
    }

    found.push(Pack { ..pack, finish_by })
  }

  found
}

// The study days of all the packs that land with `out`. When a plane is canceled, its pack lands
// along with the next, and the child needs time for both.
fn days_landing_with(out: Run, packs: [Pack], runs: [Run]) -> Int {
  earlier = runs.filter(run => run.lands_on < out.lands_on).map(run => run.closes_on).max()
  packs
    .filter(pack => pack.packed_on <= out.closes_on)
    .filter(pack => earlier is not some(closed) or pack.packed_on > closed)
    .sum(pack => pack.study_days)
}

// The day by which a pack that lands with `out` should be finished. A late plane can put it off,
// but nothing brings it ahead of the day that the family was first given.
pub fn finish_day(pack: Pack, out: Run, packs: [Pack], runs: [Run]) -> Date {
  claim result >= pack.finish_by and result > out.lands_on
  claim time.days_between(out.lands_on, result) >= pack.study_days

  days = max(max(pack.study_days, 1), days_landing_with(out, packs, runs))
  max(pack.finish_by, days_after(out.lands_on, days))
}

pub type Progress =
  | outbound    // Its pack hasn't landed.
  | with_child  // The plane that should pick it up hasn't come.
  | traveling   // It's reported mailed, or may be in a bag that hasn't reached the school.
  | overdue     // The bag that it should have been in has come, and nobody says that it was mailed.
  | missing     // It's reported mailed, but its bag has come without it.

// How an open item stands. A day is none if no mail run is known for it.
pub data Standing { progress: Progress, lands_on: Date?, mail_by: Date?, due_back_on: Date? }
pub Standing is Json { writes_null = true }

// `packs` is all of the child's packs, from `put_off`, and `mailed_on` is what the home tutor has
// reported.
pub fn standing(pack: Pack, mailed_on: Date?, packs: [Pack], runs: [Run], today: Date) -> Standing {
  // Work is overdue only if one plane could have delivered it, a later one could have picked it up
  // once the child had had time for it, and that one's bag was at the school before today.
  claim if result.progress is :overdue {
    any out in runs {
      any back in runs {
        out.closes_on >= pack.packed_on
          and back.lands_on > out.lands_on
          and time.days_between(out.lands_on, back.lands_on) >= pack.study_days
          and back.lands_on >= pack.finish_by
          and back.returns_on < today
      }
    }
  }

  // A family that has mailed its work isn't blamed for the mail, nor the mail before it's late.
  claim if mailed_on is not none { result.progress is :traveling | :missing }
  claim if result.progress is :missing {
    mailed_on is some(mailed)
      and any back in runs { back.lands_on >= mailed and back.returns_on < today }
  }

  // Late work does show, from the day after the one that's given for it.
  claim (result.progress is :overdue | :missing)
    == (result.due_back_on is some(due) and due < today)

  out = run_out(runs, pack.packed_on)
  expected = if out is some(run) {
    run_back(runs, finish_day(pack, run, packs, runs))
  } else {
    none
  }

  carrier = if mailed_on is some(day) { run_back(runs, day) } else { expected }
  is_late = carrier is some(run) and run.returns_on < today

  progress: Progress = if mailed_on is not none {
    if is_late { :missing } else { :traveling }
  } else if is_late {
    :overdue
  } else if has_landed(expected, today) {
    :traveling
  } else if has_landed(out, today) {
    :with_child
  } else {
    :outbound
  }

  Standing {
    progress,
    lands_on: out?.lands_on,
    mail_by: expected?.lands_on,
    due_back_on: carrier?.returns_on,
  }
}

fn has_landed(run: Run?, today: Date) -> Bool { run is some(known) and known.lands_on <= today }
