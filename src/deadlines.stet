// Tells late work from work that's still traveling. Nothing here is stored, so the answers follow
// the mail days and the breaks as they change.
import json { Json }
import sql { Row }
import time { Date }
import ./mail { Run, days_after, run_back, run_out }
import ./study { Calendar }
import ./tracking { Work }

// `study_days` is how long the pack's work takes. `finish_by` is when the child was expected to be
// through it, as worked out on the day that it was packed.
pub data Pack { packed_on: Date, study_days: Size, finish_by: Date }
pub Pack is Row

// A pack, and all of its items.
pub data Packed { pack: Pack, work: List<Work> }

// Works out each `finish_by` again from what's now known of the day of packing, since the office
// may have heard of a plane or a break, or a report may have been undone. The packs are oldest
// first.
pub fn put_off(sent: [Packed], runs: [Run], calendar: Calendar) -> List<Pack> {
  // No day is brought forward, and nothing else about a pack changes.
  claim result.size == sent.size
  claim every at, pack in result {
    pack.finish_by >= sent[at].pack.finish_by
      and pack == Pack { ..sent[at].pack, finish_by: pack.finish_by }
  }

  // Each pack has its own study days after it lands.
  claim every pack in result {
    if run_out(runs, pack.packed_on) is some(out) {
      pack.finish_by >= out.lands_on
        and calendar.days_between(out.lands_on, pack.finish_by) >= pack.study_days
    }
  }

  landings = mail.landings(runs, sent.map(packed => packed.pack.packed_on))
  var found = List<Pack>(), backlog = Backlog {}
  for at, packed in sent {
    var pack = packed.pack
    if landings[at] is some(lands_on) {
      starts_on = max(lands_on, backlog.free_day(pack.packed_on, calendar))
      pack.finish_by = max(pack.finish_by, calendar.finish(starts_on, pack.study_days))
      backlog.add(pack, lands_on, packed.work)
    }

    found.push(pack)
  }

  found
}

data Earlier { lands_on: Date, finish_by: Date, work: List<Work> }

// The packs that a child may still be working on, and the study days that each plane brings.
type Backlog { packs: List<Earlier> = [], days_landing: Map<Date, Int> = Map() }

fn Backlog.add(edit self, pack: Pack, lands_on: Date, work: [Work]) {
  @packs.push(Earlier { lands_on, finish_by: pack.finish_by, work: copy work })
  @days_landing[lands_on] = (@days_landing.get(lands_on) else 0) + pack.study_days
}

// When the child is through the work that's left on `day`. The days come in order, so this forgets
// the packs that are over.
fn Backlog.free_day(edit self, day: Date, calendar: Calendar) -> Date {
  var in_hand = List<Commitment>(), current = List<Earlier>()
  for pack in @packs {
    due_on = max(pack.finish_by, calendar.finish(pack.lands_on, @days_landing[pack.lands_on]))
    days = pack.work.filter(item => item.history.was_to_do_on(day)).sum(item => item.days)
    if days == 0 or due_on <= day { continue }
    in_hand.push(Commitment { lands_on: pack.lands_on, days, due_on })
    current.push(copy pack)
  }

  @packs = current
  free_day(in_hand, day, calendar)
}

// What's left of one pack, which may take until it's due.
pub data Commitment { lands_on: Date, days: Size, due_on: Date }

// When a child who starts on `day` is through all of the work, which is in the order that it lands.
pub fn free_day(in_hand: [Commitment], day: Date, calendar: Calendar) -> Date {
  var free = day
  for work in in_hand {
    free = max(free, min(calendar.finish(max(free, work.lands_on), work.days), work.due_on))
  }

  free
}

// The study days of all the packs that land with `out`. When a plane is canceled, its pack lands
// along with the next, and the child needs time for both.
fn days_landing_with(out: Run, packs: [Pack], runs: [Run]) -> Int {
  earlier = runs.filter(run => run.lands_on < out.lands_on).map(run => run.closes_on).max()
  packs
    .filter(pack => pack.packed_on <= out.closes_on)
    .filter(pack => earlier is not some(closed) or pack.packed_on > closed)
    .sum(pack => pack.study_days)
}

// The day by which a pack that lands with `out` should be finished. A late plane or a break can put
// it off, but nothing brings it ahead of the day that the family was first given.
pub fn finish_day(pack: Pack, out: Run, packs: [Pack], runs: [Run], calendar: Calendar) -> Date {
  claim result >= pack.finish_by and result > out.lands_on
  claim calendar.days_between(out.lands_on, result) >= pack.study_days

  days = max(pack.study_days, days_landing_with(out, packs, runs))
  max(max(pack.finish_by, calendar.finish(out.lands_on, days)), days_after(out.lands_on, 1))
}

pub type Progress =
  | outbound    // Its pack hasn't landed.
  | with_child  // The plane that should pick it up hasn't come.
  | traveling   // It's reported mailed, or may be in a bag that hasn't reached the school.
  | overdue     // The bag that it should have been in has come, and nobody says that it was mailed.
  | missing     // It's reported mailed, but its bag has come without it.

// How an open item stands. A day is none if no mail run is known for it.
pub data Standing { progress: Progress, lands_on: Date?, mail_by: Date?, due_back_on: Date? }
pub Standing is Json { writes_null = true }

// `packs` is all of the child's packs, from `put_off`, and `mailed_on` is what the home tutor has
// reported.
pub fn standing(
  pack: Pack,
  mailed_on: Date?,
  packs: [Pack],
  runs: [Run],
  calendar: Calendar,
  today: Date,
) -> Standing {
  // Whatever is reported, work isn't late in any way before one plane could have delivered it and a
  // later one brought it back.
  claim if result.progress is :overdue | :missing {
    any back in runs {
      follows_delivery(back, pack, runs) and back.returns_on < today
    }
  }

  // Work is overdue only if one plane could have delivered it, a later one could have picked it up
  // once the child had had time for it, and that one's bag was at the school before today.
  claim if result.progress is :overdue {
    any out in runs {
      any back in runs {
        out.closes_on >= pack.packed_on
          and back.lands_on > out.lands_on
          and calendar.days_between(out.lands_on, back.lands_on) >= pack.study_days
          and back.lands_on >= pack.finish_by
          and back.returns_on < today
      }
    }
  }

  // A family that has mailed its work isn't blamed for the mail, nor the mail before it's late.
  claim if mailed_on is not none { result.progress is :traveling | :missing }
  claim if result.progress is :missing {
    mailed_on is some(mailed)
      and any back in runs { back.lands_on >= mailed and back.returns_on < today }
  }

  // Mailed work is due back with the first plane that could have taken it, if there is one.
  claim if mailed_on is some(mailed) {
    match result.due_back_on {
      some(due) => any back in runs {
        back.returns_on == due and could_take(back, mailed, pack, runs) and every other in runs {
          if could_take(other, mailed, pack, runs) { back.lands_on <= other.lands_on }
        }
      }
      none => every back in runs { not could_take(back, mailed, pack, runs) }
    }
  }

  // Late work does show, from the day after the one that's given for it.
  claim (result.progress is :overdue | :missing)
    == (result.due_back_on is some(due) and due < today)

  out = run_out(runs, pack.packed_on)
  expected = if out is some(run) {
    run_back(runs, finish_day(pack, run, packs, runs, calendar))
  } else {
    none
  }

  // The plane that delivers a pack can't also take it away, whenever it's reported mailed.
  carrier = if mailed_on is some(day) and out is some(run) {
    run_back(runs, max(day, days_after(run.lands_on, 1)))
  } else {
    expected
  }

  is_late = carrier is some(run) and run.returns_on < today

  progress: Progress = if mailed_on is not none {
    if is_late { :missing } else { :traveling }
  } else if is_late {
    :overdue
  } else if has_landed(expected, today) {
    :traveling
  } else if has_landed(out, today) {
    :with_child
  } else {
    :outbound
  }

  Standing {
    progress,
    lands_on: out?.lands_on,
    mail_by: expected?.lands_on,
    due_back_on: carrier?.returns_on,
  }
}

fn has_landed(run: Run?, today: Date) -> Bool { run is some(known) and known.lands_on <= today }

// A plane that could have had the pack on board lands before `back` does.
spec fn follows_delivery(back: Run, pack: Pack, runs: [Run]) -> Bool {
  any out in runs {
    out.closes_on >= pack.packed_on and out.lands_on < back.lands_on
  }
}

spec fn could_take(back: Run, mailed_on: Date, pack: Pack, runs: [Run]) -> Bool {
  back.lands_on >= mailed_on and follows_delivery(back, pack, runs)
}
