// Works out the day by which each of a child's packs should be finished.
//
// A pack is saved with the day that its family is promised, and with a snapshot of what was known
// (`to_save`). Its day is then worked out afresh for each request (`as_they_stand`). That starts
// from the promised day, and each of these steps can only put it off:
// 1. A pack from before there were snapshots gets time for those that were ahead of it in its bag.
// 2. Any other gets the day that it would have been promised if today's breaks had been known.
// 3. Every pack gets time for its whole bag, after the work in hand, by all that's known now.
//
// The work is to be mailed on the first plane from that day on (`Pack.ready_on`), and lateness.stet
// says how each item stands by that.
import time { Date }
import ./backlog { Backlog }
import ./dates { days_after }
import ./mail { Run }
import ./pack_facts { Snapshot, days_on_plane, plane_of }
import ./study { Calendar }
import ./tracking { Work, Workload }

// A pack as it's on record, with all of its items. A list of these is always all of one child's,
// oldest first. One that's taken back has no items and never lands, but it keeps its position,
// which the snapshots of later packs go by.
pub data SavedPack {
  packed_on: Date,
  study_days: Size,    // how long its work takes
  promised_day: Date,  // the day to finish it that it was made with
  work: List<Work> = [],
  snapshot: Snapshot? = none,  // A pack from before there were breaks has none.
  is_taken_back: Bool = false,
}

// A pack as it stands today. `finish_by` is the day after the last that its work may take.
pub data Pack { packed_on: Date, study_days: Size, finish_by: Date, work: Workload = Workload {} }

// Each of the packs as it stands, in the same position, or none if it's taken back.
pub fn as_they_stand(saved: [SavedPack], runs: [Run], calendar: Calendar) -> List<Pack?> {
  claim result.size == saved.size

  // Its day isn't brought forward, and it's otherwise as it was packed.
  claim every at, made in saved {
    match result[at] {
      none => made.is_taken_back
      some(pack) => not made.is_taken_back
        and pack.finish_by >= made.promised_day
        and (pack.packed_on, pack.study_days) == (made.packed_on, made.study_days)
    }
  }

  // Each pack that goes has time for all the work on its plane.
  claim every at, made in saved {
    if plane_of(made, runs) is some(lands_on) {
      result[at] is some(pack)
        and pack.finish_by >= lands_on
        and calendar.days_between(lands_on, pack.finish_by) >= days_on_plane(saved, runs, lands_on)
    }
  }

  days = finish_days(saved, runs, calendar)
  List.filled_by(saved.size, at => saved[at].with_day(days[at]))
}

fn SavedPack.with_day(self, finish_by: Date) -> Pack? {
  if @is_taken_back { return none }
  Pack { packed_on: @packed_on, study_days: @study_days, finish_by, work: Workload.of(@work) }
}

// The promised day and the snapshot for a new pack. That day is the preview's, or later if the rest
// of its bag needs it, so that the pack keeps that time whatever becomes of the others.
pub fn to_save(
  earlier: [SavedPack],
  packed_on: Date,
  study_days: Size,
  preview_day: Date,
  runs: [Run],
  calendar: Calendar,
) -> (Date, Snapshot) {
  var saved = earlier + [SavedPack { packed_on, study_days, promised_day: preview_day }]
  snapshot = pack_facts.take_snapshot(saved, runs)
  saved[earlier.size].snapshot = snapshot
  (finish_days(saved, runs, calendar)[earlier.size], snapshot)
}

// The first day on which a plane can pick up the pack's work, if it lands with `out`.
pub fn Pack.ready_on(self, out: Run, calendar: Calendar) -> Date {
  claim result >= @finish_by and result > out.lands_on
  claim calendar.days_between(out.lands_on, result) >= @study_days

  done_on = calendar.finish(out.lands_on, @study_days)
  max(max(@finish_by, done_on), days_after(out.lands_on, 1))
}

// ## The three steps
// Each takes the packs' days so far. The order matters, since a pack's day is also how long it can
// keep later packs waiting.

fn finish_days(saved: [SavedPack], runs: [Run], calendar: Calendar) -> List<Date> {
  var days = saved.map(pack => pack.promised_day)
  allow_for_older_bags(edit days, saved, runs, calendar)
  allow_for_late_breaks(edit days, saved, calendar)
  allow_for_what_is_now_known(edit days, saved, runs, calendar)
  days
}

// A pack with no snapshot has no record of what was ahead of it in its bag. But none could be taken
// back in those days, so it was made with time for all of them.
fn allow_for_older_bags(
  edit days: List<Date>,
  saved: [SavedPack],
  runs: [Run],
  calendar: Calendar,
) {
  require days.size == saved.size
  claim is_none_sooner(days, old days)

  last = saved.find_last_where(pack => pack.snapshot is none) else return
  as_made = saved[..last + 1].map(pack => SavedPack {
    packed_on: pack.packed_on,
    study_days: pack.study_days,
    promised_day: pack.promised_day,
  })

  for at, facts in pack_facts.as_now_known(as_made, runs) {
    if saved[at].snapshot is none and facts.lands_on is some(lands_on) {
      days[at] = max(days[at], calendar.finish(lands_on, facts.days_landing))
    }
  }
}

// Makes each pack again from its snapshot, with today's calendar. What's now known of the planes
// and the reports isn't enough for that, since it may be that the child could have started sooner
// than was thought.
fn allow_for_late_breaks(edit days: List<Date>, saved: [SavedPack], calendar: Calendar) {
  require days.size == saved.size
  claim is_none_sooner(days, old days)

  // `backlogs[n]` is what the first n packs leave, by the snapshots so far.
  var backlogs: List<Backlog> = [Backlog()]
  for own, pack in saved {
    snapshot = pack.snapshot else continue
    backlogs.truncate(snapshot.first + 1)
    for offset, facts in snapshot.facts {
      at = snapshot.first + offset
      var backlog = copy backlogs[at]
      bag_day = backlog.add(at, saved[at], days[at], facts, calendar)
      backlogs.push(backlog)
      if at == own and bag_day is some(day) { days[at] = max(days[at], day) }
    }
  }
}

// Since a pack was made, the office may have heard of a plane, a report may have been undone, or
// another pack may have joined it in its bag.
fn allow_for_what_is_now_known(
  edit days: List<Date>,
  saved: [SavedPack],
  runs: [Run],
  calendar: Calendar,
) {
  require days.size == saved.size
  claim is_none_sooner(days, old days)
  claim every at, pack in saved {
    if plane_of(pack, runs) is some(lands_on) {
      days[at] >= lands_on
        and calendar.days_between(lands_on, days[at]) >= days_on_plane(saved, runs, lands_on)
    }
  }

  // When the child can be through each pack, and those that are ahead of it in its bag.
  now = pack_facts.as_now_known(saved, runs)
  var backlog = Backlog(), bag_days = List<Date?>()
  for at, facts in now {
    invariant every done, bag_day in bag_days {
      if now[done].lands_on is some(lands_on) {
        bag_day is some(day)
          and day >= lands_on
          and calendar.days_between(lands_on, day) >= now[done].days_landing
      }
    }

    bag_days.push(backlog.add(at, saved[at], days[at], facts, calendar))
  }

  // Children open a bag in any order, so a pack also puts off those that were in its bag already.
  var by_plane = Map<Date?, Date>()
  for at, bag_day in reverse bag_days {
    invariant every plane: Date {
      match by_plane.get(plane) {
        some(found) => calendar.days_between(plane, found) >= days_on_plane(saved, runs, plane)
        none => days_on_plane(saved[..at], runs, plane) == days_on_plane(saved, runs, plane)
      }
    }

    invariant every done in at..saved.size {
      if now[done].lands_on is some(lands_on) {
        days[done] >= lands_on
          and calendar.days_between(lands_on, days[done]) >= days_on_plane(saved, runs, lands_on)
      }
    }

    day = bag_day else continue
    edit latest = by_plane.get_or_insert(now[at].lands_on, day)
    latest = max(latest, day)
    days[at] = max(days[at], latest)
  }
}

spec fn is_none_sooner(days: [Date], before: [Date]) -> Bool {
  days.size == before.size and every at, day in days { day >= before[at] }
}
