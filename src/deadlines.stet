// Works out the day by which each of a child's packs should be finished.
import sql { Row }
import time { Date }
import ./backlog { Backlog }
import ./mail { Run, days_after }
import ./pack_facts { Facts, Snapshot, days_on_plane, plane_of }
import ./study { Calendar }
import ./tracking { Work }

// `study_days` is how long the pack's work takes. `finish_by` is when the child was expected to be
// through it, as worked out on the day that it was packed.
pub data Pack { packed_on: Date, study_days: Size, finish_by: Date }
pub Pack is Row

// A pack, all of its items, and the snapshot that was saved with it. A pack from before there were
// breaks has none. One that's taken back has no items and never lands, but it keeps its position,
// which the snapshots of later packs go by.
pub data Packed {
  pack: Pack,
  work: List<Work>,
  snapshot: Snapshot? = none,
  is_taken_back: Bool = false,
}

// What to save of the `next` pack. Its day is the one that the family will see, which has time for
// the rest of its bag too, so that it keeps that time whatever becomes of them.
pub fn to_save(sent: [Packed], next: Pack, runs: [Run], calendar: Calendar) -> (Pack, Snapshot) {
  var all = sent + [Packed { pack: next, work: [] }]
  snapshot = pack_facts.take_snapshot(all, runs)
  all[sent.size].snapshot = snapshot
  (put_off(all, runs, calendar)[sent.size], snapshot)
}

// A pack with no snapshot has no record of what was ahead of it in its bag. But none could be taken
// back in those days, so it was made with time for all of them.
fn as_made(sent: [Packed], runs: [Run], calendar: Calendar) -> List<Pack> {
  claim result.size == sent.size
  claim every at, pack in result { is_put_off(pack, sent[at].pack) }

  var packs = sent.map(packed => packed.pack)
  last = sent.find_last_where(packed => packed.snapshot is none) else return packs
  for at, facts in pack_facts.as_now_known(
    packs[..last + 1].map(pack => Packed { pack, work: [] }),
    runs,
  ) {
    if sent[at].snapshot is none and facts.lands_on is some(day) {
      packs[at].finish_by = max(packs[at].finish_by, calendar.finish(day, facts.days_landing))
    }
  }

  packs
}

// Gives each pack the day that it would have been packed with if `calendar` had been known, where
// that's later. What's now known of the planes and the reports isn't enough for that, since it may
// be that the child could have started sooner than was thought.
fn as_if_known(sent: [Packed], runs: [Run], calendar: Calendar) -> List<Pack> {
  claim result.size == sent.size
  claim every at, pack in result { is_put_off(pack, sent[at].pack) }

  // `backlogs[n]` is what the first n packs leave, by the snapshots so far.
  var packs = as_made(sent, runs, calendar), backlogs: List<Backlog> = [Backlog()]
  for last, packed in sent {
    snapshot = packed.snapshot else continue
    backlogs.truncate(snapshot.first + 1)
    for offset, facts in snapshot.facts {
      at = snapshot.first + offset
      var backlog = copy backlogs[at]
      bag_day = backlog.add(at, packs[at], facts, calendar)
      backlogs.push(backlog)
      if at == last and bag_day is some(day) { packs[at].finish_by = max(packs[at].finish_by, day) }
    }
  }

  packs
}

// Its day isn't brought forward, and nothing else about it changes.
spec fn is_put_off(pack: Pack, made: Pack) -> Bool {
  pack.finish_by >= made.finish_by and pack == Pack { ..made, finish_by: pack.finish_by }
}

// Works out each `finish_by` again from what's now known of the day of packing, since the office
// may have heard of a plane or a break, or a report may have been undone. The packs are oldest
// first.
pub fn put_off(sent: [Packed], runs: [Run], calendar: Calendar) -> List<Pack> {
  claim result.size == sent.size
  claim every at, pack in result { is_put_off(pack, sent[at].pack) }

  // Each pack that goes has time for all the work on its plane.
  claim every at, pack in result {
    if plane_of(sent[at], runs) is some(lands_on) {
      pack.finish_by >= lands_on
        and calendar.days_between(lands_on, pack.finish_by) >= days_on_plane(sent, runs, lands_on)
    }
  }

  now = pack_facts.as_now_known(sent, runs)
  var packs = as_if_known(sent, runs, calendar), backlog = Backlog(), bag_days = List<Date?>()
  for at, facts in now {
    invariant every done, bag_day in bag_days {
      if now[done].lands_on is some(lands_on) {
        bag_day is some(day)
          and day >= lands_on
          and calendar.days_between(lands_on, day) >= now[done].days_landing
      }
    }

    bag_days.push(backlog.add(at, packs[at], facts, calendar))
  }

  // Children open a bag in any order, so a pack also puts off those that were in its bag already.
  var by_plane = Map<Date?, Date>()
  for at, bag_day in reverse bag_days {
    invariant every plane: Date {
      match by_plane.get(plane) {
        some(found) => calendar.days_between(plane, found) >= days_on_plane(sent, runs, plane)
        none => days_on_plane(sent[..at], runs, plane) == days_on_plane(sent, runs, plane)
      }
    }

    invariant every done in at..sent.size {
      if now[done].lands_on is some(lands_on) {
        packs[done].finish_by >= lands_on
          and calendar.days_between(lands_on, packs[done].finish_by)
            >= days_on_plane(sent, runs, lands_on)
      }
    }

    day = bag_day else continue
    edit latest = by_plane.get_or_insert(now[at].lands_on, day)
    latest = max(latest, day)
    packs[at].finish_by = max(packs[at].finish_by, latest)
  }

  packs
}

// The day by which a pack that lands with `out` should be finished. A late plane or a break can put
// it off, but nothing brings it ahead of the day that the family was first given.
pub fn finish_day(pack: Pack, out: Run, calendar: Calendar) -> Date {
  claim result >= pack.finish_by and result > out.lands_on
  claim calendar.days_between(out.lands_on, result) >= pack.study_days

  done_on = calendar.finish(out.lands_on, pack.study_days)
  max(max(pack.finish_by, done_on), days_after(out.lands_on, 1))
}
