// Works out the day by which each of a child's packs should be finished.
import json { Json }
import sql { Row }
import time { Date }
import ./mail { Run, days_after, run_out }
import ./study { Calendar }
import ./tracking { Work }

// `study_days` is how long the pack's work takes. `finish_by` is when the child was expected to be
// through it, as worked out on the day that it was packed.
pub data Pack { packed_on: Date, study_days: Size, finish_by: Date }
pub Pack is Row

// A pack, all of its items, and the `news` that was saved with it. A pack from before there were
// breaks has none. One that's taken back has no items and never lands, but it keeps its position,
// which the news of later packs goes by.
pub data Packed {
  pack: Pack,
  work: List<Work>,
  news: List<Start> = [],
  is_taken_back: Bool = false,
}

// All that the planes and the reports have to say about when a pack's time starts.
pub data Start {
  lands_on: Date?,
  days_landing: Size,  // its study days, and those of earlier packs on the same plane

  // The work that was done or dropped since the pack before it was made, as the position of an
  // earlier pack and a number of days.
  closed: List<(Size, Size)> = [],
}

pub Start is Json

fn starts(sent: [Packed], runs: [Run]) -> List<Start> {
  claim result.size == sent.size
  claim every at, start in result {
    start.lands_on == plane_of(sent[at], runs)
      and start.days_landing == days_on_plane(sent[..at + 1], runs, start.lands_on)
  }

  var found = List<Start>(), days_landing = Map<Date?, Int>()
  for at, landing in mail.landings(runs, sent.map(packed => packed.pack.packed_on)) {
    invariant every plane: Date? {
      (days_landing.get(plane) else 0) == days_on_plane(sent[..at], runs, plane)
    }

    lands_on = if sent[at].is_taken_back { none } else { landing }
    days_landing.get_or_insert(lands_on, 0) += sent[at].pack.study_days
    found.push(Start { lands_on, days_landing: days_landing[lands_on] })
  }

  for at, packed in sent {
    for item in packed.work {
      if item.days == 0 { continue }
      closed_on = item.history.closed_on() else continue
      gap = sent[at + 1..].find_where(later => later.pack.packed_on >= closed_on) else continue
      edit closed = found[at + 1 + gap].closed
      if closed.last() is not some((last, _)) or last != at { closed.push((at, 0)) }
      closed[closed.size - 1].1 += item.days
    }
  }

  found
}

spec fn plane_of(packed: Packed, runs: [Run]) -> Date? {
  if packed.is_taken_back { none } else { run_out(runs, packed.pack.packed_on)?.lands_on }
}

spec fn days_on_plane(sent: [Packed], runs: [Run], lands_on: Date?) -> Int {
  sent.sum(packed => if plane_of(packed, runs) == lands_on { packed.pack.study_days } else { 0 })
}

// What to save of the `next` pack. Its day is the one that the family will see, which has time for
// the rest of its bag too, so that it keeps that time whatever becomes of them.
pub fn to_save(sent: [Packed], next: Pack, runs: [Run], calendar: Calendar) -> (Pack, List<Start>) {
  next_news = news(sent, next, runs)
  packs = put_off(sent + [Packed { pack: next, work: [], news: next_news }], runs, calendar)
  (packs[sent.size], next_news)
}

// What's needed to work out the `next` pack's day again for another calendar. That's the start of
// every pack up to it, leaving off the oldest ones that are as they were saved. It's usually just
// its own.
fn news(sent: [Packed], next: Pack, runs: [Run]) -> List<Start> {
  var saved = Map<Int, Start>()
  for last, packed in sent {
    for at, start in packed.news { saved[last + 1 - packed.news.size + at] = start }
  }

  now = starts(sent + [Packed { pack: next, work: [] }], runs)
  var same: Size = 0
  while same < sent.size and saved.get(same) == now[same] { same += 1 }
  copy now[same..]
}

// A pack with no news has no record of what was ahead of it in its bag. But none could be taken
// back in those days, so it was made with time for all of them.
fn as_made(sent: [Packed], runs: [Run], calendar: Calendar) -> List<Pack> {
  claim result.size == sent.size
  claim every at, pack in result { is_put_off(pack, sent[at].pack) }

  var packs = sent.map(packed => packed.pack)
  last = sent.find_last_where(packed => packed.news.is_empty()) else return packs
  for at, start in starts(packs[..last + 1].map(pack => Packed { pack, work: [] }), runs) {
    if sent[at].news.is_empty() and start.lands_on is some(day) {
      packs[at].finish_by = max(packs[at].finish_by, calendar.finish(day, start.days_landing))
    }
  }

  packs
}

// Gives each pack the day that it would have been packed with if `calendar` had been known, where
// that's later. What's now known of the planes and the reports isn't enough for that, since it may
// be that the child could have started sooner than was thought.
fn as_if_known(sent: [Packed], runs: [Run], calendar: Calendar) -> List<Pack> {
  claim result.size == sent.size
  claim every at, pack in result { is_put_off(pack, sent[at].pack) }

  // `backlogs[n]` is what the first n packs leave, by the news so far.
  var packs = as_made(sent, runs, calendar), backlogs: List<Backlog> = [Backlog {}]
  for last, packed in sent {
    first = last + 1 - packed.news.size
    backlogs.truncate(first + 1)
    for at in first..=last {
      var backlog = copy backlogs[at]
      bag_day = backlog.add(at, packs[at], packed.news[at - first], calendar)
      backlogs.push(backlog)
      if at == last and bag_day is some(day) { packs[at].finish_by = max(packs[at].finish_by, day) }
    }
  }

  packs
}

// Its day isn't brought forward, and nothing else about it changes.
spec fn is_put_off(pack: Pack, made: Pack) -> Bool {
  pack.finish_by >= made.finish_by and pack == Pack { ..made, finish_by: pack.finish_by }
}

// Works out each `finish_by` again from what's now known of the day of packing, since the office
// may have heard of a plane or a break, or a report may have been undone. The packs are oldest
// first.
pub fn put_off(sent: [Packed], runs: [Run], calendar: Calendar) -> List<Pack> {
  claim result.size == sent.size
  claim every at, pack in result { is_put_off(pack, sent[at].pack) }

  // Each pack that goes has time for all the work on its plane.
  claim every at, pack in result {
    if plane_of(sent[at], runs) is some(lands_on) {
      pack.finish_by >= lands_on
        and calendar.days_between(lands_on, pack.finish_by) >= days_on_plane(sent, runs, lands_on)
    }
  }

  now = starts(sent, runs)
  var packs = as_if_known(sent, runs, calendar), backlog = Backlog {}, bag_days = List<Date?>()
  for at, start in now {
    invariant every done, bag_day in bag_days {
      if now[done].lands_on is some(lands_on) {
        bag_day is some(day)
          and day >= lands_on
          and calendar.days_between(lands_on, day) >= now[done].days_landing
      }
    }

    bag_days.push(backlog.add(at, packs[at], start, calendar))
  }

  // Children open a bag in any order, so a pack also puts off those that were in its bag already.
  var by_plane = Map<Date?, Date>()
  for at, bag_day in reverse bag_days {
    invariant every plane: Date {
      match by_plane.get(plane) {
        some(found) => calendar.days_between(plane, found) >= days_on_plane(sent, runs, plane)
        none => days_on_plane(sent[..at], runs, plane) == days_on_plane(sent, runs, plane)
      }
    }

    invariant every done in at..sent.size {
      if now[done].lands_on is some(lands_on) {
        packs[done].finish_by >= lands_on
          and calendar.days_between(lands_on, packs[done].finish_by)
            >= days_on_plane(sent, runs, lands_on)
      }
    }

    day = bag_day else continue
    edit latest = by_plane.get_or_insert(now[at].lands_on, day)
    latest = max(latest, day)
    packs[at].finish_by = max(packs[at].finish_by, latest)
  }

  packs
}

data Earlier { at: Size, left: Commitment }

// The packs that a child may still be working on.
type Backlog { packs: List<Earlier> = [] }

// Puts the pack in its bag. Returns when the child can be through that bag so far, after the work
// from earlier planes that was left when the pack was made, or none if it has no plane. The packs
// come in order, so this forgets those that are over.
fn Backlog.add(edit self, at: Size, pack: Pack, start: Start, calendar: Calendar) -> Date? {
  claim if start.lands_on is some(lands_on) {
    result is some(day)
      and day >= lands_on
      and calendar.days_between(lands_on, day) >= start.days_landing
  }

  for (closed_at, days) in start.closed {
    edit earlier = @packs.first_where(earlier => earlier.at == closed_at) else continue
    earlier.left.days -= days
  }

  lands_on = try start.lands_on
  @packs.retain(earlier => earlier.left.days > 0 and earlier.left.due_on > pack.packed_on)
  in_hand = @packs.map(earlier => earlier.left).filter(left => left.lands_on < lands_on)
  starts_on = max(lands_on, free_day(in_hand, pack.packed_on, calendar))
  all_done_on = calendar.finish(starts_on, start.days_landing)

  @packs.push(Earlier {
    at,
    left: Commitment { lands_on, days: pack.study_days, due_on: pack.finish_by },
  })

  for edit earlier in @packs {
    if earlier.left.lands_on == lands_on {
      earlier.left.due_on = max(earlier.left.due_on, all_done_on)
    }
  }

  all_done_on
}

// What's left of one pack, which may take until it's due.
pub data Commitment { lands_on: Date, days: Size, due_on: Date }

// When a child who starts on `day` is through all of the work, which is in the order that it lands.
pub fn free_day(in_hand: [Commitment], day: Date, calendar: Calendar) -> Date {
  var free = day
  for work in in_hand {
    free = max(free, min(calendar.finish(max(free, work.lands_on), work.days), work.due_on))
  }

  free
}

// The day by which a pack that lands with `out` should be finished. A late plane or a break can put
// it off, but nothing brings it ahead of the day that the family was first given.
pub fn finish_day(pack: Pack, out: Run, calendar: Calendar) -> Date {
  claim result >= pack.finish_by and result > out.lands_on
  claim calendar.days_between(out.lands_on, result) >= pack.study_days

  done_on = calendar.finish(out.lands_on, pack.study_days)
  max(max(pack.finish_by, done_on), days_after(out.lands_on, 1))
}
