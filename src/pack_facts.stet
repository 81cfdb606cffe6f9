// What the planes and the reports say about when a pack's time starts. The breaks have no part in
// it, so a snapshot from the day of packing is enough to work out the pack's day for any calendar.
//
// A pack is known here by its position among all of the child's packs, where the oldest is 0.
import json { Json }
import time { Date }
import ./deadlines { SavedPack }
import ./mail { Run, run_out }

// The facts about one pack.
pub data Facts {
  lands_on: Date?,     // none if it has no plane, or was taken back
  days_landing: Size,  // its study days, and those of earlier packs on the same plane

  // The earlier packs' work that was done or dropped since the pack before this one was made.
  closed: List<ClosedWork> = [],
}

// Some days' work from the pack at `position`.
pub data ClosedWork { position: Size, days: Size }

// The facts about each pack, by what's known now.
pub fn as_now_known(saved: [SavedPack], runs: [Run]) -> List<Facts> {
  claim result.size == saved.size
  claim every at, facts in result {
    facts.lands_on == plane_of(saved[at], runs)
      and facts.days_landing == days_on_plane(saved[..at + 1], runs, facts.lands_on)
  }

  var found = List<Facts>(), days_landing = Map<Date?, Int>()
  for at, landing in mail.landings(runs, saved.map(pack => pack.packed_on)) {
    invariant every plane: Date? {
      (days_landing.get(plane) else 0) == days_on_plane(saved[..at], runs, plane)
    }

    lands_on = if saved[at].is_taken_back { none } else { landing }
    days_landing.get_or_insert(lands_on, 0) += saved[at].study_days
    found.push(Facts { lands_on, days_landing: days_landing[lands_on] })
  }

  // Closed work is noted with the first later pack that was made on or after that day.
  for at, pack in saved {
    for item in pack.work {
      if item.days == 0 { continue }
      closed_on = item.history.closed_on() else continue
      gap = saved[at + 1..].find_where(later => later.packed_on >= closed_on) else continue
      edit closed = found[at + 1 + gap].closed
      if closed.last()?.position != at { closed.push(ClosedWork { position: at, days: 0 }) }
      closed[closed.size - 1].days += item.days
    }
  }

  found
}

// What was known when a pack was made: the facts about each pack from position `first` up to that
// one. Those before `first` were still as the earlier snapshots have them, so it usually has only
// its own pack's.
pub data Snapshot { first: Size, facts: List<Facts> }

// The snapshot to save with the last of the packs.
pub fn take_snapshot(saved: [SavedPack], runs: [Run]) -> Snapshot {
  var on_record = Map<Int, Facts>()
  for pack in saved {
    snapshot = pack.snapshot else continue
    for offset, facts in snapshot.facts { on_record[snapshot.first + offset] = facts }
  }

  now = as_now_known(saved, runs)
  var first: Size = 0
  while first < saved.size - 1 and on_record.get(first) == now[first] { first += 1 }
  Snapshot { first, facts: copy now[first..] }
}

// ## How a snapshot is saved
// It's just a list of facts, which ends with those of its own pack. Closed work is saved as pairs.

pub data SavedFacts { lands_on: Date?, days_landing: Size, closed: List<(Size, Size)> = [] }
pub SavedFacts is Json

pub fn Snapshot.to_saved(self) -> List<SavedFacts> {
  @facts.map(facts => SavedFacts {
    lands_on: facts.lands_on,
    days_landing: facts.days_landing,
    closed: facts.closed.map(closed => (closed.position, closed.days)),
  })
}

// A pack from before there were breaks has an empty list, and so no snapshot.
pub fn Snapshot.from_saved(list: [SavedFacts], own_position: Size) -> Snapshot? {
  if list.is_empty() { return none }
  facts = list.map(saved => Facts {
    lands_on: saved.lands_on,
    days_landing: saved.days_landing,
    closed: saved.closed.map(((position, days)) => ClosedWork { position, days }),
  })

  Snapshot { first: own_position + 1 - list.size, facts }
}

// ## What the claims mean by a pack's plane

pub spec fn plane_of(pack: SavedPack, runs: [Run]) -> Date? {
  if pack.is_taken_back { none } else { run_out(runs, pack.packed_on)?.lands_on }
}

pub spec fn days_on_plane(saved: [SavedPack], runs: [Run], lands_on: Date?) -> Int {
  saved.sum(pack => if plane_of(pack, runs) == lands_on { pack.study_days } else { 0 })
}
