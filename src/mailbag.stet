// Gathers a child's packs into the bags that go out to the station.
import time { Date }
import ./deadlines { Pack }
import ./mail { run_out }
import ./situation { Situation, day_of }
import ./tracking { Part, Workload }

// The packs that land on one plane. Children open a bag in any order, so the forecast takes them as
// one.
pub data OutgoingBag {
  lands_on: Date,
  finish_by: Date,
  study_days: Size = 0,
  work: Workload = Workload {},
}

fn OutgoingBag.add(edit self, pack: Pack) {
  @finish_by = max(@finish_by, pack.finish_by)
  @study_days += pack.study_days
  @work.add(pack.work)
}

// A pack with no plane to take it is in none. The packs are oldest first, so those that share a
// plane are together.
pub fn gather(child: Situation) -> List<OutgoingBag> {
  // No open work is lost or counted twice, or lands before its plane.
  claim every day: Int {
    bagged_days(child, result, day) == open_days_landed(child, child.packs, day)
  }

  // The same goes for work that was dropped, and a bag has no more time than one of its packs.
  claim every plane: Date, day: Date {
    dropped_in_bags(result, plane, day) == dropped_in_packs(child, child.packs, plane, day)
  }

  claim every bag in result {
    any pack in child.packs {
      run_out(child.runs, pack.packed_on)?.lands_on == bag.lands_on
        and pack.finish_by == bag.finish_by
    }
  }

  landings = mail.landings(child.runs, child.packs.map(pack => pack.packed_on))
  var found = List<OutgoingBag>()
  for at, pack in child.packs {
    invariant every day: Int {
      bagged_days(child, found, day) == open_days_landed(child, child.packs[..at], day)
    }

    invariant every plane: Date, day: Date {
      dropped_in_bags(found, plane, day) == dropped_in_packs(child, child.packs[..at], plane, day)
    }

    lands_on = landings[at] else continue
    if found.last()?.lands_on != lands_on {
      found.push(OutgoingBag { lands_on, finish_by: pack.finish_by })
    }

    found[found.size - 1].add(pack)
  }

  found
}

// ## What the claims mean by the work that has landed

spec fn has_landed(child: Situation, pack: Pack, day: Int) -> Bool {
  any run in child.runs {
    run.closes_on >= pack.packed_on and day_of(child, run.lands_on) <= day
  }
}

pub spec fn open_days_landed(child: Situation, packs: [Pack], day: Int) -> Int {
  packs.sum(pack => if has_landed(child, pack, day) { pack.work.open_days } else { 0 })
}

pub spec fn bagged_days(child: Situation, bags: [OutgoingBag], day: Int) -> Int {
  bags.sum(bag => if day_of(child, bag.lands_on) <= day { bag.work.open_days } else { 0 })
}

pub spec fn days_before(parts: [Part], day: Date) -> Int {
  parts.sum(part => if part.on < day { part.days } else { 0 })
}

spec fn dropped_in_bags(bags: [OutgoingBag], plane: Date, day: Date) -> Int {
  bags.sum(bag => if bag.lands_on == plane { days_before(bag.work.dropped, day) } else { 0 })
}

spec fn dropped_in_packs(child: Situation, packs: [Pack], plane: Date, day: Date) -> Int {
  packs.sum(pack => {
    is_aboard = run_out(child.runs, pack.packed_on)?.lands_on == plane
    if is_aboard { days_before(pack.work.dropped, day) } else { 0 }
  })
}
