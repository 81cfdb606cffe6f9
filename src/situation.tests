// Helpers for the tests of packs and warnings on plain values.
import ./days { march, planes }
import ./proposals { Proposal, propose }
import ./tracking { Workload }

// It's March 1, and the child has a plan of forty units that each take three days.
pub fn new_child(landings: [Int]) -> Situation {
  Situation {
    today: march(1),
    runs: planes(landings),
    calendar: Calendar(),
    packs: [],
    resend_days: 0,
    plan: List.filled_by(40, id => Candidate { id, prerequisites: [], days: 3 }),
    cleared: Set(),
    spare_days: 7,
  }
}

pub fn next_for(child: Situation) -> Proposal { propose(child) else panic("a bag is open") }

pub fn pack_next(edit child: Situation) {
  next = next_for(child)
  for unit in next.units { child.cleared.add(unit.id) }
  child.packs.push(Pack {
    packed_on: next.packed_on,
    study_days: next.study_days,
    finish_by: next.preview_day,
    work: Workload { open_days: next.study_days },
  })
}
