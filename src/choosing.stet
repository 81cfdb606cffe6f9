// Chooses the new units for a pack.
import sql { Row }

// A unit in a child's plan. `days` is how long all of its work takes.
pub data Candidate { id: Int, prerequisites: List<Int>, days: Size }
pub Candidate is Row

// `cleared` has the units that the child has been sent or excused from.
fn Candidate.is_ready(self, cleared: Set<Int>) -> Bool {
  not cleared.has(@id) and @prerequisites.all(need => cleared.has(need))
}

// Takes the plan's first ready unit, again and again, until there's work for `wanted_days` or none
// is ready. A unit that's taken clears the way for those that need it.
pub fn choose(plan: [Candidate], cleared: Set<Int>, wanted_days: Int) -> List<Candidate> {
  // Each prerequisite has been sent or excused, or is ahead of its unit in this pack.
  claim every at, unit in result {
    every need in unit.prerequisites { cleared.has(need) or has_unit(result[..at], need) }
  }

  // The pack has only planned units, and none that the child has had or been excused from.
  claim every at, unit in result {
    plan.has(unit) and not cleared.has(unit.id) and not has_unit(result[..at], unit.id)
  }

  // A pack is short only if each unit that's left is waiting for a prerequisite.
  claim if result.sum(unit => unit.days) < wanted_days {
    every unit in plan {
      cleared.has(unit.id)
        or has_unit(result, unit.id)
        or any need in unit.prerequisites { not cleared.has(need) and not has_unit(result, need) }
    }
  }

  // It has no unit that it could do without.
  claim result.is_empty() or result[..result.size - 1].sum(unit => unit.days) < wanted_days

  var chosen = List<Candidate>(), now_cleared = copy cleared, days = 0
  while days < wanted_days {
    invariant days == chosen.sum(unit => unit.days)
    invariant every id: Int {
      now_cleared.has(id) == (cleared.has(id) or has_unit(chosen, id))
    }

    next = plan.first_where(unit => unit.is_ready(now_cleared)) else break
    now_cleared.add(next.id)
    days += next.days
    chosen.push(next)
  }

  chosen
}

pub spec fn has_unit(units: [Candidate], id: Int) -> Bool {
  any unit in units { unit.id == id }
}
