fn week(id: Int, needs: [Int] = []) -> Candidate {
  Candidate { id, prerequisites: copy needs, days: 7 }
}

fn chosen_ids(plan: [Candidate], cleared: [Int], wanted_days: Int) -> List<Int> {
  choose(plan, Set.of(cleared), wanted_days).map(unit => unit.id)
}

test "units are taken in the plan's order until there's enough work" {
  plan = [week(3), week(1), week(2)]
  expect chosen_ids(plan, [], 0).is_empty()
  expect chosen_ids(plan, [], 7) == [3]
  expect chosen_ids(plan, [], 8) == [3, 1]
  expect chosen_ids(plan, [1], 99) == [3, 2]
}

test "a unit waits for its prerequisites, and then takes its place in the plan" {
  plan = [week(2, needs: [1]), week(1), week(3), week(5, needs: [1, 4])]
  expect chosen_ids(plan, [], 99) == [1, 2, 3]
  expect chosen_ids(plan, [4], 99) == [1, 2, 3, 5]
}

test "units that need each other are never packed, and a repeat is packed once" {
  expect chosen_ids([week(1, needs: [2]), week(2, needs: [1]), week(3), week(3)], [], 99) == [3]
}
