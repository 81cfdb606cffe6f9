import ./days { march, planes }

// Ten days' work, packed for the plane on the 4th.
fn ten_days() -> Pack {
  Pack { packed_on: march(1), study_days: 10, finish_by: march(14) }
}

fn on_day(today: Int, runs: [Run], mailed_on: Date? = none) -> Standing {
  standing(ten_days(), mailed_on, runs, Calendar(), march(today))
}

test "unreported work is overdue the day after its bag reaches the school" {
  runs = planes([25, 4, 18, 11])
  expect [3, 4, 17, 18, 22, 23].map(today => on_day(today, runs).progress)
    == [:outbound, :with_child, :with_child, :traveling, :traveling, :overdue]
  expect on_day(1, runs) == Standing {
    progress: :outbound,
    lands_on: march(4),
    mail_by: march(18),
    due_back_on: march(22),
  }
}

test "mailed work travels until its own bag is in, and then it's missing" {
  runs = planes([4, 11, 18, 25])
  expect on_day(15, runs, march(11)).progress == :traveling
  expect on_day(16, runs, march(11)).progress == :missing
  expect on_day(29, runs, march(19)).progress == :traveling
  expect on_day(99, runs, march(26)).progress == :traveling
}

test "mailed work waits for a plane to deliver its pack, and then for another" {
  expect [1, 4, 11].map(day => on_day(1, planes([18, 11, 4]), march(day)).due_back_on)
    == [march(15), march(15), march(15)]

  // The bag for the plane on the 2nd had closed.
  for runs in [planes([2]), planes([2, 4])] {
    found = on_day(99, runs, march(1))
    expect found.progress == :traveling and found.due_back_on is none
  }
}

test "work waits for as long as no plane comes" {
  expect on_day(9999, []).progress == :outbound
  expect on_day(9999, planes([4, 11])).progress == :with_child
  expect on_day(1, planes([4, 11, 90])).due_back_on == march(94)
  expect on_day(1, planes([11, 18, 25])).mail_by == march(25)
}

type Near = Int where 0 <= it <= 40

// Follows one pack a day at a time, as a child who is never late would send it back.
test "work is overdue exactly when a punctual child's would be in" (
  landings: List<Near>,
  packed: Near,
  study_days: Near,
  promised: Near,
  today: Near,
) {
  var landed: Int? = none, back: Int? = none
  for day in 0..=40 {
    if not landings.has(day) or back is not none { continue }
    if landed is some(since) {
      if day - since >= study_days and day >= promised { back = day + 4 }
    } else if day - 2 >= packed {
      landed = day
    }
  }

  pack = Pack { packed_on: march(packed), study_days, finish_by: march(promised) }
  found = standing(pack, none, planes(landings), Calendar(), march(today))
  expect found.due_back_on == back.map(day => march(day))
  expect (found.progress is :overdue) == (back is some(day) and today > day)
}
