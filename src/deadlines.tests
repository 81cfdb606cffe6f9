import ./days { march, planes }
import ./tracking { History }

// Ten days' work, packed for the plane on the 4th.
fn ten_days() -> Pack {
  Pack { packed_on: march(1), study_days: 10, finish_by: march(14) }
}

fn on_day(today: Int, runs: [Run], mailed_on: Date? = none) -> Standing {
  standing(ten_days(), mailed_on, runs, Calendar(), march(today))
}

test "unreported work is overdue the day after its bag reaches the school" {
  runs = planes([25, 4, 18, 11])
  expect [3, 4, 17, 18, 22, 23].map(today => on_day(today, runs).progress)
    == [:outbound, :with_child, :with_child, :traveling, :traveling, :overdue]
  expect on_day(1, runs) == Standing {
    progress: :outbound,
    lands_on: march(4),
    mail_by: march(18),
    due_back_on: march(22),
  }
}

test "mailed work travels until its own bag is in, and then it's missing" {
  runs = planes([4, 11, 18, 25])
  expect on_day(15, runs, march(11)).progress == :traveling
  expect on_day(16, runs, march(11)).progress == :missing
  expect on_day(29, runs, march(19)).progress == :traveling
  expect on_day(99, runs, march(26)).progress == :traveling
}

test "mailed work waits for a plane to deliver its pack, and then for another" {
  expect [1, 4, 11].map(day => on_day(1, planes([18, 11, 4]), march(day)).due_back_on)
    == [march(15), march(15), march(15)]

  // The bag for the plane on the 2nd had closed.
  for runs in [planes([2]), planes([2, 4])] {
    found = on_day(99, runs, march(1))
    expect found.progress == :traveling and found.due_back_on is none
  }
}

test "work waits for as long as no plane comes" {
  expect on_day(9999, []).progress == :outbound
  expect on_day(9999, planes([4, 11])).progress == :with_child
  expect on_day(1, planes([4, 11, 90])).due_back_on == march(94)
  expect on_day(1, planes([11, 18, 25])).mail_by == march(25)
}

// How each pack stands on the 1st, with nothing reported.
fn standings(packs: [Pack], runs: [Run]) -> List<Standing> {
  put_off(packs.map(pack => Packed { pack, work: [] }), runs, Calendar())
    .map(pack => standing(pack, none, runs, Calendar(), march(1)))
}

test "a pack that's held up until the next one lands gets time for both" {
  second = Pack { packed_on: march(8), study_days: 7, finish_by: march(21) }
  packs = [ten_days(), second]
  expect standings(packs, planes([4, 11, 18, 25, 32]))[1].mail_by == march(25)
  expect standings(packs, planes([11, 18, 25, 32])).all(found => found.mail_by == march(32))
}

test "a pack doesn't wait for one on a later plane, even if the clock went back between them" {
  later = Pack { packed_on: march(3), study_days: 7, finish_by: march(18) }
  expect standings([later, ten_days()], planes([4, 11, 18, 25, 32]))[1].mail_by == march(18)
}

test "a delay carries over only as far as the earlier work was still in hand" {
  // The first pack was to land on the 4th, and landed on the 11th.
  second = Packed {
    pack: Pack { packed_on: march(15), study_days: 3, finish_by: march(21) },
    work: [],
  }

  for (history, finish_by) in [
    (History { kind: :work }, 24),
    (History { kind: :work, mailed_on: march(16) }, 24),
    (History { kind: :work, mailed_on: march(15) }, 21),
    (History { kind: :work, excused_on: march(15) }, 21),
    (History { kind: :work, lost_on: march(12), returned_on: march(29) }, 24),
    (History { kind: :work, excused_on: march(12), returned_on: march(29) }, 24),
  ] {
    first = Packed { pack: ten_days(), work: [Work { days: 10, history }] }
    expect put_off([first, second], planes([11, 18, 25]), Calendar()).map(pack => pack.finish_by)
      == [march(21), march(finish_by)]
  }
}

type Near = Int where 0 <= it <= 40

// Follows one pack a day at a time, as a child who is never late would send it back.
test "work is overdue exactly when a punctual child's would be in" (
  landings: List<Near>,
  packed: Near,
  study_days: Near,
  promised: Near,
  today: Near,
) {
  var landed: Int? = none, back: Int? = none
  for day in 0..=40 {
    if not landings.has(day) or back is not none { continue }
    if landed is some(since) {
      if day - since >= study_days and day >= promised { back = day + 4 }
    } else if day - 2 >= packed {
      landed = day
    }
  }

  pack = Pack { packed_on: march(packed), study_days, finish_by: march(promised) }
  found = standing(pack, none, planes(landings), Calendar(), march(today))
  expect found.due_back_on == back.map(day => march(day))
  expect (found.progress is :overdue) == (back is some(day) and today > day)
}

test "canceling a plane never makes work due sooner" (
  landings: List<Near>,
  canceled: Near,
  packed: List<(Near, Near)>,
) {
  packs = packed
    .sorted_by(((day, _)) => day)
    .map(((day, study_days)) => Pack { packed_on: march(day), study_days, finish_by: march(day) })

  before = standings(packs, planes(landings))
  for at, after in standings(packs, planes(landings.filter(day => day != canceled))) {
    if after.due_back_on is some(later) {
      expect before[at].due_back_on is some(due) and due <= later
    }
  }
}
