import ./days { march }
import ./deadlines { Pack }
import ./situation { new_child }
import ./tracking { History, Part, Work, Workload }

fn supply(lands_in: Int, days: Size, due_in: Int) -> Supply { Supply { lands_in, days, due_in } }

test "work that lands on the day that the last runs out leaves no gap" {
  expect first_idle_day([]) == 0
  expect first_idle_day([supply(-3, 5, 20), supply(5, 7, 20)]) == 12
  expect first_idle_day([supply(-3, 5, 20), supply(6, 7, 20)]) == 5
  expect earliest_free_day([supply(-3, 5, 20), supply(6, 7, 20)]) == 13
  expect earliest_free_day([supply(1, 0, 1)]) == 0
}

test "work isn't counted past the day that it's due" {
  expect first_idle_day([supply(-10, 14, 4), supply(-3, 7, 11)]) == 11
  expect first_idle_day([supply(-30, 14, -16)]) == 0
}

test "work counts as skipped unless it was mailed, came back unexcused, or was past its time" {
  histories = [
    History { kind: :work },
    History { kind: :work, lost_on: march(17), excused_on: march(30) },
    History { kind: :work, excused_on: march(17) },
    History { kind: :work, lost_on: march(18) },
    History { kind: :work, lost_on: march(17), mailed_on: march(11) },
    History { kind: :work, lost_on: march(9), returned_on: march(15) },
    History { kind: :work, excused_on: march(9), returned_on: march(15) },
    History { kind: :work, excused_on: march(18), returned_on: march(22) },
    History { kind: :work, mailed_on: march(8), excused_on: march(9), returned_on: march(15) },
  ]

  work = List.filled_by(histories.size, at => Work { days: 1 << at, history: histories[at] })
  pack = Pack {
    packed_on: march(1),
    study_days: 511,
    finish_by: march(18),
    work: Workload.of(work),
  }

  bag = mailbag.gather(Situation { ..new_child([4]), packs: [pack] })[0]
  expect bag.work.open_days == 1 and skipped_days(bag) == 2 + 4 + 64
  expect bag.work.done == [
    Part { on: march(11), days: 16 },
    Part { on: march(15), days: 32 },
    Part { on: march(8), days: 256 },
  ]
}

type Near = Int where -10 <= it <= 20
type Few = Int where 0 <= it <= 10

test "the forecast agrees with a child who works a day at a time" (drawn: List<(Near, Few, Near)>) {
  supplies = drawn
    .map(((lands_in, days, due_in)) => supply(lands_in, days, due_in))
    .sorted_by(each_one => each_one.lands_in)

  var left = copy supplies, busy_days = List<Int>()
  for day in 0..=20 {
    at = left.find_where(held => held.days > 0 and held.lands_in <= day < held.due_in) else continue
    left[at].days -= 1
    busy_days.push(day)
  }

  idle = first_idle_day(supplies)
  expect not busy_days.has(idle) and busy_days.count(day => day < idle) == idle
  expect earliest_free_day(supplies) == (busy_days.last() else -1) + 1
}
