import ./days { march, planes, ten_days }
import ./lateness { Standing, standing }
import ./tracking { History }

// How each pack stands on the 1st, with nothing reported.
fn standings(packs: [Pack], runs: [Run]) -> List<Standing> {
  put_off(packs.map(pack => Packed { pack, work: [] }), runs, Calendar())
    .map(pack => standing(pack, none, runs, Calendar(), march(1)))
}

test "a pack that's held up until the next one lands gets time for both" {
  second = Pack { packed_on: march(8), study_days: 7, finish_by: march(21) }
  packs = [ten_days(), second]
  expect standings(packs, planes([4, 11, 18, 25, 32]))[1].mail_by == march(25)
  expect standings(packs, planes([11, 18, 25, 32])).all(found => found.mail_by == march(32))
}

test "a pack doesn't wait for one on a later plane, even if the clock went back between them" {
  later = Pack { packed_on: march(3), study_days: 7, finish_by: march(18) }
  expect standings([later, ten_days()], planes([4, 11, 18, 25, 32]))[1].mail_by == march(18)
}

test "a delay carries over only as far as the earlier work was still in hand" {
  // The first pack was to land on the 4th, and landed on the 11th.
  second = Packed {
    pack: Pack { packed_on: march(15), study_days: 3, finish_by: march(21) },
    work: [],
  }

  for (history, finish_by) in [
    (History { kind: :work }, 24),
    (History { kind: :work, mailed_on: march(16) }, 24),
    (History { kind: :work, mailed_on: march(15) }, 21),
    (History { kind: :work, excused_on: march(15) }, 21),
    (History { kind: :work, lost_on: march(12), returned_on: march(29) }, 24),
    (History { kind: :work, excused_on: march(12), returned_on: march(29) }, 24),
  ] {
    first = Packed { pack: ten_days(), work: [Work { days: 10, history }] }
    expect put_off([first, second], planes([11, 18, 25]), Calendar()).map(pack => pack.finish_by)
      == [march(21), march(finish_by)]
  }
}

type Near = Int where 0 <= it <= 40

test "canceling a plane never makes work due sooner" (
  landings: List<Near>,
  canceled: Near,
  packed: List<(Near, Near)>,
) {
  packs = packed
    .sorted_by(((day, _)) => day)
    .map(((day, study_days)) => Pack { packed_on: march(day), study_days, finish_by: march(day) })

  before = standings(packs, planes(landings))
  for at, after in standings(packs, planes(landings.filter(day => day != canceled))) {
    if after.due_back_on is some(later) {
      expect before[at].due_back_on is some(due) and due <= later
    }
  }
}
