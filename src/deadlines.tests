import ./days { march, planes }
import ./lateness { Standing, standing }
import ./tracking { History }

fn pack_of(study_days: Size, packed_on: Int, promised_day: Int) -> SavedPack {
  SavedPack { packed_on: march(packed_on), study_days, promised_day: march(promised_day) }
}

// Ten days' work, packed for the plane on the 4th.
fn ten_days() -> SavedPack { pack_of(10, packed_on: 1, promised_day: 14) }

// How each pack stands on the 1st, with nothing reported.
fn standings(packs: [SavedPack], runs: [Run]) -> List<Standing> {
  as_they_stand(packs, runs, Calendar())
    .map(pack => standing(pack else panic("none is taken back"), none, runs, Calendar(), march(1)))
}

test "a pack that's held up until the next one lands gets time for both" {
  second = pack_of(7, packed_on: 8, promised_day: 21)
  packs = [ten_days(), second]
  expect standings(packs, planes([4, 11, 18, 25, 32]))[1].mail_by == march(25)
  expect standings(packs, planes([11, 18, 25, 32])).all(found => found.mail_by == march(32))
}

test "a pack doesn't wait for one on a later plane, even if the clock went back between them" {
  later = pack_of(7, packed_on: 3, promised_day: 18)
  expect standings([later, ten_days()], planes([4, 11, 18, 25, 32]))[1].mail_by == march(18)
}

test "a delay carries over only as far as the earlier work was still in hand" {
  // The first pack was to land on the 4th, and landed on the 11th.
  second = pack_of(3, packed_on: 15, promised_day: 21)
  for (history, finish_by) in [
    (History { kind: :work }, 24),
    (History { kind: :work, mailed_on: march(16) }, 24),
    (History { kind: :work, mailed_on: march(15) }, 21),
    (History { kind: :work, excused_on: march(15) }, 21),
    (History { kind: :work, lost_on: march(12), returned_on: march(29) }, 24),
    (History { kind: :work, excused_on: march(12), returned_on: march(29) }, 24),
  ] {
    first = SavedPack { ..ten_days(), work: [Work { days: 10, history }] }
    expect finish_days([first, second], planes([11, 18, 25]), Calendar())
      == [march(21), march(finish_by)]
  }
}

type Near = Int where 0 <= it <= 40

test "canceling a plane never makes work due sooner" (
  landings: List<Near>,
  canceled: Near,
  packed: List<(Near, Near)>,
) {
  packs = packed
    .sorted_by(((day, _)) => day)
    .map(((day, study_days)) => pack_of(study_days, packed_on: day, promised_day: day))

  before = standings(packs, planes(landings))
  for at, after in standings(packs, planes(landings.filter(day => day != canceled))) {
    if after.due_back_on is some(later) {
      expect before[at].due_back_on is some(due) and due <= later
    }
  }
}
