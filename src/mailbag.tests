import ./days { march, planes }
import ./tracking { History }

// It's March 1, and the child has a plan of forty units that each take three days.
fn new_child(landings: [Int]) -> Situation {
  Situation {
    today: march(1),
    runs: planes(landings),
    calendar: Calendar(),
    sent: [],
    resend_days: 0,
    plan: List.filled_by(40, id => Candidate { id, prerequisites: [], days: 3 }),
    cleared: Set(),
    spare_days: 7,
  }
}

fn Situation.next(self) -> Proposal { @proposal() else panic("a bag is open") }

fn Situation.pack_next(edit self) {
  next = @next()
  for unit in next.units { @cleared.add(unit.id) }
  @sent.push(SentPack { pack: next.pack, open_days: next.pack.study_days })
}

test "a pack lasts until the next plane, with some to spare" {
  expect new_child([4, 11]).next().pack
    == Pack { packed_on: march(1), study_days: 15, finish_by: march(19) }
  expect new_child([4, 60]).next().pack.study_days == 63
  expect new_child([4]).next().pack.study_days == 15
  expect new_child([2, 9, 16]).next().run.lands_on == march(9)
  expect new_child([2]).proposal() is none
}

test "work in hand and resubmissions leave less room for new units" {
  var child = new_child([4, 11, 18])
  child.pack_next()
  expect child.next().units.is_empty()

  child.today = march(8)
  expect child.next().units.size == 2 and child.next().pack.finish_by == march(25)
  child.resend_days = 3
  expect child.next().units.size == 1 and child.next().pack.study_days == 6
}

test "a shortage says when the work ends, and why" {
  var child = new_child([4, 11, 18, 60])
  expect child.shortage()
    == Shortage { runs_out_on: march(1), next_delivery_on: march(4), cause: :waiting_for_mail }

  child.pack_next()
  child.today = march(5)
  expect child.shortage() is none
  expect Situation { ..child, runs: planes([4, 60]) }.shortage()
    == Shortage { runs_out_on: march(19), next_delivery_on: march(60), cause: :waiting_for_mail }
  expect Situation { ..child, runs: planes([4]) }.shortage()
    == Shortage { runs_out_on: march(19), next_delivery_on: none, cause: :no_mail_day }

  child.plan = []
  expect child.shortage() is none
  child.today = march(10)
  expect child.shortage()
    == Shortage { runs_out_on: march(19), next_delivery_on: none, cause: :nothing_to_send }
}

test "a pack that landed sooner than was thought runs out sooner" {
  var child = new_child([11])
  child.pack_next()
  child.today = march(12)
  expect child.shortage()?.runs_out_on == march(26)
  expect Situation { ..child, runs: planes([4, 11]) }.shortage()?.runs_out_on == march(19)
}

test "work counts as skipped unless it was mailed, came back, or should have been done by then" {
  pack = Pack { packed_on: march(1), study_days: 63, finish_by: march(18) }
  histories = [
    History { kind: :work },
    History { kind: :work, lost_on: march(17), excused_on: march(30) },
    History { kind: :work, excused_on: march(17) },
    History { kind: :work, lost_on: march(18) },
    History { kind: :work, lost_on: march(17), mailed_on: march(11) },
    History { kind: :work, lost_on: march(9), returned_on: march(15) },
  ]

  work = List.filled_by(histories.size, at => Work { days: 1 << at, history: histories[at] })
  done = [Done { on: march(11), days: 16 }, Done { on: march(15), days: 32 }]
  expect SentPack.of(pack, work) == SentPack { pack, open_days: 1, skipped_days: 2 + 4, done }
}

type InTerm = Int where 3 <= it <= 60
type Spare = Int where 0 <= it <= 10
type Units = Int where 0 <= it <= 25

// The office packs as each bag closes, and the child does a day's work each day, which the tutor
// reports. The test keeps its own count of the work at the station.
test "a child is never idle without warning, nor at all while there's work and mail" (
  drawn: List<InTerm>,
  spare_days: Spare,
  units: Units,
) {
  landings = Set.of(drawn.map(day => Int(day))).keys().sorted()
  var child = Situation { ..new_child(landings), spare_days }
  child.plan.truncate(units)

  var in_hand = 0, promised_until = 0
  for day in 1..=60 {
    child.today = march(day)
    if landings.has(day + 2) { child.pack_next() }
    in_hand += child.sent
      .filter(sent => sent.pack.packed_on == march(day - 2))
      .sum(sent => sent.pack.study_days)

    shortage = child.shortage()
    expect (in_hand == 0) == (shortage?.runs_out_on == march(day))
    if shortage is none {
      promised_until = landings.filter(landing => landing - 2 >= day)[1]
    }

    if in_hand == 0 {
      expect day >= promised_until
      is_between_planes =
        landings.any(landing => landing <= day) and landings.any(landing => landing > day)
      expect not is_between_planes or child.cleared.size == units
      continue
    }

    in_hand -= 1
    edit oldest =
      child.sent.first_where(sent => sent.open_days > 0) else panic("there's work in hand")
    oldest.open_days -= 1
  }
}
