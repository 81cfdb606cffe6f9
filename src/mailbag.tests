import ./days { march, planes }
import ./deadlines { SavedPack }
import ./tracking { History, Work }

// It's March 1, and the child has a plan of forty units that each take three days.
fn new_child(landings: [Int]) -> Situation {
  Situation {
    today: march(1),
    runs: planes(landings),
    calendar: Calendar(),
    packs: [],
    resend_days: 0,
    plan: List.filled_by(40, id => Candidate { id, prerequisites: [], days: 3 }),
    cleared: Set(),
    spare_days: 7,
  }
}

fn Situation.next(self) -> Proposal { @proposal() else panic("a bag is open") }

fn Situation.pack_next(edit self) {
  next = @next()
  for unit in next.units { @cleared.add(unit.id) }
  @packs.push(Pack {
    packed_on: next.packed_on,
    study_days: next.study_days,
    finish_by: next.preview_day,
    work: Workload { open_days: next.study_days },
  })
}

test "a pack lasts until the next plane, with some to spare" {
  next = new_child([4, 11]).next()
  expect (next.packed_on, next.study_days, next.preview_day) == (march(1), 15, march(19))
  expect new_child([4, 60]).next().study_days == 63
  expect new_child([4]).next().study_days == 15
  expect new_child([2, 9, 16]).next().run.lands_on == march(9)
  expect new_child([2]).proposal() is none
}

test "work in hand and resubmissions leave less room for new units" {
  var child = new_child([4, 11, 18])
  child.pack_next()
  expect child.next().units.is_empty()

  child.today = march(8)
  expect child.next().units.size == 2 and child.next().preview_day == march(25)
  child.resend_days = 3
  expect child.next().units.size == 1 and child.next().study_days == 6
}

test "a shortage says when the work ends, and why" {
  var child = new_child([4, 11, 18, 60])
  expect child.shortage()
    == Shortage { runs_out_on: march(1), next_delivery_on: march(4), cause: :waiting_for_mail }

  child.pack_next()
  child.today = march(5)
  expect child.shortage() is none
  expect Situation { ..child, runs: planes([4, 60]) }.shortage()
    == Shortage { runs_out_on: march(19), next_delivery_on: march(60), cause: :waiting_for_mail }
  expect Situation { ..child, runs: planes([4]) }.shortage()
    == Shortage { runs_out_on: march(19), next_delivery_on: none, cause: :no_mail_day }

  child.plan = []
  expect child.shortage() is none
  child.today = march(10)
  expect child.shortage()
    == Shortage { runs_out_on: march(19), next_delivery_on: none, cause: :nothing_to_send }
}

test "a pack that landed sooner than was thought runs out sooner" {
  var child = new_child([11])
  child.pack_next()
  child.today = march(12)
  expect child.shortage()?.runs_out_on == march(26)
  expect Situation { ..child, runs: planes([4, 11]) }.shortage()?.runs_out_on == march(19)
}

test "work counts as skipped unless it was mailed, came back unexcused, or was past its time" {
  histories = [
    History { kind: :work },
    History { kind: :work, lost_on: march(17), excused_on: march(30) },
    History { kind: :work, excused_on: march(17) },
    History { kind: :work, lost_on: march(18) },
    History { kind: :work, lost_on: march(17), mailed_on: march(11) },
    History { kind: :work, lost_on: march(9), returned_on: march(15) },
    History { kind: :work, excused_on: march(9), returned_on: march(15) },
    History { kind: :work, excused_on: march(18), returned_on: march(22) },
    History { kind: :work, mailed_on: march(8), excused_on: march(9), returned_on: march(15) },
  ]

  work = List.filled_by(histories.size, at => Work { days: 1 << at, history: histories[at] })
  var bag = Bag { lands_on: march(4), finish_by: march(4) }
  bag.add(Pack {
    packed_on: march(1),
    study_days: 511,
    finish_by: march(18),
    work: Workload.of(work),
  })

  expect bag.work.open_days == 1 and bag.skipped_days() == 2 + 4 + 64
  expect bag.work.done == [
    Part { on: march(11), days: 16 },
    Part { on: march(15), days: 32 },
    Part { on: march(8), days: 256 },
  ]
}

type InTerm = Int where 3 <= it <= 60
type Spare = Int where 0 <= it <= 10
type Units = Int where 0 <= it <= 25

// The office packs as each bag closes, and the child does a day's work each day, which the tutor
// reports. The test keeps its own count of the work at the station.
test "a child is never idle without warning, nor at all while there's work and mail" (
  drawn: List<InTerm>,
  spare_days: Spare,
  units: Units,
) {
  landings = Set.of(drawn.map(day => Int(day))).keys().sorted()
  var child = Situation { ..new_child(landings), spare_days }
  child.plan.truncate(units)

  var in_hand = 0, promised_until = 0
  for day in 1..=60 {
    child.today = march(day)
    if landings.has(day + 2) { child.pack_next() }
    in_hand += child.packs
      .filter(pack => pack.packed_on == march(day - 2))
      .sum(pack => pack.study_days)

    shortage = child.shortage()
    expect (in_hand == 0) == (shortage?.runs_out_on == march(day))
    if shortage is none {
      promised_until = landings.filter(landing => landing - 2 >= day)[1]
    }

    if in_hand == 0 {
      expect day >= promised_until
      is_between_planes =
        landings.any(landing => landing <= day) and landings.any(landing => landing > day)
      expect not is_between_planes or child.cleared.size == units
      continue
    }

    in_hand -= 1
    edit oldest =
      child.packs.first_where(pack => pack.work.open_days > 0) else panic("there's work in hand")
    oldest.work.open_days -= 1
  }
}

type Plane = Int where 0 <= it <= 2
type SheetDays = Int where 1 <= it <= 9
type Day = Int where 1 <= it <= 35
type Fate = open | mailed | returned | lost | excused

// `starts_pack` is whether the office began another pack for it, in the bag for that plane.
data Sheet { plane: Plane, starts_pack: Bool, days: SheetDays, fate: Fate, closed_on: Day }

fn Sheet.packed_on(self) -> Int { 1 + 7 * @plane }

fn Sheet.work(self, today: Int) -> Work {
  day: Date? = if @packed_on() <= @closed_on <= today { march(@closed_on) } else { none }
  history = match @fate {
    :open => History { kind: :work }
    :mailed => History { kind: :work, mailed_on: day }
    :returned => History { kind: :work, returned_on: day }
    :lost => History { kind: :work, lost_on: day }
    :excused => History { kind: :work, excused_on: day }
  }

  Work { days: @days, history }
}

fn child_with(sheets: [Sheet], today: Int) -> Situation {
  var child = Situation { ..new_child([4, 11, 18, 25, 32, 39, 90]), today: march(today) }
  var packs = List<SavedPack>()
  for sheet in sheets.filter(sheet => sheet.packed_on() <= today).sorted_by(sheet => sheet.plane) {
    packed_on = march(sheet.packed_on())
    if sheet.starts_pack or packs.last()?.packed_on != packed_on {
      packs.push(SavedPack { packed_on, study_days: 0, promised_day: packed_on })
    }

    edit last = packs[packs.size - 1]
    last.study_days += sheet.days
    last.work.push(sheet.work(today))
  }

  child.packs = deadlines.as_they_stand(packs, child.runs, child.calendar).filter_map(pack => pack)
  child
}

test "warnings and the next pack are the same however a bag's work was split" (sheets: [Sheet; 6]) {
  for today in 1..=35 {
    split = child_with(sheets, today)
    whole = child_with(sheets.map(sheet => Sheet { ..sheet, starts_pack: false }), today)
    expect split.shortage() == whole.shortage()
    expect Situation { ..split, plan: [] }.shortage() == Situation { ..whole, plan: [] }.shortage()
    expect split.next() == whole.next()
  }
}
