import ./days { march, planes }
import ./deadlines { SavedPack }
import ./situation { new_child, next_for, pack_next }
import ./tracking { History, Work }

test "a shortage says when the work ends, and why" {
  var child = new_child([4, 11, 18, 60])
  expect find(child)
    == Shortage { runs_out_on: march(1), next_delivery_on: march(4), cause: :waiting_for_mail }

  pack_next(edit child)
  child.today = march(5)
  expect find(child) is none
  expect find(Situation { ..child, runs: planes([4, 60]) })
    == Shortage { runs_out_on: march(19), next_delivery_on: march(60), cause: :waiting_for_mail }
  expect find(Situation { ..child, runs: planes([4]) })
    == Shortage { runs_out_on: march(19), next_delivery_on: none, cause: :no_mail_day }

  child.plan = []
  expect find(child) is none
  child.today = march(10)
  expect find(child)
    == Shortage { runs_out_on: march(19), next_delivery_on: none, cause: :nothing_to_send }
}

test "a pack that landed sooner than was thought runs out sooner" {
  var child = new_child([11])
  pack_next(edit child)
  child.today = march(12)
  expect find(child)?.runs_out_on == march(26)
  expect find(Situation { ..child, runs: planes([4, 11]) })?.runs_out_on == march(19)
}

type InTerm = Int where 3 <= it <= 60
type Spare = Int where 0 <= it <= 10
type Units = Int where 0 <= it <= 25

// The office packs as each bag closes, and the child does a day's work each day, which the tutor
// reports. The test keeps its own count of the work at the station.
test "a child is never idle without warning, nor at all while there's work and mail" (
  drawn: List<InTerm>,
  spare_days: Spare,
  units: Units,
) {
  landings = Set.of(drawn.map(day => Int(day))).keys().sorted()
  var child = Situation { ..new_child(landings), spare_days }
  child.plan.truncate(units)

  var in_hand = 0, promised_until = 0
  for day in 1..=60 {
    child.today = march(day)
    if landings.has(day + 2) { pack_next(edit child) }
    in_hand += child.packs
      .filter(pack => pack.packed_on == march(day - 2))
      .sum(pack => pack.study_days)

    shortage = find(child)
    expect (in_hand == 0) == (shortage?.runs_out_on == march(day))
    if shortage is none {
      promised_until = landings.filter(landing => landing - 2 >= day)[1]
    }

    if in_hand == 0 {
      expect day >= promised_until
      is_between_planes =
        landings.any(landing => landing <= day) and landings.any(landing => landing > day)
      expect not is_between_planes or child.cleared.size == units
      continue
    }

    in_hand -= 1
    edit oldest =
      child.packs.first_where(pack => pack.work.open_days > 0) else panic("there's work in hand")
    oldest.work.open_days -= 1
  }
}

type Plane = Int where 0 <= it <= 2
type SheetDays = Int where 1 <= it <= 9
type Day = Int where 1 <= it <= 35
type Fate = open | mailed | returned | lost | excused

// `starts_pack` is whether the office began another pack for it, in the bag for that plane.
data Sheet { plane: Plane, starts_pack: Bool, days: SheetDays, fate: Fate, closed_on: Day }

fn Sheet.packed_on(self) -> Int { 1 + 7 * @plane }

fn Sheet.work(self, today: Int) -> Work {
  day: Date? = if @packed_on() <= @closed_on <= today { march(@closed_on) } else { none }
  history = match @fate {
    :open => History { kind: :work }
    :mailed => History { kind: :work, mailed_on: day }
    :returned => History { kind: :work, returned_on: day }
    :lost => History { kind: :work, lost_on: day }
    :excused => History { kind: :work, excused_on: day }
  }

  Work { days: @days, history }
}

fn child_with(sheets: [Sheet], today: Int) -> Situation {
  var child = Situation { ..new_child([4, 11, 18, 25, 32, 39, 90]), today: march(today) }
  var packs = List<SavedPack>()
  for sheet in sheets.filter(sheet => sheet.packed_on() <= today).sorted_by(sheet => sheet.plane) {
    packed_on = march(sheet.packed_on())
    if sheet.starts_pack or packs.last()?.packed_on != packed_on {
      packs.push(SavedPack { packed_on, study_days: 0, promised_day: packed_on })
    }

    edit last = packs[packs.size - 1]
    last.study_days += sheet.days
    last.work.push(sheet.work(today))
  }

  child.packs = deadlines.as_they_stand(packs, child.runs, child.calendar).filter_map(pack => pack)
  child
}

test "warnings and the next pack are the same however a bag's work was split" (sheets: [Sheet; 6]) {
  for today in 1..=35 {
    split = child_with(sheets, today)
    whole = child_with(sheets.map(sheet => Sheet { ..sheet, starts_pack: false }), today)
    expect find(split) == find(whole)
    expect find(Situation { ..split, plan: [] }) == find(Situation { ..whole, plan: [] })
    expect next_for(split) == next_for(whole)
  }
}
