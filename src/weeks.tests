// Follows two siblings through eight weeks of drawn reports and breaks, by the routes alone. Each
// day, the replies are compared with a plain model of the rules in README.md and NOTES.md, which
// shares no code with the service. The exception is the forecast, whose rules term.tests checks.
// Here they're given the model's records, to check those that the service reads from the database.
import json { Json }
import time { Date }
import server/scenarios
import ./choosing { Candidate }
import ./days { march, off, planes }
import ./deadlines
import ./proposals { propose }
import ./school { Home, Scope, column, office }
import ./shortages
import ./situation { Situation }
import ./study { Break, Calendar }
import ./tracking { History, Work, Workload }

with scenarios

// ## The model

// `promised` is the day to finish it that it was packed with, and `finish_by` is that day now.
// `timetable`, `items` and `taken_back` are all that was known when it was packed.
data Pack {
  id: Int,
  child: Int,
  packed_on: Int,
  days: Int,
  timetable: List<Int>,
  items: List<Item>,
  taken_back: List<Int>,
  promised: Int = 0,
  finish_by: Int = 0,
}

data Item {
  id: Int,
  child: Int,
  pack: Size,
  code: Text,
  replaces: Int?,
  mailed_on: Int? = none,
  undoings: List<Int?> = [],  // what each mailing that can be undone replaced, oldest first
  arrival: Int? = none,
  arrived_on: Int? = none,
  excused_on: Int? = none,
  lost_on: Int? = none,
  is_asked: Bool = false,
  is_replaced: Bool = false,
  is_found: Bool = false,  // It was mailed after it was lost.
  is_asked_while_lost: Bool = false,
}

data TimeOff { id: Int, children: List<Int>, days: List<Int> }

// Each plane's bag closes two days before it lands, and is back four days after.
type Model {
  today: Int = 1,
  timetable: List<Int>,
  packs: List<Pack> = [],
  taken_back: List<Int> = [],  // those packs' ids
  items: List<Item> = [],
  breaks: List<TimeOff> = [],
}

// Each unit has NAME-1 and NAME-2, of three and four days, and NAME-KIT.
const unit_count = 9

const spare_days = 7

fn days_for(code: Str) -> Int {
  if code.ends_with("-1") { 3 } else if code.ends_with("-2") { 4 } else { 0 }
}

fn Item.state(self) -> Str {
  if @arrival is not none { return "returned" }
  if @excused_on is not none { return "excused" }
  if @lost_on is not none and not @is_found { "lost" } else { "open" }
}

fn Item.goes_again(self) -> Bool {
  is_wanted = @is_asked_while_lost or days_for(@code) > 0
  not @is_replaced and (@is_asked or (@state() == "lost" and is_wanted))
}

fn Item.is_to_do(self) -> Bool { @state() == "open" and @mailed_on is none }

fn Item.was_to_do(self, day: Int) -> Bool {
  (@mailed_on else @arrived_on else @lost_on else @excused_on) is not some(closed) or closed > day
}

fn first_from(day: Int, timetable: [Int]) -> Int? { timetable.filter(plane => plane >= day).min() }

// The last planes are never canceled, so every pack has one.
fn Pack.landing(self, timetable: [Int]) -> Int {
  first_from(@packed_on + 2, timetable) else panic("a plane is left")
}

// The child's first `count` study days from `start`.
fn Model.study_days(self, child: Int, start: Int, count: Int) -> List<Int> {
  var found = List<Int>(), day = start
  while found.size < count {
    if not @breaks.any(entered => entered.children.has(child) and entered.days.has(day)) {
      found.push(day)
    }

    day += 1
  }

  found
}

fn Model.day_after(self, child: Int, start: Int, count: Int) -> Int {
  @study_days(child, start, count).last().map(day => day + 1) else start
}

fn Model.shares_bag(self, pack: Pack, other: Pack) -> Bool {
  other.child == pack.child
    and other.landing(@timetable) == pack.landing(@timetable)
    and not @taken_back.has(pack.id)
    and not @taken_back.has(other.id)
}

fn Model.finish_day(self, pack: Pack) -> Int { max(pack.finish_by, pack.landing(@timetable) + 1) }

// The day to start a pack, if the child first does the work of `earlier` that was in hand when it
// was packed, a day at a time until that's due.
fn Model.start_day(self, next: Pack, earlier: [Pack]) -> Int {
  var free = next.packed_on
  for at, pack in earlier {
    if pack.child != next.child { continue }
    left = @items
      .filter(item => item.pack == at and item.was_to_do(next.packed_on))
      .sum(item => days_for(item.code))
    (start, due) = (max(free, pack.landing(@timetable)), @finish_day(pack))
    for day in @study_days(next.child, start, left) {
      free = if day < due { day + 1 } else { max(free, due) }
    }
  }

  max(next.landing(@timetable), free)
}

// The day to finish a pack and those that are ahead of it in its bag.
fn Model.day_for_bag(self, next: Pack, earlier: [Pack]) -> Int {
  first = earlier.find_where(other => @shares_bag(next, other)) else earlier.size
  days = earlier.filter(other => @shares_bag(next, other)).sum(other => other.days) + next.days
  @day_after(next.child, @start_day(next, earlier[..first]), days)
}

fn Model.put_off(edit self) {
  for at in 0..@packs.size {
    day = @day_for_bag(@packs[at], @packs[..at])
    @packs[at].finish_by = max(@packs[at].promised, day)
    for other in 0..at {
      if @shares_bag(@packs[at], @packs[other]) {
        @packs[other].finish_by = max(@packs[other].finish_by, day)
      }
    }
  }
}

// Makes each pack again with today's breaks, and then goes by what has been heard since.
fn Model.review_packs(edit self) {
  var again = Model { ..self, packs: [] }
  for at, pack in @packs {
    again = Model {
      ..again,
      timetable: pack.timetable,
      items: pack.items,
      taken_back: pack.taken_back,
    }

    again.packs.push(pack)
    again.put_off()
    again.packs[at].promised = again.packs[at].finish_by
  }

  again = Model { ..self, packs: again.packs }
  again.put_off()
  for at, pack in again.packs { @packs[at].finish_by = pack.finish_by }
}

// The parts of a reply that the model knows.
data Mail { progress: Text, lands_on: Date?, mail_by: Date?, due_back_on: Date? }

data Entry {
  id: Int,
  code: Text,
  state: Text,
  mail: Mail?,
  mailed_on: Date?,
  needs_resending: Bool,
}

data Ledger is Json { items: List<Entry> }

fn Model.mail(self, item: Item) -> Mail? {
  if item.state() != "open" { return none }
  landing = @packs[item.pack].landing(@timetable)
  mail_by = first_from(@finish_day(@packs[item.pack]), @timetable)
  later_planes = @timetable.filter(plane => plane > landing)
  carrier = if item.mailed_on is some(day) { first_from(day, later_planes) } else { mail_by }
  is_late = carrier is some(day) and day + 4 < @today
  progress = if item.mailed_on is not none {
    if is_late { "missing" } else { "traveling" }
  } else if is_late {
    "overdue"
  } else if mail_by is some(day) and day <= @today {
    "traveling"
  } else if landing <= @today {
    "with_child"
  } else {
    "outbound"
  }

  Mail {
    progress,
    lands_on: march(landing),
    mail_by: mail_by.map(day => march(day)),
    due_back_on: carrier.map(day => march(day + 4)),
  }
}

fn Model.entry(self, item: Item) -> Entry {
  Entry {
    id: item.id,
    code: item.code,
    state: item.state(),
    mail: @mail(item),
    mailed_on: item.mailed_on.map(day => march(day)),
    needs_resending: item.goes_again(),
  }
}

type Report = mail | unmail | lose | excuse | unexcuse | ask | withdraw | strike_out

// Returns none if the report should be refused.
fn Item.after(self, report: Report, today: Int) -> Item? {
  (state, is_awaited) = (@state(), @state() == "open" or (@state() == "lost" and not @is_replaced))
  match report {
    :mail if state == "open" and @mailed_on == today => self
    :mail if is_awaited => Item {
      ..self,
      mailed_on: today,
      undoings: @undoings.first_items(1) + [@mailed_on],
      is_found: @lost_on is not none,
    }
    :unmail if state == "open" => match @undoings {
      [first, second] => Item { ..self, mailed_on: second, undoings: [first] }
      [first] => Item { ..self, mailed_on: first, undoings: [], is_found: false }
      else => self
    }
    :lose if state == "open" => Item {
      ..self,
      lost_on: today,
      undoings: [],
      is_found: false,
      is_asked_while_lost: false,
    }
    :excuse if is_awaited => Item { ..self, excused_on: today }
    :unexcuse if state == "excused" => Item { ..self, excused_on: none }
    :ask if state == "returned" and not @is_replaced => Item { ..self, is_asked: true }
    :ask if state == "lost" and not @is_replaced => Item { ..self, is_asked_while_lost: true }
    :withdraw if state == "lost" and @is_asked_while_lost and not @is_replaced => Item {
      ..self,
      is_asked_while_lost: false,
    }
    :withdraw if @is_asked and not @is_replaced => Item { ..self, is_asked: false }
    :strike_out if state == "returned" and not @is_asked => Item {
      ..self,
      arrival: none,
      arrived_on: none,
    }
    else => none
  }
}

// ## The forecast, from the model's records

fn Item.work(self) -> Work {
  history = History {
    kind: if days_for(@code) > 0 { :work } else { :equipment },
    mailed_on: @mailed_on.map(day => march(day)),
    returned_on: @arrived_on.map(day => march(day)),
    excused_on: @excused_on.map(day => march(day)),
    lost_on: if @is_found { none } else { @lost_on.map(day => march(day)) },
  }

  Work { days: days_for(@code), history }
}

fn Model.situation(self, child: Int) -> Situation {
  items = @items.filter(item => item.child == child)
  var packs = List<deadlines.Pack>()
  for at, pack in @packs {
    if pack.child != child or @taken_back.has(pack.id) { continue }
    packs.push(deadlines.Pack {
      packed_on: march(pack.packed_on),
      study_days: pack.days,
      finish_by: march(pack.finish_by),
      work: Workload.of(items.filter(item => item.pack == at).map(item => item.work())),
    })
  }

  days_off =
    @breaks.filter(entered => entered.children.has(child)).flat_map(entered => entered.days)
  units = List.filled_by(unit_count, id => Candidate { id, prerequisites: [], days: 7 })
  Situation {
    today: march(@today),
    runs: planes(@timetable),
    calendar: Calendar(days_off.map(day => off(day, day))),
    packs,
    resend_days: items.filter(item => item.goes_again()).sum(item => days_for(item.code)),
    plan: units.filter(unit => not items.any(item => item.code == "U{unit.id}-1")),
    cleared: Set(),
    spare_days,
  }
}

// ## The steps, each taken on the server and in the model

fn Model.pack(edit self, home: Home) {
  preview = school.next_pack(home)
  codes = column(preview, "items", "code")
  slip = school.send_pack(home)
  resends = @items.filter(item => item.child == home.child and item.goes_again())
  if codes.is_empty() and resends.is_empty() {
    expect slip.text_at("code") == "nothing_to_pack"
    return
  }

  // Prerequisites put the units in the order of their names. How many go is left to term.tests.
  unsent = List
    .filled_by(unit_count, unit => ["1", "2", "KIT"].map(piece => "U{unit}-{piece}"))
    .filter(unit => not @items.any(item => item.child == home.child and item.code == unit[0]))
  new_units = unsent.first_items((codes.size - resends.size) / 3)
  expect codes == resends.map(item => item.code) + new_units.flat_map(unit => unit)
  expect column(slip, "items", "code") == codes
  for at, item in resends { expect slip.int_at("items.{at}.replaces_id") == item.id }

  var pack = Pack {
    id: slip.int_at("id"),
    child: home.child,
    packed_on: @today,
    days: codes.sum(code => days_for(code)),
    timetable: @timetable,
    items: @items,
    taken_back: @taken_back,
  }

  pack.promised = @day_for_bag(pack, @packs)
  own_day = @day_after(home.child, @start_day(pack, @packs), pack.days)
  expect preview.text_at("finish_by") == "{march(own_day)}"

  for edit item in @items {
    if item.child == home.child and item.goes_again() { item.is_replaced = true }
  }

  for at, code in codes {
    @items.push(Item {
      id: school.label(slip, at),
      child: home.child,
      pack: @packs.size,
      code,
      replaces: resends.get(at)?.id,
    })
  }

  @packs.push(pack)
  @review_packs()
}

// Why a pack has to stay, if it does.
fn Model.refusals(self, at: Size) -> List<Text> {
  pack = @packs[at]
  if pack.landing(@timetable) - 2 < @today { return ["bag_closed"] }
  own = @items.filter(item => item.pack == at)
  others = @items.filter(item => item.child == pack.child and item.pack != at)
  var found = List<Text>()
  if own.any(item => item.arrival is not none) { found.push("already_returned") }
  if own.any(item => item.is_replaced) { found.push("already_resent") }
  for unit in 0..unit_count by 2 {
    if own.any(item => item.code == "U{unit}-1" and item.replaces is none)
        and others.any(item => item.code == "U{unit + 1}-1") {
      found.push("needed_by_later_pack")
    }
  }

  found
}

fn Model.take_back_pack(edit self, at: Size) {
  (id, refusals) = (@packs[at].id, @refusals(at))
  reply = office().delete("/packs/{id}")
  if @taken_back.has(id) {
    expect reply.status() == 404
  } else if not refusals.is_empty() {
    expect reply.status() == 409 and refusals.has(reply.text_at("code"))
  } else {
    expect reply.status() == 204
    replaced = @items.filter(item => item.pack == at).filter_map(item => item.replaces)
    for edit item in @items {
      if replaced.has(item.id) { item.is_replaced = false }
    }

    @items.retain(item => item.pack != at)
    @taken_back.push(id)
  }
}

fn Model.pack_by_mistake(edit self, home: Home) {
  (before, at) = (school.all_that_is_shown(home), @packs.size)
  @pack(home)
  if @packs.size > at { @take_back_pack(at) }
  expect school.all_that_is_shown(home) == before
}

fn Model.report(edit self, home: Home, report: Report, at: Size) {
  (item, path) = (@items[at], "/items/{@items[at].id}")
  reply = match report {
    :mail => school.report_mailed(home, [item.id])
    :unmail => home.tutor.delete("{path}/mailing")
    :lose => school.report_lost(home, item.id)
    :excuse => home.teacher.post("{path}/excusal", `{"reason":"Done on air"}`)
    :unexcuse => home.teacher.delete("{path}/excusal")
    :ask => home.teacher.post("{path}/resubmission", `{"note":"Again"}`)
    :withdraw => home.teacher.delete("{path}/resubmission")
    :strike_out => office().delete("/arrivals/{item.arrival else return}")
  }

  next = item.after(report, @today)
  expect reply.status() == if next is none { 409 } else { 204 }
  if next is some(changed) { @items[at] = changed }
}

// What the office reads on a piece, and whose bag it's in.
type Clue = label | code | code_and_name | label_in_another_bag

fn Model.arrive(edit self, home: Home, neighbor: Home, clue: Clue, at: Size, day: Int) {
  piece = @items[at]
  written = match clue {
    :label | :label_in_another_bag => json.object().put("label", piece.id)
    :code => json.object().put("code", piece.code)
    :code_and_name => json.object().put("code", piece.code).put("child_id", piece.child)
  }

  fitting = @items.filter(
    item => item.arrival is none and @packs[item.pack].packed_on <= day and match clue {
      :label => item.id == piece.id
      :label_in_another_bag => false
      :code | :code_and_name => item.code == piece.code
        and @packs[item.pack].landing(@timetable) <= day
        and (clue is :code or item.child == piece.child)
    }
  )

  bag = if clue is :label_in_another_bag { neighbor } else { home }
  logged = school.log_bag_of(bag, day, "[{written.finish()}]")
  outcome = logged.text_at("arrivals.0.outcome")
  if fitting.is_empty() {
    expect outcome == "not_awaited"
  } else if fitting.any(item => item.child != fitting[0].child) {
    expect outcome == "ambiguous"
  } else {
    carrier =
      @timetable.filter(plane => plane <= day).max_by(plane => (-(plane + 4 - day).abs(), plane))
    flown = fitting.filter(item => {
      carrier is some(plane) and @packs[item.pack].landing(@timetable) < plane
    })

    newest = (flown.last() else fitting[fitting.size - 1]).id
    expect logged.int_at("arrivals.0.item_id") == newest
    edit item = @items.first_where(item => item.id == newest) else panic("it's from that list")
    item.arrival = logged.int_at("arrivals.0.id")
    item.arrived_on = day
  }
}

fn Model.expect_ledger(self, home: Home) {
  listed = home.tutor.get("/children/{home.child}/items")
  sent = @items.filter(item => item.child == home.child)
  var tally = json.object().put("sent", sent.size)
  for state in ["open", "returned", "excused", "lost"] {
    tally = tally.put(state, sent.count(item => item.state() == state))
  }

  expect listed.json_at("tally") == tally.finish()
  entries = json.decode<Ledger>(listed.body).items
  expect entries == sent.map(item => @entry(item))
}

fn Model.expect_lists(self, children: [Home]) {
  late = @items.filter(item => @mail(item)?.progress is some("overdue" | "missing"))
  expect column(children[0].teacher.get("/late-items"), "items", "item.id").sorted()
    == late.map(item => "{item.id}")

  // A child with nothing to do on a study day is on the list of shortages, for that day.
  short = children[0].teacher.get("/shortages")
  (ids, days) = (column(short, "items", "child.id"), column(short, "items", "shortage.runs_out_on"))
  for home in children {
    has_work = @items.any(item => {
      item.child == home.child
        and item.is_to_do()
        and days_for(item.code) > 0
        and @packs[item.pack].landing(@timetable) <= @today
    })

    is_off = @study_days(home.child, @today, 1) != [@today]
    expect has_work
      or is_off
      or (ids.find("{home.child}") is some(at) and days[at] == "{march(@today)}")

    // Every warning, and the size of the next pack, is what the model's records give.
    situation = @situation(home.child)
    expect ids.find("{home.child}").map(at => short.json_at("items.{at}.shortage"))
      == shortages.find(situation).map(warning => json.encode(warning))
    next = school.next_pack(home)
    expect propose(situation).map(proposal => (Int(proposal.study_days), proposal.days_short))
      == (next.int_at("study_days"), next.int_at("days_short"))
  }
}

// ## The test

type Week = Int where 0 <= it <= 8
type Pick = Int where 0 <= it <= 59
type Few = Int where 0 <= it <= 3
type DaysAgo = Int where 0 <= it <= 14

type Day = Int where 1 <= it <= 60
type Length = Int where 1 <= it <= 30
type Whose = school | family | first_child | second_child | neighbor

type Step =
  | report(Report, Pick)
  | refused_report(Report, Pick)
  | arrive(Clue, Pick, DaysAgo)
  | arrive_together(Pick)
  | cancel_plane(Week)
  | add_plane(Week, is_early: Bool)
  | pack_early
  | pack_by_mistake
  | take_back_pack(from_last: Few, packs_first: Few)
  | add_break(Whose, Day, Length, is_weekends: Bool)
  | remove_break(Pick)

fn Model.take_step(edit self, step: Step, children: [Home], neighbor: Home, course: [Int]) {
  home = children[0]
  match step {
    :report(report, pick) | :refused_report(report, pick) => {
      fitting = List
        .filled_by(@items.size, at => at)
        .filter(at => (@items[at].after(report, @today) is none) == (step is :refused_report(_, _)))
      if not fitting.is_empty() { @report(home, report, fitting[pick % fitting.size]) }
    }
    :arrive(clue, pick, days_ago) => if not @items.is_empty() {
      @arrive(home, neighbor, clue, pick % @items.size, @today - days_ago)
    }
    :arrive_together(pick) => if not @items.is_empty() {
      first = pick % @items.size
      for at in first..min(first + 4, @items.size) { @arrive(home, neighbor, :label, at, @today) }
    }
    :cancel_plane(week) => {
      day = 4 + 7 * week
      school.cancel_planes(home.family, "{march(day)}", "{march(day)}")
      @timetable.retain(plane => plane != day)
    }
    :add_plane(week, is_early) => {
      day = 7 * week + if is_early { 1 } else { 4 }
      school.add_plane(home.family, march(day))
      @timetable.push_unique(day)
    }
    :pack_early => @pack(home)
    :pack_by_mistake => @pack_by_mistake(home)
    :take_back_pack(from_last, packs_first) => {
      for weeks in 0..packs_first {
        school.set_plan(home, course, spare_days + 7 * weeks)
        @pack(home)
      }

      school.set_plan(home, course, spare_days)
      if from_last < @packs.size { @take_back_pack(@packs.size - 1 - from_last) }
    }
    :add_break(whose, first, length, is_weekends) => {
      ids = children.map(child => child.child)
      (scope, covered): (Scope, List<Int>) = match whose {
        :school => (:school, ids)
        :family => (:family(home.family), ids)
        :first_child => (:child(ids[0]), [ids[0]])
        :second_child => (:child(ids[1]), [ids[1]])
        :neighbor => (:family(neighbor.family), [])
      }

      var entered = off(first, first + length - 1), days = List.filled_by(length, at => first + at)
      if is_weekends {
        entered = Break { ..entered, weekdays: [:sat, :sun] }
        days.retain(day => day % 7 is 6 | 0)
      }

      @breaks.push(TimeOff {
        id: school.enter_break(office(), scope, entered),
        children: covered,
        days,
      })
    }
    :remove_break(pick) => if not @breaks.is_empty() {
      school.delete_break(office(), @breaks.remove(pick % @breaks.size).id)
    }
  }
}

// Each odd unit needs the one before it, and the plan lists it first. Returns the plan.
fn set_course(children: [Home]) -> List<Int> {
  var units = List<Int>()
  for at in 0..unit_count {
    needs = if at % 2 == 1 { units.last_items(1) } else { [] }
    unit = school.set_unit(children[0].teacher, "U{at}", [3, 4], needs: needs, has_kit: true)
    units.insert(at - at % 2, unit)
  }

  for home in children { school.set_plan(home, units, spare_days) }
  units
}

test "a family's deadlines and states follow a plain model for eight weeks" (steps: [Step; 56]) {
  set_time_limit(120s)
  school.with_distinct_ids(() => {
    (home, neighbor) = (school.add_home("Kelly"), school.add_home("Tran"))
    children = [home, Home { ..home, child: school.enrol("Sibling", home.family, home.teacher_id) }]
    course = set_course(children)

    // The neighbor's planes and packs must make no difference.
    school.cancel_planes(neighbor.family, "2027-03-11", "2027-03-25")
    school.set_plan(neighbor, [1, 2])
    expect school.send_pack(neighbor).status() == 201

    var model = Model { timetable: List.filled_by(17, week => 4 + 7 * week) }
    for at, step in steps {
      model.today = at + 1
      school.go_to_march(model.today)
      model.take_step(step, children, neighbor, course)
      model.review_packs()
      for child in children {
        if model.timetable.has(model.today + 2) { model.pack(child) }
        model.expect_ledger(child)
      }

      model.expect_lists(children)
    }
  })
}
