// Plays a term at one station, with planes that don't come or aren't listed, breaks that are
// entered late or by mistake, packs that are taken back, work that's lost, excused or asked for
// again, and a tutor who is slow to report and makes mistakes. The child does a day's work on each
// study day that there is some, takes a bag's work in any order, sometimes gets ahead, and sends
// back whatever is finished on each plane. The test keeps its own count of what's left to do, and
// never shows that to the service.
import time { Date }
import ./choosing { Candidate }
import ./days { march, off, planes, weekends }
import ./deadlines { Pack, SavedPack }
import ./lateness
import ./mail
import ./proposals { Proposal, propose }
import ./shortages
import ./situation { Situation }
import ./study { Break, Calendar }
import ./tracking { Event, History, Work }

const term_days = 56

type InTerm = Int where 1 <= it <= term_days
type Week = Int where 0 <= it <= 9
type Pick = Int where 0 <= it <= 7
type UnitDays = Int where 1 <= it <= 9
type Spare = Int where 0 <= it <= 14
type Units = Int where 0 <= it <= 30

// How long after a plane its tutor reports what was on it. From 4, the bag gets there first.
type Lag = Int where 0 <= it <= 4

// Which of a bag's sheets the child does next.
type Order = as_packed | backwards | shortest_first | longest_first

type Length = Int where 1 <= it <= 21
type TimeOff = weekends | days(InTerm, Length)

fn TimeOff.has(self, day: Int) -> Bool {
  match self {
    :weekends => day % 7 is 6 | 0
    :days(first, length) => first <= day < first + length
  }
}

fn calendar_of(time_off: [TimeOff]) -> Calendar {
  Calendar(time_off.map(entered => match entered {
    :weekends => Break { ..weekends(), last: march(732) }
    :days(first, length) => off(first, first + length - 1)
  }))
}

// The office may hear of a break, or a canceled or an unlisted plane, before its day or long after.
type News =
  | canceled(Week)
  | unlisted(Week)
  | lost(Pick)
  | excused(Pick)
  | comes_back_blank(Pick, after: Length)
  | resubmission(Pick)
  | gets_ahead
  | packs_early
  | tops_up(UnitDays)
  | repacks
  | mistake(Pick)
  | time_off(TimeOff)
  | mistaken_break(TimeOff)
  | mistaken_pack
  | takes_back(Pick)

// `unit` is none for a new copy, and `resent_in` is the pack that has this one's.
data Sheet {
  pack: Size,
  unit: Int?,
  work: Work,
  left: Int,
  flown_on: Int? = none,
  resent_in: Size? = none,
  blank_back_on: Int? = none,
}

type Term {
  news: List<(InTerm, News)>,
  lag: Lag,
  today: Int = 0,
  flights: List<Int>,          // the days on which a plane really lands
  timetable: List<Int>,        // what the office believes
  time_off: List<TimeOff>,     // when the child really doesn't study
  breaks: List<TimeOff> = [],  // what has been entered
  plan: List<Candidate>,
  spare_days: Size,
  order: Order,
  cleared: Set<Int> = Set(),
  packs: List<SavedPack> = [],     // as they were made, without their items
  foreseen: List<SavedPack> = [],  // the same packs, if all the time off had been known
  promised: List<Date> = [],       // each one's finish day when it was made
  taken_back: List<Size> = [],
  sheets: List<Sheet> = [],
  has_dropped_work: Bool = false,
}

fn plane_in(week: Week) -> Int { 4 + 7 * week }

// There's a plane each week, and one on each of the `extra` days.
fn Term.new(
  news: [(InTerm, News)],
  lag: Lag,
  unit_days: [UnitDays],
  spare_days: Spare,
  extra: [InTerm] = [],
  order: Order = :as_packed,
) -> Term {
  days = Set.of(List.filled_by(10, week => plane_in(week)) + extra.map(day => Int(day))).keys()
  Term {
    news,
    lag,
    flights: days.filter(day => {
      not news.any(((_, heard)) => heard is :canceled(week) and plane_in(week) == day)
    }),
    timetable: days.filter(day => {
      not news.any(((_, heard)) => heard is :unlisted(week) and plane_in(week) == day)
    }),
    time_off: news.filter_map(((_, heard)) => if heard is :time_off(span) { span } else { none }),
    plan: List.filled_by(unit_days.size, id => Candidate {
      id,
      prerequisites: [],
      days: unit_days[id],
    }),
    spare_days,
    order,
  }
}

// The first of `days` whose bag was open on the day of packing.
fn landing(pack: SavedPack, days: [Int]) -> Int? {
  days.filter(day => march(day - 2) >= pack.packed_on).min()
}

fn Sheet.is_to_do(self) -> Bool { @left > 0 and @work.history.state() is :open }

fn Sheet.record(edit self, event: Event) {
  if @work.history.after(event) is some(next) { @work.history = next }
}

fn Sheet.report_mailed(edit self, day: Int) {
  if @work.history.state() is :open and @work.history.mailed_on is none {
    @record(:mail(march(day)))
  }
}

fn Term.saved_packs(self) -> List<SavedPack> {
  List.filled_by(@packs.size, at => SavedPack {
    ..@packs[at],
    work: @sheets.filter(sheet => sheet.pack == at).map(sheet => sheet.work),
    is_taken_back: @taken_back.has(at),
  })
}

fn Term.current_packs(self) -> List<Pack?> {
  deadlines.as_they_stand(@saved_packs(), planes(@timetable), calendar_of(@breaks))
}

// The term as it would be if all the time off had been entered first. That needs no snapshots.
fn Term.with_foresight(self) -> Term {
  Term {
    ..self,
    breaks: @time_off,
    packs: @foreseen.map(pack => SavedPack { ..pack, snapshot: none }),
  }
}

fn Term.situation(self) -> Situation {
  Situation {
    today: march(@today),
    runs: planes(@timetable),
    calendar: calendar_of(@breaks),
    packs: @current_packs().filter_map(pack => pack),
    resend_days: @sheets
      .filter(sheet => sheet.work.history.needs_resending())
      .sum(sheet => sheet.work.days),
    plan: @plan,
    cleared: @cleared,
    spare_days: @spare_days,
  }
}

fn Term.to_save(self, next: Proposal) -> SavedPack {
  (promised_day, snapshot) = deadlines.to_save(
    @saved_packs(),
    next.packed_on,
    next.study_days,
    next.preview_day,
    planes(@timetable),
    calendar_of(@breaks),
  )
  SavedPack { packed_on: next.packed_on, study_days: next.study_days, promised_day, snapshot }
}

fn Term.pack(edit self) {
  proposal = propose(@situation()) else return
  var contents = List<(Int?, Size)>()
  for edit sheet in @sheets {
    if not sheet.work.history.needs_resending() { continue }
    sheet.work.history.is_replaced = true
    sheet.resent_in = @packs.size
    contents.push((none, sheet.work.days))
  }

  for unit in proposal.units {
    @cleared.add(unit.id)
    contents.push((unit.id, unit.days))
  }

  for (unit, days) in contents {
    work = Work { days, history: History { kind: :work } }
    @sheets.push(Sheet { pack: @packs.size, unit, work, left: days })
  }

  if contents.is_empty() { return }
  resend_days = contents.sum(((_, days)) => days)
  foresight = @with_foresight()
  same_work = Situation { ..foresight.situation(), plan: [], resend_days }
  @foreseen.push(foresight.to_save(propose(same_work) else panic("the same bag is open")))
  @packs.push(@to_save(proposal))
  @promised.push(@finish_days().last() else panic("a pack has been made"))
}

// Fills the bag, and then adds a pack with some more days' work.
fn Term.top_up(edit self, days: Size) {
  @pack()
  @spare_days += days
  @pack()
  @spare_days -= days
}

// The packs that are still in the office, by the timetable too, and that no later one has a copy
// from.
fn Term.packs_to_lift(self) -> List<Size> {
  List.filled_by(@packs.size, at => Size(at)).filter(at => {
    not @taken_back.has(at)
      and (landing(@packs[at], @flights + @timetable) is not some(day) or day - 2 >= @today)
      and not @sheets.any(sheet => sheet.pack == at and sheet.work.history.is_replaced)
  })
}

fn Term.take_back_pack(edit self, at: Size) {
  for edit sheet in @sheets {
    if sheet.resent_in == at { sheet.work.history.is_replaced = false }
    if sheet.pack == at and sheet.unit is some(id) { _ = @cleared.swap_remove(id) }
  }

  @sheets.retain(sheet => sheet.pack != at)
  @taken_back.push(at)
  @foreseen[at].study_days = 0  // With no snapshots, those after it would still allow for it.
}

// Picks one of the sheets that the event can happen to.
fn Term.report(edit self, event: Event, pick: Pick) {
  fitting = List
    .filled_by(@sheets.size, at => at)
    .filter(at => @sheets[at].work.history.after(event) is not none)
  if not fitting.is_empty() { @sheets[fitting[pick % fitting.size]].record(event) }
}

// A sheet that's still to do is excused, and reaches the school untouched some days later.
fn Term.excuse_and_return(edit self, pick: Pick, after: Length) {
  edit sheet = @sheets[@pick_to_do(pick) else return]
  sheet.record(:excuse(march(@today)))
  sheet.blank_back_on = @today + after
}

fn Term.pick_to_do(self, pick: Pick) -> Size? {
  to_do = List.filled_by(@sheets.size, at => Size(at)).filter(at => @sheets[at].is_to_do())
  if to_do.is_empty() { none } else { to_do[pick % to_do.size] }
}

// The child finishes the sheet in hand at once, and the tutor reports all that's finished.
fn Term.get_ahead(edit self) {
  @sheets[@sheet_in_hand() else return].left = 0
  for edit sheet in @sheets {
    if sheet.left == 0 { sheet.report_mailed(sheet.flown_on else @today) }
  }
}

// A sheet is reported mailed that wasn't, and the office packs before that's undone.
fn Term.pack_after_mistake(edit self, pick: Pick) {
  at = @pick_to_do(pick) else return
  @sheets[at].report_mailed(@today)
  @pack()
  @sheets[at].record(:undo_mail)
}

// The day that each pack's `mail_by` goes by.
fn Term.finish_days(self) -> List<Date> {
  known = @situation()
  known.packs.map(pack => {
    out = mail.run_out(known.runs, pack.packed_on) else return pack.finish_by
    pack.ready_on(out, known.calendar)
  })
}

fn Term.enter_break(edit self, days: TimeOff) {
  before = @finish_days()
  @breaks.push(days)
  for at, day in @finish_days() { expect day >= before[at] }
}

fn Term.hear(edit self, news: News) {
  match news {
    :canceled(week) => @timetable.retain(day => day != plane_in(week))
    :unlisted(week) => if @flights.has(plane_in(week)) { @timetable.push_unique(plane_in(week)) }
    :lost(pick) => @report(:lose(march(@today)), pick)
    :excused(pick) => @report(:excuse(march(@today)), pick)
    :comes_back_blank(pick, after) => @excuse_and_return(pick, after)
    :resubmission(pick) => @report(:ask_resubmission, pick)
    :gets_ahead => @get_ahead()
    :packs_early => @pack()
    :tops_up(days) => @top_up(days)

    // The last sheet that was packed is excused, and the bag is filled again.
    :repacks => {
      @pack()
      if not @sheets.is_empty() { @sheets[@sheets.size - 1].record(:excuse(march(@today))) }
      @pack()
    }
    :mistake(pick) => @pack_after_mistake(pick)
    :time_off(days) => @enter_break(days)
    :mistaken_break(days) => {
      @enter_break(days)
      @pack()
      _ = @breaks.pop()
    }
    :mistaken_pack => {
      at = @packs.size
      @pack()
      if @packs.size > at { @take_back_pack(at) }
    }

    // A week's extra work is packed first, so that there's often a choice.
    :takes_back(pick) => {
      @top_up(7)
      waiting = @packs_to_lift()
      if not waiting.is_empty() { @take_back_pack(waiting[pick % waiting.size]) }
    }
  }

  if news is :lost(_) | :excused(_) | :comes_back_blank(_, _) | :repacks {
    @has_dropped_work = true
  }
}

fn Term.carry_mail(edit self) {
  for edit sheet in @sheets {
    if sheet.blank_back_on == @today { sheet.record(:arrive(march(@today))) }
    if sheet.work.history.state() is not :open { continue }
    if sheet.left == 0 and sheet.flown_on is none and @flights.has(@today) {
      sheet.flown_on = @today
    }

    flown_on = sheet.flown_on else continue
    if @today == flown_on + 4 { sheet.record(:arrive(march(@today))) }
    if @today == flown_on + @lag { sheet.report_mailed(flown_on) }
  }
}

fn Term.sheet_in_hand(self) -> Size? {
  var landed = List<(Int, Int, Size)>()
  for at, sheet in @sheets {
    if not sheet.is_to_do() { continue }
    day = landing(@packs[sheet.pack], @flights) else continue
    turn: Int = match @order {
      :as_packed => at
      :backwards => -at
      :shortest_first => sheet.work.days
      :longest_first => -sheet.work.days
    }

    if day <= @today { landed.push((day, turn, at)) }
  }

  landed.min().map(((_, _, at)) => at)
}

// Returns false if it's a study day, and the child has nothing to do.
fn Term.study(edit self) -> Bool {
  if @time_off.any(days => days.has(@today)) { return true }
  at = @sheet_in_hand() else return false
  @sheets[at].left -= 1
  true
}

// The child's first study day with nothing to do, if the next bag is packed and nothing else goes
// wrong.
fn Term.first_idle_day(self) -> Int {
  var ahead = Term { ..self, flights: @timetable, time_off: @breaks }
  ahead.pack()
  while ahead.study() { ahead.today += 1 }
  ahead.today
}

fn Term.expect_warning(self) {
  (idle, shortage) = (@first_idle_day(), shortages.find(@situation()))
  refill = @timetable.filter(day => day - 2 >= @today).sorted().get(1)
  if refill is not some(day) or idle < day {
    expect shortage is some(warning) and warning.runs_out_on <= march(idle)
  }

  // Nobody can tell whether dropped work had been done, and only that makes a warning early.
  if shortage is some(warning) and not @has_dropped_work {
    expect warning.runs_out_on == march(idle) and (refill is not some(day) or idle < day)
  }

  if shortage?.cause is some(:nothing_to_send) {
    expect propose(@situation()) is some(next) and @cleared.size + next.units.size == @plan.size
  }
}

fn Term.expect_nothing_late(self) {
  (packs, runs) = (@current_packs(), planes(@timetable))
  calendar = calendar_of(@breaks)
  for sheet in @sheets {
    history = sheet.work.history
    if history.state() is not :open { continue }
    pack = packs[sheet.pack] else panic("a pack that's taken back has no sheets")
    found = lateness.standing(pack, history.mailed_on, runs, calendar, march(@today))
    expect found.progress is not :overdue | :missing
  }
}

// Whatever has happened since, no pack is due sooner than its family was first told.
fn Term.expect_promises_kept(self) {
  kept = List.filled_by(@packs.size, at => Size(at)).filter(at => not @taken_back.has(at))
  for at, day in @finish_days() { expect day >= @promised[kept[at]] }
}

// A pack is put off only by one that joins it in its bag, and never past that one's day.
fn Term.expect_put_off_only_by_its_bag(self) {
  kept = @saved_packs().filter(pack => not pack.is_taken_back)
  for at, current in @situation().packs {
    bag = kept[at..].filter(pack => landing(pack, @flights) == landing(kept[at], @flights))
    expect current.finish_by >= kept[at].promised_day
    expect bag.any(pack => current.finish_by <= pack.promised_day)
  }
}

// Late breaks give just the time that they would have, and only a mistaken one leaves more.
fn Term.expect_days_as_if_foreseen(self) {
  (given, foreseen) = (@finish_days(), @with_foresight().finish_days())
  for at, day in given { expect day >= foreseen[at] }
  expect given == foreseen or @news.any(((_, heard)) => heard is :mistaken_break(_))
}

fn Term.unheard_time_off(self) -> List<TimeOff> { @time_off.filter(days => not @breaks.has(days)) }

// Whether the office knows which planes have come so far, and which days were off.
fn Term.is_office_up_to_date(self) -> Bool {
  (@flights + @timetable).all(day => day > @today or @timetable.has(day) == @flights.has(day))
    and @unheard_time_off().all(days => days is :days(first, _) and first > @today)
}

// Whether it shows that what was known when a pack was made was wrong. Deadlines take excused work
// that comes back to have been in hand after all.
fn News.is_correction(self) -> Bool {
  self is :canceled(_) | :unlisted(_) | :mistake(_) | :time_off(_) | :comes_back_blank(_, _)
}

fn Term.check(self) {
  @expect_promises_kept()
  if @is_office_up_to_date() {
    @expect_warning()
    @expect_nothing_late()
  }

  if not @news.any(((_, heard)) => heard.is_correction()) { @expect_put_off_only_by_its_bag() }
  if @unheard_time_off().is_empty() { @expect_days_as_if_foreseen() }
}

// All that happens on a day before the child sits down to work.
fn Term.start_day(edit self, today: Int) {
  @today = today
  for (day, heard) in copy @news {
    if day == today { @hear(heard) }
  }

  @carry_mail()
  if @timetable.has(today + 2) { @pack() }
}

// Checks each day of the term, and returns what the service knew on it.
fn play(take term: Term) -> List<Situation> {
  var known = List<Situation>()
  for today in 1..=term_days {
    term.start_day(today)
    term.check()
    known.push(term.situation())
    _ = term.study()
  }

  known
}

test "a child who works on each study day is never late, and never idle without warning" (
  news: List<(InTerm, News)>,
  lag: Lag,
  lengths: (UnitDays, UnitDays, UnitDays),
  units: Units,
  spare_days: Spare,
  extra: List<InTerm>,
  order: Order,
) {
  pattern = [lengths.0, lengths.1, lengths.2]
  unit_days = List.filled_by(units, at => pattern[at % 3])
  _ = play(Term(news, lag, unit_days, spare_days, extra, order))
}

// The days on which the bag for the 11th is open.
type WhileOpen = Int where 3 <= it <= 9

test "all of that holds of a bag that's filled a pack at a time" (
  filling: [(WhileOpen, UnitDays?); 3],
  taken_back: Pick?,
  other_news: [(InTerm, News); 3],
  lag: Lag,
  lengths: [UnitDays; 3],
  spare_days: Spare,
  order: Order,
) {
  var news: List<(InTerm, News)> = copy other_news[..]
  for (day, more) in filling {
    news.push((day, if more is some(days) { :tops_up(days) } else { :repacks }))
  }

  if taken_back is some(pick) { news.push((9, :takes_back(pick))) }
  _ = play(Term(news, lag, List.filled_by(30, at => lengths[at % 3]), spare_days, order: order))
}

test "a piece that's lost on its way out is one day less to do" {
  _ = play(Term([(3, :lost(0))], 0, [1, 1], 0))
}

test "a bag is topped up, and the child does its work in any order" {
  _ = play(Term([(3, :tops_up(1))], 0, [1, 2, 8, 1, 2, 8], 0, order: each(Order.all)))
}

test "a bag is filled again after an excusal, and then a pack is taken back or a plane is listed" {
  _ = play(Term([(10, :repacks), (11, :takes_back(0))], 0, [1, 6, 7, 1, 6, 7], 0))
  _ = play(Term([(1, :repacks), (2, :unlisted(0))], 0, List.filled(30, 1), 0))
}

test "an excused piece that comes back blank is still one day less to do" {
  _ = play(Term([(3, :comes_back_blank(0, 2))], 0, [1, 1], 0))
}

test "a first plane is heard to be canceled only after two more packs have gone" {
  _ = play(Term([(17, :canceled(0))], 0, List.filled(30, 7), 7))
}

test "a pack is made while the work ahead of it is wrongly reported mailed" {
  _ = play(Term([(11, :mistake(0))], 0, [7, 2, 6, 7, 2, 6, 7], 0))
}

test "the office hears on one day that a plane never came, and that an unlisted one did" {
  news: List<(InTerm, News)> = [
    (24, :canceled(0)),
    (24, :unlisted(1)),
    (1, :lost(0)),
    (3, :packs_early),
  ]
  _ = play(Term(news, 0, [1, 7, 5, 1, 7, 5], 0))
}

test "weekends and an illness are entered late, after the planes and the reports have changed twice" {
  news: List<(InTerm, News)> = [
    (10, :canceled(0)),
    (17, :gets_ahead),
    (24, :unlisted(1)),
    (25, :mistake(0)),
    (each(26..40), :time_off(:days(12, 9))),
    (40, :time_off(:weekends)),
  ]
  _ = play(Term(news, 3, List.filled(30, 4), 10))
}

test "a pack that's made and taken back makes no difference for the rest of the term" (
  news: List<(InTerm, News)>,
  mistakes: List<InTerm>,
  lag: Lag,
  unit_days: UnitDays,
  spare_days: Spare,
) {
  units = List.filled(30, unit_days)
  with_mistakes = news + mistakes.map(day => (day, News.mistaken_pack))
  expect play(Term(with_mistakes, lag, units, spare_days))
    == play(Term(news, lag, units, spare_days))
}

test "either of two packs is taken back, and a plane and an illness are heard of late" {
  news: List<(InTerm, News)> = [
    (each(1, 8, 9, 12), :takes_back(each(0, 1))),
    (20, :canceled(each(0, 1, 2))),
    (each(10, 30), :time_off(:days(8, 5))),
  ]
  _ = play(Term(news, 3, List.filled(30, 4), 7))
}
