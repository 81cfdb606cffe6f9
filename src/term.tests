// Plays a term at one station, with planes that don't come or aren't listed, work that's lost,
// excused or asked for again, and a tutor who is slow to report and makes mistakes. The child does
// a day's work on each day that there is some, sometimes gets ahead, and sends back whatever is
// finished on each plane. The test keeps its own count of what's left to do, and never shows that
// to the service.
import ./choosing { Candidate }
import ./days { march, planes }
import ./deadlines { Pack, Packed }
import ./mailbag { SentPack, Situation }
import ./study { Calendar }
import ./tracking { Event, History, Work }

const term_days = 56

type InTerm = Int where 1 <= it <= term_days
type Week = Int where 0 <= it <= 9
type Pick = Int where 0 <= it <= 7
type UnitDays = Int where 1 <= it <= 9
type Spare = Int where 0 <= it <= 14
type Units = Int where 0 <= it <= 30

// How long after a plane its tutor reports what was on it. From 4, the bag gets there first.
type Lag = Int where 0 <= it <= 4

// The office may hear of a canceled or an unlisted plane before its day, or long after.
type News =
  | canceled(Week)
  | unlisted(Week)
  | lost(Pick)
  | excused(Pick)
  | resubmission(Pick)
  | gets_ahead
  | packs_early
  | mistake(Pick)

data Sheet { pack: Size, work: Work, left: Int, flown_on: Int? = none }

type Term {
  today: Int = 0,
  flights: List<Int>,    // the days on which a plane really lands
  timetable: List<Int>,  // what the office believes
  plan: List<Candidate>,
  spare_days: Size,
  cleared: Set<Int> = Set(),
  packs: List<Pack> = [],
  sheets: List<Sheet> = [],
  has_dropped_work: Bool = false,
}

fn plane_in(week: Week) -> Int { 4 + 7 * week }

// The first of `days` whose bag was open on the day of packing.
fn landing(pack: Pack, days: [Int]) -> Int? {
  days.filter(day => march(day - 2) >= pack.packed_on).min()
}

fn Sheet.is_to_do(self) -> Bool { @left > 0 and @work.history.state() is :open }

fn Sheet.record(edit self, event: Event) {
  if @work.history.after(event) is some(next) { @work.history = next }
}

fn Sheet.report_mailed(edit self, day: Int) {
  if @work.history.state() is :open and @work.history.mailed_on is none {
    @record(:mail(march(day)))
  }
}

fn Term.situation(self) -> Situation {
  packed = List.filled_by(@packs.size, at => Packed {
    pack: @packs[at],
    work: @sheets.filter(sheet => sheet.pack == at).map(sheet => sheet.work),
  })

  var sent = List<SentPack>()
  for at, pack in deadlines.put_off(packed, planes(@timetable), Calendar()) {
    sent.push(SentPack.of(pack, packed[at].work))
  }

  Situation {
    today: march(@today),
    runs: planes(@timetable),
    calendar: Calendar(),
    sent,
    resend_days: @sheets
      .filter(sheet => sheet.work.history.needs_resending())
      .sum(sheet => sheet.work.days),
    plan: @plan,
    cleared: @cleared,
    spare_days: @spare_days,
  }
}

fn Term.pack(edit self) {
  proposal = @situation().proposal() else return
  var lengths = List<Size>()
  for edit sheet in @sheets {
    if not sheet.work.history.needs_resending() { continue }
    sheet.work.history.is_replaced = true
    lengths.push(sheet.work.days)
  }

  for unit in proposal.units {
    @cleared.add(unit.id)
    lengths.push(unit.days)
  }

  for days in lengths {
    work = Work { days, history: History { kind: :work } }
    @sheets.push(Sheet { pack: @packs.size, work, left: days })
  }

  if not lengths.is_empty() { @packs.push(proposal.pack) }
}

// Picks one of the sheets that the event can happen to.
fn Term.report(edit self, event: Event, pick: Pick) {
  fitting = List
    .filled_by(@sheets.size, at => at)
    .filter(at => @sheets[at].work.history.after(event) is not none)
  if not fitting.is_empty() { @sheets[fitting[pick % fitting.size]].record(event) }
}

// The child finishes the sheet in hand at once, and the tutor reports all that's finished.
fn Term.get_ahead(edit self) {
  @sheets[@sheet_in_hand() else return].left = 0
  for edit sheet in @sheets {
    if sheet.left == 0 { sheet.report_mailed(sheet.flown_on else @today) }
  }
}

// A sheet is reported mailed that wasn't, and the office packs before that's undone.
fn Term.pack_after_mistake(edit self, pick: Pick) {
  to_do = List.filled_by(@sheets.size, at => at).filter(at => @sheets[at].is_to_do())
  if to_do.is_empty() { return }
  at = to_do[pick % to_do.size]
  @sheets[at].report_mailed(@today)
  @pack()
  @sheets[at].record(:undo_mail)
}

fn Term.hear(edit self, news: News) {
  match news {
    :canceled(week) => @timetable.retain(day => day != plane_in(week))
    :unlisted(week) => if @flights.has(plane_in(week)) { @timetable.push_unique(plane_in(week)) }
    :lost(pick) => @report(:lose(march(@today)), pick)
    :excused(pick) => @report(:excuse(march(@today)), pick)
    :resubmission(pick) => @report(:ask_resubmission, pick)
    :gets_ahead => @get_ahead()
    :packs_early => @pack()
    :mistake(pick) => @pack_after_mistake(pick)
  }

  if news is :lost(_) | :excused(_) { @has_dropped_work = true }
}

fn Term.carry_mail(edit self, lag: Lag) {
  for edit sheet in @sheets {
    if sheet.work.history.state() is not :open { continue }
    if sheet.left == 0 and sheet.flown_on is none and @flights.has(@today) {
      sheet.flown_on = @today
    }

    flown_on = sheet.flown_on else continue
    if @today == flown_on + 4 { sheet.record(:arrive(march(@today))) }
    if @today == flown_on + lag { sheet.report_mailed(flown_on) }
  }
}

fn Term.sheet_in_hand(self) -> Size? {
  @sheets.find_where(sheet => {
    sheet.is_to_do() and landing(@packs[sheet.pack], @flights) is some(day) and day <= @today
  })
}

// Returns false if the child has nothing to do today.
fn Term.study(edit self) -> Bool {
  at = @sheet_in_hand() else return false
  @sheets[at].left -= 1
  true
}

// The child's first day with nothing to do, if the next bag is packed and nothing else goes wrong.
fn Term.first_idle_day(self) -> Int {
  var ahead = Term { ..self, flights: @timetable }
  ahead.pack()
  while ahead.study() { ahead.today += 1 }
  ahead.today
}

fn Term.expect_warning(self) {
  (idle, shortage) = (@first_idle_day(), @situation().shortage())
  refill = @timetable.filter(day => day - 2 >= @today).sorted().get(1)
  if refill is not some(day) or idle < day {
    expect shortage is some(warning) and warning.runs_out_on <= march(idle)
  }

  // Nobody can tell whether dropped work had been done, and only that makes a warning early.
  if shortage is some(warning) and not @has_dropped_work {
    expect warning.runs_out_on == march(idle) and (refill is not some(day) or idle < day)
  }

  if shortage?.cause is some(:nothing_to_send) {
    expect @situation().proposal() is some(next) and @cleared.size + next.units.size == @plan.size
  }
}

fn Term.expect_nothing_late(self) {
  (packs, runs) = (@situation().sent.map(sent => sent.pack), planes(@timetable))
  for sheet in @sheets {
    history = sheet.work.history
    if history.state() is not :open { continue }
    found = deadlines.standing(
      packs[sheet.pack],
      history.mailed_on,
      packs,
      runs,
      Calendar(),
      march(@today),
    )
    expect found.progress is not :overdue | :missing
  }
}

fn play(
  news: [(InTerm, News)],
  lag: Lag,
  unit_days: [UnitDays],
  spare_days: Spare,
  extra: [InTerm],
) {
  timetable = Set.of(List.filled_by(10, week => plane_in(week)) + extra.map(day => Int(day))).keys()
  var term = Term {
    flights: timetable.filter(day => {
      not news.any(((_, heard)) => heard is :canceled(week) and plane_in(week) == day)
    }),
    timetable: timetable.filter(day => {
      not news.any(((_, heard)) => heard is :unlisted(week) and plane_in(week) == day)
    }),
    plan: List.filled_by(unit_days.size, id => Candidate {
      id,
      prerequisites: [],
      days: unit_days[id],
    }),
    spare_days,
  }

  for today in 1..=term_days {
    term.today = today
    for (day, heard) in news {
      if day == today { term.hear(heard) }
    }

    term.carry_mail(lag)
    if term.timetable.has(today + 2) { term.pack() }

    // The service can be right only once the office knows which planes came.
    if timetable.all(day => day > today or term.timetable.has(day) == term.flights.has(day)) {
      term.expect_warning()
      term.expect_nothing_late()
    }

    // A pack keeps its day unless what was known when it was packed turns out to be wrong.
    if not news.any(((_, heard)) => heard is :canceled(_) | :unlisted(_) | :mistake(_)) {
      expect term.situation().sent.map(sent => sent.pack) == term.packs
    }

    _ = term.study()
  }
}

test "a child who works every day is never late, and never idle without warning" (
  news: List<(InTerm, News)>,
  lag: Lag,
  lengths: (UnitDays, UnitDays, UnitDays),
  units: Units,
  spare_days: Spare,
  extra: List<InTerm>,
) {
  pattern = [lengths.0, lengths.1, lengths.2]
  play(news, lag, List.filled_by(units, at => pattern[at % 3]), spare_days, extra)
}

test "a piece that's lost on its way out is one day less to do" {
  play([(3, :lost(0))], 0, [1, 1], 0, [])
}

test "a first plane is heard to be canceled only after two more packs have gone" {
  play([(17, :canceled(0))], 0, List.filled(30, 7), 7, [])
}

test "a pack is made while the work ahead of it is wrongly reported mailed" {
  play([(11, :mistake(0))], 0, [7, 2, 6, 7, 2, 6, 7], 0, [])
}

test "the office hears on one day that a plane never came, and that an unlisted one did" {
  news: List<(InTerm, News)> = [
    (24, :canceled(0)),
    (24, :unlisted(1)),
    (1, :lost(0)),
    (3, :packs_early),
  ]
  play(news, 0, [1, 7, 5, 1, 7, 5], 0, [])
}
