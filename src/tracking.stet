// What has become of an item that was sent, and what may happen to it next.
import json { Json }
import sql { Row }
import time { Date }
import ./units { Kind }

pub type State = open | returned | excused | lost
pub State is Json

// The state is worked out from what has been reported, so an item always has exactly one.
pub data History {
  kind: Kind,
  mailed_on: Date? = none,
  returned_on: Date? = none,
  excused_on: Date? = none,
  lost_on: Date? = none,
  is_resubmission_asked: Bool = false,
  is_replaced: Bool = false,  // A later pack has had another copy.
  undo: Undo = Undo {},
}

pub History is Row

// What reports have overwritten, which is kept in case they're undone.
//
// An item's mailings are counted from when it was sent, or last lost. Two steps back are kept: to
// before the latest of them, and to before the first.
pub data Undo {
  // The day that the latest mailing replaced, if it wasn't the first.
  previous_mailing: Date? = none,

  // A lost item's first mailing cancels the loss, and replaces any mailing from before that.
  canceled_loss: Date? = none,
  mailing_before_loss: Date? = none,

  // Whether a teacher had asked for another copy when a lost item was mailed, excused or logged.
  had_request: Bool = false,
}

pub Undo is Row {
  previous_mailing as "earlier_mailed_on"
  canceled_loss as "was_lost_on"
  mailing_before_loss as "was_mailed_on"
  had_request as "was_asked_for"
}

pub fn History.state(self) -> State {
  // An item is never shown as closed without a report that says so, nor as open with one.
  claim (result is :returned) == (@returned_on is not none)
  claim (result is :excused) == (@excused_on is not none and @returned_on is none)
  claim (result is :open) == (@returned_on is none and @excused_on is none and @lost_on is none)

  if @returned_on is not none { return :returned }
  if @excused_on is not none { return :excused }
  if @lost_on is not none { :lost } else { :open }
}

// Lost work goes out again by itself. Lost equipment may have done its job, so it waits to be asked
// for.
pub fn History.needs_resending(self) -> Bool {
  claim if @is_replaced or @state() is :open | :excused { not result }
  claim if not @is_replaced and @state() is :lost and @kind is :work { result }

  // Nothing else goes again unless a teacher asks.
  claim if result and not @is_resubmission_asked { @state() is :lost and @kind is :work }

  not @is_replaced and match @state() {
    :returned => @is_resubmission_asked
    :lost => @is_resubmission_asked or @kind is :work
    :open | :excused => false
  }
}

fn History.is_to_do(self) -> Bool { @state() is :open and @mailed_on is none }

// The day by which the item is known to have been done. An excused one may come back blank, so its
// arrival shows nothing.
pub fn History.done_on(self) -> Date? {
  if @excused_on is none { @mailed_on else @returned_on } else { @mailed_on }
}

// The day that the item was lost or excused, unless it's known to have been done.
pub fn History.dropped_on(self) -> Date? {
  if @done_on() is none { @lost_on else @excused_on } else { none }
}

// The day from whose end the item was no longer to be done, by what's known now. Deadlines go by
// this, and allow that whatever came back may have been done.
pub fn History.closed_on(self) -> Date? { @mailed_on else @returned_on else @dropped_on() }

// An item, and how long it takes.
pub data Work { days: Size, history: History }

// Some days' work that was closed on a day.
pub data Part { on: Date, days: Size }

// What has become of some work, as the forecast counts it.
pub data Workload {
  open_days: Size = 0,  // the work that's open, and hasn't been reported mailed
  done: List<Part> = [],
  dropped: List<Part> = [],  // the work that was lost or excused
}

pub fn Workload.of(work: [Work]) -> Workload {
  Workload {
    open_days: work.sum(item => if item.history.is_to_do() { item.days } else { 0 }),
    done: work.filter_map(item => Part { on: try item.history.done_on(), days: item.days }),
    dropped: work.filter_map(item => Part { on: try item.history.dropped_on(), days: item.days }),
  }
}

pub fn Workload.add(edit self, more: Workload) {
  @open_days += more.open_days
  @done.extend(more.done)
  @dropped.extend(more.dropped)
}

pub type Event =
  | mail(Date)
  | undo_mail
  | lose(Date)
  | excuse(Date)
  | undo_excuse
  | arrive(Date)
  | undo_arrival
  | ask_resubmission
  | withdraw_resubmission

// Returns none if the event can't happen to the item as it stands.
pub fn History.after(self, event: Event) -> History? {
  // An item is closed only by the report that says so, or by undoing the one that overruled that,
  // and an open one can always be closed.
  claim if result is some(next) and next.state() != @state() and event is not :undo_arrival {
    match next.state() {
      :returned => event is :arrive(_)
      :excused => event is :excuse(_)
      :lost => event is :lose(_)
        or (event is :undo_mail and @undo.canceled_loss is not none)
        or (event is :undo_excuse and @lost_on is not none)
      :open =>
        (event is :mail(_) and @state() is :lost) or (event is :undo_excuse and @lost_on is none)
    }
  }

  claim if @state() is :open and event is :arrive(_) | :excuse(_) | :lose(_) {
    result is some(next) and next.state() is not :open
  }

  // Whatever turns up is credited, once, and only undoing the arrival takes that away.
  claim if event is :arrive(day) {
    if @state() is :returned {
      result is none
    } else {
      result is some(next) and next.returned_on == day and not next.needs_resending()
    }
  }

  claim if @state() is :returned and event is not :undo_arrival and result is some(next) {
    next.returned_on == @returned_on
  }

  claim if event is :undo_arrival and result is some(next) {
    next == History { ..self, returned_on: none, is_resubmission_asked: next.is_resubmission_asked }
      and (@undo.had_request or not next.is_resubmission_asked)
  }

  // An excusal can be taken back for just as long as the item is excused.
  claim if event is :undo_excuse { (result is not none) == (@state() is :excused) }

  // No report makes the service forget that another copy has gone.
  claim if result is some(next) { next.is_replaced == @is_replaced and next.kind == @kind }

  // A resubmission that's accepted is due to go out.
  claim if event is :ask_resubmission and result is some(next) { next.needs_resending() }

  state = @state()
  is_outstanding = state is :open or (state is :lost and not @is_replaced)
  match event {
    :mail(day) if is_outstanding => @with_mailing(day)
    :undo_mail if state is :open => @with_mailing_undone()
    :lose(day) if state is :open => History { ..self, lost_on: day }
    :excuse(day) if is_outstanding => History { ..@with_request_set_aside(), excused_on: day }
    :undo_excuse if state is :excused =>
      History { ..self, excused_on: none }.with_request_restored()
    :arrive(day) if state is not :returned => History {
      ..@with_request_set_aside(),
      returned_on: day,
    }
    :undo_arrival if state is :returned and not @is_resubmission_asked =>
      History { ..self, returned_on: none }.with_request_restored()
    :ask_resubmission if state is :returned | :lost and not @is_replaced => History {
      ..self,
      is_resubmission_asked: true,
    }
    :withdraw_resubmission if @is_resubmission_asked and not @is_replaced => History {
      ..self,
      is_resubmission_asked: false,
    }
    else => none
  }
}

// Reporting an open item again changes its day. A lost item that's mailed has been found.
fn History.with_mailing(self, day: Date) -> History {
  if @state() is :open and @mailed_on is some(previous) {
    if previous == day { return self }
    return History { ..self, mailed_on: day, undo: Undo { ..@undo, previous_mailing: previous } }
  }

  item = @with_request_set_aside()
  undo = Undo {
    ..item.undo,
    previous_mailing: none,
    canceled_loss: @lost_on,
    mailing_before_loss: @mailed_on,
  }

  History { ..item, mailed_on: day, lost_on: none, undo }
}

// Goes back to the previous mailing if that's kept, and otherwise to before the first.
fn History.with_mailing_undone(self) -> History {
  if @undo.previous_mailing is some(previous) {
    return History { ..self, mailed_on: previous, undo: Undo { ..@undo, previous_mailing: none } }
  }

  History {
    ..self,
    mailed_on: @undo.mailing_before_loss,
    lost_on: @undo.canceled_loss,
    undo: Undo { ..@undo, canceled_loss: none, mailing_before_loss: none },
  }.with_request_restored()
}

// There's no need for another copy of an item that's mailed, back or excused.
fn History.with_request_set_aside(self) -> History {
  had_request = if @state() is :lost { @is_resubmission_asked } else { @undo.had_request }
  History { ..self, is_resubmission_asked: false, undo: Undo { ..@undo, had_request } }
}

// If an undoing has left the item lost again, the teacher's request for another stands again too.
fn History.with_request_restored(self) -> History {
  History { ..self, is_resubmission_asked: @state() is :lost and @undo.had_request }
}

// A report that's made by mistake can be undone, and then it has done no harm.
pub proof fn undoing_puts_an_item_back(before: History, day: Date) {
  claim if before.after(:arrive(day)) is some(next) {
    next.after(:undo_arrival) is some(undone) and stands_as(undone, before)
  }

  // Repeating an open item's mailing needs no undoing.
  claim if before.after(:mail(day)) is some(next) {
    if before.state() is :open and before.mailed_on == day {
      next == before
    } else {
      next.after(:undo_mail) is some(undone) and stands_as(undone, before)
    }
  }

  claim if not before.is_resubmission_asked and before.after(:ask_resubmission) is some(next) {
    next.after(:withdraw_resubmission) is some(undone) and stands_as(undone, before)
  }
}

// So can an excusal, even if the item was logged by mistake while it was excused.
pub proof fn taking_back_an_excusal_puts_an_item_back(before: History, day: Date, later: Date) {
  claim if before.after(:excuse(day)) is some(excused) {
    excused.after(:undo_excuse) is some(undone) and is_restored(undone, before)
  }

  claim if before.after(:excuse(day)) is some(excused) {
    excused.after(:arrive(later)) is some(logged)
      and logged.after(:undo_arrival) is some(struck_out)
      and struck_out.after(:undo_excuse) is some(undone)
      and is_restored(undone, before)
  }
}

// Warnings and the size of packs go by these two days.
pub proof fn excused_work_stays_as_it_was_counted(excused: History, day: Date) {
  claim if excused.state() is :excused {
    excused.after(:arrive(day)) is some(back)
      and back.state() is :returned
      and (back.done_on(), back.dropped_on()) == (excused.done_on(), excused.dropped_on())
  }
}

// A lost item also has its request, and an open one has what undoing its mailing would bring back.
spec fn is_restored(item: History, before: History) -> Bool {
  stands_as(item, before)
    and if before.state() is :lost {
      item.is_resubmission_asked == before.is_resubmission_asked
    } else {
      item.undo == before.undo
    }
}

// All that a family or a teacher is shown of the two is the same.
spec fn stands_as(one: History, other: History) -> Bool {
  one.needs_resending() == other.needs_resending()
    and (one.mailed_on, one.returned_on) == (other.mailed_on, other.returned_on)
    and (one.excused_on, one.lost_on) == (other.excused_on, other.lost_on)
}

pub data Tally { sent: Int, open: Int, returned: Int, excused: Int, lost: Int }
pub Tally is Json

pub fn tally(states: [State]) -> Tally {
  claim result.sent == states.size
  claim result.sent == result.open + result.returned + result.excused + result.lost

  // Each item is counted under its own state.
  claim result.open == states.count(state => state is :open)
  claim result.returned == states.count(state => state is :returned)
  claim result.excused == states.count(state => state is :excused)
  claim result.lost == states.count(state => state is :lost)

  Tally {
    sent: states.size,
    open: states.count(state => state is :open),
    returned: states.count(state => state is :returned),
    excused: states.count(state => state is :excused),
    lost: states.count(state => state is :lost),
  }
}
