// Reads a child's rows into the plain values that the rules decide on, and saves an item's changes.
import error
import json
import sql { Row }
import time { Date }
import server/db { Tx }
import server/row_ids { Id }
import ./access { Items, User }
import ./breaks
import ./choosing { Candidate }
import ./dates
import ./deadlines { SavedPack }
import ./families { Child }
import ./fields { Days }
import ./lateness { Standing }
import ./mail { Run }
import ./pack_facts { SavedFacts, Snapshot }
import ./plans { Plan }
import ./situation { Situation }
import ./study { Calendar }
import ./tracking { Event, History, Work }
import ./units

// One copy of a piece, which was sent to one child. Its id is the number on its label.
pub data Item is Row {
  id: Id<Items>,
  child_id: Int,
  pack_id: Int,
  packed_on: Date,
  piece_id: Int,
  code: Text,
  title: Text,
  days: Days,
  replaces_id: Int?,
  note: Text?,  // what it was sent with, or why it was excused
  resubmission_note: Text?,
  history: History,
}

pub fn Item.latest_note(self) -> Text? {
  if @history.is_resubmission_asked { @resubmission_note else @note } else { @note }
}

pub fn items(user: User) -> sql.Rows<Item> {
  """
    select item.*, pack.packed_on, piece.code, piece.title, piece.kind, piece.days,
      exists (select 1 from {access.items(user)} later where later.replaces_id = item.id)
        as is_replaced
    from {access.items(user)}
      join {access.pieces()} on piece.id = item.piece_id
      join {access.packs(user)} on pack.id = item.pack_id
    """
}

pub fn find_item(user: User, edit tx: Tx, id: Int) -> Item {
  error.found(tx.find<Item>(items(user), id))
}

// Every change to an item's history is made here. Fails with 409 if the event can't happen to it.
pub fn record(user: User, edit tx: Tx, item: Item, event: Event) {
  next = item.history.after(event) else fail refusal(item)
  tx.must_change("""
    update {access.items(user)}
    set mailed_on = {next.mailed_on}, returned_on = {next.returned_on},
      excused_on = {next.excused_on}, lost_on = {next.lost_on},
      is_resubmission_asked = {next.is_resubmission_asked},
      earlier_mailed_on = {next.undo.previous_mailing}, was_lost_on = {next.undo.canceled_loss},
      was_mailed_on = {next.undo.mailing_before_loss}, was_asked_for = {next.undo.had_request}
    where id = {item.id}
    """)
}

fn refusal(item: Item) -> error.Error {
  (id, state) = (item.id.value, item.history.state())
  if item.history.is_replaced {
    error.conflict("item {id} is {state}, and has been sent again", code: "already_resent")
  } else if item.history.is_resubmission_asked {
    error.conflict("item {id} is {state}, and is to be sent again", code: "wrong_state")
  } else {
    error.conflict("item {id} is {state}", code: "wrong_state")
  }
}

data RunRow is Row { family_id: Int, run: Run }

data PackRow is Row {
  id: Int,
  child_id: Int,
  packed_on: Date,
  study_days: Size,
  finish_by: Date,                      // the promised day
  news: json.AsText<List<SavedFacts>>,  // the snapshot
  taken_back_on: Date?,
}

// The work of one pack that came back together, and is done with.
data SettledRow is Row {
  child_id: Int,
  pack_id: Int,
  days: Size,
  mailed_on: Date?,
  returned_on: Date?,
  excused_on: Date?,
  lost_on: Date?,
}

// What a child has been sent, and the mail days and study days that its deadlines depend on.
// `unsettled` leaves out the items that are back and done with, which are nearly all of them.
// `saved_packs` has those too, by their pack.
pub type Timeline {
  pub child: Child,
  pub unsettled: List<Item>,
  today: Date,
  runs: List<Run>,
  calendar: Calendar,
  saved_packs: List<SavedPack>,
  pack_positions: Map<Int, Size>,  // where each is in that list, by its id
}

// This and `outlooks` take several children, so that a list needn't send statements for each.
pub fn timelines(user: User, edit tx: Tx, children: [Child]) -> List<Timeline> {
  (batch, today) = (read_batch(user, edit tx, children), dates.today())
  children.map(child => batch.timeline(child, today))
}

// The rows for some children's timelines. `runs` is by the family's id, and the rest by the
// child's.
data Batch {
  runs: Map<Int, List<RunRow>>,
  packs: Map<Int, List<PackRow>>,
  unsettled: Map<Int, List<Item>>,
  settled: Map<Int, List<SettledRow>>,
  calendars: Map<Int, Calendar>,
}

fn read_batch(user: User, edit tx: Tx, children: [Child]) -> Batch {
  (ids, family_ids) =
    (children.map(child => child.id.value), children.map(child => child.family_id))
  runs = tx.all<RunRow>(
    "select * from {access.mail_runs(user)} where family_id = any({family_ids})"
  ).group_by(row => row.family_id)
  packs = tx.all<PackRow>(
    "select * from {access.packs(user)} where child_id = any({ids}) order by id"
  ).group_by(row => row.child_id)
  unsettled = tx.all<Item>("""
    select * from {items(user)}
    where child_id = any({ids}) and (returned_on is null or is_resubmission_asked) order by id
    """)
    .group_by(item => item.child_id)
  settled = tx.all<SettledRow>("""
    select item.child_id, item.pack_id, item.mailed_on, item.returned_on, item.excused_on, item.lost_on,
      coalesce(sum(piece.days), 0) as days
    from {access.items(user)} join {access.pieces()} on piece.id = item.piece_id
    where item.child_id = any({ids}) and item.returned_on is not null and not item.is_resubmission_asked
    group by 1, 2, 3, 4, 5, 6
    """)
    .group_by(row => row.child_id)
  Batch { runs, packs, unsettled, settled, calendars: breaks.calendars(user, edit tx, children) }
}

fn Batch.timeline(self, child: Child, today: Date) -> Timeline {
  id = child.id.value
  unsettled = group(@unsettled, id)
  work = work_by_pack(unsettled, group(@settled, id))
  var saved_packs = List<SavedPack>(), pack_positions = Map<Int, Size>()
  for position, row in group(@packs, id) {
    saved_packs.push(row.saved_pack(position, work))
    pack_positions[row.id] = position
  }

  Timeline {
    child,
    unsettled,
    today,
    runs: group(@runs, child.family_id).map(row => row.run),
    calendar: @calendars[id],
    saved_packs,
    pack_positions,
  }
}

// `work` is all of the child's, by the pack's id.
fn PackRow.saved_pack(self, position: Size, work: Map<Int, List<Work>>) -> SavedPack {
  is_taken_back = @taken_back_on is not none
  SavedPack {
    packed_on: @packed_on,
    study_days: @study_days,
    promised_day: @finish_by,
    work: if is_taken_back { [] } else { copy work[@id] },
    snapshot: Snapshot.from_saved(@news.value, own_position: position),
    is_taken_back,
  }
}

fn work_by_pack(unsettled: [Item], settled: [SettledRow]) -> Map<Int, List<Work>> {
  var found = Map<Int, List<Work>>()
  for item in unsettled {
    found.get_or_insert(item.pack_id, []).push(Work { days: item.days, history: item.history })
  }

  for row in settled {
    history = History {
      kind: :work,
      mailed_on: row.mailed_on,
      returned_on: row.returned_on,
      excused_on: row.excused_on,
      lost_on: row.lost_on,
    }

    found.get_or_insert(row.pack_id, []).push(Work { days: row.days, history })
  }

  found
}

fn group<T: Copy>(groups: Map<Int, List<T>>, id: Int) -> List<T> { copy groups.get(id) else [] }

// How each open item stands, by its id. That takes a pass over the mail days, so it's worked out
// once for the items that were packed and mailed together.
pub fn Timeline.standings(self) -> Map<Int, Standing> {
  packs = deadlines.as_they_stand(@saved_packs, @runs, @calendar)
  var found = Map<Int, Standing>(), known = Map<(Int, Date?), Standing>()
  for item in @unsettled {
    if item.history.state() is not :open { continue }
    mailed_on = item.history.mailed_on
    found[item.id.value] = known.get_or_insert_by((item.pack_id, mailed_on), () => {
      pack =
        packs[@pack_positions[item.pack_id]] else panic("a pack that's taken back has no items")
      lateness.standing(pack, mailed_on, @runs, @calendar, @today)
    })
  }

  found
}

// A child's situation, with the rows that it stands for.
pub data Outlook {
  child: Child,
  situation: Situation,
  resends: List<Item>,
  saved_packs: List<SavedPack>,  // which a new pack's day and snapshot build on
}

data PlanRow is Row { child_id: Int, plan: Plan }
data ClearedRow is Row { child_id: Int, unit_id: Int }

pub fn outlooks(user: User, edit tx: Tx, children: [Child]) -> List<Outlook> {
  ids = children.map(child => child.id.value)
  plan_rows = tx.all<PlanRow>("select * from {access.plans(user)} where child_id = any({ids})")
  planned = Set.of(plan_rows.flat_map(row => row.plan.units)).keys()
  catalog = Map.of(units.candidates(edit tx, planned), unit => (unit.id, unit))
  cleared = tx.all<ClearedRow>("""
    select child_id, unit_id from {access.sent_units(user)} where child_id = any({ids})
    union all
    select child_id, unit_id from {access.excusals(user)} where child_id = any({ids})
    """)
    .group_by(row => row.child_id)

  timelines(user, edit tx, children).map(timeline => {
    id = timeline.child.id.value
    plan = plan_rows.first_where(row => row.child_id == id)?.plan else Plan { units: [] }
    timeline.outlook(plan, Set.of(group(cleared, id).map(row => row.unit_id)), catalog)
  })
}

fn Timeline.outlook(self, plan: Plan, cleared: Set<Int>, catalog: Map<Int, Candidate>) -> Outlook {
  resends = @unsettled.filter(item => item.history.needs_resending())
  situation = Situation {
    today: @today,
    runs: @runs,
    calendar: @calendar,
    packs: deadlines.as_they_stand(@saved_packs, @runs, @calendar).filter_map(pack => pack),
    resend_days: resends.sum(item => item.days),
    plan: plan.units.filter(id => not cleared.has(id)).map(id => catalog[id]),
    cleared,
    spare_days: plan.spare_days,
  }

  Outlook { child: @child, situation, resends, saved_packs: @saved_packs }
}
