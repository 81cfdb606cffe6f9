// Reads a child's rows into the plain values that the rules decide on, and saves an item's changes.
import error
import sql { Row }
import time { Date }
import server/db { Tx }
import server/row_ids { Id }
import ./access { Items, User }
import ./calendar
import ./choosing { Candidate }
import ./deadlines { Pack, Standing }
import ./families { Child }
import ./fields { Days }
import ./mail { Run }
import ./mail_days
import ./mailbag { SentPack, Situation }
import ./plans
import ./tracking { Event, History }
import ./units { Unit }

// One copy of a piece, which was sent to one child. Its id is the number on its label.
pub data Item is Row {
  id: Id<Items>,
  child_id: Int,
  pack_id: Int,
  packed_on: Date,
  piece_id: Int,
  code: Text,
  title: Text,
  days: Days,
  replaces_id: Int?,
  note: Text?,
  history: History,
}

pub fn items(user: User) -> sql.Rows<Item> {
  """
    select item.*, pack.packed_on, piece.code, piece.title, piece.kind, piece.days,
      exists (select 1 from {access.items(user)} later where later.replaces_id = item.id)
        as is_replaced
    from {access.items(user)}
      join {access.pieces()} on piece.id = item.piece_id
      join {access.packs(user)} on pack.id = item.pack_id
    """
}

pub fn find_item(user: User, edit tx: Tx, id: Int) -> Item {
  error.found(tx.find<Item>(items(user), id))
}

// Every change to an item's history is made here. Fails with 409 if the event can't happen to it.
pub fn record(user: User, edit tx: Tx, item: Item, event: Event) {
  next = item.history.after(event) else fail refusal(item)
  tx.must_change("""
    update {access.items(user)}
    set mailed_on = {next.mailed_on}, returned_on = {next.returned_on},
      excused_on = {next.excused_on}, lost_on = {next.lost_on},
      is_resubmission_asked = {next.is_resubmission_asked}
    where id = {item.id}
    """)
}

fn refusal(item: Item) -> error.Error {
  (id, state) = (item.id.value, item.history.state())
  if item.history.is_replaced {
    error.conflict("item {id} is {state}, and has been sent again", code: "already_resent")
  } else if item.history.is_resubmission_asked {
    error.conflict("item {id} is {state}, and is to be sent again", code: "wrong_state")
  } else {
    error.conflict("item {id} is {state}", code: "wrong_state")
  }
}

// Leaves out most of the items that are done with, which are nearly all of them.
pub fn unsettled_items(user: User, edit tx: Tx, child: Child) -> List<Item> {
  tx.all<Item>("""
    select * from {items(user)}
    where child_id = {child.id} and (returned_on is null or is_resubmission_asked) order by id
    """)
}

data PackRow is Row { id: Int, pack: Pack }

fn packs_of(user: User, edit tx: Tx, child: Child) -> List<PackRow> {
  tx.all<PackRow>("select * from {access.packs(user)} where child_id = {child.id} order by id")
}

// All that the deadlines of a child's items depend on.
pub type Timeline { today: Date, runs: List<Run>, packs: List<Pack>, by_id: Map<Int, Pack> }

pub fn timeline(user: User, edit tx: Tx, child: Child) -> Timeline {
  by_id = Map.of(packs_of(user, edit tx, child), row => (row.id, row.pack))
  runs = mail_days.runs_of(user, edit tx, child.family_id)
  Timeline { today: calendar.today(), runs, packs: by_id.values(), by_id }
}

// Returns none unless the item is open.
pub fn Timeline.standing(self, item: Item) -> Standing? {
  if item.history.state() is not :open { return none }
  deadlines.standing(@by_id[item.pack_id], item.history.mailed_on, @packs, @runs, @today)
}

// A child's situation, with the rows that it stands for. `unsent` has the units of its plan.
pub data Outlook { situation: Situation, resends: List<Item>, unsent: Map<Int, Unit> }

pub fn outlook(user: User, edit tx: Tx, child: Child) -> Outlook {
  plan = plans.plan_of(user, edit tx, child)
  var cleared = Set.of(plans.sent_units_of(user, edit tx, child))
  cleared.extend(plans.excusals_of(user, edit tx, child).map(excusal => excusal.unit_id))
  unsent_ids = plan.units.filter(id => not cleared.has(id))
  unsent = Map.of(units.load(edit tx, unsent_ids), unit => (unit.id.value, unit))

  unsettled = unsettled_items(user, edit tx, child)
  resends = unsettled.filter(item => item.history.needs_resending())
  to_do = unsettled.filter(item => item.history.state() is :open and item.history.mailed_on is none)

  situation = Situation {
    today: calendar.today(),
    runs: mail_days.runs_of(user, edit tx, child.family_id),
    sent: packs_of(user, edit tx, child).map(row => SentPack {
      pack: row.pack,
      open_days: to_do.sum(item => if item.pack_id == row.id { Int(item.days) } else { 0 }),
    }),
    resend_days: resends.sum(item => item.days),
    plan: unsent_ids.map(id => candidate(unsent[id])),
    cleared,
    spare_days: plan.spare_days,
  }

  Outlook { situation, resends, unsent }
}

fn candidate(unit: Unit) -> Candidate {
  Candidate {
    id: unit.id.value,
    prerequisites: unit.prerequisites,
    days: unit.pieces.sum(piece => piece.days),
  }
}
