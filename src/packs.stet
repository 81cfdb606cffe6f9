// Staff look at a child's next pack, pack it, and may take it back until its bag closes.
import error
import json { Json }
import sql { Row }
import time { Date }
import server/db { Tx }
import server/http { Created }
import server/row
import server/row_ids { Id }
import server/verbs { Verbs }
import ./access { Items, Packs, Staff, User }
import ./choosing { Candidate }
import ./dates
import ./deadlines
import ./families { Child }
import ./mail { Run }
import ./mail_days
import ./proposals { Proposal }
import ./records { Item, Outlook }
import ./units { Kind, Unit }

pub fn add_routes(edit router: http.Router<Text>) {
  router.query("GET /children/:id/next-pack", show_next_pack)
  router.change("POST /children/:id/packs", send_pack)
  router.query("GET /packs/:id", show_pack)
  router.change("DELETE /packs/:id", take_back)
}

// One thing to put in the bag. `note` is the teacher's, on a resubmission.
data Line { piece_id: Int, code: Text, title: Text, replaces_id: Int? = none, note: Text? = none }

// `catalog` has the proposed units, by their ids.
fn lines(outlook: Outlook, proposal: Proposal, catalog: Map<Int, Unit>) -> List<Line> {
  // Whatever has to go again is in the bag, and anything else is a piece of a proposed unit.
  claim every item in outlook.resends {
    result.any(line => line.replaces_id == item.id.value and line.piece_id == item.piece_id)
  }

  claim every line in result {
    line.replaces_id is not none or any unit in proposal.units {
      catalog[unit.id].pieces.any(piece => piece.id.value == line.piece_id)
    }
  }

  resends = outlook.resends.map(item => Line {
    piece_id: item.piece_id,
    code: item.code,
    title: item.title,
    replaces_id: item.id.value,
    note: item.latest_note(),
  })

  pieces = proposal.units.flat_map(unit => catalog[unit.id].pieces)
  resends
    + pieces.map(piece => Line { piece_id: piece.id.value, code: piece.code, title: piece.title })
}

fn catalog_of(edit tx: Tx, chosen: [Candidate]) -> Map<Int, Unit> {
  Map.of(units.load(edit tx, chosen.map(unit => unit.id)), unit => (unit.id.value, unit))
}

fn propose(staff: Staff, edit tx: Tx, child: Child) -> (Outlook, Proposal) {
  if not child.is_enrolled {
    fail error.conflict("that child isn't enrolled", code: "not_enrolled")
  }

  outlook = records.outlooks(staff.user, edit tx, [child])[0]
  proposal = proposals.propose(outlook.situation)
    else fail error.conflict("the family has no mail day whose bag is open", code: "no_mail_day")
  (outlook, proposal)
}

data HeldBack { unit_id: Int, title: Text, needs: List<Int> }

data NextPack is Json {
  run: Run,
  study_days: Int,
  finish_by: Date,
  items: List<Line>,
  days_short: Int,
  held_back: List<HeldBack>,
}

fn show_next_pack(staff: Staff, edit tx: Tx, id: Int) -> NextPack {
  (outlook, proposal) = propose(staff, edit tx, families.find_child(staff.user, edit tx, id))
  catalog = catalog_of(edit tx, outlook.situation.plan)
  NextPack {
    run: proposal.run,
    study_days: proposal.study_days,
    finish_by: proposal.preview_day,
    items: lines(outlook, proposal, catalog),
    days_short: proposal.days_short,
    held_back: if proposal.days_short > 0 { held_back(outlook, proposal, catalog) } else { [] },
  }
}

// The planned units that a short pack leaves behind, with the prerequisites that each still needs.
fn held_back(outlook: Outlook, proposal: Proposal, catalog: Map<Int, Unit>) -> List<HeldBack> {
  var cleared = copy outlook.situation.cleared
  cleared.extend(proposal.units.map(unit => unit.id))
  outlook.situation.plan.filter(unit => not cleared.has(unit.id)).map(unit => HeldBack {
    unit_id: unit.id,
    title: catalog[unit.id].title,
    needs: unit.prerequisites.filter(need => not cleared.has(need)),
  })
}

data NewItem is Row { child_id: Int, pack_id: Int, piece_id: Int, replaces_id: Int?, note: Text? }
data SentUnit is Row { child_id: Int, unit_id: Int }

fn send_pack(staff: Staff, edit tx: Tx, id: Int) -> Created<Slip> {
  (outlook, proposal) = propose(staff, edit tx, families.find_child(staff.user, edit tx, id))
  contents = lines(outlook, proposal, catalog_of(edit tx, proposal.units))
  if contents.is_empty() {
    fail error.conflict("there's nothing to pack", code: "nothing_to_pack")
  }

  known = outlook.situation
  (promised_day, snapshot) = deadlines.to_save(
    outlook.saved_packs, proposal.packed_on, proposal.study_days, proposal.preview_day, known.runs,
    known.calendar,
  )
  news = json.AsText(snapshot.to_saved())
  pack_id = row.required(tx.execute_one<Int>("""
    insert into {access.editable_packs(staff)} (child_id, packed_on, study_days, finish_by, news)
    values ({id}, {proposal.packed_on}, {proposal.study_days}, {promised_day}, {news})
    returning id
    """))
  _ = tx.insert_all(
    access.editable_sent_units(staff),
    proposal.units.map(unit => SentUnit { child_id: id, unit_id: unit.id }),
  )
  _ = tx.insert_all(
    access.items(staff.user),
    contents.map(line => NewItem {
      child_id: id,
      pack_id,
      piece_id: line.piece_id,
      replaces_id: line.replaces_id,
      note: line.note,
    }),
  )

  Created(show_pack(staff.user, edit tx, pack_id))
}

// A packing slip, which has the number for each item's label.
data Slip is Json { id: Id<Packs>, child_id: Int, packed_on: Date, items: List<Label> }

data Label is Row {
  id: Id<Items>,
  code: Text,
  title: Text,
  kind: Kind,
  replaces_id: Int?,
  note: Text?,
}

data Heading is Row { id: Id<Packs>, child_id: Int, packed_on: Date }

fn find_pack(user: User, edit tx: Tx, id: Int) -> Heading {
  error.found(tx.find<Heading>(access.packs(user).where("taken_back_on is null"), id))
}

fn show_pack(user: User, edit tx: Tx, id: Int) -> Slip {
  pack = find_pack(user, edit tx, id)
  items = tx.all<Label>("select * from {records.items(user)} where pack_id = {id} order by id")
  Slip { id: pack.id, child_id: pack.child_id, packed_on: pack.packed_on, items }
}

// Whatever the pack's items replaced is due to go again once they're deleted.
fn take_back(staff: Staff, edit tx: Tx, id: Int) {
  (pack, today) = (find_pack(staff.user, edit tx, id), dates.today())
  child = families.find_child(staff.user, edit tx, pack.child_id)
  runs = mail_days.runs_of(staff.user, edit tx, child.family_id)
  if mail.has_bag_closed(runs, pack.packed_on, today) {
    fail error.conflict("that pack's bag has closed", code: "bag_closed")
  }

  new_units = tx.all<Int>("""
    select distinct piece.unit_id
    from {access.items(staff.user)} join {access.pieces()} on piece.id = item.piece_id
    where item.pack_id = {id} and item.replaces_id is null
    """)
  check_items_can_be_unsent(staff.user, edit tx, id)
  check_units_can_be_unsent(staff.user, edit tx, child, new_units)

  tx.execute("delete from {access.items(staff.user)} where pack_id = {id}")
  tx.execute("""
    delete from {access.editable_sent_units(staff)}
    where child_id = {child.id} and unit_id = any({new_units})
    """)
  tx.must_change(
    "update {access.editable_packs(staff)} set taken_back_on = {today} where id = {id}"
  )
}

// An item that has arrived would lose its credit, and one with a new copy would go a second time.
fn check_items_can_be_unsent(user: User, edit tx: Tx, pack_id: Int) {
  for item in tx.all<Item>(
    "select * from {records.items(user)} where pack_id = {pack_id} order by id"
  ) {
    id = item.id.value
    if item.history.state() is :returned {
      fail error.conflict("item {id} has been logged as arrived", code: "already_returned")
    }

    if item.history.is_replaced {
      fail error.conflict("a later pack has a new copy of item {id}", code: "already_resent")
    }
  }
}

fn check_units_can_be_unsent(user: User, edit tx: Tx, child: Child, unit_ids: [Int]) {
  stranded = tx.one<Int>("""
    select prerequisite.unit_id
    from {access.prerequisites()}
      join {access.sent_units(user)} on sent_unit.unit_id = prerequisite.unit_id
    where sent_unit.child_id = {child.id}
      and prerequisite.needs_id = any({unit_ids}) and prerequisite.unit_id <> all({unit_ids})
    order by 1 limit 1
    """)
  if stranded is some(id) {
    fail error.conflict(
      "unit {id} is in a later pack, and needs one in this",
      code: "needed_by_later_pack",
    )
  }
}
