// The office logs each piece in a family's bag. One that can't be matched stays in the log until
// someone says whose it is.
import error
import json { Json }
import sql { Row }
import time { Date }
import server/db { Page, Tx }
import server/http { Created }
import server/row
import server/row_ids { Id }
import server/verbs { Verbs }
import ./access { Arrivals, Office }
import ./dates
import ./families
import ./fields { Code, Day, Note, Paging }
import ./mail
import ./mail_days
import ./matching { Awaited, Clue }
import ./records { Item }

pub fn add_routes(edit router: http.Router<Text>) {
  router.change("POST /families/:id/arrivals", log_bag)
  router.query("GET /arrivals", list_arrivals)
  router.change("POST /arrivals/:id/match", match_by_hand)
  router.change("DELETE /arrivals/:id", strike_out)
}

type Outcome = matched | not_awaited | ambiguous | unidentified
Outcome is Json
Outcome is Row

data Arrival is Json, Row {
  id: Id<Arrivals>,
  family_id: Int,
  arrived_on: Date,
  label: Int?,
  code: Text?,
  child_id: Int?,
  note: Text?,
  item_id: Int?,
  outcome: Outcome,
}

// What could be read on a piece, which may be nothing.
data Piece { label: Int? = none, code: Code? = none, child_id: Int? = none, note: Note? = none }

fn Piece.clue(self) -> Clue? {
  if @label is some(id) {
    error.check(@code is none and @child_id is none, "a label goes without a code or a child_id")
    return :label(id)
  }

  :code((try @code).upper_ascii(), @child_id)
}

type Pieces = List<Piece> where 1 <= it.size <= 200
data IncomingBag is Json { arrived_on: Day? = none, pieces: Pieces }
data Logged is Json { arrivals: List<Arrival> }

fn log_bag(office: Office, edit tx: Tx, id: Int, bag: IncomingBag) -> Created<Logged> {
  _ = families.find(office.user, edit tx, id)
  day = dates.past_day(bag.arrived_on)
  children = tx.all<Int>("select id from {access.children(office.user)} where family_id = {id}")
  error.check(
    bag.pieces.all(piece => piece.child_id is not some(child) or children.has(child)),
    "that child isn't in this family",
  )

  var awaited = awaited_items(office, edit tx, id, day), arrivals = List<Arrival>()
  for piece in bag.pieces {
    (outcome, item_id): (Outcome, Int?) = match piece.clue()
        .map(clue => matching.find_match(clue, awaited)) {
      some(:item(found)) => (:matched, found)
      some(:not_awaited) => (:not_awaited, none)
      some(:ambiguous) => (:ambiguous, none)
      none => (:unidentified, none)
    }

    if item_id is some(found) {
      credit(office, edit tx, found, day)
      awaited.retain(item => item.id != found)
    }

    arrivals.push(row.required(tx.execute_one<Arrival>("""
      insert into {access.arrivals(office)}
        (family_id, arrived_on, label, code, child_id, note, item_id, outcome)
      values
        ({id}, {day}, {piece.label}, {piece.code}, {piece.child_id}, {piece.note}, {item_id}, {outcome})
      returning *
      """)))
  }

  Created(Logged { arrivals })
}

// The family's items that had been packed by `day`, and aren't back. A lost or excused one may
// still turn up.
fn awaited_items(office: Office, edit tx: Tx, family_id: Int, day: Date) -> List<Awaited> {
  runs = mail_days.runs_of(office.user, edit tx, family_id)
  items = tx.all<Item>("""
    select * from {records.items(office.user)}
    where child_id in (select child.id from {access.children(office.user)} where child.family_id = {family_id})
      and returned_on is null and packed_on <= {day}
    order by packed_on
    """)
  carrier = mail.run_arriving(runs, day)
  landings = mail.landings(runs, items.map(item => item.packed_on))
  List.filled_by(items.size, at => {
    (item, landing) = (items[at], landings[at])
    Awaited {
      id: item.id.value,
      child_id: item.child_id,
      code: item.code,
      has_landed: landing is some(landed) and landed <= day,
      could_have_left: landing is some(landed) and carrier is some(run) and landed < run.lands_on,
    }
  })
}

fn credit(office: Office, edit tx: Tx, item_id: Int, day: Date) {
  records.record(
    office.user,
    edit tx,
    records.find_item(office.user, edit tx, item_id),
    :arrive(day),
  )
}

data Filter is http.Query { unmatched: Bool = false }

fn list_arrivals(office: Office, edit tx: Tx, filter: Filter, paging: Paging) -> Page<Arrival> {
  var rows = access.arrivals(office)
  if filter.unmatched { rows = rows.where("item_id is null") }
  tx.page<Arrival>(rows, "id", paging.page())
}

data Choice is Json { item_id: Int }

fn match_by_hand(office: Office, edit tx: Tx, id: Int, choice: Choice) -> Arrival {
  arrival = error.found(tx.find<Arrival>(access.arrivals(office), id))
  if arrival.item_id is not none {
    fail error.conflict("that piece is matched", code: "already_matched")
  }

  awaited = awaited_items(office, edit tx, arrival.family_id, arrival.arrived_on)
  :item(item_id) = matching.find_match(:label(choice.item_id), awaited)
    else fail error.conflict("that item wasn't awaited from this family", code: "not_awaited")

  credit(office, edit tx, item_id, arrival.arrived_on)
  matched = Arrival { ..arrival, item_id, outcome: :matched }
  tx.save(access.arrivals(office), arrival, matched)
  matched
}

// Removes an entry that was a mistake. Its item goes back to how it was.
fn strike_out(office: Office, edit tx: Tx, id: Int) {
  arrival = error.found(tx.find<Arrival>(access.arrivals(office), id))
  if arrival.item_id is some(item_id) {
    item = records.find_item(office.user, edit tx, item_id)
    records.record(office.user, edit tx, item, :undo_arrival)
  }

  tx.delete(access.arrivals(office), arrival)
}
