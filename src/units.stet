// The school's units. Each has pieces of work, and may lend equipment. A unit never changes, so
// what was true of it when it was packed stays true.
import error
import json { Json }
import sql { Row }
import server/db { Page, Tx }
import server/http { Created }
import server/row
import server/row_ids { Id }
import server/verbs { Verbs }
import ./access { Pieces, Teacher, Units, User }
import ./choosing { Candidate }
import ./fields { Code, Days, Name, Paging }

pub fn add_routes(edit router: http.Router<Text>) {
  router.query("GET /units", list_units)
  router.change("POST /units", add_unit)
}

pub type Kind = work | equipment
pub Kind is Json
pub Kind is Row

// `days` is how long the piece keeps a child busy, which is 0 for equipment.
pub data Piece is Json, Row {
  id: Id<Pieces>,
  unit_id: Int,
  code: Text,
  title: Text,
  kind: Kind,
  days: Days,
}

pub data Unit is Json { id: Id<Units>, title: Text, prerequisites: List<Int>, pieces: List<Piece> }

data Heading is Row { id: Id<Units>, title: Text, prerequisites: List<Int> }

fn headings() -> sql.Rows<Heading> {
  """
    select unit.id, unit.title, array(
      select prerequisite.needs_id from {access.prerequisites()}
      where prerequisite.unit_id = unit.id order by 1
    ) as prerequisites
    from {access.units()}
    """
}

// Returns the units in the order of their ids, and fails with 400 if one doesn't exist.
pub fn load(edit tx: Tx, ids: [Int]) -> List<Unit> {
  found = tx.all<Heading>("select * from {headings()} where id = any({ids}) order by id")
  error.check(
    found.size == Set.of(ids).size,
    "one of those units doesn't exist",
    code: "unknown_unit",
  )
  with_pieces(edit tx, found)
}

// Only what it takes to choose among the units, since many plans' pieces are too much to read.
pub fn candidates(edit tx: Tx, ids: [Int]) -> List<Candidate> {
  tx.all<Candidate>("""
    select heading.id, heading.prerequisites,
      (select coalesce(sum(piece.days), 0) from {access.pieces()} where piece.unit_id = heading.id) as days
    from {headings()} heading where heading.id = any({ids})
    """)
}

fn with_pieces(edit tx: Tx, found: [Heading]) -> List<Unit> {
  ids = found.map(heading => heading.id.value)
  pieces = tx.all<Piece>("select * from {access.pieces()} where unit_id = any({ids}) order by id")
    .group_by(piece => piece.unit_id)
  found.map(heading => Unit {
    id: heading.id,
    title: heading.title,
    prerequisites: heading.prerequisites,
    pieces: pieces.get(heading.id.value) else panic("a unit has a piece"),
  })
}

fn list_units(_: User, edit tx: Tx, paging: Paging) -> Page<Unit> {
  page = tx.page<Heading>(headings(), "id", paging.page())
  Page { items: with_pieces(edit tx, page.items), next: page.next }
}

data NewPiece { code: Code, title: Name, kind: Kind, days: Days = 0 }
type NewPieces = List<NewPiece> where it.size <= 50
type UnitIds = List<Int> where it.size <= 50
data NewUnit is Json { title: Name, prerequisites: UnitIds = [], pieces: NewPieces }

data PieceRow is Row { unit_id: Int, code: Text, title: Text, kind: Kind, days: Days }

fn add_unit(teacher: Teacher, edit tx: Tx, new: NewUnit) -> Created<Unit> {
  error.check(new.pieces.any(piece => piece.kind is :work), "a unit needs a piece of work")
  error.check(
    new.pieces.all(piece => (piece.kind is :work) == (piece.days > 0)),
    "work takes at least a day, and equipment takes none",
  )
  needs = load(edit tx, new.prerequisites).map(unit => unit.id.value)

  id = row.required(
    tx.execute_one<Int>(
      "insert into {access.editable_units(teacher)} (title) values ({new.title}) returning id"
    )
  )
  for need in needs {
    tx.execute("""
      insert into {access.editable_prerequisites(teacher)} (unit_id, needs_id) values ({id}, {need})
      """)
  }

  rows = new.pieces.map(piece => PieceRow {
    unit_id: id,
    code: piece.code.upper_ascii(),
    title: piece.title,
    kind: piece.kind,
    days: piece.days,
  })

  added = tx.insert_all(access.editable_pieces(teacher), rows, on_conflict: "(code) do nothing")
  if added < rows.size {
    fail error.conflict("each piece needs a code of its own", code: "code_taken")
  }

  Created(load(edit tx, [id])[0])
}
