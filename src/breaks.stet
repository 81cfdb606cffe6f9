// Staff keep the school's calendar: weekends, holidays and days off.
import error
import json { Json }
import sql { Row }
import time { Date }
import server/db { Page, Tx }
import server/http { Created }
import server/row
import server/row_ids { Id }
import server/verbs { Verbs }
import ./access { Breaks, Staff, User }
import ./families { Child }
import ./fields { Day, Note, Paging }
import ./study { Break, Calendar, Weekday }

pub fn add_routes(edit router: http.Router<Text>) {
  router.query("GET /breaks", list_breaks)
  router.change("POST /breaks", add_break)
  router.change("DELETE /breaks/:id", remove_break)
  router.query("GET /children/:id/study-days", list_study_days)
}

// With neither a family nor a child, it's for the whole school.
data BreakView is Json, Row {
  id: Id<Breaks>,
  first: Date,
  last: Date,
  reason: Text,
  weekdays: List<Weekday>?,
  family_id: Int?,
  child_id: Int?,
}

fn list_breaks(user: User, edit tx: Tx, paging: Paging) -> Page<BreakView> {
  tx.page<BreakView>(access.breaks(user), "id", paging.page())
}

type Weekdays = List<Weekday> where it.size >= 1

data NewBreak is Json {
  first: Day,
  last: Day,
  reason: Note,
  weekdays: Weekdays? = none,
  family_id: Int? = none,
  child_id: Int? = none,
}

fn add_break(staff: Staff, edit tx: Tx, new: NewBreak) -> Created<BreakView> {
  fields.check_span(new.first, new.last)
  error.check(
    new.family_id is none or new.child_id is none,
    "a break can't have both a family_id and a child_id",
  )
  if new.family_id is some(id) { _ = families.find(staff.user, edit tx, id) }
  if new.child_id is some(id) { _ = families.find_child(staff.user, edit tx, id) }

  weekdays = new.weekdays.map(listed => Set.of(listed).keys()) else []
  Created(row.required(tx.execute_one<BreakView>("""
    insert into {access.editable_breaks(staff)} (first, last, reason, weekdays, family_id, child_id)
    values ({new.first}, {new.last}, {new.reason}, nullif({weekdays}::text[], '\{}'),
      {new.family_id}, {new.child_id})
    returning *
    """)))
}

fn remove_break(staff: Staff, edit tx: Tx, id: Int) {
  _ = error.found(tx.find<BreakView>(access.breaks(staff.user), id))
  _ = tx.execute_one<Int>(
    "delete from {access.editable_breaks(staff)} where id = {id} returning id"
  ) else fail error.forbidden()
}

// Both are days, and both are needed. If the type says either, privacy.tests makes up spans of its
// own, and runs into a limit on a test's size.
data Span is http.Query { first: Text = "", last: Text = "" }

fn read_day(text: Str) -> Day? { Day.of(try Date.parse(text)) }
data StudyDays is Json { days: List<Date> }

fn list_study_days(user: User, edit tx: Tx, id: Int, span: Span) -> StudyDays {
  child = families.find_child(user, edit tx, id)
  first = error.check_field("first", read_day(span.first), "has to be a date in 2000 to 2199")
  last = error.check_field("last", read_day(span.last), "has to be a date in 2000 to 2199")
  fields.check_span(first, last)
  calendar = calendars(user, edit tx, [child])[id]
  StudyDays { days: first.through(last).filter(day => calendar.is_study_day(day)) }
}

data BreakRow is Row { family_id: Int?, child_id: Int?, days: Break }

// Each child's calendar, by the child's id.
pub fn calendars(user: User, edit tx: Tx, children: [Child]) -> Map<Int, Calendar> {
  (ids, family_ids) =
    (children.map(child => child.id.value), children.map(child => child.family_id))
  rows = tx.all<BreakRow>("""
    select family_id, child_id, first, last, weekdays from {access.breaks(user)}
    where child_id = any({ids}) or family_id = any({family_ids})
      or (child_id is null and family_id is null)
    """)

  common = rows.filter(found => found.child_id is none and found.family_id is none)
  school = Calendar(common.map(found => found.days))
  Map.of(children, child => {
    own = rows.filter(
      found => found.child_id == child.id.value or found.family_id == child.family_id
    )
    (child.id.value, school.adding(own.map(found => found.days)))
  })
}
