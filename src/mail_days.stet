// The office keeps each family's mail days.
import error
import json { Json }
import sql { Row }
import time
import server/db { Page, Tx }
import server/http
import server/verbs { Verbs }
import ./access { Office, User }
import ./dates { days_after }
import ./families
import ./fields { Day, Days, Paging }
import ./mail { Run }

pub fn add_routes(edit router: http.Router<Text>) {
  router.query("GET /families/:id/mail-days", list_runs)
  router.change("POST /families/:id/mail-days", add_runs)
  router.change("DELETE /families/:id/mail-days", cancel_runs)
}

pub fn runs_of(user: User, edit tx: Tx, family_id: Int) -> List<Run> {
  tx.all<Run>(
    "select * from {access.mail_runs(user)} where family_id = {family_id} order by lands_on"
  )
}

fn list_runs(user: User, edit tx: Tx, id: Int, paging: Paging) -> Page<Run> {
  family = families.find(user, edit tx, id)
  tx.page<Run>(access.mail_runs(user).where("family_id = {family.id}"), "lands_on", paging.page())
}

type Interval = Days where it >= 1

// A plane lands on `first`, and then every so many days up to `last`.
data Timetable is Json {
  first: Day,
  last: Day,
  every_days: Interval = 7,
  days_out: Days,
  days_back: Days,
}

fn Timetable.runs(self) -> List<Run> {
  fields.check_span(@first, @last)
  List.filled_by(time.days_between(@first, @last) / @every_days + 1, turn => {
    lands_on = days_after(@first, turn * @every_days)
    Run {
      closes_on: days_after(lands_on, -@days_out),
      lands_on,
      returns_on: days_after(lands_on, @days_back),
    }
  })
}

data FamilyRun is Row { family_id: Int, run: Run }

// A run on a day that already has one replaces it, which is how a delayed bag is recorded.
fn add_runs(office: Office, edit tx: Tx, id: Int, timetable: Timetable) {
  _ = families.find(office.user, edit tx, id)
  _ = tx.insert_all(
    access.editable_mail_runs(office),
    timetable.runs().map(run => FamilyRun { family_id: id, run }),
    on_conflict: """
      (family_id, lands_on)
      do update set closes_on = excluded.closes_on, returns_on = excluded.returns_on
      """,
  )
  check_order(office.user, edit tx, id)
}

// A pack is taken to go on the first plane to land whose bag was still open. That would be wrong if
// a bag could overtake one that had already left.
fn check_order(user: User, edit tx: Tx, family_id: Int) {
  closings = runs_of(user, edit tx, family_id).map(run => run.closes_on)
  if not closings.is_sorted() {
    fail error.conflict(
      "a later plane's bag can't close before an earlier one's",
      code: "overtakes",
    )
  }
}

data Span is http.Query { first: Day, last: Day }

// Past days can be canceled too, since the office may hear only later that a plane didn't land.
fn cancel_runs(office: Office, edit tx: Tx, id: Int, span: Span) {
  family = families.find(office.user, edit tx, id)
  error.check(span.first <= span.last, "last can't be before first")
  tx.execute("""
    delete from {access.editable_mail_runs(office)}
    where family_id = {family.id} and lands_on between {span.first} and {span.last}
    """)
}
