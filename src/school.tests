// Helpers for the tests that run the real server beside an empty database. Each of those starts on
// Monday 2027-03-01.
import json
import sql
import time { Date }
import server/db { Schema }
import server/scenarios { Reply, TestClient, as_user, checkpoint, move_clock }
import server/test_db
import ./database
import ./days { march }
import ./main
import ./study { Break }

const admin_token: Str = "the admin's token for tests"

pub fn with_server(scene: fn()) { with_rows([], scene) }

// The rows are written after the first `migrations`, and the server runs the rest as it starts.
pub fn with_old_rows(migrations: Size, inserts: [Sql], scene: fn()) {
  (steps, settings) = (database.Migrations.steps[..migrations], ["ADMIN_TOKEN={admin_token}"])
  test_db.run(main.main, steps, settings: settings, inserts: inserts, scene)
}

// Like `with_server`, but a family, a child, a pack and so on never have the same id, so that one
// can't pass for another. Units still count from 1.
pub fn with_distinct_ids(scene: fn()) {
  restart: Sql = """
    select setval('account_id_seq', 1000), setval('family_id_seq', 2000),
      setval('child_id_seq', 3000), setval('pack_id_seq', 4000),
      setval('item_id_seq', 5000), setval('arrival_id_seq', 6000),
      setval('study_break_id_seq', 7000)
    """
  with_rows([restart], scene)
}

fn with_rows(inserts: [Sql], scene: fn()) {
  with_old_rows(database.Migrations.steps.size, inserts, scene)
}

fn with_token(name: Str, token: Str) -> TestClient {
  as_user(name).with_header("authorization", "Bearer {token}")
}

pub fn office() -> TestClient { with_token("office", admin_token) }

pub data Person { id: Int, client: TestClient }

fn add_account(name: Str, body: Str) -> Person {
  id = office().post("/accounts", body).int_at("id")
  Person { id, client: sign_in(name, id) }
}

pub fn sign_in(name: Str, account: Int) -> TestClient {
  with_token(name, office().post("/accounts/{account}/token", "").text_at("token"))
}

pub fn add_teacher(name: Str) -> Person {
  add_account(name, json.object().put("name", name).put("role", "teacher").finish())
}

pub fn add_family(name: Str) -> Int {
  body = json.object().put("name", name).put("station", "{name} Downs").finish()
  office().post("/families", body).int_at("id")
}

pub fn add_tutor(name: Str, family: Int) -> Person {
  body = json.object().put("name", name).put("role", "tutor").put("family_id", family).finish()
  add_account(name, body)
}

pub fn enrol(name: Str, family: Int, teacher: Int) -> Int {
  body = json.object().put("name", name).put("teacher_id", teacher).finish()
  office().post("/families/{family}/children", body).int_at("id")
}

// A family with one child and a weekly plane, and the people who look after the child's work.
pub data Home { family: Int, child: Int, teacher_id: Int, teacher: TestClient, tutor: TestClient }

pub fn add_home(name: Str, planes_until: Str = "2027-06-24") -> Home {
  (family, teacher) = (add_family(name), add_teacher("{name}-teacher"))
  child = enrol("{name}-child", family, teacher.id)
  tutor = add_tutor("{name}-tutor", family)
  fly_on_thursdays(family, planes_until)
  Home { family, child, teacher_id: teacher.id, teacher: teacher.client, tutor: tutor.client }
}

// The child leaves the school.
pub fn withdraw(home: Home) {
  left =
    json.object().put("name", "Mia").put("teacher_id", home.teacher_id).put("is_enrolled", false)
  expect office().put("/children/{home.child}", left.finish()).status() == 200
}

// A plane lands on each Thursday from March 4 to `last`. Its bag closes at the school on the
// Tuesday before, and the station's bag reaches the school on the Monday after.
fn fly_on_thursdays(family: Int, last: Str) {
  timetable = `{"first":"2027-03-04","last":"LAST","every_days":7,"days_out":2,"days_back":4}`
  body = timetable.replace("LAST", last)
  expect office().post("/families/{family}/mail-days", body).status() == 204
}

pub fn add_plane(family: Int, day: Date, days_out: Int = 2, days_back: Int = 4) {
  timetable = json.object().put("first", "{day}").put("last", "{day}")
  body = timetable.put("days_out", days_out).put("days_back", days_back).finish()
  expect office().post("/families/{family}/mail-days", body).status() == 204
}

pub fn cancel_planes(family: Int, first: Str, last: Str) {
  expect office().delete("/families/{family}/mail-days?first={first}&last={last}").status() == 204
}

// Whom a break is for.
pub type Scope = school | family(Int) | child(Int)

pub fn break_json(scope: Scope, days: Break, reason: Str = "Muster") -> Text {
  var body = json.object().put("first", days.first).put("last", days.last).put("reason", reason)
  if days.weekdays is some(listed) { body = body.put("weekdays", listed) }
  match scope {
    :school => body.finish()
    :family(id) => body.put("family_id", id).finish()
    :child(id) => body.put("child_id", id).finish()
  }
}

pub fn enter_break(staff: TestClient, scope: Scope, days: Break) -> Int {
  added = staff.post("/breaks", break_json(scope, days))
  expect added.status() == 201
  added.int_at("id")
}

pub fn delete_break(staff: TestClient, id: Int) {
  expect staff.delete("/breaks/{id}").status() == 204
}

// The unit has a piece of work for each of `days`, whose codes are NAME-1, NAME-2 and so on. If it
// has a kit, that's NAME-KIT.
pub fn set_unit(
  teacher: TestClient,
  name: Str,
  days: [Int],
  needs: [Int] = [],
  has_kit: Bool = false,
) -> Int {
  var pieces = List<Text>()
  for at, count in days {
    piece = json.object().put("code", "{name}-{at + 1}").put("title", "{name} sheet")
    pieces.push(piece.put("kind", "work").put("days", count).finish())
  }

  if has_kit {
    kit = json.object().put("code", "{name}-KIT").put("title", "{name} kit")
    pieces.push(kit.put("kind", "equipment").finish())
  }

  body =
    "\{\"title\":\"{name}\",\"prerequisites\":{json.encode(needs)},\"pieces\":[{pieces.join(",")}]}"
  teacher.post("/units", body).int_at("id")
}

pub fn set_plan(home: Home, units: [Int], spare_days: Int = 7) {
  body = json.object().put("units", units).put("spare_days", spare_days).finish()
  expect home.teacher.put("/children/{home.child}/plan", body).status() == 204
}

// The plan becomes 30 new units of a day each, so that a pack has just the days that are needed.
pub fn plan_short_units(home: Home, spare_days: Int = 7) {
  set_plan(home, List.filled_by(30, at => set_unit(home.teacher, "DAY{at}", [1])), spare_days)
}

pub fn send_pack(home: Home) -> Reply { office().post("/children/{home.child}/packs", "") }

pub fn next_pack(home: Home) -> Reply { home.teacher.get("/children/{home.child}/next-pack") }

pub fn take_back_pack(slip: Reply) {
  expect office().delete("/packs/{slip.int_at("id")}").status() == 204
}

// The number on the label of one of the slip's items, which is that item's id.
pub fn label(slip: Reply, at: Int = 0) -> Int { slip.int_at("items.{at}.id") }

// Lists one field of each entry of a list in the reply.
pub fn column(reply: Reply, list: Str, field: Str) -> List<Text> {
  List.filled_by(reply.int_at("{list}.size"), at => reply.text_at("{list}.{at}.{field}"))
}

// Moves on to midday at the school.
pub fn go_to_march(day: Int) {
  move_clock(march(day).start_of_day() + 150m - Moment.from_ms(checkpoint().at))
}

// The child's first pack has gone, with a week each of NAME-1 and NAME-2, and NAME-KIT. It lands on
// March 4, should be mailed on the 18th, and is due back on the 22nd. Returns its items' ids too.
pub fn add_busy_home(name: Str) -> (Home, List<Int>) {
  add_home_with_unit(name, [7, 7], has_kit: true)
}

// The child's plan is one unit, NAME, which is packed today. Returns its items' ids too.
pub fn add_home_with_unit(name: Str, days: [Int], has_kit: Bool = false) -> (Home, List<Int>) {
  home = add_home(name)
  set_plan(home, [set_unit(home.teacher, name, days, has_kit: has_kit)])
  slip = send_pack(home)
  (home, List.filled_by(slip.int_at("items.size"), at => label(slip, at)))
}

// Each item's progress if it's open, and otherwise its state.
pub fn statuses(home: Home) -> List<Text> {
  listed = items_of(home)
  var found = column(listed, "items", "state")
  for at in 0..found.size {
    if found[at] == "open" { found[at] = listed.text_at("items.{at}.mail.progress") }
  }

  found
}

pub fn items_of(home: Home) -> Reply { home.tutor.get("/children/{home.child}/items") }

pub fn expect_mail_by(home: Home, days: [Int]) {
  expect column(items_of(home), "items", "mail.mail_by") == days.map(day => "{march(day)}")
}

// The teacher's most urgent warning, as JSON.
pub fn shortage(home: Home) -> Text? {
  listed = home.teacher.get("/shortages")
  if listed.int_at("items.size") == 0 { none } else { listed.json_at("items.0.shortage") }
}

// Each page and list that a report or a pack could change.
pub fn all_that_is_shown(home: Home) -> List<Text> {
  pages = ["items", "next-pack", "plan"].map(page => "/children/{home.child}/{page}")
  lists = ["shortages", "packing-list", "late-items", "arrivals"].map(list => "/{list}")
  pages.map(page => home.teacher.get(page).body) + lists.map(list => office().get(list).body)
}

pub fn report_mailed(home: Home, items: [Int]) -> Reply {
  home.tutor.post("/mailings", json.object().put("items", items).finish())
}

// The items went into the station's bag on that day of March.
pub fn report_mailed_on(home: Home, day: Int, items: [Int]) {
  body = json.object().put("items", items).put("mailed_on", march(day)).finish()
  expect home.tutor.post("/mailings", body).status() == 204
}

pub fn report_lost(home: Home, item: Int) -> Reply { home.tutor.post("/items/{item}/loss", "") }

// Reports a loss that has to be accepted.
pub fn lose(home: Home, item: Int) { expect report_lost(home, item).status() == 204 }

// `pieces` is a JSON list.
pub fn log_bag(home: Home, pieces: Str) -> Reply {
  office().post("/families/{home.family}/arrivals", "\{\"pieces\":{pieces}}")
}

// The bag had arrived on that day of March.
pub fn log_bag_of(home: Home, day: Int, pieces: Str) -> Reply {
  body = "\{\"arrived_on\":\"{march(day)}\",\"pieces\":{pieces}}"
  office().post("/families/{home.family}/arrivals", body)
}

pub fn log_labels(home: Home, items: [Int]) {
  pieces = items.map(id => json.object().put("label", id).finish())
  expect column(log_bag(home, "[{pieces.join(",")}]"), "arrivals", "outcome")
    == List.filled(items.size, "matched")
}
