// These tests find each route by themselves, including any that's added later.
import time { Date }
import server/access_test { Customer }
import server/request_search
import server/scenarios
import server/test_db
import ./dates
import ./days { march, off }
import ./school {
  Home, add_home, log_bag, office, report_mailed, send_pack, set_plan, set_unit, with_server,
}

with scenarios

// The units are the whole school's, so they're there before either family is.
const planned: List<Int> = [1, 2, 3]

fn add_units() {
  author = school.add_teacher("Author").client
  expect ["A", "B", "C"].map(name => set_unit(author, name, [3, 3, 3, 3, 3], has_kit: true))
    == planned
}

fn with_units(scene: fn()) {
  school.with_distinct_ids(() => {
    add_units()
    scene()
  })
}

// With small ids, more of the search's made-up requests name a record.
fn with_units_and_small_ids(scene: fn()) {
  with_server(() => {
    add_units()
    scene()
  })
}

// Takes one family through every route, and leaves items in each state.
fn set_up_family(name: Str) -> Customer {
  home = add_home(name)
  (teacher, tutor, child) = (home.teacher, home.tutor, "/children/{home.child}")

  // With different mail days, one family's can be told from another's.
  weeks = if name == access_test.names[0] { 1 } else { 2 }
  school.cancel_planes(home.family, "2027-03-01", "{march(7 * weeks)}")

  set_plan(home, planned)
  _ = set_unit(teacher, "D{home.child}", [3], needs: planned[..2], has_kit: true)
  _ = teacher.put("{child}/excused-units/{planned[2]}", `{"reason":"Done"}`)
  slip = send_pack(home)
  sent = List.filled_by(6, at => slip.int_at("items.{at}.id"))
  _ = tutor.get("/packs/{slip.int_at("id")}")

  _ = report_mailed(home, [sent[0], sent[5]])
  _ = tutor.delete("/items/{sent[5]}/mailing")
  school.lose(home, sent[2])
  unmatched = log_bag(home, `[{},{}]`).int_at("arrivals.0.id")
  _ = office().post("/arrivals/{unmatched}/match", json.object().put("item_id", sent[4]).finish())
  (resubmission, note) = ("/items/{sent[4]}/resubmission", json.object().put("note", name).finish())
  _ = teacher.post(resubmission, note)
  _ = teacher.delete(resubmission)
  _ = teacher.post(resubmission, note)
  (excusal, reason) = ("/items/{sent[3]}/excusal", json.object().put("reason", name).finish())
  _ = teacher.post(excusal, reason)
  _ = teacher.delete(excusal)
  _ = teacher.post(excusal, reason)

  // A sibling's bag needs packing, and in two days the mailed item is missing.
  sibling = Home { ..home, child: school.enrol("{name}-sibling", home.family, home.teacher_id) }
  set_plan(sibling, planned)
  today = Date.parse(slip.text_at("packed_on")) else panic("that's a date")
  for day in [today, dates.days_after(today, 1)] {
    school.add_plane(home.family, day, days_out: 0, days_back: 0)
  }

  scenarios.move_clock(48h)
  expect teacher.get("/late-items").int_at("items.size") == 1

  school.delete_break(teacher, school.enter_break(teacher, :child(home.child), off(50, 50)))
  _ = teacher.post("/breaks", school.break_json(:child(home.child), off(42, 42 + weeks), name))
  _ = teacher.post("/breaks", school.break_json(:child(home.child), off(40, 41), name))
  _ = tutor.get("{child}/study-days?first=2027-04-01&last=2027-04-30")

  for list in ["/children", "/units", "/breaks", "/families/{home.family}/mail-days"] {
    next = tutor.get("{list}?limit=1").text_at("next")
    expect tutor.get("{list}?limit=1&after={next}").status() == 200
  }

  // The test repeats these, which would otherwise cost one of the family's people their token.
  _ = office().delete("/accounts/{school.add_teacher("{name}-spare").id}/token")

  // One tutor is signed out, and one teacher hands over their only pupil.
  (governess, relief) =
    (school.add_tutor("{name}-governess", home.family), school.add_teacher("{name}-relief"))
  cousin = "/children/{school.enrol("{name}-cousin", home.family, relief.id)}"
  handover = json.object()
    .put("name", "{name}-cousin")
    .put("teacher_id", home.teacher_id)
    .put("is_enrolled", true)

  expect teacher.delete("/packs/{send_pack(sibling).int_at("id")}").status() == 204

  Customer {
    people: [teacher, tutor],
    staff: [office()],
    staff_only: [
      "/accounts/*",
      "/arrivals/*",
      "POST /families",
      "POST DELETE /families/:id/*",
      "PUT /children/:id",
    ],
    refused: [
      (
        tutor,
        "/* except /mailings /items/:id/mailing /items/:id/loss /families /families/:id/mail-days /children /children/:id/plan /children/:id/items /children/:id/study-days /packs/:id /units /breaks",
      ),
      (tutor, "POST PUT /units /breaks /children/:id/plan"),
      (tutor, "DELETE /packs/:id"),
    ],
    never_changes: [
      ([teacher, tutor], "select account::text from account"),
      ([teacher, tutor], "select child::text from child"),
      ([teacher, tutor], "select mail_run::text from mail_run"),
      ([teacher, tutor], "select arrival::text from arrival"),
      ([tutor], "select study_break::text from study_break"),
      ([tutor], "select plan::text from plan"),
      ([tutor], "select excusal::text from excusal"),
      ([tutor], "select pack::text from pack"),
      (
        [tutor],
        "select id, excused_on::text, note, note_before_excusal, resubmission_note from item",
      ),
    ],
    leavers: [
      (governess.client, office().new_request("DELETE", "/accounts/{governess.id}/token", "")),
      (relief.client, office().new_request("PUT", cousin, handover.finish())),
    ],
  }
}

test "each route keeps families apart" {
  set_time_limit(10m)
  access_test.run(
    with_units,
    set_up_family,
    [:shared("/units"), :shared_input("/children/:id/excused-units/:unit_id", "unit_id")],
    read_rows: test_db.rows,
  )
}

// Each search takes about half a minute.
type FewSeeds = request_search.Seed where it < 16

test "no request breaks a rule or gets a 500" (seed: FewSeeds) {
  set_time_limit(10m)

  // A replay can't make up new codes for a unit's pieces.
  request_search.run(
    with_units_and_small_ids,
    seed,
    set_up_family,
    except: ["POST /units"],
    requests: 150,
  )
}

test "another family's people can't undo a report, or see a child on a list" {
  with_server(() => {
    ((home, sent), other) = (school.add_busy_home("Kelly"), add_home("Tran"))
    _ = report_mailed(home, sent[..1])
    _ = log_bag(home, `[{"label":2}]`)
    _ = home.teacher.post("/items/{sent[1]}/resubmission", `{"note":"Again"}`)
    expect other.tutor.delete("/items/{sent[0]}/mailing").status() == 404
    expect other.teacher.delete("/items/{sent[1]}/resubmission").status() == 404

    school.go_to_march(30)
    for list in ["/late-items", "/packing-list", "/shortages"] {
      expect home.teacher.get(list).contains("Kelly")
        and not other.teacher.get(list).contains("Kelly")
    }
  })
}

// The first test tries most of these less fully, as they work only once or depend on the day.
test "only the office logs mail, and only a teacher excuses work" {
  with_server(() => {
    (home, sent) = school.add_busy_home("Kelly")
    _ = log_bag(home, `[{}]`)
    timetable = `{"first":"2027-07-01","last":"2027-07-01","days_out":2,"days_back":4}`
    for person in [home.teacher, home.tutor] {
      expect person.post("/arrivals/1/match", `{"item_id":1}`).status() == 403
      expect person.delete("/arrivals/1").status() == 403
      expect person.post("/families/{home.family}/mail-days", timetable).status() == 403
    }

    for person in [home.tutor, office()] {
      expect person.post("/items/{sent[0]}/excusal", `{"reason":"Please"}`).status() == 403
    }
  })
}
