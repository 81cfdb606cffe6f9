// Another family could learn of a child's records from a count, an order or a refusal, without ever
// being shown them. So this compares every reply to them in two worlds.
import sql
import server/db
import server/scenarios { Reply, anonymous }
import server/test_db
import server/two_worlds
import ./days { off }
import ./school {
  Home, add_home, go_to_march, log_bag, lose, report_mailed, send_pack, set_plan, set_unit,
}

with scenarios

// Writes to each table that has a child's records, and leaves the child on each of the staff's
// lists. Returns the slip.
fn live_through_march(home: Home, units: [Int]) -> Reply {
  set_plan(home, units)
  _ = home.teacher.put("/children/{home.child}/excused-units/{units[2]}", `{"reason":"Done"}`)
  expect home.teacher.delete("/packs/{send_pack(home).int_at("id")}").status() == 204
  slip = send_pack(home)
  sent = List.filled_by(6, at => slip.int_at("items.{at}.id"))
  school.cancel_planes(home.family, "2027-03-25", "2027-04-08")
  _ = school.enter_break(school.office(), :family(home.family), off(24, 26))
  _ = school.enter_break(home.teacher, :child(home.child), off(23, 23))

  expect report_mailed(home, sent[..1]).status() == 204
  lose(home, sent[1])
  expect home.teacher.post("/items/{sent[2]}/excusal", `{"reason":"Ill"}`).status() == 204
  expect log_bag(home, "[\{\"label\":{sent[3]}}, \{}]").status() == 201
  expect home.teacher.post("/items/{sent[3]}/resubmission", `{"note":"Again"}`).status() == 204
  slip
}

// Ids come from counters that the school shares, so a gap does tell how many rows others have been
// given (NOTES.md). This takes that one difference away.
fn skip_ids() {
  skip: Sql = """
    select setval('child_id_seq', 3500), setval('pack_id_seq', 4500), setval('item_id_seq', 5500),
      setval('study_break_id_seq', 7500)
    """
  with db.Pool = db.new_pool(), db.Db = test_db.of_scene() {
    db.transaction(tx => tx.execute(db.unchecked(skip)))
  }
}

test "nothing that a family or its teacher is sent depends on another family's records" {
  set_time_limit(10m)
  two_worlds.run(school.with_distinct_ids, worlds => {
    (kelly, tran) = (add_home("Kelly"), add_home("Tran"))
    units = ["A", "B", "C", "D"].map(name => set_unit(tran.teacher, name, [3, 4], has_kit: true))
    hidden = worlds.secretly(
      owner: kelly.tutor,
      outsiders: [tran.tutor, tran.teacher, anonymous()],
      () => {
        _ = school.enrol("Sibling", kelly.family, kelly.teacher_id)
        _ = school.enter_break(school.office(), :family(kelly.family), off(27, 60))
        live_through_march(kelly, units.reversed())
      },
    )

    skip_ids()
    own = live_through_march(tran, units)
    _ = report_mailed(tran, [own.int_at("items.4.id"), hidden.int_at("items.4.id")])
    go_to_march(23)
    worlds.also_get([
      "/children?limit=1",
      "/families?limit=1",
      "/breaks?limit=1",
      "/children/:id/items?state=lost",
      "/children/:id/study-days?first=2027-03-01&last=2027-04-30",
    ])
  })
}
