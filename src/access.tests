// These tests find each route by themselves, including any that's added later.
import server/access_test { Customer }
import server/request_search
import server/scenarios
import ./days { march }
import ./school {
  add_home, log_bag, office, report_mailed, send_pack, set_plan, set_unit, with_server,
}

with scenarios

// Takes one family through every route, and leaves items in each state.
fn set_up_family(name: Str) -> Customer {
  home = add_home(name)
  (teacher, tutor, child) = (home.teacher, home.tutor, "/children/{home.child}")

  // With different mail days, one family's can be told from another's.
  school.cancel_planes(home.family, "2027-03-01", "{march(7 * home.family)}")

  // Everyone sees the units, so those can't have the family's name in them.
  planned = ["A", "B", "C"].map(
    part => set_unit(teacher, "{part}{home.child}", [3, 3, 3, 3, 3], has_kit: true)
  )
  set_plan(home, planned)
  _ = teacher.put("{child}/excused-units/{planned[2]}", `{"reason":"Done"}`)
  slip = send_pack(home)
  sent = List.filled_by(6, at => slip.int_at("items.{at}.id"))
  _ = tutor.get("/packs/{slip.int_at("id")}")

  _ = report_mailed(home, sent[..2])
  _ = tutor.delete("/items/{sent[1]}/mailing")
  _ = tutor.post("/items/{sent[2]}/loss", "")
  _ = teacher.post("/items/{sent[3]}/excusal", json.object().put("reason", name).finish())
  unmatched = log_bag(home, `[{},{}]`).int_at("arrivals.0.id")
  _ = office().post("/arrivals/{unmatched}/match", json.object().put("item_id", sent[4]).finish())
  (resubmission, note) = ("/items/{sent[4]}/resubmission", json.object().put("note", name).finish())
  _ = teacher.post(resubmission, note)
  _ = teacher.delete(resubmission)
  _ = teacher.post(resubmission, note)

  Customer {
    people: [teacher, tutor],
    staff: [office()],
    staff_only: [
      "/accounts/*",
      "/arrivals/*",
      "POST /families",
      "POST DELETE /families/:id/*",
      "PUT /children/:id",
    ],
    refused: [
      (
        tutor,
        "/* except /mailings /items/:id/mailing /items/:id/loss /families /families/:id/mail-days /children /children/:id/plan /children/:id/items /packs/:id /units",
      ),
      (tutor, "POST PUT /units /children/:id/plan"),
    ],
  }
}

test "each route keeps families apart" {
  set_time_limit(10m)
  access_test.run(with_server, set_up_family, [
    :shared("/units"),
    // Any unit may be planned, but :shared_input can't name a list's entries. So plans.tests checks
    // that another child's teacher is refused.
    :shared("PUT /children/:id/plan"),
    :shared_input("/children/:id/excused-units/:unit_id", "unit_id"),
  ])
}

// Each search takes about half a minute.
type FewSeeds = request_search.Seed where it < 16

test "no request breaks a rule or gets a 500" (seed: FewSeeds) {
  set_time_limit(10m)

  // A replay can't make up new codes for a unit's pieces.
  request_search.run(with_server, seed, set_up_family, except: ["POST /units"], requests: 150)
}

// The first test can't set these up, as they need days to pass or a request that works only once.
test "another family's people can't undo a report, or see a child on a list" {
  with_server(() => {
    ((home, sent), other) = (school.add_busy_home("Kelly"), add_home("Tran"))
    _ = report_mailed(home, sent[..1])
    _ = log_bag(home, `[{"label":2}]`)
    _ = home.teacher.post("/items/{sent[1]}/resubmission", `{"note":"Again"}`)
    expect other.tutor.delete("/items/{sent[0]}/mailing").status() == 404
    expect other.teacher.delete("/items/{sent[1]}/resubmission").status() == 404

    school.go_to_march(30)
    for list in ["/late-items", "/packing-list", "/shortages"] {
      expect home.teacher.get(list).contains("Kelly")
        and not other.teacher.get(list).contains("Kelly")
    }
  })
}
