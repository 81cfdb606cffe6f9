import tasks
import server/scenarios
import ./days { march }
import ./school {
  Home, add_busy_home, column, enrol, go_to_march, lose, office, statuses, with_server,
}

with scenarios

fn outcomes(home: Home, pieces: Str) -> List<Text> {
  column(school.log_bag(home, pieces), "arrivals", "outcome")
}

// A second child of the family, who has been sent the same unit.
fn add_sibling(home: Home) -> Home {
  sibling = Home { ..home, child: enrol("Sibling", home.family, home.teacher_id) }
  school.set_plan(sibling, [1])
  expect school.send_pack(sibling).status() == 201
  sibling
}

test "a pack comes back a few pieces at a time" {
  with_server(() => {
    (home, _) = add_busy_home("Kelly")
    go_to_march(15)
    expect outcomes(home, `[{"code":"kelly-2"}]`) == ["matched"]
    expect statuses(home) == ["with_child", "returned", "with_child"]

    go_to_march(22)
    expect outcomes(home, `[{"label":3},{"label":3},{"code":"KELLY-2"},{"note":"A drawing"}]`)
      == ["matched", "not_awaited", "not_awaited", "unidentified"]
    expect statuses(home) == ["traveling", "returned", "returned"]
    expect office().get("/arrivals").int_at("items.size") == 5
    expect office().get("/arrivals?unmatched=true").int_at("items.size") == 3
    expect home.teacher.get("/arrivals").status() == 403
  })
}

test "a piece isn't credited to another family, or to a guess between siblings" {
  with_server(() => {
    ((home, _), (tran, _)) = (add_busy_home("Kelly"), add_busy_home("Tran"))
    sibling = add_sibling(home)
    go_to_march(15)
    expect outcomes(home, `[{"label":4},{"code":"TRAN-1"},{"code":"KELLY-1"}]`)
      == ["not_awaited", "not_awaited", "ambiguous"]
    expect school.log_bag(home, `[{"code":"TRAN-1","child_id":2}]`).status() == 400
    expect school.log_bag(home, `[{"label":1},{"label":2,"code":"KELLY-1"}]`).status() == 400
    expect outcomes(home, `[{"code":"KELLY-1","child_id":3}]`) == ["matched"]
    expect [home, tran, sibling].map(child => statuses(child)[0])
      == ["with_child", "with_child", "returned"]
  })
}

test "lost work that turns up isn't sent again, and isn't taken for its replacement" {
  with_server(() => {
    (home, items) = add_busy_home("Kelly")
    go_to_march(15)
    for id in items[..2] { lose(home, id) }
    expect outcomes(home, `[{"code":"KELLY-1"}]`) == ["matched"]
    expect column(school.send_pack(home), "items", "code") == ["KELLY-2"]
    expect outcomes(home, `[{"code":"KELLY-2"}]`) == ["matched"]
    expect statuses(home) == ["returned", "returned", "with_child", "outbound"]
  })
}

test "a kit that turns up isn't taken for one that no plane has come to pick up" {
  with_server(() => {
    (home, items) = add_busy_home("Kelly")
    go_to_march(8)
    lose(home, items[2])
    _ = home.teacher.post("/items/{items[2]}/resubmission", `{"note":"Send another"}`)
    expect column(school.send_pack(home), "items", "code") == ["KELLY-KIT"]

    // This bag left on the 11th, on the plane that brought the second kit.
    go_to_march(15)
    expect outcomes(home, `[{"code":"KELLY-KIT"}]`) == ["matched"]
    expect statuses(home)[2..] == ["returned", "with_child"]
  })
}

// The kit that's lost is item 2, which lands on the 4th. Item 3 replaces it, and is packed on the
// 8th to land on the 11th.
fn add_home_with_second_kit() -> Home {
  (home, items) = school.add_home_with_unit("Kelly", [7], has_kit: true)
  go_to_march(8)
  lose(home, items[1])
  _ = home.teacher.post("/items/{items[1]}/resubmission", `{"note":"Send another"}`)
  expect column(school.send_pack(home), "items", "id") == ["3"]
  home
}

test "a bag that's logged late isn't credited with a kit that only a later plane could bring" {
  with_server(() => {
    home = add_home_with_second_kit()
    go_to_march(19)
    expect school.log_bag_of(home, 15, `[{"code":"KELLY-KIT"}]`).status() == 201
    expect statuses(home)[1..] == ["returned", "traveling"]
  })
}

// Logs one piece, perhaps matches it by hand, and strikes it out again. Returns the item that was
// credited.
fn credited(home: Home, arrived_on: Int, piece: Str, by_hand: Str? = none) -> Int? {
  id = school.log_bag_of(home, arrived_on, "[{piece}]").int_at("arrivals.0.id")
  if by_hand is some(choice) { _ = office().post("/arrivals/{id}/match", choice) }
  listed = school.items_of(home)
  at = column(listed, "items", "state").find("returned")
  if at is some(found) {
    expect listed.text_at("items.{found}.returned_on") == "{march(arrived_on)}"
  }

  expect office().delete("/arrivals/{id}").status() == 204
  at.map(found => listed.int_at("items.{found}.id"))
}

test "what a piece is credited to goes by the day that it arrived, whenever it's logged" {
  set_time_limit(120s)
  with_server(() => {
    home = add_home_with_second_kit()
    for today in [8, 11, 18, 26] {
      go_to_march(today)
      for day in 1..=today {
        // The plane on the 18th is the first that could pick up the second kit. Its bag is due on
        // the 22nd, which is nearer than the 15th from the 19th on. On the 11th it has landed, and
        // the nearest bag is that of the 8th, which could hold neither.
        by_code: Int? = if day >= 19 or day == 11 { 3 } else if day >= 4 { 2 } else { none }
        expect credited(home, day, `{"code":"KELLY-KIT"}`) == by_code

        by_label: Int? = if day >= 8 { 3 } else { none }
        expect credited(home, day, `{"label":3}`) == by_label
        expect credited(home, day, `{}`, by_hand: `{"item_id":3}`) == by_label
      }
    }
  })
}

test "a lost kit in a slow bag isn't credited to a replacement that can't be back yet" {
  with_server(() => {
    home = add_home_with_second_kit()
    for day in 4..=32 by 7 { school.add_plane(home.family, march(day), days_back: 9) }
    go_to_march(27)
    expect [20, 23, 24, 27].map(day => credited(home, day, `{"code":"KELLY-KIT"}`)) == [2, 2, 3, 3]
    expect school.log_bag_of(home, 20, `[{"code":"KELLY-KIT"}]`).status() == 201
    expect statuses(home)[1..] == ["returned", "traveling"]
  })
}

test "a kit in a bag that's a day early is credited to the replacement" {
  with_server(() => {
    home = add_home_with_second_kit()
    go_to_march(21)
    expect credited(home, 21, `{"code":"KELLY-KIT"}`) == 3
  })
}

// Item 1 is lost on the 8th, and item 2 replaces it. It's then the 22nd.
fn add_home_with_second_sheet() -> Home {
  (home, items) = school.add_home_with_unit("Kelly", [7])
  go_to_march(8)
  lose(home, items[0])
  expect column(school.send_pack(home), "items", "id") == ["2"]
  go_to_march(22)
  home
}

test "a code that's listed before the replacement's label takes its credit" {
  with_server(() => {
    home = add_home_with_second_sheet()
    expect outcomes(home, `[{"code":"KELLY-1"},{"label":2}]`) == ["matched", "not_awaited"]
    expect statuses(home) == ["lost", "returned"]
    expect office().post("/arrivals/2/match", `{"item_id":1}`).status() == 200
    expect statuses(home) == ["returned", "returned"]
  })
}

test "a code that's listed after the replacement's label goes to the lost copy" {
  with_server(() => {
    home = add_home_with_second_sheet()
    logged = school.log_bag(home, `[{"label":2},{"code":"KELLY-1"}]`)
    expect column(logged, "arrivals", "item_id") == ["2", "1"]
    expect statuses(home) == ["returned", "returned"]
  })
}

type DaysBack = Int where 0 <= it <= 20

// Looks outward from the day for a bag that's due, and returns the week of its plane.
fn week_of_nearest_bag(day: Int, days_back: [DaysBack]) -> Int? {
  for gap in 0..=40 {
    for week, days in reverse days_back {
      lands_on = 4 + 7 * week
      if lands_on <= day and [day - gap, day + gap].has(lands_on + days) { return week }
    }
  }

  none
}

test "a code goes to the newest copy that the nearest bag could hold, however slow each is" (
  days_back: [DaysBack; 5],
) {
  set_time_limit(120s)
  with_server(() => {
    // Items 2, 3 and 4 land on the first three planes.
    home = add_home_with_second_kit()
    go_to_march(15)
    lose(home, 3)
    _ = home.teacher.post("/items/3/resubmission", `{"note":"Send a third"}`)
    expect column(school.send_pack(home), "items", "id") == ["4"]
    for week, days in days_back {
      school.add_plane(home.family, march(4 + 7 * week), days_back: days)
    }

    go_to_march(38)
    for day in 1..=38 {
      expected: Int? = match week_of_nearest_bag(day, days_back) {
        none => none
        some(0) => if day >= 18 { 4 } else if day >= 11 { 3 } else { 2 }
        some(1) => 2
        some(2) => 3
        else => 4
      }

      expect credited(home, day, `{"code":"KELLY-KIT"}`) == expected
    }
  })
}

test "a code matches from the day that its pack lands" {
  with_server(() => {
    (home, _) = add_busy_home("Kelly")
    for (day, outcome) in [(3, "not_awaited"), (4, "matched")] {
      go_to_march(day)
      expect outcomes(home, `[{"code":"KELLY-1"}]`) == [outcome]
    }
  })
}

test "a bag can be logged late, but not for a day before its pieces were packed" {
  with_server(() => {
    (home, _) = add_busy_home("Kelly")
    go_to_march(17)
    (path, bag) =
      ("/families/{home.family}/arrivals", `{"arrived_on":"DAY","pieces":[{"label":1}]}`)
    expect office().post(path, bag.replace("DAY", "2027-03-18")).text_at("code") == "future_day"
    expect office().post(path, bag.replace("DAY", "2027-02-28")).contains("not_awaited")
    expect office().post(path, bag.replace("DAY", "2027-03-15")).status() == 201
    expect home.tutor.get("/children/{home.child}/items").text_at("items.0.returned_on")
      == "2027-03-15"
  })
}

test "when two clerks log a piece as its tutor reports it lost, it's returned once" {
  with_server(() => {
    (home, items) = add_busy_home("Kelly")
    go_to_march(15)
    (first, second, _) = simulate(only: [], () => {
      tasks.all(
        () => outcomes(home, `[{"label":1}]`),
        () => outcomes(home, `[{"code":"KELLY-1"}]`),
        () => school.report_lost(home, items[0]).status(),
      )
    })

    expect (first + second).sorted() == ["matched", "not_awaited"]
    expect statuses(home)[0] == "returned"
    expect school.send_pack(home).text_at("code") == "nothing_to_pack"
  })
}

test "the office says whose an unmatched piece is" {
  with_server(() => {
    ((home, _), _) = (add_busy_home("Kelly"), add_busy_home("Tran"))
    sibling = add_sibling(home)
    go_to_march(15)
    expect outcomes(home, `[{"code":"KELLY-1"},{"code":"KELLY-1"}]`) == ["ambiguous", "ambiguous"]

    go_to_march(16)
    expect office().post("/arrivals/1/match", `{"item_id":4}`).text_at("code") == "not_awaited"
    expect office().post("/arrivals/1/match", `{"item_id":7}`).text_at("outcome") == "matched"
    expect office().post("/arrivals/1/match", `{"item_id":1}`).text_at("code") == "already_matched"
    expect office().post("/arrivals/2/match", `{"item_id":7}`).text_at("code") == "not_awaited"
    expect office().get("/children/{sibling.child}/items").text_at("items.0.returned_on")
      == "2027-03-15"
    expect column(office().get("/arrivals?unmatched=true"), "items", "id") == ["2"]
  })
}

test "striking out a wrong arrival puts its item back as it was" {
  with_server(() => {
    (home, items) = add_busy_home("Kelly")
    lose(home, items[1])
    expect outcomes(home, `[{"label":1},{"label":2},{}]`) == ["matched", "matched", "unidentified"]
    for id in 1..=3 { expect office().delete("/arrivals/{id}").status() == 204 }
    expect office().delete("/arrivals/1").status() == 404
    expect statuses(home) == ["outbound", "lost", "outbound"]
  })
}
