// Taking back a pack, by the routes alone.
import sql
import tasks
import server/scenarios { Reply }
import ./days { march, off }
import ./older_builds { week_long_units, weekly_planes, with_rows_from }
import ./school {
  Home, add_home, all_that_is_shown, cancel_planes, column, expect_mail_by, go_to_march, items_of,
  label, lose, next_pack, office, send_pack, set_plan, set_unit, statuses, take_back_pack,
  with_distinct_ids,
}

with scenarios

// Returns the units A, B and C too. Each has a week's work, and the first `planned` are the plan.
fn add_home_with_plan(planned: Size, spare_days: Int = 7) -> (Home, List<Int>) {
  home = add_home("Kelly")
  units = ["A", "B", "C"].map(name => set_unit(home.teacher, name, [7]))
  set_plan(home, units[..planned], spare_days)
  (home, units)
}

fn path_of(slip: Reply) -> Text { "/packs/{slip.int_at("id")}" }
fn codes(reply: Reply) -> List<Text> { column(reply, "items", "code") }

fn expect_refused(home: Home, slip: Reply, code: Str) {
  before = all_that_is_shown(home)
  refusal = office().delete(path_of(slip))
  expect refusal.status() == 409 and refusal.text_at("code") == code
  expect all_that_is_shown(home) == before and office().get(path_of(slip)).body == slip.body
}

test "the child's teacher takes a pack back, and its units can be packed again or excused" {
  with_distinct_ids(() => {
    (home, units) = add_home_with_plan(3)
    slip = send_pack(home)
    expect codes(slip) == ["A-1", "B-1"]
    callers = [home.tutor, school.add_teacher("Other").client, home.teacher, home.teacher]
    expect callers.map(caller => caller.delete(path_of(slip)).status()) == [403, 404, 204, 404]
    expect office().get(path_of(slip)).status() == 404
    expect school.report_lost(home, label(slip, 0)).status() == 404
    expect items_of(home).int_at("tally.sent") == 0
    expect column(office().get("/packing-list"), "items", "child.id") == ["{home.child}"]
    expect codes(next_pack(home)) == ["A-1", "B-1"]
    expect next_pack(home).text_at("finish_by") == "2027-03-18"

    set_plan(home, [units[2], units[0], units[1]])
    excusal = "/children/{home.child}/excused-units/{units[0]}"
    expect home.teacher.put(excusal, `{"reason":"Knows it"}`).status() == 204
    go_to_march(2)
    again = send_pack(home)
    expect codes(again) == ["C-1", "B-1"] and label(again, 0) > label(slip, 1)
    expect_mail_by(home, [18, 18])

    go_to_march(15)
    logged = school.log_bag(home, "[\{\"label\":{label(slip, 1)}}]")
    expect logged.text_at("arrivals.0.outcome") == "not_awaited"
    expect statuses(home) == ["with_child", "with_child"]
  })
}

test "a pack can be taken back until its bag closes, by the mail days as they now stand" {
  day = each(9, 10)
  with_distinct_ids(() => {
    (home, _) = add_home_with_plan(1)
    _ = add_home("Tran")  // Their planes make no difference.
    slip = send_pack(home)
    go_to_march(3)
    expect_refused(home, slip, "bag_closed")
    expect statuses(home) == ["outbound"]

    cancel_planes(home.family, "2027-03-04", "2027-03-04")
    go_to_march(day)
    if day == 10 {
      expect_refused(home, slip, "bag_closed")
      cancel_planes(home.family, "2027-03-05", "2027-12-31")
    }

    take_back_pack(slip)
  })
}

// In Darwin, 14:30 UTC is midnight.
test "a pack that's made as its bag closes has until the end of the school's day" {
  with_distinct_ids(() => {
    (home, _) = add_home_with_plan(1)
    go_to_march(2)
    scenarios.move_clock(11h + 59m)
    take_back_pack(send_pack(home))
    slip = send_pack(home)
    scenarios.move_clock(2m)
    expect_refused(home, slip, "bag_closed")
  })
}

test "a resubmission and lost work that are taken back go again, once" {
  with_distinct_ids(() => {
    (home, _) = add_home_with_plan(2)
    first = send_pack(home)
    (returned, lost) = (label(first, 0), label(first, 1))
    go_to_march(15)
    school.log_labels(home, [returned])
    _ = home.teacher.post("/items/{returned}/resubmission", `{"note":"Show your working"}`)
    lose(home, lost)
    copies = send_pack(home)
    expect codes(copies) == ["A-1", "B-1"]

    go_to_march(16)
    take_back_pack(copies)
    listed = items_of(home)
    expect listed.json_at("tally") == `{"sent":2,"open":0,"returned":1,"excused":0,"lost":1}`
    expect column(listed, "items", "needs_resending") == ["true", "true"]

    again = send_pack(home)
    expect column(again, "items", "replaces_id") == ["{returned}", "{lost}"]
    expect again.text_at("items.0.note") == "Show your working"
    refusal = send_pack(home)
    expect refusal.status() == 409 and refusal.text_at("code") == "nothing_to_pack"
  })
}

test "a later pack keeps its contents and its time, and a late break still puts it off" {
  with_distinct_ids(() => {
    (home, units) = add_home_with_plan(1)
    first = send_pack(home)
    go_to_march(2)
    set_plan(home, units[..2])
    second = send_pack(home)
    take_back_pack(first)
    expect codes(items_of(home)) == ["B-1"] and office().get(path_of(second)).body == second.body
    expect_mail_by(home, [18])

    expect codes(send_pack(home)) == ["A-1"]
    expect_mail_by(home, [18, 18])
    go_to_march(16)
    _ = school.enter_break(home.teacher, :child(home.child), off(8, 12))
    expect_mail_by(home, [25, 25])
  })
}

// A is packed on the 1st and its item is excused, and B joins it in the bag on the 2nd. Returns A's
// slip.
fn pack_behind_excused_work(home: Home, units: [Int]) -> Reply {
  first = send_pack(home)
  expect home.teacher.post("/items/{label(first, 0)}/excusal", `{"reason":"Wrong"}`).status() == 204
  go_to_march(2)
  set_plan(home, [units[1]])
  expect codes(send_pack(home)) == ["B-1"]
  first
}

test "a pack keeps its deadline when excused work ahead of it in the bag is taken back" {
  with_distinct_ids(() => {
    (home, units) = add_home_with_plan(1)
    first = pack_behind_excused_work(home, units)
    expect items_of(home).text_at("items.1.mail.mail_by") == "2027-03-18"
    take_back_pack(first)
    expect_mail_by(home, [18])
    expect items_of(home).text_at("items.0.mail.due_back_on") == "2027-03-22"
    go_to_march(16)
    expect statuses(home) == ["with_child"]
    expect office().get("/late-items").int_at("items.size") == 0
  })
}

test "a pack that's behind excused work keeps its deadline when a break is removed" {
  with_distinct_ids(() => {
    (home, units) = add_home_with_plan(1)
    muster = school.enter_break(office(), :school, off(12, 17))
    _ = pack_behind_excused_work(home, units)
    expect items_of(home).text_at("items.1.mail.mail_by") == "2027-03-25"
    school.delete_break(office(), muster)
    expect items_of(home).text_at("items.1.mail.mail_by") == "2027-03-25"
  })
}

test "a child is short of work once the bag closes without the pack that was taken back" {
  with_distinct_ids(() => {
    (home, _) = add_home_with_plan(2, spare_days: 0)
    _ = send_pack(home)
    go_to_march(8)
    second = send_pack(home)
    go_to_march(9)
    take_back_pack(second)
    expect home.teacher.get("/shortages").int_at("items.size") == 0
    go_to_march(10)
    expect home.teacher.get("/shortages").json_at("items.0.shortage")
      == `{"runs_out_on":"2027-03-11","next_delivery_on":"2027-03-18","cause":"waiting_for_mail"}`
  })
}

test "the pack of a child who has left is taken back, and is never late" {
  with_distinct_ids(() => {
    (home, _) = add_home_with_plan(1)
    slip = send_pack(home)
    go_to_march(2)
    school.withdraw(home)
    take_back_pack(slip)
    go_to_march(16)
    expect office().get("/late-items").int_at("items.size") == 0
  })
}

test "reports of a pack's items go with it, and a sibling's pack stays" {
  with_distinct_ids(() => {
    (home, units) = add_home_with_plan(3, spare_days: 14)
    sibling = Home { ..home, child: school.enrol("Sibling", home.family, home.teacher_id) }
    set_plan(sibling, units)
    _ = send_pack(sibling)
    before = [home, sibling].map(child => all_that_is_shown(child))

    slip = send_pack(home)
    expect school.report_mailed(home, [label(slip, 0)]).status() == 204
    lose(home, label(slip, 1))
    expect home.teacher.post("/items/{label(slip, 2)}/excusal", `{"reason":"Ill"}`).status() == 204
    take_back_pack(slip)
    expect [home, sibling].map(child => all_that_is_shown(child)) == before
  })
}

test "lost work that has turned up doesn't go again when its copy is taken back" {
  with_distinct_ids(() => {
    (home, _) = add_home_with_plan(1)
    item = label(send_pack(home), 0)
    go_to_march(15)
    lose(home, item)
    slip = send_pack(home)
    school.log_labels(home, [item])
    take_back_pack(slip)
    expect statuses(home) == ["returned"] and codes(next_pack(home)).is_empty()
  })
}

test "a retry doesn't bring back a pack, or its slip" {
  with_distinct_ids(() => {
    (home, _) = add_home_with_plan(1)
    (packer, path) = (office().with_header("idempotency-key", "in"), "/children/{home.child}/packs")
    (lifter, slip) = (office().with_header("idempotency-key", "out"), packer.post(path, ""))
    _ = simulate(only: [:lost_reply], () => lifter.delete(path_of(slip)))
    expect lifter.delete(path_of(slip)).status() == 204
    expect packer.post(path, "").status() == 409 and statuses(home).is_empty()
  })
}

test "a prerequisite is taken back only with the unit that needs it, or after that" {
  with_distinct_ids(() => {
    (home, units) = add_home_with_plan(1)
    first = send_pack(home)
    plan = [units[0], set_unit(home.teacher, "D", [7], needs: units[..1])]
    set_plan(home, plan)
    second = send_pack(home)
    expect_refused(home, first, "needed_by_later_pack")

    // A sibling's units make no difference.
    sibling = Home { ..home, child: school.enrol("Sibling", home.family, home.teacher_id) }
    set_plan(sibling, plan)
    expect codes(send_pack(sibling)) == ["A-1", "D-1"]
    take_back_pack(second)
    take_back_pack(first)

    both = send_pack(home)
    expect codes(both) == ["A-1", "D-1"]
    take_back_pack(both)
  })
}

test "a unit's excusal can be withdrawn once the unit that needed it is taken back" {
  with_distinct_ids(() => {
    (home, units) = add_home_with_plan(0)
    excusal = "/children/{home.child}/excused-units/{units[0]}"
    _ = home.teacher.put(excusal, `{"reason":"Knows it"}`)
    set_plan(home, [set_unit(home.teacher, "D", [7], needs: units[..1])])
    slip = send_pack(home)
    expect home.teacher.delete(excusal).status() == 409
    take_back_pack(slip)
    expect home.teacher.delete(excusal).status() == 204
  })
}

test "a pack stays while a later one has a new copy of its item" {
  with_distinct_ids(() => {
    (home, _) = add_home_with_plan(1)
    first = send_pack(home)
    lose(home, label(first, 0))
    second = send_pack(home)
    expect_refused(home, first, "already_resent")
    take_back_pack(second)
    take_back_pack(first)
    expect codes(send_pack(home)) == ["A-1"] and statuses(home) == ["outbound"]
  })
}

test "a pack stays while one of its items is logged as arrived, even with no plane" {
  with_distinct_ids(() => {
    (home, _) = add_home_with_plan(2)
    slip = send_pack(home)
    arrival = school.log_bag(home, "[\{\"label\":{label(slip, 1)}}]").int_at("arrivals.0.id")
    expect_refused(home, slip, "already_returned")
    go_to_march(15)
    expect_refused(home, slip, "bag_closed")
    cancel_planes(home.family, "2027-03-01", "2027-12-31")
    expect_refused(home, slip, "already_returned")
    expect office().delete("/arrivals/{arrival}").status() == 204
    take_back_pack(slip)
  })
}

test "when a pack is taken back twice as the next is made, each unit goes once and in order" {
  with_distinct_ids(() => {
    (home, units) = add_home_with_plan(1)
    path = path_of(send_pack(home))
    set_plan(home, [units[0], set_unit(home.teacher, "D", [7], needs: units[..1])])
    (first, second, packed) = simulate(only: [], () => {
      tasks.all(
        () => office().delete(path).status(),
        () => home.teacher.delete(path).status(),
        () => codes(send_pack(home)),
      )
    })

    expect [first, second].sorted() == if packed == ["D-1"] { [409, 409] } else { [204, 404] }
    expect codes(items_of(home)) == ["A-1", "D-1"]
  })
}

test "when a piece is logged as its pack is taken back, it's credited only if the pack stays" {
  with_distinct_ids(() => {
    (home, _) = add_home_with_plan(1)
    slip = send_pack(home)
    (status, outcome) = simulate(only: [], () => {
      tasks.all(
        () => office().delete(path_of(slip)).status(),
        () => school.log_bag(home, "[\{\"label\":{label(slip, 0)}}]").text_at("arrivals.0.outcome"),
      )
    })

    expect (status, outcome, items_of(home).int_at("tally.returned")) is (409, "matched", 1)
      | (204, "not_awaited", 0)
  })
}

// Units 1 to 3 are in a pack each, all for the plane on the 4th. The first is from before packs had
// snapshots.
const old_packs: Sql = """
  insert into plan values (1, array[1, 2, 3], 14);
  insert into pack (child_id, packed_on, study_days, finish_by, news) values
    (1, '2027-02-25', 7, '2027-03-11', '[]'),
    (1, '2027-02-26', 7, '2027-03-18',
      '[\{"lands_on":"2027-03-04","days_landing":7,"closed":[]},
        \{"lands_on":"2027-03-04","days_landing":14,"closed":[]}]'),
    (1, '2027-02-27', 7, '2027-03-25', '[\{"lands_on":"2027-03-04","days_landing":21,"closed":[]}]');
  with sent as (insert into sent_unit values (1, 1), (1, 2), (1, 3))
  insert into item (child_id, pack_id, piece_id) values (1, 1, 1), (1, 2, 2), (1, 3, 3)
  """

test "a pack from an older build is taken back" {
  id = each(1..=3)
  rows = [weekly_planes("2027-03-04"), week_long_units(3), old_packs]
  with_rows_from(:before_taking_back, rows, home => {
    expect home.teacher.delete("/packs/{id}").status() == 204
    expect_mail_by(home, [18, if id == 3 { 18 } else { 25 }])
    expect codes(send_pack(home)) == ["U{id}"]
    _ = school.enter_break(home.teacher, :child(1), off(8, 12))
    expect_mail_by(home, [32, 32, 32])
  })
}

// Both packs are for the plane on the 4th. The second was made once the first's work had been
// excused, so its row has time for just its own, though the family was shown the 18th.
fn old_pack_behind_excused_work(first_news: Str, second_news: Str) -> Sql {
  """
    with packs as (
        insert into pack (child_id, packed_on, study_days, finish_by, news)
        values (1, '2027-02-25', 7, '2027-03-11', {first_news}), (1, '2027-02-26', 7, '2027-03-11', {second_news})),
      sent as (insert into sent_unit values (1, 1), (1, 2))
    insert into item (child_id, pack_id, piece_id, excused_on) values (1, 1, 1, '2027-02-25'), (1, 2, 2, null)
    """
}

test "a pack from an older build keeps the deadline that its family was shown" {
  packs = each(
    old_pack_behind_excused_work("[]", "[]"),
    old_pack_behind_excused_work(
      `[{"lands_on":"2027-03-04","days_landing":7,"closed":[]}]`,
      `[{"lands_on":"2027-03-04","days_landing":14,"closed":[[0,7]]}]`,
    ),
  )
  rows = [weekly_planes("2027-03-04"), week_long_units(2), packs]
  with_rows_from(:before_taking_back, rows, home => {
    expect items_of(home).text_at("items.1.mail.mail_by") == "2027-03-18"
    expect home.teacher.delete("/packs/1").status() == 204
    expect_mail_by(home, [18])
  })
}
