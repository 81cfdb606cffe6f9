// Packs that land on the same plane, by the routes alone.
import json
import server/scenarios { Reply }
import ./days { march }
import ./school {
  Home, add_home, expect_mail_by, go_to_march, label, lose, office, send_pack, set_plan, set_unit,
  statuses, with_distinct_ids,
}

with scenarios

// On that day of March, a new unit with one piece of work is planned and packed. Returns the slip.
fn pack_on(day: Int, home: Home, name: Str, days: Int) -> Reply {
  if day > 1 { go_to_march(day) }
  set_plan(home, [set_unit(home.teacher, name, [days])])
  send_pack(home)
}

test "each pack in a bag gets the time for all of them, after the work in hand" {
  with_distinct_ids(() => {
    home = add_home("Kelly")
    (a, _, c) = (pack_on(1, home, "A", 14), pack_on(8, home, "B", 5), pack_on(9, home, "C", 7))
    expect_mail_by(home, [18, 32, 32])
    for (day, slip) in [(18, a), (25, c)] {
      go_to_march(day)
      expect school.report_mailed(home, [label(slip)]).status() == 204
      go_to_march(day + 4)
      school.log_labels(home, [label(slip)])
    }

    for (day, status, late) in [(30, "with_child", 0), (36, "traveling", 0), (37, "overdue", 1)] {
      go_to_march(day)
      expect statuses(home) == ["returned", status, "returned"]
      expect home.teacher.get("/late-items").int_at("items.size") == late
    }
  })
}

test "a pack has its first day again when the one that joined it is taken back" {
  with_distinct_ids(() => {
    home = add_home("Kelly")
    (_, _, c) = (pack_on(1, home, "A", 14), pack_on(8, home, "B", 5), pack_on(9, home, "C", 7))
    school.take_back_pack(c)
    expect_mail_by(home, [18, 25])
  })
}

test "the preview leaves out excused work in the bag, though the deadline allows for it" {
  with_distinct_ids(() => {
    home = add_home("Kelly")
    a = label(pack_on(1, home, "A", 7))
    expect home.teacher.post("/items/{a}/excusal", `{"reason":"Wrong"}`).status() == 204
    go_to_march(2)
    set_plan(home, [set_unit(home.teacher, "B", [7])])
    expect school.next_pack(home).text_at("finish_by") == "2027-03-11"
    expect send_pack(home).status() == 201
    expect school.items_of(home).text_at("items.1.mail.mail_by") == "2027-03-18"
  })
}

fn expect_waiting(home: Home, runs_out_on: Int, next_delivery_on: Int) {
  warning = json.object()
    .put("runs_out_on", march(runs_out_on))
    .put("next_delivery_on", march(next_delivery_on))
    .put("cause", "waiting_for_mail")
  expect school.shortage(home) == warning.finish()
}

test "a child is out of work whichever pack in the bag is lost or excused" {
  (dropped, is_lost) = (each(0, 1), each(true, false))
  with_distinct_ids(() => {
    home = add_home("Kelly")
    slips = [pack_on(1, home, "A", 7), pack_on(2, home, "B", 7)]
    go_to_march(11)
    item = label(slips[dropped])
    reply = if is_lost {
      school.report_lost(home, item)
    } else {
      home.teacher.post("/items/{item}/excusal", `{"reason":"Not needed"}`)
    }

    expect reply.status() == 204
    school.plan_short_units(home)
    expect_waiting(home, runs_out_on: 11, next_delivery_on: 18)
  })
}

test "a child is out of work when a pack that waited for the next plane is lost" {
  with_distinct_ids(() => {
    home = add_home("Kelly")
    set_plan(home, List.filled_by(9, at => set_unit(home.teacher, "U{at}", [7])), spare_days: 0)
    first = send_pack(home)
    go_to_march(8)
    expect send_pack(home).status() == 201
    go_to_march(9)
    school.cancel_planes(home.family, "2027-03-04", "2027-03-04")
    go_to_march(18)
    lose(home, label(first))
    expect_waiting(home, runs_out_on: 18, next_delivery_on: 25)
  })
}

test "a child still has work whichever pack in the bag is mailed first" {
  mailed = each(0, 1)
  with_distinct_ids(() => {
    home = add_home("Kelly")
    slips = [pack_on(1, home, "A", 7), pack_on(2, home, "B", 7)]
    go_to_march(11)
    expect school.report_mailed(home, [label(slips[mailed])]).status() == 204
    school.plan_short_units(home)
    expect school.shortage(home) is none
  })
}
