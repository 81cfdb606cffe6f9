// Packs that land on the same plane, by the routes alone.
import server/scenarios { Reply }
import ./school {
  Home, add_home, expect_mail_by, go_to_march, office, send_pack, set_plan, set_unit, statuses,
  with_distinct_ids,
}

with scenarios

// On that day of March, a new unit with one piece of work is planned and packed. Returns the slip.
fn pack_on(day: Int, home: Home, name: Str, days: Int) -> Reply {
  if day > 1 { go_to_march(day) }
  set_plan(home, [set_unit(home.teacher, name, [days])])
  send_pack(home)
}

fn label(slip: Reply) -> Int { slip.int_at("items.0.id") }

test "each pack in a bag gets the time for all of them, after the work in hand" {
  with_distinct_ids(() => {
    home = add_home("Kelly")
    (a, _, c) = (pack_on(1, home, "A", 14), pack_on(8, home, "B", 5), pack_on(9, home, "C", 7))
    expect_mail_by(home, [18, 32, 32])
    for (day, slip) in [(18, a), (25, c)] {
      go_to_march(day)
      expect school.report_mailed(home, [label(slip)]).status() == 204
      go_to_march(day + 4)
      school.log_labels(home, [label(slip)])
    }

    for (day, status, late) in [(30, "with_child", 0), (36, "traveling", 0), (37, "overdue", 1)] {
      go_to_march(day)
      expect statuses(home) == ["returned", status, "returned"]
      expect home.teacher.get("/late-items").int_at("items.size") == late
    }
  })
}

test "a pack has its first day again when the one that joined it is taken back" {
  with_distinct_ids(() => {
    home = add_home("Kelly")
    (_, _, c) = (pack_on(1, home, "A", 14), pack_on(8, home, "B", 5), pack_on(9, home, "C", 7))
    expect office().delete("/packs/{c.int_at("id")}").status() == 204
    expect_mail_by(home, [18, 25])
  })
}
