// How deadlines, packs and shortages follow the calendar, by the routes alone.
import sql
import tasks
import server/scenarios
import ./days { march, off, weekends }
import ./older_builds { week_long_units, weekly_planes, with_rows_from }
import ./school {
  Home, add_home, column, delete_break, enter_break, expect_mail_by, go_to_march, items_of, label,
  lose, next_pack, office, send_pack, set_plan, set_unit, shortage, statuses, with_distinct_ids,
}
import ./study { Break }

with scenarios

// Plans `count` units, each with a piece for each of `days`.
fn plan(home: Home, count: Size, days: [Int], spare_days: Int = 7) -> List<Int> {
  units = List.filled_by(count, at => set_unit(home.teacher, "U{home.child}.{at}", days))
  set_plan(home, units, spare_days)
  units
}

fn pack(home: Home) { expect send_pack(home).status() == 201 }

fn expect_next_pack(home: Home, items: Int, finish_by: Int, days_short: Int) {
  next = next_pack(home)
  expect (next.int_at("items.size"), next.text_at("finish_by"), next.int_at("days_short"))
    == (items, "{march(finish_by)}", days_short)
}

fn expect_nothing_to_send(home: Home, runs_out_on: Int) {
  expect shortage(home)
    == "\{\"runs_out_on\":\"{march(runs_out_on)}\",\"next_delivery_on\":null,\"cause\":\"nothing_to_send\"}"
}

test "a pack is to be finished on the day after the last study day that it needs" {
  with_distinct_ids(() => {
    (kelly, tran) = (add_home("Kelly"), add_home("Tran"))
    _ = enter_break(office(), :school, weekends())
    _ = (plan(kelly, 1, [7]), plan(tran, 1, [5]))
    expect_next_pack(kelly, items: 1, finish_by: 13, days_short: 5)
    expect_next_pack(tran, items: 1, finish_by: 11, days_short: 7)
    for home in [kelly, tran] { pack(home) }
    expect_mail_by(kelly, [18])
    expect_mail_by(tran, [11])
    expect items_of(kelly).text_at("items.0.mail.due_back_on") == "2027-03-22"

    go_to_march(22)
    expect statuses(kelly) == ["traveling"]
    go_to_march(23)
    expect statuses(kelly) == ["overdue"]
  })
}

test "a pack is filled for the study days before the next plane, and the spare ones" {
  with_distinct_ids(() => {
    home = add_home("Kelly")
    _ = enter_break(office(), :school, weekends())
    units = plan(home, 30, [1])
    expect_next_pack(home, items: 12, finish_by: 20, days_short: 0)
    set_plan(home, units[..10])
    expect_next_pack(home, items: 10, finish_by: 18, days_short: 2)

    // With no later plane, it's filled for a week, which has five study days.
    school.cancel_planes(home.family, "2027-03-05", "2027-12-31")
    expect_next_pack(home, items: 10, finish_by: 18, days_short: 2)
  })
}

test "a break that's heard of afterward puts off one child's packs, until it's removed" {
  with_distinct_ids(() => {
    home = add_home("Kelly")
    sibling = Home { ..home, child: school.enrol("Sibling", home.family, home.teacher_id) }
    set_plan(sibling, plan(home, 2, [7], spare_days: 0), spare_days: 0)
    for child in [home, sibling] { pack(child) }
    go_to_march(8)
    for child in [home, sibling] { pack(child) }

    go_to_march(16)
    for child in [home, sibling] {
      expect statuses(child) == ["overdue", "with_child"]
      expect_mail_by(child, [11, 18])
    }

    paths = [
      "/children/{home.child}/items",
      "/children/{home.child}/next-pack",
      "/late-items",
      "/shortages",
      "/packing-list",
    ]
    before = paths.map(path => home.teacher.get(path).body)
    illness = enter_break(home.teacher, :child(home.child), off(8, 12))
    expect statuses(home) == ["with_child", "with_child"]
    expect_mail_by(home, [18, 25])
    expect column(home.teacher.get("/late-items"), "items", "child.name") == ["Sibling"]

    delete_break(home.teacher, illness)
    expect paths.map(path => home.teacher.get(path).body) == before
  })
}

test "removing a break leaves the deadline that a pack was made with, but the work runs out sooner" {
  with_distinct_ids(() => {
    home = add_home("Kelly")
    muster = enter_break(office(), :family(home.family), off(8, 21))
    _ = plan(home, 1, [7])
    pack(home)
    go_to_march(5)
    expect_mail_by(home, [25])
    expect shortage(home) is none

    delete_break(office(), muster)
    expect_mail_by(home, [25])
    expect_nothing_to_send(home, runs_out_on: 11)

    // The same days aren't given twice.
    _ = enter_break(office(), :family(home.family), off(8, 21))
    expect_mail_by(home, [25])
  })
}

test "a shortage is for the first study day with no work" {
  with_distinct_ids(() => {
    home = add_home("Kelly")
    _ = enter_break(office(), :school, weekends())
    _ = plan(home, 1, [2])
    pack(home)
    go_to_march(4)
    expect_nothing_to_send(home, runs_out_on: 8)

    _ = enter_break(office(), :school, off(8, 21))
    expect shortage(home) is none
    go_to_march(9)
    expect shortage(home) is none
    go_to_march(10)
    expect_nothing_to_send(home, runs_out_on: 22)
  })
}

test "a shortage names the day of the delivery, even if that's a day off" {
  with_distinct_ids(() => {
    home = add_home("Kelly")
    _ = enter_break(office(), :school, off(3, 14))
    _ = plan(home, 1, [7])
    waiting =
      `{"runs_out_on":"2027-03-01","next_delivery_on":"2027-03-04","cause":"waiting_for_mail"}`
    expect shortage(home) == waiting
    pack(home)
    expect shortage(home) == waiting
    _ = enter_break(office(), :school, off(1, 2))
    expect shortage(home) is none
  })
}

test "a child whose next unit waits for the end of a holiday is waiting for the mail" {
  with_distinct_ids(() => {
    home = add_home("Kelly")
    _ = enter_break(office(), :school, off(4, 21))
    expect_nothing_to_send(home, runs_out_on: 1)
    _ = plan(home, 1, [7], spare_days: 0)
    expect next_pack(home).int_at("items.size") == 0
    expect shortage(home)
      == `{"runs_out_on":"2027-03-01","next_delivery_on":"2027-03-18","cause":"waiting_for_mail"}`

    go_to_march(15)
    expect next_pack(home).int_at("items.size") == 1
  })
}

test "new units stop in a long holiday, but the mail and lost work don't" {
  with_distinct_ids(() => {
    home = add_home("Kelly")
    _ = enter_break(office(), :school, off(11, 31 + 7))
    _ = plan(home, 10, [7])
    first = label(send_pack(home))
    expect_mail_by(home, [31 + 15, 31 + 15])
    for day in [8, 11, 15] {
      go_to_march(day)
      if day == 11 { expect school.report_mailed(home, [first]).status() == 204 }
      refused = send_pack(home)
      expect refused.status() == 409 and refused.text_at("code") == "nothing_to_pack"
      expect office().get("/packing-list").int_at("items.size") == 0
    }

    go_to_march(16)
    expect statuses(home) == ["missing", "with_child"]
    lose(home, first)
    expect column(next_pack(home), "items", "replaces_id") == ["{first}"]

    // New units start again with the bag that lands as term begins.
    expect home.teacher.post("/items/{first}/excusal", `{"reason":"Done"}`).status() == 204
    go_to_march(29)
    expect next_pack(home).int_at("items.size") == 0
    go_to_march(31 + 5)
    expect_next_pack(home, items: 1, finish_by: 31 + 22, days_short: 0)
  })
}

test "a pack of equipment alone needs no study day" {
  with_distinct_ids(() => {
    (home, sent) = school.add_home_with_unit("Kelly", [1], has_kit: true)
    go_to_march(15)
    school.log_labels(home, sent)
    expect home.teacher.post("/items/{sent[1]}/resubmission", `{"note":"Again"}`).status() == 204
    _ = enter_break(office(), :school, off(15, 45))
    expect_next_pack(home, items: 1, finish_by: 18, days_short: 7)
    pack(home)
    expect items_of(home).text_at("items.2.mail.mail_by") == "2027-03-25"
  })
}

data Sheet { id: Int, lands_on: Int, left: Int, mailed_on: Int? = none }

test "a child who works on weekdays in term is never late, idle or swamped in twenty weeks" {
  set_time_limit(120s)
  (holiday_from, holiday_to) = (31 + 5, 31 + 18)
  entered_on = each(1, holiday_to + 1)
  with_distinct_ids(() => {
    (home, lengths) = (add_home("Kelly", planes_until: "2027-12-31"), [2, 2, 1])
    _ = enter_break(office(), :school, weekends())
    _ = plan(home, 50, lengths)
    var sheets = List<Sheet>()
    for today in 1..=140 {
      go_to_march(today)
      if today == entered_on {
        _ = enter_break(office(), :school, off(holiday_from, holiday_to))
      }

      if today % 7 == 1 {
        bag = sheets.filter(sheet => sheet.mailed_on == today - 4).map(sheet => sheet.id)
        if not bag.is_empty() { school.log_labels(home, bag) }
        slip = send_pack(home)
        if slip.status() == 201 {
          for at in 0..slip.int_at("items.size") {
            sheets.push(Sheet { id: label(slip, at), lands_on: today + 3, left: lengths[at % 3] })
          }
        } else {
          expect slip.text_at("code") == "nothing_to_pack"
        }
      }

      for edit sheet in sheets {
        if today % 7 != 4 or sheet.left > 0 or sheet.mailed_on is not none { continue }
        expect school.report_mailed(home, [sheet.id]).status() == 204
        sheet.mailed_on = today
      }

      if today >= entered_on {
        expect home.teacher.get("/late-items").int_at("items.size") == 0
      }

      in_hand = sheets.filter(sheet => sheet.lands_on <= today).sum(sheet => sheet.left)
      if entered_on == 1 { expect in_hand <= 15 }
      if today < 4 or today % 7 is 6 | 0 or holiday_from <= today <= holiday_to { continue }
      expect in_hand > 0
      edit oldest = sheets.first_where(sheet => sheet.left > 0) else panic("there's work in hand")
      oldest.left -= 1
    }
  })
}

// Each is a way to learn that a child could have started on a pack sooner than was thought.
type Hindsight = earlier_plane | late_report | excusal

test "a late break gives the time that it would have, whatever else has been heard since packing" {
  hindsight = each(Hindsight.all)
  with_distinct_ids(() => {
    home = add_home("Kelly")
    twin = Home { ..home, child: school.enrol("Twin", home.family, home.teacher_id) }
    set_plan(twin, plan(home, 3, [7]))
    school.cancel_planes(home.family, "2027-03-04", "2027-03-04")
    _ = enter_break(home.teacher, :child(twin.child), off(19, 23))
    for child in [home, twin] { pack(child) }
    go_to_march(15)
    for child in [home, twin] {
      pack(child)
      first_two = [0, 1].map(at => items_of(child).int_at("items.{at}.id"))
      if hindsight is :late_report {
        school.report_mailed_on(child, 14, first_two)
      } else if hindsight is :excusal {
        for id in first_two {
          expect child.teacher.post("/items/{id}/excusal", `{"reason":"Done"}`).status() == 204
        }
      }
    }

    if hindsight is :earlier_plane { school.add_plane(home.family, march(4)) }
    go_to_march(24)
    expect items_of(home).text_at("items.2.mail.mail_by") == "2027-04-01"
    _ = enter_break(home.teacher, :child(home.child), off(19, 23))
    for child in [home, twin] {
      expect items_of(child).text_at("items.2.mail.mail_by") == "2027-04-08"
    }
  })
}

// Units 1 and 2 are in a pack each, for the planes on February 18 and 25.
const old_packs: Sql = """
  insert into plan values (1, array[1, 2, 3], 7);
  insert into pack (child_id, packed_on, study_days, finish_by)
  values (1, '2027-02-15', 7, '2027-02-25'), (1, '2027-02-22', 7, '2027-03-04');
  with sent as (insert into sent_unit values (1, 1), (1, 2))
  insert into item (child_id, pack_id, piece_id) values (1, 1, 1), (1, 2, 2)
  """

test "packs from before there were breaks follow the calendar, as do those made after them" {
  rows = [weekly_planes("2027-02-18"), week_long_units(3), old_packs]
  with_rows_from(:before_breaks, rows, home => {
    expect_mail_by(home, [-3, 4])
    _ = enter_break(office(), :school, Break { ..weekends(), first: march(-27) })
    pack(home)
    expect_mail_by(home, [4, 11, 25])
    _ = enter_break(home.teacher, :child(1), off(-6, 1))
    expect_mail_by(home, [11, 18, 32])
  })
}

test "a break that's added as the bag is packed puts the pack off, whichever comes first" {
  with_distinct_ids(() => {
    home = add_home("Kelly")
    _ = plan(home, 1, [7])
    _ = simulate(only: [], () => {
      tasks.all(() => pack(home), () => enter_break(home.teacher, :child(home.child), off(8, 21)))
    })

    expect_mail_by(home, [25])
  })
}
