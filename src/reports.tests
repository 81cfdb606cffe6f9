import json
import sql
import tasks
import server/scenarios { Reply }
import ./older_builds
import ./school {
  Home, add_busy_home, add_home_with_unit, all_that_is_shown, column, go_to_march, items_of, label,
  lose, office, send_pack, statuses, with_server,
}

with scenarios

test "mailed work is traveling until its bag is in, and then missing and not overdue" {
  with_server(() => {
    (home, items) = add_busy_home("Kelly")
    go_to_march(10)
    expect school.report_mailed(home, [items[0]]).status() == 204
    go_to_march(15)
    expect statuses(home) == ["traveling", "with_child", "with_child"]
    go_to_march(23)
    expect statuses(home) == ["missing", "overdue", "overdue"]

    expect school.report_mailed(home, items[1..]).status() == 204
    expect home.tutor.delete("/items/{items[2]}/mailing").status() == 204
    expect statuses(home) == ["missing", "traveling", "overdue"]
  })
}

test "work that's reported mailed before its pack lands waits for the plane after that" {
  with_server(() => {
    go_to_march(3)
    (home, items) = add_home_with_unit("Kelly", [7])
    expect school.report_mailed(home, items).status() == 204
    for (day, status, late) in [(9, "traveling", 0), (22, "traveling", 0), (23, "missing", 1)] {
      go_to_march(day)
      expect statuses(home) == [status]
      expect items_of(home).text_at("items.0.mailed_on") == "2027-03-03"
      expect items_of(home).text_at("items.0.mail.due_back_on") == "2027-03-22"
      expect home.teacher.get("/late-items").int_at("items.size") == late
    }
  })
}

test "work that's mailed on the day that it lands waits for a later plane, as mail days change" {
  with_server(() => {
    (home, items) = add_home_with_unit("Kelly", [7])
    go_to_march(4)
    expect school.report_mailed(home, items).status() == 204
    go_to_march(9)
    expect statuses(home) == ["traveling"]
    expect items_of(home).text_at("items.0.mail.due_back_on") == "2027-03-15"

    school.cancel_planes(home.family, "2027-03-04", "2027-03-04")
    expect items_of(home).text_at("items.0.mail.due_back_on") == "2027-03-22"

    school.cancel_planes(home.family, "2027-03-01", "2027-12-31")
    expect items_of(home).json_at("items.0.mail")
      == `{"progress":"traveling","lands_on":null,"mail_by":null,"due_back_on":null}`
  })
}

test "a mailing with a wrong item or day is refused whole" {
  with_server(() => {
    ((home, items), (_, others)) = (add_busy_home("Kelly"), add_busy_home("Tran"))
    go_to_march(10)
    lose(home, items[1])
    _ = home.teacher.post("/items/{items[1]}/excusal", `{"reason":"Done on air"}`)

    expect school.report_mailed(home, [items[0], others[0]]).status() == 404
    expect school.report_mailed(home, [items[0], items[1]]).text_at("code") == "wrong_state"
    dated = `{"items":[1],"mailed_on":"DAY"}`
    expect home.tutor.post("/mailings", dated.replace("DAY", "2027-03-11")).text_at("code")
      == "future_day"
    expect home.tutor.post("/mailings", dated.replace("DAY", "2027-02-28")).text_at("code")
      == "before_packing"
    expect statuses(home) == ["with_child", "excused", "with_child"]

    expect office().post("/mailings", dated.replace("DAY", "2027-03-04")).status() == 204
    expect items_of(home).text_at("items.0.mailed_on") == "2027-03-04"
    go_to_march(16)
    expect statuses(home)[0] == "missing"
  })
}

test "lost work goes in the next pack, once, unless the teacher excuses it" {
  with_server(() => {
    (home, items) = add_busy_home("Kelly")
    go_to_march(8)
    for id in items { lose(home, id) }

    expect home.tutor.post("/items/{items[1]}/excusal", `{"reason":"Please"}`).status() == 403
    expect home.teacher.post("/items/{items[1]}/excusal", `{"reason":"Done on air"}`).status()
      == 204

    slip = send_pack(home)
    expect column(slip, "items", "code") == ["KELLY-1"]
    expect slip.int_at("items.0.replaces_id") == items[0]
    expect send_pack(home).text_at("code") == "nothing_to_pack"
    expect school.report_mailed(home, [items[0]]).text_at("code") == "already_resent"
    expect statuses(home) == ["lost", "excused", "lost", "outbound"]
  })
}

test "a resubmission goes ahead of new units, once, and comes back as an item of its own" {
  with_server(() => {
    (home, items) = add_busy_home("Kelly")
    school.set_plan(home, ["MAPS", "BUGS"].map(name => school.set_unit(home.teacher, name, [7])))
    (path, note) = ("/items/{items[0]}/resubmission", `{"note":"Show your working"}`)
    expect home.teacher.post(path, note).text_at("code") == "wrong_state"

    go_to_march(15)
    _ = school.log_bag(home, `[{"code":"KELLY-1"}]`)
    expect home.tutor.post(path, note).status() == 403
    expect home.teacher.post(path, note).status() == 204
    expect office().delete("/arrivals/1").text_at("code") == "wrong_state"

    slip = send_pack(home)
    expect column(slip, "items", "code") == ["KELLY-1", "MAPS-1"]
    expect slip.text_at("items.0.note") == "Show your working"
    expect home.teacher.post(path, note).text_at("code") == "already_resent"
    expect home.teacher.delete(path).text_at("code") == "already_resent"
    expect send_pack(home).text_at("code") == "nothing_to_pack"

    go_to_march(29)
    back = school.log_bag(home, `[{"code":"KELLY-1"}]`)
    expect back.int_at("arrivals.0.item_id") == label(slip)
  })
}

test "a resubmission can be withdrawn until it's packed" {
  with_server(() => {
    (home, items) = add_busy_home("Kelly")
    _ = school.log_bag(home, `[{"label":1}]`)
    path = "/items/{items[0]}/resubmission"
    _ = home.teacher.post(path, `{"note":"Again"}`)
    expect school.next_pack(home).int_at("items.size") == 1
    expect home.teacher.delete(path).status() == 204
    expect send_pack(home).text_at("code") == "nothing_to_pack"
  })
}

test "lost work that's reported mailed by mistake still goes again" {
  with_server(() => {
    (home, items) = add_busy_home("Kelly")
    lose(home, items[0])
    _ = school.report_mailed(home, items[..1])
    expect home.tutor.delete("/items/{items[0]}/mailing").status() == 204
    expect statuses(home)[0] == "lost"
    expect column(send_pack(home), "items", "code") == ["KELLY-1"]
  })
}

fn unmail(home: Home, item: Int) {
  expect home.tutor.delete("/items/{item}/mailing").status() == 204
}

test "undoing a second mailing brings back the first, and undoing again leaves none" {
  with_server(() => {
    (home, items) = add_home_with_unit("Kelly", [7])
    for day in [11, 16, 16] {
      go_to_march(day)
      expect school.report_mailed(home, items).status() == 204
    }

    expect statuses(home) == ["traveling"]
    unmail(home, items[0])
    expect statuses(home) == ["missing"]
    expect items_of(home).text_at("items.0.mailed_on") == "2027-03-11"
    unmail(home, items[0])
    expect statuses(home) == ["overdue"] and not items_of(home).contains("mailed_on")
  })
}

test "of three mailings, one undoing leaves the second, and another leaves none" {
  with_server(() => {
    (home, items) = add_home_with_unit("Kelly", [7])
    for day in [11, 16, 17] {
      go_to_march(day)
      expect school.report_mailed(home, items).status() == 204
    }

    unmail(home, items[0])
    expect statuses(home) == ["traveling"]
    expect items_of(home).text_at("items.0.mailed_on") == "2027-03-16"
    unmail(home, items[0])
    expect statuses(home) == ["overdue"] and not items_of(home).contains("mailed_on")

    before = all_that_is_shown(home)
    unmail(home, items[0])
    expect all_that_is_shown(home) == before
    school.report_mailed_on(home, 11, items)
    expect statuses(home) == ["missing"]
  })
}

test "a mailing from before a loss cancels the loss and the request, until it's undone" {
  with_server(() => {
    (home, items) = add_home_with_unit("Kelly", [7], has_kit: true)
    go_to_march(16)
    for item in items { lose(home, item) }
    expect home.teacher.post("/items/{items[1]}/resubmission", `{"note":"Another"}`).status() == 204
    to_pack = office().get("/packing-list")
    expect column(to_pack, "items", "new_units") == ["0"]
    expect column(to_pack, "items", "resends") == ["2"]

    go_to_march(17)
    school.report_mailed_on(home, 11, items)
    expect statuses(home) == ["missing", "missing"]
    expect office().get("/packing-list").int_at("items.size") == 0

    for item in items { unmail(home, item) }
    expect statuses(home) == ["lost", "lost"]
    expect column(office().get("/packing-list"), "items", "resends") == ["2"]
    next = school.next_pack(home)
    expect (next.text_at("items.1.code"), next.text_at("items.1.note")) == ("KELLY-KIT", "Another")
  })
}

test "work that was lost in the mail has its mailing again when a later one is undone" {
  with_server(() => {
    (home, items) = add_home_with_unit("Kelly", [7, 7])
    go_to_march(11)
    expect school.report_mailed(home, items[..1]).status() == 204
    go_to_march(16)
    lose(home, items[0])
    school.plan_short_units(home)
    expect school.report_mailed(home, items[..1]).status() == 204
    unmail(home, items[0])

    listed = items_of(home)
    expect statuses(home)[0] == "lost" and listed.json_at("items.0.needs_resending") == "true"
    expect school.shortage(home) is none
    expect listed.text_at("items.0.mailed_on") == "2027-03-11"
  })
}

test "a kit that a teacher has asked for still goes once a wrong arrival is struck out" {
  with_server(() => {
    (home, items) = add_busy_home("Kelly")
    lose(home, items[2])
    _ = home.teacher.post("/items/{items[2]}/resubmission", `{"note":"Send another"}`)
    _ = school.log_bag(home, `[{"label":3}]`)
    expect office().delete("/arrivals/1").status() == 204
    expect column(school.next_pack(home), "items", "note") == ["Send another"]
  })
}

test "withdrawing a resubmission leaves the note that the item was sent with" {
  with_server(() => {
    (home, items) = add_busy_home("Kelly")
    _ = school.log_bag(home, `[{"label":1}]`)
    _ = home.teacher.post("/items/{items[0]}/resubmission", `{"note":"Show your working"}`)
    second = label(send_pack(home))
    lose(home, second)
    _ = home.teacher.post("/items/{second}/resubmission", `{"note":"Meant for another child"}`)
    expect home.teacher.delete("/items/{second}/resubmission").status() == 204
    expect column(send_pack(home), "items", "note") == ["Show your working"]
  })
}

fn excuse_item(home: Home, item: Int) -> Reply {
  home.teacher.post("/items/{item}/excusal", `{"reason":"Ill"}`)
}

fn unexcuse(home: Home, item: Int) -> Reply { home.teacher.delete("/items/{item}/excusal") }

test "the child's teacher can take back an excusal, for as long as the item is excused" {
  with_server(() => {
    ((home, items), other) = (add_home_with_unit("Kelly", [7]), school.add_home("Tran"))
    (item, path) = (items[0], "/items/{items[0]}/excusal")
    go_to_march(5)
    expect excuse_item(home, item).status() == 204
    expect [home.tutor, office(), other.teacher].map(person => person.delete(path).status())
      == [403, 403, 404]
    expect items_of(home).text_at("items.0.note") == "Ill"

    expect unexcuse(home, item).status() == 204
    listed = items_of(home)
    expect statuses(home) == ["with_child"]
    expect listed.text_at("items.0.mail.mail_by") == "2027-03-11"
    expect not listed.contains("note") and not listed.contains("excused_on")
    expect unexcuse(home, item).status() == 409

    expect excuse_item(home, item).status() == 204
    go_to_march(16)
    expect unexcuse(home, item).status() == 204
    expect statuses(home) == ["overdue"]

    expect excuse_item(home, item).status() == 204
    _ = school.log_bag(home, `[{"label":1}]`)
    expect unexcuse(home, item).status() == 409
    expect statuses(home) == ["returned"]
  })
}

// The kit is item 2.
fn add_home_with_excused_kit() -> Home {
  (home, items) = add_home_with_unit("Kelly", [7], has_kit: true)
  go_to_march(5)
  lose(home, items[1])
  expect home.teacher.post("/items/{items[1]}/resubmission", `{"note":"Spare kit"}`).status() == 204
  expect excuse_item(home, items[1]).status() == 204
  home
}

test "a kit that a teacher had asked for goes once when its excusal is taken back" {
  with_server(() => {
    home = add_home_with_excused_kit()
    expect send_pack(home).text_at("code") == "nothing_to_pack"
    expect unexcuse(home, 2).status() == 204
    expect statuses(home)[1] == "lost"
    expect items_of(home).json_at("items.1.needs_resending") == "true"

    slip = send_pack(home)
    expect column(slip, "items", "code") == ["KELLY-KIT"]
    expect column(slip, "items", "note") == ["Spare kit"]
    for day in [5, 12, 19] {
      go_to_march(day)
      expect excuse_item(home, 2).status() == 409 and unexcuse(home, 2).status() == 409
      expect send_pack(home).text_at("code") == "nothing_to_pack"
    }
  })
}

test "a copy has its note and its mailing again when its excusal is taken back" {
  with_server(() => {
    (home, items) = add_home_with_unit("Kelly", [7])
    _ = school.log_bag(home, `[{"label":1}]`)
    _ = home.teacher.post("/items/{items[0]}/resubmission", `{"note":"Show your working"}`)
    second = label(send_pack(home))
    expect school.report_mailed(home, [second]).status() == 204
    before = items_of(home)
    expect before.text_at("items.1.note") == "Show your working"

    for _ in 0..2 {
      expect excuse_item(home, second).status() == 204 and unexcuse(home, second).status() == 204
      expect items_of(home).body == before.body
    }
  })
}

test "when an excusal is taken back twice as the office packs, one copy goes" {
  with_server(() => {
    home = add_home_with_excused_kit()
    (first, second, packed) = simulate(only: [], () => {
      tasks.all(
        () => unexcuse(home, 2).status(),
        () => unexcuse(home, 2).status(),
        () => send_pack(home).status(),
      )
    })

    expect [first, second].sorted() == [204, 409]
    expect [packed, send_pack(home).status()].sorted() == [201, 409]
    expect statuses(home) == ["with_child", "lost", "outbound"]
    expect items_of(home).text_at("items.2.note") == "Spare kit"
  })
}

test "a pack that was made during an excusal keeps its contents, and is put off" {
  with_server(() => {
    (home, items) = add_home_with_unit("Kelly", [14])
    school.set_plan(home, [school.set_unit(home.teacher, "MAPS", [7])])
    go_to_march(5)
    _ = excuse_item(home, items[0])
    slip = send_pack(home)
    go_to_march(10)
    expect items_of(home).text_at("items.1.mail.mail_by") == "2027-03-18"
    expect column(office().get("/shortages"), "items", "shortage.runs_out_on") == ["2027-03-10"]

    expect unexcuse(home, items[0]).status() == 204
    expect office().get("/packs/{slip.int_at("id")}").body == slip.body
    expect column(items_of(home), "items", "mail.mail_by") == ["2027-03-18", "2027-03-25"]
    expect office().get("/shortages").int_at("items.size") == 0
  })
}

// All four items were excused for "Ill". The second is lost work. Both kits were lost, asked for
// and reported mailed. For the first kit that was undone, and the request was withdrawn.
const old_excusals: Sql = """
  insert into mail_run values (1, '2027-03-02', '2027-03-04', '2027-03-08');
  insert into unit (title) values ('Sums');
  insert into piece (unit_id, code, title, kind, days) values
    (1, 'A', 'Sheet', 'work', 7), (1, 'B', 'Sheet', 'work', 7),
    (1, 'C', 'Kit', 'equipment', 0), (1, 'D', 'Kit', 'equipment', 0);
  insert into pack (child_id, packed_on, study_days, finish_by) values (1, '2027-03-01', 14, '2027-03-18');
  with sent as (insert into sent_unit values (1, 1))
  insert into item
    (child_id, pack_id, piece_id, excused_on, note, lost_on, mailed_on, was_lost_on, was_asked_for, resubmission_note)
  values
    (1, 1, 1, '2027-03-01', 'Ill', null, null, null, false, null),
    (1, 1, 2, '2027-03-01', 'Ill', '2027-03-01', null, null, false, null),
    (1, 1, 3, '2027-03-01', 'Ill', '2027-03-01', null, null, true, null),
    (1, 1, 4, '2027-03-01', 'Ill', null, '2027-03-01', '2027-03-01', true, 'Spare kit')
  """

test "an excusal from an older build is taken back without its reason, or a withdrawn request" {
  older_builds.with_rows_from(:before_undoing_excusals, [old_excusals], home => {
    teacher = home.teacher
    expect column(teacher.get("/children/1/items"), "items", "note") == List.filled(4, "Ill")
    for id in 1..=4 { expect teacher.delete("/items/{id}/excusal").status() == 204 }
    listed = teacher.get("/children/1/items")
    expect column(listed, "items", "state") == ["open", "lost", "lost", "open"]
    expect not listed.contains("note")

    expect teacher.delete("/items/4/mailing").status() == 204
    slip = teacher.post("/children/1/packs", "")
    expect column(slip, "items", "code") == ["B", "D"]
    expect not slip.contains("Ill") and slip.text_at("items.1.note") == "Spare kit"
  })
}

type Report = mail | arrive | ask | excuse

// `note` is for a resubmission or an excusal.
fn report(home: Home, item: Int, made: Report, note: Str) -> Reply {
  match made {
    :mail => school.report_mailed(home, [item])
    :arrive => school.log_bag(home, "[\{\"label\":{item}}]")
    :ask =>
      home.teacher.post("/items/{item}/resubmission", json.object().put("note", note).finish())
    :excuse =>
      home.teacher.post("/items/{item}/excusal", json.object().put("reason", note).finish())
  }
}

fn undo(home: Home, item: Int, made: Report, reply: Reply) -> Reply {
  match made {
    :mail => home.tutor.delete("/items/{item}/mailing")
    :arrive => office().delete("/arrivals/{reply.int_at("arrivals.0.id")}")
    :ask => home.teacher.delete("/items/{item}/resubmission")
    :excuse => unexcuse(home, item)
  }
}

type Past = mailed | lost | excused | returned | asked | sent_again
type Mistakes = List<Report> where it.size <= 4

// The mistakes are made one on top of another, and undone from the last to the first.
test "mistakes that are undone leave no trace, whatever had happened to the item" (
  is_kit: Bool,
  past: [Past; 5],
  mistakes: Mistakes,
) {
  set_time_limit(120s)
  with_server(() => {
    (home, items) = add_busy_home("Kelly")
    var item = items[if is_kit { 2 } else { 0 }], is_asked = false
    for at, step in past {
      match step {
        :mailed => _ = report(home, item, :mail, "")
        :lost => _ = school.report_lost(home, item)
        :excused => _ = home.teacher.post("/items/{item}/excusal", `{"reason":"Ill"}`)
        :returned => if not is_asked { _ = report(home, item, :arrive, "") }
        :asked => is_asked = report(home, item, :ask, "Again").status() == 204
        :sent_again => {
          slip = send_pack(home)
          if slip.status() == 201 { item = label(slip) }
          is_asked = false
        }
      }

      go_to_march(at + 2)
    }

    // A report that's made twice is undone by one call, so only the first of each is a mistake.
    var made = List<(Report, Reply, List<Text>)>()
    for mistake in mistakes {
      if made.any(((earlier, _, _)) => earlier == mistake) or (is_asked and mistake is :ask) {
        continue
      }

      before = all_that_is_shown(home)
      reply = report(home, item, mistake, "A mistake")
      if reply.status() < 300 { made.push((mistake, reply, before)) }
    }

    for (mistake, reply, before) in reverse made {
      expect undo(home, item, mistake, reply).status() == 204
      expect all_that_is_shown(home) == before
    }
  })
}
