import server/scenarios { TestClient }
import ./days { march }
import ./school {
  Home, add_busy_home, add_home, cancel_planes, column, go_to_march, office, set_plan, set_unit,
  with_server,
}

with scenarios

test "a teacher sees which of their pupils will run out of work, and why" {
  with_server(() => {
    ((kelly, _), (tran, _)) = (add_busy_home("Kelly"), add_busy_home("Tran"))
    maps = set_unit(kelly.teacher, "MAPS", [30])
    set_plan(tran, [maps])
    go_to_march(8)
    expect office().get("/shortages").int_at("items.size") == 0
    expect kelly.tutor.get("/shortages").status() == 403

    go_to_march(10)
    expect kelly.teacher.get("/shortages").json_at("items.0.shortage")
      == `{"runs_out_on":"2027-03-18","next_delivery_on":null,"cause":"nothing_to_send"}`
    expect tran.teacher.get("/shortages").int_at("items.size") == 0

    // Rain closes the airstrip.
    cancel_planes(tran.family, "2027-03-11", "2027-04-01")
    expect tran.teacher.get("/shortages").json_at("items.0.shortage")
      == `{"runs_out_on":"2027-03-18","next_delivery_on":"2027-04-08","cause":"waiting_for_mail"}`
    expect office().get("/shortages").int_at("items.size") == 2
  })
}

test "a child who mails everything early is out of work today, and is listed first" {
  with_server(() => {
    (_, (tran, sent)) = (add_busy_home("Kelly"), add_busy_home("Tran"))
    go_to_march(11)
    _ = school.report_mailed(tran, sent)
    listed = office().get("/shortages")
    expect column(listed, "items", "child.name") == ["Tran-child", "Kelly-child"]
    expect column(listed, "items", "shortage.runs_out_on") == ["2027-03-11", "2027-03-18"]
  })
}

test "a child who hands one piece in early is taken to have started on the next" {
  with_server(() => {
    home = add_home("Kelly")
    set_plan(home, [set_unit(home.teacher, "SUMS", [21, 14])])
    sent = school.send_pack(home).int_at("items.0.id")

    // Three weeks' work took one, so the other two weeks' lasts until the 25th.
    go_to_march(11)
    _ = school.report_mailed(home, [sent])
    go_to_march(15)
    _ = school.log_bag(home, `[{"code":"SUMS-1"}]`)
    for (today, runs_out_on) in [(17, "2027-03-25"), (25, "2027-03-25"), (30, "2027-03-30")] {
      go_to_march(today)
      expect column(home.teacher.get("/shortages"), "items", "shortage.runs_out_on")
        == [runs_out_on]
    }
  })
}

test "pieces that came back together all count as done" {
  with_server(() => {
    (home, sent) = school.add_home_with_unit("Kelly", [7, 7, 14])
    go_to_march(11)
    _ = school.report_mailed(home, sent[..2])
    go_to_march(15)
    _ = school.log_bag(home, `[{"label":1},{"label":2}]`)
    go_to_march(17)
    expect column(home.teacher.get("/shortages"), "items", "shortage.runs_out_on") == ["2027-03-25"]
  })
}

type PieceDays = Int where 1 <= it <= 7
type Few = Int where 1 <= it <= 3

// How the school hears of finished work. A mailing is logged on the next day.
type Heard = mailed | logged | logged_and_asked_again

// No plane is listed after the first, so the child is always on the list. The test keeps its own
// count of what's left to do.
test "a warning is for the day that the work ends, however the rest was handed in" (
  lengths: [PieceDays; 8],
  spurts: [(Few, Few, Heard); 3],
) {
  set_time_limit(120s)
  with_server(() => {
    var left = lengths.map(days => Int(days)), today = 4, in_the_mail = List<Int>(), handed_in = 0
    (home, sent) = school.add_home_with_unit("Kelly", left, has_kit: true)
    cancel_planes(home.family, "2027-03-05", "2027-12-31")

    // Each time, the child finishes a few more pieces at once, and then does a day's work each day.
    for (pieces, days, heard) in spurts {
      go_to_march(today)
      finished = min(left.count(days_left => days_left == 0) + pieces, left.size)
      for at in 0..finished { left[at] = 0 }
      batch = sent[handed_in..finished]
      handed_in = finished
      if batch.is_empty() { break }
      if heard is :mailed {
        expect school.report_mailed(home, batch).status() == 204
        in_the_mail = copy batch
      } else {
        school.log_labels(home, batch)
      }

      if heard is :logged_and_asked_again {
        expect home.teacher.post("/items/{batch[0]}/resubmission", `{"note":"Again"}`).status()
          == 204
      }

      for _ in 0..=days {
        expect column(home.teacher.get("/shortages"), "items", "shortage.runs_out_on")
          == ["{march(today + left.sum())}"]
        if left.find_where(days_left => days_left > 0) is some(at) { left[at] -= 1 }
        today += 1
        go_to_march(today)
        if not in_the_mail.is_empty() { school.log_labels(home, replace(edit in_the_mail, [])) }
      }
    }
  })
}

test "excused work isn't counted as still to do, though the rest isn't reported yet" {
  with_server(() => {
    (home, sent) = add_busy_home("Kelly")
    go_to_march(9)
    expect home.teacher.get("/shortages").int_at("items.size") == 0

    // The child has had five days of the other sheet's seven.
    _ = home.teacher.post("/items/{sent[1]}/excusal", `{"reason":"Not needed"}`)
    expect home.teacher.get("/shortages").text_at("items.0.shortage.runs_out_on") == "2027-03-11"

    // The next pack makes up for it. But its day allows for that sheet not having been started.
    set_plan(home, ["A", "B", "C"].map(name => set_unit(home.teacher, name, [5])))
    next = school.next_pack(home)
    expect next.int_at("study_days") == 15 and next.text_at("finish_by") == "2027-03-31"
    expect home.teacher.get("/shortages").int_at("items.size") == 0
  })
}

test "excused work that comes back isn't counted as done" {
  with_server(() => {
    home = add_home("Kelly")
    set_plan(home, [set_unit(home.teacher, "SUMS", [7, 7, 14])], spare_days: 0)
    expect column(school.send_pack(home), "items", "id") == ["1", "2", "3"]
    go_to_march(4)
    expect home.teacher.post("/items/1/excusal", `{"reason":"Not needed"}`).status() == 204
    go_to_march(11)
    expect school.report_mailed(home, [2]).status() == 204
    go_to_march(15)
    school.log_labels(home, [1, 2])
    expect school.items_of(home).int_at("tally.returned") == 2

    go_to_march(17)
    expect school.shortage(home)
      == `{"runs_out_on":"2027-03-25","next_delivery_on":null,"cause":"nothing_to_send"}`
    school.plan_short_units(home, spare_days: 0)
    go_to_march(22)
    expect school.next_pack(home).int_at("study_days") == 7
  })
}

test "the packing list has the bags that need something, by the day that they close" {
  with_server(() => {
    (kelly, tran, _) = (add_home("Kelly"), add_home("Tran"), add_home("Unplanned"))
    sums = set_unit(kelly.teacher, "SUMS", [30])
    for home in [kelly, tran] { set_plan(home, [sums]) }
    cancel_planes(kelly.family, "2027-03-04", "2027-03-04")
    expect column(office().get("/packing-list"), "items", "run.closes_on")
      == ["2027-03-02", "2027-03-09"]

    _ = school.send_pack(tran)
    expect column(office().get("/packing-list"), "items", "child.name") == ["Kelly-child"]
  })
}

test "late items are listed even for a child who has left, who is on no other list" {
  with_server(() => {
    (home, sent) = add_busy_home("Kelly")
    set_plan(home, [set_unit(home.teacher, "MAPS", [30])])
    school.withdraw(home)
    go_to_march(11)
    _ = school.report_mailed(home, sent[1..2])
    _ = school.log_bag(home, `[{"label":1}]`)
    expect home.teacher.get("/late-items").int_at("items.size") == 0

    go_to_march(23)
    expect column(home.teacher.get("/late-items"), "items", "item.mail.progress")
      == ["missing", "overdue"]
    expect office().get("/shortages").int_at("items.size") == 0
    expect office().get("/packing-list").int_at("items.size") == 0
  })
}

test "each of 101 children has its late item listed" {
  set_time_limit(120s)
  with_server(() => {
    (home, _) = school.add_home_with_unit("Kelly", [7])
    for _ in 0..100 {
      sibling = Home { ..home, child: school.enrol("Sibling", home.family, home.teacher_id) }
      set_plan(sibling, [1])
      expect school.send_pack(sibling).status() == 201
    }

    go_to_march(16)
    expect child_ids(home.teacher, "/late-items") == List.filled_by(101, at => at + 1)
  })
}

data Named { id: Int }
data Entry { child: Named }
data Entries is Json { items: List<Entry> }

fn child_ids(staff: TestClient, list: Str) -> List<Int> {
  json.decode<Entries>(staff.get(list).body).items.map(entry => entry.child.id)
}

data Pupil { id: Int, is_kelly: Bool, is_packed: Bool, has_left: Bool }

// Each child who is packed gets a week's work and a kit. The first `quiet` have left without any,
// and so are on no list.
fn enrol_pupils(kelly: Home, tran: Home, count: Size, quiet: Size) -> List<Pupil> {
  plan = [set_unit(kelly.teacher, "SUMS", [7], has_kit: true), set_unit(kelly.teacher, "MAPS", [7])]
  var pupils = List<Pupil>()
  for at in 0..count {
    (is_kelly, is_packed, has_left) =
      (at % 9 != 4, at >= quiet and at % 7 != 3, at < quiet or at % 11 == 5)
    family = if is_kelly { kelly } else { tran }
    home = Home { ..family, child: school.enrol("Mia", family.family, family.teacher_id) }
    set_plan(home, plan, spare_days: 0)
    if is_packed { expect school.send_pack(home).int_at("items.size") == 2 }
    if has_left { school.withdraw(home) }
    pupils.push(Pupil { id: home.child, is_kelly, is_packed, has_left })
  }

  pupils
}

test "each list has every child that it should, most urgent first, however many batches it takes" {
  set_time_limit(120s)
  (count, quiet) = each((2 * batch_size + 1, 0), (3 * batch_size + 50, batch_size))
  school.with_distinct_ids(() => {
    (kelly, tran) = (add_home("Kelly"), add_home("Tran"))
    for home in [kelly, tran] { school.withdraw(home) }

    // The Kellys' work is due back first, and the Trans' next bag closes first.
    cancel_planes(tran.family, "2027-03-04", "2027-03-04")
    cancel_planes(kelly.family, "2027-03-25", "2027-03-25")
    everyone = enrol_pupils(kelly, tran, count, quiet)
    go_to_march(23)

    for (staff, pupils) in [
      (office(), everyone),
      (kelly.teacher, everyone.filter(pupil => pupil.is_kelly)),
    ] {
      late = pupils.filter(pupil => pupil.is_packed).sorted_by(pupil => not pupil.is_kelly)
      expect child_ids(staff, "/late-items") == late.flat_map(pupil => List.filled(2, pupil.id))

      enrolled = pupils.filter(pupil => not pupil.has_left)
      expect child_ids(staff, "/shortages") == enrolled.map(pupil => pupil.id)
      expect child_ids(staff, "/packing-list")
        == enrolled.sorted_by(pupil => pupil.is_kelly).map(pupil => pupil.id)
    }
  })
}
