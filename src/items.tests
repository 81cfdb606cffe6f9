import server/scenarios
import ./days { march }
import ./school {
  add_busy_home, add_home, cancel_planes, go_to_march, office, statuses, with_server,
}

with scenarios

test "a pack's items are open, and overdue only once their bag has come without them" {
  with_server(() => {
    (home, _) = add_busy_home("Kelly")
    path = "/children/{home.child}/items"
    listed = home.tutor.get(path)
    expect listed.json_at("tally") == `{"sent":3,"open":3,"returned":0,"excused":0,"lost":0}`
    expect listed.json_at("items.0.mail")
      == `{"progress":"outbound","lands_on":"2027-03-04","mail_by":"2027-03-18","due_back_on":"2027-03-22"}`
    expect home.tutor.get("{path}?state=open").int_at("items.size") == 3
    expect home.tutor.get("{path}?state=lost").int_at("items.size") == 0
    expect add_home("Tran").tutor.get(path).status() == 404

    for (day, status) in [
      (4, "with_child"),
      (18, "traveling"),
      (22, "traveling"),
      (23, "overdue"),
    ] {
      go_to_march(day)
      expect statuses(home) == [status, status, status]
    }
  })
}

test "a filter lists the items in one state, and the tally still counts them all" {
  with_server(() => {
    (home, items) = add_busy_home("Kelly")
    go_to_march(5)
    school.lose(home, items[0])
    expect home.teacher.post("/items/{items[1]}/excusal", `{"reason":"Ill"}`).status() == 204
    listed = home.tutor.get("/children/{home.child}/items?state=lost")
    expect school.column(listed, "items", "id") == ["{items[0]}"]
    expect listed.json_at("tally") == `{"sent":3,"open":1,"returned":0,"excused":1,"lost":1}`
  })
}

test "work stops being overdue when the office learns that a plane never came" {
  with_server(() => {
    (home, _) = add_busy_home("Kelly")
    go_to_march(23)
    cancel_planes(home.family, "2027-03-18", "2027-03-18")
    expect statuses(home)[0] == "with_child"
    go_to_march(30)
    expect statuses(home)[0] == "overdue"

    // The pack itself was held up for two weeks.
    cancel_planes(home.family, "2027-03-04", "2027-03-11")
    expect office().get("/children/{home.child}/items").text_at("items.0.mail.mail_by")
      == "2027-04-08"
  })
}

test "a pack that was held up also puts off one that was packed before the office knew" {
  with_server(() => {
    (home, _) = add_busy_home("Kelly")
    school.set_plan(home, [school.set_unit(home.teacher, "MAPS", [14])])
    go_to_march(16)
    expect school.send_pack(home).status() == 201
    path = "/children/{home.child}/items"
    expect office().get(path).text_at("items.3.mail.mail_by") == "2027-04-01"

    // The first two weeks' work landed on the 11th, so the next two can't start before the 25th.
    cancel_planes(home.family, "2027-03-04", "2027-03-04")
    expect office().get(path).text_at("items.3.mail.mail_by") == "2027-04-08"
    school.add_plane(home.family, march(4))
    expect office().get(path).text_at("items.3.mail.mail_by") == "2027-04-01"
  })
}

test "a plane that the office hears of late doesn't make up for another that never came" {
  with_server(() => {
    home = add_home("Kelly")
    cancel_planes(home.family, "2027-03-04", "2027-03-04")
    for (day, name, days) in [(1, "SUMS", 7), (15, "BUGS", 14), (29, "MAPS", 7)] {
      go_to_march(day)
      school.set_plan(home, [school.set_unit(home.teacher, name, [days])])
      expect school.send_pack(home).status() == 201
    }

    // The second pack landed on the 25th, so the third can't be started before April 8.
    cancel_planes(home.family, "2027-03-18", "2027-03-18")
    school.add_plane(home.family, march(4))
    expect office().get("/children/{home.child}/items").text_at("items.2.mail.mail_by")
      == "2027-04-15"
  })
}

test "a pack is put off if the work ahead of it was reported mailed by mistake" {
  with_server(() => {
    (home, items) = add_busy_home("Kelly")
    school.set_plan(home, [school.set_unit(home.teacher, "MAPS", [14])])
    go_to_march(8)
    _ = school.report_mailed(home, items[..2])
    expect school.send_pack(home).status() == 201
    path = "/children/{home.child}/items"
    expect office().get(path).text_at("items.3.mail.mail_by") == "2027-03-25"

    // The child still has the first pack to do, until the 18th.
    for id in items[..2] { _ = home.tutor.delete("/items/{id}/mailing") }
    expect office().get(path).text_at("items.3.mail.mail_by") == "2027-04-01"
  })
}
