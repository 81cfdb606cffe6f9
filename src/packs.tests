import tasks
import server/scenarios
import ./school {
  add_home, cancel_planes, column, go_to_march, office, set_plan, set_unit, with_server,
}

with scenarios

test "each pack has the units that will keep the child busy, prerequisites first" {
  with_server(() => {
    home = add_home("Kelly")
    sums = set_unit(home.teacher, "SUMS", [3, 4])
    bugs = set_unit(home.teacher, "BUGS", [7], needs: [sums], has_kit: true)
    maps = set_unit(home.teacher, "MAPS", [7])
    set_plan(home, [bugs, sums, maps, set_unit(home.teacher, "STARS", [7])])

    first = school.send_pack(home)
    expect column(first, "items", "code") == ["SUMS-1", "SUMS-2", "BUGS-1", "BUGS-KIT"]
    expect home.tutor.get("/packs/{first.int_at("id")}").body == first.body
    expect school.send_pack(home).text_at("code") == "nothing_to_pack"

    go_to_march(9)
    expect column(school.send_pack(home), "items", "code") == ["MAPS-1"]
    expect home.tutor.get("/children/{home.child}/plan").json_at("sent") == "[1,2,3]"
  })
}

test "a unit waits until its prerequisite is excused" {
  with_server(() => {
    home = add_home("Kelly")
    sums = set_unit(home.teacher, "SUMS", [3])
    set_plan(home, [set_unit(home.teacher, "BUGS", [7], needs: [sums])])
    expect school.send_pack(home).text_at("code") == "nothing_to_pack"

    _ = home.teacher.put("/children/{home.child}/excused-units/{sums}", `{"reason":"Knows it"}`)
    expect column(school.send_pack(home), "items", "code") == ["BUGS-1"]
  })
}

test "nothing is packed by a tutor, without a plane, or for a child who has left" {
  with_server(() => {
    home = add_home("Kelly")
    set_plan(home, [set_unit(home.teacher, "SUMS", [3])])
    expect home.tutor.post("/children/{home.child}/packs", "").status() == 403

    cancel_planes(home.family, "2027-01-01", "2027-12-31")
    expect school.send_pack(home).text_at("code") == "no_mail_day"

    school.withdraw(home)
    expect school.send_pack(home).text_at("code") == "not_enrolled"
  })
}

test "when a teacher and the office pack at once, one pack goes" {
  with_server(() => {
    home = add_home("Kelly")
    set_plan(home, ["A", "B", "C"].map(name => set_unit(home.teacher, name, [14])))
    staff = [home.teacher, office(), office()]
    statuses = simulate(only: [], () => {
      tasks.map_index(3, i => staff[i].post("/children/{home.child}/packs", "").status())
    })

    expect statuses.sorted() == [201, 409, 409]
    expect home.tutor.get("/children/{home.child}/plan").json_at("sent") == "[1]"
  })
}

test "a retry gets the pack whose reply was lost" {
  with_server(() => {
    home = add_home("Kelly")
    set_plan(home, [set_unit(home.teacher, "SUMS", [3])])
    (clerk, path) = (office().with_header("idempotency-key", "k"), "/children/{home.child}/packs")
    _ = simulate(only: [:lost_reply], () => clerk.post(path, ""))
    expect column(clerk.post(path, ""), "items", "code") == ["SUMS-1"]
  })
}

test "the preview shows what would be packed, and what's holding a short pack back" {
  with_server(() => {
    home = add_home("Kelly")
    (sums, maps) = (set_unit(home.teacher, "SUMS", [3]), set_unit(home.teacher, "MAPS", [4]))
    set_plan(home, [set_unit(home.teacher, "BUGS", [7], needs: [sums, maps]), maps])
    path = "/children/{home.child}/next-pack"
    expect home.tutor.get(path).status() == 403

    next = home.teacher.get(path)
    expect next.text_at("run.closes_on") == "2027-03-02"
      and next.text_at("finish_by") == "2027-03-08"
    expect next.int_at("days_short") == 10
    expect next.json_at("held_back") == `[{"unit_id":3,"title":"BUGS","needs":[1]}]`
    expect column(next, "items", "code") == column(school.send_pack(home), "items", "code")
  })
}

test "a unit is shown as held back only when the pack is short" {
  with_server(() => {
    home = add_home("Kelly")
    a = set_unit(home.teacher, "A", [7])
    b = set_unit(home.teacher, "B", [7], needs: [a])
    (c, d) = (set_unit(home.teacher, "C", [7]), set_unit(home.teacher, "D", [7]))
    set_plan(home, [b, c, d])
    full = school.next_pack(home)
    expect column(full, "items", "code") == ["C-1", "D-1"]
    expect full.int_at("days_short") == 0 and full.json_at("held_back") == "[]"

    set_plan(home, [b, c])
    short = school.next_pack(home)
    expect column(short, "items", "code") == ["C-1"] and short.int_at("days_short") == 7
    expect short.json_at("held_back") == `[{"unit_id":2,"title":"B","needs":[1]}]`
  })
}

// In Darwin, 14:30 UTC is midnight.
test "a bag closes at the end of the school's day" {
  with_server(() => {
    home = add_home("Kelly")
    path = "/children/{home.child}/next-pack"
    go_to_march(2)
    scenarios.move_clock(11h + 59m)
    expect office().get(path).text_at("run.lands_on") == "2027-03-04"
    scenarios.move_clock(2m)
    expect office().get(path).text_at("run.lands_on") == "2027-03-11"
  })
}
