import tasks
import server/scenarios
import ./school { add_home, office, set_unit, with_server }

with scenarios

test "only the child's teacher sets the plan" {
  with_server(() => {
    (kelly, tran) = (add_home("Kelly"), add_home("Tran"))
    (sums, bugs) = (set_unit(kelly.teacher, "SUMS", [3]), set_unit(tran.teacher, "BUGS", [4]))
    path = "/children/{kelly.child}/plan"
    expect kelly.tutor.get(path).body == `{"units":[],"spare_days":7,"sent":[],"excused":[]}`

    school.set_plan(kelly, [sums])
    school.set_plan(kelly, [bugs, sums], spare_days: 14)
    expect kelly.tutor.put(path, `{"units":[]}`).status() == 403
    expect office().put(path, `{"units":[]}`).status() == 403
    expect tran.teacher.put(path, `{"units":[]}`).status() == 404
    expect kelly.teacher.put(path, `{"units":[1,1]}`).status() == 400
    expect kelly.teacher.put(path, `{"units":[9]}`).text_at("code") == "unknown_unit"
    expect kelly.tutor.get(path).body == `{"units":[2,1],"spare_days":14,"sent":[],"excused":[]}`
  })
}

test "a teacher excuses a unit, and can take that back" {
  with_server(() => {
    (kelly, tran) = (add_home("Kelly"), add_home("Tran"))
    path = "/children/{kelly.child}/excused-units/{set_unit(kelly.teacher, "SUMS", [3])}"
    expect kelly.teacher.put(path, `{"reason":"Done"}`).status() == 204
    expect kelly.teacher.put(path, `{"reason":"Done last year"}`).status() == 204
    expect kelly.tutor.get("/children/{kelly.child}/plan").json_at("excused")
      == `[{"unit_id":1,"reason":"Done last year"}]`

    expect kelly.teacher.put("{path}9", `{"reason":"Done"}`).status() == 404
    expect tran.teacher.delete(path).status() == 404
    expect kelly.teacher.delete(path).status() == 204
    expect kelly.teacher.delete(path).status() == 404
  })
}

test "an excusal that a pack relied on stays, and a unit that was sent can't be excused" {
  with_server(() => {
    home = add_home("Kelly")
    sums = set_unit(home.teacher, "SUMS", [3])
    bugs = set_unit(home.teacher, "BUGS", [3], needs: [sums])
    school.set_plan(home, [sums, bugs])
    path = "/children/{home.child}/excused-units"
    _ = home.teacher.put("{path}/{sums}", `{"reason":"Done"}`)
    expect school.send_pack(home).int_at("items.size") == 1

    expect home.teacher.delete("{path}/{sums}").status() == 409
    expect home.teacher.put("{path}/{sums}", `{"reason":"Done last year"}`).status() == 204
    expect home.teacher.put("{path}/{bugs}", `{"reason":"Done"}`).text_at("code") == "already_sent"
  })
}

test "a pack and a withdrawn excusal can't cross" {
  with_server(() => {
    home = add_home("Kelly")
    sums = set_unit(home.teacher, "SUMS", [3])
    school.set_plan(home, [set_unit(home.teacher, "BUGS", [3], needs: [sums])])
    path = "/children/{home.child}/excused-units/{sums}"
    _ = home.teacher.put(path, `{"reason":"Done"}`)

    statuses = simulate(only: [], () => {
      tasks.all(() => school.send_pack(home).status(), () => home.teacher.delete(path).status())
    })

    expect statuses == (201, 409) or statuses == (409, 204)
  })
}
