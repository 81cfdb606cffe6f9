import server/scenarios
import ./school { add_home, cancel_planes, office, with_server }

with scenarios

test "a timetable becomes dated runs, which only that family sees" {
  with_server(() => {
    (kelly, tran) = (add_home("Kelly"), add_home("Tran"))
    path = "/families/{kelly.family}/mail-days"
    listed = kelly.tutor.get(path)
    expect listed.int_at("items.size") == 17
    expect listed.json_at("items.1")
      == `{"closes_on":"2027-03-09","lands_on":"2027-03-11","returns_on":"2027-03-15"}`
    expect tran.tutor.get(path).status() == 404
  })
}

test "the office cancels one family's planes, and records a delayed bag" {
  with_server(() => {
    (kelly, tran) = (add_home("Kelly"), add_home("Tran"))
    path = "/families/{kelly.family}/mail-days"
    cancel_planes(kelly.family, "2027-03-11", "2027-03-18")
    delayed = `{"first":"2027-03-04","last":"2027-03-04","days_out":2,"days_back":9}`
    expect kelly.tutor.post(path, delayed).status() == 403
    expect office().post(path, delayed).status() == 204

    listed = office().get(path)
    expect listed.text_at("items.0.returns_on") == "2027-03-13"
    expect listed.text_at("items.1.lands_on") == "2027-03-25"
    expect office().get("/families/{tran.family}/mail-days").int_at("items.size") == 17
  })
}

test "a timetable that makes no sense is refused" {
  with_server(() => {
    path = "/families/{add_home("Kelly").family}/mail-days"
    for body in [
      `{"first":"2027-03-04","last":"2027-03-03","days_out":2,"days_back":4}`,
      `{"first":"2027-03-04","last":"2030-03-04","days_out":2,"days_back":4}`,
      `{"first":"9999-12-31","last":"9999-12-31","days_out":2,"days_back":4}`,
      `{"first":"2027-03-04","last":"2027-03-11","days_out":2,"days_back":-1}`,
      `{"first":"2027-03-04","last":"2027-03-11","every_days":0,"days_out":2,"days_back":4}`,
    ] {
      expect office().post(path, body).status() == 400
    }

    expect office().delete("{path}?first=2027-03-11&last=2027-03-04").status() == 400
    expect office().delete(path).status() == 400
  })
}

test "a bag can't overtake one that has already left" {
  with_server(() => {
    path = "/families/{add_home("Kelly").family}/mail-days"
    charter = `{"first":"2027-03-10","last":"2027-03-10","days_out":0,"days_back":1}`
    expect office().post(path, charter).text_at("code") == "overtakes"
    expect office().get(path).int_at("items.size") == 17
    expect office().post(path, charter.replace(`"days_out":0`, `"days_out":1`)).status() == 204
  })
}
