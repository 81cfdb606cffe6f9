import server/scenarios
import ./school { add_home, office, set_unit, with_server }

with scenarios

test "a teacher adds a unit, with its pieces and prerequisites" {
  with_server(() => {
    home = add_home("Kelly")
    first = set_unit(home.teacher, "sums", [3])
    _ = set_unit(home.teacher, "bugs", [4, 5], needs: [first, first], has_kit: true)

    listed = home.tutor.get("/units")
    expect listed.json_at("items.1.prerequisites") == "[{first}]"
    expect listed.int_at("items.1.pieces.1.days") == 5
    expect listed.text_at("items.1.pieces.2.code") == "BUGS-KIT"

    body = `{"title":"T","pieces":[{"code":"T-1","title":"T","kind":"work","days":1}]}`
    expect home.tutor.post("/units", body).status() == 403
    expect office().post("/units", body).status() == 403
  })
}

test "a unit that couldn't be packed or matched is refused whole" {
  with_server(() => {
    teacher = add_home("Kelly").teacher
    _ = set_unit(teacher, "SUMS", [3])
    good = `{"title":"T","prerequisites":[1],"pieces":[{"code":"T-1","title":"T","kind":"work","days":1}]}`

    expect teacher.post("/units", good.replace("T-1", "sums-1")).text_at("code") == "code_taken"
    expect teacher.post("/units", good.replace("[1]", "[3]")).text_at("code") == "unknown_unit"
    expect teacher.post("/units", good.replace("T-1", "T 1")).status() == 400
    expect teacher.post("/units", good.replace(`"days":1`, `"days":0`)).status() == 400
    expect teacher.post("/units", `{"title":"T","pieces":[]}`).status() == 400
    expect teacher.get("/units").int_at("items.size") == 1
    expect teacher.post("/units", good).status() == 201
  })
}
