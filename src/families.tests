import json
import server/scenarios
import ./school { enrol, add_home, office, with_server }

with scenarios

test "a tutor sees their own family, and a teacher their own pupils" {
  with_server(() => {
    (kelly, tran) = (add_home("Kelly"), add_home("Tran"))
    _ = enrol("Sibling", kelly.family, tran.teacher_id)

    expect office().get("/children").int_at("items.size") == 3
    expect kelly.tutor.get("/children").int_at("items.size") == 2
    expect kelly.teacher.get("/children").int_at("items.size") == 1
    expect not kelly.tutor.get("/families").contains("Tran")
    expect not kelly.teacher.get("/families").contains("Tran")
    expect tran.teacher.get("/families").int_at("items.size") == 2
  })
}

test "a child who moves to another teacher leaves the first one's lists" {
  with_server(() => {
    (kelly, tran) = (add_home("Kelly"), add_home("Tran"))
    moved = json.object()
      .put("name", "Mia")
      .put("teacher_id", tran.teacher_id)
      .put("is_enrolled", true)
      .finish()
    expect kelly.teacher.put("/children/{kelly.child}", moved).status() == 403
    expect office().put("/children/{kelly.child}", moved).text_at("name") == "Mia"
    expect kelly.teacher.get("/children").int_at("items.size") == 0
    expect tran.teacher.get("/children").int_at("items.size") == 2
  })
}

test "a child needs a teacher, and a tutor needs a family" {
  with_server(() => {
    home = add_home("Kelly")
    refused = office().post("/families/{home.family}/children", `{"name":"Mia","teacher_id":1}`)
    expect refused.status() == 400 and refused.text_at("field") == "teacher_id"
    expect office().post("/accounts", `{"name":"Jo","role":"tutor"}`).status() == 400
    expect office().post("/accounts", `{"name":"Jo","role":"tutor","family_id":9}`).status() == 404
    expect office().post("/accounts", `{"name":"Jo","role":"office","family_id":1}`).status() == 400
  })
}
