import server/scenarios { anonymous }
import ./school { add_teacher, office, with_server }

with scenarios

test "only the office manages accounts" {
  with_server(() => {
    teacher = add_teacher("Ms Reid")
    expect office().get("/accounts").text_at("items.1.name") == "Ms Reid"
    expect anonymous().get("/accounts").status() == 401
    expect teacher.client.get("/accounts").status() == 403
    expect teacher.client.post("/accounts", `{"name":"Me","role":"office"}`).status() == 403
    expect teacher.client.post("/accounts/{teacher.id}/token", "").status() == 403
  })
}

test "the health check needs no token, though the records do" {
  with_server(() => {
    expect anonymous().get("/healthz").status() == 200
    expect anonymous().get("/children").status() == 401
  })
}

test "a token ends when it's replaced or revoked" {
  with_server(() => {
    (first, second) = (add_teacher("Ms Reid"), add_teacher("Mr Okoro"))
    expect office().post("/accounts/{first.id}/token", "").status() == 201
    expect office().delete("/accounts/{second.id}/token").status() == 204
    expect first.client.get("/accounts").status() == 401
    expect second.client.get("/accounts").status() == 401
    expect office().delete("/accounts/1/token").text_at("code") == "admin_token"
  })
}
