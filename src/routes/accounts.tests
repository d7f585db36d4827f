import keys
import server/scenarios { anonymous }
import /src/center { add_person, admin, test_keys, with_server, with_token }

with scenarios
with keys.Keys, keys.KeyChecks = test_keys()

test "only the admin hands out tokens, and a new token ends the last one" {
  with_server(() => {
    nok = add_person("Nok", "purchaser")
    expect nok.get("/stations").status() == 200 and anonymous().get("/stations").status() == 401
    expect nok.post("/accounts/2/token", "").status() == 403
    expect admin().post("/accounts/2/token", "").status() == 201
    expect nok.get("/stations").status() == 401
  })
}

test "someone who has left is still listed, but can't sign in" {
  with_server(() => {
    mali = add_person("Mali", "trainee")
    expect mali.get("/accounts").status() == 403
    expect admin().delete("/accounts/2/token").status() == 204
    expect mali.get("/stations").status() == 401
    expect admin().get("/accounts").json_at("items.1") == `{"id":2,"name":"Mali","role":"trainee"}`
  })
}

test "issuing or revoking the first account's token doesn't end ADMIN_TOKEN" {
  with_server(() => {
    issued = with_token("issued", admin().post("/accounts/1/token", "").text_at("token"))
    expect issued.get("/accounts").status() == 200 and admin().get("/accounts").status() == 200
    expect admin().delete("/accounts/1/token").status() == 204
    expect issued.get("/accounts").status() == 401 and admin().get("/accounts").status() == 200
  })
}
