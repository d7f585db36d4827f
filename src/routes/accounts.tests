import keys
import server/scenarios { anonymous }
import /src/center { add_person, admin, test_keys, with_server }

with scenarios
with keys.Keys, keys.KeyChecks = test_keys()

test "only the admin hands out tokens, and a new token ends the last one" {
  with_server(() => {
    nok = add_person("Nok", "purchaser")
    expect nok.get("/stations").status() == 200 and anonymous().get("/stations").status() == 401
    expect nok.post("/accounts/2/token", "").status() == 403
    expect admin().post("/accounts/2/token", "").status() == 201
    expect nok.get("/stations").status() == 401
  })
}
