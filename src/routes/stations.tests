import keys
import server/scenarios
import /src/center { add_person, test_keys, with_server }

with scenarios
with keys.Keys, keys.KeyChecks = test_keys()

test "an instructor adds a station, once, and everyone sees it" {
  with_server(() => {
    (kru, mali) = (add_person("Kru", "instructor"), add_person("Mali", "trainee"))
    body = `{"name":"ห้องทำสีผม"}`
    expect mali.post("/stations", body).status() == 403
    expect kru.post("/stations", body).status() == 201
    expect kru.post("/stations", body).text_at("code") == "name_taken"
    expect kru.post("/stations", `{"name":"  "}`).status() == 400
    expect mali.get("/stations").text_at("items.0.name") == "ห้องทำสีผม"
  })
}
