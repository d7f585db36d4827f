import keys
import server/scenarios { day, kill, start, wait }
import /src/center { admin, is_refused, set_up, test_keys, with_server }

with scenarios
with keys.Keys, keys.KeyChecks = test_keys()

test "a jar is received sealed, is opened once, and expires" {
  with_server(() => {
    school = set_up()
    path = "/containers/{school.add_jar()}"
    expect school.trainee.get(path).text_at("status") == "sealed"
    expect school.trainee.get(path).text_at("use_by") == "2028-01-31"
    expect school.trainee.post("{path}/open?on=2027-03-02", "").status() == 400
    expect school.trainee.post("{path}/open", "").text_at("use_by") == "2027-03-30"
    expect is_refused(school.trainee.post("{path}/open?on=2027-02-01", ""), "already_open")

    kill()
    wait(day * 29)
    start([])
    expect school.trainee.get(path).text_at("status") == "open"
    kill()
    wait(8h)  // It's now past midnight in Thailand, though not in UTC.
    start([])
    expect school.trainee.get(path).text_at("status") == "expired"
  })
}

test "a Buddhist year, an unknown package and an unknown station are refused" {
  with_server(() => {
    school = set_up()
    for (body, field) in [
      (`{"package_id":1,"station_id":1,"printed_expiry":"2571-01-31"}`, "printed_expiry"),
      (`{"package_id":9,"station_id":1,"printed_expiry":"2028-01-31"}`, "package_id"),
      (`{"package_id":1,"station_id":9,"printed_expiry":"2028-01-31"}`, "station_id"),
    ] {
      reply = school.instructor.post("/containers", body)
      expect reply.status() == 400 and reply.text_at("field") == field
    }
  })
}

test "a jar is found at the station that it was moved to" {
  with_server(() => {
    school = set_up()
    (_, moved, room) = (school.add_jar(), school.add_jar(), center.add_station("Nails"))
    expect school.trainee.patch("/containers/{moved}", "\{\"station_id\":{room}}").status() == 200
    found = school.trainee.get("/containers?station_id={room}&product_id=1&in_stock=true")
    expect found.int_at("items.size") == 1 and found.int_at("items.0.id") == moved
    expect school.trainee.get("/containers?in_stock=false").int_at("items.size") == 0
  })
}

test "only a sealed jar can be taken off the record" {
  with_server(() => {
    school = set_up()
    (sealed, open) = (school.add_jar(), school.add_open_jar())
    expect school.trainee.delete("/containers/{sealed}").status() == 403
    expect school.purchaser.delete("/containers/{sealed}").status() == 204
    expect is_refused(school.purchaser.delete("/containers/{open}"), "already_open")
  })
}

test "correcting a product's limit corrects its jars" {
  with_server(() => {
    school = set_up()
    jar = school.add_open_jar()
    expect admin().put("/products/1", `{"name":"Cream","keeps_days":3}`).status() == 200
    expect school.trainee.get("/containers/{jar}").text_at("use_by") == "2027-03-03"
  })
}

// ## The day of an opening

test "a jar is opened on the day in the body, so no class is sent to it after it has gone off" {
  with_server(() => {
    school = set_up()
    jar = school.add_jar()
    opened = school.trainee.post("/containers/{jar}/open", `{"on":"2027-02-09"}`)
    expect opened.text_at("opened_on") == "2027-02-09" and opened.text_at("use_by") == "2027-03-10"
    plan = school.trainee.get("/classes/{school.add_class("2027-03-11", "60")}/plan")
    expect plan.json_at("products.0.use_open") == "[]"
  })
}

test "a pouring can't be backdated, so it doesn't open a jar that was sent another day" {
  with_server(() => {
    school = set_up()
    (path, body) = ("/containers/{school.add_jar()}", `{"grams":10}`)
    expect school.trainee.post("{path}/decant?on=2027-02-09", body).status() == 400
    expect school.trainee.post("{path}/decant", `{"grams":10,"on":"2027-02-09"}`).status() == 400
    expect school.trainee.get(path).text_at("status") == "sealed"
    expect school.trainee.post("{path}/decant?on=2027-03-01", body).status() == 201
  })
}
