import keys
import server/scenarios
import /src/center { set_up, test_keys, with_server }

with scenarios
with keys.Keys, keys.KeyChecks = test_keys()

test "the timetable is listed in order of time, between two days, a page at a time" {
  with_server(() => {
    school = set_up()
    for day in ["2027-03-09", "2027-03-02", "2027-03-01", "2027-03-10"] {
      _ = school.add_class(day, "12.5")
    }

    path = "/classes?from=2027-03-02&to=2027-03-09&limit=1"
    first = school.trainee.get(path)
    expect first.text_at("items.0.day") == "2027-03-02"
    expect first.json_at("items.0.needs") == `[{"product_id":1,"grams":12.50}]`
    second = school.trainee.get("{path}&after={first.text_at("next")}")
    expect second.text_at("items.0.day") == "2027-03-09" and not second.body.contains("next")
  })
}

test "an instructor moves a class, changes its needs, and cancels it" {
  with_server(() => {
    school = set_up()
    path = "/classes/{school.add_class("2027-03-02", "10")}"
    moved = school.class_body("2027-03-04", "25")
    expect school.purchaser.put(path, moved).status() == 403
    reply = school.instructor.put(path, moved)
    expect reply.text_at("day") == "2027-03-04" and reply.json_at("needs.0.grams") == "25.00"
    expect school.trainee.get("/classes").json_at("items") == "[{reply.body}]"
    expect school.instructor.delete(path).status() == 204
    expect school.trainee.get("/classes").int_at("items.size") == 0
  })
}

test "a class can need nothing, but can't need an unknown product, or one twice" {
  with_server(() => {
    school = set_up()
    body =
      `{"title":"Theory","station_id":1,"day":"2027-03-02","starts_at":"09:00","needs":[NEEDS]}`
    for (needs, status) in [
      ("", 201),
      (`{"product_id":9,"grams":1}`, 400),
      (`{"product_id":1,"grams":1},{"product_id":1,"grams":2}`, 400),
    ] {
      expect school.instructor.post("/classes", body.replace("NEEDS", needs)).status() == status
    }
  })
}
