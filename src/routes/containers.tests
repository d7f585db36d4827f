import keys
import tasks
import server/scenarios { day, kill, start, wait }
import /src/center { School, admin, is_refused, set_up, test_keys, with_server }

with scenarios
with keys.Keys, keys.KeyChecks = test_keys()

test "a jar is received sealed, is opened once, and expires" {
  with_server(() => {
    school = set_up()
    path = "/containers/{school.add_jar()}"
    expect school.trainee.get(path).text_at("status") == "sealed"
    expect school.trainee.get(path).text_at("use_by") == "2028-01-31"
    expect school.trainee.post("{path}/open?on=2027-03-02", "").status() == 400
    expect school.trainee.post("{path}/open", "").text_at("use_by") == "2027-03-30"
    expect is_refused(school.trainee.post("{path}/open?on=2027-02-01", ""), "already_open")

    kill()
    wait(day * 29)
    start([])
    expect school.trainee.get(path).text_at("status") == "open"
    kill()
    wait(8h)  // It's now past midnight in Thailand, though not in UTC.
    start([])
    expect school.trainee.get(path).text_at("status") == "expired"
  })
}

test "a Buddhist year, an unknown package and an unknown station are refused" {
  with_server(() => {
    school = set_up()
    for (body, field) in [
      (`{"package_id":1,"station_id":1,"printed_expiry":"2571-01-31"}`, "printed_expiry"),
      (`{"package_id":9,"station_id":1,"printed_expiry":"2028-01-31"}`, "package_id"),
      (`{"package_id":1,"station_id":9,"printed_expiry":"2028-01-31"}`, "station_id"),
    ] {
      reply = school.instructor.post("/containers", body)
      expect reply.status() == 400 and reply.text_at("field") == field
    }
  })
}

test "a jar is found at the station that it was moved to" {
  with_server(() => {
    school = set_up()
    (_, moved, room) = (school.add_jar(), school.add_jar(), center.add_station("Nails"))
    expect school.trainee.patch("/containers/{moved}", "\{\"station_id\":{room}}").status() == 200
    found = school.trainee.get("/containers?station_id={room}&product_id=1&in_stock=true")
    expect found.int_at("items.size") == 1 and found.int_at("items.0.id") == moved
    expect school.trainee.get("/containers?in_stock=false").int_at("items.size") == 0
  })
}

test "only a sealed jar can be taken off the record" {
  with_server(() => {
    school = set_up()
    (sealed, open) = (school.add_jar(), school.add_open_jar())
    expect school.trainee.delete("/containers/{sealed}").status() == 403
    expect school.purchaser.delete("/containers/{sealed}").status() == 204
    expect is_refused(school.purchaser.delete("/containers/{open}"), "already_open")
  })
}

test "correcting a product's limit corrects its jars" {
  with_server(() => {
    school = set_up()
    jar = school.add_open_jar()
    expect admin().put("/products/1", `{"name":"Cream","keeps_days":3}`).status() == 200
    expect school.trainee.get("/containers/{jar}").text_at("use_by") == "2027-03-03"
  })
}

// ## Deliveries

// Each container's package, in the order of their numbers.
fn packages_on_shelf() -> List<Int> {
  listed = admin().get("/containers")
  List.filled_by(listed.int_at("items.size"), at => listed.int_at("items.{at}.package_id"))
}

test "a delivery makes sealed jars in the order of its lines, and only they are delivered" {
  with_server(() => {
    school = set_up()
    tube = center.add_package(center.add_product("Gel", keeps_days: 7), "30", "90")
    expect school.purchaser.patch("/packages/{tube}", `{"is_on_sale":false}`).status() == 200
    single = school.add_jar()
    reply = school.deliver([(tube, 2), (school.package, 1), (tube, 1)])
    expect reply.status() == 201 and reply.int_at("containers.size") == 4
    expect packages_on_shelf() == [school.package, tube, tube, school.package, tube]
    for at in 0..4 {
      expect reply.json_at("containers.{at}") == admin().get("/containers/{at + 2}").body
    }

    expect reply.json_at("containers.0")
      == `{"id":2,"product_id":2,"package_id":2,"poured_from":null,"station_id":1,`
        + `"is_delivered":true,"status":"sealed","printed_expiry":"2028-04-04","opened_on":null,`
        + `"use_by":"2028-04-04","contents_g":30.00,"used_g":0.00,"wasted_g":0.00,`
        + `"remaining_g":30.00,"tare_g":null}`
    history = admin().get("/containers/2/entries")
    expect history.int_at("items.size") == 1 and history.text_at("items.0.kind") == "received"
    expect admin().get("/containers/{single}").json_at("is_delivered") == "false"

    // The last jar is opened out of turn, by pouring from it.
    expect school.decant(5, "10").json_at("is_delivered") == "false"
    expect admin().get("/containers/5").json_at("is_delivered") == "true"
  })
}

test "a delivery that's refused makes no jar" {
  with_server(() => {
    school = set_up()
    known = school.package
    expect school.trainee.post("/deliveries", school.delivery_body([(known, 1)])).status() == 403
    for reply in [
      school.deliver([(known, 1), (99, 1)]),
      school.deliver([]),
      school.deliver([(known, 0)]),
      school.deliver([(known, 2), (known, -1)]),
      school.deliver([(known, 1000), (known, 1)]),
      school.deliver([(known, Int.max_value()), (known, Int.max_value()), (known, 3)]),
      school.deliver([(known, 1)], "2571-01-31"),
      School { ..school, station: 99 }.deliver([(known, 1)]),
    ] {
      expect reply.status() == 400
    }

    expect packages_on_shelf().is_empty()
  })
}

test "a delivery that's sent twice with one key is made once" {
  with_server(() => {
    school = set_up()
    body = school.delivery_body([(school.package, 3)])
    retrying = school.instructor.with_header("idempotency-key", "note 17")
    first = retrying.post("/deliveries", body)
    expect first.status() == 201 and retrying.post("/deliveries", body).body == first.body
    expect packages_on_shelf().size == 3
  })
}

test "deliveries that arrive at once are each whole and in order, and a twin is made once" {
  with_server(() => {
    school = set_up()
    lines = [(center.add_package(school.product, "30", "90"), 2), (school.package, 1)]
    replies = tasks.map(["a", "a", "b"], key => {
      school.purchaser.with_header("idempotency-key", key)
        .post("/deliveries", school.delivery_body(lines))
    })

    expect replies[0].body == replies[1].body and packages_on_shelf().size == 6
    for reply in replies {
      ids = List.filled_by(3, at => reply.int_at("containers.{at}.id"))
      expect ids.is_sorted() and reply.int_at("containers.2.package_id") == school.package
    }
  })
}
