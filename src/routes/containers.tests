import keys
import tasks
import server/scenarios { day, kill, start, wait }
import /src/center {
  School, admin, amend, balance, created, is_refused, redate, set_up, shelf_life, test_keys,
  with_server,
}

with scenarios
with keys.Keys, keys.KeyChecks = test_keys()

test "a jar is received sealed, is opened once, and expires" {
  with_server(() => {
    school = set_up()
    path = "/containers/{school.add_jar()}"
    expect school.trainee.get(path).text_at("status") == "sealed"
    expect school.trainee.get(path).text_at("use_by") == "2028-01-31"
    expect school.trainee.post("{path}/open?on=2027-03-02", "").status() == 400
    expect school.trainee.post("{path}/open", "").text_at("use_by") == "2027-03-30"
    expect is_refused(school.trainee.post("{path}/open?on=2027-02-01", ""), "already_open")

    kill()
    wait(day * 29)
    start([])
    expect school.trainee.get(path).text_at("status") == "open"
    kill()
    wait(8h)  // It's now past midnight in Thailand, though not in UTC.
    start([])
    expect school.trainee.get(path).text_at("status") == "expired"
  })
}

test "a Buddhist year, an unknown package and an unknown station are refused" {
  with_server(() => {
    school = set_up()
    for (body, field) in [
      (`{"package_id":1,"station_id":1,"printed_expiry":"2571-01-31"}`, "printed_expiry"),
      (`{"package_id":9,"station_id":1,"printed_expiry":"2028-01-31"}`, "package_id"),
      (`{"package_id":1,"station_id":9,"printed_expiry":"2028-01-31"}`, "station_id"),
    ] {
      reply = school.instructor.post("/containers", body)
      expect reply.status() == 400 and reply.text_at("field") == field
    }
  })
}

test "a jar is found at the station that it was moved to" {
  with_server(() => {
    school = set_up()
    (_, moved, room) = (school.add_jar(), school.add_jar(), center.add_station("Nails"))
    expect school.trainee.patch("/containers/{moved}", "\{\"station_id\":{room}}").status() == 200
    found = school.trainee.get("/containers?station_id={room}&product_id=1&in_stock=true")
    expect found.int_at("items.size") == 1 and found.int_at("items.0.id") == moved
    expect school.trainee.get("/containers?in_stock=false").int_at("items.size") == 0
  })
}

test "only a sealed jar can be taken off the record" {
  with_server(() => {
    school = set_up()
    (sealed, open) = (school.add_jar(), school.add_open_jar())
    expect school.trainee.delete("/containers/{sealed}").status() == 403
    expect school.purchaser.delete("/containers/{sealed}").status() == 204
    expect is_refused(school.purchaser.delete("/containers/{open}"), "already_open")
  })
}

test "correcting a product's limit corrects its jars" {
  with_server(() => {
    school = set_up()
    jar = school.add_open_jar()
    expect admin().put("/products/1", `{"name":"Cream","keeps_days":3}`).status() == 200
    expect school.trainee.get("/containers/{jar}").text_at("use_by") == "2027-03-03"
  })
}

// ## The day of an opening

test "a jar is opened on the day in the body, so no class is sent to it after it has gone off" {
  with_server(() => {
    school = set_up()
    jar = school.add_jar()
    opened = school.trainee.post("/containers/{jar}/open", `{"on":"2027-02-09"}`)
    expect opened.text_at("opened_on") == "2027-02-09" and opened.text_at("use_by") == "2027-03-10"
    expect school.picks(school.add_class("2027-03-11", "60"), "use_open").is_empty()
  })
}

// ## Correcting that day

test "an instructor brings back a jar that was opened as of last year" {
  with_server(() => {
    school = set_up()
    jar = school.add_open_jar("2026-03-01")
    expect shelf_life(jar) == "expired, use by 2026-03-30"
    for person in [school.trainee, school.purchaser] {
      expect redate(person, jar, "2027-03-01").status() == 403
    }

    for _ in 0..2 {
      reply = redate(school.instructor, jar, "2027-03-01")
      expect reply.status() == 200 and reply.body == admin().get("/containers/{jar}").body
    }

    expect shelf_life(jar) == "open, use by 2027-03-30"
    expect balance(jar) == "100.00 = 0.00 used + 0.00 wasted + 100.00 left"
    expect school.picks(school.add_class("2027-03-01", "60"), "use_open") == [(jar, "60.00")]

    history = school.trainee.get("/containers/{jar}/entries")
    expect history.int_at("items.size") == 3 and history.text_at("items.2.kind") == "redated"
    expect history.int_at("items.2.account_id") == 3
    expect history.text_at("items.2.old_opened_on") == "2026-03-01"
    expect history.text_at("items.2.new_opened_on") == "2027-03-01"
  })
}

test "pots take their jar's corrected day, even after it has been thrown away" {
  with_server(() => {
    school = set_up()
    jar = school.add_open_jar()
    pot = created(school.decant(jar, "40"))
    small_pot = created(school.decant(pot, "10"))
    expect school.use(small_pot, school.add_class("2027-03-01", "5"), "5").status() == 201
    expect is_refused(redate(school.instructor, pot, "2027-02-09"), "is_a_pot")
    expect redate(school.instructor, jar, "2027-02-09").status() == 200
    expect [jar, pot, small_pot].all(id => shelf_life(id) == "open, use by 2027-03-10")

    school.throw_away(jar)
    expect redate(school.instructor, jar, "2027-01-30").status() == 200
    expect [pot, small_pot].all(id => shelf_life(id) == "expired, use by 2027-02-28")
    expect balance(small_pot) == "10.00 = 5.00 used + 0.00 wasted + 5.00 left"
    sizes = school.purchaser.get("/products/{school.product}/sizes?from=2027-03-01&to=2027-03-01")
    expect sizes.json_at("used_g") == "5.00"

    expect redate(school.instructor, jar, "2027-03-01").status() == 200
    expect [pot, small_pot].all(id => shelf_life(id) == "open, use by 2027-03-30")
  })
}

test "an opening can't move past a use, even one that was corrected to 0" {
  with_server(() => {
    school = set_up()
    jar = school.add_open_jar("2027-02-24")
    use = school.use(jar, school.add_class("2027-02-27", "10"), "10").int_at("entry_id")
    expect is_refused(redate(school.instructor, jar, "2027-02-28"), "not_yet_open")
    expect amend(school.trainee, use, "0").status() == 201
    expect is_refused(redate(school.instructor, jar, "2027-02-28"), "not_yet_open")
    expect redate(school.instructor, jar, "2027-02-27").text_at("use_by") == "2027-03-28"
  })
}

test "an opening can't move past a spill's own day" {
  with_server(() => {
    school = set_up()
    jar = school.add_open_jar("2027-02-26")
    expect school.spill(jar, "30", "2027-02-28").status() == 201
    expect balance(jar) == "100.00 = 0.00 used + 30.00 wasted + 70.00 left"
    expect is_refused(redate(school.instructor, jar, "2027-03-01"), "not_yet_open")
    expect redate(school.instructor, jar, "2027-02-28").status() == 200
  })
}

test "a correction needs an opened jar, and a day on which it could have been opened" {
  with_server(() => {
    school = set_up()
    jar = school.add_jar(printed_expiry: "2027-02-26")
    expect is_refused(redate(school.instructor, jar, "2027-02-24"), "sealed")
    expect school.trainee.post("/containers/{jar}/open?on=2027-02-24", "").status() == 200
    expect is_refused(redate(school.instructor, jar, "2027-02-27"), "expired")
    expect redate(school.instructor, jar, "2027-03-02").status() == 400
    for (query, body) in [("", ""), ("", `{}`), ("?on=2027-02-25", `{"on":"2027-02-26"}`)] {
      expect school.instructor.put("/containers/{jar}/opening{query}", body).status() == 400
    }

    expect redate(school.instructor, 99, "2027-02-26").status() == 404
    expect redate(school.instructor, jar, "2027-02-26").status() == 200
  })
}

test "pots that are poured while the day is being corrected get the new day" {
  with_server(() => {
    school = set_up()
    jar = school.add_open_jar()
    (sources, corrector) = ([jar, created(school.decant(jar, "40"))], each(0..4))
    replies = tasks.map_index(4, i => {
      if i == corrector {
        redate(school.instructor, jar, "2027-02-09")
      } else {
        school.decant(sources[i % 2], "5")
      }
    })

    for i, reply in replies {
      expect reply.status() == if i == corrector { 200 } else { 201 }
    }

    for id in sources + replies.map(reply => reply.int_at("id")) {
      expect shelf_life(id) == "open, use by 2027-03-10"
    }
  })
}

test "an opening isn't moved past a use or a spill that's being logged for its pot" {
  with_server(() => {
    school = set_up()
    (jar, class) = (school.add_open_jar("2027-02-24"), school.add_class("2027-02-27", "5"))
    pot = created(school.decant(jar, "40"))
    (corrector, is_spill) = (each(0..2), each(false, true))
    replies = tasks.map_index(2, i => {
      if i == corrector { return redate(school.instructor, jar, "2027-02-28") }
      if is_spill { school.spill(pot, "5", "2027-02-27") } else { school.use(pot, class, "5") }
    })

    (moved, logged) = (replies[corrector], replies[1 - corrector])
    expect (logged.status() == 201 and is_refused(moved, "not_yet_open"))
      or (moved.status() == 200 and is_refused(logged, "not_yet_open"))
  })
}

// Each container's package, in the order of their numbers.
fn packages_on_shelf() -> List<Int> {
  listed = admin().get("/containers")
  List.filled_by(listed.int_at("items.size"), at => listed.int_at("items.{at}.package_id"))
}

test "a delivery makes sealed jars in the order of its lines, and only they are delivered" {
  with_server(() => {
    school = set_up()
    tube = center.add_package(center.add_product("Gel", keeps_days: 7), "30", "90")
    expect school.purchaser.patch("/packages/{tube}", `{"is_on_sale":false}`).status() == 200
    single = school.add_jar()
    reply = school.deliver([(tube, 2), (school.package, 1), (tube, 1)])
    expect reply.status() == 201 and reply.int_at("containers.size") == 4
    expect packages_on_shelf() == [school.package, tube, tube, school.package, tube]
    for at in 0..4 {
      expect reply.json_at("containers.{at}") == admin().get("/containers/{at + 2}").body
    }

    expect reply.json_at("containers.0")
      == `{"id":2,"product_id":2,"package_id":2,"poured_from":null,"station_id":1,`
        + `"is_delivered":true,"status":"sealed","printed_expiry":"2028-04-04","opened_on":null,`
        + `"use_by":"2028-04-04","contents_g":30.00,"used_g":0.00,"wasted_g":0.00,`
        + `"remaining_g":30.00,"tare_g":null}`
    history = admin().get("/containers/2/entries")
    expect history.int_at("items.size") == 1 and history.text_at("items.0.kind") == "received"
    expect admin().get("/containers/{single}").json_at("is_delivered") == "false"

    // The last jar is opened out of turn, by pouring from it.
    expect school.decant(5, "10").json_at("is_delivered") == "false"
    expect admin().get("/containers/5").json_at("is_delivered") == "true"
  })
}

test "a delivery that's refused makes no jar" {
  with_server(() => {
    school = set_up()
    known = school.package
    expect school.trainee.post("/deliveries", school.delivery_body([(known, 1)])).status() == 403
    for reply in [
      school.deliver([(known, 1), (99, 1)]),
      school.deliver([]),
      school.deliver([(known, 0)]),
      school.deliver([(known, 2), (known, -1)]),
      school.deliver([(known, 1000), (known, 1)]),
      school.deliver([(known, Int.max_value()), (known, Int.max_value()), (known, 3)]),
      school.deliver([(known, 1)], "2571-01-31"),
      School { ..school, station: 99 }.deliver([(known, 1)]),
    ] {
      expect reply.status() == 400
    }

    expect packages_on_shelf().is_empty()
  })
}

test "a delivery that's sent twice with one key is made once" {
  with_server(() => {
    school = set_up()
    body = school.delivery_body([(school.package, 3)])
    retrying = school.instructor.with_header("idempotency-key", "note 17")
    first = retrying.post("/deliveries", body)
    expect first.status() == 201 and retrying.post("/deliveries", body).body == first.body
    expect packages_on_shelf().size == 3
  })
}

test "deliveries that arrive at once are each whole and in order, and a twin is made once" {
  with_server(() => {
    school = set_up()
    lines = [(center.add_package(school.product, "30", "90"), 2), (school.package, 1)]
    replies = tasks.map(["a", "a", "b"], key => {
      school.purchaser.with_header("idempotency-key", key)
        .post("/deliveries", school.delivery_body(lines))
    })

    expect replies[0].body == replies[1].body and packages_on_shelf().size == 6
    for reply in replies {
      ids = List.filled_by(3, at => reply.int_at("containers.{at}.id"))
      expect ids.is_sorted() and reply.int_at("containers.2.package_id") == school.package
    }
  })
}
