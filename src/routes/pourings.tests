import keys
import tasks
import server/scenarios { wait }
import /src/center {
  School, amend, balance, created, is_refused, kinds_of_entries, last_entry, redate, set_up,
  shelf_life, test_keys, whole_shelf, with_server,
}
import /src/days { in_days }

with scenarios
with keys.Keys, keys.KeyChecks = test_keys()

// Returns a 500 g jar that was opened five days ago, and a 20 g pot with 50 g of it. The pot is at
// a second station, where the school's classes now meet.
fn with_working_pot() -> (School, Int, Int) {
  school = set_up().with_package("500", "600")
  jar = school.add_jar(printed_expiry: "2028-04-04")
  expect school.trainee.post("/containers/{jar}/open?on=2027-02-24", "").status() == 200
  station = center.add_station("Nails")
  body = "\{\"grams\":50,\"station_id\":{station},\"tare_g\":20}"
  pot = created(school.trainee.post("/containers/{jar}/decant", body))
  (School { ..school, station }, jar, pot)
}

fn status_of(container: Int) -> Text {
  center.admin().get("/containers/{container}").text_at("status")
}

// ## Filling a new pot

test "a pot takes its grams from its source, and keeps both of its dates" {
  with_server(() => {
    school = set_up()
    (jar, room) = (school.add_open_jar("2027-02-10"), center.add_station("Nails"))
    pot = school.trainee.post("/containers/{jar}/decant", "\{\"grams\":40,\"station_id\":{room}}")
    small_pot = school.decant(pot.int_at("id"), "15")
    for shown in [pot, small_pot] {
      expect shown.text_at("opened_on") == "2027-02-10" and shown.text_at("use_by") == "2027-03-11"
      expect shown.text_at("printed_expiry") == "2028-01-31" and shown.int_at("station_id") == room
    }

    expect small_pot.int_at("poured_from") == pot.int_at("id")
    expect balance(jar) == "60.00 = 0.00 used + 0.00 wasted + 60.00 left"
    expect balance(pot.int_at("id")) == "25.00 = 0.00 used + 0.00 wasted + 25.00 left"
    expect is_refused(school.decant(jar, "60.01"), "not_enough")
    expect is_refused(school.decant(school.add_open_jar("2027-01-01"), "1"), "expired")
  })
}

test "pouring from a sealed jar opens it, and its printed date still comes first" {
  with_server(() => {
    school = set_up()
    jar = school.add_jar(printed_expiry: "2027-03-05")
    expect school.decant(jar, "10").text_at("use_by") == "2027-03-05"
    expect school.trainee.get("/containers/{jar}").text_at("opened_on") == "2027-03-01"
  })
}

test "a pouring can't be backdated, so it doesn't open a jar that was sent another day" {
  with_server(() => {
    school = set_up()
    (path, body) = ("/containers/{school.add_jar()}", `{"grams":10}`)
    expect school.trainee.post("{path}/decant?on=2027-02-09", body).status() == 400
    expect school.trainee.post("{path}/decant", `{"grams":10,"on":"2027-02-09"}`).status() == 400
    expect school.trainee.get(path).text_at("status") == "sealed"
    expect school.trainee.post("{path}/decant?on=2027-03-01", body).status() == 201
  })
}

test "a use, a spill and a pouring at once can't take the same grams" {
  with_server(() => {
    school = set_up()
    (jar, class) = (school.add_open_jar(), school.add_class("2027-03-01", "30"))
    first = each(0..3)
    outcomes = tasks.map_index(3, i => {
      (reply, expected) = match (first + i) % 3 {
        0 => (school.use(jar, class, "60"), "100.00 = 60.00 used + 0.00 wasted + 40.00 left")
        1 => (school.decant(jar, "60"), "40.00 = 0.00 used + 0.00 wasted + 40.00 left")
        else => (
          school.trainee.post("/containers/{jar}/spills", `{"grams":60}`),
          "100.00 = 0.00 used + 60.00 wasted + 40.00 left",
        )
      }

      (reply, copy expected)
    })

    expect outcomes.count(((reply, _)) => is_refused(reply, "not_enough")) == 2
    shown = balance(jar)
    expect outcomes.any(((reply, expected)) => reply.status() == 201 and expected == shown)
  })
}

// ## Topping up a pot

test "a top-up adds to the same pot, and the plan sees the new amounts" {
  with_server(() => {
    (school, jar, pot) = with_working_pot()
    class = school.add_class("2027-03-01", "120")
    expect school.use(pot, class, "30").status() == 201
    reply = school.top_up(jar, pot, "40")
    expect created(reply) == pot and reply.body == school.trainee.get("/containers/{pot}").body
    expect reply.int_at("station_id") == school.station and reply.json_at("tare_g") == "20.00"
    expect reply.text_at("opened_on") == "2027-02-24" and reply.text_at("use_by") == "2027-03-25"
    expect balance(pot) == "90.00 = 30.00 used + 0.00 wasted + 60.00 left"
    expect balance(jar) == "410.00 = 0.00 used + 0.00 wasted + 410.00 left"
    expect school.trainee.get("/containers").int_at("items.size") == 2
    expect school.picks(class, "use_open") == [(pot, "60.00"), (jar, "30.00")]
  })
}

test "an empty pot can be topped up, and each container gets an entry" {
  with_server(() => {
    (school, jar, pot) = with_working_pot()
    expect school.use(pot, school.add_class("2027-03-01", "50"), "50").status() == 201
    expect status_of(pot) == "empty"
    expect school.top_up(jar, pot, "25.5").text_at("status") == "open"
    expect balance(pot) == "75.50 = 50.00 used + 0.00 wasted + 25.50 left"
    expect kinds_of_entries(pot) == "poured_in used poured_in"
    expect kinds_of_entries(jar) == "received opened poured_out poured_out"
  })
}

test "a pot's tare and latest weighing still count after a top-up" {
  with_server(() => {
    (school, jar, pot) = with_working_pot()
    path = "/containers/{pot}/weighings"
    expect school.instructor.post(path, `{"gross_g":40}`).status() == 201
    expect school.top_up(jar, pot, "40").status() == 201
    expect balance(pot) == "90.00 = 0.00 used + 30.00 wasted + 60.00 left"
    expect school.use(pot, school.add_class("2027-02-28", "30"), "30").status() == 201
    expect balance(pot) == "90.00 = 30.00 used + 0.00 wasted + 60.00 left"
    expect school.instructor.post(path, `{"gross_g":75}`).status() == 201
    expect balance(pot) == "90.00 = 30.00 used + 5.00 wasted + 55.00 left"
  })
}

test "a top-up that's entered after the weighings moves its grams twice, until they're repeated" {
  with_server(() => {
    (school, jar, pot) = with_working_pot()
    expect school.use(pot, school.add_class("2027-03-01", "50"), "50").status() == 201
    expect school.weigh(jar, "450", tare_g: "40").status() == 201
    expect school.instructor.post("/containers/{pot}/weighings", `{"gross_g":60}`).status() == 201
    expect school.top_up(jar, pot, "40").status() == 201
    expect balance(jar) == "410.00 = 0.00 used + 40.00 wasted + 370.00 left"
    expect balance(pot) == "90.00 = 10.00 used + 0.00 wasted + 80.00 left"

    expect school.weigh(jar, "450", tare_g: "40").status() == 201
    expect school.instructor.post("/containers/{pot}/weighings", `{"gross_g":60}`).status() == 201
    expect balance(jar) == "410.00 = 0.00 used + 0.00 wasted + 410.00 left"
    expect balance(pot) == "90.00 = 50.00 used + 0.00 wasted + 40.00 left"
  })
}

test "a pot is topped up from any of its jar's pots, even one that was poured from it" {
  with_server(() => {
    (school, jar, pot) = with_working_pot()
    second = created(school.trainee.post("/containers/{jar}/decant", `{"grams":30,"into":null}`))
    expect created(school.top_up(second, pot, "30")) == pot
    expect balance(pot) == "80.00 = 0.00 used + 0.00 wasted + 80.00 left"
    expect balance(second) == "0.00 = 0.00 used + 0.00 wasted + 0.00 left"
    expect status_of(second) == "empty"
    expect balance(jar) == "420.00 = 0.00 used + 0.00 wasted + 420.00 left"

    third = created(school.decant(pot, "10"))
    school.throw_away(jar)
    expect is_refused(school.top_up(jar, pot, "1"), "discarded")
    for into in [pot, second] { expect created(school.top_up(third, into, "5")) == into }
    expect balance(pot) == "75.00 = 0.00 used + 0.00 wasted + 75.00 left"
  })
}

test "a top-up that's refused changes nothing" {
  with_server(() => {
    (school, jar, pot) = with_working_pot()
    gel_jar = school.with_product("Gel", keeps_days: 30, size_g: "100", price_baht: "90").add_jar()
    gel_pot = created(school.decant(gel_jar, "10"))
    (path, before) = ("/containers/{jar}/decant", whole_shelf())
    expect is_refused(school.top_up(jar, pot, "450.01"), "not_enough")
    for reply in [
      school.top_up(jar, 99, "1"),
      school.top_up(pot, pot, "1"),
      school.top_up(jar, jar, "1"),
      school.top_up(jar, pot, "0"),
      school.trainee.post(path, "\{\"grams\":1,\"into\":{pot},\"tare_g\":20}"),
      school.trainee.post(path, "\{\"grams\":1,\"into\":{pot},\"station_id\":{school.station}}"),
      school.trainee.post("{path}?on=2027-02-28", "\{\"grams\":1,\"into\":{pot}}"),
    ] {
      expect reply.status() == 400
    }

    expect school.top_up(99, pot, "1").status() == 404
    expect is_refused(school.top_up(pot, jar, "1"), "not_a_pot")
    expect is_refused(school.top_up(jar, gel_pot, "1"), "other_product")
    expect whole_shelf() == before

    school.throw_away(pot)
    expect is_refused(school.top_up(jar, pot, "1"), "discarded")
    expect balance(jar) == "450.00 = 0.00 used + 0.00 wasted + 450.00 left"
  })
}

test "a top-up that's sent twice with one key is poured once" {
  with_server(() => {
    (school, jar, pot) = with_working_pot()
    retrying = School { ..school, trainee: school.trainee.with_header("idempotency-key", "k") }
    first = retrying.top_up(jar, pot, "10")
    expect first.status() == 201 and retrying.top_up(jar, pot, "10").body == first.body
    expect balance(pot) == "60.00 = 0.00 used + 0.00 wasted + 60.00 left"
    expect balance(jar) == "440.00 = 0.00 used + 0.00 wasted + 440.00 left"
  })
}

test "no pot takes another jar's product, whether that's older, fresher or dated the same" {
  with_server(() => {
    (school, _, pot) = with_working_pot()
    var sources: List<Int> = [school.add_jar()]
    for (printed, opened) in [
      ("2028-04-04", "2027-02-05"),
      ("2027-03-02", "2027-02-24"),
      ("2028-04-04", "2027-02-28"),
      ("2028-04-04", "2027-02-24"),
    ] {
      other = school.add_jar(printed)
      expect school.trainee.post("/containers/{other}/open?on={opened}", "").status() == 200
      sources += [other, created(school.decant(other, "10"))]
    }

    class = school.add_class("2027-03-01", "50")
    for _ in 0..2 {  // The pot is empty the second time.
      expect school.use(pot, class, "25").status() == 201
      before = whole_shelf()
      for source in sources {
        expect is_refused(school.top_up(source, pot, "1"), "other_jar")
      }

      expect whole_shelf() == before
    }

    expect is_refused(school.top_up(school.add_open_jar("2027-01-01"), pot, "1"), "expired")
  })
}

test "a top-up from another jar is refused, even if the two come to more than any jar holds" {
  with_server(() => {
    school = set_up().with_package("60000", "9000")
    (jar, other_jar) = (school.add_jar(), school.add_jar())
    pot = created(school.decant(jar, "60000"))
    for grams in ["40000", "40000.01", "60000"] {
      expect is_refused(school.top_up(other_jar, pot, grams), "other_jar")
    }

    expect is_refused(school.top_up(other_jar, pot, "60000.01"), "not_enough")
    expect status_of(other_jar) == "sealed"
  })
}

test "a pot that was topped up follows its jar's corrected day, and spoils with it" {
  with_server(() => {
    (school, jar, pot) = with_working_pot()
    expect school.top_up(jar, pot, "450").status() == 201
    days_off = `{"first_day":"2027-03-20","last_day":"2027-05-16"}`
    path = "/breaks/{created(school.instructor.post("/breaks", days_off))}/forecast"
    forecast = school.trainee.get(path)
    expect forecast.int_at("spoils_over_break.containers.0.container_id") == pot
    expect forecast.json_at("spoils_over_break.value_baht") == "600.00"

    second = created(school.decant(pot, "10"))
    expect redate(school.instructor, jar, "2027-01-30").status() == 200
    expect status_of(pot) == "expired"
    expect is_refused(school.top_up(second, pot, "1"), "expired")
  })
}

test "fifty people pour both ways and log at once, and nothing is made or lost" {
  with_server(() => {
    (school, jar, pot) = with_working_pot()
    (second, class) = (created(school.decant(jar, "50")), school.add_class("2027-03-01", "10"))
    replies = tasks.map_index(50, i => match i % 5 {
      0 | 2 => school.top_up(pot, second, "1")
      1 | 3 => school.top_up(second, pot, "1")
      else => school.use(pot, class, "1")
    })

    expect replies.all(reply => reply.status() == 201)
    expect balance(pot) == "50.00 = 10.00 used + 0.00 wasted + 40.00 left"
    expect balance(second) == "50.00 = 0.00 used + 0.00 wasted + 50.00 left"
  })
}

test "top-ups that are sent at once can't take more than their source holds" {
  with_server(() => {
    (school, jar, pot) = with_working_pot()
    statuses = tasks.map_index(5, _ => school.top_up(jar, pot, "200").status())
    expect statuses.sorted() == [201, 201, 409, 409, 409]
    expect balance(pot) == "450.00 = 0.00 used + 0.00 wasted + 450.00 left"
    expect balance(jar) == "50.00 = 0.00 used + 0.00 wasted + 50.00 left"
  })
}

test "a top-up that races with its pot's discard is either binned or left in the jar" {
  with_server(() => {
    (school, jar, pot) = with_working_pot()
    pourer = each(0..2)
    replies = tasks.map_index(2, i => {
      if i == pourer { return school.top_up(jar, pot, "10") }
      school.discard(pot)
    })

    expect replies[1 - pourer].status() == 201
    expect replies[pourer].status() == 201 or is_refused(replies[pourer], "discarded")
    binned = if replies[pourer].status() == 201 { 60 } else { 50 }
    expect balance(pot) == "{binned}.00 = 0.00 used + {binned}.00 wasted + 0.00 left"
    expect balance(jar) == "{500 - binned}.00 = 0.00 used + 0.00 wasted + {500 - binned}.00 left"
  })
}

// ## Correcting a pouring

test "a mistyped top-up is corrected by its author, by either entry, and only once" {
  with_server(() => {
    (school, jar, pot) = with_working_pot()
    expect school.top_up(jar, pot, "400").status() == 201
    (poured_out, poured_in) = (last_entry(jar), last_entry(pot))
    expect amend(center.add_person("Ploy", "trainee"), poured_out, "40").status() == 403
    phone = school.trainee.with_header("idempotency-key", "k")
    reply = amend(phone, poured_out, "40")
    expect reply.status() == 201 and amend(phone, poured_out, "40").body == reply.body
    expect reply.int_at("entry_id") == last_entry(jar) and reply.int_at("container.id") == jar
    expect kinds_of_entries(jar) == "received opened poured_out poured_out corrected"
    expect kinds_of_entries(pot) == "poured_in poured_in corrected"
    mended = (
      "410.00 = 0.00 used + 0.00 wasted + 410.00 left",
      "90.00 = 0.00 used + 0.00 wasted + 90.00 left",
    )
    expect (balance(jar), balance(pot)) == mended

    expect school.weigh(jar, "450", tare_g: "40").status() == 201
    expect (balance(jar), balance(pot)) == mended
    again = amend(school.trainee, poured_in, "40")
    expect again.int_at("entry_id") == last_entry(pot) and again.int_at("container.id") == pot
    expect (balance(jar), balance(pot)) == mended
  })
}

test "correcting a top-up leaves a weighed remainder alone, and can't make the reading too heavy" {
  with_server(() => {
    (school, jar, pot) = with_working_pot()
    expect school.top_up(jar, pot, "400").status() == 201
    poured_out = last_entry(jar)
    expect school.weigh(pot, "110", tare_g: "20").status() == 201
    expect balance(pot) == "450.00 = 0.00 used + 360.00 wasted + 90.00 left"
    before = whole_shelf()
    expect is_refused(amend(school.trainee, poured_out, "39.99"), "does_not_fit")
    expect whole_shelf() == before

    expect amend(school.trainee, poured_out, "40").status() == 201
    expect balance(jar) == "410.00 = 0.00 used + 0.00 wasted + 410.00 left"
    expect balance(pot) == "90.00 = 0.00 used + 0.00 wasted + 90.00 left"
    _ = school.add_jar()
    expect school.picks(school.add_class("2027-03-01", "200"), "open_new").is_empty()
  })
}

test "the pouring that filled a pot is corrected within what's left, or what was thrown away" {
  with_server(() => {
    (school, jar, pot) = with_working_pot()
    filling = last_entry(pot)
    expect school.use(pot, school.add_class("2027-03-01", "30"), "30").status() == 201
    before = whole_shelf()
    for grams in ["29.99", "500.01"] {
      expect is_refused(amend(school.trainee, filling, grams), "does_not_fit")
    }

    expect whole_shelf() == before
    expect amend(school.instructor, filling, "60").status() == 201
    expect balance(jar) == "440.00 = 0.00 used + 0.00 wasted + 440.00 left"
    expect balance(pot) == "60.00 = 30.00 used + 0.00 wasted + 30.00 left"

    school.throw_away(pot)
    expect amend(school.trainee, filling, "45").text_at("container.status") == "discarded"
    expect balance(jar) == "455.00 = 0.00 used + 0.00 wasted + 455.00 left"
    expect balance(pot) == "45.00 = 30.00 used + 15.00 wasted + 0.00 left"
  })
}

test "a pouring that's corrected to 0 leaves its pot and its dates, and holds back the opening" {
  with_server(() => {
    school = set_up()
    jar = school.add_jar()
    pot = created(school.decant(jar, "40"))
    wait(48h)
    expect amend(school.trainee, last_entry(jar), "0").status() == 201
    expect balance(jar) == "100.00 = 0.00 used + 0.00 wasted + 100.00 left"
    expect balance(pot) == "0.00 = 0.00 used + 0.00 wasted + 0.00 left"
    expect (status_of(jar), status_of(pot)) == ("open", "empty")
    for id in [jar, pot] {
      expect school.trainee.get("/containers/{id}").text_at("opened_on") == "2027-03-01"
      expect is_refused(amend(school.trainee, last_entry(id), "1"), "not_correctable")
    }

    expect is_refused(redate(school.instructor, jar, "2027-03-02"), "not_yet_open")
  })
}

test "corrections of one pouring that are sent at once don't add up, whichever entry they name" {
  with_server(() => {
    (school, jar, pot) = with_working_pot()
    halves = [last_entry(jar), last_entry(pot)]
    replies = tasks.map_index(6, i => amend(school.trainee, halves[i % 2], "80"))
    expect replies.all(reply => reply.status() == 201)
    expect balance(jar) == "420.00 = 0.00 used + 0.00 wasted + 420.00 left"
    expect balance(pot) == "80.00 = 0.00 used + 0.00 wasted + 80.00 left"
  })
}

test "forty people pour, log and correct at once, and nothing is made or lost" {
  with_server(() => {
    (school, jar, pot) = with_working_pot()
    (second, class) = (created(school.decant(jar, "100")), school.add_class("2027-03-01", "10"))
    mistyped = List.filled_by(10, _ => {
      expect school.top_up(second, pot, "5").status() == 201
      [last_entry(second), last_entry(pot)]
    })

    replies = tasks.map_index(40, i => match i % 4 {
      0 => amend(school.trainee, mistyped[i / 4][i / 4 % 2], "2")
      1 => school.top_up(pot, second, "1")
      2 => school.top_up(second, pot, "2")
      else => school.use(pot, class, "1")
    })

    expect replies.all(reply => reply.status() == 201)
    expect balance(pot) == "80.00 = 10.00 used + 0.00 wasted + 70.00 left"
    expect balance(second) == "70.00 = 0.00 used + 0.00 wasted + 70.00 left"
  })
}

test "a correction and a use that are sent at once can't take the same grams" {
  with_server(() => {
    (school, jar, pot) = with_working_pot()
    (filling, class) = (last_entry(jar), school.add_class("2027-03-01", "30"))
    corrector = each(0..2)
    replies = tasks.map_index(2, i => {
      if i == corrector {
        amend(school.trainee, filling, "20")
      } else {
        school.use(pot, class, "30")
      }
    })

    (correction, use) = (replies[corrector], replies[1 - corrector])
    expect (correction.status() == 201 and is_refused(use, "not_enough"))
      or (use.status() == 201 and is_refused(correction, "does_not_fit"))
    poured = if use.status() == 201 { 50 } else { 20 }
    expect balance(pot) == "{poured}.00 = {poured - 20}.00 used + 0.00 wasted + 20.00 left"
    expect balance(jar) == "{500 - poured}.00 = 0.00 used + 0.00 wasted + {500 - poured}.00 left"
  })
}

test "a pouring can be corrected to all of the largest jar, and no further" {
  with_server(() => {
    school = set_up().with_package("100000", "9000")
    jar = school.add_open_jar()
    pot = created(school.decant(jar, "0.01"))
    filling = last_entry(pot)
    expect school.top_up(jar, pot, "1").status() == 201
    expect is_refused(amend(school.trainee, filling, "100000"), "does_not_fit")
    expect amend(school.trainee, last_entry(pot), "0").status() == 201
    expect amend(school.trainee, filling, "100000").status() == 201
    expect balance(pot) == "100000.00 = 0.00 used + 0.00 wasted + 100000.00 left"
    expect amend(school.trainee, filling, "0").status() == 201
    expect balance(jar) == "100000.00 = 0.00 used + 0.00 wasted + 100000.00 left"
  })
}

test "correcting a pouring between two discarded containers corrects both discards too" {
  with_server(() => {
    (school, jar, pot) = with_working_pot()
    halves = [last_entry(jar), last_entry(pot)]
    discards = [jar, pot].map(id => school.discard(id).int_at("entry_id"))
    expect amend(school.trainee, halves[0], "80").status() == 201
    expect balance(jar) == "420.00 = 0.00 used + 420.00 wasted + 0.00 left"
    expect balance(pot) == "80.00 = 0.00 used + 80.00 wasted + 0.00 left"

    for at, (id, by) in [(jar, "-30.00"), (pot, "30.00")] {
      history = school.trainee.get("/containers/{id}/entries")
      last = history.int_at("items.size") - 1
      for (entry, corrects, contents, waste) in [
        ("items.{last - 1}", halves[at], by, "0.00"),
        ("items.{last}", discards[at], "0.00", by),
      ] {
        expect history.text_at("{entry}.kind") == "corrected"
        expect history.int_at("{entry}.corrects") == corrects
        expect history.json_at("{entry}.change.contents_g") == contents
        expect history.json_at("{entry}.change.wasted_g") == waste
      }
    }
  })
}

test "an expired pouring can be corrected, and a longer limit brings both containers back" {
  with_server(() => {
    (school, jar, pot) = with_working_pot()
    filling = last_entry(pot)
    expect redate(school.instructor, jar, "{in_days(-40)}").status() == 200
    expect is_refused(school.top_up(jar, pot, "10"), "expired")
    expect amend(school.trainee, filling, "60").status() == 201
    expect [jar, pot].all(id => shelf_life(id) == "expired, use by {in_days(-11)}")
    expect balance(jar) == "440.00 = 0.00 used + 0.00 wasted + 440.00 left"
    expect balance(pot) == "60.00 = 0.00 used + 0.00 wasted + 60.00 left"

    latest = [last_entry(jar), last_entry(pot)]
    longer = `{"name":"Cream","keeps_days":60}`
    expect school.purchaser.put("/products/{school.product}", longer).status() == 200
    expect [jar, pot].all(id => shelf_life(id) == "open, use by {in_days(19)}")
    expect [last_entry(jar), last_entry(pot)] == latest
  })
}
