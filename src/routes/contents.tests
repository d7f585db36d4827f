import keys
import tasks
import server/scenarios { wait }
import /src/center {
  School, amend, balance, is_refused, kinds_of_entries, set_up, test_keys, with_server,
}
import /src/days { in_days }

with scenarios
with keys.Keys, keys.KeyChecks = test_keys()

test "a jar's contents are its use, waste and remainder, and its history says who logged what" {
  with_server(() => {
    school = set_up()
    (jar, class) = (school.add_open_jar(), school.add_class("2027-03-01", "30"))
    expect school.use(jar, class, "0.1").status() == 201
    expect school.use(jar, class, "0.2").status() == 201
    expect school.trainee.post("/containers/{jar}/spills", `{"grams":4}`).status() == 201
    expect balance(jar) == "100.00 = 0.30 used + 4.00 wasted + 95.70 left"

    expect school.trainee.post("/containers/{jar}/discard", "").status() == 403
    school.throw_away(jar)
    expect balance(jar) == "100.00 = 0.30 used + 99.70 wasted + 0.00 left"
    expect is_refused(school.spill(jar, "1", "2027-03-01"), "discarded")

    history = school.purchaser.get("/containers/{jar}/entries")
    expect List.filled_by(6, i => history.text_at("items.{i}.kind")).join(" ")
      == "received opened used used spilled discarded"
    expect history.int_at("items.2.account_id") == 2 and history.int_at("items.5.account_id") == 3
  })
}

test "use is judged by the day of its class" {
  with_server(() => {
    school = set_up()
    jar = school.add_open_jar("2027-01-10")  // Its last day was 8 February.
    expect school.use(jar, school.add_class("2027-02-08", "1"), "1").status() == 201
    for (day, code) in [
      ("2027-01-09", "not_yet_open"),
      ("2027-02-09", "expired"),
      ("2027-03-02", "class_not_held"),
    ] {
      expect is_refused(school.use(jar, school.add_class(day, "1"), "1"), code)
    }

    expect is_refused(school.use(school.add_jar(), 1, "1"), "sealed")
    expect school.use(jar, 99, "1").status() == 400 and school.use(99, 1, "1").status() == 404
  })
}

test "a class that has logged use keeps its day" {
  with_server(() => {
    school = set_up()
    class = school.add_class("2027-03-01", "30")
    expect school.use(school.add_open_jar(), class, "5").status() == 201
    path = "/classes/{class}"
    expect is_refused(school.instructor.put(path, school.class_body("2027-03-02", "30")), "has_use")
    expect is_refused(school.instructor.delete(path), "has_use")
    expect school.instructor.put(path, school.class_body("2027-03-01", "40")).status() == 200
  })
}

test "trainees who log at once can't take more than the jar holds" {
  with_server(() => {
    school = set_up()
    (jar, class) = (school.add_open_jar(), school.add_class("2027-03-01", "30"))
    statuses = tasks.map_index(5, _ => school.use(jar, class, "30").status())
    expect statuses.sorted() == [201, 201, 201, 409, 409]
    expect balance(jar) == "100.00 = 90.00 used + 0.00 wasted + 10.00 left"
  })
}

test "a use that's sent again after a lost reply counts once" {
  with_server(() => {
    school = set_up()
    (jar, class) = (school.add_open_jar(), school.add_class("2027-03-01", "30"))
    phone = school.trainee.with_header("idempotency-key", "k")
    (path, body) = ("/containers/{jar}/uses", "\{\"class_id\":{class},\"grams\":7}")
    _ = simulate(only: [:lost_reply], () => phone.post(path, body))
    expect phone.post(path, body).status() == 201
    expect balance(jar) == "100.00 = 7.00 used + 0.00 wasted + 93.00 left"
  })
}

test "an instructor's weighing settles a jar's account, in either direction" {
  with_server(() => {
    school = set_up()
    (jar, class) = (school.add_jar(), school.add_class("2027-03-01", "30"))
    path = "/containers/{jar}/weighings"
    expect school.trainee.post(path, `{"gross_g":130}`).status() == 403
    expect school.instructor.post(path, `{"gross_g":130}`).json_at("container.tare_g") == "30.00"
    _ = school.trainee.post("/containers/{jar}/open", "")
    _ = school.use(jar, class, "20")

    expect school.instructor.post(path, `{"gross_g":103}`).status() == 201
    expect balance(jar) == "100.00 = 20.00 used + 7.00 wasted + 73.00 left"
    expect school.weigh(jar, "115").status() == 201
    expect balance(jar) == "100.00 = 15.00 used + 0.00 wasted + 85.00 left"
    expect is_refused(school.weigh(jar, "131"), "too_heavy")
  })
}

test "a jar that's weighed before its opening is entered has a wrong tare, until one is given" {
  with_server(() => {
    school = set_up().with_package("500", "600")
    jar = school.add_jar("{in_days(400)}")
    (path, reading) = ("/containers/{jar}/weighings", `{"gross_g":510}`)
    expect school.instructor.post(path, reading).json_at("container.tare_g") == "10.00"
    expect school.trainee.post("/containers/{jar}/open", "").status() == 200
    expect school.use(jar, school.add_class("2027-03-01", "30"), "30").status() == 201
    expect school.instructor.post(path, reading).status() == 201
    expect balance(jar) == "500.00 = 0.00 used + 0.00 wasted + 500.00 left"
    expect school.weigh(jar, "510", tare_g: "40").status() == 201
    expect balance(jar) == "500.00 = 30.00 used + 0.00 wasted + 470.00 left"
  })
}

test "a pot is weighed by its own tare, and not by its source's" {
  with_server(() => {
    school = set_up()
    jar = school.add_open_jar()
    _ = school.weigh(jar, "130")
    pot = school.trainee.post("/containers/{jar}/decant", `{"grams":20,"tare_g":8}`).int_at("id")
    expect school.instructor.post("/containers/{pot}/weighings", `{"gross_g":27}`).status() == 201
    expect balance(pot) == "20.00 = 0.00 used + 1.00 wasted + 19.00 left"
    path = "/containers/{school.decant(jar, "20").int_at("id")}/weighings"
    expect is_refused(school.instructor.post(path, `{"gross_g":27}`), "tare_unknown")
  })
}

test "a mistyped use or spill is corrected by its author or an instructor" {
  with_server(() => {
    school = set_up()
    (jar, class) = (school.add_open_jar(), school.add_class("2027-03-01", "30"))
    use = school.use(jar, class, "50").int_at("entry_id")
    spill = school.trainee.post("/containers/{jar}/spills", `{"grams":9}`).int_at("entry_id")
    expect amend(center.add_person("Ploy", "trainee"), use, "5").status() == 403
    expect amend(school.purchaser, use, "5").status() == 403
    for _ in 0..2 { expect amend(school.trainee, use, "5").status() == 201 }
    expect amend(school.instructor, spill, "0").status() == 201
    expect balance(jar) == "100.00 = 5.00 used + 0.00 wasted + 95.00 left"
    expect is_refused(amend(school.trainee, use, "100.01"), "does_not_fit")
    expect is_refused(amend(school.instructor, 1, "5"), "not_correctable")
  })
}

test "a correction leaves alone a remainder that has been weighed or thrown away since" {
  with_server(() => {
    school = set_up()
    (jar, class) = (school.add_open_jar(), school.add_class("2027-03-01", "30"))
    use = school.use(jar, class, "2").int_at("entry_id")
    _ = school.weigh(jar, "110")
    expect balance(jar) == "100.00 = 2.00 used + 18.00 wasted + 80.00 left"
    expect amend(school.trainee, use, "20").status() == 201
    expect balance(jar) == "100.00 = 20.00 used + 0.00 wasted + 80.00 left"

    last_use = school.use(jar, class, "10").int_at("entry_id")
    school.throw_away(jar)
    expect amend(school.trainee, last_use, "0").status() == 201
    expect balance(jar) == "100.00 = 20.00 used + 80.00 wasted + 0.00 left"
  })
}

test "a weighed spill can grow only to what that weighing found to be gone" {
  with_server(() => {
    school = set_up()
    (jar, class) = (school.add_open_jar(), school.add_class("2027-03-01", "30"))
    _ = school.weigh(jar, "130")
    spill = school.trainee.post("/containers/{jar}/spills", `{"grams":5}`).int_at("entry_id")
    _ = school.weigh(jar, "120")
    use = school.use(jar, class, "30").int_at("entry_id")
    expect amend(school.trainee, spill, "10").status() == 201
    expect balance(jar) == "100.00 = 30.00 used + 10.00 wasted + 60.00 left"

    for grams in ["10.01", "40", "40.01"] {
      expect is_refused(amend(school.trainee, spill, grams), "does_not_fit")
    }

    expect amend(school.trainee, use, "0").status() == 201
    expect balance(jar) == "100.00 = 0.00 used + 10.00 wasted + 90.00 left"
  })
}

test "a weighed use can't be corrected to more than could have been logged" {
  with_server(() => {
    school = set_up()
    (jar, yesterday) = weighed_today(school, "50")
    _ = school.use(jar, school.add_class("2027-02-27", "60"), "60")
    use = school.use(jar, yesterday, "10").int_at("entry_id")
    for grams in ["100000", "40.01"] {
      expect is_refused(amend(school.trainee, use, grams), "does_not_fit")
    }

    expect amend(school.trainee, use, "40").status() == 201

    // Today's use goes by the remainder, so it can take the log past the contents.
    expect school.use(jar, school.add_class("2027-03-01", "30"), "30").status() == 201
    expect amend(school.trainee, use, "39").status() == 201
  })
}

test "a use that's raised after its jar was thrown away comes out of the waste" {
  with_server(() => {
    school = set_up()
    (jar, class) = (school.add_open_jar(), school.add_class("2027-03-01", "30"))
    use = school.use(jar, class, "2").int_at("entry_id")
    school.throw_away(jar)
    for _ in 0..2 { expect amend(school.trainee, use, "20").status() == 201 }
    expect balance(jar) == "100.00 = 20.00 used + 80.00 wasted + 0.00 left"
    expect is_refused(amend(school.trainee, use, "100.01"), "does_not_fit")

    history = school.trainee.get("/containers/{jar}/entries")
    expect history.int_at("items.4.corrects") == use
      and history.json_at("items.4.change.used_g") == "18.00"
    expect history.int_at("items.5.corrects") == history.int_at("items.3.id")
    expect history.json_at("items.5.change.wasted_g") == "-18.00"
  })
}

test "a spill that's corrected after its jar was thrown away leaves the use alone" {
  with_server(() => {
    school = set_up()
    jar = school.add_open_jar()
    _ = school.use(jar, school.add_class("2027-03-01", "30"), "30")
    spill = school.trainee.post("/containers/{jar}/spills", `{"grams":5}`).int_at("entry_id")
    school.throw_away(jar)
    for grams in ["20", "70", "0"] {
      expect amend(school.trainee, spill, grams).status() == 201
      expect balance(jar) == "100.00 = 30.00 used + 70.00 wasted + 0.00 left"
    }

    expect is_refused(amend(school.trainee, spill, "70.01"), "does_not_fit")
  })
}

// ## Different changes at once

test "corrections of one entry that are sent at once don't add up" {
  with_server(() => {
    school = set_up()
    (jar, class) = (school.add_open_jar(), school.add_class("2027-03-01", "30"))
    use = school.use(jar, class, "10").int_at("entry_id")
    replies = tasks.map_index(4, _ => amend(school.trainee, use, "25"))
    expect replies.all(reply => reply.status() == 201)
    expect balance(jar) == "100.00 = 25.00 used + 0.00 wasted + 75.00 left"
  })
}

test "corrections count even if they're sent while the jar is being thrown away" {
  with_server(() => {
    school = set_up()
    (jar, class) = (school.add_open_jar(), school.add_class("2027-03-01", "30"))
    uses = List.filled_by(3, _ => school.use(jar, class, "2").int_at("entry_id"))
    discarder = each(0..3)
    replies = tasks.map_index(3, i => {
      if i == discarder { school.discard(jar) } else { amend(school.trainee, uses[i], "20") }
    })

    expect replies.all(reply => reply.status() == 201)
    expect balance(jar) == "100.00 = 42.00 used + 58.00 wasted + 0.00 left"
  })
}

test "a class isn't moved past a jar's last day while use of that jar is being logged" {
  with_server(() => {
    school = set_up()
    (jar, class) = (school.add_open_jar(), school.add_class("2027-03-01", "30"))
    (mover, moved) = (each(0..2), school.class_body("2027-04-30", "30"))
    replies = tasks.map_index(2, i => {
      if i == mover {
        school.instructor.put("/classes/{class}", moved)
      } else {
        school.use(jar, class, "5")
      }
    })

    (move, use) = (replies[mover], replies[1 - mover])
    expect (use.status() == 201 and is_refused(move, "has_use"))
      or (move.status() == 200 and is_refused(use, "class_not_held"))
  })
}

// ## Use that's logged after a weighing

// Returns a 100 g jar that was opened three days ago and weighed today, and yesterday's class.
fn weighed_today(school: School, gross_g: Str) -> (Int, Int) {
  jar = school.add_open_jar("2027-02-26")
  expect school.weigh(jar, gross_g, tare_g: "20").status() == 201
  (jar, school.add_class("2027-02-28", "30"))
}

test "yesterday's use counts once after today's weighing, so no new jar is opened" {
  with_server(() => {
    school = set_up()
    (jar, yesterday) = weighed_today(school, "90")
    expect school.use(jar, yesterday, "30").status() == 201
    expect balance(jar) == "100.00 = 30.00 used + 0.00 wasted + 70.00 left"

    _ = school.add_jar()
    today = school.add_class("2027-03-01", "60")
    expect school.picks(today, "use_open") == [(jar, "60.00")]
    expect school.picks(today, "open_new").is_empty()
  })
}

test "yesterday's use is limited by a weighed jar's contents, and not by its remainder" {
  with_server(() => {
    school = set_up()
    (jar, yesterday) = weighed_today(school, "40")
    expect school.use(jar, yesterday, "80").status() == 201
    expect balance(jar) == "100.00 = 80.00 used + 0.00 wasted + 20.00 left"
    expect is_refused(school.use(jar, yesterday, "20.01"), "not_enough")
    expect school.use(jar, yesterday, "20").status() == 201
    expect balance(jar) == "100.00 = 80.00 used + 0.00 wasted + 20.00 left"
  })
}

test "correcting yesterday's use leaves today's weighed remainder alone" {
  with_server(() => {
    school = set_up()
    (jar, yesterday) = weighed_today(school, "90")
    use = school.use(jar, yesterday, "10").int_at("entry_id")
    expect balance(jar) == "100.00 = 10.00 used + 20.00 wasted + 70.00 left"
    expect amend(school.trainee, use, "25").status() == 201
    expect balance(jar) == "100.00 = 25.00 used + 5.00 wasted + 70.00 left"
    expect amend(school.trainee, use, "0").status() == 201
    expect balance(jar) == "100.00 = 0.00 used + 30.00 wasted + 70.00 left"
  })
}

test "if yesterday's use is more than is missing, the scale is believed and the log is kept" {
  with_server(() => {
    school = set_up()
    (jar, yesterday) = weighed_today(school, "90")
    expect school.use(jar, yesterday, "40").status() == 201
    expect balance(jar) == "100.00 = 30.00 used + 0.00 wasted + 70.00 left"
    sizes = school.purchaser.get("/products/{school.product}/sizes?from=2027-02-28&to=2027-02-28")
    expect sizes.json_at("used_g") == "30.00"
    expect school.weigh(jar, "80", tare_g: "20").status() == 201
    expect balance(jar) == "100.00 = 40.00 used + 0.00 wasted + 60.00 left"
  })
}

test "use on the day of a weighing comes off the remainder, and yesterday's doesn't" {
  with_server(() => {
    school = set_up()
    (jar, yesterday) = weighed_today(school, "90")
    use = school.use(jar, school.add_class("2027-03-01", "10"), "10").int_at("entry_id")
    expect balance(jar) == "100.00 = 10.00 used + 30.00 wasted + 60.00 left"
    expect school.use(jar, yesterday, "30").status() == 201
    expect balance(jar) == "100.00 = 40.00 used + 0.00 wasted + 60.00 left"
    expect amend(school.trainee, use, "15").status() == 201
    expect balance(jar) == "100.00 = 45.00 used + 0.00 wasted + 55.00 left"
  })
}

test "a sealed jar's weighing hasn't seen yesterday's use" {
  with_server(() => {
    school = set_up()
    jar = school.add_jar()
    expect school.instructor.post("/containers/{jar}/weighings", `{"gross_g":120}`).status() == 201
    expect school.trainee.post("/containers/{jar}/open?on=2027-02-26", "").status() == 200
    expect school.use(jar, school.add_class("2027-02-28", "30"), "30").status() == 201
    expect balance(jar) == "100.00 = 30.00 used + 0.00 wasted + 70.00 left"
  })
}

test "a class is yesterday's to a weighing after midnight in Thailand" {
  (until_weighing, expected) = each(
    (8h + 30m, "100.00 = 30.00 used + 0.00 wasted + 70.00 left"),   // 00:30 on 2 March
    (7h + 30m, "100.00 = 30.00 used + 30.00 wasted + 40.00 left"),  // 23:30 on 1 March
  )
  with_server(() => {
    school = set_up()
    (jar, class) = (school.add_open_jar("2027-02-27"), school.add_class("2027-03-01", "30"))
    wait(until_weighing)
    expect school.weigh(jar, "90", tare_g: "20").status() == 201
    wait(17h - until_weighing)  // 09:00 on 2 March
    expect school.use(jar, class, "30").status() == 201
    expect balance(jar) == expected
  })
}

test "a weighing lifts no other refusal of use from yesterday or before" {
  with_server(() => {
    school = set_up()
    jar = school.add_open_jar("2027-01-10")  // Its last day was 8 February.
    expect school.weigh(jar, "100").status() == 201
    expect is_refused(school.use(jar, school.add_class("2027-01-09", "1"), "1"), "not_yet_open")
    expect is_refused(school.use(jar, school.add_class("2027-02-09", "1"), "1"), "expired")
    class = school.add_class("2027-02-08", "1")
    expect school.use(jar, class, "1").status() == 201
    school.throw_away(jar)
    wait(24h)
    expect is_refused(school.use(jar, school.add_class("2027-03-02", "1"), "1"), "discarded")
  })
}

test "trainees who log yesterday's use at once can't log more than a weighed jar held" {
  with_server(() => {
    school = set_up()
    (jar, yesterday) = weighed_today(school, "25")
    statuses = tasks.map_index(5, _ => school.use(jar, yesterday, "30").status())
    expect statuses.sorted() == [201, 201, 201, 409, 409]
    expect balance(jar) == "100.00 = 90.00 used + 5.00 wasted + 5.00 left"
  })
}

test "yesterday's use counts once if it's logged while the jar is being weighed" {
  with_server(() => {
    school = set_up()
    (jar, yesterday) = (school.add_open_jar("2027-02-26"), school.add_class("2027-02-28", "30"))
    weigher = each(0..4)
    replies = tasks.map_index(4, i => {
      if i == weigher { school.weigh(jar, "100") } else { school.use(jar, yesterday, "10") }
    })

    expect replies.all(reply => reply.status() == 201)
    expect balance(jar) == "100.00 = 30.00 used + 0.00 wasted + 70.00 left"
  })
}

test "a source's weighing hasn't seen yesterday's use of its pot" {
  with_server(() => {
    school = set_up()
    (jar, class) = (school.add_open_jar(), school.add_class("2027-03-01", "30"))
    pot = school.decant(jar, "40").int_at("id")
    wait(24h)
    expect school.weigh(jar, "90").status() == 201
    expect school.use(pot, class, "30").status() == 201
    expect balance(pot) == "40.00 = 30.00 used + 0.00 wasted + 10.00 left"
  })
}

// ## A spill that's logged late

test "yesterday's spill counts once after today's weighing, so no new jar is opened" {
  with_server(() => {
    school = set_up()
    (jar, _) = weighed_today(school, "90")
    expect is_refused(school.spill(jar, "1", "2027-02-25"), "not_yet_open")
    expect school.spill(jar, "30", "2027-02-28").status() == 201
    expect balance(jar) == "100.00 = 0.00 used + 30.00 wasted + 70.00 left"
    expect is_refused(school.spill(jar, "0.01", "2027-02-28"), "not_enough")

    _ = school.add_jar()
    today = school.add_class("2027-03-01", "60")
    expect school.picks(today, "use_open") == [(jar, "60.00")]
    expect school.picks(today, "open_new").is_empty()
  })
}

test "yesterday's spill counts, and is corrected, as if it had been logged before the weighing" {
  with_server(() => {
    school = set_up()
    jar = school.add_open_jar("2027-02-26")
    _ = school.use(jar, school.add_class("2027-02-28", "20"), "20")
    _ = school.weigh(jar, "90", tare_g: "20")
    _ = school.use(jar, school.add_class("2027-03-01", "10"), "10")
    spill = school.spill(jar, "10", "2027-02-28").int_at("entry_id")
    expect balance(jar) == "100.00 = 30.00 used + 10.00 wasted + 60.00 left"
    expect amend(school.trainee, spill, "25").status() == 201
    expect balance(jar) == "100.00 = 15.00 used + 25.00 wasted + 60.00 left"
    expect is_refused(amend(school.trainee, spill, "30.01"), "does_not_fit")
    expect amend(school.trainee, spill, "0").status() == 201
    expect balance(jar) == "100.00 = 30.00 used + 10.00 wasted + 60.00 left"
    expect school.trainee.post("/containers/{jar}/spills", `{"grams":5}`).status() == 201
    expect balance(jar) == "100.00 = 30.00 used + 15.00 wasted + 55.00 left"
  })
}

test "yesterday's spill comes off the remainder if the jar was only weighed while it was sealed" {
  with_server(() => {
    school = set_up()
    jar = school.add_jar()
    expect school.instructor.post("/containers/{jar}/weighings", `{"gross_g":120}`).status() == 201
    expect is_refused(school.spill(jar, "30", "2027-02-28"), "sealed")
    expect school.trainee.post("/containers/{jar}/open?on=2027-02-26", "").status() == 200
    expect school.spill(jar, "30", "2027-02-28").status() == 201
    expect balance(jar) == "100.00 = 0.00 used + 30.00 wasted + 70.00 left"
  })
}

test "yesterday's spills that are logged at once share what the weighing found to be gone" {
  with_server(() => {
    school = set_up()
    (jar, _) = weighed_today(school, "90")
    statuses = tasks.map_index(5, _ => school.spill(jar, "10", "2027-02-28").status())
    expect statuses.sorted() == [201, 201, 201, 409, 409]
    expect balance(jar) == "100.00 = 0.00 used + 30.00 wasted + 70.00 left"
  })
}

test "yesterday's spill counts once if it's logged while the jar is being weighed" {
  with_server(() => {
    school = set_up()
    (jar, weigher) = (school.add_open_jar("2027-02-26"), each(0..4))
    replies = tasks.map_index(4, i => {
      if i == weigher { school.weigh(jar, "100") } else { school.spill(jar, "10", "2027-02-28") }
    })

    expect replies.all(reply => reply.status() == 201)
    expect balance(jar) == "100.00 = 0.00 used + 30.00 wasted + 70.00 left"
  })
}

// ## Use that's logged after a discard

test "yesterday's use of a jar that expired overnight and was binned isn't waste" {
  with_server(() => {
    with_small_jars = set_up()
    school = with_small_jars.with_package("500", "600")
    jar = school.add_open_jar("2027-01-30")
    (yesterday, today) =
      (school.add_class("2027-02-28", "80"), school.add_class("2027-03-01", "80"))
    school.throw_away(jar)
    reply = school.use(jar, yesterday, "80")
    expect reply.status() == 201 and reply.text_at("container.status") == "discarded"
    expect balance(jar) == "500.00 = 80.00 used + 420.00 wasted + 0.00 left"
    expect kinds_of_entries(jar) == "received opened discarded used corrected"

    sizes = school.purchaser.get("/products/{school.product}/sizes?from=2027-01-30&to=2027-03-01")
    expect sizes.json_at("used_g") == "80.00"
    expect sizes.int_at("cheapest_package_id") == with_small_jars.package
    expect is_refused(school.use(jar, yesterday, "420.01"), "not_enough")
    expect is_refused(school.use(jar, today, "1"), "expired")
    expect is_refused(school.spill(jar, "1", "2027-02-28"), "discarded")
  })
}

test "use that's logged after a weighing and a discard counts once" {
  with_server(() => {
    school = set_up().with_package("500", "600")
    jar = school.add_open_jar("2027-02-24")
    expect school.weigh(jar, "460", tare_g: "40").status() == 201
    school.throw_away(jar)
    expect school.use(jar, school.add_class("2027-02-28", "100"), "100").status() == 201
    expect balance(jar) == "500.00 = 80.00 used + 420.00 wasted + 0.00 left"
    expect school.use(jar, school.add_class("2027-03-01", "20"), "20").status() == 201
    expect balance(jar) == "500.00 = 100.00 used + 400.00 wasted + 0.00 left"
  })
}

test "a discard takes use through its own day in Thailand, unless the jar was sealed" {
  (until_discard, takes_second_day) = each((7h + 30m, false), (8h + 30m, true))  // 23:30 and 00:30
  with_server(() => {
    school = set_up()
    (jar, sealed) = (school.add_open_jar(), school.add_jar())
    wait(until_discard)
    for id in [jar, sealed] { school.throw_away(id) }
    wait(48h, jumps: 1)
    for (day, is_taken) in [("01", true), ("02", takes_second_day), ("03", false)] {
      class = school.add_class("2027-03-{day}", "1")
      reply = school.use(jar, class, "1")
      expect if is_taken { reply.status() == 201 } else { is_refused(reply, "discarded") }
      expect is_refused(school.use(sealed, class, "1"), "discarded")
    }

    expect is_refused(school.use(jar, school.add_class("2027-02-28", "1"), "1"), "not_yet_open")
    expect is_refused(school.use(jar, school.add_class("2027-03-09", "1"), "1"), "class_not_held")
  })
}

test "uses that are logged while a jar is being thrown away share what it held" {
  with_server(() => {
    school = set_up()
    (jar, class) = (school.add_open_jar(), school.add_class("2027-03-01", "30"))
    discarder = each(0..6)
    replies = tasks.map_index(6, i => {
      if i == discarder { return school.discard(jar) }

      school.use(jar, class, "30")
    })

    expect replies.count(reply => reply.status() == 201) == 4
    expect replies.count(reply => is_refused(reply, "not_enough")) == 2
    expect balance(jar) == "100.00 = 90.00 used + 10.00 wasted + 0.00 left"
  })
}
