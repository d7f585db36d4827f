import keys
import tasks
import server/scenarios { wait }
import /src/center { School, amend, balance, is_refused, set_up, test_keys, with_server }
import /src/days { in_days }

with scenarios
with keys.Keys, keys.KeyChecks = test_keys()

// Returns a 100 g jar that was opened three days ago and weighed today, and yesterday's class.
fn weighed_today(school: School, gross_g: Str) -> (Int, Int) {
  jar = school.add_open_jar("2027-02-26")
  expect school.weigh(jar, gross_g, tare_g: "20").status() == 201
  (jar, school.add_class("2027-02-28", "30"))
}

test "an instructor's weighing settles a jar's account, in either direction" {
  with_server(() => {
    school = set_up()
    (jar, class) = (school.add_jar(), school.add_class("2027-03-01", "30"))
    path = "/containers/{jar}/weighings"
    expect school.trainee.post(path, `{"gross_g":130}`).status() == 403
    expect school.instructor.post(path, `{"gross_g":130}`).json_at("container.tare_g") == "30.00"
    _ = school.trainee.post("/containers/{jar}/open", "")
    _ = school.use(jar, class, "20")

    expect school.instructor.post(path, `{"gross_g":103}`).status() == 201
    expect balance(jar) == "100.00 = 20.00 used + 7.00 wasted + 73.00 left"
    expect school.weigh(jar, "115").status() == 201
    expect balance(jar) == "100.00 = 15.00 used + 0.00 wasted + 85.00 left"
    expect is_refused(school.weigh(jar, "131"), "too_heavy")
  })
}

test "a jar that's weighed before its opening is entered has a wrong tare, until one is given" {
  with_server(() => {
    school = set_up().with_package("500", "600")
    jar = school.add_jar("{in_days(400)}")
    (path, reading) = ("/containers/{jar}/weighings", `{"gross_g":510}`)
    expect school.instructor.post(path, reading).json_at("container.tare_g") == "10.00"
    expect school.trainee.post("/containers/{jar}/open", "").status() == 200
    expect school.use(jar, school.add_class("2027-03-01", "30"), "30").status() == 201
    expect school.instructor.post(path, reading).status() == 201
    expect balance(jar) == "500.00 = 0.00 used + 0.00 wasted + 500.00 left"
    expect school.weigh(jar, "510", tare_g: "40").status() == 201
    expect balance(jar) == "500.00 = 30.00 used + 0.00 wasted + 470.00 left"
  })
}

test "a pot is weighed by its own tare, and not by its source's" {
  with_server(() => {
    school = set_up()
    jar = school.add_open_jar()
    _ = school.weigh(jar, "130")
    pot = school.trainee.post("/containers/{jar}/decant", `{"grams":20,"tare_g":8}`).int_at("id")
    expect school.instructor.post("/containers/{pot}/weighings", `{"gross_g":27}`).status() == 201
    expect balance(pot) == "20.00 = 0.00 used + 1.00 wasted + 19.00 left"
    path = "/containers/{school.decant(jar, "20").int_at("id")}/weighings"
    expect is_refused(school.instructor.post(path, `{"gross_g":27}`), "tare_unknown")
  })
}

// ## Use that's logged after a weighing

test "yesterday's use counts once after today's weighing, so no new jar is opened" {
  with_server(() => {
    school = set_up()
    (jar, yesterday) = weighed_today(school, "90")
    expect school.use(jar, yesterday, "30").status() == 201
    expect balance(jar) == "100.00 = 30.00 used + 0.00 wasted + 70.00 left"

    _ = school.add_jar()
    today = school.add_class("2027-03-01", "60")
    expect school.picks(today, "use_open") == [(jar, "60.00")]
    expect school.picks(today, "open_new").is_empty()
  })
}

test "yesterday's use is limited by a weighed jar's contents, and not by its remainder" {
  with_server(() => {
    school = set_up()
    (jar, yesterday) = weighed_today(school, "40")
    expect school.use(jar, yesterday, "80").status() == 201
    expect balance(jar) == "100.00 = 80.00 used + 0.00 wasted + 20.00 left"
    expect is_refused(school.use(jar, yesterday, "20.01"), "not_enough")
    expect school.use(jar, yesterday, "20").status() == 201
    expect balance(jar) == "100.00 = 80.00 used + 0.00 wasted + 20.00 left"
  })
}

test "correcting yesterday's use leaves today's weighed remainder alone" {
  with_server(() => {
    school = set_up()
    (jar, yesterday) = weighed_today(school, "90")
    use = school.use(jar, yesterday, "10").int_at("entry_id")
    expect balance(jar) == "100.00 = 10.00 used + 20.00 wasted + 70.00 left"
    expect amend(school.trainee, use, "25").status() == 201
    expect balance(jar) == "100.00 = 25.00 used + 5.00 wasted + 70.00 left"
    expect amend(school.trainee, use, "0").status() == 201
    expect balance(jar) == "100.00 = 0.00 used + 30.00 wasted + 70.00 left"
  })
}

test "if yesterday's use is more than is missing, the scale is believed and the log is kept" {
  with_server(() => {
    school = set_up()
    (jar, yesterday) = weighed_today(school, "90")
    expect school.use(jar, yesterday, "40").status() == 201
    expect balance(jar) == "100.00 = 30.00 used + 0.00 wasted + 70.00 left"
    sizes = school.purchaser.get("/products/{school.product}/sizes?from=2027-02-28&to=2027-02-28")
    expect sizes.json_at("used_g") == "30.00"
    expect school.weigh(jar, "80", tare_g: "20").status() == 201
    expect balance(jar) == "100.00 = 40.00 used + 0.00 wasted + 60.00 left"
  })
}

test "use on the day of a weighing comes off the remainder, and yesterday's doesn't" {
  with_server(() => {
    school = set_up()
    (jar, yesterday) = weighed_today(school, "90")
    use = school.use(jar, school.add_class("2027-03-01", "10"), "10").int_at("entry_id")
    expect balance(jar) == "100.00 = 10.00 used + 30.00 wasted + 60.00 left"
    expect school.use(jar, yesterday, "30").status() == 201
    expect balance(jar) == "100.00 = 40.00 used + 0.00 wasted + 60.00 left"
    expect amend(school.trainee, use, "15").status() == 201
    expect balance(jar) == "100.00 = 45.00 used + 0.00 wasted + 55.00 left"
  })
}

test "a sealed jar's weighing hasn't seen yesterday's use" {
  with_server(() => {
    school = set_up()
    jar = school.add_jar()
    expect school.instructor.post("/containers/{jar}/weighings", `{"gross_g":120}`).status() == 201
    expect school.trainee.post("/containers/{jar}/open?on=2027-02-26", "").status() == 200
    expect school.use(jar, school.add_class("2027-02-28", "30"), "30").status() == 201
    expect balance(jar) == "100.00 = 30.00 used + 0.00 wasted + 70.00 left"
  })
}

test "a class is yesterday's to a weighing after midnight in Thailand" {
  (until_weighing, expected) = each(
    (8h + 30m, "100.00 = 30.00 used + 0.00 wasted + 70.00 left"),   // 00:30 on 2 March
    (7h + 30m, "100.00 = 30.00 used + 30.00 wasted + 40.00 left"),  // 23:30 on 1 March
  )
  with_server(() => {
    school = set_up()
    (jar, class) = (school.add_open_jar("2027-02-27"), school.add_class("2027-03-01", "30"))
    wait(until_weighing)
    expect school.weigh(jar, "90", tare_g: "20").status() == 201
    wait(17h - until_weighing)  // 09:00 on 2 March
    expect school.use(jar, class, "30").status() == 201
    expect balance(jar) == expected
  })
}

test "a weighing lifts no other refusal of use from yesterday or before" {
  with_server(() => {
    school = set_up()
    jar = school.add_open_jar("2027-01-10")  // Its last day was 8 February.
    expect school.weigh(jar, "100").status() == 201
    expect is_refused(school.use(jar, school.add_class("2027-01-09", "1"), "1"), "not_yet_open")
    expect is_refused(school.use(jar, school.add_class("2027-02-09", "1"), "1"), "expired")
    class = school.add_class("2027-02-08", "1")
    expect school.use(jar, class, "1").status() == 201
    school.throw_away(jar)
    wait(24h)
    expect is_refused(school.use(jar, school.add_class("2027-03-02", "1"), "1"), "discarded")
  })
}

test "trainees who log yesterday's use at once can't log more than a weighed jar held" {
  with_server(() => {
    school = set_up()
    (jar, yesterday) = weighed_today(school, "25")
    statuses = tasks.map_index(5, _ => school.use(jar, yesterday, "30").status())
    expect statuses.sorted() == [201, 201, 201, 409, 409]
    expect balance(jar) == "100.00 = 90.00 used + 5.00 wasted + 5.00 left"
  })
}

test "yesterday's use counts once if it's logged while the jar is being weighed" {
  with_server(() => {
    school = set_up()
    (jar, yesterday) = (school.add_open_jar("2027-02-26"), school.add_class("2027-02-28", "30"))
    weigher = each(0..4)
    replies = tasks.map_index(4, i => {
      if i == weigher { school.weigh(jar, "100") } else { school.use(jar, yesterday, "10") }
    })

    expect replies.all(reply => reply.status() == 201)
    expect balance(jar) == "100.00 = 30.00 used + 0.00 wasted + 70.00 left"
  })
}

test "a source's weighing hasn't seen yesterday's use of its pot" {
  with_server(() => {
    school = set_up()
    (jar, class) = (school.add_open_jar(), school.add_class("2027-03-01", "30"))
    pot = school.decant(jar, "40").int_at("id")
    wait(24h)
    expect school.weigh(jar, "90").status() == 201
    expect school.use(pot, class, "30").status() == 201
    expect balance(pot) == "40.00 = 30.00 used + 0.00 wasted + 10.00 left"
  })
}

// ## A spill that's logged after a weighing

test "yesterday's spill counts once after today's weighing, so no new jar is opened" {
  with_server(() => {
    school = set_up()
    (jar, _) = weighed_today(school, "90")
    expect is_refused(school.spill(jar, "1", "2027-02-25"), "not_yet_open")
    expect school.spill(jar, "30", "2027-02-28").status() == 201
    expect balance(jar) == "100.00 = 0.00 used + 30.00 wasted + 70.00 left"
    expect is_refused(school.spill(jar, "0.01", "2027-02-28"), "not_enough")

    _ = school.add_jar()
    today = school.add_class("2027-03-01", "60")
    expect school.picks(today, "use_open") == [(jar, "60.00")]
    expect school.picks(today, "open_new").is_empty()
  })
}

test "yesterday's spill counts, and is corrected, as if it had been logged before the weighing" {
  with_server(() => {
    school = set_up()
    jar = school.add_open_jar("2027-02-26")
    _ = school.use(jar, school.add_class("2027-02-28", "20"), "20")
    _ = school.weigh(jar, "90", tare_g: "20")
    _ = school.use(jar, school.add_class("2027-03-01", "10"), "10")
    spill = school.spill(jar, "10", "2027-02-28").int_at("entry_id")
    expect balance(jar) == "100.00 = 30.00 used + 10.00 wasted + 60.00 left"
    expect amend(school.trainee, spill, "25").status() == 201
    expect balance(jar) == "100.00 = 15.00 used + 25.00 wasted + 60.00 left"
    expect is_refused(amend(school.trainee, spill, "30.01"), "does_not_fit")
    expect amend(school.trainee, spill, "0").status() == 201
    expect balance(jar) == "100.00 = 30.00 used + 10.00 wasted + 60.00 left"
    expect school.trainee.post("/containers/{jar}/spills", `{"grams":5}`).status() == 201
    expect balance(jar) == "100.00 = 30.00 used + 15.00 wasted + 55.00 left"
  })
}

test "yesterday's spill comes off the remainder if the jar was only weighed while it was sealed" {
  with_server(() => {
    school = set_up()
    jar = school.add_jar()
    expect school.instructor.post("/containers/{jar}/weighings", `{"gross_g":120}`).status() == 201
    expect is_refused(school.spill(jar, "30", "2027-02-28"), "sealed")
    expect school.trainee.post("/containers/{jar}/open?on=2027-02-26", "").status() == 200
    expect school.spill(jar, "30", "2027-02-28").status() == 201
    expect balance(jar) == "100.00 = 0.00 used + 30.00 wasted + 70.00 left"
  })
}

test "yesterday's spills that are logged at once share what the weighing found to be gone" {
  with_server(() => {
    school = set_up()
    (jar, _) = weighed_today(school, "90")
    statuses = tasks.map_index(5, _ => school.spill(jar, "10", "2027-02-28").status())
    expect statuses.sorted() == [201, 201, 201, 409, 409]
    expect balance(jar) == "100.00 = 0.00 used + 30.00 wasted + 70.00 left"
  })
}

test "yesterday's spill counts once if it's logged while the jar is being weighed" {
  with_server(() => {
    school = set_up()
    (jar, weigher) = (school.add_open_jar("2027-02-26"), each(0..4))
    replies = tasks.map_index(4, i => {
      if i == weigher { school.weigh(jar, "100") } else { school.spill(jar, "10", "2027-02-28") }
    })

    expect replies.all(reply => reply.status() == 201)
    expect balance(jar) == "100.00 = 0.00 used + 30.00 wasted + 70.00 left"
  })
}

// ## Correcting what a weighing has seen

test "a correction leaves alone a remainder that has been weighed or thrown away since" {
  with_server(() => {
    school = set_up()
    (jar, class) = (school.add_open_jar(), school.add_class("2027-03-01", "30"))
    use = school.use(jar, class, "2").int_at("entry_id")
    _ = school.weigh(jar, "110")
    expect balance(jar) == "100.00 = 2.00 used + 18.00 wasted + 80.00 left"
    expect amend(school.trainee, use, "20").status() == 201
    expect balance(jar) == "100.00 = 20.00 used + 0.00 wasted + 80.00 left"

    last_use = school.use(jar, class, "10").int_at("entry_id")
    school.throw_away(jar)
    expect amend(school.trainee, last_use, "0").status() == 201
    expect balance(jar) == "100.00 = 20.00 used + 80.00 wasted + 0.00 left"
  })
}

test "a weighed spill can grow only to what that weighing found to be gone" {
  with_server(() => {
    school = set_up()
    (jar, class) = (school.add_open_jar(), school.add_class("2027-03-01", "30"))
    _ = school.weigh(jar, "130")
    spill = school.trainee.post("/containers/{jar}/spills", `{"grams":5}`).int_at("entry_id")
    _ = school.weigh(jar, "120")
    use = school.use(jar, class, "30").int_at("entry_id")
    expect amend(school.trainee, spill, "10").status() == 201
    expect balance(jar) == "100.00 = 30.00 used + 10.00 wasted + 60.00 left"

    for grams in ["10.01", "40", "40.01"] {
      expect is_refused(amend(school.trainee, spill, grams), "does_not_fit")
    }

    expect amend(school.trainee, use, "0").status() == 201
    expect balance(jar) == "100.00 = 0.00 used + 10.00 wasted + 90.00 left"
  })
}

test "a weighed use can't be corrected to more than could have been logged" {
  with_server(() => {
    school = set_up()
    (jar, yesterday) = weighed_today(school, "50")
    _ = school.use(jar, school.add_class("2027-02-27", "60"), "60")
    use = school.use(jar, yesterday, "10").int_at("entry_id")
    for grams in ["100000", "40.01"] {
      expect is_refused(amend(school.trainee, use, grams), "does_not_fit")
    }

    expect amend(school.trainee, use, "40").status() == 201

    // Today's use goes by the remainder, so it can take the log past the contents.
    expect school.use(jar, school.add_class("2027-03-01", "30"), "30").status() == 201
    expect amend(school.trainee, use, "39").status() == 201
  })
}
