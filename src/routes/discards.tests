import keys
import tasks
import server/scenarios { wait }
import /src/center { amend, balance, is_refused, kinds_of_entries, set_up, test_keys, with_server }

with scenarios
with keys.Keys, keys.KeyChecks = test_keys()

// ## Use that's logged after a discard

test "yesterday's use of a jar that expired overnight and was binned isn't waste" {
  with_server(() => {
    with_small_jars = set_up()
    school = with_small_jars.with_package("500", "600")
    jar = school.add_open_jar("2027-01-30")
    (yesterday, today) =
      (school.add_class("2027-02-28", "80"), school.add_class("2027-03-01", "80"))
    school.throw_away(jar)
    reply = school.use(jar, yesterday, "80")
    expect reply.status() == 201 and reply.text_at("container.status") == "discarded"
    expect balance(jar) == "500.00 = 80.00 used + 420.00 wasted + 0.00 left"
    expect kinds_of_entries(jar) == "received opened discarded used corrected"

    sizes = school.purchaser.get("/products/{school.product}/sizes?from=2027-01-30&to=2027-03-01")
    expect sizes.json_at("used_g") == "80.00"
    expect sizes.int_at("cheapest_package_id") == with_small_jars.package
    expect is_refused(school.use(jar, yesterday, "420.01"), "not_enough")
    expect is_refused(school.use(jar, today, "1"), "expired")
    expect is_refused(school.spill(jar, "1", "2027-02-28"), "discarded")
  })
}

test "use that's logged after a weighing and a discard counts once" {
  with_server(() => {
    school = set_up().with_package("500", "600")
    jar = school.add_open_jar("2027-02-24")
    expect school.weigh(jar, "460", tare_g: "40").status() == 201
    school.throw_away(jar)
    expect school.use(jar, school.add_class("2027-02-28", "100"), "100").status() == 201
    expect balance(jar) == "500.00 = 80.00 used + 420.00 wasted + 0.00 left"
    expect school.use(jar, school.add_class("2027-03-01", "20"), "20").status() == 201
    expect balance(jar) == "500.00 = 100.00 used + 400.00 wasted + 0.00 left"
  })
}

test "a discard takes use through its own day in Thailand, unless the jar was sealed" {
  (until_discard, takes_second_day) = each((7h + 30m, false), (8h + 30m, true))  // 23:30 and 00:30
  with_server(() => {
    school = set_up()
    (jar, sealed) = (school.add_open_jar(), school.add_jar())
    wait(until_discard)
    for id in [jar, sealed] { school.throw_away(id) }
    wait(48h, jumps: 1)
    for (day, is_taken) in [("01", true), ("02", takes_second_day), ("03", false)] {
      class = school.add_class("2027-03-{day}", "1")
      reply = school.use(jar, class, "1")
      expect if is_taken { reply.status() == 201 } else { is_refused(reply, "discarded") }
      expect is_refused(school.use(sealed, class, "1"), "discarded")
    }

    expect is_refused(school.use(jar, school.add_class("2027-02-28", "1"), "1"), "not_yet_open")
    expect is_refused(school.use(jar, school.add_class("2027-03-09", "1"), "1"), "class_not_held")
  })
}

test "uses that are logged while a jar is being thrown away share what it held" {
  with_server(() => {
    school = set_up()
    (jar, class) = (school.add_open_jar(), school.add_class("2027-03-01", "30"))
    discarder = each(0..6)
    replies = tasks.map_index(6, i => {
      if i == discarder { return school.discard(jar) }

      school.use(jar, class, "30")
    })

    expect replies.count(reply => reply.status() == 201) == 4
    expect replies.count(reply => is_refused(reply, "not_enough")) == 2
    expect balance(jar) == "100.00 = 90.00 used + 10.00 wasted + 0.00 left"
  })
}

// ## Correcting a use or a spill after a discard

test "a use that's raised after its jar was thrown away comes out of the waste" {
  with_server(() => {
    school = set_up()
    (jar, class) = (school.add_open_jar(), school.add_class("2027-03-01", "30"))
    use = school.use(jar, class, "2").int_at("entry_id")
    school.throw_away(jar)
    for _ in 0..2 { expect amend(school.trainee, use, "20").status() == 201 }
    expect balance(jar) == "100.00 = 20.00 used + 80.00 wasted + 0.00 left"
    expect is_refused(amend(school.trainee, use, "100.01"), "does_not_fit")

    history = school.trainee.get("/containers/{jar}/entries")
    expect history.int_at("items.4.corrects") == use
      and history.json_at("items.4.change.used_g") == "18.00"
    expect history.int_at("items.5.corrects") == history.int_at("items.3.id")
    expect history.json_at("items.5.change.wasted_g") == "-18.00"
  })
}

test "a spill that's corrected after its jar was thrown away leaves the use alone" {
  with_server(() => {
    school = set_up()
    jar = school.add_open_jar()
    _ = school.use(jar, school.add_class("2027-03-01", "30"), "30")
    spill = school.trainee.post("/containers/{jar}/spills", `{"grams":5}`).int_at("entry_id")
    school.throw_away(jar)
    for grams in ["20", "70", "0"] {
      expect amend(school.trainee, spill, grams).status() == 201
      expect balance(jar) == "100.00 = 30.00 used + 70.00 wasted + 0.00 left"
    }

    expect is_refused(amend(school.trainee, spill, "70.01"), "does_not_fit")
  })
}

test "corrections count even if they're sent while the jar is being thrown away" {
  with_server(() => {
    school = set_up()
    (jar, class) = (school.add_open_jar(), school.add_class("2027-03-01", "30"))
    uses = List.filled_by(3, _ => school.use(jar, class, "2").int_at("entry_id"))
    discarder = each(0..3)
    replies = tasks.map_index(3, i => {
      if i == discarder { school.discard(jar) } else { amend(school.trainee, uses[i], "20") }
    })

    expect replies.all(reply => reply.status() == 201)
    expect balance(jar) == "100.00 = 42.00 used + 58.00 wasted + 0.00 left"
  })
}
