import keys
import tasks
import server/scenarios { wait }
import /src/amounts { Grams }
import /src/center {
  School, admin, amend, balance, created, is_refused, redate, set_up, shelf_life, test_keys,
  with_server,
}
import /src/days { Day, days_after, on }

with scenarios
with keys.Keys, keys.KeyChecks = test_keys()

test "a jar is opened on the day in the body, so no class is sent to it after it has gone off" {
  with_server(() => {
    school = set_up()
    jar = school.add_jar()
    opened = school.trainee.post("/containers/{jar}/open", `{"on":"2027-02-09"}`)
    expect opened.text_at("opened_on") == "2027-02-09" and opened.text_at("use_by") == "2027-03-10"
    expect school.picks(school.add_class("2027-03-11", "60"), "use_open").is_empty()
  })
}

// ## Correcting the day of an opening

test "an instructor brings back a jar that was opened as of last year" {
  with_server(() => {
    school = set_up()
    jar = school.add_open_jar("2026-03-01")
    expect shelf_life(jar) == "expired, use by 2026-03-30"
    for person in [school.trainee, school.purchaser] {
      expect redate(person, jar, "2027-03-01").status() == 403
    }

    for _ in 0..2 {
      reply = redate(school.instructor, jar, "2027-03-01")
      expect reply.status() == 200 and reply.body == admin().get("/containers/{jar}").body
    }

    expect shelf_life(jar) == "open, use by 2027-03-30"
    expect balance(jar) == "100.00 = 0.00 used + 0.00 wasted + 100.00 left"
    expect school.picks(school.add_class("2027-03-01", "60"), "use_open") == [(jar, "60.00")]

    history = school.trainee.get("/containers/{jar}/entries")
    expect history.int_at("items.size") == 3 and history.text_at("items.2.kind") == "redated"
    expect history.int_at("items.2.account_id") == 3
    expect history.text_at("items.2.old_opened_on") == "2026-03-01"
    expect history.text_at("items.2.new_opened_on") == "2027-03-01"
  })
}

test "pots take their jar's corrected day, even after it has been thrown away" {
  with_server(() => {
    school = set_up()
    jar = school.add_open_jar()
    pot = created(school.decant(jar, "40"))
    small_pot = created(school.decant(pot, "10"))
    expect school.use(small_pot, school.add_class("2027-03-01", "5"), "5").status() == 201
    expect is_refused(redate(school.instructor, pot, "2027-02-09"), "is_a_pot")
    expect redate(school.instructor, jar, "2027-02-09").status() == 200
    expect [jar, pot, small_pot].all(id => shelf_life(id) == "open, use by 2027-03-10")

    school.throw_away(jar)
    expect redate(school.instructor, jar, "2027-01-30").status() == 200
    expect [pot, small_pot].all(id => shelf_life(id) == "expired, use by 2027-02-28")
    expect balance(small_pot) == "10.00 = 5.00 used + 0.00 wasted + 5.00 left"
    sizes = school.purchaser.get("/products/{school.product}/sizes?from=2027-03-01&to=2027-03-01")
    expect sizes.json_at("used_g") == "5.00"

    expect redate(school.instructor, jar, "2027-03-01").status() == 200
    expect [pot, small_pot].all(id => shelf_life(id) == "open, use by 2027-03-30")
  })
}

test "an opening can't move past a use, even one that was corrected to 0" {
  with_server(() => {
    school = set_up()
    jar = school.add_open_jar("2027-02-24")
    use = school.use(jar, school.add_class("2027-02-27", "10"), "10").int_at("entry_id")
    expect is_refused(redate(school.instructor, jar, "2027-02-28"), "not_yet_open")
    expect amend(school.trainee, use, "0").status() == 201
    expect is_refused(redate(school.instructor, jar, "2027-02-28"), "not_yet_open")
    expect redate(school.instructor, jar, "2027-02-27").text_at("use_by") == "2027-03-28"
  })
}

test "an opening can't move past a spill's own day" {
  with_server(() => {
    school = set_up()
    jar = school.add_open_jar("2027-02-26")
    expect school.spill(jar, "30", "2027-02-28").status() == 201
    expect balance(jar) == "100.00 = 0.00 used + 30.00 wasted + 70.00 left"
    expect is_refused(redate(school.instructor, jar, "2027-03-01"), "not_yet_open")
    expect redate(school.instructor, jar, "2027-02-28").status() == 200
  })
}

test "a correction needs an opened jar, and a day on which it could have been opened" {
  with_server(() => {
    school = set_up()
    jar = school.add_jar(printed_expiry: "2027-02-26")
    expect is_refused(redate(school.instructor, jar, "2027-02-24"), "sealed")
    expect school.trainee.post("/containers/{jar}/open?on=2027-02-24", "").status() == 200
    expect is_refused(redate(school.instructor, jar, "2027-02-27"), "expired")
    expect redate(school.instructor, jar, "2027-03-02").status() == 400
    for (query, body) in [("", ""), ("", `{}`), ("?on=2027-02-25", `{"on":"2027-02-26"}`)] {
      expect school.instructor.put("/containers/{jar}/opening{query}", body).status() == 400
    }

    expect redate(school.instructor, 99, "2027-02-26").status() == 404
    expect redate(school.instructor, jar, "2027-02-26").status() == 200
  })
}

test "pots that are poured while the day is being corrected get the new day" {
  with_server(() => {
    school = set_up()
    jar = school.add_open_jar()
    (sources, corrector) = ([jar, created(school.decant(jar, "40"))], each(0..4))
    replies = tasks.map_index(4, i => {
      if i == corrector {
        redate(school.instructor, jar, "2027-02-09")
      } else {
        school.decant(sources[i % 2], "5")
      }
    })

    for i, reply in replies {
      expect reply.status() == if i == corrector { 200 } else { 201 }
    }

    for id in sources + replies.map(reply => reply.int_at("id")) {
      expect shelf_life(id) == "open, use by 2027-03-10"
    }
  })
}

test "an opening isn't moved past a use or a spill that's being logged for its pot" {
  with_server(() => {
    school = set_up()
    (jar, class) = (school.add_open_jar("2027-02-24"), school.add_class("2027-02-27", "5"))
    pot = created(school.decant(jar, "40"))
    (corrector, is_spill) = (each(0..2), each(false, true))
    replies = tasks.map_index(2, i => {
      if i == corrector { return redate(school.instructor, jar, "2027-02-28") }
      if is_spill { school.spill(pot, "5", "2027-02-27") } else { school.use(pot, class, "5") }
    })

    (moved, logged) = (replies[corrector], replies[1 - corrector])
    expect (logged.status() == 201 and is_refused(moved, "not_yet_open"))
      or (moved.status() == 200 and is_refused(logged, "not_yet_open"))
  })
}

// ## A jar and its pots, against a model of which opening days their history allows

type Few = Int where 0 <= it <= 3
type DaysAgo = Int where 0 <= it <= 6

type Handling = use(days_late: Few) | spill(days_late: Few) | pour | weigh | discard

// Each step is one thing that's done to the jar or a pot, and then an attempt to correct the day.
data Step {
  is_next_day: Bool,
  which: Few,
  handling: Handling,
  is_corrected_to_nothing: Bool,
  redate: DaysAgo,
}

// The jar comes first in `ids`. `handled_on` has the day of all that was done to any of them.
data Family { ids: List<Int>, opened_on: Day, handled_on: List<Day> = [] }

fn Family.handle(edit self, school: School, today: Day, step: Step) {
  id = @ids[step.which % @ids.size]
  day = match step.handling {
    :use(days_late) | :spill(days_late) => days_after(today, -days_late)
    :pour | :weigh | :discard => today
  }

  shown = school.trainee.get("/containers/{id}")
  reply = match step.handling {
    :use(_) => school.use(id, school.add_class("{day}", "1"), "0.01")
    :spill(_) => school.spill(id, "0.01", "{day}")
    :pour => school.decant(id, "{Grams.units(4_000 >> @ids.size)}")
    :weigh => school.weigh(id, shown.json_at("remaining_g"), tare_g: "0")
    :discard => school.discard(id)
  }

  is_too_early =
    day < @opened_on and (step.handling is :use(_) or shown.text_at("status") != "discarded")
  expect is_refused(reply, "not_yet_open") == is_too_early
  if reply.status() == 409 { return }
  expect reply.status() == 201
  @handled_on.push(day)
  if step.handling is :pour { @ids.push(reply.int_at("id")) }
  if step.handling is :use(_) | :spill(_) and step.is_corrected_to_nothing {
    expect amend(school.trainee, reply.int_at("entry_id"), "0").status() == 201
  }
}

fn Family.try_day(edit self, school: School, day: Day) {
  balances = @ids.map(id => balance(id))
  reply = redate(school.instructor, @ids[0], "{day}")
  if @handled_on.any(handled => handled < day) {
    expect is_refused(reply, "not_yet_open")
  } else {
    expect reply.status() == 200
    @opened_on = day
  }

  expect @ids.map(id => balance(id)) == balances
  for id in @ids {
    shown = school.trainee.get("/containers/{id}")
    expect shown.text_at("opened_on") == "{@opened_on}"
    expect shown.text_at("printed_expiry") == "2028-01-31"
  }
}

test "a jar and its pots can take any day up to their first handling" (steps: [Step; 8]) {
  set_time_limit(5m)
  with_server(() => {
    school = set_up()

    // Neither a sealed jar's weighing nor another jar's history holds the day back.
    (jar, other_jar) = (school.add_jar(), school.add_open_jar("2027-02-20"))
    other_pot = created(school.decant(other_jar, "10"))
    expect school.spill(other_pot, "1", "2027-02-20").status() == 201
    expect school.instructor.post("/containers/{jar}/weighings", `{"gross_g":130}`).status() == 201
    wait(24h, jumps: 1)

    var today = on("2027-03-02"), family = Family { ids: [jar], opened_on: on("2027-02-27") }
    expect school.trainee.post("/containers/{jar}/open?on=2027-02-27", "").status() == 200
    for step in steps {
      if step.is_next_day {
        wait(24h, jumps: 1)
        today = days_after(today, 1)
      }

      family.handle(school, today, step)

      // Drawn days seldom land on the limit, so this tries both sides of it too.
      first = family.handled_on.min() else today
      if first < today { family.try_day(school, days_after(first, 1)) }
      family.try_day(school, first)
      family.try_day(school, days_after(today, -step.redate))
    }

    expect school.trainee.get("/containers/{other_pot}").text_at("opened_on") == "2027-02-20"
  })
}
