// A jar and its pots, against a model of which opening days their history allows.
import keys
import server/scenarios { wait }
import ./center {
  School, amend, balance, created, is_refused, redate, set_up, test_keys, with_server,
}
import ./days { days_after, on }

with scenarios
with keys.Keys, keys.KeyChecks = test_keys()

type Few = Int where 0 <= it <= 3
type DaysAgo = Int where 0 <= it <= 6

type Handling = use(days_late: Few) | spill(days_late: Few) | pour | weigh | discard

// Each step is one thing that's done to the jar or a pot, and then an attempt to correct the day.
data Step {
  is_next_day: Bool,
  which: Few,
  handling: Handling,
  is_corrected_to_nothing: Bool,
  redate: DaysAgo,
}

// The jar comes first in `ids`. `handled_on` has the day of all that was done to any of them.
data Family { ids: List<Int>, opened_on: Day, handled_on: List<Day> = [] }

fn Family.handle(edit self, school: School, today: Day, step: Step) {
  id = @ids[step.which % @ids.size]
  day = match step.handling {
    :use(days_late) | :spill(days_late) => days_after(today, -days_late)
    :pour | :weigh | :discard => today
  }

  shown = school.trainee.get("/containers/{id}")
  reply = match step.handling {
    :use(_) => school.use(id, school.add_class("{day}", "1"), "0.01")
    :spill(_) => school.spill(id, "0.01", "{day}")
    :pour => school.decant(id, "{Grams.units(4_000 >> @ids.size)}")
    :weigh => school.weigh(id, shown.json_at("remaining_g"), tare_g: "0")
    :discard => school.discard(id)
  }

  is_too_early =
    day < @opened_on and (step.handling is :use(_) or shown.text_at("status") != "discarded")
  expect is_refused(reply, "not_yet_open") == is_too_early
  if reply.status() == 409 { return }
  expect reply.status() == 201
  @handled_on.push(day)
  if step.handling is :pour { @ids.push(reply.int_at("id")) }
  if step.handling is :use(_) | :spill(_) and step.is_corrected_to_nothing {
    expect amend(school.trainee, reply.int_at("entry_id"), "0").status() == 201
  }
}

fn Family.try_day(edit self, school: School, day: Day) {
  balances = @ids.map(id => balance(id))
  reply = redate(school.instructor, @ids[0], "{day}")
  if @handled_on.any(handled => handled < day) {
    expect is_refused(reply, "not_yet_open")
  } else {
    expect reply.status() == 200
    @opened_on = day
  }

  expect @ids.map(id => balance(id)) == balances
  for id in @ids {
    shown = school.trainee.get("/containers/{id}")
    expect shown.text_at("opened_on") == "{@opened_on}"
    expect shown.text_at("printed_expiry") == "2028-01-31"
  }
}

test "a jar and its pots can take any day up to their first handling" (steps: [Step; 8]) {
  set_time_limit(5m)
  with_server(() => {
    school = set_up()

    // Neither a sealed jar's weighing nor another jar's history holds the day back.
    (jar, other_jar) = (school.add_jar(), school.add_open_jar("2027-02-20"))
    other_pot = created(school.decant(other_jar, "10"))
    expect school.spill(other_pot, "1", "2027-02-20").status() == 201
    expect school.instructor.post("/containers/{jar}/weighings", `{"gross_g":130}`).status() == 201
    wait(24h, jumps: 1)

    var today = on("2027-03-02"), family = Family { ids: [jar], opened_on: on("2027-02-27") }
    expect school.trainee.post("/containers/{jar}/open?on=2027-02-27", "").status() == 200
    for step in steps {
      if step.is_next_day {
        wait(24h, jumps: 1)
        today = days_after(today, 1)
      }

      family.handle(school, today, step)

      // Drawn days seldom land on the limit, so this tries both sides of it too.
      first = family.handled_on.min() else today
      if first < today { family.try_day(school, days_after(first, 1)) }
      family.try_day(school, first)
      family.try_day(school, days_after(today, -step.redate))
    }

    expect school.trainee.get("/containers/{other_pot}").text_at("opened_on") == "2027-02-20"
  })
}
