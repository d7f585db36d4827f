// The books against what really happened to a container, however late it was written down.
import keys
import server/scenarios { wait }
import ./center { School, balance, created, set_up, test_keys, with_server }

with scenarios
with keys.Keys, keys.KeyChecks = test_keys()

type Origin = opened_jar | jar_opened_by_pouring | pot

// Returns an open container, and the grams in it.
fn add_container(school: School, origin: Origin) -> (Int, Int) {
  if origin is :opened_jar { return (school.add_open_jar(), 100) }
  jar = school.add_jar()
  pot = created(school.decant(jar, "50"))
  (if origin is :pot { pot } else { jar }, 50)
}

type Amount = Int where 1 <= it <= 40
type Few = Int where 0 <= it <= 3

// A class's first report is its use, and later ones correct that. Any may leave out some grams.
data Report { days_late: Few, left_out: Few }

// The weighing comes before the class. README.md has the limit on a day when it doesn't.
data SchoolDay { is_weighed: Bool, taken: Amount, reports: [Report; 3] }
type Week = [SchoolDay; 5]

data Taking {
  class: Int,
  grams: Int,
  is_weighed: Bool = false,
  logged: Int = 0,
  entry: Int? = none,
}

fn Taking.report(edit self, school: School, container: Int, grams: Int) {
  if @entry is some(entry) {
    path = "/entries/{entry}/corrections"
    expect school.trainee.post(path, "\{\"grams\":{grams}}").status() == 201
  } else if grams > 0 {
    reply = school.use(container, @class, "{grams}")
    expect reply.status() == 201
    @entry = reply.int_at("entry_id")
  }

  @logged = grams
}

// A gram that was taken is use once it's logged. Until then it's waste if the scale has missed it,
// and otherwise nobody knows that it has gone.
fn true_balance(contents: Int, takings: [Taking]) -> Text {
  used = takings.sum(taking => taking.logged)
  wasted = takings.filter(taking => taking.is_weighed).sum(taking => taking.grams - taking.logged)
  "{contents}.00 = {used}.00 used + {wasted}.00 wasted + {contents - used - wasted}.00 left"
}

test "each gram counts once, however late it's logged or corrected" (origin: Origin, week: Week) {
  set_time_limit(5m)
  with_server(() => {
    school = set_up()
    (container, contents) = add_container(school, origin)
    other_jar = school.add_open_jar()
    var takings = List<Taking>()
    for today, day in week {
      left = contents - takings.sum(taking => taking.grams)
      if day.is_weighed {
        expect school.weigh(container, "{left}", tare_g: "0").status() == 201
        for edit taking in takings { taking.is_weighed = true }
      } else {
        expect school.weigh(other_jar, "130").status() == 201
      }

      class = school.add_class("2027-03-0{today + 1}", "1")
      takings.push(Taking { class, grams: min(day.taken, left) })
      for report in day.reports {
        edit taking = takings[max(today - report.days_late, 0)]
        taking.report(school, container, max(taking.grams - report.left_out, 0))
        expect balance(container) == true_balance(contents, takings)
      }

      wait(24h, jumps: 1)
    }
  })
}
