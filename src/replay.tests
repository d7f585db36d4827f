import ./days { on }
import ./demand { Outstanding }
import ./expiry { Life }
import ./forecast
import ./plan { Stock }

const start = on("2027-03-01")

fn weekly(grams: Portion, weeks: Int, keeps_days: KeepsDays) -> Timetable {
  days = List.filled_by(weeks, week => Demand { day: Day(Int(start) + 7 * week), grams })
  Timetable { days, last_day: on("2027-12-31"), keeps_days }
}

const offers: List<Offer> = [
  Offer { id: 1, size_g: 500, price_baht: 500 },
  Offer { id: 2, size_g: 100, price_baht: 160 },
  Offer { id: 3, size_g: 30, price_baht: 70 },
]

fn costs(timetable: Timetable) -> Text {
  rank(timetable, offers).map(each => "{each.offer.size_g}: {each.cost_baht}").join(", ")
}

test "the tub that's cheapest by the gram loses when it spoils, and wins when it keeps" {
  expect costs(weekly(25, 20, keeps_days: 28)) == "100.00: 800.00, 30.00: 1190.00, 500.00: 2500.00"
  expect costs(weekly(25, 20, keeps_days: 365)) == "500.00: 500.00, 100.00: 800.00, 30.00: 1190.00"
}

test "a jar serves a class on its last day, and not on the next" {
  expect with_size(weekly(10, 2, keeps_days: 8), 30) == Replay { jars: 1, spoiled_g: 10 }
  expect with_size(weekly(10, 2, keeps_days: 7), 30) == Replay { jars: 2, spoiled_g: 40 }
}

test "what's left has spoiled unless it's good on the day after the replay" {
  once = weekly(10, 1, keeps_days: 30)
  expect with_size(Timetable { ..once, last_day: on("2027-03-29") }, 30).left_g == 20
  expect with_size(Timetable { ..once, last_day: on("2027-03-30") }, 30).spoiled_g == 20
}

test "a tie in cost goes to less spoilage" {
  tied = [Offer { id: 1, size_g: 60, price_baht: 100 }, Offer { id: 2, size_g: 25, price_baht: 50 }]
  expect rank(weekly(50, 1, keeps_days: 5), tied)[0].offer.id == 2
}

test "a cost that's too large to hold is refused" {
  dear = [Offer { id: 1, size_g: 0.01, price_baht: 1_000_000 }]
  days = List.filled(10_000, Demand { day: start, grams: 100_000 })
  expect rank(Timetable { days, last_day: start, keeps_days: 5 }, dear) fails TooCostly {}
}

type Few = Int where 1 <= it <= 6
data SmallClass { grams: Few, days_later: u8 }

fn timetable_of(classes: [SmallClass], keeps_days: Few) -> Timetable {
  var day = Int(start), days = List<Demand>()
  for class in classes {
    day += class.days_later % 4
    days.push(Demand { day: Day(day), grams: Grams(class.grams) })
  }

  Timetable { days, last_day: Day(day), keeps_days }
}

test "matches classes that follow their plans" (classes: [SmallClass], size: Few, keeps: Few) {
  timetable = timetable_of(classes, keeps)
  life = Life { printed_expiry: on("2199-12-31"), keeps_days: keeps, opened_on: none }
  shelf = List.filled_by(6 * classes.size, id => {
    Stock { id, station_id: 1, life, remaining_g: Grams(size), is_delivered: false }
  })

  needs = timetable.days.map(demand => {
    Outstanding { product_id: 1, day: demand.day, station_id: 1, grams: demand.grams }
  })

  left = forecast.after_classes(shelf, needs).left
  spoiled = forecast.spoiled_after(left, timetable.last_day)

  replay = with_size(timetable, Grams(size))
  expect replay.jars == shelf.size - left.count(stock => not stock.life.is_open())
  expect replay.spoiled_g == spoiled.sum(stock => Grams(stock.remaining_g))
}

// Tries each choice of how many jars to open on each day. `open` has a last good day for each gram.
fn fewest_jars(days: [Demand], open: [Int], size: Int, keeps: Int) -> Int {
  demand = days.first() else return 0
  (today, need) = (Int(demand.day), demand.grams.to_int(:down))
  var fewest = Int.max_value()
  for opened in 0..=need.ceil_div(size) + 1 {
    good = open.filter(last => last >= today) + List.filled(opened * size, today + keeps - 1)
    if good.size >= need {
      fewest = min(fewest, opened + fewest_jars(days[1..], good[need..], size, keeps))
    }
  }

  fewest
}

test "no way of opening jars needs fewer" (classes: [SmallClass; 4], size: Few, keeps: Few) {
  timetable = timetable_of(classes, keeps)
  expect with_size(timetable, Grams(size)).jars == fewest_jars(timetable.days, [], size, keeps)
}
