import ./amounts { Baht, Weight }
import ./days { on }
import ./expiry { KeepsDays }
import ./replay { Demand }

const today = on("2027-03-01")

const usual: List<Offer> = [
  Offer { id: 1, size_g: 500, price_baht: 600 },
  Offer { id: 2, size_g: 100, price_baht: 200 },
  Offer { id: 3, size_g: 30, price_baht: 90 },
]

// Days are counted from today.
fn term(classes: [(Int, Weight)], to: Int, keeps_days: KeepsDays = 14) -> Timetable {
  days = classes.map(((day, grams)) => Demand { day: Day(Int(today) + day), grams })
  Timetable { days, last_day: Day(Int(today) + to), keeps_days }
}

fn shown(mix: Mix) -> Text {
  mix.lines
    .map(line => "{line.jars} of #{line.offer.id} on {Int(line.open_on) - Int(today)}")
    .join(", ")
}

test "a small jar goes first, so that the large one is opened late enough to last" {
  mix = cheapest(term([(1, 20), (10, 250), (20, 260)], to: 20), usual)
  expect shown(mix) == "1 of #3 on 1, 1 of #1 on 10" and mix.spoiled_g == 0 and mix.left_g == 0
}

test "what's in the newest jar is left if it's good on the day after, and is otherwise spoiled" {
  left = cheapest(term([(1, 20)], to: 13), usual)
  expect left.left_g == 10 and left.spoiled_g == 0
  spoiled = cheapest(term([(1, 20)], to: 14), usual)
  expect spoiled.left_g == 0 and spoiled.spoiled_g == 10
}

test "no need buys nothing" { expect cheapest(term([], to: 9), usual) == Mix {} }

test "a jar that would keep past the last day of the calendar is good to the end" {
  last = Int(on("2199-12-31")) - Int(today)
  mix = cheapest(term([(last - 1, 10), (last, 10)], to: last, keeps_days: 3650), usual)
  expect shown(mix) == "1 of #3 on {last - 1}" and mix.left_g == 10
}

test "free packages go by grams and then by jars, and each one's jars stay together" {
  free = [
    Offer { id: 1, size_g: 0.07, price_baht: 0 },
    Offer { id: 2, size_g: 0.05, price_baht: 0 },
  ]
  expect shown(cheapest(term([(1, 100)], to: 1), free)) == "5 of #2 on 1, 1425 of #1 on 1"
}

type Few = Int where 1 <= it <= 6
type UpToThree = Int where 0 <= it <= 3

data SmallClass { grams: UpToThree, days_later: UpToThree }
data SmallOffer { size: Few, price: UpToThree }

// Tries each package whenever a gram is needed and the open jar can't give it. `days` has the day
// of each gram.
fn least_cost(days: [Int], offers: [SmallOffer], keeps: Int) -> (Int, Int, Int) {
  opened = days.first() else return (0, 0, 0)
  costs = offers.map(offer => {
    served = days.first_items(offer.size).count(day => day < opened + keeps)
    (price, grams, jars) = least_cost(days[served..], offers, keeps)
    (price + offer.price, grams + offer.size, jars + 1)
  })

  costs.min() else panic("there are offers")
}

test "matches trying every run of jars" (
  classes: [SmallClass; 4],
  small: [SmallOffer; 3],
  keeps: Few,
) {
  var day = 0, days = List<Int>(), needs = List<(Int, Weight)>()
  for class in classes {
    day += class.days_later
    days.grow_by(class.grams, day)
    needs.push((day, Grams.units(class.grams)))
  }

  offers = List.filled_by(3, id => {
    Offer { id, size_g: Grams.units(small[id].size), price_baht: Baht.units(small[id].price) }
  })

  lines = cheapest(term(needs, to: day, keeps_days: keeps), offers).lines
  expect least_cost(days, small, keeps)
    == (
      lines.sum(line => line.jars * line.offer.price_baht.units),
      lines.sum(line => line.jars * line.offer.size_g.units),
      lines.sum(line => line.jars),
    )
}
