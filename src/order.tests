// Orders are judged by what happens when classes follow their real plans.
import ./days { days_after, in_days }
import ./expiry { Life }
import ./plan

const today = in_days(0)

type Few = Int where 1 <= it <= 6
type UpToThree = Int where 0 <= it <= 3
type Kept = single | delivered | open

data SmallJar { grams: Few, printed_in: Few, kept: Kept, station_id: UpToThree }
data SmallClass { grams: UpToThree, days_later: UpToThree, station_id: UpToThree }
data SmallOffer { size: Few, price: UpToThree }

fn supply_of(jars: [SmallJar], classes: [SmallClass], offers: [SmallOffer], keeps: Few) -> Supply {
  var day = 0, needs = List<Outstanding>()
  for class in classes {
    day += class.days_later
    grams = Grams(class.grams)
    needs.push(Outstanding {
      product_id: 1,
      day: in_days(day),
      station_id: class.station_id,
      grams,
    })
  }

  Supply {
    product_id: 1,
    keeps_days: keeps,
    shelf: List.filled_by(jars.size, id => Stock {
      id,
      station_id: jars[id].station_id,
      life: Life {
        printed_expiry: in_days(jars[id].printed_in - 2),
        keeps_days: keeps,
        opened_on: if jars[id].kept is :open { in_days(-1) } else { none },
      },
      remaining_g: Grams(jars[id].grams),
      is_delivered: jars[id].kept is :delivered,
    }),
    classes: needs,
    offers: List.filled_by(offers.size, id => {
      Offer { id, size_g: Grams(offers[id].size), price_baht: Baht(offers[id].price) }
    }),
  }
}

fn Supply.last_class(self) -> Day { @classes.last()?.day else today }

// The shelf once these jars have been delivered.
fn Supply.shelf_with(self, jars: [Offer], printed_expiry: Day) -> List<Stock> {
  @shelf + List.filled_by(jars.size, at => Stock {
    id: @shelf.size + at,
    station_id: 1,
    life: Life { printed_expiry, keeps_days: @keeps_days, opened_on: none },
    remaining_g: jars[at].size_g,
    is_delivered: true,
  })
}

fn Supply.jars_of(self, order: ProductOrder) -> List<Offer> {
  order.lines.flat_map(line => List.filled(line.jars, @offers[line.package_id]))
}

fn cost_of(jars: [Offer]) -> (Int, Int, Int) {
  (jars.sum(jar => jar.price_baht.units), jars.sum(jar => jar.size_g.units), jars.size)
}

test "a delivered order leaves no class short, and opens and spoils as it says" (
  jars: [SmallJar],
  classes: [SmallClass],
  offers: [SmallOffer; 3],
  keeps: Few,
  days_beyond: UpToThree,
) {
  supply = supply_of(jars.first_items(4), classes, offers, keeps)
  to = days_after(supply.last_class(), days_beyond)
  order = for_product(supply, to)
  bought = supply.jars_of(order)
  expect order.short_g == forecast.after_classes(supply.shelf, supply.classes).short_g
  expect order.cost_baht.units == cost_of(bought).0
  expect order.buy.flat_map(each => List.filled(each.jars, each.package_id))
    == bought.map(jar => jar.id).sorted()
  expect forecast.after_classes(supply.shelf_with(bought, to), supply.classes).short_g == 0

  var shelf = supply.shelf_with(bought, in_days(9000)), opened_on = List<Day>()
  first_new = supply.shelf.size
  for class in supply.classes {
    shelf = forecast.after_classes(shelf, [class]).left
    sealed = shelf.count(stock => stock.id >= first_new and not stock.life.is_open())
    opened_on.grow_to(bought.size - sealed, class.day)
  }

  expect opened_on == order.lines.flat_map(line => List.filled(line.jars, line.open_on))
  expect order.lines.chunks_by(line => (line.package_id, line.open_on)).size == order.lines.size
  left = shelf.filter(stock => stock.id >= first_new)
  expect order.spoiled_g == forecast.spoiled_after(left, to).sum(stock => Grams(stock.remaining_g))
  expect order.spoiled_g + order.left_g == left.sum(stock => Grams(stock.remaining_g))
}

// Takes as much of each pick as is still there, and returns the grams that were found.
fn follow(edit shelf: List<Stock>, sent: plan.Plan, day: Day) -> Grams {
  var found: Grams = 0
  for pick in sent.from_open + sent.from_sealed {
    at = shelf.find_where(stock => stock.id == pick.stock.id) else continue
    found += min(pick.grams, shelf[at].remaining_g)
    if pick.grams >= shelf[at].remaining_g {
      _ = shelf.remove(at)
    } else {
      shelf[at].remaining_g -= pick.grams
      shelf[at].life = shelf[at].life.opened(day)
    }
  }

  found
}

const orders_of_three = [[0, 1, 2], [0, 2, 1], [1, 0, 2], [1, 2, 0], [2, 0, 1], [2, 1, 0]]

test "a delivered order leaves no class short, in whatever order a day's classes ask" (
  sealed: [Few; 3],
  other_jars: [SmallJar; 2],
  needs: [UpToThree; 9],
  offers: [SmallOffer; 2],
  keeps: Few,
) {
  // Each of three stations has a sealed jar with the same date, and a class on each of three days.
  jars = List.filled_by(3, at => {
    SmallJar { grams: sealed[at], printed_in: 6, kept: :single, station_id: at }
  })

  classes = List.filled_by(9, at => SmallClass {
    grams: needs[at],
    days_later: if at is 3 | 6 { 2 } else { 0 },
    station_id: at % 3,
  })

  supply = supply_of(jars + other_jars, classes, offers, keeps)
  to = supply.last_class()
  var shelf = supply.shelf_with(supply.jars_of(for_product(supply, to)), to)

  // A class may bring a plan from before anyone began, and asks again if that falls short.
  (turns, asks_early) = (orders_of_three[each(0..6)], each(false, true))
  for day in supply.classes.chunks(3) {
    at_dawn = copy shelf
    for turn in turns {
      class = day[turn]
      seen = if asks_early { copy at_dawn } else { copy shelf }
      sent = plan.for_class(seen, class.grams, class.day, class.station_id)
      rest = class.grams - follow(edit shelf, sent, class.day)
      sent_again = plan.for_class(shelf, rest, class.day, class.station_id)
      expect follow(edit shelf, sent_again, class.day) == rest
    }
  }
}

// Adds each package in turn to the delivery, until no class is short.
fn Supply.least_cost(self, jars: [Offer]) -> (Int, Int, Int) {
  outlook = forecast.after_classes(@shelf_with(jars, @last_class()), @classes)
  if outlook.short_g == 0 { return cost_of(jars) }
  @offers.map(offer => @least_cost(jars + [offer])).min() else panic("there are offers")
}

test "no other delivery that leaves no class short is cheaper" (
  jars: [SmallJar],
  classes: [SmallClass; 4],
  offers: [SmallOffer; 2],
  keeps: Few,
) {
  supply = supply_of(jars.first_items(2), classes, offers, keeps)
  expect cost_of(supply.jars_of(for_product(supply, supply.last_class()))) == supply.least_cost([])
}

test "a product that isn't short is left out, even if none is on sale" {
  jar = SmallJar { grams: 3, printed_in: 6, kept: :single, station_id: 1 }
  class = SmallClass { grams: 3, days_later: 0, station_id: 1 }
  expect for_all([supply_of([jar], [class], [], 1)], today) == Order { cost_baht: 0, products: [] }
}

test "having none on sale is the problem that's named first" {
  expect problem_with(100_000.01, []) == :none_on_sale
}
