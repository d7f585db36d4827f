// What the purchaser should buy, so that no class runs short.
import json { Json }
import ./amounts { Baht, Grams }
import ./days { Day }
import ./demand { Outstanding }
import ./expiry { KeepsDays }
import ./forecast
import ./mix { Line, Mix }
import ./plan { Stock }
import ./replay { Offer, Timetable }

// One product's containers, its classes in order of time, and its packages on sale by id.
pub data Supply {
  product_id: Int,
  keeps_days: KeepsDays,
  shelf: List<Stock>,
  classes: List<Outstanding>,
  offers: List<Offer>,
}

pub data OrderLine is Json { package_id: Int, jars: Int, open_on: Day }
pub data Purchase is Json { package_id: Int, size_g: Grams, jars: Int, cost_baht: Baht }
pub type Problem = none_on_sale | too_large

pub data ProductOrder {
  product_id: Int,
  cost_baht: Baht,
  short_g: Grams,
  lines: List<OrderLine>,
  buy: List<Purchase>,
  spoiled_g: Grams,
  left_g: Grams,
  problem: Problem?,
}

pub ProductOrder is Json { writes_null = true }

pub data Order is Json { cost_baht: Baht, products: List<ProductOrder> }

pub fn for_all(supplies: [Supply], last_day: Day) -> Order {
  products = supplies.map(supply => for_product(supply, last_day)).filter(each => each.short_g > 0)
  Order { cost_baht: products.sum(product => product.cost_baht), products }
}

// A class is only short once all that's usable is gone, and nothing comes back. So the new jars can
// be chosen without the stock, which plans open before them.
fn for_product(supply: Supply, last_day: Day) -> ProductOrder {
  days = forecast.shortages(supply.shelf, supply.classes)
  short_g = days.sum(demand => Grams(demand.grams))
  problem = problem_with(short_g, supply.offers)
  chosen = if problem is none {
    mix.cheapest(Timetable { days, last_day, keeps_days: supply.keeps_days }, supply.offers)
  } else {
    Mix {}
  }

  buy = supply.offers.map(offer => purchase_of(offer, chosen.lines)).filter(each => each.jars > 0)
  ProductOrder {
    product_id: supply.product_id,
    cost_baht: buy.sum(purchase => purchase.cost_baht),
    short_g,
    lines: chosen.lines.map(line => OrderLine {
      package_id: line.offer.id,
      jars: line.jars,
      open_on: line.open_on,
    }),
    buy,
    spoiled_g: chosen.spoiled_g,
    left_g: chosen.left_g,
    problem,
  }
}

fn problem_with(short_g: Grams, offers: [Offer]) -> Problem? {
  if offers.is_empty() { :none_on_sale } else if short_g > mix.most_g { :too_large } else { none }
}

fn purchase_of(offer: Offer, lines: [Line]) -> Purchase {
  jars = lines.sum(line => if line.offer == offer { line.jars } else { 0 })
  Purchase {
    package_id: offer.id,
    size_g: offer.size_g,
    jars,
    cost_baht: Baht(offer.price_baht) * jars,
  }
}
