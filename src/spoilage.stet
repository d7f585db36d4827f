// A term break's forecast for all of the products: what spoils, what it's worth, and what's short.
part proofs/spoilage

import json { Json }
import sql { Row }
import ./amounts { Baht, Grams, Portion, Price }
import ./days { Day }
import ./demand { Outstanding }
import ./forecast { Outlook, after_classes, has_distinct_ids }
import ./plan { Stock }

pub data TermBreak is Json, Row { id: Int, first_day: Day, last_day: Day }

pub data Loss is Json {
  container_id: Int,
  product_id: Int,
  station_id: Int,
  use_by: Day,
  grams: Grams,
  value_baht: Baht,
}

pub data Losses is Json { value_baht: Baht, containers: List<Loss> }
pub data Shortage is Json { product_id: Int, grams: Grams }

pub data Forecast is Json {
  spoils_before_break: Losses,
  spoils_over_break: Losses,
  shortages: List<Shortage>,
}

// A container, with the package that its contents were bought in.
pub data Bought is Row { stock: Stock, product_id: Int, size_g: Portion, price_baht: Price }

spec fn stock_of(product_id: Int, shelf: [Bought]) -> [Stock] {
  shelf.filter(bought => bought.product_id == product_id).map(bought => bought.stock)
}

spec fn needs_of(product_id: Int, needs: [Outstanding]) -> [Outstanding] {
  needs.filter(need => need.product_id == product_id)
}

// A product's outlook goes by all of its own containers and classes, and by no others.
spec fn outlook_of(product_id: Int, shelf: [Bought], needs: [Outstanding]) -> Outlook {
  require shelf.size <= Size.max_items(), needs.size <= Size.max_items()

  after_classes(stock_of(product_id, shelf), needs_of(product_id, needs))
}

spec fn lists_each_once(shelf: [Bought]) -> Bool { shelf.all_distinct(bought => bought.stock.id) }

pub fn forecast_for(term_break: TermBreak, shelf: [Bought], needs: [Outstanding]) -> Forecast {
  // The losses are just what the classes leave in containers that expire by the end of the break.
  claim if lists_each_once(shelf) {
    every loss in result.losses() {
      loss.use_by <= term_break.last_day and any bought in shelf {
        any rest in outlook_of(bought.product_id, shelf, needs).left { shows(loss, rest, bought) }
      }
    }
  }

  claim if lists_each_once(shelf) {
    every bought in shelf {
      every rest in outlook_of(bought.product_id, shelf, needs).left {
        if rest.id == bought.stock.id and rest.life.use_by() <= term_break.last_day {
          any loss in result.losses() { shows(loss, rest, bought) }
        }
      }
    }
  }

  // Each counts once, on its side of the break's first day.
  claim if lists_each_once(shelf) { result.losses().all_distinct(loss => loss.container_id) }
  claim every loss in result.spoils_before_break.containers { loss.use_by < term_break.first_day }
  claim every loss in result.spoils_over_break.containers { loss.use_by >= term_break.first_day }
  claim result.spoils_before_break.adds_up() and result.spoils_over_break.adds_up()
  claim are_shortages(result.shortages, shelf, needs)

  (left, shortages) = after_all_classes(shelf, needs)
  losses = losses_of(forecast.spoiled_after(left, term_break.last_day), shelf)
  (spoils_before_break, spoils_over_break) = split_at(losses, term_break.first_day)
  Forecast { spoils_before_break, spoils_over_break, shortages }
}

spec fn Forecast.losses(self) -> [Loss] {
  @spoils_before_break.containers + @spoils_over_break.containers
}

spec fn Losses.adds_up(self) -> Bool {
  @value_baht.units == @containers.sum(loss => loss.value_baht.units)
}

spec fn are_shortages(shortages: [Shortage], shelf: [Bought], needs: [Outstanding]) -> Bool {
  require shelf.size <= Size.max_items(), needs.size <= Size.max_items()

  shortages.all_distinct(shortage => shortage.product_id)
    and (every shortage in shortages {
      0 < shortage.grams and shortage.grams == outlook_of(shortage.product_id, shelf, needs).short_g
    })
    and every need in needs {
      if outlook_of(need.product_id, shelf, needs).short_g > 0 {
        any shortage in shortages { shortage.product_id == need.product_id }
      }
    }
}

fn by_product(shelf: [Bought], needs: [Outstanding]) -> Map<Int, (List<Stock>, List<Outstanding>)> {
  claim every bought in shelf { result.has(bought.product_id) }
  claim every need in needs { result.has(need.product_id) }
  claim every product_id, group in result {
    group.0 == stock_of(product_id, shelf) and group.1 == needs_of(product_id, needs)
  }

  var groups = Map<Int, (List<Stock>, List<Outstanding>)>()
  for at, bought in shelf {
    invariant every each in shelf[..at] { groups.has(each.product_id) }
    invariant every id: Int {
      if groups.get(id) is some(group) {
        group.0 == stock_of(id, shelf[..at]) and group.1.is_empty()
      } else {
        stock_of(id, shelf[..at]).is_empty()
      }
    }

    groups.get_or_insert(bought.product_id, ([], [])).0.push(bought.stock)
  }

  for at, need in needs {
    invariant every each in shelf { groups.has(each.product_id) }
    invariant every each in needs[..at] { groups.has(each.product_id) }
    invariant every id: Int {
      if groups.get(id) is some(group) {
        group.0 == stock_of(id, shelf) and group.1 == needs_of(id, needs[..at])
      } else {
        stock_of(id, shelf).is_empty() and needs_of(id, needs[..at]).is_empty()
      }
    }

    groups.get_or_insert(need.product_id, ([], [])).1.push(need)
  }

  groups
}

data ProductOutlook { product_id: Int, outlook: Outlook }

fn outlooks(shelf: [Bought], needs: [Outstanding]) -> List<ProductOutlook> {
  claim result.all_distinct(each => each.product_id)
  claim every bought in shelf {
    any each in result { each.product_id == bought.product_id }
  }

  claim every need in needs {
    any each in result { each.product_id == need.product_id }
  }

  claim every each in result { each.outlook == outlook_of(each.product_id, shelf, needs) }
  claim if lists_each_once(shelf) {
    every each in result { has_own_containers(each, shelf) }
  }

  groups = by_product(shelf, needs).entry_list()
  prove every group in groups {
    if lists_each_once(shelf) { has_distinct_ids(group.value.0) }
  }

  prove every group in groups {
    every stock in group.value.0 {
      any bought in shelf { bought.product_id == group.key and bought.stock == stock }
    }
  }

  groups.map(group => ProductOutlook {
    product_id: group.key,
    outlook: after_classes(group.value.0, group.value.1),
  })
}

fn after_all_classes(shelf: [Bought], needs: [Outstanding]) -> (List<Stock>, List<Shortage>) {
  claim every rest in result.0 {
    any bought in shelf {
      bought.stock.id == rest.id and outlook_of(bought.product_id, shelf, needs).left.has(rest)
    }
  }

  claim every bought in shelf {
    every rest in outlook_of(bought.product_id, shelf, needs).left { result.0.has(rest) }
  }

  claim if lists_each_once(shelf) { has_distinct_ids(result.0) }
  claim are_shortages(result.1, shelf, needs)

  products = outlooks(shelf, needs)
  proof no_container_is_left_twice(products, shelf)
  short = products.filter(each => each.outlook.short_g > 0)
  (
    products.flat_map(each => each.outlook.left),
    short.map(each => Shortage { product_id: each.product_id, grams: each.outlook.short_g }),
  )
}

spec fn has_own_containers(product: ProductOutlook, shelf: [Bought]) -> Bool {
  has_distinct_ids(product.outlook.left) and every rest in product.outlook.left {
    any bought in shelf {
      bought.product_id == product.product_id and bought.stock.id == rest.id
    }
  }
}

fn split_at(losses: [Loss], day: Day) -> (Losses, Losses) {
  claim is_permutation(result.0.containers + result.1.containers, losses)
  claim every loss in result.0.containers { loss.use_by < day }
  claim every loss in result.1.containers { loss.use_by >= day }
  claim result.0.adds_up() and result.1.adds_up()

  (
    added_up(losses.filter(loss => loss.use_by < day)),
    added_up(losses.filter(loss => loss.use_by >= day)),
  )
}

fn added_up(take containers: List<Loss>) -> Losses {
  Losses { value_baht: containers.sum(loss => loss.value_baht), containers }
}

fn losses_of(spoiled: [Stock], shelf: [Bought]) -> List<Loss> {
  claim result.size == spoiled.size
  claim every at, loss in result {
    any bought in shelf { shows(loss, spoiled[at], bought) }
  }

  by_id = Map.of(shelf, bought => (bought.stock.id, bought))
  spoiled.map(
    stock => loss_of(stock, by_id.get(stock.id) else panic("what's left was on the shelf"))
  )
}

// The value is the remainder's share of the package's price, to the nearest satang.
spec fn shows(loss: Loss, left: Stock, bought: Bought) -> Bool {
  rounding =
    loss.value_baht.units * bought.size_g.units - bought.price_baht.units * left.remaining_g.units
  loss.container_id == left.id
    and left.id == bought.stock.id
    and loss.product_id == bought.product_id
    and loss.station_id == left.station_id
    and loss.use_by == left.life.use_by()
    and loss.grams == left.remaining_g
    and -bought.size_g.units < 2 * rounding <= bought.size_g.units
}

fn loss_of(left: Stock, bought: Bought) -> Loss {
  claim if left.id == bought.stock.id { shows(result, left, bought) }

  Loss {
    container_id: left.id,
    product_id: bought.product_id,
    station_id: left.station_id,
    use_by: left.life.use_by(),
    grams: left.remaining_g,
    value_baht: Baht(bought.price_baht)
        .mul_div(left.remaining_g.units, bought.size_g.units, :half_up)
      else panic("a container holds no more than its package"),
  }
}
