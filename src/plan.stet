// Which containers of one product a class should use.
import sql { Row }
import ./amounts { Grams, Portion, Weight }
import ./days { Day }
import ./expiry { Life, is_within_limits }

// A container that has something in it.
pub data Stock is Row {
  id: Int,
  station_id: Int,
  life: Life,
  remaining_g: Portion,
  is_delivered: Bool,
}

pub data Pick { stock: Stock, grams: Portion }

pub data Plan {
  from_open: List<Pick>,
  from_sealed: List<Pick>,
  short_g: Weight,  // what the whole shelf can't cover
}

pub spec fn is_usable_and_open(stock: Stock, day: Day) -> Bool {
  stock.life.opened_on is not none and is_within_limits(stock.life, day)
}

pub spec fn is_usable_and_sealed(stock: Stock, day: Day) -> Bool {
  stock.life.opened_on is none and is_within_limits(stock.life, day)
}

pub spec fn held(stocks: [Stock]) -> Int { stocks.sum(stock => stock.remaining_g.units) }
pub spec fn picked(picks: [Pick]) -> Int { picks.sum(pick => pick.grams.units) }

spec fn goes_before(first: Stock, second: Stock, station_id: Int?) -> Bool {
  if first.is_delivered and first.life.opened_on is none {
    return second.is_delivered and second.life.opened_on is none and first.id < second.id
  }

  if second.is_delivered and second.life.opened_on is none { return true }
  if first.life.use_by() != second.life.use_by() {
    return first.life.use_by() < second.life.use_by()
  }

  if station_id is some(own) and (first.station_id == own) != (second.station_id == own) {
    return first.station_id == own
  }

  if first.remaining_g != second.remaining_g { return first.remaining_g < second.remaining_g }
  first.id < second.id
}

pub fn for_class(shelf: [Stock], need: Weight, day: Day, station_id: Int) -> Plan {
  // A new jar is never recommended when usable open ones can cover the class.
  claim if held(shelf.filter(stock => is_usable_and_open(stock, day))) >= need.units {
    result.from_sealed.is_empty() and result.short_g == 0
  }

  // Open containers give all that they can, and sealed ones all that they can of the rest.
  claim picked(result.from_open)
    == min(need.units, held(shelf.filter(stock => is_usable_and_open(stock, day))))
  claim picked(result.from_sealed) == min(
    need.units - picked(result.from_open),
    held(shelf.filter(stock => is_usable_and_sealed(stock, day))),
  )
  claim picked(result.from_open) + picked(result.from_sealed) + result.short_g.units == need.units

  // Nobody is sent to an expired container, or for more than it holds.
  claim every pick in result.from_open {
    shelf.has(pick.stock)
      and is_usable_and_open(pick.stock, day)
      and pick.grams <= pick.stock.remaining_g
  }

  claim every pick in result.from_sealed {
    shelf.has(pick.stock)
      and is_usable_and_sealed(pick.stock, day)
      and pick.grams <= pick.stock.remaining_g
  }

  // No container is picked twice, so its one pick is all that's asked of it.
  claim if shelf.all_distinct(stock => stock.id) {
    (result.from_open + result.from_sealed).all_distinct(pick => pick.stock.id)
  }

  // A container is only picked once all of its kind that go before it are emptied.
  claim every pick in result.from_open {
    every stock in shelf {
      if is_usable_and_open(stock, day) and goes_before(stock, pick.stock, station_id) {
        result.from_open.has(Pick { stock, grams: stock.remaining_g })
      }
    }
  }

  claim every pick in result.from_sealed {
    every stock in shelf {
      if is_usable_and_sealed(stock, day) and goes_before(stock, pick.stock, station_id: none) {
        result.from_sealed.has(Pick { stock, grams: stock.remaining_g })
      }
    }
  }

  // Nor is a second new jar opened while the first has anything in it.
  claim every at, pick in result.from_sealed {
    at == result.from_sealed.size - 1 or pick.grams == pick.stock.remaining_g
  }

  // A class is only short once every usable container is emptied.
  claim every stock in shelf {
    if result.short_g > 0 and is_within_limits(stock.life, day) {
      (result.from_open + result.from_sealed).has(Pick { stock, grams: stock.remaining_g })
    }
  }

  open = shelf.filter(stock => stock.life.is_open() and stock.life.is_good_on(day))
  (from_open, uncovered) = draw_in_turn(open, need, station_id)
  sealed = shelf.filter(stock => not stock.life.is_open() and stock.life.is_good_on(day))
  (from_sealed, short_g) = draw_in_turn(sealed, uncovered, station_id: none)
  prove if shelf.all_distinct(stock => stock.id) { open.all_distinct(stock => stock.id) }
  prove if shelf.all_distinct(stock => stock.id) { sealed.all_distinct(stock => stock.id) }
  prove if shelf.all_distinct(stock => stock.id) {
    every first in from_open {
      every second in from_sealed { first.stock.id != second.stock.id }
    }
  }

  Plan { from_open, from_sealed, short_g }
}

// Which jars get opened, and so start to spoil, never hangs on where the class that asks is.
pub proof fn any_station_opens_the_same_jars(
  shelf: [Stock],
  need: Weight,
  day: Day,
  here: Int,
  there: Int,
) {
  claim for_class(shelf, need, day, here).from_sealed
    == for_class(shelf, need, day, there).from_sealed
}

// If a station is given, what's at hand there is preferred.
fn draw_in_turn(stocks: [Stock], need: Weight, station_id: Int?) -> (List<Pick>, Weight) {
  claim picked(result.0) == min(need.units, held(stocks))
  claim picked(result.0) + result.1.units == need.units
  claim every pick in result.0 {
    stocks.has(pick.stock) and pick.grams <= pick.stock.remaining_g
  }

  claim every at, pick in result.0 {
    at == result.0.size - 1 or pick.grams == pick.stock.remaining_g
  }

  claim if stocks.all_distinct(stock => stock.id) { result.0.all_distinct(pick => pick.stock.id) }
  claim every pick in result.0 {
    every stock in stocks {
      if goes_before(stock, pick.stock, station_id) {
        result.0.has(Pick { stock, grams: stock.remaining_g })
      }
    }
  }

  claim if result.1 > 0 {
    every stock in stocks { result.0.has(Pick { stock, grams: stock.remaining_g }) }
  }

  draw(stocks.sorted_by(stock => turn_of(stock, station_id)), need)
}

// Whatever expires first goes first. Then comes what's at hand, and then what holds the least.
// But a delivery's sealed jars wait until last, and keep the order that they were bought for.
fn turn_of(stock: Stock, station_id: Int?) -> (Int, Bool, Int, Int) {
  if stock.is_delivered and not stock.life.is_open() {
    return (Int.max_value(), false, 0, stock.id)
  }

  (Int(stock.life.use_by()), stock.station_id != station_id, stock.remaining_g.units, stock.id)
}

// Empties the containers in order until the need is met. Also returns what's still needed.
fn draw(stocks: [Stock], need: Weight) -> (List<Pick>, Weight) {
  claim picked(result.0) == min(need.units, held(stocks))
  claim picked(result.0) + result.1.units == need.units
  claim result.0.size <= stocks.size
  claim every at, pick in result.0 {
    pick.stock == stocks[at] and pick.grams <= pick.stock.remaining_g
  }

  claim every at, pick in result.0 {
    at == result.0.size - 1 or pick.grams == pick.stock.remaining_g
  }

  claim if result.1 > 0 {
    result.0.size == stocks.size and every pick in result.0 { pick.grams == pick.stock.remaining_g }
  }

  var picks = List<Pick>(), uncovered = need
  for stock in stocks {
    if uncovered == 0 { break }
    grams = min(uncovered, stock.remaining_g)
    picks.push(Pick { stock, grams })
    uncovered -= grams
  }

  (picks, uncovered)
}
