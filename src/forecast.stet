// What will be left of one product to spoil, if each class follows its plan and nothing is bought.
part proofs/forecast

import ./amounts { Grams, Portion }
import ./days { Day }
import ./demand { Outstanding }
import ./expiry { is_within_limits }
import ./plan { Pick, Stock, held, picked }
import ./replay { Demand }

pub data Outlook { left: List<Stock>, short_g: Grams }

pub spec fn has_distinct_ids(stocks: [Stock]) -> Bool { stocks.all_distinct(stock => stock.id) }

// It's the same container, with no more in it and neither date reset. It's only opened to be used.
spec fn is_left_of(left: Stock, stock: Stock) -> Bool {
  if left == stock { return true }
  opened = left.life.opened_on else return false
  left.remaining_g < stock.remaining_g
    and left == Stock { ..stock, life: stock.life.opened(opened), remaining_g: left.remaining_g }
}

spec fn has_none_for(day: Day, stocks: [Stock]) -> Bool {
  every stock in stocks { not is_within_limits(stock.life, day) }
}

spec fn left_after(shelf: [Stock], classes: [Outstanding]) -> [Stock] {
  class = classes.last() else return shelf
  before = left_after(shelf, classes[..classes.size - 1])
  if before.size > Size.max_items() { return before }  // No real list is that long.
  after_class(before, class).left
}

// The classes are in order of time.
pub fn after_classes(shelf: [Stock], classes: [Outstanding]) -> Outlook {
  // Each class starts from what the one before it left.
  claim result.left == left_after(shelf, classes)

  // What has gone from the shelf is just what the classes needed and weren't short of.
  claim if has_distinct_ids(shelf) {
    held(shelf) - held(result.left)
      == classes.sum(class => class.grams.units) - result.short_g.units
  }

  claim result.short_g >= 0
  claim if has_distinct_ids(shelf) { has_distinct_ids(result.left) }
  claim every left in result.left {
    any stock in shelf { is_left_of(left, stock) }
  }

  // Nothing is short unless some class took all that was good on its day.
  claim if has_distinct_ids(shelf) and result.short_g > 0 {
    any class in classes { has_none_for(class.day, result.left) }
  }

  // What has expired isn't hidden by having a class use it up.
  claim if has_distinct_ids(shelf) {
    every stock in shelf {
      result.left.has(stock) or any class in classes { is_within_limits(stock.life, class.day) }
    }
  }

  var left = copy shelf, short_g: Grams = 0
  for at, class in classes {
    invariant left == left_after(shelf, classes[..at])

    invariant if has_distinct_ids(shelf) { has_distinct_ids(left) }
    invariant if has_distinct_ids(shelf) {
      held(shelf) - held(left) == classes[..at].sum(each => each.grams.units) - short_g.units
    }

    outlook = after_class(left, class)
    short_g += outlook.short_g
    left = take outlook.left
  }

  Outlook { left, short_g }
}

// What each class is short of. The classes are in order of time.
pub fn shortages(shelf: [Stock], classes: [Outstanding]) -> List<Demand> {
  // Each class starts from what the one before it left, just as in a forecast.
  claim result.size == classes.size
  claim every at, class in classes {
    result[at].day == class.day
      and result[at].grams == after_class(left_after(shelf, classes[..at]), class).short_g
  }

  var left = copy shelf, short = List<Demand>()
  for at, class in classes {
    invariant left == left_after(shelf, classes[..at])

    outlook = after_class(left, class)
    short.push(Demand { day: class.day, grams: outlook.short_g })
    left = take outlook.left
  }

  short
}

spec fn taken_from(stock: Stock, picks: [Pick]) -> Int {
  picks.sum(pick => if pick.stock.id == stock.id { pick.grams.units } else { 0 })
}

// Returns none if the picks empty the container.
spec fn after_picks(stock: Stock, picks: [Pick], day: Day) -> Stock? {
  taken = taken_from(stock, picks)
  if taken <= 0 { return stock }
  if taken >= stock.remaining_g.units { return none }
  Stock {
    ..stock,
    life: stock.life.opened(day),
    remaining_g: Grams.units(stock.remaining_g.units - taken),
  }
}

fn after_class(shelf: [Stock], class: Outstanding) -> Outlook {
  // The class follows the plan that it would be sent.
  spec its_plan = plan.for_class(shelf, class.grams, class.day, class.station_id)
  claim result.short_g == its_plan.short_g
  claim if has_distinct_ids(shelf) {
    result.left == shelf.filter_map(
      stock => after_picks(stock, its_plan.from_open + its_plan.from_sealed, class.day)
    )
  }

  claim result.short_g >= 0
  claim if has_distinct_ids(shelf) {
    held(shelf) - held(result.left) == class.grams.units - result.short_g.units
  }

  claim if has_distinct_ids(shelf) { has_distinct_ids(result.left) }
  claim if has_distinct_ids(shelf) and result.short_g > 0 { has_none_for(class.day, result.left) }
  claim every rest in result.left {
    any stock in shelf { is_left_of(rest, stock) }
  }

  claim if has_distinct_ids(shelf) {
    every stock in shelf {
      result.left.has(stock) or is_within_limits(stock.life, class.day)
    }
  }

  chosen = plan.for_class(shelf, class.grams, class.day, class.station_id)
  picks = chosen.from_open + chosen.from_sealed
  prove every pick in picks {
    shelf.has(pick.stock)
      and pick.grams <= pick.stock.remaining_g
      and is_within_limits(pick.stock.life, class.day)
  }

  taken = Map.of(picks, pick => (pick.stock.id, pick.grams))
  left = shelf.filter_map(stock => {
    grams = taken.get(stock.id) else return stock
    after_taking(stock, grams, class.day)
  })

  prove if has_distinct_ids(shelf) { can_follow(picks, shelf) }
  prove every stock in shelf {
    if has_distinct_ids(shelf) {
      taken_from(stock, picks) == (taken.get(stock.id)?.units else 0)
        and taken_from(stock, picks) <= stock.remaining_g.units
        and (taken_from(stock, picks) == 0 or is_within_limits(stock.life, class.day))
    }
  } by {
    one_pick_each(picks, stock)
  }

  prove if has_distinct_ids(shelf) {
    left == shelf.filter_map(stock => after_picks(stock, picks, class.day))
  }

  prove if has_distinct_ids(shelf) { held(shelf) - held(left) == picked(picks) } by {
    following_takes_the_picks(picks, shelf, class.day)
  }

  prove every stock in shelf {
    if has_distinct_ids(shelf)
        and its_plan.short_g > 0
        and is_within_limits(stock.life, class.day) {
      taken_from(stock, picks) == stock.remaining_g.units
    }
  } by {
    one_pick_each(picks, stock)
  }

  Outlook { left, short_g: chosen.short_g }
}

// Returns none if that empties the container.
fn after_taking(stock: Stock, grams: Portion, day: Day) -> Stock? {
  if grams == stock.remaining_g { return none }
  Stock { ..stock, life: stock.life.opened(day), remaining_g: stock.remaining_g - grams }
}

// The containers that will be no good on the day after the break, soonest first.
pub fn spoiled_after(left: [Stock], last_day: Day) -> List<Stock> {
  claim every stock in result { left.has(stock) and stock.life.use_by() <= last_day }
  claim every stock in left {
    every back: Day {
      if Int(back) == Int(last_day) + 1 { result.has(stock) or is_within_limits(stock.life, back) }
    }
  }

  claim every stock in left {
    if stock.life.use_by() <= last_day { result.has(stock) }
  }

  claim if has_distinct_ids(left) { has_distinct_ids(result) }

  left.filter(stock => stock.life.use_by() <= last_day).sorted_by(stock => Int(stock.life.use_by()))
}
