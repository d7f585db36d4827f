// What will be left of one product to spoil, if each class follows its plan and nothing is bought.
import ./amounts { Grams, Portion }
import ./days { Day }
import ./demand { Outstanding }
import ./expiry { is_within_limits }
import ./plan { Stock }

pub data Outlook { left: List<Stock>, short_g: Grams }

// The containers have different ids, and the classes are in order of time.
pub fn after_classes(shelf: [Stock], classes: [Outstanding]) -> Outlook {
  var left = copy shelf, short_g: Grams = 0
  for class in classes {
    chosen = plan.for_class(left, class.grams, class.day, class.station_id)
    short_g += chosen.short_g
    taken = Map.of(chosen.from_open + chosen.from_sealed, pick => (pick.stock.id, pick.grams))
    left = left.filter_map(stock => {
      grams = taken.get(stock.id) else return stock
      after_taking(stock, grams, class.day)
    })
  }

  Outlook { left, short_g }
}

// Returns none if that empties the container.
fn after_taking(stock: Stock, grams: Portion, day: Day) -> Stock? {
  if grams == stock.remaining_g { return none }
  Stock { ..stock, life: stock.life.opened(day), remaining_g: stock.remaining_g - grams }
}

// The containers that will be no good on the day after the break, soonest first.
pub fn spoiled_after(left: [Stock], last_day: Day) -> List<Stock> {
  claim every stock in result { left.has(stock) and stock.life.use_by() <= last_day }
  claim every stock in left {
    every back: Day {
      if Int(back) == Int(last_day) + 1 { result.has(stock) or is_within_limits(stock.life, back) }
    }
  }

  left.filter(stock => stock.life.use_by() <= last_day).sorted_by(stock => Int(stock.life.use_by()))
}
