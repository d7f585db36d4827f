// Replays one product's timetable as if it had all been bought in a single size.
//
// The shelf starts empty. As in a class's plan, stations share the open jar, and the next is opened
// only when that one is empty or has expired. Jars are bought fresh, so only the limit after
// opening ends one.
part proofs/replay

import sql { Row }
import ./amounts { Baht, Grams, Portion, Price }
import ./days { Day }
import ./expiry { KeepsDays }

type Total = Grams where it >= 0

pub data Demand is Row { day: Day, grams: Total }

pub data Timetable { days: List<Demand>, last_day: Day, keeps_days: KeepsDays }
  where every at in 1..days.size { days[at - 1].day <= days[at].day },
    every demand in days { demand.day <= last_day }

pub data Replay {
  jars: Int = 0,
  spoiled_g: Grams = 0,
  left_g: Grams = 0,  // in the open jar, and still good
}

type Count = Int where it >= 1

// Some jars that are opened on one day.
pub data Opening { day: Day, jars: Count }

spec fn jars_in(openings: [Opening]) -> Int { openings.sum(opening => opening.jars) }

spec fn needed(days: [Demand]) -> Int { days.sum(demand => demand.grams.units) }

spec fn opened_by(openings: [Opening], day: Int) -> Int {
  openings.sum(opening => if Int(opening.day) <= day { opening.jars } else { 0 })
}

// A run of classes can only draw on jars that are open by its last day, and hadn't gone off before
// its first.
spec fn covers(
  openings: [Opening],
  timetable: Timetable,
  size: Portion,
  first: Int,
  last: Int,
) -> Bool {
  require 0 <= first <= last < timetable.days.size

  opened = opened_by(openings, Int(timetable.days[last].day))
  gone_off = opened_by(openings, Int(timetable.days[first].day) - timetable.keeps_days)
  needed(timetable.days[first..last + 1]) <= size.units * (opened - gone_off)
}

// Any way of serving every class from good jars passes this, whichever jar each class takes from.
spec fn is_enough(openings: [Opening], timetable: Timetable, size: Portion) -> Bool {
  every last in 0..timetable.days.size {
    every first in 0..=last { covers(openings, timetable, size, first, last) }
  }
}

// What a replay should come to, in hundredths of a gram. What's left is in the newest jar.
spec data Shelf { openings: List<Opening>, spoiled: Int, left: Int }

// A jar is good for `keeps_days` days, of which the day that it's opened is the first.
spec fn has_good_jar(shelf: Shelf, day: Int, keeps_days: KeepsDays) -> Bool {
  shelf.openings.last() is some(newest) and day - Int(newest.day) < keeps_days
}

spec fn on_morning_of(day: Int, shelf: Shelf, keeps_days: KeepsDays) -> Shelf {
  if has_good_jar(shelf, day, keeps_days) { return shelf }
  Shelf { ..shelf, spoiled: shelf.spoiled + shelf.left, left: 0 }
}

spec fn shelf_after(days: [Demand], size: Portion, keeps_days: KeepsDays) -> Shelf {
  claim 0 <= result.left < size.units

  demand = days.last() else return Shelf { openings: [], spoiled: 0, left: 0 }
  last_night = shelf_after(days[..days.size - 1], size, keeps_days)
  shelf = on_morning_of(Int(demand.day), last_night, keeps_days)
  lacking = demand.grams.units - shelf.left
  if lacking <= 0 { return Shelf { ..shelf, left: -lacking } }
  opening = Opening { day: demand.day, jars: lacking.ceil_div(size.units) }
  Shelf { ..shelf, openings: shelf.openings + [opening], left: opening.jars * size.units - lacking }
}

pub fn with_size(timetable: Timetable, size: Portion) -> Replay {
  // Every class gets all that it needs, and every other gram that's bought is accounted for.
  claim result.jars * size.units
    == timetable.days.sum(demand => demand.grams.units)
      + result.spoiled_g.units
      + result.left_g.units
  claim result.spoiled_g >= 0 and 0 <= result.left_g < size

  // Each jar spoils on the day that its limit ends, and what's left is good on the day after.
  spec at_end = shelf_after(timetable.days, size, timetable.keeps_days)
  spec day_after = on_morning_of(Int(timetable.last_day) + 1, at_end, timetable.keeps_days)
  claim result.spoiled_g.units == day_after.spoiled and result.left_g.units == day_after.left

  // No size looks cheaper than it is by using spoiled product, or dearer by buying a needless jar.
  claim result.jars == jars_in(at_end.openings) and is_enough(at_end.openings, timetable, size) by {
    own_jars_are_enough(timetable, size)
  }

  claim every other: List<Opening> {
    if is_enough(other, timetable, size) { result.jars <= jars_in(other) }
  } by {
    no_fewer_are_enough(timetable, size, other)
  }

  var replay = Replay {}, last_good_day = 0
  for at, demand in timetable.days {
    spec shelf = shelf_after(timetable.days[..at], size, timetable.keeps_days)

    invariant replay.jars == jars_in(shelf.openings)
    invariant replay.spoiled_g.units == shelf.spoiled and replay.left_g.units == shelf.left
    invariant last_good_day
      == if shelf.openings.last() is some(newest) {
        Int(newest.day) + timetable.keeps_days - 1
      } else {
        0
      }

    if Int(demand.day) > last_good_day { replay.spoil() }
    if demand.grams > replay.left_g {
      opened = (demand.grams - replay.left_g).units.ceil_div(size.units)
      replay.jars += opened
      replay.left_g += size * opened
      last_good_day = Int(demand.day) + timetable.keeps_days - 1
    }

    replay.left_g -= demand.grams
  }

  if last_good_day <= Int(timetable.last_day) { replay.spoil() }
  replay
}

fn Replay.spoil(edit self) {
  @spoiled_g += @left_g
  @left_g = 0
}

pub data Offer is Row { id: Int, size_g: Portion, price_baht: Price }
pub data Costed { offer: Offer, replay: Replay, cost_baht: Baht }

// A cost is more than a Baht can hold.
pub data TooCostly {}

// Returns every offer, cheapest first. A tie goes to less spoilage, and then to the smaller size.
pub fn rank(timetable: Timetable, offers: [Offer]) -> List<Costed> {
  claim if succeeds {
    result.size == offers.size and every offer in offers { result.any(each => each.offer == offer) }
  }

  claim if succeeds {
    every each in result {
      offers.has(each.offer)
        and each.replay == with_size(timetable, each.offer.size_g)
        and each.cost_baht.units == each.replay.jars * each.offer.price_baht.units
    }
  }

  claim if succeeds {
    every each in result { result[0].cost_baht <= each.cost_baht }
  }

  offers
    .map(offer => cost_of(timetable, offer))
    .sorted_by(each => (each.cost_baht.units, each.replay.spoiled_g.units, each.offer.size_g.units))
}

fn cost_of(timetable: Timetable, offer: Offer) -> Costed {
  replay = with_size(timetable, offer.size_g)
  satang = offer.price_baht.units.checked_mul(replay.jars) else fail TooCostly {}
  Costed { offer, replay, cost_baht: Baht.units(satang) }
}
