// Replays one product's timetable as if it had all been bought in a single size.
//
// The shelf starts empty. As in a class's plan, stations share the open jar, and the next is opened
// only when that one is empty or has expired. Jars are bought fresh, so only the limit after
// opening ends one.
import sql { Row }
import ./amounts { Baht, Grams, Portion, Price }
import ./days { Day }
import ./expiry { KeepsDays }

type Total = Grams where it >= 0

pub data Demand is Row { day: Day, grams: Total }

// The days are in order, and none is after `last_day`.
pub data Timetable { days: List<Demand>, last_day: Day, keeps_days: KeepsDays }

pub data Replay {
  jars: Int = 0,
  spoiled_g: Grams = 0,
  left_g: Grams = 0,  // in the open jar, and still good
}

pub fn with_size(timetable: Timetable, size: Portion) -> Replay {
  // Every class gets all that it needs, and every other gram that's bought is accounted for.
  claim result.jars * size.units
    == timetable.days.sum(demand => demand.grams.units)
      + result.spoiled_g.units
      + result.left_g.units
  claim result.spoiled_g >= 0 and 0 <= result.left_g < size

  var replay = Replay {}, last_good_day = 0
  for at, demand in timetable.days {
    invariant replay.jars * size.units
      == timetable.days[..at].sum(each => each.grams.units)
        + replay.spoiled_g.units
        + replay.left_g.units

    if Int(demand.day) > last_good_day { replay.spoil() }
    if demand.grams > replay.left_g {
      opened = (demand.grams - replay.left_g).units.ceil_div(size.units)
      replay.jars += opened
      replay.left_g += size * opened
      last_good_day = Int(demand.day) + timetable.keeps_days - 1
    }

    replay.left_g -= demand.grams
  }

  if last_good_day <= Int(timetable.last_day) { replay.spoil() }
  replay
}

fn Replay.spoil(edit self) {
  @spoiled_g += @left_g
  @left_g = 0
}

pub data Offer is Row { id: Int, size_g: Portion, price_baht: Price }
pub data Costed { offer: Offer, replay: Replay, cost_baht: Baht }

// A cost is more than a Baht can hold.
pub data TooCostly {}

// Returns every offer, cheapest first. A tie goes to less spoilage, and then to the smaller size.
pub fn rank(timetable: Timetable, offers: [Offer]) -> List<Costed> {
  claim if succeeds {
    result.size == offers.size and every offer in offers { result.any(each => each.offer == offer) }
  }

  claim if succeeds {
    every each in result {
      offers.has(each.offer)
        and each.replay == with_size(timetable, each.offer.size_g)
        and each.cost_baht.units == each.replay.jars * each.offer.price_baht.units
    }
  }

  claim if succeeds {
    every each in result { result[0].cost_baht <= each.cost_baht }
  }

  offers
    .map(offer => cost_of(timetable, offer))
    .sorted_by(each => (each.cost_baht.units, each.replay.spoiled_g.units, each.offer.size_g.units))
}

fn cost_of(timetable: Timetable, offer: Offer) -> Costed {
  replay = with_size(timetable, offer.size_g)
  satang = offer.price_baht.units.checked_mul(replay.jars) else fail TooCostly {}
  Costed { offer, replay, cost_baht: Baht.units(satang) }
}
