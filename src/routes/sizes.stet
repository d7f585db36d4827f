// Telling the purchaser which size of a product to buy.
import error
import json { Json }
import server/db
import server/http
import server/verbs { Verbs }
import /src/access { Employee }
import /src/amounts { Baht, Grams }
import /src/days { Day }
import /src/demand
import /src/replay { Costed, Offer, Replay, Timetable }
import ./catalog { Product }

pub fn add_routes(edit router: http.Router<Text>) {
  router.read("GET /products/:id/sizes", compare_sizes)
}

// What's replayed: the use that was logged, or for a term to come, what the classes should need.
type Basis = used | planned

data Period is http.Query { from: Day, to: Day, basis: Basis = :used }

type BahtPerGram = Decimal(4)

data SizeView is Json {
  package_id: Int,
  size_g: Grams,
  price_baht: Baht,
  jars: Int,
  cost_baht: Baht,
  baht_per_gram_used: BahtPerGram,
  spoiled_g: Grams,
  left_g: Grams,
}

data Advice { used_g: Grams, cheapest_package_id: Int?, sizes: List<SizeView> }
Advice is Json { writes_null = true }

fn compare_sizes(_: Employee, request: http.Request, id: Int, period: Period) -> Advice {
  if period.to < period.from {
    fail error.with_field(error.bad_request("can't be before `from`"), "to")
  }

  (timetable, offers) = db.snapshot(tx => {
    product = error.found(tx.find<Product>(access.products(), id))
    by_day = match period.basis {
      :used => demand.used(edit tx, id, period.from, period.to)
      :planned => demand.planned(edit tx, id, period.from, period.to)
    }

    on_sale = catalog.on_sale(edit tx, id)
    (Timetable { days: by_day, last_day: period.to, keeps_days: product.keeps_days }, on_sale)
  })

  request.compute(() => advise(timetable, offers))
}

// If nothing was used, there's nothing to choose a size by.
fn advise(timetable: Timetable, offers: [Offer]) -> Advice {
  claim if succeeds {
    (result.cheapest_package_id is none)
      == (offers.is_empty() or timetable.days.sum(day => day.grams.units) == 0)
  }

  // No other size would have cost the purchaser less than the one that's named.
  claim if succeeds and result.cheapest_package_id is some(id) {
    any named in offers {
      named.id == id and every other in offers {
        replay.with_size(timetable, named.size_g).jars * named.price_baht.units
          <= replay.with_size(timetable, other.size_g).jars * other.price_baht.units
      }
    }
  }

  claim if succeeds and result.cheapest_package_id is some(id) {
    result.sizes.size == offers.size
      and result.sizes[0].package_id == id
      and every size in result.sizes { result.sizes[0].cost_baht <= size.cost_baht }
  }

  // Each size is shown with its own replay's figures.
  claim if succeeds {
    result.used_g.units == timetable.days.sum(day => day.grams.units)
  }

  claim if succeeds {
    every size in result.sizes {
      any offer in offers {
        (size.package_id, size.size_g, size.price_baht)
            == (offer.id, offer.size_g, offer.price_baht)
          and size.cost_baht.units == size.jars * offer.price_baht.units
          and Replay { jars: size.jars, spoiled_g: size.spoiled_g, left_g: size.left_g }
            == replay.with_size(timetable, offer.size_g)
      }
    }
  }

  used_g = timetable.days.sum(day => Grams(day.grams))
  if used_g == 0 {
    return Advice { used_g, cheapest_package_id: none, sizes: [] }
  }

  ranked = replay.rank(timetable, offers) catch _ {
    fail error.new(422, "a size costs too much to add up", code: "too_costly")
  }

  sizes = ranked.map(costed => view_of(costed, used_g))
  Advice { used_g, cheapest_package_id: sizes.first()?.package_id, sizes }
}

fn view_of(costed: Costed, used_g: Grams) -> SizeView {
  SizeView {
    package_id: costed.offer.id,
    size_g: costed.offer.size_g,
    price_baht: costed.offer.price_baht,
    jars: costed.replay.jars,
    cost_baht: costed.cost_baht,
    baht_per_gram_used: BahtPerGram.from_ratio(costed.cost_baht.units, used_g.units, :half_up)
      else panic("some was used, and at least a hundredth of a gram from each jar"),
    spoiled_g: costed.replay.spoiled_g,
    left_g: costed.replay.left_g,
  }
}
