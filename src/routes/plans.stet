// Directing a class to its containers.
import error
import json { Json }
import server/db { Tx }
import server/http { SignedIn }
import server/verbs { Verbs }
import /src/access
import /src/amounts { Grams }
import /src/days { Day }
import /src/demand { Outstanding }
import /src/plan { Pick, Stock, held, is_usable_and_open, is_usable_and_sealed }
import /src/shelf
import ./timetable { Class }

pub fn add_routes(edit router: http.Router<Text>) {
  router.query("GET /classes/:id/plan", show_plan)
}

data PickView is Json { container_id: Int, station_id: Int, use_by: Day, grams: Grams }

data ProductPlan is Json {
  product_id: Int,
  needed_g: Grams,
  use_open: List<PickView>,
  open_new: List<PickView>,
  short_g: Grams,
}

data ClassPlan is Json { class_id: Int, day: Day, products: List<ProductPlan> }

fn show_plan(_: SignedIn<Text>, edit tx: Tx, id: Int) -> ClassPlan {
  // The reply has a plan for each need that was read, made from the stock of that need's product.
  claim if succeeds {
    last demand.outstanding returned needs
      and result.products.size == needs.size
      and every at, need in needs {
        any shelf.stock_of(_, product_id) returned stocks {
          product_id == need.product_id and result.products[at] == plan_for(need, stocks)
        }
      }
  }

  class = error.found(tx.find<Class>(access.classes(), id))
  if class.day < days.today() {
    fail error.conflict("that class is over", code: "class_over")
  }

  needs = demand.outstanding(edit tx, access.classes().where("id = {id}"))
  products = needs.map(need => plan_for(need, shelf.stock_of(edit tx, need.product_id)))
  ClassPlan { class_id: id, day: class.day, products }
}

spec fn asked(picks: [PickView]) -> Int { picks.sum(pick => pick.grams.units) }

// Someone who follows the pick finds this container, with enough in it.
spec fn leads_to(pick: PickView, stock: Stock, day: Day) -> Bool {
  pick.container_id == stock.id
    and pick.station_id == stock.station_id
    and 0 < pick.grams <= stock.remaining_g
    and day <= pick.use_by
    and pick.use_by == stock.life.opened(day).use_by()
}

fn plan_for(need: Outstanding, stocks: [Stock]) -> ProductPlan {
  spec in_open = held(stocks.filter(stock => is_usable_and_open(stock, need.day)))
  spec in_sealed = held(stocks.filter(stock => is_usable_and_sealed(stock, need.day)))
  claim result.product_id == need.product_id and result.needed_g == need.grams

  // A new jar is never recommended when usable open ones can cover the class.
  claim if in_open >= need.grams.units { result.open_new.is_empty() }
  claim asked(result.use_open) == min(need.grams.units, in_open)
  claim result.short_g.units == max(0, need.grams.units - in_open - in_sealed)
  claim asked(result.use_open) + asked(result.open_new) + result.short_g.units == need.grams.units

  // Nobody is sent to an expired container, or for more than it holds, or to one twice.
  claim every pick in result.use_open {
    any stock in stocks {
      leads_to(pick, stock, need.day) and is_usable_and_open(stock, need.day)
    }
  }

  claim every pick in result.open_new {
    any stock in stocks {
      leads_to(pick, stock, need.day) and is_usable_and_sealed(stock, need.day)
    }
  }

  claim if stocks.all_distinct(stock => stock.id) {
    (result.use_open + result.open_new).all_distinct(pick => pick.container_id)
  }

  chosen = plan.for_class(stocks, need.grams, need.day, need.station_id)
  ProductPlan {
    product_id: need.product_id,
    needed_g: need.grams,
    use_open: chosen.from_open.map(pick => view_of(pick, need.day)),
    open_new: chosen.from_sealed.map(pick => view_of(pick, need.day)),
    short_g: chosen.short_g,
  }
}

// A sealed jar is shown with the date that it'll have once the class has opened it.
fn view_of(pick: Pick, day: Day) -> PickView {
  PickView {
    container_id: pick.stock.id,
    station_id: pick.stock.station_id,
    use_by: pick.stock.life.opened(day).use_by(),
    grams: pick.grams,
  }
}
