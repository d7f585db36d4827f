// Directing a class to its containers.
import error
import json { Json }
import server/db { Tx }
import server/http { SignedIn }
import server/verbs { Verbs }
import /src/access
import /src/amounts { Grams }
import /src/days { Day }
import /src/demand
import /src/plan { Pick }
import /src/shelf
import ./timetable { Class }

pub fn add_routes(edit router: http.Router<Text>) {
  router.query("GET /classes/:id/plan", show_plan)
}

data PickView is Json { container_id: Int, station_id: Int, use_by: Day, grams: Grams }

data ProductPlan is Json {
  product_id: Int,
  needed_g: Grams,
  use_open: List<PickView>,
  open_new: List<PickView>,
  short_g: Grams,
}

data ClassPlan is Json { class_id: Int, day: Day, products: List<ProductPlan> }

// A sealed jar is shown with the date that it'll have once the class has opened it.
fn view_of(pick: Pick, day: Day) -> PickView {
  PickView {
    container_id: pick.stock.id,
    station_id: pick.stock.station_id,
    use_by: pick.stock.life.opened(day).use_by(),
    grams: pick.grams,
  }
}

fn show_plan(_: SignedIn<Text>, edit tx: Tx, id: Int) -> ClassPlan {
  class = error.found(tx.find<Class>(access.classes(), id))
  if class.day < days.today() {
    fail error.conflict("that class is over", code: "class_over")
  }

  needs = demand.outstanding(edit tx, access.classes().where("id = {id}"))
  products = needs.map(need => {
    stock = shelf.stock_of(edit tx, need.product_id)
    chosen = plan.for_class(stock, need.grams, class.day, class.station_id)
    ProductPlan {
      product_id: need.product_id,
      needed_g: need.grams,
      use_open: chosen.from_open.map(pick => view_of(pick, class.day)),
      open_new: chosen.from_sealed.map(pick => view_of(pick, class.day)),
      short_g: chosen.short_g,
    }
  })

  ClassPlan { class_id: id, day: class.day, products }
}
