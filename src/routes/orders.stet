// Telling the purchaser what to order.
import error
import server/db { Tx }
import server/http
import server/verbs { Verbs }
import /src/access { Employee }
import /src/days { Day }
import /src/demand
import /src/order { Order, Supply }
import /src/shelf
import ./catalog { Product }

pub fn add_routes(edit router: http.Router<Text>) {
  // At worst, the search keeps 40 bytes for each hundredth of a gram in 100 kg, in a growing list.
  router.with(http.Options { memory: 1 << 30 }, group => group.read("GET /order", show_order))
}

data Wanted is http.Query { to: Day, product_id: Int? }

fn show_order(_: Employee, request: http.Request, wanted: Wanted) -> Order {
  today = days.today()
  if wanted.to < today {
    fail error.with_field(error.bad_request("can't be in the past"), "to")
  }

  supplies = db.snapshot(tx => supplies_for(edit tx, wanted, today))
  request.compute(() => order.for_all(supplies, wanted.to))
}

// The products that the classes need, by id.
fn supplies_for(edit tx: Tx, wanted: Wanted, today: Day) -> List<Supply> {
  var needs =
    demand.outstanding(edit tx, access.classes().where("day between {today} and {wanted.to}"))
  if wanted.product_id is some(id) {
    _ = error.check_field("product_id", tx.find<Product>(access.products(), id), "isn't a product")
    needs.retain(need => need.product_id == id)
  }

  by_product = needs.group_by(need => need.product_id)
  by_product.keys().sorted().map(id => Supply {
    product_id: id,
    keeps_days: error.found(tx.find<Product>(access.products(), id)).keeps_days,
    shelf: shelf.stock_of(edit tx, id),
    classes: by_product[id],
    offers: catalog.on_sale(edit tx, id),
  })
}
