// Term breaks, and what will spoil by the end of one.
import error
import json { Json }
import sql { Row }
import server/db { Page, Tx }
import server/http { Created, SignedIn }
import server/owned
import server/row
import server/verbs { Verbs }
import /src/access { Instructor }
import /src/amounts { Baht, Grams, Portion, Price }
import /src/days { Day }
import /src/demand { Outstanding }
import /src/forecast
import /src/plan { Stock }

pub fn add_routes(edit router: http.Router<Text>) {
  router.read("GET /breaks", list_breaks)
  router.change("POST /breaks", add_break)
  router.change("DELETE /breaks/:id", remove_break)
  router.read("GET /breaks/:id/forecast", show_forecast)
}

data TermBreak is Json, Row { id: Int, first_day: Day, last_day: Day }

fn list_breaks(_: SignedIn<Text>, paging: owned.Wanted<200>) -> Page<TermBreak> {
  db.page<TermBreak>(access.breaks(), "first_day, id", paging.page())
}

data NewBreak is Json { first_day: Day, last_day: Day }

fn add_break(instructor: Instructor, edit tx: Tx, new: NewBreak) -> Created<TermBreak> {
  if new.last_day < new.first_day {
    fail error.with_field(error.bad_request("can't be before the first day"), "last_day")
  }

  Created(row.required(tx.execute_one<TermBreak>("""
    insert into {access.breaks_for(instructor)} (first_day, last_day)
    values ({new.first_day}, {new.last_day}) returning *
    """)))
}

fn remove_break(instructor: Instructor, edit tx: Tx, id: Int) {
  tx.must_change("delete from {access.breaks_for(instructor)} where id = {id}")
}

data Loss is Json {
  container_id: Int,
  product_id: Int,
  station_id: Int,
  use_by: Day,
  grams: Grams,
  value_baht: Baht,
}

data Losses is Json { value_baht: Baht = 0, containers: List<Loss> = [] }
data Shortage is Json { product_id: Int, grams: Grams }

data Forecast is Json {
  spoils_before_break: Losses = Losses {},
  spoils_over_break: Losses = Losses {},
  shortages: List<Shortage> = [],
}

// A container, with the package that its contents were bought in.
data Bought is Row { stock: Stock, product_id: Int, size_g: Portion, price_baht: Price }

fn show_forecast(_: SignedIn<Text>, request: http.Request, id: Int) -> Forecast {
  today = days.today()
  (term_break, shelf, needs) = db.snapshot(tx => {
    found = error.found(tx.find<TermBreak>(access.breaks(), id))
    if found.last_day < today {
      fail error.conflict("that break is over", code: "break_over")
    }

    in_stock = tx.all<Bought>("""
      select container.*, package.size_g, package.price_baht
      from {access.containers()} join {access.packages()} on package.id = container.package_id
      where container.remaining_g > 0 order by container.id
      """)
    classes = access.classes().where("day between {today} and {found.last_day}")
    (found, in_stock, demand.outstanding(edit tx, classes))
  })

  request.compute(() => forecast_for(term_break, shelf, needs))
}

fn forecast_for(term_break: TermBreak, shelf: [Bought], needs: [Outstanding]) -> Forecast {
  var by_product = Map<Int, (List<Stock>, List<Outstanding>)>()
  for bought in shelf {
    by_product.get_or_insert(bought.product_id, ([], [])).0.push(bought.stock)
  }

  for need in needs {
    by_product.get_or_insert(need.product_id, ([], [])).1.push(need)
  }

  var left = List<Stock>(), result = Forecast {}
  for product_id, (stock, classes) in by_product {
    outlook = forecast.after_classes(stock, classes)
    left.extend(outlook.left)
    if outlook.short_g > 0 {
      result.shortages.push(Shortage { product_id, grams: outlook.short_g })
    }
  }

  by_id = Map.of(shelf, bought => (bought.stock.id, bought))
  for stock in forecast.spoiled_after(left, term_break.last_day) {
    loss = loss_of(stock, by_id.get(stock.id) else panic("what's left was on the shelf"))
    is_before = loss.use_by < term_break.first_day
    edit losses = if is_before { result.spoils_before_break } else { result.spoils_over_break }
    losses.value_baht += loss.value_baht
    losses.containers.push(loss)
  }

  result
}

fn loss_of(left: Stock, bought: Bought) -> Loss {
  Loss {
    container_id: left.id,
    product_id: bought.product_id,
    station_id: left.station_id,
    use_by: left.life.use_by(),
    grams: left.remaining_g,
    value_baht: Baht(bought.price_baht)
        .mul_div(left.remaining_g.units, bought.size_g.units, :half_up)
      else panic("a container holds no more than its package"),
  }
}
