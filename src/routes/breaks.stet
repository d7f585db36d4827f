// Term breaks, and what will spoil by the end of one.
import error
import json { Json }
import server/db { Page, Tx }
import server/http { Created, SignedIn }
import server/owned
import server/row
import server/verbs { Verbs }
import /src/access { Instructor }
import /src/days { Day }
import /src/demand
import /src/spoilage { Bought, Forecast, TermBreak, forecast_for }

pub fn add_routes(edit router: http.Router<Text>) {
  router.read("GET /breaks", list_breaks)
  router.change("POST /breaks", add_break)
  router.change("DELETE /breaks/:id", remove_break)
  router.read("GET /breaks/:id/forecast", show_forecast)
}

fn list_breaks(_: SignedIn<Text>, paging: owned.Wanted<200>) -> Page<TermBreak> {
  db.page<TermBreak>(access.breaks(), "first_day, id", paging.page())
}

data NewBreak is Json { first_day: Day, last_day: Day }

fn add_break(instructor: Instructor, edit tx: Tx, new: NewBreak) -> Created<TermBreak> {
  if new.last_day < new.first_day {
    fail error.with_field(error.bad_request("can't be before the first day"), "last_day")
  }

  Created(row.required(tx.execute_one<TermBreak>("""
    insert into {access.breaks_for(instructor)} (first_day, last_day)
    values ({new.first_day}, {new.last_day}) returning *
    """)))
}

fn remove_break(instructor: Instructor, edit tx: Tx, id: Int) {
  tx.must_change("delete from {access.breaks_for(instructor)} where id = {id}")
}

fn show_forecast(_: SignedIn<Text>, request: http.Request, id: Int) -> Forecast {
  today = days.today()
  (term_break, shelf, needs) = db.snapshot(tx => {
    found = error.found(tx.find<TermBreak>(access.breaks(), id))
    if found.last_day < today {
      fail error.conflict("that break is over", code: "break_over")
    }

    in_stock = tx.all<Bought>("""
      select container.*, package.size_g, package.price_baht
      from {access.containers()} join {access.packages()} on package.id = container.package_id
      where container.remaining_g > 0 order by container.id
      """)
    classes = access.classes().where("day between {today} and {found.last_day}")
    (found, in_stock, demand.outstanding(edit tx, classes))
  })

  request.compute(() => forecast_for(term_break, shelf, needs))
}
