// The class timetable, with what each class is expected to need.
import error
import json { Json }
import sql { Row }
import time { TimeOfDay }
import server/db { Page, Tx }
import server/http { Created, SignedIn }
import server/owned
import server/row
import server/row_ids { Id }
import server/verbs { Verbs }
import /src/access { Classes, Instructor }
import /src/amounts { Portion }
import /src/days { Day }
import /src/ledger
import /src/names { Name }
import ./stations

pub fn add_routes(edit router: http.Router<Text>) {
  router.query("GET /classes", list_classes)
  router.change("POST /classes", add_class)
  router.change("PUT /classes/:id", replace_class)
  router.change("DELETE /classes/:id", cancel_class)
}

// One meeting of a course, in Thai time.
pub data Class is Row {
  id: Id<Classes>,
  title: Text,
  station_id: Int,
  day: Day,
  starts_at: TimeOfDay,
}

pub fn day_of(edit tx: Tx, class_id: Int) -> Day? {
  tx.find<Class>(access.classes(), class_id)?.day
}

// How much of a product the whole class needs.
data Need is Json, Row { product_id: Int, grams: Portion }
data ClassNeed is Row { class_id: Int, need: Need }

data ClassView is Json {
  id: Id<Classes>,
  title: Text,
  station_id: Int,
  day: Day,
  starts_at: TimeOfDay,
  needs: List<Need>,
}

fn Class.view(self, needs: [Need]) -> ClassView {
  ClassView {
    id: @id,
    title: @title,
    station_id: @station_id,
    day: @day,
    starts_at: @starts_at,
    needs: needs.sorted_by(need => need.product_id),
  }
}

data Filter is http.Query { from: Day?, to: Day? }

fn list_classes(
  _: SignedIn<Text>,
  edit tx: Tx,
  filter: Filter,
  paging: owned.Wanted<200>,
) -> Page<ClassView> {
  var rows = access.classes()
  if filter.from is some(from) { rows = rows.where("day >= {from}") }
  if filter.to is some(to) { rows = rows.where("day <= {to}") }
  page = tx.page<Class>(rows, "day, starts_at, id", paging.page())
  ids = page.items.map(class => class.id.value)
  var needs = Map<Int, List<Need>>()
  for found in tx.all<ClassNeed>("select * from {access.needs()} where class_id = any({ids})") {
    needs.get_or_insert(found.class_id, []).push(found.need)
  }

  items = page.items.map(class => class.view(needs.get_or_insert(class.id.value, [])))
  Page { items, next: page.next }
}

type Needs = List<Need> where it.size <= 100, "can list up to 100 products"

data NewClass is Json { title: Name, station_id: Int, day: Day, starts_at: TimeOfDay, needs: Needs }

fn NewClass.check_references(self, edit tx: Tx) {
  stations.check_exists(edit tx, @station_id)
  ids = @needs.map(need => need.product_id)
  known = tx.all<Int>("select id from {access.products()} where id = any({ids})")
  if known.size != ids.size {
    fail error.with_field(error.bad_request("must name known products, once each"), "needs")
  }
}

fn save_needs(edit tx: Tx, instructor: Instructor, class: Class, needs: [Need]) {
  rows = needs.map(need => ClassNeed { class_id: class.id.value, need })
  _ = tx.insert_all(access.needs_for(instructor), rows)
}

fn add_class(instructor: Instructor, edit tx: Tx, new: NewClass) -> Created<ClassView> {
  new.check_references(edit tx)
  class = row.required(tx.execute_one<Class>("""
    insert into {access.classes_for(instructor)} (title, station_id, day, starts_at)
    values ({new.title}, {new.station_id}, {new.day}, {new.starts_at}) returning *
    """))
  save_needs(edit tx, instructor, class, new.needs)
  Created(class.view(new.needs))
}

// Logged use is dated by its class, and was checked against each container's expiry for that day.
fn check_has_no_use(edit tx: Tx, id: Int) {
  if ledger.names_class(edit tx, id) {
    fail error.conflict("use has been logged for that class", code: "has_use")
  }
}

fn replace_class(instructor: Instructor, edit tx: Tx, id: Int, new: NewClass) -> ClassView {
  before = error.found(tx.find_for_update<Class>(access.classes_for(instructor), id))
  new.check_references(edit tx)
  if new.day != before.day { check_has_no_use(edit tx, id) }
  after = Class {
    id: before.id,
    title: new.title,
    station_id: new.station_id,
    day: new.day,
    starts_at: new.starts_at,
  }

  tx.save(access.classes_for(instructor), before, after)
  tx.execute("delete from {access.needs_for(instructor)} where class_id = {id}")
  save_needs(edit tx, instructor, after, new.needs)
  after.view(new.needs)
}

fn cancel_class(instructor: Instructor, edit tx: Tx, id: Int) {
  check_has_no_use(edit tx, id)
  tx.must_change("delete from {access.classes_for(instructor)} where id = {id}")
}
