// Logging what happens to a container's contents.
import error
import json { Json }
import server/db { Page, Tx }
import server/http { Created, SignedIn }
import server/owned
import server/row
import server/verbs { Verbs }
import /src/access { Instructor }
import /src/amounts { Grams, Portion, Weight }
import /src/container { is_already_weighed }
import /src/days
import /src/ledger { Entry, Reason }
import /src/shelf { ContainerView, Labels, Logged, Shelved }
import ./stations
import ./timetable { Class }

pub fn add_routes(edit router: http.Router<Text>) {
  router.query("GET /containers/:id/entries", list_entries)
  router.change("POST /containers/:id/uses", log_use)
  router.change("POST /containers/:id/spills", log_spill)
  router.change("POST /containers/:id/discard", discard)
  router.change("POST /containers/:id/decant", decant)
  router.change("POST /containers/:id/weighings", weigh)
  router.change("POST /entries/:id/corrections", correct)
}

fn list_entries(_: SignedIn<Text>, edit tx: Tx, id: Int, paging: owned.Wanted<200>) -> Page<Entry> {
  _ = error.found(tx.find<Shelved>(access.containers(), id))
  tx.page<Entry>(access.entries().where("container_id = {id}"), "id", paging.page())
}

data Use is Json { class_id: Int, grams: Portion }

// The use is dated by its class, so it can be logged late.
fn log_use(caller: SignedIn<Text>, edit tx: Tx, id: Int, use: Use) -> Created<Logged> {
  before = shelf.lock(edit tx, caller, id)
  found = tx.find<Class>(access.classes(), use.class_id)
  class = error.check_field("class_id", found, "isn't a class")
  today = days.today()
  if class.day > today {
    fail error.conflict("that class hasn't met yet", code: "class_not_held")
  }

  // Most use is for today's class, and no weighing can be from a later day than that.
  weighed_on = if class.day < today { ledger.last_weighed_on(edit tx, id) } else { none }
  var container = copy before.container
  container.use(use.grams, class.day, weighed_on) catch refusal { fail shelf.refused(refusal) }
  reason = Reason { kind: :used, class_id: use.class_id }
  Created(shelf.record(edit tx, caller, before, container, reason))
}

data Spill is Json { grams: Portion }

fn log_spill(caller: SignedIn<Text>, edit tx: Tx, id: Int, spill: Spill) -> Created<Logged> {
  before = shelf.lock(edit tx, caller, id)
  var container = copy before.container
  container.spill(spill.grams) catch refusal { fail shelf.refused(refusal) }
  Created(shelf.record(edit tx, caller, before, container, Reason { kind: :spilled }))
}

fn discard(instructor: Instructor, edit tx: Tx, id: Int) -> Created<Logged> {
  before = shelf.lock(edit tx, instructor.caller, id)
  var container = copy before.container
  container.discard() catch refusal { fail shelf.refused(refusal) }
  Created(shelf.record(edit tx, instructor.caller, before, container, Reason { kind: :discarded }))
}

// The pot stays at its source's station, unless another is given. `tare_g` is the empty pot.
data Pouring is Json { grams: Portion, station_id: Int?, tare_g: Weight? }

// Returns the new pot. Pots aren't topped up, since a mixture would have two sets of dates.
fn decant(
  caller: SignedIn<Text>,
  edit tx: Tx,
  id: Int,
  pouring: Pouring,
) -> Created<ContainerView> {
  before = shelf.lock(edit tx, caller, id)
  station_id = pouring.station_id else before.labels.station_id
  stations.check_exists(edit tx, station_id)
  today = days.today()
  var source = copy before.container
  pot = source.decant(pouring.grams, today, pouring.tare_g) catch refusal {
    fail shelf.refused(refusal)
  }

  _ = shelf.record(edit tx, caller, before, source, Reason { kind: :poured_out })
  labels = Labels { ..before.labels, poured_from: id, station_id }
  Created(shelf.add(edit tx, caller, labels, pot).view(today))
}

data Reading is Json { gross_g: Weight, tare_g: Weight? }

fn weigh(instructor: Instructor, edit tx: Tx, id: Int, reading: Reading) -> Created<Logged> {
  before = shelf.lock(edit tx, instructor.caller, id)
  var container = copy before.container
  container.weigh(reading.gross_g, reading.tare_g) catch refusal { fail shelf.refused(refusal) }
  Created(shelf.record(edit tx, instructor.caller, before, container, Reason { kind: :weighed }))
}

// What a use or a spill should have been, which is 0 if it never happened.
data Correction is Json { grams: Weight }

fn correct(caller: SignedIn<Text>, edit tx: Tx, id: Int, right: Correction) -> Created<Logged> {
  entry = error.found(tx.find<Entry>(access.entries(), id))
  if not access.may_correct(caller, entry.account_id) {
    fail error.forbidden("only an instructor may correct someone else's entry")
  }

  if entry.kind is not :used | :spilled {
    fail error.conflict("only a use or a spill can be corrected", code: "not_correctable")
  }

  before = shelf.lock(edit tx, caller, entry.container_id)
  by = right.grams - ledger.amount_of(edit tx, entry)
  (use, spill) = if entry.kind is :used { (by, Grams(0)) } else { (Grams(0), by) }
  is_measured = has_scale_seen(edit tx, entry)
  var container = copy before.container
  container.correct(use, spill, is_measured) catch refusal { fail shelf.refused(refusal) }
  reason = Reason { kind: :corrected, class_id: entry.class_id, corrects: id }
  Created(shelf.record(edit tx, caller, before, container, reason))
}

// Whether the container was weighed after a use or a spill was logged, or after the use's day.
fn has_scale_seen(edit tx: Tx, entry: Entry) -> Bool {
  if ledger.is_weighed_since(edit tx, entry) { return true }
  class_id = entry.class_id else return false
  class = row.required(tx.find<Class>(access.classes(), class_id))
  is_already_weighed(class.day, ledger.last_weighed_on(edit tx, entry.container_id))
}
