// Logging what happens to a container's contents.
import error
import json { Json }
import server/db { Page, Tx }
import server/http { Created, SignedIn }
import server/owned
import server/row
import server/verbs { Verbs }
import /src/access { Instructor }
import /src/amounts { Grams, Portion, Weight }
import /src/container { History, Mistake }
import /src/days { Day }
import /src/ledger { Entry, Reason }
import /src/shelf { ContainerView, Labels, Logged, Shelved }
import ./dating
import ./query_names
import ./stations
import ./timetable

pub fn add_routes(edit router: http.Router<Text>) {
  router.query("GET /containers/:id/entries", list_entries)
  router.change("POST /containers/:id/uses", log_use)
  router.change("POST /containers/:id/spills", log_spill)
  router.change("POST /containers/:id/discard", discard)
  router.change("POST /containers/:id/decant", decant)
  router.change("POST /containers/:id/weighings", weigh)
  router.change("POST /entries/:id/corrections", correct)
}

fn list_entries(_: SignedIn<Text>, edit tx: Tx, id: Int, paging: owned.Wanted<200>) -> Page<Entry> {
  _ = error.found(tx.find<Shelved>(access.containers(), id))
  tx.page<Entry>(access.entries().where("container_id = {id}"), "id", paging.page())
}

data Use is Json { class_id: Int, grams: Portion }

// The use is dated by its class, so it can be logged late.
fn log_use(
  caller: SignedIn<Text>,
  edit tx: Tx,
  request: http.Request,
  id: Int,
  use: Use,
) -> Created<Logged> {
  // What's sent is saved once, for its class.
  claim shelf.record.calls.size <= 1
  claim if succeeds { shelf.record returned _ }
  claim before shelf.record(_, _, was, now, why, _) {
    now.logged_g == was.container.logged_g + use.grams and why == :used(use.class_id)
  }

  query_names.check_known(request)
  before = shelf.lock(edit tx, caller, id)
  day = error.check_field("class_id", timetable.day_of(edit tx, use.class_id), "isn't a class")
  today = days.today()
  if day > today {
    fail error.conflict("that class hasn't met yet", code: "class_not_held")
  }

  // Most use is for today's class, and no weighing can be from a later day than that.
  latest = if day < today { ledger.latest_weighing(edit tx, before.id.value) } else { none }
  history = History { latest, discard: shelf.discard_of(edit tx, before) }
  var container = copy before.container
  discard_moved_g = container.use(use.grams, day, history) catch refusal {
    fail shelf.refused(refusal)
  }

  Created(shelf.record(edit tx, caller, before, container, :used(use.class_id), discard_moved_g))
}

data Spill is Json { grams: Portion, on: Day? }

fn log_spill(
  caller: SignedIn<Text>,
  edit tx: Tx,
  request: http.Request,
  id: Int,
  query: dating.Query,
  spill: Spill,
) -> Created<Logged> {
  // What's sent is saved once, for its day.
  claim shelf.record.calls.size <= 1
  claim if succeeds { shelf.record returned _ }
  claim before shelf.record(_, _, was, now, why, _) {
    now.binned_g == was.container.binned_g + spill.grams
      and why is :spilled(day)
      and (query.on is none or query.on == some(day))
      and (spill.on is none or spill.on == some(day))
  }

  query_names.check_known(request)
  today = days.today()
  day = dating.day_sent(query, spill.on, today) else today
  before = shelf.lock(edit tx, caller, id)

  // No weighing is from a later day than today. Midnight may have passed before the lock was taken.
  history = if day == days.today() { History {} } else { shelf.history_of(edit tx, before) }
  var container = copy before.container
  container.spill(spill.grams, day, history) catch refusal { fail shelf.refused(refusal) }
  Created(shelf.record(edit tx, caller, before, container, :spilled(on: day)))
}

fn discard(
  instructor: Instructor,
  edit tx: Tx,
  request: http.Request,
  id: Int,
  query: dating.Query,
  body: http.Body,
  dated: http.Later<dating.Dated>,
) -> Created<Logged> {
  query_names.check_known(request)
  before = shelf.lock(edit tx, instructor.caller, id)

  // An opening says what's wrong with its body, but a discard has one sentence for every fault.
  in_body = dating.day_in(body, dated) catch _ {
    fail error.bad_request("the body has to be a JSON object, with nothing but a date in `on`")
  }

  dating.check_is_today(query, in_body, days.today())
  var container = copy before.container
  container.discard() catch refusal { fail shelf.refused(refusal) }
  Created(shelf.record(edit tx, instructor.caller, before, container, :discarded))
}

// `into` is a pot to top up. Otherwise a new one is filled, which stays at its source's station
// unless another is given. `tare_g` is the empty pot.
data Pouring is Json { grams: Portion, into: Int?, station_id: Int?, tare_g: Weight? }

// Returns the pot.
fn decant(
  caller: SignedIn<Text>,
  edit tx: Tx,
  request: http.Request,
  id: Int,
  query: dating.Query,
  pouring: Pouring,
) -> Created<ContainerView> {
  query_names.check_known(request)
  if pouring.into is some(pot_id) {
    if pouring.station_id is not none or pouring.tare_g is not none {
      fail error.with_field(error.bad_request("can't go with `station_id` or `tare_g`"), "into")
    }

    return Created(top_up(caller, edit tx, id, pot_id, query, pouring.grams))
  }

  before = shelf.lock(edit tx, caller, id)
  station_id = pouring.station_id else before.labels.station_id
  stations.check_exists(edit tx, station_id)
  today = day_of_pouring(query)
  var source = copy before.container
  pot = source.decant(pouring.grams, today, pouring.tare_g) catch refusal {
    fail shelf.refused(refusal)
  }

  poured_out = shelf.record(edit tx, caller, before, source, :poured_out)
  labels = Labels { ..before.labels, poured_from: id, station_id, is_delivered: false }
  Created(shelf.add(edit tx, caller, labels, pot, :poured_in(poured_out.entry_id)).view(today))
}

// Pouring opens a sealed jar, which would expire late if an earlier day were ignored.
fn day_of_pouring(query: dating.Query) -> Day {
  today = days.today()
  dating.check_is_today(query, in_body: none, today, words: "can only be today, for a pouring")
  today
}

fn top_up(
  caller: SignedIn<Text>,
  edit tx: Tx,
  source_id: Int,
  pot_id: Int,
  query: dating.Query,
  grams: Portion,
) -> ContainerView {
  // The grams are recorded once as leaving the source and once as entering the pot, and no other
  // total changes.
  claim shelf.record.calls.size <= 2
  claim if succeeds {
    (any shelf.record(_, _, was, _, why, _) returned _ {
      was.id.value == source_id and why is :poured_out
    })
      and any shelf.record(_, _, was, _, why, _) returned _ {
        was.id.value == pot_id and why is :poured_in(_)
      }
  }

  claim before shelf.record(_, _, was, now, why, _) {
    by = if why is :poured_in(_) { Grams(grams) } else { -Grams(grams) }
    ledger.change_between(was.container, now) == ledger.Change { contents_g: by }
  }

  // Product only moves between containers that were found to come from one jar.
  claim before shelf.record(_, _, _, _, _, _) {
    any shelf.jar_of(_, asked) returned jar {
      asked == source_id and shelf.jar_of(_, pot_id) returned jar
    }
  }

  if pot_id == source_id {
    fail error.with_field(error.bad_request("can't be the source itself"), "into")
  }

  (from, found) = shelf.lock_both(edit tx, caller, source_id, pot_id)
  into = error.check_field("into", found, "isn't a container")
  today = day_of_pouring(query)
  if into.labels.poured_from is none {
    fail error.conflict("only a pot can be topped up", code: "not_a_pot")
  }

  if into.labels.product_id != from.labels.product_id {
    fail error.conflict("that pot holds another product", code: "other_product")
  }

  var source = copy from.container, pot = copy into.container
  pot.top_up(edit source, grams, today) catch refusal { fail shelf.refused(refusal) }

  // Two jars with the same dates part when either's opening is corrected, and a pot follows one.
  if shelf.jar_of(edit tx, source_id) != shelf.jar_of(edit tx, pot_id) {
    fail shelf.refused(:other_jar)
  }

  poured_out = shelf.record(edit tx, caller, from, source, :poured_out)
  shelf.record(edit tx, caller, into, pot, :poured_in(poured_out.entry_id)).container
}

data Reading is Json { gross_g: Weight, tare_g: Weight?, on: Day? }

fn weigh(
  instructor: Instructor,
  edit tx: Tx,
  request: http.Request,
  id: Int,
  query: dating.Query,
  reading: Reading,
) -> Created<Logged> {
  query_names.check_known(request)
  before = shelf.lock(edit tx, instructor.caller, id)
  dating.check_is_today(query, reading.on, days.today())
  var container = copy before.container
  container.weigh(reading.gross_g, reading.tare_g) catch refusal { fail shelf.refused(refusal) }
  Created(shelf.record(edit tx, instructor.caller, before, container, :weighed))
}

// What a use, a spill or a pouring should have been, which is 0 if it never happened.
data Correction is Json { grams: Weight }

fn correct(
  caller: SignedIn<Text>,
  edit tx: Tx,
  request: http.Request,
  id: Int,
  right: Correction,
) -> Created<Logged> {
  // What was sent is handed on once, with the entry that was read for the path's number.
  claim correct_use_or_spill.calls.size + correct_pouring.calls.size <= 1
  claim if succeeds {
    last ledger.find(_, id) returned some(entry)
      and (correct_use_or_spill(_, _, entry, right.grams) returned _
        or correct_pouring(_, _, entry, right.grams) returned _)
  }

  query_names.check_known(request)
  entry = error.found(ledger.find(edit tx, id))
  if not access.may_correct(caller, entry.account_id) {
    fail error.forbidden("only an instructor may correct someone else's entry")
  }

  match entry.kind {
    :used | :spilled => Created(correct_use_or_spill(caller, edit tx, entry, right.grams))
    :poured_out | :poured_in => Created(correct_pouring(caller, edit tx, entry, right.grams))
    else => fail error.conflict(
      "only a use, a spill or a pouring can be corrected",
      code: "not_correctable",
    )
  }
}

fn correct_use_or_spill(
  caller: SignedIn<Text>,
  edit tx: Tx,
  entry: Entry,
  grams: Weight,
) -> Logged {
  // The log moves once, by just the difference from what the entry came to.
  claim shelf.record.calls.size <= 1
  claim if succeeds { shelf.record returned _ }
  claim before shelf.record(_, _, was, now, why, discard_moved_g) {
    (why is :use_corrected(corrected, _) | :spill_corrected(corrected, _) and corrected == entry.id)
      and (was.container.is_discarded or discard_moved_g == 0)
      and last ledger.amount_of returned wrong
      and now.logged_g + now.binned_g + wrong
        == was.container.logged_g + was.container.binned_g + grams + discard_moved_g
  }

  before = shelf.lock(edit tx, caller, entry.container_id)
  day = match entry.class_id {
    some(class_id) => row.required(timetable.day_of(edit tx, class_id))
    none => entry.day_of_spill()
  }

  mistake = Mistake { entry_id: entry.id, day, is_use: entry.class_id is not none }
  history = shelf.history_of(edit tx, before)
  by = grams - ledger.amount_of(edit tx, entry)
  var container = copy before.container
  discard_moved_g = container.correct(mistake, by, history) catch refusal {
    fail shelf.refused(refusal)
  }

  reason: Reason = match entry.class_id {
    some(class_id) => :use_corrected(entry.id, class_id)
    none => :spill_corrected(entry.id, on: day)
  }

  shelf.record(edit tx, caller, before, container, reason, discard_moved_g)
}

// Returns the named entry's container. If either half is refused, the transaction undoes the other.
fn correct_pouring(caller: SignedIn<Text>, edit tx: Tx, named: Entry, grams: Weight) -> Logged {
  // Each half is recorded once. The named one comes to what was sent, and what its container gains,
  // the other loses.
  claim shelf.record.calls.size <= 2
  claim if succeeds {
    last ledger.other_half returned some(other)
      and any shelf.record(_, _, was, now, why, _) returned _ {
        by = now.contents_g - was.container.contents_g
        was.id.value == named.container_id
          and why == :pouring_corrected(named.id)
          and (any ledger.amount_of(_, entry) returned wrong {
            entry == named
              and wrong + by == if named.kind is :poured_in { Grams(grams) } else { -Grams(grams) }
          })
          and any shelf.record(_, _, other_was, other_now, other_why, _) returned _ {
            other_was.id.value == other.container_id
              and other_why == :pouring_corrected(other.id)
              and other_now.contents_g == other_was.container.contents_g - by
          }
      }
  }

  other = ledger.other_half(edit tx, named)
    else fail error.conflict("that pouring is too old to be corrected", code: "not_correctable")
  (own, others) = shelf.lock_both(edit tx, caller, named.container_id, other.container_id)
  gained = if named.kind is :poured_in { Grams(grams) } else { -Grams(grams) }
  by = gained - ledger.amount_of(edit tx, named)
  logged = correct_half(caller, edit tx, own, named.id, by)
  _ = correct_half(caller, edit tx, row.required(others), other.id, -by)
  logged
}

fn correct_half(
  caller: SignedIn<Text>,
  edit tx: Tx,
  before: Shelved,
  entry_id: Int,
  by: Grams,
) -> Logged {
  history = shelf.history_of(edit tx, before)
  var container = copy before.container
  discard_moved_g = container.correct_pouring(entry_id, by, history) catch refusal {
    fail shelf.refused(refusal)
  }

  shelf.record(edit tx, caller, before, container, :pouring_corrected(entry_id), discard_moved_g)
}
