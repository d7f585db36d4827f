// Logging what was used or spilled, and correcting either.
import error
import json { Json }
import server/db { Tx }
import server/http { Created, SignedIn }
import server/row
import server/verbs { Verbs }
import /src/amounts { Portion, Weight }
import /src/container { History, Mistake }
import /src/days { Day }
import /src/ledger { Entry, Reason }
import /src/shelf { Logged }
import ./dating
import ./query_names
import ./timetable

pub fn add_routes(edit router: http.Router<Text>) {
  router.change("POST /containers/:id/uses", log_use)
  router.change("POST /containers/:id/spills", log_spill)
}

data Use is Json { class_id: Int, grams: Portion }

// The use is dated by its class, so it can be logged late.
fn log_use(
  caller: SignedIn<Text>,
  edit tx: Tx,
  request: http.Request,
  id: Int,
  use: Use,
) -> Created<Logged> {
  // What's sent is saved once, for its class.
  claim shelf.record.calls.size <= 1
  claim if succeeds { shelf.record returned _ }
  claim before shelf.record(_, _, was, now, why, _) {
    now.logged_g == was.container.logged_g + use.grams and why == :used(use.class_id)
  }

  query_names.check_known(request)
  before = shelf.lock(edit tx, caller, id)
  day = error.check_field("class_id", timetable.day_of(edit tx, use.class_id), "isn't a class")
  today = days.today()
  if day > today {
    fail error.conflict("that class hasn't met yet", code: "class_not_held")
  }

  // Most use is for today's class, and no weighing can be from a later day than that. Nor does a
  // use need the container's other uses, so this reads less than `shelf.history_of` would.
  latest = if day < today { ledger.latest_weighing(edit tx, before.id.value) } else { none }
  history = History { latest, discard: shelf.discard_of(edit tx, before) }
  var container = copy before.container
  discard_moved_g = container.use(use.grams, day, history) catch refusal {
    fail shelf.refused(refusal)
  }

  Created(shelf.record(edit tx, caller, before, container, :used(use.class_id), discard_moved_g))
}

data Spill is Json { grams: Portion, on: Day? }

fn log_spill(
  caller: SignedIn<Text>,
  edit tx: Tx,
  request: http.Request,
  id: Int,
  query: dating.Query,
  spill: Spill,
) -> Created<Logged> {
  // What's sent is saved once, for its day.
  claim shelf.record.calls.size <= 1
  claim if succeeds { shelf.record returned _ }
  claim before shelf.record(_, _, was, now, why, _) {
    now.binned_g == was.container.binned_g + spill.grams
      and why is :spilled(day)
      and (query.on is none or query.on == some(day))
      and (spill.on is none or spill.on == some(day))
  }

  query_names.check_known(request)
  today = days.today()
  day = dating.day_sent(query, spill.on, today) else today
  before = shelf.lock(edit tx, caller, id)

  // No weighing is from a later day than today. Midnight may have passed before the lock was taken.
  history = if day == days.today() { History {} } else { shelf.history_of(edit tx, before) }
  var container = copy before.container
  container.spill(spill.grams, day, history) catch refusal { fail shelf.refused(refusal) }
  Created(shelf.record(edit tx, caller, before, container, :spilled(on: day)))
}

pub fn correct_use_or_spill(
  caller: SignedIn<Text>,
  edit tx: Tx,
  entry: Entry,
  grams: Weight,
) -> Logged {
  // The log moves once, by just the difference from what the entry came to.
  claim shelf.record.calls.size <= 1
  claim if succeeds { shelf.record returned _ }
  claim before shelf.record(_, _, was, now, why, discard_moved_g) {
    (why is :use_corrected(corrected, _) | :spill_corrected(corrected, _) and corrected == entry.id)
      and (was.container.is_discarded or discard_moved_g == 0)
      and last ledger.amount_of returned wrong
      and now.logged_g + now.binned_g + wrong
        == was.container.logged_g + was.container.binned_g + grams + discard_moved_g
  }

  before = shelf.lock(edit tx, caller, entry.container_id)
  day = match entry.class_id {
    some(class_id) => row.required(timetable.day_of(edit tx, class_id))
    none => entry.day_of_spill()
  }

  mistake = Mistake { entry_id: entry.id, day, is_use: entry.class_id is not none }
  history = shelf.history_of(edit tx, before)
  by = grams - ledger.amount_of(edit tx, entry)
  var container = copy before.container
  discard_moved_g = container.correct(mistake, by, history) catch refusal {
    fail shelf.refused(refusal)
  }

  reason: Reason = match entry.class_id {
    some(class_id) => :use_corrected(entry.id, class_id)
    none => :spill_corrected(entry.id, on: day)
  }

  shelf.record(edit tx, caller, before, container, reason, discard_moved_g)
}
