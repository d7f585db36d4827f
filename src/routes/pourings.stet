// Pouring from a container, into a new pot or one that's topped up, and correcting what was poured.
import error
import json { Json }
import server/db { Tx }
import server/http { Created, SignedIn }
import server/row
import server/verbs { Verbs }
import /src/amounts { Grams, Portion, Weight }
import /src/days { Day }
import /src/ledger { Entry }
import /src/shelf { ContainerView, Labels, Logged, Shelved }
import ./dating
import ./query_names
import ./stations

pub fn add_routes(edit router: http.Router<Text>) {
  router.change("POST /containers/:id/decant", decant)
}

// `into` is a pot to top up. Otherwise a new one is filled, which stays at its source's station
// unless another is given. `tare_g` is the empty pot.
data Pouring is Json { grams: Portion, into: Int?, station_id: Int?, tare_g: Weight? }

// Returns the pot.
fn decant(
  caller: SignedIn<Text>,
  edit tx: Tx,
  request: http.Request,
  id: Int,
  query: dating.Query,
  pouring: Pouring,
) -> Created<ContainerView> {
  query_names.check_known(request)
  if pouring.into is not none and (pouring.station_id is not none or pouring.tare_g is not none) {
    fail error.with_field(error.bad_request("can't go with `station_id` or `tare_g`"), "into")
  }

  match pouring.into {
    none => Created(fill_new_pot(caller, edit tx, id, query, pouring))
    some(pot_id) => Created(top_up(caller, edit tx, id, pot_id, query, pouring.grams))
  }
}

fn fill_new_pot(
  caller: SignedIn<Text>,
  edit tx: Tx,
  source_id: Int,
  query: dating.Query,
  pouring: Pouring,
) -> ContainerView {
  before = shelf.lock(edit tx, caller, source_id)
  station_id = pouring.station_id else before.labels.station_id
  stations.check_exists(edit tx, station_id)
  today = day_of_pouring(query)
  var source = copy before.container
  pot = source.decant(pouring.grams, today, pouring.tare_g) catch refusal {
    fail shelf.refused(refusal)
  }

  poured_out = shelf.record(edit tx, caller, before, source, :poured_out)
  labels = Labels { ..before.labels, poured_from: source_id, station_id, is_delivered: false }
  shelf.add(edit tx, caller, labels, pot, :poured_in(poured_out.entry_id)).view(today)
}

fn top_up(
  caller: SignedIn<Text>,
  edit tx: Tx,
  source_id: Int,
  pot_id: Int,
  query: dating.Query,
  grams: Portion,
) -> ContainerView {
  // The grams are recorded once as leaving the source and once as entering the pot, and no other
  // total changes.
  claim shelf.record.calls.size <= 2
  claim if succeeds {
    (any shelf.record(_, _, was, _, why, _) returned _ {
      was.id.value == source_id and why is :poured_out
    })
      and any shelf.record(_, _, was, _, why, _) returned _ {
        was.id.value == pot_id and why is :poured_in(_)
      }
  }

  claim before shelf.record(_, _, was, now, why, _) {
    by = if why is :poured_in(_) { Grams(grams) } else { -Grams(grams) }
    ledger.change_between(was.container, now) == ledger.Change { contents_g: by }
  }

  // Product only moves between containers that were found to come from one jar.
  claim before shelf.record(_, _, _, _, _, _) {
    any shelf.jar_of(_, asked) returned jar {
      asked == source_id and shelf.jar_of(_, pot_id) returned jar
    }
  }

  if pot_id == source_id {
    fail error.with_field(error.bad_request("can't be the source itself"), "into")
  }

  (from, found) = shelf.lock_both(edit tx, caller, source_id, pot_id)
  into = error.check_field("into", found, "isn't a container")
  today = day_of_pouring(query)
  if into.labels.poured_from is none {
    fail error.conflict("only a pot can be topped up", code: "not_a_pot")
  }

  if into.labels.product_id != from.labels.product_id {
    fail error.conflict("that pot holds another product", code: "other_product")
  }

  var source = copy from.container, pot = copy into.container
  pot.top_up(edit source, grams, today) catch refusal { fail shelf.refused(refusal) }

  // Two jars with the same dates part when either's opening is corrected, and a pot follows one.
  if shelf.jar_of(edit tx, source_id) != shelf.jar_of(edit tx, pot_id) {
    fail shelf.refused(:other_jar)
  }

  poured_out = shelf.record(edit tx, caller, from, source, :poured_out)
  shelf.record(edit tx, caller, into, pot, :poured_in(poured_out.entry_id)).container
}

// Pouring opens a sealed jar, which would expire late if an earlier day were ignored.
fn day_of_pouring(query: dating.Query) -> Day {
  today = days.today()
  dating.check_is_today(query, in_body: none, today, words: "can only be today, for a pouring")
  today
}

// ## Correcting a pouring

// Returns the named entry's container. If either half is refused, the transaction undoes the other.
pub fn correct_pouring(caller: SignedIn<Text>, edit tx: Tx, named: Entry, grams: Weight) -> Logged {
  // Each half is recorded once. The named one comes to what was sent, and what its container gains,
  // the other loses.
  claim shelf.record.calls.size <= 2
  claim if succeeds {
    last ledger.other_half returned some(other)
      and any shelf.record(_, _, was, now, why, _) returned _ {
        by = now.contents_g - was.container.contents_g
        why is :pouring_corrected(corrected)
          and (was.id.value, corrected) == (named.container_id, named.id)
          and (any ledger.amount_of(_, entry) returned wrong {
            entry == named
              and wrong + by == if named.kind is :poured_in { Grams(grams) } else { -Grams(grams) }
          })
          and any shelf.record(_, _, other_was, other_now, other_why, _) returned _ {
            other_why is :pouring_corrected(other_corrected)
              and (other_was.id.value, other_corrected) == (other.container_id, other.id)
              and other_now.contents_g == other_was.container.contents_g - by
          }
      }
  }

  other = ledger.other_half(edit tx, named)
    else fail error.conflict("that pouring is too old to be corrected", code: "not_correctable")
  (own, others) = shelf.lock_both(edit tx, caller, named.container_id, other.container_id)
  gained = if named.kind is :poured_in { Grams(grams) } else { -Grams(grams) }
  by = gained - ledger.amount_of(edit tx, named)
  logged = correct_half(caller, edit tx, own, named.id, by)
  _ = correct_half(caller, edit tx, row.required(others), other.id, -by)
  logged
}

fn correct_half(
  caller: SignedIn<Text>,
  edit tx: Tx,
  before: Shelved,
  entry_id: Int,
  by: Grams,
) -> Logged {
  claim shelf.record.calls.size <= 1
  claim if succeeds {
    any shelf.record(_, _, was, now, why, _) returned _ {
      was == before
        and why == :pouring_corrected(entry_id)
        and now.contents_g == before.container.contents_g + by
    }
  }

  history = shelf.history_of(edit tx, before)
  var container = copy before.container
  discard_moved_g = container.correct_pouring(entry_id, by, history) catch refusal {
    fail shelf.refused(refusal)
  }

  shelf.record(edit tx, caller, before, container, :pouring_corrected(entry_id), discard_moved_g)
}
