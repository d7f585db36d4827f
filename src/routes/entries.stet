// Listing a container's history, and handing a correction of an entry to the module that made it.
import error
import json { Json }
import server/db { Page, Tx }
import server/http { Created, SignedIn }
import server/owned
import server/verbs { Verbs }
import /src/access
import /src/amounts { Weight }
import /src/ledger { Entry }
import /src/shelf { Logged, Shelved }
import ./pourings
import ./query_names
import ./uses

pub fn add_routes(edit router: http.Router<Text>) {
  router.query("GET /containers/:id/entries", list_entries)
  router.change("POST /entries/:id/corrections", correct)
}

fn list_entries(_: SignedIn<Text>, edit tx: Tx, id: Int, paging: owned.Wanted<200>) -> Page<Entry> {
  _ = error.found(tx.find<Shelved>(access.containers(), id))
  tx.page<Entry>(access.entries().where("container_id = {id}"), "id", paging.page())
}

// What a use, a spill or a pouring should have been, which is 0 if it never happened.
data Correction is Json { grams: Weight }

fn correct(
  caller: SignedIn<Text>,
  edit tx: Tx,
  request: http.Request,
  id: Int,
  right: Correction,
) -> Created<Logged> {
  // What was sent is handed on once, with the entry that was read for the path's number.
  claim uses.correct_use_or_spill.calls.size + pourings.correct_pouring.calls.size <= 1
  claim if succeeds {
    last ledger.find(_, id) returned some(entry)
      and (uses.correct_use_or_spill(_, _, entry, right.grams) returned _
        or pourings.correct_pouring(_, _, entry, right.grams) returned _)
  }

  query_names.check_known(request)
  entry = error.found(ledger.find(edit tx, id))
  if not access.may_correct(caller, entry.account_id) {
    fail error.forbidden("only an instructor may correct someone else's entry")
  }

  match entry.kind {
    :used | :spilled => Created(uses.correct_use_or_spill(caller, edit tx, entry, right.grams))
    :poured_out | :poured_in =>
      Created(pourings.correct_pouring(caller, edit tx, entry, right.grams))
    else => fail error.conflict(
      "only a use, a spill or a pouring can be corrected",
      code: "not_correctable",
    )
  }
}
