// Opening a jar, and correcting the day on which that happened.
import error
import server/db { Tx }
import server/http { SignedIn }
import server/verbs { Verbs }
import /src/access { Instructor }
import /src/days
import /src/ledger
import /src/shelf { ContainerView }
import ./dating
import ./query_names

pub fn add_routes(edit router: http.Router<Text>) {
  router.change("POST /containers/:id/open", open)
  router.change("PUT /containers/:id/opening", correct_opening)
}

// `on` is for a jar that was opened on an earlier day.
fn open(
  caller: SignedIn<Text>,
  edit tx: Tx,
  request: http.Request,
  id: Int,
  query: dating.Query,
  body: http.Body,
  dated: http.Later<dating.Dated>,
) -> ContainerView {
  today = days.today()
  in_body = dating.day_in_opening(body, dated)
  query_names.check_known(request)
  day = dating.day_sent(query, in_body, today) else today
  before = shelf.lock(edit tx, caller, id)
  var container = copy before.container
  container.open(day) catch refusal { fail shelf.refused(refusal) }
  shelf.record(edit tx, caller, before, container, :opened).container
}

// The database gives the new day to the jar's pots.
fn correct_opening(
  instructor: Instructor,
  edit tx: Tx,
  request: http.Request,
  id: Int,
  query: dating.Query,
  opening: dating.Dated,
) -> ContainerView {
  // The reply has the day that was sent, and no amount or printed date is saved with it.
  claim if succeeds and opening.on is not none { result.opened_on == opening.on }
  claim before shelf.record(_, _, was, now, _, _) {
    ledger.change_between(was.container, now) == ledger.Change {}
      and now.life.printed_expiry == was.container.life.printed_expiry
  }

  query_names.check_known(request)
  today = days.today()
  day = error.check_field("on", dating.day_sent(query, opening.on, today), "is needed")
  before = shelf.lock(edit tx, instructor.caller, id)
  if before.labels.poured_from is not none {
    fail error.conflict("a pot has its jar's day, so correct the jar", code: "is_a_pot")
  }

  if before.container.life.opened_on == day { return before.view(today) }
  first_handled = ledger.first_handled(edit tx, id)
  var jar = copy before.container
  old_day = jar.redate(day, first_handled) catch refusal { fail shelf.refused(refusal) }
  shelf.record(edit tx, instructor.caller, before, jar, :redated(from: old_day, to: day)).container
}
