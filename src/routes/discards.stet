// Throwing a container away, which turns all that it has left into waste.
import error
import server/db { Tx }
import server/http { Created }
import server/verbs { Verbs }
import /src/access { Instructor }
import /src/days
import /src/shelf { Logged }
import ./dating
import ./query_names

pub fn add_routes(edit router: http.Router<Text>) {
  router.change("POST /containers/:id/discard", discard)
}

fn discard(
  instructor: Instructor,
  edit tx: Tx,
  request: http.Request,
  id: Int,
  query: dating.Query,
  body: http.Body,
  dated: http.Later<dating.Dated>,
) -> Created<Logged> {
  query_names.check_known(request)
  before = shelf.lock(edit tx, instructor.caller, id)

  // An opening says what's wrong with its body, but a discard has one sentence for every fault.
  in_body = dating.day_in(body, dated) catch _ {
    fail error.bad_request("the body has to be a JSON object, with nothing but a date in `on`")
  }

  dating.check_is_today(query, in_body, days.today())
  var container = copy before.container
  container.discard() catch refusal { fail shelf.refused(refusal) }
  Created(shelf.record(edit tx, instructor.caller, before, container, :discarded))
}
