// Throwing a container away, which turns all that it has left into waste.
import server/db { Tx }
import server/http { Created }
import server/verbs { Verbs }
import /src/access { Instructor }
import /src/days
import /src/shelf { Logged }
import ./dating
import ./query_names

pub fn add_routes(edit router: http.Router<Text>) {
  router.change("POST /containers/:id/discard", discard)
}

fn discard(
  instructor: Instructor,
  edit tx: Tx,
  request: http.Request,
  id: Int,
  query: dating.Query,
  body: http.Body,
) -> Created<Logged> {
  query_names.check_known(request)
  before = shelf.lock(edit tx, instructor.caller, id)
  dating.check_is_today(query, dating.day_in_discard(body), days.today())
  var container = copy before.container
  container.discard() catch refusal { fail shelf.refused(refusal) }
  Created(shelf.record(edit tx, instructor.caller, before, container, :discarded))
}
