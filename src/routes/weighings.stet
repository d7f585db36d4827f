// Weighing a container, which settles how much it has left.
import json { Json }
import server/db { Tx }
import server/http { Created }
import server/verbs { Verbs }
import /src/access { Instructor }
import /src/amounts { Weight }
import /src/days { Day }
import /src/shelf { Logged }
import ./dating
import ./query_names

pub fn add_routes(edit router: http.Router<Text>) {
  router.change("POST /containers/:id/weighings", weigh)
}

data Reading is Json { gross_g: Weight, tare_g: Weight?, on: Day? }

fn weigh(
  instructor: Instructor,
  edit tx: Tx,
  request: http.Request,
  id: Int,
  query: dating.Query,
  reading: Reading,
) -> Created<Logged> {
  query_names.check_known(request)
  before = shelf.lock(edit tx, instructor.caller, id)
  dating.check_is_today(query, reading.on, days.today())
  var container = copy before.container
  container.weigh(reading.gross_g, reading.tare_g) catch refusal { fail shelf.refused(refusal) }
  Created(shelf.record(edit tx, instructor.caller, before, container, :weighed))
}
