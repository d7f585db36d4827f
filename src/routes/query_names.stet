// The library refuses a body's unknown names, but ignores a query's. So each route that records a
// change to a container checks them, and main.stet claims that none forgets to.
import error
import url
import server/http

pub fn check_known(request: http.Request) {
  if request.target().cut('?').1 is some(sent)
      and url.parse_query(sent).any(param => param.name != "on") {
    fail error.bad_request("the query may only have `on`")
  }
}
