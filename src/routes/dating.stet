// The day on which a request says that something happened. That's `on`, in its query or its body.
import error
import json { Json }
import url
import server/http
import /src/days { Day }

pub data Query is http.Query { on: Day? }

// The library refuses a body's unknown names, but ignores a query's.
pub fn check_query_names(request: http.Request) {
  if request.target().cut('?').1 is some(sent)
      and url.parse_query(sent).any(param => param.name != "on") {
    fail error.bad_request("the query may only have `on`")
  }
}

// It's none if no day was sent.
pub fn day_sent(request: http.Request, query: Query, in_body: Day?, today: Day) -> Day? {
  // A day that was sent is never passed over, and none is made up.
  claim if succeeds and query.on is not none { result == query.on }
  claim if succeeds and in_body is not none { result == in_body }
  claim if succeeds and result is some(day) {
    day <= today and (query.on == some(day) or in_body == some(day))
  }

  check_query_names(request)
  day = try (query.on else in_body)
  if in_body is some(other) and other != day {
    fail error.with_field(error.bad_request("differs between the query and the body"), "on")
  }

  if day > today {
    fail error.with_field(error.bad_request("can't be in the future"), "on")
  }

  day
}

// For what can't be backdated. Any other day is refused, so that it isn't taken for today.
pub fn check_is_today(query: Query, in_body: Day?, today: Day) {
  if (query.on else today) != today or (in_body else today) != today {
    fail error.with_field(error.bad_request("can only be today"), "on")
  }
}

data Dated is Json { on: Day? }

// For a route that takes nothing else in its body, and needs none.
pub fn day_in(body: http.Body) -> Day? {
  if body.bytes.is_empty() { return none }
  dated = json.decode_strict<Dated>(body.bytes) catch _ {
    fail error.bad_request("the body has to be a JSON object, with nothing but a date in `on`")
  }

  dated.on
}
