// The day on which a request says that something happened. That's `on`, in its query or its body.
//
// - An opening, its correction and a spill may be for an earlier day. They call `day_sent` before
//   they look for the container, so a wrong day gets 400 even if there's no such container.
// - A pouring, a weighing and a discard can only be today. They call `check_is_today` once they
//   have found the container, so they get 404 if there's none.
// - A use goes by its class, and a correction of an amount by its entry. Neither reads `on`.
import error { Sentence }
import json { Json }
import server/http
import /src/days { Day }

pub data Query is http.Query { on: Day? }

// For a route that takes nothing else in its body.
pub data Dated is Json { on: Day? }

// An opening and a discard may each leave out the body, but they judge one differently. An
// opening's is read as any other route's is, so a refusal says what's wrong with it.
pub fn day_in_opening(body: http.Body, dated: http.Later<Dated>) -> Day? {
  if body.bytes.is_empty() { none } else { dated.read().on }
}

// A discard has one sentence for every fault, and unlike the library, allows a byte order mark.
pub fn day_in_discard(body: http.Body) -> Day? {
  if body.bytes.is_empty() { return none }
  dated = json.decode_strict<Dated>(body.bytes) catch _ {
    fail error.bad_request("the body has to be a JSON object, with nothing but a date in `on`")
  }

  dated.on
}

// It's none if no day was sent.
pub fn day_sent(query: Query, in_body: Day?, today: Day) -> Day? {
  // A day that was sent is never passed over, and none is made up.
  claim if succeeds and query.on is not none { result == query.on }
  claim if succeeds and in_body is not none { result == in_body }
  claim if succeeds and result is some(day) {
    day <= today and (query.on == some(day) or in_body == some(day))
  }

  day = try (query.on else in_body)
  if in_body is some(other) and other != day {
    fail error.with_field(error.bad_request("differs between the query and the body"), "on")
  }

  if day > today {
    fail error.with_field(error.bad_request("can't be in the future"), "on")
  }

  day
}

// For what can't be backdated. Any other day is refused, so that it isn't taken for today.
pub fn check_is_today(
  query: Query,
  in_body: Day?,
  today: Day,
  take words: Sentence = "can only be today",
) {
  if (query.on else today) != today or (in_body else today) != today {
    fail error.with_field(error.bad_request(words), "on")
  }
}
