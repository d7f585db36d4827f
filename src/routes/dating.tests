// Every way of sending a day, right or wrong. It's used or it's refused, and is never ignored.
import keys
import server/scenarios
import /src/center { created, set_up, test_keys, with_server }

with scenarios
with keys.Keys, keys.KeyChecks = test_keys()

// What one part of a request says.
type Says = nothing | day(Text) | nonsense

const queries: List<(Text, Says)> = [
  ("", :nothing),
  ("?", :nothing),
  ("?on=", :nothing),
  ("?on=2027-02-26", :day("2027-02-26")),
  ("?%6Fn=2027%2D02%2D27", :day("2027-02-27")),
  ("?on=2027-03-01", :day("2027-03-01")),
  ("?on=2027-03-02", :day("2027-03-02")),
  ("?on=2570-02-26", :nonsense),
  ("?on=2027-02-26&on=2027-02-27", :nonsense),
  ("?opened_on=2027-02-26", :nonsense),
  ("?On=2027-02-26", :nonsense),
  ("?2027-02-26", :nonsense),
  ("?=2027-02-26", :nonsense),
  ("?on=2027-02-26&grams=1", :nonsense),
]

const bodies: List<(Text, Says)> = [
  ("", :nothing),
  (`{}`, :nothing),
  (`{"on":null}`, :nothing),
  (`{"on":"2027-02-26"}`, :day("2027-02-26")),
  (`{"on":"2027-02-27"}`, :day("2027-02-27")),
  (`{"on":"2027-03-01"}`, :day("2027-03-01")),
  (`{"on":"2027-03-02"}`, :day("2027-03-02")),
  (`{"on":"2570-02-26"}`, :nonsense),
  (`{"on":20876}`, :nonsense),
  (`{"on":"2027-02-26","on":"2027-02-27"}`, :nonsense),
  (`{"opened_on":"2027-02-26"}`, :nonsense),
  (`{"on":"2027-02-26","note":null}`, :nonsense),
  (`{`, :nonsense),
  (" ", :nonsense),
  ("null", :nonsense),
  (`["2027-02-26"]`, :nonsense),
  (`"2027-02-26"`, :nonsense),
  ("on=2027-02-26", :nonsense),
]

// It's none if the request has to be refused.
fn day_meant(query: Says, body: Says) -> Text? {
  day = match (query, body) {
    (:nothing, :nothing) => "2027-03-01"
    (:day(day), :nothing) | (:nothing, :day(day)) => day
    (:day(day), :day(again)) if day == again => day
    else => return none
  }

  if day <= "2027-03-01" { day } else { none }
}

test "a jar is opened on the day that's meant, or else stays sealed" {
  with_server(() => {
    school = set_up()
    var path = "/containers/{school.add_jar()}"
    for (query, in_query) in queries {
      for (body, in_body) in bodies {
        reply = school.trainee.post("{path}/open{query}", body)
        if day_meant(in_query, in_body) is some(day) {
          expect reply.status() == 200 and reply.text_at("opened_on") == day
          path = "/containers/{school.add_jar()}"
        } else {
          expect reply.status() == 400 and school.trainee.get(path).text_at("status") == "sealed"
        }
      }
    }
  })
}

test "a spill is logged for the day that's meant, or else isn't logged" {
  with_server(() => {
    school = set_up()
    for (query, in_query) in queries {
      path = "/containers/{school.add_open_jar("2027-02-26")}"
      var meant = List<Text>()
      for (fields, in_body) in bodies {
        if not fields.starts_with("\{") { continue }
        body = fields.replace("\{", `{"grams":1,`).replace(",}", "}")
        day = day_meant(in_query, in_body)
        reply = school.trainee.post("{path}/spills{query}", body)
        expect reply.status() == if day is none { 400 } else { 201 }
        if day is some(text) { meant.push(text) }
      }

      history = school.trainee.get("{path}/entries")
      spills = history.int_at("items.size") - 2
      expect List.filled_by(spills, i => history.text_at("items.{i + 2}.spilled_on")) == meant
    }
  })
}

const queries_for_today: List<(Text, Bool)> = [
  ("", true),
  ("?on=", true),
  ("?on=2027-03-01", true),
  ("?note=1", false),
  ("?on=2027-02-28", false),
  ("?on=2027-03-02", false),
  ("?on=2570-03-01", false),
  ("?on=2027-02-28&on=2027-03-01", false),
]

const bodies_for_today: List<(Text, Bool)> = [
  (`{}`, true),
  (`{"on":null}`, true),
  (`{"on":"2027-03-01"}`, true),
  (`{"on":"2027-02-28"}`, false),
  (`{"on":"2027-03-02"}`, false),
  (`{"on":20878}`, false),
  (`{"on":"2027-02-28","on":"2027-03-01"}`, false),
  ("on=2027-02-28", false),
]

test "a weighing or a discard is refused for any day but today, and then changes nothing" {
  (route, reading) = each(("weighings", `{"gross_g":90,"tare_g":30,`), ("discard", "\{"))
  with_server(() => {
    school = set_up()
    var jar = school.add_open_jar("2027-02-26")
    for (query, is_query_today) in queries_for_today {
      for (fields, is_body_today) in bodies_for_today {
        body = fields.replace("\{", reading).replace(",}", "}")
        reply = school.instructor.post("/containers/{jar}/{route}{query}", body)
        if is_query_today and is_body_today {
          expect reply.status() == 201
          jar = school.add_open_jar("2027-02-26")
        } else {
          expect reply.status() == 400
          expect center.balance(jar) == "100.00 = 0.00 used + 0.00 wasted + 100.00 left"
        }
      }
    }
  })
}

test "a discard needs no body and takes no other names, and a use ignores a day" {
  with_server(() => {
    school = set_up()
    (jar, class) = (school.add_open_jar("2027-02-26"), school.add_class("2027-03-01", "5"))
    use = "\{\"class_id\":{class},\"grams\":5}"
    expect school.trainee.post("/containers/{jar}/uses?on=2027-02-01", use).status() == 201
    expect school.instructor.post("/containers/{jar}/discard?on=2027-02-28", "").status() == 400
    expect school.instructor.post("/containers/{jar}/discard?on=2027-03-01", "").status() == 201
    path = "/containers/{school.add_jar()}/discard"
    expect school.instructor.post(path, `{"note":"cracked"}`).status() == 400
  })
}

// ## Which refusal comes first, and in what words

const a_pouring: Str = `{"grams":1}`
const a_reading: Str = `{"gross_g":90,"tare_g":30}`

test "a day that may be earlier is checked before the container is found, and any other after" {
  with_server(() => {
    school = set_up()
    for (route, body, status) in [
      ("open", "", 400),
      ("spills", `{"grams":1}`, 400),
      ("decant", a_pouring, 404),
      ("weighings", a_reading, 404),
      ("discard", "", 404),
    ] {
      path = "/containers/99/{route}"
      expect school.instructor.post("{path}?on=2027-03-02", body).status() == status
      expect school.instructor.post("{path}?note=1", body).status() == 400
    }
  })
}

test "a pouring, a weighing and a discard each say that they can only be today" {
  with_server(() => {
    school = set_up()
    jar = school.add_open_jar("2027-02-24")
    pot = created(school.decant(jar, "10"))
    for (route, body, words) in [
      ("decant", a_pouring, "on: can only be today, for a pouring"),
      ("decant", "\{\"grams\":1,\"into\":{pot}}", "on: can only be today, for a pouring"),
      ("weighings", a_reading, "on: can only be today"),
      ("discard", "", "on: can only be today"),
    ] {
      reply = school.instructor.post("/containers/{jar}/{route}?on=2027-02-28", body)
      expect reply.status() == 400 and reply.text_at("field") == "on"
      expect reply.text_at("error") == words
    }
  })
}

test "an opening's body is read before its query's names, and a discard's once its jar is found" {
  with_server(() => {
    school = set_up()
    (jar, body) = (school.add_jar(), `{"on":1}`)
    for (path, words) in [
      ("99/open?note=1", "on: must be a string"),
      ("99/discard?note=1", "the query may only have `on`"),
      ("99/discard", "it wasn't found"),
      ("{jar}/discard", "the body has to be a JSON object, with nothing but a date in `on`"),
    ] {
      expect school.instructor.post("/containers/{path}", body).text_at("error") == words
    }
  })
}

test "a discard's body may start with a byte order mark, and an opening's may not" {
  with_server(() => {
    school = set_up()
    (path, body) = ("/containers/{school.add_jar()}", "\u{FEFF}\{}")
    expect school.instructor.post("{path}/open", body).status() == 400
    expect school.instructor.post("{path}/discard", body).status() == 201
  })
}
