// A name that a route doesn't take is refused, in the query as in the body.
import keys
import server/scenarios
import /src/center { created, last_entry, set_up, test_keys, whole_shelf, with_server }

with scenarios
with keys.Keys, keys.KeyChecks = test_keys()

test "an amount, a pot or a day that's sent under the wrong name is refused, and not passed over" {
  with_server(() => {
    school = set_up()
    (jar, sealed) = (school.add_open_jar("2027-02-24"), school.add_jar())
    pot = created(school.decant(jar, "50"))
    before = whole_shelf()
    for (path, body) in [
      ("{jar}/discard", `{"grams":5}`),
      ("{jar}/discard?grams=5", ""),
      ("{jar}/decant?into={pot}", `{"grams":5}`),
      ("{sealed}/decant?day=2027-02-19", `{"grams":5}`),
      ("{jar}/weighings?day=2027-02-26", `{"gross_g":70,"tare_g":30}`),
    ] {
      expect school.instructor.post("/containers/{path}", body).status() == 400
      expect whole_shelf() == before
    }

    for (id, body) in [(jar, ""), (pot, `{}`), (sealed, `{"on":"2027-03-01"}`)] {
      expect school.instructor.post("/containers/{id}/discard", body).status() == 201
    }
  })
}

// Each name that any of these routes takes, and some that none does.
const names: List<Text> = [
  "grams", "class_id", "into", "station_id", "tare_g", "gross_g", "on", "On", "day", "id", "",
]

test "no change to a container passes over a name, in its query or its body" {
  with_server(() => {
    school = set_up()
    (jar, sealed) = (school.add_open_jar("2027-02-24"), school.add_jar())
    (pot, class) = (created(school.decant(jar, "50")), school.add_class("2027-03-01", "5"))
    (pouring, use) = (last_entry(pot), school.use(jar, class, "5").int_at("entry_id"))

    // Each has a body that would be accepted, and all the names that it takes there.
    requests: List<(Text, Text, Text)> = [
      ("/containers/{sealed}/open", `{}`, "on"),
      ("/containers/{jar}/uses", "\{\"class_id\":{class},\"grams\":1}", "class_id grams"),
      ("/containers/{jar}/spills", `{"grams":1}`, "grams on"),
      ("/containers/{jar}/decant", `{"grams":1}`, "grams into station_id tare_g"),
      ("/containers/{jar}/decant", "\{\"grams\":1,\"into\":{pot}}", "grams into station_id tare_g"),
      ("/containers/{jar}/weighings", `{"gross_g":60,"tare_g":30}`, "gross_g tare_g on"),
      ("/containers/{jar}/discard", `{}`, "on"),
      ("/entries/{use}/corrections", `{"grams":4}`, "grams"),
      ("/entries/{pouring}/corrections", `{"grams":49}`, "grams"),
    ]

    for (path, body, taken) in requests {
      before = whole_shelf()
      for name in names {
        for query in ["{name}=1", "{name}=", "on=2027-03-01&{name}=1"] {
          if name == "on" { continue }
          expect school.instructor.post("{path}?{query}", body).status() == 400
        }

        for value in ["1", "null", `"2027-03-01"`] {
          if taken.words().has(name) { continue }
          with_name = body.replace("\{", "\{\"{name}\":{value},").replace(",}", "}")
          expect school.instructor.post(path, with_name).status() == 400
        }
      }

      expect whole_shelf() == before
      expect school.instructor.post("{path}?on=2027-03-01", body).status() is 200 | 201
    }
  })
}
