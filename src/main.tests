// Tests of every route at once, including any that are added later.
import keys
import server/access_test { Customer }
import server/request_search
import server/scenarios
import server/test_db
import ./center { add_product, amend, set_up, with_server }

with scenarios
with keys.Keys, keys.KeyChecks = center.test_keys()

// Sends each kind of request once, so that the searches have examples to vary.
fn busy_school(name: Str) -> Customer {
  school = set_up(prefix: "{name} ")
  (jar, class) = (school.add_open_jar(), school.add_class("2027-03-01", "30"))
  _ = (school.add_jar(), school.add_class("2027-03-08", "30"))
  expect school.deliver([(school.package, 2)]).status() == 201
  needs = "\{\"product_id\":{add_product("{name} gel", keeps_days: 7)},\"grams\":2},"
  two_needs = school.class_body("2027-03-01", "30").replace("[", "[{needs}")
  expect school.instructor.put("/classes/{class}", two_needs).status() == 200
  entry = school.use(jar, class, "5").int_at("entry_id")
  _ = amend(school.trainee, entry, "6")
  _ = school.trainee.post("/containers/{jar}/spills", `{"grams":1,"on":"2027-03-01"}`)
  pot = center.created(school.decant(jar, "10"))
  expect school.top_up(jar, pot, "1").status() == 201
  expect amend(school.trainee, center.last_entry(pot), "2").status() == 201
  _ = school.weigh(jar, "110")
  discard = "/containers/{school.add_jar()}/discard?on=2027-03-01"
  expect school.instructor.post(discard, "").status() == 201
  expect center.redate(school.instructor, jar, "2027-02-28").status() == 200
  _ = school.instructor.post("/breaks", `{"first_day":"2027-03-20","last_day":"2027-05-16"}`)
  _ = school.purchaser.get("/products/{school.product}/sizes?from=2027-03-01&to=2027-05-16")
  _ = school.add_class("2027-03-09", "900")
  expect school.purchaser.get("/order?to=2027-05-16&product_id={school.product}")
      .int_at("products.size")
    == 1

  (trainee, instructor, purchaser) = (school.trainee, school.instructor, school.purchaser)
  Customer {
    people: [instructor, purchaser, trainee],
    staff: [center.admin()],
    staff_only: ["/accounts/*"],
    refused: [
      (trainee, "POST /containers/:id/weighings"),
      (trainee, "POST /containers/:id/discard"),
      (trainee, "POST /deliveries"),
      (trainee, "GET /order"),
      (trainee, "PUT /containers/:id/opening"),
      (purchaser, "PUT /containers/:id/opening"),
      (purchaser, "POST /containers/:id/weighings"),
      (purchaser, "POST /containers/:id/discard"),
    ],
    never_changes: [
      ([trainee, instructor], "select * from product join package on product_id = product.id"),
      ([trainee, purchaser], "select * from class left join need on class_id = class.id"),
      ([trainee, purchaser], "select * from term_break"),
      ([trainee, purchaser], "select * from station"),
      ([trainee], "select id from container where poured_from is null"),
    ],
  }
}

test "each role changes only what's its own to change" {
  set_time_limit(5m)
  access_test.run(with_server, busy_school, [:shared("/*")], read_rows: test_db.rows)
}

test "no run of requests breaks a rule of the database, or panics" (seed: request_search.Seed) {
  set_time_limit(5m)
  request_search.run(with_server, seed, busy_school)
}
