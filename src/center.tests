// Helpers for scenes, which run the real server beside an empty database. The clock starts on
// Monday 2027-03-01, just after 16:00 in Thailand.
import json
import keys { FakeKeys }
import server/db { Schema }
import server/scenarios { Reply, TestClient, as_user }
import server/test_db
import ./database
import ./main

const admin_token: Str = "the admin's token for tests"

// The test database accepts any client, so its password is empty.
pub fn test_keys() -> FakeKeys {
  FakeKeys.with_keys([("DATABASE_URL", "".bytes), ("ADMIN_TOKEN", admin_token.bytes)])
}

pub fn with_server(scene: fn()) { test_db.run(main.main, database.Migrations.steps, scene) }

pub fn with_token(name: Str, token: Str) -> TestClient {
  as_user(name).with_header("authorization", "Bearer {token}")
}

pub fn admin() -> TestClient { with_token("admin", admin_token) }

// Returns the id of what a request made.
pub fn created(reply: Reply) -> Int {
  expect reply.status() == 201
  reply.int_at("id")
}

pub fn add_person(name: Str, role: Str) -> TestClient {
  body = json.object().text("name", name).text("role", role).finish()
  id = created(admin().post("/accounts", body))
  with_token(name, admin().post("/accounts/{id}/token", "").text_at("token"))
}

pub fn add_station(name: Str) -> Int {
  created(admin().post("/stations", json.object().text("name", name).finish()))
}

pub fn add_product(name: Str, keeps_days: Int) -> Int {
  body = json.object().text("name", name).int("keeps_days", keeps_days).finish()
  created(admin().post("/products", body))
}

pub fn add_package(product: Int, size_g: Str, price_baht: Str) -> Int {
  body = "\{\"size_g\":{size_g},\"price_baht\":{price_baht}}"
  created(admin().post("/products/{product}/packages", body))
}

pub fn is_refused(reply: Reply, code: Str) -> Bool {
  reply.status() == 409 and reply.text_at("code") == code
}

// One person in each role. The methods add jars and classes for this station, product and package.
pub data School {
  trainee: TestClient,
  instructor: TestClient,
  purchaser: TestClient,
  station: Int,
  product: Int,
  package: Int,
}

// The product is a cream that keeps 30 days, and costs 200 baht for 100 g. Names can't repeat, so a
// second school in one database needs a prefix for its own.
pub fn set_up(prefix: Str = "") -> School {
  product = add_product("{prefix}Cream", keeps_days: 30)
  School {
    trainee: add_person("{prefix}Mali", "trainee"),
    instructor: add_person("{prefix}Kru", "instructor"),
    purchaser: add_person("{prefix}Nok", "purchaser"),
    station: add_station("{prefix}Facials"),
    product,
    package: add_package(product, "100", "200"),
  }
}

// The same school, working with a new size of its product.
pub fn School.with_package(self, size_g: Str, price_baht: Str) -> School {
  School { ..self, package: add_package(@product, size_g, price_baht) }
}

// The same school, working with a new product that has one size.
pub fn School.with_product(
  self,
  name: Str,
  keeps_days: Int,
  size_g: Str,
  price_baht: Str,
) -> School {
  School { ..self, product: add_product(name, keeps_days) }.with_package(size_g, price_baht)
}

pub fn School.add_jar(self, printed_expiry: Str = "2028-01-31") -> Int {
  body = json.object()
    .int("package_id", @package)
    .int("station_id", @station)
    .text("printed_expiry", printed_expiry)
  created(@instructor.post("/containers", body.finish()))
}

pub fn School.add_open_jar(self, opened_on: Str = "2027-03-01") -> Int {
  jar = @add_jar()
  expect @trainee.post("/containers/{jar}/open?on={opened_on}", "").status() == 200
  jar
}

// Each line is a package and a number of jars.
pub fn School.delivery_body(self, lines: [(Int, Int)], printed_expiry: Str = "2028-04-04") -> Text {
  shown = lines.map(((package, jars)) => {
    "\{\"package_id\":{package},\"jars\":{jars},\"printed_expiry\":\"{printed_expiry}\"}"
  })

  "\{\"station_id\":{@station},\"lines\":[{shown.join(",")}]}"
}

pub fn School.deliver(self, lines: [(Int, Int)], printed_expiry: Str = "2028-04-04") -> Reply {
  @purchaser.post("/deliveries", @delivery_body(lines, printed_expiry))
}

// A class that needs this much of the product.
pub fn School.class_body(self, day: Str, grams: Str) -> Text {
  """
    \{"title":"Massage","station_id":{@station},"day":"{day}","starts_at":"09:00",
    "needs":[\{"product_id":{@product},"grams":{grams}}]}
    """
}

pub fn School.add_class(self, day: Str, grams: Str) -> Int {
  created(@instructor.post("/classes", @class_body(day, grams)))
}

// The containers and grams in a plan's `use_open` or `open_new`, for the class's first product.
pub fn School.picks(self, class: Int, list: Str) -> List<(Int, Text)> {
  (plan, path) = (@trainee.get("/classes/{class}/plan"), "products.0.{list}")
  List.filled_by(plan.int_at("{path}.size"), at => {
    (plan.int_at("{path}.{at}.container_id"), plan.json_at("{path}.{at}.grams"))
  })
}

pub fn School.use(self, container: Int, class: Int, grams: Str) -> Reply {
  @trainee.post("/containers/{container}/uses", "\{\"class_id\":{class},\"grams\":{grams}}")
}

pub fn School.spill(self, container: Int, grams: Str, on: Str) -> Reply {
  @trainee.post("/containers/{container}/spills?on={on}", "\{\"grams\":{grams}}")
}

pub fn balance(container: Int) -> Text {
  shown = admin().get("/containers/{container}")
  (contents, used) = (shown.json_at("contents_g"), shown.json_at("used_g"))
  (wasted, left) = (shown.json_at("wasted_g"), shown.json_at("remaining_g"))
  "{contents} = {used} used + {wasted} wasted + {left} left"
}

pub fn shelf_life(container: Int) -> Text {
  reply = admin().get("/containers/{container}")
  "{reply.text_at("status")}, use by {reply.text_at("use_by")}"
}

pub fn School.decant(self, container: Int, grams: Str) -> Reply {
  @trainee.post("/containers/{container}/decant", "\{\"grams\":{grams}}")
}

pub fn School.top_up(self, source: Int, pot: Int, grams: Str) -> Reply {
  @trainee.post("/containers/{source}/decant", "\{\"grams\":{grams},\"into\":{pot}}")
}

pub fn School.weigh(self, container: Int, gross_g: Str, tare_g: Str = "30") -> Reply {
  body = "\{\"gross_g\":{gross_g},\"tare_g\":{tare_g}}"
  @instructor.post("/containers/{container}/weighings", body)
}

// For a discard that may be refused, or that races with other changes.
pub fn School.discard(self, container: Int) -> Reply {
  @instructor.post("/containers/{container}/discard", "")
}

pub fn School.throw_away(self, container: Int) { expect @discard(container).status() == 201 }

// Corrects what a use, a spill or a pouring came to.
pub fn amend(person: TestClient, entry: Int, grams: Str) -> Reply {
  person.post("/entries/{entry}/corrections", "\{\"grams\":{grams}}")
}

// Corrects the day of an opening.
pub fn redate(person: TestClient, container: Int, on: Str) -> Reply {
  person.put("/containers/{container}/opening", "\{\"on\":\"{on}\"}")
}

pub fn kinds_of_entries(container: Int) -> Text {
  history = admin().get("/containers/{container}/entries")
  List.filled_by(history.int_at("items.size"), i => history.text_at("items.{i}.kind")).join(" ")
}

pub fn last_entry(container: Int) -> Int {
  history = admin().get("/containers/{container}/entries")
  history.int_at("items.{history.int_at("items.size") - 1}.id")
}

// Every container and all of their entries, to show that nothing has changed.
pub fn whole_shelf() -> Text {
  listed = admin().get("/containers")
  histories = List.filled_by(listed.int_at("items.size"), i => {
    admin().get("/containers/{listed.int_at("items.{i}.id")}/entries").body
  })

  listed.body + histories.join("")
}
