import keys
import server/scenarios
import /src/center { add_package, amend, set_up, test_keys, with_server }

with scenarios
with keys.Keys, keys.KeyChecks = test_keys()

const term: Str = "/products/1/sizes?from=2027-01-01&to=2027-05-16"

test "the size is chosen by what was used, or on request by what was planned" {
  with_server(() => {
    school = set_up()
    (tub, tube) =
      (add_package(school.product, "500", "600"), add_package(school.product, "25", "80"))
    for day in ["2027-01-11", "2027-02-22"] {
      _ = school.use(school.add_open_jar(day), school.add_class(day, "450"), "20")
    }

    used = school.purchaser.get(term)
    expect used.json_at("used_g") == "40.00" and used.int_at("cheapest_package_id") == tube
    expect used.json_at("sizes.0")
      == `{"package_id":3,"size_g":25.00,"price_baht":80.00,"jars":2,"cost_baht":160.00,`
        + `"baht_per_gram_used":4.0000,"spoiled_g":10.00,"left_g":0.00}`
    expect used.json_at("sizes.2.cost_baht") == "1200.00"
    expect school.purchaser.get("{term}&basis=planned").int_at("cheapest_package_id") == tub

    _ = school.purchaser.patch("/packages/{tube}", `{"is_on_sale":false}`)
    expect school.purchaser.get(term).int_at("cheapest_package_id") == school.package
  })
}

test "spills, missing product, corrected use and use that the scale disproved aren't replayed" {
  with_server(() => {
    school = set_up()
    (early, late) = (school.add_class("2027-02-20", "1"), school.add_class("2027-03-01", "1"))
    over_logged = school.add_open_jar("2027-02-20")
    _ = (school.use(over_logged, early, "30"), school.use(over_logged, late, "10"))
    _ = school.weigh(over_logged, "110")  // Only 20 g have gone.

    pot = school.decant(school.add_open_jar(), "50").int_at("id")
    _ = school.use(pot, late, "7")
    _ = school.trainee.post("/containers/{pot}/spills", `{"grams":3}`)
    _ = school.weigh(pot, "40")

    mistake = school.use(school.add_open_jar(), late, "9").int_at("entry_id")
    _ = amend(school.trainee, mistake, "0")

    expect school.purchaser.get(term).json_at("used_g") == "27.00"
    one_day = "/products/1/sizes?from=2027-03-01&to=2027-03-01"
    expect school.purchaser.get(one_day).json_at("used_g") == "12.00"
  })
}

test "use that the scale reduced is replayed exactly, so that no extra jar is bought" {
  with_server(() => {
    school = set_up()
    small = add_package(school.product, "50", "110")
    jar = school.add_open_jar("2027-02-20")
    for day in ["2027-02-20", "2027-02-21", "2027-02-22"] {
      _ = school.use(jar, school.add_class(day, "20"), "20")
    }

    _ = school.weigh(jar, "80")  // Only 50 g have gone.
    advice = school.purchaser.get(term)
    expect (advice.json_at("used_g"), advice.int_at("cheapest_package_id")) == ("50.00", small)
  })
}

test "a weighing reduces only the use that it has seen" {
  with_server(() => {
    school = set_up()
    jar = school.add_open_jar("2027-02-20")
    _ = school.use(jar, school.add_class("2027-02-28", "10"), "90")
    _ = school.weigh(jar, "120")  // Only 10 g have gone.
    _ = school.use(jar, school.add_class("2027-03-01", "50"), "50")
    for (day, grams) in [("2027-02-28", "10.00"), ("2027-03-01", "50.00")] {
      expect school.purchaser.get("/products/1/sizes?from={day}&to={day}").json_at("used_g")
        == grams
    }
  })
}

test "a replay goes by the product's limit, and by the last day of its period" {
  with_server(() => {
    school = set_up()
    for day in ["2027-03-31", "2027-03-01", "2027-03-30"] { _ = school.add_class(day, "10") }
    for (to, expected) in [
      ("2027-03-29", "1 bought, 0.00 spoiled, 90.00 left"),
      ("2027-03-30", "1 bought, 80.00 spoiled, 0.00 left"),
      ("2027-03-31", "2 bought, 80.00 spoiled, 90.00 left"),
    ] {
      shown = school.purchaser.get("/products/1/sizes?from=2027-03-01&to={to}&basis=planned")
      (spoiled, left) = (shown.json_at("sizes.0.spoiled_g"), shown.json_at("sizes.0.left_g"))
      expect "{shown.int_at("sizes.0.jars")} bought, {spoiled} spoiled, {left} left" == expected
    }
  })
}

test "of two sizes that cost the same and spoil nothing, the smaller is named" {
  with_server(() => {
    school = set_up()
    small = add_package(school.product, "50", "100")
    _ = school.add_class("2027-03-01", "100")
    advice = school.purchaser.get("/products/1/sizes?from=2027-03-01&to=2027-03-01&basis=planned")
    expect advice.int_at("sizes.size") == 2 and advice.int_at("cheapest_package_id") == small
    for at in 0..2 {
      expect advice.json_at("sizes.{at}.cost_baht") == "200.00"
      expect advice.json_at("sizes.{at}.spoiled_g") == "0.00"
    }
  })
}

test "no size is named for a product that wasn't used, and a period has to run forward" {
  with_server(() => {
    school = set_up()
    _ = school.use(school.add_open_jar(), school.add_class("2027-03-01", "5"), "5")
    gel = center.add_product("Gel", keeps_days: 30)
    _ = add_package(gel, "100", "50")
    for basis in ["used", "planned"] {
      expect school.purchaser.get(
        "/products/{gel}/sizes?from=2027-01-01&to=2027-05-16&basis={basis}"
      ).body == `{"used_g":0.00,"cheapest_package_id":null,"sizes":[]}`
    }

    expect school.purchaser.get("/products/1/sizes?from=2027-01-02&to=2027-01-01").status() == 400
    expect school.trainee.get(term).status() == 403
  })
}
