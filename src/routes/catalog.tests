import keys
import server/scenarios
import /src/center { add_person, created, test_keys, with_server }

with scenarios
with keys.Keys, keys.KeyChecks = test_keys()

test "the purchaser lists a product and its sizes, and takes one off sale" {
  with_server(() => {
    (nok, kru) = (add_person("Nok", "purchaser"), add_person("Kru", "instructor"))
    body = `{"name":"Cream","keeps_days":300}`
    expect kru.post("/products", body).status() == 403
    cream = created(nok.post("/products", body))
    expect nok.post("/products", body).text_at("code") == "name_taken"
    expect nok.put("/products/{cream}", `{"name":"Cream","keeps_days":30}`).status() == 200
    expect kru.get("/products").int_at("items.0.keeps_days") == 30

    gel = center.add_product("Gel", keeps_days: 7)
    expect nok.put("/products/{gel}", body).status() == 409

    small = created(nok.post("/products/{cream}/packages", `{"size_g":50,"price_baht":89.5}`))
    expect nok.patch("/packages/{small}", `{"is_on_sale":false}`).status() == 200
    expect kru.get("/products/{cream}/packages").json_at("items")
      == `[{"id":1,"product_id":1,"size_g":50.00,"price_baht":89.50,"is_on_sale":false}]`
  })
}

test "a size, a price or a limit that makes no sense is refused" {
  with_server(() => {
    nok = add_person("Nok", "purchaser")
    cream = center.add_product("Cream", keeps_days: 30)
    for (size, price) in [("0", "1"), ("0.001", "1"), ("100000.01", "1"), ("1", "-1")] {
      body = "\{\"size_g\":{size},\"price_baht\":{price}}"
      expect nok.post("/products/{cream}/packages", body).status() == 400
    }

    expect nok.post("/products", `{"name":"Gel","keeps_days":0}`).status() == 400
    expect nok.post("/products/99/packages", `{"size_g":1,"price_baht":1}`).status() == 404
  })
}
