// The products, and the package sizes that each is sold in.
import error
import json { Json }
import sql { Row }
import server/db { Page, Tx }
import server/http { Created, SignedIn }
import server/owned
import server/row
import server/row_ids { Id }
import server/verbs { Verbs }
import /src/access { Products, Purchaser }
import /src/amounts { Portion, Price }
import /src/expiry { KeepsDays }
import /src/names { Name }
import /src/replay { Offer }

pub fn add_routes(edit router: http.Router<Text>) {
  router.read("GET /products", list_products)
  router.change("POST /products", add_product)
  router.change("PUT /products/:id", correct_product)
  router.query("GET /products/:id/packages", list_packages)
  router.change("POST /products/:id/packages", add_package)
  router.change("PATCH /packages/:id", set_on_sale)
}

pub data Product is Json, Row { id: Id<Products>, name: Text, keeps_days: KeepsDays }

fn list_products(_: SignedIn<Text>, paging: owned.Wanted<200>) -> Page<Product> {
  db.page<Product>(access.products(), "id", paging.page())
}

data NewProduct is Json { name: Name, keeps_days: KeepsDays }

fn add_product(purchaser: Purchaser, edit tx: Tx, new: NewProduct) -> Created<Product> {
  added = tx.execute_one<Product>("""
    insert into {access.products_for(purchaser)} (name, keeps_days)
    values ({new.name}, {new.keeps_days}) on conflict (name) do nothing returning *
    """)
  Created(added else fail error.conflict("a product has that name", code: "name_taken"))
}

fn correct_product(purchaser: Purchaser, edit tx: Tx, id: Int, new: NewProduct) -> Product {
  error.found(tx.execute_one<Product>("""
    update {access.products_for(purchaser)} set name = {new.name}, keeps_days = {new.keeps_days}
    where id = {id} returning *
    """))
}

// A package's size and price never change, so that a jar keeps the price that was paid for it.
pub data Package is Json, Row {
  id: Int,
  product_id: Int,
  size_g: Portion,
  price_baht: Price,
  is_on_sale: Bool,
}

fn list_packages(
  _: SignedIn<Text>,
  edit tx: Tx,
  id: Int,
  paging: owned.Wanted<200>,
) -> Page<Package> {
  _ = error.found(tx.find<Product>(access.products(), id))
  tx.page<Package>(access.packages().where("product_id = {id}"), "id", paging.page())
}

pub fn on_sale(edit tx: Tx, product_id: Int) -> List<Offer> {
  tx.all<Offer>(
    "select * from {access.packages()} where product_id = {product_id} and is_on_sale order by id"
  )
}

data NewPackage is Json { size_g: Portion, price_baht: Price }

fn add_package(purchaser: Purchaser, edit tx: Tx, id: Int, new: NewPackage) -> Created<Package> {
  _ = error.found(tx.find<Product>(access.products(), id))
  Created(row.required(tx.execute_one<Package>("""
    insert into {access.packages_for(purchaser)} (product_id, size_g, price_baht)
    values ({id}, {new.size_g}, {new.price_baht}) returning *
    """)))
}

data Sale is Json { is_on_sale: Bool }

fn set_on_sale(purchaser: Purchaser, edit tx: Tx, id: Int, sale: Sale) -> Package {
  error.found(tx.execute_one<Package>("""
    update {access.packages_for(purchaser)} set is_on_sale = {sale.is_on_sale}
    where id = {id} returning *
    """))
}
