// Receiving, finding and moving containers.
import error
import json { Json }
import server/db { Page, Tx }
import server/http { Created, SignedIn }
import server/owned
import server/verbs { Verbs }
import /src/access { Employee }
import /src/container { Container }
import /src/days { Day }
import /src/shelf { ContainerView, Labels, Shelved }
import ./catalog { Package, Product }
import ./stations

pub fn add_routes(edit router: http.Router<Text>) {
  router.read("GET /containers", list_containers)
  router.read("GET /containers/:id", show_container)
  router.change("POST /containers", receive)
  router.change("DELETE /containers/:id", remove_sealed)
  router.change("PATCH /containers/:id", move)

  // A delivery may have a line for each of its jars.
  router.with(http.Options { max_body: 1 << 20 }, group => {
    group.change("POST /deliveries", take_delivery)
  })
}

data Filter is http.Query { product_id: Int?, station_id: Int?, in_stock: Bool? }

fn list_containers(
  _: SignedIn<Text>,
  filter: Filter,
  paging: owned.Wanted<200>,
) -> Page<ContainerView> {
  var rows = access.containers()
  if filter.product_id is some(id) { rows = rows.where("product_id = {id}") }
  if filter.station_id is some(id) { rows = rows.where("station_id = {id}") }
  if filter.in_stock is some(in_stock) { rows = rows.where("(remaining_g > 0) = {in_stock}") }
  page = db.page<Shelved>(rows, "id", paging.page())
  today = days.today()
  Page { items: page.items.map(shelved => shelved.view(today)), next: page.next }
}

fn show_container(_: SignedIn<Text>, id: Int) -> ContainerView {
  error.found(db.find<Shelved>(access.containers(), id)).view(days.today())
}

data NewJar is Json { package_id: Int, station_id: Int, printed_expiry: Day }

// Checks a jar that has arrived, singly or in a delivery.
fn NewJar.checked(self, edit tx: Tx, is_delivered: Bool) -> (Labels, Container) {
  stations.check_exists(edit tx, @station_id)
  found = tx.find<Package>(access.packages(), @package_id)
  package = error.check_field("package_id", found, "isn't a package")
  product = error.found(tx.find<Product>(access.products(), package.product_id))
  labels = Labels {
    product_id: package.product_id,
    package_id: package.id,
    station_id: @station_id,
    is_delivered,
  }

  (labels, Container.sealed(package.size_g, @printed_expiry, product.keeps_days))
}

fn receive(employee: Employee, edit tx: Tx, new: NewJar) -> Created<ContainerView> {
  (labels, jar) = new.checked(edit tx, is_delivered: false)
  added = shelf.add(edit tx, employee.caller, labels, jar, :received)
  Created(added.view(days.today()))
}

const most_jars = 1000

type Jars = Int where 1 <= it <= most_jars

data DeliveryLine is Json { package_id: Int, jars: Jars, printed_expiry: Day }
data Delivery is Json { station_id: Int, lines: List<DeliveryLine> }
data Delivered is Json { containers: List<ContainerView> }

fn take_delivery(employee: Employee, edit tx: Tx, delivery: Delivery) -> Created<Delivered> {
  if not (1 <= delivery.lines.sum(line => Int(line.jars)) <= most_jars) {
    fail error.with_field(error.bad_request("must come to 1 to 1,000 jars"), "lines")
  }

  jars = delivery.lines.flat_map(line => {
    new = NewJar {
      package_id: line.package_id,
      station_id: delivery.station_id,
      printed_expiry: line.printed_expiry,
    }

    List.filled(line.jars, new.checked(edit tx, is_delivered: true))
  })

  added = shelf.add_all(edit tx, employee.caller, jars, :received)
  today = days.today()
  Created(Delivered { containers: added.map(jar => jar.view(today)) })
}

// This is for a jar that was entered by mistake, or sent back. One that's been opened or thrown
// away is part of the record.
fn remove_sealed(employee: Employee, edit tx: Tx, id: Int) {
  shelved = shelf.lock(edit tx, employee.caller, id)
  if shelved.container.is_discarded { fail shelf.refused(:discarded) }
  if shelved.container.life.is_open() { fail shelf.refused(:already_open) }
  tx.delete(access.containers_for(employee.caller), shelved)
}

data Move is Json { station_id: Int }

fn move(caller: SignedIn<Text>, edit tx: Tx, id: Int, to: Move) -> ContainerView {
  before = shelf.lock(edit tx, caller, id)
  stations.check_exists(edit tx, to.station_id)
  after = Shelved { ..before, labels: Labels { ..before.labels, station_id: to.station_id } }
  tx.save(access.containers_for(caller), before, after)
  after.view(days.today())
}
