// How much product the classes need, and how much they used.
import sql { Row, Rows }
import server/db { Tx }
import ./access { Classes }
import ./amounts { Grams, Weight }
import ./days { Day }
import ./ledger
import ./replay { Demand }
import ./usage

// What a class needs of one product, less what it has already logged.
pub data Outstanding is Row { product_id: Int, day: Day, station_id: Int, grams: Weight }

// In the order of the timetable.
pub fn outstanding(edit tx: Tx, classes: Rows<Classes>) -> List<Outstanding> {
  tx.all<Outstanding>("""
    select need.product_id, class.day, class.station_id, greatest(0, need.grams - (
      select coalesce(sum(entry.logged_g), 0)
      from {access.entries()} join {access.containers()} on container.id = entry.container_id
      where entry.class_id = class.id and container.product_id = need.product_id)) as grams
    from {classes} join {access.needs()} on need.class_id = class.id
    order by class.day, class.starts_at, class.id, need.product_id
    """)
}

fn classes_in(from: Day, to: Day) -> Rows<Classes> {
  access.classes().where("day between {from} and {to}")
}

pub fn planned(edit tx: Tx, product_id: Int, from: Day, to: Day) -> List<Demand> {
  tx.all<Demand>("""
    select class.day, sum(need.grams) as grams
    from {classes_in(from, to)} join {access.needs()} on need.class_id = class.id
    where need.product_id = {product_id}
    group by class.day order by class.day
    """)
}

// A container from which less has gone than was logged.
data OverLogged is Row { id: Int, used_g: Weight }

pub fn used(edit tx: Tx, product_id: Int, from: Day, to: Day) -> List<Demand> {
  classes = classes_in(from, to)
  containers = access.containers().where("product_id = {product_id}")
  as_logged = tx.all<Demand>("""
    select class.day, sum(entry.logged_g) as grams
    from {classes}
    join {access.entries()} on entry.class_id = class.id
    join {containers} on container.id = entry.container_id
    where container.used_g = container.logged_g group by class.day
    """)
  over_logged = tx.all<OverLogged>("""
    select id, used_g from {containers} where used_g < logged_g and id in (
      select entry.container_id from {access.entries()} join {classes} on class.id = entry.class_id)
    """)

  var by_day = Map.of(as_logged, demand => (demand.day, Grams(demand.grams)))
  for container in over_logged {
    latest = ledger.latest_weighing(edit tx, container.id)
    for use in usage.believed(ledger.uses_of(edit tx, container.id), latest, container.used_g) {
      if from <= use.day <= to { by_day.get_or_insert(use.day, 0) += use.grams }
    }
  }

  by_day.map((day, grams) => Demand { day, grams }).sorted_by(demand => Int(demand.day))
}
