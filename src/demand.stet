// How much product the classes need, and how much they used.
import sql { Row, Rows }
import server/db { Tx }
import ./access { Classes }
import ./amounts { Weight }
import ./days { Day }
import ./replay { Demand }

// What a class needs of one product, less what it has already logged.
pub data Outstanding is Row { product_id: Int, day: Day, station_id: Int, grams: Weight }

// In the order of the timetable.
pub fn outstanding(edit tx: Tx, classes: Rows<Classes>) -> List<Outstanding> {
  tx.all<Outstanding>("""
    select need.product_id, class.day, class.station_id, greatest(0, need.grams - (
      select coalesce(sum(entry.logged_g), 0)
      from {access.entries()} join {access.containers()} on container.id = entry.container_id
      where entry.class_id = class.id and container.product_id = need.product_id)) as grams
    from {classes} join {access.needs()} on need.class_id = class.id
    order by class.day, class.starts_at, class.id, need.product_id
    """)
}

pub fn planned(edit tx: Tx, classes: Rows<Classes>, product_id: Int) -> List<Demand> {
  tx.all<Demand>("""
    select class.day, sum(need.grams) as grams
    from {classes} join {access.needs()} on need.class_id = class.id
    where need.product_id = {product_id}
    group by class.day order by class.day
    """)
}

// If a weighing showed that less has gone from a container than was logged, nobody knows whose log
// was wrong. So each of its classes is scaled down alike.
pub fn used(edit tx: Tx, classes: Rows<Classes>, product_id: Int) -> List<Demand> {
  tx.all<Demand>("""
    select class.day, round(sum(entry.logged_g * container.used_g / container.logged_g), 2) as grams
    from {classes}
    join {access.entries()} on entry.class_id = class.id
    join {access.containers()} on container.id = entry.container_id
    where container.product_id = {product_id} and container.logged_g > 0
    group by class.day order by class.day
    """)
}
