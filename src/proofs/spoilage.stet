// Why joining the products' outlooks lists no container twice.
part of spoilage

proof fn no_container_is_left_twice(products: [ProductOutlook], shelf: [Bought]) {
  spec are_apart = lists_each_once(shelf)
    and products.all_distinct(each => each.product_id)
    and every each in products { has_own_containers(each, shelf) }
  claim if are_apart {
    has_distinct_ids(products.flat_map(each => each.outlook.left))
  }

  if are_apart and products.last() is some(newest) {
    earlier = products[..products.size - 1]
    no_container_is_left_twice(earlier, shelf)
    before = earlier.flat_map(each => each.outlook.left)
    prove has_distinct_ids(before)
    prove every rest in before {
      any bought in shelf {
        bought.product_id != newest.product_id and bought.stock.id == rest.id
      }
    }
  }
}
