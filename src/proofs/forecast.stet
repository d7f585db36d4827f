// Why following a plan takes just what it picks from the shelf.
part of forecast

spec fn can_follow(picks: [Pick], shelf: [Stock]) -> Bool {
  has_distinct_ids(shelf) and picks.all_distinct(pick => pick.stock.id) and every pick in picks {
    shelf.has(pick.stock) and pick.grams <= pick.stock.remaining_g
  }
}

proof fn one_pick_each(picks: [Pick], stock: Stock) {
  require picks.all_distinct(pick => pick.stock.id)

  claim every pick in picks {
    if pick.stock.id == stock.id { taken_from(stock, picks) == pick.grams.units }
  }

  claim taken_from(stock, picks) == 0 or any pick in picks { pick.stock.id == stock.id }

  if picks.size > 0 { one_pick_each(picks[..picks.size - 1], stock) }
}

proof fn each_pick_is_taken_once(picks: [Pick], shelf: [Stock]) {
  require has_distinct_ids(shelf), every pick in picks { shelf.has(pick.stock) }

  claim shelf.sum(stock => taken_from(stock, picks)) == picked(picks)

  if picks.last() is some(pick) and shelf.find(pick.stock) is some(at) {
    earlier = picks[..picks.size - 1]
    each_pick_is_taken_once(earlier, shelf)
  }
}

proof fn the_rest_is_left(picks: [Pick], shelf: [Stock], day: Day) {
  require every stock in shelf { 0 <= taken_from(stock, picks) <= stock.remaining_g.units }

  claim held(shelf) - held(shelf.filter_map(stock => after_picks(stock, picks, day)))
    == shelf.sum(stock => taken_from(stock, picks))

  if shelf.size > 0 { the_rest_is_left(picks, shelf[..shelf.size - 1], day) }
}

proof fn following_takes_the_picks(picks: [Pick], shelf: [Stock], day: Day) {
  require can_follow(picks, shelf)

  claim held(shelf) - held(shelf.filter_map(stock => after_picks(stock, picks, day)))
    == picked(picks)

  each_pick_is_taken_once(picks, shelf)
  the_rest_is_left(picks, shelf, day)
}
