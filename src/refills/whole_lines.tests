test "each order has every entry once, and none is repeated" {
  entries = each(0..=10)
  orders = orders_to_try(entries)
  expect orders.all(order => order.sorted() == List.filled_by(entries, at => at))
  expect Set.of(orders).size == orders.size
  expect orders.size == [1, 1, 2, 6, 24, 120, 720, 14, 16, 18, 20][entries]
}

test "a large basket has any three entries tried in every order" {
  entries = each(7..=12)
  var seen = Set<(Int, Int, Int)>()
  for order in orders_to_try(entries) {
    for a in 0..entries {
      for b in a + 1..entries {
        for c in b + 1..entries { _ = seen.add((order[a], order[b], order[c])) }
      }
    }
  }

  expect seen.size == entries * (entries - 1) * (entries - 2)
}
