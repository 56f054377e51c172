test "each order has every entry once, and none is repeated" {
  entries = each(0..=10)
  orders = orders_to_try(entries)
  expect orders.all(order => order.sorted() == List.filled_by(entries, at => at))
  expect Set.of(orders).size == orders.size
  expect orders.size == [1, 1, 2, 6, 24, 120, 720, 14, 16, 18, 20][entries]
}

test "a large basket has any three entries tried in every order" {
  (a, b, c) = (each(0..8), each(0..8), each(0..8))
  if a == b or b == c or a == c { return }
  expect orders_to_try(8).any(order => order.filter(at => [a, b, c].has(at)) == [a, b, c])
}
