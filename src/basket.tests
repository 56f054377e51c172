const tea = Line { sku: "TEA", quantity: 3, unit_price: 4.50 }
const mug = Line { sku: "MUG", quantity: 1, unit_price: 9 }

expect Basket.of([tea, mug], ["B", "A"]) == Basket.of([mug, tea], ["A", "B"])
expect Basket.of([tea, mug], [])?.subtotal() == 22.50
expect Basket.of([tea, mug, tea], []) is none

test "a basket holds goods only if it has enough of each" {
  basket = Basket.of([tea, mug], []) else panic("the products differ")
  expect basket.holds(Map.of_pairs([("TEA", 3), ("MUG", 1)]))
  expect not basket.holds(Map.of_pairs([("TEA", 4), ("MUG", 1)]))
  expect not basket.holds(Map.of_pairs([("TEA", 1), ("POT", 1)]))
}
