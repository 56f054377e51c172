import ./shop { BulkPrice, Product }

fn open_store() -> Store {
  Store.open(Shop {
    products: [
      Product { sku: "TEA", price: 4.50, bulk: [BulkPrice { at_least: 5, price: 4.00 }] },
      Product { sku: "MUG", price: 9.00 },
      Product { sku: "LEAFLET", price: 0 },
    ],
  })
}

test "a product has one line, whatever case it's typed in" {
  var items = open_store().no_items()
  items.add("tea", 1)
  items.add("MUG", 1)
  items.add("Tea", 2)
  expect items.lines() == [
    Line { sku: "TEA", quantity: 3, unit_price: 4.50 },
    Line { sku: "MUG", quantity: 1, unit_price: 9.00 },
  ]
}

test "a bulk price comes and goes with the quantity" {
  var items = open_store().no_items()
  items.add("TEA", 5)
  expect items.lines() == [Line { sku: "TEA", quantity: 5, unit_price: 4.00 }]
  items.remove("TEA", 1)
  expect items.lines() == [Line { sku: "TEA", quantity: 4, unit_price: 4.50 }]
  items.remove("TEA", 4)
  expect items.lines().is_empty()
}

test "a refused change leaves the items alone" {
  var items = open_store().no_items()
  items.add("MUG", 1)
  items.add("LEAFLET", Int.max_value())
  before = items.lines()
  expect items.add("CAKE", 1) fails :unknown_product
  expect items.remove("MUG", 2) fails :not_in_cart
  expect items.remove("TEA", 1) fails :not_in_cart
  expect items.add("TEA", Int.max_value()) fails :too_large
  expect items.add("LEAFLET", 1) fails :too_large
  expect items.lines() == before
}

test "two SKUs can't differ only by case" {
  products: List<Product> = [Product { sku: "TEA", price: 1 }, Product { sku: "tea", price: 2 }]
  expect Store.open(Shop { products }) fails RepeatedSku { sku: "tea" }
}
