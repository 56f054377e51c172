import ./helpers { tea_shop }
import ./shop { Name, Quantity }

// Prices a basket of the tea shop's products, at their usual prices.
fn receipt_for(
  contents: [(Name, Quantity)],
  coupons: [Name] = [],
  shop: Shop = tea_shop(),
) -> Receipt {
  lines = contents.map(((sku, quantity)) => {
    product = shop.products.first_where(product => product.sku == sku) else panic("it's sold")
    Line { sku, quantity, unit_price: product.price }
  })

  price(shop, Basket.of(lines, coupons) else panic("the products differ"))
}

fn Receipt.bundle_names(self) -> List<Text> { @bundles.map(use => "{use.times} {use.bundle.name}") }

test "the bundle with the higher priority gets the units" {
  receipt = receipt_for([("MUG", 1), ("TEA", 2), ("POT", 1)])
  expect receipt.bundle_names() == ["1 tea-party"] and receipt.total() == 36
}

test "a bundle repeats, and the next one gets what's left" {
  receipt = receipt_for([("MUG", 3), ("TEA", 7), ("POT", 2)])
  expect receipt.bundle_names() == ["2 tea-party", "3 cuppa"]
  expect receipt.rows.map(row => row.bundled) == [3, 2, 7]
}

test "a saving is shared by what each line put into the bundle" {
  // 6.00 is shared between a pot at 24.00 and two of the teas at 9.00.
  expect receipt_for([("POT", 1), ("TEA", 3)]).rows.map(row => row.discount) == [4.36, 1.64]
}

test "a bundle that saves nothing leaves its units for the next" (cost: Amount) {
  var shop = tea_shop()
  shop.bundles[0].price = max(cost, 33)
  receipt = receipt_for([("MUG", 1), ("TEA", 2), ("POT", 1)], shop: shop)
  expect receipt.bundle_names() == ["1 cuppa"]
}

test "names break a tie in priority" {
  var shop = tea_shop()
  for edit bundle in shop.bundles { bundle.priority = Int.min_value() }
  receipt = receipt_for([("MUG", 1), ("TEA", 2), ("POT", 1)], shop: shop)
  expect receipt.bundle_names() == ["1 cuppa"]
}

expect receipt_for([]).total() == 0
