import ./helpers { basket_in, goods, tea_shop }
import ./shop { Name, Quantity }

// Prices a basket of the tea shop's products, at their usual prices.
fn receipt_for(
  contents: [(Name, Quantity)],
  coupons: [Name] = [],
  shop: Shop = tea_shop(),
) -> Receipt {
  price(shop, basket_in(shop, contents, coupons))
}

fn Receipt.bundle_names(self) -> List<Text> { @bundles.map(use => "{use.times} {use.bundle.name}") }

fn Receipt.discounts(self) -> List<Text> { @rows.map(row => "{row.line.sku} {row.discount}") }

test "the bundle with the higher priority gets the units" {
  receipt = receipt_for([("MUG", 1), ("TEA", 2), ("POT", 1)])
  expect receipt.bundle_names() == ["1 tea-party"] and receipt.total() == 36
}

test "a bundle repeats, and the next one gets what's left" {
  receipt = receipt_for([("MUG", 3), ("TEA", 7), ("POT", 2)])
  expect receipt.bundle_names() == ["2 tea-party", "3 cuppa"]
  expect receipt.rows.map(row => row.bundled) == [3, 2, 7]
}

test "a saving is shared by what each line put into the bundle" {
  // 6.00 is shared between a pot at 24.00 and two of the teas at 9.00.
  expect receipt_for([("POT", 1), ("TEA", 3)]).rows.map(row => row.discount) == [4.36, 1.64]
}

test "a spare cent goes to the largest remainder, and in a tie to the first SKU" {
  var shop = tea_shop()
  shop.coupons[0].off = :amount(0.01)
  discounts = receipt_for([("TEA", 2), ("SPOON", 4)], ["TENOFF"], shop).discounts()
  expect discounts == ["SPOON 0.00", "TEA 0.01"]

  // Each of these lines costs 18.00.
  shop.bundles.clear()
  shop.coupons[0].off = :amount(1.01)
  lines: List<(Name, Quantity)> = [("TEA", 4), ("MUG", 2), ("SPOON", 9)]
  expect receipt_for(each(lines, lines.reversed()), ["TENOFF"], shop).discounts()
    == ["MUG 0.34", "SPOON 0.34", "TEA 0.33"]
}

test "a bundle's spare cent goes to the first of its own SKUs, however it lists them" {
  var shop = tea_shop()
  shop.bundles[1].goods = goods([("TEA", 2), ("MUG", 1)])
  shop.bundles[1].price = 17.97
  expect receipt_for([("TEA", 3), ("MUG", 1), ("HONEY", 1)], shop: shop).discounts()
    == ["HONEY 0.00", "MUG 0.02", "TEA 0.01"]
}

test "a bundle that saves nothing leaves its units for the next" (cost: Amount) {
  var shop = tea_shop()
  shop.bundles[0].price = max(cost, 33)
  receipt = receipt_for([("MUG", 1), ("TEA", 2), ("POT", 1)], shop: shop)
  expect receipt.bundle_names() == ["1 cuppa"]
}

test "names break a tie in priority" {
  var shop = tea_shop()
  for edit bundle in shop.bundles { bundle.priority = Int.min_value() }
  receipt = receipt_for([("MUG", 1), ("TEA", 2), ("POT", 1)], shop: shop)
  expect receipt.bundle_names() == ["1 cuppa"]
}

expect receipt_for([]).total() == 0

test "coupons go by priority, after bundles" {
  // 42.00, less 6.00 for the bundle, less 10%, less 5.00.
  receipt = receipt_for([("MUG", 1), ("TEA", 2), ("POT", 1)], ["FIVER", "TENOFF"])
  expect receipt.coupons.map(use => use.saving) == [3.60, 5.00] and receipt.total() == 27.40
  expect receipt.rows.map(row => row.discount) == [2.15, 9.05, 3.40]
}

test "the minimum spend is enough, and is counted before discounts" {
  expect receipt_for([("MUG", 3)], ["FIVER"]).total() == 22
  expect receipt_for([("MUG", 2), ("TEA", 2)], ["FIVER"]).total() == 19
  expect receipt_for([("MUG", 2), ("TEA", 1)], ["FIVER"]).coupons.is_empty()
}

test "half a cent goes to the shopper" {
  expect receipt_for([("HONEY", 1)], ["TENOFF"]).total() == 5.62
}

test "a coupon takes no more than is left to pay" {
  var shop = tea_shop()
  shop.coupons[0].off = :amount(1000)
  receipt = receipt_for([("POT", 1), ("TEA", 2)], ["TENOFF", "FIVER"], shop)
  expect receipt.total() == 0 and receipt.coupons.map(use => use.saving) == [27]
  expect receipt_for([], ["TENOFF"], shop).coupons.is_empty()
}

test "a gift needs its whole purchase, and is given once" {
  expect receipt_for([("HONEY", 1)]).gifts.is_empty()
  expect receipt_for([("HONEY", each(2, 4))]).gifts == ["SPOON"]
}

test "two gifts of one product are two free units, and each leaves with its own purchase" {
  var shop = tea_shop()
  shop.gifts.push(Gift { sku: "SPOON", purchase: goods([("POT", 1)]) })
  shop.gifts.push(Gift { sku: "MUG", purchase: goods([("POT", 1)]) })
  expect receipt_for([("HONEY", 2), ("POT", 1)], shop: shop).gifts == ["MUG", "SPOON", "SPOON"]
  expect receipt_for([("HONEY", 1), ("POT", 1)], shop: shop).gifts == ["MUG", "SPOON"]
}

test "a coupon that would save nothing after those above it doesn't keep its group out" {
  var shop = tea_shop()
  shop.coupons = [
    Coupon { code: "MOST", priority: 3, off: :amount(8.60) },
    Coupon { code: "ONE", group: "small", priority: 2, off: :percent(1) },
    Coupon { code: "DIME", group: "small", priority: 1, off: :amount(0.10) },
  ]
  expect receipt_for([("MUG", 1)], ["ONE", "DIME"], shop).total() == 8.91
  expect receipt_for([("MUG", 1)], ["ONE", "DIME", "MOST"], shop).total() == 0.30
}
