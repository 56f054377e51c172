import ./helpers { example_shop, tea_shop }

// Returns why the example is refused once one part of it is replaced.
fn objection(part: Str, replacement: Str) -> Text {
  _ = Shop.read(example_shop.replace(part, replacement)) catch e { return e.reason }
  "none"
}

test "the example is read" {
  shop = tea_shop()
  expect shop.products.size == 5 and shop.bundles[0].goods.get("TEA") == 2
  expect shop.coupons == [
    Coupon { code: "TENOFF", priority: 2, off: :percent(10) },
    Coupon { code: "FIVER", priority: 1, off: :amount(5), min_spend: 27 },
  ]
}

test "priority is 0 unless it's given" {
  shop = Shop.read(example_shop.replace(`"priority": 20,`, "").replace(`"priority": 2,`, ""))
  expect shop.bundles[0].priority == 0 and shop.coupons[0].priority == 0
}

test "promotions have their own names, and name real products" {
  expect objection("cuppa", "tea-party") == "there's more than one bundle named tea-party"
  expect objection("FIVER", "TENOFF") == "there's more than one coupon named TENOFF"
  expect objection(`"POT": 1`, `"pot": 1`) == "a promotion names pot, which isn't a product"
  expect objection(`"HONEY": 2`, `"JAM": 2`) == "a promotion names JAM, which isn't a product"
  expect objection(`"SPOON", "purchase"`, `"FORK", "purchase"`)
    == "a promotion names FORK, which isn't a product"
}

test "a value that makes no sense is refused, with where it is" {
  expect objection("9.00", "-9.00").contains("products[1].price")
  expect objection("9.00", "9.001").contains("products[1].price")
  expect objection(`"percent": 10`, `"percent": 101`).contains("coupons[0].off")
  expect objection(`"TEA": 2`, `"TEA": 0`).contains("bundles[0].goods")
  expect objection(`{ "HONEY": 2 }`, `{}`).contains("must name a product")
  expect objection("cuppa", "a cuppa").contains("must be one word")
  expect objection("min_spend", "minimum").starts_with(`"coupons[1]": line 15`)
}

test "a coupon may have a group, which keeps its case" {
  shop = Shop.read(example_shop.replace(`"FIVER",`, `"FIVER", "group": "Welcome",`))
  expect shop.coupons[0].group is none and shop.coupons[1].group == "Welcome"
}

test "a group is one word, with no comma" {
  group = each("", "new shoppers", "new,shoppers")
  reason = objection(`"FIVER",`, "\"FIVER\", \"group\": \"{group}\",")
  expect reason.contains("coupons[1].group") and reason.contains("must be one word, with no comma")
}

test "a group that isn't text is refused" {
  group = each("null", "7", `["welcome"]`)
  expect objection(`"FIVER",`, "\"FIVER\", \"group\": {group},").contains("coupons[1].group")
}
