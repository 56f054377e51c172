import ./helpers { basket_in, tea_shop }
import ./pricing { price }
import ./refills/whole_lines { orders_to_try }
import ./sessions { line_for }
import ./shop { Quantity }

// The refills of a basket in the tea shop that aren't one of the orders of its whole lines.
fn further_refills(contents: [(Name, Quantity)], coupons: [Name] = []) -> List<Text> {
  shop = tea_shop()
  basket = basket_in(shop, contents, coupons)
  refills_to_try(shop, basket, price(shop, basket))[orders_to_try(basket.entries()).size..]
    .map(changes => changes.map(change => line_for(change)).join(", "))
}

test "one refill takes the receipt's bundles a set at a time, and then each bundle goes first" {
  expect further_refills([("MUG", 3), ("POT", 1), ("TEA", 4)], ["FIVER", "TENOFF"])
    == [
      "add 1 POT, add 2 TEA, add 1 MUG, add 1 TEA, add 1 MUG, add 1 TEA, add 1 MUG",
      "add 1 POT, add 2 TEA, add 3 MUG, add 2 TEA",
      "add 1 MUG, add 1 TEA, add 1 MUG, add 1 TEA, add 1 MUG, add 1 TEA, add 1 POT, add 1 TEA",
    ].map(goods => "{goods}, coupon TENOFF, coupon FIVER")
}

test "a small basket's other refills come after those by bundles, which are clearer witnesses" {
  refills = further_refills([("MUG", 2), ("TEA", 2)])
  expect refills[0] == "add 1 MUG, add 1 TEA, add 1 MUG, add 1 TEA" and refills.size == 12
}

test "a refill isn't tried twice" {
  expect further_refills([]).is_empty()
  expect further_refills([("HONEY", 9), ("MUG", 1), ("TEA", 1)], ["TENOFF"]).is_empty()
}
