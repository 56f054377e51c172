import server/scenarios { CommandResult }
import /src/helpers { products, tea_shop }
import /src/main { run_cart, run_on_files }
import /src/shop { Bundle, Coupon, Money, Product, Shop }
import ./report { example_report }

with scenarios

const example_costs: [u8] = embed "../../examples/costs.txt"

test "--costs adds up the example's amounts and gifts" {
  expect run_on_files("--costs shop sessions")
    == CommandResult { exit_code: 1, stdout: example_costs.utf8_lossy() }
}

test "--details comes before the costs" {
  steps = run_on_files("--details shop sessions").stdout.trim_suffix(example_report.utf8_lossy())
  expect steps.starts_with("== Step by step ==")
  expect run_on_files("--costs --details shop sessions")
    == CommandResult { exit_code: 1, stdout: steps + example_costs.utf8_lossy() }
}

test "--costs has only its totals if the carts agree, even by other coupons" {
  shop = Shop {
    products: products([("JAM", 6)]),
    coupons: [
      Coupon { code: "HELLO", priority: 2, off: :amount(5) },
      Coupon { code: "SORRY", priority: 1, off: :amount(5) },
    ],
  }

  input = "session ann\nadd 1 JAM\ncoupon SORRY\ncoupon HELLO\nsession bob\n"
  expected = """
    == Totals ==

      new cart  0.00
      history   0.00
      ordinary  0.00
      old cart  0.00
      Overcharged 0.00 in 0 sessions, and undercharged 0.00 in 0 sessions.

    2 sessions: agree 2, ordinary 0, history 0, both 0

    """
  expect run_cart("--costs", input, shop) == CommandResult { stdout: expected }
}

test "--costs has only its totals, but exits with 1, if history cost the shopper nothing" {
  expected = """
    == Totals ==

      new cart  36.00
      history    0.00
      ordinary   0.00
      old cart  36.00
      Overcharged 0.00 in 0 sessions, and undercharged 0.00 in 0 sessions.

    1 session: agree 0, ordinary 0, history 1, both 0

    """
  expect run_cart("--costs", "session ann\nadd 1 POT\nadd 2 TEA\nadd 1 MUG\n")
    == CommandResult { exit_code: 1, stdout: expected }
}

test "--costs keeps apart promotions, and sessions, that share a name" {
  var shop = tea_shop()
  shop.bundles[0].name = "party"
  shop.bundles[1].name = "XMAS"
  shop.coupons = [Coupon { code: "XMAS", off: :amount(3), min_spend: 30 }]
  input = "session kim\nadd 1 MUG\nadd 2 TEA\nadd 1 POT\n"
    + "session lee\nadd 1 POT\nadd 2 TEA\nadd 1 MUG\ncoupon XMAS\nremove 1 POT\n"
    + "session kim\nadd 1 POT\nadd 2 TEA\nremove 1 TEA\n"
  expected = """
    == Cost of history ==

      promotion     sessions  too little  too much  worst
      bundle party         2        6.00      6.00  kim (line 1)
      bundle XMAS          2        1.50      1.50  kim (line 1)
      coupon XMAS          1        0.00      3.00  lee (line 5)

    == Totals ==

      new cart  81.00
      history   -3.00
      ordinary   0.00
      old cart  78.00
      Overcharged 4.50 in 1 session, and undercharged 7.50 in 2 sessions.

    3 sessions: agree 0, ordinary 0, history 3, both 0

    """
  expect run_cart("--costs", input, shop) == CommandResult { exit_code: 1, stdout: expected }
}

test "--costs says what the order of a meal deal's goods cost" {
  var shop = Shop { products: [] }, office = "session office\n"
  for (course, cents) in [("MAIN", 300), ("SNACK", 100), ("DRINK", 100)] {
    for n in 0..3 {
      shop.products.push(Product { sku: "{course}{n}", price: Money.units(cents + 50 * n) })
      office += "add 1 {course}{n}\n"
    }
  }

  for n in 0..27 {
    meal = ["MAIN{n / 9}", "SNACK{n / 3 % 3}", "DRINK{n % 3}"]
    shop.bundles.push(Bundle {
      name: meal.join("-"),
      goods: Map.of(meal, sku => (sku, 1)),
      price: 5,
    })
  }

  input =
    office + "session lee\nadd 1 MAIN2\nadd 1 SNACK2\nadd 1 DRINK2\nadd 1 MAIN1\nadd 1 SNACK1\n"
  expected = """
    == Cost of history ==

      promotion                   sessions  too little  too much  worst
      bundle MAIN2-SNACK2-DRINK2         1        0.00      3.00  lee (line 11)
      bundle MAIN1-SNACK1-DRINK2         1        2.00      0.00  lee (line 11)

    == Totals ==

      new cart  26.00
      history   -1.00
      ordinary   0.00
      old cart  25.00
      Overcharged 0.00 in 0 sessions, and undercharged 1.00 in 1 session.

    2 sessions: agree 1, ordinary 0, history 1, both 0

    """
  expect run_cart("--costs", input, shop) == CommandResult { exit_code: 1, stdout: expected }
}
