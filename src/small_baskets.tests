// What refilling a small basket in every way finds.
import server/scenarios { CommandResult }
import ./helpers { goods, products }
import ./main { run_cart }
import ./output/costs_csv { csv_header }
import ./shop { BulkPrice, Bundle, Coupon, Product, Shop }

with scenarios

// What --costs prints if every session paid what the new cart charges.
fn no_costs(total: Str, summary: Str) -> Text {
  "== Totals ==\n\n  new cart  {total}\n  history    0.00\n  ordinary   0.00\n  old cart  {total}\n"
    + "  Overcharged 0.00 in 0 sessions, and undercharged 0.00 in 0 sessions.\n\n{summary}\n"
}

test "a small basket's history is found when one bundle holds another's goods" {
  shop = Shop {
    products: products([("A", 9), ("B", 2), ("C", 8)]),
    bundles: [
      Bundle { name: "three", priority: 3, goods: goods([("C", 3)]), price: 8 },
      Bundle { name: "all", priority: 2, goods: goods([("A", 1), ("B", 1), ("C", 1)]), price: 15 },
      Bundle { name: "pair", priority: 1, goods: goods([("A", 1), ("B", 1)]), price: 3 },
    ],
  }

  expected = no_costs("11.00", "1 session: agree 0, ordinary 0, history 1, both 0")
  expect run_cart("--costs", "session ann\nadd 1 A\nadd 1 B\nadd 3 C\n", shop)
    == CommandResult { exit_code: 1, stdout: expected }
}

test "a small basket's history is found when bundles tie, or a bulk price changes a saving" {
  shop = Shop {
    products: products([("TEA", 5), ("MUG", 9), ("A", 9)])
      + [Product { sku: "B", price: 9, bulk: [BulkPrice { at_least: 3, price: 8 }] }],
    bundles: [
      Bundle { name: "mugs", priority: 3, goods: goods([("MUG", 2)]), price: 12 },
      Bundle { name: "teas", priority: 2, goods: goods([("TEA", 3)]), price: 11 },
      Bundle { name: "cuppa", priority: 1, goods: goods([("MUG", 1), ("TEA", 1)]), price: 9 },
      Bundle { name: "three", priority: 5, goods: goods([("A", 3)]), price: 24 },
      Bundle { name: "mixed", priority: 4, goods: goods([("A", 1), ("B", 2)]), price: 24 },
    ],
  }

  input = "session bob\nadd 4 TEA\nadd 2 MUG\nsession cleo\nadd 3 A\nadd 3 B\n"
    + "session dev\nadd 2 MUG\nadd 1 A\n"
  expected = no_costs("97.00", "3 sessions: agree 1, ordinary 0, history 2, both 0")
  expect run_cart("--costs", input, shop) == CommandResult { exit_code: 1, stdout: expected }
}

test "a small basket's history is found when a minimum is only passed before a bulk price" {
  shop = Shop {
    products: [Product { sku: "TEA", price: 10, bulk: [BulkPrice { at_least: 5, price: 7 }] }],
    coupons: [Coupon { code: "FIVER", off: :amount(5), min_spend: 38 }],
  }

  input = "session eve\ncoupon FIVER\nadd 5 TEA\nsession fay\ncoupon FIVER\nadd 3 TEA\n"
  expected = no_costs("65.00", "2 sessions: agree 1, ordinary 0, history 1, both 0")
  expect run_cart("--costs", input, shop) == CommandResult { exit_code: 1, stdout: expected }
}

test "a small basket's mismatch isn't ordinary if some split avoids it" {
  shop = Shop {
    products: [
      Product { sku: "A", price: 8, bulk: [BulkPrice { at_least: 3, price: 7 }] },
      Product { sku: "B", price: 9, bulk: [BulkPrice { at_least: 3, price: 8 }] },
      Product { sku: "C", price: 5 },
    ],
    bundles: [
      Bundle { name: "all", priority: 3, goods: goods([("A", 1), ("B", 1), ("C", 1)]), price: 19 },
      Bundle { name: "pair", priority: 2, goods: goods([("C", 2)]), price: 8 },
      Bundle { name: "four", priority: 1, goods: goods([("A", 1), ("B", 3)]), price: 31 },
    ],
  }

  rows = """
    1,gil,history,bundle,all,2.00,
    1,gil,history,bundle,four,-1.00,
    1,gil,history,bundle,pair,-2.00,

    """
  expect run_cart("--costs-csv", "session gil\nadd 2 C\nadd 3 B\nadd 1 A\n", shop)
    == CommandResult { exit_code: 1, stdout: csv_header + rows }
}

test "each way of adding up to six units and coupons counts once among the orders" {
  shop = Shop {
    products: products([("PIN", 1.03)]),
    coupons: [Coupon { code: "TENOFF", off: :percent(10) }],
  }

  input = "session hal\nadd 2 PIN\ncoupon TENOFF\nsession ida\nadd 5 PIN\ncoupon TENOFF\n"
    + "session jo\nadd 6 PIN\ncoupon TENOFF\n"
  expected = """
    == Ordinary mismatch ==

    hal: 2 PIN, coupon TENOFF
      old  1.86  TENOFF -0.20
      new  1.85  TENOFF -0.21
      The carts disagree from line 3 on: coupon TENOFF
      Refilling changes the old deal in 0 of 5 orders tried.

    ida: 5 PIN, coupon TENOFF
      old  4.64  TENOFF -0.51
      new  4.63  TENOFF -0.52
      The carts disagree from line 6 on: coupon TENOFF
      Refilling changes the old deal in 0 of 64 orders tried.

    jo: 6 PIN, coupon TENOFF
      old  5.57  TENOFF -0.61
      new  5.56  TENOFF -0.62
      The carts disagree from line 9 on: coupon TENOFF
      Refilling changes the old deal in 0 of 2 orders tried.

    3 sessions: agree 0, ordinary 3, history 0, both 0

    """
  expect run_cart("", input, shop) == CommandResult { exit_code: 1, stdout: expected }
}
