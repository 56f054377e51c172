// What refilling a small basket in every way finds.
import server/scenarios { CommandResult }
import ./basket { Basket }
import ./helpers { Code, Few, ShopSketch, Sku, goods, products }
import ./legacy { Change }
import ./main { run_cart }
import ./output/costs_csv { csv_header }
import ./refills { Refill }
import ./replay { OpenShop, check_costs_and_their_causes, check_counts_and_verdict, replayed }
import ./shop { Amount, BulkPrice, Bundle, Coupon, Product, Shop }
import ./verdicts { Verdict }

// For a shopper who paid what the new cart charges, so that only a refill can show history.
data Outcome { verdict: Verdict, paid: Amount, refill_pays: Amount? = none }

fn outcome(lines: Str, shop: Shop) -> Outcome {
  finding = replayed(lines, shop)
  costs = finding.costs
  expect costs.old_total == costs.new_total
  expect costs.history.is_empty() and costs.ordinary.is_empty() and costs.gifts.is_empty()
  Outcome {
    verdict: finding.verdict,
    paid: costs.old_total,
    refill_pays: finding.witness?.bill.total,
  }
}

test "a small basket's history is found when one bundle holds another's goods" {
  shop = Shop {
    products: products([("A", 9), ("B", 2), ("C", 8)]),
    bundles: [
      Bundle { name: "three", priority: 3, goods: goods([("C", 3)]), price: 8 },
      Bundle { name: "all", priority: 2, goods: goods([("A", 1), ("B", 1), ("C", 1)]), price: 15 },
      Bundle { name: "pair", priority: 1, goods: goods([("A", 1), ("B", 1)]), price: 3 },
    ],
  }

  expect outcome("add 1 A, add 1 B, add 3 C", shop)
    == Outcome { verdict: :history, paid: 11, refill_pays: 31 }
}

test "a small basket's history is found when bundles tie, or a bulk price changes a saving" {
  shop = Shop {
    products: products([("TEA", 5), ("MUG", 9), ("A", 9)])
      + [Product { sku: "B", price: 9, bulk: [BulkPrice { at_least: 3, price: 8 }] }],
    bundles: [
      Bundle { name: "mugs", priority: 3, goods: goods([("MUG", 2)]), price: 12 },
      Bundle { name: "teas", priority: 2, goods: goods([("TEA", 3)]), price: 11 },
      Bundle { name: "cuppa", priority: 1, goods: goods([("MUG", 1), ("TEA", 1)]), price: 9 },
      Bundle { name: "three", priority: 5, goods: goods([("A", 3)]), price: 24 },
      Bundle { name: "mixed", priority: 4, goods: goods([("A", 1), ("B", 2)]), price: 24 },
    ],
  }

  expect outcome("add 4 TEA, add 2 MUG", shop)
    == Outcome { verdict: :history, paid: 28, refill_pays: 29 }
  expect outcome("add 3 A, add 3 B", shop)
    == Outcome { verdict: :history, paid: 48, refill_pays: 50 }
  expect outcome("add 2 MUG, add 1 A", shop) == Outcome { verdict: :agree, paid: 21 }
}

test "a small basket's history is found when a minimum is only passed before a bulk price" {
  shop = Shop {
    products: [Product { sku: "TEA", price: 10, bulk: [BulkPrice { at_least: 5, price: 7 }] }],
    coupons: [Coupon { code: "FIVER", off: :amount(5), min_spend: 38 }],
  }

  expect outcome("coupon FIVER, add 5 TEA", shop)
    == Outcome { verdict: :history, paid: 35, refill_pays: 30 }
  expect outcome("coupon FIVER, add 3 TEA", shop) == Outcome { verdict: :agree, paid: 30 }
}

test "a small basket's mismatch isn't ordinary if some split avoids it" with scenarios {
  shop = Shop {
    products: [
      Product { sku: "A", price: 8, bulk: [BulkPrice { at_least: 3, price: 7 }] },
      Product { sku: "B", price: 9, bulk: [BulkPrice { at_least: 3, price: 8 }] },
      Product { sku: "C", price: 5 },
    ],
    bundles: [
      Bundle { name: "all", priority: 3, goods: goods([("A", 1), ("B", 1), ("C", 1)]), price: 19 },
      Bundle { name: "pair", priority: 2, goods: goods([("C", 2)]), price: 8 },
      Bundle { name: "four", priority: 1, goods: goods([("A", 1), ("B", 3)]), price: 31 },
    ],
  }

  rows = """
    1,gil,history,bundle,all,2.00,
    1,gil,history,bundle,four,-1.00,
    1,gil,history,bundle,pair,-2.00,

    """
  expect run_cart("--costs-csv", "session gil\nadd 2 C\nadd 3 B\nadd 1 A\n", shop)
    == CommandResult { exit_code: 1, stdout: csv_header + rows }
}

test "each way of adding up to six units and coupons counts once among the orders" with scenarios {
  shop = Shop {
    products: products([("PIN", 1.03)]),
    coupons: [Coupon { code: "TENOFF", off: :percent(10) }],
  }

  input = "session hal\nadd 2 PIN\ncoupon TENOFF\nsession ida\nadd 5 PIN\ncoupon TENOFF\n"
    + "session jo\nadd 6 PIN\ncoupon TENOFF\n"
  expected = """
    == Ordinary mismatch ==

    hal: 2 PIN, coupon TENOFF
      old  1.86  TENOFF -0.20
      new  1.85  TENOFF -0.21
      The carts disagree from line 3 on: coupon TENOFF
      Refilling changes the old deal in 0 of 5 orders tried.

    ida: 5 PIN, coupon TENOFF
      old  4.64  TENOFF -0.51
      new  4.63  TENOFF -0.52
      The carts disagree from line 6 on: coupon TENOFF
      Refilling changes the old deal in 0 of 64 orders tried.

    jo: 6 PIN, coupon TENOFF
      old  5.57  TENOFF -0.61
      new  5.56  TENOFF -0.62
      The carts disagree from line 9 on: coupon TENOFF
      Refilling changes the old deal in 0 of 2 orders tried.

    3 sessions: agree 0, ordinary 3, history 0, both 0

    """
  expect run_cart("", input, shop) == CommandResult { exit_code: 1, stdout: expected }
}

// Puts each unit and coupon at every place in turn, where a unit may also join its own product.
fn ways_to_add(basket: Basket) -> List<Refill> {
  singles = basket.lines.flat_map(line => List.filled(line.quantity, Change.add(line.sku, 1)))
    + basket.coupons.map(code => Change.coupon(code))
  var ways: List<Refill> = [[]]
  for single in singles {
    var longer = Set<Refill>()
    for way in ways {
      for at in 0..=way.size { longer.add(way[..at] + [single] + way[at..]) }
      for at, change in way {
        if change is :add(sku, units) and single == :add(sku, 1) {
          longer.add(way[..at] + [Change.add(sku, units + 1)] + way[at + 1..])
        }
      }
    }

    ways = longer.keys()
  }

  ways
}

type Single = unit(Sku) | coupon(Code)

test "a small basket's verdict and costs follow from every way of adding it, in any shop" (
  sketch: ShopSketch,
  bulk_from: [Few; 3],
  singles: [Single; 6],
  left_out: Few?,
) {
  var shop = sketch.shop()
  for at, edit product in shop.products { product.bulk[0].at_least = bulk_from[at] + 1 }

  changes = singles[(left_out else 0)..].map(single => match single {
    :unit(sku) => Change.add(sku.name, 1)
    :coupon(code) => Change.coupon(code.name)
  })

  open = OpenShop(shop)
  finding = open.replay_accepted(changes)
  bills = open.old_bills_for(ways_to_add(finding.checkout.basket), finding.checkout.basket)
  check_counts_and_verdict(finding, bills)
  check_costs_and_their_causes(finding, bills)
}
