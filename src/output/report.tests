import server/scenarios { CommandResult }
import /src/helpers { shop_with_pairs, tea_shop }
import /src/main { run_cart, run_on_files }
import /src/replay { replayed }
import /src/shop { BulkPrice, Coupon, Product, Shop }

with scenarios

pub const example_report: [u8] = embed "../../examples/report.txt"

test "the example has every verdict" {
  expect run_on_files("shop sessions")
    == CommandResult { exit_code: 1, stdout: example_report.utf8_lossy() }
}

test "carts that agree get only a summary" {
  expect run_cart("", "session ann\nadd 1 TEA\n")
    == CommandResult { stdout: "1 session: agree 1, ordinary 0, history 0, both 0\n" }
  expect run_cart("", "")
    == CommandResult { stdout: "0 sessions: agree 0, ordinary 0, history 0, both 0\n" }
}

test "six lines and coupons are tried in every order" {
  input = "session ann\nadd 1 POT\nadd 2 TEA\nadd 1 MUG\nadd 1 HONEY\ncoupon TENOFF\ncoupon FIVER"

  // One more splits the tea, so that the mug's bundle is first.
  expect run_cart("", input).stdout.contains("of 721 orders tried")
}

test "sessions with one basket are listed by their deals, gifts included" {
  input = "session ann\nadd 1 HONEY\ncoupon TENOFF\n"
    + "session bob\nadd 2 honey\ncoupon TENOFF\nremove 1 Honey\n"
    + "session cleo\ncoupon TENOFF\nadd 1 HONEY\n"
  expected = """
    == Depends on history, and mismatches in every order tried ==

    bob: 1 HONEY, coupon TENOFF
      old            5.63  TENOFF -0.62, free SPOON
      new            5.62  TENOFF -0.63
      old, refilled  5.63  TENOFF -0.62
      The carts disagree from line 7 on: remove 1 Honey
      Refilling changes the old deal in 2 of 2 orders tried, as in: add 1 HONEY, coupon TENOFF

    == Ordinary mismatch ==

    ann: 1 HONEY, coupon TENOFF
      old  5.63  TENOFF -0.62
      new  5.62  TENOFF -0.63
      The carts disagree from line 3 on: coupon TENOFF
      Refilling changes the old deal in 0 of 2 orders tried.

    cleo: 1 HONEY, coupon TENOFF
      old  5.63  TENOFF -0.62
      new  5.62  TENOFF -0.63
      The carts disagree from line 10 on: add 1 HONEY
      Refilling changes the old deal in 0 of 2 orders tried.

    == Same basket, different deals from the old cart ==

    1 HONEY, coupon TENOFF
      old  5.63               ann, cleo
      old  5.63 + free SPOON  bob
      new  5.62               everyone

    3 sessions: agree 0, ordinary 2, history 0, both 1

    """
  expect run_cart("", input) == CommandResult { exit_code: 1, stdout: expected }
}

test "a report says when its orders were only a sample" {
  input = "session ann\nadd 1 POT\nadd 2 TEA\nadd 1 MUG\nadd 1 HONEY\nadd 1 SPOON\n"
    + "coupon TENOFF\ncoupon FIVER"
  expect run_cart("", input).stdout.contains("of 16 sampled orders")
}

test "if no sampled order gets the new deal, the first that gets another is shown" {
  input = "session dev\nadd 1 MUG\nadd 2 TEA\nadd 1 POT\nadd 1 HONEY\nadd 1 SPOON\n"
    + "coupon TENOFF\ncoupon FIVER\n"
  expected = """
    == Depends on history, and mismatches in every order tried ==

    dev: 1 HONEY, 1 MUG, 1 POT, 1 SPOON, 2 TEA, coupon FIVER, coupon TENOFF
      old            38.88  cuppa -1.50, TENOFF -4.87, FIVER -5.00
      new            34.82  tea-party -6.00, TENOFF -4.43, FIVER -5.00
      old, refilled  35.33  tea-party -6.00, FIVER -5.00, TENOFF -3.92
      The carts disagree from line 4 on: add 1 POT
      Refilling changes the old deal in 12 of 16 sampled orders, as in: add 1 HONEY, add 1 MUG, add 1 POT, add 1 SPOON, add 2 TEA, coupon FIVER, coupon TENOFF

    1 session: agree 0, ordinary 0, history 0, both 1

    """
  expect run_cart("", input) == CommandResult { exit_code: 1, stdout: expected }
}

test "the refill that's shown may add a bundle a set at a time" {
  shop = shop_with_pairs()
  input = "session eve\nadd 4 MUG\nadd 4 TEA\n"
  expected = """
    == Depends on history ==

    eve: 4 MUG, 4 TEA
      old            52.00  two-mugs -1.00, two-teas -1.00
      new            48.00  cuppa -6.00
      old, refilled  48.00  cuppa -6.00
      The carts disagree from line 3 on: add 4 TEA
      Refilling changes the old deal in 1 of 5 orders tried, as in: add 1 MUG, add 1 TEA, add 1 MUG, add 1 TEA, add 1 MUG, add 1 TEA, add 1 MUG, add 1 TEA

    1 session: agree 0, ordinary 0, history 1, both 0

    """
  expect run_cart("", input, shop) == CommandResult { exit_code: 1, stdout: expected }
}

test "a refill that would pass the limit on a subtotal is neither counted nor shown" {
  bulk: List<BulkPrice> = [BulkPrice { at_least: 3, price: 10 }]
  shop = Shop {
    products: [Product { sku: "GEM", price: 46116860184273879.04, bulk }],
    coupons: [Coupon { code: "ONE", off: :amount(1), min_spend: 30 }],
  }

  input = "session hal\nadd 3 GEM\ncoupon ONE\n"
  expected = """
    == Depends on history ==

    hal: 3 GEM, coupon ONE
      old            30.00
      new            29.00  ONE -1.00
      old, refilled  29.00  ONE -1.00
      The carts disagree from line 3 on: coupon ONE
      Refilling changes the old deal in 2 of 5 orders tried, as in: add 1 GEM, coupon ONE, add 2 GEM

    1 session: agree 0, ordinary 0, history 1, both 0

    """
  expect run_cart("", input, shop) == CommandResult { exit_code: 1, stdout: expected }
}

test "carts that agree never parted" {
  finding = replayed(each("", "add 1 MUG, add 1 TEA, coupon TENOFF", "add 2 HONEY"))
  expect parting_step(finding.checkout.trail) is none
}

test "the carts didn't part at a mismatch that healed" {
  finding = replayed("add 2 HONEY, remove 1 HONEY, remove 1 HONEY, add 3 MUG, coupon FIVER")
  expect parting_step(finding.checkout.trail)?.line_number == 6
}

test "one total that's reached by other discounts is no mismatch, and no history" {
  var shop = tea_shop()
  shop.coupons[0].off = :amount(1)
  findings = ["coupon FIVER, coupon TENOFF", "coupon TENOFF, coupon FIVER"].map(
    coupons => replayed("add 4 MUG, {coupons}", shop)
  )
  expect findings[0].checkout.old_bill != findings[0].checkout.new_bill
    and findings[0].checkout.old_bill != findings[1].checkout.old_bill
  expect findings.all(
    finding => finding.verdict == :agree and parting_step(finding.checkout.trail) is none
  )
  expect unequal_twins(findings).is_empty()
}

test "twins have the same basket and coupons, and different deals" {
  findings = [
    "add 1 HONEY",
    "add 1 MUG",
    "add 1 HONEY, coupon TENOFF",
    "add 2 honey, remove 1 honey",
    "add 2 MUG, remove 1 MUG",
  ].map(lines => replayed(lines))
  expect unequal_twins(findings) == [[0, 3]]
}

test "twins are listed together if any one of them got another deal" {
  odd_one = each(0..3)
  findings = List.filled_by(
    3,
    at => replayed(if at == odd_one { "add 3 HONEY, remove 2 HONEY" } else { "add 1 HONEY" }),
  )
  expect unequal_twins(findings) == [[0, 1, 2]]
}
