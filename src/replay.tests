import random
import ./cart { Cart }
import ./checkout { RefusedStep }
import ./costs { Costs }
import ./helpers { Move, ShopSketch, WideMove, WideSketch, shop_with_pairs, tea_shop }
import ./legacy { Bill, Change, OldCart }
import ./refills/whole_lines { orders_to_try }
import ./sessions { Step, line_for, read_sessions }
import ./shop { Amount, BulkPrice, Coupon, Gift, Money, Name, Product, Quantity }

// A shop, with the old code's copy of it.
pub type OpenShop { shop: Shop, store: Store }

pub fn OpenShop.new(shop: Shop) -> OpenShop { OpenShop { shop, store: Store.open(shop) } }

// The session's lines are separated by commas, and numbered from 2.
fn OpenShop.replay_lines(self, lines: Str) -> Finding {
  replay(@shop, @store, read_sessions("session s\n" + lines.replace(",", "\n"))[0])
}

pub fn replayed(lines: Str, shop: Shop = tea_shop()) -> Finding {
  OpenShop(shop).replay_lines(lines)
}

test "the carts agree where no promotions compete" {
  finding = replayed(each("", "add 1 MUG, add 1 TEA, coupon TENOFF", "add 2 HONEY"))
  expect finding.verdict == :agree
}

// Python and Stet each sort their own gifts. If they sorted differently, that would be a mismatch.
test "the carts agree on gifts that repeat, or whose names aren't all capitals" {
  var shop = tea_shop()
  for sku in ["jam", "Éclair", "\u{1f375}", "\u{ff21}"] {
    shop.products.push(Product { sku, price: 1 })
    for purchase in ["MUG", "POT"] {
      shop.gifts.push(Gift { sku, purchase: Map.of_pairs([(purchase, 1)]) })
    }
  }

  finding = replayed("add 1 POT, add 1 MUG, add 2 HONEY", shop)
  expect finding.verdict == :agree and finding.checkout.old_bill.gifts.size == 9
}

test "rounding and the minimum spend are ordinary mismatches" {
  finding = replayed(each("add 1 HONEY, coupon TENOFF", "add 3 MUG, coupon FIVER"))
  expect finding.verdict == :ordinary and finding.witness is none
}

test "the order of arrival is history, for the lucky shopper too" {
  unlucky = replayed("add 1 MUG, add 2 TEA, add 1 POT")
  expect unlucky.verdict == :history and unlucky.witness?.bill.total == 36
  expect (unlucky.refills_that_differ, unlucky.refills_tried) == (7, 18)

  lucky = replayed("add 1 POT, add 2 TEA, add 1 MUG")
  expect lucky.verdict == :history and lucky.witness?.bill.total == 40.50
  expect lucky.checkout.old_bill == lucky.checkout.new_bill
}

test "what a removal or a bulk price leaves behind is history" {
  (lines, counts) = each(
    ("add 2 MUG, add 2 TEA, remove 1 TEA", (5, 5)),
    ("add 4 MUG, coupon FIVER, remove 2 MUG", (5, 5)),
    ("add 2 HONEY, remove 1 HONEY", (1, 1)),
    ("add 1 MUG, add 1 TEA, add 4 TEA", (17, 64)),
    ("add 1 MUG, add 1 TEA, add 5 TEA", (2, 3)),  // The third refill is this very session.
  )
  finding = replayed(lines)
  expect finding.verdict == :history
    and (finding.refills_that_differ, finding.refills_tried) == counts
  expect finding.witness?.bill == finding.checkout.new_bill
}

expect replayed("add 2 HONEY, remove 1 HONEY, coupon TENOFF").verdict == :both

test "a mismatch that heals before checkout doesn't count" {
  expect replayed("add 2 HONEY, remove 1 HONEY, remove 1 HONEY").verdict == :agree
}

test "history is found in a basket that has too many orders to try" {
  finding = replayed(
    "add 1 POT, add 2 TEA, add 1 MUG, add 1 HONEY, add 1 SPOON, coupon TENOFF, coupon FIVER"
  )
  expect finding.verdict.depends_on_history and finding.refills_tried == 16
}

// The spoons make a basket too large to be refilled in every way, and are in no promotion.
const spoons = ", add 7 SPOON"

test "a mismatch isn't ordinary if picking up a bundle at a time avoids it" {
  more = each("", spoons)
  lucky = replayed("add 1 MUG, add 1 TEA, add 1 MUG, add 1 TEA{more}", shop_with_pairs())
  expect lucky.checkout.old_bill == lucky.checkout.new_bill

  unlucky = replayed("add 2 MUG, add 2 TEA{more}", shop_with_pairs())
  expect unlucky.verdict == :history and unlucky.witness?.bill == lucky.checkout.old_bill
}

test "a bundle isn't lost to a lower one inside it, however the shop lists its goods" {
  var shop = shop_with_pairs()
  goods: List<(Name, Quantity)> = [("MUG", 2), ("TEA", 1)]
  shop.bundles[1].goods = Map.of_pairs(each(goods, goods.reversed()))
  finding = replayed("add 4 MUG, add 2 TEA" + each("", spoons), shop)
  expect finding.verdict == :history and finding.witness?.bill == finding.checkout.new_bill
}

test "a large basket's mismatch isn't ordinary if another order of its coupons avoids it" {
  var shop = tea_shop()
  shop.coupons.push(Coupon { code: "HALF", priority: 3, off: :percent(50) })
  shop.coupons.push(Coupon { code: "ONE", off: :amount(1) })
  goods = "add 4 MUG, add 1 POT, add 10 SPOON"
  lucky = replayed("{goods}, coupon HALF, coupon TENOFF, coupon FIVER, coupon ONE", shop)
  expect lucky.checkout.old_bill == lucky.checkout.new_bill

  unlucky = replayed("{goods}, coupon ONE, coupon FIVER, coupon TENOFF, coupon HALF", shop)
  expect unlucky.verdict == :history and unlucky.witness?.bill == lucky.checkout.old_bill
}

test "a shopper was lucky if a lower bundle could have taken the units first" {
  var shop = shop_with_pairs()
  shop.bundles[1].priority = -1
  more = each("", spoons)
  unlucky = replayed("add 1 MUG, add 1 TEA, add 1 MUG, add 1 TEA{more}", shop)
  expect unlucky.checkout.old_bill.total != unlucky.checkout.new_bill.total

  lucky = replayed("add 2 MUG, add 2 TEA{more}", shop)
  expect lucky.verdict == :history and lucky.witness?.bill == unlucky.checkout.old_bill
}

test "a shopper was lucky if a bundle could have attached before a bulk price" {
  (teas, total): (Int, Money) = each((5, 28), (6, 32))
  finding = replayed("add 1 MUG, add {teas} TEA")
  expect finding.checkout.old_bill == finding.checkout.new_bill
    and finding.checkout.old_bill.total == total
  expect finding.verdict == :history and finding.witness?.bill.total == total - 0.50
}

expect replayed("add 1 TEA, remove 2 TEA") fails RefusedStep {
  refusal: :not_in_cart,
  step: Step { line_number: 3, .. },
}

// Leaves out the changes that a cart would refuse.
fn OpenShop.accepted(self, changes: [Change]) -> List<Change> {
  var cart = Cart.new(@shop, @store), accepted = List<Change>()
  for change in changes {
    cart.apply(change) catch _ { continue }
    accepted.push(change)
  }

  accepted
}

pub fn OpenShop.replay_accepted(self, changes: [Change]) -> Finding {
  @replay_lines(@accepted(changes).map(change => line_for(change)).join(","))
}

// Adds products and coupons that the basket lacks, until it has too many to try every order.
fn OpenShop.widened(self, changes: [Change]) -> List<Change> {
  var cart = Cart.new(@shop, @store)
  for change in @accepted(changes) { cart.apply(change) }

  missing = @shop.products
      .filter(product => not cart.basket.lines.any(line => line.sku == product.sku))
      .map(product => Change.add(product.sku, 2))
    + @shop.coupons
      .filter(coupon => not cart.basket.coupons.has(coupon.code))
      .map(coupon => Change.coupon(coupon.code))
  held = cart.basket.lines.size + cart.basket.coupons.size
  changes + missing.first_items(max(7 - held, 0))
}

fn OpenShop.old_cart_after(self, changes: [Change]) -> OldCart {
  var cart = @store.empty_cart()
  for change in changes { cart.apply(change) }
  cart
}

// Gives each refill to an old cart, which has to end up holding the basket.
pub fn OpenShop.old_bills_for(self, refills: [Refill], basket: Basket) -> List<Bill> {
  refills.map(refill => {
    cart = @old_cart_after(refill)
    expect cart.basket() == basket
    cart.bill()
  })
}

// Fills the old cart itself, with the session's changes and with each refill, and checks all that
// the finding says about those.
fn OpenShop.check_against_old_cart(self, changes: [Change], finding: Finding) {
  expect finding.checkout.old_bill == @old_cart_after(@accepted(changes)).bill()

  refills = refills_to_try(@shop, finding.checkout.basket, finding.checkout.receipt)
  expect Set.of(refills).size == refills.size
  check_whole_lines_come_first(refills, finding.checkout.basket)

  bills = @old_bills_for(refills, finding.checkout.basket)
  check_counts_and_verdict(finding, bills)
  check_costs_and_their_causes(finding, bills)
}

fn check_whole_lines_come_first(refills: [Refill], basket: Basket) {
  entries = basket.lines.map(line => Change.add(line.sku, line.quantity))
    + basket.coupons.map(code => Change.coupon(code))
  by_whole_lines = orders_to_try(entries.size).map(order => order.map(at => entries[at]))
  expect refills[..by_whole_lines.size] == by_whole_lines
}

fn deal(bill: Bill) -> (Amount, List<Name>) { (bill.total, bill.gifts.sorted()) }

// This follows the table of verdicts in README.md.
pub fn check_counts_and_verdict(finding: Finding, refill_bills: [Bill]) {
  old_deal = deal(finding.checkout.old_bill)
  deals = refill_bills.map(bill => deal(bill))
  differing = deals.count(each => each != old_deal)
  expect (finding.refills_that_differ, finding.refills_tried) == (differing, deals.size)
  expect finding.verdict
    == match (differing > 0, (deals + [old_deal]).has(deal(finding.checkout.new_bill))) {
      (false, true) => :agree
      (false, false) => :ordinary
      (true, true) => :history
      (true, false) => :both
    }
}

pub fn check_costs_and_their_causes(finding: Finding, refill_bills: [Bill]) {
  costs = finding.costs
  expect costs
    == Costs.of(finding.verdict, finding.checkout.old_bill, finding.checkout.new_bill, refill_bills)
  expect (costs.history + costs.ordinary).sum(cost => cost.amount)
    == finding.checkout.old_bill.total - finding.checkout.new_bill.total
  expect costs.history.is_empty() or finding.verdict.depends_on_history
  expect costs.gifts.is_empty() or finding.verdict.depends_on_history
  expect costs.ordinary.is_empty() or finding.verdict.is_ordinary_mismatch
}

fn OpenShop.check_witness_replays(self, finding: Finding) {
  expect finding.verdict.depends_on_history == (finding.witness is not none)
  witness = finding.witness else return

  other = @replay_lines(witness.refill.map(change => line_for(change)).join(","))
  expect other.checkout.basket == finding.checkout.basket
    and other.checkout.receipt == finding.checkout.receipt
  expect other.checkout.old_bill == witness.bill
  expect (other.checkout.old_bill.total, other.checkout.old_bill.gifts)
    != (finding.checkout.old_bill.total, finding.checkout.old_bill.gifts)
}

test "a witness can be replayed, to the same basket and new bill, and another old one" (
  sketch: ShopSketch,
  moves: List<Move>,
) {
  open = OpenShop(sketch.shop())
  open.check_witness_replays(open.replay_accepted(moves.map(move => move.change())))
}

test "every refill holds the basket, and the verdict follows from their deals" (
  sketch: ShopSketch,
  moves: List<Move>,
) {
  open = OpenShop(sketch.shop())
  changes = moves.map(move => move.change())
  open.check_against_old_cart(changes, open.replay_accepted(changes))
}

test "sampled orders give a true verdict and witness too" (
  sketch: WideSketch,
  moves: List<WideMove>,
) {
  open = OpenShop(sketch.shop())
  changes = open.widened(moves.map(move => move.change()))
  finding = open.replay_accepted(changes)
  entries = finding.checkout.basket.lines.size + finding.checkout.basket.coupons.size
  expect entries > 6 and orders_to_try(entries).size == 2 * entries
  open.check_against_old_cart(changes, finding)
  open.check_witness_replays(finding)
}

// Reprices a shop so that every bundle saves something, and a percentage seldom leaves a fraction.
// It leaves out each bundle that holds another's goods, since the old cart may never get to that.
fn with_rival_bundles(take shop: Shop) -> Shop {
  usual: Money = 1_000_000_000_000
  shop.products = shop.products.map(product => Product { sku: product.sku, price: usual })
  for at, edit bundle in shop.bundles {
    bundle.price = usual * bundle.goods.values().sum() - Money.units(10.pow(at + 8))
  }

  for edit coupon in shop.coupons {
    if coupon.off is :amount(amount) { coupon.off = :amount(amount * 1_000_000) }
  }

  shop.bundles = shop.bundles.filter(
    outer => not shop.bundles.any(
      inner => inner.name != outer.name
        and inner.goods.all((sku, wanted) => (outer.goods.get(sku) else 0) >= wanted)
    )
  )
  shop
}

fn without_groups(take shop: Shop) -> Shop {
  for edit coupon in shop.coupons { coupon.group = none }
  shop
}

type Units = Int where 1 <= it <= 6

// Adds that many of each of the shop's products, and then enters the chosen coupons.
fn changes_for(shop: Shop, units: [Units], is_entered: [Bool]) -> List<Change> {
  var changes = List.filled_by(units.size, at => Change.add(shop.products[at].sku, units[at]))
  for at, is_chosen in is_entered {
    if is_chosen { changes.push(:coupon(shop.coupons[at].code)) }
  }

  changes
}

// Whether the basket meets one of the three faults that the old cart marks as ORDINARY.
fn meets_an_ordinary_fault(shop: Shop, finding: Finding) -> Bool {
  subtotal = finding.checkout.receipt.subtotal()
  var to_pay = (subtotal - finding.checkout.receipt.bundles.sum(use => use.saving)).units
  for use in finding.checkout.receipt.coupons {
    if use.coupon.off is :percent(percent) and to_pay * percent % 100 >= 50 { return true }
    to_pay -= use.saving.units
  }

  usable = shop.coupons.filter(
    coupon => finding.checkout.basket.coupons.has(coupon.code) and coupon.min_spend <= subtotal
  )
  groups = usable.filter_map(coupon => coupon.group)
  usable.any(coupon => coupon.min_spend == subtotal) or Set.of(groups).size < groups.size
}

test "a mismatch is only called ordinary if an ordinary fault is behind it" (
  sketch: WideSketch,
  units: [Units; 6],
  is_entered: [Bool; 6],
) {
  // Two coupons of a group would excuse most baskets, so each is tried without groups too.
  grouped = with_rival_bundles(sketch.shop())
  for shop in [grouped, without_groups(grouped)] {
    open = OpenShop(shop)

    // The first basket fits in one aisle, and has few enough orders to try them all.
    for changes in [changes_for(shop, units[..3], []), changes_for(shop, units, is_entered)] {
      finding = open.replay_accepted(changes)
      expect not finding.verdict.is_ordinary_mismatch or meets_an_ordinary_fault(shop, finding)
    }
  }
}

test "shoppers who add the same goods and get different deals are all told that it's history" (
  sketch: ShopSketch,
  bulk_from: [Units; 3],
  units: [Units; 3],
  seed: u64,
) {
  // Each bundle and the bulk prices change other digits of a total, so no two mixes cost the same.
  var shop = with_rival_bundles(sketch.shop())
  for at, edit product in shop.products {
    product.bulk.push(BulkPrice { at_least: bulk_from[at], price: product.price - 0.01 })
  }

  open = OpenShop(shop)
  by_line = open.replay_accepted(changes_for(shop, units, []))
  var by_unit = by_line.checkout.basket.lines.flat_map(
    line => List.filled(line.quantity, Change.add(line.sku, 1))
  )
  var findings: List<Finding> = [by_line], rng = random.new(seed)
  for _ in 0..5 {
    rng.shuffle(edit by_unit)
    findings.push(open.replay_accepted(by_unit))
  }

  expect findings.all(finding => finding.verdict.depends_on_history)
    or findings.all(
      finding => finding.checkout.old_bill.total == findings[0].checkout.old_bill.total
    )
}

test "no price or quantity is large enough to crash a replay" (
  sketch: ShopSketch,
  amounts: [Amount; 5],
  moves: List<(Move, Quantity?)>,
) {
  var shop = sketch.shop()
  shop.products[0].price = amounts[0]
  shop.products[1].bulk[0].price = amounts[1]
  shop.bundles[0].price = amounts[2]
  shop.coupons[0].off = :amount(amounts[3])
  shop.coupons[1].min_spend = amounts[4]
  changes = moves.map(((move, quantity)) => match move {
    :add(sku, few) => Change.add(sku.name, quantity else few)
    else => move.change()
  })

  finding = OpenShop(shop).replay_accepted(changes)
  expect finding.checkout.new_bill.total
    == finding.checkout.receipt.rows.sum(row => row.line.cost() - row.discount)
}

test "a refill is left out if part of a line costs more than a cart can count" {
  var shop = shop_with_pairs()
  shop.products[0].price = Money.units(Int.max_value() - 900)
  finding = replayed("add 5 TEA, add 2 MUG", shop)
  expect finding.verdict == :history and finding.refills_tried == 2

  // Of this small basket's 64 ways, five never hold two, three or four teas.
  expect replayed("add 5 TEA, add 1 MUG", shop).refills_tried == 5
}

test "a basket isn't small if it has more free units than an Int holds" {
  shop = Shop { products: [Product { sku: "A", price: 0 }, Product { sku: "B", price: 0 }] }
  expect replayed("add {Int.max_value()} A, add {Int.max_value()} B", shop).refills_tried == 2
}

test "the largest subtotal is priced to the cent" {
  var shop = tea_shop()
  shop.products[1].price = Money.units(Int.max_value() - 450)
  finding = replayed("add 1 MUG, add 1 TEA, coupon TENOFF", shop)
  expect finding.checkout.receipt.subtotal().units == Int.max_value()
  expect finding.verdict == :agree and finding.checkout.new_bill.total == 10.80
}
