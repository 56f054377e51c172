import ./helpers { Cents, Few, Move, ShopSketch, Sku, bundle, coupon, tea_shop }
import ./shop { BulkPrice, Bundle, Goods, Money, Product }

fn open_store() -> Store {
  Store.open(Shop {
    products: [
      Product { sku: "TEA", price: 4.50, bulk: [BulkPrice { at_least: 5, price: 4.00 }] },
      Product { sku: "MUG", price: 9.00 },
      Product { sku: "LEAFLET", price: 0 },
    ],
  })
}

test "a product has one line, whatever case it's typed in" {
  var items = open_store().no_items()
  items.add("tea", 1)
  items.add("MUG", 1)
  items.add("Tea", 2)
  expect items.lines() == [
    Line { sku: "TEA", quantity: 3, unit_price: 4.50 },
    Line { sku: "MUG", quantity: 1, unit_price: 9.00 },
  ]
}

test "a bulk price comes and goes with the quantity" {
  var items = open_store().no_items()
  items.add("TEA", 5)
  expect items.lines() == [Line { sku: "TEA", quantity: 5, unit_price: 4.00 }]
  items.remove("TEA", 1)
  expect items.lines() == [Line { sku: "TEA", quantity: 4, unit_price: 4.50 }]
  items.remove("TEA", 4)
  expect items.lines().is_empty()
}

test "a line gets the lowest price that it qualifies for, in whatever order they're listed" {
  bulk: List<BulkPrice> = [
    BulkPrice { at_least: 2, price: 6 },
    BulkPrice { at_least: 3, price: 4 },
    BulkPrice { at_least: 4, price: 3 },
    BulkPrice { at_least: 5, price: 3.50 },
  ]
  products: List<Product> = [Product { sku: "TEA", price: 5, bulk: each(bulk, bulk.reversed()) }]
  var items = Store.open(Shop { products }).no_items(), prices = List<Amount>()
  for _ in 0..5 {
    items.add("TEA", 1)
    prices.push(items.lines()[0].unit_price)
  }

  expect prices == [5, 5, 4, 3, 3]
}

test "a subtotal can't pass the largest, by one cent or by losing a bulk price" {
  largest = Money.units(Int.max_value())
  products: List<Product> = [
    Product { sku: "GEM", price: largest, bulk: [BulkPrice { at_least: 3, price: 0 }] },
    Product { sku: "PIN", price: 0.01 },
  ]
  var items = Store.open(Shop { products }).no_items()
  items.add("GEM", 3)
  expect items.remove("GEM", 1) fails :too_large
  items.remove("GEM", 2)
  expect items.add("PIN", 1) fails :too_large
  expect items.lines() == [Line { sku: "GEM", quantity: 1, unit_price: largest }]
}

test "a refused change leaves the items alone" {
  var items = open_store().no_items()
  items.add("MUG", 1)
  items.add("LEAFLET", Int.max_value())
  before = items.lines()
  expect items.add("CAKE", 1) fails :unknown_product
  expect items.remove("MUG", 2) fails :not_in_cart
  expect items.remove("TEA", 1) fails :not_in_cart
  expect items.add("TEA", Int.max_value()) fails :too_large
  expect items.add("LEAFLET", 1) fails :too_large
  expect items.lines() == before
}

test "two SKUs can't differ only by case" {
  products: List<Product> = [Product { sku: "TEA", price: 1 }, Product { sku: "tea", price: 2 }]
  expect Store.open(Shop { products }) fails RepeatedSku { sku: "tea" }
}

// These pin the old cart's faults, since the command has nothing to find without them.
fn old_bill(changes: [Change], shop: Shop = tea_shop()) -> Bill {
  var cart = Store.open(shop).empty_cart()
  for change in changes { cart.apply(change) }
  cart.bill()
}

test "the first bundle to be complete keeps its units" {
  expect old_bill([:add("POT", 1), :add("TEA", 2), :add("MUG", 1)])
    == Bill { total: 36, discounts: [bundle("tea-party", 6)], gifts: [] }

  expect old_bill([:add("MUG", 1), :add("TEA", 2), :add("POT", 1)])
    == Bill { total: 40.50, discounts: [bundle("cuppa", 1.50)], gifts: [] }
}

test "bundles that are complete at once go by priority and name, if they save something" {
  changes: List<Change> = [:add("MUG", 1), :add("POT", 1), :add("TEA", 2)]
  cuppa: List<Discount> = [bundle("cuppa", 1.50)]
  expect old_bill(changes).discounts == [bundle("tea-party", 6)]

  var tied = tea_shop(), no_saving = tea_shop()
  tied.bundles[0].priority = tied.bundles[1].priority
  no_saving.bundles[0].price = 33
  expect old_bill(changes, each(tied, no_saving)).discounts == cuppa
}

test "a bill tells a bundle from a coupon of the same name" {
  var shop = tea_shop()
  shop.coupons[0].code = "cuppa"
  expect old_bill([:add("MUG", 1), :add("TEA", 1), :coupon("cuppa")], shop).discounts
    == [bundle("cuppa", 1.50), coupon("cuppa", 1.20)]
}

test "a bundle only detaches with the last of a product" {
  two_cuppas: List<Change> = [:add("MUG", 2), :add("TEA", 2)]
  expect old_bill(two_cuppas + [:remove("TEA", 1)]).total == 19.50  // One tea is in both.
  expect old_bill(two_cuppas + [:remove("TEA", 2)]).total == 18
}

test "a coupon waits for its minimum, and then stays" {
  expect old_bill([:coupon("FIVER"), :add("MUG", 2)]).total == 18
  expect old_bill([:coupon("FIVER"), :add("MUG", 4), :remove("MUG", 2)]).total == 13
  expect old_bill([:coupon("FIVER"), :add("MUG", 4), :drop("FIVER")]).total == 36
}

test "coupons stack in the order that they attached" {
  expect old_bill([:add("MUG", 4), :coupon("TENOFF"), :coupon("FIVER")]).total == 27.40
  expect old_bill([:add("MUG", 4), :coupon("FIVER"), :coupon("TENOFF")]).total == 27.90
}

test "a gift outlasts part of its purchase" {
  expect old_bill([:add("HONEY", 2), :remove("HONEY", 1)]).gifts == ["SPOON"]
  expect old_bill([:add("HONEY", 2), :remove("HONEY", 2)]).gifts.is_empty()
}

test "a gift only leaves with the product that arrived last" {
  var shop = tea_shop()
  shop.gifts[0].purchase = Map.of_pairs([("MUG", 1), ("POT", 1)])
  purchase: List<Change> = [:add("MUG", 1), :add("POT", 1)]
  expect old_bill(purchase + [:remove("MUG", 1)], shop).gifts == ["SPOON"]
  expect old_bill(purchase + [:remove("POT", 1)], shop).gifts.is_empty()
}

test "the old cart drops half a cent, and wants more than the minimum" {
  expect old_bill([:add("HONEY", 1), :coupon("TENOFF")]).total == 5.63
  expect old_bill([:add("MUG", 3), :coupon("FIVER")]).total == 27
}

test "a coupon has to exist to be entered, and be entered to be dropped" {
  expect old_bill([:coupon("FREE")]) fails :unknown_coupon
  expect old_bill([:drop("FIVER")]) fails :not_entered
}

// The old cart's bundles, faults and all. It goes through every bundle whenever a product arrives.
type PlainBundles { bundled: Map<Name, Int> = Map(), attached: List<Attached> = [] }
data Attached { bundle: Bundle, times: Int, saving: Money }

fn line_of(lines: [Line], sku: Str) -> Line? { lines.first_where(line => line.sku == sku) }

fn PlainBundles.after_add(edit self, shop: Shop, lines: [Line], added: Name) {
  for offer in shop.bundles.sorted_by(each => (-each.priority, each.name[..])) {
    sets = offer.goods.map(
      (sku, n) => ((line_of(lines, sku)?.quantity else 0) - (@bundled.get(sku) else 0)) / n
    )
    times = sets.min() else panic("a bundle has goods")
    saving = lines.sum(line => line.unit_price * (offer.goods.get(line.sku) else 0)) - offer.price
    if not offer.goods.has(added) or times == 0 or saving <= 0 { continue }

    @attached.push(Attached { bundle: offer, times, saving: saving * times })
    for sku, n in offer.goods { @bundled.get_or_insert(sku, 0) += n * times }
  }
}

fn PlainBundles.after_remove(edit self, lines: [Line], removed: Name) {
  left = line_of(lines, removed)?.quantity else 0
  @bundled[removed] = min(@bundled.get(removed) else 0, left)
  if left > 0 { return }

  for each in @attached.filter(each => each.bundle.goods.has(removed)) {
    for sku, n in each.bundle.goods { @bundled[sku] = max(@bundled[sku] - n * each.times, 0) }
  }

  @attached.retain(each => not each.bundle.goods.has(removed))
}

fn PlainBundles.discounts(self, lines: [Line]) -> List<Discount> {
  var savings = Map<Name, Money>()
  for each in @attached { savings.get_or_insert(each.bundle.name, 0) += each.saving }

  var to_pay: Money = lines.sum(line => line.cost()), discounts = List<Discount>()
  for name, saving in savings {
    amount = min(saving, to_pay)
    if amount > 0 { discounts.push(bundle(name, amount)) }
    to_pay -= amount
  }

  discounts
}

test "the old cart attaches the bundles that it would by looking at each in turn" (
  sketch: ShopSketch,
  offers: [(Few, [(Sku, Few); 3], Cents); 12],
  moves: [Move; 24],
) {
  var shop = Shop { products: sketch.shop().products }
  for at, (priority, wanted, cents) in offers {
    goods: Goods = Map.of(wanted, ((sku, n)) => (Text(sku.name), n))
    shop.bundles.push(Bundle { name: "b{at}", priority, goods, price: Money.units(cents) })
  }

  var cart = Store.open(shop).empty_cart(), plain = PlainBundles {}
  for move in moves {
    cart.apply(move.change()) catch _ { continue }
    lines = cart.held_lines()
    if move is :add(sku, _) { plain.after_add(shop, lines, sku.name) }
    if move is :remove(sku, _) { plain.after_remove(lines, sku.name) }
    expect cart.bill().discounts == plain.discounts(lines)
  }
}
