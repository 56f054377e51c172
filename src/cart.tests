import ./helpers { Move, ShopSketch, WideMove, WideSketch, shop_with_group, tea_shop }
import ./shop { Money, Quantity }

// A slow, plain cart that handles one unit at a time, and uses neither Python nor pricing.
type Model { units: List<Name> = [], codes: Set<Text> = Set() }

// Returns false if the change should be refused.
fn Model.apply(edit self, change: Change) -> Bool {
  match change {
    :add(sku, quantity) => for _ in 0..quantity { @units.push(sku) }
    :remove(sku, quantity) => return take_units(edit @units, sku, quantity)
    :coupon(code) => { _ = @codes.add(code) }
    :drop(code) => return @codes.swap_remove(code)
  }

  true
}

fn take_units(edit units: List<Name>, sku: Str, quantity: Int) -> Bool {
  if units.count(unit => unit == sku) < quantity { return false }
  for _ in 0..quantity {
    _ = units.remove(units.find_where(unit => unit == sku) else panic("it was counted"))
  }

  true
}

fn Model.cents_each(self, shop: Shop, sku: Str) -> Int {
  product = shop.products.first_where(product => product.sku == sku) else panic("it's sold")
  var lowest = product.price
  for bulk in product.bulk {
    if @units.count(unit => unit == sku) >= bulk.at_least { lowest = min(lowest, bulk.price) }
  }

  lowest.units
}

// What's left to pay on each line, in cents.
type Owed = Map<Name, Int>

// Shares a saving by `weights`. Each spare cent goes to the first line that's furthest short.
fn take_off(edit owed: Owed, saving: Int, weights: Map<Name, Int>) {
  whole = weights.values().sum()
  var spare = saving, short = Map<Name, Int>()
  for sku, weight in weights {
    owed[sku] -= saving * weight / whole
    spare -= saving * weight / whole
    short[sku] = saving * weight % whole
  }

  for _ in 0..spare {
    sku = short.keys().min_by(sku => (-short[sku], sku[..])) else panic("a cent is left over")
    owed[sku] -= 1
    short[sku] = -1
  }
}

fn Model.cents_by_sku(self, shop: Shop, units: [Name]) -> Map<Name, Int> {
  var cents = Map<Name, Int>()
  for sku in units { cents.get_or_insert(sku, 0) += @cents_each(shop, sku) }
  cents
}

fn Model.checkout(self, shop: Shop) -> (Bill, Owed) {
  subtotal = @units.sum(sku => @cents_each(shop, sku))
  var total = subtotal, owed = @cents_by_sku(shop, @units)
  var free = @units, discounts = List<Discount>(), gifts = List<Name>()
  for bundle in shop.bundles.sorted_by(bundle => (-bundle.priority, bundle.name[..])) {
    before = total
    var used = List<Name>()
    loop {
      var rest = free, apart = 0, is_complete = true
      for sku, quantity in bundle.goods {
        if not take_units(edit rest, sku, quantity) { is_complete = false }
        apart += quantity * @cents_each(shop, sku)
      }

      if not is_complete or apart <= bundle.price.units { break }
      free = rest
      total -= apart - bundle.price.units
      for sku, quantity in bundle.goods { used.grow_by(quantity, sku) }
    }

    if total < before {
      discounts.push(helpers.bundle(bundle.name, Money.units(before - total)))
      take_off(edit owed, before - total, @cents_by_sku(shop, used))
    }
  }

  var waiting = shop.coupons.sorted_by(coupon => (-coupon.priority, coupon.code[..]))
  while not waiting.is_empty() {
    coupon = waiting.remove(0)
    if not @codes.has(coupon.code) or subtotal < coupon.min_spend.units { continue }
    off = match coupon.off {
      :percent(percent) => (total * percent + 50) / 100
      :amount(amount) => min(amount.units, total)
    }

    total -= off
    if off > 0 {
      discounts.push(helpers.coupon(coupon.code, Money.units(off)))
      take_off(edit owed, off, copy owed)
      waiting.retain(other => other.group is none or other.group != coupon.group)
    }
  }

  for gift in shop.gifts {
    if gift.purchase.all((sku, quantity) => @units.count(unit => unit == sku) >= quantity) {
      gifts.push(gift.sku)
    }
  }

  (Bill { total: Money.units(total), discounts, gifts: gifts.sorted() }, owed)
}

fn compare_with_model(shop: Shop, changes: [Change]) {
  store = Store.open(shop)
  var cart = Cart.new(shop, store), model = Model {}
  for change in changes {
    if model.apply(change) {
      cart.apply(change)
    } else {
      expect cart.apply(change) fails :not_in_cart | :not_entered
    }

    (bill, owed) = model.checkout(shop)
    expect cart.bill() == bill
    expect Map.of(cart.receipt.rows, row => (row.line.sku, (row.line.cost() - row.discount).units))
      == owed
  }
}

test "the cart agrees with the model after every change" (sketch: ShopSketch, moves: List<Move>) {
  compare_with_model(sketch.shop(), moves.map(move => move.change()))
}

test "the cart agrees with the model in a wide shop" (sketch: WideSketch, moves: List<WideMove>) {
  compare_with_model(sketch.shop(), moves.map(move => move.change()))
}

test "without promotions, both carts charge the same" (sketch: ShopSketch, moves: List<Move>) {
  shop = Shop { products: sketch.shop().products }
  store = Store.open(shop)
  var cart = Cart.new(shop, store), old_cart = store.empty_cart()
  for move in moves {
    cart.apply(move.change()) catch refusal {
      expect old_cart.apply(move.change()) fails refusal
      continue
    }

    old_cart.apply(move.change())
    expect cart.bill() == old_cart.bill()
  }
}

// A way to get a move wrong, or to type it differently.
type Twist = upper_case | misspelled | huge(Quantity)

fn twisted(move: Move, twist: Twist?) -> Change {
  match (move.change(), twist) {
    (:add(sku, quantity), some(:upper_case)) => :add(sku.upper_ascii(), quantity)
    (:remove(sku, quantity), some(:upper_case)) => :remove(sku.upper_ascii(), quantity)
    (:coupon(code), some(:upper_case)) => :coupon(code.upper_ascii())
    (:drop(code), some(:upper_case)) => :drop(code.upper_ascii())
    (:add(sku, quantity), some(:misspelled)) => :add("{sku}?", quantity)
    (:remove(sku, quantity), some(:misspelled)) => :remove("{sku}?", quantity)
    (:add(sku, _), some(:huge(quantity))) => :add(sku, quantity)
    (:remove(sku, _), some(:huge(quantity))) => :remove(sku, quantity)
    else => move.change()
  }
}

test "with promotions, both carts hold the same lines, prices and coupons after every change" (
  sketch: ShopSketch,
  moves: List<(Move, Twist?)>,
) {
  shop = sketch.shop()
  store = Store.open(shop)
  var cart = Cart.new(shop, store), old_cart = store.empty_cart()
  for (move, twist) in moves {
    change = twisted(move, twist)
    expect refusal_of(() => old_cart.apply(change)) == refusal_of(() => cart.apply(change))
    expect old_cart.basket() == cart.basket

    // The old bill starts from those lines' cost too.
    bill = old_cart.bill()
    expect bill.total + bill.discounts.sum(discount => discount.amount) == cart.receipt.subtotal()
  }
}

fn refusal_of(attempt: fn() fails Refusal) -> Refusal? {
  attempt() catch refusal { return refusal }
  none
}

test "bundles, coupons and gifts leave with what earned them" {
  shop = tea_shop()
  store = Store.open(shop)
  var cart = Cart.new(shop, store)
  changes: List<Change> = [:coupon("FIVER"), :add("POT", 1), :add("TEA", 2), :add("HONEY", 2)]
  for change in changes { cart.apply(change) }
  expect cart.bill().total == 34.50 and cart.bill().gifts == ["SPOON"]

  cart.apply(:remove("HONEY", 1))
  cart.apply(:remove("POT", 1))
  expect cart.bill() == Bill { total: 15.25, discounts: [], gifts: [] }
}

test "a coupon that's entered twice counts once, and one drop takes it away" {
  shop = tea_shop()
  store = Store.open(shop)
  var cart = Cart.new(shop, store)
  changes: List<Change> = [:add("MUG", 4), :coupon("FIVER"), :coupon("FIVER")]
  for change in changes { cart.apply(change) }
  expect cart.basket.coupons == ["FIVER"] and cart.bill().total == 31

  cart.apply(:drop("FIVER"))
  expect cart.basket.coupons.is_empty() and cart.bill().total == 36
}

fn Cart.codes_in_use(self) -> List<Name> { @receipt.coupons.map(use => use.coupon.code) }

test "a group's highest coupon that can be used is in use, and the others wait" {
  shop = shop_with_group()
  store = Store.open(shop)
  var cart = Cart.new(shop, store)
  cart.apply(:add("POT", 2))
  steps: List<(Change, Name)> = [
    (:coupon("HELLO"), "HELLO"),
    (:coupon("FRIEND"), "HELLO"),
    (:coupon("WELCOME"), "WELCOME"),
    (:remove("POT", 1), "HELLO"),
    (:add("POT", 1), "WELCOME"),
    (:drop("HELLO"), "WELCOME"),
    (:drop("WELCOME"), "FRIEND"),
  ]
  for (change, code) in steps {
    cart.apply(change)
    expect cart.codes_in_use() == [code]
  }
}

test "a tie in a group goes to the first code, whichever was entered first" {
  var shop = shop_with_group()
  for edit coupon in shop.coupons { coupon.priority = 0 }
  store = Store.open(shop)
  var cart = Cart.new(shop, store)
  changes: List<Change> = [:coupon("HELLO"), :add("POT", 1), :coupon("FRIEND")]
  for change in each(changes, changes.reversed()) { cart.apply(change) }
  expect cart.codes_in_use() == ["FRIEND"] and cart.bill().total == 21
}
