// The new promotion logic. It works out a receipt afresh from a basket, and remembers nothing.
part proofs/pricing

import ./basket { Basket, Line, includes }
import ./rules {
  bundle_had_its_turn, bundle_outranks, cents_off, cents_saved_per_set, coupon_had_its_turn,
  coupon_outranks, is_earned, is_in_proportion, one_per_group, qualifies, saves_its_due, stack_up,
  taken_by_turn, units_earned, units_in,
}
import ./shop { Amount, Bundle, Coupon, Gift, Goods, Money, Name, Shop }

pub data Row {
  line: Line,
  bundled: Int = 0,  // how many of its units are in bundles
  discount: Money = 0,
}

pub data BundleUse { bundle: Bundle, times: Int, saving: Amount }

pub data CouponUse { coupon: Coupon, saving: Amount }

pub type Receipt {
  pub readonly rows: List<Row>,
  pub readonly bundles: List<BundleUse> = [],
  pub readonly coupons: List<CouponUse> = [],
  pub readonly gifts: List<Name>,
}
  // So two receipts with the same free units have equal lists.
  claim @gifts.is_sorted()

  // The line discounts add up to what the promotions saved.
  claim @rows.sum(row => row.discount.units)
    == @bundles.sum(use => use.saving.units) + @coupons.sum(use => use.saving.units)

  // No discount raises a price, or takes off more than its line costs.
  claim every row in @rows {
    0 <= row.discount.units <= row.line.unit_price.units * row.line.quantity
  }

  // No unit counts toward two bundles.
  claim every row in @rows {
    row.bundled == @bundles.sum(use => use.times * (use.bundle.goods.get(row.line.sku) else 0))
      and 0 <= row.bundled <= row.line.quantity
  }

pub fn Receipt.subtotal(self) -> Money { @rows.sum(row => row.line.cost()) }

pub fn Receipt.discount(self) -> Money {
  claim result.units == @rows.sum(row => row.discount.units)

  @bundles.sum(use => use.saving) + @coupons.sum(use => use.saving)
}

pub fn Receipt.total(self) -> Money {
  claim result.units
    == @rows.sum(row => row.line.unit_price.units * row.line.quantity)
      - @rows.sum(row => row.discount.units)

  @subtotal() - @discount()
}

pub fn price(shop: Shop, basket: Basket) -> Receipt {
  claim result.has_lines(basket.lines)
  claim every use in result.bundles { use.times >= 1 and includes(basket.lines, use.bundle.goods) }

  // I only get a bundle that the shop offers, and it saves what its goods cost above its price.
  claim every use in result.bundles {
    shop.bundles.has(use.bundle) and saves_its_due(use, basket.lines)
  }

  // Bundles go by priority. None is passed over, or loses units to one below it.
  claim result.bundles.sorted((a, b) => bundle_outranks(a.bundle, b.bundle))
  claim every bundle in shop.bundles {
    if includes(basket.lines, bundle.goods) {
      bundle_had_its_turn(bundle, result.bundles, basket.lines)
    }
  }

  claim if shop.bundles.all_distinct(bundle => bundle.name) {
    result.bundles.all_distinct(use => use.bundle.name)
  }

  // A gift is there exactly when its purchase is.
  claim every sku: Name {
    result.gifts.has(sku) == is_earned(sku, shop.gifts, basket.lines)
  }

  // Each gift that's earned is one free unit, however much more the basket holds.
  claim every sku: Name {
    result.gifts.count_of(sku) == units_earned(sku, shop.gifts, basket.lines)
  }

  // I only get a coupon that the shop offers, that I entered, and whose minimum I've spent.
  claim every use in result.coupons {
    shop.coupons.has(use.coupon) and qualifies(use.coupon, basket)
  }

  // I never get two coupons from one group.
  claim one_per_group(result.coupons)

  // Coupons come after the bundles, by priority. None is used twice, or passed over except for one
  // above it in its group.
  claim result.coupons.sorted((a, b) => coupon_outranks(a.coupon, b.coupon))
  claim stack_up(result.coupons, result.cents_after_bundles())
  claim every coupon in shop.coupons {
    if qualifies(coupon, basket) {
      coupon_had_its_turn(coupon, result.coupons, result.cents_after_bundles())
    }
  }

  claim if shop.coupons.all_distinct(coupon => coupon.code) {
    result.coupons.all_distinct(use => use.coupon.code)
  }

  var receipt = Receipt {
    rows: basket.lines.map(line => Row { line }),
    gifts: gifts_earned(shop.gifts, basket),
  }

  bundles = shop.bundles.filter(bundle => basket.holds(bundle.goods))
  receipt.apply_bundles(bundles.sorted_by(bundle => rank(bundle.priority, bundle.name)))

  subtotal = basket.subtotal()
  coupons =
    shop.coupons.filter(coupon => basket.coupons.has(coupon.code) and subtotal >= coupon.min_spend)
  receipt.apply_coupons(coupons.sorted_by(coupon => rank(coupon.priority, coupon.code)))
  receipt
}

spec fn Receipt.has_lines(self, lines: [Line]) -> Bool {
  @rows.size == lines.size and every at in 0..lines.size { @rows[at].line == lines[at] }
}

// Higher priorities sort first. Names break ties, so the order in the shop's file doesn't count.
fn rank(priority: Int, name: Str) -> (i128, Str) { (-i128(priority), name) }

fn units_wanted(goods: Goods, sku: Str) -> Int { goods.get(sku) else 0 }

spec fn Receipt.only_bundled_units_are_discounted(self) -> Bool {
  every row in @rows {
    row.discount.units <= row.line.unit_price.units * row.bundled
  }
}

spec fn Receipt.lines(self) -> [Line] { @rows.map(row => row.line) }

fn Receipt.apply_bundles(edit self, bundles: [Bundle]) {
  spec lines = old @lines()
  proved require @bundles.is_empty(), @only_bundled_units_are_discounted()
  proved require bundles.sorted((a, b) => bundle_outranks(a, b))
  claim @lines() == lines
  claim every use in @bundles {
    any bundle in bundles { identical(bundle, use.bundle) }
  }

  claim every use in @bundles { saves_its_due(use, lines) }
  claim @bundles.sorted((a, b) => bundle_outranks(a.bundle, b.bundle))
  claim every bundle in bundles { bundle_had_its_turn(bundle, @bundles, lines) }
  claim if bundles.all_distinct(bundle => bundle.name) {
    @bundles.all_distinct(use => use.bundle.name)
  }

  for at, bundle in bundles {
    invariant @lines() == lines and @only_bundled_units_are_discounted()
    invariant every use in @bundles {
      any done in bundles[..at] { identical(done, use.bundle) }
    }

    invariant every use in @bundles { saves_its_due(use, lines) }
    invariant @bundles.sorted((a, b) => bundle_outranks(a.bundle, b.bundle))
    invariant every done in bundles[..at] { bundle_had_its_turn(done, @bundles, lines) }
    invariant if bundles.all_distinct(each => each.name) {
      @bundles.all_distinct(use => use.bundle.name)
    }

    spec earlier = @bundles
    @apply_bundle(bundle)
    prove every use in @bundles { not bundle_outranks(bundle, use.bundle) }
    prove every row in @rows { taken_by_turn(bundle, @bundles, row.line) == row.bundled }
    prove bundle_had_its_turn(bundle, @bundles, lines)
    prove every done in bundles[..at] { bundle_had_its_turn(done, @bundles, lines) } by {
      if @bundles.last() is some(use) { bundle_keeps_its_turn(done, earlier, use, lines) }
    }
  }
}

// Uses the bundle as many times as the free units allow, unless it would save nothing.
fn Receipt.apply_bundle(edit self, bundle: Bundle) {
  proved require @only_bundled_units_are_discounted()
  claim @only_bundled_units_are_discounted(), @lines() == old @lines()
  claim identical(@bundles, old @bundles)
    or (@bundles.last() is some(use)
      and identical(@bundles, old @bundles + [use])
      and identical(use.bundle, bundle)
      and saves_its_due(use, @lines()))
  claim cents_saved_per_set(bundle, @lines()) <= 0
    or any row in @rows { row.line.quantity - row.bundled < units_in(bundle, row.line) }

  // Its saving is shared by what each line put into it.
  claim if @bundles.get(old @bundles.size) is some(use) {
    every at, before in old @rows {
      is_in_proportion(
        @rows[at].discount.units - before.discount.units,
        use.saving.units,
        before.line.unit_price.units * (use.times * units_in(bundle, before.line)),
        use.saving.units + use.times * bundle.price.units,
      )
    }
  } else {
    identical(@rows, old @rows)
  }

  times = times_possible(@rows, bundle.goods)
  if times == 0 { return }

  units = @rows.map(row => times * units_wanted(bundle.goods, row.line.sku))
  cents = List.filled_by(@rows.size, at => @rows[at].line.unit_price.units * units[at])
  price_apart = Money.units(cents.sum())
  prove price_apart.units
      == times * (cents_saved_per_set(bundle, @lines()) + bundle.price.units) by {
    cost_of_sets(@lines(), bundle, times, cents)
  }

  // A price that overflows is more than any basket costs.
  price_together = bundle.price.mul_div(times, 1, :down) else return
  if price_apart <= price_together { return }

  saving = price_apart - price_together
  shares = share_out(saving, cents)
  @rows = List.filled_by(@rows.size, at => Row {
    line: @rows[at].line,
    bundled: @rows[at].bundled + units[at],
    discount: @rows[at].discount + shares[at],
  })

  @bundles.push(BundleUse { bundle, times, saving })
}

// Every one of the goods has to have a row.
fn times_possible(rows: [Row], goods: Goods) -> Int {
  proved require every row in rows { row.bundled <= row.line.quantity }
  claim result >= 0
  claim every row in rows {
    row.bundled + result * units_wanted(goods, row.line.sku) <= row.line.quantity
  }

  claim any row in rows {
    row.bundled + (result + 1) * units_wanted(goods, row.line.sku) > row.line.quantity
  }

  var times: Int? = none
  for at, row in rows {
    invariant every done in rows[..at] {
      if goods.get(done.line.sku) is some(wanted) {
        times is some(most) and done.bundled + most * wanted <= done.line.quantity
      }
    }

    wanted = goods.get(row.line.sku) else continue
    possible = (row.line.quantity - row.bundled) / wanted
    times = min(times else possible, possible)
  }

  times else panic("the basket holds the bundle's goods")
}

spec fn Receipt.cents_after_bundles(self) -> Int {
  @rows.sum(row => row.line.unit_price.units * row.line.quantity)
    - @bundles.sum(use => use.saving.units)
}

fn Receipt.apply_coupons(edit self, coupons: [Coupon]) {
  proved require @coupons.is_empty(), coupons.sorted((a, b) => coupon_outranks(a, b))
  claim @lines() == old @lines()
  claim every use in @coupons { coupons.has(use.coupon) }
  claim @coupons.sorted((a, b) => coupon_outranks(a.coupon, b.coupon))
  claim one_per_group(@coupons)
  claim stack_up(@coupons, @cents_after_bundles())
  claim every coupon in coupons {
    coupon_had_its_turn(coupon, @coupons, @cents_after_bundles())
  }

  claim if coupons.all_distinct(coupon => coupon.code) {
    @coupons.all_distinct(use => use.coupon.code)
  }

  spec to_pay = @cents_after_bundles()
  for at, coupon in coupons {
    invariant @cents_after_bundles() == to_pay
    invariant every use in @coupons { coupons[..at].has(use.coupon) }
    invariant every done in coupons[..at] { coupon_had_its_turn(done, @coupons, to_pay) }

    // Higher coupons have had their turns, so the first of a group to save something has won.
    if coupon.group is some(group) and @has_coupon_from(group) { continue }

    spec earlier = @coupons
    prove every use in earlier { not coupon_outranks(coupon, use.coupon) }
    @apply_coupon(coupon)

    // A later coupon can't undo an earlier one's turn.
    prove every done in coupons[..at] { coupon_had_its_turn(done, @coupons, to_pay) } by {
      if @coupons.last() is some(use) { coupon_keeps_its_turn(done, earlier, use, to_pay) }
    }
  }
}

fn Receipt.has_coupon_from(self, group: Name) -> Bool {
  @coupons.any(use => use.coupon.group == group)
}

// Takes the coupon off what's left to pay, after the promotions that came before it.
fn Receipt.apply_coupon(edit self, coupon: Coupon) {
  spec left = old (@cents_after_bundles() - @coupons.sum(use => use.saving.units))
  claim @lines() == old @lines()
  claim @cents_after_bundles() == old @cents_after_bundles()
  claim if cents_off(coupon.off, left) == 0 {
    identical(@coupons, old @coupons)
  } else {
    @coupons.last() is some(use)
      and identical(@coupons, old @coupons + [use])
      and use.coupon == coupon
      and use.saving.units == cents_off(coupon.off, left)
      and use.saving.units > 0
  }

  // It's shared by what's left to pay on each line.
  claim if cents_off(coupon.off, left) == 0 {
    identical(@rows, old @rows)
  } else {
    every at, before in old @rows {
      is_in_proportion(
        @rows[at].discount.units - before.discount.units,
        cents_off(coupon.off, left),
        before.line.unit_price.units * before.line.quantity - before.discount.units,
        left,
      )
    }
  }

  cents = @rows.map(row => row.line.cost().units - row.discount.units)
  to_pay = Money.units(cents.sum())
  saving = match coupon.off {
    :percent(percent) =>
      to_pay.mul_div(percent, 100, :half_up) else panic("a part fits if the whole does")
    :amount(amount) => min(amount, to_pay)
  }

  if saving == 0 { return }

  shares = share_out(saving, cents)
  @rows =
    List.filled_by(@rows.size, at => Row { ..@rows[at], discount: @rows[at].discount + shares[at] })
  @coupons.push(CouponUse { coupon, saving })
}

fn gifts_earned(gifts: [Gift], basket: Basket) -> List<Name> {
  claim every sku: Name { result.has(sku) == is_earned(sku, gifts, basket.lines) }
  claim every sku: Name {
    result.count_of(sku) == units_earned(sku, gifts, basket.lines)
  }

  claim result.is_sorted()

  gifts.filter(gift => basket.holds(gift.purchase)).map(gift => gift.sku).sorted()
}

// Divides a saving among lines, in proportion to the cents that it applies to on each.
fn share_out(saving: Money, cents: [Int]) -> List<Money> {
  proved require 0 < saving.units <= cents.sum(), every each in cents { each >= 0 }
  claim result.size == cents.size and result.sum(share => share.units) == saving.units
  claim every at in 0..cents.size { 0 <= result[at].units <= cents[at] }
  claim every at in 0..cents.size {
    is_in_proportion(result[at].units, saving.units, cents[at], cents.sum())
  }

  saving.split_by_weights(cents) else panic("a saving comes out of something")
}
