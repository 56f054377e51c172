// Which promotions a basket gets, and what they save, as README.md and NOTES.md put it. Only
// pricing's claims use these. They call none of its helpers, so that a slip can't be in both.
import ./basket { Basket, Line, includes }
import ./pricing { BundleUse, CouponUse }
import ./shop { Bundle, Coupon, Gift, Name, Reduction }

spec fn subtotal_cents(lines: [Line]) -> Int {
  lines.sum(line => line.unit_price.units * line.quantity)
}

pub spec fn is_earned(sku: Name, gifts: [Gift], lines: [Line]) -> Bool {
  any gift in gifts { gift.sku == sku and includes(lines, gift.purchase) }
}

pub spec fn units_earned(sku: Name, gifts: [Gift], lines: [Line]) -> Int {
  gifts.count(gift => gift.sku == sku and includes(lines, gift.purchase))
}

pub spec fn bundle_outranks(one: Bundle, other: Bundle) -> Bool {
  one.priority > other.priority or (one.priority == other.priority and one.name < other.name)
}

pub spec fn units_in(bundle: Bundle, line: Line) -> Int { bundle.goods.get(line.sku) else 0 }

// What one set of the bundle's goods costs on these lines, less the bundle's price.
pub spec fn cents_saved_per_set(bundle: Bundle, lines: [Line]) -> Int {
  lines.sum(line => line.unit_price.units * units_in(bundle, line)) - bundle.price.units
}

pub spec fn saves_its_due(use: BundleUse, lines: [Line]) -> Bool {
  use.times >= 1
    and use.saving.units > 0
    and use.saving.units == use.times * cents_saved_per_set(use.bundle, lines)
}

// Unless the bundle saves nothing, it and those above it leave too few units for one more of it.
pub spec fn bundle_had_its_turn(bundle: Bundle, uses: [BundleUse], lines: [Line]) -> Bool {
  cents_saved_per_set(bundle, lines) <= 0 or any line in lines {
    line.quantity - taken_by_turn(bundle, uses, line) < units_in(bundle, line)
  }
}

// How many of the line's units are in this bundle and those above it.
pub spec fn taken_by_turn(bundle: Bundle, uses: [BundleUse], line: Line) -> Int {
  uses.sum(use => if bundle_outranks(bundle, use.bundle) {
    0
  } else {
    use.times * units_in(use.bundle, line)
  })
}

pub spec fn coupon_outranks(one: Coupon, other: Coupon) -> Bool {
  one.priority > other.priority or (one.priority == other.priority and one.code < other.code)
}

pub spec fn qualifies(coupon: Coupon, basket: Basket) -> Bool {
  basket.coupons.has(coupon.code) and subtotal_cents(basket.lines) >= coupon.min_spend.units
}

// Half a cent goes to the shopper.
pub spec fn cents_off(off: Reduction, to_pay: Int) -> Int {
  match off {
    :percent(percent) => (to_pay * percent + 50) / 100
    :amount(amount) => min(amount.units, to_pay)
  }
}

// Each coupon saves something, and is taken off what the earlier ones left of `to_pay`.
pub spec fn stack_up(uses: [CouponUse], to_pay: Int) -> Bool {
  every at, use in uses {
    use.saving.units > 0
      and use.saving.units
        == cents_off(use.coupon.off, to_pay - uses[..at].sum(earlier => earlier.saving.units))
  }
}

// Coupons that have no group don't share one.
spec fn share_a_group(one: Coupon, other: Coupon) -> Bool {
  one.group is not none and one.group == other.group
}

pub spec fn one_per_group(uses: [CouponUse]) -> Bool {
  every at, use in uses {
    every earlier in uses[..at] { not share_a_group(earlier.coupon, use.coupon) }
  }
}

// The coupon was used, or one above it in its group was, or else it would have saved nothing when
// its turn came.
pub spec fn coupon_had_its_turn(coupon: Coupon, uses: [CouponUse], to_pay: Int) -> Bool {
  uses.any(use => use.coupon == coupon)
    or uses.any(
      use => share_a_group(use.coupon, coupon) and not coupon_outranks(coupon, use.coupon)
    )
    or cents_off(coupon.off, to_pay - saved_by_turn(coupon, uses)) <= 0
}

// What the coupons that it doesn't outrank have saved.
spec fn saved_by_turn(coupon: Coupon, uses: [CouponUse]) -> Int {
  uses.sum(use => if coupon_outranks(coupon, use.coupon) { 0 } else { use.saving.units })
}

// The share is less than a cent away from `part / whole` of the saving.
pub spec fn is_in_proportion(share: Int, saving: Int, part: Int, whole: Int) -> Bool {
  (share - 1) * whole < saving * part < (share + 1) * whole
}
