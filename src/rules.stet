// Which promotions a basket gets, and what they save, as README.md and NOTES.md put it. Only the
// claims on `price` use these. They call none of its helpers, so that a slip can't be in both.
import ./basket { Basket, Line, includes }
import ./pricing { CouponUse }
import ./shop { Coupon, Gift, Name, Reduction }

pub spec fn subtotal_cents(lines: [Line]) -> Int {
  lines.sum(line => line.unit_price.units * line.quantity)
}

pub spec fn is_earned(sku: Name, gifts: [Gift], lines: [Line]) -> Bool {
  any gift in gifts { gift.sku == sku and includes(lines, gift.purchase) }
}

pub spec fn units_earned(sku: Name, gifts: [Gift], lines: [Line]) -> Int {
  gifts.count(gift => gift.sku == sku and includes(lines, gift.purchase))
}

pub spec fn coupon_outranks(one: Coupon, other: Coupon) -> Bool {
  one.priority > other.priority or (one.priority == other.priority and one.code < other.code)
}

pub spec fn qualifies(coupon: Coupon, basket: Basket) -> Bool {
  basket.coupons.has(coupon.code) and subtotal_cents(basket.lines) >= coupon.min_spend.units
}

// Half a cent goes to the shopper.
pub spec fn cents_off(off: Reduction, to_pay: Int) -> Int {
  match off {
    :percent(percent) => (to_pay * percent + 50) / 100
    :amount(amount) => min(amount.units, to_pay)
  }
}

// Each coupon saves something, and is taken off what the earlier ones left of `to_pay`.
pub spec fn stack_up(uses: [CouponUse], to_pay: Int) -> Bool {
  every at, use in uses {
    use.saving.units > 0
      and use.saving.units
        == cents_off(use.coupon.off, to_pay - uses[..at].sum(earlier => earlier.saving.units))
  }
}

// The coupon was used, or else it would have saved nothing when its turn came.
pub spec fn had_its_turn(coupon: Coupon, uses: [CouponUse], to_pay: Int) -> Bool {
  uses.any(use => use.coupon == coupon)
    or cents_off(coupon.off, to_pay - saved_by_turn(coupon, uses)) <= 0
}

pub spec fn saved_by_turn(coupon: Coupon, uses: [CouponUse]) -> Int {
  uses.sum(use => if coupon_outranks(coupon, use.coupon) { 0 } else { use.saving.units })
}
