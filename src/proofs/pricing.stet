// Lemmas for the loops that apply promotions in turn.
part of pricing

proof fn coupon_keeps_its_turn(coupon: Coupon, uses: [CouponUse], next: CouponUse, to_pay: Int) {
  require had_its_turn(coupon, uses, to_pay)
  claim had_its_turn(coupon, uses + [next], to_pay)

  prove saved_by_turn(coupon, uses + [next]) >= saved_by_turn(coupon, uses)
}
