// Lemmas for the loops that apply promotions in turn.
part of pricing

proof fn bundle_keeps_its_turn(bundle: Bundle, uses: [BundleUse], next: BundleUse, lines: [Line]) {
  require bundle_had_its_turn(bundle, uses, lines), next.times >= 0
  claim bundle_had_its_turn(bundle, uses + [next], lines)
}

proof fn coupon_keeps_its_turn(coupon: Coupon, uses: [CouponUse], next: CouponUse, to_pay: Int) {
  require coupon_had_its_turn(coupon, uses, to_pay)
  claim coupon_had_its_turn(coupon, uses + [next], to_pay)
}

proof fn cost_of_sets(lines: [Line], bundle: Bundle, times: Int, cents: [Int]) {
  require cents.size == lines.size
  require every at, line in lines {
    cents[at] == line.unit_price.units * (times * units_in(bundle, line))
  }

  claim cents.sum() == times * (cents_saved_per_set(bundle, lines) + bundle.price.units)

  if lines.size > 0 {
    cost_of_sets(lines[..lines.size - 1], bundle, times, cents[..lines.size - 1])
  }
}
