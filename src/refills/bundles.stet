// The refills that add a bundle's goods a set at a time.
import /src/basket { Basket }
import /src/legacy { Change }
import /src/pricing { Receipt }
import /src/refills { Refill, is_refill }
import /src/shop { Bundle, Name, Quantity, Shop }
import ./draft { Draft }

// A quantity can be in the billions, so a bundle's sets can't always be added one by one.
const most_batches = 100

pub fn by_bundles(shop: Shop, basket: Basket, receipt: Receipt) -> List<Refill> {
  claim every refill in result { is_refill(refill, basket) }

  // Chance seldom finds a refill that gets the new deal, so one follows the new receipt.
  used = receipt.coupons.map(use => use.coupon.code)
  codes = basket.coupons.sorted_by(code => used.find(code) else used.size)
  var refills: List<Refill> = [
    with_bundles_first(basket, receipt.bundles.map(use => use.bundle), codes),
  ]

  // A whole line can set off one bundle before its rival is complete, or start a bulk price.
  for bundle in shop.bundles {
    if basket.holds(bundle.goods) { refills.push(with_bundles_first(basket, [bundle], codes)) }
  }

  refills
}

// Adds each bundle's goods a set at a time while they last, then the other goods, then the coupons.
// Every one of a bundle's goods has to have a line.
fn with_bundles_first(basket: Basket, bundles: [Bundle], codes: [Name]) -> Refill {
  proved require is_permutation(codes, basket.coupons)
  claim is_refill(result, basket)

  var draft = Draft.new(basket)
  for bundle in bundles {
    sets = bundle.goods.map((sku, wanted) => draft.lacking[sku] / wanted).min()
      else panic("a bundle has goods")

    // Several of one product may be a lower bundle by themselves, so they go last.
    goods = bundle.goods.map((sku, wanted) => (wanted, sku)).sorted()
    for batch in batches(sets) {
      for (wanted, sku) in goods { draft.push(:add(sku, batch * wanted)) }
    }
  }

  for at, line in basket.lines {
    invariant every done in basket.lines[..at] { draft.lacking.get(done.sku) == 0 }

    units = draft.lacking[line.sku]
    if units > 0 { draft.push(:add(line.sku, units)) }
  }

  draft.changes + codes.map(code => Change.coupon(code))
}

// Each batch is one set, except that the last takes all that are left.
fn batches(sets: Int) -> List<Quantity> {
  count = min(sets, most_batches)
  List.filled_by(count, at => if at < count - 1 { 1 } else { sets - at })
}
