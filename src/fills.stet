// The ways in which a basket is put into an empty cart again, to see whether the old cart cares.
import ./basket { Basket, Line }
import ./legacy { Change }
import ./orders { is_order, orders_to_try }
import ./pricing { Receipt }
import ./shop { Bundle, Name, Quantity, Shop }

// A quantity can be in the billions, so a bundle's sets can't always be added one by one.
const most_batches = 100

type Count = Int where it >= 0

spec fn units_added(changes: [Change], sku: Name) -> Int {
  changes.sum(change => if change is :add(added, units) and added == sku { units } else { 0 })
}

// The changes add all of each line, in any number of steps, and no other product.
spec fn adds_lines(changes: [Change], lines: [Line]) -> Bool {
  (every line in lines { units_added(changes, line.sku) == line.quantity })
    and every change in changes {
      if change is :add(sku, _) {
        any line in lines { line.sku == sku }
      }
    }
}

// The changes add the basket's lines, enter each of its coupons, and do nothing else.
pub spec fn fills(changes: [Change], basket: Basket) -> Bool {
  adds_lines(changes, basket.lines)
    and (every code in basket.coupons { changes.has(:coupon(code)) })
    and every change in changes {
      change is :add(_, _) or (change is :coupon(code) and basket.coupons.has(code))
    }
}

// Those of whole lines come first, since those make the clearest witnesses.
pub fn fills_to_try(shop: Shop, basket: Basket, receipt: Receipt) -> List<List<Change>> {
  claim every changes in result { fills(changes, basket) }
  claim any changes in result { changes.size == basket.entries() }

  entries = basket.lines.map(line => Change.add(line.sku, line.quantity))
    + basket.coupons.map(code => Change.coupon(code))
  var tried = orders_to_try(entries.size).map(order => order.map(at => entries[at]))

  // Chance seldom finds the order that gets the new deal, so one fill follows the new receipt.
  coupons = coupons_in_turn(basket, receipt)
  tried.push_unique(bundles_first(basket.lines, receipt.bundles.map(use => use.bundle)) + coupons)

  // A whole line can set off one bundle before its rival is complete, or start a bulk price.
  for bundle in shop.bundles {
    if basket.holds(bundle.goods) {
      tried.push_unique(bundles_first(basket.lines, [bundle]) + coupons)
    }
  }

  tried
}

// Enters the coupons in the order that the receipt takes them, and then those that it doesn't take.
fn coupons_in_turn(basket: Basket, receipt: Receipt) -> List<Change> {
  used = receipt.coupons.map(use => use.coupon.code)
  basket.coupons.sorted_by(code => used.find(code) else used.size).map(code => Change.coupon(code))
}

// Adds each bundle's goods a set at a time, for as long as the lines last, and then what's left.
// Every one of the goods has to have a line.
fn bundles_first(lines: [Line], bundles: [Bundle]) -> List<Change> {
  var left = Map<Name, Count>(), changes = List<Change>()
  for line in lines { left[line.sku] = line.quantity }
  for bundle in bundles {
    sets =
      bundle.goods.map((sku, wanted) => left[sku] / wanted).min() else panic("a bundle has goods")

    // Several of one product may be a lower bundle by themselves, so they go last.
    goods = bundle.goods.map((sku, wanted) => (wanted, sku)).sorted()
    for batch in batches(sets) {
      for (wanted, sku) in goods {
        left[sku] -= batch * wanted
        changes.push(:add(sku, batch * wanted))
      }
    }
  }

  for sku, units in left {
    if units > 0 { changes.push(:add(sku, units)) }
  }

  changes
}

// Each batch is one set, except that the last takes all that are left.
fn batches(sets: Int) -> List<Quantity> {
  count = min(sets, most_batches)
  List.filled_by(count, at => if at < count - 1 { 1 } else { sets - at })
}
