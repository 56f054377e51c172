// Chooses the refills of a basket, which show whether the old cart cares how it was filled.
import ./basket { Basket, Line }
import ./legacy { Change }
import ./pricing { Receipt }
import ./refills/bundles { by_bundles }
import ./refills/small { every_refill, is_small }
import ./refills/whole_lines { by_whole_lines }
import ./shop { Name, Shop }

// The changes that put a basket into an empty cart again.
pub type Refill = List<Change>

pub spec fn units_added(changes: [Change], sku: Name) -> Int {
  changes.sum(change => if change is :add(added, units) and added == sku { units } else { 0 })
}

// The changes add all of each line, in any number of steps, and no other product.
spec fn adds_lines(changes: [Change], lines: [Line]) -> Bool {
  (every line in lines { units_added(changes, line.sku) == line.quantity })
    and every change in changes {
      if change is :add(sku, _) {
        any line in lines { line.sku == sku }
      }
    }
}

// The changes add the basket's lines, enter each of its coupons, and do nothing else.
pub spec fn is_refill(changes: [Change], basket: Basket) -> Bool {
  adds_lines(changes, basket.lines)
    and (every code in basket.coupons { changes.has(:coupon(code)) })
    and every change in changes {
      change is :add(_, _) or (change is :coupon(code) and basket.coupons.has(code))
    }
}

// The basket has six units and coupons at most. The changes add it in any order and any split, and
// enter no coupon twice. The six is spelled out so that lowering the code's limit breaks a proof,
// and doesn't just promise less.
pub spec fn is_small_refill(changes: [Change], basket: Basket) -> Bool {
  basket.lines.sum(line => line.quantity) + basket.coupons.size <= 6
    and is_refill(changes, basket)
    and every at, change in changes {
      if change is :coupon(_) { not changes[..at].has(change) }
    }
}

// A refill needs a change for each line and coupon, so one with no more adds each line at once.
pub spec fn keeps_lines_whole(changes: [Change], basket: Basket) -> Bool {
  changes.size <= basket.lines.size + basket.coupons.size
}

// Whether the refill adds some line's units in more than one step.
pub fn splits_a_line(refill: Refill, basket: Basket) -> Bool { refill.size > basket.entries() }

// Lists the refills that a verdict rests on, each once: those of whole lines, those that follow
// bundles, and all of a small basket's others. The report shows the first that makes its point, so
// the ones that are easiest to read come first.
pub fn refills_to_try(shop: Shop, basket: Basket, receipt: Receipt) -> List<Refill> {
  claim every changes in result { is_refill(changes, basket) }
  claim any changes in result { keeps_lines_whole(changes, basket) }
  claim every changes: Refill {
    if is_small_refill(changes, basket) { result.has(changes) }
  }

  var tried = by_whole_lines(basket)
  tried.append(by_bundles(shop, basket, receipt))
  if is_small(basket) { tried.append(every_refill(basket)) }

  without_repeats(tried)
}

// Keeps the first of each. A wide basket's refills are large, so each is freed once it's in the
// set.
fn without_repeats(take tried: List<Refill>) -> List<Refill> {
  claim every changes in result { (old tried).has(changes) }
  claim every changes in old tried { result.has(changes) }

  var seen = Set<Refill>()
  for changes in take tried { seen.add(changes) }
  seen.keys()
}
