// Chooses the refills of a basket, which show whether the old cart cares how it was filled.
part proofs/refills

import ./basket { Basket, Line }
import ./legacy { Change }
import ./orders { is_order, orders_to_try }
import ./pricing { Receipt }
import ./shop { Bundle, Name, Quantity, Shop }

// A quantity can be in the billions, so a bundle's sets can't always be added one by one.
const most_batches = 100

// The owner set this limit, within which a basket has 720 refills at most. It counts units, so it's
// apart from the limit on whole lines, though both are six.
const most_units_and_coupons_when_small = 6

// The changes that put a basket into an empty cart again.
pub type Refill = List<Change>

type Count = Int where it >= 0

spec fn units_added(changes: [Change], sku: Name) -> Int {
  changes.sum(change => if change is :add(added, units) and added == sku { units } else { 0 })
}

// The changes add all of each line, in any number of steps, and no other product.
spec fn adds_lines(changes: [Change], lines: [Line]) -> Bool {
  (every line in lines { units_added(changes, line.sku) == line.quantity })
    and every change in changes {
      if change is :add(sku, _) {
        any line in lines { line.sku == sku }
      }
    }
}

// The changes add the basket's lines, enter each of its coupons, and do nothing else.
pub spec fn is_refill(changes: [Change], basket: Basket) -> Bool {
  adds_lines(changes, basket.lines)
    and (every code in basket.coupons { changes.has(:coupon(code)) })
    and every change in changes {
      change is :add(_, _) or (change is :coupon(code) and basket.coupons.has(code))
    }
}

// The basket has six units and coupons at most. The changes add it in any order and any split, and
// enter no coupon twice. The six is spelled out so that lowering the code's limit breaks a proof,
// and doesn't just promise less.
pub spec fn is_small_refill(changes: [Change], basket: Basket) -> Bool {
  basket.lines.sum(line => line.quantity) + basket.coupons.size <= 6
    and is_refill(changes, basket)
    and every at, change in changes {
      if change is :coupon(_) { not changes[..at].has(change) }
    }
}

// A refill needs a change for each line and coupon, so one with no more adds each line at once.
pub spec fn keeps_lines_whole(changes: [Change], basket: Basket) -> Bool {
  changes.size <= basket.lines.size + basket.coupons.size
}

// Whether the refill adds some line's units in more than one step.
pub fn splits_a_line(refill: Refill, basket: Basket) -> Bool { refill.size > basket.entries() }

// Lists the refills that a verdict rests on, each once: those of whole lines, those that follow
// bundles, and all of a small basket's others. The report shows the first that makes its point, so
// the ones that are easiest to read come first.
pub fn refills_to_try(shop: Shop, basket: Basket, receipt: Receipt) -> List<Refill> {
  claim every changes in result { is_refill(changes, basket) }
  claim any changes in result { keeps_lines_whole(changes, basket) }
  claim every changes: Refill {
    if is_small_refill(changes, basket) { result.has(changes) }
  }

  var tried = by_whole_lines(basket)

  // Chance seldom finds a refill that gets the new deal, so one follows the new receipt.
  used = receipt.coupons.map(use => use.coupon.code)
  codes = basket.coupons.sorted_by(code => used.find(code) else used.size)
  tried.push(by_bundles(basket, receipt.bundles.map(use => use.bundle), codes))

  // A whole line can set off one bundle before its rival is complete, or start a bulk price.
  for bundle in shop.bundles {
    if basket.holds(bundle.goods) { tried.push(by_bundles(basket, [bundle], codes)) }
  }

  if is_small(basket) { tried.append(refills_from(Draft.new(basket))) }

  without_repeats(tried)
}

// Keeps the first of each. A wide basket's refills are large, so each is freed once it's in the
// set.
fn without_repeats(take tried: List<Refill>) -> List<Refill> {
  claim every changes in result { (old tried).has(changes) }
  claim every changes in old tried { result.has(changes) }

  var seen = Set<Refill>()
  for changes in take tried { seen.add(changes) }
  seen.keys()
}

// Free goods can have more units in all than an Int holds.
fn is_small(basket: Basket) -> Bool {
  basket.lines.sum(line => i128(line.quantity)) + basket.coupons.size
    <= most_units_and_coupons_when_small
}

// Every refill that starts with the draft's changes.
fn refills_from(draft: Draft) -> List<Refill> {
  claim every changes in result { is_refill(changes, draft.basket) }
  claim every changes: Refill {
    if is_small_refill(changes, draft.basket) and changes.starts_with(draft.changes) {
      result.has(changes)
    }
  }

  spec done = draft.changes
  choices = next_changes(draft)
  prove every changes: Refill {
    if is_small_refill(changes, draft.basket)
        and changes.starts_with(done)
        and changes.size > done.size {
      choices.has(changes[done.size])
    }
  }

  if choices.is_empty() {
    proof nothing_left_is_a_refill(draft)
    return [draft.changes]
  }

  var refills = List<Refill>()
  for at, change in choices {
    invariant every changes: Refill {
      if is_small_refill(changes, draft.basket)
          and changes.starts_with(done)
          and changes.get(done.size) is some(next)
          and choices[..at].has(next) {
        refills.has(changes)
      }
    }

    var longer = copy draft
    longer.push(change)
    refills.append(refills_from(longer))
  }

  refills
}

// The change adds units that a line still lacks, or enters a coupon that isn't entered yet.
spec fn can_follow(change: Change, draft: Draft) -> Bool {
  match change {
    :add(sku, units) => draft.lacking.get(sku) is some(lacking) and units <= lacking
    :coupon(code) => draft.basket.coupons.has(code) and not draft.changes.has(change)
    else => false
  }
}

fn next_changes(draft: Draft) -> List<Change> {
  claim every change: Change { result.has(change) == can_follow(change, draft) }

  var adds = List<Change>()
  for at, line in draft.basket.lines {
    invariant every change: Change {
      adds.has(change)
        == (change is :add(sku, _)
          and can_follow(change, draft)
          and any seen in draft.basket.lines[..at] { seen.sku == sku })
    }

    adds.append(adds_up_to(draft.lacking[line.sku], line.sku))
  }

  entries = draft.basket.coupons.map(code => Change.coupon(code))
  adds + entries.filter(change => not draft.changes.has(change))
}

fn adds_up_to(most: Size, sku: Name) -> List<Change> {
  claim every change: Change {
    result.has(change) == (change is :add(added, units) and added == sku and units <= most)
  }

  List.filled_by(most, at => Change.add(sku, at + 1))
}

fn by_whole_lines(basket: Basket) -> List<Refill> {
  claim not result.is_empty()
  claim every changes in result {
    is_refill(changes, basket) and keeps_lines_whole(changes, basket)
  }

  entries = basket.lines.map(line => Change.add(line.sku, line.quantity))
    + basket.coupons.map(code => Change.coupon(code))
  prove every line in basket.lines { units_added(entries, line.sku) == line.quantity }

  orders = orders_to_try(entries.size)
  prove every order in orders { is_refill(order.map(at => entries[at]), basket) } by {
    any_order_is_a_refill(entries, order, basket)
  }

  orders.map(order => order.map(at => entries[at]))
}

// Adds each bundle's goods a set at a time while they last, then the other goods, then the coupons.
// Every one of a bundle's goods has to have a line.
fn by_bundles(basket: Basket, bundles: [Bundle], codes: [Name]) -> Refill {
  proved require is_permutation(codes, basket.coupons)
  claim is_refill(result, basket)

  var draft = Draft.new(basket)
  for bundle in bundles {
    sets = bundle.goods.map((sku, wanted) => draft.lacking[sku] / wanted).min()
      else panic("a bundle has goods")

    // Several of one product may be a lower bundle by themselves, so they go last.
    goods = bundle.goods.map((sku, wanted) => (wanted, sku)).sorted()
    for batch in batches(sets) {
      for (wanted, sku) in goods { draft.push(:add(sku, batch * wanted)) }
    }
  }

  for at, line in basket.lines {
    invariant every done in basket.lines[..at] { draft.lacking.get(done.sku) == 0 }

    units = draft.lacking[line.sku]
    if units > 0 { draft.push(:add(line.sku, units)) }
  }

  draft.changes + codes.map(code => Change.coupon(code))
}

// The start of a refill, and the units that each line still lacks. It never has more of anything
// than the basket does.
type Draft { basket: read Basket, lacking: Map<Name, Count>, changes: List<Change> }
  claim every line in @basket.lines {
    @lacking.get(line.sku) is some(units)
      and units_added(@changes, line.sku) + units == line.quantity
  }

  claim every sku, _ in @lacking {
    any line in @basket.lines { line.sku == sku }
  }

  claim every change in @changes {
    (change is :add(sku, _) and @lacking.has(sku))
      or (change is :coupon(code) and @basket.coupons.has(code))
  }

fn Draft.new(basket: Basket) -> Draft {
  claim result.basket == basket and result.changes.is_empty()

  Draft { basket, lacking: Map.of(basket.lines, line => (line.sku, line.quantity)), changes: [] }
}

fn Draft.push(edit self, take change: Change) {
  proved require change is :add(_, _) or (change is :coupon(code) and @basket.coupons.has(code))

  if change is :add(sku, units) { @lacking[sku] -= units }
  @changes.push(change)
}

// Each batch is one set, except that the last takes all that are left.
fn batches(sets: Int) -> List<Quantity> {
  count = min(sets, most_batches)
  List.filled_by(count, at => if at < count - 1 { 1 } else { sets - at })
}
