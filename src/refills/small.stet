// Every refill of a small basket: its units and coupons in any order, and its lines in any split.
import /src/basket { Basket }
import /src/legacy { Change }
import /src/refills { Refill, is_refill, is_small_refill, units_added }
import /src/shop { Name }
import ./draft { Draft }

// The owner set this limit, within which a basket has 720 refills at most. It counts units, so it's
// apart from the limit in whole_lines.stet, though both are six.
const most_units_and_coupons_when_small = 6

// Free goods can have more units in all than an Int holds.
pub fn is_small(basket: Basket) -> Bool {
  basket.lines.sum(line => i128(line.quantity)) + basket.coupons.size
    <= most_units_and_coupons_when_small
}

pub fn every_refill(basket: Basket) -> List<Refill> {
  claim every refill in result { is_refill(refill, basket) }
  claim every changes: Refill {
    if is_small_refill(changes, basket) { result.has(changes) }
  }

  refills_from(Draft.new(basket))
}

// Every refill that starts with the draft's changes.
fn refills_from(draft: Draft) -> List<Refill> {
  claim every changes in result { is_refill(changes, draft.basket) }
  claim every changes: Refill {
    if is_small_refill(changes, draft.basket) and changes.starts_with(draft.changes) {
      result.has(changes)
    }
  }

  spec done = draft.changes
  choices = next_changes(draft)
  prove every changes: Refill {
    if is_small_refill(changes, draft.basket)
        and changes.starts_with(done)
        and changes.size > done.size {
      choices.has(changes[done.size])
    }
  }

  if choices.is_empty() {
    proof nothing_left_is_a_refill(draft)
    return [draft.changes]
  }

  var refills = List<Refill>()
  for at, change in choices {
    invariant every changes: Refill {
      if is_small_refill(changes, draft.basket)
          and changes.starts_with(done)
          and changes.get(done.size) is some(next)
          and choices[..at].has(next) {
        refills.has(changes)
      }
    }

    var longer = copy draft
    longer.push(change)
    refills.append(refills_from(longer))
  }

  refills
}

// The change adds units that a line still lacks, or enters a coupon that isn't entered yet.
spec fn can_follow(change: Change, draft: Draft) -> Bool {
  match change {
    :add(sku, units) => draft.lacking.get(sku) is some(lacking) and units <= lacking
    :coupon(code) => draft.basket.coupons.has(code) and not draft.changes.has(change)
    else => false
  }
}

fn next_changes(draft: Draft) -> List<Change> {
  claim every change: Change { result.has(change) == can_follow(change, draft) }

  var adds = List<Change>()
  for at, line in draft.basket.lines {
    invariant every change: Change {
      adds.has(change)
        == (change is :add(sku, _)
          and can_follow(change, draft)
          and any seen in draft.basket.lines[..at] { seen.sku == sku })
    }

    adds.append(adds_up_to(draft.lacking[line.sku], line.sku))
  }

  entries = draft.basket.coupons.map(code => Change.coupon(code))
  adds + entries.filter(change => not draft.changes.has(change))
}

fn adds_up_to(most: Size, sku: Name) -> List<Change> {
  claim every change: Change {
    result.has(change) == (change is :add(added, units) and added == sku and units <= most)
  }

  List.filled_by(most, at => Change.add(sku, at + 1))
}

proof fn nothing_left_is_a_refill(draft: Draft) {
  require every change: Change { not can_follow(change, draft) }
  claim is_refill(draft.changes, draft.basket)

  prove every line in draft.basket.lines {
    units_added(draft.changes, line.sku) == line.quantity
  } by {
    prove not can_follow(:add(line.sku, 1), draft)
  }
}
