// Works out what one session's mismatch cost, for each promotion and each cause.
import ./legacy { Bill, Discount, Promotion }
import ./shop { Amount, Money, Name, Quantity }
import ./verdicts { Verdict }

// It's positive if the old cart gave too little, and negative if it gave too much.
pub data Cost { promotion: Promotion, amount: Money }

// Free units that the old cart gives, and the new one doesn't.
pub data UnearnedGift { sku: Name, units: Quantity }

// The amounts are in promotion order, and none is zero. The gifts are in order of SKU.
pub type Costs {
  pub readonly old_total: Amount,
  pub readonly new_total: Amount,
  pub readonly history: List<Cost> = [],
  pub readonly ordinary: List<Cost> = [],
  pub readonly gifts: List<UnearnedGift>,
}
  // Every cent between the two totals is accounted for, and no other.
  claim @history.sum(cost => cost.amount.units) + @ordinary.sum(cost => cost.amount.units)
    == @old_total.units - @new_total.units

  // Nobody who paid the right total is listed for a refund.
  claim if @old_total == @new_total { @history.is_empty() and @ordinary.is_empty() }

// `refills` are the old cart's bills for the same basket and coupons, entered in other ways.
pub fn Costs.of(verdict: Verdict, old_bill: Bill, new_bill: Bill, refills: [Bill]) -> Costs {
  // The old bill comes from Python, so it's checked that it adds up.
  require subtotal(old_bill) == subtotal(new_bill)
  proved require if verdict is :agree { old_bill.total == new_bill.total }
  claim result.old_total == old_bill.total and result.new_total == new_bill.total

  // Money is only put down to a cause that the verdict names.
  claim verdict.depends_on_history or result.history.is_empty()
  claim verdict.is_ordinary_mismatch or result.ordinary.is_empty()

  // No promotion is blamed for another's money.
  claim if old_bill.total != new_bill.total {
    every promotion: Promotion {
      cents_listed(result.history, promotion) + cents_listed(result.ordinary, promotion)
        == cents_taken_off(new_bill.discounts, promotion)
          - cents_taken_off(old_bill.discounts, promotion)
    }
  }

  no_amounts = Costs {
    old_total: old_bill.total,
    new_total: new_bill.total,
    gifts: unearned(old_bill.gifts, new_bill.gifts),
  }

  if old_bill.total == new_bill.total { return no_amounts }

  // History is behind the gap from the old bill to this one, and ordinary faults behind the rest.
  middle = match verdict {
    :agree | :ordinary => old_bill
    :history => new_bill
    :both => nearest(old_bill, new_bill, refills)
  }

  Costs { ..no_amounts, history: gaps(old_bill, middle), ordinary: gaps(middle, new_bill) }
}

spec fn cents_taken_off(discounts: [Discount], promotion: Promotion) -> Int {
  discounts.sum(each => if each.promotion == promotion { each.amount.units } else { 0 })
}

spec fn cents_listed(costs: [Cost], promotion: Promotion) -> Int {
  costs.sum(cost => if cost.promotion == promotion { cost.amount.units } else { 0 })
}

fn subtotal(bill: Bill) -> Money { bill.total + bill.discounts.sum(each => each.amount) }

// Each list has a SKU once for each of its free units.
fn unearned(given: [Name], earned: [Name]) -> List<UnearnedGift> {
  var extra = Map<Name, Int>()
  for sku in given { extra.get_or_insert(sku, 0) += 1 }
  for sku in earned { extra.get_or_insert(sku, 0) -= 1 }
  extra
    .filter_map((sku, units) => UnearnedGift { sku, units: try Quantity.of(units) })
    .sorted_by(gift => gift.sku[..])
}

// Each promotion's saving on `to`, less its saving on `from`.
fn gaps(from: Bill, to: Bill) -> List<Cost> {
  claim result.sum(cost => cost.amount.units)
    == to.discounts.sum(each => each.amount.units) - from.discounts.sum(each => each.amount.units)
  claim every cost in result {
    cost.amount != 0
      and cost.amount.units
        == cents_taken_off(to.discounts, cost.promotion)
          - cents_taken_off(from.discounts, cost.promotion)
  }

  claim every promotion: Promotion {
    cents_listed(result, promotion)
      == cents_taken_off(to.discounts, promotion) - cents_taken_off(from.discounts, promotion)
  }

  gained = to.discounts.map(each => Cost { promotion: each.promotion, amount: each.amount })
  lost = from.discounts.map(each => Cost { promotion: each.promotion, amount: -each.amount })
  in_order(sums_by_promotion(gained + lost))
}

fn sums_by_promotion(costs: [Cost]) -> Map<Promotion, Money> {
  claim result.values().sum(amount => amount.units) == costs.sum(cost => cost.amount.units)
  claim every promotion: Promotion {
    (result.get(promotion) else 0).units == cents_listed(costs, promotion)
  }

  var amounts = Map<Promotion, Money>()
  for at, cost in costs {
    invariant amounts.values().sum(amount => amount.units)
      == costs[..at].sum(done => done.amount.units)
    invariant every promotion: Promotion {
      (amounts.get(promotion) else 0).units == cents_listed(costs[..at], promotion)
    }

    amounts.get_or_insert(cost.promotion, 0) += cost.amount
  }

  amounts
}

// Leaves out the amounts of zero.
fn in_order(amounts: Map<Promotion, Money>) -> List<Cost> {
  claim result.sum(cost => cost.amount.units) == amounts.values().sum(amount => amount.units)
  claim every cost in result {
    cost.amount != 0 and amounts.get(cost.promotion) == cost.amount
  }

  claim every promotion: Promotion {
    cents_listed(result, promotion) == (amounts.get(promotion) else 0).units
  }

  amounts
    .map((promotion, amount) => Cost { promotion, amount })
    .filter(cost => cost.amount != 0)
    .sorted_by(cost => cost.promotion.rank())
}

// The old bill that's nearest the new one. Ties don't depend on the order of the refills.
fn nearest(own: Bill, new_bill: Bill, refills: [Bill]) -> Bill {
  var best = own, least = distance(own, new_bill), is_own = true
  for bill in refills {
    away = distance(bill, new_bill)
    if away < least or (away == least and not is_own and saves_more_first(bill, best)) {
      best = bill
      least = away
      is_own = false
    }
  }

  best
}

// In cents. It can be up to twice the subtotal, which is more than Money holds.
fn distance(one: Bill, other: Bill) -> i128 {
  gaps(one, other).sum(cost => i128(cost.amount.units).abs())
}

// Whether `one` saves more on the first promotion where the two differ.
fn saves_more_first(one: Bill, other: Bill) -> Bool {
  gaps(other, one).first() is some(cost) and cost.amount > 0
}
