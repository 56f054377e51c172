// Replays a session through both carts, and tries its basket again in other orders.
import ./basket { Basket }
import ./cart { Cart }
import ./costs { Costs }
import ./legacy { Bill, Change, OldCart, Refusal, Store }
import ./pricing { Receipt, price }
import ./refills {
  Refill, is_refill, is_small_refill, keeps_lines_whole, refills_to_try, splits_a_line,
}
import ./sessions { Session, Step }
import ./shop { Name, Shop }
import ./verdicts { Verdict, is_same_deal, judge }

// What both carts would charge after one step.
pub data Comparison { step: Step, old_bill: Bill, new_bill: Bill }

// A refill, and what the old cart charged for it.
pub data BilledRefill { refill: Refill, bill: Bill }

// How a session stood at checkout.
pub data Finding {
  line_number: Int,  // of its `session` line
  name: Name,
  basket: Basket,
  receipt: Receipt,
  old_bill: Bill,
  new_bill: Bill,
  trail: List<Comparison>,
  verdict: Verdict,
  costs: Costs,
  witness: BilledRefill?,  // the same basket, for which the old cart had another bill
  refills_tried: Size,
  refills_that_differ: Size,  // from old_bill
}

pub data RefusedStep { step: Step, refusal: Refusal }

pub fn replay(shop: Shop, store: Store, session: Session) -> Finding {
  // Both carts take the session's steps, all of them and in order.
  claim before Cart.apply(_, change) { session.steps.get(Cart.apply.calls.size)?.change == change }
  claim if succeeds { Cart.apply.calls.size == session.steps.size }
  claim before OldCart.apply(_, change) {
    session.steps.get(OldCart.apply.calls.size)?.change == change
  }

  claim before bill_refills { OldCart.apply.calls.size == session.steps.size }

  // The new bill is what the basket costs afresh.
  claim if succeeds {
    identical(result.receipt, price(shop, result.basket))
      and result.new_bill.total == result.receipt.total()
      and result.new_bill.gifts == result.receipt.gifts
  }

  // A mismatch is ordinary when no refill gets rid of it, and is never called an agreement.
  claim if succeeds {
    result.verdict.is_ordinary_mismatch
      == (not is_same_deal(result.old_bill, result.new_bill)
        and every bill_refill(_, _) returned bill { not is_same_deal(bill, result.new_bill) })
  }

  claim if succeeds and result.verdict is :agree { is_same_deal(result.old_bill, result.new_bill) }

  // The basket is filled again at least once, and every refill holds just that basket.
  claim if succeeds { bill_refill returned _ }
  claim if succeeds {
    every bill_refill(_, changes) returned _ { is_refill(changes, result.basket) }
  }

  // A small basket is filled again in every way.
  claim if succeeds {
    every changes: Refill {
      if is_small_refill(changes, result.basket) { bill_refill(_, changes) called }
    }
  }

  // History is blamed exactly when one of those refills got another deal than the session did.
  claim if succeeds {
    result.verdict.depends_on_history
      == any bill_refill(_, _) returned bill { not is_same_deal(bill, result.old_bill) }
  }

  // The witness is one of them, with the bill that it got.
  claim if succeeds {
    result.verdict.depends_on_history == (result.witness is not none)
  }

  claim if succeeds and result.witness is some(witness) {
    not is_same_deal(witness.bill, result.old_bill) and any bill_refill(_, changes) returned bill {
      changes == witness.refill and bill == witness.bill
    }
  }

  // The amounts add up to the old total less the new one, and only have causes that the verdict
  // names.
  claim if succeeds {
    result.costs.old_total == result.old_bill.total
      and result.costs.new_total == result.new_bill.total
      and (result.verdict.depends_on_history or result.costs.history.is_empty())
      and (result.verdict.is_ordinary_mismatch or result.costs.ordinary.is_empty())
  }

  var new_cart = Cart.new(shop, store), old_cart = store.empty_cart(), trail = List<Comparison>()
  for done, step in session.steps {
    invariant Cart.apply.calls.size == done and OldCart.apply.calls.size == done

    new_cart.apply(step.change) catch refusal { fail RefusedStep { step, refusal } }
    old_cart.apply(step.change) catch _ { panic("both carts accept the same changes") }
    trail.push(Comparison { step, old_bill: old_cart.bill(), new_bill: new_cart.bill() })
  }

  // Otherwise a verdict would blame the promotions for a difference in the goods.
  if old_cart.basket() != new_cart.basket { panic("both carts hold the same basket") }

  old_bill = old_cart.bill()
  new_bill = new_cart.bill()
  to_try = refills_to_try(shop, new_cart.basket, new_cart.receipt)
  refills = bill_refills(store, new_cart.basket, to_try)
  refill_bills = refills.map(each => each.bill)
  judgment = judge(old_bill, new_bill, refill_bills)
  Finding {
    line_number: session.line_number,
    name: session.name,
    basket: new_cart.basket,
    receipt: new_cart.receipt,
    old_bill,
    new_bill,
    trail,
    verdict: judgment.verdict,
    costs: Costs.of(judgment.verdict, old_bill, new_bill, refill_bills),
    witness: judgment.witness.map(at => refills[at]),
    refills_tried: refills.size,
    refills_that_differ: refills.count(each => not is_same_deal(each.bill, old_bill)),
  }
}

// Returns the old cart's bill for each refill that it accepts.
fn bill_refills(store: Store, basket: Basket, to_try: [Refill]) -> List<BilledRefill> {
  claim every changes in to_try { bill_refill(_, changes) called }
  claim every changes in to_try {
    if keeps_lines_whole(changes, basket) { result.any(each => each.refill == changes) }
  }

  claim every each in result {
    any bill_refill(_, changes) returned bill { changes == each.refill and bill == each.bill }
  }

  claim every bill_refill(_, changes) returned bill {
    to_try.has(changes) and result.any(each => each.bill == bill)
  }

  var refills = List<BilledRefill>()
  for changes in to_try {
    bill = bill_refill(store, changes) catch refusal {
      // Part of a line can miss its bulk price, and so cost more than a cart can count.
      if refusal is :too_large and splits_a_line(changes, basket) { continue }
      panic("a cart accepts any of the lines and coupons that it held")
    }

    refills.push(BilledRefill { refill: changes, bill })
  }

  refills
}

fn bill_refill(store: Store, changes: [Change]) -> Bill {
  // One empty old cart takes just these changes, in this order, and is then asked for its bill.
  claim Store.empty_cart.calls.size == 1
  claim OldCart.apply never called and OldCart.apply_all.calls.size == 1
  claim before OldCart.bill { OldCart.apply_all(changes: changes) returned _ }
  claim if succeeds { last OldCart.bill returned result }

  // It only fails if the old cart refuses a change.
  claim if OldCart.apply_all returned _ { succeeds }

  var cart = store.empty_cart()
  cart.apply_all(changes)
  cart.bill()
}
