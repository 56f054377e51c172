// Gives refills to the old cart, to see what it charges for each.
import /src/basket { Basket }
import /src/legacy { Bill, OldCart, Store }
import /src/refills { Refill, keeps_lines_whole, splits_a_line }

// A refill, and what the old cart charged for it.
pub data BilledRefill { refill: Refill, bill: Bill }

// Returns the old cart's bill for each refill that it accepts.
pub fn bill_refills(store: Store, basket: Basket, to_try: [Refill]) -> List<BilledRefill> {
  claim every refill in to_try { bill_refill(_, refill) called }
  claim every refill in to_try {
    if keeps_lines_whole(refill, basket) { result.any(each => each.refill == refill) }
  }

  claim every each in result {
    any bill_refill(_, refill) returned bill { refill == each.refill and bill == each.bill }
  }

  claim every bill_refill(_, refill) returned bill {
    to_try.has(refill) and result.any(each => each.bill == bill)
  }

  var billed = List<BilledRefill>()
  for refill in to_try {
    bill = bill_refill(store, refill) catch refusal {
      // Part of a line can miss its bulk price, and so cost more than a cart can count.
      if refusal is :too_large and splits_a_line(refill, basket) { continue }
      panic("a cart accepts any of the lines and coupons that it held")
    }

    billed.push(BilledRefill { refill, bill })
  }

  billed
}

pub fn bill_refill(store: Store, refill: Refill) -> Bill {
  // One empty old cart takes just its changes, in this order, and is then asked for its bill.
  claim Store.empty_cart.calls.size == 1
  claim OldCart.apply never called and OldCart.apply_all.calls.size == 1
  claim before OldCart.bill { OldCart.apply_all(changes: refill) returned _ }
  claim if succeeds { last OldCart.bill returned result }

  // It only fails if the old cart refuses a change.
  claim if OldCart.apply_all returned _ { succeeds }

  var cart = store.empty_cart()
  cart.apply_all(refill)
  cart.bill()
}
