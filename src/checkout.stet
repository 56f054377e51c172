// Takes a session's steps in both carts, up to the checkout.
import ./basket { Basket }
import ./cart { Cart }
import ./legacy { Bill, Change, OldCart, Refusal, Store }
import ./pricing { Receipt, price }
import ./sessions { Session, Step }
import ./shop { Shop }

// What both carts would charge after one step.
pub data Comparison { step: Step, old_bill: Bill, new_bill: Bill }

// How a session stood after its last step.
pub data Checkout {
  basket: Basket,
  receipt: Receipt,
  old_bill: Bill,
  new_bill: Bill,
  trail: List<Comparison>,
}

pub data RefusedStep { step: Step, refusal: Refusal }

// The change is that of the step which follows the first `taken` of them.
pub spec fn is_next(change: Change, steps: [Step], taken: Int) -> Bool {
  steps.get(taken)?.change == change
}

pub spec fn carts_took_all(steps: [Step]) -> Bool {
  Cart.apply.calls.size == steps.size and OldCart.apply.calls.size == steps.size
}

// The new bill is what the basket costs, with no regard to the steps.
pub spec fn is_priced_afresh(checkout: Checkout, shop: Shop) -> Bool {
  identical(checkout.receipt, price(shop, checkout.basket))
    and checkout.new_bill.total == checkout.receipt.total()
    and checkout.new_bill.gifts == checkout.receipt.gifts
}

pub fn check_out(shop: Shop, store: Store, session: Session) -> Checkout {
  // Both carts take the session's steps, all of them and in order.
  claim before Cart.apply(_, change) { is_next(change, session.steps, Cart.apply.calls.size) }
  claim before OldCart.apply(_, change) { is_next(change, session.steps, OldCart.apply.calls.size) }
  claim if succeeds {
    carts_took_all(session.steps) and is_priced_afresh(result, shop)
  }

  var new_cart = Cart.new(shop, store), old_cart = store.empty_cart(), trail = List<Comparison>()
  for step in session.steps {
    new_cart.apply(step.change) catch refusal { fail RefusedStep { step, refusal } }
    old_cart.apply(step.change) catch _ { panic("both carts accept the same changes") }
    trail.push(Comparison { step, old_bill: old_cart.bill(), new_bill: new_cart.bill() })
  }

  // Otherwise a verdict would blame the promotions for a difference in the goods.
  if old_cart.basket() != new_cart.basket { panic("both carts hold the same basket") }

  Checkout {
    basket: new_cart.basket,
    receipt: new_cart.receipt,
    old_bill: old_cart.bill(),
    new_bill: new_cart.bill(),
    trail,
  }
}
