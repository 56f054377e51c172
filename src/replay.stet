// Replays a session through both carts, and tries its basket again in other orders.
import ./basket { Basket }
import ./cart { Cart }
import ./legacy { Bill, Change, Refusal, Store }
import ./orders { orders_to_try }
import ./pricing { Receipt }
import ./sessions { Session, Step }
import ./shop { Name, Shop }
import ./verdicts { Verdict, is_same_deal, judge }

// What both carts would charge after one step.
pub data Comparison { step: Step, old_bill: Bill, new_bill: Bill }

// One way of filling an empty old cart.
pub data Refill { changes: List<Change>, bill: Bill }

// How a session stood at checkout.
pub data Finding {
  name: Name,
  basket: Basket,
  receipt: Receipt,
  old_bill: Bill,
  new_bill: Bill,
  trail: List<Comparison>,
  verdict: Verdict,
  witness: Refill?,  // the same basket, for which the old cart had another bill
  orders_tried: Size,
  orders_that_differ: Size,  // from old_bill
}

pub data RefusedStep { step: Step, refusal: Refusal }

pub fn replay(shop: Shop, store: Store, session: Session) -> Finding {
  var new_cart = Cart.new(shop, store), old_cart = store.empty_cart(), trail = List<Comparison>()
  for step in session.steps {
    new_cart.apply(step.change) catch refusal { fail RefusedStep { step, refusal } }
    old_cart.apply(step.change) catch _ { panic("both carts accept the same changes") }
    trail.push(Comparison { step, old_bill: old_cart.bill(), new_bill: new_cart.bill() })
  }

  old_bill = old_cart.bill()
  new_bill = new_cart.bill()
  entries = entries_of(new_cart.basket)
  orders = orders_to_try(entries.size)
  refills = orders.map(order => refill(store, entries, order))
  judgment = judge(old_bill, new_bill, refills)
  Finding {
    name: session.name,
    basket: new_cart.basket,
    receipt: new_cart.receipt,
    old_bill,
    new_bill,
    trail,
    verdict: judgment.verdict,
    witness: judgment.witness.map(at => Refill {
      changes: orders[at].map(entry => entries[entry]),
      bill: refills[at],
    }),
    orders_tried: orders.size,
    orders_that_differ: refills.count(bill => not is_same_deal(bill, old_bill)),
  }
}

// The changes that fill an empty cart with this basket, a whole line at a time.
fn entries_of(basket: Basket) -> List<Change> {
  basket.lines.map(line => Change.add(line.sku, line.quantity))
    + basket.coupons.map(code => Change.coupon(code))
}

fn refill(store: Store, entries: [Change], order: [Int]) -> Bill {
  var cart = store.empty_cart()
  for entry in order {
    cart.apply(entries[entry]) catch _ { panic("a cart accepts any part of a basket that it held") }
  }

  cart.bill()
}

// The step since which the carts have disagreed, if they still did at checkout.
pub fn Finding.parting_step(self) -> Step? {
  last_agreement = @trail.find_last_where(each => is_same_deal(each.old_bill, each.new_bill))
  @trail.get((last_agreement else -1) + 1)?.step
}

// Finds sessions that ended with one basket, but didn't all get the same deal from the old cart.
// Each group lists positions in `findings`.
pub fn unequal_twins(findings: [Finding]) -> List<List<Int>> {
  var by_basket = Map<Basket, List<Int>>()
  for at, finding in findings { by_basket.get_or_insert(finding.basket, []).push(at) }

  by_basket.values().filter(
    group => group.any(at => not is_same_deal(findings[at].old_bill, findings[group[0]].old_bill))
  )
}
