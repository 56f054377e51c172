// Replays a session through both carts, refills its basket, and says what that shows.
import ./basket { Basket }
import ./cart { Cart }
import ./checkout { carts_took_all, check_out, is_next, is_priced_afresh }
import ./finding { Finding }
import ./legacy { OldCart, Store }
import ./refills { Refill, is_refill, is_small_refill, refills_to_try }
import ./refills/billing { bill_refill, bill_refills }
import ./sessions { Session }
import ./shop { Shop }
import ./verdicts { is_same_deal }

pub fn replay(shop: Shop, store: Store, session: Session) -> Finding {
  // Both carts take the session's steps, all of them and in order.
  claim before Cart.apply(_, change) { is_next(change, session.steps, Cart.apply.calls.size) }
  claim before OldCart.apply(_, change) { is_next(change, session.steps, OldCart.apply.calls.size) }
  claim before bill_refills { carts_took_all(session.steps) }
  claim if succeeds { carts_took_all(session.steps) }

  claim if succeeds { is_priced_afresh(result.checkout, shop) }
  claim if succeeds { was_refilled(result.checkout.basket) }
  claim if succeeds { verdict_fits_refills(result) and witness_is_a_refill(result) }

  checkout = check_out(shop, store, session)
  refills = refills_to_try(shop, checkout.basket, checkout.receipt)
  billed = bill_refills(store, checkout.basket, refills)
  Finding.of(session, checkout, billed)
}

// There was at least one refill, and each held just this basket. A small basket had all of its own.
spec fn was_refilled(basket: Basket) -> Bool {
  (bill_refill returned _)
    and (every bill_refill(_, changes) returned _ { is_refill(changes, basket) })
    and every changes: Refill {
      if is_small_refill(changes, basket) { bill_refill(_, changes) called }
    }
}

// History is blamed exactly when a refill got another deal than the session did. A mismatch is
// ordinary exactly when no refill got rid of it.
spec fn verdict_fits_refills(finding: Finding) -> Bool {
  old_bill = finding.checkout.old_bill
  new_bill = finding.checkout.new_bill
  finding.verdict.depends_on_history
      == (any bill_refill(_, _) returned bill { not is_same_deal(bill, old_bill) })
    and finding.verdict.is_ordinary_mismatch
      == (not is_same_deal(old_bill, new_bill)
        and every bill_refill(_, _) returned bill { not is_same_deal(bill, new_bill) })
}

// Any witness is one of the refills, with the bill that it got.
spec fn witness_is_a_refill(finding: Finding) -> Bool {
  if finding.witness is some(witness) {
    any bill_refill(_, refill) returned bill { refill == witness.refill and bill == witness.bill }
  }
}
