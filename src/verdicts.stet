// Tells an ordinary mismatch from one that depends on the shopper's history.
import ./legacy { Bill }

pub table Verdict | depends_on_history: Bool | is_ordinary_mismatch: Bool {
  agree           | false                    | false
  ordinary        | false                    | true
  history         | true                     | false
  both            | true                     | true
}

// Bills that reach one total by different discounts are the same to a shopper.
pub fn is_same_deal(a: Bill, b: Bill) -> Bool {
  claim result == (a.total == b.total and a.gifts == b.gifts)

  a.total == b.total and a.gifts == b.gifts
}

pub data Judgment {
  verdict: Verdict,
  witness: Int?,  // the position of a refill that shows that history matters
}

// `refills` are the old cart's bills for the same basket and coupons, entered in other ways.
pub fn judge(old_bill: Bill, new_bill: Bill, refills: [Bill]) -> Judgment {
  // History is blamed exactly when the old cart disagrees with itself, and then there's evidence.
  claim result.verdict.depends_on_history == refills.any(bill => not is_same_deal(bill, old_bill))
  claim result.verdict.depends_on_history == (result.witness is not none)
  claim if result.witness is some(at) {
    0 <= at < refills.size and not is_same_deal(refills[at], old_bill)
  }

  // A mismatch is ordinary when none of the histories gets rid of it.
  claim result.verdict.is_ordinary_mismatch
    == (not is_same_deal(old_bill, new_bill)
      and not refills.any(bill => is_same_deal(bill, new_bill)))

  // A shopper whom the new cart treats differently is never passed over.
  claim if result.verdict is :agree { is_same_deal(old_bill, new_bill) }

  // The clearest witness is one that gets the new bill.
  witness = refills.find_where(
    bill => not is_same_deal(bill, old_bill) and is_same_deal(bill, new_bill)
  ) else refills.find_where(bill => not is_same_deal(bill, old_bill))
  gets_new_bill =
    is_same_deal(old_bill, new_bill) or refills.any(bill => is_same_deal(bill, new_bill))
  Judgment { verdict: verdict_for(witness is not none, gets_new_bill), witness }
}

table verdict_for(old_cart_varies: Bool, gets_new_bill: Bool) -> Verdict {
  false | true  => :agree
  false | false => :ordinary
  true  | true  => :history
  true  | false => :both
}
