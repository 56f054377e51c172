// What a session's checkout and its refills show: the verdict, the evidence and the costs.
import ./checkout { Checkout }
import ./costs { Costs }
import ./refills/billing { BilledRefill }
import ./sessions { Session }
import ./shop { Name }
import ./verdicts { Verdict, is_same_deal, judge }

pub type Finding {
  pub readonly line_number: Int,  // of its `session` line
  pub readonly name: Name,
  pub readonly checkout: Checkout,
  pub readonly verdict: Verdict,
  pub readonly costs: Costs,
  pub readonly witness: BilledRefill?,
  pub readonly refills_tried: Size,
  pub readonly refills_that_differ: Size,  // from the session's old deal
}
  // A mismatch is never called an agreement.
  claim if @verdict is :agree { is_same_deal(@checkout.old_bill, @checkout.new_bill) }

  // History always comes with a witness, which got another deal than the session did.
  claim @verdict.depends_on_history == (@witness is not none)
  claim if @witness is some(witness) { not is_same_deal(witness.bill, @checkout.old_bill) }

  // The amounts add up to the old total less the new one, and only have causes that the verdict
  // names.
  claim @costs.old_total == @checkout.old_bill.total
    and @costs.new_total == @checkout.new_bill.total
  claim @verdict.depends_on_history or @costs.history.is_empty()
  claim @verdict.is_ordinary_mismatch or @costs.ordinary.is_empty()

pub fn Finding.of(session: Session, take checkout: Checkout, refills: [BilledRefill]) -> Finding {
  claim identical(result.checkout, old checkout)
  claim result.verdict.depends_on_history
    == refills.any(each => not is_same_deal(each.bill, result.checkout.old_bill))
  claim result.verdict.is_ordinary_mismatch
    == (not is_same_deal(result.checkout.old_bill, result.checkout.new_bill)
      and not refills.any(each => is_same_deal(each.bill, result.checkout.new_bill)))
  claim if result.witness is some(witness) { refills.has(witness) }

  bills = refills.map(each => each.bill)
  judgment = judge(checkout.old_bill, checkout.new_bill, bills)
  Finding {
    line_number: session.line_number,
    name: session.name,
    verdict: judgment.verdict,
    costs: Costs.of(judgment.verdict, checkout.old_bill, checkout.new_bill, bills),
    witness: judgment.witness.map(at => refills[at]),
    refills_tried: bills.size,
    refills_that_differ: bills.count(bill => not is_same_deal(bill, checkout.old_bill)),
    checkout,
  }
}
