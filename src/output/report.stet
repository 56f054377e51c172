// The report: the sessions that don't agree, by verdict, and then those that had one basket.
import unicode
import /src/basket { Basket }
import /src/checkout { Comparison }
import /src/finding { Finding }
import /src/legacy { Bill }
import /src/refills/whole_lines { tries_every_order }
import /src/sessions { Step, line_for }
import /src/verdicts { Verdict, is_same_deal }
import ./wording { deal, free, indented, section, summary }

table heading(verdict: Verdict) -> Str {
  :history  => "Depends on history"
  :both     => "Depends on history, and mismatches in every order tried"
  :ordinary => "Ordinary mismatch"
  :agree    => "The carts agree"
}

pub fn report(findings: [Finding]) -> Text {
  var text = ""
  for verdict in [Verdict.history, :both, :ordinary] {
    entries =
      findings.filter_map(finding => if finding.verdict == verdict { entry(finding) } else { none })
    text += section(heading(verdict), entries)
  }

  twins = unequal_twins(findings).map(group => twins_entry(findings, group))
  text + section("Same basket, different deals from the old cart", twins) + summary(findings)
}

fn entry(finding: Finding) -> Text {
  var rows: List<List<Text>> = [
    bill_row("old", finding.checkout.old_bill),
    bill_row("new", finding.checkout.new_bill),
  ]
  if finding.witness is some(witness) { rows.push(bill_row("old, refilled", witness.bill)) }

  var text = "{finding.name}: {contents(finding.checkout.basket)}\n"
  text += indented(unicode.format_table(rows, [:left, :right]))
  if parting_step(finding.checkout.trail) is some(step) {
    text += "  The carts disagree from line {step.line_number} on: {line_for(step.change)}\n"
  }

  text + "  {evidence(finding)}\n"
}

// The step since which the carts have disagreed, if they still did at checkout.
fn parting_step(trail: [Comparison]) -> Step? {
  last_agreement = trail.find_last_where(each => is_same_deal(each.old_bill, each.new_bill))
  trail.get((last_agreement else -1) + 1)?.step
}

fn evidence(finding: Finding) -> Text {
  orders = if tries_every_order(finding.checkout.basket.entries()) {
    "orders tried"
  } else {
    "sampled orders"
  }

  count = "{finding.refills_that_differ} of {finding.refills_tried} {orders}"
  witness = finding.witness else return "Refilling changes the old deal in {count}."
  steps = witness.refill.map(change => line_for(change)).join(", ")
  "Refilling changes the old deal in {count}, as in: {steps}"
}

fn bill_row(label: Str, bill: Bill) -> List<Text> {
  reasons =
    bill.discounts.map(discount => "{discount.promotion.name} -{discount.amount}") + free(bill)
  [label, "{bill.total}", reasons.join(", ")]
}

// Finds sessions that ended with one basket, but didn't all get the same deal from the old cart.
// Each group lists positions in `findings`.
fn unequal_twins(findings: [Finding]) -> List<List<Int>> {
  var by_basket = Map<Basket, List<Int>>()
  for at, finding in findings {
    by_basket.get_or_insert(finding.checkout.basket, []).push(at)
  }

  by_basket.values().filter(
    group => group.any(
      at => not is_same_deal(findings[at].checkout.old_bill, findings[group[0]].checkout.old_bill)
    )
  )
}

fn twins_entry(findings: [Finding], group: [Int]) -> Text {
  var names_by_deal = Map<Text, List<Text>>()
  for at in group {
    names_by_deal.get_or_insert(deal(findings[at].checkout.old_bill), []).push(findings[at].name)
  }

  first = findings[group[0]]
  var rows = List<List<Text>>()
  for old_deal, names in names_by_deal { rows.push(["old", old_deal, names.join(", ")]) }
  rows.push(["new", deal(first.checkout.new_bill), "everyone"])
  "{contents(first.checkout.basket)}\n" + indented(unicode.format_table(rows, []))
}

fn contents(basket: Basket) -> Text {
  parts = basket.lines.map(line => "{line.quantity} {line.sku}")
    + basket.coupons.map(code => "coupon {code}")
  if parts.is_empty() { "an empty basket" } else { parts.join(", ") }
}
