// Puts the findings into words.
import csv
import unicode
import ./basket { Basket }
import ./costs { Cost, Costs, UnearnedGift }
import ./legacy { Bill }
import ./orders { tries_every_order }
import ./pricing { Receipt }
import ./replay { Finding, unequal_twins }
import ./sessions { line_for }
import ./tallies { Mischarge, Totals, tally_gifts, tally_promotions }
import ./verdicts { Verdict, is_same_deal }

table heading(verdict: Verdict) -> Str {
  :history  => "Depends on history"
  :both     => "Depends on history, and mismatches in every order tried"
  :ordinary => "Ordinary mismatch"
  :agree    => "The carts agree"
}

pub fn report(findings: [Finding]) -> Text {
  var text = ""
  for verdict in [Verdict.history, :both, :ordinary] {
    entries =
      findings.filter_map(finding => if finding.verdict == verdict { entry(finding) } else { none })
    text += section(heading(verdict), entries)
  }

  twins = unequal_twins(findings).map(group => twins_entry(findings, group))
  text + section("Same basket, different deals from the old cart", twins) + summary(findings)
}

fn section(title: Str, entries: [Text]) -> Text {
  if entries.is_empty() { "" } else { "== {title} ==\n\n{entries.join("\n")}\n" }
}

fn entry(finding: Finding) -> Text {
  var rows: List<List<Text>> = [
    bill_row("old", finding.old_bill),
    bill_row("new", finding.new_bill),
  ]
  if finding.witness is some(witness) { rows.push(bill_row("old, refilled", witness.bill)) }

  var text = "{finding.name}: {contents(finding.basket)}\n"
  text += indented(unicode.format_table(rows, [:left, :right]))
  if finding.parting_step() is some(step) {
    text += "  The carts disagree from line {step.line_number} on: {line_for(step.change)}\n"
  }

  text + "  {evidence(finding)}\n"
}

fn evidence(finding: Finding) -> Text {
  orders = if tries_every_order(finding.basket.entries()) {
    "orders tried"
  } else {
    "sampled orders"
  }

  count = "{finding.orders_that_differ} of {finding.orders_tried} {orders}"
  witness = finding.witness else return "Refilling changes the old deal in {count}."
  steps = witness.changes.map(change => line_for(change)).join(", ")
  "Refilling changes the old deal in {count}, as in: {steps}"
}

fn bill_row(label: Str, bill: Bill) -> List<Text> {
  reasons = bill.discounts.map(discount => "{discount.name} -{discount.amount}") + free(bill)
  [label, "{bill.total}", reasons.join(", ")]
}

fn twins_entry(findings: [Finding], group: [Int]) -> Text {
  var names_by_deal = Map<Text, List<Text>>()
  for at in group {
    names_by_deal.get_or_insert(deal(findings[at].old_bill), []).push(findings[at].name)
  }

  first = findings[group[0]]
  var rows = List<List<Text>>()
  for old_deal, names in names_by_deal { rows.push(["old", old_deal, names.join(", ")]) }
  rows.push(["new", deal(first.new_bill), "everyone"])
  "{contents(first.basket)}\n" + indented(unicode.format_table(rows, []))
}

fn summary(findings: [Finding]) -> Text {
  counts = Verdict.all.map(
    verdict => "{verdict.name} {findings.count(finding => finding.verdict == verdict)}"
  )
  "{findings.size.with_noun("session", "sessions")}: {counts.join(", ")}\n"
}

// Shows both carts after each step of every session, and then the new cart's receipt.
pub fn details(findings: [Finding]) -> Text {
  section(
    "Step by step",
    findings.map(
      finding => "{finding.name}\n{trail_table(finding)}\n{receipt_table(finding.receipt)}"
    ),
  )
}

fn trail_table(finding: Finding) -> Text {
  var rows: List<List<Text>> = [["line", "step", "old", "new"]]
  for after in finding.trail {
    rows.push([
      "{after.step.line_number}",
      line_for(after.step.change),
      deal(after.old_bill),
      deal(after.new_bill),
      if is_same_deal(after.old_bill, after.new_bill) { "" } else { "differs" },
    ])
  }

  indented(unicode.format_table(rows, [:right, :left, :right, :right]))
}

fn receipt_table(receipt: Receipt) -> Text {
  var rows: List<List<Text>> = [["new receipt", "bundled", "cost", "discount", "to pay"]]
  for row in receipt.rows {
    line = row.line
    rows.push([
      "{line.quantity} {line.sku} at {line.unit_price}",
      "{row.bundled}",
      "{line.cost()}",
      "{row.discount}",
      "{line.cost() - row.discount}",
    ])
  }

  for sku in receipt.gifts { rows.push(["free {sku}"]) }
  rows.push(["total", "", "{receipt.subtotal()}", "{receipt.discount()}", "{receipt.total()}"])
  indented(unicode.format_table(rows, [:left, :right, :right, :right, :right]))
}

// Says what each promotion's mismatches cost, over all of the sessions.
pub fn costs_report(findings: [Finding]) -> Text {
  sessions = findings.map(finding => finding.costs)
  promotions_section("Cost of history", findings, sessions.map(costs => costs.history))
    + promotions_section(
      "Cost of ordinary mismatches",
      findings,
      sessions.map(costs => costs.ordinary),
    )
    + gifts_section(findings, sessions)
    + totals_section(Totals.of(sessions))
    + summary(findings)
}

fn promotions_section(title: Str, findings: [Finding], amounts: [List<Cost>]) -> Text {
  var rows: List<List<Text>> = [["promotion", "sessions", "too little", "too much", "worst"]]
  for tally in tally_promotions(amounts) {
    rows.push([
      "{tally.promotion}",
      "{tally.sessions}",
      "{tally.too_little}",
      "{tally.too_much}",
      name_and_line(findings[tally.worst]),
    ])
  }

  table_section(title, rows, [:left, :right, :right, :right])
}

fn gifts_section(findings: [Finding], sessions: [Costs]) -> Text {
  var rows: List<List<Text>> = [["gift", "sessions", "units", "worst"]]
  for tally in tally_gifts(sessions) {
    rows.push([
      tally.sku,
      "{tally.sessions}",
      "{tally.units}",
      name_and_line(findings[tally.worst]),
    ])
  }

  table_section("Unearned gifts", rows, [:left, :right, :right])
}

// A table that has only its header is left out.
fn table_section(title: Str, rows: [List<Text>], alignments: [unicode.Align]) -> Text {
  if rows.size == 1 {
    ""
  } else {
    section(title, [indented(unicode.format_table(rows, alignments))])
  }
}

fn name_and_line(finding: Finding) -> Text { "{finding.name} (line {finding.line_number})" }

fn totals_section(totals: Totals) -> Text {
  rows: List<List<Text>> = [
    ["new cart", "{totals.new_cart}"],
    ["history", "{totals.history}"],
    ["ordinary", "{totals.ordinary}"],
    ["old cart", "{totals.old_cart}"],
  ]
  sentence =
    "Overcharged {extent(totals.overcharged)}, and undercharged {extent(totals.undercharged)}."
  section("Totals", [indented(unicode.format_table(rows, [:left, :right]) + sentence)])
}

fn extent(mischarge: Mischarge) -> Text {
  "{mischarge.amount} in {mischarge.sessions.with_noun("session", "sessions")}"
}

// Has a row for each amount, and for each product with unearned gifts.
pub fn costs_csv(findings: [Finding]) -> Text {
  var out = csv.Writer.for_programs(',', line_ending: :lf)
  out.write_row(["line", "session", "cause", "kind", "name", "amount", "units"])
  for finding in findings {
    rows = finding.costs.history.map(cost => cost_cells("history", cost))
      + finding.costs.ordinary.map(cost => cost_cells("ordinary", cost))
      + finding.costs.gifts.map(gift => gift_cells(gift))
    for cells in rows {
      out.write_row(["{finding.line_number}", finding.name] + cells)
    }
  }

  out.take_text()
}

fn cost_cells(cause: Str, cost: Cost) -> List<Text> {
  [cause, cost.promotion.kind.name, cost.promotion.name, "{cost.amount}", ""]
}

// Only a removal leaves a gift behind, so it's always history.
fn gift_cells(gift: UnearnedGift) -> List<Text> {
  ["history", "gift", gift.sku, "", "{gift.units}"]
}

fn contents(basket: Basket) -> Text {
  parts = basket.lines.map(line => "{line.quantity} {line.sku}")
    + basket.coupons.map(code => "coupon {code}")
  if parts.is_empty() { "an empty basket" } else { parts.join(", ") }
}

fn deal(bill: Bill) -> Text { (["{bill.total}"] + free(bill)).join(" + ") }

fn free(bill: Bill) -> List<Text> { bill.gifts.map(sku => "free {sku}") }

fn indented(text: Str) -> Text { text.lines().map(line => "  {line.trim_end()}\n").join("") }
