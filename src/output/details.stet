// What --details prints.
import unicode
import /src/finding { Finding }
import /src/pricing { Receipt }
import /src/sessions { line_for }
import /src/verdicts { is_same_deal }
import ./wording { deal, indented, section }

// Shows both carts after each step of every session, and then the new cart's receipt.
pub fn details(findings: [Finding]) -> Text {
  section(
    "Step by step",
    findings.map(
      finding => "{finding.name}\n{trail_table(finding)}\n{receipt_table(finding.checkout.receipt)}"
    ),
  )
}

fn trail_table(finding: Finding) -> Text {
  var rows: List<List<Text>> = [["line", "step", "old", "new"]]
  for after in finding.checkout.trail {
    rows.push([
      "{after.step.line_number}",
      line_for(after.step.change),
      deal(after.old_bill),
      deal(after.new_bill),
      if is_same_deal(after.old_bill, after.new_bill) { "" } else { "differs" },
    ])
  }

  indented(unicode.format_table(rows, [:right, :left, :right, :right]))
}

fn receipt_table(receipt: Receipt) -> Text {
  var rows: List<List<Text>> = [["new receipt", "bundled", "cost", "discount", "to pay"]]
  for row in receipt.rows {
    line = row.line
    rows.push([
      "{line.quantity} {line.sku} at {line.unit_price}",
      "{row.bundled}",
      "{line.cost()}",
      "{row.discount}",
      "{line.cost() - row.discount}",
    ])
  }

  for sku in receipt.gifts { rows.push(["free {sku}"]) }
  rows.push(["total", "", "{receipt.subtotal()}", "{receipt.discount()}", "{receipt.total()}"])
  indented(unicode.format_table(rows, [:left, :right, :right, :right, :right]))
}
