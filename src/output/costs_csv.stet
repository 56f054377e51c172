// What --costs-csv prints.
import csv
import /src/costs { Cost, UnearnedGift }
import /src/finding { Finding }

// Has a row for each amount, and for each product with unearned gifts.
pub fn costs_csv(findings: [Finding]) -> Text {
  var out = csv.Writer.for_programs(',', line_ending: :lf)
  out.write_row(["line", "session", "cause", "kind", "name", "amount", "units"])
  for finding in findings {
    rows = finding.costs.history.map(cost => cost_cells("history", cost))
      + finding.costs.ordinary.map(cost => cost_cells("ordinary", cost))
      + finding.costs.gifts.map(gift => gift_cells(gift))
    for cells in rows {
      out.write_row(["{finding.line_number}", finding.name] + cells)
    }
  }

  out.take_text()
}

fn cost_cells(cause: Str, cost: Cost) -> List<Text> {
  [cause, cost.promotion.kind.name, cost.promotion.name, "{cost.amount}", ""]
}

// Only a removal leaves a gift behind, so it's always history.
fn gift_cells(gift: UnearnedGift) -> List<Text> {
  ["history", "gift", gift.sku, "", "{gift.units}"]
}
