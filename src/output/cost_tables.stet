// What --costs prints.
import unicode
import /src/costs { Cost, Costs }
import /src/finding { Finding }
import /src/tallies { Mischarge, Totals, tally_gifts, tally_promotions }
import ./wording { indented, section, summary }

// Says what each promotion's mismatches cost, over all of the sessions.
pub fn cost_tables(findings: [Finding]) -> Text {
  sessions = findings.map(finding => finding.costs)
  promotions_section("Cost of history", findings, sessions.map(costs => costs.history))
    + promotions_section(
      "Cost of ordinary mismatches",
      findings,
      sessions.map(costs => costs.ordinary),
    )
    + gifts_section(findings, sessions)
    + totals_section(Totals.of(sessions))
    + summary(findings)
}

fn promotions_section(title: Str, findings: [Finding], amounts: [List<Cost>]) -> Text {
  var rows: List<List<Text>> = [["promotion", "sessions", "too little", "too much", "worst"]]
  for tally in tally_promotions(amounts) {
    rows.push([
      "{tally.promotion}",
      "{tally.sessions}",
      "{tally.too_little}",
      "{tally.too_much}",
      name_and_line(findings[tally.worst]),
    ])
  }

  table_section(title, rows, [:left, :right, :right, :right])
}

fn gifts_section(findings: [Finding], sessions: [Costs]) -> Text {
  var rows: List<List<Text>> = [["gift", "sessions", "units", "worst"]]
  for tally in tally_gifts(sessions) {
    rows.push([
      tally.sku,
      "{tally.sessions}",
      "{tally.units}",
      name_and_line(findings[tally.worst]),
    ])
  }

  table_section("Unearned gifts", rows, [:left, :right, :right])
}

// A table that has only its header is left out.
fn table_section(title: Str, rows: [List<Text>], alignments: [unicode.Align]) -> Text {
  if rows.size == 1 {
    ""
  } else {
    section(title, [indented(unicode.format_table(rows, alignments))])
  }
}

fn name_and_line(finding: Finding) -> Text { "{finding.name} (line {finding.line_number})" }

fn totals_section(totals: Totals) -> Text {
  rows: List<List<Text>> = [
    ["new cart", "{totals.new_cart}"],
    ["history", "{totals.history}"],
    ["ordinary", "{totals.ordinary}"],
    ["old cart", "{totals.old_cart}"],
  ]
  sentence =
    "Overcharged {extent(totals.overcharged)}, and undercharged {extent(totals.undercharged)}."
  section("Totals", [indented(unicode.format_table(rows, [:left, :right]) + sentence)])
}

fn extent(mischarge: Mischarge) -> Text {
  "{mischarge.amount} in {mischarge.sessions.with_noun("session", "sessions")}"
}
