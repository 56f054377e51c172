// The words and layout that several kinds of output share.
import /src/finding { Finding }
import /src/legacy { Bill }
import /src/verdicts { Verdict }

// A section with no entries is left out.
internal fn section(title: Str, entries: [Text]) -> Text {
  if entries.is_empty() { "" } else { "== {title} ==\n\n{entries.join("\n")}\n" }
}

internal fn indented(text: Str) -> Text {
  text.lines().map(line => "  {line.trim_end()}\n").join("")
}

internal fn deal(bill: Bill) -> Text { (["{bill.total}"] + free(bill)).join(" + ") }

internal fn free(bill: Bill) -> List<Text> { bill.gifts.map(sku => "free {sku}") }

internal fn summary(findings: [Finding]) -> Text {
  counts = Verdict.all.map(
    verdict => "{verdict.name} {findings.count(finding => finding.verdict == verdict)}"
  )
  "{findings.size.with_noun("session", "sessions")}: {counts.join(", ")}\n"
}
