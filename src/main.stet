// cart [--details] [--costs] SHOP SESSIONS
// cart --costs-csv SHOP SESSIONS
//
// Replays shopping sessions through the old Python cart and the new one, and reports how they
// differ.
import cli
import io
import system
import ./finding { Finding }
import ./legacy { Refusal, Store }
import ./output/cost_tables { cost_tables }
import ./output/costs_csv { costs_csv }
import ./output/details { details }
import ./output/report { report }
import ./replay { replay }
import ./sessions { Session, line_for, read_sessions }
import ./shop { Shop }
import ./tallies { largest_figure }

// Replays shopping sessions through the old cart and the new one. Exits with 0 if they agree on
// every session, 1 if they don't, and 2 if something went wrong.
data Options {
  shop: cli.File,            // products and promotions, as JSON
  sessions: cli.FileOrDash,  // what each shopper did, or - for standard input
  details: Bool,             // also show every step, and the new cart's receipts
  costs: Bool,               // in place of the report, say what the mismatches cost
  costs_csv: Bool,           // in place of the report, list each session's costs as CSV
}
  where not (costs_csv and (costs or details)),
    "--costs-csv can't be combined with --costs or --details"

Options is cli.Cli { shop as "SHOP", sessions as "SESSIONS" }

type Failure { message: Text }

table explanation(refusal: Refusal) -> Str {
  :unknown_product => "the shop has no such product"
  :not_in_cart     => "the cart doesn't have that many"
  :too_large       => "the cart can't count that high"
  :unknown_coupon  => "the shop has no such coupon"
  :not_entered     => "that coupon hasn't been entered"
}

fn load_shop(file: cli.File) -> Shop {
  source = io.read(file.path()) catch e { fail Failure { message: "{e.unquoted()}" } }
  Shop.read(source) catch e { fail Failure { message: "{file}: {e.reason}" } }
}

fn load_sessions(file: cli.FileOrDash) -> List<Session> {
  source = io.reader_or_stdin(file.path()).read_all() catch e {
    fail Failure { message: "{e.unquoted()}" }
  }

  text = source.utf8() else fail Failure { message: "the sessions aren't UTF-8" }
  read_sessions(text) catch e { fail Failure { message: "line {e.line_number}: {e.reason}" } }
}

fn replay_all(options: Options) -> List<Finding> {
  shop = load_shop(options.shop)
  store = Store.open(shop) catch e {
    fail Failure { message: "{options.shop}: there's more than one product named {e.sku}" }
  }

  load_sessions(options.sessions).map(session => replay(shop, store, session) catch e {
    fail Failure {
      message: "line {e.step.line_number}: {line_for(e.step.change)}: {explanation(e.refusal)}",
    }
  })
}

fn output_for(options: Options, findings: [Finding]) -> Text {
  if options.costs_csv { return costs_csv(findings) }
  (if options.details { details(findings) } else { "" })
    + (if options.costs { cost_tables(findings) } else { report(findings) })
}

fn main() -> u8 {
  options = cli.read<Options>("cart") catch e { return cli.report(e) }
  findings = replay_all(options) catch e {
    return io.report(2, "cart: {system.unquoted_line(e.message)}")
  }

  output = output_for(options, findings) catch e {
    return io.report(
      2,
      "cart: {system.unquoted_line(e.figure)} would pass the limit of {largest_figure}",
    )
  }

  io.write_stdout(output) catch e { return io.report(2, "cart: output was lost: {e}") }
  if findings.all(finding => finding.verdict == :agree) { 0 } else { 1 }
}
