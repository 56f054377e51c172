// Reads shopping sessions, which have one line for each thing that a shopper did.
import ./legacy { Change }
import ./shop { Name, Quantity, is_name }

pub data Step { line_number: Int, change: Change }
pub data Session { line_number: Int, name: Name, steps: List<Step> = [] }

pub data InvalidLine { line_number: Int, reason: Text }

pub fn read_sessions(text: Str) -> List<Session> {
  // A CR alone ends a line too, which `lines` doesn't know.
  with_lf = text.replace("\r\n", "\n").replace("\r", "\n")

  var sessions = List<Session>()
  for index, line in with_lf.trim_prefix("\u{feff}").lines() {
    line_number = index + 1
    words = line.words().list()
    if words.is_empty() or words[0].starts_with("#") { continue }

    if words is ["session", name] and is_name(name) {
      sessions.push(Session { line_number, name })
      continue
    }

    change = read_change(words) else fail InvalidLine { line_number, reason: expected(words[0]) }
    edit session = sessions.last()
      else fail InvalidLine { line_number, reason: expected("session") }
    session.steps.push(Step { line_number, change })
  }

  sessions
}

fn read_change(words: [Str]) -> Change? {
  match words {
    ["add", count, sku] if is_name(sku) => :add(sku, try read_quantity(count))
    ["remove", count, sku] if is_name(sku) => :remove(sku, try read_quantity(count))
    ["coupon", code] if is_name(code) => :coupon(code)
    ["drop", code] if is_name(code) => :drop(code)
    else => none
  }
}

fn read_quantity(digits: Str) -> Quantity? { Quantity.of(try digits.parse_digits(10)) }

fn expected(first_word: Str) -> Text {
  match first_word {
    "session" => "expected `session NAME`"
    "add" | "remove" => "expected `{first_word} COUNT SKU`, with a count of 1 or more"
    "coupon" | "drop" => "expected `{first_word} CODE`"
    else => "expected session, add, remove, coupon or drop"
  }
}

// Writes a change as it would be in a session.
pub fn line_for(change: Change) -> Text {
  match change {
    :add(sku, quantity) => "add {quantity} {sku}"
    :remove(sku, quantity) => "remove {quantity} {sku}"
    :coupon(code) => "coupon {code}"
    :drop(code) => "drop {code}"
  }
}
