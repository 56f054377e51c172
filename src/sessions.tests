test "sessions are read, past comments and blank lines" {
  text = "\u{feff}# Monday\r\nsession ann\r\n  add 2 TEA\n\n\tcoupon  FIVER\nsession bob"
  expect read_sessions(text) == [
    Session {
      line_number: 2,
      name: "ann",
      steps: [
        Step { line_number: 3, change: :add("TEA", 2) },
        Step { line_number: 5, change: :coupon("FIVER") },
      ],
    },
    Session { line_number: 6, name: "bob" },
  ]
}

test "a change reads back as it was written" (change: Change) {
  expect read_sessions("session s\n{line_for(change)}")[0].steps
    == [Step { line_number: 2, change }]
}

test "a line that makes no sense is refused" {
  line = each(
    "add 0 TEA",
    "add -1 TEA",
    "add TEA",
    "add 1 TEA now",
    "remove 9223372036854775808 TEA",
    "coupon",
    "drop A,B",
    "buy 1 TEA",
    "session",
    "session a b",
  )
  expect read_sessions("session s\n{line}") fails InvalidLine { line_number: 2, .. }
}

expect read_sessions("add 1 TEA") fails InvalidLine {
  line_number: 1,
  reason: "expected `session NAME`",
}

expect read_sessions("").is_empty()

test "no text makes the reader panic" (text: Text) {
  _ = read_sessions("session s\n{text}") catch _ { return }
}

table LineEnd | characters: Str {
  lf          | "\n"
  crlf        | "\r\n"
  cr          | "\r"
}

type LogEntry = blank | comment | session(Name) | step(Change)

test "every session and step is read, at its own line, however the lines end" (
  first_end: LineEnd,
  entries: List<(LogEntry, LineEnd)>,
  has_last_end: Bool,
) {
  var text = "session s", end = first_end
  var expected: List<Session> = [Session { line_number: 1, name: "s" }]
  for at, (entry, next_end) in entries {
    line_number = at + 2
    text += end.characters + match entry {
      // With nothing between them, a CR and an LF would be one line end.
      :blank => if end == :cr and next_end == :lf { " " } else { "" }
      :comment => "# add 1 TEA"
      :session(name) => "session {name}"
      :step(change) => line_for(change)
    }

    end = next_end
    if entry is :session(name) { expected.push(Session { line_number, name }) }
    if entry is :step(change) {
      expected[expected.size - 1].steps.push(Step { line_number, change })
    }
  }

  if has_last_end { text += end.characters }
  expect read_sessions(text) == expected
}

test "no character but CR or LF ends a line" {
  // Unicode's other line breaks, such as the form feed and U+2028, are all in this range.
  for code in 0..0x2100 {
    character = Char.of(u32(code)) else panic("surrogates come later")
    expect read_sessions("# log{character}session s").map(session => session.line_number)
      == if character is '\r' | '\n' { [2] } else { List<Int>() }
  }
}
