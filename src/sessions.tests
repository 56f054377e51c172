test "sessions are read, past comments and blank lines" {
  text = "\u{feff}# Monday\r\nsession ann\r\n  add 2 TEA\n\n\tcoupon  FIVER\nsession bob"
  expect read_sessions(text) == [
    Session {
      line_number: 2,
      name: "ann",
      steps: [
        Step { line_number: 3, change: :add("TEA", 2) },
        Step { line_number: 5, change: :coupon("FIVER") },
      ],
    },
    Session { line_number: 6, name: "bob" },
  ]
}

test "a change reads back as it was written" (change: Change) {
  expect read_sessions("session s\n{line_for(change)}")[0].steps
    == [Step { line_number: 2, change }]
}

test "a line that makes no sense is refused" {
  line = each(
    "add 0 TEA",
    "add -1 TEA",
    "add TEA",
    "add 1 TEA now",
    "remove 9223372036854775808 TEA",
    "coupon",
    "drop A,B",
    "buy 1 TEA",
    "session",
    "session a b",
  )
  expect read_sessions("session s\n{line}") fails InvalidLine { line_number: 2, .. }
}

expect read_sessions("add 1 TEA") fails InvalidLine {
  line_number: 1,
  reason: "expected `session NAME`",
}

expect read_sessions("").is_empty()

test "no text makes the reader panic" (text: Text) {
  _ = read_sessions("session s\n{text}") catch _ { return }
}
