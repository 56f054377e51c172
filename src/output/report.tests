import server/scenarios { CommandResult }
import /src/main { run_cart, run_on_files }

with scenarios

pub const example_report: [u8] = embed "../../examples/report.txt"

test "the example has every verdict" {
  expect run_on_files("shop sessions")
    == CommandResult { exit_code: 1, stdout: example_report.utf8_lossy() }
}

test "carts that agree get only a summary" {
  expect run_cart("", "session ann\nadd 1 TEA\n")
    == CommandResult { stdout: "1 session: agree 1, ordinary 0, history 0, both 0\n" }
  expect run_cart("", "")
    == CommandResult { stdout: "0 sessions: agree 0, ordinary 0, history 0, both 0\n" }
}

test "six lines and coupons are tried in every order" {
  input = "session ann\nadd 1 POT\nadd 2 TEA\nadd 1 MUG\nadd 1 HONEY\ncoupon TENOFF\ncoupon FIVER"

  // One more splits the tea, so that the mug's bundle is first.
  expect run_cart("", input).stdout.contains("of 721 orders tried")
}

test "a report says when its orders were only a sample" {
  input = "session ann\nadd 1 POT\nadd 2 TEA\nadd 1 MUG\nadd 1 HONEY\nadd 1 SPOON\ncoupon TENOFF\ncoupon FIVER"
  expect run_cart("", input).stdout.contains("of 16 sampled orders")
}
