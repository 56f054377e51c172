// The command line, the exit codes and the input. These tests, and those that import the helpers
// below, run the real main and the real Python on a simulated machine.
import json
import server/scenarios { CommandResult, run_command }
import ./helpers { example_shop, products, tea_shop }
import ./output/costs_csv { csv_header }

with scenarios

const example_sessions: [u8] = embed "../examples/sessions.txt"

// Runs a whole command line, in a folder whose two files are named shop and sessions.
pub fn run_on_files(
  arguments: Str,
  input: Str = "",
  shop: [u8] = example_shop,
  sessions: [u8] = example_sessions,
) -> CommandResult {
  var ran = CommandResult {}
  scenarios.run(main, autostart: false, files: [("shop", shop), ("sessions", sessions)], () => {
    ran = run_command(arguments, input: input)
  })

  ran
}

// Runs the command on a shop, with the sessions on standard input.
pub fn run_cart(options: Str, input: Str, shop: Shop = tea_shop()) -> CommandResult {
  run_on_files("{options} shop -", input, json.encode(shop))
}

fn refused(message: Str) -> CommandResult {
  CommandResult { exit_code: 2, stderr: "cart: {message}\n" }
}

test "any one verdict but agree makes it exit with 1, though sessions share a name" {
  (steps, counts) = each(
    ("add 3 MUG\ncoupon FIVER", "ordinary 1, history 0, both 0"),
    ("add 2 HONEY\nremove 1 HONEY", "ordinary 0, history 1, both 0"),
    ("add 2 HONEY\nremove 1 HONEY\ncoupon TENOFF", "ordinary 0, history 0, both 1"),
  )
  ran = run_cart("", "session ann\nsession ann\n{steps}\nsession ann\n")
  expect ran.exit_code == 1 and ran.stdout.ends_with("\n3 sessions: agree 2, {counts}\n")
}

test "a wrong command line exits with 2" {
  ran = run_on_files(each("shop", "shop sessions more", "--detail shop sessions"))
  expect ran.exit_code == 2 and ran.stdout == ""
}

test "--costs-csv can't be combined with other output" {
  ran = run_on_files(
    "{each("--details", "--costs", "--details --costs")} --costs-csv shop sessions"
  )
  expect ran.exit_code == 2 and ran.stdout == "" and ran.stderr.contains("can't be combined")
}

test "files that can't be used are refused" {
  expect run_on_files("nothing sessions") == refused("nothing: no such file or folder")
  expect run_on_files("shop nothing") == refused("nothing: no such file or folder")
  expect run_cart("", "add 1 TEA") == refused("line 1: expected `session NAME`")

  latin = concat(["session ", [0xe9]])
  expect run_on_files("shop sessions", sessions: latin) == refused("the sessions aren't UTF-8")

  twice = example_shop.replace(
    `"sku": "SPOON", "price"`,
    `"sku": "pot", "price": 1 }, { "sku": "SPOON", "price"`,
  )
  expect run_on_files("shop sessions", shop: twice)
    == refused("shop: there's more than one product named pot")

  unsold = example_shop.replace(`"HONEY": 2`, `"JAM": 2`)
  expect run_on_files("shop sessions", shop: unsold)
    == refused("shop: a promotion names JAM, which isn't a product")
}

test "a shop is refused if two SKUs differ only by case" {
  shop = Shop { products: products([("TEA", 4.50), ("tea", 4)]) }
  expect run_cart("", "session kim\nadd 1 TEA\n", shop)
    == refused("shop: there's more than one product named tea")
}

test "a step that can't be taken stops the run" {
  (line, reason) = each(
    ("add 1 CAKE", "the shop has no such product"),
    ("remove 1 TEA", "the cart doesn't have that many"),
    ("add 9223372036854775807 TEA", "the cart can't count that high"),
    ("coupon fiver", "the shop has no such coupon"),
    ("drop FIVER", "that coupon hasn't been entered"),
  )
  expect run_cart("", "session ann\n{line}") == refused("line 2: {line}: {reason}")
}

test "the sessions before a refused step aren't reported either" {
  input = "session dev\nadd 3 MUG\ncoupon FIVER\nsession ann\nremove 1 MUG"
  expect run_cart("--details", input)
    == refused("line 5: remove 1 MUG: the cart doesn't have that many")
}

test "removing more than the cart has stops the run, though it has some" {
  input = "session ida\nadd 3 MUG\ncoupon FIVER\nsession jo\nadd 1 TEA\nremove 2 TEA\n"
  expect run_cart("--details", input)
    == refused("line 6: remove 2 TEA: the cart doesn't have that many")
}

test "a figure past the limit stops --costs, and nothing else" {
  shop = Shop { products: products([("PIN", 0.01)]) }
  input = "session ann\nadd 9223372036854775807 PIN\nsession bob\nadd 1 PIN\n"
  for options in ["--costs", "--details --costs"] {
    expect run_cart(options, input, shop)
      == refused("the new cart's total would pass the limit of 92233720368547758.07")
  }

  expect run_cart("--costs-csv", input, shop) == CommandResult { stdout: csv_header }
  expect run_cart("", input, shop).exit_code == 0
}

test "a log whose lines end in CR is read past its first comment" {
  expected = """
    == Depends on history ==

    cleo: 1 HONEY
      old            6.25  free SPOON
      new            6.25
      old, refilled  6.25
      The carts disagree from line 4 on: remove 1 HONEY
      Refilling changes the old deal in 1 of 1 orders tried, as in: add 1 HONEY

    1 session: agree 0, ordinary 0, history 1, both 0

    """
  expect run_cart("", "# log\rsession cleo\radd 2 HONEY\rremove 1 HONEY\r")
    == CommandResult { exit_code: 1, stdout: expected }
}

test "a log may mix its line ends, and each counts once" {
  input = "session ann\r\nadd 2 HONEY\n# she puts one back\rremove 1 HONEY\r\r\n"
    + "session bob\n\radd 3 HONEY\r\n# so does he\rremove 2 HONEY\n"
    + "session cleo\radd 2 HONEY\rremove 1 HONEY"
  rows = """
    1,ann,history,gift,SPOON,,1
    6,bob,history,gift,SPOON,,1
    11,cleo,history,gift,SPOON,,1

    """
  expect run_cart("--costs-csv", input) == CommandResult { exit_code: 1, stdout: csv_header + rows }
}
