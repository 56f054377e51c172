// These tests run the real main, and the real Python, on a simulated machine.
import json
import server/scenarios { CommandResult, run_command }
import ./helpers { example_shop, goods, products, shop_with_group, tea_shop }
import ./shop { BulkPrice, Bundle, Coupon, Gift, Money, Product }

with scenarios

const example_sessions: [u8] = embed "../examples/sessions.txt"
const example_costs: [u8] = embed "../examples/costs.txt"
const example_report: [u8] = embed "../examples/report.txt"

// Runs a whole command line, in a folder whose two files are named shop and sessions.
pub fn run_on_files(
  arguments: Str,
  input: Str = "",
  shop: [u8] = example_shop,
  sessions: [u8] = example_sessions,
) -> CommandResult {
  var ran = CommandResult {}
  scenarios.run(main, autostart: false, files: [("shop", shop), ("sessions", sessions)], () => {
    ran = run_command(arguments, input: input)
  })

  ran
}

// Runs the command on a shop, with the sessions on standard input.
pub fn run_cart(options: Str, input: Str, shop: Shop = tea_shop()) -> CommandResult {
  run_on_files("{options} shop -", input, json.encode(shop))
}

fn refused(message: Str) -> CommandResult {
  CommandResult { exit_code: 2, stderr: "cart: {message}\n" }
}

test "the example has every verdict" {
  expect run_on_files("shop sessions")
    == CommandResult { exit_code: 1, stdout: example_report.utf8_lossy() }
}

test "carts that agree get only a summary" {
  expect run_cart("", "session ann\nadd 1 TEA\n")
    == CommandResult { stdout: "1 session: agree 1, ordinary 0, history 0, both 0\n" }
  expect run_cart("", "")
    == CommandResult { stdout: "0 sessions: agree 0, ordinary 0, history 0, both 0\n" }
}

test "any one verdict but agree makes it exit with 1, though sessions share a name" {
  (steps, counts) = each(
    ("add 3 MUG\ncoupon FIVER", "ordinary 1, history 0, both 0"),
    ("add 2 HONEY\nremove 1 HONEY", "ordinary 0, history 1, both 0"),
    ("add 2 HONEY\nremove 1 HONEY\ncoupon TENOFF", "ordinary 0, history 0, both 1"),
  )
  ran = run_cart("", "session ann\nsession ann\n{steps}\nsession ann\n")
  expect ran.exit_code == 1 and ran.stdout.ends_with("\n3 sessions: agree 2, {counts}\n")
}

test "six lines and coupons are tried in every order" {
  input = "session ann\nadd 1 POT\nadd 2 TEA\nadd 1 MUG\nadd 1 HONEY\ncoupon TENOFF\ncoupon FIVER"

  // One more splits the tea, so that the mug's bundle is first.
  expect run_cart("", input).stdout.contains("of 721 orders tried")
}

test "a report says when its orders were only a sample" {
  input = "session ann\nadd 1 POT\nadd 2 TEA\nadd 1 MUG\nadd 1 HONEY\nadd 1 SPOON\ncoupon TENOFF\ncoupon FIVER"
  expect run_cart("", input).stdout.contains("of 16 sampled orders")
}

test "a step that can't be taken stops the run" {
  (line, reason) = each(
    ("add 1 CAKE", "the shop has no such product"),
    ("remove 1 TEA", "the cart doesn't have that many"),
    ("add 9223372036854775807 TEA", "the cart can't count that high"),
    ("coupon fiver", "the shop has no such coupon"),
    ("drop FIVER", "that coupon hasn't been entered"),
  )
  expect run_cart("", "session ann\n{line}") == refused("line 2: {line}: {reason}")
}

test "the sessions before a refused step aren't reported either" {
  input = "session dev\nadd 3 MUG\ncoupon FIVER\nsession ann\nremove 1 MUG"
  expect run_cart("--details", input)
    == refused("line 5: remove 1 MUG: the cart doesn't have that many")
}

test "a wrong command line exits with 2" {
  ran = run_on_files(each("shop", "shop sessions more", "--detail shop sessions"))
  expect ran.exit_code == 2 and ran.stdout == ""
}

test "files that can't be used are refused" {
  expect run_on_files("nothing sessions") == refused("nothing: no such file or folder")
  expect run_on_files("shop nothing") == refused("nothing: no such file or folder")
  expect run_cart("", "add 1 TEA") == refused("line 1: expected `session NAME`")

  latin = concat(["session ", [0xe9]])
  expect run_on_files("shop sessions", sessions: latin) == refused("the sessions aren't UTF-8")

  twice = example_shop.replace(
    `"sku": "SPOON", "price"`,
    `"sku": "pot", "price": 1 }, { "sku": "SPOON", "price"`,
  )
  expect run_on_files("shop sessions", shop: twice)
    == refused("shop: there's more than one product named pot")

  unsold = example_shop.replace(`"HONEY": 2`, `"JAM": 2`)
  expect run_on_files("shop sessions", shop: unsold)
    == refused("shop: a promotion names JAM, which isn't a product")
}

test "--details shows each step, and the new receipt's lines" {
  input = "session gil\nadd 1 MUG\nadd 2 TEA\nadd 1 POT\nremove 1 MUG\nadd 2 HONEY\nadd 1 TEA\n"
  expected = """
    == Step by step ==

    gil
      line  step                         old                 new
         2  add 1 MUG                   9.00                9.00
         3  add 2 TEA                  16.50               16.50
         4  add 1 POT                  40.50               36.00  differs
         5  remove 1 MUG               33.00               27.00  differs
         6  add 2 HONEY   45.50 + free SPOON  39.50 + free SPOON  differs
         7  add 1 TEA     44.00 + free SPOON  44.00 + free SPOON

      new receipt      bundled   cost  discount  to pay
      2 HONEY at 6.25        0  12.50      0.00   12.50
      1 POT at 24.00         1  24.00      4.36   19.64
      3 TEA at 4.50          2  13.50      1.64   11.86
      free SPOON
      total                     50.00      6.00   44.00

    1 session: agree 1, ordinary 0, history 0, both 0

    """
  expect run_cart("--details", input) == CommandResult { stdout: expected }
}

test "--details marks a step at which only a gift differs" {
  ran = run_cart("--details", "session cleo\nadd 2 HONEY\nremove 1 HONEY")
  expect ran.stdout.lines().filter(line => line.ends_with("differs"))
    == ["     3  remove 1 HONEY   6.25 + free SPOON                6.25  differs"]
}

const csv_header = "line,session,cause,kind,name,amount,units\n"

test "--costs-csv lists the example's amounts and gifts" {
  rows = """
    7,bob,history,bundle,cuppa,-1.50,
    7,bob,history,bundle,tea-party,6.00,
    13,cleo,history,gift,SPOON,,1
    18,dev,ordinary,coupon,FIVER,5.00,
    23,eve,history,coupon,FIVER,-5.00,
    23,eve,ordinary,coupon,TENOFF,0.01,

    """
  expect run_on_files("--costs-csv shop sessions")
    == CommandResult { exit_code: 1, stdout: csv_header + rows }
}

test "--costs-csv has only its header if the carts agree" {
  expect run_cart("--costs-csv", each("", "session ann\nadd 1 TEA"))
    == CommandResult { stdout: csv_header }
}

test "--costs-csv has a session's history, then its ordinary amounts, then its gifts" {
  input =
    "session al\nadd 2 HONEY\nadd 1 POT\ncoupon TENOFF\ncoupon FIVER\nremove 1 POT\nremove 1 HONEY"
  rows = """
    1,al,history,coupon,FIVER,-5.00,
    1,al,ordinary,coupon,TENOFF,0.01,
    1,al,history,gift,SPOON,,1

    """
  expect run_cart("--costs-csv", input) == CommandResult { exit_code: 1, stdout: csv_header + rows }
}

test "the old bill with the nearest total isn't always the middle bill" {
  shop = Shop {
    products: products([("CUP", 9), ("JUG", 9), ("MUG", 9)]),
    bundles: [
      Bundle { name: "pair", priority: 2, goods: goods([("CUP", 1), ("JUG", 1)]), price: 17 },
      Bundle { name: "twin", priority: 1, goods: goods([("CUP", 1), ("MUG", 1)]), price: 13 },
    ],
    coupons: [Coupon { code: "FIVER", off: :amount(5), min_spend: 27 }],
  }

  input = "session ann\nadd 1 CUP\nadd 1 JUG\nadd 1 MUG\ncoupon FIVER\n"
    + "session bob\nadd 1 CUP\nadd 1 MUG\nadd 1 JUG\ncoupon FIVER\n"
  rows = """
    1,ann,ordinary,coupon,FIVER,5.00,
    6,bob,history,bundle,pair,1.00,
    6,bob,history,bundle,twin,-5.00,
    6,bob,ordinary,coupon,FIVER,5.00,

    """
  expect run_cart("--costs-csv", input, shop)
    == CommandResult { exit_code: 1, stdout: csv_header + rows }
}

test "--costs-csv quotes a field that has a double quote" {
  var shop = tea_shop()
  shop.products += products([("JAM", 3), (`5"LID`, 1)])
  shop.gifts.push(Gift { sku: "SPOON", purchase: goods([("JAM", 2)]) })
  shop.gifts.push(Gift { sku: `5"LID`, purchase: goods([("JAM", 3)]) })
  input = "session \"cleo\"\nadd 2 HONEY\nadd 3 JAM\nremove 1 HONEY\nremove 2 JAM\n"
    + "session dev\nadd 2 HONEY\nadd 2 JAM\nremove 1 JAM\n"
  rows: List<Text> = [
    `1,"""cleo""",history,gift,"5""LID",,1`,
    `1,"""cleo""",history,gift,SPOON,,2`,
    `6,dev,history,gift,SPOON,,1`,
  ]
  expect run_cart("--costs-csv", input, shop)
    == CommandResult { exit_code: 1, stdout: csv_header + rows.join("\n") + "\n" }
}

test "--costs-csv can't be combined with other output" {
  ran = run_on_files(
    "{each("--details", "--costs", "--details --costs")} --costs-csv shop sessions"
  )
  expect ran.exit_code == 2 and ran.stdout == "" and ran.stderr.contains("can't be combined")
}

test "--costs adds up the example's amounts and gifts" {
  expect run_on_files("--costs shop sessions")
    == CommandResult { exit_code: 1, stdout: example_costs.utf8_lossy() }
}

test "--details comes before the costs" {
  steps = run_on_files("--details shop sessions").stdout.trim_suffix(example_report.utf8_lossy())
  expect steps.starts_with("== Step by step ==")
  expect run_on_files("--costs --details shop sessions")
    == CommandResult { exit_code: 1, stdout: steps + example_costs.utf8_lossy() }
}

test "--costs has only its totals if the carts agree, even by other coupons" {
  shop = Shop {
    products: products([("JAM", 6)]),
    coupons: [
      Coupon { code: "HELLO", priority: 2, off: :amount(5) },
      Coupon { code: "SORRY", priority: 1, off: :amount(5) },
    ],
  }

  input = "session ann\nadd 1 JAM\ncoupon SORRY\ncoupon HELLO\nsession bob\n"
  expected = """
    == Totals ==

      new cart  0.00
      history   0.00
      ordinary  0.00
      old cart  0.00
      Overcharged 0.00 in 0 sessions, and undercharged 0.00 in 0 sessions.

    2 sessions: agree 2, ordinary 0, history 0, both 0

    """
  expect run_cart("--costs", input, shop) == CommandResult { stdout: expected }
}

test "--costs keeps apart promotions, and sessions, that share a name" {
  var shop = tea_shop()
  shop.bundles[0].name = "party"
  shop.bundles[1].name = "XMAS"
  shop.coupons = [Coupon { code: "XMAS", off: :amount(3), min_spend: 30 }]
  input = "session kim\nadd 1 MUG\nadd 2 TEA\nadd 1 POT\n"
    + "session lee\nadd 1 POT\nadd 2 TEA\nadd 1 MUG\ncoupon XMAS\nremove 1 POT\n"
    + "session kim\nadd 1 POT\nadd 2 TEA\nremove 1 TEA\n"
  expected = """
    == Cost of history ==

      promotion     sessions  too little  too much  worst
      bundle party         2        6.00      6.00  kim (line 1)
      bundle XMAS          2        1.50      1.50  kim (line 1)
      coupon XMAS          1        0.00      3.00  lee (line 5)

    == Totals ==

      new cart  81.00
      history   -3.00
      ordinary   0.00
      old cart  78.00
      Overcharged 4.50 in 1 session, and undercharged 7.50 in 2 sessions.

    3 sessions: agree 0, ordinary 0, history 3, both 0

    """
  expect run_cart("--costs", input, shop) == CommandResult { exit_code: 1, stdout: expected }
}

test "a figure past the limit stops --costs, and nothing else" {
  shop = Shop { products: products([("PIN", 0.01)]) }
  input = "session ann\nadd 9223372036854775807 PIN\nsession bob\nadd 1 PIN\n"
  for options in ["--costs", "--details --costs"] {
    expect run_cart("{options}", input, shop)
      == refused("the new cart's total would pass the limit of 92233720368547758.07")
  }

  expect run_cart("--costs-csv", input, shop) == CommandResult { stdout: csv_header }
  expect run_cart("", input, shop).exit_code == 0
}

const welcome_sessions: Text = "session ann\nadd 2 POT\ncoupon HELLO\ncoupon WELCOME\n"
  + "session bob\nadd 1 POT\ncoupon WELCOME\ncoupon HELLO\ncoupon FRIEND\n"
  + "session cleo\nadd 1 POT\ncoupon HELLO\ncoupon FRIEND\ndrop FRIEND\n"

test "stacking a group is an ordinary mismatch, and the basket lists both codes" {
  input = "session ann\nadd 2 POT\ncoupon HELLO\ncoupon WELCOME\n"
  expected = """
    == Ordinary mismatch ==

    ann: 2 POT, coupon HELLO, coupon WELCOME
      old  41.00  HELLO -2.00, WELCOME -5.00
      new  43.00  WELCOME -5.00
      The carts disagree from line 4 on: coupon WELCOME
      Refilling changes the old deal in 0 of 18 orders tried.

    1 session: agree 0, ordinary 1, history 0, both 0

    """
  expect run_cart("", input, shop_with_group()) == CommandResult { exit_code: 1, stdout: expected }
}

test "--costs says what stacking a group costs" {
  expected = """
    == Cost of ordinary mismatches ==

      promotion      sessions  too little  too much  worst
      coupon FRIEND         1        0.00      3.00  bob (line 5)
      coupon HELLO          1        0.00      2.00  ann (line 1)

    == Totals ==

      new cart  87.00
      history    0.00
      ordinary  -5.00
      old cart  82.00
      Overcharged 0.00 in 0 sessions, and undercharged 5.00 in 2 sessions.

    3 sessions: agree 1, ordinary 2, history 0, both 0

    """
  expect run_cart("--costs", welcome_sessions, shop_with_group())
    == CommandResult { exit_code: 1, stdout: expected }
}

test "--costs-csv lists the coupons that a group leaves out" {
  rows = """
    1,ann,ordinary,coupon,HELLO,-2.00,
    5,bob,ordinary,coupon,FRIEND,-3.00,

    """
  expect run_cart("--costs-csv", welcome_sessions, shop_with_group())
    == CommandResult { exit_code: 1, stdout: csv_header + rows }
}

test "--details shows a group's coupons taking each other's place" {
  input = "session dev\nadd 1 MUG\nadd 1 TEA\ncoupon FRIEND\ncoupon WELCOME\ncoupon HELLO\n"
    + "add 1 POT\nremove 1 POT\ndrop HELLO\n"
  expected = """
    == Step by step ==

    dev
      line  step              old    new
         2  add 1 MUG        9.00   9.00
         3  add 1 TEA       12.00  12.00
         4  coupon FRIEND    9.00   9.00
         5  coupon WELCOME   9.00   9.00
         6  coupon HELLO     7.00  10.00  differs
         7  add 1 POT       26.00  31.00  differs
         8  remove 1 POT     2.00  10.00  differs
         9  drop HELLO       4.00   9.00  differs

      new receipt    bundled   cost  discount  to pay
      1 MUG at 9.00        1   9.00      3.00    6.00
      1 TEA at 4.50        1   4.50      1.50    3.00
      total                   13.50      4.50    9.00

    == Cost of history ==

      promotion       sessions  too little  too much  worst
      coupon WELCOME         1        0.00      5.00  dev (line 1)

    == Totals ==

      new cart   9.00
      history   -5.00
      ordinary   0.00
      old cart   4.00
      Overcharged 0.00 in 0 sessions, and undercharged 5.00 in 1 session.

    1 session: agree 0, ordinary 0, history 1, both 0

    """
  expect run_cart("--details --costs", input, shop_with_group())
    == CommandResult { exit_code: 1, stdout: expected }
}

test "a group's coupon is taken off at its own priority, and stacks with other groups" {
  var shop = tea_shop()
  shop.coupons = [
    Coupon { code: "WELCOME", group: "welcome", priority: 5, off: :amount(5), min_spend: 30 },
    Coupon { code: "TENOFF", priority: 4, off: :percent(10) },
    Coupon { code: "HELLO", group: "welcome", priority: 3, off: :amount(2) },
    Coupon { code: "STAFF", group: "Welcome", priority: 2, off: :amount(1) },
    Coupon { code: "SORRY", priority: 1, off: :amount(0.50) },
  ]
  input = "session eve\nadd 1 POT\ncoupon WELCOME\ncoupon TENOFF\ncoupon HELLO\n"
    + "coupon STAFF\ncoupon SORRY\n"
  expected = """
    == Step by step ==

    eve
      line  step              old    new
         2  add 1 POT       24.00  24.00
         3  coupon WELCOME  24.00  24.00
         4  coupon TENOFF   21.60  21.60
         5  coupon HELLO    19.60  19.60
         6  coupon STAFF    18.60  18.60
         7  coupon SORRY    18.10  18.10

      new receipt     bundled   cost  discount  to pay
      1 POT at 24.00        0  24.00      5.90   18.10
      total                    24.00      5.90   18.10

    == Totals ==

      new cart  18.10
      history    0.00
      ordinary   0.00
      old cart  18.10
      Overcharged 0.00 in 0 sessions, and undercharged 0.00 in 0 sessions.

    1 session: agree 0, ordinary 0, history 1, both 0

    """
  expect run_cart("--details --costs", input, shop)
    == CommandResult { exit_code: 1, stdout: expected }
}

test "a coupon only takes over its group once it saves something" {
  shop = Shop {
    products: products([("PIN", 0.40)]),
    coupons: [
      Coupon { code: "ONE", group: "small", priority: 2, off: :percent(1) },
      Coupon { code: "DIME", group: "small", priority: 1, off: :amount(0.10) },
    ],
  }

  input = "session fay\nadd 1 PIN\ncoupon ONE\ncoupon DIME\nadd 1 PIN\n"
  expected = """
    == Step by step ==

    fay
      line  step          old   new
         2  add 1 PIN    0.40  0.40
         3  coupon ONE   0.40  0.40
         4  coupon DIME  0.30  0.30
         5  add 1 PIN    0.70  0.79  differs

      new receipt    bundled  cost  discount  to pay
      2 PIN at 0.40        0  0.80      0.01    0.79
      total                   0.80      0.01    0.79

    == Cost of ordinary mismatches ==

      promotion    sessions  too little  too much  worst
      coupon DIME         1        0.00      0.10  fay (line 1)
      coupon ONE          1        0.01      0.00  fay (line 1)

    == Totals ==

      new cart   0.79
      history    0.00
      ordinary  -0.09
      old cart   0.70
      Overcharged 0.00 in 0 sessions, and undercharged 0.09 in 1 session.

    1 session: agree 0, ordinary 1, history 0, both 0

    """
  expect run_cart("--details --costs", input, shop)
    == CommandResult { exit_code: 1, stdout: expected }
}

test "a shop whose group is two words is refused" {
  shop = example_shop.replace(`"FIVER",`, `"FIVER", "group": "new shoppers",`)
  ran = run_on_files("shop sessions", shop: shop)
  expect ran.exit_code == 2 and ran.stdout == ""
  expect ran.stderr.contains("must be one word, with no comma")
}

test "a log whose lines end in CR is read past its first comment" {
  expected = """
    == Depends on history ==

    cleo: 1 HONEY
      old            6.25  free SPOON
      new            6.25
      old, refilled  6.25
      The carts disagree from line 4 on: remove 1 HONEY
      Refilling changes the old deal in 1 of 1 orders tried, as in: add 1 HONEY

    1 session: agree 0, ordinary 0, history 1, both 0

    """
  expect run_cart("", "# log\rsession cleo\radd 2 HONEY\rremove 1 HONEY\r")
    == CommandResult { exit_code: 1, stdout: expected }
}

test "a log may mix its line ends, and each counts once" {
  input = "session ann\r\nadd 2 HONEY\n# she puts one back\rremove 1 HONEY\r\r\n"
    + "session bob\n\radd 3 HONEY\r\n# so does he\rremove 2 HONEY\n"
    + "session cleo\radd 2 HONEY\rremove 1 HONEY"
  rows = """
    1,ann,history,gift,SPOON,,1
    6,bob,history,gift,SPOON,,1
    11,cleo,history,gift,SPOON,,1

    """
  expect run_cart("--costs-csv", input) == CommandResult { exit_code: 1, stdout: csv_header + rows }
}

// What --costs prints if every session paid what the new cart charges.
fn no_costs(total: Str, summary: Str) -> Text {
  "== Totals ==\n\n  new cart  {total}\n  history    0.00\n  ordinary   0.00\n  old cart  {total}\n"
    + "  Overcharged 0.00 in 0 sessions, and undercharged 0.00 in 0 sessions.\n\n{summary}\n"
}

test "a small basket's history is found when one bundle holds another's goods" {
  shop = Shop {
    products: products([("A", 9), ("B", 2), ("C", 8)]),
    bundles: [
      Bundle { name: "three", priority: 3, goods: goods([("C", 3)]), price: 8 },
      Bundle { name: "all", priority: 2, goods: goods([("A", 1), ("B", 1), ("C", 1)]), price: 15 },
      Bundle { name: "pair", priority: 1, goods: goods([("A", 1), ("B", 1)]), price: 3 },
    ],
  }

  expected = no_costs("11.00", "1 session: agree 0, ordinary 0, history 1, both 0")
  expect run_cart("--costs", "session ann\nadd 1 A\nadd 1 B\nadd 3 C\n", shop)
    == CommandResult { exit_code: 1, stdout: expected }
}

test "a small basket's history is found when bundles tie, or a bulk price changes a saving" {
  shop = Shop {
    products: products([("TEA", 5), ("MUG", 9), ("A", 9)])
      + [Product { sku: "B", price: 9, bulk: [BulkPrice { at_least: 3, price: 8 }] }],
    bundles: [
      Bundle { name: "mugs", priority: 3, goods: goods([("MUG", 2)]), price: 12 },
      Bundle { name: "teas", priority: 2, goods: goods([("TEA", 3)]), price: 11 },
      Bundle { name: "cuppa", priority: 1, goods: goods([("MUG", 1), ("TEA", 1)]), price: 9 },
      Bundle { name: "three", priority: 5, goods: goods([("A", 3)]), price: 24 },
      Bundle { name: "mixed", priority: 4, goods: goods([("A", 1), ("B", 2)]), price: 24 },
    ],
  }

  input = "session bob\nadd 4 TEA\nadd 2 MUG\nsession cleo\nadd 3 A\nadd 3 B\n"
    + "session dev\nadd 2 MUG\nadd 1 A\n"
  expected = no_costs("97.00", "3 sessions: agree 1, ordinary 0, history 2, both 0")
  expect run_cart("--costs", input, shop) == CommandResult { exit_code: 1, stdout: expected }
}

test "a small basket's history is found when a minimum is only passed before a bulk price" {
  shop = Shop {
    products: [Product { sku: "TEA", price: 10, bulk: [BulkPrice { at_least: 5, price: 7 }] }],
    coupons: [Coupon { code: "FIVER", off: :amount(5), min_spend: 38 }],
  }

  input = "session eve\ncoupon FIVER\nadd 5 TEA\nsession fay\ncoupon FIVER\nadd 3 TEA\n"
  expected = no_costs("65.00", "2 sessions: agree 1, ordinary 0, history 1, both 0")
  expect run_cart("--costs", input, shop) == CommandResult { exit_code: 1, stdout: expected }
}

test "a small basket's mismatch isn't ordinary if some split avoids it" {
  shop = Shop {
    products: [
      Product { sku: "A", price: 8, bulk: [BulkPrice { at_least: 3, price: 7 }] },
      Product { sku: "B", price: 9, bulk: [BulkPrice { at_least: 3, price: 8 }] },
      Product { sku: "C", price: 5 },
    ],
    bundles: [
      Bundle { name: "all", priority: 3, goods: goods([("A", 1), ("B", 1), ("C", 1)]), price: 19 },
      Bundle { name: "pair", priority: 2, goods: goods([("C", 2)]), price: 8 },
      Bundle { name: "four", priority: 1, goods: goods([("A", 1), ("B", 3)]), price: 31 },
    ],
  }

  rows = """
    1,gil,history,bundle,all,2.00,
    1,gil,history,bundle,four,-1.00,
    1,gil,history,bundle,pair,-2.00,

    """
  expect run_cart("--costs-csv", "session gil\nadd 2 C\nadd 3 B\nadd 1 A\n", shop)
    == CommandResult { exit_code: 1, stdout: csv_header + rows }
}

test "each way of adding up to six units and coupons counts once among the orders" {
  shop = Shop {
    products: products([("PIN", 1.03)]),
    coupons: [Coupon { code: "TENOFF", off: :percent(10) }],
  }

  input = "session hal\nadd 2 PIN\ncoupon TENOFF\nsession ida\nadd 5 PIN\ncoupon TENOFF\n"
    + "session jo\nadd 6 PIN\ncoupon TENOFF\n"
  expected = """
    == Ordinary mismatch ==

    hal: 2 PIN, coupon TENOFF
      old  1.86  TENOFF -0.20
      new  1.85  TENOFF -0.21
      The carts disagree from line 3 on: coupon TENOFF
      Refilling changes the old deal in 0 of 5 orders tried.

    ida: 5 PIN, coupon TENOFF
      old  4.64  TENOFF -0.51
      new  4.63  TENOFF -0.52
      The carts disagree from line 6 on: coupon TENOFF
      Refilling changes the old deal in 0 of 64 orders tried.

    jo: 6 PIN, coupon TENOFF
      old  5.57  TENOFF -0.61
      new  5.56  TENOFF -0.62
      The carts disagree from line 9 on: coupon TENOFF
      Refilling changes the old deal in 0 of 2 orders tried.

    3 sessions: agree 0, ordinary 3, history 0, both 0

    """
  expect run_cart("", input, shop) == CommandResult { exit_code: 1, stdout: expected }
}

test "--costs says what the order of a meal deal's goods cost" {
  var shop = Shop { products: [] }, office = "session office\n"
  for (course, cents) in [("MAIN", 300), ("SNACK", 100), ("DRINK", 100)] {
    for n in 0..3 {
      shop.products.push(Product { sku: "{course}{n}", price: Money.units(cents + 50 * n) })
      office += "add 1 {course}{n}\n"
    }
  }

  for n in 0..27 {
    meal = ["MAIN{n / 9}", "SNACK{n / 3 % 3}", "DRINK{n % 3}"]
    shop.bundles.push(Bundle {
      name: meal.join("-"),
      goods: Map.of(meal, sku => (sku, 1)),
      price: 5,
    })
  }

  input =
    office + "session lee\nadd 1 MAIN2\nadd 1 SNACK2\nadd 1 DRINK2\nadd 1 MAIN1\nadd 1 SNACK1\n"
  expected = """
    == Cost of history ==

      promotion                   sessions  too little  too much  worst
      bundle MAIN2-SNACK2-DRINK2         1        0.00      3.00  lee (line 11)
      bundle MAIN1-SNACK1-DRINK2         1        2.00      0.00  lee (line 11)

    == Totals ==

      new cart  26.00
      history   -1.00
      ordinary   0.00
      old cart  25.00
      Overcharged 0.00 in 0 sessions, and undercharged 1.00 in 1 session.

    2 sessions: agree 1, ordinary 0, history 1, both 0

    """
  expect run_cart("--costs", input, shop) == CommandResult { exit_code: 1, stdout: expected }
}
