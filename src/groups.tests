// Groups of coupons, through the whole command.
import server/scenarios { CommandResult }
import ./helpers { example_shop, products, shop_with_group, tea_shop }
import ./main { run_cart, run_on_files }
import ./output/costs_csv { csv_header }
import ./shop { Coupon, Shop }

with scenarios

test "stacking a group is an ordinary mismatch, and the basket lists both codes" {
  input = "session ann\nadd 2 POT\ncoupon HELLO\ncoupon WELCOME\n"
  expected = """
    == Ordinary mismatch ==

    ann: 2 POT, coupon HELLO, coupon WELCOME
      old  41.00  HELLO -2.00, WELCOME -5.00
      new  43.00  WELCOME -5.00
      The carts disagree from line 4 on: coupon WELCOME
      Refilling changes the old deal in 0 of 18 orders tried.

    1 session: agree 0, ordinary 1, history 0, both 0

    """
  expect run_cart("", input, shop_with_group()) == CommandResult { exit_code: 1, stdout: expected }
}

const welcome_sessions: Text = "session ann\nadd 2 POT\ncoupon HELLO\ncoupon WELCOME\n"
  + "session bob\nadd 1 POT\ncoupon WELCOME\ncoupon HELLO\ncoupon FRIEND\n"
  + "session cleo\nadd 1 POT\ncoupon HELLO\ncoupon FRIEND\ndrop FRIEND\n"

test "--costs says what stacking a group costs" {
  expected = """
    == Cost of ordinary mismatches ==

      promotion      sessions  too little  too much  worst
      coupon FRIEND         1        0.00      3.00  bob (line 5)
      coupon HELLO          1        0.00      2.00  ann (line 1)

    == Totals ==

      new cart  87.00
      history    0.00
      ordinary  -5.00
      old cart  82.00
      Overcharged 0.00 in 0 sessions, and undercharged 5.00 in 2 sessions.

    3 sessions: agree 1, ordinary 2, history 0, both 0

    """
  expect run_cart("--costs", welcome_sessions, shop_with_group())
    == CommandResult { exit_code: 1, stdout: expected }
}

test "--costs-csv lists the coupons that a group leaves out" {
  rows = """
    1,ann,ordinary,coupon,HELLO,-2.00,
    5,bob,ordinary,coupon,FRIEND,-3.00,

    """
  expect run_cart("--costs-csv", welcome_sessions, shop_with_group())
    == CommandResult { exit_code: 1, stdout: csv_header + rows }
}

test "--details shows a group's coupons taking each other's place" {
  input = "session dev\nadd 1 MUG\nadd 1 TEA\ncoupon FRIEND\ncoupon WELCOME\ncoupon HELLO\n"
    + "add 1 POT\nremove 1 POT\ndrop HELLO\n"
  expected = """
    == Step by step ==

    dev
      line  step              old    new
         2  add 1 MUG        9.00   9.00
         3  add 1 TEA       12.00  12.00
         4  coupon FRIEND    9.00   9.00
         5  coupon WELCOME   9.00   9.00
         6  coupon HELLO     7.00  10.00  differs
         7  add 1 POT       26.00  31.00  differs
         8  remove 1 POT     2.00  10.00  differs
         9  drop HELLO       4.00   9.00  differs

      new receipt    bundled   cost  discount  to pay
      1 MUG at 9.00        1   9.00      3.00    6.00
      1 TEA at 4.50        1   4.50      1.50    3.00
      total                   13.50      4.50    9.00

    == Cost of history ==

      promotion       sessions  too little  too much  worst
      coupon WELCOME         1        0.00      5.00  dev (line 1)

    == Totals ==

      new cart   9.00
      history   -5.00
      ordinary   0.00
      old cart   4.00
      Overcharged 0.00 in 0 sessions, and undercharged 5.00 in 1 session.

    1 session: agree 0, ordinary 0, history 1, both 0

    """
  expect run_cart("--details --costs", input, shop_with_group())
    == CommandResult { exit_code: 1, stdout: expected }
}

test "a group's coupon is taken off at its own priority, and stacks with other groups" {
  var shop = tea_shop()
  shop.coupons = [
    Coupon { code: "WELCOME", group: "welcome", priority: 5, off: :amount(5), min_spend: 30 },
    Coupon { code: "TENOFF", priority: 4, off: :percent(10) },
    Coupon { code: "HELLO", group: "welcome", priority: 3, off: :amount(2) },
    Coupon { code: "STAFF", group: "Welcome", priority: 2, off: :amount(1) },
    Coupon { code: "SORRY", priority: 1, off: :amount(0.50) },
  ]
  input = "session eve\nadd 1 POT\ncoupon WELCOME\ncoupon TENOFF\ncoupon HELLO\n"
    + "coupon STAFF\ncoupon SORRY\n"
  expected = """
    == Step by step ==

    eve
      line  step              old    new
         2  add 1 POT       24.00  24.00
         3  coupon WELCOME  24.00  24.00
         4  coupon TENOFF   21.60  21.60
         5  coupon HELLO    19.60  19.60
         6  coupon STAFF    18.60  18.60
         7  coupon SORRY    18.10  18.10

      new receipt     bundled   cost  discount  to pay
      1 POT at 24.00        0  24.00      5.90   18.10
      total                    24.00      5.90   18.10

    == Totals ==

      new cart  18.10
      history    0.00
      ordinary   0.00
      old cart  18.10
      Overcharged 0.00 in 0 sessions, and undercharged 0.00 in 0 sessions.

    1 session: agree 0, ordinary 0, history 1, both 0

    """
  expect run_cart("--details --costs", input, shop)
    == CommandResult { exit_code: 1, stdout: expected }
}

test "a coupon only takes over its group once it saves something" {
  shop = Shop {
    products: products([("PIN", 0.40)]),
    coupons: [
      Coupon { code: "ONE", group: "small", priority: 2, off: :percent(1) },
      Coupon { code: "DIME", group: "small", priority: 1, off: :amount(0.10) },
    ],
  }

  input = "session fay\nadd 1 PIN\ncoupon ONE\ncoupon DIME\nadd 1 PIN\n"
  expected = """
    == Step by step ==

    fay
      line  step          old   new
         2  add 1 PIN    0.40  0.40
         3  coupon ONE   0.40  0.40
         4  coupon DIME  0.30  0.30
         5  add 1 PIN    0.70  0.79  differs

      new receipt    bundled  cost  discount  to pay
      2 PIN at 0.40        0  0.80      0.01    0.79
      total                   0.80      0.01    0.79

    == Cost of ordinary mismatches ==

      promotion    sessions  too little  too much  worst
      coupon DIME         1        0.00      0.10  fay (line 1)
      coupon ONE          1        0.01      0.00  fay (line 1)

    == Totals ==

      new cart   0.79
      history    0.00
      ordinary  -0.09
      old cart   0.70
      Overcharged 0.00 in 0 sessions, and undercharged 0.09 in 1 session.

    1 session: agree 0, ordinary 1, history 0, both 0

    """
  expect run_cart("--details --costs", input, shop)
    == CommandResult { exit_code: 1, stdout: expected }
}

test "a shop whose group is two words is refused" {
  shop = example_shop.replace(`"FIVER",`, `"FIVER", "group": "new shoppers",`)
  ran = run_on_files("shop sessions", shop: shop)
  expect ran.exit_code == 2 and ran.stdout == ""
  expect ran.stderr.contains("must be one word, with no comma")
}
