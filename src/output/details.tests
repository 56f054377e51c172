import server/scenarios { CommandResult }
import /src/helpers { products }
import /src/main { run_cart }
import /src/shop { Coupon, Shop }

with scenarios

test "--details shows each step, and the new receipt's lines" {
  input = "session gil\nadd 1 MUG\nadd 2 TEA\nadd 1 POT\nremove 1 MUG\nadd 2 HONEY\nadd 1 TEA\n"
  expected = """
    == Step by step ==

    gil
      line  step                         old                 new
         2  add 1 MUG                   9.00                9.00
         3  add 2 TEA                  16.50               16.50
         4  add 1 POT                  40.50               36.00  differs
         5  remove 1 MUG               33.00               27.00  differs
         6  add 2 HONEY   45.50 + free SPOON  39.50 + free SPOON  differs
         7  add 1 TEA     44.00 + free SPOON  44.00 + free SPOON

      new receipt      bundled   cost  discount  to pay
      2 HONEY at 6.25        0  12.50      0.00   12.50
      1 POT at 24.00         1  24.00      4.36   19.64
      3 TEA at 4.50          2  13.50      1.64   11.86
      free SPOON
      total                     50.00      6.00   44.00

    1 session: agree 1, ordinary 0, history 0, both 0

    """
  expect run_cart("--details", input) == CommandResult { stdout: expected }
}

test "--details marks a step at which only a gift differs" {
  ran = run_cart("--details", "session cleo\nadd 2 HONEY\nremove 1 HONEY")
  expect ran.stdout.lines().filter(line => line.ends_with("differs"))
    == ["     3  remove 1 HONEY   6.25 + free SPOON                6.25  differs"]
}

test "--details shows the carts parting and meeting again" {
  input = "session fay\nadd 2 MUG\nadd 2 TEA\nremove 1 TEA\nadd 1 TEA\nadd 1 POT\n"
    + "remove 2 MUG\nadd 1 TEA\n"
  expected = """
    == Step by step ==

    fay
      line  step            old    new
         2  add 2 MUG     18.00  18.00
         3  add 2 TEA     24.00  24.00
         4  remove 1 TEA  19.50  21.00  differs
         5  add 1 TEA     24.00  24.00
         6  add 1 POT     48.00  45.00  differs
         7  remove 2 MUG  33.00  27.00  differs
         8  add 1 TEA     31.50  31.50

      new receipt     bundled   cost  discount  to pay
      1 POT at 24.00        1  24.00      4.36   19.64
      3 TEA at 4.50         2  13.50      1.64   11.86
      total                    37.50      6.00   31.50

    1 session: agree 1, ordinary 0, history 0, both 0

    """
  expect run_cart("--details", input) == CommandResult { stdout: expected }
}

test "--details gives a spare cent to the first SKU, and a repeated coupon changes nothing" {
  shop = Shop {
    products: products([("C", 1), ("A", 1), ("B", 1)]),
    coupons: [Coupon { code: "ONE", off: :amount(1) }],
  }

  input = "session gil\nadd 1 C\nadd 1 B\nadd 1 A\ncoupon ONE\ncoupon ONE\n"
  expected = """
    == Step by step ==

    gil
      line  step         old   new
         2  add 1 C     1.00  1.00
         3  add 1 B     2.00  2.00
         4  add 1 A     3.00  3.00
         5  coupon ONE  2.00  2.00
         6  coupon ONE  2.00  2.00

      new receipt  bundled  cost  discount  to pay
      1 A at 1.00        0  1.00      0.34    0.66
      1 B at 1.00        0  1.00      0.33    0.67
      1 C at 1.00        0  1.00      0.33    0.67
      total                 3.00      1.00    2.00

    1 session: agree 1, ordinary 0, history 0, both 0

    """
  expect run_cart("--details", input, shop) == CommandResult { stdout: expected }
}
