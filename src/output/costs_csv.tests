import server/scenarios { CommandResult }
import /src/helpers { goods, products, tea_shop }
import /src/main { run_cart, run_on_files }
import /src/shop { Bundle, Coupon, Gift, Shop }

with scenarios

pub const csv_header = "line,session,cause,kind,name,amount,units\n"

test "--costs-csv lists the example's amounts and gifts" {
  rows = """
    7,bob,history,bundle,cuppa,-1.50,
    7,bob,history,bundle,tea-party,6.00,
    13,cleo,history,gift,SPOON,,1
    18,dev,ordinary,coupon,FIVER,5.00,
    23,eve,history,coupon,FIVER,-5.00,
    23,eve,ordinary,coupon,TENOFF,0.01,

    """
  expect run_on_files("--costs-csv shop sessions")
    == CommandResult { exit_code: 1, stdout: csv_header + rows }
}

test "--costs-csv has only its header if the carts agree" {
  expect run_cart("--costs-csv", each("", "session ann\nadd 1 TEA"))
    == CommandResult { stdout: csv_header }
}

test "--costs-csv has a session's history, then its ordinary amounts, then its gifts" {
  input =
    "session al\nadd 2 HONEY\nadd 1 POT\ncoupon TENOFF\ncoupon FIVER\nremove 1 POT\nremove 1 HONEY"
  rows = """
    1,al,history,coupon,FIVER,-5.00,
    1,al,ordinary,coupon,TENOFF,0.01,
    1,al,history,gift,SPOON,,1

    """
  expect run_cart("--costs-csv", input) == CommandResult { exit_code: 1, stdout: csv_header + rows }
}

test "the old bill with the nearest total isn't always the middle bill" {
  shop = Shop {
    products: products([("CUP", 9), ("JUG", 9), ("MUG", 9)]),
    bundles: [
      Bundle { name: "pair", priority: 2, goods: goods([("CUP", 1), ("JUG", 1)]), price: 17 },
      Bundle { name: "twin", priority: 1, goods: goods([("CUP", 1), ("MUG", 1)]), price: 13 },
    ],
    coupons: [Coupon { code: "FIVER", off: :amount(5), min_spend: 27 }],
  }

  input = "session ann\nadd 1 CUP\nadd 1 JUG\nadd 1 MUG\ncoupon FIVER\n"
    + "session bob\nadd 1 CUP\nadd 1 MUG\nadd 1 JUG\ncoupon FIVER\n"
  rows = """
    1,ann,ordinary,coupon,FIVER,5.00,
    6,bob,history,bundle,pair,1.00,
    6,bob,history,bundle,twin,-5.00,
    6,bob,ordinary,coupon,FIVER,5.00,

    """
  expect run_cart("--costs-csv", input, shop)
    == CommandResult { exit_code: 1, stdout: csv_header + rows }
}

test "--costs-csv quotes a field that has a double quote" {
  var shop = tea_shop()
  shop.products += products([("JAM", 3), (`5"LID`, 1)])
  shop.gifts.push(Gift { sku: "SPOON", purchase: goods([("JAM", 2)]) })
  shop.gifts.push(Gift { sku: `5"LID`, purchase: goods([("JAM", 3)]) })
  input = "session \"cleo\"\nadd 2 HONEY\nadd 3 JAM\nremove 1 HONEY\nremove 2 JAM\n"
    + "session dev\nadd 2 HONEY\nadd 2 JAM\nremove 1 JAM\n"
  rows: List<Text> = [
    `1,"""cleo""",history,gift,"5""LID",,1`,
    `1,"""cleo""",history,gift,SPOON,,2`,
    `6,dev,history,gift,SPOON,,1`,
  ]
  expect run_cart("--costs-csv", input, shop)
    == CommandResult { exit_code: 1, stdout: csv_header + rows.join("\n") + "\n" }
}
