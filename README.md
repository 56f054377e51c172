# The Cart That Remembers

Two shoppers with the same basket sometimes pay different totals. The old Python cart in legacy/
attaches bundles, coupons and gifts as items arrive, and only partly detaches them on removal. The
new cart still calls that Python for items and prices, but works out promotions afresh after every
change. This command replays shopping sessions through both carts. It separates ordinary mismatches
from discounts that depend on the shopper's history, and it can say what each of them cost.

## Running it
Building needs Python 3.11 or later and a C compiler. Keep tmp/main.foreign beside the program. Give
the program a shop and a file of sessions:

    stet build
    tmp/main examples/shop.json examples/sessions.txt

That prints [examples/report.txt](examples/report.txt), which has entries like this:

    bob: 1 MUG, 1 POT, 2 TEA
      old            40.50  cuppa -1.50
      new            36.00  tea-party -6.00
      old, refilled  36.00  tea-party -6.00
      The carts disagree from line 10 on: add 1 POT
      Refilling changes the old deal in 7 of 18 orders tried, as in: add 1 MUG, add 1 POT, add 2 TEA

The old cart charged Bob 40.50, where the new one charges 36.00. But the old cart also charges 36.00
if the pot goes in before the tea, so his price depended on his history.

`--details` also shows both carts after every step, and the new receipt with each line's discount.
If you give `-` for the sessions, they're read from standard input:

    printf 'session gil\nadd 2 HONEY\nremove 1 HONEY\n' | tmp/main --details examples/shop.json -

| Exit code | Meaning |
|-|-|
| 0 | Every session's verdict is `agree`. |
| 1 | At least one session has another verdict. |
| 2 | The input was bad, a cost was too large to print, or the output was lost. |
| 101 | The Python process was killed, or an internal check failed. There is no report. |

## Writing a shop
A shop is a JSON file of products, bundles, coupons and gifts. Start from
[examples/shop.json](examples/shop.json), which shows every field but a coupon's `group`. The new
cart applies them like this:
- **Prices.** Every unit on a line costs the lowest price that its quantity qualifies for.
- **Bundles** come first, the highest `priority` first. Each repeats while it has free units, and is
  skipped if it would save nothing.
- **Coupons** come next, the highest `priority` first, and each reduces what's left to pay.
  `min_spend` is compared with the subtotal before discounts. Half a cent goes to the shopper.
- **A group** of coupons, each with the same `"group": "welcome"`, has only one taken off. That's
  the first by priority that's entered, has its minimum spent and saves something at its turn, even
  if another would save more. The others stay entered, and wait. The old cart stacks them all.
- **A gift** is one free unit, for as long as the basket holds its `purchase`.

A `priority` is 0 unless it's given, and a tie goes to the name or code that sorts first.

## Writing sessions
A session starts with `session NAME`. Each line after that is `add COUNT SKU`, `remove COUNT SKU`,
`coupon CODE` or `drop CODE`. Blank lines, and lines that start with `#`, are skipped.

    # Cleo puts a jar back.
    session cleo
    add 2 HONEY
    coupon TENOFF
    remove 1 HONEY

A line ends at LF, at CRLF or at a CR alone, in any mix, and nothing else ends one. Each counts once
in line numbers, so CR and then CRLF is two line ends.

## Reading the verdicts
A *deal* is a total and its gifts. At checkout, each session's basket and coupons are put into an
empty old cart again, in several ways. Each of those is a *refill*, and it never removes anything.

| Verdict | Does a refill change the old deal? | Does the session or a refill get the new deal? |
|-|-|-|
| agree | no | yes |
| ordinary | no | no |
| history | yes | yes |
| both | yes | no |

These refills are tried, and each counts once among the report's "orders tried":
- **Whole lines** are added in every order, if there are up to six lines and coupons. With more, the
  orders are a sample that has any three of them in every order, and the report says "sampled".
- **The new receipt** is followed: its bundles a set at a time, the other goods, and its coupons.
- **Each bundle** goes first, with as many sets of it as the basket holds, one at a time.
- **A small basket** gets every other refill too, with its units and coupons in any order and any
  split. A basket is *small* if its units and coupons number six or fewer in all, not counting
  gifts. Two teas and a coupon have five refills, and no small basket has more than 720.

`history` and `both` come with a refill that you can replay. A larger basket doesn't get every
refill, so its `agree` or `ordinary` can miss history, and its `both` can miss a refill that gets
the new deal. [NOTES.md](NOTES.md) lists the known misses. The report ends with the sessions that
had one basket and got different deals, whatever their verdicts.

## What the mismatches cost
`--costs` prints [examples/costs.txt](examples/costs.txt) in place of the report. It has a table for
each cause, one for unearned gifts, and the totals:

    == Cost of history ==

      promotion         sessions  too little  too much  worst
      bundle tea-party         1        6.00      0.00  bob (line 7)
      coupon FIVER             1        0.00      5.00  eve (line 23)
      bundle cuppa             1        0.00      1.50  bob (line 7)

`--costs-csv` lists each session's amounts and unearned gifts, for refunds and spreadsheets. It
can't be combined with `--costs` or `--details`. Names aren't altered, so import them as text if you
don't trust them: a spreadsheet may run one that starts with `=`, `+`, `-` or `@`.

    line,session,cause,kind,name,amount,units
    7,bob,history,bundle,cuppa,-1.50,
    7,bob,history,bundle,tea-party,6.00,
    13,cleo,history,gift,SPOON,,1

A *middle bill* separates the two causes. A promotion's history amount is its saving on the middle
bill less that on the old bill, and its ordinary amount is its saving on the new bill less that on
the middle bill. A positive amount means that the old cart gave too little. For `ordinary` the
middle bill is the old bill, and for `history` it's the new one. For `both` it's the old bill, the
session's or a refill's, that's nearest the new bill. The distance between two bills is the sum,
over promotions, of the absolute difference in savings.

A session whose two totals are equal has no amounts. An *unearned gift* is a free unit that only the
old cart gives. It counts in units, never money, even when the totals are equal.

## How sure it is
These guarantees matter most, and they are proved:
1. In the new cart, the same lines, unit prices and coupons always get the same receipt, whatever
   happened before.
2. No unit counts toward two bundles, and a gift is there exactly while its purchase is.
3. The line discounts add up exactly to the total discount, and none is negative or more than its
   line costs.
4. The verdict follows the table above, for the refills that were tried. There is at least one, and
   each adds just the basket that's reported. A small basket gets every refill that the old cart
   accepts.
5. A session's amounts add up to its old total less its new total, to the cent, and money is only
   put down to a cause that its verdict names.

The proofs cover the Stet code, for calls that return, and they take Python's answers as given. They
start once the shop and the sessions have been read, and end before anything is printed.

It's also proved that:
- The new cart holds the quantities and prices that Python last gave, and the coupons that were
  entered and not dropped. A refused change leaves its basket alone.
- It chooses bundles and coupons, and works out their savings, as "Writing a shop" says. Each line's
  share of a saving is within a cent of its proportion.
- Both carts are given all of a session's steps, in order. The refill that comes with `history` or
  `both` did get another deal than the session.
- No promotion is blamed for another's money, and the totals that `--costs` gives for each cart and
  each cause are the sums over the sessions.

The rest is only tested, much of it against plain models on generated shops and sessions:
- All of the Python is only tested. That includes its unit prices, that they don't depend on
  history, and that it takes a refill's steps in order.
- Tests check that a good step is accepted, that both carts hold the same basket after each step,
  and that the basket and bills which are judged and costed are those from checkout.
- Tests check which refills a larger basket gets. They show that those are enough to find history
  only in generated shops that avoid the known misses.
- Tests check which line gets a spare cent, which bill is the middle one for `both`, and that each
  discount on a bill has the right promotion and amount. They also check the unearned gifts, the
  rows of the tables of costs, and how the charges divide into over and under.
- Reading the input, the exit codes and everything that's printed are only tested. That includes the
  counts of orders, which refill is shown, where the carts parted and which sessions had one basket.

The program also checks some things as it runs, and stops with 101 if one is false. At checkout,
both carts have to hold the same basket, and both bills have to add up to the same subtotal. The old
cart may only refuse a refill for being too large. Python has to return one line for each product,
and no negative amount. It runs in a sandbox, without your files or the network.

## How long it takes
Most of the time goes on refills, at 10 to 25 µs for each of their steps. These times are from a
modest machine, in a shop where each product is in two bundles:

| A session with | Takes about |
|-|-|
| three units | 0.5 ms |
| two units each of three products | 25 ms |
| five single units, or fifteen | 13 ms |
| six lines and coupons | 80 ms |
| 500 lines | 12 s |

The number of bundles matters in two ways. Each bundle that a basket holds adds a refill, so a large
basket's time grows with its lines times those bundles. And the new cart checks all of the shop's
bundles after each step, which adds about 2 ms to a short session for every 3,000 of them.

| A mix-and-match offer | Bundles | One of everything | 2,000 shoppers |
|-|-|-|-|
| any main, snack and drink, of 15 each | 3,375 | 3 s | 11 s |
| any 3 of 40 products | 9,880 | 6 s | 13 s |

Of those shoppers, every twentieth buys two sets and the rest one. test/mix_and_match.py checks that
such offers stay quick. It's slower if bulk prices leave many of a basket's bundles saving nothing,
since the old cart then looks at each of them again and again. Two of everything in the meal deal,
at such prices, takes 30 s.

## Finding your way in the code
Start at `replay` in src/replay.stet, which takes one session from its steps to its verdict. The new
promotion logic is `price` in src/pricing.stet. src/refills/ makes the refills, and src/output/ has
a file for each kind of output. The old cart's faults are on purpose, and legacy/old_shop/cart.py
marks each as HISTORY or ORDINARY. `stet prove` checks the claims, and `stet test --scripts` runs
the tests.
