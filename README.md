# The Cart That Remembers

Two shoppers with the same basket sometimes pay different totals. The old Python cart in legacy/
attaches bundles, coupons and gifts as items arrive, and only partly detaches them on removal. The
new cart still calls that Python for items and prices, but works out promotions afresh after every
change. This command replays shopping sessions through both, and separates ordinary mismatches from
discounts that depend on the shopper's history.

## Running it
Building needs Python 3.11 or later and a C compiler. Keep tmp/main.foreign beside the program.

    stet build
    tmp/main examples/shop.json examples/sessions.txt

That prints [examples/report.txt](examples/report.txt), which has entries like this:

    bob: 1 MUG, 1 POT, 2 TEA
      old            40.50  cuppa -1.50
      new            36.00  tea-party -6.00
      old, refilled  36.00  tea-party -6.00
      The carts disagree from line 10 on: add 1 POT
      Refilling changes the old deal in 4 of 6 possible orders, as in: add 1 MUG, add 1 POT, add 2 TEA

`--details` also shows both carts after every step, and the new receipt with each line's discount.
`-` reads the sessions from standard input:

    printf 'session gil\nadd 2 HONEY\nremove 1 HONEY\n' | tmp/main --details examples/shop.json -

It exits with 0 if every verdict is `agree`, 1 if any isn't, and 2 for bad input or lost output.

## The verdicts
A *deal* is a total and its gifts. At checkout, each session's basket and coupons are put into an
empty old cart again, a whole line at a time, in other orders.

| Verdict | Does a refill change the old deal? | Does the session or a refill get the new deal? |
|-|-|-|
| agree | no | yes |
| ordinary | no | no |
| history | yes | yes |
| both | yes | no |

With up to six lines and coupons, every order is tried. With more, it's a sample that has any three
of them in every order, and the report says "sampled". So `history` and `both` come with a refill
that you can replay, while `agree` and `ordinary` only speak for the orders that were tried. The
report ends with the sessions that had one basket and got different deals.

Nearly all the time goes on refills: about 40 ms for a session of six lines and coupons, under 10 ms
for five or for fifteen, and 7 s for 500.

## The input
A session starts with `session NAME`. Each line after that is `add COUNT SKU`, `remove COUNT SKU`,
`coupon CODE` or `drop CODE`. Blank lines, and lines that start with `#`, are skipped.

[examples/shop.json](examples/shop.json) shows every field of a shop. The new cart applies them so:
- **Prices:** every unit on a line costs the lowest price that its quantity qualifies for.
- **Bundles** come first, the highest `priority` first. Each repeats while it has free units, and is
  skipped if it would save nothing.
- **Coupons** come next, the highest `priority` first, and each reduces what's left to pay.
  `min_spend` is compared with the subtotal before discounts. Half a cent goes to the shopper.
- **A gift** is one free unit, for as long as the basket holds its `purchase`.

## How sure it is
Proved, for the new cart:
- Two carts in one shop with the same lines, unit prices and coupons have the same receipt, whatever
  happened to them before.
- No unit counts toward two bundles, and a bundle is only used if the basket holds its goods.
- A product is among the gifts exactly when the basket holds a purchase that earns it.
- The line discounts add up exactly to the total discount, which is what the bundles and coupons
  saved. The total is the lines' cost less that. No line's discount is negative or above its cost.

Proved, given the bills that Python returned: history is blamed exactly when a refill's deal differs
from the session's, and the verdict is never `agree` if the two carts' deals differ.

Only tested:
- All of the Python, including that its quantities and unit prices don't depend on history.
- Which coupons a cart holds, which bundles and coupons apply, and what each saves. A plain model
  checks these after every change of generated sessions.
- How a saving is shared among lines, that a refill has the session's basket, reading and printing.

Checked on every call: Python returns one line for each product, and no negative amount. The Python
runs in a sandbox, without your files or the network.
