# The Cart That Remembers

Two shoppers with the same basket sometimes pay different totals. The old Python cart in legacy/
attaches bundles, coupons and gifts as items arrive, and only partly detaches them on removal. The
new cart still calls that Python for items and prices, but works out promotions afresh after every
change. This command replays shopping sessions through both, and separates ordinary mismatches from
discounts that depend on the shopper's history.

## Running it
Building needs Python 3.11 or later and a C compiler. Keep tmp/main.foreign beside the program.

    stet build
    tmp/main examples/shop.json examples/sessions.txt

That prints [examples/report.txt](examples/report.txt), which has entries like this:

    bob: 1 MUG, 1 POT, 2 TEA
      old            40.50  cuppa -1.50
      new            36.00  tea-party -6.00
      old, refilled  36.00  tea-party -6.00
      The carts disagree from line 10 on: add 1 POT
      Refilling changes the old deal in 7 of 18 orders tried, as in: add 1 MUG, add 1 POT, add 2 TEA

`--details` also shows both carts after every step, and the new receipt with each line's discount.
`-` reads the sessions from standard input:

    printf 'session gil\nadd 2 HONEY\nremove 1 HONEY\n' | tmp/main --details examples/shop.json -

It exits with 0 if every verdict is `agree`, 1 if any isn't, and 2 for bad input or lost output.

## The verdicts
A *deal* is a total and its gifts. At checkout, each session's basket and coupons are put into an
empty old cart again, in other orders. Each of those is a *refill*.

| Verdict | Does a refill change the old deal? | Does the session or a refill get the new deal? |
|-|-|-|
| agree | no | yes |
| ordinary | no | no |
| history | yes | yes |
| both | yes | no |

These refills are tried:
- **A whole line at a time.** With up to six lines and coupons, that's in every order. With more,
  it's a sample that has any three of them in every order, and the report says "sampled".
- **As on the new receipt:** its bundles a set at a time, then the other goods, then its coupons.
- **Each bundle first:** as many sets of it as the basket holds, one at a time, and then the rest.
- **Every other way, for a small basket:** its units and coupons in any order and any split. A
  basket is *small* if its units and coupons number six or fewer in all, not counting gifts. Two
  teas and a coupon have five ways, and no small basket has more than 720.

Each way counts once among the "orders tried". One that would pass the limit on a subtotal is left
out, and a refill never removes anything.

`history` and `both` come with a refill that you can replay. But for a larger basket, not every way
of splitting the lines is tried. So its `agree` or `ordinary` can miss history, and its `both` can
miss an order that gets the new deal. `agree` is known to hide history when a coupon's minimum is
only passed until a bulk price starts, when one bundle holds another's goods, when two mixes of
bundles save the same, and when a bulk price changes what a bundle saves. [NOTES.md](NOTES.md) has
examples. The report ends with the sessions that had one basket and got different deals, whatever
their verdicts.

## How long it takes
Most of the time goes on refills, at 10 to 25 µs for each of their steps. These times are from a
modest machine, in a shop where each product is in two bundles:

| A session with | Takes about |
|-|-|
| three units | 0.5 ms |
| two units each of three products | 25 ms |
| five single units, or fifteen | 13 ms |
| six lines and coupons | 80 ms |
| 500 lines | 12 s |

The number of bundles matters in two ways. Each bundle that a basket holds adds a refill, so a large
basket's time grows with its lines times those bundles. And the new cart checks all of the shop's
bundles after each step, which adds about 2 ms to a short session for every 3,000 of them.

| A mix-and-match offer | Bundles | One of everything | 2,000 shoppers |
|-|-|-|-|
| any main, snack and drink, of 15 each | 3,375 | 3 s | 11 s |
| any 3 of 40 products | 9,880 | 6 s | 13 s |

Of those shoppers, every twentieth buys two sets and the rest one. It's slower if bulk prices leave
many of a basket's bundles saving nothing, since the old cart then looks at each of them again and
again. Two of everything in the meal deal, at such prices, takes 30 s.

## What the mismatches cost
`--costs` prints [examples/costs.txt](examples/costs.txt) in place of the report. It has a table for
each cause, one for unearned gifts, and the totals:

    == Cost of history ==

      promotion         sessions  too little  too much  worst
      bundle tea-party         1        6.00      0.00  bob (line 7)
      coupon FIVER             1        0.00      5.00  eve (line 23)
      bundle cuppa             1        0.00      1.50  bob (line 7)

If a figure would pass the limit on a subtotal, it prints nothing, says why, and exits with 2.

`--costs-csv` lists each session's amounts and unearned gifts, for refunds and spreadsheets. It
can't be combined with `--costs` or `--details`. Names aren't altered, so import them as text if you
don't trust them: a spreadsheet may run one that starts with `=`.

    line,session,cause,kind,name,amount,units
    7,bob,history,bundle,cuppa,-1.50,
    7,bob,history,bundle,tea-party,6.00,
    13,cleo,history,gift,SPOON,,1

A *middle bill* parts the two causes. A promotion's history amount is its saving on the middle bill
less that on the old bill, and its ordinary amount is its saving on the new bill less that on the
middle bill. Positive means that the old cart gave too little. By verdict, the middle bill is:
- `ordinary`: the old bill.
- `history`: the new bill.
- `both`: the old bill, the session's or a refill's, that's nearest the new bill. Distance is the
  sum, over promotions, of the absolute difference in savings.

A session whose two totals are equal has no amounts. An *unearned gift* is a free unit that only the
old cart gives. It counts in units, never money, even when the totals are equal.

## The input
A session starts with `session NAME`. Each line after that is `add COUNT SKU`, `remove COUNT SKU`,
`coupon CODE` or `drop CODE`. Blank lines, and lines that start with `#`, are skipped.

A line ends at LF, at CRLF or at a CR alone, in any mix, and nothing else ends one. Each counts once
in line numbers, so CR and then CRLF is two line ends.

[examples/shop.json](examples/shop.json) shows every field of a shop but a coupon's `group`. The new
cart applies them so:
- **Prices:** every unit on a line costs the lowest price that its quantity qualifies for.
- **Bundles** come first, the highest `priority` first. Each repeats while it has free units, and is
  skipped if it would save nothing.
- **Coupons** come next, the highest `priority` first, and each reduces what's left to pay.
  `min_spend` is compared with the subtotal before discounts. Half a cent goes to the shopper.
- **A group** of coupons, each with the same `"group": "welcome"`, has only one taken off. That's
  the highest `priority` that's entered, has its minimum spent and saves something at its turn. A
  tie goes to the code that sorts first, whichever was entered first. The others stay entered, and
  wait. The old cart stacks them all, so `--costs` shows what that costs.
- **A gift** is one free unit, for as long as the basket holds its `purchase`.

## How sure it is
The proofs cover the Stet code, for calls that return. They take Python's answers as given, and they
start from a shop and sessions that have been read, and end before anything is printed. They don't
say that a good `add` or `remove` is accepted, or that a good session is replayed to its end. That's
only tested.

Proved, for the new cart:
- Two carts in one shop with the same lines, unit prices and coupons have the same receipt, whatever
  happened to them before.
- The cart's quantities and unit prices are the ones that Python gave after the last change. A
  refused change leaves the basket alone.
- Any of the shop's coupons can be entered. It counts once, and stays until it's dropped.
- No unit counts toward two bundles, and a bundle is only used if the shop offers it and the basket
  holds its goods. It saves what those goods cost above its price.
- Bundles go by priority, and then by name. Each one that saves something repeats until too few
  units are left for it, and never loses a unit to one below it.
- Coupons come after the bundles, by priority and then by code. Each is taken off what's left to
  pay, and none is taken twice.
- A coupon is only used if it was entered and its minimum is spent. Such a coupon is only left out
  if it would save nothing at its turn, or if one that goes before it in its group is used.
- A receipt never has two coupons from one group.
- A product is among the gifts exactly when the basket holds a purchase that earns it, with one free
  unit for each gift that's earned.
- The line discounts add up exactly to the total discount, which is what the bundles and coupons
  saved. The total is the lines' cost less that. No line's discount is negative or above its cost.
- As a bundle or a coupon is applied, each line's share of it is within a cent of its proportion.

Most of those are claims on `price`, in src/pricing.stet, and src/rules.stet defines their terms.

Proved, for a replay:
- Both carts are given the session's steps, all of them and in order.
- There's at least one refill. Each gives an empty old cart every unit and coupon of the basket
  that's reported, and nothing else, however its lines are split or its orders are sampled.
- A small basket is given to the old cart in every way of adding its units and entering its coupons.
  A way is only left out of the verdict if the old cart refuses it.
- The verdict follows the table under "The verdicts", for the refills that were tried. For a larger
  basket they may not be enough, so even one that's `agree` may cost more or less in another order.
- The verdict is never `agree` if the two carts' deals differ.
- The refill that comes with `history` or `both` did get another deal than the session.

Proved, for the costs:
- A session's amounts add up to its old total less its new total, to the cent. If those are equal,
  it has none.
- Otherwise, each promotion's history and ordinary amounts add up to its saving on the new bill less
  its saving on the old one.
- Money is only put down to a cause that the session's verdict names.
- In the totals of `--costs`, each cart's and each cause's figure is the sum over the sessions. The
  two causes add up to what the old cart takes less what the new one does, and so do the overcharges
  less the undercharges.

Only tested:
- All of the Python, including that its quantities and unit prices don't depend on history, and that
  it takes a refill's steps in order and ends up holding the basket. A plain model checks which
  bundles the old cart attaches.
- That both carts hold the same lines, prices and coupons after every step, and refuse the same
  changes. Generated sessions check this in shops that have promotions.
- Which line gets a spare cent. A plain model checks the bill and each line's discount after every
  change of generated sessions.
- That the basket and the old bill which are judged are those from checkout, and the counts of
  orders. Generated sessions check these and the verdict, both with every order and with sampled
  ones. For small baskets, they're checked against a separate list of every way.
- That whole lines are tried in every order for up to six entries, and that a sample has any three
  in every order. The latter is tested for 7 to 12 entries.
- That a larger basket's refills are enough to find history, in generated shops where no bundle
  holds another's goods. Without bulk prices, a mismatch is only called ordinary if one of the old
  cart's ordinary faults, such as stacking a group, could be behind it. Without coupons, shoppers
  who add the same goods and pay different totals are all told that it's history, as long as no two
  mixes of bundles save the same.
- That the costs are worked out from the session's own bills and refills, and that each promotion's
  saving on the new bill is the one on the receipt. Only the sum of those savings is proved to match.
- Which bill is the middle one for `both`, and the rows of the two tables of costs. Plain models
  check these on generated bills.
- That each discount has the right name and kind, the unearned gifts, the order of amounts, how the
  charges divide into over and under, and that `--costs` is only refused for a figure past the
  limit.
- Where the carts parted, which sessions had one basket, which refill is shown, reading with any mix
  of line ends, printing and the exit code.
- That mix-and-match offers stay quick. test/mix_and_match.py times four shapes of offer.

Checked as it runs: at each checkout, both carts hold the same lines, unit prices and coupons, and
each bill's total and discounts add up to the same subtotal. A refill is only refused for being too
large. On every call, Python returns one line for each product, and no negative amount. The Python
runs in a sandbox, without your files or the network.
