# Notes

## Open questions
None.

## Rules that must always hold
1. The same basket and coupons always cost the same, however I filled the cart.
2. No unit counts toward two bundles, and I only get a bundle whose goods I'm buying.
3. I have a gift exactly while I have the purchase that earns it.
4. The discounts on my lines add up to the total discount, to the cent. None raises a price, or
   takes off more than its line costs.
5. A new receipt never has two coupons from one group.
6. Both carts see the same items at the same prices. Only the promotions differ.
7. The old cart is only said to depend on history when two real replays of one basket disagree.
8. If any refill of a small basket gets another deal from the old cart, the verdict is `history` or
   `both`. If any gets the new deal, it's `agree` or `history`.
9. For each session, and for the whole file, the amounts add up to the old total less the new total,
   to the cent. Money is only put down to a cause that the session's verdict names.
10. My log gets the same answers however its lines end.

## Other rules
- **Names.** Names, SKUs, codes and groups are one word, with no comma, so a `group` of `null` is
  refused. A session may type a SKU in any case, so two products can't differ only by case. Codes,
  groups, and SKUs in promotions must match exactly. Two sessions may have the same name, and a
  bundle and a coupon that share one stay apart.
- **Bundled units** still count toward a gift, a bulk price and a minimum spend.
- **Coupons.** Entering one twice changes nothing. One that's below its minimum stays entered and
  waits, and any that's waiting can be dropped.
- **Gifts.** A gift isn't a line, so it adds nothing to the subtotal or the discount, and earns
  nothing. Two gifts of one product are two free units, and each leaves with its own purchase. A
  leftover gift is history, though it leaves the total alone.
- **Shares.** A saving is shared in proportion to what it applies to on each line, and spare cents
  go to the largest remainders.
- **Ties and order.** Names and SKUs sort by their bytes, so `XMAS` is before `party`, and a place
  in the shop's file never counts. Promotions are listed bundles first, and then by name. In a tie:
  - A spare cent goes to the first SKU.
  - The middle bill is the session's own, or else the refill's that saves more on the first
    promotion where they differ.
  - The rows of `--costs` go in promotion order, or by SKU, and the worst session is the earliest.
- **Refusals.** A step that can't be taken, such as removing more than the cart has, stops the run
  with its line number, and nothing is reported.
- **The limit** on a quantity, and on an amount in cents, is 2^63 - 1. A step that would take a
  quantity or the subtotal past it is refused. A refill that would, because part of a line misses
  its bulk price, is left out. If a figure of `--costs` would pass it, either way, the program says
  why and prints nothing, not even `--details`. `--costs-csv` adds nothing up, so it isn't stopped.
- **A verdict** is about my own checkout and its refills, and never about another shopper's. A
  mismatch that heals before checkout only shows with `--details`. If I got the new deal by luck of
  order, I'm still reported as depending on history.
- **Refills** go in the order that README.md lists their kinds. One that follows bundles adds a
  bundle's first 99 sets one by one, and the rest at once. The one that's shown is the first that
  gets another deal, or the first of those to get the new deal if any does.
- **Costs.** Amounts of zero are never listed or counted, and a section with no rows is left out.
  `--costs` lists promotions by their two sums added, and gifts by units, largest first.
- **The CSV** always has its header, and its lines end in LF. Sessions are in file order, each with
  its history amounts, then its ordinary ones, then its gifts. A field that has a double quote is
  put in quotes, with its own doubled. One that starts with a byte-order mark is quoted too.

### Known misses for larger baskets
A larger basket's refills needn't split its lines in every way. Each example here depends on
history, but is `agree` if the basket also has two free samples, and so isn't small.
- A coupon's minimum is passed only until a bulk price starts. With tea at 10.00, or 7.00 for five,
  and a minimum of 38.00, take the coupon and then five teas. Four and then one keeps it.
- One bundle holds another's goods. A costs 9.00, B 2.00 and C 8.00. The bundles, from the highest
  priority, are 3 C for 8.00, A + B + C for 15.00, and A + B for 3.00. A, B and three C cost 20.00
  more if one C comes first.
- Two mixes of bundles save the same. TEA costs 5.00 and MUG 9.00. The bundles are 2 MUG for 12.00,
  3 TEA for 11.00, and MUG + TEA for 9.00. Four teas and two mugs cost 1.00 more if the mugs come
  one by one.
- A bulk price changes what a bundle saves. A and B cost 9.00, and B is 8.00 for three. The bundles
  are 3 A for 24.00, and A + 2 B for 24.00. Three of each cost 2.00 more if the B come after the
  first A.

In the second and the fourth case, the refills that get the new deal may also all go untried. Then
`history` is reported as `both`, or rarely as `ordinary`.
