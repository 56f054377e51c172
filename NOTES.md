# Notes

## Open questions
None.

## Rules that must always hold
1. The same basket and coupons always cost the same, however I filled the cart.
2. No unit counts toward two bundles, and I only get a bundle whose goods I'm buying.
3. I have a gift exactly while I have the purchase that earns it.
4. The discounts on my lines add up to the total discount, to the cent.
5. No discount raises a price, or takes off more than its line costs.
6. Both carts see the same items at the same prices. Only the promotions differ.
7. The old cart is only said to depend on history when two real replays of one basket disagree.
8. For each session, and for the whole file, the amounts add up to the old total less the new total,
   to the cent.
9. Money is only put down to a cause that the session's verdict names.
10. A new receipt never has two coupons from one group.
11. My log gets the same answers however its lines end.
12. If any way of adding a small basket gets another deal from the old cart, the verdict is
    `history` or `both`. If any gets the new deal, it's `agree` or `history`.

## Other rules
- All bundles come before all coupons, and priority orders each kind.
- Priority is 0 unless it's given. Ties go by name or code, and not by place in the shop's file.
- A saving is shared in proportion to what it applies to on each line. Spare cents go to the largest
  remainders, and then to the first SKU.
- A unit that's in a bundle still counts toward a gift, a bulk price and a minimum spend.
- A gift isn't a line. It adds nothing to the subtotal or the discount, and earns nothing.
- Two gifts of one product are two free units, and each leaves with its own purchase.
- A session may type a SKU in any case. Codes, groups, and SKUs in promotions must match exactly.
- Names, SKUs, codes and groups are one word, with no comma. Two sessions may have the same name.
- Entering a coupon twice changes nothing. One that's below its minimum stays entered, and waits.
- A group's coupon in use is its first, by priority and then by code, that's entered, has its
  minimum spent and saves something at its own turn. That's so even if another would save more.
- A group's other coupons are accepted, stay in the basket, and can be dropped.
- A `group` of `null` is refused, as it is for any other name. Leave the field out for no group.
- A step that can't be taken, such as removing more than the cart has, stops the run with its line
  number, and nothing is reported. So does a quantity, or a subtotal in cents, above 2^63 - 1.
- A refill adds a bundle's first 99 sets one by one, and the rest at once. It's left out if it
  repeats another, or if part of a line misses its bulk price and takes the subtotal above that
  limit.
- The refill that's shown is the first that gets another deal, or the first of those to get the new
  deal if any does. Refills go in the order that README.md lists their kinds.
- A larger basket's refills needn't try every way to split the lines. These cases are known to be
  missed. Each example is `agree` if the basket also has two free samples, and so isn't small:
  - A coupon's minimum is passed only until a bulk price starts. With tea at 10.00, or 7.00 for
    five, and a minimum of 38.00, take the coupon and then five teas. Four and then one keeps it.
  - One bundle holds another's goods. A costs 9.00, B 2.00 and C 8.00. The bundles, from the highest
    priority, are 3 C for 8.00, A + B + C for 15.00, and A + B for 3.00. A, B and three C cost 20.00
    more if one C comes first.
  - Two mixes of bundles save the same. TEA costs 5.00 and MUG 9.00. The bundles are 2 MUG for
    12.00, 3 TEA for 11.00, and MUG + TEA for 9.00. Four teas and two mugs cost 1.00 more if the
    mugs come one by one.
  - A bulk price changes what a bundle saves. A and B cost 9.00, and B is 8.00 for three. The
    bundles are 3 A for 24.00, and A + 2 B for 24.00. Three of each cost 2.00 more if the B come
    after the first A.
- With a bundle that holds another's goods, or a bulk price that changes what one saves, the orders
  that get a larger basket the new deal may all go untried. Then `history` is reported as `both`, or
  rarely as `ordinary`.
- A leftover gift is history, though it leaves the total alone.
- Another shopper's session never changes my verdict. Only mine and its refills count.
- A verdict is about checkout. A mismatch that heals before then only shows with `--details`.
- A shopper who got the new deal by luck of order is still reported as depending on history.
- For `both`, the session's own bill wins a tie for the middle bill. Among refills that tie, it's
  the one that saves more on the first promotion where they differ.
- Promotions go by kind, bundles first, and then by name. Names and SKUs sort by their bytes, so
  `XMAS` is before `party`. A bundle and a coupon that share a name stay apart.
- Amounts of zero are never listed or counted, and a section with no rows is left out.
- `--costs` lists promotions by their two sums added, and gifts by units, largest first. Ties go in
  promotion order, or by SKU. The worst session is the earliest of those that tie.
- `--costs` prints nothing, not even `--details`, and exits with 2 if a figure that it would print
  is beyond 2^63 - 1 cents, either way. `--costs-csv` adds nothing up, so it has no such limit.
- `--costs-csv` always has its header, and its lines end in LF. Sessions are in file order, each
  with its history amounts, then its ordinary ones, then its gifts. A field that has a double quote
  is put in quotes, with its own doubled. One that starts with a byte-order mark is quoted too.
- `--costs-csv` leaves names as they are, though a spreadsheet may run one that starts with `=`,
  `+`, `-` or `@`.
- The old cart's faults are on purpose. legacy/old_shop/cart.py marks each as HISTORY or ORDINARY.
