# Notes

## Open questions
- **Does priority run across kinds of promotion?** SPEC.md only says "by priority". Here all bundles
  come before all coupons, and priority orders each kind. That way a coupon only takes from what is
  still to pay, and can't make a bundle worth more than its goods.
- **When does a discount depend on history?** Here, when the old cart can be shown to treat the same
  basket and coupons differently once they're entered another way. A gift counts as a discount,
  though it leaves the total alone.
- **Should another shopper's session change my verdict?** Here it doesn't: only my session and its
  refills count, and they never remove anything. In the example shop, 3 MUG with FIVER is
  `ordinary`, even beside a shopper who added four, put one back and got the new deal. The two are
  only listed together at the end. Counting such sessions would make a verdict depend on the rest of
  the file.
- **Is it worth trying every way to split the lines?** Here it isn't, since the ways grow
  exponentially with the units. These cases are known to be missed:
  - A coupon's minimum is passed only until a bulk price starts. With tea at 10.00, or 7.00 for
    five, and a minimum of 38.00, the coupon and then five teas is `agree`. Four and then one keeps
    it.
  - A bundle holds a lower one's goods, or a bulk price changes what it saves. The orders that get
    the new deal may then all go untried, so `history` is reported as `both`, or rarely as
    `ordinary`.

## Rules that must always hold
1. The same basket and coupons always cost the same, however I filled the cart.
2. No unit counts toward two bundles, and I only get a bundle whose goods I'm buying.
3. I have a gift exactly while I have the purchase that earns it.
4. The discounts on my lines add up to the total discount, to the cent.
5. No discount raises a price, or takes off more than its line costs.
6. Both carts see the same items at the same prices. Only the promotions differ.
7. The old cart is only said to depend on history when two real replays of one basket disagree.

## Other rules
- Priority is 0 unless it's given. Ties go by name or code, and not by place in the shop's file.
- A saving is shared in proportion to what it applies to on each line. Spare cents go to the largest
  remainders, and then to the first SKU.
- A unit that's in a bundle still counts toward a gift, a bulk price and a minimum spend.
- A gift isn't a line. It adds nothing to the subtotal or the discount, and earns nothing.
- Two gifts of one product are two free units, and each leaves with its own purchase.
- A session may type a SKU in any case. Coupon codes, and SKUs in promotions, must match exactly.
- Names, SKUs and codes are one word, with no comma. Two sessions may have the same name.
- Entering a coupon twice changes nothing. One that's below its minimum stays entered, and waits.
- A step that can't be taken, such as removing more than the cart has, stops the run with its line
  number, and nothing is reported. So does a quantity, or a subtotal in cents, above 2^63 - 1.
- A refill adds a bundle's first 99 sets one by one, and the rest at once. It's left out if it
  repeats another, or if part of a line misses its bulk price and takes the subtotal above that
  limit.
- A verdict is about checkout. A mismatch that heals before then only shows with `--details`.
- A shopper who got the new deal by luck of order is still reported as depending on history.
- The old cart's faults are on purpose. legacy/old_shop/cart.py marks each as HISTORY or ORDINARY.
