# Notes

## Open questions
- **Does priority run across kinds of promotion?** SPEC.md only says "by priority". Here all bundles
  come before all coupons, and priority orders each kind. That way a coupon only takes from what is
  still to pay, and can't make a bundle worth more than its goods.
- **When does a discount depend on history?** Here, when the old cart can be shown to treat the same
  basket and coupons differently once they're entered another way. A gift counts as a discount,
  though it leaves the total alone.

## Rules that must always hold
1. The same basket and coupons always cost the same, however I filled the cart.
2. No unit counts toward two bundles, and I only get a bundle whose goods I'm buying.
3. I have a gift exactly while I have the purchase that earns it.
4. The discounts on my lines add up to the total discount, to the cent.
5. No discount raises a price, or takes off more than its line costs.
6. Both carts see the same items at the same prices. Only the promotions differ.
7. The old cart is only said to depend on history when two real replays of one basket disagree.
