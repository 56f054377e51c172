== Depends on history ==

ann: 1 MUG, 1 POT, 2 TEA
  old            36.00  tea-party -6.00
  new            36.00  tea-party -6.00
  old, refilled  40.50  cuppa -1.50
  Refilling changes the old deal in 11 of 18 orders tried, as in: add 1 MUG, add 2 TEA, add 1 POT

bob: 1 MUG, 1 POT, 2 TEA
  old            40.50  cuppa -1.50
  new            36.00  tea-party -6.00
  old, refilled  36.00  tea-party -6.00
  The carts disagree from line 10 on: add 1 POT
  Refilling changes the old deal in 7 of 18 orders tried, as in: add 1 MUG, add 1 POT, add 2 TEA

cleo: 1 HONEY
  old            6.25  free SPOON
  new            6.25
  old, refilled  6.25
  The carts disagree from line 15 on: remove 1 HONEY
  Refilling changes the old deal in 1 of 1 orders tried, as in: add 1 HONEY

== Depends on history, and mismatches in every order tried ==

eve: 1 HONEY, coupon FIVER, coupon TENOFF
  old            0.63  TENOFF -0.62, FIVER -5.00
  new            5.62  TENOFF -0.63
  old, refilled  5.63  TENOFF -0.62
  The carts disagree from line 26 on: coupon TENOFF
  Refilling changes the old deal in 6 of 6 orders tried, as in: add 1 HONEY, coupon FIVER, coupon TENOFF

== Ordinary mismatch ==

dev: 3 MUG, coupon FIVER
  old  27.00
  new  22.00  FIVER -5.00
  The carts disagree from line 20 on: coupon FIVER
  Refilling changes the old deal in 0 of 12 orders tried.

== Same basket, different deals from the old cart ==

1 MUG, 1 POT, 2 TEA
  old  36.00  ann
  old  40.50  bob
  new  36.00  everyone

6 sessions: agree 1, ordinary 1, history 3, both 1
