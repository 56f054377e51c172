== Cost of history ==

  promotion         sessions  too little  too much  worst
  bundle tea-party         1        6.00      0.00  bob (line 7)
  coupon FIVER             1        0.00      5.00  eve (line 23)
  bundle cuppa             1        0.00      1.50  bob (line 7)

== Cost of ordinary mismatches ==

  promotion      sessions  too little  too much  worst
  coupon FIVER          1        5.00      0.00  dev (line 18)
  coupon TENOFF         1        0.01      0.00  eve (line 23)

== Unearned gifts ==

  gift   sessions  units  worst
  SPOON         1      1  cleo (line 13)

== Totals ==

  new cart  116.67
  history    -0.50
  ordinary    5.01
  old cart  121.18
  Overcharged 9.50 in 2 sessions, and undercharged 4.99 in 1 session.

6 sessions: agree 1, ordinary 1, history 3, both 1
