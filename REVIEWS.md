# Reviews

## 2027-01-06, at 4f6d7bd
One bug, in reading sessions. None in prices, coupon groups or the sums of costs.

### Bug: sessions whose lines end in CR alone are dropped, and the run passes

    tr '\n' '\r' < examples/sessions.txt | tmp/main examples/shop.json -

- **The right answer** is the six sessions' report and exit code 1, or else a refusal and exit code
  2. Five of the six don't agree, and README.md keeps 0 for when every verdict is `agree`.
- **The program** prints `0 sessions: agree 0, ordinary 0, history 0, both 0`, warns of nothing, and
  exits with 0. `--costs` says "Overcharged 0.00 in 0 sessions", where it's 9.50 in 2.

It takes a file that starts with a `#` comment, as the example does. One that starts with `session`
is refused. Such line endings are rare, but some Mac exports have them. LF and CRLF are read right.

### For the owner to decide
README.md or NOTES.md allows each of these, so none is counted as a bug.

1. **`agree` can hide history when one bundle holds another's goods.** NOTES.md only says that this
   gives `both` or `ordinary`, so this case isn't written down. A costs 9.00, B 2.00 and C 8.00.
   The bundles, from the highest priority, are 3 C for 8.00, A + B + C for 15.00, and A + B for
   3.00. `add 1 A, add 1 B, add 3 C` pays 11.00 and is `agree`, with exit code 0. But the old cart
   charges 31.00 for `add 1 C, add 1 A, add 1 B, add 2 C`.
2. **The two known misses happen as NOTES.md says.** The coupon and then five teas is `agree` at
   35.00, though four and then one pays 30.00. And when `history` is reported as `both`, `--costs`
   puts some of history's money under ordinary. Random orders, a unit at a time, showed a miss of
   these kinds or the one above in 14 of 14,000 generated sessions.
3. **A second code from a group can raise the bill.** With HELLO (5.00 off) and FRIEND (2.00 off) at
   one priority, a 24.00 pot costs 19.00 after `coupon HELLO`, and 22.00 after `coupon FRIEND`. The
   ticket says that HELLO stays, but SPEC.md forbids a price that depends on the order. This is the
   open question in NOTES.md.
4. **`--costs` has no one figure for stacking.** It's usually under ordinary, along with rounding.
   But a stacked code that the old cart keeps below its minimum is under history.
5. **Baskets of exactly six lines and coupons are slow.** 2,000 such sessions took 151 s, or 75 ms
   each where README.md says about 40. With five they took 20 s, and with seven 4.5 s.
6. **`--costs-csv` prints a session named `=1+1` as it is.** The owner has settled this one.

### What was tried
- 14,000 random sessions in 700 shops, against a model of the new cart written for this review. They
  had ties, groups, bulk prices, free goods, 100% coupons and huge prices. Every step's totals and
  gifts matched, every refill that was shown replayed to another deal, and the costs added up.
- Amounts, quantities and priorities at the 64-bit limits; odd numbers, repeated keys and bad groups
  in the shop; byte-order marks, line endings, UTF-16, odd names and a shop cut short.
- The same sessions twice, input from pipes, a folder as input, and output to a full disk.
- Size: 100,000 sessions took 62 s and 233 MB. 2,000 took 18 s in a shop of 100,000 codes, and 7 s
  in one of 50,000 products and 5,000 bundles. One basket of 500 coupons took 11 s.
- Each thing that README.md calls proved was read against its claims. None is false. It didn't say
  that two things are only tested: that a good `add` or `remove` is accepted, and that each
  promotion's saving on the new bill is the one on the receipt.
