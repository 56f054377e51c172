# Reviews

## 2027-01-06, at 4f6d7bd
One bug, in reading sessions. None in prices, coupon groups or the sums of costs.

### Bug: sessions whose lines end in CR alone are dropped, and the run passes

    tr '\n' '\r' < examples/sessions.txt | tmp/main examples/shop.json -

- **The right answer** is the six sessions' report and exit code 1, or else a refusal and exit code
  2. Five of the six don't agree, and README.md keeps 0 for when every verdict is `agree`.
- **The program** prints `0 sessions: agree 0, ordinary 0, history 0, both 0`, warns of nothing, and
  exits with 0. `--costs` says "Overcharged 0.00 in 0 sessions", where it's 9.50 in 2.

It takes a file that starts with a `#` comment, as the example does. One that starts with `session`
is refused. Such line endings are rare, but some Mac exports have them. LF and CRLF are read right.

### For the owner to decide
README.md or NOTES.md allows each of these, so none is counted as a bug.

1. **`agree` can hide history when one bundle holds another's goods.** NOTES.md only says that this
   gives `both` or `ordinary`, so this case isn't written down. A costs 9.00, B 2.00 and C 8.00.
   The bundles, from the highest priority, are 3 C for 8.00, A + B + C for 15.00, and A + B for
   3.00. `add 1 A, add 1 B, add 3 C` pays 11.00 and is `agree`, with exit code 0. But the old cart
   charges 31.00 for `add 1 C, add 1 A, add 1 B, add 2 C`.
2. **The two known misses happen as NOTES.md says.** The coupon and then five teas is `agree` at
   35.00, though four and then one pays 30.00. And when `history` is reported as `both`, `--costs`
   puts some of history's money under ordinary. Random orders, a unit at a time, showed a miss of
   these kinds or the one above in 14 of 14,000 generated sessions.
3. **A second code from a group can raise the bill.** With HELLO (5.00 off) and FRIEND (2.00 off) at
   one priority, a 24.00 pot costs 19.00 after `coupon HELLO`, and 22.00 after `coupon FRIEND`. The
   ticket says that HELLO stays, but SPEC.md forbids a price that depends on the order. This is the
   open question in NOTES.md.
4. **`--costs` has no one figure for stacking.** It's usually under ordinary, along with rounding.
   But a stacked code that the old cart keeps below its minimum is under history.
5. **Baskets of exactly six lines and coupons are slow.** 2,000 such sessions took 151 s, or 75 ms
   each where README.md says about 40. With five they took 20 s, and with seven 4.5 s.
6. **`--costs-csv` prints a session named `=1+1` as it is.** The owner has settled this one.

### What was tried
- 14,000 random sessions in 700 shops, against a model of the new cart written for this review. They
  had ties, groups, bulk prices, free goods, 100% coupons and huge prices. Every step's totals and
  gifts matched, every refill that was shown replayed to another deal, and the costs added up.
- Amounts, quantities and priorities at the 64-bit limits; odd numbers, repeated keys and bad groups
  in the shop; byte-order marks, line endings, UTF-16, odd names and a shop cut short.
- The same sessions twice, input from pipes, a folder as input, and output to a full disk.
- Size: 100,000 sessions took 62 s and 233 MB. 2,000 took 18 s in a shop of 100,000 codes, and 7 s
  in one of 50,000 products and 5,000 bundles. One basket of 500 coupons took 11 s.
- Each thing that README.md calls proved was read against its claims. None is false. It didn't say
  that two things are only tested: that a good `add` or `remove` is accepted, and that each
  promotion's saving on the new bill is the one on the receipt.

## 2027-01-06, at 2485c63
A second review, which looked where the first didn't. One bug, in speed. No wrong figure was found.
The code hasn't changed since the first, so its bug with CR is still open.

### Bug: with a mix-and-match offer, one basket takes over a minute
A shop sells any main, snack and drink for 5.00, and has 15 of each. Its file can only say that as
3,375 bundles, in 325 KB. An office orders one of everything. This Python writes both files:

    import itertools, json
    aisles = [[f"{kind}{n}" for n in range(15)] for kind in ("MAIN", "SNACK", "DRINK")]
    skus = sum(aisles, [])
    json.dump({"products": [{"sku": sku, "price": 2} for sku in skus],
               "bundles": [{"name": "-".join(meal), "goods": dict.fromkeys(meal, 1), "price": 5}
                           for meal in itertools.product(*aisles)]}, open("meals.json", "w"))
    print("session office", *(f"add 1 {sku}" for sku in skus), sep="\n",
          file=open("office.txt", "w"))

Then run `tmp/main meals.json office.txt`.

- **The right answer** is `agree`, within seconds. README.md gives 7 s for 500 lines and coupons,
  and doesn't say that the number of bundles matters. This basket has 45 lines, and both carts get
  through its steps in about 0.1 s.
- **The program** says `agree` after 71 s on an idle machine, and prints nothing meanwhile.

Small baskets are slow there too. Two different meals, which are six lines, took 1.7 s, where
README.md says about 40 ms. 2,000 shoppers, of whom every twentieth buys two meals and the rest one,
took 260 s. With only 15 of the bundles, they took 6 s. With "any 3 of 40 products", which is 9,880
bundles, a basket of all 40 was stopped after 300 s.

### For the owner to decide
README.md allows for each of these, so none is counted as a bug.

1. **`agree` can hide history when two mixes of bundles save the same.** It takes no coupon, no bulk
   price and no bundle that holds another's goods, only round prices. TEA costs 5.00 and MUG 9.00.
   The bundles, from the highest priority, are 2 MUG for 12.00, 3 TEA for 11.00, and MUG + TEA for
   9.00. `add 4 TEA, add 2 MUG` pays 28.00 and is `agree`, with exit code 0. But the old cart charges
   29.00 for `add 4 TEA, add 1 MUG, add 1 MUG`. README.md leaves such ties out of what's tested, but
   they aren't among NOTES.md's known cases, which the owner asked to have written down.
2. **So can a bulk price that changes what a bundle saves.** NOTES.md only says that this gives
   `both` or `ordinary`. A and B cost 9.00, and B is 8.00 for three. The bundles, from the highest
   priority, are 3 A for 24.00, and A + 2 B for 24.00. `add 3 A, add 3 B` pays 48.00 and is `agree`,
   but `add 1 A, add 3 B, add 2 A` pays 50.00.

### What was tried
- The verdicts against a search of every order and split of each basket, without removals, in about
  43,000 sessions whose shops have no bundle that holds another's goods. 14 were `agree` and 28 were
  `both` where the search says `history`. All 28 were in shops drawn with bulk prices. None was
  wrongly `history` or `ordinary`, and the example's shop had no miss.
- What's printed, against a model, for 4,500 sessions with removals and drops: each row of
  `--details`, the receipts' sums, the bills in the report, where the carts parted, the sessions with
  one basket, and each promotion's sum in the CSV. The rows of `--costs` were checked against the
  CSV. Names included `total`, `session`, `#1`, `==`, quotes, Chinese and emoji. All matched.
- The Python process: the program moved, linked, on the PATH, and with a stray PYTHONPATH or
  PYTHONHOME, and eight runs at once. All gave the example's answer. Without main.foreign it says so,
  and exits with 2. With its helper process killed it says so and prints no report, though it exits
  with 101, which README.md doesn't list.
- Wrong and swapped arguments, closed input and output, the report piped back in, and the example's
  sessions cut at every byte. None crashed.
- Size, with `--details`: a session of 20,000 steps took 10 s, and 60,000 sessions of a few baskets
  21 s. 2,000 sessions in a shop of 20,000 gifts took 2 s. A basket of 1,000 lines took 11 s, and one
  of 2,000 took 55 s and 900 MB. Most of this review's times had one or two other runs beside them,
  on four cores.
- What README.md calls proved wasn't checked again, as the issue says.
