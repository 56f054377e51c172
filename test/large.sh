#!/bin/sh
# Runs the built program, $PROGRAM, on 5,000 small sessions and a basket of 300 lines, for the
# report and for the costs. Then it runs it on a basket of 200 coupons in groups.
set -eu

# Each product is in a bundle with the next, and the later bundles have the higher priority.
{
  echo '{ "products": [{ "sku": "P0", "price": 5 }'
  for n in $(seq 299); do echo ", { \"sku\": \"P$n\", \"price\": 5 }"; done
  echo '], "bundles": ['
  for n in $(seq 299); do
    [ "$n" = 1 ] || echo ,
    echo "{ \"name\": \"b$n\", \"priority\": $n, \"goods\": { \"P$((n - 1))\": 1, \"P$n\": 1 }, \"price\": 9 }"
  done
  echo '] }'
} > shop

{
  for n in $(seq 5000); do
    printf 'session s%s\nadd 2 P%s\nadd 2 P%s\n' "$n" $((n % 299)) $((n % 299 + 1))
    [ $((n % 2)) = 0 ] || echo "remove 1 P$((n % 299))"
  done
  echo 'session wholesale'
  for n in $(seq 0 299); do echo "add 1000000 P$n"; done
} > sessions

code=0
"$PROGRAM" shop sessions > report || code=$?
test "$code" = 1
test "$(tail -n 1 report)" = '5,001 sessions: agree 2500, ordinary 0, history 2501, both 0'
grep -q 'of 900 sampled orders' report

# Half of the small sessions keep a bundle that saves 1.00, after putting back some of its goods.
# The wholesale basket gets the bundles that the new cart gives it.
code=0
"$PROGRAM" --costs shop sessions > costs || code=$?
test "$code" = 1
grep -qx '  history  *-2500.00' costs
grep -qx '  Overcharged 0.00 in 0 sessions, and undercharged 2500.00 in 2,500 sessions.' costs

code=0
"$PROGRAM" --costs-csv shop sessions > costs.csv || code=$?
test "$code" = 1
test "$(grep -c '^[0-9]*,s[0-9]*,history,bundle,b[0-9]*,-1.00,$' costs.csv)" = 2500
test "$(wc -l < costs.csv)" -eq 2501

# One shopper enters 200 codes, of 1.00 each, from ten groups.
{
  echo '{ "products": [{ "sku": "P0", "price": 500 }], "coupons": ['
  for n in $(seq 200); do
    [ "$n" = 1 ] || echo ,
    echo "{ \"code\": \"C$n\", \"group\": \"g$((n % 10))\", \"off\": { \"amount\": 1 } }"
  done
  echo '] }'
} > shop

{
  printf 'session collector\nadd 1 P0\n'
  for n in $(seq 200); do echo "coupon C$n"; done
} > sessions

code=0
"$PROGRAM" --costs shop sessions > costs || code=$?
test "$code" = 1
grep -qx '  ordinary  *-190.00' costs
