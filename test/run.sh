#!/bin/sh
# Runs the built program, $PROGRAM, on the example, on a pipe, and on a full disk.
set -eu
examples=$(dirname "$0")/../examples

code=0
"$PROGRAM" "$examples/shop.json" "$examples/sessions.txt" > report || code=$?
test "$code" = 1
diff "$examples/report.txt" report

printf 'session ann\nadd 1 tea\n' | "$PROGRAM" "$examples/shop.json" - > report
test "$(cat report)" = '1 session: agree 1, ordinary 0, history 0, both 0'

# Lost output mustn't look like a verdict.
[ -c /dev/full ] || exit 0  # Not every system has one.
code=0
"$PROGRAM" "$examples/shop.json" "$examples/sessions.txt" > /dev/full 2> errors || code=$?
test "$code" = 2
grep -q '^cart: output was lost' errors
