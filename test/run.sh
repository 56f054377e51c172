#!/bin/sh
# Runs the built program, $PROGRAM, on the example, and on a pipe.
set -eu
examples=$(dirname "$0")/../examples

code=0
"$PROGRAM" "$examples/shop.json" "$examples/sessions.txt" > report || code=$?
test "$code" = 1
diff "$examples/report.txt" report

printf 'session ann\nadd 1 tea\n' | "$PROGRAM" "$examples/shop.json" - > report
test "$(cat report)" = '1 session: agree 1, ordinary 0, history 0, both 0'
