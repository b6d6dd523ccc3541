#!/bin/sh
# Runs the built program, with its Python, on the examples.
set -eu
examples=$(dirname "$0")/../examples

"$PROGRAM" recount "$examples/final.csv" > out
diff "$examples/final.txt" out
"$PROGRAM" recount "$examples/jump-off.csv" > out
diff "$examples/jump-off.txt" out

code=0
printf 'Athlete,2.00,2.05\nAda,xx-,xo\n' | "$PROGRAM" recount - > out 2> err || code=$?
test "$code" = 1
test ! -s out
grep -q 'continues after three consecutive failures' err
