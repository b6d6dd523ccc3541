#!/bin/sh
# Runs the built program, with its Python, on the examples.
set -eu
examples=$(dirname "$0")/../examples

"$PROGRAM" recount "$examples/final.csv" > out
diff "$examples/final.txt" out
"$PROGRAM" recount "$examples/jump-off.csv" > out
diff "$examples/jump-off.txt" out

# README.md opens with this sheet and all that it prints, so none of their lines may be missing there.
"$PROGRAM" recount "$examples/small.csv" > out
sed -n 's/^./    &/p' "$examples/small.csv" out > shown
if grep -vxFf "$examples/../README.md" shown; then exit 1; fi

code=0
printf 'Athlete,2.00,2.05\nAda,xx-,xo\n' | "$PROGRAM" recount - > out 2> err || code=$?
test "$code" = 1
test ! -s out
grep -q 'continues after three consecutive failures' err
