#!/bin/sh
# Runs the built program on far more than a championship has.
set -eu

"$PROGRAM" generate --athletes 3000 > many.csv
"$PROGRAM" recount many.csv --top 12 > out
test "$(grep -cE '^ *(=?[0-9]+ |.* NM )' out)" = 3000

# With room for them all, everyone with a place is a qualifier or a reserve, and nothing else changes.
"$PROGRAM" recount many.csv --top 12 --reserves 3000 > marked
test "$(grep -cE ' (q|R[0-9]+)$' marked)" = "$(grep -cE '^ *=?[0-9]+ ' out)"
sed -E '/^R: /d; s/ +R[0-9]+$//' marked | cmp - out

# The fullest cards there can be: two failures at every height from 0.01 to 9.98.
awk 'BEGIN {
  for (cm = 1; cm <= 998; cm++) { heights = heights sprintf(",%.2f", cm / 100); cells = cells ",xxo" }
  print "Athlete" heights ",9.99"
  print "Ada" cells ",xxx"
  print "Bea" cells ",r"
}' > full.csv
"$PROGRAM" recount full.csv > out
grep -qx 'Ada, 9.98: from 2 to =1, for a jump-off' out
grep -q 'Old: 1999 against 1996 in failures' out

# 500 equals all fail and all clear by turns, until the last of them alone clears in round 1,000.
awk 'BEGIN {
  for (round = 1; round < 1000; round++) {
    bars = bars (round % 2 ? ",JO 2.29" : ",JO 2.27"); cells = cells (round % 2 ? ",x" : ",o")
  }
  print "Athlete,2.25,2.29" bars ",JO 2.27"
  for (at = 1; at <= 500; at++) print "A" at ",o,xxx" cells (at < 500 ? ",x" : ",o")
}' > tied.csv
"$PROGRAM" recount tied.csv > out
test "$(grep -cE '^ *=2 .* after jump-off$' out)" = 499
grep -qx 'A500, 2.27: from 500 to 1' out
grep -q 'New: o against x in round 1000 of the jump-off, at 2.27.' out

"$PROGRAM" compare --count 2000 --totals-only > out
grep -qE '^Competitions +2,000$' out
grep -qE 'by failures above the best height +[1-9]' out
grep -qE 'by tie rules that differ from the old ones +0$' out
