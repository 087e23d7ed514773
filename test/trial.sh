#!/bin/sh
# Runs the full-size trial, which compares the real vector instructions with the plain search.
set -eu

for options in '' '--seed 2 --kinds 1' '--seed 3 --kinds 4000'; do
  "$PROGRAM" trial $options > out
  cat out
  grep -q '4,000 teas, 48 flavor notes, 1,000 lost favorites' out
  grep -q 'They agree exactly' out
done

# Both searches could be equally bad, so the median recipe also has to be a fair match.
"$PROGRAM" trial > out
grep Mismatch out | awk 'NR == 2 { is_fair = $2 + 0 < 20 } END { exit !is_fair }'

# Rounding changes the weights, and not the search.
"$PROGRAM" trial --round 5 > rounded
[ "$(grep 'They agree' rounded)" = "$(grep 'They agree' out)" ]
awk '$3 == "g" { total += $2; if ($2 !~ /[05]\.00$/) is_odd = 1 } END { exit is_odd || total != 300 }' rounded
