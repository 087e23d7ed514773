#!/bin/sh
# Plans the most orders that are allowed, each for the most leaf, and then one order too many.
set -eu

printf 'name,malt\nAssam,8\n' > stock.csv
printf 'name,grams\n' > have.csv
(echo name,malt; seq 1000001 | sed 's/$/,8/') > lost.csv
(echo name,batches; echo ,; seq 1000000 | sed 's/$/,10000/'; echo) > orders.csv

plan() { "$PROGRAM" plan stock.csv lost.csv have.csv orders.csv --batch 1000000; }

plan > out
tail -n 3 out > totals
printf 'Leaf used: nothing\nTo buy:\n  Assam: 10000000000000000.00 g\n' | diff - totals

echo 1000001,10000 >> orders.csv
code=0
plan > out 2> err || code=$?
[ "$code" = 1 ] || { echo "expected exit code 1, but got $code"; exit 1; }
[ ! -s out ] || { echo 'a plan was printed'; exit 1; }
echo "blend: orders.csv:1000004: a plan can't have over 1,000,000 orders" | diff - err
