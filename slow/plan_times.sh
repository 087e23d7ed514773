#!/bin/sh
# Times plans on large stocks and on alike teas, with real vector instructions of both widths.
set -eu

cd "$(dirname "$0")/.."
project=$PWD
scratch=$(mktemp -d)
trap 'rm -rf "$scratch"' EXIT

for width in '' --no-avx512; do
  stet build $width -o "$scratch/blend"
  (cd "$scratch" && PROGRAM="$scratch/blend" python3 "$project/test/plan_times.py" full)
done
echo 'The plans are quick enough.'
