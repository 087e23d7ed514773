#!/bin/sh
# Times plans on large stocks and on alike teas, with real vector instructions of both widths.
set -eu

cd "$(dirname "$0")/.."
project=$PWD
scratch=$(mktemp -d)
trap 'rm -rf "$scratch"' EXIT

for width in '' --no-avx512; do
  stet build $width -o "$scratch/blend"
  if [ -z "$width" ]; then slowness=1; else slowness=1.6; fi
  (cd "$scratch" && PROGRAM="$scratch/blend" python3 "$project/test/plan_times.py" full $slowness)
done
echo 'The plans are quick enough.'
