#!/bin/sh
# Checks and times plans whose orders use up the shelf, with real vector instructions of both widths.
set -eu

cd "$(dirname "$0")/.."
project=$PWD
scratch=$(mktemp -d)
trap 'rm -rf "$scratch"' EXIT

for width in '' --no-avx512; do
  stet build $width -o "$scratch/blend"
  (cd "$scratch" && PROGRAM="$scratch/blend" python3 "$project/test/full_size_plan.py" drained)
done
echo 'The plans add up.'
