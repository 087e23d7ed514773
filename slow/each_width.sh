# The other scripts here source this, to run a script from test/ on an optimized build with real
# vector instructions of each width. That script finds 512 or 256 in VECTOR_BITS.
set -eu

cd "$(dirname "$0")/.."
project=$PWD
scratch=$(mktemp -d)
trap 'rm -rf "$scratch"' EXIT

at_each_width() {
  script=$1
  shift
  for bits in 512 256; do
    if [ "$bits" = 512 ]; then flag=; else flag=--no-avx512; fi
    stet build $flag -o "$scratch/blend"
    (cd "$scratch" && PROGRAM="$scratch/blend" VECTOR_BITS=$bits python3 "$project/test/$script" "$@")
  done
}
