#!/usr/bin/env python3
"""Compares `find`'s fast path with its general one, on files of several pieces and jobs.

Blank notes change no recipe, but with over 64 notes in all, a stock takes the general path.
slow/paths_agree.sh runs this at full size, on an optimized build.
"""
import sys

from loads import find, make_load, read_sheet, write_sheet

BLANK_NOTES = [f"blank{number}" for number in range(17)]


def widen(path, wide_path):
    header, rows = read_sheet(path)
    write_sheet(wide_path, ",".join([header, *BLANK_NOTES]), (row + "," * len(BLANK_NOTES) for row in rows))


def compare(teas, favorites, styles, *option_lists, faint=0):
    make_load(teas, favorites, styles, faint)
    widen("stock.csv", "wide.csv")
    for options in option_lists:
        fast = find(*options.split())
        assert fast.count("Mismatch") == favorites
        assert fast == find(*options.split(), stock="wide.csv"), (teas, favorites, styles, faint, options)


if sys.argv[1:] == ["full"]:
    compare(4000, 300_000, 12, "", "-k 3", "-k 8", "--round 5")
    compare(100_000, 20_000, 12, "", "-k 3", "-k 8")
    compare(20_000, 5000, 0, "", "-k 1000 -t 0")
    compare(4000, 300_000, 12, "", "-k 8", faint=0.2)
else:
    compare(4000, 500, 12, "", faint=0.2)
    compare(800, 1500, 12, "", "-k 3 -b 2500 -t 0.1", "-k 8 --round 5")
    compare(10_000, 100, 12, "-k 8 -b 0.07")
    compare(500, 100, 0, "-k 1000 -t 0", "-k 1000 -t 0 --round 0.25")

with open("lost.csv", "rb") as file:
    assert find(favorites="/dev/stdin", input=file.read()) == find()
