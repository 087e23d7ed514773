#!/usr/bin/env python3
"""Compares `find`'s fast path with its general one, on files of several pieces and jobs.

Blank notes change no recipe, but with over 64 notes in all, a stock takes the general path.
slow/paths_agree.sh runs this at full size, on an optimized build.
"""
import os
import subprocess
import sys

MAKE_LOAD = os.path.join(os.path.dirname(os.path.abspath(__file__)), "..", "bench", "make_load.py")
BLANK_NOTES = [f"blank{number}" for number in range(17)]


def widen(path, wide_path):
    with open(path) as file, open(wide_path, "w") as wide:
        print(file.readline().rstrip(), *BLANK_NOTES, sep=",", file=wide)
        for line in file:
            print(line.rstrip() + "," * len(BLANK_NOTES), file=wide)


def find(stock, favorites, options, **more):
    command = [os.environ["PROGRAM"], "find", stock, favorites, *options.split()]
    return subprocess.check_output(command, **more)


def compare(teas, favorites, styles, *option_lists, faint=0):
    sizes = [str(teas), str(favorites)]
    shape = [str(styles), str(faint)]
    subprocess.check_call([sys.executable, MAKE_LOAD, *sizes, "stock.csv", "lost.csv", *shape])
    widen("stock.csv", "wide.csv")
    for options in option_lists:
        fast = find("stock.csv", "lost.csv", options)
        assert fast.count(b"Mismatch") == favorites
        assert fast == find("wide.csv", "lost.csv", options), (teas, favorites, styles, faint, options)


if sys.argv[1:] == ["full"]:
    compare(4000, 300_000, 12, "", "-k 3", "-k 8", "--round 5")
    compare(100_000, 20_000, 12, "", "-k 3", "-k 8")
    compare(20_000, 5000, 0, "", "-k 1000 -t 0")
    compare(4000, 300_000, 12, "", "-k 8", faint=0.2)
else:
    compare(4000, 500, 12, "", faint=0.2)
    compare(800, 1500, 12, "", "-k 3 -b 2500 -t 0.1", "-k 8 --round 5")
    compare(10_000, 100, 12, "-k 8 -b 0.07")
    compare(500, 100, 0, "-k 1000 -t 0", "-k 1000 -t 0 --round 0.25")

with open("lost.csv", "rb") as file:
    assert find("stock.csv", "/dev/stdin", "", input=file.read()) == find("stock.csv", "lost.csv", "")
