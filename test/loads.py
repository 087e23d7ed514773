"""Writes the files that the scripts use, and runs the built program on them.

Each script does its own arithmetic on what's printed, so none of that is here.
"""
import os
import subprocess
import sys

MAKE_LOAD = os.path.join(os.path.dirname(os.path.abspath(__file__)), "..", "bench", "make_load.py")


def make_load(teas, favorites, styles=12, faint=0):
    """Writes stock.csv and lost.csv, as bench/make_load.py describes."""
    arguments = [teas, favorites, "stock.csv", "lost.csv", styles, faint]
    subprocess.check_call([sys.executable, MAKE_LOAD, *map(str, arguments)])


def read_sheet(path):
    """Returns the header and the rows."""
    with open(path) as file:
        header, *rows = file.read().splitlines()
    return header, rows


def write_sheet(path, header, rows):
    with open(path, "w") as file:
        print(header, *rows, sep="\n", file=file)


def run(*arguments, **more):
    """Returns what the program prints, byte for byte. `more` may give its `input` or a `timeout`."""
    return subprocess.check_output([os.environ["PROGRAM"], *arguments], **more).decode()


def find(*options, stock="stock.csv", favorites="lost.csv", **more):
    return run("find", stock, favorites, *options, **more)


def plan(*options, stock="stock.csv", **more):
    return run("plan", stock, "lost.csv", "have.csv", "orders.csv", *options, **more)
