#!/usr/bin/env python3
"""Checks that a plan's time goes by the leaves on hand, whatever else is stocked and however alike they are.

By itself, this only compares two runs, so that it holds on any machine. slow/plan_times.sh runs it on an
optimized build, where it times plans of 1,000 orders by the clock. Its argument is then `full`.
"""
import os
import random
import re
import subprocess
import sys
import time

from loads import make_load, plan, read_sheet, write_sheet

# Each time limit is multiplied by this, for the width of the build's vectors.
SLOWNESS = {"512": 1, "256": 1.6}
rng = random.Random(1)


def blurred(levels, blur):
    moved = (float(cell) and min(max(float(cell) + rng.uniform(-blur, blur), 0), 10) for cell in levels.split(","))
    return ",".join(f"{level:.2f}" for level in moved)


def write_load(teas, lots=1, blur=0, styles=12, held_every=1, most_grams=300, orders=1000):
    """Stocks some lots of each tea, whose levels are off by up to `blur`, and has some of every so many."""
    make_load(teas, orders, styles)
    header, rows = read_sheet("stock.csv")
    levels = [row.partition(",")[2] for row in rows] * lots
    write_sheet("stock.csv", header, (f"Lot {n},{blurred(own, blur) if blur else own}" for n, own in enumerate(levels, 1)))
    held = range(held_every, len(levels) + 1, held_every)
    write_sheet("have.csv", "name,grams", (f"Lot {n},{n * 37 % (most_grams + 1)}" for n in held))
    write_sheet("orders.csv", "name,batches", (f"Lost blend {n},{n % 20 + 1}" for n in range(1, orders + 1)))


def is_quick(most_seconds, batch=100, **load):
    """The machine's other work can double a time, so a plan gets three tries."""
    write_load(**load)
    timeout = most_seconds * SLOWNESS[os.environ["VECTOR_BITS"]]
    for _ in range(3):
        start = time.monotonic()
        try:
            plan("--batch", str(batch), timeout=timeout)
        except subprocess.TimeoutExpired:
            continue
        print(f"{load}, batch {batch}: {time.monotonic() - start:.1f} s")
        return True
    print(f"{load}, batch {batch}: TOO SLOW, over {timeout:.1f} s")
    return False


def time_the_owners_loads():
    return all([
        is_quick(5, teas=100_000, held_every=25),
        is_quick(5, teas=5800, most_grams=2000, batch=5000),
        is_quick(6, teas=8000, most_grams=2000, batch=5000),
        is_quick(15, teas=20_000, most_grams=2000, batch=5000),
        is_quick(5, teas=10, lots=400),
        is_quick(5, teas=4000, styles=1),
    ])


def is_any_load_quick():
    """A plan gets a few seconds on 4,000 leaves, and more in proportion to those on hand."""
    held, lots, held_every = rng.choice([1000, 4000, 8000, 16_000]), rng.choice([1, 1, 10, 400]), rng.choice([1, 6])
    most_grams, batch = rng.choice([(300, 100), (2000, 5000)])
    blur, styles = rng.choice([0, 0.01, 0.3]), rng.choice([0, 1, 3, 12, 40])

    # Both the searches and the time for each grow with the teas of one style, as README.md warns.
    many_of_a_style = max(held // lots // styles - 4000, 0) if styles else 0
    return is_quick(
        2 + held / 1000 + (many_of_a_style / 1000) ** 2, batch, teas=held * held_every // lots, lots=lots,
        blur=blur, styles=styles, held_every=held_every, most_grams=most_grams,
    )


def work_for(stock):
    before = os.times().children_user
    text = plan(stock=stock)
    return re.findall(r"^.+ batches(?: not made)?\n(?:  (?!The whole).+\n)+", text, re.M), os.times().children_user - before


def check_rows_that_are_not_on_hand():
    write_load(teas=100_000, held_every=250, orders=150)
    header, rows = read_sheet("stock.csv")
    write_sheet("held.csv", header, rows[249::250])
    (blocks, whole), (held_blocks, held) = work_for("stock.csv"), work_for("held.csv")
    assert blocks == held_blocks and len(blocks) > 150

    # This reads the whole stock, and finds every recipe to buy for.
    write_sheet("have.csv", "name,grams", [])
    _, buying = work_for("stock.csv")
    print(f"The whole stock took {whole:.1f} s of work, its rows on hand {held:.1f} s, and buying {buying:.1f} s")
    assert whole < 3 * (held + buying)


if sys.argv[1:] == ["full"]:
    assert all([time_the_owners_loads()] + [is_any_load_quick() for _ in range(20)])
else:
    check_rows_that_are_not_on_hand()
