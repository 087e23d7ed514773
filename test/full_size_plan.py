#!/usr/bin/env python3
"""Plans 1,000 orders on 4,000 or 8,000 teas, and checks the printed plan against the files and `find`.

Most orders run short of a leaf, or go over the limit. slow/drained_shelf.sh runs this with orders
that use up the whole shelf, on an optimized build.
"""
import collections
import random
import re
import sys
import time

from loads import find, make_load, plan, write_sheet

ORDERS, KINDS, BATCH = 1000, 5, 100_00
rng = random.Random(1)


def grams(hundredths):
    return f"{hundredths // 100}.{hundredths % 100:02}"


def weights(card):
    rows = re.findall(r"% +(\d+)\.(\d\d) g  (.+)", card)
    return {name: int(whole + part) for whole, part, name in rows}


def mismatch(card):
    return float(re.search(r"[Mm]ismatch(?::| of) (\S+)%", card)[1])


def leaf_list(heading, lines):
    return f"{heading}:\n" + "".join(f"  {line}\n" for line in lines) if lines else f"{heading}: nothing\n"


def check_plan(most_grams, most_batches, limit, increment=1, teas=4000):
    make_load(teas, ORDERS, faint=0.2)
    had = {f"Leaf lot {n + 1}": rng.randint(0, 100 * most_grams) for n in range(teas)}
    orders = {f"Lost blend {n + 1}": rng.randint(1, most_batches) for n in range(ORDERS)}
    write_sheet("have.csv", "name,grams", (f"{name},{grams(amount)}" for name, amount in had.items()))
    write_sheet("orders.csv", "name,batches", (f"{name},{batches}" for name, batches in orders.items()))
    rounding = ["--round", grams(increment)] if increment > 1 else []
    whole_stock = dict(zip(orders, find(*rounding).split("\n\n")))

    start = time.monotonic()
    text = plan("--limit", str(limit), *rounding)
    seconds = time.monotonic() - start
    *blocks, totals = text.split("\n\n")

    left, needed, counted = dict(had), collections.Counter(), collections.Counter()
    unread = iter(blocks)
    for block in unread:
        name, count, ordered, unmade = re.match(r"(.+): (\d+) of (\d+) batches( not made)?\n", block).groups()
        assert int(count) > 0 and int(ordered) == orders[name], block
        counted[name] += int(count)
        if unmade:
            assert "gives no recipe." in block or mismatch(block) > limit, block
            whole_mismatch = mismatch(whole_stock[name])
            if whole_mismatch > limit:
                assert block.splitlines()[2:] == [
                    f"  The whole stock's recipe has a mismatch of {whole_mismatch}%, though a closer blend may exist."
                ], block
            else:
                assert "The whole stock" not in block, block
                title = f"{name}: {count} of {ordered} batches after buying"
                assert next(unread) == whole_stock[name].rstrip("\n").replace(name, title, 1), block
                needed.update({leaf: int(count) * each for leaf, each in weights(whole_stock[name]).items()})
        else:
            recipe = weights(block)
            assert len(recipe) <= KINDS and sum(recipe.values()) == BATCH and mismatch(block) <= limit, block
            for leaf, each in recipe.items():
                left[leaf] -= int(count) * each
                assert each > 0 and each % increment == 0 and left[leaf] >= 0, block

    assert list(counted.items()) == list(orders.items())
    used = [f"{leaf}: {grams(had[leaf] - rest)} g, {grams(rest)} g left" for leaf, rest in left.items() if rest < had[leaf]]
    to_buy = [f"{leaf}: {grams(needed[leaf] - rest)} g" for leaf, rest in left.items() if needed[leaf] > rest]
    assert totals == leaf_list("Leaf used", used) + leaf_list("To buy", to_buy)
    print(f"{teas} teas, up to {most_grams} g and {most_batches} batches, limit {limit}, round {grams(increment)}: "
          f"{len(blocks)} blocks, {text.count('not made')} orders unfinished, {seconds:.2f} s")
    return seconds


if sys.argv[1:] == ["drained"]:
    for most_grams, most_batches in [(300, 20), (2000, 10_000), (1, 20)]:
        assert check_plan(most_grams, most_batches, 40) < 5
    check_plan(1, 20, 100)
    check_plan(300, 20, 40, increment=500)
    check_plan(1, 20, 100, increment=2500)
else:
    check_plan(2000, 20, 18)
    check_plan(2000, 20, 18, increment=250)

    # This many are searched by shortlist.stet.
    check_plan(2000, 20, 18, teas=8000)
