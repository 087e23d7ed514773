#!/usr/bin/env python3
"""Runs `find` on files of the trial's size, and checks each printed recipe against the files."""
import math
import random
import re

from loads import find, write_sheet

NOTES = [f"note{n}" for n in range(48)]
KINDS, BATCH, TOLERANCE = 4, 333.33, 0.75
rng = random.Random(1)


def random_tea():
    highest = rng.choice([1000, 1000, 1000, 330, 100])
    return [rng.randint(0, highest) / 100 * (rng.random() < 0.3) for _ in NOTES]


def intensity(tea):
    return round(100 * max(tea))


def write_teas(path, prefix, count):
    teas = {f"{prefix} {number}": random_tea() for number in range(count)}
    write_sheet(path, ",".join(["name", *NOTES]), (",".join([name, *map(str, levels)]) for name, levels in teas.items()))
    return teas


def check_notes(section, sign, cup, wanted):
    listed = {note: (float(got), float(asked))
              for note, got, asked in re.findall(r"(note\d+) +(\S+)  wanted (\S+)", section)}
    for note, got, asked in zip(NOTES, cup, wanted):
        # The program rounds the cup to hundredths before it compares.
        assert (note in listed) == (sign * (got - asked) > TOLERANCE + 0.005), note
        if note in listed:
            assert abs(listed[note][0] - got) < 0.00501 and listed[note][1] == asked, note


def check_recipe(text, stock, wanted):
    rows = re.findall(r"([\d.]+)% +([\d.]+) g  (.+)", text)
    grams = {name: float(weight) for _, weight, name in rows}
    assert 1 <= len(grams) == len(rows) <= KINDS
    assert all(name in stock and weight > 0 for name, weight in grams.items())
    assert all(3 * intensity(stock[name]) >= intensity(wanted) for name in grams)
    assert abs(sum(grams.values()) - BATCH) < 1e-6
    assert all(abs(float(share) - 100 * float(weight) / BATCH) < 0.1 for share, weight, _ in rows)

    blend = [sum(weight / BATCH * stock[name][n] for name, weight in grams.items())
             for n in range(len(NOTES))]
    dose = sum(b * w for b, w in zip(blend, wanted)) / sum(b * b for b in blend)
    cup = [dose * level for level in blend]
    mismatch = 100 * math.dist(cup, wanted) / math.hypot(*wanted)
    assert math.isclose(float(re.search(r"Brew (\S+)", text)[1]), dose, rel_tol=0.00501)
    assert abs(float(re.search(r"Mismatch: (\S+)%", text)[1]) - mismatch) < 0.0501

    weak, strong = text.split("Too weak:")[1].split("Too strong:")
    check_notes(weak, -1, cup, wanted)
    check_notes(strong, 1, cup, wanted)


def recipes_with(*options):
    return find(*f"-k {KINDS} -b {BATCH} -t {TOLERANCE}".split(), *options).split("\n\n")


def hundredths(text):
    return {name: int(whole + part) for whole, part, name in re.findall(r"(\d+)\.(\d\d) g  (.+)", text)}


def check_rounding(text, unrounded, increment):
    weights, shares = hundredths(text), hundredths(unrounded)
    assert all(weight % increment == 0 for weight in weights.values())

    # The weights without --round are the exact shares, to within a hundredth.
    assert weights.keys() <= shares.keys()
    assert all(abs(weights.get(name, 0) - share) <= increment for name, share in shares.items())


def main():
    stock = write_teas("stock.csv", "Leaf", 4000)
    favorites = write_teas("lost.csv", "Lost", 1000)
    unrounded = recipes_with()
    assert recipes_with("--round", "0.01") == unrounded

    rounded = [(271, recipes_with("--round", "2.71")), (11111, recipes_with("--round", "111.11"))]
    for increment, recipes in [(1, unrounded), *rounded]:
        assert [text.splitlines()[0] for text in recipes] == list(favorites)
        for text, fine, wanted in zip(recipes, unrounded, favorites.values()):
            try:
                check_recipe(text, stock, wanted)
                check_rounding(text, fine, increment)
            except AssertionError:
                print(text)
                raise


main()
