"""Writes a stock and its lost favorites, like the trial's, to time `find` on.

    python3 bench/make_load.py TEAS FAVORITES STOCK.csv FAVORITES.csv [STYLES [FAINT]]

With 0 styles, each tea has main notes of its own, and the stock has no structure to search by.
FAINT is the share of the stock, such as 0.2, that's made too faint for most favorites.
"""
import random
import sys

NOTES = """malt biscuit caramel honey molasses cocoa vanilla cream butter almond chestnut toast coffee
smoke pine cedar leather tobacco earth moss mushroom mineral seaweed umami grass spinach hay mint
camphor pepper cinnamon clove jasmine rose orchid lilac bergamot lemon orange apricot peach melon
muscatel raisin plum brisk bitter astringent""".split()
rng = random.Random(1)


def main_notes():
    return rng.sample(range(len(NOTES)), 7)


def leaf(styles):
    levels = {note: rng.uniform(2, 7) for note in (rng.choice(styles) if styles else main_notes())}
    for note in rng.sample(range(len(NOTES)), 4):
        levels[note] = levels.get(note, 0) + rng.uniform(0, 3)
    return levels


def favorite(styles, stock):
    parts = [(leaf(styles), 0.3)]
    parts += [(rng.choice(stock), rng.uniform(0.3, 1.3)) for _ in range(rng.randint(2, 4))]
    whole = sum(weight for _, weight in parts)
    levels = {}
    for part, weight in parts:
        for note, level in part.items():
            levels[note] = levels.get(note, 0) + level * weight / whole
    return levels


def faded(levels):
    scale = rng.uniform(0.01, 1.2) / max(levels.values())
    return {note: level * scale for note, level in levels.items()}


def write_sheet(path, title, teas):
    with open(path, "w") as file:
        print("name", *NOTES, sep=",", file=file)
        for number, levels in enumerate(teas, 1):
            cells = (f"{levels[note]:.2f}" if note in levels else "0" for note in range(len(NOTES)))
            file.write(f"{title} {number},{','.join(cells)}\n")


def main(tea_count, favorite_count, stock_path, favorites_path, style_count=12, faint_share=0):
    styles = [main_notes() for _ in range(int(style_count))]
    stock = [leaf(styles) for _ in range(int(tea_count))]
    write_sheet(favorites_path, "Lost blend", (favorite(styles, stock) for _ in range(int(favorite_count))))
    for at in rng.sample(range(len(stock)), round(float(faint_share) * len(stock))):
        stock[at] = faded(stock[at])
    write_sheet(stock_path, "Leaf lot", stock)


main(*sys.argv[1:])
