"""Times plans of 1,000 orders. slow/plan_times.sh runs this on an optimized build."""
import os
import subprocess
import sys
import time

MAKE_LOAD = os.path.join(os.path.dirname(os.path.abspath(__file__)), "..", "bench", "make_load.py")


def write(path, header, rows):
    with open(path, "w") as file:
        print(header, *rows, sep="\n", file=file)


def write_load(teas, lots=1, styles=12, held_every=1, most_grams=300, orders=1000):
    """Stocks some lots of each tea, and has some leaf of every so many of those."""
    subprocess.check_call([sys.executable, MAKE_LOAD, str(teas), str(orders), "stock.csv", "lost.csv", str(styles)])
    with open("stock.csv") as file:
        header, *rows = file.read().splitlines()
    levels = [row.partition(",")[2] for row in rows] * lots
    write("stock.csv", header, (f"Lot {n},{own}" for n, own in enumerate(levels, 1)))
    held = range(held_every, len(levels) + 1, held_every)
    write("have.csv", "name,grams", (f"Lot {n},{n * 37 % (most_grams + 1)}" for n in held))
    write("orders.csv", "name,batches", (f"Lost blend {n},{n % 20 + 1}" for n in range(1, orders + 1)))


def plan(stock, *options, timeout=None):
    command = [os.environ["PROGRAM"], "plan", stock, "lost.csv", "have.csv", "orders.csv", *options]
    return subprocess.check_output(command, text=True, timeout=timeout)


def is_quick(most_seconds, batch=100, **load):
    write_load(**load)
    start = time.monotonic()
    try:
        plan("stock.csv", "--batch", str(batch), timeout=most_seconds)
    except subprocess.TimeoutExpired:
        print(f"{load}, batch {batch}: TOO SLOW, over {most_seconds:.1f} s")
        return False
    print(f"{load}, batch {batch}: {time.monotonic() - start:.1f} s")
    return True


def time_the_owners_loads():
    return all([
        is_quick(5, teas=100_000, held_every=25),
        is_quick(5, teas=5800, most_grams=2000, batch=5000),
        is_quick(6, teas=8000, most_grams=2000, batch=5000),
        is_quick(15, teas=20_000, most_grams=2000, batch=5000),
        is_quick(5, teas=10, lots=400),
        is_quick(5, teas=4000, styles=1),
    ])


assert time_the_owners_loads()
