# Lost Tea Blend Finder

Suggests how to approximate a discontinued tea with a few stocked leaves, and shows which flavors are
still missing.

    stet build -o tmp/blend
    tmp/blend find examples/stock.csv examples/lost.csv --kinds 3 --batch 250

That prints a recipe for each favorite. This is the first:

    Old Caravan
      52.9%  132.38 g  Keemun
      31.5%   78.68 g  Lapsang Souchong
      15.6%   38.94 g  Assam
      Brew 1.03 times the usual amount of leaf.
      Mismatch: 19.1%
      Too weak:
        toast  2.23  wanted 3.00
        honey  2.29  wanted 3.00
        malt   4.45  wanted 5.00
      Too strong:
        cocoa     3.93  wanted 3.00
        floral    1.64  wanted 1.00
        muscatel  0.55  wanted 0.00

The mismatch is the cup's distance from the favorite over all notes. 0% is a perfect match, and 100%
is plain water. It and the listed notes describe the batch as it's weighed, at the dose that fits best.

| Option | Default | Meaning |
|-|-|-|
| `-k`, `--kinds` | 5 | The most kinds of leaf in a recipe |
| `-b`, `--batch` | 100 | The batch in grams, to 0.01 g. A leaf whose share rounds to nothing is left out |
| `-t`, `--tolerance` | 0.5 | A note is listed if it's off by more than this |

The exit code is 1 for a mistake in a file, 2 for a bad option or a file that can't be read, 3 if
output was lost, and 4 if a trial's two searches disagree.

## The files
Both are UTF-8 CSV, with a row for each tea. The first column is `name`, and the others are any flavor
notes that you like. Levels go from 0 to 10, are rounded to hundredths, and are 0 if left blank. The
favorites may have the stock's notes in any order, or leave some out, but can't add others.

    name,malt,smoke,honey
    Assam,8,,2
    Lapsang Souchong,3,9,1

## The search
It's non-negative matching pursuit. Each step picks the leaf that best fits the flavor that's still
unexplained, or the earlier in the stock file if there's a tie. It adds two thirds of the amount that
would fit best, which leaves room for other leaves. New leaves stop coming in at the limit on kinds, or
when none scores over 0.5% of the favorite's strength, and the chosen ones are then topped up in the
same way. It may miss the best possible blend. src/pursuit.stet has the details.

    tmp/blend trial --seed 1

That makes up 4,000 teas with 48 notes, and 1,000 lost favorites. It runs the vector search and a plain
one, compares every step, and shows the best, median and worst recipes. On a Xeon with AVX-512, the
plain search took about 1,200 ms, and the vector search 6 ms.

## Speed
`find` has two paths, which print the same text. The fast one takes any stock of up to 64 notes.

| Stage | Fast path, in src/ | General path |
|-|-|-|
| Read the files | load and skim, on all cores. They leave mistakes and odd files to sheet | sheet |
| Pick the best leaf | sieve scores 64 leaves at a time in bytes, and skips cells that can't win. Only the few within its rounding margin are scored exactly | wide and shelf |
| Take steps | flight, with 16 favorites in vector lanes | wide |
| Weigh, taste and print | weighing, cupping and cards | recipe, tasting and report |

The general path takes wider stocks, and batches of over 11 million tonnes. If the leaves are too alike
for the sieve, the fast path scores them all with shelf.

These are typical times on four cores of that Xeon, whose speed varied by up to 2x with its load.
bench/make_load.py writes the files.

| Teas | Favorites | 3 kinds | 5 kinds | 8 kinds | Memory |
|-|-|-|-|-|-|
| 4,000 | 300,000 | 0.21 s | 0.28 s | 0.52 s | 43 MB |
| 100,000 | 20,000 | 0.09 s | 0.13 s | 0.17 s | 28 MB |

## What's proved and what's tested
**Proved, of the general path only.** An ordinary `find` takes the fast path, which isn't proved.
- If a search takes any steps, the weights worked out from them name only stocked leaves, each once, and
  no more kinds than allowed. Each is above zero, and together they're exactly the batch. The limit on
  kinds and being in stock hold because they're checked on every call, and a search that broke either
  would stop the program.
- Given a cup's levels, the notes picked out as too weak or too strong are exactly those that are off
  by more than the tolerance. Working out those levels is only tested.

**Checked on every call in the fast path:** a recipe's leaves are stocked, there are no more kinds than
allowed, and the weights add up to the batch. A recipe that broke one of those would stop the program.

**Only tested**
- The fast path reads the same teas as the general one, and has the same weights, notes and text. Each
  stage is compared on generated teas. test/paths_agree.py compares whole runs, and slow/paths_agree.sh
  does so at the sizes above.
- The search keeps to the stock and the limit on kinds, and each step lowers the mismatch.
- The vector searches have the plain one's choices and those steps' scores, to the bit, and the sieve's
  margins and bounds hold. That's tested on generated teas with ties, and each trial checks every step
  that the fast search takes.
- Reading the files, each leaf's share of the batch, the dose, the mismatch and the printed text.
  test/full_size.py checks 1,000 printed recipes against their files.
