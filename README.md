# Lost Tea Blend Finder

When a favorite tea is discontinued, this command suggests how to approximate it with a few of the
leaves that you stock, and shows which flavors are still missing. `find` prints a recipe for each lost
favorite. `plan` takes your orders and the leaf on hand, and says what to blend and what to buy.

## Finding a recipe
Build the program, and run it on the sample files, from the top of this project:

    stet build -o tmp/blend
    tmp/blend find examples/stock.csv examples/lost.csv --kinds 3 --batch 250

That asks for 250 g batches with at most three kinds of leaf, and prints:

    Old Caravan
      52.9%  132.38 g  Keemun
      31.5%   78.68 g  Lapsang Souchong
      15.6%   38.94 g  Assam
      Brew 1.03 times the usual amount of leaf.
      Mismatch: 19.1%
      Too weak:
        toast  2.23  wanted 3.00
        honey  2.29  wanted 3.00
        malt   4.45  wanted 5.00
      Too strong:
        cocoa     3.93  wanted 3.00
        floral    1.64  wanted 1.00
        muscatel  0.55  wanted 0.00

    Station Hotel Afternoon
      53.6%  134.07 g  Ceylon
      35.3%   88.26 g  Darjeeling
      11.1%   27.67 g  Jasmine Pearl
      Brew 1.06 times the usual amount of leaf.
      Mismatch: 34.8%
      Too weak:
        citrus  3.59  wanted 6.00
        malt    2.08  wanted 3.00
        floral  3.49  wanted 4.00
      Too strong:
        brisk  6.53  wanted 4.50
        grass  1.10  wanted 0.00

The mismatch is the cup's distance from the favorite over all notes. 0% is a perfect match, and 100%
is plain water. It and the listed notes describe the batch as it's weighed, at the dose that fits best.

The stock and the favorites are UTF-8 CSV files, with a row for each tea. The first column is `name`,
and the others are any flavor notes that you like. Levels go from 0 to 10, are rounded to hundredths,
and are 0 if left blank. The favorites may have the stock's notes in any order, or leave some out, but
can't add others.

    name,malt,smoke,honey
    Assam,8,,2
    Lapsang Souchong,3,9,1

## Planning orders
`plan` takes the same two files, and then two more. It changes none of them.

| File | Header | Rows |
|-|-|-|
| ON_HAND | `name,grams` | Each row has a stocked leaf, and 0 to 1,000,000,000 g to two decimals. Blank grams, or no row, means that you have none. |
| ORDERS | `name,batches` | Each row has a different favorite, and a whole number from 1 to 10,000. There can be 1 to 1,000,000 orders, not counting blank rows. |

    tmp/blend plan examples/stock.csv examples/lost.csv examples/have.csv examples/orders.csv -k 3 -b 250

The sample has one order, for six batches. The weights in each recipe are for one batch:

    Old Caravan: 3 of 6 batches
      52.9%  132.38 g  Keemun
      31.5%   78.68 g  Lapsang Souchong
      15.6%   38.94 g  Assam
      Brew 1.03 times the usual amount of leaf.
      Mismatch: 19.1%
      Too weak:
        toast  2.23  wanted 3.00
        honey  2.29  wanted 3.00
        malt   4.45  wanted 5.00
      Too strong:
        cocoa     3.93  wanted 3.00
        floral    1.64  wanted 1.00
        muscatel  0.55  wanted 0.00

    Old Caravan: 1 of 6 batches
      46.7%  116.86 g  Lapsang Souchong
      31.4%   78.47 g  Yunnan Gold
      21.9%   54.67 g  Assam
      Brew 1.01 times the usual amount of leaf.
      Mismatch: 17.6%
      Too weak:
        toast   1.96  wanted 3.00
        cocoa   2.19  wanted 3.00
        floral  0.32  wanted 1.00
      Too strong: nothing

    Old Caravan: 2 of 6 batches not made
      What's left gives a mismatch of 41.8%.

    Old Caravan: 2 of 6 batches after buying
      52.9%  132.38 g  Keemun
      31.5%   78.68 g  Lapsang Souchong
      15.6%   38.94 g  Assam
      Brew 1.03 times the usual amount of leaf.
      Mismatch: 19.1%
      Too weak:
        toast  2.23  wanted 3.00
        honey  2.29  wanted 3.00
        malt   4.45  wanted 5.00
      Too strong:
        cocoa     3.93  wanted 3.00
        floral    1.64  wanted 1.00
        muscatel  0.55  wanted 0.00

    Leaf used:
      Assam: 171.49 g, 1828.51 g left
      Keemun: 397.14 g, 2.86 g left
      Lapsang Souchong: 352.90 g, 47.10 g left
      Yunnan Gold: 78.47 g, 921.53 g left
    To buy:
      Keemun: 261.90 g
      Lapsang Souchong: 110.26 g

Orders are filled from top to bottom, and each starts with all the leaves that have any left.
1. It takes the recipe that `find` would give if the stock had only those leaves.
2. If there's none, or its printed mismatch is over `--limit`, the rest of the order isn't made.
3. Otherwise it makes as many whole batches as are needed and there's leaf for, perhaps none.
4. If more are needed, it sets aside the recipe's leaves that are too short for another batch, for this
   order only, and goes back to 1.

"To buy" is what all the unmade batches need together, by the recipes that `find` gives from the whole
stock, less what's left after the last order. Each of those recipes is printed as "after buying", even if
what's left already covers it. Its batches still count as unmade, and add nothing to "Leaf used". If the
whole stock's recipe is over the limit, the plan gives its mismatch, and if there's none, it says so. Either
way it buys nothing for that order.

**Blend the plan as it's printed.** What you have, plus what it says to buy, is enough for every printed
recipe. If you add the new leaf to ON_HAND and plan again, it may choose other recipes, and ask for more.

**A plan may miss the best use of the shelf.** An early order can take leaf that a later one needed
more, and a leaf that's set aside might have served in a smaller amount. Another sequence of the same
orders may make more batches.

## Options and exit codes
| Option | Default | Meaning |
|-|-|-|
| `-k`, `--kinds` | 5 | A recipe has at most this many kinds of leaf. |
| `-b`, `--batch` | 100 | A batch weighs this many grams, to two decimals. `plan` takes at most 1,000,000. |
| `--round` | 0.01 | Every weight is a multiple of this, which can be 0.01 to 1,000 g, to two decimals. |
| `-t`, `--tolerance` | 0.5 | A note is listed if it's off by more than this, which can be 0 to 10. |
| `--limit` | 40 | `plan` accepts no mismatch above this, which can be 0 to 100, to one decimal. |

| Exit code | Meaning |
|-|-|
| 0 | The run finished, even if some batches couldn't be made. |
| 1 | A file has a mistake in it. |
| 2 | An option is wrong, or a file can't be read. |
| 3 | Some output was lost, as on a full disk. |
| 4 | A trial's two searches disagree. |
| 141 | The reader closed the pipe early, as `head` does. |

### Weights for your scale
Set `--round` to the smallest amount that your scale shows. It needn't be a power of ten: 0.25, 2.5 and 5
all work. With `--round 1`, the first recipe above has 132, 79 and 39 g.

The weights still add up to exactly the batch, so a batch that isn't a multiple of `--round`, as in
`--batch 252 --round 5`, is refused as a wrong option. Each weight is the nearest multiple to its leaf's
exact share, unless those wouldn't add up, and then the leaves that are closest to halfway go the other
way. Three equal shares of 100 g, in fives, are 35, 35 and 30 g. A leaf that rounds to nothing is left out.

The search doesn't change, but the order of the leaves, the percentages, the dose, the mismatch and the
notes all follow from the rounded weights. A plan judges `--limit` by those weights, deducts them and buys
for them. The grams on hand, left and to buy are never rounded.

**A coarse `--round` can make a recipe much worse,** even worse than one of its leaves alone. With
`--batch 10 --round 5`, a perfect blend of three parts to one may be weighed as 5 g of each. The printed
mismatch is that of the rounded weights, so compare it with what you get without `--round`.

## How the leaves are chosen
The method is called non-negative matching pursuit. Each step picks the leaf that best fits the flavor
that's still unexplained, or the earlier in the stock file if there's a tie. It adds two thirds of the
amount that would fit best, which leaves room for other leaves. New leaves stop coming in at the limit on
kinds, or when none scores over 0.5% of the favorite's strength, and the chosen ones are then topped up in
the same way.

It may miss the best possible blend, and **having more leaves can give a worse recipe.** A leaf that fits
well alone is picked first and never taken out, even if the others would have done better without it.
So a plan can fill an order from three leaves, and leave it unmade once you have a fourth.

The search passes over a leaf that's **too faint** for the favorite, as if its row weren't in the stock
file. That's a leaf whose highest level is less than a third of the favorite's highest, whichever notes
those are on. So a leaf whose highest is 3 may be used for a favorite whose highest is 9, but not 9.01.
Each favorite is judged alone. If one gets no recipe, and shares a note with a leaf that was passed over,
its line is `No recipe: no stocked leaf that fits it is strong enough.`

The dose itself has no cap. It can still be over 3 times the usual amount, since leaves dilute each other.

The search scores many teas at once, with vector instructions. The program also has a plain search, which
scores one tea at a time, to check it against:

    tmp/blend trial --seed 1

That makes up 4,000 teas with 48 notes, and 1,000 lost favorites. It runs both searches, compares every
step, and shows the best, median and worst recipes. It takes the same options as `find`.

## What's proved and what's tested
The compiler checks a proof for every possible input, while a test only tries some. The proofs start from
the numbers that were read, and say nothing of a run that crashes.

**This is proved of every recipe, in `find` or in a plan:**
- It has only stocked leaves, each once and in an amount above zero, and no more kinds than you allow.
- None of its leaves is too faint for the favorite.
- Its weights are multiples of `--round`, and add up to exactly the batch.
- Each leaf that's picked has exactly the score that the plain search would give it.
- On up to 1,000 notes, no step takes the blend further from the favorite, apart from rounding, which can
  add a millionth of the squared mismatch for each note, plus 1e-20. That goes by the search's own record
  of the unexplained flavor, before any weight is rounded. That the real leaves come closer too is only tested.

**This is also proved of `find`:**
- Each weight is less than `--round` from its leaf's share, and a leaf that was picked is only left out if
  its share is under `--round`. That no other multiples would be closer is only tested.
- The notes that count as too weak or too strong are exactly those that are off by more than the tolerance.
  Shares and levels are worked out to about 15 digits, and Stet's library is trusted to round a level
  that's next to a tie.
- With up to 64 notes, and a batch of up to 11 million tonnes, each of those weights and notes is printed
  with the right grams or levels. Past either limit, the search, the weighing and the tasting are each
  proved, but putting them together is only tested.
- With over 64 notes, the search picks the same leaves as the plain one.

**This is also proved of a plan,** before it's put into text:
- It never uses more of a leaf than you have, and what it uses plus what's left is exactly what you had.
- An order's made and unmade batches add up to what you ordered, and later orders never change them.
- Every recipe that's made or bought for has a mismatch within `--limit`. A mismatch that's given as the
  reason for not making or buying is over it.
- What you have plus what you buy is enough for all those recipes, and nothing more is bought. Adding
  that up can't overflow.

**The rest is only tested,** on written cases, generated stocks and full-size runs:
- **That the search picks the best leaves, and stops at the right step,** is only tested for plans, and for
  `find` on up to 64 notes. A search that picked nothing would meet those proofs, so tests compare it with
  the plain one.
- **That a plan makes every batch that it should** is tested by following the four steps with `find`. The
  same tests check its rounded shares, its listed notes, its reasons and which recipes it buys for.
- Adding a leaf that's too faint is proved to change no step of the plain search. That the printed recipe
  stays the same is only tested.
- Tests also cover working out the mismatch, the reason for having no recipe, and all other printing, such
  as the names, percentages, dose and order of the lines.
- They cover reading the files and options, telling names apart, and a plan's speed.

On every run, the program checks that a recipe's shares, dose and levels are in range, and crashes if they
aren't. No input is known to do that, but nothing proves that it never crashes. `find` prints recipes as
they're ready, so a crash could come after some of them.

## Speed
These are typical times on four cores of a Xeon with AVX-512, whose speed varied by up to 2x with its load.
In a trial there, the plain search took about 1,200 ms, and the vector search 6 ms.

`find` is quickest on a stock of up to 64 notes. With 48, it took:

| Teas | Favorites | 3 kinds | 5 kinds | 8 kinds | Memory |
|-|-|-|-|-|-|
| 4,000 | 300,000 | 0.21 s | 0.28 s | 0.52 s | 43 MB |
| 100,000 | 20,000 | 0.09 s | 0.13 s | 0.17 s | 28 MB |

A plan's time goes on orders that find only scraps, since each tries hundreds or thousands of recipes.
These times are for 1,000 orders of 1 to 20 batches, with 48 notes. They take under 100 MB, or about
200 MB with 100,000 teas.

| Stock | Leaf of each tea | Options | Time |
|-|-|-|-|
| 4,000 teas | Up to 2,000 g | | 0.15 s |
| 4,000 teas | Up to 300 g, so that the shelf runs out | | 1.3 s |
| 100,000 teas, with 4,000 on hand | Up to 300 g | | 1.8 s |
| 400 lots each of ten teas | Up to 300 g | | 1.4 s |
| The same, if the lots differ by a hundredth | Up to 300 g | | 2.8 s |
| 4,000 teas of one style | Up to 300 g | | 4 s |
| 4,000 teas | 1 g | `--limit 100` | 2.6 s |
| 5,800 teas | Up to 2,000 g | `--batch 5000` | 2.7 s |
| 8,000 teas | Up to 2,000 g | `--batch 5000` | 3.8 s |
| 20,000 teas | Up to 2,000 g | `--batch 5000` | 14 s |
| 100,000 teas | Up to 2,000 g | `--batch 5000` | 2 minutes |

**When there's too little of thousands of teas, the time grows faster than their number,** since an order
tries more recipes, and each search has more to look at. It's worst if they're alike: with `--batch 5000`,
16,000 teas of one style took 90 s. And 4,000 lots of a single tea that differ by a hundredth took 26 s,
with up to 300 g of each. A `--round` that leaves out most of each recipe is slower too, since fewer leaves
are set aside at a time. With `--round 100`, which is the whole batch, the 1 g load took 13 s. Without
AVX-512, plans on over 6,000 teas took 1.4 to 2.7 times as long.

## For programmers
NOTES.md has the rules, which comments cite by number. `find` has a fast path, and a general one for over
64 notes or a batch of over 11 million tonnes. They print the same text, and are kept apart so that each
can be tested against the other. `plan` reads, weighs and prints as the general path does.

| Job | Modules in src/ |
|-|-|
| The command line | main, settings, trial, invent |
| Teas, and the search's terms | flavor, intensity, naming, pursuit |
| The plain search, which is the model | plain |
| The general path | sheet reads, wide searches with shelf and stepping, and recipe, tasting and report do the rest |
| Reading on the fast path | load, skim, page, pantry, stores |
| Searching on the fast path | search, sieve, flight, sparse, group, and shelf if the leaves are too alike for the sieve |
| Weighing and printing on the fast path | weighing, splitting, ranking, cupping, faults, cards, pen |
| Rough scores, for sieve and shortlist | bounds, bytewise, cells, families |
| Plans | amounts reads, plan fills the orders, and plan_report prints |
| A plan's search | offer and listing, which narrow the choice by openings, estimates or shortlist |
| Definitions and lemmas for claims | course, truth, descent, restock, cup, proofs/ |

A module's tests are beside it, and src/commands/ tests whole commands. The scripts in test/ run the built
program. Before you commit, run:

    stet prove --thorough
    stet test --thorough --scripts

The scripts in slow/ try the largest loads, and time plans like most of those above. Run them after a
change to a search. bench/make_load.py writes files of any size.
