# Lost Tea Blend Finder

Suggests how to approximate a discontinued tea with a few stocked leaves, and shows which flavors are
still missing. It can also plan orders from the leaf that you have.

    stet build -o tmp/blend
    tmp/blend find examples/stock.csv examples/lost.csv --kinds 3 --batch 250

That prints a recipe for each favorite. This is the first:

    Old Caravan
      52.9%  132.38 g  Keemun
      31.5%   78.68 g  Lapsang Souchong
      15.6%   38.94 g  Assam
      Brew 1.03 times the usual amount of leaf.
      Mismatch: 19.1%
      Too weak:
        toast  2.23  wanted 3.00
        honey  2.29  wanted 3.00
        malt   4.45  wanted 5.00
      Too strong:
        cocoa     3.93  wanted 3.00
        floral    1.64  wanted 1.00
        muscatel  0.55  wanted 0.00

The mismatch is the cup's distance from the favorite over all notes. 0% is a perfect match, and 100%
is plain water. It and the listed notes describe the batch as it's weighed, at the dose that fits best.

| Option | Default | Meaning |
|-|-|-|
| `-k`, `--kinds` | 5 | The most kinds of leaf in a recipe |
| `-b`, `--batch` | 100 | The batch in grams, to 0.01 g. A leaf whose share rounds to nothing is left out. At most 1,000,000 for `plan` |
| `--round` | 0.01 | The smallest amount that your scale shows, from 0.01 to 1,000 g, to two decimals. The batch has to be a multiple of it |
| `-t`, `--tolerance` | 0.5 | A note is listed if it's off by more than this |
| `--limit` | 40 | The worst mismatch that `plan` accepts, from 0 to 100, to one decimal |

The exit code is 1 for a mistake in a file, 2 for a bad option or a file that can't be read, 3 if
output was lost, and 4 if a trial's two searches disagree.

## Weights for your scale
With `--round`, every weight in a recipe of `find`, `plan` or `trial` is a multiple of that amount, and is
less than that amount from the leaf's exact share. It needn't be a power of ten: 0.25, 2.5 and 5 all work.
With `--round 1`, the recipe above begins:

    Old Caravan
      52.8%  132.00 g  Keemun
      31.6%   79.00 g  Lapsang Souchong
      15.6%   39.00 g  Assam

The weights still add up to exactly the batch. So a batch that isn't a multiple of `--round`, as in
`--batch 252 --round 5`, is refused as a bad option. Each weight is the nearest multiple unless those
wouldn't add up, and then the leaves that are closest to halfway go the other way. Three equal shares of
100 g, in fives, are 35, 35 and 30 g.

The search doesn't change, but the order of the leaves, the percentages, the dose, the mismatch and the
notes all follow from the rounded weights. A plan judges `--limit` by those weights, deducts them and buys
for them. The grams on hand, left and to buy are never rounded.

**A coarse `--round` can make a recipe much worse,** even worse than one of its leaves alone. With
`--batch 10 --round 5`, a perfect blend of three parts to one may be weighed as 5 g of each. The printed
mismatch is that of the rounded weights, so compare it with what you get without `--round`.

## The files
The stock and the favorites are UTF-8 CSV, with a row for each tea. The first column is `name`, and the others are any flavor
notes that you like. Levels go from 0 to 10, are rounded to hundredths, and are 0 if left blank. The
favorites may have the stock's notes in any order, or leave some out, but can't add others.

    name,malt,smoke,honey
    Assam,8,,2
    Lapsang Souchong,3,9,1

## Planning orders
`plan` says what to blend from the leaf on hand, and what to buy. It changes no file.

    tmp/blend plan examples/stock.csv examples/lost.csv examples/have.csv examples/orders.csv -k 3 -b 250

Each recipe is printed as `find` prints it, for one batch. They're cut short here:

    Old Caravan: 3 of 6 batches
      52.9%  132.38 g  Keemun
      31.5%   78.68 g  Lapsang Souchong
      15.6%   38.94 g  Assam
      ...

    Old Caravan: 1 of 6 batches
      46.7%  116.86 g  Lapsang Souchong
      31.4%   78.47 g  Yunnan Gold
      21.9%   54.67 g  Assam
      ...

    Old Caravan: 2 of 6 batches not made
      What's left gives a mismatch of 41.8%.

    Old Caravan: 2 of 6 batches after buying
      52.9%  132.38 g  Keemun
      31.5%   78.68 g  Lapsang Souchong
      15.6%   38.94 g  Assam
      ...

    Leaf used:
      Assam: 171.49 g, 1828.51 g left
      Keemun: 397.14 g, 2.86 g left
      Lapsang Souchong: 352.90 g, 47.10 g left
      Yunnan Gold: 78.47 g, 921.53 g left
    To buy:
      Keemun: 261.90 g
      Lapsang Souchong: 110.26 g

It takes two more CSV files.

| File | Header | Rows |
|-|-|-|
| ON_HAND | `name,grams` | Stocked leaves, with 0 to 1,000,000,000 g to two decimals. Blank grams, or no row, means none |
| ORDERS | `name,batches` | Favorites, each listed once, with a whole number from 1 to 10,000. From 1 to 1,000,000 orders, not counting blank rows |

Orders are filled from top to bottom, and each starts with all the leaves that have any left.
1. It takes the recipe that `find` would give if the stock had only those leaves.
2. If there's none, or its printed mismatch is over `--limit`, the rest of the order isn't made.
3. Otherwise it makes as many whole batches as are needed and there's leaf for, perhaps none.
4. If more are needed, it sets aside the recipe's leaves that are too short for another batch, for this
   order only, and goes back to 1.

**A plan may miss the best use of the shelf.** An early order can take leaf that a later one needed
more, and a leaf that's set aside might have served in a smaller amount. Another sequence of the same
orders may make more batches.

"To buy" is what all the unmade batches need together, by the recipes that `find` gives from the whole
stock, less what's left after the last order. Each of those recipes is printed as "after buying", even if
what's left already covers it. Its batches still count as unmade, and add nothing to "Leaf used". If the
whole stock's recipe is over the limit, the plan gives its mismatch, and if there's none, it says so. Either
way it buys nothing for that order. Unmade batches still give exit code 0.

**Blend the plan as it's printed.** What you have, plus what it says to buy, is enough for every printed
recipe. If you add the new leaf to ON_HAND and plan again, it may choose other recipes, and ask for more.

## The search
It's non-negative matching pursuit. Each step picks the leaf that best fits the flavor that's still
unexplained, or the earlier in the stock file if there's a tie. It adds two thirds of the amount that
would fit best, which leaves room for other leaves. New leaves stop coming in at the limit on kinds, or
when none scores over 0.5% of the favorite's strength, and the chosen ones are then topped up in the
same way. src/pursuit.stet has the details.

It may miss the best possible blend, and **having more leaves can give a worse recipe.** A leaf that fits
well alone is picked first and never taken out, even if the others would have done better without it.
So a plan can fill an order from three leaves, and leave it unmade once you have a fourth.

The search passes over a leaf that's **too faint** for the favorite, as if its row weren't in the stock
file. That's a leaf whose highest level is less than a third of the favorite's highest, whichever notes
those are on. So a leaf whose highest is 3 may be used for a favorite whose highest is 9, but not 9.01.
Each favorite is judged alone. If one gets no recipe, and shares a note with a leaf that was passed over,
its line is `No recipe: no stocked leaf that fits it is strong enough.`

The dose itself has no cap. It can still be over 3 times the usual amount, since leaves dilute each other.

    tmp/blend trial --seed 1

That makes up 4,000 teas with 48 notes, and 1,000 lost favorites. It runs the vector search and a plain
one, compares every step, and shows the best, median and worst recipes. On a Xeon with AVX-512, the
plain search took about 1,200 ms, and the vector search 6 ms.

## Speed
`find` has two paths, which print the same text. The fast one takes any stock of up to 64 notes.

| Stage | Fast path, in src/ | General path |
|-|-|-|
| Read the files | load and skim, on all cores. They leave mistakes and odd files to sheet | sheet |
| Pick the best leaf | sieve scores 64 leaves at a time in bytes, and skips cells that can't win. Only the few within its rounding margin are scored exactly | wide and shelf |
| Take steps | flight, sparse and group, with 16 favorites in vector lanes | wide |
| Weigh, taste and print | weighing, splitting, cupping, faults and cards | recipe, tasting and report |

The general path takes wider stocks, and batches of over 11 million tonnes. If the leaves are too alike
for the sieve, the fast path scores them all with shelf.

These are typical times on four cores of that Xeon, whose speed varied by up to 2x with its load.
bench/make_load.py writes the files.

| Teas | Favorites | 3 kinds | 5 kinds | 8 kinds | Memory |
|-|-|-|-|-|-|
| 4,000 | 300,000 | 0.21 s | 0.28 s | 0.52 s | 43 MB |
| 100,000 | 20,000 | 0.09 s | 0.13 s | 0.17 s | 28 MB |

`plan` reads with sheet and amounts, searches with offer, and weighs and prints as the general path does.
An order only searches the leaves on hand, and lots with the same levels are scored once. Up to 6,000
different teas are narrowed down by estimates, and more by shortlist, which uses the sieve's cells.

Its time goes on orders that find only scraps, since each tries hundreds or thousands of recipes. These are
for 1,000 orders of 1 to 20 batches, with 48 notes. They take under 100 MB, or about 200 MB with 100,000
teas. slow/plan_times.sh and slow/drained_shelf.sh time loads like most of them.

| Stock | Leaf of each tea | Options | Time |
|-|-|-|-|
| 4,000 teas | Up to 2,000 g | | 0.15 s |
| 4,000 teas | Up to 300 g, so that the shelf runs out | | 1.3 s |
| 100,000 teas, with 4,000 on hand | Up to 300 g | | 1.8 s |
| 400 lots each of ten teas | Up to 300 g | | 1.4 s |
| The same, if the lots differ by a hundredth | Up to 300 g | | 2.8 s |
| 4,000 teas of one style | Up to 300 g | | 4 s |
| 4,000 teas | 1 g | `--limit 100` | 2.6 s |
| 5,800 teas | Up to 2,000 g | `--batch 5000` | 2.7 s |
| 8,000 teas | Up to 2,000 g | `--batch 5000` | 3.8 s |
| 20,000 teas | Up to 2,000 g | `--batch 5000` | 14 s |
| 100,000 teas | Up to 2,000 g | `--batch 5000` | 2 minutes |

**When there's too little of thousands of teas, the time grows faster than their number,** since an order
tries more recipes, and each search has more to look at. It's worst if they're alike: with `--batch 5000`,
16,000 teas of one style took 90 s. And 4,000 lots of a single tea that differ by a hundredth took 26 s,
with up to 300 g of each. A `--round` that leaves out most of each recipe is slower too, since fewer leaves
are set aside at a time. With `--round 100`, which is the whole batch, the 1 g load took 13 s. Without
AVX-512, plans on over 6,000 teas took 1.4 to 2.7 times as long.

## What's proved and what's tested
The rules are numbered as in NOTES.md. Each proof starts from the levels that were read, and says nothing
of a run that panics. course, truth, descent, restock, cup and proofs/ in src/ hold only definitions and
lemmas. Three gaps apply to every recipe:
- A leaf's share and a cup's levels are worked out in floats, to about 15 digits. The library is trusted
  to round a level that's next to a tie.
- That no other multiples of `--round` would be closer to the shares is only tested.
- Working out the mismatch from the cup, and rounding it, are only tested.

**Proved of the fast path,** which is what an ordinary `find` runs
- A recipe has only stocked leaves, each once and above zero, and no more kinds than allowed. Its
  weights add up to exactly the batch (rules 1, 2 and 3, `Finder.run` and `weighing.weigh`).
- No recipe has a leaf that's too faint for its favorite (rule 7, `Finder.run` and `cards.write`).
- A favorite has a recipe if its search picked any leaf. Each weight is a multiple of `--round`, and is
  less than that from the share that the search gave its leaf. A picked leaf is only left out if its
  share is under `--round` (rule 12, `weighing.weigh`).
- The notes listed as too weak or too strong are exactly those that are off by more than the tolerance,
  in a cup of the batch as it's weighed, at the dose that fits best (rule 6, `cupping.taste`).
- The text has a line for each of those weights and notes, with the right grams or levels on it
  (`cards.write`). The rest of the text is only tested: the names, the order of the lines, the
  percentages, the dose and the mismatch.
- Each leaf that the search picks has the score that the plain search would give it, to the bit (half of
  rule 5, `Finder.run`). **That it picks the same leaves, and stops at the same step, is only tested.**
  So is its saying that no leaf fits, since a search that picked nothing would meet these claims.

**Proved of the general path**
- The search for over 64 notes has the plain one's leaves and scores, to the bit (rule 5,
  `wide.agrees_with_plain`). At each step, both take the best leaf that isn't too faint, within the
  stock and the limit on kinds (rule 7).
- The weights keep rules 1, 2, 3 and 12, and the notes that are off keep rule 6, as on the fast path
  (`recipe.weigh`, `tasting.taste` and `tasting.notes_off`). Putting those together as text is only tested.
- Adding a row that's too faint for a favorite, anywhere in the stock, changes none of the leaves or
  scores in that favorite's plain search (part of rule 8, `plain.faint_row_changes_no_step`). That the
  printed recipe stays the same too is only tested.

**Proved of a plan** (`plan.make`), before it's put into text
- For each leaf, what the recipes use plus what's left is exactly what was on hand, and what's left is
  never below zero (rule 9).
- An order's made and unmade batches add up to what was ordered. Taking later orders away changes none
  of its recipes or batches (rule 10, `plan.later_orders_change_nothing`).
- Each recipe that's made, or bought for, keeps rules 1, 2, 3 and 7. Its weights are multiples of
  `--round`, and its mismatch, as rounded for printing, is within the limit. That's only part of rule 11.
  That each weight is near its share, and that the right notes are listed, is proved of the general
  path's functions. That a plan uses those properly is only tested.
- If a mismatch is given as the reason for not making batches, or not buying for them, it's over the limit.
  That it's really that of what's left, or of the whole stock, is only tested, as is saying there's no recipe.
- What's on hand, plus what's to buy, is enough for every made and "after buying" recipe, and none of what's
  bought is spare (rule 13). Adding that up never overflows, even for 1,000,000 of the largest orders.
  That the recipes bought for are the whole stock's, and that each of them is printed, is only tested.
- Each leaf that its search picks has the score that the plain search would give it (`Offer.search`).
  **That it picks the leaves that `find` would, and makes all the batches that the four steps call for,
  is only tested,** since a plan that made and bought nothing would meet these claims.

**Proved of every search, on up to 1,000 notes:** no step raises the square of the mismatch by more than
a millionth of it for each note, plus 1e-20 (rule 4, `Finder.run`, `Offer.search` and
`plain.no_step_strays`). That's the mismatch by the search's own record of the unexplained flavor. That
the real leaves, mixed in the steps' amounts, come closer too is only tested, as is the rule on more notes.
The weights are rounded after the search, so this says nothing of what `--round` costs.

**Checked at run time:** the shares of a recipe aren't all zero or too large, its dose is above zero,
and its cup's levels are in range. No input is known to fail these, but nothing proves that `find` or
`plan` never panics. `find` prints recipes as they're ready, so a panic could come after some of them.

**Only tested**
- The fast search's choices. They're compared with the plain search's on generated stocks of up to 764
  leaves and 64 notes, through `find` itself on files of several pieces, and in each trial. The generated
  stocks have leaves on both sides of the rule on faint leaves, down to a hundredth.
- That the fast search passes over only the leaves that are too faint, and that those change no recipe
  (rule 8). Stocks are compared with and without them, by their steps and by what `find` prints.
- Which reason is given when a favorite that has some flavor gets no recipe.
- The sieve's margins and ceilings, on which those choices rest. Each is compared with the worst case
  that it has to allow for, at every step of whole searches, on up to 2,200 leaves.
- A plan's choices and its text. Whole plans are compared with following the four steps by `find`, on
  generated stocks of up to 39 leaves and 90 notes. Its search is compared with the plain one as leaves
  are set aside, by estimates and by shortlist, and so are their margins, ceilings and finalists. Generated
  plans are also added up from their text alone, as test/full_size_plan.py does for 1,000 orders.
- A plan's speed. test/plan_times.py checks that 100,000 teas that mostly aren't on hand add little work.
- Reading the files, checking the options and passing them on, and printing each favorite once and in
  order when the work is shared among cores.
- That names can be seen and told apart. The proofs of rule 1 go by a leaf's position in the stock.
- The two paths print the same text. test/paths_agree.py compares whole runs, and slow/paths_agree.sh
  does so at the sizes above. test/full_size.py checks 1,000 printed recipes against their files,
  with and without `--round`.
