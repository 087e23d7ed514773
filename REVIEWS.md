# Reviews

## 2027-01-07, of c8b6557
**No bug found.** Four gaps are listed below for the owner to decide.

### What I tried
- `find` and `plan` against a separate model in Python, on about 9,000 random stocks of up to 40 leaves
  and 80 notes, with ties, faint leaves, scraps and `--round` from 0.01 to 1,000. The only difference was
  harmless: a dose of exactly 1.125 prints as 1.13, where the model rounds to even.
- The fast path against the general one and against `plan`, on 2,100 stocks of up to 4,000 leaves, many
  of them copies or near copies, with up to 100 kinds. All agreed.
- 6,000 sheets with odd names (quotes, line breaks, control and invisible characters, emoji). Both paths
  gave the same text or the same error, and `plan` printed the same recipes.
- The edges of the options, of grams and of batches, and the 23 given cases. Files that were empty,
  doubled, cut short, linked, piped, replaced during a run or ended by CR alone, and a full disk.
- About 40 timed plans of 1,000 orders on 4,000 teas.

### For the owner to decide
1. **A plan on many alike teas takes longer than the "few seconds at most" that you asked for.** README.md
   says that ties are slower, but its example needs 1 g scraps and `--limit 100`. With the default options,
   400 lots each of ten teas, and up to 300 g of each lot, it took 31 s:

       python3 bench/make_load.py 10 1000 tmp/ten.csv tmp/lost.csv
       awk -F, -v OFS=, 'NR == 1 { print; next } { row[NR - 2] = $0 }
         END { for (i = 0; i < 4000; i++) { $0 = row[i % 10]; $1 = "Lot " i; print } }' tmp/ten.csv > tmp/stock.csv
       (echo name,grams; seq 0 3999 | awk '{ print "Lot " $1 "," $1 * 37 % 301 }') > tmp/have.csv
       (echo name,batches; seq 1000 | awk '{ print "Lost blend " $1 "," $1 % 20 + 1 }') > tmp/orders.csv
       tmp/blend plan tmp/stock.csv tmp/lost.csv tmp/have.csv tmp/orders.csv

   Lots that differ by up to 0.3 a note took 4 s, and 4,000 different teas of one style took 8 to 10 s.
   The worst was 169 s, for the README's two slow cases together: copies, 1 g of each, and
   `--limit 100 --round 100`. I didn't count this as a bug, since only such unlikely input took minutes.
2. **Buying what a plan says, and planning again, can still leave batches unmade.** Take examples/stock.csv
   and examples/lost.csv, `-k 3 -b 250 --round 5`, and an order for 5 Old Caravan. On hand are Assam 1000,
   Lapsang Souchong 400, Yunnan Gold 200 and Da Hong Pao 400. The plan makes 3, and says to buy 260 g of
   Keemun and 100 g of Lapsang. With those added, it makes 4, and says to buy 130 g more Keemun. Both plans
   follow your steps, and the purchase is enough if the first plan's batches are made as printed. But the
   recipes to buy for aren't printed, and nothing warns of this. It happened in 55 of 1,303 small random plans.
3. **A leaf that's just short is set aside whole, as README.md warns.** The stock is Assam (malt 8) and
   Lapsang (smoke 8), with 70 g and 1,000 g on hand. One batch of a favorite with malt 6 and smoke 2, at
   `--round 5`, needs 75 g of Assam. The plan makes nothing, and says "What's left gives a mismatch of
   94.9%", though 70 g and 30 g would be about 8% off. That line can read as if nothing better were possible.
4. **A batch that isn't a multiple of `--round` is refused,** which is the open question in NOTES.md. So
   `--round 3` or `--round 1000` exits with 2 unless `--batch` is given too. The message is clear.

The overflow that README.md names is real: 9.3 million of the largest orders end in a panic, before
anything is printed. No user would have that input.

## 2027-01-07, of 6a08ec3
**One bug found,** which is in a plan's speed. I found no wrong answer. Two more gaps are listed for the owner.

### The bug: a plan on a large stock takes minutes, where seconds would do
**Input.** The stock has 100,000 teas, the size that `find` was tuned for. As with a supplier's catalog, only
4,000 of them are on hand, with up to 300 g each. There are 1,000 orders, and the options are the defaults.

    stet build -o tmp/blend
    python3 bench/make_load.py 100000 1000 tmp/all.csv tmp/lost.csv
    awk 'NR % 25 == 1' tmp/all.csv > tmp/own.csv
    (echo name,grams; seq 25 25 100000 | awk '{ print "Leaf lot " $1 "," $1 * 37 % 301 }') > tmp/have.csv
    (echo name,batches; seq 1000 | awk '{ print "Lost blend " $1 "," $1 % 20 + 1 }') > tmp/orders.csv
    tmp/blend plan tmp/all.csv tmp/lost.csv tmp/have.csv tmp/orders.csv

**The right answer** is this plan in a few seconds. Leaves that aren't on hand only decide what to buy.
With tmp/own.csv as the stock, which has just the 4,000, `plan` makes the very same batches in 1.9 s. `find` on
all 100,000 takes 0.05 s, and I worked out the same "To buy" list from those two outputs.

**What it did.** It took **258 s** on four cores. With every fifth row of that stock, 20,000 teas, it took 45 s.

It's also slow if every tea is on hand. These are for the same orders, with `--batch 5000`, on stocks from
make_load.py where lot N has `N * 37 % 2001` grams:

| Teas | 5,800 | 6,500 | 8,000 | 20,000 |
|-|-|-|-|-|
| Time | 3.1 s | 8.4 s | 20 s | 345 s |

The ticket for plans only sets a time for 4,000 teas. I count this as a bug since the teas and options are
ordinary, and README.md gives times for `find` on 100,000 teas with no warning that `plan` can't keep up.

### What I tried
- Plans on 4,000 teas with batches of 1 to 25 kg, with 1 to 48 kinds, and with teas that have most of the
  48 notes. The slowest took 5.6 s. `find` and `plan` on 65 to 20,000 notes took under 3 s.
- About 8,500 stocks meant to upset the sieve: flat, spiked, tiny, all-or-nothing, scaled or shuffled levels,
  in up to 9,000 leaves, with the largest `--kinds` and `--batch`. Both paths printed the same text, in the
  usual build and in one with `--no-avx512`.
- `trial` on 60 seeds in both builds, including the least and the greatest. The searches always agreed.
- About 31,000 spellings of a level, among them every string of up to four of `0159. -+e/:_"`. Both readers
  agreed, and each level that they accepted had the right value.
- 1,500 pairs of sheets, one of each long enough to be read in pieces. They had mixed line endings, names
  longer than a piece, long runs of blank rows, quoted names that hold what looks like a row, and repeats or
  mistakes deep inside. Both readers gave the same text or the same error.
- 265 favorites mixed from known leaves, at several `--kinds` and `--round`. Also a folder, UTF-16, semicolons,
  odd file names and one pipe given twice, which were each read or refused with a message.

### For the owner to decide
1. **Having more leaf can turn a filled order into an unmade one, with no advice on what to do.** Take
   examples/stock.csv, `--limit 25`, and an order for 5 of this favorite, which is equal parts of three leaves:

       name,malt,smoke,honey,cocoa,floral,grass,toast,earth,brisk
       Thirds,3.33,0.33,2,1.67,3,1,0.67,3.33,3

   With 1,000 g each of Assam, Jasmine Pearl and Ripe Pu-erh, the plan makes all 5, at a mismatch of 0.1%.
   Add 1,000 g of Keemun, and it makes none: "What's left gives a mismatch of 29.4%. The whole stock gives no
   recipe within the limit." `find` gives 28.5%. This follows your steps, and the spec lets the search miss
   the best blend, but it misses by a lot here, and those lines read as if no blend could do.
2. **A coarse `--round` can give a recipe that's worse than one of its leaves alone.** README.md warns of this
   only among the proofs. With examples/stock.csv, three parts of Yunnan Gold to one of Jasmine Pearl is found
   at 0.0%. With `--batch 10 --round 5` it's 5 g of each, at 32.6%, where Yunnan Gold alone gives 25.0%. The
   printed mismatch is true. At `--batch 100 --round 5`, the most that rounding cost any of the 265 was 5.8 points.
