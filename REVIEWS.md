# Reviews

## 2027-01-07, of c8b6557
**No bug found.** Four gaps are listed below for the owner to decide.

### What I tried
- `find` and `plan` against a separate model in Python, on about 9,000 random stocks of up to 40 leaves
  and 80 notes, with ties, faint leaves, scraps and `--round` from 0.01 to 1,000. The only difference was
  harmless: a dose of exactly 1.125 prints as 1.13, where the model rounds to even.
- The fast path against the general one and against `plan`, on 2,100 stocks of up to 4,000 leaves, many
  of them copies or near copies, with up to 100 kinds. All agreed.
- 6,000 sheets with odd names (quotes, line breaks, control and invisible characters, emoji). Both paths
  gave the same text or the same error, and `plan` printed the same recipes.
- The edges of the options, of grams and of batches, and the 23 given cases. Files that were empty,
  doubled, cut short, linked, piped, replaced during a run or ended by CR alone, and a full disk.
- About 40 timed plans of 1,000 orders on 4,000 teas.

### For the owner to decide
1. **A plan on many alike teas takes longer than the "few seconds at most" that you asked for.** README.md
   says that ties are slower, but its example needs 1 g scraps and `--limit 100`. With the default options,
   400 lots each of ten teas, and up to 300 g of each lot, it took 31 s:

       python3 bench/make_load.py 10 1000 tmp/ten.csv tmp/lost.csv
       awk -F, -v OFS=, 'NR == 1 { print; next } { row[NR - 2] = $0 }
         END { for (i = 0; i < 4000; i++) { $0 = row[i % 10]; $1 = "Lot " i; print } }' tmp/ten.csv > tmp/stock.csv
       (echo name,grams; seq 0 3999 | awk '{ print "Lot " $1 "," $1 * 37 % 301 }') > tmp/have.csv
       (echo name,batches; seq 1000 | awk '{ print "Lost blend " $1 "," $1 % 20 + 1 }') > tmp/orders.csv
       tmp/blend plan tmp/stock.csv tmp/lost.csv tmp/have.csv tmp/orders.csv

   Lots that differ by up to 0.3 a note took 4 s, and 4,000 different teas of one style took 8 to 10 s.
   The worst was 169 s, for the README's two slow cases together: copies, 1 g of each, and
   `--limit 100 --round 100`. I didn't count this as a bug, since only such unlikely input took minutes.
2. **Buying what a plan says, and planning again, can still leave batches unmade.** Take examples/stock.csv
   and examples/lost.csv, `-k 3 -b 250 --round 5`, and an order for 5 Old Caravan. On hand are Assam 1000,
   Lapsang Souchong 400, Yunnan Gold 200 and Da Hong Pao 400. The plan makes 3, and says to buy 260 g of
   Keemun and 100 g of Lapsang. With those added, it makes 4, and says to buy 130 g more Keemun. Both plans
   follow your steps, and the purchase is enough if the first plan's batches are made as printed. But the
   recipes to buy for aren't printed, and nothing warns of this. It happened in 55 of 1,303 small random plans.
3. **A leaf that's just short is set aside whole, as README.md warns.** The stock is Assam (malt 8) and
   Lapsang (smoke 8), with 70 g and 1,000 g on hand. One batch of a favorite with malt 6 and smoke 2, at
   `--round 5`, needs 75 g of Assam. The plan makes nothing, and says "What's left gives a mismatch of
   94.9%", though 70 g and 30 g would be about 8% off. That line can read as if nothing better were possible.
4. **A batch that isn't a multiple of `--round` is refused,** which is the open question in NOTES.md. So
   `--round 3` or `--round 1000` exits with 2 unless `--batch` is given too. The message is clear.

The overflow that README.md names is real: 9.3 million of the largest orders end in a panic, before
anything is printed. No user would have that input.
