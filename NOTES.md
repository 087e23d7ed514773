# Notes

## Rules that must always hold
1. A recipe only calls for leaves that I stock, each once, and in an amount above zero.
2. A recipe never has more kinds of leaf than I allow.
3. The weights add up to exactly my batch.
4. No step of the search takes the blend further from my favorite, apart from rounding.
5. The vector search gets the same scores, to the bit, and picks the same leaves as the plain one.
6. The notes that I'm told are too weak or too strong are those of the batch as I'd weigh it, and
   none that's off by more than my tolerance is left out.
7. A recipe never calls for a leaf that's too faint for its favorite: one whose highest level is less
   than a third of the favorite's.
8. Adding such leaves to my stock, anywhere in the file, never changes the recipe that a favorite gets.
   In a plan, one that an earlier order can use may still change what's left for a later one.
9. A plan never uses more of a leaf than I have. What its printed recipes use, plus what's left, is
   exactly what I had.
10. An order's made and unmade batches add up to what I ordered, and later orders never change them.
11. Every recipe that a plan makes keeps rules 1 to 7 and 12, and its printed mismatch is within my limit.
12. Every weight in a recipe is a multiple of my `--round`, and is less than that amount from the leaf's
    exact share.
13. What I have, plus what a plan tells me to buy, is enough to make every printed recipe for its number
    of batches, and nothing more is bought.

## Other rules
- Names of teas and notes are compared as a recipe would show them, without regard to case,
  surrounding spaces or invisible characters. A name that's blank, or listed twice in one file, is
  refused. So a leaf's rows in ON_HAND are never added up.
- A row whose cells are all blank is skipped. Any other mistake in a file stops the run before any
  recipe is printed, even if it's in the row of a leaf that's too faint to use.
- Grams on hand, batches and `--round` go by their value, so 1.500 g, 2.0 batches and `--round 2.500`
  are accepted. They're never rounded, so 1.505 g is a mistake.
- A file that isn't UTF-8 counts as one that can't be read, so the exit code is 2 and no line is named.
- A favorites file with no teas is refused. A stock with no teas is allowed, and gives no recipes.
- Too many orders are reported at the line of the first one that's over the limit.
- Every row of the stock file counts as stocked. `find` takes it that there's any amount of each, and
  `plan` that any amount can be bought.
- A stocked leaf with no flavor is never picked. A favorite that has no flavor, or that no leaf fits,
  gets a line that says so, and the exit code is still 0.
- If two leaves are equally close to being rounded up, and only one can be, it's the earlier picked.
  No other leaf is picked in place of one that rounds to nothing.
- Leaves are listed heaviest first, and notes worst first. Ties keep the order in which the leaves
  were picked, or that of the stock's columns.
- The percentages add up to 100.0, and one that would be 0.0% is shown as <0.1%.
- The printed dose is rounded, so a cup that's brewed as printed can differ from the listed levels by 0.5%.
- A cup's note is rounded to hundredths before it's compared with the tolerance, and can be over 10.
- `find` and `trial` accept a `--limit` that's in range, and ignore it.
- A plan's "Leaf used" leaves out a leaf that no batch used, even if I have some.
- A trial's seed decides everything that it prints, apart from the times.
