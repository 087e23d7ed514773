# Notes

## Open questions
- Should there be a limit on how much leaf goes in a cup? Matching pursuit fits a flavor's shape, and
  its amounts needn't add up to one. So each recipe gives a dose, such as 1.10 times the usual amount
  of leaf. A very faint leaf of the right shape can win, with a dose that nobody would brew. For now
  the dose is printed, and has no limit. For a favorite of malt 8, a leaf of malt 0.01 at 800 times
  the usual amount beats one of malt 8 and smoke 0.5. A faint leaf can also take so much of a small
  batch that a strong one rounds to nothing. The alternative is to pass over leaves that are too faint.
- Should the notes be judged at the dose as it's printed? For now they're judged at the dose that fits
  best, which is then shown to three digits or more. So a cup that's brewed as printed can differ from
  the listed levels by 0.5%. With `-t 0`, a leaf of malt 9.96 for a favorite of 10 gets "Brew 1.00" and
  nothing too weak.
- Does "stocked" include how much is on the shelf? For now every row of the stock file is stocked,
  in any amount.

## Rules that must always hold
1. A recipe only calls for leaves that I stock, each once, and in an amount above zero.
2. A recipe never has more kinds of leaf than I allow.
3. The weights add up to exactly my batch.
4. No step of the search takes the blend further from my favorite, apart from rounding.
5. The vector search gets the same scores, to the bit, and picks the same leaves as the plain one.
6. The notes that I'm told are too weak or too strong are those of the batch as I'd weigh it, and
   none that's off by more than my tolerance is left out.

## Other rules
- Names of teas and notes are compared as a recipe would show them, without regard to case,
  surrounding spaces or invisible characters. A name that's blank, or listed twice in one file, is
  refused.
- A row whose cells are all blank is skipped. Any other mistake in a file stops the run, before any
  recipe is printed.
- A file that isn't UTF-8 counts as one that can't be read, so the exit code is 2 and no line is named.
- A favorites file with no teas is refused. A stock with no teas is allowed, and gives no recipes.
- A favorite that has no flavor, or that no leaf fits, gets a line that says so, and the exit code is
  still 0. A stocked leaf with no flavor is never picked.
- Leaves are listed heaviest first, and notes worst first. Ties keep the order in which the leaves
  were picked, or that of the stock's columns.
- The percentages add up to 100.0, and one that would be 0.0% is shown as <0.1%.
- A cup's note is rounded to hundredths before it's compared with the tolerance, and can be over 10.
- A trial's seed decides everything that it prints, apart from the times.
