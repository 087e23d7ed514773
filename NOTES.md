# Notes

## Open questions
- Should there be a limit on how much leaf goes in a cup? Matching pursuit fits a flavor's shape, and
  its amounts needn't add up to one. So each recipe gives a dose, such as 1.10 times the usual amount
  of leaf. A very faint leaf of the right shape can win, with a dose that nobody would brew. For now
  the dose is printed, and has no limit.
- Does "stocked" include how much is on the shelf? For now every row of the stock file is stocked,
  in any amount.

## Rules that must always hold
1. A recipe only calls for leaves that I stock, each once, and in an amount above zero.
2. A recipe never has more kinds of leaf than I allow.
3. The weights add up to exactly my batch.
4. No step of the search takes the blend further from my favorite, apart from rounding.
5. The vector search gets the same scores, to the bit, and picks the same leaves as the plain one.
6. The notes that I'm told are too weak or too strong are those of the batch as I'd weigh it, and
   none that's off by more than my tolerance is left out.
