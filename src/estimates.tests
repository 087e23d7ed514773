import random
import ./plain
import ./samples { Kind }

test "an estimate is never off by more than half of the margin" (seed: u32, kind: Kind) {
  var rng = random.new(seed)
  teas = samples.any_shop(edit rng, kind)
  favorite = teas.favorites[rng.below(2)]
  directions = teas.stock.map(leaf => pursuit.direction(leaf))
  overlaps = Overlaps.new(directions, favorite.levels.size)

  var residual = pursuit.first_residual(favorite), guesses = Estimates.new(overlaps, favorite)
  for done, step in plain.search(teas.stock, [favorite], 20)[0] {
    residual = samples.after_step(residual, directions[step.leaf], step.score)
    guesses.lower(step.leaf, directions[step.leaf], step.score)
    expect guesses.step_count == done + 1

    allowed = margin(favorite.levels.size, done + 1) * F32(pursuit.length(favorite.levels)) / 2.0
    for leaf, direction in directions {
      exact = plain.score(direction, residual)
      expect (guesses.runs[leaf / run_size][leaf / lanes % run_rows][leaf % lanes] - exact).abs()
        <= allowed
    }
  }
}
