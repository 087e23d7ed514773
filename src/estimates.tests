import random
import ./plain
import ./samples { Kind }

test "an estimate is never off by more than half of the margin" (seed: u32, kind: Kind) {
  var rng = random.new(seed)
  teas = samples.any_shop(edit rng, kind)
  favorite = teas.favorites[rng.below(2)]
  directions = teas.stock.map(leaf => pursuit.direction(leaf))
  overlaps = Overlaps.new(directions, favorite.levels.size)

  var residual = pursuit.first_residual(favorite), guesses = Estimates.new(overlaps, favorite)
  for done, step in plain.search(teas.stock, [favorite], 20)[0] {
    residual = samples.after_step(residual, directions[step.leaf], step.score)
    guesses.lower(step.leaf, directions[step.leaf], step.score)
    expect guesses.step_count == done + 1

    allowed = guesses.margin() / 2.0
    for leaf, direction in directions {
      exact = plain.score(direction, residual)
      expect (guesses.runs[leaf / run_size][leaf / lanes % run_rows][leaf % lanes] - exact).abs()
        <= allowed
    }
  }
}

test "the best leaves are finalists, whether there are few or many" (seed: u32, kind: Kind) {
  var rng = random.new(seed)
  note_count = 1 + rng.below(12)
  teas = samples.shop(seed, kind, 1 + rng.below(400), 2, note_count)
  favorite = teas.favorites[rng.below(2)]
  directions = teas.stock.map(leaf => pursuit.direction(leaf))
  overlaps = Overlaps.new(directions, note_count, 0)
  floor = pursuit.choosing_floor(favorite)

  var residual = pursuit.first_residual(favorite), guesses = Estimates.new(overlaps, favorite)
  var offered = List<Size>.filled_by(directions.size, place => place)
  for _ in 0..6 {
    offered.retain(place => {
      is_kept = rng.chance(0.8)
      if not is_kept { guesses.withdraw(place) }
      is_kept
    })

    exact = directions.map(direction => plain.score(direction, residual))
    finalists = Set.of(guesses.finalists(residual, floor))
    expect Set.of(offered).has_all(finalists)

    best = offered.max_by(place => exact[place]) else return
    if not (exact[best] > floor) { return }
    expect offered.all(place => exact[place] < exact[best] or finalists.has(place))
    residual = samples.after_step(residual, directions[best], exact[best])
    guesses.lower(best, directions[best], exact[best])
  }
}
