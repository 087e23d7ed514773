// The search, one tea at a time. This says what's right, so keep it obvious, and don't share its
// loops with a faster version.
import ./flavor { Tea }
import ./pursuit { MaxKinds, Step }

// Returns the steps for each favorite.
pub fn search(stock: [Tea], favorites: [Tea], max_kinds: MaxKinds) -> List<List<Step>> {
  require flavor.have_same_notes(stock, favorites)

  directions = stock.map(leaf => pursuit.direction(leaf))
  favorites.map(favorite => search_one(directions, favorite, max_kinds))
}

pub fn score(direction: [F32], residual: [F32]) -> F32 {
  require direction.size == residual.size

  var total = F32(0)
  for note in 0..residual.size { total = direction[note].mul_add(residual[note], total) }
  total
}

fn search_one(directions: [List<F32>], favorite: Tea, max_kinds: MaxKinds) -> List<Step> {
  var residual = pursuit.first_residual(favorite), steps = List<Step>(), chosen = List<Size>()

  all_leaves = List<Size>.filled_by(directions.size, leaf => leaf)
  while chosen.size < max_kinds {
    step = best_step(directions, all_leaves, residual, pursuit.choosing_floor(favorite)) else break
    subtract(edit residual, directions[step.leaf], step.score)
    steps.push(step)
    chosen.push_unique(step.leaf)
  }

  chosen.sort()
  floor = pursuit.topping_up_floor(favorite)
  while best_step(directions, chosen, residual, floor) is some(step) {
    subtract(edit residual, directions[step.leaf], step.score)
    steps.push(step)
  }

  steps
}

fn best_step(directions: [List<F32>], leaves: [Size], residual: [F32], floor: F32) -> Step? {
  var best: Step? = none, score_to_beat = floor
  for leaf in leaves {
    leaf_score = score(directions[leaf], residual)
    if leaf_score > score_to_beat {
      best = Step { leaf, score: leaf_score }
      score_to_beat = leaf_score
    }
  }

  best
}

fn subtract(edit residual: [F32], direction: [F32], leaf_score: F32) {
  for note, part in direction { residual[note] -= pursuit.step_share * leaf_score * part }
}
