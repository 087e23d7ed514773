// The search, one tea at a time. This says what's right, so keep it obvious, and don't share its
// loops with a faster version.
import ./flavor { Tea }
import ./pursuit { MaxKinds, Step }

// Returns the steps for each favorite.
pub fn search(stock: [Tea], favorites: [Tea], max_kinds: MaxKinds) -> List<List<Step>> {
  directions = stock.map(leaf => pursuit.direction(leaf))
  favorites.map(favorite => search_one(directions, favorite, max_kinds))
}

pub fn score(direction: [F32], residual: [F32]) -> F32 {
  require direction.size == residual.size

  var total = F32(0)
  for note in 0..residual.size { total = direction[note].mul_add(residual[note], total) }
  total
}

fn search_one(directions: [List<F32>], favorite: Tea, max_kinds: MaxKinds) -> List<Step> {
  var residual = pursuit.first_residual(favorite), steps = List<Step>(), kinds = List<Size>()
  loop {
    var best: Step? = none, score_to_beat = pursuit.stop_score(favorite)
    for leaf, direction in directions {
      if kinds.size == max_kinds and not kinds.has(leaf) { continue }
      leaf_score = score(direction, residual)
      if leaf_score > score_to_beat {
        best = Step { leaf, score: leaf_score }
        score_to_beat = leaf_score
      }
    }

    step = best else return steps
    for note, part in directions[step.leaf] {
      residual[note] -= pursuit.step_share * step.score * part
    }

    kinds.push_unique(step.leaf)
    steps.push(step)
  }
}
