// The search, one tea at a time. This says what's right, so keep it obvious, and don't share its
// loops with a faster version.
import ./course
import ./descent
import ./flavor { Tea }
import ./pursuit { MaxKinds, Step, is_unbeaten, kinds_in, score_of }

// Returns the steps for each favorite.
pub fn search(stock: [Tea], favorites: [Tea], max_kinds: MaxKinds) -> List<List<Step>> {
  require flavor.have_same_notes(stock, favorites)

  claim course.are_followed(
    stock.map(leaf => pursuit.direction(leaf)),
    favorites,
    max_kinds,
    result,
  )
  claim every steps in result { pursuit.keeps_to(steps, stock.size, max_kinds) }
  claim every at, steps in result { pursuit.has_no_faint_leaf(steps, stock, favorites[at]) }

  directions = stock.map(leaf => pursuit.direction(leaf))
  favorites.map(favorite => search_one(directions, favorite, max_kinds))
}

// Rule 4 of NOTES.md. The search's residual is the course's after each step, as its loops show.
pub proof fn no_step_strays(stock: [Tea], favorites: [Tea], max_kinds: MaxKinds, at: Size) {
  spec right = course.of(stock.map(leaf => pursuit.direction(leaf)), favorites[at], max_kinds)

  require flavor.have_same_notes(stock, favorites),
    at < favorites.size,
    favorites[at].levels.size <= descent.most_notes

  claim if search(stock, favorites, max_kinds) returns found {
    descent.never_strays(right, found[at])
  } by {
    descent.teas_make_a_real_course(stock, favorites[at], max_kinds)
    descent.true_scores_never_stray(right, search(stock, favorites, max_kinds)[at])
  }
}

pub fn score(direction: [F32], residual: [F32]) -> F32 {
  require direction.size == residual.size

  claim identical(result, score_of(direction, residual, residual.size))

  var total = F32(0)
  for note in 0..residual.size { total = direction[note].mul_add(residual[note], total) }

  total
}

fn search_one(directions: [List<F32>], favorite: Tea, max_kinds: MaxKinds) -> List<Step> {
  spec right = course.of(directions, favorite, max_kinds)
  proved require every direction in directions { direction.size == favorite.levels.size }
  claim right.has_steps(result)
  claim pursuit.keeps_to(result, directions.size, max_kinds) by {
    course.keeps_to_the_stock(right, result)
  }

  var residual = pursuit.first_residual(favorite), steps = List<Step>(), chosen = List<Size>()

  all_leaves = List<Size>.filled_by(directions.size, leaf => leaf)
  while chosen.size < max_kinds {
    invariant right.starts_with(steps) and identical(residual, right.residual(steps))
    invariant steps.is_empty() or right.is_choosing(steps[..steps.size - 1])
    invariant chosen == kinds_in(steps)

    step = best_step(directions, all_leaves, residual, pursuit.choosing_floor(favorite)) else break
    prove right.is_choosing(steps)
    prove every leaf in 0..directions.size {
      all_leaves[leaf] == leaf
        and is_unbeaten(step.leaf, step.score, leaf, right.score(steps, leaf))
    }

    prove right.is_next(steps, step)
    subtract(edit residual, directions[step.leaf], step.score)
    steps.push(step)
    chosen.push_unique(step.leaf)
  }

  chosen.sort()
  floor = pursuit.topping_up_floor(favorite)
  while best_step(directions, chosen, residual, floor) is some(step) {
    invariant right.starts_with(steps) and identical(residual, right.residual(steps))
    invariant not right.is_choosing(steps)
    invariant every leaf: Size { chosen.has(leaf) == kinds_in(steps).has(leaf) }

    // Sorting the chosen leaves didn't change which ones compete.
    prove every leaf in kinds_in(steps) {
      chosen.has(leaf) and is_unbeaten(step.leaf, step.score, leaf, right.score(steps, leaf))
    }

    prove right.is_next(steps, step)
    subtract(edit residual, directions[step.leaf], step.score)
    steps.push(step)
  }

  steps
}

spec fn is_best(
  best: Step?,
  directions: [List<F32>],
  leaves: [Size],
  residual: [F32],
  floor: F32,
) -> Bool {
  step = best
    else return every leaf in leaves { not (score_at(directions, leaf, residual) > floor) }
  leaves.has(step.leaf)
    and step.score > floor
    and step.score == score_at(directions, step.leaf, residual)
    and every leaf in leaves {
      is_unbeaten(step.leaf, step.score, leaf, score_at(directions, leaf, residual))
    }
}

spec fn score_at(directions: [List<F32>], leaf: Int, residual: [F32]) -> F32 {
  score_of(directions.get(leaf) else [], residual, residual.size)
}

fn best_step(directions: [List<F32>], leaves: [Size], residual: [F32], floor: F32) -> Step? {
  proved require every j in 0..leaves.size {
    every i in 0..j { leaves[i] <= leaves[j] }
  }

  claim is_best(result, directions, leaves, residual, floor)

  var best: Step? = none, score_to_beat = floor
  for leaf in leaves {
    invariant identical(score_to_beat, best?.score else floor)

    leaf_score = score(directions[leaf], residual)
    if leaf_score > score_to_beat {
      best = Step { leaf, score: leaf_score }
      score_to_beat = leaf_score
    }
  }

  best
}

fn subtract(edit residual: [F32], direction: [F32], leaf_score: F32) {
  proved require direction.size == residual.size
  claim identical(residual, course.subtracted(old residual, direction, leaf_score))

  for note, part in direction { residual[note] -= pursuit.step_share * leaf_score * part }
}
