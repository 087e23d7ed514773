// The search, one tea at a time. This says what's right, so keep it obvious, and don't share its
// loops with a faster version.
import ./course
import ./descent
import ./flavor { Tea }
import ./intensity { Intensity }
import ./pursuit { MaxKinds, Step, is_unbeaten, kinds_in, score_of }
import ./restock

// Returns the steps for each favorite.
pub fn search(stock: [Tea], favorites: [Tea], max_kinds: MaxKinds) -> List<List<Step>> {
  require flavor.have_same_notes(stock, favorites)

  claim course.are_followed(stock, favorites, max_kinds, result)
  claim every steps in result { pursuit.keeps_to(steps, stock.size, max_kinds) }
  claim every at, steps in result { pursuit.has_no_faint_leaf(steps, stock, favorites[at]) }

  directions = stock.map(leaf => pursuit.direction(leaf))
  intensities = stock.map(leaf => intensity.of(leaf))
  teas: ProofOnly<List<Tea>> = proof_only(stock)
  favorites.map(favorite => search_one(directions, intensities, favorite, max_kinds, teas))
}

// Rule 4 of NOTES.md. The search's residual is the course's after each step, as its loops show.
pub proof fn no_step_strays(stock: [Tea], favorites: [Tea], max_kinds: MaxKinds, at: Size) {
  spec right = course.of(stock, favorites[at], max_kinds)

  require flavor.have_same_notes(stock, favorites),
    at < favorites.size,
    favorites[at].levels.size <= descent.most_notes

  claim if search(stock, favorites, max_kinds) returns found {
    descent.never_strays(right, found[at])
  } by {
    descent.teas_make_a_real_course(stock, favorites[at], max_kinds)
    descent.true_scores_never_stray(right, search(stock, favorites, max_kinds)[at])
  }
}

// Rule 8 of NOTES.md, a row at a time.
pub proof fn faint_row_changes_no_step(
  small: [Tea],
  large: [Tea],
  row: Size,
  favorites: [Tea],
  max_kinds: MaxKinds,
  at: Size,
) {
  require flavor.have_same_notes(small, favorites), flavor.have_same_notes(large, favorites)
  require at < favorites.size, restock.has_extra_row(small, large, row)
  require intensity.is_too_faint(large[row].hundredths(), favorites[at].hundredths())

  claim if search(small, favorites, max_kinds) returns before
      and search(large, favorites, max_kinds) returns after {
    restock.are_same_steps(before[at], after[at], row)
  } by {
    restock.faint_row_changes_nothing(
      small,
      large,
      row,
      favorites[at],
      max_kinds,
      search(small, favorites, max_kinds)[at],
      search(large, favorites, max_kinds)[at],
    )
  }
}

pub fn score(direction: [F32], residual: [F32]) -> F32 {
  require direction.size == residual.size

  claim identical(result, score_of(direction, residual, residual.size))

  var total = F32(0)
  for note in 0..residual.size { total = direction[note].mul_add(residual[note], total) }

  total
}

fn search_one(
  directions: [List<F32>],
  intensities: [Intensity],
  favorite: Tea,
  max_kinds: MaxKinds,
  stock: ProofOnly<List<Tea>>,
) -> List<Step> {
  spec right = course.of(stock, favorite, max_kinds)
  proved require identical(directions, right.directions), intensities == right.intensities
  proved require every direction in directions { direction.size == favorite.levels.size }
  claim right.has_steps(result)
  claim pursuit.keeps_to(result, directions.size, max_kinds)
      and pursuit.has_no_faint_leaf(result, stock, favorite) by {
    course.keeps_to_the_stock(right, result)
  }

  var residual = pursuit.first_residual(favorite), steps = List<Step>(), chosen = List<Size>()

  usable = strong_enough(intensities, intensity.of(favorite))
  while chosen.size < max_kinds {
    invariant right.starts_with(steps) and identical(residual, right.residual(steps))
    invariant steps.is_empty() or right.is_choosing(steps[..steps.size - 1])
    invariant chosen == kinds_in(steps)

    step = best_step(directions, usable, residual, pursuit.choosing_floor(favorite)) else break
    prove right.is_choosing(steps)
    prove every leaf in 0..directions.size {
      if right.may_use(leaf) {
        usable.has(leaf) and is_unbeaten(step.leaf, step.score, leaf, right.score(steps, leaf))
      }
    }

    prove right.is_next(steps, step)
    subtract(edit residual, directions[step.leaf], step.score)
    steps.push(step)
    chosen.push_unique(step.leaf)
  }

  chosen.sort()
  floor = pursuit.topping_up_floor(favorite)
  while best_step(directions, chosen, residual, floor) is some(step) {
    invariant right.starts_with(steps) and identical(residual, right.residual(steps))
    invariant not right.is_choosing(steps)
    invariant every leaf: Size { chosen.has(leaf) == kinds_in(steps).has(leaf) }

    // Sorting the chosen leaves didn't change which ones compete.
    prove every leaf in kinds_in(steps) {
      chosen.has(leaf) and is_unbeaten(step.leaf, step.score, leaf, right.score(steps, leaf))
    }

    prove right.is_next(steps, step)
    subtract(edit residual, directions[step.leaf], step.score)
    steps.push(step)
  }

  steps
}

// Returns the leaves that aren't too faint, in the stock's order.
fn strong_enough(intensities: [Intensity], favorite: Intensity) -> List<Size> {
  claim every leaf: Size {
    result.has(leaf)
      == (leaf < intensities.size and not intensity.is_under_a_third(intensities[leaf], favorite))
  }

  claim every j in 0..result.size {
    every i in 0..j { result[i] <= result[j] }
  }

  var leaves = List<Size>()
  for leaf, own in intensities {
    if intensity.is_enough(own, favorite) { leaves.push(leaf) }
  }

  leaves
}

spec fn is_best(
  best: Step?,
  directions: [List<F32>],
  leaves: [Size],
  residual: [F32],
  floor: F32,
) -> Bool {
  step = best
    else return every leaf in leaves { not (score_at(directions, leaf, residual) > floor) }
  leaves.has(step.leaf)
    and step.score > floor
    and step.score == score_at(directions, step.leaf, residual)
    and every leaf in leaves {
      is_unbeaten(step.leaf, step.score, leaf, score_at(directions, leaf, residual))
    }
}

spec fn score_at(directions: [List<F32>], leaf: Int, residual: [F32]) -> F32 {
  score_of(directions.get(leaf) else [], residual, residual.size)
}

fn best_step(directions: [List<F32>], leaves: [Size], residual: [F32], floor: F32) -> Step? {
  proved require every j in 0..leaves.size {
    every i in 0..j { leaves[i] <= leaves[j] }
  }

  claim is_best(result, directions, leaves, residual, floor)

  var best: Step? = none, score_to_beat = floor
  for leaf in leaves {
    invariant identical(score_to_beat, best?.score else floor)

    leaf_score = score(directions[leaf], residual)
    if leaf_score > score_to_beat {
      best = Step { leaf, score: leaf_score }
      score_to_beat = leaf_score
    }
  }

  best
}

fn subtract(edit residual: [F32], direction: [F32], leaf_score: F32) {
  proved require direction.size == residual.size
  claim identical(residual, course.subtracted(old residual, direction, leaf_score))

  for note, part in direction { residual[note] -= pursuit.step_share * leaf_score * part }
}
