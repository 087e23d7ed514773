// The terms of non-negative matching pursuit, which the plain and vector searches both follow.
//
// The residual is the flavor that's still unexplained, and starts as the favorite's own. A leaf's
// score is the dot product of the residual and the leaf's direction. Each step takes the leaf with
// the highest score, or the earliest in the stock if there's a tie, and adds some of it.
//
// A search has two stages. While it's choosing, the whole stock competes, apart from the leaves
// that are too faint for the favorite. That ends when the blend has as many kinds as it may, or
// when no score is above `choosing_floor`. It then tops up, with only the chosen leaves competing,
// until no score is above `topping_up_floor`.
//
// No level is negative, so a score never rises, and a step cuts its own leaf's to a third. That's
// why the search ends, after at most 11 steps for each kind.
import ./flavor { Level, Tea }
import ./intensity { is_too_faint }

pub type MaxKinds = Int where it >= 1

// `leaf` is a position in the stock.
pub data Step { leaf: Size, score: F32 }

// The steps only use stocked leaves, and no more kinds of them than are allowed.
pub spec fn keeps_to(steps: [Step], leaf_count: Int, max_kinds: Int) -> Bool {
  (every step in steps { step.leaf < leaf_count }) and kinds_in(steps).size <= max_kinds
}

// Rule 7 of NOTES.md.
pub spec fn has_no_faint_leaf(steps: [Step], stock: [Tea], favorite: Tea) -> Bool {
  every step in steps {
    step.leaf < stock.size
      and not is_too_faint(stock[step.leaf].hundredths(), favorite.hundredths())
  }
}

// Each leaf that the steps use, in the order that they were first picked.
pub spec fn kinds_in(steps: [Step]) -> [Size] {
  claim every leaf: Size {
    result.has(leaf) == any step in steps { step.leaf == leaf }
  }

  claim result.all_distinct(leaf => leaf)

  last = steps.last() else return []
  earlier = kinds_in(steps[..steps.size - 1])
  if earlier.has(last.leaf) { earlier } else { earlier + [last.leaf] }
}

// The score from the first `note_count` notes, added up in order.
pub spec fn score_of(direction: [F32], residual: [F32], note_count: Int) -> F32 {
  if not (0 < note_count <= min(direction.size, residual.size)) { return 0.0 }
  last = note_count - 1
  direction[last].mul_add(residual[last], score_of(direction, residual, last))
}

// The step is ahead of a leaf with this score, or is that leaf. A tie goes to the earlier one.
pub spec fn is_unbeaten(best_leaf: Int, best_score: F32, leaf: Int, score: F32) -> Bool {
  not (score > best_score or (score == best_score and score > 0.0 and leaf < best_leaf))
}

// A step adds this share of the amount that would fit best. Leaf is never taken out again, so a
// whole share would let the first leaf crowd out the rest, and turn an even mix of two similar teas
// into two parts to one. Any share between 0 and 2 lowers the mismatch.
pub const step_share: F32 = 2.0 / 3.0

// This is high enough that a leaf nobody could taste doesn't take up one of the kinds.
pub const choosing_share = 0.005

pub fn choosing_floor(favorite: Tea) -> F32 {
  claim result >= 0.0

  F32(choosing_share * length(favorite.levels))
}

// This is low enough that further steps would hardly move the printed weights.
pub const topping_up_share = 0.00001

pub fn topping_up_floor(favorite: Tea) -> F32 {
  claim result >= 0.0

  F32(topping_up_share * length(favorite.levels))
}

// These three describe a tea by its levels in hundredths, which both paths have.
pub spec fn residual_of(levels: [Int]) -> [F32] { levels.map(level => F32(flavor.as_float(level))) }

pub spec fn length_of(levels: [Int]) -> F64 {
  squares_of(flavor.floats(levels), levels.size).sqrt()
}

pub spec fn direction_of(levels: [Int]) -> [F32] {
  levels.map(level => part_of(level, length_of(levels)))
}

pub spec fn part_of(level: Int, length: F64) -> F32 {
  if level == 0 { 0.0 } else { F32(flavor.as_float(level) / length) }
}

pub fn first_residual(favorite: Tea) -> List<F32> {
  claim identical(result, residual_of(favorite.hundredths()))

  favorite.levels.map(level => F32(flavor.to_float(level)))
}

// Returns the leaf's flavor scaled to a length of 1, so that a leaf scores by how well it fits and
// not by how loud it is. A leaf with no flavor gets zeros, and so never wins.
pub fn direction(leaf: Tea) -> List<F32> {
  claim identical(result, direction_of(leaf.hundredths()))

  prove identical(
    leaf.levels.map(level => flavor.to_float(level)),
    flavor.floats(leaf.hundredths()),
  )
  whole = length(leaf.levels)
  leaf.levels.map(level => if level == 0 { F32(0) } else { F32(flavor.to_float(level) / whole) })
}

// Returns how much leaf the step adds, where 1 is the usual amount of leaf for a cup.
pub fn Step.amount(self, leaf_length: F64) -> F64 { F64(step_share * @score) / leaf_length }

// The sum of the squares of the first `count` numbers.
pub spec fn squares_of(numbers: [F64], count: Int) -> F64 {
  claim not identical(result, -0.0)

  if not (0 < count <= numbers.size) { return 0.0 }
  squares_of(numbers, count - 1) + numbers[count - 1] * numbers[count - 1]
}

pub fn length(levels: [Level]) -> F64 {
  spec floats = levels.map(level => flavor.to_float(level))
  claim result >= 0.0 and identical(result, squares_of(floats, levels.size).sqrt())

  var squares = 0.0
  for done, level in levels {
    invariant squares >= 0.0 and identical(squares, squares_of(floats, done))

    squares += flavor.to_float(level) * flavor.to_float(level)
  }

  squares.sqrt()
}

expect direction(Tea { name: "A", levels: [3, 0, 4] }) == [0.6, 0.0, 0.8]
expect direction(Tea { name: "Water", levels: [0, 0] }) == [0.0, 0.0]
