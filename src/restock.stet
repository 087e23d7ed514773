// Why stocking a leaf that's too faint changes none of a favorite's steps. This is only for claims.
import ./course { Course }
import ./flavor { Tea }
import ./intensity { is_too_faint }
import ./pursuit { Step, is_unbeaten, kinds_in }

// Where a leaf goes when a row is inserted at `row`.
pub spec fn moved(leaf: Int, row: Int) -> Int {
  if leaf < row { leaf } else { leaf + 1 }
}

spec fn origin(leaf: Int, row: Int) -> Int { leaf - Int(leaf > row) }

// The larger stock is the smaller one with another leaf at `row`.
pub spec fn has_extra_row(small: [Tea], large: [Tea], row: Size) -> Bool {
  row < large.size
    and large.size == small.size + 1
    and every leaf in 0..small.size { identical(large[moved(leaf, row)], small[leaf]) }
}

// The steps have the same leaves, in their new positions, and the same scores to the bit.
pub spec fn are_same_steps(before: [Step], after: [Step], row: Int) -> Bool {
  before.size == after.size and every at in 0..before.size {
    after[at].leaf == moved(before[at].leaf, row) and identical(after[at].score, before[at].score)
  }
}

pub proof fn faint_row_changes_nothing(
  small: [Tea],
  large: [Tea],
  row: Size,
  favorite: Tea,
  max_kinds: Int,
  before: [Step],
  after: [Step],
) {
  spec (a, b) = (course.of(small, favorite, max_kinds), course.of(large, favorite, max_kinds))

  require has_extra_row(small, large, row),
    is_too_faint(large[row].hundredths(), favorite.hundredths())
  require a.has_steps(before), b.has_steps(after)

  claim are_same_steps(before, after, row)

  // This is all that the lemmas below need to know of the two stocks.
  prove differ_by(a, b, row)
  stay_together(a, b, row, before, after)
  shorter = min(before.size, after.size)
  have_same_state(a, b, row, before[..shorter], after[..shorter])
  have_same_stage(a, b, row, before[..shorter], after[..shorter])

  // Where one search ends, the other has no step left either.
  if before.size > shorter {
    leaf_fares_alike(a, b, row, before[..shorter], after, before[shorter].leaf)
  } else if after.size > shorter {
    leaf_fares_alike(a, b, row, before, after[..shorter], origin(after[shorter].leaf, row))
  }
}

// The second course has one more leaf, which it may not use.
spec fn differ_by(a: Course, b: Course, row: Size) -> Bool {
  identical(b, Course { ..a, directions: b.directions, intensities: b.intensities })
    and row < b.directions.size
    and b.directions.size == a.directions.size + 1
    and a.intensities.size == a.directions.size
    and b.intensities.size == b.directions.size
    and not b.may_use(row)
    and every leaf in 0..a.directions.size {
      identical(b.directions[moved(leaf, row)], a.directions[leaf])
        and b.intensities[moved(leaf, row)] == a.intensities[leaf]
    }
}

proof fn have_same_state(a: Course, b: Course, row: Size, before: [Step], after: [Step]) {
  require differ_by(a, b, row), are_same_steps(before, after, row)

  claim identical(a.residual(before), b.residual(after))
  claim kinds_in(after).size == kinds_in(before).size
    and every at, leaf in kinds_in(before) { kinds_in(after)[at] == moved(leaf, row) }

  if not before.is_empty() {
    have_same_state(a, b, row, before[..before.size - 1], after[..after.size - 1])
  }
}

proof fn leaf_fares_alike(
  a: Course,
  b: Course,
  row: Size,
  before: [Step],
  after: [Step],
  leaf: Int,
) {
  require differ_by(a, b, row), identical(a.residual(before), b.residual(after))

  claim b.may_use(moved(leaf, row)) == a.may_use(leaf)
  claim identical(b.score(after, moved(leaf, row)), a.score(before, leaf))
}

spec fn is_worth_choosing(right: Course, steps: [Step], leaf: Int) -> Bool {
  right.may_use(leaf) and right.score(steps, leaf) > right.choosing_floor
}

proof fn have_same_stage(a: Course, b: Course, row: Size, before: [Step], after: [Step]) {
  require differ_by(a, b, row), are_same_steps(before, after, row)

  claim a.is_choosing(before) == b.is_choosing(after)

  have_same_state(a, b, row, before, after)
  prove every leaf in 0..a.directions.size {
    if is_worth_choosing(a, before, leaf) { is_worth_choosing(b, after, moved(leaf, row)) }
  }

  prove every leaf in 0..b.directions.size {
    if is_worth_choosing(b, after, leaf) {
      leaf == moved(origin(leaf, row), row) and is_worth_choosing(a, before, origin(leaf, row))
    }
  }

  if not before.is_empty() {
    have_same_stage(a, b, row, before[..before.size - 1], after[..after.size - 1])
  }
}

proof fn take_same_step(
  a: Course,
  b: Course,
  row: Size,
  before: [Step],
  after: [Step],
  x: Step,
  y: Step,
) {
  require differ_by(a, b, row), are_same_steps(before, after, row)
  require a.is_next(before, x), b.is_next(after, y)

  claim y.leaf == moved(x.leaf, row) and identical(x.score, y.score)

  have_same_state(a, b, row, before, after)
  have_same_stage(a, b, row, before, after)
  rival = origin(y.leaf, row)
  prove y.leaf == moved(rival, row)

  // Each search could have taken the other's leaf, at the same score.
  leaf_fares_alike(a, b, row, before, after, x.leaf)
  leaf_fares_alike(a, b, row, before, after, rival)

  // Neither step beats the other.
  prove is_unbeaten(x.leaf, x.score, rival, a.score(before, rival))
  prove is_unbeaten(y.leaf, y.score, moved(x.leaf, row), b.score(after, moved(x.leaf, row)))
}

proof fn stay_together(a: Course, b: Course, row: Size, before: [Step], after: [Step]) {
  spec shorter = min(before.size, after.size)

  require differ_by(a, b, row), a.starts_with(before), b.starts_with(after)
  decreases before.size + after.size

  claim are_same_steps(before[..shorter], after[..shorter], row)
  claim shorter == before.size or a.is_next(before[..shorter], before[shorter])
  claim shorter == after.size or b.is_next(after[..shorter], after[shorter])

  if before.size > shorter {
    stay_together(a, b, row, before[..before.size - 1], after)
  } else if after.size > shorter {
    stay_together(a, b, row, before, after[..after.size - 1])
  } else if shorter > 0 {
    last = shorter - 1
    stay_together(a, b, row, before[..last], after[..last])
    take_same_step(a, b, row, before[..last], after[..last], before[last], after[last])
  }
}
