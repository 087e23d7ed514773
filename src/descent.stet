// Rule 4 of NOTES.md: no step makes the residual longer, apart from rounding. This is only proofs.
//
// A step of `a` along a direction d changes the residual's square by a^2 |d|^2 - 2 a score. With
// a = 2/3 score and |d| near 1, that's negative. The lemmas carry the rounding along, note by note.
import ./course { Course, subtracted }
import ./flavor { Tea }
import ./pursuit { Step, score_of, squares_of, step_share }

// Rounding grows with the number of notes, so the proof has to stop somewhere.
pub const most_notes = 1000

pub spec fn widened(numbers: [F32]) -> [F64] { numbers.map(number => F64(number)) }
pub spec fn square_of(numbers: [F32]) -> F64 { squares_of(widened(numbers), numbers.size) }

// The square grows by at most a millionth for each note.
pub spec fn is_no_further(after: [F32], before: [F32]) -> Bool {
  before.size <= most_notes
    and square_of(after) <= square_of(before) * (1.0 + F64(before.size) * 1e-6) + 1e-20
}

pub spec fn never_strays(right: Course, steps: [Step]) -> Bool {
  every done in 0..steps.size {
    is_no_further(right.residual(steps[..done + 1]), right.residual(steps[..done]))
  }
}

pub spec fn is_direction(parts: [F32]) -> Bool {
  (every part in parts { 0.0 <= part <= 1.01 }) and square_of(parts) <= 1.01
}

// Subtracting a step from this rounds back to it, so nothing gets lower.
pub const lowest: F32 = -1_099_511_627_776.0

pub spec fn is_residual(notes: [F32]) -> Bool {
  every note in notes { lowest <= note <= 11.0 }
}

// The course is that of real teas, with few enough notes.
pub spec fn is_real(right: Course) -> Bool {
  right.first_residual.size <= most_notes
    and is_residual(right.first_residual)
    and every parts in right.directions {
      parts.size == right.first_residual.size and is_direction(parts)
    }
}

pub proof fn true_scores_never_stray(right: Course, steps: [Step]) {
  require is_real(right), right.has_scores(steps)

  claim never_strays(right, steps) and is_residual(right.residual(steps))

  if steps.last() is some(last) {
    earlier = steps[..steps.size - 1]
    true_scores_never_stray(right, earlier)
    one_step(right.residual(earlier), right.direction(last.leaf), last.score)
  }
}

pub proof fn teas_make_a_real_course(stock: [Tea], favorite: Tea, max_kinds: Int) {
  require favorite.levels.size <= most_notes,
    every leaf in stock { leaf.levels.size == favorite.levels.size }

  claim is_real(course.of(stock, favorite, max_kinds))

  prove every leaf in stock { is_direction(pursuit.direction_of(leaf.hundredths())) } by {
    levels_have_a_direction(leaf.hundredths())
  }
}

pub proof fn levels_have_a_direction(levels: [Int]) {
  require levels.size <= most_notes, every level in levels { 0 <= level < 1024 }

  claim is_direction(pursuit.direction_of(levels))

  prove every level in levels {
    is_level(flavor.as_float(level)) and (level == 0) == (flavor.as_float(level) == 0.0)
  }

  has_a_length_of_one(flavor.floats(levels), pursuit.direction_of(levels))
}

pub proof fn levels_are_a_residual(levels: [Int]) {
  require every level in levels { 0 <= level < 1024 }

  claim is_residual(pursuit.residual_of(levels))
}

spec fn is_level(level: F64) -> Bool { level == 0.0 or 0.009 <= level <= 10.3 }

spec fn is_scaled(parts: [F32], levels: [F64], length: F64) -> Bool {
  parts.size == levels.size and every note, level in levels {
    is_level(level)
      and identical(parts[note], if level == 0.0 { F32(0) } else { F32(level / length) })
  }
}

proof fn has_a_length_of_one(levels: [F64], parts: [F32]) {
  spec square = squares_of(levels, levels.size)

  require levels.size <= most_notes, is_scaled(parts, levels, square.sqrt())

  claim is_direction(parts)

  squares_only_grow(levels, levels.size)
  length = if square == 0.0 { 1.0 } else { square.sqrt() }
  prove 0.008 <= length <= 400.0 and square <= 1.0001 * (length * length)
  prove every note, level in levels { is_part(parts[note], level, length) } by {
    one_part(level, square)
  }

  parts_add_up(levels, parts, length, levels.size)
  prove square_of(parts) * (length * length) <= 1.005 * (length * length)
  cancel(square_of(parts), length * length)
}

proof fn cancel(own: F64, square: F64) {
  require 0.0 <= own <= 1e4, 1e-5 <= square <= 1e6, own * square <= 1.005 * square

  claim own <= 1.01
}

spec fn is_part(part: F64, level: F64, length: F64) -> Bool {
  0.0 <= part <= 1.001 and part * part * (length * length) <= 1.001 * (level * level)
}

proof fn one_part(level: F64, square: F64) {
  claim if 0.009 <= level <= 10.3 and level * level <= square <= 120_000.0 {
    square > 0.0 and is_part(F32(level / square.sqrt()), level, square.sqrt())
  }
}

proof fn squares_only_grow(levels: [F64], count: Int) {
  spec square = squares_of(levels, count)

  require 0 <= count <= levels.size, count <= most_notes, every level in levels { is_level(level) }

  claim square == 0.0 or 8e-5 <= square <= F64(count) * 110.0
  claim every note in 0..count { levels[note] * levels[note] <= square }

  if count > 0 {
    squares_only_grow(levels, count - 1)
    prove is_level(levels[count - 1])
    prove squares_of(levels, count - 1) <= square
  }
}

proof fn parts_add_up(levels: [F64], parts: [F32], length: F64, count: Int) {
  spec own = squares_of(widened(parts), count)

  require 0 <= count <= levels.size,
    count <= most_notes,
    parts.size == levels.size,
    0.008 <= length <= 400.0
  require every note, level in levels { is_level(level) and is_part(parts[note], level, length) }

  claim 0.0 <= own <= F64(count) * 2.0
  claim own * (length * length) <= 1.001 * squares_of(levels, count) + F64(count) * 2e-10

  if count > 0 {
    parts_add_up(levels, parts, length, count - 1)
    squares_only_grow(levels, count - 1)
    prove is_level(levels[count - 1]) and is_part(parts[count - 1], levels[count - 1], length)
  }
}

proof fn one_step(residual: [F32], parts: [F32], score: F32) {
  spec after = subtracted(residual, parts, score)

  require is_residual(residual),
    is_direction(parts),
    parts.size == residual.size,
    parts.size <= most_notes
  require score > 0.0, score == score_of(parts, residual, parts.size)

  claim is_no_further(after, residual) and is_residual(after)

  score_is_finite(parts, residual, parts.size)
  prove 0.0 <= step_share * score <= 20_000.0 and parts.size > 0
  all_notes(residual, parts, score, parts.size)
  step_pays_off(square_of(after), square_of(residual), square_of(parts), score, F64(parts.size))
  prove every note in 0..parts.size { lowest <= after[note] <= 11.0 } by {
    stays_in_range(residual[note], step_share * score * parts[note])
  }
}

proof fn stays_in_range(note: F32, explained: F32) {
  require lowest <= note <= 11.0, 0.0 <= explained <= 30_000.0

  claim lowest <= note - explained <= 11.0
}

pub proof fn score_is_finite(parts: [F32], residual: [F32], count: Int) {
  require is_residual(residual), every part in parts { 0.0 <= part <= 1.01 }
  require 0 <= count <= most_notes

  claim F64(count) * -2e12 <= F64(score_of(parts, residual, count)) <= F64(count) * 20.0

  if 0 < count <= min(parts.size, residual.size) {
    score_is_finite(parts, residual, count - 1)
    prove 0.0 <= parts[count - 1] <= 1.01 and lowest <= residual[count - 1] <= 11.0
  }
}

// What's known after `count` notes: `after`, `before` and `own` are the squares of the two
// residuals and the direction.
spec fn is_tallied(after: F64, before: F64, own: F64, score: F64, added: F64, count: F64) -> Bool {
  0.0 <= before <= count * 2e24
    and 0.0 <= after <= count * 2e24
    and 0.0 <= own <= count * 2.0
    and is_balanced(after, before + added * added * own, 2.0 * added * score, count)
}

// Without rounding, `after` would be `squares - cross`, and `cross` no larger than `squares`.
spec fn is_balanced(after: F64, squares: F64, cross: F64, count: F64) -> Bool {
  slack = count * (8e-7 * squares + 1e-24)
  -(squares + slack) <= cross <= squares + slack and after <= squares - cross + slack
}

proof fn all_notes(residual: [F32], parts: [F32], score: F32, count: Int) {
  spec after = widened(subtracted(residual, parts, score))

  require is_residual(residual), is_direction(parts), parts.size == residual.size
  require 0 <= count <= parts.size, count <= most_notes, 0.0 <= step_share * score <= 20_000.0

  claim is_tallied(
    squares_of(after, count),
    squares_of(widened(residual), count),
    squares_of(widened(parts), count),
    score_of(parts, residual, count),
    step_share * score,
    F64(count),
  )

  if count > 0 {
    last = count - 1
    all_notes(residual, parts, score, last)
    score_is_finite(parts, residual, last)
    prove identical(F64(last) + 1.0, F64(count))
    one_note(
      squares_of(after, last),
      squares_of(widened(residual), last),
      squares_of(widened(parts), last),
      score_of(parts, residual, last),
      step_share * score,
      F64(last),
      residual[last],
      parts[last],
    )
  }
}

proof fn one_note(
  after: F64,
  before: F64,
  own: F64,
  score: F32,
  added: F32,
  count: F64,
  note: F32,
  part: F32,
) {
  spec left = F64(note - added * part)

  require 0.0 <= count <= 1000.0, 0.0 <= added <= 20_000.0, -1e16 <= score <= 1e16
  require lowest <= note <= 11.0, 0.0 <= part <= 1.01
  require is_tallied(after, before, own, score, added, count)

  claim is_tallied(
    after + left * left,
    before + F64(note) * F64(note),
    own + F64(part) * F64(part),
    part.mul_add(note, score),
    added,
    count + 1.0,
  )

  (a, r, d) = (F64(added), F64(note), F64(part))
  (squares, more_squares) = (before + a * a * own, r * r + a * a * (d * d))
  (cross, more_cross) = (2.0 * a * F64(score), 2.0 * a * (d * r))
  all_squares = before + r * r + a * a * (own + d * d)
  all_cross = 2.0 * a * F64(part.mul_add(note, score))
  subtracting_rounds(added, note, part)
  scoring_rounds(added, note, part, score)
  squaring_rounds(a * a, before, own, r * r, d * d)
  balances_add(
    after,
    squares,
    cross,
    count,
    left * left,
    more_squares,
    more_cross,
    all_squares,
    all_cross,
  )
}

spec fn is_one_balanced(after: F64, squares: F64, cross: F64) -> Bool {
  0.0 <= after <= 1e30
    and 0.0 <= squares <= 1e30
    and cross.abs() <= 1.00000001 * squares + 1e-30
    and after <= squares - cross + 6e-7 * squares + 1e-25
}

spec fn is_about_the_sum(sum: F64, a: F64, b: F64, error: F64) -> Bool {
  room = error * (a.abs() + b.abs()) + 1e-30
  sum.abs() <= 1e30 and a + b - room <= sum <= a + b + room
}

proof fn subtracting_rounds(added: F32, note: F32, part: F32) {
  spec (a, r, d, left) = (F64(added), F64(note), F64(part), F64(note - added * part))

  require 0.0 <= added <= 20_000.0, lowest <= note <= 11.0, 0.0 <= part <= 1.01

  claim is_one_balanced(left * left, r * r + a * a * (d * d), 2.0 * a * (d * r))
}

proof fn scoring_rounds(added: F32, note: F32, part: F32, score: F32) {
  spec twice = 2.0 * F64(added)

  require 0.0 <= added <= 20_000.0,
    lowest <= note <= 11.0,
    0.0 <= part <= 1.01,
    -1e16 <= score <= 1e16

  claim is_about_the_sum(
    twice * F64(part.mul_add(note, score)),
    twice * F64(score),
    twice * (F64(part) * F64(note)),
    1.5e-7,
  )

  (sum, product) = (F64(part.mul_add(note, score)), F64(part) * F64(note))
  room = 1.3e-7 * (F64(score).abs() + product.abs()) + 1e-36
  prove sum.abs() <= 1e17 and F64(score) + product - room <= sum <= F64(score) + product + room by {
    cases score >= 0.0, note >= 0.0
  }

  scaling_rounds(twice, sum, score, product)
}

proof fn scaling_rounds(factor: F64, sum: F64, a: F64, b: F64) {
  spec room = 1.3e-7 * (a.abs() + b.abs()) + 1e-36

  require 0.0 <= factor <= 50_000.0, sum.abs() <= 1e17, a.abs() <= 1e17, b.abs() <= 1e17
  require a + b - room <= sum <= a + b + room

  claim is_about_the_sum(factor * sum, factor * a, factor * b, 1.5e-7) by {
    cases a >= 0.0, b >= 0.0, sum >= 0.0, a + b >= 0.0
  }
}

proof fn squaring_rounds(factor: F64, before: F64, own: F64, note: F64, part: F64) {
  require 0.0 <= factor <= 1e9,
    0.0 <= before <= 1e28,
    0.0 <= own <= 1e4,
    0.0 <= note <= 1e25,
    0.0 <= part <= 2.0

  claim is_about_the_sum(
    before + note + factor * (own + part),
    before + factor * own,
    note + factor * part,
    1e-12,
  )
}

proof fn balances_add(
  after: F64,
  squares: F64,
  cross: F64,
  count: F64,
  more_after: F64,
  more_squares: F64,
  more_cross: F64,
  all_squares: F64,
  all_cross: F64,
) {
  require 0.0 <= count <= 1000.0, 0.0 <= after <= 1e30, 0.0 <= squares <= 1e30, all_squares >= 0.0
  require is_balanced(after, squares, cross, count),
    is_one_balanced(more_after, more_squares, more_cross)
  require is_about_the_sum(all_squares, squares, more_squares, 1e-12),
    is_about_the_sum(all_cross, cross, more_cross, 1.5e-7)

  claim is_balanced(after + more_after, all_squares, all_cross, count + 1.0)

  both = squares + more_squares
  (slack, next_slack) =
    (count * (8e-7 * squares + 1e-24), (count + 1.0) * (8e-7 * all_squares + 1e-24))
  prove 0.0 <= slack <= 0.001 * squares + 1e-20
  prove 0.9999999999 * both - 1e-29 <= all_squares <= 1.0000000001 * both + 1e-29
  prove cross.abs() <= 1.01 * squares + 1e-19
  prove -(1.6e-7 * both + 1e-25) <= all_cross - (cross + more_cross) <= 1.6e-7 * both + 1e-25
  slack_grows(squares, more_squares, all_squares, count)
  prove all_cross <= all_squares + next_slack
  prove -(all_squares + next_slack) <= all_cross
  prove after + more_after <= all_squares - all_cross + next_slack
}

proof fn slack_grows(squares: F64, more: F64, all: F64, count: F64) {
  require 0.0 <= count <= 1000.0, 0.0 <= squares <= 1e30, 0.0 <= more <= 1e30
  require all >= 0.0, 0.9999999999 * (squares + more) - 1e-29 <= all <= 1e30

  claim count * (8e-7 * squares + 1e-24) + 7.9e-7 * (squares + more) + 9e-25
    <= (count + 1.0) * (8e-7 * all + 1e-24)
}

proof fn step_pays_off(after: F64, before: F64, own: F64, score: F32, count: F64) {
  require 1.0 <= count <= 1000.0, 0.0 <= score <= 30_000.0, own <= 1.01
  require is_tallied(after, before, own, score, step_share * score, count)

  claim after <= before * (1.0 + count * 1e-6) + 1e-20
}
