// What the plain search's arithmetic gives in each lane of a flight. This is only for claims.
//
// Residuals are compared with `==`, since skipping a part that's 0 can change the sign of a zero.
// A step's score is above zero, so for that `==` means the same bits.
import ./course
import ./descent { lowest }
import ./flight { Lane, Row, Steps, lanes }
import ./page
import ./pantry { Pantry }
import ./pursuit { score_of, step_share }

pub spec data Truth { note_count: Int, directions: List<List<F32>>, residuals: List<List<F32>> }

pub spec fn Truth.direction(self, leaf: Int) -> [F32] { @directions.get(leaf) else [] }
pub spec fn Truth.residual(self, lane: Int) -> [F32] { @residuals.get(lane) else [] }
pub spec fn Truth.part(self, leaf: Int, note: Int) -> F32 { @direction(leaf).get(note) else 0.0 }
pub spec fn Truth.note(self, lane: Int, note: Int) -> F32 { @residual(lane).get(note) else 0.0 }

// The leaf's score from the first `count` notes.
pub spec fn Truth.score(self, leaf: Int, lane: Int, count: Int) -> F32 {
  score_of(@direction(leaf), @residual(lane), count)
}

// It has the right sizes, and every number is finite.
pub spec fn Truth.is_sound(self) -> Bool {
  1 <= @note_count <= page.max_notes
    and @residuals.size == lanes
    and (every notes in @residuals { notes.size == @note_count and descent.is_residual(notes) })
    and every parts in @directions { parts.size == @note_count and descent.is_direction(parts) }
}

pub spec fn Truth.is_about(self, stock: Pantry) -> Bool {
  @is_sound()
    and stock.stays_within(@note_count)
    and identical(@directions, stock.directions(@note_count))
}

pub spec fn Truth.is_in(self, rows: [Row], lane: Lane) -> Bool {
  @note_count <= rows.size
    and every note in 0..@note_count { rows[note][lane] == @note(lane, note) }
}

// The lane will have its true residual, once its step has been subtracted.
pub spec fn Truth.is_due(self, rows: [Row], steps: Steps, lane: Lane) -> Bool {
  if not (steps.scores[lane] > 0.0) { return @is_in(rows, lane) }
  added = step_share * steps.scores[lane]
  0.0 <= added <= 20_000.0 and @note_count <= rows.size and every note in 0..@note_count {
    lowest <= rows[note][lane] <= 11.0
      and rows[note][lane] - added * @part(steps.leaves[lane], note) == @note(lane, note)
  }
}

// Any step has a stocked leaf, and that leaf's true score.
pub spec fn Truth.agrees_with(self, steps: Steps) -> Bool {
  every k in 0..lanes {
    if steps.scores[k] > 0.0 {
      steps.leaves[k] < @directions.size
        and steps.scores[k] == @score(steps.leaves[k], k, @note_count)
    }
  }
}

pub proof fn is_finite(truth: Truth, leaf: Int, lane: Lane, note: Int) {
  require truth.is_sound()

  claim 0.0 <= truth.part(leaf, note) <= 1.01 and lowest <= truth.note(lane, note) <= 11.0
  claim if 0 <= note <= truth.note_count { -1e15 <= truth.score(leaf, lane, note) <= 2000.0 }

  if 0 <= note <= truth.note_count {
    descent.score_is_finite(truth.direction(leaf), truth.residual(lane), note)
  }
}

pub proof fn scores_one_more(
  truth: Truth,
  leaf: Int,
  lane: Lane,
  note: Int,
  part: F32,
  unexplained: F32,
  score: F32,
) {
  require truth.is_sound(), 0 <= leaf < truth.directions.size, 0 <= note < truth.note_count
  require part == truth.part(leaf, note),
    unexplained == truth.note(lane, note),
    score == truth.score(leaf, lane, note)

  claim part.mul_add(unexplained, score) == truth.score(leaf, lane, note + 1)

  is_finite(truth, leaf, lane, note)
  equals_add_alike(
    part,
    unexplained,
    score,
    truth.part(leaf, note),
    truth.note(lane, note),
    truth.score(leaf, lane, note),
  )
}

pub proof fn equals_score_alike(truth: Truth, leaf: Int, lane: Lane, residual: [F32], count: Int) {
  require truth.is_sound(), 0 <= leaf < truth.directions.size, 0 <= count <= truth.note_count
  require residual.size == truth.note_count,
    every note, left in residual { left == truth.note(lane, note) }

  claim score_of(truth.direction(leaf), residual, count) == truth.score(leaf, lane, count)

  if count > 0 {
    last = count - 1
    equals_score_alike(truth, leaf, lane, residual, last)
    scores_one_more(
      truth,
      leaf,
      lane,
      last,
      truth.part(leaf, last),
      residual[last],
      score_of(truth.direction(leaf), residual, last),
    )
  }
}

proof fn equals_add_alike(a: F32, b: F32, c: F32, x: F32, y: F32, z: F32) {
  require a == x, b == y, c == z, 0.0 <= x <= 1.01, lowest <= y <= 11.0, -1e15 <= z <= 2000.0

  claim a.mul_add(b, c) == x.mul_add(y, z)
}

pub proof fn zero_scores_nothing(part: F32, unexplained: F32, score: F32) {
  require part == 0.0, lowest <= unexplained <= 11.0, -1e15 <= score <= 2000.0

  claim part.mul_add(unexplained, score) == score
}

pub proof fn zeros_can_be_skipped(truth: Truth, leaf: Int, lane: Lane, start: Int, end: Int) {
  require truth.is_sound(), 0 <= leaf < truth.directions.size, 0 <= start <= end <= truth.note_count
  require every note in start..end { truth.part(leaf, note) == 0.0 }

  claim truth.score(leaf, lane, end) == truth.score(leaf, lane, start)

  is_finite(truth, leaf, lane, start)
  if start < end {
    last = end - 1
    zeros_can_be_skipped(truth, leaf, lane, start, last)
    zero_scores_nothing(
      truth.part(leaf, last),
      truth.note(lane, last),
      truth.score(leaf, lane, last),
    )
  }
}

pub proof fn zero_explains_nothing(unexplained: F32, added: F32, part: F32) {
  claim if lowest <= unexplained <= 11.0
      and 0.0 <= added <= 20_000.0
      and 0.0 <= part <= 1.01
      and (added == 0.0 or part == 0.0) {
    unexplained - added * part == unexplained
  }
}

pub proof fn equals_lose_alike(a: F32, b: F32, added: F32, part: F32) {
  require a == b, lowest <= b <= 11.0, 0.0 <= added <= 20_000.0, 0.0 <= part <= 1.01

  claim a - added * part == b - added * part
}

pub proof fn step_is_due(before: Truth, after: Truth, rows: [Row], steps: Steps, lane: Lane) {
  spec (leaf, score, was) = (steps.leaves[lane], steps.scores[lane], before.residual(lane))

  require before.is_sound(), before.is_in(rows, lane), before.agrees_with(steps)
  require after.note_count == before.note_count, identical(after.directions, before.directions)
  require identical(
    after.residual(lane),
    if score > 0.0 { course.subtracted(was, before.direction(leaf), score) } else { was },
  )

  claim after.is_due(rows, steps, lane)

  if score > 0.0 {
    is_finite(before, leaf, lane, before.note_count)
    prove every note in 0..before.note_count {
      lowest <= rows[note][lane] <= 11.0
        and rows[note][lane] - step_share * score * after.part(leaf, note) == after.note(lane, note)
    } by {
      equals_lose_alike(
        rows[note][lane],
        before.note(lane, note),
        step_share * score,
        before.part(leaf, note),
      )
    }
  }
}
