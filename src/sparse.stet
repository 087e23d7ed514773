// Scores and subtracts leaves by their listed notes alone, with the plain search's answers.
import masks
import ./descent { lowest }
import ./flight { Lane, Row, Steps, lanes }
import ./page
import ./pantry { Pantry, Quad, has_note, is_sparse, level_at, note_at, part_at }
import ./pursuit { step_share }
import ./truth { Truth }

pub type Residuals = [Row; page.max_notes]

// Returns one leaf's score in each lane.
pub inline fn scores(rows: Residuals, stock: Pantry, leaf: Size, right: ProofOnly<Truth>) -> Row {
  proved require right.is_about(stock), every k in 0..lanes { right.is_in(rows, k) }
  claim has_scores(result, right, leaf, right.note_count)

  quads = stock.sparse_direction(leaf, proof_only(right.note_count))
  var sums = [F32(0); lanes]
  for at, quad in quads {
    for j in 0..4 {
      invariant has_scores(sums, right, leaf, notes_done(quads, 4 * at + j))

      (part, row) = (quad.parts[j], rows[quad.notes[j]])
      prove every k in 0..lanes {
        part.mul_add(row[k], sums[k]) == right.score(leaf, k, notes_done(quads, 4 * at + j + 1))
      } by {
        scores_one_place(right, leaf, k, quads, 4 * at + j, row[k], sums[k])
      }

      sums = with_products(sums, [part; lanes], row)
    }
  }

  prove has_scores(sums, right, leaf, right.note_count) by { no_note_is_left(right, leaf, quads) }
  sums
}

pub inline fn with_products(sums: Row, a: Row, b: Row) -> Row {
  claim every k in 0..lanes { identical(result[k], a[k].mul_add(b[k], sums[k])) }

  var row = sums
  for k in 0..lanes { row[k] = a[k].mul_add(b[k], sums[k]) }
  row
}

spec fn has_scores(sums: Row, right: Truth, leaf: Int, count: Int) -> Bool {
  every k in 0..lanes { sums[k] == right.score(leaf, k, count) }
}

// The first places have all of the leaf's notes below this.
spec fn notes_done(quads: [Quad], places: Int) -> Int {
  if places > 0 and level_at(quads, places - 1) > 0 { note_at(quads, places - 1) + 1 } else { 0 }
}

proof fn scores_one_place(
  right: Truth,
  leaf: Size,
  lane: Lane,
  quads: [Quad],
  place: Size,
  unexplained: F32,
  score: F32,
) {
  spec note = note_at(quads, place)

  require right.is_sound(), leaf < right.directions.size, is_sparse(quads, right.direction(leaf))
  require place < 4 * quads.size, note >= right.note_count or unexplained == right.note(lane, note)
  require score == right.score(leaf, lane, notes_done(quads, place))

  claim part_at(quads, place).mul_add(unexplained, score)
    == right.score(leaf, lane, notes_done(quads, place + 1))

  if level_at(quads, place) > 0 {
    truth.zeros_can_be_skipped(right, leaf, lane, notes_done(quads, place), note)
    truth.scores_one_more(right, leaf, lane, note, part_at(quads, place), unexplained, score)
  }
}

proof fn no_note_is_left(right: Truth, leaf: Size, quads: [Quad]) {
  spec done = notes_done(quads, 4 * quads.size)

  require right.is_sound(), leaf < right.directions.size, is_sparse(quads, right.direction(leaf))

  claim every k in 0..lanes {
    right.score(leaf, k, right.note_count) == right.score(leaf, k, done)
  } by {
    truth.zeros_can_be_skipped(right, leaf, k, done, right.note_count)
  }
}

// Takes each lane's step out of its residual. `right` is how they should end up.
pub simd fn subtract(edit rows: Residuals, steps: Steps, stock: Pantry, right: ProofOnly<Truth>) {
  proved require right.is_about(stock), every k in 0..lanes { right.is_due(rows, steps, k) }
  claim every k in 0..lanes { right.is_in(rows, k) }

  var stepping = u64(masks.bitmask_x16(k => steps.scores[k] > 0.0))
  while stepping != 0 {
    invariant every k in 0..64 {
      if has_bit(stepping, k) { k < lanes and steps.scores[k] > 0.0 }
    }

    invariant every k in 0..lanes {
      if has_bit(stepping, k) { right.is_due(rows, steps, k) } else { right.is_in(rows, k) }
    }

    lane = masks.first_set_bit(stepping)
    stepping = masks.clear_first_set_bit(stepping)
    quads = stock.sparse_direction(steps.leaves[lane], proof_only(right.note_count))
    subtract_one(
      edit rows,
      lane,
      step_share * steps.scores[lane],
      quads,
      proof_only(right.direction(steps.leaves[lane])),
    )
  }
}

inline fn subtract_one(
  edit rows: Residuals,
  lane: Lane,
  added: F32,
  quads: [Quad],
  direction: ProofOnly<List<F32>>,
) {
  proved require is_sparse(quads, direction),
    direction.size <= page.max_notes,
    0.0 <= added <= 20_000.0
  proved require every note, part in direction {
    0.0 <= part <= 1.01 and lowest <= rows[note][lane] <= 11.0
  }

  claim every note, part in direction { rows[note][lane] == (old rows)[note][lane] - added * part }
  claim differ_only_in(lane, rows, old rows)

  for at, quad in quads {
    for j in 0..4 {
      invariant differ_only_in(lane, rows, old rows)
      invariant has_lost(rows, old rows, lane, added, quads, direction, 4 * at + j)

      (note, part) = (quad.notes[j], quad.parts[j])
      prove note_at(quads, 4 * at + j) == note and identical(part_at(quads, 4 * at + j), part)
      proof truth.equals_lose_alike(rows[note][lane], (old rows)[note][lane], added, part)
      proof truth.zero_explains_nothing(rows[note][lane], added, part)
      rows[note][lane] -= added * part
    }
  }
}

spec fn differ_only_in(lane: Lane, a: Residuals, b: Residuals) -> Bool {
  every note in 0..page.max_notes {
    every k in 0..lanes { k == lane or identical(a[note][k], b[note][k]) }
  }
}

// The notes in the leaf's first places have been subtracted.
spec fn has_lost(
  rows: Residuals,
  earlier: Residuals,
  lane: Lane,
  added: F32,
  quads: [Quad],
  direction: [F32],
  places: Int,
) -> Bool {
  direction.size <= page.max_notes and every note, part in direction {
    was = earlier[note][lane]
    rows[note][lane] == if has_note(quads, places, note) { was - added * part } else { was }
  }
}
