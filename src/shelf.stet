// Scores many leaves at once with vector instructions.
//
// Each lane holds one leaf, and adds up that leaf's notes from first to last. Nothing is summed
// across lanes, so the scores have the same bits as those of the plain version.
part proofs/shelf

import ./intensity { Intensity, is_under_a_third }
import ./pursuit { Step, is_unbeaten, score_of }

pub const lanes = 16

// One note of a block of leaves.
pub type Row = [F32; lanes]
type Intensities = [Intensity; lanes]

// Each block of leaves has a row for each note. The last block is padded with zeros.
pub type Shelf {
  pub readonly count: Size,
  pub readonly note_count: Size,
  pub readonly block_count: Size,
  rows: List<Row>,
  block_intensities: List<Intensities>,
}
  claim @count <= @block_count * lanes
  claim @rows.size == @block_count * @note_count and @block_intensities.size == @block_count

spec fn part_in(rows: [Row], note_count: Int, leaf: Int, note: Int) -> F32 {
  at = leaf / lanes * note_count + note
  if leaf >= 0 and 0 <= at < rows.size { rows[at][leaf % lanes] } else { 0.0 }
}

pub spec fn Shelf.direction(self, leaf: Int) -> [F32] {
  range_list(0, @note_count).map(note => part_in(@rows, @note_count, leaf, note))
}

pub spec fn Shelf.intensities(self) -> [Int] {
  range_list(0, @count).map(leaf => intensity_in(@block_intensities, leaf))
}

spec fn intensity_in(blocks: [Intensities], leaf: Int) -> Int {
  if 0 <= leaf < blocks.size * lanes { blocks[leaf / lanes][leaf % lanes] } else { 0 }
}

// The leaf is on the shelf, and isn't too faint for a favorite of this intensity.
pub spec fn Shelf.offers(self, leaf: Int, favorite: Int) -> Bool {
  leaf < @count and not is_under_a_third(intensity_in(@block_intensities, leaf), favorite)
}

pub spec fn Shelf.score(self, leaf: Int, residual: [F32]) -> F32 {
  score_of(@direction(leaf), residual, @note_count)
}

// No leaf on offer beats the step, and it has its own leaf's score, or else 0.
pub spec fn Shelf.has_best(self, step: Step, residual: [F32], favorite: Int) -> Bool {
  (step.score == 0.0
      or (step.score > 0.0
        and @offers(step.leaf, favorite)
        and step.score == @score(step.leaf, residual)))
    and every leaf in 0..@count {
      if @offers(leaf, favorite) {
        is_unbeaten(step.leaf, step.score, leaf, @score(leaf, residual))
      }
    }
}

pub spec fn column_of<n>(residuals: [[F32; n]], r: Int) -> [F32] {
  require 0 <= r < n

  residuals.map(row => row[r])
}

pub fn Shelf.new(
  intensities: [Intensity],
  note_count: Size,
  direction_of: fn(Size) -> List<F32>,
) -> Shelf {
  claim result.count == intensities.size and result.note_count == note_count
  claim result.intensities() == intensities
  claim every leaf in 0..intensities.size { identical(result.direction(leaf), direction_of(leaf)) }

  count = intensities.size
  block_count = count.ceil_div(lanes)
  var rows = List.filled(block_count * note_count, [F32(0); lanes])
  for leaf in 0..count {
    invariant every other in 0..leaf {
      direction_of(other).size == note_count and every note in 0..note_count {
        identical(part_in(rows, note_count, other, note), direction_of(other)[note])
      }
    }

    put(edit rows, note_count, leaf, direction_of(leaf))
  }

  var block_intensities = List.filled(block_count, [Intensity(0); lanes])
  for leaf, own in intensities { block_intensities[leaf / lanes][leaf % lanes] = own }

  Shelf { count, note_count, block_count, rows, block_intensities }
}

// Makes a shelf that passes over no leaf, for a caller that judges faint leaves itself. Each leaf
// gets the highest intensity in place of its own, which is enough for any favorite.
pub fn Shelf.unfiltered(
  count: Size,
  note_count: Size,
  direction_of: fn(Size) -> List<F32>,
) -> Shelf {
  claim result.count == count and result.note_count == note_count
  claim result.intensities() == List.filled(count, intensity.limit)
  claim every leaf in 0..count { identical(result.direction(leaf), direction_of(leaf)) }

  Shelf.new(List.filled(count, Intensity(intensity.limit)), note_count, direction_of)
}

fn put(edit rows: [Row], note_count: Size, leaf: Size, direction: [F32]) {
  require direction.size == note_count

  claim every other: Int {
    every note in 0..note_count {
      identical(
        part_in(rows, note_count, other, note),
        if other == leaf { direction[note] } else { part_in(old rows, note_count, other, note) },
      )
    }
  }

  for done, part in direction { rows[leaf / lanes * note_count + done][leaf % lanes] = part }
}

// Finds the best leaf for each of n residuals, which are given note by note. They share one pass
// over the shelf, since loading a row takes longer than using it once. A tie goes to the earlier
// leaf, and if no leaf scores above 0, the step has a score of 0. Each residual passes over the
// leaves that are too faint for its favorite.
pub simd fn Shelf.best_steps<n>(
  self,
  residuals: [[F32; n]],
  favorites: [Intensity; n],
) -> [Step; n] {
  require residuals.size == @note_count

  claim every r in 0..n { @has_best(result[r], column_of(residuals, r), favorites[r]) }

  var best = [[F32(0); lanes]; n], best_block = [[u32(0); lanes]; n]
  for block in 0..@block_count {
    invariant every r in 0..n {
      @leads(best[r], best_block[r], block, column_of(residuals, r), favorites[r])
    }

    scores = block_scores(@block(block), residuals)
    prove every r in 0..n { @scores_block(scores[r], block, column_of(residuals, r)) }
    (number, filled) = (u32(block), u32(min(@count - block * lanes, lanes)))
    intensities = @block_intensities[block]
    for r in 0..n {
      invariant every other in 0..n {
        @leads(
          best[other],
          best_block[other],
          block + Int(other < r),
          column_of(residuals, other),
          favorites[other],
        )
      }

      spec (earlier, earlier_blocks) = (best[r], best_block[r])
      keep_better(
        edit best[r],
        edit best_block[r],
        scores[r],
        number,
        filled,
        intensities,
        favorites[r],
      )
      proof still_leads(
        self,
        earlier,
        earlier_blocks,
        scores[r],
        best[r],
        best_block[r],
        block,
        column_of(residuals, r),
        favorites[r],
      )
    }
  }

  var steps = [Step { leaf: 0, score: 0.0 }; n]
  for r in 0..n {
    steps[r] = best_of_lanes(best[r], best_block[r])
    proof best_lane_is_best(
      self,
      best[r],
      best_block[r],
      steps[r],
      column_of(residuals, r),
      favorites[r],
    )
  }

  steps
}

// Returns the score of each leaf in one block, faint or not.
pub inline fn Shelf.scores_in(self, block: Size, residual: [F32]) -> Row {
  require residual.size == @note_count

  claim every lane in 0..lanes {
    identical(result[lane], @score(block * lanes + lane, residual))
  }

  var scores = [F32(0); lanes]
  rows = @block(block)
  for note, row in rows {
    invariant is_scored(scores, rows, residual, note)

    add_products(edit scores, row, residual[note])
  }

  scores
}

// Only the first `filled` lanes compete, so that padding can't win whatever the floats do.
inline fn keep_better(
  edit best: Row,
  edit blocks: [u32; lanes],
  scores: Row,
  block: u32,
  filled: u32,
  intensities: Intensities,
  favorite: Intensity,
) {
  claim is_updated(old best, old blocks, scores, best, blocks, block, filled, intensities, favorite)

  for lane in 0..lanes {
    is_better = (scores[lane] > best[lane])
      & (u32(lane) < filled)
      & intensity.is_enough(intensities[lane], favorite)
    blocks[lane] = if is_better { block } else { blocks[lane] }
    best[lane] = if is_better { scores[lane] } else { best[lane] }
  }
}

inline fn Shelf.block(self, block: Size) -> [Row] {
  claim every lane in 0..lanes {
    identical(column_of(result, lane), @direction(block * lanes + lane))
  }

  @rows[block * @note_count..(block + 1) * @note_count]
}

inline fn block_scores<n>(block: [Row], residuals: [[F32; n]]) -> [Row; n] {
  require block.size == residuals.size

  claim every r in 0..n {
    is_scored(result[r], block, column_of(residuals, r), block.size)
  }

  var scores = [[F32(0); lanes]; n]
  for note in 0..block.size {
    row = block[note]
    for r in 0..n { add_products(edit scores[r], row, residuals[note][r]) }
  }

  scores
}

inline fn add_products(edit scores: Row, parts: Row, unexplained: F32) {
  claim every lane in 0..lanes {
    identical(scores[lane], parts[lane].mul_add(unexplained, (old scores)[lane]))
  }

  for lane in 0..lanes {
    scores[lane] = parts[lane].mul_add(unexplained, scores[lane])
  }
}

inline fn best_of_lanes(scores: Row, blocks: [u32; lanes]) -> Step {
  claim is_best_lane(result, scores, blocks, lanes)

  var best = Step { leaf: 0, score: 0.0 }
  for lane, score in scores {
    leaf = Int(blocks[lane]) * lanes + lane
    if score > best.score or (score == best.score and leaf < best.leaf) {
      best = Step { leaf, score }
    }
  }

  best
}
