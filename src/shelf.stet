// Scores many leaves at once with vector instructions.
//
// Each lane holds one leaf, and adds up that leaf's notes from first to last. Nothing is summed
// across lanes, so the scores have the same bits as those of the plain version.
import ./pursuit { Step }

const lanes = 16

// One note of a block of leaves.
type Row = [F32; lanes]

// Each block of leaves has a row for each note. The last block is padded with zeros, which score 0.
pub type Shelf { pub readonly note_count: Size, block_count: Size, rows: List<Row> }

pub fn Shelf.new(count: Size, note_count: Size, direction_of: fn(Size) -> List<F32>) -> Shelf {
  block_count = count.ceil_div(lanes)
  var rows = List.filled(block_count * note_count, [F32(0); lanes])
  for leaf in 0..count {
    for note, part in direction_of(leaf) {
      rows[leaf / lanes * note_count + note][leaf % lanes] = part
    }
  }

  Shelf { note_count, block_count, rows }
}

// Finds the best leaf for each of n residuals, which are given note by note. They share one pass
// over the shelf, since loading a row takes longer than using it once. A tie goes to the earlier
// leaf, and if no leaf scores above 0, the step has a score of 0.
pub simd fn Shelf.best_steps<n>(self, residuals: [[F32; n]]) -> [Step; n] {
  require residuals.size == @note_count

  var best = [[F32(0); lanes]; n], best_block = [[u32(0); lanes]; n]
  for block in 0..@block_count {
    scores = block_scores(@block(block), residuals)
    number = u32(block)
    for r in 0..n {
      for lane in 0..lanes {
        is_better = scores[r][lane] > best[r][lane]
        best_block[r][lane] = if is_better { number } else { best_block[r][lane] }
        best[r][lane] = if is_better { scores[r][lane] } else { best[r][lane] }
      }
    }
  }

  var steps = [Step { leaf: 0, score: 0.0 }; n]
  for r in 0..n { steps[r] = best_of_lanes(best[r], best_block[r]) }
  steps
}

inline fn Shelf.block(self, block: Size) -> [Row] {
  @rows[block * @note_count..(block + 1) * @note_count]
}

inline fn block_scores<n>(block: [Row], residuals: [[F32; n]]) -> [Row; n] {
  require block.size == residuals.size

  var scores = [[F32(0); lanes]; n]
  for note in 0..block.size {
    row = block[note]
    for r in 0..n {
      unexplained = residuals[note][r]
      for lane in 0..lanes {
        scores[r][lane] = row[lane].mul_add(unexplained, scores[r][lane])
      }
    }
  }

  scores
}

inline fn best_of_lanes(scores: Row, blocks: [u32; lanes]) -> Step {
  var best = Step { leaf: 0, score: 0.0 }
  for lane, score in scores {
    leaf = Int(blocks[lane]) * lanes + lane
    if score > best.score or (score == best.score and leaf < best.leaf) {
      best = Step { leaf, score }
    }
  }

  best
}
