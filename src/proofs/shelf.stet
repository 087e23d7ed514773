// Why the best of each lane's leaves gives the best on the shelf.
part of shelf

spec fn is_scored(scores: Row, block: [Row], residual: [F32], note_count: Int) -> Bool {
  every lane in 0..lanes {
    identical(scores[lane], score_of(column_of(block, lane), residual, note_count))
  }
}

spec fn Shelf.scores_block(self, scores: Row, block: Int, residual: [F32]) -> Bool {
  every lane in 0..lanes {
    identical(scores[lane], @score(block * lanes + lane, residual))
  }
}

// Each lane has the best of its leaves in the first `done` blocks, or a score of 0.
spec fn Shelf.leads(
  self,
  best: Row,
  blocks: [u32; lanes],
  done: Int,
  residual: [F32],
  favorite: Int,
) -> Bool {
  every lane in 0..lanes {
    own = Int(blocks[lane]) * lanes + lane
    (best[lane] == 0.0
        or (best[lane] > 0.0
          and blocks[lane] < done
          and @offers(own, favorite)
          and best[lane] == @score(own, residual)))
      and every block in 0..done {
        leaf = block * lanes + lane
        not @offers(leaf, favorite) or is_unbeaten(own, best[lane], leaf, @score(leaf, residual))
      }
  }
}

spec fn is_updated(
  was: Row,
  was_in: [u32; lanes],
  scores: Row,
  best: Row,
  blocks: [u32; lanes],
  block: Int,
  filled: Int,
  intensities: Intensities,
  favorite: Int,
) -> Bool {
  every lane in 0..lanes {
    if scores[lane] > was[lane]
        and lane < filled
        and not is_under_a_third(intensities[lane], favorite) {
      identical(best[lane], scores[lane]) and blocks[lane] == block
    } else {
      identical(best[lane], was[lane]) and blocks[lane] == was_in[lane]
    }
  }
}

proof fn still_leads(
  shelf: Shelf,
  was: Row,
  was_in: [u32; lanes],
  scores: Row,
  best: Row,
  blocks: [u32; lanes],
  block: Size,
  residual: [F32],
  favorite: Int,
) {
  require block < shelf.block_count
  require shelf.leads(was, was_in, block, residual, favorite),
    shelf.scores_block(scores, block, residual)
  require is_updated(
    was,
    was_in,
    scores,
    best,
    blocks,
    block,
    min(shelf.count - block * lanes, lanes),
    shelf.block_intensities[block],
    favorite,
  )

  claim shelf.leads(best, blocks, block + 1, residual, favorite)
}

spec fn is_best_lane(step: Step, scores: Row, blocks: [u32; lanes], done: Int) -> Bool {
  require done <= lanes

  own = step.leaf % lanes
  (step.score == 0.0
      or (step.score > 0.0 and step.score == scores[own] and step.leaf / lanes == blocks[own]))
    and every lane in 0..done {
      is_unbeaten(step.leaf, step.score, Int(blocks[lane]) * lanes + lane, scores[lane])
    }
}

proof fn best_lane_is_best(
  shelf: Shelf,
  best: Row,
  blocks: [u32; lanes],
  step: Step,
  residual: [F32],
  favorite: Int,
) {
  require shelf.leads(best, blocks, shelf.block_count, residual, favorite),
    is_best_lane(step, best, blocks, lanes)

  claim shelf.has_best(step, residual, favorite)

  prove every leaf in 0..shelf.count {
    if shelf.offers(leaf, favorite) {
      is_unbeaten(step.leaf, step.score, leaf, shelf.score(leaf, residual))
    }
  } by {
    spec (block, lane) = (leaf / lanes, leaf % lanes)
    prove is_unbeaten(
      Int(blocks[lane]) * lanes + lane,
      best[lane],
      block * lanes + lane,
      shelf.score(block * lanes + lane, residual),
    )
  }
}
