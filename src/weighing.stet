// Weighs out the batches of a whole flight, with the answers that recipe.stet gives for each.
// Whole numbers are kept in floats, which hold them exactly and have the vector instructions.
import ./flight { Flight, lanes, no_leaf }
import ./pantry { Pantry }
import ./pursuit { MaxKinds }
import ./recipe

// In hundredths of a gram. A batch that's heavier still takes the general path.
pub type BatchUnits = Int where 1 <= it <= 1 << 50

pub type Numbers = [F64; lanes]

// Each lane's portions go down the rows, heaviest first, and are followed by weights of 0.
// `grams` are in hundredths, and `percents` in tenths.
pub data Weighed { leaves: List<[u32; lanes]>, grams: List<Numbers>, percents: List<Numbers> }

pub simd fn weigh(
  searches: Flight,
  stock: Pantry,
  max_kinds: MaxKinds,
  batch: BatchUnits,
) -> Weighed {
  kinds = searches.chosen.size
  if kinds > max_kinds { panic("the search used too many kinds") }

  picked_order = split(F64(batch), shares(searches, stock))
  var leaves = List.filled(kinds, [no_leaf; lanes]), grams = List.filled(kinds, [0.0; lanes])
  for slot in 0..kinds {
    ranks = ranks_of(picked_order, slot)
    (own_leaves, own_grams) = (searches.chosen[slot], picked_order[slot])
    for rank in 0..kinds {
      place = F64(rank)
      for k in 0..lanes {
        leaves[rank][k] = if ranks[k] == place { own_leaves[k] } else { leaves[rank][k] }
        grams[rank][k] = if ranks[k] == place { own_grams[k] } else { grams[rank][k] }
      }
    }
  }

  totals = sums(grams)
  for lane, leaf in searches.chosen.first() else [no_leaf; lanes] {
    if leaf != no_leaf and totals[lane] != F64(batch) {
      panic("the weights don't add up to the batch")
    }
  }

  percents = split(1000.0, grams)
  Weighed { leaves, grams, percents }
}

// Returns each chosen leaf's part of `recipe.whole_blend`.
inline fn shares(searches: Flight, stock: Pantry) -> List<Numbers> {
  chosen = searches.chosen[..]
  var lengths = List.filled(chosen.size, [1.0; lanes])
  var amounts = List.filled(chosen.size, [0.0; lanes])
  for slot, row in chosen {
    for lane, leaf in row {
      if leaf != no_leaf { lengths[slot][lane] = stock.lengths[leaf] }
    }
  }

  for step in searches.steps {
    var length = [1.0; lanes], added = [0.0; lanes]
    for slot, row in chosen {
      for k in 0..lanes {
        own = lengths[slot][k]
        length[k] = if row[k] == step.leaves[k] { own } else { length[k] }
      }
    }

    for k in 0..lanes {
      added[k] = F64(pursuit.step_share * step.scores[k]) / length[k]
    }

    for slot, row in chosen {
      for k in 0..lanes {
        amounts[slot][k] += if row[k] == step.leaves[k] { added[k] } else { 0.0 }
      }
    }
  }

  total = divisors(amounts)
  for edit row in amounts {
    for k in 0..lanes { row[k] = (row[k] / total[k] * recipe.whole_blend).floor() }
  }

  amounts
}

inline fn sums(rows: [Numbers]) -> Numbers {
  var total = [0.0; lanes]
  for row in rows {
    for k in 0..lanes { total[k] += row[k] }
  }

  total
}

// Returns each lane's sum, or 1 if that's 0.
inline fn divisors(rows: [Numbers]) -> Numbers {
  var total = sums(rows)
  for k in 0..lanes {
    total[k] = if total[k] > 0.0 { total[k] } else { 1.0 }
  }

  total
}

// Splits `amount` by each lane's weights, as `split_by_weights` does. The amount and a lane's total
// weight are at most 2^50, so a first guess at a quotient is off by at most 1, and fused
// multiply-adds give the remainder exactly.
simd fn split(amount: F64, weights: [Numbers]) -> List<Numbers> {
  total = divisors(weights)
  var parts = List.filled(weights.size, [0.0; lanes])
  var remainders = List.filled(weights.size, [0.0; lanes])
  var left = [amount; lanes]
  for slot, row in weights {
    for k in 0..lanes {
      product = amount * row[k]
      guess = (product / total[k]).floor()
      over = (-guess).mul_add(total[k], product) + amount.mul_add(row[k], -product)
      correction = if over < 0.0 { -1.0 } else if over >= total[k] { 1.0 } else { 0.0 }
      parts[slot][k] = guess + correction
      remainders[slot][k] = over - correction * total[k]
      left[k] -= guess + correction
    }
  }

  for slot, row in weights {
    ranks = ranks_of(remainders, slot)
    for k in 0..lanes {
      parts[slot][k] += if (ranks[k] < left[k]) & (row[k] > 0.0) { 1.0 } else { 0.0 }
    }
  }

  parts
}

// Returns where a row's numbers would go if each lane were sorted, largest first and stably.
inline fn ranks_of(rows: [Numbers], slot: Size) -> Numbers {
  own = rows[slot]
  var ranks = [0.0; lanes]
  for row in rows[..slot] {
    for k in 0..lanes {
      ranks[k] += if row[k] >= own[k] { 1.0 } else { 0.0 }
    }
  }

  for row in rows[slot + 1..] {
    for k in 0..lanes {
      ranks[k] += if row[k] > own[k] { 1.0 } else { 0.0 }
    }
  }

  ranks
}
