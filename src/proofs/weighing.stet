// Ties each lane's rows to its own steps, and shows that sorting a split makes a recipe.
part of weighing

spec fn floats_of(rows: [Numbers], lane: Lane) -> [F64] { rows.map(row => row[lane]) }

spec fn are_lengths(lengths: [Numbers], chosen: [Leaves], stocked: [F64]) -> Bool {
  lengths.size == chosen.size and every slot, row in chosen {
    every k in 0..lanes {
      row[k] == no_leaf or identical(lengths[slot][k], stocked.get(row[k]) else 1.0)
    }
  }
}

spec fn are_amounts(amounts: [Numbers], searches: Flight, done: [Steps], stock: Pantry) -> Bool {
  amounts.size == searches.chosen.size and every slot, row in searches.chosen {
    every k in 0..lanes {
      identical(
        amounts[slot][k],
        if row[k] == no_leaf { 0.0 } else { added(steps_in(done, k), stock.lengths, row[k]) },
      )
    }
  }
}

// The step has been added to the first `count` rows.
spec fn has_step(
  earlier: [Numbers],
  amounts: [Numbers],
  step: Steps,
  chosen: [Leaves],
  stocked: [F64],
  count: Int,
) -> Bool {
  earlier.size == chosen.size and amounts.size == chosen.size and every slot, row in chosen {
    every k in 0..lanes {
      if slot < count and row[k] == step.leaves[k] and step.scores[k] > 0.0 {
        amount = F64(pursuit.step_share * step.scores[k]) / (stocked.get(row[k]) else 1.0)
        row[k] == no_leaf or identical(amounts[slot][k], earlier[slot][k] + amount)
      } else {
        identical(amounts[slot][k], earlier[slot][k])
      }
    }
  }
}

proof fn one_more_step(
  searches: Flight,
  stock: Pantry,
  done: Size,
  earlier: [Numbers],
  amounts: [Numbers],
) {
  require done < searches.steps.size, are_amounts(earlier, searches, searches.steps[..done], stock)
  require has_step(
    earlier,
    amounts,
    searches.steps[done],
    searches.chosen,
    stock.lengths,
    searches.chosen.size,
  )

  claim are_amounts(amounts, searches, searches.steps[..done + 1], stock)

  step = searches.steps[done]
  prove every k in 0..lanes {
    if step.scores[k] > 0.0 { step.leaves[k] != no_leaf }
  } by {
    each_step_is_picked(searches.steps, k, done)
  }
}

proof fn each_step_is_picked(rows: [Steps], lane: Lane, at: Size) {
  require at < rows.size

  claim if rows[at].scores[lane] > 0.0 {
    pursuit.kinds_in(steps_in(rows, lane)).has(rows[at].leaves[lane])
  }

  if at < rows.size - 1 { each_step_is_picked(rows[..rows.size - 1], lane, at) }
}

proof fn zeros_add_nothing(padded: [F64], amounts: [F64]) {
  require amounts.size <= padded.size,
    every at, amount in padded { identical(amount, amounts.get(at) else 0.0) }

  claim identical(total_of(padded), total_of(amounts))

  if amounts.size < padded.size {
    shorter = padded[..padded.size - 1]
    zeros_add_nothing(shorter, amounts)
    flavor.zero_adds_nothing(total_of(shorter), padded[padded.size - 1])
  }
}

proof fn nothing_has_no_share(total: F64) { claim to_share(0.0, total) == 0 }

spec fn are_shares(weights: [Int], searches: Flight, lane: Lane, stock: Pantry) -> Bool {
  weights.size == searches.chosen.size and every slot, weight in weights {
    weight >= 0
      and weight == (shares_in(steps_in(searches.steps, lane), stock.lengths).get(slot) else 0)
  }
}

spec fn is_scaled(parts: [Int], counts: [Int], increment: Int) -> Bool {
  parts.size == counts.size and every at, part in parts { part == counts[at] * increment }
}

// This is `is_split`, but in multiples of the increment.
spec fn is_rounded_split(parts: [Int], batch: Int, increment: Int, weights: [Int]) -> Bool {
  increment > 0
    and parts.size == weights.size
    and if weights.sum() == 0 {
      every part in parts { part == 0 }
    } else {
      parts.sum() == batch and every at, part in parts {
        part >= 0
          and part % increment == 0
          and is_near(part, increment, batch, weights[at], weights.sum())
      }
    }
}

proof fn scaling_splits_the_batch(
  parts: [Int],
  counts: [Int],
  batch: Int,
  increment: Int,
  weights: [Int],
) {
  require increment > 0, batch > 0, batch % increment == 0
  require is_split(counts, batch / increment, weights), is_scaled(parts, counts, increment)

  claim is_rounded_split(parts, batch, increment, weights)

  if weights.sum() == 0 { return }

  sum_scaled(counts, increment, count => count, count => count * increment)
  prove parts.sum() == counts.sum() * increment
}

// The first `count` rows have been put in their places.
spec fn are_placed(
  chosen: [Leaves],
  parts: [Counts],
  leaves: [Leaves],
  grams: [Counts],
  lane: Lane,
  count: Int,
) -> Bool {
  chosen.size == parts.size
    and leaves.size == parts.size
    and grams.size == parts.size
    and count <= parts.size
    and every slot in 0..count {
      place = rank(lane_of(parts, lane), slot)
      0 <= place < parts.size
        and leaves[place][lane] == chosen[slot][lane]
        and grams[place][lane] == parts[slot][lane]
    }
}

// Which number has this rank.
spec fn slot_at(numbers: [Int], place: Int) -> Int {
  all_ranks(numbers).find_where(other => other == place) else 0
}

proof fn each_place_is_filled(numbers: [Int], place: Int) {
  require 0 <= place < numbers.size

  claim 0 <= slot_at(numbers, place) < numbers.size
    and rank(numbers, slot_at(numbers, place)) == place

  ranking.ranks_are_an_order(numbers)
  prove range_list(0, numbers.size)[place] == place
}

proof fn placing_sorts(parts: [Int], grams: [Int]) {
  require parts.size == grams.size,
    every slot, part in parts { part >= 0 and grams.get(rank(parts, slot)) == part }

  claim is_heaviest_first(grams) and grams.sum() == parts.sum()

  // Each place holds the part of that rank, so an earlier one is no lighter.
  prove every j in 0..grams.size {
    every i in 0..j { grams[i] >= grams[j] }
  } by {
    each_place_is_filled(parts, i)
    each_place_is_filled(parts, j)
  }

  ranking.ranks_are_an_order(parts)
  permutation_map(all_ranks(parts), range_list(0, parts.size), place => grams.get(place) else 0)
  prove all_ranks(parts).map(place => grams.get(place) else 0) == parts
}

proof fn portions_are_the_rows(leaves: [Leaves], grams: [Counts], lane: Lane, count: Int) {
  spec portions = portions_in(leaves, grams, lane, count)

  require 0 <= count <= grams.size, leaves.size == grams.size
  require every j in 0..grams.size {
    grams[j][lane] >= 0
      and every i in 0..j { grams[j][lane] == 0 or leaves[i][lane] != leaves[j][lane] }
  }

  claim portions.size <= count
  claim portions.sum(portion => portion.grams.units) == lane_of(grams, lane)[..count].sum()
  claim every portion in portions {
    portion.grams > 0 and any at in 0..count {
      portion.leaf == leaves[at][lane] and portion.grams.units == grams[at][lane]
    }
  }

  claim every at in 0..count {
    grams[at][lane] == 0 or any portion in portions { portion.leaf == leaves[at][lane] }
  }

  claim recipe.each_leaf_once(portions)

  if count > 0 { portions_are_the_rows(leaves, grams, lane, count - 1) }
}

proof fn sorted_split_is_recipe(
  searches: Flight,
  lane: Lane,
  stock: Pantry,
  max_kinds: Int,
  batch: BatchUnits,
  increment: Increment,
  weights: [Int],
  parts: [Counts],
  leaves: [Leaves],
  grams: [Counts],
) {
  spec portions = portions_in(leaves, grams, lane, grams.size)

  require searches.keeps_to(stock.count(), max_kinds), are_shares(weights, searches, lane, stock)
  require weights.sum() >= 0, (weights.sum() > 0) == (searches.picks(lane).size > 0)
  require is_rounded_split(lane_of(parts, lane), batch, increment.units, weights)
  require are_placed(searches.chosen, parts, leaves, grams, lane, parts.size)

  claim is_heaviest_first(lane_of(grams, lane)) and can_split(lane_of(grams, lane))
  claim is_recipe(portions, searches, lane, stock, max_kinds, batch, increment)

  (steps, picks, own) = (steps_in(searches.steps, lane), searches.picks(lane), lane_of(parts, lane))
  placing_sorts(own, lane_of(grams, lane))

  whole = shares_in(steps, stock.lengths).sum()
  prove weights[..picks.size] == shares_in(steps, stock.lengths)
  prove weights[picks.size..].sum() == 0
  prove weights.sum() == whole
  prove every slot in picks.size..own.size { weights[slot] == 0 and own[slot] == 0 }

  // A row that weighs something came from one of the picks.
  prove every place in 0..grams.size {
    slot = slot_at(own, place)
    0 <= slot < own.size
      and rank(own, slot) == place
      and leaves[place][lane] == searches.chosen[slot][lane]
      and grams[place][lane] == own[slot]
  } by {
    each_place_is_filled(own, place)
  }

  prove every place in 0..grams.size {
    (slot, leaf) = (slot_at(own, place), leaves[place][lane])
    grams[place][lane] == 0
      or (0 <= slot < picks.size
        and picks[slot] == leaf
        and leaf < stock.count()
        and grams[place][lane] % increment.units == 0
        and is_near(
          grams[place][lane],
          increment.units,
          batch,
          share_in(steps, stock.lengths, leaf),
          whole,
        ))
  }

  portions_are_the_rows(leaves, grams, lane, grams.size)

  prove every slot, leaf in picks {
    is_near(0, increment.units, batch, share_in(steps, stock.lengths, leaf), whole)
      or any portion in portions { portion.leaf == leaf }
  } by {
    prove leaves[rank(own, slot)][lane] == leaf and grams[rank(own, slot)][lane] == own[slot]
  }
}
