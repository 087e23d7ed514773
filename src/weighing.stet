// Weighs out the batches of a whole flight, with the answers that recipe.stet gives for each.
part proofs/weighing

import ./flavor
import ./flight { Flight, Lane, Steps, lanes, no_leaf, steps_in }
import ./pantry { Pantry }
import ./pursuit { MaxKinds }
import ./ranking { Counts, all_ranks, lane_of, rank, ranks_of }
import ./recipe { Grams, Increment, Portion, added, is_near, share_in, shares_in, total_of }
import ./splitting { can_split, is_split, split }

// In hundredths of a gram. A batch that's heavier still takes the general path.
pub type BatchUnits = Int where 1 <= it <= 1 << 50

pub type Numbers = [F64; lanes]
type Leaves = [u32; lanes]

// Each lane's portions go down the rows, heaviest first, and are followed by weights of 0.
// `grams` are in hundredths, and `percents` in tenths.
pub type Weighed {
  pub readonly leaves: List<Leaves>,
  pub readonly grams: List<Counts>,
  pub readonly percents: List<Counts>,
}
  claim @leaves.size == @grams.size and @percents.size == @grams.size
  claim every k in 0..lanes { is_heaviest_first(lane_of(@grams, k)) }
  claim every k in 0..lanes { is_split(lane_of(@percents, k), 1000, lane_of(@grams, k)) }

pub spec fn is_heaviest_first(grams: [Int]) -> Bool {
  every j in 0..grams.size {
    grams[j] >= 0 and every i in 0..j { grams[i] >= grams[j] }
  }
}

pub spec fn Weighed.portions(self, lane: Lane) -> [Portion] {
  portions_in(@leaves, @grams, lane, @grams.size)
}

// A lane's portions in the first `count` rows.
pub spec fn portions_in(
  leaves: [[u32; lanes]],
  grams: [Counts],
  lane: Lane,
  count: Int,
) -> [Portion] {
  if not (0 < count <= min(leaves.size, grams.size)) { return [] }
  earlier = portions_in(leaves, grams, lane, count - 1)
  last = Portion { leaf: leaves[count - 1][lane], grams: Grams.units(grams[count - 1][lane]) }
  if last.grams > 0 { earlier + [last] } else { earlier }
}

// The lane's recipe keeps rules 1, 2, 3 and 12, so it has the proportions that its search found.
pub spec fn is_recipe(
  portions: [Portion],
  searches: Flight,
  lane: Lane,
  stock: Pantry,
  max_kinds: Int,
  batch: Int,
  increment: Increment,
) -> Bool {
  recipe.keeps_rules(portions, stock.count(), max_kinds, batch)
    and recipe.can_be_weighed(portions, increment)
    and recipe.is_in_proportion(
      portions,
      steps_in(searches.steps, lane),
      stock.lengths,
      batch,
      increment,
    )
}

pub simd fn weigh(
  searches: Flight,
  stock: Pantry,
  max_kinds: MaxKinds,
  batch: BatchUnits,
  increment: Increment,
) -> Weighed {
  proved require searches.keeps_to(stock.count(), max_kinds), batch % increment.units == 0
  claim every k in 0..lanes {
    is_recipe(result.portions(k), searches, k, stock, max_kinds, batch, increment)
  }

  weights = shares(searches, stock)
  wholes = sums(weights)
  check_shares(wholes, searches)

  counts = split(batch / increment.units, weights, wholes)
  parts = in_hundredths(counts, increment)
  (leaves, grams) = heaviest_first(searches.chosen, parts)
  prove every k in 0..lanes {
    is_heaviest_first(lane_of(grams, k))
      and can_split(lane_of(grams, k))
      and is_recipe(
        portions_in(leaves, grams, k, grams.size),
        searches,
        k,
        stock,
        max_kinds,
        batch,
        increment,
      )
  } by {
    scaling_splits_the_batch(
      lane_of(parts, k),
      lane_of(counts, k),
      batch,
      increment.units,
      lane_of(weights, k),
    )
    sorted_split_is_recipe(
      searches,
      k,
      stock,
      max_kinds,
      batch,
      increment,
      lane_of(weights, k),
      parts,
      leaves,
      grams,
    )
  }

  percents = split(1000, grams, sums(grams))
  Weighed { leaves, grams, percents }
}

// The shares come from floats, and nothing proves that those are finite and above zero.
inline fn check_shares(wholes: Counts, searches: Flight) {
  claim every k in 0..lanes {
    wholes[k] <= splitting.most and (wholes[k] > 0) == (searches.picks(k).size > 0)
  }

  first = searches.chosen.first() else [no_leaf; lanes]
  for k in 0..lanes {
    if wholes[k] > splitting.most or (wholes[k] > 0) != (first[k] != no_leaf) {
      panic("the shares make up the whole blend")
    }
  }
}

inline fn in_hundredths(counts: [Counts], increment: Increment) -> List<Counts> {
  claim result.size == counts.size
  claim every k in 0..lanes {
    is_scaled(lane_of(result, k), lane_of(counts, k), increment.units)
  }

  var parts = List.filled(counts.size, [0; lanes])
  for slot, row in counts {
    invariant every at in 0..slot {
      every k in 0..lanes { parts[at][k] == counts[at][k] * increment.units }
    }

    var grams = row
    for k in 0..lanes { grams[k] = row[k] * increment.units }
    parts[slot] = grams
  }

  parts
}

inline fn heaviest_first(chosen: [Leaves], parts: [Counts]) -> (List<Leaves>, List<Counts>) {
  proved require chosen.size == parts.size
  claim every k in 0..lanes { are_placed(chosen, parts, result.0, result.1, k, parts.size) }

  var leaves = List.filled(parts.size, [no_leaf; lanes])
  var grams = List.filled(parts.size, [0; lanes])
  for slot in 0..parts.size {
    ranks = ranks_of(parts, slot)
    prove every k in 0..lanes {
      every other in 0..slot { rank(lane_of(parts, k), other) != ranks[k] }
    } by {
      ranking.ranks_are_an_order(lane_of(parts, k))
    }

    put(edit leaves, ranks, chosen[slot])
    put(edit grams, ranks, parts[slot])
  }

  (leaves, grams)
}

// Puts each lane's value in the row that it names.
inline fn put<T: Plain + Copy>(edit rows: [[T; lanes]], places: Counts, values: [T; lanes]) {
  claim every at in 0..rows.size {
    every k in 0..lanes {
      identical(rows[at][k], if places[k] == at { values[k] } else { (old rows)[at][k] })
    }
  }

  for place in 0..rows.size {
    for k in 0..lanes {
      (value, other) = (values[k], rows[place][k])
      rows[place][k] = if places[k] == place { value } else { other }
    }
  }
}

// Returns each chosen leaf's part of `recipe.whole_blend`.
inline fn shares(searches: Flight, stock: Pantry) -> List<Counts> {
  claim result.size == searches.chosen.size
  claim every k in 0..lanes { are_shares(lane_of(result, k), searches, k, stock) }

  amounts = amounts_added(searches, stock)
  total = totals(amounts)
  prove every k in 0..lanes {
    identical(
      total[k],
      total_of(
        searches.picks(k).map(kind => added(steps_in(searches.steps, k), stock.lengths, kind))
      ),
    )
  } by {
    zeros_add_nothing(
      floats_of(amounts, k),
      searches.picks(k).map(kind => added(steps_in(searches.steps, k), stock.lengths, kind)),
    )
  }

  var weights = List.filled(amounts.size, [0; lanes])
  for slot, row in amounts {
    invariant every at in 0..slot {
      every k in 0..lanes { weights[at][k] == to_share(amounts[at][k], total[k]) }
    }

    weights[slot] = shares_of(row, total)
  }

  prove every k in 0..lanes { to_share(0.0, total[k]) == 0 } by { nothing_has_no_share(total[k]) }
  weights
}

inline fn shares_of(amounts: Numbers, totals: Numbers) -> Counts {
  claim every k in 0..lanes { result[k] == to_share(amounts[k], totals[k]) }

  var row = [0; lanes]
  for k in 0..lanes { row[k] = to_share(amounts[k], totals[k]) }
  row
}

// A lane with no steps divides 0 by 0, which also converts to 0.
inline fn to_share(amount: F64, total: F64) -> Int {
  (amount / total * recipe.whole_blend).to_int_clamped(0, recipe.largest_share)
}

inline fn amounts_added(searches: Flight, stock: Pantry) -> List<Numbers> {
  claim are_amounts(result, searches, searches.steps, stock)

  chosen = searches.chosen[..]
  lengths = lengths_of(chosen, stock)
  var amounts = List.filled(chosen.size, [0.0; lanes])
  for done, step in searches.steps {
    spec earlier = amounts
    add_step(edit amounts, step, chosen, lengths, proof_only(stock.lengths))
    proof one_more_step(searches, stock, done, earlier, amounts)
  }

  amounts
}

inline fn lengths_of(chosen: [Leaves], stock: Pantry) -> List<Numbers> {
  claim are_lengths(result, chosen, stock.lengths)

  var lengths = List.filled(chosen.size, [1.0; lanes])
  for slot, row in chosen {
    var own = [1.0; lanes]
    for lane, leaf in row {
      invariant every k in 0..lane {
        row[k] == no_leaf or identical(own[k], stock.lengths.get(row[k]) else 1.0)
      }

      if leaf != no_leaf { own[lane] = stock.lengths[leaf] }
    }

    lengths[slot] = own
  }

  lengths
}

inline fn add_step(
  edit amounts: [Numbers],
  step: Steps,
  chosen: [Leaves],
  lengths: [Numbers],
  stocked: ProofOnly<List<F64>>,
) {
  proved require amounts.size == chosen.size, are_lengths(lengths, chosen, stocked)
  claim has_step(old amounts, amounts, step, chosen, stocked, chosen.size)

  var length = [1.0; lanes], amount = [0.0; lanes]
  for slot, row in chosen {
    invariant every at in 0..slot {
      every k in 0..lanes {
        if chosen[at][k] == step.leaves[k] and step.leaves[k] != no_leaf {
          identical(length[k], stocked.get(step.leaves[k]) else 1.0)
        }
      }
    }

    for k in 0..lanes {
      own = lengths[slot][k]
      length[k] = if row[k] == step.leaves[k] { own } else { length[k] }
    }
  }

  for k in 0..lanes {
    amount[k] = F64(pursuit.step_share * step.scores[k]) / length[k]
  }

  for slot, row in chosen { amounts[slot] = with_step(amounts[slot], row, step, amount) }
}

inline fn with_step(amounts: Numbers, leaves: Leaves, step: Steps, amount: Numbers) -> Numbers {
  claim every k in 0..lanes {
    identical(
      result[k],
      if leaves[k] == step.leaves[k] and step.scores[k] > 0.0 {
        amounts[k] + amount[k]
      } else {
        amounts[k]
      },
    )
  }

  var row = amounts
  for k in 0..lanes {
    more = row[k] + amount[k]
    row[k] = if (leaves[k] == step.leaves[k]) & (step.scores[k] > 0.0) { more } else { row[k] }
  }

  row
}

inline fn totals(rows: [Numbers]) -> Numbers {
  claim every k in 0..lanes { identical(result[k], total_of(floats_of(rows, k))) }

  var total = [0.0; lanes]
  for row in rows {
    for k in 0..lanes { total[k] += row[k] }
  }

  total
}

inline fn sums(rows: [Counts]) -> Counts {
  claim every k in 0..lanes { result[k] == lane_of(rows, k).sum() }

  var total = [0; lanes]
  for row in rows {
    for k in 0..lanes { total[k] += row[k] }
  }

  total
}
