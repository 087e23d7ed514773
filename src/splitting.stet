// Splits an amount by each lane's weights, as `split_by_weights` does. Each part is rounded down,
// and what's left goes to the parts that lost the most.
part proofs/splitting

import ./flight { lanes }
import ./ranking { Counts, ahead, all_ranks, lane_of, rank, ranks_of }
import ./recipe { is_fair }

// Up to this, a float's guess at a quotient is off by at most 1.
pub const most = 1 << 50
pub type Amount = Int where 1 <= it <= most

pub spec fn can_split(weights: [Int]) -> Bool {
  (every weight in weights { 0 <= weight <= weights.sum() }) and 0 <= weights.sum() <= most
}

// Weights that are all 0 get nothing.
pub spec fn is_split(parts: [Int], amount: Int, weights: [Int]) -> Bool {
  parts.size == weights.size
    and if weights.sum() == 0 {
      every part in parts { part == 0 }
    } else {
      parts.sum() == amount and every at, part in parts {
        part >= 0 and is_fair(part, amount, weights[at], weights.sum())
      }
    }
}

pub simd fn split(amount: Amount, weights: [Counts], totals: Counts) -> List<Counts> {
  proved require every k in 0..lanes {
    can_split(lane_of(weights, k)) and totals[k] == lane_of(weights, k).sum()
  }

  claim result.size == weights.size
  claim every k in 0..lanes { is_split(lane_of(result, k), amount, lane_of(weights, k)) }

  var parts = List.filled(weights.size, [0; lanes])
  var remainders = List.filled(weights.size, [0; lanes])
  left = round_down(edit parts, edit remainders, amount, weights, totals)
  for slot, row in weights {
    invariant every at in 0..parts.size {
      every k in 0..lanes {
        parts[at][k]
          == floors(amount, lane_of(weights, k))[at]
            + Int(at < slot and gets_more(amount, lane_of(weights, k), at))
      }
    }

    parts[slot] = rounded_up(parts[slot], ranks_of(remainders, slot), left, row)
  }

  prove every k in 0..lanes { is_split(lane_of(parts, k), amount, lane_of(weights, k)) } by {
    largest_remainders_add_up(lane_of(parts, k), amount, lane_of(weights, k))
  }

  parts
}

// Returns what's left of the amount in each lane.
inline fn round_down(
  edit parts: [Counts],
  edit remainders: [Counts],
  amount: Amount,
  weights: [Counts],
  totals: Counts,
) -> Counts {
  proved require parts.size == weights.size, remainders.size == weights.size
  proved require every k in 0..lanes {
    can_split(lane_of(weights, k)) and totals[k] == lane_of(weights, k).sum()
  }

  claim every k in 0..lanes { lane_of(parts, k) == floors(amount, lane_of(weights, k)) }
  claim every k in 0..lanes {
    lane_of(remainders, k) == losses(amount, lane_of(weights, k))
  }

  claim every k in 0..lanes {
    result[k] == amount - floors(amount, lane_of(weights, k)).sum()
  }

  var left = [Int(amount); lanes]
  for slot, row in weights {
    invariant every at in 0..slot {
      every k in 0..lanes { parts[at][k] == floors(amount, lane_of(weights, k))[at] }
    }

    invariant every at in 0..slot {
      every k in 0..lanes { remainders[at][k] == losses(amount, lane_of(weights, k))[at] }
    }

    invariant every k in 0..lanes {
      left[k] == amount - floors(amount, lane_of(weights, k))[..slot].sum()
    }

    prove every k in 0..lanes {
      row[k] == lane_of(weights, k)[slot] and 0 <= row[k] <= totals[k] <= most
    }

    (whole, lost) = divide_row(amount, row, totals)
    (parts[slot], remainders[slot]) = (whole, lost)
    left = minus(left, whole)
  }

  left
}

inline fn divide_row(amount: Amount, weights: Counts, totals: Counts) -> (Counts, Counts) {
  proved require every k in 0..lanes { 0 <= weights[k] <= totals[k] <= most }
  claim every k in 0..lanes {
    result.0[k] == quotient(amount, weights[k], totals[k])
      and result.1[k] == remainder(amount, weights[k], totals[k])
  }

  var wholes = [0; lanes], rests = [0; lanes]
  for k in 0..lanes {
    (wholes[k], rests[k]) = divide(amount, weights[k], max(totals[k], 1))
  }

  (wholes, rests)
}

// The product can take 100 bits, but what a good guess leaves over is small, so the low 64 give it.
inline fn divide(amount: Amount, weight: Int, total: Int) -> (Int, Int) {
  proved require 0 <= weight <= total, 1 <= total <= most
  claim result.0 == amount * weight / total and result.1 == amount * weight % total

  guess = (F64(amount) * F64(weight) / F64(total)).to_int_clamped(0, most)
  prove -total <= amount * weight - guess * total < 2 * total
  over = amount *% weight -% guess *% total
  prove over == amount * weight - guess * total
  (is_high, is_low) = (over < 0, over >= total)
  (
    guess - Int(is_high) + Int(is_low),
    if is_high { over +% total } else if is_low { over -% total } else { over },
  )
}

inline fn minus(a: Counts, b: Counts) -> Counts {
  claim every k in 0..lanes { result[k] == a[k] - b[k] }

  var row = a
  for k in 0..lanes { row[k] = a[k] - b[k] }
  row
}

inline fn rounded_up(parts: Counts, ranks: Counts, left: Counts, weights: Counts) -> Counts {
  claim every k in 0..lanes {
    result[k] == parts[k] + Int(ranks[k] < left[k] and weights[k] > 0)
  }

  var row = parts
  for k in 0..lanes {
    row[k] = parts[k] + Int((ranks[k] < left[k]) & (weights[k] > 0))
  }

  row
}
