// Tastes the batches of a whole flight, with the answers that tasting.stet gives for each.
import masks
import ./faults { Fault, strongest_cup }
import ./flavor { Level, Points }
import ./flight { Flight, lanes }
import ./page
import ./pantry { Pantry }
import ./weighing { BatchUnits, Numbers, Weighed }

// A lane that has no recipe has a dose of 0. Each lane's notes that are off go down the rows of
// `faults`, in the order that they're listed, and are followed by at least one 0.
pub data Cupped { doses: Numbers, mismatches: Numbers, faults: List<[Fault; lanes]> }

pub fn taste(
  searches: Flight,
  weighed: Weighed,
  stock: Pantry,
  batch: BatchUnits,
  tolerance: Level,
) -> Cupped {
  var blend = [[0.0; lanes]; page.max_notes]
  mix(edit blend, weighed, stock, batch)
  taste_blend(blend, searches, tolerance)
}

simd fn taste_blend(
  blend: [Numbers; page.max_notes],
  searches: Flight,
  tolerance: Level,
) -> Cupped {
  note_count = searches.note_count
  var shared = [0.0; lanes], own = [0.0; lanes], whole = [0.0; lanes], doses = [0.0; lanes]
  for note in 0..note_count {
    for k in 0..lanes {
      wanted = flavor.from_hundredths(searches.wanted[note][k])
      shared[k] += blend[note][k] * wanted
      own[k] += blend[note][k] * blend[note][k]
      whole[k] += wanted * wanted
    }
  }

  for k in 0..lanes {
    doses[k] = if own[k] > 0.0 { shared[k] / own[k] } else { 0.0 }
  }

  var errors = [0.0; lanes], verdicts = [[Fault(0); lanes]; page.max_notes]
  limit = u32(tolerance.units)
  for note in 0..note_count {
    var cup = [0.0; lanes]
    for k in 0..lanes {
      cup[k] = doses[k] * blend[note][k]
      error = cup[k] - flavor.from_hundredths(searches.wanted[note][k])
      errors[k] += error * error
    }

    verdicts[note] = faults.judge(note, to_hundredths(cup), searches.wanted[note], limit)
  }

  var mismatches = [0.0; lanes]
  for k in 0..lanes { mismatches[k] = (errors[k] / whole[k]).sqrt() }
  Cupped { doses, mismatches, faults: faults.largest_first(verdicts[..note_count]) }
}

// This is mostly scalar work. Inside `taste_blend`, it would keep that from being built for
// AVX-512.
simd fn mix(
  edit blend: [Numbers; page.max_notes],
  weighed: Weighed,
  stock: Pantry,
  batch: BatchUnits,
) {
  for slot, grams in weighed.grams {
    var shares = [0.0; lanes]
    for k in 0..lanes { shares[k] = F64(grams[k]) / F64(batch) }
    for lane, share in shares {
      if share == 0.0 { continue }
      for quad in stock.leaf(weighed.leaves[slot][lane]) {
        for k in 0..4 {
          blend[quad.notes[k]][lane] += share * level_floats[quad.levels[k] & 1023]
        }
      }
    }
  }
}

const level_floats: List<F64> = List.filled_by(1024, units => flavor.to_float(Points.units(units)))

// A product is off by far less than this, so if it's further from a tie, it rounds the right way.
pub const near_a_tie = 0.5 - 1e-7

// Rounds as `Points.from_float` does. At its best dose a cup is no stronger than the favorite,
// whose 64 notes have a length of at most 80, so the clamp changes nothing.
inline fn to_hundredths(cup: Numbers) -> [u32; lanes] {
  var rounded = [0.0; lanes], levels = [u32(0); lanes]
  for k in 0..lanes { rounded[k] = (cup[k] * 100.0).round_half_even() }
  is_clear = masks.bitmask_x16(
    k => ((cup[k] * 100.0 - rounded[k]).abs() < near_a_tie) & (rounded[k] <= 8191.0)
  )
  if is_clear != 0xffff { rounded = rounded_by_digits(cup) }
  for k in 0..lanes {
    levels[k] = u32(F32(rounded[k]).to_int_clamped(0, strongest_cup))
  }

  levels
}

fn rounded_by_digits(cup: Numbers) -> Numbers {
  var rounded = [0.0; lanes]
  for k, level in cup {
    points = Points.from_float(level, :half_even) else panic("a recipe's leaves have some flavor")
    if points > 81 { panic("a cup is no stronger than its favorite") }
    rounded[k] = F64(points.units)
  }

  rounded
}
