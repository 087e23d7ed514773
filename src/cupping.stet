// Tastes the batches of a whole flight, with the answers that tasting.stet gives for each.
import masks
import ./cup { dose_of, dot_of, is_rounded, mixed }
import ./faults { Fault, in_lane, strongest_cup }
import ./flavor { Level, Points, as_float, floats, from_hundredths }
import ./flight { Flight, Lane, lanes }
import ./page
import ./pantry { Pantry, Quad, has_note, level_at, note_at }
import ./weighing { BatchUnits, Numbers, Weighed, portions_in }

// A lane that has no recipe has a dose of 0. Each lane's notes that are off go down the rows of
// `faults`, in the order that they're listed, and are followed by at least one 0. `cups` has the
// levels that they were judged by, with a row for each note.
pub data Cupped {
  doses: Numbers,
  mismatches: Numbers,
  faults: List<[Fault; lanes]>,
  cups: ProofOnly<List<[u32; lanes]>>,
}

type Blend = [Numbers; page.max_notes]

// Rule 6 of NOTES.md: the lane's faults are those of a cup of this blend.
pub spec fn Cupped.describes(
  self,
  lane: Lane,
  blend: [F64],
  wanted: [Int],
  tolerance: Level,
) -> Bool {
  levels = @cups.map(row => Int(row[lane]))
  identical(@doses[lane], dose_of(blend, wanted))
    and cup.is_brewed(levels, blend, wanted)
    and faults.are_those_off(in_lane(@faults, lane), levels, wanted, tolerance.units)
    and faults.is_falling(in_lane(@faults, lane))
}

pub fn taste(
  searches: Flight,
  weighed: Weighed,
  stock: Pantry,
  batch: BatchUnits,
  tolerance: Level,
) -> Cupped {
  proved require every k in 0..lanes {
    weighed.portions(k).is_empty()
      or weighed.portions(k).sum(portion => portion.grams.units) == batch
  }

  claim every k in 0..lanes {
    as_weighed = cup.blend_of(stock.flavors, weighed.portions(k), searches.note_count)
    result.describes(k, as_weighed, searches.favorite(k), tolerance)
  }

  var blend = [[0.0; lanes]; page.max_notes]
  mix(edit blend, weighed, stock, batch)
  prove every k in 0..lanes {
    identical(
      notes_of(blend, searches, k),
      cup.blend_of(stock.flavors, weighed.portions(k), searches.note_count),
    )
  }

  taste_blend(blend, searches, tolerance)
}

spec fn notes_of(blend: Blend, searches: Flight, lane: Lane) -> [F64] {
  range_list(0, searches.note_count).map(note => blend[note][lane])
}

simd fn taste_blend(blend: Blend, searches: Flight, tolerance: Level) -> Cupped {
  claim every k in 0..lanes {
    result.describes(k, notes_of(blend, searches, k), searches.favorite(k), tolerance)
  }

  (doses, whole) = best_doses(blend, searches)
  var errors = [0.0; lanes], verdicts = [[Fault(0); lanes]; page.max_notes]
  spec var cups = List<[u32; lanes]>()
  limit = u32(tolerance.units)
  for note in 0..searches.note_count {
    invariant cups.size == note
    invariant every at in 0..note {
      every k in 0..lanes { is_rounded(cups[at][k], doses[k] * blend[at][k]) }
    }

    brewed = products(doses, blend[note])
    for k in 0..lanes {
      error = brewed[k] - from_hundredths(searches.wanted[note][k])
      errors[k] += error * error
    }

    levels = to_hundredths(brewed)
    verdicts[note] = faults.judge(note, levels, searches.wanted[note], limit)
    spec cups = cups + [levels]
  }

  var mismatches = [0.0; lanes]
  for k in 0..lanes { mismatches[k] = (errors[k] / whole[k]).sqrt() }

  judged = verdicts[..searches.note_count]
  sorted = faults.largest_first(judged)
  prove every k in 0..lanes {
    faults.are_those_off(
      in_lane(sorted, k),
      cups.map(row => Int(row[k])),
      searches.favorite(k),
      limit,
    )
  } by {
    levels = cups.map(row => Int(row[k]))
    faults.sorting_loses_none(
      in_lane(sorted, k),
      in_lane(judged, k),
      levels,
      searches.favorite(k),
      limit,
    )
  }

  Cupped { doses, mismatches, faults: sorted, cups: proof_only(cups) }
}

// Also returns the square of each favorite's length.
inline fn best_doses(blend: Blend, searches: Flight) -> (Numbers, Numbers) {
  claim every k in 0..lanes {
    identical(result.0[k], dose_of(notes_of(blend, searches, k), searches.favorite(k)))
  }

  var shared = [0.0; lanes], own = [0.0; lanes], whole = [0.0; lanes], doses = [0.0; lanes]
  for note in 0..searches.note_count {
    invariant every k in 0..lanes {
      identical(shared[k], dot_of(notes_of(blend, searches, k), floats(searches.favorite(k)), note))
    }

    invariant every k in 0..lanes {
      identical(own[k], dot_of(notes_of(blend, searches, k), notes_of(blend, searches, k), note))
    }

    row = searches.wanted[note]
    prove every k in 0..lanes {
      identical(from_hundredths(row[k]), floats(searches.favorite(k))[note])
    } by {
      flavor.needs_no_division(row[k])
    }

    for k in 0..lanes {
      wanted = from_hundredths(row[k])
      shared[k] += blend[note][k] * wanted
      own[k] += blend[note][k] * blend[note][k]
      whole[k] += wanted * wanted
    }
  }

  for k in 0..lanes {
    doses[k] = if own[k] > 0.0 { shared[k] / own[k] } else { 0.0 }
  }

  (doses, whole)
}

inline fn products(a: Numbers, b: Numbers) -> Numbers {
  claim every k in 0..lanes { identical(result[k], a[k] * b[k]) }

  var row = [0.0; lanes]
  for k in 0..lanes { row[k] = a[k] * b[k] }
  row
}

// This is mostly scalar work. Inside `taste_blend`, it would keep that from being built for
// AVX-512.
simd fn mix(edit blend: Blend, weighed: Weighed, stock: Pantry, batch: BatchUnits) {
  proved require every k in 0..lanes { is_mixed(blend, k, weighed, 0, stock, batch) }
  claim every k in 0..lanes {
    is_mixed(blend, k, weighed, weighed.grams.size, stock, batch)
  }

  for slot, grams in weighed.grams {
    invariant every k in 0..lanes { is_mixed(blend, k, weighed, slot, stock, batch) }

    var shares = [0.0; lanes]
    for k in 0..lanes { shares[k] = F64(grams[k]) / F64(batch) }
    for lane, share in shares {
      invariant every k in 0..lanes {
        is_mixed(blend, k, weighed, slot + Int(k < lane), stock, batch)
      }

      if grams[lane] > 0 {
        add_leaf(edit blend, lane, share, stock, weighed.leaves[slot][lane])
      }
    }
  }
}

// The lane has its portions from the first `count` rows.
spec fn is_mixed(
  blend: Blend,
  lane: Lane,
  weighed: Weighed,
  count: Int,
  stock: Pantry,
  batch: BatchUnits,
) -> Bool {
  portions = portions_in(weighed.leaves, weighed.grams, lane, count)
  every note in 0..page.max_notes {
    identical(blend[note][lane], mixed(stock.flavors, portions, F64(batch), note))
  }
}

inline fn add_leaf(edit blend: Blend, lane: Lane, share: F64, stock: Pantry, leaf: Size) {
  proved require 0.0 <= share <= 1e19, every row in blend { not identical(row[lane], -0.0) }
  claim leaf < stock.flavors.size
    and stock.flavors[leaf].size == page.max_notes
    and every note in 0..page.max_notes {
      identical(
        blend[note][lane],
        (old blend)[note][lane] + share * as_float(stock.flavors[leaf][note]),
      )
    }

  claim differ_only_in(lane, blend, old blend)

  quads = stock.leaf(leaf)
  spec levels = stock.flavors[leaf]
  prove every row in blend { identical(row[lane] + share * as_float(0), row[lane]) }

  for at, quad in quads {
    for k in 0..4 {
      invariant differ_only_in(lane, blend, old blend)
      invariant has_notes(blend, old blend, lane, share, quads, levels, 4 * at + k)

      prove note_at(quads, 4 * at + k) == quad.notes[k]
        and level_at(quads, 4 * at + k) == quad.levels[k]
      blend[quad.notes[k]][lane] += share * flavor.look_up(quad.levels[k])
    }
  }
}

spec fn differ_only_in(lane: Lane, a: Blend, b: Blend) -> Bool {
  every note in 0..page.max_notes {
    every k in 0..lanes { k == lane or identical(a[note][k], b[note][k]) }
  }
}

// The notes in the leaf's first places have been added.
spec fn has_notes(
  blend: Blend,
  earlier: Blend,
  lane: Lane,
  share: F64,
  quads: [Quad],
  levels: [Int],
  places: Int,
) -> Bool {
  levels.size == page.max_notes and every note in 0..page.max_notes {
    was = earlier[note][lane]
    identical(
      blend[note][lane],
      if has_note(quads, places, note) { was + share * as_float(levels[note]) } else { was },
    )
  }
}

// A product is off by far less than this, so if it's further from a tie, it rounds the right way.
pub const near_a_tie = 0.5 - 1e-7

spec fn are_rounded(levels: [u32; lanes], brewed: Numbers, count: Int) -> Bool {
  every k in 0..min(count, lanes) {
    levels[k] <= strongest_cup and is_rounded(levels[k], brewed[k])
  }
}

// Rounds as `Points.from_float` does. At its best dose a cup is no stronger than the favorite,
// whose 64 notes have a length of at most 80. A level that the clamp changed wouldn't be clear.
inline fn to_hundredths(brewed: Numbers) -> [u32; lanes] {
  claim are_rounded(result, brewed, lanes)

  var levels = [u32(0); lanes]
  for k in 0..lanes {
    levels[k] = u32(F32((brewed[k] * 100.0).round_half_even()).to_int_clamped(0, strongest_cup))
  }

  is_clear = masks.bitmask_x16(k => (brewed[k] * 100.0 - F64(levels[k])).abs() < near_a_tie)
  if is_clear == 0xffff { levels } else { rounded_by_digits(brewed) }
}

fn rounded_by_digits(brewed: Numbers) -> [u32; lanes] {
  claim are_rounded(result, brewed, lanes)

  var levels = [u32(0); lanes]
  for k, level in brewed {
    points = Points.from_float(level, :half_even) else panic("a recipe's leaves have some flavor")
    if points > 81 { panic("a cup is no stronger than its favorite") }
    levels[k] = u32(points.units)
  }

  levels
}
