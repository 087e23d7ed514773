// Rough scores, and the bounds that let a search trust them. sieve.stet and shortlist.stet lay out
// their lanes differently, but take every bound from here. The bounds rest on the rounding and the
// outlines that cells.stet works out, so those two files have to stay in step.
//
// A rough score is the dot product of a direction and a residual that are both rounded to bytes, so
// one instruction does four notes of 16 leaves. Rounding moves it by at most a known margin, so the
// best leaf's rough score is within two margins of the highest. That's the residual's bar. No leaf
// in a cell has a rough score above the cell's ceiling.
//
// `to_int_clamped` is how vector code turns floats into integers. Its limits only come into play
// for the infinite floor of a search that has finished.
import masks
import ./bytewise { Dot, dots, no_dots, signed_bytes }
import ./cells { Rounding, Slab }
import ./families { Family }
import ./flight { lanes }
import ./page

pub type Scores = [i32; lanes]

// A rounded residual, by note.
pub type Table = [i8; page.max_notes]

// No rough score reaches this.
pub const out_of_reach: i32 = 1 << 30

// The score of a leaf or a cell that may not compete. Every bar is above it.
pub const ruled_out: i32 = -out_of_reach

// A residual is scaled so that its largest note is this, or minus this.
const full_note: F32 = 127.0

// The size of the largest note counts as at least this, so that even zeros have a finite scale.
pub const least_size: F32 = 1e-20

pub inline fn scale_for(largest_size: F32) -> F32 { full_note / largest_size }

// Returns the note, scaled and rounded, plus 128 so that it isn't negative.
pub inline fn raised(note: F32, scale: F32) -> u32 {
  u32(note.mul_add(scale, 128.5).to_int_clamped(0, 255))
}

// This factor covers all the rounding of floats, in a margin and in an exact score.
const float_allowance: F32 = 1.01

// A rough score is off by each part's error times its note, and each part times its note's error of
// 0.5. `squares` is the sum of the squares of the rounded residual's notes.
pub inline fn margin_for(rounding: Rounding, squares: F32) -> F32 {
  by_length = rounding.error_length * squares.sqrt()
  by_sum = rounding.error_sum * full_note
  float_allowance * (0.5 * rounding.weight + if by_length < by_sum { by_length } else { by_sum })
    + 2.0
}

// The bar before any leaf is scored. A leaf below it can't have an exact score above the floor.
pub inline fn first_bar(floor: F32, residual_scale: F32, stock_scale: F32, margin: F32) -> i32 {
  i32((floor * residual_scale * stock_scale - margin).to_int_clamped(ruled_out + 1, out_of_reach))
}

// How far below the highest rough score the bar is.
pub inline fn two_margins(margin: F32) -> i32 {
  i32((2.0 * margin).to_int_clamped(0, out_of_reach))
}

// Eight rounded notes have a length of under 360, so this limit is never reached.
const longest_spread = 1000
pub type Spread = i16 where 0 <= it <= longest_spread

// Returns the lengths of a residual's main notes along the family's axis and across it, from their
// dot product with the axis and the sum of their squares. Adding 1 to a length rounds it up. The
// extra 0.01 along, and the 1 under the root, make up for the rounding of floats.
pub inline fn spread(dot: i32, squares: i32, family: Family) -> (Spread, Spread) {
  along = F32(dot).abs() * family.inverse_length
  across = (F32(squares + 1) - along * along).sqrt()
  (
    i16((along + 1.01).to_int_clamped(0, longest_spread)),
    i16((across + 1.0).to_int_clamped(0, longest_spread)),
  )
}

// Each lane has a cell and a residual, and gets a rough score that none of the cell's leaves is
// above. That's the score of its center on the main notes, plus the most that a leaf can gain by
// being off center, and by its quirks.
pub inline fn ceilings(
  center: [[u8; 64]; 2],
  main: [[u32; lanes]; 2],
  off_center: Scores,
  quirks: Scores,
) -> Scores {
  low = dots(center[0], signed_bytes(main[0]))
  high = dots(center[1], signed_bytes(main[1]))
  var total = [i32(0); lanes]
  for k in 0..lanes { total[k] = low[k] + high[k] + off_center[k] + quirks[k] }
  total
}

// `low` and `high` are the residual's main notes. A cell's spare places score 0.
pub inline fn rough_scores(
  main: Slab,
  quirks: [Slab],
  low: u32,
  high: u32,
  residual: Table,
) -> [Scores; 4] {
  var table = [i8(0); 64]
  for k in 0..64 { table[k] = residual[k] }

  (low_notes, high_notes) = (signed_bytes([low; lanes]), signed_bytes([high; lanes]))
  var scores = [[i32(0); lanes]; 4]
  for block in 0..4 {
    low_dots = dots(main[2 * block], low_notes)
    high_dots = dots(main[2 * block + 1], high_notes)

    // Outside a loop, the types show that the sum fits, so it needs no guard.
    first = if quirks.size > 0 { quirk_dots(quirks[0], block, table) } else { no_dots }
    second = if quirks.size > 1 { quirk_dots(quirks[1], block, table) } else { no_dots }
    third = if quirks.size > 2 { quirk_dots(quirks[2], block, table) } else { no_dots }
    for k in 0..lanes {
      scores[block][k] = low_dots[k] + high_dots[k] + first[k] + second[k] + third[k]
    }
  }

  for at in 3..quirks.size {
    for block in 0..4 {
      more = quirk_dots(quirks[at], block, table)
      for k in 0..lanes { scores[block][k] += more[k] }
    }
  }

  scores
}

inline fn quirk_dots(slab: Slab, block: Int, table: Table) -> [Dot; lanes] {
  require 0 <= block < 4

  var levels = [i8(0); 64]
  for k in 0..64 { levels[k] = table[Int(slab[2 * block][k] & 63)] }
  dots(slab[2 * block + 1], levels)
}

pub inline fn lane_peaks(scores: [Scores; 4]) -> Scores {
  var peaks = [i32(0); lanes]
  for k in 0..lanes {
    peaks[k] = max(max(scores[0][k], scores[1][k]), max(scores[2][k], scores[3][k]))
  }

  peaks
}

pub inline fn highest_of(scores: Scores) -> i32 {
  var highest = i32.min_value()
  for k in 0..lanes { highest = max(highest, scores[k]) }
  highest
}

// Returns a bit for each of a cell's leaves that reaches the bar.
pub inline fn reaching(scores: [Scores; 4], bar: i32) -> u64 {
  var bits: u64 = 0
  for block in 0..4 {
    bits |= u64(masks.bitmask_x16(k => scores[block][k] >= bar)) << (16 * block)
  }

  bits
}
