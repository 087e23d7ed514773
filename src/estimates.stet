// Narrows a plan's search to a few finalists, on any number of notes.
//
// A step doesn't score every leaf. It lowers an estimate of each leaf's score by that leaf's
// overlap with the one that was added, which is the dot product of their directions. Only the
// blocks with an estimate that's within rounding of the highest are then scored exactly.
import masks
import parallel
import ./flavor { Tea }
import ./intensity { Intensity }
import ./pursuit
import ./shelf { Row, Shelf, lanes }

// This is enough for all the overlaps of about 5,800 leaves.
const overlap_bytes = 128 << 20

// `kept` has the overlaps of as many leaves as there was room for, and the others are worked out
// when they're needed. A leaf goes by its place among the directions that this was made from.
pub type Overlaps { shelf: Shelf, kept: List<List<Row>> }

// A leaf that isn't on offer has an estimate of minus infinity, and so does padding. `length` is
// the favorite's.
pub type Estimates { overlaps: read Overlaps, rows: List<Row>, length: F32, step_count: Size = 0 }

pub fn Overlaps.new(
  directions: [List<F32>],
  note_count: Size,
  room: Size = overlap_bytes,
) -> Overlaps {
  shelf =
    Shelf.new(List.filled(directions.size, Intensity(0)), note_count, place => directions[place])
  bytes_per_leaf = max(4 * directions.size, 1)
  kept = parallel.map(
    directions.first_items(room / bytes_per_leaf),
    direction => all_scores(shelf, direction),
  )

  Overlaps { shelf, kept }
}

pub fn Estimates.new(overlaps: Overlaps, favorite: Tea) -> Estimates {
  var fresh = Estimates {
    overlaps,
    rows: all_scores(overlaps.shelf, pursuit.first_residual(favorite)),
    length: F32(pursuit.length(favorite.levels)),
  }

  for padding in overlaps.shelf.count..fresh.rows.size * lanes { fresh.withdraw(padding) }
  fresh
}

pub fn Estimates.withdraw(edit self, place: Size) {
  @rows[place / lanes][place % lanes] = -F32.infinity()
}

// Passes on the place and the exact score of each leaf that may be the best one above the floor.
pub inline fn Estimates.each_finalist(self, residual: [F32], floor: F32, consider: fn(Size, F32)) {
  error = margin(residual.size, @step_count) * @length
  bar = max(highest(@rows) - 2.0 * error, floor - error)
  for block, row in @rows {
    var reaching = u64(masks.bitmask_x16(lane => row[lane] >= bar))
    if reaching == 0 { continue }

    scores = @overlaps.shelf.scores_in(block, residual)
    while reaching != 0 {
      lane = masks.first_set_bit(reaching)
      reaching = masks.clear_first_set_bit(reaching)
      consider(block * lanes + lane, scores[lane])
    }
  }
}

// Allows for a step that added the leaf at this place.
pub inline fn Estimates.lower(edit self, place: Size, direction: [F32], score: F32) {
  added = pursuit.step_share * score
  match @overlaps.kept.get(place) {
    some(kept) => subtract(edit @rows, kept, added)
    none => subtract(edit @rows, all_scores(@overlaps.shelf, direction), added)
  }

  @step_count += 1
}

// Returns twice the most that an estimate can differ from the exact score, as a share of the
// favorite's length, which no residual exceeds. The first score, the exact one and each step's
// overlap round once for each note, by half an epsilon, and each step rounds three more times.
fn margin(note_count: Size, step_count: Size) -> F32 {
  F32(step_count + 2) * F32(note_count + 3) * F32.epsilon()
}

// Returns 0 if none is above that.
inline fn highest(rows: [Row]) -> F32 {
  var peaks = [F32(0); lanes]
  for row in rows {
    for lane in 0..lanes {
      peaks[lane] = if row[lane] > peaks[lane] { row[lane] } else { peaks[lane] }
    }
  }

  var peak = F32(0)
  for own in peaks { peak = max(peak, own) }
  peak
}

inline fn subtract(edit estimates: [Row], overlaps: [Row], times: F32) {
  require overlaps.size == estimates.size

  for block, edit row in estimates {
    for lane in 0..lanes { row[lane] = overlaps[block][lane].mul_add(-times, row[lane]) }
  }
}

simd fn all_scores(whole: Shelf, residual: [F32]) -> List<Row> {
  var scores = List.filled(whole.block_count, [F32(0); lanes])
  for block, edit row in scores { row = whole.scores_in(block, residual) }
  scores
}
