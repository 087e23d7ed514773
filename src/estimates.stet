// Narrows a plan's search to a few finalists, on any number of notes.
//
// A step doesn't score every leaf. It lowers an estimate of each leaf's score by that leaf's
// overlap with the one that was added, which is the dot product of their directions. The finalists
// are those whose estimate is within rounding of the highest.
import masks
import parallel
import ./flavor { Tea }
import ./pursuit
import ./shelf { Row, Shelf, lanes }

// This is enough for all the overlaps of about 8,000 leaves.
const overlap_bytes = 128 << 20

// Leaves are taken a run at a time, so that a run with no finalist is quick to pass over.
const run_rows = 8
const run_size = run_rows * lanes
type Run = [Row; run_rows]

// An overlap of 1 is kept as `whole_overlap`. Much of a step's time goes on fetching overlaps, so
// they're no wider than they need to be.
type RoundedRun = [[u16; lanes]; run_rows]
const whole_overlap = 65_535

// `kept` has the overlaps of as many leaves as there was room for, and the others are worked out
// when they're needed. A leaf goes by its place among the directions that this was made from.
pub type Overlaps { shelf: Shelf, kept: List<List<RoundedRun>> }

// A leaf that isn't on offer has an estimate of minus infinity, and so does padding. `peaks` has
// the highest in each lane of each run, `length` is the favorite's, and `added` is
// the length of all the leaf that the steps have added.
pub type Estimates {
  overlaps: read Overlaps,
  runs: List<Run>,
  peaks: List<Row>,
  length: F32,
  step_count: Size = 0,
  added: F32 = 0.0,
}

pub fn Overlaps.new(
  directions: [List<F32>],
  note_count: Size,
  room: Size = overlap_bytes,
) -> Overlaps {
  shelf = Shelf.unfiltered(directions.size, note_count, place => directions[place])
  bytes_per_leaf = max(2 * directions.size, 1)
  kept = parallel.map(
    directions.first_items(room / bytes_per_leaf),
    direction => overlaps_with(shelf, direction),
  )

  Overlaps { shelf, kept }
}

pub simd fn Estimates.new(overlaps: Overlaps, favorite: Tea) -> Estimates {
  var runs = all_scores(overlaps.shelf, pursuit.first_residual(favorite))
  for padding in overlaps.shelf.count..runs.size * run_size {
    runs[padding / run_size][padding / lanes % run_rows][padding % lanes] = -F32.infinity()
  }

  peaks = runs.map(run => peaks_in(run))
  Estimates { overlaps, runs, peaks, length: F32(pursuit.length(favorite.levels)) }
}

pub simd fn Estimates.withdraw(edit self, place: Size) {
  edit run = @runs[place / run_size]
  run[place / lanes % run_rows][place % lanes] = -F32.infinity()
  @peaks[place / run_size] = peaks_in(run)
}

// Returns the places of a few leaves, among them all that tie for the best score above the floor.
pub inline fn Estimates.finalists(self, residual: [F32], floor: F32) -> List<Size> {
  places = @close_to_the_best(floor)
  if places.size <= few_finalists { return places }

  var leaders = List<Size>(), best = floor
  for together in places.chunks_by(place => place / lanes) {
    scores = @overlaps.shelf.scores_in(together[0] / lanes, residual)
    for place in together {
      score = scores[place % lanes]
      if score < best { continue }
      if score > best { leaders.clear() }
      leaders.push(place)
      best = score
    }
  }

  leaders
}

// More than this are quicker to score a block at a time.
const few_finalists = 4

inline fn Estimates.close_to_the_best(self, floor: F32) -> List<Size> {
  var highest = F32(0), places = List<Size>()
  for peak in peaks_in(@peaks) {
    highest = if peak > highest { peak } else { highest }
  }

  bar = max(highest - 2.0 * @margin(), floor - @margin())
  for number, peaks in @peaks {
    if masks.bitmask_x16(lane => peaks[lane] >= bar) == 0 { continue }

    for at, row in @runs[number] {
      var reaching = u64(masks.bitmask_x16(lane => row[lane] >= bar))
      while reaching != 0 {
        places.push(number * run_size + at * lanes + masks.first_set_bit(reaching))
        reaching = masks.clear_first_set_bit(reaching)
      }
    }
  }

  places
}

// Allows for a step that added the leaf at this place.
pub inline fn Estimates.lower(edit self, place: Size, direction: [F32], score: F32) {
  times = pursuit.step_share * score / F32(whole_overlap)
  match @overlaps.kept.get(place) {
    some(kept) => subtract(edit @runs, edit @peaks, kept, times)
    none => subtract(edit @runs, edit @peaks, overlaps_with(@overlaps.shelf, direction), times)
  }

  @step_count += 1
  @added += pursuit.step_share * score
}

// Starts to fetch the overlaps of a leaf that's likely to be added soon.
pub inline fn Estimates.prefetch(self, place: Size) {
  kept = @overlaps.kept.get(place) else return
  for run in kept {
    for row in 0..run_rows by 2 { run.prefetch(row) }
  }
}

// Returns twice the most that an estimate can differ from the exact score. The first score, the
// exact one and each step's overlap round once for each note, by half an epsilon of the favorite's
// length, which no residual exceeds. Each step rounds five more times, and its overlap is then off
// by up to a half from being kept as a whole number.
fn Estimates.margin(self) -> F32 {
  roundings = F32(@step_count + 2) * F32(@overlaps.shelf.note_count + 5)
  roundings * F32.epsilon() * @length + @added / F32(whole_overlap)
}

inline fn peaks_in(rows: [Row]) -> Row {
  var peaks = [-F32.infinity(); lanes]
  for row in rows {
    for lane in 0..lanes {
      peaks[lane] = if row[lane] > peaks[lane] { row[lane] } else { peaks[lane] }
    }
  }

  peaks
}

inline fn subtract(edit runs: [Run], edit peaks: [Row], overlaps: [RoundedRun], times: F32) {
  require peaks.size == runs.size, overlaps.size == runs.size

  for number, edit run in runs {
    var highest = [-F32.infinity(); lanes]
    for at in 0..run_rows {
      for lane in 0..lanes {
        lowered = F32(overlaps[number][at][lane]).mul_add(-times, run[at][lane])
        run[at][lane] = lowered
        highest[lane] = if lowered > highest[lane] { lowered } else { highest[lane] }
      }
    }

    peaks[number] = highest
  }
}

simd fn overlaps_with(whole: Shelf, direction: [F32]) -> List<RoundedRun> {
  scores = all_scores(whole, direction)
  var overlaps = List.filled(scores.size, [[u16(0); lanes]; run_rows])
  for number, edit run in overlaps {
    for at in 0..run_rows {
      for lane in 0..lanes {
        scaled = scores[number][at][lane].mul_add(F32(whole_overlap), 0.5)
        run[at][lane] = u16(scaled.to_int_clamped(0, whole_overlap))
      }
    }
  }

  overlaps
}

simd fn all_scores(whole: Shelf, residual: [F32]) -> List<Run> {
  var runs = List.filled(whole.block_count.ceil_div(run_rows), [[F32(0); lanes]; run_rows])
  for block in 0..whole.block_count {
    runs[block / run_rows][block % run_rows] = whole.scores_in(block, residual)
  }

  runs
}
