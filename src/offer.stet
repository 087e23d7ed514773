// The search for a plan, which looks for one favorite again and again as leaves are set aside. It
// takes the steps that the plain search would, on a stock of just the leaves that are on offer.
//
// An order can take hundreds of searches, so a step doesn't score every leaf. It lowers an estimate
// of each leaf's score by that leaf's overlap with the one that was added, which is the dot product
// of their directions. Only the blocks with an estimate that's within rounding of the highest are
// then scored exactly.
import masks
import parallel
import ./flavor { Tea }
import ./intensity { Intensity }
import ./pursuit { MaxKinds, Step }
import ./shelf { Row, Shelf, lanes }

// This is enough for all the overlaps of about 5,800 leaves.
const overlap_bytes = 128 << 20

// The stock, ready to be searched. `overlaps` has those of as many leaves as there was room for,
// and the others are worked out when they're needed.
pub type Catalog {
  pub readonly stock: [Tea],
  directions: List<List<F32>>,
  intensities: List<Intensity>,
  shelf: Shelf,
  overlaps: List<List<Row>>,
}

// The leaves that one favorite may have. `scores` are for the first step, and are 0 for a leaf that
// isn't on offer. A score never rises, so a leaf that starts at 0 could never be picked anyway.
pub type Offer {
  pub readonly catalog: read Catalog,
  pub readonly favorite: read Tea,
  scores: List<Row>,
}

// One search so far.
type Search { residual: List<F32>, chosen: List<Size> = [], steps: List<Step> = [] }

pub fn Catalog.new(stock: [Tea], note_count: Size, room: Size = overlap_bytes) -> Catalog {
  directions = stock.map(leaf => pursuit.direction(leaf))
  intensities = stock.map(leaf => intensity.of(leaf))
  shelf = Shelf.new(intensities, note_count, leaf => directions[leaf])
  bytes_per_leaf = max(4 * stock.size, 1)
  overlaps = parallel.map(
    directions.first_items(room / bytes_per_leaf),
    direction => all_scores(shelf, direction),
  )

  Catalog { stock, directions, intensities, shelf, overlaps }
}

// Offers every leaf that isn't too faint for the favorite.
pub fn Offer.new(catalog: Catalog, favorite: Tea) -> Offer {
  var scores = all_scores(catalog.shelf, pursuit.first_residual(favorite))
  wanted = intensity.of(favorite)
  for leaf, own in catalog.intensities {
    if not intensity.is_enough(own, wanted) { scores[leaf / lanes][leaf % lanes] = 0.0 }
  }

  Offer { catalog, favorite, scores }
}

pub fn Offer.set_aside(edit self, leaf: Size) { @scores[leaf / lanes][leaf % lanes] = 0.0 }

pub simd fn Offer.search(self, max_kinds: MaxKinds) -> List<Step> {
  var search = Search { residual: pursuit.first_residual(@favorite) }, estimates = @scores
  (floor, length) = (pursuit.choosing_floor(@favorite), F32(pursuit.length(@favorite.levels)))
  loop {
    error = margin(search.residual.size, search.steps.size) * length
    bar = max(highest(estimates) - 2.0 * error, floor - error)
    step = @best_step(search.residual, estimates, bar, floor) else break
    search.apply(step, @catalog.directions[step.leaf])
    search.chosen.push_unique(step.leaf)
    if search.chosen.size == max_kinds { break }
    @catalog.lower(edit estimates, step)
  }

  search.top_up(@catalog.directions, pursuit.topping_up_floor(@favorite))
  search.steps
}

// Returns twice the most that an estimate can differ from the exact score, as a share of the
// favorite's length, which no residual exceeds. The first score, the exact one and each step's
// overlap round once for each note, by half an epsilon, and each step rounds three more times.
fn margin(note_count: Size, step_count: Size) -> F32 {
  F32(step_count + 2) * F32(note_count + 3) * F32.epsilon()
}

// Returns the best step above the floor, among the blocks with an estimate that reaches the bar.
inline fn Offer.best_step(self, residual: [F32], estimates: [Row], bar: F32, floor: F32) -> Step? {
  var best: Step? = none, score_to_beat = floor
  for block, row in estimates {
    if masks.bitmask_x16(lane => row[lane] >= bar) == 0 { continue }

    for lane, score in @catalog.shelf.scores_in(block, residual) {
      if score > score_to_beat and @scores[block][lane] > 0.0 {
        best = Step { leaf: block * lanes + lane, score }
        score_to_beat = score
      }
    }
  }

  best
}

// Returns 0 if none is above that.
inline fn highest(rows: [Row]) -> F32 {
  var peaks = [F32(0); lanes]
  for row in rows {
    for lane in 0..lanes {
      peaks[lane] = if row[lane] > peaks[lane] { row[lane] } else { peaks[lane] }
    }
  }

  var peak = F32(0)
  for own in peaks { peak = max(peak, own) }
  peak
}

inline fn Catalog.lower(self, edit estimates: [Row], step: Step) {
  added = pursuit.step_share * step.score
  match @overlaps.get(step.leaf) {
    some(kept) => subtract(edit estimates, kept, added)
    none => subtract(edit estimates, all_scores(@shelf, @directions[step.leaf]), added)
  }
}

inline fn subtract(edit estimates: [Row], overlaps: [Row], times: F32) {
  require overlaps.size == estimates.size

  for block, edit row in estimates {
    for lane in 0..lanes { row[lane] = overlaps[block][lane].mul_add(-times, row[lane]) }
  }
}

simd fn all_scores(whole: Shelf, residual: [F32]) -> List<Row> {
  var scores = List.filled(whole.block_count, [F32(0); lanes])
  for block, edit row in scores { row = whole.scores_in(block, residual) }
  scores
}

inline fn Search.apply(edit self, step: Step, direction: [F32]) {
  require direction.size == @residual.size

  added = pursuit.step_share * step.score
  for note, edit unexplained in @residual { unexplained -= added * direction[note] }
  @steps.push(step)
}

// The chosen leaves get a small shelf of their own, in the stock's order so that ties go the same
// way.
simd fn Search.top_up(edit self, directions: [List<F32>], floor: F32) {
  leaves = @chosen.sorted()
  small =
    Shelf.new(List.filled(leaves.size, Intensity(0)), @residual.size, at => directions[leaves[at]])
  while best_of(leaves, small, @residual, floor) is some(step) {
    @apply(step, directions[step.leaf])
  }
}

// `leaves` says where each leaf of the small shelf is in the stock.
inline fn best_of(leaves: [Size], small: Shelf, residual: [F32], floor: F32) -> Step? {
  var best: Step? = none, score_to_beat = floor
  for block in 0..small.block_count {
    scores = small.scores_in(block, residual)
    for lane in 0..min(lanes, leaves.size - block * lanes) {
      if scores[lane] > score_to_beat {
        best = Step { leaf: leaves[block * lanes + lane], score: scores[lane] }
        score_to_beat = scores[lane]
      }
    }
  }

  best
}
