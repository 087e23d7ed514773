// The search for a plan, which looks for one favorite again and again as leaves are set aside. It
// takes the steps that the plain search would, on a stock of just the leaves that are on offer.
//
// An order can take hundreds of searches, so a step doesn't score every leaf. It lowers an estimate
// of each leaf's score by that leaf's overlap with the one that was added, which is the dot product
// of their directions. Only the blocks with an estimate that's within rounding of the highest are
// then scored exactly.
import masks
import parallel
import ./course { Course }
import ./descent
import ./flavor { Tea }
import ./intensity { Intensity }
import ./pursuit { MaxKinds, Step, kinds_in }
import ./shelf { Row, Shelf, lanes }

// This is enough for all the overlaps of about 5,800 leaves.
const overlap_bytes = 128 << 20

// The stock, ready to be searched. `overlaps` has those of as many leaves as there was room for,
// and the others are worked out when they're needed.
pub type Catalog {
  pub readonly stock: [Tea],
  directions: List<List<F32>>,
  intensities: List<Intensity>,
  shelf: Shelf,
  overlaps: List<List<Row>>,
}
  claim identical(@directions, course.directions_of(@stock))
  claim @intensities == course.intensities_of(@stock)
  claim @shelf.count == @stock.size
    and every leaf in 0..@shelf.count { identical(@shelf.direction(leaf), @directions[leaf]) }

// The leaves that one favorite may have. `scores` are for the first step, and are 0 for a leaf that
// isn't on offer. A score never rises, so a leaf that starts at 0 could never be picked anyway.
pub type Offer {
  pub readonly catalog: read Catalog,
  pub readonly favorite: read Tea,
  scores: List<Row>,
}
  claim @favorite.levels.size == @catalog.shelf.note_count
  claim every leaf in 0..@catalog.stock.size {
    if first_score(@scores, leaf) > 0.0 { course.of(@catalog.stock, @favorite, 0).may_use(leaf) }
  }

spec fn first_score(scores: [Row], leaf: Int) -> F32 {
  if 0 <= leaf < scores.size * lanes { scores[leaf / lanes][leaf % lanes] } else { 0.0 }
}

// One search so far.
type Search { residual: List<F32>, chosen: List<Size> = [], steps: List<Step> = [] }

// Each step so far has had the plain search's score, for a leaf that the favorite may have.
spec fn Search.is_true(self, right: Course) -> Bool {
  right.has_scores(@steps)
    and identical(@residual, right.residual(@steps))
    and @chosen == kinds_in(@steps)
    and every leaf in @chosen { right.may_use(leaf) }
}

pub fn Catalog.new(stock: [Tea], note_count: Size, room: Size = overlap_bytes) -> Catalog {
  claim identical(result.stock, stock)

  directions = stock.map(leaf => pursuit.direction(leaf))
  intensities = stock.map(leaf => intensity.of(leaf))
  shelf = Shelf.new(intensities, note_count, leaf => directions[leaf])
  bytes_per_leaf = max(4 * stock.size, 1)
  overlaps = parallel.map(
    directions.first_items(room / bytes_per_leaf),
    direction => all_scores(shelf, direction),
  )

  Catalog { stock, directions, intensities, shelf, overlaps }
}

// Offers every leaf that isn't too faint for the favorite.
pub fn Offer.new(catalog: Catalog, favorite: Tea) -> Offer {
  require favorite.levels.size == catalog.shelf.note_count

  claim identical(result.catalog, catalog) and identical(result.favorite, favorite)

  var scores = all_scores(catalog.shelf, pursuit.first_residual(favorite))
  wanted = intensity.of(favorite)
  for leaf, own in catalog.intensities {
    invariant every done in 0..leaf {
      if first_score(scores, done) > 0.0 { intensity.is_enough(catalog.intensities[done], wanted) }
    }

    if not intensity.is_enough(own, wanted) { scores[leaf / lanes][leaf % lanes] = 0.0 }
  }

  Offer { catalog, favorite, scores }
}

pub fn Offer.set_aside(edit self, leaf: Size) { @scores[leaf / lanes][leaf % lanes] = 0.0 }

pub simd fn Offer.search(self, max_kinds: MaxKinds) -> List<Step> {
  spec right = course.of(@catalog.stock, @favorite, max_kinds)
  claim pursuit.keeps_to(result, @catalog.stock.size, max_kinds)
  claim pursuit.has_no_faint_leaf(result, @catalog.stock, @favorite)

  // Every score is the plain search's for that leaf, so no step takes the blend further away.
  claim right.has_scores(result)
  claim if @favorite.levels.size <= descent.most_notes { descent.never_strays(right, result) } by {
    descent.teas_make_a_real_course(@catalog.stock, @favorite, max_kinds)
    descent.true_scores_never_stray(right, result)
  }

  var search = Search { residual: pursuit.first_residual(@favorite) }, estimates = @scores
  (floor, length) = (pursuit.choosing_floor(@favorite), F32(pursuit.length(@favorite.levels)))
  loop {
    invariant search.is_true(right) and search.chosen.size < max_kinds

    error = margin(search.residual.size, search.steps.size) * length
    bar = max(highest(estimates) - 2.0 * error, floor - error)
    step = @best_step(search.residual, estimates, bar, floor) else break
    search.apply(step, @catalog.directions[step.leaf])
    search.chosen.push_unique(step.leaf)
    if search.chosen.size == max_kinds { break }
    @catalog.lower(edit estimates, step)
  }

  search.top_up(@catalog.directions, pursuit.topping_up_floor(@favorite), proof_only(right))
  search.steps
}

// Returns twice the most that an estimate can differ from the exact score, as a share of the
// favorite's length, which no residual exceeds. The first score, the exact one and each step's
// overlap round once for each note, by half an epsilon, and each step rounds three more times.
fn margin(note_count: Size, step_count: Size) -> F32 {
  F32(step_count + 2) * F32(note_count + 3) * F32.epsilon()
}

// Any step has a leaf that's on the shelf, and that leaf's own score, which is above the floor.
spec fn has_true_score(best: Step?, from: Shelf, residual: [F32], floor: F32) -> Bool {
  step = best else return true
  step.leaf < from.count and step.score > floor and step.score == from.score(step.leaf, residual)
}

// Returns the best step above the floor, among the blocks with an estimate that reaches the bar.
inline fn Offer.best_step(self, residual: [F32], estimates: [Row], bar: F32, floor: F32) -> Step? {
  claim has_true_score(result, @catalog.shelf, residual, floor)
  claim if result is some(step) { first_score(@scores, step.leaf) > 0.0 }

  var best: Step? = none, score_to_beat = floor
  for block, row in estimates {
    invariant identical(score_to_beat, best?.score else floor)

    if masks.bitmask_x16(lane => row[lane] >= bar) == 0 { continue }

    scores = @catalog.shelf.scores_in(block, residual)
    for lane in 0..min(lanes, @catalog.shelf.count - block * lanes) {
      if scores[lane] > score_to_beat and @scores[block][lane] > 0.0 {
        best = Step { leaf: block * lanes + lane, score: scores[lane] }
        score_to_beat = scores[lane]
      }
    }
  }

  best
}

// Returns 0 if none is above that.
inline fn highest(rows: [Row]) -> F32 {
  var peaks = [F32(0); lanes]
  for row in rows {
    for lane in 0..lanes {
      peaks[lane] = if row[lane] > peaks[lane] { row[lane] } else { peaks[lane] }
    }
  }

  var peak = F32(0)
  for own in peaks { peak = max(peak, own) }
  peak
}

inline fn Catalog.lower(self, edit estimates: [Row], step: Step) {
  added = pursuit.step_share * step.score
  match @overlaps.get(step.leaf) {
    some(kept) => subtract(edit estimates, kept, added)
    none => subtract(edit estimates, all_scores(@shelf, @directions[step.leaf]), added)
  }
}

inline fn subtract(edit estimates: [Row], overlaps: [Row], times: F32) {
  require overlaps.size == estimates.size

  for block, edit row in estimates {
    for lane in 0..lanes { row[lane] = overlaps[block][lane].mul_add(-times, row[lane]) }
  }
}

simd fn all_scores(whole: Shelf, residual: [F32]) -> List<Row> {
  var scores = List.filled(whole.block_count, [F32(0); lanes])
  for block, edit row in scores { row = whole.scores_in(block, residual) }
  scores
}

inline fn Search.apply(edit self, step: Step, direction: [F32]) {
  require direction.size == @residual.size

  claim identical(@residual, course.subtracted(old @residual, direction, step.score))
  claim identical(@steps, old @steps + [step])

  added = pursuit.step_share * step.score
  for note, edit unexplained in @residual { unexplained -= added * direction[note] }
  @steps.push(step)
}

// The chosen leaves get a small shelf of their own, in the stock's order so that ties go the same
// way.
simd fn Search.top_up(edit self, directions: [List<F32>], floor: F32, right: ProofOnly<Course>) {
  proved require identical(right.directions, directions), floor >= 0.0, @is_true(right)
  claim @is_true(right) and @chosen == old @chosen

  leaves = @chosen.sorted()
  small =
    Shelf.new(List.filled(leaves.size, Intensity(0)), @residual.size, at => directions[leaves[at]])
  while best_on(small, @residual, floor) is some(best) {
    leaf = leaves[best.leaf]
    @apply(Step { leaf, score: best.score }, directions[leaf])
  }
}

inline fn best_on(small: Shelf, residual: [F32], floor: F32) -> Step? {
  claim has_true_score(result, small, residual, floor)

  var best: Step? = none, score_to_beat = floor
  for block in 0..small.block_count {
    invariant identical(score_to_beat, best?.score else floor)

    scores = small.scores_in(block, residual)
    for lane in 0..min(lanes, small.count - block * lanes) {
      if scores[lane] > score_to_beat {
        best = Step { leaf: block * lanes + lane, score: scores[lane] }
        score_to_beat = scores[lane]
      }
    }
  }

  best
}
