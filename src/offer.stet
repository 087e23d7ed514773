// The search for a plan, which looks for one favorite again and again as leaves are set aside. It
// takes the steps that the plain search would, on a stock of just the leaves that are on offer.
//
// An order can take hundreds of searches, so a step only scores a few finalists exactly. They come
// from a listing, and the one for an order's own searches leaves out what was never on hand.
import parallel
import ./course { Course }
import ./descent
import ./flavor { Tea }
import ./intensity { Intensity }
import ./listing { Listing, Scout }
import ./openings { Opening, Openings }
import ./pursuit { MaxKinds, Step, kinds_in }
import ./shelf { Shelf, lanes }
import ./stepping

// The stock, ready to be searched. `held` has the leaves that were on hand at the start, in order.
pub type Catalog {
  pub readonly stock: [Tea],
  pub readonly held: List<Size>,
  note_count: Size,
  directions: List<List<F32>>,
  intensities: List<Intensity>,
  whole_listing: Listing,
  held_listing: Listing,
}
  claim every leaf in @stock { leaf.levels.size == @note_count }
  claim identical(@directions, course.directions_of(@stock))
  claim @intensities == course.intensities_of(@stock)

pub type Scope = whole_stock | held

// The leaves that one favorite may have. `is_allowed` is false for a stocked leaf that's too faint
// or set aside. `offered` has the earliest other leaf at each place, which is the one that wins.
// `openings` is none until the search has been repeated enough to pay for it.
pub type Offer {
  pub readonly catalog: read Catalog,
  pub readonly favorite: read Tea,
  listing: read Listing,
  is_allowed: List<Bool>,
  offered: List<Size?>,
  scout: Scout,
  aside_count: Size = 0,
  openings: Openings? = none,
}
  claim @favorite.levels.size == @catalog.note_count
  claim every leaf, is_so in @is_allowed {
    if is_so { course.of(@catalog.stock, @favorite, 0).may_use(leaf) }
  }

  claim every entry in @offered {
    if entry is some(leaf) { course.of(@catalog.stock, @favorite, 0).may_use(leaf) }
  }

// One search so far.
type Search { residual: List<F32>, chosen: List<Size> = [], steps: List<Step> = [] }

// Each step so far has had the plain search's score, for a leaf that the favorite may have.
spec fn Search.has_true_steps(self, right: Course) -> Bool {
  right.has_scores(@steps)
    and identical(@residual, right.residual(@steps))
    and @chosen == kinds_in(@steps)
    and every leaf in @chosen { right.may_use(leaf) }
}

pub fn Catalog.new(stock: [Tea], held: [Size], note_count: Size) -> Catalog {
  require every leaf in stock { leaf.levels.size == note_count }

  claim identical(result.stock, stock)

  directions = stock.map(leaf => pursuit.direction(leaf))
  intensities = stock.map(leaf => intensity.of(leaf))
  every_leaf = List<Size>.filled_by(stock.size, leaf => leaf)
  (whole_listing, held_listing) = parallel.both_complete(
    () => Listing.new(stock, directions, every_leaf, note_count),
    () => Listing.new(stock, directions, held, note_count),
  )

  Catalog { stock, held, note_count, directions, intensities, whole_listing, held_listing }
}

// Offers every leaf in the scope that isn't too faint for the favorite.
pub fn Offer.new(catalog: Catalog, scope: Scope, favorite: Tea) -> Offer {
  require favorite.levels.size == catalog.note_count

  claim identical(result.catalog, catalog) and identical(result.favorite, favorite)

  listed = if scope is :held { catalog.held_listing } else { catalog.whole_listing }
  wanted = intensity.of(favorite)
  is_allowed = catalog.intensities.map(own => intensity.is_enough(own, wanted))
  offered = listed.first_leaves.map(leaf => listed.first_allowed(leaf, is_allowed))

  var scout = Scout.new(listed.index, favorite)
  for place, leaf in offered {
    if leaf is none { scout.withdraw(place) }
  }

  Offer { catalog, favorite, listing: listed, is_allowed, offered, scout }
}

pub fn Offer.set_aside(edit self, leaf: Size) {
  @is_allowed[leaf] = false
  place = @listing.places[leaf] else return
  @offered[place] = @listing.first_allowed(@offered[place], @is_allowed)
  if @offered[place] is none { @scout.withdraw(place) }
  @aside_count += 1
  @update_openings()
}

fn Offer.update_openings(edit self) {
  if edit @openings is some(ranked) {
    ranked.trim(place => @offered[place] is not none)
  } else if openings.are_worth_ranking(@aside_count, @offered.size) {
    @openings = Openings.new(@all_openings())
  }
}

simd fn Offer.all_openings(self) -> List<Opening> {
  residual = pursuit.first_residual(@favorite)
  var all = List<Opening>()
  for place, entry in @offered {
    leaf = entry else continue
    all.push(Opening { place, score: exact_score(@catalog.directions[leaf], residual) })
  }

  all
}

pub simd fn Offer.search(self, max_kinds: MaxKinds) -> List<Step> {
  spec right = course.of(@catalog.stock, @favorite, max_kinds)
  claim pursuit.keeps_to(result, @catalog.stock.size, max_kinds)
  claim pursuit.has_no_faint_leaf(result, @catalog.stock, @favorite)

  // Every score is the plain search's for that leaf, so no step takes the blend further away.
  claim right.has_scores(result)
  claim if @favorite.levels.size <= descent.most_notes { descent.never_strays(right, result) } by {
    descent.teas_make_a_real_course(@catalog.stock, @favorite, max_kinds)
    descent.true_scores_never_stray(right, result)
  }

  var search = Search { residual: pursuit.first_residual(@favorite) }, scout = @scout
  floor = pursuit.choosing_floor(@favorite)
  loop {
    invariant search.has_true_steps(right) and search.chosen.size < max_kinds

    step = @best_step(scout, search, floor) else break
    direction = @catalog.directions[step.leaf]
    stepping.apply(step, direction, edit search.residual, edit search.steps)
    search.chosen.push_unique(step.leaf)
    if search.chosen.size == max_kinds { break }
    scout.follow(@place_of(step.leaf), direction, step.score)
  }

  // The next search will probably start with the second best opening.
  if @openings?.second_best() is some(next) { scout.prefetch(next) }

  search.top_up(@catalog.directions, pursuit.topping_up_floor(@favorite), proof_only(right))
  search.steps
}

fn Offer.place_of(self, leaf: Size) -> Size {
  @listing.places[leaf] else panic("a leaf that's picked is listed")
}

// The favorite may have the step's leaf, and the step has that leaf's score, which is above the
// floor.
spec fn Offer.is_true_step(self, step: Step, residual: [F32], floor: F32) -> Bool {
  right = course.of(@catalog.stock, @favorite, 0)
  right.may_use(step.leaf)
    and step.score > floor
    and identical(step.score, pursuit.score_of(right.direction(step.leaf), residual, residual.size))
}

// Returns the best step above the floor, among the finalists. A tie goes to the earlier leaf.
inline fn Offer.best_step(self, scout: Scout, search: Search, floor: F32) -> Step? {
  claim if result is some(step) { @is_true_step(step, search.residual, floor) }

  var best: Step? = none
  @each_finalist(scout, search, floor, place => {
    leaf = @offered[place] else return
    score = exact_score(@catalog.directions[leaf], search.residual)
    is_better = match best {
      some(leader) => score > leader.score or (score == leader.score and leaf < leader.leaf)
      none => score > floor
    }

    if is_better { best = Step { leaf, score } }
  })

  best
}

inline fn Offer.each_finalist(self, scout: Scout, search: Search, floor: F32, consider: fn(Size)) {
  if search.steps.is_empty() and @openings is some(ranked) { return ranked.each_best(consider) }
  for place in scout.finalists(search.residual, floor) { consider(place) }
}

inline fn exact_score(direction: [F32], residual: [F32]) -> F32 {
  require direction.size == residual.size

  claim identical(result, pursuit.score_of(direction, residual, residual.size))

  var total = F32(0)
  for note, part in direction { total = part.mul_add(residual[note], total) }
  total
}

// The chosen leaves get a small shelf of their own, in the stock's order so that ties go the same
// way.
simd fn Search.top_up(edit self, directions: [List<F32>], floor: F32, right: ProofOnly<Course>) {
  proved require identical(right.directions, directions), floor >= 0.0, @has_true_steps(right)
  claim @has_true_steps(right) and @chosen == old @chosen

  leaves = @chosen.sorted()
  small = Shelf.unfiltered(leaves.size, @residual.size, at => directions[leaves[at]])
  while best_on(small, @residual, floor) is some(best) {
    leaf = leaves[best.leaf]
    stepping.apply(Step { leaf, score: best.score }, directions[leaf], edit @residual, edit @steps)
  }
}

// Any step has a leaf that's on the shelf, and that leaf's own score, which is above the floor.
spec fn has_true_score(best: Step?, from: Shelf, residual: [F32], floor: F32) -> Bool {
  step = best else return true
  step.leaf < from.count and step.score > floor and step.score == from.score(step.leaf, residual)
}

inline fn best_on(small: Shelf, residual: [F32], floor: F32) -> Step? {
  claim has_true_score(result, small, residual, floor)

  var best: Step? = none, score_to_beat = floor
  for block in 0..small.block_count {
    invariant identical(score_to_beat, best?.score else floor)

    scores = small.scores_in(block, residual)
    for lane in 0..min(lanes, small.count - block * lanes) {
      if scores[lane] > score_to_beat {
        best = Step { leaf: block * lanes + lane, score: scores[lane] }
        score_to_beat = scores[lane]
      }
    }
  }

  best
}
