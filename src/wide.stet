// The vector search for teas with any number of notes. It takes the same steps as the plain one.
import ./course { Course }
import ./flavor { Tea }
import ./intensity { Intensity }
import ./plain
import ./pursuit { MaxKinds, Step, is_unbeaten, kinds_in }
import ./shelf { Shelf, column_of }
import ./stepping

// This many favorites share a pass over the shelf. Their sums fill 12 of AVX2's 16 registers.
const side_by_side = 6

// A core takes this many favorites at a time, so that passes stay full as some finish early.
const favorites_per_job = 4 * side_by_side

// One favorite's search so far.
type Search {
  intensity: Intensity,
  residual: List<F32>,
  choosing_floor: F32,
  chosen: List<Size>,
  steps: List<Step>,
}

// The search has kept to its course so far.
spec fn Search.is_on(self, right: Course) -> Bool {
  right.starts_with(@steps)
    and @intensity == right.favorite_intensity
    and identical(@residual, right.residual(@steps))
    and identical(@choosing_floor, right.choosing_floor)
    and @chosen == kinds_in(@steps)
}

// If it isn't waiting for a turn at the whole stock, it has finished choosing.
spec fn Search.is_due(self, right: Course, is_waiting: Bool) -> Bool {
  @is_on(right)
    and if is_waiting {
      @chosen.size < right.max_kinds
        and (@steps.is_empty() or right.is_choosing(@steps[..@steps.size - 1]))
    } else {
      not right.is_choosing(@steps)
    }
}

spec fn holds_stock(shelf: Shelf, right: Course) -> Bool {
  shelf.count == right.directions.size
    and shelf.note_count == right.first_residual.size
    and shelf.intensities() == right.intensities
    and every leaf in 0..shelf.count { identical(shelf.direction(leaf), right.directions[leaf]) }
}

// Returns the steps for each favorite.
pub fn search(stock: [Tea], favorites: [Tea], max_kinds: MaxKinds) -> List<List<Step>> {
  require flavor.have_same_notes(stock, favorites)

  claim course.are_followed(stock, favorites, max_kinds, result)
  claim every steps in result { pursuit.keeps_to(steps, stock.size, max_kinds) }
  claim every at, steps in result { pursuit.has_no_faint_leaf(steps, stock, favorites[at]) }

  // This adds that it neither panics nor runs forever.
  tested claim same as plain.search

  first = favorites.first() else return []
  directions = stock.map(leaf => pursuit.direction(leaf))
  intensities = stock.map(leaf => intensity.of(leaf))
  shelf = Shelf.new(intensities, first.levels.size, leaf => directions[leaf])

  teas: ProofOnly<List<Tea>> = proof_only(stock)
  var steps = List.filled(favorites.size, List<Step>())
  steps.parallel_chunks(favorites_per_job, (start, edit found) => {
    invariant every at in 0..min(start, steps.size) {
      course.of(stock, favorites[at], max_kinds).has_steps(steps[at])
    }

    run_job(edit found, favorites[start..start + found.size], shelf, directions, max_kinds, teas)
  })

  prove every at in 0..steps.size {
    pursuit.keeps_to(steps[at], stock.size, max_kinds)
      and pursuit.has_no_faint_leaf(steps[at], stock, favorites[at])
  } by {
    course.keeps_to_the_stock(course.of(stock, favorites[at], max_kinds), steps[at])
  }

  steps
}

// It picks the same leaves as the plain search, with the same scores to the bit.
pub proof fn agrees_with_plain(stock: [Tea], favorites: [Tea], max_kinds: MaxKinds) {
  require flavor.have_same_notes(stock, favorites)

  claim if search(stock, favorites, max_kinds) returns found
      and plain.search(stock, favorites, max_kinds) returns expected {
    identical(found, expected)
  } by {
    course.all_agree(
      stock,
      favorites,
      max_kinds,
      search(stock, favorites, max_kinds),
      plain.search(stock, favorites, max_kinds),
    )
  }
}

fn run_job(
  edit found: [List<Step>],
  job: [Tea],
  shelf: Shelf,
  directions: [List<F32>],
  max_kinds: MaxKinds,
  stock: ProofOnly<List<Tea>>,
) {
  proved require found.size == job.size
  proved require identical(directions, course.directions_of(stock)),
    shelf.intensities() == course.intensities_of(stock)
  proved require shelf.count == directions.size,
    every leaf in 0..shelf.count { identical(shelf.direction(leaf), directions[leaf]) }
  proved require every favorite in job { favorite.levels.size == shelf.note_count }
  claim course.are_followed(stock, job, max_kinds, found)

  var searches = job.map(favorite => Search.new(favorite))
  spec courses = job.map(favorite => course.of(stock, favorite, max_kinds))
  choose(edit searches, shelf, directions, max_kinds, proof_only(courses))
  for at, favorite in job {
    searches[at].top_up(directions, pursuit.topping_up_floor(favorite), proof_only(courses[at]))
    swap(edit found[at], edit searches[at].steps)
  }
}

// Lets the whole stock compete, until each search has all the kinds that it will get.
fn choose(
  edit searches: [Search],
  shelf: Shelf,
  directions: [List<F32>],
  max_kinds: MaxKinds,
  courses: ProofOnly<List<Course>>,
) {
  proved require courses.size == searches.size
  proved require every right in courses {
    holds_stock(shelf, right)
      and identical(right.directions, directions)
      and right.max_kinds == max_kinds
      and right.choosing_floor >= 0.0
  }

  proved require every at in 0..searches.size { searches[at].is_due(courses[at], true) }
  claim every at in 0..searches.size { searches[at].is_due(courses[at], false) }

  var waiting = Deque<Size>(), group = List<Size>()
  for at in 0..searches.size {
    invariant every other: Size { waiting.items().count_of(other) == Int(other < at) }

    waiting.push_back(at)
  }

  // If a group isn't full, its spare columns keep old residuals, and their answers are ignored.
  var residuals = List.filled(shelf.note_count, [F32(0); side_by_side])
  var intensities = [Intensity(0); side_by_side]
  while not waiting.is_empty() {
    next_group(edit group, edit waiting)
    prove are_due(searches, courses, group + waiting.items())

    gather(edit residuals, searches, group)
    for column, at in group { intensities[column] = searches[at].intensity }

    best = shelf.best_steps(residuals, intensities)
    for column, at in group {
      invariant are_due(searches, courses, group[column..] + waiting.items())
      invariant every later in column..group.size {
        group[later] < searches.size
          and shelf.has_best(
            best[later],
            searches[group[later]].residual,
            searches[group[later]].intensity,
          )
      }

      spec queue = group[column..] + waiting.items()
      prove queue == [at] + (group[column + 1..] + waiting.items())
      prove queue.count_of(at) == 1 and not group[column + 1..].has(at)
      if searches[at].take_turn(
        best[column],
        directions,
        max_kinds,
        proof_only(courses[at]),
        proof_only(shelf),
      ) {
        waiting.push_back(at)
      }
    }
  }
}

// The queue has each search that's still choosing, once.
spec fn are_due(searches: [Search], courses: [Course], queue: [Size]) -> Bool {
  courses.size == searches.size
    and (every at: Size { queue.count_of(at) <= Int(at < searches.size) })
    and every at in 0..searches.size { searches[at].is_due(courses[at], queue.count_of(at) > 0) }
}

inline fn next_group(edit group: List<Size>, edit waiting: Deque<Size>) {
  claim group.size <= side_by_side and group + waiting.items() == (old waiting).items()

  group.clear()
  while group.size < side_by_side and waiting.pop_front() is some(at) { group.push(at) }
}

inline fn gather(edit residuals: [[F32; side_by_side]], searches: [Search], group: [Size]) {
  proved require group.size <= side_by_side
  proved require every at in group {
    at < searches.size and searches[at].residual.size == residuals.size
  }

  claim every column, at in group {
    identical(column_of(residuals, column), searches[at].residual)
  }

  for column, at in group {
    for note, unexplained in searches[at].residual { residuals[note][column] = unexplained }
  }
}

fn Search.new(favorite: Tea) -> Search {
  Search {
    intensity: intensity.of(favorite),
    residual: pursuit.first_residual(favorite),
    choosing_floor: pursuit.choosing_floor(favorite),
    chosen: [],
    steps: [],
  }
}

// Takes the best step on the shelf, unless that's too weak. Returns true if it needs another turn.
inline fn Search.take_turn(
  edit self,
  step: Step,
  directions: [List<F32>],
  max_kinds: MaxKinds,
  right: ProofOnly<Course>,
  shelf: ProofOnly<Shelf>,
) -> Bool {
  proved require holds_stock(shelf, right),
    identical(right.directions, directions),
    right.max_kinds == max_kinds,
    right.choosing_floor >= 0.0
  proved require @is_due(right, true), shelf.has_best(step, @residual, @intensity)
  claim @is_due(right, result)

  if step.score <= @choosing_floor { return false }

  prove right.is_choosing(@steps) and right.is_next(@steps, step)
  stepping.apply(step, directions[step.leaf], edit @residual, edit @steps)
  @chosen.push_unique(step.leaf)
  @chosen.size < max_kinds
}

// The chosen leaves get a small shelf of their own, in the stock's order so that ties go the same
// way.
fn Search.top_up(edit self, directions: [List<F32>], floor: F32, right: ProofOnly<Course>) {
  proved require identical(right.directions, directions),
    identical(right.topping_up_floor, floor),
    floor >= 0.0
  proved require right.max_kinds >= 0, @is_due(right, false)
  claim right.has_steps(@steps)

  leaves = @chosen.sorted()
  shelf = Shelf.unfiltered(leaves.size, @residual.size, at => directions[leaves[at]])
  prove every at, leaf in leaves { identical(shelf.direction(at), right.direction(leaf)) } by {
    course.keeps_to_the_stock(right, @steps)
  }

  var residual = List.filled(@residual.size, [F32(0)])
  loop {
    invariant @is_due(right, false)

    for note, unexplained in @residual { residual[note][0] = unexplained }
    prove identical(column_of(residual, 0), @residual)
    best = shelf.best_steps(residual, [@intensity])[0]
    prove every at, leaf in leaves {
      is_unbeaten(best.leaf, best.score, at, right.score(@steps, leaf))
    }

    if best.score <= floor { return }

    leaf = leaves[best.leaf]
    prove every other in leaves {
      is_unbeaten(leaf, best.score, other, right.score(@steps, other))
    }

    prove right.is_next(@steps, Step { leaf, score: best.score })
    stepping.apply(Step { leaf, score: best.score }, directions[leaf], edit @residual, edit @steps)
  }
}
