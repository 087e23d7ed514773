// The vector search for teas with any number of notes. It takes the same steps as the plain one.
import ./flavor { Tea }
import ./plain
import ./pursuit { MaxKinds, Step }
import ./shelf { Shelf }

// This many favorites share a pass over the shelf. Their sums fill 12 of AVX2's 16 registers.
const side_by_side = 6

// A core takes this many favorites at a time, so that passes stay full as some finish early.
const favorites_per_job = 4 * side_by_side

// One favorite's search so far.
type Search { residual: List<F32>, choosing_floor: F32, chosen: List<Size>, steps: List<Step> }

// Returns the steps for each favorite.
pub fn search(stock: [Tea], favorites: [Tea], max_kinds: MaxKinds) -> List<List<Step>> {
  require flavor.have_same_notes(stock, favorites)

  tested claim same as plain.search

  first = favorites.first() else return []
  directions = stock.map(leaf => pursuit.direction(leaf))
  shelf = Shelf.new(stock.size, first.levels.size, leaf => directions[leaf])

  var steps = List.filled(favorites.size, List<Step>())
  steps.parallel_chunks(favorites_per_job, (start, edit found) => {
    job = favorites[start..start + found.size]
    var searches = job.map(favorite => Search.new(favorite))
    choose(edit searches, shelf, directions, max_kinds)
    for at, favorite in job {
      searches[at].top_up(directions, pursuit.topping_up_floor(favorite))
      swap(edit found[at], edit searches[at].steps)
    }
  })

  steps
}

// Lets the whole stock compete, until each search has all the kinds that it will get.
fn choose(edit searches: [Search], shelf: Shelf, directions: [List<F32>], max_kinds: MaxKinds) {
  var waiting = Deque<Size>(), group = List<Size>()
  for at in 0..searches.size { waiting.push_back(at) }

  // If a group isn't full, its spare columns keep old residuals, and their answers are ignored.
  var residuals = List.filled(shelf.note_count, [F32(0); side_by_side])
  while not waiting.is_empty() {
    group.clear()
    while group.size < side_by_side and waiting.pop_front() is some(at) { group.push(at) }
    for column, at in group {
      for note, unexplained in searches[at].residual { residuals[note][column] = unexplained }
    }

    best = shelf.best_steps(residuals)
    for column, at in group {
      edit one = searches[at]
      step = best[column]
      if step.score <= one.choosing_floor { continue }

      one.apply(step, directions[step.leaf])
      one.chosen.push_unique(step.leaf)
      if one.chosen.size < max_kinds { waiting.push_back(at) }
    }
  }
}

fn Search.new(favorite: Tea) -> Search {
  Search {
    residual: pursuit.first_residual(favorite),
    choosing_floor: pursuit.choosing_floor(favorite),
    chosen: [],
    steps: [],
  }
}

// The chosen leaves get a small shelf of their own, in the stock's order so that ties go the same
// way.
fn Search.top_up(edit self, directions: [List<F32>], floor: F32) {
  leaves = @chosen.sorted()
  shelf = Shelf.new(leaves.size, @residual.size, at => directions[leaves[at]])
  var residual = List.filled(@residual.size, [F32(0)])
  loop {
    for note, unexplained in @residual { residual[note][0] = unexplained }
    best = shelf.best_steps(residual)[0]
    if best.score <= floor { return }

    leaf = leaves[best.leaf]
    @apply(Step { leaf, score: best.score }, directions[leaf])
  }
}

simd fn Search.apply(edit self, step: Step, direction: [F32]) {
  require direction.size == @residual.size

  added = pursuit.step_share * step.score
  for note, edit unexplained in @residual { unexplained -= added * direction[note] }
  @steps.push(step)
}
