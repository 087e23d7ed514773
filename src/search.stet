// The vector search. It takes the same steps as the plain one.
import parallel
import ./cells { Cells }
import ./flavor { Tea }
import ./flight { Flight, Steps }
import ./page { NoteCount, Page }
import ./pantry { Pantry }
import ./plain
import ./pursuit { MaxKinds, Step }
import ./shelf { Shelf }
import ./sieve { Sieve }
import ./wide

// The favorites on one page from `start` to `end`, which are searched for together.
pub data Job { page: Size, start: Size, end: Size }

// The stock, ready to be searched.
pub type Finder { pub readonly stock: Pantry, index: Index }
  claim @stock.count() <= flight.no_leaf
  claim match @index {
    :cells(cells) => cells.are_from(@stock)
    :shelf(shelf) => shelf.count == @stock.count()
  }

// The shelf is for a stock whose leaves are too alike for rough scores to tell apart.
type Index = cells(Cells) | shelf(Shelf)

// Returns the steps for each favorite.
pub fn search(stock: [Tea], favorites: [Tea], max_kinds: MaxKinds) -> List<List<Step>> {
  require flavor.have_same_notes(stock, favorites)

  claim every steps in result { pursuit.keeps_to(steps, stock.size, max_kinds) }
  tested claim same as plain.search

  first = favorites.first() else return []
  note_count = NoteCount.of(first.levels.size) else return wide.search(stock, favorites, max_kinds)
  lost = Page.of(favorites, note_count)
  finder = Finder.new(Pantry.of(Page.of(stock, note_count)), lost, max_kinds)
  found = parallel.map(jobs([lost]), job => finder.steps_for(lost, job, max_kinds))
  prove every job in found {
    every steps in job { pursuit.keeps_to(steps, stock.size, max_kinds) }
  }

  found.flatten()
}

fn Finder.steps_for(self, favorites: Page, job: Job, max_kinds: MaxKinds) -> List<List<Step>> {
  claim every steps in result { pursuit.keeps_to(steps, @stock.count(), max_kinds) }

  flights = @run(favorites, job, max_kinds)
  prove every searches in flights {
    every lane in 0..flight.lanes {
      pursuit.keeps_to(flight.steps_in(searches.steps, lane), @stock.count(), max_kinds)
    }
  } by {
    flight.each_lane_keeps_to(searches, lane, @stock.count(), max_kinds)
  }

  List.filled_by(job.end - job.start, at => flights[at / flight.lanes].steps_of(at % flight.lanes))
}

// Divides each page evenly, into jobs of whole flights.
pub fn jobs(pages: [Page]) -> List<Job> {
  var all = List<Job>()
  for number, one in pages {
    count = one.count()
    if count == 0 { continue }
    size = count.ceil_div(count.ceil_div(sieve.most_searches)).round_up(flight.lanes)
    for start in 0..count by size {
      all.push(Job { page: number, start, end: min(start + size, count) })
    }
  }

  all
}

// Tries the sieve on the first few favorites, to see whether it suits these teas.
pub fn Finder.new(take stock: Pantry, favorites: Page, max_kinds: MaxKinds) -> Finder {
  require stock.count() <= flight.no_leaf

  claim identical(result.stock, stock)

  cells = Cells.of(stock)
  var sample = flight.board(favorites, 0, min(favorites.count(), flight.lanes))
  if not run_with_sieve(edit sample, cells, stock, max_kinds).is_crowded() {
    return Finder { stock, index: :cells(cells) }
  }

  notes = favorites.note_count
  shelf = Shelf.new(stock.count(), notes, leaf => stock.direction(leaf, notes))
  Finder { stock, index: :shelf(shelf) }
}

pub fn Finder.run(self, favorites: Page, job: Job, max_kinds: MaxKinds) -> List<Flight> {
  claim every searches in result { searches.keeps_to(@stock.count(), max_kinds) }
  claim flight.are_for(result, favorites, job.start, job.end)

  var flights = flight.board(favorites, job.start, job.end)
  match @index {
    :cells(cells) => { _ = run_with_sieve(edit flights, cells, @stock, max_kinds) }
    :shelf(shelf) => run_with_shelf(edit flights, shelf, @stock, max_kinds)
  }

  flights
}

fn run_with_shelf(edit flights: [Flight], shelf: Shelf, stock: Pantry, max_kinds: MaxKinds) {
  proved require shelf.count == stock.count(), stock.count() <= flight.no_leaf
  proved require all_keep_to(flights, stock, max_kinds)
  claim all_keep_to(flights, stock, max_kinds) and want_the_same(flights, old flights)

  for edit searches in flights {
    invariant all_keep_to(flights, stock, max_kinds) and want_the_same(flights, old flights)

    while searches.is_choosing() {
      invariant searches.keeps_to(stock.count(), max_kinds)

      searches.choose(best_on_shelf(shelf, searches), stock, max_kinds)
    }

    searches.top_up(stock)
  }
}

spec fn want_the_same(a: [Flight], b: [Flight]) -> Bool {
  a.size == b.size and every at in 0..a.size {
    a[at].note_count == b[at].note_count and a[at].wanted == b[at].wanted
  }
}

spec fn all_keep_to(flights: [Flight], stock: Pantry, max_kinds: Int) -> Bool {
  every searches in flights { searches.keeps_to(stock.count(), max_kinds) }
}

fn run_with_sieve(
  edit flights: [Flight],
  cells: Cells,
  stock: Pantry,
  max_kinds: MaxKinds,
) -> Sieve {
  proved require cells.are_from(stock), stock.count() <= flight.no_leaf
  proved require all_keep_to(flights, stock, max_kinds)
  claim all_keep_to(flights, stock, max_kinds) and want_the_same(flights, old flights)

  var sifter = Sieve.new(cells)
  for number, searches in flights { sifter.add(number, searches, cells) }

  // All the work on one flight's residuals is done together, while they're in the nearest cache.
  loop {
    invariant all_keep_to(flights, stock, max_kinds) and want_the_same(flights, old flights)

    numbers = sifter.sift(cells)
    if numbers.is_empty() { return sifter }
    for number in numbers {
      invariant all_keep_to(flights, stock, max_kinds) and want_the_same(flights, old flights)

      edit searches = flights[number]
      searches.choose(sifter.best_steps(number, searches, cells, stock), stock, max_kinds)
      if searches.is_choosing() {
        sifter.add(number, searches, cells)
      } else {
        searches.top_up(stock)
      }
    }
  }
}

// Eight lanes share each pass over the shelf, so that their sums stay in registers.
fn best_on_shelf(shelf: Shelf, searches: Flight) -> Steps {
  claim result.are_stocked(shelf.count)

  var best = Steps {}, residuals = List.filled(searches.note_count, [F32(0); 8])
  for first in 0..flight.lanes by 8 {
    if searches.choosing_floors[first..first + 8].all(floor => floor == F32.infinity()) { continue }

    for note, edit row in residuals { row[..].copy_from(searches.residual[note][first..first + 8]) }
    for k, step in shelf.best_steps(residuals) {
      best.leaves[first + k] = u32(step.leaf)
      best.scores[first + k] = step.score
    }
  }

  best
}
