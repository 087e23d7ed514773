// The vector search. It takes the same steps as the plain one.
import parallel
import ./cells { Cells }
import ./descent
import ./flavor { Tea }
import ./flight { Flight, Steps }
import ./intensity { Intensity }
import ./page { NoteCount, Page }
import ./pantry { Pantry }
import ./plain
import ./pursuit { MaxKinds, Step }
import ./shelf { Shelf, column_of }
import ./sieve { Sieve }
import ./truth
import ./wide

// The favorites on one page from `start` to `end`, which are searched for together.
pub data Job { page: Size, start: Size, end: Size }

// The stock, ready to be searched.
pub type Finder { pub readonly stock: Pantry, note_count: NoteCount, index: Index }
  claim @stock.count() <= flight.no_leaf and @stock.stays_within(@note_count)
  claim match @index {
    :cells(cells) => cells.are_from(@stock)
    :shelf(shelf) => holds_stock(shelf, @stock) and shelf.note_count == @note_count
  }

spec fn holds_stock(shelf: Shelf, stock: Pantry) -> Bool {
  shelf.count == stock.count()
    and shelf.intensities() == stock.intensities
    and every leaf in 0..shelf.count {
      identical(shelf.direction(leaf), stock.directions(shelf.note_count)[leaf])
    }
}

// The shelf is for a stock whose leaves are too alike for rough scores to tell apart.
type Index = cells(Cells) | shelf(Shelf)

// Returns the steps for each favorite.
pub fn search(stock: [Tea], favorites: [Tea], max_kinds: MaxKinds) -> List<List<Step>> {
  require flavor.have_same_notes(stock, favorites)

  claim every steps in result { pursuit.keeps_to(steps, stock.size, max_kinds) }
  tested claim same as plain.search

  first = favorites.first() else return []
  note_count = NoteCount.of(first.levels.size) else return wide.search(stock, favorites, max_kinds)
  lost = Page.of(favorites, note_count)
  finder = Finder.new(Pantry.of(Page.of(stock, note_count)), lost, max_kinds)
  found = parallel.map(jobs([lost]), job => finder.steps_for(lost, job, max_kinds))

  found.flatten()
}

fn Finder.steps_for(self, favorites: Page, job: Job, max_kinds: MaxKinds) -> List<List<Step>> {
  claim every steps in result { pursuit.keeps_to(steps, @stock.count(), max_kinds) }

  flights = @run(favorites, job, max_kinds)
  prove every searches in flights {
    every lane in 0..flight.lanes {
      pursuit.keeps_to(flight.steps_in(searches.steps, lane), @stock.count(), max_kinds)
    }
  } by {
    flight.each_lane_keeps_to(searches, lane, @stock.count(), max_kinds)
  }

  List.filled_by(job.end - job.start, at => flights[at / flight.lanes].steps_of(at % flight.lanes))
}

// Divides each page evenly, into jobs of whole flights.
pub fn jobs(pages: [Page]) -> List<Job> {
  var all = List<Job>()
  for number, one in pages {
    count = one.count()
    if count == 0 { continue }
    size = count.ceil_div(count.ceil_div(sieve.most_searches)).round_up(flight.lanes)
    for start in 0..count by size {
      all.push(Job { page: number, start, end: min(start + size, count) })
    }
  }

  all
}

// Tries the sieve on the first few favorites, to see whether it suits these teas.
pub fn Finder.new(take stock: Pantry, favorites: Page, max_kinds: MaxKinds) -> Finder {
  require stock.count() <= flight.no_leaf, stock.fits(favorites.note_count)

  claim identical(result.stock, stock)

  note_count = favorites.note_count
  cells = Cells.of(stock)
  var sample = flight.board(favorites, 0, min(favorites.count(), flight.lanes))
  prove every searches in sample { searches.is_true(stock) } by {
    flight.new_flight_is_true(searches, stock)
  }

  if not run_with_sieve(edit sample, cells, stock, max_kinds).is_crowded() {
    return Finder { stock, note_count, index: :cells(cells) }
  }

  shelf = Shelf.new(stock.intensities, note_count, leaf => stock.direction(leaf, note_count))
  Finder { stock, note_count, index: :shelf(shelf) }
}

pub fn Finder.run(self, favorites: Page, job: Job, max_kinds: MaxKinds) -> List<Flight> {
  require favorites.note_count == @note_count

  claim every searches in result { searches.keeps_to(@stock.count(), max_kinds) }
  claim every searches in result { searches.has_no_faint_leaf(@stock) }
  claim flight.are_for(result, favorites, job.start, job.end)

  // Every score is the plain search's for that leaf, so no step takes the blend further away.
  claim every searches in result { searches.is_true(@stock) }
  claim every searches in result {
    every lane in 0..flight.lanes {
      descent.never_strays(
        flight.course_for(@stock, searches.favorite(lane)),
        flight.steps_in(searches.steps, lane),
      )
    }
  } by {
    flight.true_flight_never_strays(searches, @stock, lane)
  }

  var flights = flight.board(favorites, job.start, job.end)
  prove every searches in flights { searches.is_true(@stock) } by {
    flight.new_flight_is_true(searches, @stock)
  }

  match @index {
    :cells(cells) => { _ = run_with_sieve(edit flights, cells, @stock, max_kinds) }
    :shelf(shelf) => run_with_shelf(edit flights, shelf, @stock, max_kinds)
  }

  flights
}

fn run_with_shelf(edit flights: [Flight], shelf: Shelf, stock: Pantry, max_kinds: MaxKinds) {
  proved require holds_stock(shelf, stock), stock.count() <= flight.no_leaf
  proved require every searches in flights { searches.note_count == shelf.note_count }
  proved require are_sound(flights, stock, max_kinds)
  claim are_sound(flights, stock, max_kinds) and want_the_same(flights, old flights)

  for edit searches in flights {
    invariant are_sound(flights, stock, max_kinds) and want_the_same(flights, old flights)

    while searches.is_choosing() {
      searches.choose(best_on_shelf(shelf, searches, proof_only(stock)), stock, max_kinds)
    }

    searches.top_up(stock)
  }
}

spec fn want_the_same(a: [Flight], b: [Flight]) -> Bool {
  a.size == b.size and every at in 0..a.size {
    a[at].note_count == b[at].note_count and a[at].wanted == b[at].wanted
  }
}

spec fn are_sound(flights: [Flight], stock: Pantry, max_kinds: Int) -> Bool {
  every searches in flights {
    searches.keeps_to(stock.count(), max_kinds)
      and searches.is_true(stock)
      and searches.has_no_faint_leaf(stock)
  }
}

fn run_with_sieve(
  edit flights: [Flight],
  cells: Cells,
  stock: Pantry,
  max_kinds: MaxKinds,
) -> Sieve {
  proved require cells.are_from(stock), stock.count() <= flight.no_leaf
  proved require are_sound(flights, stock, max_kinds)
  claim are_sound(flights, stock, max_kinds) and want_the_same(flights, old flights)

  var sifter = Sieve.new(cells)
  for number, searches in flights { sifter.add(number, searches, cells) }

  // All the work on one flight's residuals is done together, while they're in the nearest cache.
  loop {
    invariant are_sound(flights, stock, max_kinds) and want_the_same(flights, old flights)

    numbers = sifter.sift(cells)
    if numbers.is_empty() { return sifter }
    for number in numbers {
      edit searches = flights[number]
      searches.choose(sifter.best_steps(number, searches, cells, stock), stock, max_kinds)
      if searches.is_choosing() {
        sifter.add(number, searches, cells)
      } else {
        searches.top_up(stock)
      }
    }
  }
}

// Eight lanes share each pass over the shelf, so that their sums stay in registers.
fn best_on_shelf(shelf: Shelf, searches: Flight, stock: ProofOnly<Pantry>) -> Steps {
  spec right = searches.truth(stock)
  proved require holds_stock(shelf, stock),
    shelf.note_count == searches.note_count,
    searches.is_true(stock)
  claim right.agrees_with(result) and result.are_usable(stock, searches.intensities)

  proof flight.true_flight_is_sound(searches, stock)
  var best = Steps {}, residuals = List.filled(searches.note_count, [F32(0); 8])
  for half in 0..2 {
    first = 8 * half
    if searches.choosing_floors[first..first + 8].all(floor => floor == F32.infinity()) { continue }

    copy_lanes(edit residuals, searches, first)
    var intensities = [Intensity(0); 8]
    intensities[..].copy_from(searches.intensities[first..first + 8])
    for k, step in shelf.best_steps(residuals, intensities) {
      prove right.is_in(searches.residual, first + k)
      proof if step.score > 0.0 {
        truth.equals_score_alike(
          right,
          step.leaf,
          first + k,
          column_of(residuals, k),
          shelf.note_count,
        )
      }

      best.leaves[first + k] = u32(step.leaf)
      best.scores[first + k] = step.score
    }
  }

  best
}

inline fn copy_lanes(edit rows: [[F32; 8]], searches: Flight, first: Size) {
  proved require rows.size == searches.note_count, first + 8 <= flight.lanes
  claim every note, row in rows {
    every k in 0..8 { identical(row[k], searches.residual[note][first + k]) }
  }

  for note, edit row in rows { row[..].copy_from(searches.residual[note][first..first + 8]) }
}
