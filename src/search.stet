// The vector search. It takes the same steps as the plain one.
import parallel
import ./flavor { Tea }
import ./flight { Flight, Steps }
import ./page { NoteCount, Page }
import ./pantry { Pantry }
import ./plain
import ./pursuit { MaxKinds, Step }
import ./shelf { Shelf }
import ./wide

const favorites_per_job = 256

// The favorites on one page from `start` to `end`, which are searched for together.
pub data Job { page: Size, start: Size, end: Size }

// The stock, ready to be searched.
pub type Finder { pub readonly stock: Pantry, shelf: Shelf }

// Returns the steps for each favorite.
pub fn search(stock: [Tea], favorites: [Tea], max_kinds: MaxKinds) -> List<List<Step>> {
  require flavor.have_same_notes(stock, favorites)

  tested claim same as plain.search

  first = favorites.first() else return []
  note_count = NoteCount.of(first.levels.size) else return wide.search(stock, favorites, max_kinds)
  lost = Page.of(favorites, note_count)
  finder = Finder.new(Pantry.new([Page.of(stock, note_count)], note_count))
  found = parallel.map(jobs([lost]), job => {
    flights = finder.run(lost, job, max_kinds)
    List.filled_by(
      job.end - job.start,
      at => flights[at / flight.lanes].steps_of(at % flight.lanes),
    )
  })

  found.flatten()
}

// Divides each page evenly, into jobs of whole flights.
pub fn jobs(pages: [Page]) -> List<Job> {
  var all = List<Job>()
  for number, one in pages {
    count = one.count()
    if count == 0 { continue }
    size = count.ceil_div(count.ceil_div(favorites_per_job)).round_up(flight.lanes)
    for start in 0..count by size {
      all.push(Job { page: number, start, end: min(start + size, count) })
    }
  }

  all
}

pub fn Finder.new(take stock: Pantry) -> Finder {
  shelf = Shelf.new(stock.count(), stock.note_count, leaf => stock.direction(leaf))
  Finder { stock, shelf }
}

pub fn Finder.run(self, favorites: Page, job: Job, max_kinds: MaxKinds) -> List<Flight> {
  var flights = flight.board(favorites, job.start, job.end)
  for edit one in flights {
    while one.is_choosing() { one.choose(best_on_shelf(@shelf, one), @stock, max_kinds) }
    one.top_up(@stock)
  }

  flights
}

// Eight lanes share each pass over the shelf, so that their sums stay in registers.
fn best_on_shelf(shelf: Shelf, searches: Flight) -> Steps {
  var best = Steps {}
  for first in 0..flight.lanes by 8 {
    if searches.choosing_floors[first..first + 8].all(floor => floor == F32.infinity()) { continue }

    var residuals = List.filled(searches.note_count, [F32(0); 8])
    for note, edit row in residuals { row[..].copy_from(searches.residual[note][first..first + 8]) }
    for k, step in shelf.best_steps(residuals) {
      best.leaves[first + k] = u32(step.leaf)
      best.scores[first + k] = step.score
    }
  }

  best
}
