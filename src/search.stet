// The vector search. It takes the same steps as the plain one.
import parallel
import ./cells { Cells }
import ./sieve { Sieve }
import ./flavor { Tea }
import ./flight { Flight }
import ./page { NoteCount, Page }
import ./pantry { Pantry }
import ./plain
import ./pursuit { MaxKinds, Step }
import ./wide

// The favorites on one page from `start` to `end`, which are searched for together.
pub data Job { page: Size, start: Size, end: Size }

// The stock, ready to be searched.
pub type Finder { pub readonly stock: Pantry, cells: Cells }

// Returns the steps for each favorite.
pub fn search(stock: [Tea], favorites: [Tea], max_kinds: MaxKinds) -> List<List<Step>> {
  require flavor.have_same_notes(stock, favorites)

  tested claim same as plain.search

  first = favorites.first() else return []
  note_count = NoteCount.of(first.levels.size) else return wide.search(stock, favorites, max_kinds)
  lost = Page.of(favorites, note_count)
  finder = Finder.new(Pantry.of(Page.of(stock, note_count)))
  found = parallel.map(jobs([lost]), job => {
    flights = finder.run(lost, job, max_kinds)
    List.filled_by(
      job.end - job.start,
      at => flights[at / flight.lanes].steps_of(at % flight.lanes),
    )
  })

  found.flatten()
}

// Divides each page evenly, into jobs of whole flights.
pub fn jobs(pages: [Page]) -> List<Job> {
  var all = List<Job>()
  for number, one in pages {
    count = one.count()
    if count == 0 { continue }
    size = count.ceil_div(count.ceil_div(sieve.most_searches)).round_up(flight.lanes)
    for start in 0..count by size {
      all.push(Job { page: number, start, end: min(start + size, count) })
    }
  }

  all
}

pub fn Finder.new(take stock: Pantry) -> Finder {
  cells = Cells.of(stock)
  Finder { stock, cells }
}

pub fn Finder.run(self, favorites: Page, job: Job, max_kinds: MaxKinds) -> List<Flight> {
  var flights = flight.board(favorites, job.start, job.end)
  var sifter = Sieve.new(@cells)
  for number, searches in flights { sifter.add(number, searches, @cells) }

  // All the work on one flight's residuals is done together, while they're in the nearest cache.
  loop {
    numbers = sifter.sift(@cells)
    if numbers.is_empty() { break }
    for number in numbers {
      edit searches = flights[number]
      searches.choose(sifter.best_steps(number, searches, @cells, @stock), @stock, max_kinds)
      if searches.is_choosing() {
        sifter.add(number, searches, @cells)
      } else {
        searches.top_up(@stock)
      }
    }
  }

  flights
}
