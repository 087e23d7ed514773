import random
import ./samples { FewKinds, FewLeaves, FewNotes, Kind, ManyKinds, Shop, awkward_teas, shop }

// This goes past one flight.
type FewFavorites = Int where 0 <= it <= 31

test "the vector search takes the plain one's steps" (
  seed: u32,
  leaf_count: FewLeaves,
  favorite_count: FewFavorites,
  note_count: FewNotes,
  max_kinds: FewKinds,
) {
  var rng = random.new(seed)
  stock = awkward_teas(edit rng, leaf_count, note_count)
  favorites = awkward_teas(edit rng, favorite_count, note_count)
  expect search(stock, favorites, max_kinds) == plain.search(stock, favorites, max_kinds)
}

// The seed picks the sizes, since generated ones would lean toward small stocks.
test "the vector search takes the plain one's steps on a stock of many cells and notes" (
  seed: u32,
  kind: Kind,
  kinds: ManyKinds,
) {
  var rng = random.new(seed)
  Shop { stock, favorites } = shop(seed, kind, 65 + rng.below(700), 4, 1 + rng.below(64))
  expect search(stock, favorites, kinds) == plain.search(stock, favorites, kinds)
}

test "the vector search takes the plain one's steps when the chosen leaves fill several groups" {
  Shop { stock, favorites } = samples.all_ties()
  steps = search(stock, favorites, Int.max_value())
  expect steps == plain.search(stock, favorites, Int.max_value())
  expect Set.of(steps[2].map(step => step.leaf)).size == 40
}

test "the vector search takes the plain one's steps with as many notes as a page holds, or more" {
  var rng = random.new(1)
  note_count = each(48, 49, 64, 65)
  stock = awkward_teas(edit rng, 9, note_count)
  favorites = awkward_teas(edit rng, 2, note_count)
  expect search(stock, favorites, 4) == plain.search(stock, favorites, 4)
}

test "the vector search takes the plain one's steps when ties are spread over several cells" {
  var rng = random.new(2)
  few = awkward_teas(edit rng, 7, 5)
  stock = List.filled_by(200, _ => few[rng.below(few.size)])
  favorites = awkward_teas(edit rng, 18, 5)
  expect search(stock, favorites, 3) == plain.search(stock, favorites, 3)
}

test "the vector search takes the plain one's steps when nearly all of a leaf's notes are quirks" {
  var stock = List.filled(40, Tea {
    name: "One note",
    levels: List.filled_by(64, note => if note == 0 { 5 } else { 0 }),
  })

  stock.push(Tea { name: "Every note", levels: List.filled(64, 2) })
  expect search(stock, stock[39..], 2) == plain.search(stock, stock[39..], 2)
}

test "a stock that's nearly all ties is put on a shelf, and either way gives the same steps" {
  var rng = random.new(3)
  few = awkward_teas(edit rng, 2, 5)
  stock = List.filled_by(200, _ => few[rng.below(few.size)])
  favorites = awkward_teas(edit rng, 10, 5)
  (pantry, lost) = (Pantry.of(Page.of(stock, 5)), Page.of(favorites, 5))
  on_shelf = Finder.new(pantry, lost, 3)
  expect on_shelf.index is :shelf(_)

  for finder in [
    on_shelf,
    Finder { stock: pantry, note_count: 5, index: :cells(Cells.of(pantry)) },
  ] {
    searches = finder.run(lost, Job { page: 0, start: 0, end: 10 }, 3)[0]
    expect List.filled_by(10, lane => searches.steps_of(lane)) == plain.search(stock, favorites, 3)
  }
}

// Over 64 notes, this is the wide search.
test "each vector step lowers the mismatch" (seed: u32, kind: Kind, kinds: ManyKinds) {
  var rng = random.new(seed)
  Shop { stock, favorites } = shop(seed, kind, rng.below(400), 6, 1 + rng.below(80))
  for at, steps in search(stock, favorites, kinds) {
    samples.expect_descent(stock, favorites[at], steps, kinds)
  }
}

test "jobs cover each page once, in order" {
  pages =
    [0, 1, 256, 257].map(count => Page.of(List.filled(count, Tea { name: "A", levels: [1] }), 1))
  expect jobs(pages).map(job => (job.page, job.start, job.end))
    == [(1, 0, 1), (2, 0, 256), (3, 0, 144), (3, 144, 257)]
}

type Searcher = vector | any_width | one_at_a_time

fn Searcher.steps(self, stock: [Tea], favorites: [Tea], max_kinds: MaxKinds) -> List<List<Step>> {
  match self {
    :vector => search(stock, favorites, max_kinds)
    :any_width => wide.search(stock, favorites, max_kinds)
    :one_at_a_time => plain.search(stock, favorites, max_kinds)
  }
}

test "each favorite's steps are those that it would get without the leaves too faint for it" (
  seed: u32,
  searcher: Searcher,
  kinds: FewKinds,
) {
  var rng = random.new(seed)
  Shop { stock, favorites } = shop(seed, :faded, rng.below(200), 8, 1 + rng.below(20))
  for at, steps in searcher.steps(stock, favorites, kinds) {
    strong = stock.filter(leaf => not samples.is_too_faint(leaf, favorites[at]))
    expected = plain.search(strong, [favorites[at]], kinds)[0]
    expect steps.map(step => (stock[step.leaf].name, step.score))
      == expected.map(step => (strong[step.leaf].name, step.score))
  }
}

test "the cells and the shelf both pass over faint leaves, lane by lane" (
  seed: u32,
  kinds: FewKinds,
) {
  var rng = random.new(seed)
  note_count = 1 + rng.below(24)
  Shop { stock, favorites } = shop(seed, :faded, rng.below(200), 2 * flight.lanes, note_count)
  pantry = Pantry.of(Page.of(stock, note_count))
  shelf = Shelf.new(pantry.intensities, note_count, leaf => pantry.direction(leaf, note_count))
  faded = favorites[..flight.lanes]
  expected = plain.search(stock, faded, kinds)

  for index in [Index.cells(Cells.of(pantry)), :shelf(shelf)] {
    finder = Finder { stock: pantry, note_count, index }
    job = Job { page: 0, start: 0, end: faded.size }
    expect finder.steps_for(Page.of(faded, note_count), job, kinds) == expected
  }
}
