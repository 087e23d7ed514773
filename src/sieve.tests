import random
import ./flavor { Tea }
import ./invent
import ./page { NoteCount, Page }
import ./plain
import ./pursuit
import ./samples { Kind, Shop, awkward_teas, level_of, searched, shop, tea, teas_of }

// This fills more than one cell.
type LeafCount = Int where 1 <= it <= 140

test "rough scores are within the margin, and under their cell's ceiling" (
  seed: u32,
  kind: Kind,
  leaf_count: LeafCount,
  note_count: NoteCount,
) {
  var rng = random.new(seed)
  expect_bounded_scores(teas_of(kind, edit rng, leaf_count, note_count), edit rng)
}

test "rough scores keep to their bounds on a trial's stock" (seed: u32, leaf_count: LeafCount) {
  var rng = random.new(seed)
  expect_bounded_scores(invent.stock(edit rng, leaf_count).teas, edit rng)
}

test "rough scores keep to their bounds when all of a stock's levels are nearly the same" (
  seed: u32,
  leaf_count: LeafCount,
  note_count: NoteCount,
) {
  var rng = random.new(seed)
  expect_bounded_scores(samples.flat_teas(edit rng, leaf_count, note_count, 502, 3), edit rng)
}

// The second round has residuals with negative notes.
fn expect_bounded_scores(teas: [Tea], edit rng: random.Rng) {
  note_count = NoteCount.of(teas[0].levels.size) else panic("few enough notes")
  pantry = Pantry.of(Page.of(teas, note_count))
  stock = Cells.of(pantry)
  expect stock.leaves.sorted() == List.filled_by(teas.size, leaf => u32(leaf))

  directions = teas.map(leaf => pursuit.direction(leaf))
  favorites = awkward_teas(edit rng, 3, note_count)
  var flights = flight.board(Page.of(favorites, note_count), 0, 3)
  var sifter = Sieve.new(stock)
  for _ in 0..2 {
    sifter.add(0, flights[0], stock)
    expect sifter.sift(stock) == [0]
    best = sifter.best_steps(0, flights[0], stock, pantry)
    for lane in 0..3 {
      residual = flights[0].residual[..note_count].map(row => row[lane])
      largest = residual.map(part => part.abs()).max() else 0.0
      if largest < 1e-20 { continue }

      for cell in stock.all {
        ceiling = ceilings(cell.outline, sifter.views[cell.family], sifter.strongest, 0)[lane]
        scores = sifter.rough_scores(stock, cell, u8(lane))
        for at in 0..Int(cell.count) {
          rough = scores[at / 16][at % 16]
          leaf = stock.leaves[cell.first_leaf + at]
          exact = plain.score(directions[leaf], residual)
          expect rough <= ceiling
          expect 2.0 * (F32(rough) - exact * stock.scale * 127.0 / largest).abs()
            <= F32(sifter.two_margins[lane])
          expect exact <= max(best.scores[lane], flights[0].choosing_floors[lane])
            or samples.is_too_faint(teas[leaf], favorites[lane])
        }
      }
    }

    flights[0].choose(best, pantry, 5)
  }
}

// Random teas seldom come near a limit, so one that's a little too tight would pass the tests
// above. This one compares each limit with the worst that could happen, at each step of whole
// searches.
test "margins allow for the worst rounding, and every leaf at its bar is scored" (
  seed: u32,
  kind: Kind,
  number: FlightNumber,
) {
  var rng = random.new(seed)
  (note_count, lane) = (1 + rng.below(64), rng.below(lanes))
  teas = shop(seed, kind, 1 + rng.below(600), lanes, note_count)
  expect_sound_sifting(teas, note_count, number, lane)
}

test "margins and finalists are right with more cells than are tried for a first guess" {
  teas = shop(1, each(Kind.all), 2200, lanes, 24)
  expect_sound_sifting(teas, 24, most_flights - 1, 3)
}

// Searches for a flight of favorites, and checks all that the sieve does for one of them.
fn expect_sound_sifting(teas: Shop, note_count: NoteCount, number: FlightNumber, lane: Size) {
  pantry = Pantry.of(Page.of(teas.stock, note_count))
  stock = Cells.of(pantry)
  search = number * lanes + lane
  var searches = copy flight.board(Page.of(teas.favorites, note_count), 0, lanes)[0]
  var sifter = Sieve.new(stock)
  while searches.choosing_floors[lane] < F32.infinity() {
    sifter.add(number, searches, stock)
    residual = searches.residual.map(row => F64(row[lane]))
    expect_wide_margins(sifter, search, residual, searches.choosing_floors[lane], stock)
    expect_true_views(sifter, search, stock)

    first_bar = sifter.bars[search]
    expect sifter.sift(stock) == [number]
    expect_all_finalists(sifter, search, first_bar, stock, teas)
    searches.choose(sifter.best_steps(number, searches, stock, pantry), pantry, 8)
  }
}

// An exact score of 64 notes is off by less than this much of the sum of its products' sizes.
const float_error = 1e-5

fn expect_wide_margins(sifter: Sieve, search: Size, residual: [F64], floor: F64, stock: Cells) {
  table = sifter.tables[search]
  scale = 127.0 / (residual.map(part => part.abs()).max() else panic("it has notes"))
  for note, part in residual { expect (F64(table[note]) - part * scale).abs() < 0.5001 }

  weight = F64(stock.rounding.weight)
  by_length = F64(stock.rounding.error_length) * F64(table.sum(n => Int(n) * n)).sqrt()
  by_sum = F64(stock.rounding.error_sum) * 127.0
  worst = 0.5001 * weight + min(by_length, by_sum) + float_error * 127.0 * weight
  expect F64(sifter.two_margins[search]) >= 2.0 * worst
  expect F64(sifter.bars[search]) <= floor * scale * F64(stock.scale) - worst
}

fn expect_true_views(sifter: Sieve, search: Size, stock: Cells) {
  table = sifter.tables[search]
  highest = table.map(level => max(Int(level), 0)).sorted().reversed()
  expect halves(sifter.strongest[search]) == (highest[0], highest[1])

  for at, family in stock.families {
    (along, across) = halves(sifter.views[at].spread[search])
    main = family.notes[..family.count].map(note => Int(table[note]))
    expect samples.is_within(main, family.axis, along, across)
  }
}

fn halves(word: u32) -> (Int, Int) { (Int(word & 0xffff), Int(word >> 16)) }

fn expect_all_finalists(
  take sifter: Sieve,
  search: Size,
  first_bar: i32,
  stock: Cells,
  teas: Shop,
) {
  count = sifter.list_finalists(search / lanes, stock)
  finalists = Set.of(sifter.finalists[..count])
  var peak: i32 = 0  // A cell's spare places score this.
  for cell in stock.all {
    reach = ceilings(cell.outline, sifter.views[cell.family], sifter.strongest, search / lanes)
    scores = sifter.rough_scores(stock, cell, u8(search))
    for at in 0..Int(cell.count) {
      rough = scores[at / 16][at % 16]
      expect rough <= reach[search % lanes]

      leaf = stock.leaves[cell.first_leaf + at]
      if samples.is_too_faint(teas.stock[leaf], teas.favorites[search % lanes]) { continue }
      peak = max(peak, rough)
      expect rough < sifter.bars[search] or finalists.has(leaf)
    }
  }

  expect sifter.bars[search] <= max(first_bar, peak - sifter.two_margins[search])
}

test "a cell or a leaf that only just reaches the bar is kept" (seed: u32, kind: Kind) {
  teas = shop(seed, kind, 200, 2, 20)
  stock = Cells.of(Pantry.of(Page.of(teas.stock, 20)))
  searches = flight.board(Page.of(teas.favorites, 20), 0, 2)[0]
  for cell in stock.all {
    var sifter = Sieve.new(stock)
    sifter.add(0, searches, stock)
    sifter.bars[0] = ceilings(cell.outline, sifter.views[cell.family], sifter.strongest, 0)[0]
    members = stock.leaves[cell.first_leaf..].first_items(cell.count)
    has_usable = members.any(leaf => not samples.is_too_faint(teas.stock[leaf], teas.favorites[0]))
    expect (sifter.hopeful(cell)[0] & 1 == 1) == has_usable

    // With such margins, nothing raises the bar.
    bar = sifter.rough_scores(stock, cell, 0)[0][0]
    (sifter.bars[0], sifter.two_margins[0]) = (bar, out_of_reach)
    expect sifter.sift(stock) == [0]
    expect_all_finalists(sifter, 0, bar, stock, teas)
  }
}

// The winner's 31 notes of the favorite are all rounded down by nearly a half, and the other leaf's
// are rounded up. That leaves the winner behind by 96% of two margins.
test "a leaf wins even if all the rounding goes against it" {
  down = List.filled(28, 437) + List.filled(3, 996)
  up = List.filled(27, 563) + List.filled(4, 4)
  lost = [tea("Lost", (down + up + [1000]).map(units => level_of(units)))]
  stock = [
    tea("Flattered", List.filled_by(63, note => if 31 <= note < 62 { 5 } else { 0 })),
    tea("Winner", List.filled_by(63, note => if note < 31 { 5 } else { 0 })),
  ]

  steps = searched(stock, lost, 1).1[0].steps_of(0)
  expect steps[0].leaf == 1
  expect steps == plain.search(stock, lost, 1)[0]
}

test "a cell is skipped if even its strongest leaf is too faint" {
  stock = Cells.of(Pantry.of(Page.of([tea("Dust", [0.01]), tea("Mild", [3])], 1)))
  searches = flight.board(Page.of([tea("Nine", [9]), tea("Over Nine", [9.01])], 1), 0, 2)[0]
  var sifter = Sieve.new(stock)
  sifter.add(0, searches, stock)
  expect sifter.hopeful(stock.all[0])[0] == 0b01
}
