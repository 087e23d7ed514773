// Finds the best leaf for many residuals, while working out only a few scores exactly.
//
// bounds.stet defines a rough score, a residual's bar and a cell's ceiling. Here each lane has a
// search. A cell is skipped if its ceiling is below the bar, and only the leaves that reach the bar
// are scored exactly. A leaf that's too faint for the favorite neither raises the bar nor reaches
// it.
import masks
import ./bounds {
  Scores, Table, highest_of, lane_peaks, out_of_reach, raised, rough_scores, ruled_out,
}
import ./bytewise { dots, pair_dots, repeated, signed_bytes, squares_of }
import ./cells { Cell, Cells, Outline, Slab }
import ./families { Family }
import ./flight { Flight, Row, Steps, lanes }
import ./intensity { Intensity }
import ./pantry { Pantry }
import ./page
import ./sparse

// Searches are numbered in a byte, and go through the cells together.
pub const most_searches = 256
const most_flights = most_searches / lanes
pub type FlightNumber = Int where 0 <= it < most_flights

// Four bytes or two i16s for each search.
type Words = [u32; most_searches]

// Each residual as one family sees it: its main notes, and their length along the axis and across.
type View { main: [Words; 2], spread: Words }

// The leaves of one cell that reached a search's bar at the time, with a bit for each, and the
// highest of their rough scores.
data Hit { reaching: u64, first_leaf: u32, peak: i32, search: u8 }

// `strongest` has each residual's two highest notes, or 0 for one that's below it. `waiting` has
// the flights that have been added since the last sifting, and `hits` what it found for each.
// `lucky` and `finalists` are scratch space.
pub type Sieve {
  tables: [Table; most_searches] = [[0; page.max_notes]; most_searches],
  lucky: [u8; most_searches] = [0; most_searches],
  strongest: Words = [0; most_searches],
  intensities: [Intensity; most_searches] = [0; most_searches],
  bars: [i32; most_searches] = [0; most_searches],
  two_margins: [i32; most_searches] = [0; most_searches],
  views: List<View>,
  waiting: List<FlightNumber> = [],
  hits: List<List<Hit>>,
  finalists: List<u32> = [],
  crowding: Int = 0,
}

pub fn Sieve.new(stock: Cells) -> Sieve {
  blank = [u32(0); most_searches]
  Sieve {
    views: List.filled(stock.families.size, View { main: [blank, blank], spread: blank }),
    hits: List.filled(most_flights, List<Hit>()),
  }
}

// Finds the hits of the flights that are waiting, and returns those flights' numbers.
pub fn Sieve.sift(edit self, stock: Cells) -> List<FlightNumber> {
  if @waiting.is_empty() { return [] }
  @seed(stock)
  @sweep(stock)
  @waiting.take()
}

// Returns true if the finalists so far have averaged over an eighth of the stock, beyond a few for
// each search. Scoring every leaf is then quicker.
pub fn Sieve.is_crowded(self) -> Bool { @crowding > 0 }

// Enters a flight for the next sifting. Each residual is scaled and rounded.
pub simd fn Sieve.add(edit self, number: FlightNumber, searches: Flight, stock: Cells) {
  @waiting.push(number)
  first = number * lanes
  residual = searches.residual[..searches.note_count.round_up(4)]
  var largest = [[bounds.least_size; lanes]; 4], scale = [F32(0); lanes]
  for at in 0..residual.size / 4 {
    for j in 0..4 {
      largest[j] = larger(largest[j], sizes_of(residual[4 * at + j]))
    }
  }

  overall = larger(larger(largest[0], largest[1]), larger(largest[2], largest[3]))
  for k in 0..lanes { scale[k] = bounds.scale_for(overall[k]) }

  // Each word has four notes of one residual.
  var words = [[u32(0); lanes]; 16], squares = [F32(0); lanes]
  var highest = [i8(0); 64], second = [i8(0); 64]
  for at in 0..residual.size / 4 {
    four = residual[4 * at..4 * at + 4]
    word = to_bytes(four[0], four[1], four[2], four[3], scale)
    words[at] = word
    levels = signed_bytes(word)
    own_squares = squares_of(levels)
    for k in 0..lanes { squares[k] += F32(own_squares[k]) }
    for k in 0..64 {
      second[k] = max(second[k], min(highest[k], levels[k]))
      highest[k] = max(highest[k], levels[k])
    }
  }

  for lane, row in flight.transposed(words) { @tables[first + lane] = signed_bytes(row) }

  rounding = stock.rounding
  var bars = [i32(0); lanes], two_margins = [i32(0); lanes]
  for k in 0..lanes {
    margin = bounds.margin_for(rounding, squares[k])
    bars[k] = bounds.first_bar(searches.choosing_floors[k], scale[k], stock.scale, margin)
    two_margins[k] = bounds.two_margins(margin)
  }

  @intensities[first..first + lanes].copy_from(searches.intensities)
  @bars[first..first + lanes].copy_from(bars)
  @two_margins[first..first + lanes].copy_from(two_margins)
  @strongest[first..first + lanes].copy_from(top_two(highest, second))

  for at, edit view in @views {
    family = stock.families[at]
    low = gathered(words, family, 0)
    high = gathered(words, family, 4)
    view.main[0][first..first + lanes].copy_from(low)
    view.main[1][first..first + lanes].copy_from(high)
    view.spread[first..first + lanes].copy_from(
      spread(signed_bytes(low), signed_bytes(high), family)
    )
  }
}

inline fn sizes_of(row: Row) -> Row {
  var sizes = row
  for k in 0..lanes { sizes[k] = row[k].abs() }
  sizes
}

inline fn larger(a: Row, b: Row) -> Row {
  var row = a
  for k in 0..lanes {
    row[k] = if b[k] > a[k] { b[k] } else { a[k] }
  }

  row
}

// Rounds four notes. Adding 128 makes them positive, and flipping the top bit takes it off again.
inline fn to_bytes(a: Row, b: Row, c: Row, d: Row, scale: Row) -> [u32; lanes] {
  var words = [u32(0); lanes]
  for k in 0..lanes {
    low = raised(a[k], scale[k]) | (raised(b[k], scale[k]) << 8)
    high = (raised(c[k], scale[k]) << 16) | (raised(d[k], scale[k]) << 24)
    words[k] = (low | high) ^ 0x8080_8080
  }

  words
}

// Each lane has four bytes that are highest among some notes, and four that come second to them.
// Returns the two highest of all, as a pair of i16s.
inline fn top_two(highest: [i8; 64], second: [i8; 64]) -> [u32; lanes] {
  var pairs = [u32(0); lanes], top = [i32(0); lanes], next = [i32(0); lanes]
  for j in 0..4 {
    for k in 0..lanes {
      next[k] = max(max(next[k], i32(second[4 * k + j])), min(top[k], i32(highest[4 * k + j])))
      top[k] = max(top[k], i32(highest[4 * k + j]))
    }
  }

  for k in 0..lanes { pairs[k] = u32(top[k]) | (u32(next[k]) << 16) }
  pairs
}

// Returns a word with four of the family's main notes, for each residual.
inline fn gathered(words: [[u32; lanes]; 16], family: Family, first: Int) -> [u32; lanes] {
  require 0 <= first <= 4

  var word = [u32(0); lanes]
  for j in 0..4 {
    if first + j >= family.count { break }
    note = family.notes[first + j]
    (row, shift) = (words[note / 4], 8 * Int(note % 4))
    for k in 0..lanes { word[k] |= ((row[k] >> shift) & 255) << (8 * j) }
  }

  word
}

// Returns the lengths of the main notes along the axis and across it, rounded up.
inline fn spread(low: [i8; 64], high: [i8; 64], family: Family) -> [u32; lanes] {
  axis = family.axis
  along_low = dots(repeated([axis[0], axis[1], axis[2], axis[3]]), low)
  along_high = dots(repeated([axis[4], axis[5], axis[6], axis[7]]), high)
  (low_square, high_square) = (squares_of(low), squares_of(high))

  var lengths = [u32(0); lanes]
  for k in 0..lanes {
    (along, across) =
      bounds.spread(along_low[k] + along_high[k], low_square[k] + high_square[k], family)
    lengths[k] = u32(along) | (u32(across) << 16)
  }

  lengths
}

// Only this many cells are looked at for a first guess. It has to be a power of two.
const seed_cells = 32

// Raises each bar by the cell that looks most promising, so that the sweep can skip more.
simd fn Sieve.seed(edit self, stock: Cells) {
  likely = stock.all.first_items(seed_cells)
  if likely.is_empty() { return }

  var choices = [u32(0); most_searches]
  for number in @waiting {
    // A key is a ceiling, with the cell's position in its low bits.
    var keys = [i32.min_value(); lanes], label: i32 = 0
    for cell in likely {
      reach = @reach(cell, @views[cell.family], number)
      for k in 0..lanes { keys[k] = max(keys[k], (reach[k] & -seed_cells) | label) }
      label += 1
    }

    for k in 0..lanes {
      choices[number * lanes + k] = u32(keys[k] & (seed_cells - 1))
    }
  }

  for number in @waiting {
    for search in number * lanes..(number + 1) * lanes {
      if @bars[search] == out_of_reach { continue }
      cell = likely[choices[search]]
      scores = @rough_scores(stock, cell, u8(search))
      peak = highest_of(
        lane_peaks(without_faint(scores, intensities_in(stock, cell), @intensities[search]))
      )
      @bars[search] = max(@bars[search], peak - @two_margins[search])
    }
  }
}

// Takes each cell in turn, with the searches that can't rule it out, and lists the hits.
simd fn Sieve.sweep(edit self, stock: Cells) {
  first = stock.all.first() else return

  // The next cell's searches are found early, so that the processor never has to wait for them.
  var upcoming = @hopeful(first)
  for at, cell in stock.all {
    hopeful = upcoming
    if stock.all.get(at + 1) is some(next) {
      upcoming = @hopeful(next)
      for slab in stock.slabs[next.first_slab..].first_items(2) {
        for row in 0..8 { slab.prefetch(row) }
      }
    }

    view = @views[cell.family]
    main = stock.slabs[cell.first_slab]
    quirks = stock.slabs[cell.first_slab + 1..cell.first_slab + 1 + cell.quirk_slabs]

    // With a fixed number of slabs, the cell can stay in registers.
    match quirks.size {
      1 => @scan(stock, cell, main, [quirks[0]], hopeful, view)
      2 => @scan(stock, cell, main, [quirks[0], quirks[1]], hopeful, view)
      3 => @scan(stock, cell, main, [quirks[0], quirks[1], quirks[2]], hopeful, view)
      else => @scan(stock, cell, main, quirks, hopeful, view)
    }
  }
}

// Returns a bit for each search that can't rule the cell out.
inline fn Sieve.hopeful(self, cell: Cell) -> [u8; most_searches / 8] {
  view = @views[cell.family]
  var bits = [u8(0); most_searches / 8]
  for number in @waiting {
    reach = @reach(cell, view, number)
    bits.store_le16(2 * number, masks.bitmask_x16(k => reach[k] >= @bars[number * lanes + k]))
  }

  bits
}

// Returns the cell's ceilings for a flight, but far below any bar where all its leaves are too
// faint.
inline fn Sieve.reach(self, cell: Cell, view: View, number: FlightNumber) -> Scores {
  var reach = ceilings(cell.outline, view, @strongest, number)

  // Most cells suit anyone.
  if intensity.is_enough(cell.intensity, intensity.limit) { return reach }

  for k in 0..lanes {
    is_usable = intensity.is_enough(cell.intensity, @intensities[number * lanes + k])
    reach[k] = if is_usable { reach[k] } else { ruled_out }
  }

  reach
}

// Scores a cell for the searches whose bits are set. Few have a leaf that reaches the bar, and
// those are done again afterward, which costs less than a branch that can't be predicted. Only
// then are the faint leaves taken out.
inline fn Sieve.scan(
  edit self,
  stock: Cells,
  cell: Cell,
  main: Slab,
  quirks: [Slab],
  hopeful: [u8; most_searches / 8],
  view: View,
) {
  var count: Size = 0
  for word in 0..most_searches / 64 {
    var searches = hopeful.load_le64(8 * word)
    while searches != 0 {
      search = 64 * word + masks.first_set_bit(searches)
      searches = masks.clear_first_set_bit(searches)
      peaks = lane_peaks(
        rough_scores(main, quirks, view.main[0][search], view.main[1][search], @tables[search])
      )
      bar = [@bars[search]; lanes]
      @lucky[count] = u8(search)
      count += Int(masks.bitmask_x16(k => peaks[k] >= bar[k]) != 0)
    }
  }

  intensities = intensities_in(stock, cell)
  for search in @lucky[..count] {
    scores = without_faint(
      rough_scores(main, quirks, view.main[0][search], view.main[1][search], @tables[search]),
      intensities,
      @intensities[search],
    )
    peak = highest_of(lane_peaks(scores))
    bar = max(@bars[search], peak - @two_margins[search])
    @bars[search] = bar

    reaching = bounds.reaching(scores, bar) & (u64.max_value() >> (64 - cell.count))
    @hits[search / lanes].push(Hit { reaching, first_leaf: cell.first_leaf, peak, search })
  }
}

// Lists the leaves of a flight's hits that reach their searches' final bars. The hits in one cell
// are together, so that a leaf is listed once.
inline fn Sieve.list_finalists(edit self, number: FlightNumber, stock: Cells) -> Size {
  claim result <= @finalists.size and every at in 0..result { stock.leaves.has(@finalists[at]) }

  var count: Size = 0, last_cell = u32.max_value(), listed: u64 = 0
  for hit in @hits[number] {
    listed = if hit.first_leaf == last_cell { listed } else { 0 }
    var unlisted = hit.reaching
      & ~listed
      & if hit.peak >= @bars[hit.search] { u64.max_value() } else { 0 }
    (listed, last_cell) = (listed | unlisted, hit.first_leaf)

    // There are seldom more than three, and storing those regardless saves a branch.
    if count + cells.cell_size > @finalists.size { @finalists.grow_by(4 * cells.cell_size, 0) }
    edit room = @finalists[count..count + cells.cell_size]
    found = unlisted.count_ones()
    count += found
    for at in 0..3 {
      room[at] = hit.first_leaf + u32(masks.first_set_bit(unlisted))
      unlisted = masks.clear_first_set_bit(unlisted)
    }

    for at in 3..found {
      room[at] = hit.first_leaf + u32(masks.first_set_bit(unlisted))
      unlisted = masks.clear_first_set_bit(unlisted)
    }
  }

  @hits[number].clear()
  for edit finalist in @finalists[..count] { finalist = stock.leaves[finalist] }
  count
}

// Returns the best step for each search of a flight that was just sifted, unless that's below its
// floor. Scoring a finalist for the whole flight costs no more than for one lane, so this stays
// quick even if most of the stock is tied.
pub simd fn Sieve.best_steps(
  edit self,
  number: FlightNumber,
  searches: Flight,
  stock: Cells,
  pantry: Pantry,
) -> Steps {
  proved require stock.are_from(pantry), searches.is_true(pantry)
  claim searches.truth(pantry).agrees_with(result)
  claim result.are_usable(pantry, searches.intensities)

  count = @list_finalists(number, stock)
  finalists = @finalists[..count]

  // This is proved before the pantry's own guards could make it true.
  prove every leaf in finalists { leaf < pantry.count() }
  @crowding += count - (4 * lanes + pantry.count() / 8)
  for leaf in finalists.first_items(256) { pantry.prefetch(leaf) }

  spec right = searches.truth(pantry)
  proof flight.true_flight_is_sound(searches, pantry)
  var best = Steps {}
  for leaf in finalists {
    // One lane's finalist may be too faint for another.
    var scores = sparse.scores(searches.residual, pantry, leaf, proof_only(right))
    own = pantry.intensities[leaf]
    for k in 0..lanes {
      scores[k] = if intensity.is_enough(own, searches.intensities[k]) { scores[k] } else { 0.0 }
    }

    best.keep_better([leaf; lanes], scores)
  }

  best
}

// Returns a rough score that none of a cell's leaves is above, for each search of a flight.
inline fn ceilings(outline: Outline, view: View, strongest: Words, number: FlightNumber) -> Scores {
  bounds.ceilings(
    [repeated(outline.center[0]), repeated(outline.center[1])],
    [row_of(view.main[0], number), row_of(view.main[1], number)],
    pair_dots(row_of(view.spread, number), [outline.spread[0], outline.spread[1]]),
    pair_dots(row_of(strongest, number), outline.quirks),
  )
}

inline fn Sieve.rough_scores(self, stock: Cells, cell: Cell, search: u8) -> [Scores; 4] {
  view = @views[cell.family]
  slabs = stock.slabs[cell.first_slab..cell.first_slab + 1 + cell.quirk_slabs]
  rough_scores(slabs[0], slabs[1..], view.main[0][search], view.main[1][search], @tables[search])
}

inline fn intensities_in(stock: Cells, cell: Cell) -> [Intensity] {
  stock.intensities[cell.first_leaf..Int(cell.first_leaf) + cells.cell_size]
}

// Puts the scores of a cell's leaves that are too faint for the favorite far below any bar.
inline fn without_faint(
  scores: [Scores; 4],
  leaves: [Intensity],
  favorite: Intensity,
) -> [Scores; 4] {
  require leaves.size == cells.cell_size

  var kept = scores
  for block in 0..4 {
    for k in 0..lanes {
      is_usable = intensity.is_enough(leaves[block * lanes + k], favorite)
      kept[block][k] = if is_usable { scores[block][k] } else { ruled_out }
    }
  }

  kept
}

inline fn row_of(words: Words, number: FlightNumber) -> [u32; lanes] {
  var row = [u32(0); lanes]
  for k in 0..lanes { row[k] = words[number * lanes + k] }
  row
}
