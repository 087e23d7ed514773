// Finds the best leaf for many residuals, while working out only a few scores exactly.
//
// A rough score is the dot product of a direction and a residual that are both rounded to bytes, so
// one instruction does four notes of 16 leaves. Rounding moves it by at most a known margin, so the
// best leaf's rough score is within two margins of the highest. That's the residual's `bar`. A cell
// is skipped if its outline shows that no leaf in it can reach the bar, and only the leaves that do
// reach it are scored exactly.
import masks
import ./cells { Cell, Cells, Outline, Slab }
import ./families { Family }
import ./flight { Flight, Row, Steps, lanes }
import ./pantry { Pantry }
import ./page

// Searches are numbered in a byte, and go through the cells together.
pub const most_searches = 256
const most_flights = most_searches / lanes

type Scores = [i32; lanes]

// A rounded residual, by note.
type Table = [i8; page.max_notes]

// Four bytes or two i16s for each search.
type Words = [u32; most_searches]

// Each residual as one family sees it: its main notes, and their length along the axis and across.
type View { main: [Words; 2], spread: Words }

// A cell that had a leaf at or above a search's bar at the time, and its highest rough score.
data Hit { cell: u32, peak: i32, search: u8 }

// Some of a cell's leaves, with a bit for each, that may be the best for a search in a flight.
data Finalists { places: u64, first_leaf: u32, flight: u8 }

// `strongest` has each residual's two highest notes, or 0 for one that's below it.
pub type Sieve {
  tables: [Table; most_searches] = [[0; page.max_notes]; most_searches],
  peaks: [Scores; most_searches] = [[0; lanes]; most_searches],
  strongest: Words = [0; most_searches],
  bars: [i32; most_searches] = [0; most_searches],
  two_margins: [i32; most_searches] = [0; most_searches],
  views: List<View>,
  hits: List<Hit> = [],
  finalists: List<Finalists> = [],
}

pub fn Sieve.new(stock: Cells) -> Sieve {
  blank = [u32(0); most_searches]
  Sieve { views: List.filled(stock.families.size, View { main: [blank, blank], spread: blank }) }
}

// Returns the best step for each search that's still choosing, unless that's below its floor.
pub fn Sieve.best_steps(edit self, flights: [Flight], stock: Cells, pantry: Pantry) -> List<Steps> {
  require flights.size <= most_flights

  for number, searches in flights { @round(number, searches, stock) }
  @seed(flights.size, stock)
  @sweep(flights.size, stock)
  @list_finalists(stock)
  best_of(@finalists, flights, stock, pantry)
}

// No rough score reaches this.
const out_of_reach: i32 = 1 << 30

// Rounds a flight's residuals so that the largest note of each is 127 or -127.
simd fn Sieve.round(edit self, number: Size, searches: Flight, stock: Cells) {
  require number < most_flights

  first = number * lanes
  residual = searches.residual[..searches.note_count.round_up(4)]
  var largest = [F32(1e-20); lanes], scale = [F32(0); lanes]
  for row in residual {
    for k in 0..lanes {
      largest[k] = if row[k].abs() > largest[k] { row[k].abs() } else { largest[k] }
    }
  }

  for k in 0..lanes { scale[k] = 127.0 / largest[k] }

  var bytes = [[u32(0); lanes]; page.max_notes], words = [[u32(0); lanes]; 16]
  var highest = [i32(0); lanes], second = [i32(0); lanes], squares = [F32(0); lanes]
  for note, row in residual {
    for k in 0..lanes {
      rounded = (row[k] * scale[k]).round_half_even()
      level = i32(rounded.to_int_clamped(-127, 127))
      squares[k] = rounded.mul_add(rounded, squares[k])
      second[k] = max(second[k], min(highest[k], level))
      highest[k] = max(highest[k], level)
      bytes[note][k] = u32.wrap(level) & 255
    }
  }

  for at in 0..residual.size / 4 {
    words[at] = joined(bytes[4 * at], bytes[4 * at + 1], bytes[4 * at + 2], bytes[4 * at + 3])
  }

  for lane, row in flight.transposed(words) { @tables[first + lane] = signed_bytes(row) }

  // A rough score is off by each part's error times its note, and each part times its note's error
  // of 0.5. The factor covers all the rounding of floats, here and in an exact score.
  rounding = stock.rounding
  var bars = [i32(0); lanes], two_margins = [i32(0); lanes], strongest = [u32(0); lanes]
  for k in 0..lanes {
    by_length = rounding.error_length * squares[k].sqrt()
    by_sum = rounding.error_sum * 127.0
    margin =
      1.01 * (0.5 * rounding.weight + if by_length < by_sum { by_length } else { by_sum }) + 2.0
    floor = searches.choosing_floors[k] * scale[k] * stock.scale
    bars[k] = i32((floor - margin).to_int_clamped(-out_of_reach, out_of_reach))
    two_margins[k] = i32((2.0 * margin).to_int_clamped(0, out_of_reach))
    strongest[k] = u32.wrap(highest[k]) | (u32.wrap(second[k]) <<% 16)
  }

  @bars[first..first + lanes].copy_from(bars)
  @two_margins[first..first + lanes].copy_from(two_margins)
  @strongest[first..first + lanes].copy_from(strongest)

  for at, edit view in @views {
    notes = stock.families[at].notes
    low = joined(bytes[notes[0]], bytes[notes[1]], bytes[notes[2]], bytes[notes[3]])
    high = joined(bytes[notes[4]], bytes[notes[5]], bytes[notes[6]], bytes[notes[7]])
    view.main[0][first..first + lanes].copy_from(low)
    view.main[1][first..first + lanes].copy_from(high)
    view.spread[first..first + lanes].copy_from(
      spread(signed_bytes(low), signed_bytes(high), stock.families[at])
    )
  }
}

// Returns the lengths of the main notes along the axis and across it, rounded up.
inline fn spread(low: [i8; 64], high: [i8; 64], family: Family) -> [u32; lanes] {
  axis = family.axis
  inverse = 1.0 / F32(axis.sum(part => Int(part) * part)).sqrt()
  along_low = dots(repeated([axis[0], axis[1], axis[2], axis[3]]), low)
  along_high = dots(repeated([axis[4], axis[5], axis[6], axis[7]]), high)
  (low_square, high_square) = (squares_of(low), squares_of(high))

  var lengths = [u32(0); lanes]
  for k in 0..lanes {
    along = F32(along_low[k] + along_high[k]).abs() * inverse
    across = (F32(low_square[k] + high_square[k] + 1) - along * along).sqrt()
    lengths[k] = u32((along + 1.01).to_int_clamped(0, 1000))
      | (u32((across + 1.0).to_int_clamped(0, 1000)) << 16)
  }

  lengths
}

// Only this many cells are looked at for a first guess.
const seed_cells = 128

// Raises each bar by the cell that looks most promising, so that the sweep can skip more.
simd fn Sieve.seed(edit self, flight_count: Size, stock: Cells) {
  require flight_count <= most_flights

  likely = stock.all.first_items(seed_cells)
  if likely.is_empty() { return }

  var choices = [u32(0); most_searches]
  for number in 0..flight_count {
    var highest = [i32.min_value(); lanes], choice = [u32(0); lanes]
    for at, cell in likely {
      reach = ceilings(cell.outline, @views[cell.family], @strongest, number)
      label = u32(at)
      for k in 0..lanes {
        choice[k] = if reach[k] > highest[k] { label } else { choice[k] }
        highest[k] = max(highest[k], reach[k])
      }
    }

    choices[number * lanes..(number + 1) * lanes].copy_from(choice)
  }

  for search in 0..flight_count * lanes {
    if @bars[search] == out_of_reach { continue }
    peak = highest_of(lane_peaks(@rough_scores(stock, likely[choices[search]], u8(search))))
    @bars[search] = max(@bars[search], peak - @two_margins[search])
  }
}

// Takes each cell in turn, with the searches that can't rule it out, and lists the hits.
simd fn Sieve.sweep(edit self, flight_count: Size, stock: Cells) {
  require flight_count <= most_flights

  @hits.clear()
  var hopeful = [u8(0); most_searches + 8], lucky = [u8(0); most_searches]
  for at, cell in stock.all {
    view = @views[cell.family]
    var hopeful_count: Size = 0
    for number in 0..flight_count {
      reach = ceilings(cell.outline, view, @strongest, number)
      mask = masks.bitmask_x16(k => reach[k] >= @bars[number * lanes + k])
      for half in 0..2 {
        eight = (mask >> (8 * half)) & 255
        hopeful.store_le64(
          hopeful_count,
          set_bits[eight] | (every_byte * u64(lanes * number + 8 * half)),
        )
        hopeful_count += eight.count_ones()
      }
    }

    main = stock.slabs[cell.first_slab]
    quirks = stock.slabs[cell.first_slab + 1..cell.first_slab + 1 + cell.quirk_slabs]
    searches = hopeful[..hopeful_count]
    lucky_count = if quirks.size == 1 {
      scan(main, [quirks[0]], searches, view, @tables, @bars, edit lucky, edit @peaks)
    } else {
      scan(main, quirks, searches, view, @tables, @bars, edit lucky, edit @peaks)
    }

    for k, search in lucky[..lucky_count] {
      peak = highest_of(@peaks[k])
      @bars[search] = max(@bars[search], peak - @two_margins[search])
      @hits.push(Hit { cell: u32(at), peak, search })
    }
  }
}

// The positions of each byte's set bits, a byte for each.
const set_bits: List<u64> = List.filled_by(256, byte => {
  var positions: u64 = 0
  for bit in reverse 0..8 {
    if ((byte >> bit) & 1) != 0 { positions = (positions << 8) | u64(bit) }
  }

  positions
})

const every_byte: u64 = 0x0101_0101_0101_0101

// Lists the searches for which a leaf reaches the bar, with their peaks, and returns how many.
inline fn scan(
  main: Slab,
  quirks: [Slab],
  searches: [u8],
  view: View,
  tables: [Table; most_searches],
  bars: [i32; most_searches],
  edit lucky: [u8; most_searches],
  edit peaks: [Scores; most_searches],
) -> Size {
  require searches.size <= most_searches, quirks.size <= 14

  var count: Size = 0
  for at, search in searches {
    invariant count <= at

    peak = lane_peaks(
      rough_scores(main, quirks, view.main[0][search], view.main[1][search], tables[search])
    )
    bar = bars[search]
    (lucky[count], peaks[count]) = (search, peak)
    count += Int(masks.bitmask_x16(k => peak[k] >= bar) != 0)
  }

  count
}

// Lists the leaves that reach their searches' final bars. The hits are in order of cell and then of
// search, so those of one flight in one cell are together, and share an entry.
simd fn Sieve.list_finalists(edit self, stock: Cells) {
  var kept: Size = 0
  for at in 0..@hits.size {
    hit = @hits[at]
    @hits[kept] = hit
    kept += Int(hit.peak >= @bars[hit.search])
  }

  @finalists.clear()
  @finalists.grow_to(kept + 1, Finalists { places: 0, first_leaf: 0, flight: most_flights })
  var count: Size = 0, last = @finalists[0]
  for hit in @hits[..kept] {
    cell = stock.all[hit.cell]
    scores = @rough_scores(stock, cell, hit.search)
    bar = @bars[hit.search]
    var places: u64 = 0
    for block in 0..4 {
      places |= u64(masks.bitmask_x16(k => scores[block][k] >= bar)) << (16 * block)
    }

    is_new = (last.first_leaf != cell.first_leaf) | (last.flight != hit.search / lanes)
    last = Finalists {
      places: (places & (u64.max_value() >> (64 - cell.count)))
        | if is_new { 0 } else { last.places },
      first_leaf: cell.first_leaf,
      flight: hit.search / lanes,
    }

    count += Int(is_new)
    @finalists[count - 1] = last
  }

  @finalists.truncate(count)
}

// Scores the finalists exactly, and gives a tie to the earlier leaf. Scoring a leaf for its whole
// flight costs no more than for one lane, so this stays quick even if most of the stock is tied.
simd fn best_of(
  finalists: [Finalists],
  flights: [Flight],
  stock: Cells,
  pantry: Pantry,
) -> List<Steps> {
  var best = List.filled(flights.size, Steps {})
  for at, entry in finalists {
    if finalists.get(at + 6) is some(later) and later.places != 0 {
      pantry.prefetch(stock.leaves[later.first_leaf + masks.first_set_bit(later.places)])
    }

    residual = flights[entry.flight].residual
    var places = entry.places, top = best[entry.flight]
    while places != 0 {
      leaf = stock.leaves[entry.first_leaf + masks.first_set_bit(places)]
      places = masks.clear_first_set_bit(places)
      var scores = [F32(0); lanes]
      for quad in pantry.leaf(leaf) {
        for j in 0..4 {
          (part, row) = (quad.parts[j], residual[quad.notes[j]])
          for k in 0..lanes { scores[k] = part.mul_add(row[k], scores[k]) }
        }
      }

      top.keep_better([leaf; lanes], scores)
    }

    best[entry.flight] = top
  }

  best
}

// Returns a rough score that none of a cell's leaves is above, for each search of a flight.
inline fn ceilings(outline: Outline, view: View, strongest: Words, number: Size) -> Scores {
  require number < most_flights

  low = dots(repeated(outline.center[0]), signed_bytes(row_of(view.main[0], number)))
  high = dots(repeated(outline.center[1]), signed_bytes(row_of(view.main[1], number)))
  off_center = pair_dots(row_of(view.spread, number), outline.spread)
  quirks = pair_dots(row_of(strongest, number), outline.quirks)
  var total = [i32(0); lanes]
  for k in 0..lanes { total[k] = low[k] +% high[k] +% off_center[k] +% quirks[k] }
  total
}

inline fn Sieve.rough_scores(self, stock: Cells, cell: Cell, search: u8) -> [Scores; 4] {
  view = @views[cell.family]
  slabs = stock.slabs[cell.first_slab..cell.first_slab + 1 + cell.quirk_slabs]
  rough_scores(slabs[0], slabs[1..], view.main[0][search], view.main[1][search], @tables[search])
}

// `low` and `high` are the residual's main notes. A cell's spare places score 0.
inline fn rough_scores(
  main: Slab,
  quirks: [Slab],
  low: u32,
  high: u32,
  residual: Table,
) -> [Scores; 4] {
  var table = [i8(0); 64]
  for k in 0..64 { table[k] = residual[k] }

  (low_notes, high_notes) = (signed_bytes([low; lanes]), signed_bytes([high; lanes]))
  var scores = [[i32(0); lanes]; 4]
  for block in 0..4 {
    scores[block] = dots(main[2 * block], low_notes)
    add_dots(edit scores[block], main[2 * block + 1], high_notes)
  }

  for slab in quirks {
    for block in 0..4 {
      var levels = [i8(0); 64]
      for k in 0..64 { levels[k] = table[Int(slab[2 * block][k] & 63)] }
      add_dots(edit scores[block], slab[2 * block + 1], levels)
    }
  }

  scores
}

inline fn lane_peaks(scores: [Scores; 4]) -> Scores {
  var peaks = [i32(0); lanes]
  for k in 0..lanes {
    peaks[k] = max(max(scores[0][k], scores[1][k]), max(scores[2][k], scores[3][k]))
  }

  peaks
}

inline fn highest_of(scores: Scores) -> i32 {
  var highest = i32.min_value()
  for k in 0..lanes { highest = max(highest, scores[k]) }
  highest
}

inline fn row_of(words: Words, number: Size) -> [u32; lanes] {
  require number < most_flights

  var row = [u32(0); lanes]
  for k in 0..lanes { row[k] = words[number * lanes + k] }
  row
}

inline fn dots(parts: [u8; 64], levels: [i8; 64]) -> Scores {
  var sums = [i32(0); lanes]
  add_dots(edit sums, parts, levels)
  sums
}

inline fn add_dots(edit sums: Scores, parts: [u8; 64], levels: [i8; 64]) {
  for k in 0..lanes {
    sums[k] = sums[k] +% (
      i32(parts[4 * k]) * i32(levels[4 * k]) + i32(parts[4 * k + 1]) * i32(levels[4 * k + 1])
        + i32(parts[4 * k + 2]) * i32(levels[4 * k + 2])
        + i32(parts[4 * k + 3]) * i32(levels[4 * k + 3])
    )
  }
}

inline fn pair_dots(pairs: [u32; lanes], weights: [i16; 2]) -> Scores {
  var halves = [i16(0); 32], factors = [i16(0); 32], sums = [i32(0); lanes]
  for k in 0..32 { halves[k] = i16.wrap(pairs[k / 2] >> (16 * (k % 2))) }
  for k in 0..32 { factors[k] = weights[k % 2] }
  for k in 0..lanes {
    sums[k] =
      i32(halves[2 * k]) * i32(factors[2 * k]) +% i32(halves[2 * k + 1]) * i32(factors[2 * k + 1])
  }

  sums
}

inline fn squares_of(levels: [i8; 64]) -> Scores {
  var sizes = [u8(0); 64], same = [i8(0); 64]
  for k in 0..64 { same[k] = max(levels[k], 0 -% levels[k]) }
  for k in 0..64 { sizes[k] = u8.wrap(same[k]) }
  dots(sizes, same)
}

inline fn repeated(four: [u8; 4]) -> [u8; 64] {
  var row = [u8(0); 64]
  for k in 0..64 { row[k] = four[k % 4] }
  row
}

inline fn signed_bytes(words: [u32; lanes]) -> [i8; 64] {
  var row = [i8(0); 64]
  for k in 0..64 { row[k] = i8.wrap(words[k / 4] >> (8 * (k % 4))) }
  row
}

inline fn joined(
  a: [u32; lanes],
  b: [u32; lanes],
  c: [u32; lanes],
  d: [u32; lanes],
) -> [u32; lanes] {
  var words = [u32(0); lanes]
  for k in 0..lanes {
    words[k] = a[k] | (b[k] <<% 8) | (c[k] <<% 16) | (d[k] <<% 24)
  }

  words
}
