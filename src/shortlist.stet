// Narrows a plan's search to a few finalists, by bounds.stet's rough scores, bar and ceilings. The
// sieve has a search in each lane, but a plan's searches come one after another. So here each lane
// has a cell, and a leaf that isn't on offer is masked out.
import masks
import ./bounds { Scores, Table, ruled_out }
import ./bytewise { pair_dots, squares_of }
import ./cells { Cell, Cells, Weight, cell_size }
import ./families { Family }
import ./flavor { Tea }
import ./flight { lanes }
import ./page { NoteCount, Page }
import ./pantry { Pantry }

// A leaf goes by its place among the teas that this was made from. `seats` has the number of each
// one's cell, times the size of a cell, plus its position there.
pub type Racks { pantry: Pantry, stock: Cells, all: List<Rack>, seats: List<Size> }

// The outlines of up to 16 cells of one family, in lanes. `spread` and `quirks` are pairs of i16s.
data Rack {
  family: Size,
  numbers: List<Size>,
  center: [[u8; 64]; 2] = [[0; 64]; 2],
  spread: [u32; lanes] = [0; lanes],
  quirks: [u32; lanes] = [0; lanes],
}

// `offered` has a bit for each leaf of each cell.
pub type Shortlist { racks: read Racks, offered: List<u64> }

// A residual in bytes. `strongest` has its two highest notes, or 0 for one that's below that.
data Rounded { table: Table, strongest: [Weight; 2], views: List<View>, bar: i32, two_margins: i32 }

// The residual as one family sees it: its main notes, and their length along the axis and across.
data View { main: [u32; 2], spread: [Weight; 2] }

// The leaves of one cell that reached the bar at the time, with a bit for each, and the highest of
// their rough scores.
data Hit { first_leaf: u32, reaching: u64, peak: i32 }

pub fn Racks.new(teas: [Tea], note_count: NoteCount) -> Racks {
  pantry = Pantry.of(Page.of(teas, note_count))
  stock = Cells.of(pantry)

  var seats = List<Size>.filled(teas.size, 0)
  var by_family = List.filled(stock.families.size, List<Size>())
  for number, cell in stock.all {
    by_family[cell.family].push(number)
    for at in 0..Int(cell.count) {
      seats[stock.leaves[cell.first_leaf + at]] = number * cell_size + at
    }
  }

  var all = List<Rack>()
  for family, numbers in by_family {
    for part in numbers.chunks(lanes) { all.push(Rack.of(family, part, stock.all)) }
  }

  Racks { pantry, stock, all, seats }
}

fn Rack.of(family: Size, numbers: [Size], all_cells: [Cell]) -> Rack {
  var rack = Rack { family, numbers }
  for lane, number in numbers {
    outline = all_cells[number].outline
    for half in 0..2 {
      rack.center[half][4 * lane..4 * lane + 4].copy_from(outline.center[half])
    }

    rack.spread[lane] = u32(outline.spread[0]) | (u32(outline.spread[1]) << 16)
    rack.quirks[lane] = u32(outline.quirks[0]) | (u32(outline.quirks[1]) << 16)
  }

  rack
}

// Returns true if rough scores can't tell a typical leaf from an eighth of the others.
pub fn Racks.is_crowded(self, note_count: NoteCount) -> Bool {
  (whole, count) = (Shortlist.new(self), @pantry.count())
  var crowding = 0
  for place in 0..count by max(count / 16, 1) {
    hits = whole.hits(Rounded.of(@pantry.direction(place, note_count), 0.5, @stock))
    crowding += hits.sum(hit => Int(hit.reaching.count_ones())) - (lanes + count / 8)
  }

  crowding > 0
}

pub fn Shortlist.new(racks: Racks) -> Shortlist {
  Shortlist {
    racks,
    offered: racks.stock.all.map(cell => u64.max_value() >> (cell_size - cell.count)),
  }
}

pub fn Shortlist.withdraw(edit self, place: Size) {
  seat = @racks.seats[place]
  @offered[seat / cell_size] &= ~(u64(1) << (seat % cell_size))
}

// Returns the places of the leaves that tie for the best score, unless that's below the floor.
pub inline fn Shortlist.finalists(self, residual: [F32], floor: F32) -> List<Size> {
  var leaders = List<Size>(), best = floor
  for hit in @hits(Rounded.of(residual, floor, @racks.stock)) {
    var unscored = hit.reaching
    while unscored != 0 {
      place = @racks.stock.leaves[hit.first_leaf + masks.first_set_bit(unscored)]
      unscored = masks.clear_first_set_bit(unscored)

      // A leaf's listed notes give the plain search's score, as in sparse.stet.
      var score = F32(0)
      for quad in @racks.pantry.leaf(place) {
        for k in 0..4 {
          score = quad.parts[k].mul_add(residual[quad.notes[k]], score)
        }
      }

      if score < best { continue }
      if score > best { leaders.clear() }
      leaders.push(place)
      best = score
    }
  }

  leaders
}

// Returns the hits that reach the final bar.
simd fn Shortlist.hits(self, rounded: Rounded) -> List<Hit> {
  var all_ceilings = List.filled(@racks.all.size, [i32(0); lanes])
  var first: Size = 0, highest = i32.min_value()
  for at, rack in @racks.all {
    all_ceilings[at] = rack.ceilings(rounded)
    own = bounds.highest_of(all_ceilings[at])
    if own > highest { (first, highest) = (at, own) }
  }

  // The most promising rack goes first, to raise the bar, and changes places with the first.
  var hits = List<Hit>(), bar = rounded.bar
  for turn in 0..all_ceilings.size {
    at = if turn == 0 { first } else if turn == first { 0 } else { turn }
    (rack, ceilings) = (@racks.all[at], all_ceilings[at])
    var hopeful = u64(masks.bitmask_x16(k => ceilings[k] >= bar)) & ((1 << rack.numbers.size) - 1)
    while hopeful != 0 {
      number = rack.numbers[masks.first_set_bit(hopeful)]
      hopeful = masks.clear_first_set_bit(hopeful)

      scores = @rough_scores(number, rounded)
      peaks = bounds.lane_peaks(scores)
      if masks.bitmask_x16(k => peaks[k] >= bar) == 0 { continue }

      peak = bounds.highest_of(peaks)
      bar = max(bar, peak - rounded.two_margins)
      reaching = bounds.reaching(scores, bar)
      hits.push(Hit { first_leaf: @racks.stock.all[number].first_leaf, reaching, peak })
    }
  }

  hits.retain(hit => hit.peak >= bar)
  hits
}

// A leaf that isn't on offer gets a score that's below any bar.
inline fn Shortlist.rough_scores(self, number: Size, rounded: Rounded) -> [Scores; 4] {
  cell = @racks.stock.all[number]
  main = rounded.views[cell.family].main
  slabs = @racks.stock.slabs[cell.first_slab..cell.first_slab + 1 + cell.quirk_slabs]

  // Most cells have one slab of quirks, and knowing that saves several branches.
  var scores = if slabs.size == 2 {
    bounds.rough_scores(slabs[0], slabs[1..2], main[0], main[1], rounded.table)
  } else {
    bounds.rough_scores(slabs[0], slabs[1..], main[0], main[1], rounded.table)
  }

  for block in 0..4 {
    bits = u32.wrap(@offered[number] >> (16 * block))
    for k in 0..lanes {
      scores[block][k] = if (bits & (u32(1) << k)) != 0 { scores[block][k] } else { ruled_out }
    }
  }

  scores
}

// Returns a rough score for each cell that none of its leaves is above.
inline fn Rack.ceilings(self, rounded: Rounded) -> Scores {
  view = rounded.views[@family]
  bounds.ceilings(
    @center,
    [[view.main[0]; lanes], [view.main[1]; lanes]],
    pair_dots(@spread, view.spread),
    pair_dots(@quirks, rounded.strongest),
  )
}

simd fn Rounded.of(residual: [F32], floor: F32, stock: Cells) -> Rounded {
  var notes = [F32(0); page.max_notes], peaks = [bounds.least_size; lanes], largest = F32(0)
  notes[..residual.size].copy_from(residual)
  for row in 0..4 {
    for k in 0..lanes {
      size = notes[row * lanes + k].abs()
      peaks[k] = if size > peaks[k] { size } else { peaks[k] }
    }
  }

  for peak in peaks {
    largest = if peak > largest { peak } else { largest }
  }

  scale = bounds.scale_for(largest)
  var table: Table = [0; page.max_notes], squares: i32 = 0, highest: i8 = 0, second: i8 = 0
  for note in 0..page.max_notes {
    table[note] = i8(i32(bounds.raised(notes[note], scale)) - 128)
  }

  for square in squares_of(table) { squares += square }
  for note in 0..page.max_notes { highest = max(highest, table[note]) }

  var others = copy table
  others[min(masks.first_set_bit(masks.bitmask_x64(note => table[note] == highest)), 63)] = 0
  for note in 0..page.max_notes { second = max(second, others[note]) }

  margin = bounds.margin_for(stock.rounding, F32(squares))
  Rounded {
    table,
    strongest: [i16(highest), i16(second)],
    views: stock.families.map(family => View.of(table, family)),
    bar: bounds.first_bar(floor, scale, stock.scale, margin),
    two_margins: bounds.two_margins(margin),
  }
}

inline fn View.of(table: Table, family: Family) -> View {
  var bytes: u64 = 0, dot = 0, square = 0
  for k, note in family.notes[..family.count] {
    level = table[note]
    bytes |= u64(u8.wrap(level)) << (8 * k)
    dot += Int(level) * family.axis[k]
    square += Int(level) * level
  }

  (along, across) = bounds.spread(i32(dot), i32(square), family)
  View { main: [u32.wrap(bytes), u32(bytes >> 32)], spread: [along, across] }
}
