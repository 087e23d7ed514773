// Searches for 16 favorites side by side, one in each vector lane. A lane does the plain search's
// arithmetic in the same order, so its scores have the same bits.
import masks
import ./flavor
import ./page { NoteCount, Page }
import ./pantry { Pantry }
import ./pursuit { MaxKinds, Step }

pub const lanes = 16
pub type Row = [F32; lanes]

// A step for each lane. A lane that takes none has a score of 0.
pub data Steps { leaves: [u32; lanes] = [0; lanes], scores: Row = [0.0; lanes] }

// A tie goes to the earlier leaf.
pub inline fn Steps.keep_better(edit self, leaves: [u32; lanes], scores: Row) {
  for k in 0..lanes {
    is_better = (scores[k] > @scores[k]) | ((scores[k] == @scores[k]) & (leaves[k] < @leaves[k]))
    @leaves[k] = if is_better { leaves[k] } else { @leaves[k] }
    @scores[k] = if is_better { scores[k] } else { @scores[k] }
  }
}

pub const no_leaf = u32.max_value()

// `wanted`, in hundredths, and `residual` have a row for each note. `chosen` has each lane's leaves
// in the order that they were first picked, and then `no_leaf`. A lane that has finished choosing
// has a floor of infinity, and a spare lane has a favorite with no flavor.
pub type Flight {
  pub readonly note_count: NoteCount,
  pub readonly wanted: [[u32; lanes]; page.max_notes] = [[0; lanes]; page.max_notes],
  pub readonly residual: [Row; page.max_notes] = [[0.0; lanes]; page.max_notes],
  pub readonly choosing_floors: Row = [0.0; lanes],
  topping_up_floors: Row = [0.0; lanes],
  pub readonly chosen: List<[u32; lanes]> = [],
  kinds: [u32; lanes] = [0; lanes],
  pub readonly steps: List<Steps> = [],
}

// Returns the flights for a page's favorites from `start` to `end`.
pub fn board(favorites: Page, start: Size, end: Size) -> List<Flight> {
  var flights =
    List.filled((end - start).ceil_div(lanes), Flight { note_count: favorites.note_count })
  for number, edit one in flights {
    first = start + number * lanes
    one.set_wanted(favorites, first, min(first + lanes, end))
    one.set_residual()
    one.steps.reserve(32)
  }

  flights
}

simd fn Flight.set_wanted(edit self, favorites: Page, start: Size, end: Size) {
  columns = transposed(favorites.first_rows[start..end])
  for third in 0..3 {
    for k in 0..16 { @wanted[16 * third + k] = page.unpack(columns[k], third) }
  }

  if @note_count > 48 {
    @wanted[48..].copy_from(transposed(favorites.last_rows[start..end]))
  }
}

// Any rows that are missing count as zeros.
pub inline fn transposed(rows: [[u32; 16]]) -> [[u32; 16]; 16] {
  var square = [[u32(0); 16]; 16], columns = [[u32(0); 16]; 16]
  square[..rows.size].copy_from(rows)
  for column in 0..16 {
    for k in 0..16 { columns[column][k] = square[k][column] }
  }

  columns
}

simd fn Flight.set_residual(edit self) {
  var squares = [0.0; lanes]
  for note in 0..@note_count {
    for k in 0..lanes {
      level = flavor.from_hundredths(@wanted[note][k])
      squares[k] += level * level
      @residual[note][k] = F32(level)
    }
  }

  for k in 0..lanes {
    length = squares[k].sqrt()
    floor = F32(pursuit.choosing_share * length)
    @choosing_floors[k] = if length > 0.0 { floor } else { F32.infinity() }
    @topping_up_floors[k] = F32(pursuit.topping_up_share * length)
  }
}

pub fn Flight.is_choosing(self) -> Bool { @choosing_floors.any(floor => floor < F32.infinity()) }

// Takes each lane's best step from the whole stock, or ends its choosing if that's too weak.
pub simd fn Flight.choose(edit self, best: Steps, stock: Pantry, max_kinds: MaxKinds) {
  var taken = best
  for k in 0..lanes {
    is_taken = best.scores[k] > @choosing_floors[k]
    taken.scores[k] = if is_taken { best.scores[k] } else { 0.0 }
    @choosing_floors[k] = if is_taken { @choosing_floors[k] } else { F32.infinity() }
  }

  var stepping = u64(masks.bitmask_x16(k => taken.scores[k] > 0.0)), known: u64 = 0
  for row in @chosen { known |= masks.bitmask_x16(k => row[k] == best.leaves[k]) }

  @steps.push(taken)
  while stepping != 0 {
    lane = masks.first_set_bit(stepping)
    stepping = masks.clear_first_set_bit(stepping)
    added = pursuit.step_share * best.scores[lane]
    for quad in stock.leaf(best.leaves[lane]) {
      for k in 0..4 { @residual[quad.notes[k]][lane] -= added * quad.parts[k] }
    }

    if ((known >> lane) & 1) != 0 { continue }
    if @kinds[lane] == @chosen.size { @chosen.push([no_leaf; lanes]) }
    @chosen[@kinds[lane]][lane] = best.leaves[lane]
    @kinds[lane] += 1
    if @kinds[lane] == max_kinds { @choosing_floors[lane] = F32.infinity() }
  }
}

// Lets the chosen leaves compete, until no lane has a score above its floor.
pub fn Flight.top_up(edit self, stock: Pantry) {
  match @chosen.size {
    0 => {}
    1..=3 => @top_up_by<3>(stock)
    4 => @top_up_by<4>(stock)
    5 => @top_up_by<5>(stock)
    6 => @top_up_by<6>(stock)
    else => @top_up_by<8>(stock)
  }
}

// Each lane's leaves are scored in groups of n, whose sums stay in registers.
simd fn Flight.top_up_by<n>(edit self, stock: Pantry) {
  group_count = @chosen.size.ceil_div(n)
  var parts = List.filled(group_count * @note_count, [[F32(0); lanes]; n])
  var leaves = List.filled(group_count, [[no_leaf; lanes]; n])
  for slot, row in @chosen {
    leaves[slot / n][slot % n] = row
    edit group = parts.chunk(slot / n, @note_count)
    for lane, leaf in row {
      if leaf == no_leaf { continue }
      for quad in stock.leaf(leaf) {
        for k in 0..4 { group[quad.notes[k]][slot % n][lane] = quad.parts[k] }
      }
    }
  }

  edit residual = @residual[..@note_count]
  var last = Steps {}
  loop {
    // With several groups, no score is right until each has had its part in the last step.
    if group_count > 1 {
      for number, group in leaves {
        _ = step_and_score(edit residual, parts.chunk(number, @note_count), group, last)
      }

      last = Steps {}
    }

    var best = Steps { scores: @topping_up_floors }
    for number, group in leaves {
      scores = step_and_score(edit residual, parts.chunk(number, @note_count), group, last)
      for slot in 0..n { best.keep_better(group[slot], scores[slot]) }
    }

    for k in 0..lanes {
      best.scores[k] = if best.scores[k] > @topping_up_floors[k] { best.scores[k] } else { 0.0 }
    }

    if masks.bitmask_x16(k => best.scores[k] > 0.0) == 0 { return }
    @steps.push(best)
    last = best
  }
}

// Takes the step in each lane that has its leaf in this group, and returns the group's new scores.
inline fn step_and_score<n>(
  edit residual: [Row],
  parts: [[Row; n]],
  leaves: [[u32; lanes]; n],
  steps: Steps,
) -> [Row; n] {
  require parts.size == residual.size

  // At most one of a lane's amounts isn't 0, so a sum of their products is exactly that product.
  var added = [[F32(0); lanes]; n], scores = [[F32(0); lanes]; n]
  for slot in 0..n {
    for k in 0..lanes {
      amount = pursuit.step_share * steps.scores[k]
      added[slot][k] = if leaves[slot][k] == steps.leaves[k] { amount } else { 0.0 }
    }
  }

  for note in 0..residual.size {
    group = parts[note]
    var explained = [F32(0); lanes], left = [F32(0); lanes]
    for k in 0..lanes { explained[k] = added[0][k] * group[0][k] }
    for slot in 1..n {
      for k in 0..lanes {
        explained[k] = added[slot][k].mul_add(group[slot][k], explained[k])
      }
    }

    for k in 0..lanes { left[k] = residual[note][k] - explained[k] }
    residual[note] = left
    for slot in 0..n {
      for k in 0..lanes {
        scores[slot][k] = group[slot][k].mul_add(left[k], scores[slot][k])
      }
    }
  }

  scores
}

pub fn Flight.steps_of(self, lane: Size) -> List<Step> {
  @steps.filter_map(row => {
    if row.scores[lane] > 0.0 {
      Step { leaf: row.leaves[lane], score: row.scores[lane] }
    } else {
      none
    }
  })
}
