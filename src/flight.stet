// Searches for 16 favorites side by side, one in each vector lane. A lane does the plain search's
// arithmetic in the same order, so its scores have the same bits.
import masks
import ./flavor
import ./page { NoteCount, Page }
import ./pantry { Pantry }
import ./pursuit { MaxKinds, Step, kinds_in }

pub const lanes = 16
pub type Lane = Int where 0 <= it < lanes
pub type Row = [F32; lanes]

// A step for each lane. A lane that takes none has a score of 0.
pub data Steps { leaves: [u32; lanes] = [0; lanes], scores: Row = [0.0; lanes] }

pub spec fn Steps.are_stocked(self, leaf_count: Int) -> Bool {
  every lane in 0..lanes {
    if @scores[lane] > 0.0 { @leaves[lane] < leaf_count }
  }
}

// The steps that one lane takes.
pub spec fn steps_in(rows: [Steps], lane: Lane) -> [Step] {
  last = rows.last() else return []
  earlier = steps_in(rows[..rows.size - 1], lane)
  step = Step { leaf: last.leaves[lane], score: last.scores[lane] }
  if step.score > 0.0 { earlier + [step] } else { earlier }
}

// A tie goes to the earlier leaf.
pub inline fn Steps.keep_better(edit self, leaves: [u32; lanes], scores: Row) {
  claim every k in 0..lanes {
    @leaves[k] == leaves[k]
      or (@leaves[k] == (old @leaves)[k] and identical(@scores[k], (old @scores)[k]))
  }

  for k in 0..lanes {
    is_better = (scores[k] > @scores[k]) | ((scores[k] == @scores[k]) & (leaves[k] < @leaves[k]))
    @leaves[k] = if is_better { leaves[k] } else { @leaves[k] }
    @scores[k] = if is_better { scores[k] } else { @scores[k] }
  }
}

pub const no_leaf = u32.max_value()

// `wanted`, in hundredths, and `residual` have a row for each note. `chosen` has each lane's leaves
// in the order that they were first picked, and then `no_leaf`. A lane that has finished choosing
// has a floor of infinity, and a spare lane has a favorite with no flavor.
pub type Flight {
  pub readonly note_count: NoteCount,
  pub readonly wanted: [[u32; lanes]; page.max_notes] = [[0; lanes]; page.max_notes],
  pub readonly residual: [Row; page.max_notes] = [[0.0; lanes]; page.max_notes],
  pub readonly choosing_floors: Row = [0.0; lanes],
  topping_up_floors: Row = [0.0; lanes],
  pub readonly chosen: List<[u32; lanes]> = [],
  kinds: [u32; lanes] = [0; lanes],
  pub readonly steps: List<Steps> = [],
}
  claim every row in @wanted {
    every lane in 0..lanes { row[lane] < 1024 }
  }
  claim every lane in 0..lanes {
    is_listed(kinds_in(steps_in(@steps, lane)), @chosen, @kinds, lane)
  }

spec fn is_listed(picks: [Size], chosen: [[u32; lanes]], kinds: [u32; lanes], lane: Lane) -> Bool {
  kinds[lane] == picks.size and picks.size <= chosen.size and every slot, row in chosen {
    if slot < picks.size {
      row[lane] == picks[slot] and row[lane] != no_leaf
    } else {
      row[lane] == no_leaf
    }
  }
}

// Only stocked leaves are chosen, within the limit on kinds, and a lane that's full has stopped.
pub spec fn Flight.keeps_to(self, leaf_count: Int, max_kinds: Int) -> Bool {
  @chosen.size <= max_kinds and are_stocked(@chosen, leaf_count) and every k in 0..lanes {
    @kinds[k] < max_kinds or @choosing_floors[k] == F32.infinity()
  }
}

spec fn are_stocked(chosen: [[u32; lanes]], leaf_count: Int) -> Bool {
  every k in 0..lanes {
    every row in chosen { row[k] == no_leaf or row[k] < leaf_count }
  }
}

pub spec fn Flight.picks(self, lane: Lane) -> [Size] { kinds_in(steps_in(@steps, lane)) }

pub proof fn each_lane_keeps_to(searches: Flight, lane: Lane, leaf_count: Int, max_kinds: Int) {
  require searches.keeps_to(leaf_count, max_kinds)

  claim pursuit.keeps_to(steps_in(searches.steps, lane), leaf_count, max_kinds)

  prove every slot, leaf in kinds_in(steps_in(searches.steps, lane)) {
    searches.chosen[slot][lane] == leaf and leaf < leaf_count
  }

  prove every step in steps_in(searches.steps, lane) {
    kinds_in(steps_in(searches.steps, lane)).has(step.leaf)
  }
}

// The lane's favorite, in hundredths.
pub spec fn Flight.favorite(self, lane: Lane) -> [Int] {
  range_list(0, @note_count).map(note => Int(@wanted[note][lane]))
}

// The lanes have the page's favorites from `first`, in order, as far as `end`.
pub spec fn Flight.is_for(self, favorites: Page, first: Int, end: Int) -> Bool {
  @note_count == favorites.note_count and has_levels(@wanted, favorites, first, end)
}

spec fn has_levels(
  wanted: [[u32; lanes]; page.max_notes],
  favorites: Page,
  first: Int,
  end: Int,
) -> Bool {
  every lane in 0..min(lanes, end - first) {
    every note in 0..favorites.note_count {
      wanted[note][lane] == favorites.level(first + lane, note)
    }
  }
}

pub spec fn are_for(flights: [Flight], favorites: Page, start: Int, end: Int) -> Bool {
  flights.size == (end - start + lanes - 1) / lanes
    and every number, one in flights { one.is_for(favorites, start + number * lanes, end) }
}

// Returns the flights for a page's favorites from `start` to `end`.
pub fn board(favorites: Page, start: Size, end: Size) -> List<Flight> {
  require start <= end

  claim every one in result { one.chosen.is_empty() }
  claim are_for(result, favorites, start, end)

  var flights =
    List.filled((end - start).ceil_div(lanes), Flight { note_count: favorites.note_count })
  for number, edit one in flights {
    invariant every other in flights {
      other.note_count == favorites.note_count and other.chosen.is_empty()
    }

    invariant every done in 0..number { flights[done].is_for(favorites, start + done * lanes, end) }

    first = start + number * lanes
    one.set_wanted(favorites, first, min(first + lanes, end))
    one.set_residual()
    one.steps.reserve(32)
  }

  flights
}

simd fn Flight.set_wanted(edit self, favorites: Page, start: Size, end: Size) {
  claim has_levels(@wanted, favorites, start, end)

  columns = transposed(favorites.first_rows[start..end])
  for third in 0..3 {
    invariant every note in 0..16 * third {
      every lane in 0..end - start { @wanted[note][lane] == favorites.level(start + lane, note) }
    }

    for k in 0..16 {
      invariant every note in 0..16 * third + k {
        every lane in 0..end - start { @wanted[note][lane] == favorites.level(start + lane, note) }
      }

      @wanted[16 * third + k] = page.unpack(columns[k], third)
    }
  }

  if favorites.note_count > 48 {
    @wanted[48..].copy_from(transposed(favorites.last_rows[start..end]))
  }
}

// Any rows that are missing count as zeros.
pub inline fn transposed(rows: [[u32; 16]]) -> [[u32; 16]; 16] {
  claim rows.size <= 16 and every column in 0..16 {
    every k in 0..16 {
      result[column][k] == if k < rows.size { rows[k][column] } else { 0 }
    }
  }

  var square = [[u32(0); 16]; 16], columns = [[u32(0); 16]; 16]
  square[..rows.size].copy_from(rows)
  for column in 0..16 {
    for k in 0..16 { columns[column][k] = square[k][column] }
  }

  columns
}

simd fn Flight.set_residual(edit self) {
  var squares = [0.0; lanes]
  for note in 0..@note_count {
    for k in 0..lanes {
      level = flavor.from_hundredths(@wanted[note][k])
      squares[k] += level * level
      @residual[note][k] = F32(level)
    }
  }

  for k in 0..lanes {
    length = squares[k].sqrt()
    floor = F32(pursuit.choosing_share * length)
    @choosing_floors[k] = if length > 0.0 { floor } else { F32.infinity() }
    @topping_up_floors[k] = F32(pursuit.topping_up_share * length)
  }
}

pub fn Flight.is_choosing(self) -> Bool { @choosing_floors.any(floor => floor < F32.infinity()) }

// Takes each lane's best step from the whole stock, or ends its choosing if that's too weak.
pub simd fn Flight.choose(edit self, best: Steps, stock: Pantry, max_kinds: MaxKinds) {
  proved require best.are_stocked(stock.count()), stock.count() <= no_leaf
  proved require @keeps_to(stock.count(), max_kinds)
  claim @keeps_to(stock.count(), max_kinds)

  taken = above_floors(best, edit @choosing_floors)
  var stepping = u64(masks.bitmask_x16(k => taken.scores[k] > 0.0))
  known = lanes_with(best.leaves, @chosen)
  spec earlier = @steps
  prove every k in 0..lanes {
    if taken.scores[k] > 0.0 {
      has_bit(known, k) == kinds_in(steps_in(earlier, k)).has(best.leaves[k])
    }
  } by {
    is_picked_if_listed(kinds_in(steps_in(earlier, k)), @chosen, @kinds, k, best.leaves[k])
  }

  @steps.push(taken)
  while stepping != 0 {
    invariant @chosen.size <= max_kinds and are_stocked(@chosen, stock.count())
    invariant every k in 0..lanes {
      @kinds[k] < max_kinds or @choosing_floors[k] == F32.infinity()
    }

    invariant every k in 0..64 {
      if has_bit(stepping, k) {
        k < lanes and taken.scores[k] > 0.0 and @kinds[k] < max_kinds
      }
    }

    invariant every k in 0..lanes {
      if has_bit(stepping, k) {
        is_listed(kinds_in(steps_in(earlier, k)), @chosen, @kinds, k)
      } else {
        is_listed(kinds_in(steps_in(@steps, k)), @chosen, @kinds, k)
      }
    }

    lane = masks.first_set_bit(stepping)
    stepping = masks.clear_first_set_bit(stepping)
    added = pursuit.step_share * best.scores[lane]
    for quad in stock.leaf(best.leaves[lane]) {
      for k in 0..4 { @residual[quad.notes[k]][lane] -= added * quad.parts[k] }
    }

    if ((known >> lane) & 1) != 0 { continue }
    prove kinds_in(steps_in(@steps, lane))
      == kinds_in(steps_in(earlier, lane)) + [Size(best.leaves[lane])]
    list_leaf(edit @chosen, edit @kinds, lane, best.leaves[lane])
    if @kinds[lane] == max_kinds { @choosing_floors[lane] = F32.infinity() }
  }
}

// Returns the steps that are above their floors, and raises the other floors to infinity.
inline fn above_floors(best: Steps, edit floors: Row) -> Steps {
  claim result.leaves == best.leaves
  claim every k in 0..lanes {
    if best.scores[k] > (old floors)[k] {
      result.scores[k] == best.scores[k] and floors[k] == (old floors)[k]
    } else {
      result.scores[k] == 0.0 and floors[k] == F32.infinity()
    }
  }

  var taken = best
  for k in 0..lanes {
    is_taken = best.scores[k] > floors[k]
    taken.scores[k] = if is_taken { best.scores[k] } else { 0.0 }
    floors[k] = if is_taken { floors[k] } else { F32.infinity() }
  }

  taken
}

// Returns a bit for each lane that has chosen its leaf already.
inline fn lanes_with(leaves: [u32; lanes], chosen: [[u32; lanes]]) -> u64 {
  claim every k in 0..lanes { has_bit(result, k) == is_among(chosen, k, leaves[k]) }

  var known: u64 = 0
  for slot, row in chosen {
    invariant every k in 0..lanes { has_bit(known, k) == is_among(chosen[..slot], k, leaves[k]) }

    known |= masks.bitmask_x16(k => row[k] == leaves[k])
  }

  known
}

spec fn is_among(rows: [[u32; lanes]], lane: Lane, leaf: Int) -> Bool {
  any row in rows { row[lane] == leaf }
}

proof fn is_picked_if_listed(
  picks: [Size],
  chosen: [[u32; lanes]],
  kinds: [u32; lanes],
  lane: Lane,
  leaf: u32,
) {
  require is_listed(picks, chosen, kinds, lane)

  claim leaf == no_leaf or is_among(chosen, lane, leaf) == picks.has(leaf)

  prove every slot, pick in picks { chosen[slot][lane] == pick }
}

inline fn list_leaf(
  edit chosen: List<[u32; lanes]>,
  edit kinds: [u32; lanes],
  lane: Lane,
  leaf: u32,
) {
  proved require leaf != no_leaf, kinds[lane] <= chosen.size
  claim every k in 0..lanes { kinds[k] == (old kinds)[k] + Int(k == lane) }
  claim chosen.size == max(old chosen.size, kinds[lane])
  claim every slot, row in chosen {
    every k in 0..lanes {
      row[k]
        == if k == lane and slot == (old kinds)[lane] {
          leaf
        } else if slot < old chosen.size {
          (old chosen)[slot][k]
        } else {
          no_leaf
        }
    }
  }

  if kinds[lane] == chosen.size { chosen.push([no_leaf; lanes]) }
  chosen[kinds[lane]][lane] = leaf
  kinds[lane] += 1
}

// Lets the chosen leaves compete, until no lane has a score above its floor.
pub fn Flight.top_up(edit self, stock: Pantry) {
  match @chosen.size {
    0 => {}
    1..=3 => @top_up_by<3>(stock)
    4 => @top_up_by<4>(stock)
    5 => @top_up_by<5>(stock)
    6 => @top_up_by<6>(stock)
    else => @top_up_by<8>(stock)
  }
}

// Each lane's leaves are scored in groups of n, whose sums stay in registers.
simd fn Flight.top_up_by<n>(edit self, stock: Pantry) {
  group_count = @chosen.size.ceil_div(n)
  var parts = List.filled(group_count * @note_count, [[F32(0); lanes]; n])
  var leaves = List.filled(group_count, [[no_leaf; lanes]; n])
  for slot, row in @chosen {
    invariant are_chosen(leaves, @chosen)

    leaves[slot / n][slot % n] = row
    edit group = parts.chunk(slot / n, @note_count)
    for lane, leaf in row {
      if leaf == no_leaf { continue }
      for quad in stock.leaf(leaf) {
        for k in 0..4 { group[quad.notes[k]][slot % n][lane] = quad.parts[k] }
      }
    }
  }

  edit residual = @residual[..@note_count]
  var last = Steps {}
  loop {
    invariant every k in 0..lanes { is_listed(kinds_in(steps_in(@steps, k)), @chosen, @kinds, k) }

    // With several groups, no score is right until each has had its part in the last step.
    if group_count > 1 {
      for number, group in leaves {
        _ = step_and_score(edit residual, parts.chunk(number, @note_count), group, last)
      }

      last = Steps {}
    }

    var best = Steps { scores: @topping_up_floors }
    for number, group in leaves {
      invariant best.are_among(@chosen, @topping_up_floors)

      scores = step_and_score(edit residual, parts.chunk(number, @note_count), group, last)
      for slot in 0..n {
        invariant best.are_among(@chosen, @topping_up_floors)

        best.keep_better(group[slot], scores[slot])
      }
    }

    best.drop_weak(@topping_up_floors)
    prove every k in 0..lanes {
      if best.scores[k] > 0.0 { kinds_in(steps_in(@steps, k)).has(best.leaves[k]) }
    } by {
      is_picked_if_listed(kinds_in(steps_in(@steps, k)), @chosen, @kinds, k, best.leaves[k])
    }

    if masks.bitmask_x16(k => best.scores[k] > 0.0) == 0 { return }
    @steps.push(best)
    last = best
  }
}

spec fn are_chosen<n>(groups: [[[u32; lanes]; n]], chosen: [[u32; lanes]]) -> Bool {
  every group in groups {
    every slot in 0..n {
      every k in 0..lanes {
        group[slot][k] == no_leaf or is_among(chosen, k, group[slot][k])
      }
    }
  }
}

spec fn Steps.are_among(self, chosen: [[u32; lanes]], floors: Row) -> Bool {
  every k in 0..lanes {
    if @scores[k] > floors[k] { @leaves[k] == no_leaf or is_among(chosen, k, @leaves[k]) }
  }
}

// This drops an empty slot's step too, so that one can't win whatever the floats do.
inline fn Steps.drop_weak(edit self, floors: Row) {
  claim every k in 0..lanes {
    if @scores[k] > 0.0 { (old @scores)[k] > floors[k] and @leaves[k] != no_leaf }
  }

  for k in 0..lanes {
    @scores[k] = if (@scores[k] > floors[k]) & (@leaves[k] != no_leaf) { @scores[k] } else { 0.0 }
  }
}

// Takes the step in each lane that has its leaf in this group, and returns the group's new scores.
inline fn step_and_score<n>(
  edit residual: [Row],
  parts: [[Row; n]],
  leaves: [[u32; lanes]; n],
  steps: Steps,
) -> [Row; n] {
  require parts.size == residual.size

  // At most one of a lane's amounts isn't 0, so a sum of their products is exactly that product.
  var added = [[F32(0); lanes]; n], scores = [[F32(0); lanes]; n]
  for slot in 0..n {
    for k in 0..lanes {
      amount = pursuit.step_share * steps.scores[k]
      added[slot][k] = if leaves[slot][k] == steps.leaves[k] { amount } else { 0.0 }
    }
  }

  for note in 0..residual.size {
    group = parts[note]
    var explained = [F32(0); lanes], left = [F32(0); lanes]
    for k in 0..lanes { explained[k] = added[0][k] * group[0][k] }
    for slot in 1..n {
      for k in 0..lanes {
        explained[k] = added[slot][k].mul_add(group[slot][k], explained[k])
      }
    }

    for k in 0..lanes { left[k] = residual[note][k] - explained[k] }
    residual[note] = left
    for slot in 0..n {
      for k in 0..lanes {
        scores[slot][k] = group[slot][k].mul_add(left[k], scores[slot][k])
      }
    }
  }

  scores
}

pub fn Flight.steps_of(self, lane: Lane) -> List<Step> {
  claim identical(result, steps_in(@steps, lane))

  var steps = List<Step>()
  for done, row in @steps {
    invariant identical(steps, steps_in(@steps[..done], lane))

    if row.scores[lane] > 0.0 {
      steps.push(Step { leaf: row.leaves[lane], score: row.scores[lane] })
    }
  }

  steps
}
