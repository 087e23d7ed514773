// Searches for 16 favorites side by side, one in each vector lane. A lane does the plain search's
// arithmetic in the same order, so its scores have the same bits.
part proofs/flight

import masks
import cpu/simd512
import ./course { Course }
import ./descent
import ./flavor
import ./group { Group }
import ./intensity { Intensity, highest, is_too_faint, is_under_a_third }
import ./page { NoteCount, Page }
import ./pantry { Pantry }
import ./pursuit { MaxKinds, Step, kinds_in }
import ./sparse
import ./truth { Truth }

pub const lanes = 16
pub type Lane = Int where 0 <= it < lanes
pub type Row = [F32; lanes]

// A step for each lane. A lane that takes none has a score of 0.
pub data Steps { leaves: [u32; lanes] = [0; lanes], scores: Row = [0.0; lanes] }

pub spec fn Steps.are_stocked(self, leaf_count: Int) -> Bool {
  every lane in 0..lanes {
    if @scores[lane] > 0.0 { @leaves[lane] < leaf_count }
  }
}

// No lane's step has a leaf that's too faint for that lane's favorite.
pub spec fn Steps.are_usable(self, stock: Pantry, favorites: [Intensity; lanes]) -> Bool {
  every k in 0..lanes {
    if @scores[k] > 0.0 { is_usable(stock, @leaves[k], favorites[k]) }
  }
}

spec fn is_usable(stock: Pantry, leaf: Int, favorite: Int) -> Bool {
  0 <= leaf < stock.intensities.size and not is_under_a_third(stock.intensities[leaf], favorite)
}

// The steps that one lane takes.
pub spec fn steps_in(rows: [Steps], lane: Lane) -> [Step] {
  last = rows.last() else return []
  earlier = steps_in(rows[..rows.size - 1], lane)
  step = Step { leaf: last.leaves[lane], score: last.scores[lane] }
  if step.score > 0.0 { earlier + [step] } else { earlier }
}

// A tie goes to the earlier leaf.
pub inline fn Steps.keep_better(edit self, leaves: [u32; lanes], scores: Row) {
  claim every k in 0..lanes {
    (@leaves[k] == leaves[k] and identical(@scores[k], scores[k]))
      or (@leaves[k] == (old @leaves)[k] and identical(@scores[k], (old @scores)[k]))
  }

  for k in 0..lanes {
    is_better = (scores[k] > @scores[k]) | ((scores[k] == @scores[k]) & (leaves[k] < @leaves[k]))
    @leaves[k] = if is_better { leaves[k] } else { @leaves[k] }
    @scores[k] = if is_better { scores[k] } else { @scores[k] }
  }
}

pub const no_leaf = u32.max_value()

// `wanted`, in hundredths, and `residual` have a row for each note. `chosen` has each lane's leaves
// in the order that they were first picked, and then `no_leaf`. A lane that has finished choosing
// has a floor of infinity, and a spare lane has a favorite with no flavor.
pub type Flight {
  pub readonly note_count: NoteCount,
  pub readonly wanted: [[u32; lanes]; page.max_notes] = [[0; lanes]; page.max_notes],
  pub readonly intensities: [Intensity; lanes] = [0; lanes],
  pub readonly residual: [Row; page.max_notes] = [[0.0; lanes]; page.max_notes],
  pub readonly choosing_floors: Row = [0.0; lanes],
  topping_up_floors: Row = [0.0; lanes],
  pub readonly chosen: List<[u32; lanes]> = [],
  kinds: [u32; lanes] = [0; lanes],
  pub readonly steps: List<Steps> = [],
}
  claim every row in @wanted {
    every lane in 0..lanes { row[lane] < 1024 }
  }
  claim every lane in 0..lanes {
    is_listed(kinds_in(steps_in(@steps, lane)), @chosen, @kinds, lane)
  }

spec fn is_listed(picks: [Size], chosen: [[u32; lanes]], kinds: [u32; lanes], lane: Lane) -> Bool {
  kinds[lane] == picks.size and picks.size <= chosen.size and every slot, row in chosen {
    if slot < picks.size {
      row[lane] == picks[slot] and row[lane] != no_leaf
    } else {
      row[lane] == no_leaf
    }
  }
}

// Only stocked leaves are chosen, within the limit on kinds, and a lane that's full has stopped.
pub spec fn Flight.keeps_to(self, leaf_count: Int, max_kinds: Int) -> Bool {
  @chosen.size <= max_kinds and are_stocked(@chosen, leaf_count) and every k in 0..lanes {
    @kinds[k] < max_kinds or @choosing_floors[k] == F32.infinity()
  }
}

spec fn are_stocked(chosen: [[u32; lanes]], leaf_count: Int) -> Bool {
  every k in 0..lanes {
    every row in chosen { row[k] == no_leaf or row[k] < leaf_count }
  }
}

pub spec fn Flight.picks(self, lane: Lane) -> [Size] { kinds_in(steps_in(@steps, lane)) }

pub proof fn each_lane_keeps_to(searches: Flight, lane: Lane, leaf_count: Int, max_kinds: Int) {
  require searches.keeps_to(leaf_count, max_kinds)

  claim pursuit.keeps_to(steps_in(searches.steps, lane), leaf_count, max_kinds)

  prove every slot, leaf in kinds_in(steps_in(searches.steps, lane)) {
    searches.chosen[slot][lane] == leaf and leaf < leaf_count
  }

  prove every step in steps_in(searches.steps, lane) {
    kinds_in(steps_in(searches.steps, lane)).has(step.leaf)
  }
}

// Rule 7 of NOTES.md.
pub spec fn Flight.has_no_faint_leaf(self, stock: Pantry) -> Bool {
  has_intensities(@intensities, @wanted, @note_count) and are_usable(@chosen, stock, @intensities)
}

spec fn are_usable(chosen: [[u32; lanes]], stock: Pantry, favorites: [Intensity; lanes]) -> Bool {
  every k in 0..lanes {
    every row in chosen { row[k] == no_leaf or is_usable(stock, row[k], favorites[k]) }
  }
}

pub proof fn no_pick_is_too_faint(searches: Flight, stock: Pantry, lane: Lane) {
  require searches.has_no_faint_leaf(stock)

  claim every leaf in searches.picks(lane) {
    leaf < stock.count() and not is_too_faint(stock.flavors[leaf], searches.favorite(lane))
  }

  prove every slot, leaf in searches.picks(lane) {
    searches.chosen[slot][lane] == leaf and is_usable(stock, leaf, searches.intensities[lane])
  }
}

// The lane's favorite, in hundredths.
pub spec fn Flight.favorite(self, lane: Lane) -> [Int] { favorite_in(@wanted, @note_count, lane) }

type Wanted = [[u32; lanes]; page.max_notes]

spec fn favorite_in(wanted: Wanted, note_count: NoteCount, lane: Lane) -> [Int] {
  range_list(0, note_count).map(note => Int(wanted[note][lane]))
}

// Each step so far has had the plain search's score for its leaf, and left the same residual.
pub spec fn Flight.is_true(self, stock: Pantry) -> Bool {
  has_true_scores(@wanted, @note_count, @steps, stock)
    and every k in 0..lanes { @truth(stock).is_in(@residual, k) }
}

spec fn has_true_scores(
  wanted: Wanted,
  note_count: NoteCount,
  steps: [Steps],
  stock: Pantry,
) -> Bool {
  stock.stays_within(note_count) and every k in 0..lanes {
    course_for(stock, favorite_in(wanted, note_count, k)).has_scores(steps_in(steps, k))
  }
}

// Scores and residuals don't depend on the intensities, the floors or the limit on kinds.
pub spec fn course_for(stock: Pantry, favorite: [Int]) -> Course {
  Course {
    directions: stock.directions(favorite.size),
    intensities: [],
    favorite_intensity: 0,
    first_residual: pursuit.residual_of(favorite),
    choosing_floor: 0.0,
    topping_up_floor: 0.0,
    max_kinds: 0,
  }
}

pub spec fn Flight.truth(self, stock: Pantry) -> Truth {
  truth_after(@wanted, @note_count, @steps, stock)
}

spec fn truth_after(wanted: Wanted, note_count: NoteCount, steps: [Steps], stock: Pantry) -> Truth {
  residuals = range_list(0, lanes)
    .map(k => course_for(stock, favorite_in(wanted, note_count, k)).residual(steps_in(steps, k)))
  Truth { note_count, directions: stock.directions(note_count), residuals }
}

pub spec fn Flight.is_new(self) -> Bool {
  @chosen.is_empty()
    and @steps.is_empty()
    and has_first_residuals(@residual, @wanted, @note_count)
    and has_intensities(@intensities, @wanted, @note_count)
}

spec fn has_intensities(intensities: [Intensity; lanes], wanted: Wanted, count: NoteCount) -> Bool {
  every k in 0..lanes { intensities[k] == highest(favorite_in(wanted, count, k)) }
}

spec fn has_first_residuals(residual: sparse.Residuals, wanted: Wanted, count: Int) -> Bool {
  every note in 0..min(count, page.max_notes) {
    every k in 0..lanes {
      identical(residual[note][k], F32(flavor.from_hundredths(wanted[note][k])))
    }
  }
}

// The lanes have the page's favorites from `first`, in order, as far as `end`.
pub spec fn Flight.is_for(self, favorites: Page, first: Int, end: Int) -> Bool {
  @note_count == favorites.note_count and has_levels(@wanted, favorites, first, end)
}

spec fn has_levels(
  wanted: [[u32; lanes]; page.max_notes],
  favorites: Page,
  first: Int,
  end: Int,
) -> Bool {
  every lane in 0..min(lanes, end - first) {
    every note in 0..favorites.note_count {
      wanted[note][lane] == favorites.level(first + lane, note)
    }
  }
}

pub spec fn are_for(flights: [Flight], favorites: Page, start: Int, end: Int) -> Bool {
  flights.size == (end - start + lanes - 1) / lanes
    and every number, one in flights { one.is_for(favorites, start + number * lanes, end) }
}

// Returns the flights for a page's favorites from `start` to `end`.
pub fn board(favorites: Page, start: Size, end: Size) -> List<Flight> {
  require start <= end

  claim every one in result { one.is_new() }
  claim are_for(result, favorites, start, end)

  var flights =
    List.filled((end - start).ceil_div(lanes), Flight { note_count: favorites.note_count })
  for number, edit one in flights {
    invariant every other in flights {
      other.note_count == favorites.note_count
        and other.chosen.is_empty()
        and other.steps.is_empty()
    }

    invariant every done in 0..number {
      flights[done].is_new() and flights[done].is_for(favorites, start + done * lanes, end)
    }

    first = start + number * lanes
    one.set_wanted(favorites, first, min(first + lanes, end))
    one.set_intensities()
    one.set_residual()
    one.steps.reserve(32)
  }

  flights
}

simd fn Flight.set_wanted(edit self, favorites: Page, start: Size, end: Size) {
  claim has_levels(@wanted, favorites, start, end)

  columns = transposed(favorites.first_rows[start..end])
  for third in 0..3 {
    for k in 0..16 {
      invariant every note in 0..16 * third + k {
        every lane in 0..end - start { @wanted[note][lane] == favorites.level(start + lane, note) }
      }

      @wanted[16 * third + k] = page.unpack(columns[k], third)
    }
  }

  if favorites.note_count > 48 {
    @wanted[48..].copy_from(transposed(favorites.last_rows[start..end]))
  }
}

// Any rows that are missing count as zeros.
pub inline fn transposed(rows: [[u32; 16]]) -> [[u32; 16]; 16] {
  claim rows.size <= 16 and every column in 0..16 {
    every k in 0..16 {
      result[column][k] == if k < rows.size { rows[k][column] } else { 0 }
    }
  }

  var square = [[u32(0); 16]; 16], columns = [[u32(0); 16]; 16]
  square[..rows.size].copy_from(rows)
  for column in 0..16 {
    for k in 0..16 { columns[column][k] = square[k][column] }
  }

  columns
}

simd fn Flight.set_intensities(edit self) {
  claim has_intensities(@intensities, @wanted, @note_count)

  var most = [Intensity(0); lanes]
  for note in 0..@note_count {
    invariant every k in 0..lanes { most[k] == highest(@favorite(k)[..note]) }

    for k in 0..lanes { most[k] = max(most[k], @wanted[note][k]) }
  }

  @intensities = most
}

simd fn Flight.set_residual(edit self) {
  claim has_first_residuals(@residual, @wanted, @note_count)

  var squares = [0.0; lanes]
  for note in 0..@note_count {
    for k in 0..lanes {
      level = flavor.from_hundredths(@wanted[note][k])
      squares[k] += level * level
      @residual[note][k] = F32(level)
    }
  }

  for k in 0..lanes {
    length = squares[k].sqrt()
    floor = F32(pursuit.choosing_share * length)
    @choosing_floors[k] = if length > 0.0 { floor } else { F32.infinity() }
    @topping_up_floors[k] = F32(pursuit.topping_up_share * length)
  }
}

pub fn Flight.is_choosing(self) -> Bool { @choosing_floors.any(floor => floor < F32.infinity()) }

// Takes each lane's best step from the whole stock, or ends its choosing if that's too weak.
pub simd fn Flight.choose(edit self, best: Steps, stock: Pantry, max_kinds: MaxKinds) {
  proved require best.are_stocked(stock.count()), stock.count() <= no_leaf
  proved require @keeps_to(stock.count(), max_kinds)
  proved require @is_true(stock), @truth(stock).agrees_with(best)
  proved require @has_no_faint_leaf(stock), best.are_usable(stock, @intensities)
  claim @keeps_to(stock.count(), max_kinds) and @is_true(stock) and @has_no_faint_leaf(stock)

  taken = above_floors(best, edit @choosing_floors)
  proof true_steps_are_due(@wanted, @note_count, @steps, stock, @residual, taken)
  @record(taken, max_kinds, proof_only(stock.count()))
  sparse.subtract(edit @residual, taken, stock, proof_only(@truth(stock)))
}

// Notes the steps, and lists any leaves that are new.
inline fn Flight.record(edit self, taken: Steps, max_kinds: MaxKinds, leaf_count: ProofOnly<Int>) {
  proved require taken.are_stocked(leaf_count),
    leaf_count <= no_leaf,
    @keeps_to(leaf_count, max_kinds)
  proved require every k in 0..lanes {
    if taken.scores[k] > 0.0 { @kinds[k] < max_kinds }
  }

  claim @keeps_to(leaf_count, max_kinds) and identical(@steps, old @steps + [taken])
  claim only_adds(old @chosen, @chosen, taken)

  var stepping = u64(masks.bitmask_x16(k => taken.scores[k] > 0.0))
  known = lanes_with(taken.leaves, @chosen)
  spec earlier = @steps
  prove every k in 0..lanes {
    if taken.scores[k] > 0.0 {
      has_bit(known, k) == kinds_in(steps_in(earlier, k)).has(taken.leaves[k])
    }
  } by {
    is_picked_if_listed(kinds_in(steps_in(earlier, k)), @chosen, @kinds, k, taken.leaves[k])
  }

  @steps.push(taken)
  while stepping != 0 {
    invariant every k in 0..64 {
      if has_bit(stepping, k) {
        k < lanes and taken.scores[k] > 0.0 and @kinds[k] < max_kinds
      }
    }

    invariant every k in 0..lanes {
      if has_bit(stepping, k) {
        is_listed(kinds_in(steps_in(earlier, k)), @chosen, @kinds, k)
      } else {
        is_listed(kinds_in(steps_in(@steps, k)), @chosen, @kinds, k)
      }
    }

    lane = masks.first_set_bit(stepping)
    stepping = masks.clear_first_set_bit(stepping)
    if ((known >> lane) & 1) != 0 { continue }
    list_leaf(edit @chosen, edit @kinds, lane, taken.leaves[lane])
    if @kinds[lane] == max_kinds { @choosing_floors[lane] = F32.infinity() }
  }
}

// Each leaf that's listed was there before, or is that of its lane's step.
spec fn only_adds(before: [[u32; lanes]], after: [[u32; lanes]], taken: Steps) -> Bool {
  every slot, row in after {
    every k in 0..lanes {
      row[k] == no_leaf
        or (slot < before.size and row[k] == before[slot][k])
        or (taken.scores[k] > 0.0 and row[k] == taken.leaves[k])
    }
  }
}

// Returns the steps that are above their floors, and raises the other floors to infinity.
inline fn above_floors(best: Steps, edit floors: Row) -> Steps {
  claim result.leaves == best.leaves
  claim every k in 0..lanes {
    if best.scores[k] > (old floors)[k] {
      result.scores[k] == best.scores[k] and floors[k] == (old floors)[k]
    } else {
      result.scores[k] == 0.0 and floors[k] == F32.infinity()
    }
  }

  var taken = best
  for k in 0..lanes {
    is_taken = best.scores[k] > floors[k]
    taken.scores[k] = if is_taken { best.scores[k] } else { 0.0 }
    floors[k] = if is_taken { floors[k] } else { F32.infinity() }
  }

  taken
}

// Returns a bit for each lane that has chosen its leaf already.
inline fn lanes_with(leaves: [u32; lanes], chosen: [[u32; lanes]]) -> u64 {
  claim every k in 0..lanes { has_bit(result, k) == is_among(chosen, k, leaves[k]) }

  var known: u64 = 0
  for row in chosen { known |= masks.bitmask_x16(k => row[k] == leaves[k]) }

  known
}

spec fn is_among(rows: [[u32; lanes]], lane: Lane, leaf: Int) -> Bool {
  any row in rows { row[lane] == leaf }
}

inline fn list_leaf(
  edit chosen: List<[u32; lanes]>,
  edit kinds: [u32; lanes],
  lane: Lane,
  leaf: u32,
) {
  proved require leaf != no_leaf, kinds[lane] <= chosen.size
  claim every k in 0..lanes { kinds[k] == (old kinds)[k] + Int(k == lane) }
  claim chosen.size == max(old chosen.size, kinds[lane])
  claim every slot, row in chosen {
    every k in 0..lanes {
      row[k]
        == if k == lane and slot == (old kinds)[lane] {
          leaf
        } else if slot < old chosen.size {
          (old chosen)[slot][k]
        } else {
          no_leaf
        }
    }
  }

  if kinds[lane] == chosen.size { chosen.push([no_leaf; lanes]) }
  chosen[kinds[lane]][lane] = leaf
  kinds[lane] += 1
}

// Lets the chosen leaves compete, until no lane has a score above its floor.
pub fn Flight.top_up(edit self, stock: Pantry) {
  proved require @is_true(stock)
  claim @is_true(stock)

  match @chosen.size {
    0 => {}
    1..=4 => @top_up_by<4>(stock)  // A group of 3 would get no version for AVX-512.
    5 => @top_up_by<5>(stock)
    6 => @top_up_by<6>(stock)
    else => @top_up_by<8>(stock)
  }
}

// Each lane's leaves are scored in groups of n, whose sums stay in registers.
simd fn Flight.top_up_by<n>(edit self, stock: Pantry) {
  proved require @is_true(stock), not @chosen.is_empty()
  claim @is_true(stock)

  simd512.enable()  // Left to itself, the compiler stops at AVX2, which takes twice as long.
  proof truth_is_sound(@wanted, @note_count, @steps, stock)
  groups = groups_of<n>(@chosen, stock, @note_count, proof_only(@truth(stock)))
  var last = Steps {}
  loop {
    // The last steps are already on the list, but are only subtracted as the next scores are found.
    invariant every k in 0..lanes {
      truth_after(@wanted, @note_count, @steps, stock).is_due(@residual, last, k)
    }

    spec right = truth_after(@wanted, @note_count, @steps, stock)
    best = best_of_groups(
      edit @residual,
      groups,
      last,
      @topping_up_floors,
      stock,
      proof_only(@chosen),
      proof_only(right),
    )
    if masks.bitmask_x16(k => best.scores[k] > 0.0) == 0 { return }

    proof true_steps_are_due(@wanted, @note_count, @steps, stock, @residual, best)
    proof chosen_steps_add_no_kind(@steps, best, @chosen, @kinds)
    @steps.push(best)
    last = best
  }
}

inline fn groups_of<n>(
  chosen: [[u32; lanes]],
  stock: Pantry,
  note_count: NoteCount,
  right: ProofOnly<Truth>,
) -> List<Group<n>> {
  proved require not chosen.is_empty(), right.is_about(stock), right.note_count == note_count
  claim are_groups(result, chosen, right)

  var groups = List<Group<n>>()
  for number in 0..chosen.size.ceil_div(n) {
    groups.push(
      group.of<n>(chosen[number * n..min(number * n + n, chosen.size)], stock, note_count, right)
    )
  }

  groups
}

// Takes the last steps out of the residuals, and returns the next ones.
inline fn best_of_groups<n>(
  edit residual: sparse.Residuals,
  groups: [Group<n>],
  last: Steps,
  floors: Row,
  stock: Pantry,
  chosen: ProofOnly<List<[u32; lanes]>>,
  right: ProofOnly<Truth>,
) -> Steps {
  proved require right.is_about(stock), are_groups(groups, chosen, right), last.are_chosen(chosen)
  proved require every k in 0..lanes { right.is_due(residual, last, k) }
  claim every k in 0..lanes { right.is_in(residual, k) }
  claim right.agrees_with(result) and result.are_chosen(chosen)

  // One group can subtract as it scores. With several, a step's leaf may be in any of them.
  var due = last
  if groups.size > 1 {
    sparse.subtract(edit residual, last, stock, right)
    due = Steps {}
  }

  var best = Steps { scores: floors }
  for done, one in groups {
    invariant done == 0 or every k in 0..lanes { right.is_in(residual, k) }
    invariant best.are_candidates(floors, chosen, right)

    scores = one.step_and_score(edit residual, due, right)
    for slot in 0..n { best.keep_better(one.leaves[slot], scores[slot]) }
  }

  best.drop_weak(floors)
  best
}

// This drops an empty slot's step too, so that one can't win whatever the floats do.
inline fn Steps.drop_weak(edit self, floors: Row) {
  claim every k in 0..lanes {
    if @scores[k] > 0.0 {
      @scores[k] == (old @scores)[k] and @scores[k] > floors[k] and @leaves[k] != no_leaf
    }
  }

  for k in 0..lanes {
    @scores[k] = if (@scores[k] > floors[k]) & (@leaves[k] != no_leaf) { @scores[k] } else { 0.0 }
  }
}

pub fn Flight.steps_of(self, lane: Lane) -> List<Step> {
  claim identical(result, steps_in(@steps, lane))

  var steps = List<Step>()
  for row in @steps {
    if row.scores[lane] > 0.0 {
      steps.push(Step { leaf: row.leaves[lane], score: row.scores[lane] })
    }
  }

  steps
}
