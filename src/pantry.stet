// The stock as the fast path uses it. Most teas have few of the notes, so only those are listed.
// Leaving out a note whose level is 0 changes no sum, even in its last bit.
import masks
import ./flavor { floats }
import ./intensity { Intensity, highest }
import ./page { Levels, Page }
import ./pursuit { direction_of, length_of, part_of, squares_of }

pub type NoteByte = u8 where it < page.max_notes

// Four of a leaf's notes, in order. `parts` are of its direction, and `levels` are in hundredths.
// A leaf's first quad may begin with padding, which is note 0 at a level of 0. Coming first, that
// never overwrites a real note 0.
pub data Quad { parts: [F32; 4], levels: [u16; 4], notes: [NoteByte; 4] }

const no_notes = Quad { parts: [0.0; 4], levels: [0; 4], notes: [0; 4] }

// A leaf's quads go from its start to the next leaf's. `flavors` has the levels that they list, for
// each of the 64 notes. `faintest` has, for each note, the lowest intensity of the leaves that have
// it, or the limit if none does.
pub type Pantry {
  pub readonly quads: List<Quad>,
  starts: List<u32>,
  pub readonly lengths: List<F64>,
  pub readonly intensities: List<Intensity>,
  pub readonly faintest: [Intensity; page.max_notes],
  pub readonly flavors: ProofOnly<List<List<Int>>>,
}
  claim @flavors.size == @lengths.size and @starts.size == @lengths.size + 1
  claim every leaf, levels in @flavors { identical(@lengths[leaf], length_of(levels)) }
  claim @intensities.size == @flavors.size
  claim every leaf, levels in @flavors { @intensities[leaf] == highest(levels) }
  claim @starts[0] == 0 and @starts[@lengths.size] == @quads.size
  claim every leaf in 0..@flavors.size {
    has_leaf(@quads, @starts[leaf], @starts[leaf + 1], @flavors[leaf])
  }

spec fn has_leaf(quads: [Quad], start: Int, end: Int, levels: [Int]) -> Bool {
  0 <= start <= end <= quads.size
    and lists(quads[start..end], levels)
    and has_parts(quads[start..end], length_of(levels), end - start)
}

// Apart from padding, the quads have each note that the leaf has, in order, with its level.
pub spec fn lists(quads: [Quad], levels: [Int]) -> Bool {
  levels.size == page.max_notes and lists_so_far(quads, levels, 4 * quads.size, page.max_notes)
}

pub spec fn lists_so_far(quads: [Quad], levels: [Int], places: Int, notes: Int) -> Bool {
  (every place in 0..places {
    level_at(quads, place) == 0
      or (note_at(quads, place) < notes
        and levels.get(note_at(quads, place)) == level_at(quads, place)
        and not has_note(quads, place, note_at(quads, place)))
  })
    and is_in_order(quads, places)
    and (every place in 0..places { level_at(quads, place) > 0 or note_at(quads, place) == 0 })
    and every note, level in levels {
      0 <= level < 1024 and (level == 0 or note >= notes or has_note(quads, places, note))
    }
}

pub spec fn is_in_order(quads: [Quad], places: Int) -> Bool {
  every later in 0..places {
    every place in 0..later {
      level_at(quads, place) == 0
        or (level_at(quads, later) > 0 and note_at(quads, place) < note_at(quads, later))
    }
  }
}

// The first `count` quads have the parts that go with their levels.
pub spec fn has_parts(quads: [Quad], length: F64, count: Int) -> Bool {
  every place in 0..4 * count {
    identical(part_at(quads, place), part_of(level_at(quads, place), length))
  }
}

pub spec fn part_at(quads: [Quad], place: Int) -> F32 {
  if 0 <= place < 4 * quads.size { quads[place / 4].parts[place % 4] } else { 0.0 }
}

// The note is in one of the first places.
pub spec fn has_note(quads: [Quad], places: Int, note: Int) -> Bool {
  any place in 0..places { note_at(quads, place) == note and level_at(quads, place) > 0 }
}

pub spec fn note_at(quads: [Quad], place: Int) -> Int {
  if 0 <= place < 4 * quads.size { quads[place / 4].notes[place % 4] } else { 0 }
}

pub spec fn level_at(quads: [Quad], place: Int) -> Int {
  if 0 <= place < 4 * quads.size { quads[place / 4].levels[place % 4] } else { 0 }
}

pub simd fn Pantry.of(teas: Page) -> Pantry {
  claim result.count() == teas.count()
  claim every leaf in 0..teas.count() { result.flavors[leaf] == teas.flavor(leaf) }

  var starts = List.filled(teas.count() + 1, u32(0))
  for at in 0..teas.count() {
    starts[at + 1] = starts[at] + u32(notes_in(teas.levels(at)).count_ones().ceil_div(4))
  }

  var quads = List.filled(starts[teas.count()], no_notes), lengths = List.filled(teas.count(), 0.0)
  for at in 0..teas.count() {
    invariant every leaf in 0..at {
      starts[leaf + 1] <= starts[at]
        and has_leaf(quads, starts[leaf], starts[leaf + 1], teas.flavor(leaf))
    }

    invariant every leaf in 0..at { identical(lengths[leaf], length_of(teas.flavor(leaf))) }

    lengths[at] =
      fill(edit quads[starts[at]..starts[at + 1]], teas.levels(at), proof_only(teas.flavor(at)))
  }

  intensities = List<Intensity>.filled_by(teas.count(), leaf => intensity.on_page(teas, leaf))
  Pantry {
    quads,
    starts,
    lengths,
    intensities,
    faintest: faintest_by_note(teas, intensities),
    flavors: proof_only(range_list(0, teas.count()).map(leaf => teas.flavor(leaf))),
  }
}

pub fn Pantry.append(edit self, more: Pantry) {
  claim @flavors == old @flavors + more.flavors and identical(@lengths, old @lengths + more.lengths)

  offset = u32(@quads.size)
  @starts.append(more.starts[1..].map(start => offset + start))
  @quads.extend(more.quads)
  @lengths.extend(more.lengths)
  @intensities.extend(more.intensities)
  for note in 0..page.max_notes { @faintest[note] = min(@faintest[note], more.faintest[note]) }
  @flavors = proof_only(@flavors + more.flavors)
}

inline fn faintest_by_note(teas: Page, intensities: [Intensity]) -> [Intensity; page.max_notes] {
  var faintest = [Intensity(intensity.limit); page.max_notes]
  for leaf, own in intensities {
    levels = teas.levels(leaf)
    for row in 0..4 {
      for k in 0..16 {
        so_far = faintest[16 * row + k]
        faintest[16 * row + k] = if levels[row][k] > 0 { min(so_far, own) } else { so_far }
      }
    }
  }

  faintest
}

// Lists one leaf, and returns its length.
inline fn fill(edit quads: [Quad], levels: Levels, listed: ProofOnly<List<Int>>) -> F64 {
  proved require are_same(levels, listed)
  claim lists(quads, listed) and has_parts(quads, result, quads.size)
  claim identical(result, length_of(listed))

  length = list_notes(edit quads, levels, listed).sqrt()
  for at in 0..quads.size { quads[at].parts = parts_for(quads[at].levels, length) }

  length
}

spec fn are_parts(parts: [F32; 4], levels: [u16; 4], length: F64) -> Bool {
  every k in 0..4 {
    levels[k] >= 1024 or identical(parts[k], part_of(levels[k], length))
  }
}

inline fn parts_for(levels: [u16; 4], length: F64) -> [F32; 4] {
  claim are_parts(result, levels, length)

  prove every k in 0..4 {
    levels[k] >= 1024 or identical(flavor.from_hundredths(levels[k]), flavor.as_float(levels[k]))
  } by {
    flavor.needs_no_division(levels[k])
  }

  var parts = [F32(0); 4]
  for k in 0..4 {
    part = F32(flavor.from_hundredths(levels[k]) / length)
    parts[k] = if levels[k] == 0 { 0.0 } else { part }
  }

  parts
}

spec fn are_same(levels: Levels, listed: [Int]) -> Bool {
  listed.size == page.max_notes
    and every note, level in listed { level == levels[note / 16][note % 16] and level < 1024 }
}

// Returns the sum of the levels' squares.
inline fn list_notes(edit quads: [Quad], levels: Levels, listed: ProofOnly<List<Int>>) -> F64 {
  proved require are_same(levels, listed)
  claim lists(quads, listed) and identical(result, squares_of(floats(listed), listed.size))

  var notes = notes_in(levels), squares = 0.0
  spec var done = 0
  quads.fill(no_notes)
  for place in 4 * quads.size - notes.count_ones()..4 * quads.size {
    invariant notes.count_ones() == 4 * quads.size - place
    invariant every k in 0..64 { has_bit(notes, k) == (k >= done and listed[k] != 0) }
    invariant lists_so_far(quads, listed, place, done)
    invariant 0 <= done <= 64 and identical(squares, squares_of(floats(listed), done))

    spec earlier = quads
    note = masks.first_set_bit(notes)
    proof one_bit_fewer(notes)
    notes = masks.clear_first_set_bit(notes)
    level = levels[note / 16][note % 16]
    put(edit quads, place, u8(note), u16(level))
    squares += flavor.from_hundredths(level) * flavor.from_hundredths(level)
    proof one_more_note(earlier, quads, listed, place, done, note)
    proof zeros_add_no_length(listed, done, note)
    proof flavor.needs_no_division(level)
    spec done = note + 1
  }

  proof zeros_add_no_length(listed, done, listed.size)
  squares
}

inline fn put(edit quads: [Quad], place: Int, note: NoteByte, level: u16) {
  require place >= 0

  claim is_put(old quads, quads, place, note, level)

  quads[place / 4].notes[place % 4] = note
  quads[place / 4].levels[place % 4] = level
}

spec fn is_put(earlier: [Quad], quads: [Quad], place: Int, note: Int, level: Int) -> Bool {
  place >= 0
    and note_at(quads, place) == note
    and level_at(quads, place) == level
    and every other in 0..place {
      note_at(quads, other) == note_at(earlier, other)
        and level_at(quads, other) == level_at(earlier, other)
    }
}

proof fn one_more_note(
  earlier: [Quad],
  quads: [Quad],
  listed: [Int],
  place: Int,
  done: Int,
  note: Int,
) {
  require lists_so_far(earlier, listed, place, done), 0 <= done <= note < listed.size
  require listed[note] > 0, every k in done..note { listed[k] == 0 }
  require is_put(earlier, quads, place, note, listed[note])

  claim lists_so_far(quads, listed, place + 1, note + 1)
}

proof fn zeros_add_no_length(levels: [Int], start: Int, end: Int) {
  require 0 <= start <= end <= levels.size, every note in start..end { levels[note] == 0 }

  claim identical(squares_of(floats(levels), end), squares_of(floats(levels), start))

  if start < end {
    zeros_add_no_length(levels, start, end - 1)
    zero = floats(levels)[end - 1]
    flavor.zero_adds_nothing(squares_of(floats(levels), end - 1), zero * zero)
  }
}

proof fn one_bit_fewer(mask: u64) {
  claim if mask != 0 {
    masks.clear_first_set_bit(mask).count_ones() == mask.count_ones() - 1
  }
}

inline fn notes_in(levels: Levels) -> u64 {
  claim every note in 0..64 { has_bit(result, note) == (levels[note / 16][note % 16] != 0) }

  var notes: u64 = 0
  for row in 0..4 {
    invariant every note in 0..64 {
      has_bit(notes, note) == (note < 16 * row and levels[note / 16][note % 16] != 0)
    }

    notes |= u64(masks.bitmask_x16(k => levels[row][k] != 0)) << (16 * row)
  }

  notes
}

// No leaf has any note past these.
pub spec fn Pantry.stays_within(self, note_count: Int) -> Bool {
  every levels in @flavors {
    every note, level in levels { note < note_count or level == 0 }
  }
}

pub spec fn Pantry.directions(self, note_count: Int) -> [List<F32>] {
  @flavors.map(levels => direction_of(levels[..note_count.clamp(0, levels.size)]))
}

// The quads have the direction's parts in order, apart from some that are 0.
pub spec fn is_sparse(quads: [Quad], direction: [F32]) -> Bool {
  is_in_order(quads, 4 * quads.size)
    and (every place in 0..4 * quads.size {
      note = note_at(quads, place)
      note < direction.size
        and if level_at(quads, place) == 0 {
          part_at(quads, place) == 0.0
        } else {
          identical(part_at(quads, place), direction[note])
        }
    })
    and every note, part in direction { part == 0.0 or has_note(quads, 4 * quads.size, note) }
}

// Returns true if no leaf has a note past these.
pub fn Pantry.fits(self, note_count: Size) -> Bool {
  claim if result { @stays_within(note_count) }

  if not @quads.all(quad => quad.notes[3] < note_count) { return false }
  prove every leaf, levels in @flavors {
    every note, level in levels { note < note_count or level == 0 }
  } by {
    last_notes_are_highest(@quads[@starts[leaf]..@starts[leaf + 1]], levels, note_count)
  }

  true
}

proof fn last_notes_are_highest(quads: [Quad], levels: [Int], note_count: Int) {
  require lists(quads, levels), every quad in quads { quad.notes[3] < note_count }

  claim every note, level in levels { note < note_count or level == 0 }
}

// This is `leaf`, with a claim in the search's terms.
pub inline fn Pantry.sparse_direction(self, leaf: Size, note_count: ProofOnly<Int>) -> [Quad] {
  proved require 1 <= note_count <= page.max_notes, @stays_within(note_count)
  claim leaf < @flavors.size and is_sparse(result, @directions(note_count)[leaf])

  quads = @leaf(leaf)
  proof lists_the_direction(quads, @flavors[leaf], note_count)
  quads
}

proof fn lists_the_direction(quads: [Quad], levels: [Int], note_count: Int) {
  require lists(quads, levels), has_parts(quads, length_of(levels), quads.size)
  require 1 <= note_count <= levels.size,
    every note, level in levels { note < note_count or level == 0 }

  claim is_sparse(quads, direction_of(levels[..note_count]))
  claim identical(length_of(levels[..note_count]), length_of(levels))

  zeros_add_no_length(levels, note_count, levels.size)
  prove every count in 0..note_count + 1 {
    identical(squares_of(floats(levels[..note_count]), count), squares_of(floats(levels), count))
  }
}

pub fn Pantry.count(self) -> Size { @lengths.size }

pub inline fn Pantry.leaf(self, leaf: Size) -> [Quad] {
  claim leaf < @flavors.size and lists(result, @flavors[leaf])
  claim has_parts(result, length_of(@flavors[leaf]), result.size)

  @quads[@starts[leaf]..@starts[leaf + 1]]
}

pub inline fn Pantry.prefetch(self, leaf: Size) {
  @quads.prefetch(@starts[leaf])
  @quads.prefetch(Int(@starts[leaf]) + 2)
}

pub fn Pantry.direction(self, leaf: Size, note_count: page.NoteCount) -> List<F32> {
  claim if @stays_within(note_count) {
    leaf < @flavors.size and identical(result, @directions(note_count)[leaf])
  }

  quads = @leaf(leaf)
  spec levels = @flavors[leaf]
  var parts = List.filled(note_count, F32(0))
  for place in 0..4 * quads.size {
    invariant every note, part in parts {
      identical(
        part,
        if has_note(quads, place, note) { part_of(levels[note], length_of(levels)) } else { 0.0 },
      )
    }

    parts[quads[place / 4].notes[place % 4]] = quads[place / 4].parts[place % 4]
  }

  proof if @stays_within(note_count) { lists_the_direction(quads, levels, note_count) }
  parts
}
