// The stock as the fast path uses it. Most teas have few of the notes, so only those are listed.
// Leaving out a note whose level is 0 changes no sum, even in its last bit.
import masks
import ./flavor
import ./page { Levels, Page }

pub type NoteByte = u8 where it < page.max_notes

// Four of a leaf's notes, in order. `parts` are of its direction, and `levels` are in hundredths.
// A leaf's first quad may begin with padding, which is note 0 at a level of 0. Coming first, that
// never overwrites a real note 0.
pub data Quad { parts: [F32; 4], levels: [u16; 4], notes: [NoteByte; 4] }

const no_notes = Quad { parts: [0.0; 4], levels: [0; 4], notes: [0; 4] }

// A leaf's quads go from its start to the next leaf's.
pub type Pantry {
  pub readonly quads: List<Quad>,
  starts: List<u32>,
  pub readonly lengths: List<F64>,
}

pub simd fn Pantry.of(teas: Page) -> Pantry {
  claim result.count() == teas.count()

  var starts = List.filled(teas.count() + 1, u32(0))
  for at in 0..teas.count() {
    starts[at + 1] = starts[at] + u32(notes_in(teas.levels(at)).count_ones().ceil_div(4))
  }

  var quads = List.filled(starts[teas.count()], no_notes)
  lengths = fill(edit quads, teas)
  Pantry { quads, starts, lengths }
}

pub fn Pantry.append(edit self, more: Pantry) {
  offset = u32(@quads.size)
  for start in more.starts[1..] { @starts.push(offset + start) }
  @quads.extend(more.quads)
  @lengths.extend(more.lengths)
}

// Returns each leaf's length.
simd fn fill(edit quads: [Quad], teas: Page) -> List<F64> {
  var lengths = List.filled(teas.count(), 0.0), start: Size = 0
  for at, edit length in lengths {
    levels = teas.levels(at)
    var notes = notes_in(levels), squares = 0.0
    end = start + notes.count_ones().ceil_div(4)
    for place in 4 * end - notes.count_ones()..4 * end {
      note = masks.first_set_bit(notes)
      notes = masks.clear_first_set_bit(notes)
      level = levels[note / 16][note % 16]
      quads[place / 4].notes[place % 4] = u8(note)
      quads[place / 4].levels[place % 4] = u16(level)
      squares += flavor.from_hundredths(level) * flavor.from_hundredths(level)
    }

    length = squares.sqrt()
    for edit quad in quads[start..end] {
      for k in 0..4 {
        quad.parts[k] = F32(flavor.from_hundredths(quad.levels[k]) / length)
      }
    }

    start = end
  }

  lengths
}

inline fn notes_in(levels: Levels) -> u64 {
  var notes: u64 = 0
  for row in 0..4 {
    notes |= u64(masks.bitmask_x16(k => levels[row][k] != 0)) << (16 * row)
  }

  notes
}

pub fn Pantry.count(self) -> Size { @lengths.size }

pub inline fn Pantry.leaf(self, leaf: Size) -> [Quad] { @quads[@starts[leaf]..@starts[leaf + 1]] }

pub inline fn Pantry.prefetch(self, leaf: Size) {
  @quads.prefetch(@starts[leaf])
  @quads.prefetch(Int(@starts[leaf]) + 2)
}

pub fn Pantry.direction(self, leaf: Size, note_count: Size) -> List<F32> {
  var parts = List.filled(note_count, F32(0))
  for quad in @leaf(leaf) {
    for k in 0..4 { parts[quad.notes[k]] = quad.parts[k] }
  }

  parts
}
