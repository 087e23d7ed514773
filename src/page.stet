// Teas packed tightly, as the fast path of `find` keeps them. A sheet is a list of pages.
import ./flavor { Tea }

// A sheet with more notes than this takes the general path. It's the size of the largest table
// that one vector instruction can look things up in.
pub const max_notes = 64

pub type NoteCount = Int where 1 <= it <= max_notes
pub type Note = Int where 0 <= it < max_notes

// A tea's levels in hundredths, 16 notes to a row. Those past the last note are 0.
pub type Levels = [[u32; 16]; 4]

// Three rows of levels, in 10 bits each.
pub type Packed = [u32; 16]

// `first_rows` has each tea's first 48 notes, and `last_rows` is empty unless there are more.
pub type Page {
  pub readonly note_count: NoteCount,
  pub readonly names: List<u8> = [],
  name_ends: List<Size> = [],
  pub readonly first_rows: List<Packed> = [],
  pub readonly last_rows: List<Packed> = [],
}
  claim every row in @last_rows {
    every k in 0..16 { row[k] < 1024 }
  }

// A tea's level of one note, in hundredths.
pub spec fn Page.level(self, at: Int, note: Note) -> Int {
  if note >= 48 {
    return if @note_count > 48 and @last_rows.get(at) is some(row) { row[note - 48] } else { 0 }
  }

  row = @first_rows.get(at) else return 0
  (row[note % 16] >> (10 * (note / 16))) & 1023
}

pub spec fn Page.flavor(self, at: Int) -> [Int] {
  range_list(0, max_notes).map(note => @level(at, note))
}

pub fn Page.new(note_count: NoteCount, room: Size) -> Page {
  var page = Page { note_count }
  page.name_ends.reserve_exact(room)
  page.first_rows.reserve_exact(room)
  if note_count > 48 { page.last_rows.reserve_exact(room) }
  page
}

pub fn Page.of(teas: [Tea], note_count: NoteCount) -> Page {
  claim result.count() == teas.size

  var page = Page.new(note_count, teas.size)
  for tea in teas {
    var levels = [[u32(0); 16]; 4]
    for note, level in tea.levels { levels[note / 16][note % 16] = u32(level.units) }
    page.add(tea.name, levels)
  }

  page
}

pub inline fn Page.add(edit self, name: [u8], levels: Levels) {
  var packed = [u32(0); 16]
  for k in 0..16 {
    packed[k] =
      (levels[0][k] & 1023) | ((levels[1][k] & 1023) << 10) | ((levels[2][k] & 1023) << 20)
  }

  @first_rows.push(packed)
  if @note_count > 48 { @last_rows.push(unpack(levels[3], 0)) }
  @names.extend(name)
  @name_ends.push(@names.size)
}

pub fn Page.shrink_to_fit(edit self) { @names.shrink_to_fit() }

pub fn Page.count(self) -> Size { @name_ends.size }

pub inline fn Page.name(self, at: Size) -> [u8] { @names_of(at, at + 1) }

// Returns the names of the teas from `start` to `end`, with nothing between them.
pub inline fn Page.names_of(self, start: Size, end: Size) -> [u8] {
  @names[if start == 0 { 0 } else { @name_ends[start - 1] }..@name_ends[end - 1]]
}

// Returns one of the three rows that are packed together.
pub inline fn unpack(packed: Packed, third: Int) -> [u32; 16] {
  require 0 <= third < 3

  claim every k in 0..16 { result[k] == (packed[k] >> (10 * third)) & 1023 }

  var row = [u32(0); 16]
  for k in 0..16 { row[k] = (packed[k] >> (10 * third)) & 1023 }
  row
}

pub inline fn Page.levels(self, at: Size) -> Levels {
  claim every note in 0..max_notes {
    result[note / 16][note % 16] == @level(at, note) and @level(at, note) < 1024
  }

  first = @first_rows[at]
  last = if @note_count > 48 { @last_rows[at] } else { [u32(0); 16] }
  [unpack(first, 0), unpack(first, 1), unpack(first, 2), last]
}
