// Reads the rows of a sheet quickly, as long as each is on a line of its own and has no mistake.
// Otherwise it gives up, and leaves the whole file to sheet.stet, which says what's right.
import csv
import masks
import parallel
import unicode
import ./naming { is_printable_ascii }
import ./page { Levels, Note, NoteCount, Page }
import ./sheet

// `places` has each column's position among the notes.
pub type Layout { pub readonly note_count: NoteCount, places: List<Note>, is_in_order: Bool }

// Names that count as the same have the same hash.
pub data Skimmed { page: Page, name_hashes: List<u64> }

// Returns none if there are too many notes for a page.
pub fn Layout.of(note_count: Size, places: [Int]) -> Layout? {
  Layout {
    note_count: try NoteCount.of(note_count),
    places: places.map(place => Note.of(place) else panic("a column is one of the notes")),
    is_in_order: places == List.filled_by(note_count, note => note)[..],
  }
}

// The last four bytes of each cell of a row, with room for a block of commas past the last note.
type Tails = [u32; 2 * page.max_notes + 16]

const blank_tail: u32 = u32(',') << 24

// `text` is whole lines from below the header.
pub simd fn rows(text: [u8], layout: Layout) -> Skimmed? {
  room = line_count(text)
  var found = Skimmed { page: Page.new(layout.note_count, room), name_hashes: [] }
  found.name_hashes.reserve_exact(room)

  var tails = [blank_tail; 2 * page.max_notes + 16], placed = [blank_tail; page.max_notes]
  var levels = [[u32(0); 16]; 4], at: Size = 0
  while at < text.size {
    if find_name(text, at) is some((name, comma))
        and find_tails(text, comma, layout.places.size, edit tails) is some(next_line) {
      if not layout.is_in_order {
        for column, note in layout.places { placed[note] = tails[column] }
      }

      in_order = if layout.is_in_order { tails[..page.max_notes] } else { placed[..] }
      if read_levels(in_order, layout.note_count, edit levels) and found.add(name, levels) {
        at = next_line
        continue
      }
    }

    end = min(at + text[at..].find_or_end('\n') + 1, text.size)
    if not found.add_any_line(text[at..end], layout) { return none }
    at = end
  }

  found
}

inline fn line_count(text: [u8]) -> Size {
  var count: Size = 1, at: Size = 0
  while at + 64 <= text.size {
    count += masks.bitmask_x64(k => text[at + k] == '\n').count_ones()
    at += 64
  }

  count + text[at..].count(byte => byte == '\n')
}

const name_stops = ascii_set(",\"\r\n")
const quoted_name_stops = ascii_set("\"\n")

// Returns the line's first cell and where the comma after it is, unless it has a quote inside it.
inline fn find_name(text: [u8], at: Size) -> ([u8], Size)? {
  is_quoted = text[at] == '"'
  start = at + Int(is_quoted)
  rest = text[start..]
  size = try if is_quoted { rest.find_in(quoted_name_stops) } else { rest.find_in(name_stops) }
  comma = start + size + Int(is_quoted)
  if (is_quoted and rest[size] != '"') or text.get(comma) != ',' { return none }
  (rest[..size], comma)
}

// Collects the cells after the comma at `first`, and returns where the next line starts. Returns
// none unless there are `count` cells of up to four bytes, or if they're near an end of the text.
inline fn find_tails(text: [u8], first: Size, count: Size, edit tails: Tails) -> Size? {
  var at = first + 1, found: Size = 0, open_cell = 0
  while 4 <= at and at + 65 <= text.size and found <= page.max_notes {
    window = text[at - 4..at + 65]
    var ends = masks.bitmask_x64(k => window[4 + k] == ',')
    stop =
      masks.first_set_bit(masks.bitmask_x64(k => (window[4 + k] == '\n') | (window[4 + k] == '\r')))

    var inside = ~ends
    if stop < 64 {
      before_stop = (u64(1) << stop) - 1
      inside &= before_stop
      ends = (ends & before_stop) | (u64(1) << stop)
    }

    pairs = inside & (inside >> 1)
    if (pairs & (pairs >> 2) & (inside >> 4)) != 0 { return none }
    if open_cell + masks.first_set_bit(ends) > 4 { return none }
    open_cell = ends.leading_zeros()

    // Taking eight at a time, needed or not, costs less than a branch for each.
    total = found + ends.count_ones()
    while found < total {
      edit eight = tails[found..found + 8]
      for k in 0..8 {
        eight[k] = window.load_le32(masks.first_set_bit(ends))
        ends = masks.clear_first_set_bit(ends)
      }

      found += 8
    }

    found = total
    if stop < 64 {
      last = stop + Int(window[4 + stop] == '\r')
      return if found == count and window[4 + last] == '\n' { at + last + 1 } else { none }
    }

    at += 64
  }

  none
}

// Each cell is first filled out to the form 7.25.
const zero = "0.00".bytes.load_le32(0)
const no_fraction = "\0.00".bytes.load_le32(0)
const last_zero = "\0\0\u{0}0".bytes.load_le32(0)
const ten = ",10\0".bytes.load_le32(0)

// Reads cells of the usual forms: blank, 7, 7.5, 7.25 and 10. Returns false if there's another.
inline fn read_levels(tails: [u32], note_count: NoteCount, edit levels: Levels) -> Bool {
  require tails.size == page.max_notes

  var faults = [u32(0); 16]
  for row in 0..4 {
    if row * 16 >= note_count { break }
    left = u32(note_count - row * 16)
    for k in 0..16 {
      tail = tails[row * 16 + k]
      is_ten = (u32(k) < left) & ((tail >> 8) == ten)
      var full = tail
      full = if (tail & 0xff_00ff) == 0x2e_002c { (tail >> 8) | last_zero } else { full }
      full = if (tail & 0xff_0000) == 0x2c_0000 { (tail >> 24) | no_fraction } else { full }
      full = if ((tail >> 24) == ',') | (u32(k) >= left) | is_ten { zero } else { full }

      // Adding 6 to a byte that's over 9 carries into its upper half.
      digits = full ^ zero
      faults[k] |= (digits | ((digits & 0x0f0f_000f) + 0x0606_0006)) & 0xf0f0_fff0
      level = 100 * (digits & 15) + 10 * ((digits >> 16) & 15) + ((digits >> 24) & 15)
      levels[row][k] = if is_ten { 1000 } else { level }
    }
  }

  masks.bitmask_x16(k => faults[k] != 0) == 0
}

// Returns false if the cell isn't a name.
inline fn Skimmed.add(edit self, cell: [u8], levels: Levels) -> Bool {
  if is_printable_ascii(cell)
      and not cell.is_empty()
      and cell[0] > ' '
      and cell[cell.size - 1] > ' ' {
    @name_hashes.push(hash(cell, ascii_case_bits))
    @page.add(cell, levels)
    return true
  }

  @add_any_name(cell, levels)
}

fn Skimmed.add_any_name(edit self, cell: [u8], levels: Levels) -> Bool {
  text = cell.utf8() else return false
  key = naming.key(text)
  if key.is_empty() { return false }

  @name_hashes.push(hash(key, if key.is_ascii() { ascii_case_bits } else { 0 }))
  @page.add(unicode.trim(text), levels)
  true
}

// Returns false if the line isn't a whole row, or has a mistake.
fn Skimmed.add_any_line(edit self, line: [u8], layout: Layout) -> Bool {
  var reader = csv.reader_with_blank_lines(line.utf8() else return false, ',')
  _ = reader.next() catch _ { return false }
  if reader.row.all(cell => cell.is_blank()) { return true }
  if reader.row.size != layout.places.size + 1 { return false }

  var levels = [[u32(0); 16]; 4]
  for column, note in layout.places {
    level = sheet.read_level(reader.row[column + 1]) else return false
    levels[note / 16][note % 16] = u32(level.units)
  }

  @add(reader.row[0], levels)
}

// Setting these makes ASCII letters lower case.
const ascii_case_bits: u64 = 0x2020_2020_2020_2020

inline fn hash(key: [u8], ignored_bits: u64) -> u64 {
  var state = u64(key.size), at: Size = 0
  while at + 8 <= key.size {
    state = stir(state ^ (key.load_le64(at) | ignored_bits))
    at += 8
  }

  stir(stir(state ^ (key[at..].load_le64_padded() | ignored_bits)))
}

inline fn stir(n: u64) -> u64 {
  product = n *% 0x9e37_79b9_7f4a_7c15
  product ^ (product >> 32)
}

// Returns false only if no name is listed twice. The hashes are dealt into groups, so that each
// core has a table of its own that stays in its cache.
pub fn may_repeat_a_name(name_hashes: [List<u64>]) -> Bool {
  count = name_hashes.sum(piece => piece.size)
  group_count = if count < 8192 { 1 } else { 16 }
  parallel
    .filled_by(group_count, group => has_repeat(name_hashes, u64(group_count - 1), u64(group)))
    .has(true)
}

// Looks at the hashes whose low bits are `group`.
simd fn has_repeat(name_hashes: [List<u64>], low_bits: u64, group: u64) -> Bool {
  var count = 0
  for piece in name_hashes {
    for name_hash in piece { count += Int((name_hash & low_bits) == group) }
  }

  var slots = List.filled(2 * count + 1, u64(0))
  for piece in name_hashes {
    for block in piece.chunks(64) {
      var members: u64 = 0
      if block.size == 64 {
        members = masks.bitmask_x64(k => (block[k] & low_bits) == group)
      } else {
        for k, name_hash in block { members |= u64(Int((name_hash & low_bits) == group)) << k }
      }

      while members != 0 {
        if not insert(edit slots, block[masks.first_set_bit(members)] | 1) { return true }
        members = masks.clear_first_set_bit(members)
      }
    }
  }

  false
}

// Returns false if the key was there already. An empty slot is 0.
inline fn insert(edit slots: [u64], key: u64) -> Bool {
  var slot = Int(key.mul_high(u64(slots.size)))
  while slots[slot] != 0 {
    if slots[slot] == key { return false }
    slot = if slot + 1 == slots.size { 0 } else { slot + 1 }
  }

  slots[slot] = key
  true
}
