// Reads a sheet into pages on all cores. This reports no mistakes: if anything is amiss it returns
// none, and the caller reads the file the plain way.
import cores
import io
import ./page { Page }
import ./sheet
import ./skim { Layout }

// What a sheet's teas are kept in. Each page is turned into one, and those are joined in order.
pub trait Store {
  of(take teas: Page) -> Self
  append(edit self, take more: Self)
}

pub data Loaded<S> { notes: List<Text>, teas: S }

type GaveUp {}

// A core reads this many bytes at a time, which stay in its cache while it skims them.
const piece_size = 128 * 1024

// `known_notes` are the stock's, if this is a sheet of favorites. A pipe is left untouched, since
// it couldn't be read again.
pub fn file<S: Store + Copy + Owned>(path: Path, known_notes: [Text]?) -> Loaded<S>? {
  {
    if io.stat(path)?.kind != :file { return none }
    opened = io.open(path)
    opened.fail_if_changed(() => {
      in_pieces<S>(opened.size(), piece_size, known_notes, (at, size) => {
        (opened.read_exact(at, size) catch _ { none }) else fail GaveUp {}
      })
    })
  } catch _ {
    none
  }
}

pub fn text<S: Store + Copy + Owned>(whole: [u8], known_notes: [Text]?) -> Loaded<S>? {
  in_pieces<S>(whole.size, piece_size, known_notes, (at, size) => copy whole[at..at + size])
}

fn in_pieces<S: Store + Copy + Owned>(
  file_size: Size,
  step: Size,
  known_notes: [Text]?,
  bytes_at: concurrent fn(Size, Size) -> List<u8> fails GaveUp,
) -> Loaded<S>? {
  require step > 0

  if file_size == 0 { return none }
  header = to_end_of_line(0, 1, file_size, bytes_at) catch _ { return none }
  columns = sheet.read_stock(try header.utf8()).notes catch _ { return none }
  notes: List<Text> = known_notes else columns
  places = sheet.find_places(columns, notes, 1) catch _ { return none }
  layout = try Layout.of(notes.size, places)

  // A piece has the lines that start in it, so it looks at the byte before it too.
  starts =
    List<Size>.filled_by((file_size - header.size).ceil_div(step), n => header.size + n * step)
  (teas, name_hashes) = cores.fold(
    starts,
    :in_order,
    (S.of(Page.new(layout.note_count, 0)), List<List<u64>>()),
    start => {
      bytes = to_end_of_line(start - 1, min(start + step, file_size), file_size, bytes_at)
      lines = bytes[min(bytes.find_or_end('\n') + 1, bytes.size)..]
      found = skim.rows(lines, layout) else fail GaveUp {}
      (S.of(take found.page), take found.name_hashes)
    },
    (edit all, take piece) => {
      all.0.append(take piece.0)
      all.1.push(take piece.1)
    },
  ) catch _ {
    return none
  }

  if skim.may_repeat_a_name(name_hashes) { none } else { Loaded { notes, teas } }
}

// Returns the bytes from `start` to `end`, and the rest of the line that the last of them is in.
// If they're all in the middle of one line, a piece has no use for it, so that isn't read.
fn to_end_of_line(
  start: Size,
  end: Size,
  file_size: Size,
  bytes_at: concurrent fn(Size, Size) -> List<u8> fails GaveUp,
) -> List<u8> {
  require start < end <= file_size

  var extra = 1024
  loop {
    size = min(end + extra, file_size) - start
    var bytes = bytes_at(start, size)
    last = end - start - 1
    if start > 0 and not bytes[..last].has('\n') { return [] }
    if bytes[last..].find('\n') is some(line_end) {
      bytes.truncate(last + line_end + 1)
      return bytes
    }

    if start + size == file_size { return bytes }
    extra *= 4
  }
}
