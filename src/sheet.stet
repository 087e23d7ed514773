// Reads tasting sheets. A sheet is a CSV file with a row for each tea. Its first column is "name",
// and each of the others is a flavor note.
import csv
import unicode
import ./flavor { Level, Tea }
import ./naming

pub data Sheet { notes: List<Text>, teas: List<Tea> }
pub data Invalid { line: Int, message: Text }

pub fn read_stock(text: Str) -> Sheet { read_sheet(text, none) }

// For favorites, `known_notes` are the stock's. The levels come back in that order, and a note that
// the sheet leaves out is 0.
pub fn read_sheet(text: Str, known_notes: [Text]?) -> Sheet {
  var reader = at_header(text)
  columns = read_header(reader.row, reader.line)
  notes: List<Text> = known_notes else columns
  places = find_places(columns, notes, reader.line)

  var teas = List<Tea>(), names = Set<Text>()
  while next_row(edit reader) {
    (row, line) = (reader.row[..], reader.line)
    check_width(row, columns.size + 1, line)
    name = read_name(row[0], "tea", edit names, line)
    var levels = List<Level>.filled(notes.size, 0)
    for column, cell in row[1..] {
      levels[places[column]] = read_level(cell) else fail Invalid {
        line,
        message: "{columns[column]} is \"{cell}\", which isn't a number from 0 to 10",
      }
    }

    teas.push(Tea { name, levels })
  }

  Sheet { notes, teas }
}

// Returns a reader whose current row is the header.
pub fn at_header(text: Str) -> csv.Reader {
  var reader = csv.reader(text, ',')
  if not next_row(edit reader) { fail Invalid { line: 1, message: "the file is empty" } }
  reader
}

pub fn check_width(row: [Text], width: Int, line: Int) {
  if row.size != width {
    fail Invalid { line, message: "expected {width} cells, but found {row.size}" }
  }
}

// Skips rows of blank cells, since spreadsheets write an empty row as commas.
pub fn next_row(edit reader: csv.Reader) -> Bool {
  loop {
    has_row = reader.next() catch e { fail Invalid { line: e.line, message: "{e.kind.message()}" } }
    if not has_row { return false }
    if reader.row.any(cell => not cell.is_blank()) { return true }
  }
}

// Returns the names of the notes.
fn read_header(row: [Text], line: Int) -> List<Text> {
  if row.size < 2 or naming.key(row[0]) != "name" {
    fail Invalid { line, message: "expected a header such as name,malt,smoke" }
  }

  var seen = Set<Text>()
  row[1..].map(cell => read_name(cell, "note", edit seen, line))
}

// Returns the position of each column among the notes.
pub fn find_places(columns: [Text], notes: [Text], line: Int) -> List<Int> {
  var places = Map<Text, Int>()
  for place, note in notes { places[naming.key(note)] = place }

  columns.map(column => {
    places.get(naming.key(column))
      else fail Invalid { line, message: "the stock file has no note called \"{column}\"" }
  })
}

pub fn read_name(cell: Str, what: Str, edit seen: Set<Text>, line: Int) -> Text {
  (name, key) = (unicode.trim(cell), naming.key(cell))
  if key.is_empty() { fail Invalid { line, message: "a {what} has no name" } }
  if not seen.add(key) {
    fail Invalid { line, message: "the {what} \"{name}\" is listed twice" }
  }

  name
}

pub fn read_level(cell: Str) -> Level? {
  if cell.is_blank() { return 0 }
  flavor.to_level(try cell.trim().to_float())
}
