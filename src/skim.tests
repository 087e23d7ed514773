import random
import ./flavor { Tea }
import ./samples { teas_on }

const usual_cells: List<Text> = ["", "0", "7", "10", "0.5", "9.9", "0.00", "0.01", "7.25", "9.99"]

const odd_cells: List<Text> = [
  "10.00", "10.0", "3.335", " 2", ".55", "07", "1e0", "\"4\"", "5.", "-0",
]

const bad_cells: List<Text> = [
  "11", "17.25", "110", "-1", "1.:", ":", "1./0", "x", "1,1", "1\r", "\"", "é", "1\n", "1..5",
]

const odd_names: List<Text> = [
  "Thé",
  " Tea ",
  "\"A, b\"",
  "\"A \"\"b\"\"\"",
  "\u{feff}",
  "\u{feff}A",
  "",
  " ",
  "A\"b",
  "\"A\nb\"",
  "A\u{b}",
  "\"A\"b",
  "tea 1",
  "TEA 2 ",
  "\u{212a}",
  "k",
  "A\rb",
  "\"A\rb\"",
  "THE\u{301}",
]

fn pick(edit rng: random.Rng, texts: [Text]) -> Text { texts[rng.below(texts.size)] }

// Returns what's found, if the rows are read without giving up.
fn skimmed(body: Str, note_count: Size, places: [Int]) -> List<Tea>? {
  found = try rows(body, Layout.of(note_count, places) else panic("few enough notes"))
  if may_repeat_a_name([found.name_hashes]) { none } else { teas_on(found.page) }
}

fn read_plainly(body: Str, note_count: Size, places: [Int]) -> List<Tea>? {
  header = places.map(place => "n{place}").join(",")
  notes = List.filled_by(note_count, note => "n{note}")
  sheet.read_sheet("name,{header}\n{body}", notes).teas catch _ { none }
}

// The last lines of a text are never read by the vector code, so this goes after those to be tried.
const padding = "\n".repeat(65)

test "the rows are those that the plain reader finds" (seed: u32, note_count: NoteCount) {
  var rng = random.new(seed)
  var places = List.filled_by(note_count, note => note)
  if rng.chance(0.5) { places = rng.sample(places, 1 + rng.below(note_count)) }

  var body = ""
  for number in 0..3 {
    var cells = places.map(_ => pick(edit rng, usual_cells))
    if rng.chance(0.2) { cells[rng.below(cells.size)] = pick(edit rng, odd_cells) }
    if rng.chance(0.1) { cells[rng.below(cells.size)] = pick(edit rng, bad_cells) }
    name = if rng.chance(0.2) { pick(edit rng, odd_names) } else { "Tea {number}" }
    body.add("{name},{cells.join(",")}{pick(edit rng, ["\n", "\r\n", "\n,\n"])}")
  }

  trace(body)
  found = skimmed(body + padding, note_count, places)
  expected = read_plainly(body, note_count, places)
  expect found == expected or (found is none and body.contains("A\nb"))
}

test "a cell reads the same wherever it falls in a block" {
  cell = each(usual_cells + odd_cells + bad_cells)
  for blanks in 57..=63 {
    body = "Assam,1{",".repeat(blanks)}{cell}\n{padding}"
    places = List.filled_by(blanks + 1, note => note)
    expect skimmed(body, blanks + 1, places) == read_plainly(body, blanks + 1, places)
  }
}

test "a name that's listed twice is noticed, however it's written" {
  (first, second) =
    each(("Assam lot 1", " ASSAM LOT 1"), ("Thé", "THE\u{301}"), ("\u{212a}", "k"), ("\"A\"", "a"))
  expect skimmed("{first},1\n{second},2\n{padding}", 1, [0]) is none
  expect skimmed("{first},1\n{second}x,2\n{padding}", 1, [0]) is not none
}

test "bytes that aren't UTF-8 are left to the plain reader" {
  var text = copy "Assam,1\n{padding}".bytes
  text[each(0, 2, 6)] = 0xff
  expect rows(text, Layout.of(1, [0]) else panic("one note")) is none
}

test "a printable ASCII name's key is just its lower case, as the hash assumes" (
  inside: List<Ascii>,
) {
  name = "A{inside.as_str()}  z"
  expect (naming.key(name) == name.lower_ascii()) == is_printable_ascii(name)
}

test "a repeat is found among many names" {
  var hashes = List.filled_by(8200, number => stir(u64(number)))
  expect not may_repeat_a_name([hashes])
  expect may_repeat_a_name([hashes, List.filled(1, hashes[each(70, 8199)])])
}
