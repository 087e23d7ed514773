import random
import ./flavor { Tea }
import ./page { NoteCount }
import ./plain
import ./pursuit { MaxKinds }
import ./recipe { Increment }
import ./samples {
  FewKinds, FewLeaves, FewNotes, Kind, ManyKinds, awkward_teas, in_increments, searched, shop, tea,
  usual,
}
import ./sheet { Sheet }

const odd_names: List<Text> = [
  "Thé",
  "正山小种",
  "a\u{1b}[2J\tb",
  "\u{200e}",
  "\u{feff}marked",
  "\u{200f} x \u{200e}",
  "e\u{301} | \u{202e}",
  "two\nlines",
  "❤\u{fe0f}",
  "A name that is a good deal longer than one store can hold",
]

fn expect_same_text(stock: Sheet, favorites: [Tea], settings: Settings) {
  note_count = NoteCount.of(stock.notes.size) else panic("few enough notes")
  (pantry, flights) = searched(stock.teas, favorites, settings.max_kinds)
  names = Names.new(stock.notes, leaf_labels(Page.of(stock.teas, note_count)))
  text =
    write(Page.of(favorites, note_count), 0, favorites.size, flights, pantry, names, settings).text

  var expected = ""
  for at, favorite in favorites {
    steps = flights[at / lanes].steps_of(at % lanes)
    expected.add("\n{report.describe(stock, favorite, steps, settings)}")
  }

  expect text.utf8_lossy() == expected
}

fn settings_near(
  max_kinds: MaxKinds,
  batch: BatchUnits,
  increment: Increment,
  tolerance: Level,
) -> Settings {
  whole = in_increments(Grams.units(batch), increment)
  Settings { ..usual, max_kinds, batch: whole, increment, tolerance }
}

fn note_names(count: Size) -> List<Text> { List.filled_by(count, note => "n".repeat(note + 1)) }

type Tolerance = Level where it <= 1

test "the fast path's text is the plain report's" (
  seed: u32,
  leaf_count: FewLeaves,
  note_count: FewNotes,
  max_kinds: FewKinds,
  batch: BatchUnits,
  increment: Increment,
  tolerance: Tolerance,
) {
  var rng = random.new(seed)
  var stock = Sheet {
    notes: note_names(note_count),
    teas: awkward_teas(edit rng, leaf_count, note_count),
  }

  var favorites = awkward_teas(edit rng, 4, note_count)
  for edit name in stock.notes {
    if rng.chance(0.2) { name = odd_names[rng.below(odd_names.size)] }
  }

  for edit one in stock.teas {
    if rng.chance(0.2) { one.name = odd_names[rng.below(odd_names.size)] }
  }

  if rng.chance(0.5) { favorites[1].name = odd_names[rng.below(odd_names.size)] }
  expect_same_text(
    stock,
    favorites,
    settings_near(max_kinds, batch, each(Increment(0.01), increment), tolerance),
  )
}

test "the fast path's text is the plain report's with many leaves, notes and kinds" (
  seed: u32,
  kind: Kind,
  max_kinds: ManyKinds,
  batch: BatchUnits,
  increment: Increment,
  tolerance: Level,
) {
  var rng = random.new(seed)
  note_count = 13 + rng.below(52)
  teas = shop(seed, kind, 41 + rng.below(160), 18, note_count)
  stock = Sheet { notes: note_names(note_count), teas: teas.stock }
  expect_same_text(
    stock,
    teas.favorites,
    settings_near(max_kinds, batch, each(Increment(0.01), increment), tolerance),
  )
}

// These have many equal weights, and leaves that round to nothing.
test "the fast path's text is the plain report's when the batch is only a few increments" (
  seed: u32,
  kind: Kind,
  max_kinds: FewKinds,
  increment: Increment,
) {
  var rng = random.new(seed)
  note_count = 1 + rng.below(12)
  teas = shop(seed, kind, rng.below(40), lanes, note_count)
  stock = Sheet { notes: note_names(note_count), teas: teas.stock }
  batch = (1 + rng.below(10)) * increment.units
  expect_same_text(stock, teas.favorites, settings_near(max_kinds, batch, increment, 0.1))
}

test "the fast path's text is the plain report's for each odd name" {
  name = each(odd_names)
  stock = Sheet { notes: [name, "b"], teas: [tea(name, [0, 4])] }
  expect_same_text(stock, [tea(name, [5, 4])], Settings { ..usual, max_kinds: 2, tolerance: 0 })
}

test "the fast path's text is the plain report's for a sliver among many small shares" {
  var teas = samples.one_note_each(12, 16, 3)
  teas.push(tea("Loud", List.filled_by(16, note => if note < 12 { 0 } else { 10 })))
  even = tea("Even", List.filled_by(16, note => if note < 12 { 9 } else { 0.08 }))
  settings = Settings { ..usual, max_kinds: 13, batch: each(Batch(999.99), 12_000), tolerance: 0 }
  stock = Sheet { notes: note_names(16), teas }
  expect_same_text(stock, [even], settings)

  steps = searched(teas, [even], 13).1[0].steps_of(0)
  expect report.describe(stock, even, steps, settings).contains("<0.1%")
}

// With a few leaves of a few notes each, most favorites have no recipe, for one reason or another.
test "both paths blame faint leaves only if one of them has a note of the favorite's" (seed: u32) {
  var rng = random.new(seed)
  note_count = 1 + rng.below(64)
  teas = samples.teas_of(:sparse, edit rng, rng.below(4), note_count)
    + samples.teas_of(:sparse, edit rng, rng.below(8), note_count)
      .map(leaf => samples.fade(edit rng, leaf))
  favorites = samples.teas_of(:sparse, edit rng, lanes, note_count)
  stock = Sheet { notes: note_names(note_count), teas }
  settings = Settings { ..usual, max_kinds: 2 }
  expect_same_text(stock, favorites, settings)

  for at, steps in plain.search(teas, favorites, settings.max_kinds) {
    favorite = favorites[at]
    has_faint_fit = teas.any(
      leaf => samples.is_too_faint(leaf, favorite) and samples.share_a_note(leaf, favorite)
    )
    text = report.describe(stock, favorite, steps, settings)
    expect text.contains("strong enough") == (steps.is_empty() and has_faint_fit)
  }
}

test "a dose or a mismatch is rounded as in the plain report" {
  number = each(
    0.0999,
    0.09996,
    0.1,
    0.1235,
    0.125,
    0.9994,
    0.9996,
    1.0,
    1.005,
    1.125,
    9.996,
    12.25,
    100.0,
  )
  var out = Pen.new(0)
  add_dose(edit out, number)
  add_mismatch(edit out, number)
  expect out.into_bytes().utf8_lossy() == "{report.dose_text(number)}{number.to_fixed(1)}%"
}
