// Writes the recipes of whole flights, with the text that report.stet gives for each.
part proofs/cards

import printf
import unicode
import ./cup
import ./cupping { Cupped }
import ./faults { Fault, in_lane, level_of, note_of, too_weak, wanted_of }
import ./flavor { Level }
import ./flight { Flight, Lane, lanes }
import ./intensity { is_too_faint }
import ./naming { is_printable_ascii }
import ./page { Page }
import ./pantry { Pantry }
import ./pen { Labels, Pen, Word, figure }
import ./ranking
import ./recipe { Batch, Grams, Portion }
import ./report
import ./settings { Settings }
import ./weighing { BatchUnits, Weighed, portions_in }

// Names as a table shows them. A leaf's label is the end of its line. A note's starts a new
// line, and is padded to `widest_note` columns.
pub type Names { leaves: Labels, notes: Labels, note_widths: List<Size>, widest_note: Size }

// The table itself is asked how it shows a name, since it changes or drops some characters.
pub fn leaf_labels(teas: Page) -> Labels {
  var labels = Labels.new(teas.count())
  is_plain = is_printable_ascii(teas.names)
  for at in 0..teas.count() {
    name = teas.name(at)
    if is_plain or is_printable_ascii(name) {
      labels.add("  ", name, "\n")
    } else {
      labels.add("", unicode.format_table([["g", name.utf8_lossy()]], []).bytes[1..], "")
    }
  }

  labels
}

pub fn Names.new(notes: [Text], take leaves: Labels) -> Names {
  note_widths = notes.map(note => {
    Size(unicode.format_table([["", "|"], [note, "|"]], []).find_or_end('|') - 2)
  })

  // This can't use `lines`, which would drop a byte order mark from the start of the first name.
  rows = unicode.format_table(notes.map(note => [note, "|"]), [])
  var padded = Labels.new(notes.size)
  for row in rows.trim_suffix("\n").split('\n') { padded.add("\n    ", row.trim_suffix("|"), "") }

  Names { leaves, notes: padded, note_widths, widest_note: note_widths.max() else 0 }
}

// Most recipes take less than this. It only decides how much room is made at first.
const usual_size = 416

// What one favorite's text says. `brewing` is the dose and the mismatch, and `levels` are the
// cup's. `has_faint_fit` picks the line that says why there's no recipe.
pub spec data Card {
  title: List<u8>,
  has_flavor: Bool = true,
  has_faint_fit: Bool = false,
  lines: List<PortionLine> = [],
  brewing: List<u8> = [],
  weak: List<NoteLine> = [],
  strong: List<NoteLine> = [],
  levels: List<Int> = [],
}

pub spec data PortionLine { portion: Portion, percent: Word, percent_width: Int, grams_width: Int }
pub spec data NoteLine { fault: Fault, cut: Int, level_width: Int }

pub spec fn Card.portions(self) -> [Portion] { @lines.map(line => line.portion) }

pub spec fn Card.spelling(self, names: Names) -> [u8] {
  if not @has_flavor { return "\n".bytes + @title + no_flavor.bytes }
  "\n".bytes
    + @title
    + recipe_text(@lines, @brewing, @has_faint_fit, names)
    + notes_text(@weak, @strong, names)
}

const no_flavor = "\n  No recipe: it has no flavor notes to match.\n"
const no_fit = "\n  No recipe: no stocked leaf fits it."
const faint_fit = "\n  No recipe: no stocked leaf that fits it is strong enough."

spec fn recipe_text(
  lines: [PortionLine],
  brewing: [u8],
  has_faint_fit: Bool,
  names: Names,
) -> [u8] {
  if lines.is_empty() {
    return if has_faint_fit { faint_fit.bytes } else { no_fit.bytes }
  }

  "\n".bytes + lines.flat_map(line => line.spelling(names)) + brewing
}

spec fn PortionLine.spelling(self, names: Names) -> [u8] {
  pen.last_chars(@percent, @percent_width)
    + figure(@portion.grams.units, @grams_width)
    + " g".bytes
    + names.leaves.spelling(@portion.leaf, 0)
}

spec fn notes_text(weak: [NoteLine], strong: [NoteLine], names: Names) -> [u8] {
  "\n  Too weak:".bytes
    + table_text(weak, names)
    + "\n  Too strong:".bytes
    + table_text(strong, names)
    + "\n".bytes
}

spec fn table_text(lines: [NoteLine], names: Names) -> [u8] {
  if lines.is_empty() { " nothing".bytes } else { lines.flat_map(line => line.spelling(names)) }
}

spec fn NoteLine.spelling(self, names: Names) -> [u8] {
  names.notes.spelling(note_of(@fault), @cut)
    + figure(level_of(@fault), @level_width)
    + "  wanted ".bytes
    + figure(wanted_of(@fault), pen.figure_width(wanted_of(@fault)))
}

// Rule 6 of NOTES.md, for the weights on the card. A favorite with no flavor has nothing to list.
pub spec fn Card.has_true_notes(self, stock: Pantry, wanted: [Int], tolerance: Level) -> Bool {
  if not @has_flavor {
    return @lines.is_empty() and every level in wanted { level == 0 }
  }

  cup.is_brewed(@levels, cup.blend_of(stock.flavors, @portions(), wanted.size), wanted)
    and are_sides(faults_on(@weak), faults_on(@strong), @levels, wanted, tolerance)
}

spec fn faults_on(lines: [NoteLine]) -> [Fault] { lines.map(line => line.fault) }

spec fn are_sides(
  weak: [Fault],
  strong: [Fault],
  levels: [Int],
  wanted: [Int],
  tolerance: Level,
) -> Bool {
  faults.are_those_off(weak + strong, levels, wanted, tolerance.units)
    and (every fault in weak { level_of(fault) < wanted_of(fault) })
    and every fault in strong { level_of(fault) > wanted_of(fault) }
}

// Each card keeps rules 1, 2, 3, 6, 7 and 12, for its own favorite and that favorite's search.
pub spec fn are_right(
  cards: [Card],
  favorites: Page,
  start: Int,
  flights: [Flight],
  stock: Pantry,
  settings: Settings,
) -> Bool {
  cards.size <= flights.size * lanes and every at, card in cards {
    card.is_right(
      favorites.flavor(start + at)[..favorites.note_count],
      flights[at / lanes],
      at % lanes,
      stock,
      settings,
    )
  }
}

pub spec fn Card.is_right(
  self,
  wanted: [Int],
  searches: Flight,
  lane: Lane,
  stock: Pantry,
  settings: Settings,
) -> Bool {
  weighing.is_recipe(
    @portions(),
    searches,
    lane,
    stock,
    settings.max_kinds,
    settings.batch.units,
    settings.increment,
  )
    and @has_true_notes(stock, wanted, settings.tolerance)
    and every portion in @portions() { not is_too_faint(stock.flavors[portion.leaf], wanted) }
}

// A batch that's too heavy for this is left to report.stet.
pub fn can_weigh(batch: Batch) -> Bool { BatchUnits.of(batch.units) is not none }

pub data Printout { text: List<u8>, cards: ProofOnly<List<Card>> }

// Returns the recipes for a page's favorites from `start` to `end`, each after a blank line.
pub fn write(
  favorites: Page,
  start: Size,
  end: Size,
  flights: [Flight],
  stock: Pantry,
  names: Names,
  settings: Settings,
) -> Printout {
  require start <= end, can_weigh(settings.batch)

  proved require flight.are_for(flights, favorites, start, end)
  proved require every searches in flights { searches.keeps_to(stock.count(), settings.max_kinds) }
  proved require every searches in flights { searches.has_no_faint_leaf(stock) }
  claim result.text == result.cards.flat_map(card => card.spelling(names))
  claim result.cards.size == end - start
  claim are_right(result.cards, favorites, start, flights, stock, settings)

  batch = BatchUnits(settings.batch.units)
  is_plain = is_printable_ascii(favorites.names_of(start, end))
  var out = Pen.new((end - start) * usual_size)
  spec var cards = List<Card>()
  for number, searches in flights {
    invariant cards.size == min(number * lanes, end - start)
    invariant are_right(cards, favorites, start, flights, stock, settings)

    weighed = weighing.weigh(searches, stock, settings.max_kinds, batch, settings.increment)
    for row in weighed.leaves {
      for leaf in row { names.leaves.prefetch(leaf) }
    }

    cupped = cupping.taste(searches, weighed, stock, batch, settings.tolerance)
    first = start + number * lanes
    for lane in 0..min(lanes, end - first) {
      invariant cards.size == number * lanes + lane
      invariant out.written() == cards.flat_map(card => card.spelling(names))

      next = add_card(
        edit out,
        favorites.name(first + lane),
        is_plain,
        searches,
        weighed,
        cupped,
        lane,
        stock,
        names,
      )
      prove searches.favorite(lane) == favorites.flavor(start + cards.size)[..favorites.note_count]
      proof card_is_right(next, searches, weighed, cupped, lane, stock, settings)
      spec cards = cards + [next]
    }
  }

  Printout { text: out.into_bytes(), cards: proof_only(cards) }
}

inline fn add_card(
  edit out: Pen,
  name: [u8],
  is_plain: Bool,
  searches: Flight,
  weighed: Weighed,
  cupped: Cupped,
  lane: Lane,
  stock: Pantry,
  names: Names,
) -> ProofOnly<Card> {
  claim out.written() == (old out).written() + result.spelling(names)
  claim result.is_from(searches, weighed, cupped, lane)

  title = add_title(edit out, name, is_plain)
  has_recipe = not weighed.grams.is_empty() and weighed.grams[0][lane] > 0
  proof portions_come_first(weighed, lane, 0, weighed.grams.size)
  if not has_recipe and searches.wanted.all(row => row[lane] == 0) {
    out.add(no_flavor)
    return proof_only(Card { title, has_flavor: false })
  }

  has_faint_fit = not has_recipe and faint_leaf_fits(stock, searches, lane)
  (lines, brewing) = add_recipe(edit out, has_recipe, has_faint_fit, weighed, cupped, lane, names)
  (weak, strong) = add_notes(edit out, cupped.faults, lane, names)
  proof_only(
    Card {
      title,
      has_faint_fit,
      lines,
      brewing,
      weak,
      strong,
      levels: cupped.cups.map(row => Int(row[lane])),
    }
  )
}

// Returns true if a leaf that's too faint for the lane's favorite has one of its notes.
fn faint_leaf_fits(stock: Pantry, searches: Flight, lane: Lane) -> Bool {
  for note, row in searches.wanted {
    if row[lane] > 0 and not intensity.is_enough(stock.faintest[note], searches.intensities[lane]) {
      return true
    }
  }

  false
}

inline fn add_title(edit out: Pen, name: [u8], is_plain: Bool) -> ProofOnly<List<u8>> {
  claim out.written() == (old out).written() + "\n".bytes + result

  out.add("\n")
  if is_plain {
    out.add(name)
    return proof_only(name)
  }

  shown = printf.replace_control_chars(name.utf8_lossy())
  out.add(shown)
  proof_only(shown.bytes)
}

inline fn add_recipe(
  edit out: Pen,
  has_recipe: Bool,
  has_faint_fit: Bool,
  weighed: Weighed,
  cupped: Cupped,
  lane: Lane,
  names: Names,
) -> (ProofOnly<List<PortionLine>>, ProofOnly<List<u8>>) {
  proved require has_recipe == not weighed.portions(lane).is_empty()
  claim out.written() == (old out).written() + recipe_text(result.0, result.1, has_faint_fit, names)
  claim result.0.map(line => line.portion) == weighed.portions(lane)

  if not has_recipe {
    if has_faint_fit { out.add(faint_fit) } else { out.add(no_fit) }
    return (proof_only([]), proof_only([]))
  }

  out.add("\n")
  lines = add_portions(edit out, weighed, lane, names)
  spec before = out.written()
  add_brewing(edit out, cupped.doses[lane], cupped.mismatches[lane])
  (lines, proof_only(out.written()[before.size..]))
}

inline fn add_brewing(edit out: Pen, dose: F64, mismatch: F64) {
  claim (old out).written().is_prefix_of(out.written())

  out.add("  Brew ")
  add_dose(edit out, dose)
  out.add(" times the usual amount of leaf.\n  Mismatch: ")
  add_mismatch(edit out, 100.0 * mismatch)
}

inline fn add_notes(
  edit out: Pen,
  rows: [[Fault; lanes]],
  lane: Lane,
  names: Names,
) -> (ProofOnly<List<NoteLine>>, ProofOnly<List<NoteLine>>) {
  claim out.written() == (old out).written() + notes_text(result.0, result.1, names)
  claim are_cut_from(in_lane(rows, lane), faults_on(result.0), faults_on(result.1))

  out.add("\n  Too weak:")
  (weak_count, weak) = add_faults(edit out, rows, lane, too_weak, names)
  out.add("\n  Too strong:")
  (_, strong) = add_faults(edit out, rows[weak_count..], lane, 1, names)
  out.add("\n")
  (weak, strong)
}

const percents: List<Word> = List.filled_by(1001, n => pen.to_word("{n / 10}.{n % 10}%"))
const sliver = pen.to_word("<0.1%")

const thousandths: List<Word> =
  List.filled_by(1001, n => pen.to_word("{n / 1000}.{(n % 1000).zero_pad(3)}"))

// The first portion has the widest numbers, unless a later one is a sliver.
inline fn add_portions(
  edit out: Pen,
  weighed: Weighed,
  lane: Lane,
  names: Names,
) -> ProofOnly<List<PortionLine>> {
  claim out.written() == (old out).written() + result.flat_map(line => line.spelling(names))
  claim result.map(line => line.portion) == weighed.portions(lane)

  var share_width = pen.width_of(percents[weighed.percents[0][lane]])
  if share_width < 5 {
    for slot, row in weighed.grams {
      if row[lane] > 0 and weighed.percents[slot][lane] == 0 { share_width = 5 }
    }
  }

  heaviest = weighed.grams[0][lane]
  is_light = heaviest < pen.most_hundredths
  grams_width = if is_light { pen.figure_width(heaviest) } else { digit_count(heaviest) + 1 }

  spec var lines = List<PortionLine>()
  for slot, row in weighed.grams {
    invariant out.written() == (old out).written() + lines.flat_map(line => line.spelling(names))
    invariant lines.map(line => line.portion)
      == portions_in(weighed.leaves, weighed.grams, lane, slot)

    (grams, leaf) = (row[lane], weighed.leaves[slot][lane])
    proof portions_come_first(weighed, lane, slot, weighed.grams.size)
    if grams == 0 { break }

    share = weighed.percents[slot][lane]
    percent = if share == 0 { sliver } else { percents[share] }
    spec next = PortionLine {
      portion: Portion { leaf, grams: Grams.units(grams) },
      percent,
      percent_width: share_width + 2,
      grams_width: grams_width + 2,
    }

    spec before = out.written()
    out.add_word(percent, share_width + 2)
    if is_light {
      out.add_figure(grams, grams_width + 2)
    } else {
      out.add_long_figure(grams, grams_width + 2)
    }

    out.add(" g")
    out.add_label(names.leaves, leaf)
    prove out.written() == before + next.spelling(names)
    spec lines = lines + [next]
  }

  proof_only(lines)
}

fn digit_count(number: Int) -> Size { "{number}".size }

inline fn add_dose(edit out: Pen, dose: F64) {
  claim (old out).written().is_prefix_of(out.written())

  is_small = dose * 100.0 < 100.0
  scaled = dose * if is_small { 1000.0 } else { 100.0 }
  if 100.0 <= scaled < 999.0 and nearest(scaled) is some(units) {
    out.add_word(
      if is_small { thousandths[units] } else { pen.hundredths(units) },
      4 + Int(is_small),
    )
  } else {
    out.add(report.dose_text(dose))
  }
}

inline fn add_mismatch(edit out: Pen, percent: F64) {
  claim (old out).written().is_prefix_of(out.written())

  if nearest(percent * 10.0) is some(units) {
    out.add_word(percents[units], pen.width_of(percents[units]))
  } else {
    out.add("{percent.to_fixed(1)}%")
  }
}

// Returns none if the number is over 1,000, or too close to a tie to be sure.
inline fn nearest(number: F64) -> Int? {
  rounded = try (number + 0.5).to_int(0, 1000)
  if (number - F64(rounded)).abs() < cupping.near_a_tie { rounded } else { none }
}

// Lists the lane's faults that are at least `least`, and returns how many there were.
inline fn add_faults(
  edit out: Pen,
  rows: [[Fault; lanes]],
  lane: Lane,
  least: Fault,
  names: Names,
) -> (Size, ProofOnly<List<NoteLine>>) {
  claim out.written() == (old out).written() + table_text(result.1, names)
  claim result.1.size == result.0 and is_run(in_lane(rows, lane), faults_on(result.1), least)

  var count: Size = 0, note_width: Size = 0, strongest = 0
  while rows[count][lane] >= least {
    note_width = max(note_width, names.note_widths[note_of(rows[count][lane])])
    strongest = max(strongest, level_of(rows[count][lane]))
    count += 1
  }

  if count == 0 {
    out.add(" nothing")
    return (0, proof_only([]))
  }

  (cut, level_width) = (names.widest_note - note_width, pen.figure_width(strongest))
  spec var lines = List<NoteLine>()
  for row in rows[..count] {
    invariant out.written() == (old out).written() + lines.flat_map(line => line.spelling(names))

    spec next = NoteLine { fault: row[lane], cut, level_width }
    wanted = wanted_of(row[lane])
    out.add_label(names.notes, note_of(row[lane]), cut)
    out.add_figure(level_of(row[lane]), level_width)
    out.add("  wanted ")
    out.add_figure(wanted, pen.figure_width(wanted))
    spec lines = lines + [next]
  }

  (count, proof_only(lines))
}
