// Writes the recipes of whole flights, with the text that report.stet gives for each.
import printf
import unicode
import ./cupping { Cupped }
import ./faults { Fault, level_of, note_of, too_weak, wanted_of }
import ./flavor { Level }
import ./flight { Flight, lanes }
import ./page { Page }
import ./pantry { Pantry }
import ./pen { Labels, Pen, Word }
import ./pursuit { MaxKinds }
import ./recipe { Grams }
import ./report
import ./weighing { BatchUnits, Weighed }

// What the blender asks for.
pub data Order { max_kinds: MaxKinds, batch: BatchUnits, tolerance: Level }

// Names as a table shows them. A leaf's label is the end of its line. A note's starts a new
// line, and is padded to `widest_note` columns.
pub type Names { leaves: Labels, notes: Labels, note_widths: List<Size>, widest_note: Size }

// The table itself is asked how it shows a name, since it changes or drops some characters.
pub fn leaf_labels(teas: Page) -> Labels {
  var labels = Labels.new(teas.count())
  is_plain = is_printable_ascii(teas.names)
  for at in 0..teas.count() {
    name = teas.name(at)
    if is_plain or is_printable_ascii(name) {
      labels.add("  ", name, "\n")
    } else {
      labels.add("", unicode.format_table([["g", name.utf8_lossy()]], []).bytes[1..], "")
    }
  }

  labels
}

pub fn Names.new(notes: [Text], take leaves: Labels) -> Names {
  note_widths = notes.map(note => {
    Size(unicode.format_table([["", "|"], [note, "|"]], []).find_or_end('|') - 2)
  })

  // This can't use `lines`, which would drop a byte order mark from the start of the first name.
  rows = unicode.format_table(notes.map(note => [note, "|"]), [])
  var padded = Labels.new(notes.size)
  for row in rows.trim_suffix("\n").split('\n') { padded.add("\n    ", row.trim_suffix("|"), "") }

  Names { leaves, notes: padded, note_widths, widest_note: note_widths.max() else 0 }
}

inline fn is_printable_ascii(text: [u8]) -> Bool { text.skip(0, printable_ascii) == text.size }

const printable_ascii = ascii_set_where(c => c is ' '..='~')

// Most recipes take less than this. It only decides how much room is made at first.
const usual_size = 416

// Returns the recipes for a page's favorites from `start` to `end`, each after a blank line.
pub fn write(
  favorites: Page,
  start: Size,
  end: Size,
  flights: [Flight],
  stock: Pantry,
  names: Names,
  order: Order,
) -> List<u8> {
  proved require every searches in flights { searches.keeps_to(stock.count(), order.max_kinds) }

  is_plain = is_printable_ascii(favorites.names_of(start, end))
  var out = Pen.new((end - start) * usual_size)
  for number, searches in flights {
    weighed = weighing.weigh(searches, stock, order.max_kinds, order.batch)
    for row in weighed.leaves {
      for leaf in row { names.leaves.prefetch(leaf) }
    }

    cupped = cupping.taste(searches, weighed, stock, order.batch, order.tolerance)
    first = start + number * lanes
    for lane in 0..min(lanes, end - first) {
      name = favorites.name(first + lane)
      out.add("\n")
      if is_plain {
        out.add(name)
      } else {
        out.add(printf.replace_control_chars(name.utf8_lossy()))
      }

      add_recipe(edit out, searches, weighed, cupped, lane, names)
    }
  }

  out.into_bytes()
}

inline fn add_recipe(
  edit out: Pen,
  searches: Flight,
  weighed: Weighed,
  cupped: Cupped,
  lane: Size,
  names: Names,
) {
  if cupped.doses[lane] > 0.0 {
    out.add("\n")
    add_portions(edit out, weighed, lane, names)
    out.add("  Brew ")
    add_dose(edit out, cupped.doses[lane])
    out.add(" times the usual amount of leaf.\n  Mismatch: ")
    add_mismatch(edit out, 100.0 * cupped.mismatches[lane])
  } else if searches.wanted.all(row => row[lane] == 0) {
    out.add("\n  No recipe: it has no flavor notes to match.\n")
    return
  } else {
    out.add("\n  No recipe: no stocked leaf fits it.")
  }

  out.add("\n  Too weak:")
  weak_count = add_faults(edit out, cupped.faults, lane, too_weak, names)
  out.add("\n  Too strong:")
  _ = add_faults(edit out, cupped.faults[weak_count..], lane, 1, names)
  out.add("\n")
}

const percents: List<Word> = List.filled_by(1001, n => pen.to_word("{n / 10}.{n % 10}%"))
const sliver = pen.to_word("<0.1%")

const thousandths: List<Word> =
  List.filled_by(1001, n => pen.to_word("{n / 1000}.{(n % 1000).zero_pad(3)}"))

// The first portion has the widest numbers, unless a later one is a sliver.
inline fn add_portions(edit out: Pen, weighed: Weighed, lane: Size, names: Names) {
  var share_width = pen.width_of(percents[weighed.percents[0][lane]])
  if share_width < 5 {
    for slot, row in weighed.grams {
      if row[lane] > 0 and weighed.percents[slot][lane] == 0 { share_width = 5 }
    }
  }

  heaviest = weighed.grams[0][lane]
  is_light = heaviest < pen.most_hundredths
  grams_width = if is_light {
    pen.width_of(pen.hundredths(heaviest))
  } else {
    digit_count(heaviest) + 1
  }

  for slot, row in weighed.grams {
    grams = row[lane]
    if grams == 0 { break }

    share = weighed.percents[slot][lane]
    out.add_word(if share == 0 { sliver } else { percents[share] }, share_width + 2)
    if is_light {
      out.add_word(pen.hundredths(grams), grams_width + 2)
    } else {
      out.add("{Grams.units(grams)}".pad_start(grams_width + 2))
    }

    out.add(" g")
    out.add_label(names.leaves, weighed.leaves[slot][lane])
  }
}

fn digit_count(number: Int) -> Size { "{number}".size }

inline fn add_dose(edit out: Pen, dose: F64) {
  is_small = dose * 100.0 < 100.0
  scaled = dose * if is_small { 1000.0 } else { 100.0 }
  if 100.0 <= scaled < 999.0 and nearest(scaled) is some(units) {
    out.add_word(
      if is_small { thousandths[units] } else { pen.hundredths(units) },
      4 + Int(is_small),
    )
  } else {
    out.add(report.dose_text(dose))
  }
}

inline fn add_mismatch(edit out: Pen, percent: F64) {
  if nearest(percent * 10.0) is some(units) {
    out.add_word(percents[units], pen.width_of(percents[units]))
  } else {
    out.add("{percent.to_fixed(1)}%")
  }
}

// Returns none if the number is over 1,000, or too close to a tie to be sure.
inline fn nearest(number: F64) -> Int? {
  rounded = try (number + 0.5).to_int(0, 1000)
  if (number - F64(rounded)).abs() < cupping.near_a_tie { rounded } else { none }
}

// Lists the lane's faults that are at least `least`, and returns how many there were.
inline fn add_faults(
  edit out: Pen,
  rows: [[Fault; lanes]],
  lane: Size,
  least: Fault,
  names: Names,
) -> Size {
  var count: Size = 0, note_width: Size = 0, strongest = 0
  while rows[count][lane] >= least {
    note_width = max(note_width, names.note_widths[note_of(rows[count][lane])])
    strongest = max(strongest, level_of(rows[count][lane]))
    count += 1
  }

  if count == 0 { out.add(" nothing") }
  level_width = if strongest >= 1000 { 5 } else { 4 }
  for row in rows[..count] {
    wanted = wanted_of(row[lane])
    out.add_label(names.notes, note_of(row[lane]), cut: names.widest_note - note_width)
    out.add_word(pen.hundredths(level_of(row[lane])), level_width)
    out.add("  wanted ")
    out.add_word(pen.hundredths(wanted), if wanted >= 1000 { 5 } else { 4 })
  }

  count
}
