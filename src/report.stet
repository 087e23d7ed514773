// Writes a recipe for a person to read.
import printf
import unicode
import ./flavor { Level, Points, Tea }
import ./intensity
import ./pursuit { Step }
import ./recipe { Portion }
import ./settings { Settings }
import ./sheet { Sheet }
import ./tasting { Percent, Side }

pub fn describe(stock: Sheet, favorite: Tea, steps: [Step], settings: Settings) -> Text {
  proved require pursuit.keeps_to(steps, stock.teas.size, settings.max_kinds)

  portions = recipe.weigh(stock.teas, steps, settings.max_kinds, settings.batch, settings.increment)
  "{title(favorite)}\n{details(stock, favorite, portions, settings.tolerance)}"
}

pub fn title(favorite: Tea) -> Text { printf.replace_control_chars(favorite.name) }

// Returns all that goes below a recipe's title.
pub fn details(stock: Sheet, favorite: Tea, portions: [Portion], tolerance: Level) -> Text {
  var out = ""
  var cup = List<Points>.filled(stock.notes.size, 0)
  if not portions.is_empty() {
    tasted = tasting.taste(stock.teas, portions, favorite)
    out.add(portion_table(stock.teas, portions))
    out.add("  Brew {dose_text(tasted.dose)} times the usual amount of leaf.\n")
    out.add("  Mismatch: {tasted.printed_mismatch()}%\n")
    cup = tasted.levels
  } else if favorite.levels.all(level => level == 0) {
    return out + "  No recipe: it has no flavor notes to match.\n"
  } else if has_faint_fit(stock.teas, favorite) {
    out.add("  No recipe: no stocked leaf that fits it is strong enough.\n")
  } else {
    out.add("  No recipe: no stocked leaf fits it.\n")
  }

  for side in Side.all {
    out.add(notes_table(side, stock.notes, cup, favorite, tolerance))
  }

  out
}

// Returns true if a leaf that's too faint for the favorite has one of its notes.
fn has_faint_fit(stock: [Tea], favorite: Tea) -> Bool {
  wanted = intensity.of(favorite)
  for note, level in favorite.levels {
    if level == 0 { continue }
    for leaf in stock {
      if leaf.levels[note] > 0 and not intensity.is_enough(intensity.of(leaf), wanted) {
        return true
      }
    }
  }

  false
}

fn portion_table(stock: [Tea], portions: [Portion]) -> Text {
  shares = Percent.units(1000).split_by_weights(portions.map(portion => portion.grams.units))
    else panic("every portion weighs something")

  var rows = List<List<Text>>()
  for at, portion in portions {
    share = if shares[at] == 0 { "<0.1%" } else { "{shares[at]}%" }
    rows.push(["", share, "{portion.grams} g", stock[portion.leaf].name])
  }

  unicode.format_table(rows, [:left, :right, :right, :left])
}

fn notes_table(side: Side, notes: [Text], cup: [Points], favorite: Tea, tolerance: Level) -> Text {
  heading = match side {
    :too_weak => "Too weak"
    :too_strong => "Too strong"
  }

  var rows = List<List<Text>>()
  for note in tasting.notes_off(side, cup, favorite.levels, tolerance) {
    rows.push(["", "", notes[note], "{cup[note]}", "wanted {favorite.levels[note]}"])
  }

  if rows.is_empty() { return "  {heading}: nothing\n" }
  "  {heading}:\n{unicode.format_table(rows, [:left, :left, :left, :right])}"
}

// A small dose gets more places, so that it always has three digits that count.
pub fn dose_text(dose: F64) -> Text {
  require dose > 0.0

  var places = 2
  while dose * 10.0.powi(places) < 100.0 { places += 1 }
  dose.to_fixed(places)
}

expect dose_text(12.0) == "12.00"
expect dose_text(0.85) == "0.850"
expect dose_text(0.001234) == "0.00123"
