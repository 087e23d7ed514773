// Which names of teas and notes count as blank, or as the same.
import random
import unicode
import server/scenarios { run_command, write_file }
import /src/main { with_tool }

test "an invisible character doesn't make a new name" with scenarios {
  with_tool(() => {
    (text, mistake) = each(
      ("name,malt,smoke\nAssam,8,0\nAssam\u{200e},0,8\n", "is listed twice"),
      ("name,malt,smoke\n\u{200b},8,0\n", "a tea has no name"),
      ("name,malt,malt\u{200e}\nAssam,8,8\n", "is listed twice"),
    )

    write_file("stock", text)
    write_file("lost", "name,malt\nCaravan,6\n")
    refused = run_command("find stock lost")
    expect (refused.exit_code, refused.stdout[..]) == (1, "")
    expect refused.stderr.ends_with("{mistake}\n")
  })
}

// No two of these look alike in a recipe, where any control character is shown as U+FFFD.
table Look | name_text: Str {
  blank    | ""
  assam    | "Assam"
  assam_2  | "Assam 2"
  accented | "Thé"
  bare     | "The"
  chinese  | "正山小种"
  lot      | "Lot1"
  damaged  | "Lot\t1"
}

const unseen = "\u{ad}\u{34f}\u{61c}\u{200b}\u{200c}\u{200d}\u{200e}\u{200f}\u{2060}\u{3164}\u{fe0f}\u{feff}\u{e0041}"
const controls = "\t\n\u{1}\u{7f}\u{85}\u{202e}\u{fffd}"

fn any_char(edit rng: random.Rng, choices: Str) -> Char {
  choices.char_list()[rng.below(choices.char_count())]
}

// Returns one of the many cells that have this look, apart from case and surrounding spaces.
fn cell_with(look: Look, edit rng: random.Rng) -> Text {
  spaces = " ".repeat(rng.below(2))
  unseen_chance = if rng.chance(0.5) { 0.3 } else { 0.0 }
  var cell = ""
  for c in "{spaces}{look.name_text}{spaces}".chars {
    while rng.chance(unseen_chance) { cell.push_char(any_char(edit rng, unseen)) }
    cell.push_char(if c == '\t' { any_char(edit rng, controls) } else { c })
  }

  while rng.chance(unseen_chance) { cell.push_char(any_char(edit rng, unseen)) }
  if rng.chance(0.3) { cell = unicode.upper(cell) }
  if cell.has('\n') or rng.chance(0.3) { "\"{cell}\"" } else { cell }
}

type Named = leaves | favorites | notes

test "two names are accepted if and only if a reader can see them and tell them apart" (
  seed: u32,
  first: Look,
  named: Named,
) with scenarios {
  var rng = random.new(seed)
  second = if rng.chance(0.5) { first } else { Look.all[rng.below(Look.all.size)] }
  (a, b) = (cell_with(first, edit rng), cell_with(second, edit rng))

  // Blank lines at the end let the vector reader take the rows.
  rows = "name,malt,smoke\n{a},8,0\n{b},0,8\n" + "\n".repeat(65 * rng.below(2))
  with_tool(() => {
    write_file("lost", "name,malt,smoke\nCaravan,6,2\n")
    match named {
      :leaves => write_file("stock", rows)
      :favorites => write_file("lost", rows)
      :notes => {
        write_file("stock", "name,{a},{b}\nAssam,8,0\nLapsang,0,8\n")
        write_file("lost", "name,{cell_with(second, edit rng)}\nCaravan,6\n")
      }
    }

    found = run_command("find stock lost")
    if first == :blank or second == :blank {
      expect found.exit_code == 1 and found.stderr.ends_with("has no name\n")
    } else if first == second {
      expect found.exit_code == 1 and found.stderr.ends_with("is listed twice\n")
    } else {
      expect found.exit_code == 0 and found.stdout.contains("Mismatch: 0.0%")
      if named == :notes { expect found.stdout.contains("100.00 g  Lapsang\n") }
    }
  })
}
