// These tests run the real main on a simulated machine.
import random
import unicode
import server/scenarios { CommandResult, run_command, start_command, write_file }
import ./flavor { Tea }
import ./plain
import ./samples { Kind, share_a_note, shop }

const stock = "name,malt,smoke,honey,rose\nAssam,8,0,0,0\nLapsang,0,8,0,0\nDian Hong,0,0,8,0\n"

fn with_tool(scene: fn()) {
  files = [("stock", stock), ("lost", "name,malt,smoke,rose\nCaravan,6,2,1\n")]
  scenarios.run(main, autostart: false, files: files.map(x => (x.0, x.1.bytes)), scene)
}

fn lines(texts: [Str]) -> Text { texts.join("\n") + "\n" }

test "a recipe has proportions, weights and the notes that are off" with scenarios {
  with_tool(() => {
    expect run_command("find stock lost --batch 250") == CommandResult {
      stdout: lines([
        "Caravan",
        "  75.0%  187.50 g  Assam",
        "  25.0%   62.50 g  Lapsang",
        "  Brew 1.00 times the usual amount of leaf.",
        "  Mismatch: 15.6%",
        "  Too weak:",
        "    rose  0.00  wanted 1.00",
        "  Too strong: nothing",
      ]),
    }
  })
}

test "the blender sets the kinds and the tolerance" with scenarios {
  with_tool(() => {
    write_file("stock", "name,malt,smoke,honey,rose\nAssam,4,0,2,0\nLapsang,0,8,0,0\n")
    expect run_command("find stock lost -k 1 -t 1.2").stdout == lines([
      "Caravan",
      "  100.0%  100.00 g  Assam",
      "  Brew 1.20 times the usual amount of leaf.",
      "  Mismatch: 54.5%",
      "  Too weak:",
      "    smoke  0.00  wanted 2.00",
      "  Too strong:",
      "    honey  2.40  wanted 0.00",
    ])
  })
}

test "a favorite with no recipe says why" with scenarios {
  with_tool(() => {
    write_file("lost", "name,rose\nRose\u{1b}[2J,7\nWater,\n")
    expect run_command("find stock lost") == CommandResult {
      stdout: lines([
        "Rose\u{fffd}[2J",
        "  No recipe: no stocked leaf fits it.",
        "  Too weak:",
        "    rose  0.00  wanted 7.00",
        "  Too strong: nothing",
        "",
        "Water",
        "  No recipe: it has no flavor notes to match.",
      ]),
    }
  })
}

fn expect_recipes(stock_text: Str, lost_text: Str, options: Str, expected: [Str]) {
  with_tool(() => {
    write_file("stock", stock_text)
    write_file("lost", lost_text)
    expect run_command("find stock lost {options}") == CommandResult { stdout: lines(expected) }
  })
}

test "a leaf that's too faint doesn't win by its shape" with scenarios {
  expect_recipes(
    "name,malt,smoke\nAssam,8,0.5\nDust,0.01,0\n",
    "name,malt\nOld Breakfast,8\n",
    "",
    [
      "Old Breakfast",
      "  100.0%  100.00 g  Assam",
      "  Brew 0.996 times the usual amount of leaf.",
      "  Mismatch: 6.2%",
      "  Too weak: nothing",
      "  Too strong: nothing",
    ],
  )
}

test "a leaf that's too faint for one favorite is still there for a milder one" with scenarios {
  expect_recipes(
    "name,floral,honey,malt,grass\nSilver Needle,2,1,0,0\nJasmine Pearl,8,3,0,1\nYunnan Gold,1,6,3,0\n",
    "name,floral,honey\nOld Garden,8,4\nOld White,3,1.5\n",
    "",
    [
      "Old Garden",
      "  87.2%  87.17 g  Jasmine Pearl",
      "  12.8%  12.83 g  Yunnan Gold",
      "  Brew 1.12 times the usual amount of leaf.",
      "  Mismatch: 12.2%",
      "  Too weak: nothing",
      "  Too strong:",
      "    grass  0.98  wanted 0.00",
      "",
      "Old White",
      "  100.0%  100.00 g  Silver Needle",
      "  Brew 1.50 times the usual amount of leaf.",
      "  Mismatch: 0.0%",
      "  Too weak: nothing",
      "  Too strong: nothing",
    ],
  )
}

test "a faint leaf doesn't crowd a strong one out of a small batch" with scenarios {
  expect_recipes(
    "name,malt,smoke\nDust,0.01,0\nLapsang,0,9\n",
    "name,malt,smoke\nOld Caravan,8,2\n",
    "--batch 10",
    [
      "Old Caravan",
      "  100.0%  10.00 g  Lapsang",
      "  Brew 0.222 times the usual amount of leaf.",
      "  Mismatch: 97.0%",
      "  Too weak:",
      "    malt  0.00  wanted 8.00",
      "  Too strong: nothing",
    ],
  )
}

test "a faint leaf wins no tie, and uses up no kind" with scenarios {
  expect_recipes(
    "name,malt,honey,grass\nSpent Assam,2,0,0\nAssam,8,0,0\nHay,0,1,3\n",
    "name,malt,honey\nOld Gold,9,6\n",
    "--kinds 2",
    [
      "Old Gold",
      "  65.2%  65.22 g  Assam",
      "  34.8%  34.78 g  Hay",
      "  Brew 1.72 times the usual amount of leaf.",
      "  Mismatch: 52.6%",
      "  Too weak:",
      "    honey  0.60  wanted 6.00",
      "  Too strong:",
      "    grass  1.80  wanted 0.00",
    ],
  )
}

test "a third of the favorite's highest level is just enough, on either path" with scenarios {
  blanks = List.filled_by(63, note => ",n{note + 1}").join("")
  commas = ",".repeat(63)
  expect_recipes(
    each(
      "name,malt,smoke{blanks}\nDust,0.01,0{commas}\nMild,3,0{commas}\nBold,8,2{commas}\n",
      "name,malt,smoke\nMild,3,0\nBold,8,2\n",
    ),
    "name,malt\nNine,9\nOver Nine,9.01\n",
    "--kinds 1",
    [
      "Nine",
      "  100.0%  100.00 g  Mild",
      "  Brew 3.00 times the usual amount of leaf.",
      "  Mismatch: 0.0%",
      "  Too weak: nothing",
      "  Too strong: nothing",
      "",
      "Over Nine",
      "  100.0%  100.00 g  Bold",
      "  Brew 1.06 times the usual amount of leaf.",
      "  Mismatch: 24.3%",
      "  Too weak:",
      "    malt  8.48  wanted 9.01",
      "  Too strong:",
      "    smoke  2.12  wanted 0.00",
    ],
  )
}

test "a favorite is told when the leaves that fit it are too faint" with scenarios {
  expect_recipes(
    "name,floral,smoke,citrus\nSilver Needle,2,0,0\nLapsang,0,9,0\nWater,0,0,0\n",
    "name,floral,citrus\nOld Jasmine,9,0\nOld Lemon,0,9\nNothing,0,0\n",
    "",
    [
      "Old Jasmine",
      "  No recipe: no stocked leaf that fits it is strong enough.",
      "  Too weak:",
      "    floral  0.00  wanted 9.00",
      "  Too strong: nothing",
      "",
      "Old Lemon",
      "  No recipe: no stocked leaf fits it.",
      "  Too weak:",
      "    citrus  0.00  wanted 9.00",
      "  Too strong: nothing",
      "",
      "Nothing",
      "  No recipe: it has no flavor notes to match.",
    ],
  )
}

test "a sliver of a leaf isn't shown as 0%" with scenarios {
  with_tool(() => {
    header = "name,malt{List.filled_by(30, note => ",smoke {note}").join("")}"
    write_file("stock", "{header}\nMild,3{",0".repeat(30)}\nLapsang,0{",10".repeat(30)}\n")
    write_file("lost", "{header}\nCaravan,9{",0.01".repeat(30)}\n")
    expect run_command("find stock lost").stdout.contains("<0.1%   0.03 g  Lapsang\n")
  })
}

test "files that the fast path leaves to the general one get the same recipe" with scenarios {
  with_tool(() => {
    expected = run_command("find stock lost")
    write_file("odd", "\n" + stock + "\"Two\nlines\",,,,\n")
    expect run_command("find odd lost") == expected

    blanks = List.filled_by(61, note => ",n{note}").join("")
    commas = ",".repeat(61)
    write_file(
      "wide",
      "name,malt,smoke,honey,rose{blanks}\nAssam,8,,,{commas}\nLapsang,,8,,{commas}\n",
    )
    expect run_command("find wide lost") == expected
    expect run_command("find stock lost -b 40000000000000").stdout.contains("75.0%  300000")
  })
}

const blank_rows: List<Text> = ["", ",,", " ", "\"\", ,\t,,,", "\u{a0},\u{200b}"]

test "blank rows change nothing but a mistake's line, wherever they are" (seed: u32)
    with scenarios {
  var rng = random.new(seed)
  var rows = stock.lines().map(row => copy row)
  for _ in 0..=rng.below(4) {
    rows.insert(rng.below(rows.size + 1), blank_rows[rng.below(blank_rows.size)])
  }

  spaced = rows.join("\n") + "\n"
  with_tool(() => {
    write_file("spaced", spaced)
    expect run_command("find spaced spaced") == run_command("find stock stock")

    write_file("bad", spaced + "Keemun\n")
    message = "blend: bad:{rows.size + 1}: expected 5 cells, but found 1\n"
    expect run_command("find bad lost") == CommandResult { exit_code: 1, stderr: message }
  })
}

// The names are padded, so that a few hundred rows make a file of several pieces.
fn padded_sheet(notes: [Text], teas: [Tea], row_size: Size) -> Text {
  rows = teas.map(one => {
    "{one.name.pad_end(row_size)},{one.levels.map(level => "{level}").join(",")}\n"
  })

  "name,{notes.join(",")}\n{rows.join("")}"
}

test "files that are read in pieces get the plain search's recipes" with scenarios {
  set_time_limit(120s)
  (kind, note_count) =
    each((Kind.awkward, 64), (:styled, 49), (:nearly_tied, 16), (:sparse, 33), (:faded, 50))
  notes = List.filled_by(note_count, note => "n{note}")
  teas = shop(1, kind, 300, 40, note_count)
  sheet = Sheet { notes, teas: teas.stock }

  // In so heavy a batch, the last bit of a score shows in the weights.
  order = Order { max_kinds: 4, batch: 10_000_000_000_000, tolerance: 0.5 }
  searches = plain.search(teas.stock, teas.favorites, order.max_kinds)
  recipes =
    List.filled_by(40, at => report.describe(sheet, teas.favorites[at], searches[at], order))

  with_tool(() => {
    write_file("stock", padded_sheet(notes, teas.stock, 900))
    write_file("lost", padded_sheet(notes, teas.favorites, 4000))
    expect run_command("find stock lost -k 4 -b 10000000000000")
      == CommandResult { stdout: recipes.join("\n") }
  })
}

// Over 64 notes, or with the heaviest batch, this is the general path.
test "rows that are too faint for a favorite never change its recipe" (seed: u32) with scenarios {
  var rng = random.new(seed)
  notes = List.filled_by(1 + rng.below(90), note => "n{note}")
  var teas = shop(seed, :faded, rng.below(30), 4, notes.size)
  for number, edit favorite in teas.favorites { favorite.name = "Lost {number}" }

  batch = ["0.05", "100", "40000000000000"][rng.below(3)]
  command = "find stock lost -k {1 + rng.below(5)} -b {batch}"
  at = rng.below(teas.favorites.size)
  strong = teas.stock.filter(leaf => not samples.is_too_faint(leaf, teas.favorites[at]))
  faint = teas.stock.filter(leaf => samples.is_too_faint(leaf, teas.favorites[at]))

  with_tool(() => {
    write_file("lost", padded_sheet(notes, teas.favorites, 0))
    write_file("stock", padded_sheet(notes, strong, 0))
    var expected = card_at(at, run_command(command))
    if faint.any(leaf => share_a_note(leaf, teas.favorites[at])) {
      expected = expected.replace("leaf fits it.", "leaf that fits it is strong enough.")
    }

    write_file("stock", padded_sheet(notes, teas.stock, 0))
    expect card_at(at, run_command(command)) == expected
  })
}

fn card_at(at: Size, found: CommandResult) -> Text {
  expect found.exit_code == 0
  found.stdout.split_text("\n\n").get(at) else panic("each favorite has a card")
}

test "a bad file is named, and nothing is printed" with scenarios {
  with_tool(() => {
    write_file("bad", "name,malt\nA,1\nB,11\n")
    write_file("bare", "name,malt\n")
    message = "blend: bad:3: malt is \"11\", which isn't a number from 0 to 10\n"
    expect run_command("find bad lost") == CommandResult { exit_code: 1, stderr: message }
    expect run_command("find stock bad") == CommandResult { exit_code: 1, stderr: message }
    expect run_command("find stock bare")
      == CommandResult { exit_code: 1, stderr: "blend: bare: it lists no teas\n" }
    expect run_command("find stock x")
      == CommandResult { exit_code: 2, stderr: "blend: x: no such file or folder\n" }
  })
}

test "an invisible character doesn't make a new name" with scenarios {
  with_tool(() => {
    (text, mistake) = each(
      ("name,malt,smoke\nAssam,8,0\nAssam\u{200e},0,8\n", "is listed twice"),
      ("name,malt,smoke\n\u{200b},8,0\n", "a tea has no name"),
      ("name,malt,malt\u{200e}\nAssam,8,8\n", "is listed twice"),
    )

    write_file("stock", text)
    write_file("lost", "name,malt\nCaravan,6\n")
    refused = run_command("find stock lost")
    expect (refused.exit_code, refused.stdout[..]) == (1, "")
    expect refused.stderr.ends_with("{mistake}\n")
  })
}

// No two of these look alike in a recipe, where any control character is shown as U+FFFD.
table Look | name_text: Str {
  blank    | ""
  assam    | "Assam"
  assam_2  | "Assam 2"
  accented | "Thé"
  bare     | "The"
  chinese  | "正山小种"
  lot      | "Lot1"
  damaged  | "Lot\t1"
}

const unseen = "\u{ad}\u{34f}\u{61c}\u{200b}\u{200c}\u{200d}\u{200e}\u{200f}\u{2060}\u{3164}\u{fe0f}\u{feff}\u{e0041}"
const controls = "\t\n\u{1}\u{7f}\u{85}\u{202e}\u{fffd}"

fn any_char(edit rng: random.Rng, choices: Str) -> Char {
  choices.char_list()[rng.below(choices.char_count())]
}

// Returns one of the many cells that have this look, apart from case and surrounding spaces.
fn cell_with(look: Look, edit rng: random.Rng) -> Text {
  spaces = " ".repeat(rng.below(2))
  unseen_chance = if rng.chance(0.5) { 0.3 } else { 0.0 }
  var cell = ""
  for c in "{spaces}{look.name_text}{spaces}".chars {
    while rng.chance(unseen_chance) { cell.push_char(any_char(edit rng, unseen)) }
    cell.push_char(if c == '\t' { any_char(edit rng, controls) } else { c })
  }

  while rng.chance(unseen_chance) { cell.push_char(any_char(edit rng, unseen)) }
  if rng.chance(0.3) { cell = unicode.upper(cell) }
  if cell.has('\n') or rng.chance(0.3) { "\"{cell}\"" } else { cell }
}

type Named = leaves | favorites | notes

test "two names are accepted if and only if a reader can see them and tell them apart" (
  seed: u32,
  first: Look,
  named: Named,
) with scenarios {
  var rng = random.new(seed)
  second = if rng.chance(0.5) { first } else { Look.all[rng.below(Look.all.size)] }
  (a, b) = (cell_with(first, edit rng), cell_with(second, edit rng))

  // Blank lines at the end let the vector reader take the rows.
  rows = "name,malt,smoke\n{a},8,0\n{b},0,8\n" + "\n".repeat(65 * rng.below(2))
  with_tool(() => {
    write_file("lost", "name,malt,smoke\nCaravan,6,2\n")
    match named {
      :leaves => write_file("stock", rows)
      :favorites => write_file("lost", rows)
      :notes => {
        write_file("stock", "name,{a},{b}\nAssam,8,0\nLapsang,0,8\n")
        write_file("lost", "name,{cell_with(second, edit rng)}\nCaravan,6\n")
      }
    }

    found = run_command("find stock lost")
    if first == :blank or second == :blank {
      expect found.exit_code == 1 and found.stderr.ends_with("has no name\n")
    } else if first == second {
      expect found.exit_code == 1 and found.stderr.ends_with("is listed twice\n")
    } else {
      expect found.exit_code == 0 and found.stdout.contains("Mismatch: 0.0%")
      if named == :notes { expect found.stdout.contains("100.00 g  Lapsang\n") }
    }
  })
}

test "an option that's out of range is refused" with scenarios {
  with_tool(() => {
    for option in ["-k 0", "-b 0", "-b 0.001", "-b -5", "-t 11"] {
      refused = run_command("find stock lost {option}")
      expect (refused.exit_code, refused.stdout[..]) == (2, "")
    }
  })
}

test "a reader that goes away ends the tool with 141" with scenarios {
  with_tool(() => {
    process = start_command("find stock lost")
    process.close_output()
    expect process.wait_for_exit(1m) == 141
  })
}
