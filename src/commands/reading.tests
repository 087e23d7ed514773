// How `find` reads its files, on either path, and what it says of a bad one.
import random
import server/scenarios { CommandResult, run_command, write_file }
import /src/flavor { Tea }
import /src/main { three_leaves, with_tool }
import /src/plain
import /src/report
import /src/samples { Kind, shop }
import /src/settings { Settings }
import /src/sheet { Sheet }
import ./fixtures { FindInput, expect_recipes, sheet_text, widened }

test "a sheet is read as a spreadsheet saves it" with scenarios {
  input = FindInput {
    stock: "\u{feff},,,\r\nName, Malt ,smoke,honey\r\n\"Assam, broken\",7.5,,2\r\n,,,\r\n Lapsang , 3.333 ,10,\r\n",
    favorites: "name,SMOKE,malt\r\n\"Caravan, 1998\",4,6\r\n",
    options: "-t 0.25",
  }

  expect_recipes(input, [
    "Caravan, 1998",
    "  58.4%  58.44 g  Assam, broken",
    "  41.6%  41.56 g  Lapsang",
    "  Brew 0.987 times the usual amount of leaf.",
    "  Mismatch: 16.6%",
    "  Too weak:",
    "    Malt  5.69  wanted 6.00",
    "  Too strong:",
    "    honey  1.15  wanted 0.00",
  ])
}

test "files that the fast path leaves to the general one get the same recipe" with scenarios {
  with_tool(() => {
    expected = run_command("find stock lost")
    write_file("odd", "\n" + three_leaves + "\"Two\nlines\",,,,\n")
    expect run_command("find odd lost") == expected

    write_file("wide", widened("name,malt,smoke,honey,rose\nAssam,8,,,\nLapsang,,8,,\n"))
    expect run_command("find wide lost") == expected
    expect run_command("find stock lost -b 40000000000000").stdout.contains("75.0%  300000")
  })
}

const blank_rows: List<Text> = ["", ",,", " ", "\"\", ,\t,,,", "\u{a0},\u{200b}"]

test "blank rows change nothing but a mistake's line, wherever they are" (seed: u32)
    with scenarios {
  var rng = random.new(seed)
  var rows = three_leaves.lines().map(row => copy row)
  for _ in 0..=rng.below(4) {
    rows.insert(rng.below(rows.size + 1), blank_rows[rng.below(blank_rows.size)])
  }

  spaced = rows.join("\n") + "\n"
  with_tool(() => {
    write_file("spaced", spaced)
    expect run_command("find spaced spaced") == run_command("find stock stock")

    write_file("bad", spaced + "Keemun\n")
    message = "blend: bad:{rows.size + 1}: expected 5 cells, but found 1\n"
    expect run_command("find bad lost") == CommandResult { exit_code: 1, stderr: message }
  })
}

// Long names let a few hundred rows make a file of several pieces.
fn with_padded_names(teas: [Tea], name_size: Size) -> List<Tea> {
  teas.map(one => Tea { ..one, name: one.name.pad_end(name_size) })
}

test "files that are read in pieces get the plain search's recipes" with scenarios {
  set_time_limit(120s)
  (kind, note_count) =
    each((Kind.awkward, 64), (:styled, 49), (:nearly_tied, 16), (:sparse, 33), (:faded, 50))
  notes = List.filled_by(note_count, note => "n{note}")
  teas = shop(1, kind, 300, 40, note_count)
  sheet = Sheet { notes, teas: teas.stock }

  // In so heavy a batch, the last bit of a score shows in the weights.
  settings = Settings { ..samples.usual, max_kinds: 4, batch: 10_000_000_000_000 }
  searches = plain.search(teas.stock, teas.favorites, settings.max_kinds)
  recipes =
    List.filled_by(40, at => report.describe(sheet, teas.favorites[at], searches[at], settings))

  with_tool(() => {
    write_file("stock", sheet_text(notes, with_padded_names(teas.stock, 900)))
    write_file("lost", sheet_text(notes, with_padded_names(teas.favorites, 4000)))
    expect run_command("find stock lost -k 4 -b 10000000000000")
      == CommandResult { stdout: recipes.join("\n") }
  })
}

test "a bad file is named, and nothing is printed" with scenarios {
  with_tool(() => {
    write_file("bad", "name,malt\nA,1\nB,11\n")
    write_file("bare", "name,malt\n")
    message = "blend: bad:3: malt is \"11\", which isn't a number from 0 to 10\n"
    expect run_command("find bad lost") == CommandResult { exit_code: 1, stderr: message }
    expect run_command("find stock bad") == CommandResult { exit_code: 1, stderr: message }
    expect run_command("find stock bare")
      == CommandResult { exit_code: 1, stderr: "blend: bare: it lists no teas\n" }
    expect run_command("find stock x")
      == CommandResult { exit_code: 2, stderr: "blend: x: no such file or folder\n" }
  })
}

test "a favorite can't have a note that the stock lacks" with scenarios {
  with_tool(() => {
    write_file("stock", "name,malt,smoke\nAssam,8.00,\nLapsang,,8.00\n")
    write_file("lost", "name,malt,rose\nOld Garden,6,2\n")
    refused = run_command("find stock lost")
    expect (refused.exit_code, refused.stdout[..]) == (1, "")
    expect refused.stderr.starts_with("blend: lost:1: ")
  })
}
