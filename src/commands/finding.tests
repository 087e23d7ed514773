// The recipes that `find` prints, and the leaves that are too faint for them.
import random
import server/scenarios { CommandResult, run_command, write_file }
import /src/main { with_tool }
import /src/samples { share_a_note, shop }
import ./fixtures { FindInput, expect_recipes, lines, sheet_text, widened }

test "a recipe has proportions, weights and the notes that are off" with scenarios {
  with_tool(() => {
    expect run_command("find stock lost --batch 250") == CommandResult {
      stdout: lines([
        "Caravan",
        "  75.0%  187.50 g  Assam",
        "  25.0%   62.50 g  Lapsang",
        "  Brew 1.00 times the usual amount of leaf.",
        "  Mismatch: 15.6%",
        "  Too weak:",
        "    rose  0.00  wanted 1.00",
        "  Too strong: nothing",
      ]),
    }
  })
}

test "the blender sets the kinds and the tolerance" with scenarios {
  with_tool(() => {
    write_file("stock", "name,malt,smoke,honey,rose\nAssam,4,0,2,0\nLapsang,0,8,0,0\n")
    expect run_command("find stock lost -k 1 -t 1.2").stdout == lines([
      "Caravan",
      "  100.0%  100.00 g  Assam",
      "  Brew 1.20 times the usual amount of leaf.",
      "  Mismatch: 54.5%",
      "  Too weak:",
      "    smoke  0.00  wanted 2.00",
      "  Too strong:",
      "    honey  2.40  wanted 0.00",
    ])
  })
}

test "a favorite with no recipe says why" with scenarios {
  with_tool(() => {
    write_file("lost", "name,rose\nRose\u{1b}[2J,7\nWater,\n")
    expect run_command("find stock lost") == CommandResult {
      stdout: lines([
        "Rose\u{fffd}[2J",
        "  No recipe: no stocked leaf fits it.",
        "  Too weak:",
        "    rose  0.00  wanted 7.00",
        "  Too strong: nothing",
        "",
        "Water",
        "  No recipe: it has no flavor notes to match.",
      ]),
    }
  })
}

test "a stock with no teas gives no recipe" with scenarios {
  input = FindInput {
    stock: "name,malt,smoke\n",
    favorites: "name,malt,smoke\nOld Caravan,2.00,6.00\n",
  }

  expect_recipes(input, [
    "Old Caravan",
    "  No recipe: no stocked leaf fits it.",
    "  Too weak:",
    "    smoke  0.00  wanted 6.00",
    "    malt   0.00  wanted 2.00",
    "  Too strong: nothing",
  ])
}

test "a sliver of a leaf isn't shown as 0%" with scenarios {
  header = "name,malt{List.filled_by(30, note => ",smoke {note}").join("")}"
  input = FindInput {
    stock: "{header}\nMild,3{",0".repeat(30)}\nLapsang,0{",10".repeat(30)}\n",
    favorites: "{header}\nOld Breakfast,9{",0.01".repeat(30)}\n",
  }

  expect_recipes(input, [
    "Old Breakfast",
    "  100.0%  99.97 g  Mild",
    "   <0.1%   0.03 g  Lapsang",
    "  Brew 3.00 times the usual amount of leaf.",
    "  Mismatch: 0.1%",
    "  Too weak: nothing",
    "  Too strong: nothing",
  ])
}

test "a leaf that's too faint doesn't win by its shape" with scenarios {
  input = FindInput {
    stock: "name,malt,smoke\nAssam,8,0.5\nDust,0.01,0\n",
    favorites: "name,malt\nOld Breakfast,8\n",
  }

  expect_recipes(input, [
    "Old Breakfast",
    "  100.0%  100.00 g  Assam",
    "  Brew 0.996 times the usual amount of leaf.",
    "  Mismatch: 6.2%",
    "  Too weak: nothing",
    "  Too strong: nothing",
  ])
}

test "a leaf that's too faint for one favorite is still there for a milder one" with scenarios {
  input = FindInput {
    stock: "name,floral,honey,malt,grass\nSilver Needle,2,1,0,0\nJasmine Pearl,8,3,0,1\nYunnan Gold,1,6,3,0\n",
    favorites: "name,floral,honey\nOld Garden,8,4\nOld White,3,1.5\n",
  }

  expect_recipes(input, [
    "Old Garden",
    "  87.2%  87.17 g  Jasmine Pearl",
    "  12.8%  12.83 g  Yunnan Gold",
    "  Brew 1.12 times the usual amount of leaf.",
    "  Mismatch: 12.2%",
    "  Too weak: nothing",
    "  Too strong:",
    "    grass  0.98  wanted 0.00",
    "",
    "Old White",
    "  100.0%  100.00 g  Silver Needle",
    "  Brew 1.50 times the usual amount of leaf.",
    "  Mismatch: 0.0%",
    "  Too weak: nothing",
    "  Too strong: nothing",
  ])
}

test "a faint leaf doesn't crowd a strong one out of a small batch" with scenarios {
  input = FindInput {
    stock: "name,malt,smoke\nDust,0.01,0\nLapsang,0,9\n",
    favorites: "name,malt,smoke\nOld Caravan,8,2\n",
    options: "--batch 10",
  }

  expect_recipes(input, [
    "Old Caravan",
    "  100.0%  10.00 g  Lapsang",
    "  Brew 0.222 times the usual amount of leaf.",
    "  Mismatch: 97.0%",
    "  Too weak:",
    "    malt  0.00  wanted 8.00",
    "  Too strong: nothing",
  ])
}

test "a faint leaf wins no tie, and uses up no kind" with scenarios {
  input = FindInput {
    stock: "name,malt,honey,grass\nSpent Assam,2,0,0\nAssam,8,0,0\nHay,0,1,3\n",
    favorites: "name,malt,honey\nOld Gold,9,6\n",
    options: "--kinds 2",
  }

  expect_recipes(input, [
    "Old Gold",
    "  65.2%  65.22 g  Assam",
    "  34.8%  34.78 g  Hay",
    "  Brew 1.72 times the usual amount of leaf.",
    "  Mismatch: 52.6%",
    "  Too weak:",
    "    honey  0.60  wanted 6.00",
    "  Too strong:",
    "    grass  1.80  wanted 0.00",
  ])
}

test "a third of the favorite's highest level is just enough, on either path" with scenarios {
  input = FindInput {
    stock: each(
      widened("name,malt,smoke\nDust,0.01,0\nMild,3,0\nBold,8,2\n"),
      "name,malt,smoke\nMild,3,0\nBold,8,2\n",
    ),
    favorites: "name,malt\nNine,9\nOver Nine,9.01\n",
    options: "--kinds 1",
  }

  expect_recipes(input, [
    "Nine",
    "  100.0%  100.00 g  Mild",
    "  Brew 3.00 times the usual amount of leaf.",
    "  Mismatch: 0.0%",
    "  Too weak: nothing",
    "  Too strong: nothing",
    "",
    "Over Nine",
    "  100.0%  100.00 g  Bold",
    "  Brew 1.06 times the usual amount of leaf.",
    "  Mismatch: 24.3%",
    "  Too weak:",
    "    malt  8.48  wanted 9.01",
    "  Too strong:",
    "    smoke  2.12  wanted 0.00",
  ])
}

test "a favorite is told when the leaves that fit it are too faint" with scenarios {
  input = FindInput {
    stock: "name,floral,smoke,citrus\nSilver Needle,2,0,0\nLapsang,0,9,0\nWater,0,0,0\n",
    favorites: "name,floral,citrus\nOld Jasmine,9,0\nOld Lemon,0,9\nNothing,0,0\n",
  }

  expect_recipes(input, [
    "Old Jasmine",
    "  No recipe: no stocked leaf that fits it is strong enough.",
    "  Too weak:",
    "    floral  0.00  wanted 9.00",
    "  Too strong: nothing",
    "",
    "Old Lemon",
    "  No recipe: no stocked leaf fits it.",
    "  Too weak:",
    "    citrus  0.00  wanted 9.00",
    "  Too strong: nothing",
    "",
    "Nothing",
    "  No recipe: it has no flavor notes to match.",
  ])
}

// Over 64 notes, or with the heaviest batch, this is the general path.
test "rows that are too faint for a favorite never change its recipe" (seed: u32) with scenarios {
  var rng = random.new(seed)
  notes = List.filled_by(1 + rng.below(90), note => "n{note}")
  var teas = shop(seed, :faded, rng.below(30), 4, notes.size)
  for number, edit favorite in teas.favorites { favorite.name = "Lost {number}" }

  batch = ["0.05", "100", "40000000000000"][rng.below(3)]
  command = "find stock lost -k {1 + rng.below(5)} -b {batch}"
  at = rng.below(teas.favorites.size)
  strong = teas.stock.filter(leaf => not samples.is_too_faint(leaf, teas.favorites[at]))
  faint = teas.stock.filter(leaf => samples.is_too_faint(leaf, teas.favorites[at]))

  with_tool(() => {
    write_file("lost", sheet_text(notes, teas.favorites))
    write_file("stock", sheet_text(notes, strong))
    var expected = card_at(at, run_command(command))
    if faint.any(leaf => share_a_note(leaf, teas.favorites[at])) {
      expected = expected.replace("leaf fits it.", "leaf that fits it is strong enough.")
    }

    write_file("stock", sheet_text(notes, teas.stock))
    expect card_at(at, run_command(command)) == expected
  })
}

fn card_at(at: Size, found: CommandResult) -> Text {
  expect found.exit_code == 0
  found.stdout.split_text("\n\n").get(at) else panic("each favorite has a card")
}
