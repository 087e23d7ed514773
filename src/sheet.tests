fn refusal(text: Str) -> Text {
  _ = read_stock(text) catch e { return "{e.line}: {e.message}" }
  "accepted"
}

test "a sheet as a spreadsheet saves it" {
  text = "\u{feff}Name, malt ,smoke\r\n\"Assam, broken\",7.5,\r\n,,\r\n\r\n Lapsang , 3.333 ,10\r\n"
  expect read_stock(text) == Sheet {
    notes: ["malt", "smoke"],
    teas: [
      Tea { name: "Assam, broken", levels: [7.5, 0] },
      Tea { name: "Lapsang", levels: [3.33, 10] },
    ],
  }
}

test "a sheet can start below an empty row" {
  expect read_stock(",,\r\nname,malt,smoke\r\nAssam,8,\r\n")
    == Sheet { notes: ["malt", "smoke"], teas: [Tea { name: "Assam", levels: [8, 0] }] }
}

test "favorites may have fewer notes, in another order" {
  notes: List<Text> = ["malt", "honey", "smoke"]
  expect read_sheet("name,SMOKE,malt\nCaravan,4,6\n", notes).teas
    == [Tea { name: "Caravan", levels: [6, 0, 4] }]
  expect read_sheet("name,mlat\nCaravan,4\n", notes) fails Invalid {
    line: 1,
    message: "the stock file has no note called \"mlat\"",
  }
}

test "a mistake is refused, with its line" {
  expect refusal("") == "1: the file is empty"
  expect refusal("Assam,7\n") == "1: expected a header such as name,malt,smoke"
  expect refusal("name\nAssam\n") == "1: expected a header such as name,malt,smoke"
  expect refusal("name,malt,\n") == "1: a note has no name"
  expect refusal("name,malt,Malt\n") == "1: the note \"Malt\" is listed twice"
  expect refusal("name,malt\n ,1\n") == "2: a tea has no name"
  expect refusal("name,malt\nAssam,1\n\nassam ,2\n") == "4: the tea \"assam\" is listed twice"
  expect refusal("name,malt\nAssam,1,5\n") == "2: expected 2 cells, but found 3"
  expect refusal("name,malt\nAssam\n") == "2: expected 2 cells, but found 1"
  expect refusal("name,malt\n\"Assam,1\n").starts_with("2: ")
}

test "a level has to be on the scale" {
  cell = each("-1", "10.01", "NaN", "inf", "1e999", "lots")
  expect refusal("name,malt\nAssam,{cell}\n")
    == "2: malt is \"{cell}\", which isn't a number from 0 to 10"
}

test "every level reads back as it was written" (malt: Level, smoke: Level) {
  expect read_stock("name,malt,smoke\nA,{malt},{smoke}").teas[0].levels == [malt, smoke]
}

test "a damaged sheet is refused, or has a level for each note" (position: u8, byte: u8) {
  var bytes = copy "name,malt,smoke\n\"A, b\",7.5,\nC,1,10\n".bytes
  bytes[Int(position) % bytes.size] = byte
  sheet = read_stock(bytes.utf8_lossy()) catch _ { return }
  expect sheet.teas.all(tea => tea.levels.size == sheet.notes.size)
}
