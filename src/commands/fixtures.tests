// What the tests of the commands share: their files, and running the tool on them.
import server/scenarios { CommandResult, run_command, write_file }
import /src/flavor { Tea }
import /src/main { with_tool }
import /src/page
import /src/sheet

pub fn lines(texts: [Str]) -> Text { texts.join("\n") + "\n" }

pub const ten_leaves = lines([
  "name,malt,smoke,honey,cocoa,muscatel,floral,citrus,grass,toast,earth,brisk",
  "Assam,8,,2,2,,,,,1,1,7",
  "Ceylon,3,,2,,1,1,5,,,,8",
  "Darjeeling,1,,2,,8,5,2,2,,,5",
  "Keemun,4,2,3,6,1,3,,,2,1,3",
  "Lapsang Souchong,3,9,1,1,,,,,3,2,3",
  "Yunnan Gold,6,,8,4,,1,,,1,2,2",
  "Da Hong Pao,1,1,3,3,2,3,,,8,2,2",
  "Jasmine Pearl,,,3,,,9,,3,,,1",
  "Sencha,,,,,,1,1,9,,,4",
  "Ripe Pu-erh,2,1,1,3,,,,,1,9,1",
])

pub const two_favorites = lines([
  "name,malt,smoke,honey,cocoa,muscatel,floral,citrus,toast,earth,brisk",
  "Old Caravan,5,4,3,3,,1,,3,1.5,3.5",
  "Station Hotel Afternoon,3,,2.5,,4,4,6,,,4.5",
])

pub fn sheet_text(notes: [Text], teas: [Tea]) -> Text {
  rows = teas.map(one => "{one.name},{one.levels.map(level => "{level}").join(",")}\n")
  "name,{notes.join(",")}\n{rows.join("")}"
}

// Gives a sheet 65 notes, which is too many for the fast path. The new ones are blank, and go
// before its last note, so that the 65th is a real one. No cell may have a comma in it.
pub fn widened(text: Str) -> Text {
  added = page.max_notes + 1 - text.cut('\n').0.count(",")
  var wide = ""
  for number, row in text.lines() {
    (start, some(last)) = row.cut_last(',') else panic("a sheet has a note")
    blanks = List.filled_by(added, note => if number == 0 { ",blank {note}" } else { "," })
    wide.add("{start}{blanks.join("")},{last}\n")
  }

  wide
}

expect sheet.read_sheet(widened("name,a,b\nTea,1,2\n"), none).teas[0].levels[63..] == [0, 2]

// The text of each file, and the rest of the command line.
pub data FindInput { stock: Text, favorites: Text, options: Text = "" }
pub data PlanInput { stock: Text, favorites: Text, on_hand: Text, orders: Text, options: Text = "" }

pub fn expect_recipes(input: FindInput, expected: [Str]) {
  with_tool(() => {
    write_file("stock", input.stock)
    write_file("lost", input.favorites)
    expect run_command("find stock lost {input.options}")
      == CommandResult { stdout: lines(expected) }
  })
}

pub fn run_plan_on(input: PlanInput) -> CommandResult {
  write_file("stock", input.stock)
  write_file("lost", input.favorites)
  write_file("have", input.on_hand)
  write_file("orders", input.orders)
  run_command("plan stock lost have orders {input.options}")
}

pub fn expect_plan(input: PlanInput, expected: [Str]) {
  with_tool(() => {
    expect run_plan_on(input) == CommandResult { stdout: lines(expected) }
  })
}
