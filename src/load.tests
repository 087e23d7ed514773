import ./flavor { Tea }
import ./samples { teas_on }
import ./stores { Favorites }

type Step = Int where 1 <= it <= 80

fn teas_of(whole: Str, step: Step, known_notes: [Text]? = none) -> List<Tea>? {
  loaded = try in_pieces<Favorites>(
    whole.size,
    step,
    known_notes,
    (at, size) => copy whole.bytes[at..at + size],
  )
  loaded.teas.pages.flat_map(one => teas_on(one))
}

test "every row is read once, wherever the pieces end" (step: Step) {
  ending = each("", "\n", "\r\n\n")
  whole = "\u{feff}Name, malt ,smoke\r\n\"Assam, broken\",7.5,\r\n,,\n\nA,1,2\nB,3.333,10{ending}"
  expect teas_of(whole, step) == sheet.read_stock(whole).teas
}

test "a line can be far longer than a piece" {
  whole = "name,{"n".repeat(1500)}\nA,1\n{"B".repeat(1500)},2\nC,3\n"
  expect teas_of(whole, 80) == sheet.read_stock(whole).teas
}

test "favorites get the stock's notes" {
  notes: List<Text> = ["malt", "honey", "smoke"]
  expect teas_of("name,SMOKE,malt\nCaravan,4,6\n", 9, notes)
    == [Tea { name: "Caravan", levels: [6, 0, 4] }]
  expect teas_of("name,rose\nCaravan,4\n", 9, notes) is none
}

test "a header alone is a sheet with no teas" {
  expect teas_of(each("name,malt", "name,malt\n"), 9) == List<Tea>()
}

test "what only the plain reader can judge is left to it" {
  whole = each(
    "",
    "\nname,malt\nA,1\n",
    "name,\"ma\nlt\"\nA,1\n",
    "name,malt\n\"A,1\nB\",1\n",
    "name,malt\nA,1\nB,2\na,3\n",
    "name,malt\nA,1\nB,11\n",
    "name,{List.filled_by(65, note => "n{note}").join(",")}\n",
  )

  expect teas_of(whole, each(1, 4, 80)) is none
}
