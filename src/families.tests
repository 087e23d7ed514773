import ./page { Page }
import ./samples { tea }

test "leaves with the same main notes are a family, and a stray joins the nearest" {
  var teas = List.filled_by(100, leaf => {
    tea("A", if leaf % 2 == 0 { [5, 4, 0, 0, 0] } else { [0, 0, 6, 2, 0] })
  })

  teas.push(tea("Stray", [0, 0, 1, 0, 9]))
  stock = Pantry.of(Page.of(teas, 5))
  found = Families.of(stock)
  expect found.all.map(family => (Int(family.notes[0]), Int(family.notes[1]))) == [(0, 1), (2, 3)]
  expect [0, 1, 98, 99, 100].map(leaf => Int(found.family_of(stock.leaf(leaf)))) == [0, 1, 0, 1, 1]
}

test "any leaf has a family" {
  stock = Pantry.of(Page.of([tea("Water", [0])], 1))
  found = Families.of(stock)
  expect found.family_of(stock.leaf(0)) < found.all.size
}
