fn invented(seed: Int) -> (Sheet, List<Tea>) {
  var rng = random.new(seed)
  sheet = stock(edit rng, 5)
  lost = favorites(edit rng, sheet.teas, 3)
  (sheet, lost)
}

test "made-up teas have all 48 notes, and some flavor" (seed: Int) {
  (sheet, lost) = invented(seed)
  expect (sheet.teas.size, lost.size) == (5, 3)
  for made in sheet.teas + lost {
    expect made.levels.size == 48
    expect made.levels.any(level => level > 0)
  }
}

test "the seed decides the teas" {
  expect invented(1) == invented(1)
  expect invented(1) != invented(2)
}
