import ./recipe { Grams }

type Weight = Int where 0 <= it <= 1 << 48

fn expect_same_split(amount: Amount, weights: [Int]) {
  rows = split(amount, weights.map(weight => [weight; lanes]), [weights.sum(); lanes])
  expected =
    Grams.units(amount).split_by_weights(weights) else List.filled(weights.size, Grams.units(0))
  expect rows.map(row => row[3]) == expected.map(part => part.units)
}

test "a split is the library's" (amount: Amount, weights: [Weight; 4]) {
  expect_same_split(amount, weights)
}

test "a split is the library's with ties, or with a quotient that's all but whole" {
  large = (1 << 49) - 1
  amount = each(1, 100, large - 1, large, large + 1, 2 * large, 2 * large + 1, 1 << 50)
  expect_same_split(amount, [1, 1, 1])
  expect_same_split(amount, [large, 0, large])
  expect_same_split(amount, [large, large - 1, 1])
  expect_same_split(amount, [large - 1, large + 1, 1])
}
