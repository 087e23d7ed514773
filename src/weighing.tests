import random
import ./recipe { Batch, Grams, Portion }
import ./samples { FewKinds, FewLeaves, FewNotes, awkward_teas, searched }

type Weight = Int where 0 <= it <= 1 << 48

fn whole(number: F64) -> Int { number.to_int() else panic("it's a whole number") }

fn expect_same_split(amount: BatchUnits, weights: [Int]) {
  parts = split(F64(amount), weights.map(weight => [F64(weight); lanes])).map(row => whole(row[3]))
  expected =
    Grams.units(amount).split_by_weights(weights) else List.filled(weights.size, Grams.units(0))
  expect parts == expected.map(part => part.units)
}

test "a split is the library's" (amount: BatchUnits, weights: [Weight; 4]) {
  expect_same_split(amount, weights)
}

test "so is one with ties, or with a quotient that's all but whole" {
  large = (1 << 49) - 1
  amount = each(1, 100, large - 1, large, large + 1, 2 * large, 2 * large + 1, 1 << 50)
  expect_same_split(amount, [1, 1, 1])
  expect_same_split(amount, [large, 0, large])
  expect_same_split(amount, [large, large - 1, 1])
  expect_same_split(amount, [large - 1, large + 1, 1])
}

test "each lane's portions are those of the plain recipe" (
  seed: u32,
  leaf_count: FewLeaves,
  note_count: FewNotes,
  max_kinds: FewKinds,
  batch: BatchUnits,
) {
  var rng = random.new(seed)
  teas = awkward_teas(edit rng, leaf_count, note_count)
  (stock, flights) = searched(teas, awkward_teas(edit rng, 5, note_count), max_kinds)
  weighed = weigh(flights[0], stock, max_kinds, batch)
  for lane in 0..6 {
    var portions = List<Portion>()
    for slot, row in weighed.grams {
      grams = Grams.units(whole(row[lane]))
      if grams > 0 {
        portions.push(Portion { leaf: weighed.leaves[slot][lane], grams })
      }
    }

    expect portions == recipe.weigh(teas, flights[0].steps_of(lane), max_kinds, Grams.units(batch))
  }
}
