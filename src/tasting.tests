import random
import ./plain
import ./recipe { Batch, Increment }
import ./samples { FewKinds, FewLeaves, FewNotes, awkward_teas, in_increments, tea }

test "the cup is the weighed leaves, at the dose that fits best" {
  stock = [tea("A", [4, 0, 0]), tea("B", [0, 4, 0])]
  portions = [Portion { leaf: 1, grams: 75 }, Portion { leaf: 0, grams: 25 }]
  tasting = taste(stock, portions, tea("Lost", [2, 6, 3]))
  expect tasting.dose == 2.0
  expect tasting.levels == [2, 6, 0]
  expect tasting.mismatch.is_near(3.0 / 7.0, 1e-12)
}

test "notes that are off by more than the tolerance are listed, worst first" {
  got: List<Points> = [4.5, 4.49, 0, 5.5, 5.51, 12]
  wanted: List<Level> = [5, 5, 5, 5, 5, 5]
  expect notes_off(:too_weak, got, wanted, 0.5) == [2, 1]
  expect notes_off(:too_strong, got, wanted, 0.5) == [5, 4]
}

test "any batch is worth brewing, and its mismatch is that of its levels" (
  seed: u32,
  leaf_count: FewLeaves,
  note_count: FewNotes,
  max_kinds: FewKinds,
  any_batch: Batch,
  any_increment: Increment,
) {
  increment = each(Increment(0.01), any_increment)
  batch = in_increments(any_batch, increment)
  var rng = random.new(seed)
  stock = awkward_teas(edit rng, leaf_count, note_count)
  favorite = awkward_teas(edit rng, 1, note_count)[0]
  steps = plain.search(stock, [favorite], max_kinds)[0]
  portions = recipe.weigh(stock, steps, max_kinds, batch, increment)
  if portions.is_empty() { return }

  tasting = taste(stock, portions, favorite)
  expect tasting.dose > 0.0
  expect 0.0 <= tasting.mismatch < 1.0

  var off = 0.0, whole = 0.0
  for note, level in favorite.levels {
    off += flavor.to_float(tasting.levels[note] - level).powi(2)
    whole += flavor.to_float(level).powi(2)
  }

  // Each level is rounded by up to half a hundredth.
  expect (off.sqrt() - tasting.mismatch * whole.sqrt()).abs() <= 0.00501 * F64(note_count).sqrt()
}
