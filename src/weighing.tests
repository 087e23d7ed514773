import random
import ./recipe { Batch, Grams, Increment, Portion }
import ./samples { FewKinds, FewLeaves, FewNotes, awkward_teas, in_increments, searched }

test "each lane's portions are those of the plain recipe" (
  seed: u32,
  leaf_count: FewLeaves,
  note_count: FewNotes,
  max_kinds: FewKinds,
  any_batch: BatchUnits,
  any_increment: Increment,
) {
  increment = each(Increment(0.01), any_increment)
  batch = in_increments(Grams.units(any_batch), increment)
  var rng = random.new(seed)
  teas = awkward_teas(edit rng, leaf_count, note_count)
  (stock, flights) = searched(teas, awkward_teas(edit rng, 5, note_count), max_kinds)
  weighed = weigh(flights[0], stock, max_kinds, batch.units, increment)
  for lane in 0..6 {
    var portions = List<Portion>()
    for slot, row in weighed.grams {
      grams = Grams.units(row[lane])
      if grams > 0 {
        portions.push(Portion { leaf: weighed.leaves[slot][lane], grams })
      }
    }

    expect portions == recipe.weigh(teas, flights[0].steps_of(lane), max_kinds, batch, increment)
  }
}
