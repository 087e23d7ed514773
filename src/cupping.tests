import random
import ./faults { level_of, note_of, wanted_of }
import ./recipe { Grams, Increment }
import ./samples { FewKinds, FewLeaves, FewNotes, awkward_teas, in_increments, searched }
import ./tasting
import ./weighing

type Tolerance = Level where it <= 1

test "each lane tastes as the plain recipe does" (
  seed: u32,
  leaf_count: FewLeaves,
  note_count: FewNotes,
  max_kinds: FewKinds,
  any_batch: BatchUnits,
  any_increment: Increment,
  tolerance: Tolerance,
) {
  increment = each(Increment(0.01), any_increment)
  batch = in_increments(Grams.units(any_batch), increment)
  var rng = random.new(seed)
  teas = awkward_teas(edit rng, leaf_count, note_count)
  favorites = awkward_teas(edit rng, 4, note_count)
  (stock, flights) = searched(teas, favorites, max_kinds)
  weighed = weighing.weigh(flights[0], stock, max_kinds, batch.units, increment)
  cupped = taste(flights[0], weighed, stock, batch.units, tolerance)

  for lane, favorite in favorites {
    portions = recipe.weigh(teas, flights[0].steps_of(lane), max_kinds, batch, increment)
    if portions.is_empty() {
      expect cupped.doses[lane] == 0.0
      continue
    }

    plain = tasting.taste(teas, portions, favorite)
    expect (cupped.doses[lane], cupped.mismatches[lane]) == (plain.dose, plain.mismatch)

    listed = cupped.faults.map(row => row[lane]).filter(fault => fault != 0)
    off = tasting.Side.all.flat_map(side => {
      tasting.notes_off(side, plain.levels, favorite.levels, tolerance)
    })

    expect listed.map(fault => (Int(note_of(fault)), level_of(fault), wanted_of(fault)))
      == off.map(note => (Int(note), plain.levels[note].units, favorite.levels[note].units))
  }
}

test "a tie is rounded by its printed digits" {
  (level, units) = each((1.005, 100), (1.015, 102), (0.125, 12), (1.0050001, 101), (80.0, 8000))
  expect Int(to_hundredths([level; lanes])[5]) == units
}
