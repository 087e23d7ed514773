import random
import ./plain
import ./samples { FewKinds, FewLeaves, FewNotes, awkward_teas, in_increments, tea }

fn recipe_for(
  stock: [Tea],
  favorite: Tea,
  batch: Batch,
  increment: Increment = 0.01,
) -> List<(Size, Grams)> {
  steps = plain.search(stock, [favorite], 5)[0]
  weigh(stock, steps, 5, batch, increment).map(portion => (portion.leaf, portion.grams))
}

test "a stocked favorite is its own recipe" {
  stock = [tea("A", [6, 1, 0]), tea("B", [5, 2, 1])]
  expect recipe_for(stock, stock[1], 250) == [(1, 250)]
}

test "a quiet leaf is weighed out more heavily, and is listed first" {
  stock = [tea("Loud", [8, 0]), tea("Quiet", [0, 2])]
  expect recipe_for(stock, tea("Lost", [4, 4]), 100) == [(1, 80), (0, 20)]
}

test "an even mix of two related teas comes back nearly even" {
  stock = [tea("A", [6, 6, 0]), tea("B", [0, 6, 6])]
  [(0, a), (1, b)] = recipe_for(stock, tea("Lost", [3, 6, 3]), 100) else panic("two leaves")
  expect 45 <= b <= a <= 55
}

test "a leaf that's too little to weigh is left out" {
  stock = [tea("A", [10, 0]), tea("B", [0, 10])]
  expect recipe_for(stock, tea("Lost", [10, 1]), 0.02) == [(0, 0.02)]
}

test "weights are the nearest multiples of the increment, if those add up" {
  stock = [tea("A", [10, 0]), tea("B", [0, 10])]
  lost = tea("Lost", [6, 3])
  expect recipe_for(stock, lost, 100) == [(0, 66.67), (1, 33.33)]
  expect recipe_for(stock, lost, 100, 0.25) == [(0, 66.75), (1, 33.25)]
  expect recipe_for(stock, lost, 100, 2.5) == [(0, 67.5), (1, 32.5)]
  expect recipe_for(stock, lost, 100, 5) == [(0, 65), (1, 35)]
  expect recipe_for(stock, lost, 1000, 1000) == [(0, 1000)]
}

test "if the nearest multiples don't add up, the earlier picked of equal leaves get what's left" {
  stock = [tea("A", [8, 0, 0]), tea("B", [0, 8, 0]), tea("C", [0, 0, 8])]
  lost = tea("Lost", [4, 4, 4])
  expect recipe_for(stock, lost, 100, 1) == [(0, 34), (1, 33), (2, 33)]
  expect recipe_for(stock, lost, 100, 5) == [(0, 35), (1, 35), (2, 30)]
  expect recipe_for(stock, lost, 100, 50) == [(0, 50), (1, 50)]
}

test "no steps make no recipe" { expect weigh([], [], 5, 100, 0.01) == [] }

test "a recipe has stocked leaves, each once, within the limit, that add up to the batch" (
  seed: u32,
  leaf_count: FewLeaves,
  note_count: FewNotes,
  max_kinds: FewKinds,
  any_batch: Batch,
  any_increment: Increment,
) {
  increment = each(Increment(0.01), any_increment)
  batch = in_increments(any_batch, increment)
  var rng = random.new(seed)
  stock = awkward_teas(edit rng, leaf_count, note_count)
  steps = plain.search(stock, awkward_teas(edit rng, 1, note_count), max_kinds)[0]
  portions = weigh(stock, steps, max_kinds, batch, increment)

  expect portions.size <= max_kinds
  expect portions.all(portion => portion.leaf < stock.size and portion.grams > 0)
  expect portions.all(portion => portion.grams.units % increment.units == 0)
  expect Set.of(portions.map(portion => portion.leaf)).size == portions.size
  expect portions.sum(portion => portion.grams.units)
    == if steps.is_empty() { 0 } else { batch.units }
}

test "each weight is within an increment of its share, and moving one would come no closer" (
  seed: u32,
  leaf_count: FewLeaves,
  note_count: FewNotes,
  max_kinds: FewKinds,
  increment: Increment,
) {
  var rng = random.new(seed)
  stock = awkward_teas(edit rng, leaf_count, note_count)
  steps = plain.search(stock, awkward_teas(edit rng, 1, note_count), max_kinds)[0]
  if steps.is_empty() { return }

  count = 1 + rng.below(each(5, 500))
  portions = weigh(stock, steps, max_kinds, Grams.units(count * increment.units), increment)

  // How far each stocked leaf's weight is above its exact share, in increments.
  var excess = List.filled(stock.size, 0.0)
  total = steps.sum(step => step.amount(pursuit.length(stock[step.leaf].levels)))
  for step in steps {
    excess[step.leaf] -= F64(count) * step.amount(pursuit.length(stock[step.leaf].levels)) / total
  }

  for portion in portions {
    excess[portion.leaf] += F64(portion.grams.units) / F64(increment.units)
  }

  expect excess.all(over => over.abs() < 1.0)
  expect excess.all(over => excess.all(other => over - other <= 1.0 + 1e-9))
}
