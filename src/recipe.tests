import random
import ./plain
import ./samples { FewKinds, FewLeaves, FewNotes, awkward_teas, tea }

fn recipe_for(stock: [Tea], favorite: Tea, batch: Batch) -> List<(Size, Grams)> {
  steps = plain.search(stock, [favorite], 5)[0]
  weigh(stock, steps, 5, batch).map(portion => (portion.leaf, portion.grams))
}

test "a stocked favorite is its own recipe" {
  stock = [tea("A", [6, 1, 0]), tea("B", [5, 2, 1])]
  expect recipe_for(stock, stock[1], 250) == [(1, 250)]
}

test "a quiet leaf is weighed out more heavily, and is listed first" {
  stock = [tea("Loud", [8, 0]), tea("Quiet", [0, 2])]
  expect recipe_for(stock, tea("Lost", [4, 4]), 100) == [(1, 80), (0, 20)]
}

test "an even mix of two related teas comes back nearly even" {
  stock = [tea("A", [6, 6, 0]), tea("B", [0, 6, 6])]
  [(0, a), (1, b)] = recipe_for(stock, tea("Lost", [3, 6, 3]), 100) else panic("two leaves")
  expect 45 <= b <= a <= 55
}

test "a leaf that's too little to weigh is left out" {
  stock = [tea("A", [10, 0]), tea("B", [0, 10])]
  expect recipe_for(stock, tea("Lost", [10, 1]), 0.02) == [(0, 0.02)]
}

test "no steps make no recipe" { expect weigh([], [], 5, 100) == [] }

test "a recipe has stocked leaves, each once, within the limit, that add up to the batch" (
  seed: u32,
  leaf_count: FewLeaves,
  note_count: FewNotes,
  max_kinds: FewKinds,
  batch: Batch,
) {
  var rng = random.new(seed)
  stock = awkward_teas(edit rng, leaf_count, note_count)
  steps = plain.search(stock, awkward_teas(edit rng, 1, note_count), max_kinds)[0]
  portions = weigh(stock, steps, max_kinds, batch)

  expect portions.size <= max_kinds
  expect portions.all(portion => portion.leaf < stock.size and portion.grams > 0)
  expect Set.of(portions.map(portion => portion.leaf)).size == portions.size
  expect portions.sum(portion => portion.grams.units)
    == if steps.is_empty() { 0 } else { batch.units }
}
