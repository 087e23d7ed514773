import random
import ./samples { FewKinds, FewLeaves, FewNotes, Shop, awkward_teas, expect_descent }

// This goes past one job, and past one group within it.
type FewFavorites = Int where 0 <= it <= 31

test "the wide search takes the plain one's steps" (
  seed: u32,
  leaf_count: FewLeaves,
  favorite_count: FewFavorites,
  note_count: FewNotes,
  max_kinds: FewKinds,
) {
  var rng = random.new(seed)
  stock = awkward_teas(edit rng, leaf_count, note_count)
  favorites = awkward_teas(edit rng, favorite_count, note_count)
  expect search(stock, favorites, max_kinds) == plain.search(stock, favorites, max_kinds)
}

test "the wide search takes the plain one's steps when the chosen leaves fill several blocks" {
  Shop { stock, favorites } = samples.all_ties()
  steps = search(stock, favorites, Int.max_value())
  expect steps == plain.search(stock, favorites, Int.max_value())
  expect Set.of(steps[2].map(step => step.leaf)).size == 40
}

test "each step lowers the real mismatch on more notes than the proof covers" (seed: u32) {
  var rng = random.new(seed)
  stock = awkward_teas(edit rng, 3, 1200)
  favorite = awkward_teas(edit rng, 1, 1200)[0]
  steps = search(stock, [favorite], 2)[0]
  expect not steps.is_empty()
  expect_descent(stock, favorite, steps, 2)
}
