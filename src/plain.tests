import random
import ./samples { FewKinds, FewLeaves, awkward_teas, expect_descent, tea }

type NoteCount = Int where 1 <= it <= 48

fn leaves_picked(stock: [Tea], favorite: Tea, max_kinds: MaxKinds) -> List<Size> {
  Set.of(search(stock, [favorite], max_kinds)[0].map(step => step.leaf)).keys()
}

test "a leaf wins by its fit, and not by being loud" {
  stock = [tea("Loud", [10, 10]), tea("Quiet", [2, 1])]
  expect leaves_picked(stock, tea("Lost", [4, 2]), 5) == [1]
}

test "a tie goes to the earlier leaf" {
  stock = [tea("Other", [0, 1]), tea("First", [5, 0]), tea("Second", [5, 0])]
  expect leaves_picked(stock, tea("Lost", [4, 0]), 5) == [1]
}

test "the strongest notes are covered first, up to the limit on kinds" {
  stock = [tea("A", [5, 0, 0]), tea("B", [0, 5, 0]), tea("C", [0, 0, 5])]
  lost = tea("Lost", [2, 6, 4])
  expect leaves_picked(stock, lost, 1) == [1]
  expect leaves_picked(stock, lost, 2) == [1, 2]
  expect leaves_picked(stock, lost, Int.max_value()) == [1, 2, 0]
}

test "a trace of a note doesn't bring in another leaf" {
  stock = [tea("A", [5, 0]), tea("B", [0, 5])]
  expect leaves_picked(stock, tea("Lost", [10, 0.04]), 5) == [0]
  expect leaves_picked(stock, tea("Lost", [10, 0.06]), 5) == [0, 1]
}

test "there are no steps when nothing helps" {
  expect leaves_picked([], tea("Lost", [4, 0]), 5) == []
  expect leaves_picked([tea("Water", [0, 0]), tea("Other", [0, 5])], tea("Lost", [4, 0]), 5) == []
  expect leaves_picked([tea("A", [5, 5])], tea("Water", [0, 0]), 5) == []
}

test "each step adds a stocked leaf, within the limit, and lowers the mismatch" (
  seed: u32,
  leaf_count: FewLeaves,
  note_count: NoteCount,
  max_kinds: FewKinds,
) {
  var rng = random.new(seed)
  stock = awkward_teas(edit rng, leaf_count, note_count)
  favorite = awkward_teas(edit rng, 1, note_count)[0]
  expect_descent(stock, favorite, search(stock, [favorite], max_kinds)[0], max_kinds)
}
