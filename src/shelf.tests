import random
import ./plain
import ./pursuit
import ./samples { FewLeaves, FewNotes, awkward_teas }

fn shelf_of(directions: [List<F32>], note_count: Size) -> Shelf {
  Shelf.new(List.filled(directions.size, Intensity(500)), note_count, leaf => directions[leaf])
}

test "every leaf's score has the plain version's bits" (
  seed: u32,
  leaf_count: FewLeaves,
  note_count: FewNotes,
) {
  var rng = random.new(seed)
  directions = awkward_teas(edit rng, leaf_count, note_count).map(leaf => pursuit.direction(leaf))
  shelf = shelf_of(directions, note_count)
  residuals = List.filled_by(note_count, _ => [F32(rng.normal()), F32(rng.normal() * 1e-4)])

  for leaf, direction in directions {
    scores = block_scores(shelf.block(leaf / lanes), residuals)
    for r in 0..2 {
      expected = plain.score(direction, residuals.map(note => note[r]))
      expect scores[r][leaf % lanes].bits() == expected.bits()
    }
  }
}

test "a tie goes to the earlier leaf, whatever their lanes and blocks" {
  (first, second) = each((3, 5), (3, 19), (15, 16), (5, 34))
  directions = List.filled_by(35, leaf => List.filled(1, F32(Int(leaf == first or leaf == second))))
  expect shelf_of(directions, 1).best_steps([[F32(2)]], [500]) == [Step { leaf: first, score: 2.0 }]
}

test "the padding has no score, even when every leaf's is negative" {
  directions = List.filled(each(0, 1, 17), List.filled(1, F32(1)))
  expect shelf_of(directions, 1).best_steps([[F32(-2)]], [500])[0].score == 0.0
}

test "each residual passes over the leaves that are too faint for its own favorite" {
  shelf = Shelf.new(List<Intensity>.filled_by(35, leaf => u32(10 * leaf)), 1, _ => [F32(1)])
  steps = shelf.best_steps([[F32(2); 4]], [1, 480, 481, 1000])
  expect steps.map(step => Int(step.leaf)) == [1, 16, 17, 34]
}

test "an unfiltered shelf passes over no leaf, however strong the favorite" (favorite: Intensity) {
  shelf = Shelf.unfiltered(35, 1, leaf => [F32(leaf)])
  expect shelf.best_steps([[F32(2)]], [favorite]) == [Step { leaf: 34, score: 68.0 }]
}
