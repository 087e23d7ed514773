import random
import ./samples { awkward_teas, teas_on }

test "a page gives back the teas that were packed" (seed: u32, note_count: NoteCount) {
  var rng = random.new(seed)
  teas = awkward_teas(edit rng, 3, note_count)
  expect teas_on(Page.of(teas, note_count)) == teas
}
