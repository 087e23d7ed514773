import random
import ./pursuit
import ./samples { awkward_teas }

test "each leaf has the plain version's direction" (seed: u32, note_count: NoteCount) {
  var rng = random.new(seed)
  teas = awkward_teas(edit rng, 4, note_count)
  pages = [Page.of(teas[..1], note_count), Page.of([], note_count), Page.of(teas[1..], note_count)]
  pantry = Pantry.new(pages, note_count)
  expect List.filled_by(pantry.count(), leaf => pantry.direction(leaf))
    == teas.map(leaf => pursuit.direction(leaf))
}
