import random
import ./page { NoteCount }
import ./pursuit
import ./samples { awkward_teas }

fn Pantry.direction(self, leaf: Size, note_count: Size) -> List<F32> {
  var parts = List.filled(note_count, F32(0))
  for quad in @leaf(leaf) {
    for k in 0..4 { parts[quad.notes[k]] = quad.parts[k] }
  }

  parts
}

test "each leaf has the plain version's direction" (seed: u32, note_count: NoteCount) {
  var rng = random.new(seed)
  teas = awkward_teas(edit rng, 4, note_count)
  var pantry = Pantry.of(Page.of([], note_count))
  pantry.append(Pantry.of(Page.of(teas[..1], note_count)))
  pantry.append(Pantry.of(Page.of(teas[1..], note_count)))
  expect List.filled_by(pantry.count(), leaf => pantry.direction(leaf, note_count))
    == teas.map(leaf => pursuit.direction(leaf))
}
