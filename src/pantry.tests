import random
import ./page { NoteCount }
import ./pursuit
import ./samples { awkward_teas }

test "each leaf has the plain version's direction and intensity" (
  seed: u32,
  note_count: NoteCount,
) {
  var rng = random.new(seed)
  teas = awkward_teas(edit rng, 4, note_count) + samples.teas_of(:faded, edit rng, 2, note_count)
  var pantry = Pantry.of(Page.of([], note_count))
  pantry.append(Pantry.of(Page.of(teas[..1], note_count)))
  pantry.append(Pantry.of(Page.of(teas[1..], note_count)))
  expect List.filled_by(pantry.count(), leaf => pantry.direction(leaf, note_count))
    == teas.map(leaf => pursuit.direction(leaf))
  expect pantry.intensities == teas.map(leaf => intensity.of(leaf))
  for note in 0..note_count {
    with_note = teas.filter(leaf => leaf.levels[note] > 0).map(leaf => intensity.of(leaf))
    expect pantry.faintest[note] == (with_note.min() else intensity.limit)
  }
}
