import random
import ./flavor { Level, Points, Tea }
import ./invent
import ./page { NoteCount, Page }
import ./plain
import ./pursuit
import ./samples { awkward_teas }

type Kind = awkward | styled | nearly_tied

// This fills more than one cell.
type LeafCount = Int where 1 <= it <= 140

fn teas_of(kind: Kind, edit rng: random.Rng, count: Size, note_count: NoteCount) -> List<Tea> {
  match kind {
    :awkward => awkward_teas(edit rng, count, note_count)
    :styled => invent.stock(edit rng, count).teas
    :nearly_tied => List.filled_by(count, _ => Tea {
      name: "Much like the rest",
      levels: List.filled_by(note_count, _ => {
        Level.of(Points.units(500 + rng.below(3))) else panic("that's on the scale")
      }),
    })
  }
}

// The second round has residuals with negative notes.
test "rough scores are within the margin, and under their cell's ceiling" (
  seed: u32,
  kind: Kind,
  leaf_count: LeafCount,
  most_notes: NoteCount,
) {
  var rng = random.new(seed)
  teas = teas_of(kind, edit rng, leaf_count, most_notes)
  note_count = NoteCount.of(teas[0].levels.size) else panic("few enough notes")
  pantry = Pantry.of(Page.of(teas, note_count))
  stock = Cells.of(pantry)
  expect stock.leaves.sorted() == List.filled_by(leaf_count, leaf => u32(leaf))

  directions = teas.map(leaf => pursuit.direction(leaf))
  var flights = flight.board(Page.of(awkward_teas(edit rng, 3, note_count), note_count), 0, 3)
  var sifter = Sieve.new(stock)
  for _ in 0..2 {
    sifter.add(0, flights[0], stock)
    expect sifter.sift(stock) == [0]
    best = sifter.best_steps(0, flights[0], stock, pantry)
    for lane in 0..3 {
      residual = flights[0].residual[..note_count].map(row => row[lane])
      largest = residual.map(part => part.abs()).max() else 0.0
      if largest < 1e-20 { continue }

      for cell in stock.all {
        ceiling = ceilings(cell.outline, sifter.views[cell.family], sifter.strongest, 0)[lane]
        scores = sifter.rough_scores(stock, cell, u8(lane))
        for at in 0..Int(cell.count) {
          rough = scores[at / 16][at % 16]
          exact = plain.score(directions[stock.leaves[cell.first_leaf + at]], residual)
          expect rough <= ceiling
          expect 2.0 * (F32(rough) - exact * stock.scale * 127.0 / largest).abs()
            <= F32(sifter.two_margins[lane])
          expect exact <= max(best.scores[lane], flights[0].choosing_floors[lane])
        }
      }
    }

    flights[0].choose(best, pantry, 5)
  }
}
