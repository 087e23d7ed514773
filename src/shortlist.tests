import random
import ./plain
import ./pursuit
import ./samples { Kind, Shop, shop, tea }

test "no leaf on offer is above its ceiling, and the finalists are just the best ones" (
  seed: u32,
  kind: Kind,
) {
  var rng = random.new(seed)
  note_count = 1 + rng.below(64)
  expect_sound_search(shop(seed, kind, rng.below(300), 2, note_count), note_count, edit rng)
}

test "ceilings and finalists are right when a family fills more than one rack" {
  var rng = random.new(each(0..2))
  stock = List.filled_by(2300, _ => {
    tea("Alike", List.filled_by(12, note => {
      samples.level_of(if note < 8 { 400 + rng.below(300) } else { rng.below(200) })
    }))
  })

  racks = Racks.new(stock, 12)
  expect racks.all.size > racks.stock.families.size
  expect_sound_search(
    Shop { stock, favorites: samples.awkward_teas(edit rng, 2, 12) },
    12,
    edit rng,
  )
}

// Checks each step of a search, withdrawing some leaves before it.
fn expect_sound_search(teas: Shop, note_count: NoteCount, edit rng: random.Rng) {
  favorite = teas.favorites[rng.below(2)]
  directions = teas.stock.map(leaf => pursuit.direction(leaf))
  racks = Racks.new(teas.stock, note_count)
  floor = pursuit.choosing_floor(favorite)
  var list = Shortlist.new(racks), residual = pursuit.first_residual(favorite)
  var offered = List<Size>.filled_by(directions.size, place => place)
  for _ in 0..6 {
    offered.retain(place => {
      is_kept = rng.chance(0.8)
      if not is_kept { list.withdraw(place) }
      is_kept
    })

    exact = directions.map(direction => plain.score(direction, residual))
    expect_true_bounds(list, residual, exact, floor)

    finalists = list.finalists(residual, floor)
    best = offered.max_by(place => exact[place]) else return
    if not (exact[best] > floor) {
      expect Set.of(offered).has_all(Set.of(finalists))
      return
    }

    expect finalists.sorted() == offered.filter(place => exact[place] == exact[best])
    residual = samples.after_step(residual, directions[best], exact[best])
  }
}

fn expect_true_bounds(list: Shortlist, residual: [F32], exact: [F32], floor: F32) {
  stock = list.racks.stock
  rounded = Rounded.of(residual, floor, stock)
  largest = residual.map(part => part.abs()).max() else panic("it has notes")
  if largest < 1e-20 { return }

  // sieve.tests shows that this margin allows for the worst rounding.
  scale = 127.0 / largest
  margin = bounds.margin_for(stock.rounding, F32(rounded.table.sum(level => Int(level) * level)))
  for note, part in residual {
    expect (F32(rounded.table[note]) - part * scale).abs() < 0.5001
  }

  expect F32(rounded.two_margins) > 2.0 * margin - 1.0
  expect F32(rounded.bar) < floor * scale * stock.scale - margin + 1.0

  highest = rounded.table.map(level => max(Int(level), 0)).sorted().reversed()
  expect rounded.strongest.map(level => Int(level)) == highest[..2]
  for at, family in stock.families {
    main = family.notes[..family.count].map(note => Int(rounded.table[note]))
    spread = rounded.views[at].spread
    expect samples.is_within(main, family.axis, spread[0], spread[1])
  }

  for rack in list.racks.all {
    for lane, number in rack.numbers {
      (ceiling, scores) = (rack.ceilings(rounded)[lane], list.rough_scores(number, rounded))
      cell = stock.all[number]
      for at in 0..Int(cell.count) {
        rough = scores[at / 16][at % 16]
        if rough == ruled_out { continue }
        expect rough <= ceiling
        expect (F32(rough) - exact[stock.leaves[cell.first_leaf + at]] * scale * stock.scale).abs()
          <= margin
      }
    }
  }
}

test "leaves are only crowded if they're nearly the same" {
  (spread, is_crowded) = each((3, true), (900, false))
  var rng = random.new(1)
  stock = samples.flat_teas(edit rng, 200, 12, 1000, spread)
  expect Racks.new(stock, 12).is_crowded(12) == is_crowded
}
