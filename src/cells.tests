import random
import ./page { Page }
import ./pursuit
import ./samples { Kind, is_within, teas_of }

// Reads a leaf's rounded direction back out of its cell's slabs.
fn bytes_of(stock: Cells, cell: Cell, at: Size) -> List<Int> {
  family = stock.families[cell.family]
  slabs = stock.slabs[cell.first_slab..cell.first_slab + 1 + cell.quirk_slabs]
  (row, column) = (at / 16 * 2, at % 16 * 4)
  var bytes = List.filled(page.max_notes, 0)
  for k, note in family.notes { bytes[note] += slabs[0][row + k / 4][column + k % 4] }
  for slab in slabs[1..] {
    for k in 0..4 { bytes[slab[row][column + k]] += slab[row + 1][column + k] }
  }

  bytes
}

// The sieve's margin has 1% to spare for the rounding of these sums.
fn expect_counted(rounding: Rounding, bytes: [Int], scaled: [F64]) {
  errors = List.filled_by(scaled.size, note => (F64(bytes[note]) - scaled[note]).abs())
  expect errors.all(error => error < 0.5001)
  expect scaled.sum() <= F64(rounding.weight) * 1.00001
  expect errors.sum() <= F64(rounding.error_sum) * 1.00001
  expect errors.sum(error => error * error).sqrt() <= F64(rounding.error_length) * 1.00001
}

fn expect_inside(outline: Outline, family: Family, bytes: [Int]) {
  var quirks = copy bytes, off_center = List<Int>()
  for k, note in family.notes[..family.count] {
    off_center.push(bytes[note] - outline.center[k / 4][k % 4])
    quirks[note] = 0
  }

  expect is_within(off_center, family.axis, outline.spread[0], outline.spread[1])
  expect quirks.all(part => part <= outline.quirks[0])
  expect quirks.sum() <= Int(outline.quirks[0]) + outline.quirks[1]
}

test "each leaf is in one cell, inside its outline, with its rounding counted" (
  seed: u32,
  kind: Kind,
) {
  var rng = random.new(seed)
  note_count = 1 + rng.below(64)
  teas = teas_of(kind, edit rng, 1 + rng.below(1500), note_count)
  stock = Cells.of(Pantry.of(Page.of(teas, note_count)))

  var seen = List<Int>()
  for cell in stock.all {
    for at in 0..Int(cell.count) {
      leaf = stock.leaves[cell.first_leaf + at]
      bytes = bytes_of(stock, cell, at)
      scaled = pursuit.direction(teas[leaf]).map(part => F64(part * stock.scale))
      expect_counted(stock.rounding, bytes, scaled)
      expect_inside(cell.outline, stock.families[cell.family], bytes)
      expect stock.intensities[cell.first_leaf + at] == intensity.of(teas[leaf])
      expect intensity.of(teas[leaf]) <= cell.intensity
      seen.push(leaf)
    }
  }

  expect seen.sorted() == List.filled_by(teas.size, leaf => leaf)
}
