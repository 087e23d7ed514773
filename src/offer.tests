import random
import ./plain
import ./samples { Kind, ManyKinds, Shop, shop }

// Up to 100 leaves fill several blocks.
fn any_shop(edit rng: random.Rng, kind: Kind) -> Shop {
  note_count = 1 + rng.below(if rng.chance(0.3) { 90 } else { 12 })
  shop(rng.below(1 << 32), kind, rng.below(100), 2, note_count)
}

test "the steps are the plain search's on the leaves that haven't been set aside" (
  seed: u32,
  kind: Kind,
  max_kinds: ManyKinds,
) {
  var rng = random.new(seed)
  teas = any_shop(edit rng, kind)
  favorite = teas.favorites[rng.below(2)]

  // There's often room for only some of the overlaps.
  catalog = Catalog.new(teas.stock, favorite.levels.size, rng.below(20_000))
  var offered = Offer.new(catalog, favorite)
  var leaves = List<Size>.filled_by(teas.stock.size, leaf => leaf)
  for _ in 0..4 {
    expected = plain.search(leaves.map(leaf => teas.stock[leaf]), [favorite], max_kinds)[0]
    steps = offered.search(max_kinds)
    expect steps == expected.map(step => Step { ..step, leaf: leaves[step.leaf] })

    aside = leaves.filter(leaf => {
      rng.chance(if steps.any(step => step.leaf == leaf) { 0.7 } else { 0.2 })
    })

    for leaf in aside { offered.set_aside(leaf) }
    leaves.retain(leaf => not aside.has(leaf))
  }
}

test "an estimate is never off by more than half of the margin" (seed: u32, kind: Kind) {
  var rng = random.new(seed)
  teas = any_shop(edit rng, kind)
  favorite = teas.favorites[rng.below(2)]
  catalog = Catalog.new(teas.stock, favorite.levels.size)
  length = F32(pursuit.length(favorite.levels))

  var search = Search { residual: pursuit.first_residual(favorite) }
  var estimates = all_scores(catalog.shelf, search.residual)
  for step in Offer.new(catalog, favorite).search(20) {
    search.apply(step, catalog.directions[step.leaf])
    catalog.lower(edit estimates, step)
    allowed = margin(favorite.levels.size, search.steps.size) * length / 2.0
    for leaf, direction in catalog.directions {
      exact = plain.score(direction, search.residual)
      expect (estimates[leaf / lanes][leaf % lanes] - exact).abs() <= allowed
    }
  }
}

test "ties go to the earlier leaf when the chosen leaves fill more than one block" {
  stock = List.filled_by(40, leaf => Tea {
    name: "Only note {leaf}",
    levels: List.filled_by(40, note => if note == leaf { 5 } else { 0 }),
  })

  favorite = Tea { name: "All ties", levels: List.filled(40, 3) }
  catalog = Catalog.new(stock, 40)
  steps = Offer.new(catalog, favorite).search(Int.max_value())
  expect [steps] == plain.search(stock, [favorite], Int.max_value())
}
