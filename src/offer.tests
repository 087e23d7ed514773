import random
import ./estimates { Overlaps }
import ./page { NoteCount }
import ./plain
import ./samples { Kind, ManyKinds, Shop, any_shop, tea }
import ./shortlist { Racks }

test "the steps are the plain search's on the leaves that haven't been set aside" (
  seed: u32,
  kind: Kind,
  scope: Scope,
  has_racks: Bool,
  max_kinds: ManyKinds,
) {
  var rng = random.new(seed)
  teas = any_shop(edit rng, kind)
  favorite = teas.favorites[rng.below(2)]

  every_leaf = List<Size>.filled_by(teas.stock.size, leaf => leaf)
  held = every_leaf.filter(_ => rng.chance(0.7))
  var catalog = Catalog.new(teas.stock, held, favorite.levels.size)

  // By themselves, these stocks would all get overlaps, and room for every one.
  edit own = if scope is :held { catalog.held_listing } else { catalog.whole_listing }
  listed = own.first_leaves.map(leaf => teas.stock[leaf])
  own.index = if has_racks and NoteCount.of(favorite.levels.size) is some(note_count) {
    :racks(Racks.new(listed, note_count))
  } else {
    directions = listed.map(leaf => pursuit.direction(leaf))
    :overlaps(Overlaps.new(directions, favorite.levels.size, rng.below(10_000)))
  }

  var offered = Offer.new(catalog, scope, favorite)
  var leaves = if scope is :held { held } else { every_leaf }
  for _ in 0..4 {
    expected = plain.search(leaves.map(leaf => teas.stock[leaf]), [favorite], max_kinds)[0]
    steps = offered.search(max_kinds)
    expect steps == expected.map(step => Step { ..step, leaf: leaves[step.leaf] })

    aside = leaves.filter(leaf => {
      rng.chance(if steps.any(step => step.leaf == leaf) { 0.7 } else { 0.2 })
    })

    for leaf in aside { offered.set_aside(leaf) }
    leaves.retain(leaf => not aside.has(leaf))
  }
}

test "ties go to the earlier leaf when the chosen leaves fill more than one block" {
  Shop { stock, favorites } = samples.all_ties()
  favorite = favorites[2]
  catalog = Catalog.new(stock, [], 40)
  steps = Offer.new(catalog, :whole_stock, favorite).search(Int.max_value())
  expect [steps] == plain.search(stock, [favorite], Int.max_value())
}

// Lots of one tea share a place, and so does one that's only fainter.
test "a tie between teas goes to the earliest lot that's still on offer" {
  (malty, faint, smoky) = (tea("Malty", [8, 0]), tea("Faint", [1, 0]), tea("Smoky", [0, 8]))
  stock = [faint, malty, smoky, smoky, faint, malty, malty, smoky]
  catalog = Catalog.new(stock, [0, 1, 2, 3, 4, 5, 7], 2)
  expect catalog.held_listing.first_leaves == [0, 2]

  favorite = tea("Both", [5, 5])
  var offered = Offer.new(catalog, :held, favorite), picked = List<Size>()
  while offered.search(1) is [step, ..] {
    picked.push(step.leaf)
    offered.set_aside(step.leaf)
  }

  expect picked == [1, 2, 3, 5, 7]
}

test "the steps stay the same when an offer starts to rank its openings" {
  teas = samples.shop(1, each(Kind.all), 400, 2, 10)
  favorite = teas.favorites[0]
  var leaves = List<Size>.filled_by(teas.stock.size, leaf => leaf)
  catalog = Catalog.new(teas.stock, leaves, 10)
  var offered = Offer.new(catalog, :held, favorite)
  for _ in 0..12 {
    expected = plain.search(leaves.map(leaf => teas.stock[leaf]), [favorite], 3)[0]
    steps = offered.search(3)
    expect steps == expected.map(step => Step { ..step, leaf: leaves[step.leaf] })

    offered.set_aside(steps[0].leaf)
    leaves.retain(leaf => leaf != steps[0].leaf)
  }

  expect offered.openings?.second_best() is not none
}
