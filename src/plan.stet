// Fills orders, from top to bottom, from the leaf that's on hand.
import ./amounts { Batches, OnHand, Request }
import ./flavor { Tea }
import ./pursuit { MaxKinds }
import ./recipe { Batch, Portion }
import ./tasting { Percent }
import ./wide

// The worst mismatch that the blender will accept.
pub type Limit = Percent where 0 <= it <= 100

pub data Terms { max_kinds: MaxKinds, batch: Batch, limit: Limit }

// Some batches of one recipe. The portions are for one batch.
pub data Lot { portions: List<Portion>, batches: Batches }

// The part of an order that isn't made. `mismatch` is that of the recipe from what's left, if any.
pub data Shortfall { batches: Batches, mismatch: Percent? }

// What became of one order.
pub data Filling { made: List<Lot>, shortfall: Shortfall? }

// There's a filling for each order, and `left` has the grams of each stocked leaf after the last.
pub data Plan { fillings: List<Filling>, left: List<OnHand> }

data Blend { portions: List<Portion>, mismatch: Percent }

pub fn make(
  stock: [Tea],
  favorites: [Tea],
  on_hand: [OnHand],
  requests: [Request],
  terms: Terms,
) -> Plan {
  require on_hand.size == stock.size

  var left = copy on_hand, fillings = List<Filling>()
  for request in requests {
    fillings.push(fill(edit left, stock, favorites[request.favorite], request.batches, terms))
  }

  Plan { fillings, left }
}

fn fill(
  edit left: [OnHand],
  stock: [Tea],
  favorite: Tea,
  ordered: Batches,
  terms: Terms,
) -> Filling {
  var offered = left.map(grams => grams > 0), made = List<Lot>(), needed = ordered
  loop {
    blend = blend_from(offered, stock, favorite, terms)
      else return Filling { made, shortfall: Shortfall { batches: needed, mismatch: none } }
    if blend.mismatch > terms.limit {
      return Filling { made, shortfall: Shortfall { batches: needed, mismatch: blend.mismatch } }
    }

    batches = batches_allowed(left, blend.portions, needed)
    if batches > 0 {
      deduct(edit left, blend.portions, batches)
      made.push(Lot { portions: blend.portions, batches })
    }

    if batches == needed { return Filling { made, shortfall: none } }

    // Some leaf of the recipe is short, so each pass sets aside at least one.
    needed -= batches
    for portion in blend.portions {
      if left[portion.leaf] < portion.grams { offered[portion.leaf] = false }
    }
  }
}

// Returns the recipe that `find` would give if the stock had only the offered leaves.
fn blend_from(offered: [Bool], stock: [Tea], favorite: Tea, terms: Terms) -> Blend? {
  leaves = List<Size>.filled_by(stock.size, leaf => leaf).filter(leaf => offered[leaf])
  teas = leaves.map(leaf => stock[leaf])
  steps = wide.search(teas, [favorite], terms.max_kinds)[0]
  var portions = recipe.weigh(teas, steps, terms.max_kinds, terms.batch)
  if portions.is_empty() { return none }

  for edit portion in portions { portion.leaf = leaves[portion.leaf] }
  mismatch = tasting.taste(stock, portions, favorite).printed_mismatch()
  Blend { portions, mismatch }
}

// Returns how many of the needed batches there's leaf for.
fn batches_allowed(left: [OnHand], portions: [Portion], needed: Batches) -> Int {
  var batches: Int = needed
  for portion in portions {
    batches = min(batches, left[portion.leaf].units / portion.grams.units)
  }

  batches
}

fn deduct(edit left: [OnHand], portions: [Portion], batches: Batches) {
  for portion in portions { left[portion.leaf] -= portion.grams * batches }
}
