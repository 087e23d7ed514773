// Fills orders, from top to bottom, from the leaf that's on hand, and says what to buy.
import parallel
import ./amounts { Batches, OnHand, Request }
import ./flavor { Tea }
import ./offer { Catalog, Offer }
import ./pursuit { MaxKinds }
import ./recipe { Batch, Grams, Portion }
import ./tasting { Percent }

// The worst mismatch that the blender will accept.
pub type Limit = Percent where 0 <= it <= 100

pub data Terms { max_kinds: MaxKinds, batch: Batch, limit: Limit }

// Some batches of one recipe. The portions are for one batch.
pub data Lot { portions: List<Portion>, batches: Batches }

// The part of an order that isn't made. `mismatch` is that of the recipe from what's left, if any.
// `ideal` is the whole stock's recipe, to buy leaf for. It's empty unless that's within the limit.
pub data Shortfall { batches: Batches, mismatch: Percent?, ideal: List<Portion> }

// What became of one order.
pub data Filling { made: List<Lot>, shortfall: Shortfall? }

// There's a filling for each order. The other lists have the grams of each stocked leaf.
pub data Plan { fillings: List<Filling>, left: List<OnHand>, to_buy: List<Grams> }

data Blend { portions: List<Portion>, mismatch: Percent }

pub fn make(
  stock: [Tea],
  favorites: [Tea],
  on_hand: [OnHand],
  requests: [Request],
  terms: Terms,
) -> Plan {
  require on_hand.size == stock.size, not favorites.is_empty()

  var left = copy on_hand, fillings = List<Filling>(), idle_run: Size = 0
  catalog = Catalog.new(stock, favorites[0].levels.size)
  while fillings.size < requests.size {
    // The slowest orders are those that go through all the scraps and make nothing. They change
    // nothing for the next order either, so the longer a run of them, the more are tried at once.
    tried = parallel.map(
      requests[fillings.size..].first_items(1 + idle_run),
      request => fill(left, catalog, favorites[request.favorite], request.batches, terms),
    )

    for filling in tried {
      fillings.push(filling)
      for lot in filling.made { deduct(edit left, lot.portions, lot.batches) }
      idle_run = if filling.made.is_empty() { idle_run + 1 } else { 0 }

      // The rest were tried with leaf that's now gone.
      if idle_run == 0 { break }
    }
  }

  Plan { fillings, left, to_buy: to_buy(fillings, left) }
}

fn fill(
  on_hand: [OnHand],
  catalog: Catalog,
  favorite: Tea,
  ordered: Batches,
  terms: Terms,
) -> Filling {
  var offered = Offer.new(catalog, favorite), made = List<Lot>(), needed = ordered
  var left = copy on_hand
  for leaf, grams in left {
    if grams == 0 { offered.set_aside(leaf) }
  }

  loop {
    found = blend_from(offered, terms)
    if found is not some(blend) or blend.mismatch > terms.limit {
      ideal = ideal_recipe(catalog, favorite, terms)
      return Filling {
        made,
        shortfall: Shortfall { batches: needed, mismatch: found?.mismatch, ideal },
      }
    }

    batches = batches_allowed(left, blend.portions, needed)
    if batches > 0 {
      deduct(edit left, blend.portions, batches)
      made.push(Lot { portions: blend.portions, batches })
    }

    if batches == needed { return Filling { made, shortfall: none } }

    // Some leaf of the recipe is short, so each pass sets aside at least one.
    needed -= batches
    for portion in blend.portions {
      if left[portion.leaf] < portion.grams { offered.set_aside(portion.leaf) }
    }
  }
}

fn ideal_recipe(catalog: Catalog, favorite: Tea, terms: Terms) -> List<Portion> {
  blend = blend_from(Offer.new(catalog, favorite), terms) else return []
  if blend.mismatch > terms.limit { [] } else { blend.portions }
}

// Returns the recipe that `find` would give if the stock had only the offered leaves.
fn blend_from(offered: Offer, terms: Terms) -> Blend? {
  stock = offered.catalog.stock
  portions = recipe.weigh(stock, offered.search(terms.max_kinds), terms.max_kinds, terms.batch)
  if portions.is_empty() { return none }

  mismatch = tasting.taste(stock, portions, offered.favorite).printed_mismatch()
  Blend { portions, mismatch }
}

// Returns how many of the needed batches there's leaf for.
fn batches_allowed(left: [OnHand], portions: [Portion], needed: Batches) -> Int {
  var batches: Int = needed
  for portion in portions {
    batches = min(batches, left[portion.leaf].units / portion.grams.units)
  }

  batches
}

fn deduct(edit left: [OnHand], portions: [Portion], batches: Batches) {
  for portion in portions { left[portion.leaf] -= portion.grams * batches }
}

// Returns what all the unmade batches need of each leaf, beyond what's left.
fn to_buy(fillings: [Filling], left: [OnHand]) -> List<Grams> {
  var needed = List<Grams>.filled(left.size, 0)
  for filling in fillings {
    shortfall = filling.shortfall else continue
    for portion in shortfall.ideal { needed[portion.leaf] += portion.grams * shortfall.batches }
  }

  List<Grams>.filled_by(left.size, leaf => max(needed[leaf] - left[leaf], 0))
}
