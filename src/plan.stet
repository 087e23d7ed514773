// Fills orders, from top to bottom, from the leaf that's on hand, and says what to buy.
part proofs/plan

import parallel
import ./amounts { Batches, OnHand, Order, most_batches, most_orders }
import ./flavor { Tea }
import ./intensity { is_too_faint }
import ./offer { Catalog, Offer }
import ./recipe { Batch, Grams, Portion }
import ./settings { Settings }
import ./tasting { Percent, printed_mismatch }

pub const largest_batch: Batch = 1_000_000

// Some batches of one recipe. The portions are for one batch.
pub data BatchRun { portions: List<Portion>, batches: Batches }

// The part of an order that isn't made. `mismatch` is that of the recipe from what's left, if any.
pub data Shortfall { batches: Batches, mismatch: Percent?, whole_stock: WholeStockRecipe }

// What `find` gives from the whole stock, which may not be the closest blend. Leaf is only bought
// for a recipe that's within the limit.
pub type WholeStockRecipe = within_limit(List<Portion>) | over_limit(Percent) | no_recipe

// What became of one order.
pub data Filling { made: List<BatchRun>, shortfall: Shortfall? }

// There's a filling for each order. The other lists have the grams of each stocked leaf.
pub data Plan { fillings: List<Filling>, left: List<OnHand>, to_buy: List<Grams> }

data Blend { portions: List<Portion>, mismatch: Percent }

pub fn make(
  stock: [Tea],
  favorites: [Tea],
  on_hand: [OnHand],
  orders: [Order],
  settings: Settings,
) -> Plan {
  require on_hand.size == stock.size, not favorites.is_empty(), settings.batch <= largest_batch

  proved require orders.size <= most_orders

  // Rule 9 of NOTES.md. What's left can't be below zero, by its type.
  claim result.left.size == stock.size and every leaf in 0..stock.size {
    result.fillings.sum(filling => used_by(filling.made, leaf)) + result.left[leaf].units
      == on_hand[leaf].units
  }

  // Rule 11, and the first half of rule 10.
  claim result.fillings.size == orders.size and every at, order in orders {
    is_sound_filling(result.fillings[at], stock, favorites[order.favorite], order.batches, settings)
  }

  // Rule 13: what I have and what I buy are enough for every recipe, and nothing bought is spare.
  claim result.to_buy.size == stock.size and every leaf, bought in result.to_buy {
    spare = on_hand[leaf].units
      + bought.units
      - result.fillings.sum(filling => used_by(filling.made, leaf))
      - result.fillings.sum(filling => needed_by(filling, leaf))
    spare >= 0 and bought >= 0 and (bought == 0 or spare == 0)
  }

  // The second half of rule 10 follows from this, by `later_orders_change_nothing`.
  claim catalog_for(stock, favorites, on_hand) returns _
    and are_in_turn(
      result.fillings,
      catalog_for(stock, favorites, on_hand),
      favorites,
      on_hand,
      orders,
      settings,
    )

  var left = copy on_hand, fillings = List<Filling>()
  catalog = catalog_for(stock, favorites, on_hand)
  while fillings.size < orders.size {
    // The claims hold of the orders that are filled so far.
    invariant fillings.size <= orders.size and left.size == stock.size
    invariant every leaf in 0..stock.size {
      fillings.sum(filling => used_by(filling.made, leaf)) + left[leaf].units == on_hand[leaf].units
    }

    invariant every at in 0..fillings.size { orders[at].favorite < favorites.size }
    invariant every at, filling in fillings {
      is_sound_filling(filling, stock, favorites[orders[at].favorite], orders[at].batches, settings)
    }

    invariant are_in_turn(fillings, catalog, favorites, on_hand, orders, settings)

    spec (first, start) = (fillings.size, left)

    next = orders[fillings.size..].first_items(tried_at_once(fillings))
    filled = fill_several(left, catalog, favorites, next, settings)
    for done, filling in filled {
      invariant fillings.size == first + done and (done == filled.size or left == start)
      invariant are_in_turn(fillings, catalog, favorites, on_hand, orders, settings)

      // Only the last of these uses any leaf, so each was tried with what the earlier ones left.
      prove left == left_after(on_hand, fillings) by { is_left_after(on_hand, fillings, left) }
      prove is_next(filling, left, catalog, favorites, orders[fillings.size], settings)
      fillings.push(filling)
      deduct_all(edit left, filling.made)
    }
  }

  Plan { fillings, left, to_buy: to_buy(fillings, left) }
}

fn catalog_for(stock: [Tea], favorites: [Tea], on_hand: [OnHand]) -> Catalog {
  claim identical(result.stock, stock)

  held = List<Size>.filled_by(on_hand.size, leaf => leaf).filter(leaf => on_hand[leaf] > 0)
  Catalog.new(stock, held, favorites[0].levels.size)
}

// An order is idle if it makes nothing. Those are the slowest, since they go through all the
// scraps, but they change nothing for the next. So orders are tried side by side while one of the
// last `recent_orders` was idle. An order that does make something wastes the tries after it, so it
// takes a long run of idle ones to widen the group again.
const recent_orders = 8
const group_size = 4
const idle_orders_per_group = 32

fn tried_at_once(fillings: [Filling]) -> Int {
  claim result >= 1

  if not fillings.last_items(recent_orders).any(filling => filling.is_idle()) { return 1 }
  last_busy = fillings.find_last_where(filling => not filling.is_idle()) else -1
  idle_run = fillings.size - (last_busy + 1)
  group_size * (1 + idle_run / idle_orders_per_group)
}

fn Filling.is_idle(self) -> Bool { @made.is_empty() }

// Tries the orders side by side, each with all that's left. Returns their fillings as far as the
// first that makes something, since the rest were tried with leaf that it uses.
fn fill_several(
  left: [OnHand],
  catalog: Catalog,
  favorites: [Tea],
  orders: [Order],
  settings: Settings,
) -> List<Filling> {
  proved require left.size == catalog.stock.size
  claim result.size <= orders.size and result.is_empty() == orders.is_empty()
  claim every at, filling in result {
    is_next(filling, left, catalog, favorites, orders[at], settings)
      and (filling.made.is_empty() or at == result.size - 1)
  }

  var tried = parallel.map(
    orders,
    order => fill(left, catalog, favorites[order.favorite], order.batches, settings),
  )

  if tried.find_where(filling => not filling.is_idle()) is some(at) { tried.truncate(at + 1) }
  tried
}

// Follows the four steps in README.md for one order.
fn fill(
  on_hand: [OnHand],
  catalog: Catalog,
  favorite: Tea,
  ordered: Batches,
  settings: Settings,
) -> Filling {
  proved require on_hand.size == catalog.stock.size
  claim is_sound_filling(result, catalog.stock, favorite, ordered, settings)
  claim has_enough(on_hand, result.made)

  var offered = Offer.new(catalog, :held, favorite), made = List<BatchRun>(), needed = ordered
  var left = copy on_hand
  for leaf in catalog.held {
    if left[leaf] == 0 { offered.set_aside(leaf) }
  }

  loop {
    invariant identical(offered.catalog, catalog) and identical(offered.favorite, favorite)
    invariant made.sum(run => Int(run.batches)) + needed == ordered
    invariant every run in made {
      is_acceptable(run.portions, catalog.stock, favorite, settings)
    }

    invariant is_deducted(on_hand, left, made)

    found = blend_from(offered, settings)
    if found is not some(blend) or blend.mismatch > settings.limit {
      whole_stock = whole_stock_recipe(catalog, favorite, settings)
      return Filling {
        made,
        shortfall: Shortfall { batches: needed, mismatch: found?.mismatch, whole_stock },
      }
    }

    batches = batches_allowed(left, blend.portions, needed)
    if batches > 0 {
      prove every leaf, grams in left {
        batches * weight_in(blend.portions, leaf) <= grams.units
      } by {
        weighs_once(blend.portions, leaf)
      }

      deduct(edit left, blend.portions, batches)
      made.push(BatchRun { portions: blend.portions, batches })
    }

    if batches == needed { return Filling { made, shortfall: none } }

    // Some leaf of the recipe is short, so each pass sets aside at least one.
    needed -= batches
    for portion in blend.portions {
      if left[portion.leaf] < portion.grams { offered.set_aside(portion.leaf) }
    }
  }
}

fn whole_stock_recipe(catalog: Catalog, favorite: Tea, settings: Settings) -> WholeStockRecipe {
  claim is_judged_rightly(result, catalog.stock, favorite, settings)

  blend = blend_from(Offer.new(catalog, :whole_stock, favorite), settings) else return :no_recipe
  if blend.mismatch > settings.limit { return :over_limit(blend.mismatch) }
  :within_limit(blend.portions)
}

// Returns the recipe that `find` would give if the stock had only the offered leaves.
fn blend_from(offered: Offer, settings: Settings) -> Blend? {
  claim if result is some(blend) {
    is_recipe(blend.portions, offered.catalog.stock, offered.favorite, settings)
      and printed_mismatch(offered.catalog.stock, blend.portions, offered.favorite) returns _
      and blend.mismatch
        == printed_mismatch(offered.catalog.stock, blend.portions, offered.favorite)
  }

  stock = offered.catalog.stock
  steps = offered.search(settings.max_kinds)
  portions = recipe.weigh(stock, steps, settings.max_kinds, settings.batch, settings.increment)
  if portions.is_empty() { return none }

  Blend { portions, mismatch: printed_mismatch(stock, portions, offered.favorite) }
}

// Returns how many of the needed batches there's leaf for.
fn batches_allowed(left: [OnHand], portions: [Portion], needed: Batches) -> Int {
  proved require every portion in portions { portion.leaf < left.size and portion.grams > 0 }
  claim 0 <= result <= needed
  claim every portion in portions { result * portion.grams.units <= left[portion.leaf].units }
  claim result == needed or any portion in portions {
    (result + 1) * portion.grams.units > left[portion.leaf].units
  }

  var batches: Int = needed
  for portion in portions {
    batches = min(batches, left[portion.leaf].units / portion.grams.units)
  }

  batches
}

fn deduct_all(edit left: [OnHand], made: [BatchRun]) {
  proved require has_enough(left, made)
  proved require every run in made {
    every portion in run.portions { portion.grams > 0 }
  }

  claim is_deducted(old left, left, made)

  for done, run in made {
    invariant is_deducted(old left, left, made[..done])

    deduct(edit left, run.portions, run.batches)
  }
}

fn deduct(edit left: [OnHand], portions: [Portion], batches: Batches) {
  proved require every leaf, grams in left { batches * weight_in(portions, leaf) <= grams.units }
  claim every leaf in 0..left.size {
    left[leaf].units + batches * weight_in(portions, leaf) == (old left)[leaf].units
  }

  for done, portion in portions {
    invariant every leaf in 0..left.size {
      left[leaf].units + batches * weight_in(portions[..done], leaf) == (old left)[leaf].units
    }

    left[portion.leaf] -= portion.grams * batches
  }
}

// Returns what all the unmade batches need of each leaf, beyond what's left.
fn to_buy(fillings: [Filling], left: [OnHand]) -> List<Grams> {
  proved require fillings.size <= most_orders
  proved require every filling in fillings { has_bounded_needs(filling, left.size) }
  claim never panics
  claim is_shopping_list(result, fillings, left)

  var needed = List<Grams>.filled(left.size, 0)
  for at, filling in fillings {
    invariant every leaf, grams in needed {
      grams.units == fillings[..at].sum(earlier => needed_by(earlier, leaf))
    }

    invariant every grams in needed { 0 <= grams.units <= at * largest_need }

    shortfall = filling.shortfall else continue
    :within_limit(portions) = shortfall.whole_stock else continue
    spec before = needed
    for done, portion in portions {
      invariant every leaf, grams in needed {
        grams.units == before[leaf].units + shortfall.batches * weight_in(portions[..done], leaf)
      }

      proof weighs_once(portions[..done], portion.leaf)
      needed[portion.leaf] += portion.grams * shortfall.batches
    }
  }

  List<Grams>.filled_by(left.size, leaf => max(needed[leaf] - left[leaf], 0))
}
