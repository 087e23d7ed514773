// The definitions that plan.stet's claims use. Then why a plan never overdraws a leaf, and why
// later orders never change earlier ones, even though several are tried at once.
part of plan

// The weights are in hundredths of a gram.
spec fn weight_in(portions: [Portion], leaf: Int) -> Int {
  portions.sum(portion => if portion.leaf == leaf { portion.grams.units } else { 0 })
}

spec fn used_by(made: [BatchRun], leaf: Int) -> Int {
  made.sum(run => run.batches * weight_in(run.portions, leaf))
}

spec fn needed_by(filling: Filling, leaf: Int) -> Int {
  shortfall = filling.shortfall else return 0
  :within_limit(portions) = shortfall.whole_stock else return 0
  shortfall.batches * weight_in(portions, leaf)
}

// Rules 1, 2, 3 and 7 of NOTES.md, and the first half of rule 12.
spec fn is_recipe(portions: [Portion], stock: [Tea], favorite: Tea, settings: Settings) -> Bool {
  not portions.is_empty()
    and recipe.keeps_rules(portions, stock.size, settings.max_kinds, settings.batch.units)
    and recipe.can_be_weighed(portions, settings.increment)
    and every portion in portions {
      not is_too_faint(stock[portion.leaf].hundredths(), favorite.hundredths())
    }
}

spec fn is_acceptable(
  portions: [Portion],
  stock: [Tea],
  favorite: Tea,
  settings: Settings,
) -> Bool {
  is_recipe(portions, stock, favorite, settings)
    and printed_mismatch(stock, portions, favorite) returns _
    and printed_mismatch(stock, portions, favorite) <= settings.limit
}

// The batches add up, each recipe is acceptable, and one that isn't made was over the limit.
spec fn is_sound_filling(
  filling: Filling,
  stock: [Tea],
  favorite: Tea,
  ordered: Int,
  settings: Settings,
) -> Bool {
  filling.made.sum(run => Int(run.batches)) + (filling.shortfall?.batches else 0) == ordered
    and (every run in filling.made { is_acceptable(run.portions, stock, favorite, settings) })
    and if filling.shortfall is some(shortfall) {
      (shortfall.mismatch is not some(mismatch) or mismatch > settings.limit)
        and is_judged_rightly(shortfall.whole_stock, stock, favorite, settings)
    }
}

spec fn is_judged_rightly(
  whole_stock: WholeStockRecipe,
  stock: [Tea],
  favorite: Tea,
  settings: Settings,
) -> Bool {
  match whole_stock {
    :within_limit(portions) => is_acceptable(portions, stock, favorite, settings)
    :over_limit(mismatch) => mismatch > settings.limit
    :no_recipe => true
  }
}

spec fn has_enough(on_hand: [OnHand], made: [BatchRun]) -> Bool {
  every leaf, grams in on_hand { used_by(made, leaf) <= grams.units }
}

spec fn is_deducted(before: [OnHand], after: [OnHand], made: [BatchRun]) -> Bool {
  after.size == before.size and every leaf in 0..before.size {
    after[leaf].units + used_by(made, leaf) == before[leaf].units
  }
}

spec fn is_shopping_list(to_buy: [Grams], fillings: [Filling], left: [OnHand]) -> Bool {
  to_buy.size == left.size and every leaf, grams in to_buy {
    grams.units == max(fillings.sum(filling => needed_by(filling, leaf)) - left[leaf].units, 0)
  }
}

// No order needs more of a leaf than this, in hundredths of a gram.
const largest_need = most_batches * largest_batch.units

spec fn has_bounded_needs(filling: Filling, leaf_count: Int) -> Bool {
  shortfall = filling.shortfall else return true
  :within_limit(portions) = shortfall.whole_stock else return true
  recipe.each_leaf_once(portions) and every portion in portions {
    portion.leaf < leaf_count and 0 < portion.grams <= largest_batch
  }
}

proof fn weighs_once(portions: [Portion], leaf: Int) {
  require portions.count(portion => portion.leaf == leaf) <= 1

  claim weight_in(portions, leaf) == 0 or any portion in portions {
    portion.leaf == leaf and weight_in(portions, leaf) == portion.grams.units
  }

  if not portions.is_empty() { weighs_once(portions[..portions.size - 1], leaf) }
}

// No real plan leaves an amount that's outside OnHand's range.
spec fn left_after(on_hand: [OnHand], fillings: [Filling]) -> [OnHand] {
  range_list(0, on_hand.size).map(leaf => {
    units = on_hand[leaf].units - fillings.sum(filling => used_by(filling.made, leaf))
    if 0 <= units <= amounts.most_on_hand.units { OnHand(Grams.units(units)) } else { OnHand(0) }
  })
}

// Each order was filled alone, from just what the earlier ones left.
spec fn are_in_turn(
  fillings: [Filling],
  catalog: Catalog,
  favorites: [Tea],
  on_hand: [OnHand],
  orders: [Order],
  settings: Settings,
) -> Bool {
  last = fillings.last() else return true
  earlier = fillings[..fillings.size - 1]
  order = orders.get(earlier.size) else return false
  are_in_turn(earlier, catalog, favorites, on_hand, orders, settings)
    and is_next(last, left_after(on_hand, earlier), catalog, favorites, order, settings)
}

spec fn is_next(
  filling: Filling,
  left: [OnHand],
  catalog: Catalog,
  favorites: [Tea],
  order: Order,
  settings: Settings,
) -> Bool {
  favorite = favorites.get(order.favorite) else return false
  left.size == catalog.stock.size
    and fill(left, catalog, favorite, order.batches, settings) returns _
    and filling == fill(left, catalog, favorite, order.batches, settings)
}

proof fn is_left_after(on_hand: [OnHand], fillings: [Filling], left: [OnHand]) {
  require left.size == on_hand.size,
    every leaf in 0..left.size {
      fillings.sum(filling => used_by(filling.made, leaf)) + left[leaf].units == on_hand[leaf].units
    }

  claim left == left_after(on_hand, fillings)
}

// The second half of rule 10 of NOTES.md.
pub proof fn later_orders_change_nothing(
  stock: [Tea],
  favorites: [Tea],
  on_hand: [OnHand],
  orders: [Order],
  count: Size,
  settings: Settings,
) {
  require on_hand.size == stock.size, not favorites.is_empty(), settings.batch <= largest_batch
  require count <= orders.size <= most_orders

  claim if make(stock, favorites, on_hand, orders[..count], settings) returns short
      and make(stock, favorites, on_hand, orders, settings) returns long {
    short.fillings == long.fillings[..count]
  } by {
    never_fork(
      make(stock, favorites, on_hand, orders[..count], settings).fillings,
      make(stock, favorites, on_hand, orders, settings).fillings,
      catalog_for(stock, favorites, on_hand),
      favorites,
      on_hand,
      orders,
      count,
      settings,
    )
  }
}

proof fn never_fork(
  short: [Filling],
  long: [Filling],
  catalog: Catalog,
  favorites: [Tea],
  on_hand: [OnHand],
  orders: [Order],
  count: Size,
  settings: Settings,
) {
  require short.size <= long.size, short.size <= count <= orders.size
  require are_in_turn(short, catalog, favorites, on_hand, orders[..count], settings)
  require are_in_turn(long, catalog, favorites, on_hand, orders, settings)
  decreases long.size

  claim short == long[..short.size]

  if short.is_empty() { return }
  never_fork(
    short[..min(short.size, long.size - 1)],
    long[..long.size - 1],
    catalog,
    favorites,
    on_hand,
    orders,
    count,
    settings,
  )
}
