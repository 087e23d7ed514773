// Why a plan never overdraws a leaf, and why later orders never change earlier ones, even though
// several are tried at once.
part of plan

proof fn weighs_once(portions: [Portion], leaf: Int) {
  require portions.count(portion => portion.leaf == leaf) <= 1

  claim weight_in(portions, leaf) == 0 or any portion in portions {
    portion.leaf == leaf and weight_in(portions, leaf) == portion.grams.units
  }

  if not portions.is_empty() { weighs_once(portions[..portions.size - 1], leaf) }
}

// No real plan leaves an amount that's outside OnHand's range.
spec fn left_after(on_hand: [OnHand], fillings: [Filling]) -> [OnHand] {
  range_list(0, on_hand.size).map(leaf => {
    units = on_hand[leaf].units - fillings.sum(filling => used_by(filling.made, leaf))
    if 0 <= units <= 100_000_000_000 { OnHand(Grams.units(units)) } else { OnHand(0) }
  })
}

// Each order was filled alone, from just what the earlier ones left.
spec fn are_in_turn(
  fillings: [Filling],
  catalog: Catalog,
  favorites: [Tea],
  on_hand: [OnHand],
  orders: [Order],
  settings: Settings,
) -> Bool {
  last = fillings.last() else return true
  earlier = fillings[..fillings.size - 1]
  order = orders.get(earlier.size) else return false
  are_in_turn(earlier, catalog, favorites, on_hand, orders, settings)
    and is_next(last, left_after(on_hand, earlier), catalog, favorites, order, settings)
}

spec fn is_next(
  filling: Filling,
  left: [OnHand],
  catalog: Catalog,
  favorites: [Tea],
  order: Order,
  settings: Settings,
) -> Bool {
  favorite = favorites.get(order.favorite) else return false
  left.size == catalog.stock.size
    and fill(left, catalog, favorite, order.batches, settings) returns _
    and filling == fill(left, catalog, favorite, order.batches, settings)
}

proof fn is_left_after(on_hand: [OnHand], fillings: [Filling], left: [OnHand]) {
  require left.size == on_hand.size,
    every leaf in 0..left.size {
      fillings.sum(filling => used_by(filling.made, leaf)) + left[leaf].units == on_hand[leaf].units
    }

  claim left == left_after(on_hand, fillings)
}

// The second half of rule 10 of NOTES.md.
pub proof fn later_orders_change_nothing(
  stock: [Tea],
  favorites: [Tea],
  on_hand: [OnHand],
  orders: [Order],
  count: Size,
  settings: Settings,
) {
  require on_hand.size == stock.size, not favorites.is_empty(), settings.batch <= largest_batch
  require count <= orders.size <= most_orders

  claim if make(stock, favorites, on_hand, orders[..count], settings) returns short
      and make(stock, favorites, on_hand, orders, settings) returns long {
    short.fillings == long.fillings[..count]
  } by {
    never_fork(
      make(stock, favorites, on_hand, orders[..count], settings).fillings,
      make(stock, favorites, on_hand, orders, settings).fillings,
      catalog_for(stock, favorites, on_hand),
      favorites,
      on_hand,
      orders,
      count,
      settings,
    )
  }
}

proof fn never_fork(
  short: [Filling],
  long: [Filling],
  catalog: Catalog,
  favorites: [Tea],
  on_hand: [OnHand],
  orders: [Order],
  count: Size,
  settings: Settings,
) {
  require short.size <= long.size, short.size <= count <= orders.size
  require are_in_turn(short, catalog, favorites, on_hand, orders[..count], settings)
  require are_in_turn(long, catalog, favorites, on_hand, orders, settings)
  decreases long.size

  claim short == long[..short.size]

  if short.is_empty() { return }
  never_fork(
    short[..min(short.size, long.size - 1)],
    long[..long.size - 1],
    catalog,
    favorites,
    on_hand,
    orders,
    count,
    settings,
  )
}
