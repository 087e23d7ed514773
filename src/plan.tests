import random
import ./samples { FewKinds, Kind, tea, usual }
import ./settings { Limit }

fn portions_of(weights: [(Size, Grams)]) -> List<Portion> {
  weights.map(((leaf, grams)) => Portion { leaf, grams })
}

fn run_of(batches: Batches, weights: [(Size, Grams)]) -> BatchRun {
  BatchRun { portions: portions_of(weights), batches }
}

fn order_of(batches: Batches) -> List<Order> { [Order { favorite: 0, batches }] }

test "an order moves on to the next leaf when one runs short" {
  stock = [tea("Old lot", [8]), tea("None left", [8]), tea("New lot", [8])]
  expect make(stock, [tea("Breakfast", [8])], [699.99, 0, 612.5], order_of(10), usual) == Plan {
    fillings: [Filling { made: [run_of(6, [(0, 100)]), run_of(4, [(2, 100)])], shortfall: none }],
    left: [99.99, 0, 212.5],
    to_buy: [0, 0, 0],
  }
}

test "a leaf that one order sets aside is there for the next" {
  stock = [tea("Assam", [8, 0]), tea("Lapsang", [0, 8])]
  favorites = [tea("Breakfast", [8, 0]), tea("Caravan", [2, 6])]
  orders = [Order { favorite: 0, batches: 5 }, Order { favorite: 1, batches: 4 }]
  expect make(stock, favorites, [260, 1000], orders, Settings { ..usual, limit: 25 }) == Plan {
    fillings: [
      Filling {
        made: [run_of(2, [(0, 100)])],
        shortfall: Shortfall {
          batches: 3,
          mismatch: none,
          whole_stock: :within_limit(portions_of([(0, 100)])),
        },
      },
      Filling {
        made: [run_of(2, [(1, 75), (0, 25)])],
        shortfall: Shortfall {
          batches: 2,
          mismatch: 31.6,
          whole_stock: :within_limit(portions_of([(1, 75), (0, 25)])),
        },
      },
    ],
    left: [10, 850],
    to_buy: [340, 0],
  }
}

test "the limit goes by the mismatch as it's printed" {
  // The exact mismatch is 6.24%.
  (limit, left) = each((Limit(6.2), OnHand(0)), (6.1, 100))
  found = make([tea("Assam", [8, 0.5])], [tea("Breakfast", [8, 0])], [100], order_of(1), Settings {
    ..usual,
    limit,
  })

  expect found.left == [left]
}

test "nothing is bought for a recipe that's over the limit" {
  (limit, to_buy) = each((Limit(6.2), Grams.units(30_000)), (6.1, 0))
  settings = Settings { ..usual, limit }
  found = make([tea("Assam", [8, 0.5])], [tea("Breakfast", [8, 0])], [0], order_of(3), settings)
  expect found.to_buy == [to_buy]
}

test "leaf that a later order uses has to be bought again for an earlier one" {
  stock = [tea("Assam", [8, 0]), tea("Lapsang", [0, 8])]
  favorites = [tea("Caravan", [2, 6]), tea("Smoke", [0, 8])]
  orders = [Order { favorite: 0, batches: 2 }, Order { favorite: 1, batches: 1 }]
  expect make(stock, favorites, [0, 160], orders, Settings { ..usual, limit: 25 }).to_buy
    == [50, 90]
}

test "more orders are tried at once after one that makes nothing, and after a long run of those" {
  idle = Filling { made: [], shortfall: none }
  busy = Filling { made: [run_of(1, [(0, 100)])], shortfall: none }
  expect tried_at_once([]) == 1
  expect tried_at_once([idle] + List.filled(7, busy)) == 4
  expect tried_at_once([idle] + List.filled(8, busy)) == 1
  expect tried_at_once(List.filled(32, idle)) == 8
  expect tried_at_once([idle, busy] + List.filled(31, idle)) == 4
  expect tried_at_once([idle, busy] + List.filled(64, idle)) == 12
}

test "orders that are tried at once don't get the same leaf" {
  favorites = [tea("Smoke", [0, 8]), tea("Breakfast", [8, 0])]

  // The orders for smoke make nothing, and three for breakfast come after them.
  idle_count = each(0, 1, 2, 3, 4, 5, 6, 7, 8, 33, 38)
  orders =
    List.filled_by(idle_count + 3, at => Order { favorite: Int(at >= idle_count), batches: 2 })
  found = make([tea("Assam", [8, 0])], favorites, [350], orders, usual)
  expect found.fillings.map(filling => filling.made.sum(one => Int(one.batches)))
    == List.filled(idle_count, 0) + [2, 1, 0]
  expect found.left == [50]
}

test "a plan accounts for every gram and batch, and later orders change no earlier one" (
  seed: u32,
  kind: Kind,
  max_kinds: FewKinds,
  limit: Limit,
) {
  day = samples.day(seed, kind)
  settings = Settings { ..usual, max_kinds, batch: day.batch, increment: day.increment, limit }
  found = make(day.stock, day.favorites, day.on_hand, day.orders, settings)

  var total = found.left.map(grams => grams.units)
  for at, order in day.orders {
    filling = found.fillings[at]
    unmade = filling.shortfall?.batches else 0
    expect filling.made.sum(one => Int(one.batches)) + unmade == order.batches
    for one in filling.made {
      expect one.portions.all(portion => portion.grams.units % day.increment.units == 0)
      for portion in one.portions { total[portion.leaf] += portion.grams.units * one.batches }
    }
  }

  expect total == day.on_hand.map(grams => grams.units)

  var rng = random.new(seed)
  count = rng.below(day.orders.size)
  earlier = make(day.stock, day.favorites, day.on_hand, day.orders[..count], settings)
  expect earlier.fillings == found.fillings[..count]
}
