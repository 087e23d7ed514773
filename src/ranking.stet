// Ranks the rows in each lane, largest first and stably, by counting the ones that go ahead.
import ./flight { Lane, lanes }

pub type Counts = [Int; lanes]

pub spec fn lane_of(rows: [Counts], lane: Lane) -> [Int] { rows.map(row => row[lane]) }

// Where the number at `at` would go if the list were sorted.
pub spec fn rank(numbers: [Int], at: Int) -> Int { ahead(numbers, at, numbers.size) }

pub spec fn all_ranks(numbers: [Int]) -> [Int] {
  range_list(0, numbers.size).map(at => rank(numbers, at))
}

// How many of the first `count` numbers go ahead of the one at `at`.
pub spec fn ahead(numbers: [Int], at: Int, count: Int) -> Int {
  claim 0 <= result <= max(count, 0) - Int(0 <= at < count)

  if count <= 0 { return 0 }
  ahead(numbers, at, count - 1) + Int(goes_first(numbers, count - 1, at))
}

pub spec fn goes_first(numbers: [Int], a: Int, b: Int) -> Bool {
  0 <= a < numbers.size
    and 0 <= b < numbers.size
    and (numbers[a] > numbers[b] or (numbers[a] == numbers[b] and a < b))
}

pub inline fn ranks_of(rows: [Counts], slot: Size) -> Counts {
  claim every k in 0..lanes { result[k] == rank(lane_of(rows, k), slot) }

  // The claim shows that these sums never wrap.
  own = rows[slot]
  var ranks = [0; lanes]
  for other in 0..slot {
    invariant every k in 0..lanes { ranks[k] == ahead(lane_of(rows, k), slot, other) }

    for k in 0..lanes { ranks[k] +%= Int(rows[other][k] >= own[k]) }
  }

  for other in slot + 1..rows.size {
    invariant every k in 0..lanes { ranks[k] == ahead(lane_of(rows, k), slot, other) }

    for k in 0..lanes { ranks[k] +%= Int(rows[other][k] > own[k]) }
  }

  ranks
}

// Each place goes to exactly one number, and a larger number has an earlier place.
pub proof fn ranks_are_an_order(numbers: [Int]) {
  claim every a in 0..numbers.size {
    every b in 0..numbers.size {
      goes_first(numbers, a, b) == (rank(numbers, a) < rank(numbers, b))
    }
  }

  claim is_permutation(all_ranks(numbers), range_list(0, numbers.size))

  prove every a in 0..numbers.size {
    every b in 0..numbers.size {
      goes_first(numbers, a, b) == (rank(numbers, a) < rank(numbers, b))
    }
  }

  fills_the_range(all_ranks(numbers))
}

proof fn fills_the_range(places: [Int]) {
  require places.all_distinct(place => place), every place in places { 0 <= place < places.size }

  claim is_permutation(places, range_list(0, places.size))

  pigeonhole_in_range(places, place => place, 0, places.size)
  prove every place in 0..places.size {
    places.count_of(place) == 1 and range_list(0, places.size).count_of(place) == 1
  }
}
