// Why handing out what's left by rank uses up exactly the amount.
part of splitting

spec fn quotient(amount: Int, weight: Int, total: Int) -> Int { amount * weight / max(total, 1) }
spec fn remainder(amount: Int, weight: Int, total: Int) -> Int { amount * weight % max(total, 1) }

spec fn floors(amount: Int, weights: [Int]) -> [Int] {
  weights.map(weight => quotient(amount, weight, weights.sum()))
}

spec fn losses(amount: Int, weights: [Int]) -> [Int] {
  weights.map(weight => remainder(amount, weight, weights.sum()))
}

spec fn gets_more(amount: Int, weights: [Int], at: Int) -> Bool {
  rank(losses(amount, weights), at) < amount - floors(amount, weights).sum()
    and (weights.get(at) else 0) > 0
}

proof fn largest_remainders_add_up(parts: [Int], amount: Int, weights: [Int]) {
  require amount > 0, can_split(weights), parts.size == weights.size
  require every at, part in parts {
    part == floors(amount, weights)[at] + Int(gets_more(amount, weights, at))
  }

  claim is_split(parts, amount, weights)

  (total, size) = (weights.sum(), weights.size)
  if total == 0 { return }

  (wholes, lost) = (floors(amount, weights), losses(amount, weights))
  left = amount - wholes.sum()
  prove every at in 0..size {
    wholes[at] * total + lost[at] == amount * weights[at]
      and 0 <= lost[at] < total
      and wholes[at] >= 0
  }

  nothing_vanishes(wholes, lost, weights, amount, total, size)
  losses_are_small(lost, total, size)

  // A part that lost nothing ranks too late to get more.
  prove every at in 0..size { lost[at] > 0 or rank(lost, at) >= left } by {
    losers_go_ahead(lost, total, at, size)
  }

  ranking.ranks_are_an_order(lost)

  // Each rank is used once, so exactly `left` parts get more.
  permutation_sum(all_ranks(lost), range_list(0, size), place => Int(place < left))
  first_places(left, size)
  extras_add_up(parts, wholes, all_ranks(lost), left, size)
}

proof fn nothing_vanishes(
  wholes: [Int],
  lost: [Int],
  weights: [Int],
  amount: Int,
  total: Int,
  count: Int,
) {
  require 0 <= count <= weights.size, wholes.size == weights.size, lost.size == weights.size
  require every at in 0..weights.size { wholes[at] * total + lost[at] == amount * weights[at] }

  claim wholes[..count].sum() * total + lost[..count].sum() == amount * weights[..count].sum()

  if count > 0 {
    nothing_vanishes(wholes, lost, weights, amount, total, count - 1)
  }
}

proof fn losses_are_small(lost: [Int], total: Int, count: Int) {
  require 0 <= count <= lost.size, every loss in lost { 0 <= loss < total }

  claim 0 <= lost[..count].sum() <= count * total

  if count > 0 { losses_are_small(lost, total, count - 1) }
}

proof fn losers_go_ahead(lost: [Int], total: Int, at: Int, count: Int) {
  require 0 <= count <= lost.size, 0 <= at < lost.size, every loss in lost { 0 <= loss < total }

  claim lost[at] > 0 or lost[..count].sum() <= ahead(lost, at, count) * total

  if count > 0 { losers_go_ahead(lost, total, at, count - 1) }
}

proof fn first_places(left: Int, size: Int) {
  require left >= 0, size >= 0

  claim range_list(0, size).sum(place => Int(place < left)) == min(left, size)

  if size > 0 { first_places(left, size - 1) }
}

proof fn extras_add_up(parts: [Int], wholes: [Int], ranks: [Int], left: Int, count: Int) {
  require 0 <= count <= parts.size, wholes.size == parts.size, ranks.size == parts.size
  require every at in 0..parts.size { parts[at] == wholes[at] + Int(ranks[at] < left) }

  claim parts[..count].sum()
    == wholes[..count].sum() + ranks[..count].sum(place => Int(place < left))

  if count > 0 { extras_add_up(parts, wholes, ranks, left, count - 1) }
}
