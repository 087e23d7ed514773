// Ranks the places that are on offer by their score for a search's first step. Each search of an
// order skims off the best, so soon hundreds are nearly tied, and a scout can't tell those apart.

pub data Opening { place: Size, score: F32 }

// The best is last. Places that are no longer on offer stay in the list until they reach its end.
pub type Openings { ranked: List<Opening> }

// Ranking scores every place, so it waits until one leaf is set aside for each so many of them.
const places_per_aside = 64

pub fn are_worth_ranking(aside_count: Size, place_count: Size) -> Bool {
  aside_count > place_count / places_per_aside
}

pub fn Openings.new(take all: List<Opening>) -> Openings {
  // Floats that aren't negative are in the same order as their bits.
  all.sort_by_int(opening => opening.score.bits())
  Openings { ranked: all }
}

// Drops the best until it's one that's still on offer.
pub inline fn Openings.trim(edit self, is_offered: fn(Size) -> Bool) {
  while @ranked.last() is some(best) and not is_offered(best.place) { _ = @ranked.pop() }
}

// Passes on each place that ties for the best score.
pub inline fn Openings.each_best(self, consider: fn(Size)) {
  best = @ranked.last() else return
  for opening in reverse @ranked {
    if opening.score < best.score { break }
    consider(opening.place)
  }
}

pub inline fn Openings.second_best(self) -> Size? {
  [second, _] = @ranked.last_items(2) else return none
  second.place
}
