// A tea's intensity is its highest level, on whatever note. It decides which leaves are too faint
// for a favorite.

// The levels are in hundredths.
pub spec fn highest(levels: [Int]) -> Int {
  claim result >= 0 and every level in levels { level <= result }
  claim result == 0 or any level in levels { level == result }

  last = levels.last() else return 0
  max(highest(levels[..levels.size - 1]), last)
}

// The leaf's highest level is less than a third of the favorite's.
pub spec fn is_too_faint(leaf: [Int], favorite: [Int]) -> Bool {
  3 * highest(leaf) < highest(favorite)
}
