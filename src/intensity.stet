// A tea's intensity is its highest level, on whatever note. It decides which leaves are too faint
// for a favorite.
import ./flavor { Tea }
import ./page { Page }

// In hundredths. A page keeps a level in 10 bits.
pub const limit = 1023
pub type Intensity = u32 where it <= limit

// The levels are in hundredths.
pub spec fn highest(levels: [Int]) -> Int {
  claim result >= 0 and every level in levels { level <= result }
  claim result == 0 or any level in levels { level == result }

  last = levels.last() else return 0
  max(highest(levels[..levels.size - 1]), last)
}

pub spec fn is_too_faint(leaf: [Int], favorite: [Int]) -> Bool {
  is_under_a_third(highest(leaf), highest(favorite))
}

pub spec fn is_under_a_third(leaf: Int, favorite: Int) -> Bool { 3 * leaf < favorite }

pub inline fn is_enough(leaf: Intensity, favorite: Intensity) -> Bool {
  claim result == not is_under_a_third(leaf, favorite)

  3 * leaf >= favorite
}

pub fn of(tea: Tea) -> Intensity {
  claim result == highest(tea.hundredths())

  var most: Intensity = 0
  for level in tea.levels { most = max(most, u32(level.units)) }
  most
}

pub inline fn on_page(teas: Page, at: Size) -> Intensity {
  claim result == highest(teas.flavor(at))

  levels = teas.levels(at)
  var most: u32 = 0
  for k in 0..16 {
    invariant every note, level in teas.flavor(at) { note % 16 >= k or level <= most }

    prove every row in 0..4 { levels[row][k] == teas.flavor(at)[16 * row + k] }
    most = max(most, max(max(levels[0][k], levels[1][k]), max(levels[2][k], levels[3][k])))
  }

  most
}

expect is_enough(300, 900) and not is_enough(300, 901)
expect of(Tea { name: "A", levels: [3, 9.01, 0] }) == 901
expect of(Tea { name: "Water", levels: [0, 0] }) == 0
