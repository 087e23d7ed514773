// Teas for the tests of several modules.
import random
import ./amounts { OnHand, Order }
import ./flavor { Level, Points, Tea }
import ./flight { Flight }
import ./page { NoteCount, Page }
import ./pantry { Pantry }
import ./pursuit { MaxKinds, Step }
import ./recipe { Batch, Grams, Increment }
import ./search { Finder, Job }
import ./settings { Settings }

pub type FewKinds = Int where 1 <= it <= 6
pub type FewLeaves = Int where 0 <= it <= 40
pub type FewNotes = Int where 1 <= it <= 12

// These go past one group of chosen leaves.
pub type ManyKinds = Int where 1 <= it <= 20

pub const usual = Settings { max_kinds: 5, batch: 100, increment: 0.01, tolerance: 0.5, limit: 40 }

pub fn tea(name: Str, levels: List<Level>) -> Tea { Tea { name, levels } }

// Returns a batch that's a multiple of the increment. With 0.01, it's the same batch.
pub fn in_increments(batch: Batch, increment: Increment) -> Batch {
  Grams.units(max(batch.units / increment.units, 1) * increment.units)
}

// Makes teas that are hard on a search. Many have zeros or the ends of the scale, and some are
// copies of earlier ones, which tie with them.
pub fn awkward_teas(edit rng: random.Rng, count: Int, note_count: Size) -> List<Tea> {
  var teas = List<Tea>()
  for number in 0..count {
    var levels = List<Level>()
    for _ in 0..note_count { levels.push(awkward_level(edit rng)) }
    if number > 0 and rng.chance(0.2) { levels = teas[rng.below(number)].levels }
    teas.push(Tea { name: "Tea {number}", levels })
  }

  teas
}

// Every level is less than `spread` below `highest`. Both are in hundredths.
pub fn flat_teas(
  edit rng: random.Rng,
  count: Size,
  note_count: Size,
  highest: Int,
  spread: Int,
) -> List<Tea> {
  List.filled_by(count, number => {
    tea("Tea {number}", List.filled_by(note_count, _ => level_of(highest - rng.below(spread))))
  })
}

// Each leaf has one note, which no other leaf has.
pub fn one_note_each(leaf_count: Size, note_count: Size, level: Level) -> List<Tea> {
  List.filled_by(leaf_count, leaf => {
    tea("Only note {leaf}", List.filled_by(note_count, note => if note == leaf {
      level
    } else {
      0
    }))
  })
}

// The last of the three favorites needs all 40 leaves, and they all tie for it.
pub fn all_ties() -> Shop {
  var rng = random.new(1)
  Shop {
    stock: one_note_each(40, 40, 5),
    favorites: awkward_teas(edit rng, 2, 40) + [tea("All ties", List.filled(40, 3))],
  }
}

// Each of these stocks strains another part of the sieve.
pub type Kind =
  | awkward      // zeros, the ends of the scale, and copies
  | styled       // families that share their main notes, so that most cells can be skipped
  | nearly_tied  // closer together than rough scores can tell
  | sparse       // up to three notes each, so that a leaf's quirks decide its score
  | faded        // like shapes at many intensities, so that the best fit is often too faint

pub data Shop { stock: List<Tea>, favorites: List<Tea> }

// Half of the favorites are of the stock's kind, and the others are awkward.
pub fn shop(seed: Int, kind: Kind, leaf_count: Size, lost_count: Size, note_count: Size) -> Shop {
  var rng = random.new(seed)
  var stock = teas_of(kind, edit rng, leaf_count + lost_count / 2, note_count)
  alike = stock.split_off(leaf_count)
  Shop { stock, favorites: alike + awkward_teas(edit rng, lost_count - alike.size, note_count) }
}

// Up to 100 leaves fill several blocks.
pub fn any_shop(edit rng: random.Rng, kind: Kind) -> Shop {
  note_count = 1 + rng.below(if rng.chance(0.3) { 90 } else { 12 })
  shop(rng.below(1 << 32), kind, rng.below(100), 2, note_count)
}

// All that a plan starts from.
pub data Day {
  stock: List<Tea>,
  favorites: List<Tea>,
  on_hand: List<OnHand>,
  orders: List<Order>,
  batch: Batch,
  increment: Increment,
}

const batch_sizes: List<Batch> = [0.01, 0.07, 100, 333.33, 1_000_000]
const increments: List<Increment> = [0.01, 0.07, 0.25, 1, 2.5, 5, 25, 111.11, 1000]

// The orders are for more than is on hand, and a leaf may have none, a crumb or whole batches.
pub fn day(seed: Int, kind: Kind) -> Day {
  var rng = random.new(seed)
  note_count = 1 + rng.below(if rng.chance(0.2) { 90 } else { 8 })
  var teas = shop(seed, kind, rng.below(40), 1 + rng.below(6), note_count)
  for number, edit favorite in teas.favorites { favorite.name = "Lost {number}" }

  batch = batch_sizes[rng.below(batch_sizes.size)]
  on_hand = teas.stock.map(_ => {
    units = match rng.below(6) {
      0 => 0
      1 => 1
      2 => batch.units * rng.below(3)
      3 => rng.below(batch.units)
      else => rng.below(3 * batch.units)
    }

    OnHand.of(Grams.units(units)) else panic("that's in range")
  })

  var orders =
    List.filled_by(teas.favorites.size, favorite => Order { favorite, batches: 1 + rng.below(9) })
  rng.shuffle(edit orders)
  dividing = increments.filter(increment => batch.units % increment.units == 0)
  increment = dividing[rng.below(dividing.size)]
  Day { stock: teas.stock, favorites: teas.favorites, on_hand, orders, batch, increment }
}

pub fn teas_of(kind: Kind, edit rng: random.Rng, count: Size, note_count: Size) -> List<Tea> {
  styles = awkward_teas(edit rng, 1 + rng.below(20), note_count)
  match kind {
    :awkward => awkward_teas(edit rng, count, note_count)
    :styled => List.filled_by(count, number => variation(edit rng, styles, number, 300, 3))
    :nearly_tied => List.filled_by(count, number => variation(edit rng, styles, number, 3, 0))
    :sparse => List.filled_by(count, number => {
      variation(edit rng, [tea("Water", List.filled(note_count, 0))], number, 1, 3)
    })
    :faded => {
      spread = if rng.chance(0.3) { 3 } else { 300 }
      List.filled_by(
        count,
        number => fade(edit rng, variation(edit rng, styles, number, spread, 0)),
      )
    }
  }
}

// Most of these are a third of another, or a hundredth to one side of that.
const borderline: List<Int> = [1, 3, 4, 99, 100, 299, 300, 301, 333, 334, 900, 901, 1000]

// Keeps the tea's shape, and gives it a new highest level.
pub fn fade(edit rng: random.Rng, original: Tea) -> Tea {
  wanted = if rng.chance(0.7) { borderline[rng.below(borderline.size)] } else { rng.below(1001) }
  had = max(highest_level(original), 1)
  tea(original.name, original.levels.map(level => level_of(level.units * wanted / had)))
}

pub fn highest_level(one: Tea) -> Int { one.levels.map(level => level.units).max() else 0 }

// This is the tests' own version of the rule.
pub fn is_too_faint(leaf: Tea, favorite: Tea) -> Bool {
  3 * highest_level(leaf) < highest_level(favorite)
}

pub fn share_a_note(a: Tea, b: Tea) -> Bool {
  any note in 0..a.levels.size { a.levels[note] > 0 and b.levels[note] > 0 }
}

// Lowers each level of a style by up to `spread` hundredths, and gives a few notes any level.
fn variation(edit rng: random.Rng, styles: [Tea], number: Int, spread: Int, quirks: Int) -> Tea {
  var units =
    styles[rng.below(styles.size)].levels.map(level => { max(level.units - rng.below(spread), 0) })

  for _ in 0..quirks { units[rng.below(units.size)] = rng.below(1001) }
  tea("Tea {number}", units.map(hundredths => level_of(hundredths)))
}

pub fn level_of(hundredths: Int) -> Level {
  Level.of(Points.units(hundredths)) else panic("that's on the scale")
}

pub fn teas_on(teas: Page) -> List<Tea> {
  List.filled_by(teas.count(), at => {
    levels = teas.levels(at)
    Tea {
      name: teas.name(at).utf8_lossy(),
      levels: List.filled_by(teas.note_count, note => level_of(levels[note / 16][note % 16])),
    }
  })
}

// Runs the vector search for a few favorites, and returns their flights.
pub fn searched(stock: [Tea], favorites: [Tea], max_kinds: MaxKinds) -> (Pantry, List<Flight>) {
  note_count = NoteCount.of(favorites[0].levels.size) else panic("few enough notes")
  lost = Page.of(favorites, note_count)
  finder = Finder.new(Pantry.of(Page.of(stock, note_count)), lost, max_kinds)
  (finder.stock, finder.run(lost, Job { page: 0, start: 0, end: favorites.size }, max_kinds))
}

fn awkward_level(edit rng: random.Rng) -> Level {
  match rng.below(8) {
    0..=3 => 0
    4 => 0.01
    5 => 10
    else => level_of(rng.below(1001))
  }
}

// Returns true if the vector is no longer than this along the axis, and across it. An axis of zeros
// leaves all of it across. This compares squares, so nothing is rounded.
pub fn is_within(vector: [Int], axis: [u8], along: Int, across: Int) -> Bool {
  axis_square = max(axis.sum(part => Int(part) * part), 1)
  var dot = 0
  for k, part in vector { dot += part * axis[k] }

  across_square = vector.sum(part => part * part) * axis_square - dot * dot
  dot * dot <= along * along * axis_square and across_square <= across * across * axis_square
}

pub fn after_step(residual: [F32], direction: [F32], score: F32) -> List<F32> {
  List.filled_by(
    residual.size,
    note => residual[note] - pursuit.step_share * score * direction[note],
  )
}

// This mixes the leaves' own levels in double precision, and doesn't trust the search's residual.
pub fn expect_descent(stock: [Tea], favorite: Tea, steps: [Step], max_kinds: MaxKinds) {
  var taste = List.filled(favorite.levels.size, 0.0), kinds = Set<Size>()
  for step in steps {
    expect step.leaf < stock.size
    kinds.add(step.leaf)
    expect kinds.size <= max_kinds

    amount = step.amount(pursuit.length(stock[step.leaf].levels))
    expect amount > 0.0
    before = distance(taste, favorite)
    for note, level in stock[step.leaf].levels { taste[note] += amount * flavor.to_float(level) }
    expect distance(taste, favorite) < before
  }

  expect steps.size <= 11 * kinds.size
}

fn distance(taste: [F64], favorite: Tea) -> F64 {
  var squares = 0.0
  for note, level in favorite.levels { squares += (taste[note] - flavor.to_float(level)).powi(2) }
  squares.sqrt()
}
