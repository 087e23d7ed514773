// The flavor scale, and a tea as a taster describes it.

pub type Points = Decimal(2)

// How strong one note is in a cup that's brewed with the usual amount of leaf.
pub type Level = Points where 0 <= it <= 10

// All the teas of a run have a level for each of the same notes, in the same order.
pub data Tea { name: Text, levels: List<Level> }

pub spec fn Tea.hundredths(self) -> [Int] { @levels.map(level => level.units) }

pub fn have_same_notes(stock: [Tea], favorites: [Tea]) -> Bool {
  first = favorites.first() else return true
  note_count = first.levels.size
  stock.all(leaf => leaf.levels.size == note_count)
    and favorites.all(favorite => favorite.levels.size == note_count)
}

// Rounds to the nearest hundredth, or returns none if the number is off the scale.
pub fn to_level(number: F64) -> Level? {
  if not (0.0 <= number <= 10.0) { return none }
  Level.of(try Points.from_float(number, :half_even))
}

pub fn to_float(points: Points) -> F64 { F64(points.units) / 100.0 }

pub spec fn as_float(hundredths: Int) -> F64 { nearest_float(hundredths) / 100.0 }

pub spec fn floats(levels: [Int]) -> [F64] { levels.map(level => as_float(level)) }

// A claim's integers have no limit, but no real level or weight is outside this one.
pub spec fn nearest_float(number: Int) -> F64 {
  if Int.min_value() <= number <= Int.max_value() { F64(number) } else { F64.nan() }
}

pub proof fn zero_adds_nothing(total: F64, zero: F64) {
  claim if zero == 0.0 and not identical(total, -0.0) { identical(total + zero, total) }
}

// Gives `to_float`'s answer for a level without dividing. The second term is what 0.01 loses by
// being a float.
pub inline fn from_hundredths(units: u32) -> F64 {
  number = F64(i32(units & 1023))
  number.mul_add(0.01, number * -2.0816681711721684e-19)
}

// The build works out both tables and compares them, which settles this for every level.
pub proof fn needs_no_division(units: u32) {
  claim if units < 1024 { identical(from_hundredths(units), as_float(units)) }

  if 0 < units < 1024 {
    prove do_tables_agree
  } else {
    prove identical(multiplied[0], 0.0) and identical(as_float(0), 0.0)
    is_in_the_table(units)
  }
}

proof fn is_in_the_table(units: u32) {
  claim if units < 1024 { identical(multiplied[units], from_hundredths(units)) }
}

// For scalar code, a table is quicker still.
pub inline fn look_up(units: u32) -> F64 {
  claim identical(result, as_float(units & 1023))

  divided[units & 1023]
}

const divided: List<F64> = List.filled_by(1024, units => F64(units) / 100.0)
const multiplied: List<F64> = List.filled_by(1024, units => from_hundredths(u32(units)))
const do_tables_agree: Bool = divided == multiplied

test "every level converts the same both ways" {
  for units in 0..=1000 {
    expect from_hundredths(u32(units)) == to_float(Points.units(units))
  }
}

expect to_level(3.333) == 3.33
expect to_level(10.0) == 10
expect to_level(10.001) is none
expect to_level(-0.001) is none
expect to_level(F64.nan()) is none
expect to_float(2.5) == 2.5
