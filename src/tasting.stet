// Works out how a batch tastes beside the favorite. It goes by the rounded weights, and not by the
// search's residual, so that it describes what the blender will really make.
import ./cup
import ./flavor { Level, Points, Tea }
import ./recipe { Portion }

pub data Tasting {
  dose: F64,             // How much of the blend to brew, where 1 is the usual amount of leaf.
  levels: List<Points>,  // The cup's notes at that dose, which can go over the top of the scale.
  mismatch: F64,         // The cup's distance from the favorite, where plain water's is 1.
}

pub type Percent = Decimal(1)

// The batch's levels at the usual dose, and the dose and the mismatch as in a Tasting.
data Brew { blend: List<F64>, dose: F64, mismatch: F64 }

pub fn Tasting.printed_mismatch(self) -> Percent { as_printed(@mismatch) }

// A plan's limit goes by this, and not by the exact mismatch. It saves rounding the cup's levels.
pub fn printed_mismatch(stock: [Tea], portions: [Portion], favorite: Tea) -> Percent {
  as_printed(brew(stock, portions, favorite).mismatch)
}

fn as_printed(mismatch: F64) -> Percent {
  Percent.read((100.0 * mismatch).to_fixed(1)) else panic("no cup is further off than water")
}

pub type Side = too_weak | too_strong

spec fn flavors_of(stock: [Tea]) -> [List<Int>] { stock.map(leaf => leaf.hundredths()) }

pub fn taste(stock: [Tea], portions: [Portion], favorite: Tea) -> Tasting {
  require not portions.is_empty()

  spec weighed = cup.blend_of(flavors_of(stock), portions, favorite.levels.size)
  claim cup.is_brewed(result.levels.map(level => level.units), weighed, favorite.hundredths())
  claim identical(result.dose, cup.dose_of(weighed, favorite.hundredths()))
  claim result.printed_mismatch() == printed_mismatch(stock, portions, favorite)

  Brew { blend, dose, mismatch } = brew(stock, portions, favorite)
  levels = blend.map(level => {
    Points.from_float(dose * level, :half_even) else panic("a recipe's leaves have some flavor")
  })

  Tasting { dose, levels, mismatch }
}

// Chooses the dose that comes closest to the favorite.
fn brew(stock: [Tea], portions: [Portion], favorite: Tea) -> Brew {
  claim identical(result.blend, cup.blend_of(flavors_of(stock), portions, favorite.levels.size))
  claim identical(result.dose, cup.dose_of(result.blend, favorite.hundredths()))

  wanted = favorite.levels.map(level => flavor.to_float(level))
  blend = mix(stock, portions, wanted.size)
  strength = dot(blend, blend)
  if not (strength > 0.0) { panic("a recipe's leaves have some flavor") }

  dose = dot(blend, wanted) / strength
  error = List.filled_by(wanted.size, note => dose * blend[note] - wanted[note])
  Brew { blend, dose, mismatch: (dot(error, error) / dot(wanted, wanted)).sqrt() }
}

// Returns the notes that are off to that side by more than the tolerance, worst first.
pub fn notes_off(side: Side, got: [Points], wanted: [Level], tolerance: Level) -> List<Size> {
  require got.size == wanted.size

  claim every note in result { note < wanted.size }
  claim every note in 0..wanted.size {
    result.has(note) == match side {
      :too_weak => got[note].units < wanted[note].units - tolerance.units
      :too_strong => got[note].units > wanted[note].units + tolerance.units
    }
  }

  var notes = List<Size>()
  for note in 0..wanted.size {
    if gap(side, got[note], wanted[note]) > tolerance { notes.push(note) }
  }

  notes.sort_by(note => -gap(side, got[note], wanted[note]).units)
  notes
}

fn gap(side: Side, got: Points, wanted: Points) -> Points {
  match side {
    :too_weak => wanted - got
    :too_strong => got - wanted
  }
}

// Returns the batch's levels at the usual dose.
fn mix(stock: [Tea], portions: [Portion], note_count: Size) -> List<F64> {
  claim identical(result, cup.blend_of(flavors_of(stock), portions, note_count))

  batch = portions.sum(portion => portion.grams.units)
  var blend = List.filled(note_count, 0.0)
  for done, portion in portions {
    share = F64(portion.grams.units) / F64(batch)
    levels = stock[portion.leaf].levels
    for note in 0..note_count {
      invariant every other in 0..note_count {
        identical(
          blend[other],
          cup.mixed(flavors_of(stock), portions[..done + Int(other < note)], F64(batch), other),
        )
      }

      blend[note] += share * flavor.to_float(levels[note])
    }
  }

  blend
}

fn dot(a: [F64], b: [F64]) -> F64 {
  claim identical(result, cup.dot_of(a, b, a.size))

  var total = 0.0
  for at, x in a { total += x * b[at] }

  total
}
