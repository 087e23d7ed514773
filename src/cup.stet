// What a batch tastes like, for the claims about rule 6 of NOTES.md. Levels are in hundredths.
import ./flavor { Points, as_float, floats }
import ./recipe { Portion }

// One note of the batch at the usual dose, where each leaf counts by its weight.
pub spec fn mixed(stock: [List<Int>], portions: [Portion], batch: F64, note: Int) -> F64 {
  claim not identical(result, -0.0)

  last = portions.last() else return 0.0
  share = F64(last.grams.units) / batch
  level = (stock.get(last.leaf) else []).get(note) else 0
  mixed(stock, portions[..portions.size - 1], batch, note) + share * as_float(level)
}

pub spec fn blend_of(stock: [List<Int>], portions: [Portion], note_count: Int) -> [F64] {
  batch = flavor.nearest_float(portions.sum(portion => portion.grams.units))
  range_list(0, note_count).map(note => mixed(stock, portions, batch, note))
}

pub spec fn dot_of(a: [F64], b: [F64], count: Int) -> F64 {
  if not (0 < count <= min(a.size, b.size)) { return 0.0 }
  dot_of(a, b, count - 1) + a[count - 1] * b[count - 1]
}

// The least-squares dose. With no leaf, the cup is plain water.
pub spec fn dose_of(blend: [F64], wanted: [Int]) -> F64 {
  own = dot_of(blend, blend, blend.size)
  if own > 0.0 { dot_of(blend, floats(wanted), blend.size) / own } else { 0.0 }
}

// The level is the nearest hundredth. Next to a tie, that's for the library to say.
pub spec fn is_rounded(level: Int, exact: F64) -> Bool {
  (exact * 100.0 - flavor.nearest_float(level)).abs() < 0.5
    or (Points.from_float(exact, :half_even) is some(points) and points.units == level)
}

// These are the levels of the blend, at the dose that fits best.
pub spec fn is_brewed(levels: [Int], blend: [F64], wanted: [Int]) -> Bool {
  levels.size == blend.size
    and every note, level in levels { is_rounded(level, dose_of(blend, wanted) * blend[note]) }
}
