// Sorts the stock into cells of up to 64 similar leaves, for bounds.stet. Each part of a direction
// is rounded to a byte. A leaf's main notes are its family's, and its other notes are its quirks.
import masks
import parallel
import ./families { Families, Family, main_count }
import ./intensity { Intensity }
import ./pantry { Pantry, Quad }
import ./page

pub const cell_size = 64

// Two rows for each 16 leaves of a cell, with four bytes for each leaf. In the cell's first slab,
// they're the parts of the eight main notes. In any others, they're four quirks' notes and parts.
pub type Slab = [[u8; 64]; 8]

// What's known of all a cell's leaves. Their main parts differ from `center` by at most `spread[0]`
// along the family's axis, and `spread[1]` across it. No quirk is above `quirks[0]`, and no leaf's
// add up to more than `quirks[0] + quirks[1]`.
pub data Outline { center: [[u8; 4]; 2], spread: [Distance; 2], quirks: [Weight; 2] }

// Eight bytes are less than 722 from any others.
pub type Distance = i16 where 0 <= it < 2048

// A direction's parts add up to at most 8, and are scaled by at most 8 * 255.
pub type Weight = i16 where 0 <= it < 16_384

pub type QuirkSlabs = u8 where it <= page.max_notes / 4

// The cell's leaves are at `first_leaf` in `Cells.leaves`. `intensity` is the highest of theirs.
pub data Cell {
  outline: Outline,
  intensity: Intensity,
  family: u8,
  count: u8 where 1 <= it <= cell_size,
  quirk_slabs: QuirkSlabs,
  first_slab: u32,
  first_leaf: u32,
}

// The most that any leaf has of these: the sum of its parts before rounding, and the sum and the
// length of its rounding errors.
pub data Rounding { weight: F32 = 0.0, error_sum: F32 = 0.0, error_length: F32 = 0.0 }

// A part is multiplied by `scale` before it's rounded. `all` is in the order to search them in.
// `intensities` go with `leaves`, and end with zeros, so that even the last cell has 64 to read.
pub data Cells {
  families: List<Family>,
  all: List<Cell>,
  slabs: List<Slab>,
  leaves: List<u32>,
  intensities: List<Intensity>,
  scale: F32,
  rounding: Rounding,
}

pub spec fn Cells.are_from(self, stock: Pantry) -> Bool {
  every leaf in @leaves { leaf < stock.count() }
}

// What a leaf is sorted by: its main parts, and then the weight of its quirks.
data Point { leaf: u32, traits: [u8; main_count + 1], family: u8, quirk_slabs: u16 }

spec fn are_below(points: [Point], limit: Int) -> Bool {
  every point in points { point.leaf < limit }
}

// Gives each note's position among a family's main notes, or `main_count` for a quirk.
type Roles = [Role; page.max_notes]
type Role = u8 where it <= main_count

pub fn Cells.of(stock: Pantry) -> Cells {
  claim result.are_from(stock)

  (styles, scale) = parallel.both_complete(() => Families.of(stock), () => scale_for(stock))
  roles = styles.all.map(family => roles_in(family))
  (points, family_bounds) = sorted_points(stock, styles, roles, scale)

  var leaf_bounds: List<Int> = [0], slab_bounds: List<Int> = [0]
  for family in 0..roles.size {
    for members in points[family_bounds[family]..family_bounds[family + 1]].chunks(cell_size) {
      quirk_slabs = members.max_by(point => point.quirk_slabs)?.quirk_slabs else 0
      slab_bounds.push(slab_bounds[slab_bounds.size - 1] + 1 + quirk_slabs)
      leaf_bounds.push(leaf_bounds[leaf_bounds.size - 1] + members.size)
    }
  }

  var slabs = List<Slab>.filled(slab_bounds[slab_bounds.size - 1], [[0; 64]; 8])
  filled = parallel.map_parts(edit slabs, slab_bounds, (number, edit own) => {
    members = points[leaf_bounds[number]..leaf_bounds[number + 1]]
    family = members[0].family
    (quirks, rounding) = fill(edit own, members, stock, roles[family], scale)
    (center, spread) = center_and_spread(members, styles.all[family])
    cell = Cell {
      outline: Outline { center, spread, quirks },
      intensity: members.map(point => stock.intensities[point.leaf]).max()
        else panic("a cell has a leaf"),
      family,
      count: u8(members.size),
      quirk_slabs: u8(own.size - 1),
      first_slab: u32(slab_bounds[number]),
      first_leaf: u32(leaf_bounds[number]),
    }

    (cell, rounding)
  })

  var rounding = Rounding {}
  for (_, own) in filled { rounding.include(own) }

  // The cells with the strongest quirks are the hardest to rule out, and often have the best leaf.
  all = filled
    .map(one => one.0)
    .sorted_by(cell => -(Int(cell.outline.quirks[0]) + cell.outline.quirks[1]))
  Cells {
    families: styles.all,
    all,
    slabs,
    leaves: points.map(point => point.leaf),
    intensities: points.map(point => stock.intensities[point.leaf])
      + List.filled(cell_size, Intensity(0)),
    scale,
    rounding,
  }
}

// Returns the leaves in the order of their cells, and where each family starts.
fn sorted_points(
  stock: Pantry,
  styles: Families,
  roles: [Roles],
  scale: F32,
) -> (List<Point>, List<Int>) {
  claim are_below(result.0, stock.count())

  var points = List.filled(stock.count(), Point {
    leaf: 0,
    traits: [0; main_count + 1],
    family: 0,
    quirk_slabs: 0,
  })

  points.parallel_chunks(1024, (start, edit chunk) => {
    for at, edit point in chunk {
      family = styles.family_of(stock.leaf(start + at))
      point = Point.of(start + at, stock.leaf(start + at), family, roles[family], scale)
    }
  })

  sort_by_byte(copy points, edit points, point => point.family)
  family_bounds = List<Int>.filled_by(roles.size + 1, family => {
    points.partition_point(point => point.family < family)
  })

  parallel.parts(edit points, family_bounds, (_, edit members) => {
    invariant are_below(points, stock.count())

    var room = copy members
    arrange(edit members, edit room)
  })

  (points, family_bounds)
}

// Makes the largest part 255. A direction has a length of 1, so it has a part of at least 1/8.
fn scale_for(stock: Pantry) -> F32 {
  var largest = [F32(0.125); 4]
  for quad in stock.quads {
    for k in 0..4 {
      largest[k] = if quad.parts[k] > largest[k] { quad.parts[k] } else { largest[k] }
    }
  }

  255.0 / max(max(largest[0], largest[1]), max(largest[2], largest[3]))
}

fn roles_in(family: Family) -> Roles {
  var roles = [Role(main_count); page.max_notes]
  for role, note in family.notes[..family.count] { roles[note] = u8(role) }
  roles
}

inline fn to_byte(scaled: F32) -> u8 { u8((scaled + 0.5).to_int_clamped(0, 255)) }

inline fn Point.of(leaf: Size, quads: [Quad], family: Size, roles: Roles, scale: F32) -> Point {
  var traits = [u8(0); main_count + 1], quirk_count = 0, quirk_weight = 0
  for quad in quads {
    for k in 0..4 {
      (role, part) = (roles[quad.notes[k]], to_byte(quad.parts[k] * scale))
      traits[role] = part
      is_quirk = Int((role == main_count) & (part > 0))
      quirk_count += is_quirk
      quirk_weight += is_quirk * part
    }
  }

  traits[main_count] = u8(min(quirk_weight / 2, 255))
  Point { leaf: u32(leaf), traits, family: u8(family), quirk_slabs: u16(quirk_count.ceil_div(4)) }
}

// How much a difference in the weight of quirks counts, beside one in a main note.
const quirk_emphasis = 4

// Halves a family again and again by whatever varies most, so that each run of 64 is alike. Leaves
// that need more slabs than the rest go last. `spare` is scratch space of the same size.
fn arrange(edit points: [Point], edit spare: [Point]) {
  claim every limit: Int {
    if are_below(old points, limit) { are_below(points, limit) }
  }

  if points.size <= cell_size { return }

  widest = widest_trait(points)
  var fewest = u16.max_value()
  for point in points { fewest = min(fewest, point.quirk_slabs) }
  usual = max(fewest, 1)
  spare.copy_from(points)
  sort_by_byte(spare, edit points, point => if point.quirk_slabs > usual {
    255
  } else {
    point.traits[widest]
  })

  middle = (points.size.ceil_div(cell_size) + 1) / 2 * cell_size
  arrange(edit points[..middle], edit spare[..middle])
  arrange(edit points[middle..], edit spare[middle..])
}

inline fn sort_by_byte(points: [Point], edit sorted: [Point], key: fn(Point) -> u8) {
  claim every limit: Int {
    if are_below(points, limit) and are_below(old sorted, limit) { are_below(sorted, limit) }
  }

  var places = [0; 256], total = 0
  for point in points { places[key(point)] += 1 }
  for edit place in places { (place, total) = (total, total + place) }
  for point in points {
    edit place = places[key(point)]
    sorted[place] = point
    place += 1
  }
}

fn widest_trait(points: [Point]) -> Size {
  var sums = [0; main_count + 1], squares = [0; main_count + 1], count = 0
  for at in 0..points.size by max(points.size / 128, 1) {
    count += 1
    for k, value in points[at].traits {
      sums[k] += value
      squares[k] += Int(value) * value
    }
  }

  var widest: Size = 0, most = 0
  for k in 0..=main_count {
    weight = if k == main_count { quirk_emphasis * quirk_emphasis } else { 1 }
    variance = weight * (count * squares[k] - sums[k] * sums[k])
    if variance > most { (widest, most) = (k, variance) }
  }

  widest
}

// Returns the outline's `quirks`, and what rounding did to these leaves.
simd fn fill(
  edit slabs: [Slab],
  members: [Point],
  stock: Pantry,
  roles: Roles,
  scale: F32,
) -> ([Weight; 2], Rounding) {
  var rounding = Rounding {}, strongest = 0, heaviest = 0
  for point in members { stock.prefetch(point.leaf) }
  for at, point in members {
    (row, column) = (at / 16 * 2, at % 16 * 4)
    slabs[0][row][column..column + 4].copy_from(point.traits[..4])
    slabs[0][row + 1][column..column + 4].copy_from(point.traits[4..8])

    var own = Rounding {}, squares = F32(0), count: Size = 0, weight = 0
    var notes = [u8(0); page.max_notes + 1], parts = [u8(0); page.max_notes + 1]
    for quad in stock.leaf(point.leaf) {
      for k in 0..4 {
        scaled = quad.parts[k] * scale
        part = to_byte(scaled)
        error = (F32(part) - scaled).abs()
        own.weight += scaled
        own.error_sum += error
        squares += error * error

        is_quirk = Int((roles[quad.notes[k]] == main_count) & (part > 0))
        (notes[count], parts[count]) = (quad.notes[k], u8(is_quirk * part))
        count += is_quirk
        weight += is_quirk * part
        strongest = max(strongest, is_quirk * part)
      }
    }

    for number, edit slab in slabs[1..] {
      slab[row][column..column + 4].copy_from(notes[4 * number..4 * number + 4])
      slab[row + 1][column..column + 4].copy_from(parts[4 * number..4 * number + 4])
    }

    own.error_length = squares.sqrt()
    rounding.include(own)
    heaviest = max(heaviest, weight)
  }

  ([i16(strongest), i16(heaviest - strongest)], rounding)
}

inline fn Rounding.include(edit self, other: Rounding) {
  @weight = max(@weight, other.weight)
  @error_sum = max(@error_sum, other.error_sum)
  @error_length = max(@error_length, other.error_length)
}

// A number for each leaf of a cell.
type Column = [F32; cell_size]

// Returns the outline's `center` and `spread`.
simd fn center_and_spread(members: [Point], family: Family) -> ([[u8; 4]; 2], [Distance; 2]) {
  // Copies of the last leaf fill any spare places.
  var parts = [[F32(0); cell_size]; main_count], center = [F32(0); main_count]
  for at in 0..cell_size {
    traits = members[min(at, members.size - 1)].traits
    for k in 0..main_count {
      parts[k][at] = F32(traits[k])
      center[k] += F32(traits[k]) / F32(cell_size)
    }
  }

  // Edging from the mean toward whichever leaf is furthest makes the spread smaller.
  for move in 0..12 {
    squares = squares_from(center, parts)
    most = largest_in(squares)
    furthest = masks.first_set_bit(masks.bitmask_x64(at => squares[at] >= most))
    for k in 0..main_count {
      center[k] += (parts[k][furthest] - center[k]) / F32(move + 8)
    }
  }

  var bytes = [[u8(0); 4]; 2], along = [F32(0); cell_size]
  for k in 0..main_count {
    bytes[k / 4][k % 4] = to_byte(center[k])
    center[k] = F32(bytes[k / 4][k % 4])
    axis = F32(family.axis[k]) * family.inverse_length
    for at in 0..cell_size { along[at] += (parts[k][at] - center[k]) * axis }
  }

  var across = squares_from(center, parts)
  for at in 0..cell_size {
    along[at] *= along[at]
    across[at] -= along[at]
  }

  (bytes, [root_above(largest_in(along)), root_above(largest_in(across))])
}

inline fn squares_from(center: [F32; main_count], parts: [Column; main_count]) -> Column {
  var squares = [F32(0); cell_size]
  for k in 0..main_count {
    for at in 0..cell_size {
      squares[at] += (parts[k][at] - center[k]) * (parts[k][at] - center[k])
    }
  }

  squares
}

// These numbers are squares of at most 8 * 255^2, whose whole parts are all that matter.
inline fn largest_in(column: Column) -> F32 {
  var largest: i32 = 0
  for at in 0..cell_size {
    largest = max(largest, i32(column[at].to_int_clamped(0, 1 << 20)))
  }

  F32(largest)
}

// Adding 2 makes up for a dropped fraction, and for the rounding of floats.
inline fn root_above(square: F32) -> Distance {
  i16((square + 2.0).sqrt().ceil().to_int() else panic("a square is finite"))
}
