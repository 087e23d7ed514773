// Finds the stock's styles: families of leaves that have the same main notes. Any families would
// give the same recipes, and good ones only make the search faster.
import masks
import ./page { Note }
import ./pantry { NoteByte, Pantry, Quad }

pub const main_count = 8

// A family's `count` main notes, and a typical leaf's parts of them out of 255. `inverse_length`
// scales that axis to a length of 1.
pub data Family {
  count: u8 where it <= main_count = 0,
  notes: [NoteByte; main_count] = [0; main_count],
  axis: [u8; main_count] = [0; main_count],
  inverse_length: F32 = 0.0,
}

// `centers` has a block for every 16 families, with their directions note by note.
pub type Families { pub readonly all: List<Family>, centers: List<Block> }

type Block = [[F32; 16]; page.max_notes]
type Sums { parts: [F32; page.max_notes] = [0.0; page.max_notes], count: Int = 0 }

const sample_size = 2048
const most_families = 64

// A leaf starts a new family if its cosine with each one so far is below this.
const least_likeness: F32 = 0.7

// A note that's fainter than this in a family is an occasional one, and is better left as a quirk.
const least_main_part: F32 = 0.05

// Each family costs every search some time, so one is only kept if it has about this many leaves.
const least_members = 48

pub fn Families.of(stock: Pantry) -> Families {
  stride = max(stock.count() / sample_size, 1)
  var sums = List<Sums>(), centers = List<Block>()
  for leaf in 0..stock.count() by stride {
    var (family, likeness) = nearest(centers, stock.leaf(leaf))
    if sums.is_empty() or (likeness < least_likeness and sums.size < most_families) {
      family = sums.size
      sums.push(Sums {})
    }

    sums[family].add(stock.leaf(leaf))
    if u64(sums[family].count).is_power_of_two() { set_center(edit centers, family, sums[family]) }
  }

  // The leaves of the families that are dropped join the others.
  sums.sort_by(one => -one.count)
  sums.truncate(max(sums.count(one => one.count * stride >= least_members), 1))
  centers = centers_of(sums)
  sums.fill(Sums {})
  for leaf in 0..stock.count() by stride {
    sums[nearest(centers, stock.leaf(leaf)).0].add(stock.leaf(leaf))
  }

  Families { all: sums.map(one => one.family()), centers: centers_of(sums) }
}

pub inline fn Families.family_of(self, leaf: [Quad]) -> Size { nearest(@centers, leaf).0 }

// Returns the family that's most like the leaf, or the first if none is at all, and their cosine.
simd fn nearest(centers: [Block], leaf: [Quad]) -> (Size, F32) {
  var family: Size = 0, likeness: u32 = 0
  for number, block in centers {
    var cosines = [F32(0); 16], top: u32 = 0
    for quad in leaf {
      for j in 0..4 {
        row = block[quad.notes[j]]
        for k in 0..16 { cosines[k] += quad.parts[j] * row[k] }
      }
    }

    // Floats that aren't negative are in the same order as their bits.
    for k in 0..16 { top = max(top, cosines[k].bits()) }
    if top > likeness {
      family = 16 * number + masks.first_set_bit(masks.bitmask_x16(k => cosines[k].bits() == top))
      likeness = top
    }
  }

  (family, F32.from_bits(likeness))
}

fn Sums.add(edit self, leaf: [Quad]) {
  @count += 1
  for quad in leaf {
    for k in 0..4 { @parts[quad.notes[k]] += quad.parts[k] }
  }
}

fn Sums.direction(self) -> List<F32> {
  length = @parts.sum(part => part * part).sqrt()
  @parts.map(part => if length > 0.0 { part / length } else { 0.0 })
}

fn Sums.family(self) -> Family {
  direction = @direction()
  strongest = List<Note>.filled_by(page.max_notes, note => note).sorted_by(note => -direction[note])
  var family = Family {}
  for k, note in strongest[..main_count] {
    if direction[note] < least_main_part { break }
    family.count = u8(k + 1)
    family.notes[k] = u8(note)
    family.axis[k] = u8((255.0 * direction[note]).to_int_clamped(0, 255))
    family.inverse_length = 1.0 / F32(family.axis.sum(part => Int(part) * part)).sqrt()
  }

  family
}

fn centers_of(sums: [Sums]) -> List<Block> {
  var centers = List<Block>()
  for family, one in sums { set_center(edit centers, family, one) }
  centers
}

fn set_center(edit centers: List<Block>, family: Size, sums: Sums) {
  centers.grow_to(family / 16 + 1, [[0.0; 16]; page.max_notes])
  for note, part in sums.direction() { centers[family / 16][note][family % 16] = part }
}
