// Arithmetic on rows of 64 bytes, with four in each lane. The loops are shaped so that each
// compiles to a vector instruction or two.
import ./cells { Weight }
import ./flight { lanes }

// A sum of four products of bytes.
pub type Dot = i32 where -4 * 255 * 128 <= it <= 4 * 255 * 128

pub const no_dots: [Dot; lanes] = [0; lanes]

pub inline fn dots(parts: [u8; 64], levels: [i8; 64]) -> [Dot; lanes] {
  var sums = [Dot(0); lanes]
  for k in 0..lanes {
    sums[k] = i32(parts[4 * k]) * i32(levels[4 * k])
      + i32(parts[4 * k + 1]) * i32(levels[4 * k + 1])
      + i32(parts[4 * k + 2]) * i32(levels[4 * k + 2])
      + i32(parts[4 * k + 3]) * i32(levels[4 * k + 3])
  }

  sums
}

// Each lane has two i16s.
pub inline fn pair_dots(pairs: [u32; lanes], weights: [Weight; 2]) -> [i32; lanes] {
  var halves = [i16(0); 32], factors = [i16(0); 32], sums = [i32(0); lanes]
  for k in 0..32 { halves[k] = i16.wrap(pairs[k / 2] >> (16 * (k % 2))) }
  for k in 0..32 { factors[k] = weights[k % 2] }
  for k in 0..lanes {
    sums[k] =
      i32(halves[2 * k]) * i32(factors[2 * k]) + i32(halves[2 * k + 1]) * i32(factors[2 * k + 1])
  }

  sums
}

pub inline fn squares_of(levels: [i8; 64]) -> [Dot; lanes] {
  var sizes = [u8(0); 64], same = [i8(0); 64]
  for k in 0..64 { sizes[k] = levels[k].abs() }
  for k in 0..64 { same[k] = i8(sizes[k]) }
  dots(sizes, same)
}

// Gives every lane the same four bytes.
pub inline fn repeated(four: [u8; 4]) -> [u8; 64] {
  var row = [u8(0); 64]
  for k in 0..64 { row[k] = four[k % 4] }
  row
}

pub inline fn signed_bytes(words: [u32; lanes]) -> [i8; 64] {
  var row = [i8(0); 64]
  for k in 0..64 { row[k] = i8.wrap(words[k / 4] >> (8 * (k % 4))) }
  row
}
