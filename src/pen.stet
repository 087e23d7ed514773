// Writes many short pieces of text quickly. Each is stored in whole words, which may run past its
// end, and the next one overwrites the excess.

// No store runs further than this past the end of its piece.
const slack = 32

// Texts that are kept end to end, with slack after the last.
pub type Labels { bytes: List<u8>, starts: List<Size> }

// A label without its last `cut` bytes.
pub spec fn Labels.spelling(self, label: Int, cut: Int) -> [u8] {
  (start, end) = (Int(@starts.get(label) else 0), Int(@starts.get(label + 1) else 0) - cut)
  if 0 <= start <= end <= @bytes.size { @bytes[start..end] } else { [] }
}

pub fn Labels.new(room: Size) -> Labels {
  var labels = Labels { bytes: List.filled(slack, u8(0)), starts: [0] }
  labels.starts.reserve_exact(room)
  labels
}

pub inline fn Labels.add(edit self, before: [u8], text: [u8], after: [u8]) {
  @bytes.truncate(@bytes.size - slack)
  @bytes.extend(before)
  @bytes.extend(text)
  @bytes.extend(after)
  @starts.push(@bytes.size)
  @bytes.extend([u8(0); slack])
}

pub fn Labels.append(edit self, more: Labels) {
  offset = @bytes.size - slack
  for start in more.starts[1..] { @starts.push(offset + start) }
  @bytes.truncate(offset)
  @bytes.extend(more.bytes)
}

// Starts loading a label that will be needed soon, if there's one with this number.
pub inline fn Labels.prefetch(self, label: Size) {
  if @starts.get(label) is some(start) { @bytes.prefetch(start) }
}

// `bytes` has been written up to `at`.
pub type Pen { bytes: List<u8> = [], at: Size = 0 }
  claim @at <= @bytes.size

pub spec fn Pen.written(self) -> [u8] { @bytes[..@at] }

pub fn Pen.new(room: Size) -> Pen { Pen { bytes: List.filled(room, u8(0)) } }

pub fn Pen.into_bytes(take self) -> List<u8> {
  claim result == @written()

  var bytes = take @bytes
  bytes.truncate(@at)
  bytes
}

inline fn Pen.make_room(edit self, size: Size) {
  claim @written() == (old self).written() and @at + size + slack <= @bytes.size

  if @at + size + slack > @bytes.size { @grow(size) }
}

fn Pen.grow(edit self, size: Size) { @bytes.grow_by(size + slack + @bytes.size / 8, 0) }

pub inline fn Pen.add(edit self, text: [u8]) {
  claim @written() == (old self).written() + text

  @make_room(text.size)
  @bytes[@at..@at + text.size].copy_from(text)
  @at += text.size
}

// Leaves out the label's last `cut` bytes.
pub inline fn Pen.add_label(edit self, labels: Labels, label: Size, cut: Size = 0) {
  claim @written() == (old self).written() + labels.spelling(label, cut)

  start = labels.starts[label]
  size = labels.starts[label + 1] - start - cut
  @make_room(size)
  var done = 0
  while done < size {
    invariant @at + done <= @bytes.size and start + done <= max(labels.bytes.size, start)

    @bytes[@at + done..@at + done + slack].copy_from(
      labels.bytes[start + done..start + done + slack]
    )
    done += slack
  }

  @at += size
}

// Up to eight characters, aligned right with spaces. The first is in the lowest byte.
pub type Word = u64

pub spec fn last_chars(word: Word, width: Int) -> [u8] {
  range_list(0, 8).map(at => u8((word >> (8 * at)) & 255))[8 - width.clamp(0, 8)..]
}

// Adds the word's last `width` characters.
pub inline fn Pen.add_word(edit self, word: Word, width: Int) {
  require 1 <= width <= 8

  claim @written() == (old self).written() + last_chars(word, width) by { cases width }

  @make_room(0)
  @bytes.store_le64(@at, word >> (64 - 8 * width))
  @at += width
}

pub fn to_word(text: Str) -> Word { text.pad_start(8).bytes.load_le64(0) }

// Returns how many characters a number's word has. Spaces are the only ones with no bit but 0x20.
pub inline fn width_of(word: Word) -> Int {
  8 - (word ^ 0x2020_2020_2020_2020).trailing_zeros() / 8
}

// A word with hundredths can show numbers below this.
pub const most_hundredths = 100_000

const wholes: List<Word> = List.filled_by(1000, n => whole_word(n))
const fractions: List<Word> = List.filled_by(100, n => fraction_word(n))

fn digit(number: Size) -> Word { u64(48 + number % 10) }

fn digit_or_space(number: Size) -> Word {
  if number == 0 { 32 } else { digit(number) }
}

fn fraction_word(number: Size) -> Word { (digit(number / 10) << 48) | (digit(number) << 56) }

// The constant has two spaces and the point.
fn whole_word(number: Size) -> Word {
  0x2e00_0000_2020
    | (digit_or_space(number / 100) << 16)
    | (digit_or_space(number / 10) << 24)
    | (digit(number) << 32)
}

// A number of hundredths, such as 12.50, with spaces before it to fill the width.
pub spec fn figure(units: Int, width: Int) -> [u8] {
  if not (0 <= units <= Int.max_value()) { return [] }
  digits = "{Hundredths.units(units)}".bytes
  repeated_byte(' ', width - digits.size) + digits
}

type Hundredths = Decimal(2)

// Returns how many characters a number of hundredths takes, if it fits in a word.
pub inline fn figure_width(units: Int) -> Int { 4 + Int(units >= 1000) + Int(units >= 10_000) }

pub inline fn Pen.add_figure(edit self, units: Int, width: Int) {
  proved require width >= figure_width(units)
  claim @written() == (old self).written() + figure(units, width)

  @add_word(hundredths(units), width)
  proof word_spells_figure(units, width)
}

// This takes a number of any size.
pub fn Pen.add_long_figure(edit self, units: Size, width: Int) {
  claim @written() == (old self).written() + figure(units, width)

  digits = "{Hundredths.units(units)}"
  @add(List.filled(max(width - digits.size, 0), u8(' ')))
  @add(digits)
}

proof fn word_spells_figure(units: Int, width: Int) {
  require 0 <= units < most_hundredths, figure_width(units) <= width <= 8

  claim last_chars(whole_word(units / 100) | fraction_word(units % 100), width)
    == figure(units, width)

  (whole, fraction) = (units / 100, units % 100)
  word = whole_word(whole) | fraction_word(fraction)
  tail: [u8] = [u8(digit(whole)), '.', u8(digit(fraction / 10)), u8(digit(fraction))]
  head: [u8] = [' ', ' ', u8(digit_or_space(whole / 100)), u8(digit_or_space(whole / 10))]
  bytes_stay_apart(
    digit_or_space(whole / 100),
    digit_or_space(whole / 10),
    digit(whole),
    digit(fraction / 10),
    digit(fraction),
  )
  prove last_chars(word, 8) == head + tail
  prove "{Hundredths.units(units)}".bytes == decimal(whole) + tail[1..]
  prove decimal(whole) == (head + tail)[8 - figure_width(units)..5] by {
    unfold decimal(whole) 3
    cases whole < 10, whole < 100
  }

  prove figure(units, width) == (head + tail)[8 - width..] by {
    cases width, whole < 10, whole < 100
  }
}

proof fn bytes_stay_apart(a: Word, b: Word, c: Word, d: Word, e: Word) {
  require a < 256, b < 256, c < 256, d < 256, e < 256

  claim last_chars(
    (0x2e00_0000_2020 | (a << 16) | (b << 24) | (c << 32)) | ((d << 48) | (e << 56)),
    8,
  ) == [u8(' '), ' ', u8(a), u8(b), u8(c), '.', u8(d), u8(e)]
}

pub inline fn hundredths(units: Int) -> Word {
  require 0 <= units < most_hundredths

  claim result == whole_word(units / 100) | fraction_word(units % 100)

  wholes[units / 100] | fractions[units % 100]
}

test "a number's word has its digits" {
  units = each(0, 7, 99, 100, 1000, 12_345, 99_999)
  text = "{units / 100}.{(units % 100).zero_pad(2)}"
  expect (hundredths(units), width_of(hundredths(units))) == (to_word(text), text.size)
}

test "pieces come out end to end, whatever their sizes" (texts: List<Text>) {
  var labels = Labels.new(0), pen = Pen.new(0)
  for text in texts {
    var one = Labels.new(1)
    one.add("<", text.repeat(3), ">>")
    labels.append(one)
  }

  for at, text in texts {
    pen.add_label(labels, at, cut: 1)
    pen.add_word(to_word("7"), 2)
    pen.add(text)
  }

  expect pen.into_bytes() == texts.map(text => "<{text.repeat(3)}> 7{text}").join("").bytes
}
