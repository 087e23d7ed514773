// Writes many short pieces of text quickly. Each is stored in whole words, which may run past its
// end, and the next one overwrites the excess.

// No store runs further than this past the end of its piece.
const slack = 32

// Texts that are kept end to end, with slack after the last.
pub type Labels { bytes: List<u8>, starts: List<Size> }

pub fn Labels.new(room: Size) -> Labels {
  var labels = Labels { bytes: List.filled(slack, u8(0)), starts: [0] }
  labels.starts.reserve_exact(room)
  labels
}

pub inline fn Labels.add(edit self, before: [u8], text: [u8], after: [u8]) {
  @bytes.truncate(@bytes.size - slack)
  @bytes.extend(before)
  @bytes.extend(text)
  @bytes.extend(after)
  @starts.push(@bytes.size)
  @bytes.extend([u8(0); slack])
}

pub fn Labels.append(edit self, more: Labels) {
  offset = @bytes.size - slack
  for start in more.starts[1..] { @starts.push(offset + start) }
  @bytes.truncate(offset)
  @bytes.extend(more.bytes)
}

// Starts loading a label that will be needed soon, if there's one with this number.
pub inline fn Labels.prefetch(self, label: Size) {
  if @starts.get(label) is some(start) { @bytes.prefetch(start) }
}

// `bytes` has been written up to `at`.
pub type Pen { bytes: List<u8> = [], at: Size = 0 }

pub fn Pen.new(room: Size) -> Pen { Pen { bytes: List.filled(room, u8(0)) } }

pub fn Pen.into_bytes(take self) -> List<u8> {
  var bytes = take @bytes
  bytes.truncate(@at)
  bytes
}

inline fn Pen.make_room(edit self, size: Size) {
  if @at + size + slack > @bytes.size { @grow(size) }
}

fn Pen.grow(edit self, size: Size) { @bytes.grow_by(size + slack + @bytes.size / 8, 0) }

pub inline fn Pen.add(edit self, text: [u8]) {
  @make_room(text.size)
  @bytes[@at..@at + text.size].copy_from(text)
  @at += text.size
}

// Leaves out the label's last `cut` bytes.
pub inline fn Pen.add_label(edit self, labels: Labels, label: Size, cut: Size = 0) {
  start = labels.starts[label]
  size = labels.starts[label + 1] - start - cut
  @make_room(size)
  for done in 0..size by slack {
    @bytes[@at + done..@at + done + slack].copy_from(
      labels.bytes[start + done..start + done + slack]
    )
  }

  @at += size
}

// Up to eight characters, aligned right with spaces. The first is in the lowest byte.
pub type Word = u64

// Adds the word's last `width` characters.
pub inline fn Pen.add_word(edit self, word: Word, width: Int) {
  require 1 <= width <= 8

  @make_room(0)
  @bytes.store_le64(@at, word >> (64 - 8 * width))
  @at += width
}

pub fn to_word(text: Str) -> Word { text.pad_start(8).bytes.load_le64(0) }

// Returns how many characters a number's word has. Spaces are the only ones with no bit but 0x20.
pub inline fn width_of(word: Word) -> Int {
  8 - (word ^ 0x2020_2020_2020_2020).trailing_zeros() / 8
}

// A word with hundredths can show numbers below this.
pub const most_hundredths = 100_000

const wholes: List<Word> = List.filled_by(1000, n => to_word("{n}.00"))
const fractions: List<Word> = List.filled_by(100, n => to_word(n.zero_pad(2)) & (0xffff << 48))

pub inline fn hundredths(units: Int) -> Word {
  require 0 <= units < most_hundredths

  wholes[units / 100] | fractions[units % 100]
}

test "a number's word has its digits" {
  units = each(0, 7, 99, 100, 1000, 12_345, 99_999)
  text = "{units / 100}.{(units % 100).zero_pad(2)}"
  expect (hundredths(units), width_of(hundredths(units))) == (to_word(text), text.size)
}

test "pieces come out end to end, whatever their sizes" (texts: List<Text>) {
  var labels = Labels.new(0), pen = Pen.new(0)
  for text in texts {
    var one = Labels.new(1)
    one.add("<", text.repeat(3), ">>")
    labels.append(one)
  }

  for at, text in texts {
    pen.add_label(labels, at, cut: 1)
    pen.add_word(to_word("7"), 2)
    pen.add(text)
  }

  expect pen.into_bytes() == texts.map(text => "<{text.repeat(3)}> 7{text}").join("").bytes
}
