// Writes text into room that was made beforehand, so that short parts can be stored a word at a
// time.

// A store may spill this far past the end of what it writes.
const margin = 64

pub type Pen { bytes: List<u8>, size: Size = 0 }
  claim @size <= @bytes.size

// What has been written.
pub spec fn Pen.text(self) -> [u8] {
  opaque
  @bytes[..@size]
}

pub fn Pen.new(room: Size) -> Pen {
  claim result.text() == []

  Pen { bytes: List.filled(room + margin, u8(0)) }
}

pub fn Pen.into_bytes(take self) -> List<u8> {
  claim result == @text()

  var bytes = take @bytes
  bytes.truncate(@size)
  bytes
}

pub inline fn Pen.put(edit self, text: [u8]) {
  claim @text() == (old self).text() + text

  @bytes[@size..][..text.size].copy_from(text)
  @size += text.size
}

// Puts text that no room was made for, and leaves as much room as there was.
pub fn Pen.put_extra(edit self, text: [u8]) {
  claim @text() == (old self).text() + text

  @bytes.grow_by(text.size, 0)
  @put(text)
}

// Puts the first `size` of these bytes, in one store.
pub inline fn Pen.put_first<n>(edit self, size: Size, text: [u8; n]) {
  require size <= n
  claim @text() == (old self).text() + text[..size]

  @bytes[@size..][..n].copy_from(text)
  @size += size
}

pub inline fn Pen.put_number(edit self, number: Size) {
  claim @text() == (old self).text() + decimal(number)

  if number >= 100_000_000 { return @put("{number}") }
  digits = eight_digits(number)
  zeros = (digits | 1 << 56).trailing_zeros() / 8
  text = ((digits | 0x3030_3030_3030_3030) >> (8 * zeros)).le_bytes()
  proof drops_zeros(digits, zeros, text)
  @put_first(8 - zeros, text)
}

// Does what `put_number` does, but faster where most numbers have one or two digits.
pub inline fn Pen.put_short_number(edit self, number: Size) {
  claim @text() == (old self).text() + decimal(number)

  if number >= 100 { return @put_number(number) }
  text = (two_digits(number) >> (8 * Int(number < 10))).le_bytes()
  @put_first(1 + Int(number >= 10), text)
}

spec fn byte(word: u64, k: Int) -> u8 {
  require 0 <= k < 8

  u8.wrap(word >> (8 * k))
}

spec fn has_digits(word: u64) -> Bool {
  every k in 0..8 { byte(word, k) < 10 }
}

// The number whose digits are the word's first `count` bytes.
spec fn value(word: u64, count: Int) -> Int {
  require 0 <= count <= 8

  if count == 0 { 0 } else { 10 * value(word, count - 1) + byte(word, count - 1) }
}

// Returns a digit in each byte, with the first in the lowest.
inline fn eight_digits(number: Size) -> u64 {
  proved require number < 100_000_000
  claim has_digits(result) and value(result, 8) == number

  digits_of_halves(u16(number / 10_000), u16(number % 10_000))
}

spec fn four_digits(word: u64, k: Int) -> Int {
  require 0 <= k <= 4

  1000 * Int(byte(word, k))
    + 100 * Int(byte(word, k + 1))
    + 10 * Int(byte(word, k + 2))
    + byte(word, k + 3)
}

// Each step halves the groups of digits.
inline fn digits_of_halves(first: u16, last: u16) -> u64 {
  proved require first < 10_000 and last < 10_000
  claim has_digits(result) by bits
  claim four_digits(result, 0) == first by bits
  claim four_digits(result, 4) == last by bits

  fours = u64(first) | u64(last) << 32
  hundreds = (fours * 10_486) >> 20 & 0x7f_0000_007f
  twos = hundreds | (fours -% hundreds * 100) <<% 16
  tens = (twos *% 103) >> 10 & 0x000f_000f_000f_000f
  tens | (twos -% tens * 10) <<% 8
}

proof fn drops_zeros(digits: u64, zeros: Int, text: [u8; 8]) {
  require has_digits(digits), zeros == (digits | 1 << 56).trailing_zeros() / 8
  require text == ((digits | 0x3030_3030_3030_3030) >> (8 * zeros)).le_bytes()
  claim 0 <= zeros < 8 and text[..8 - zeros] == decimal(value(digits, 8))

  prove every k in 0..8 { k >= zeros or byte(digits, k) == 0 } by bits
  prove zeros == 7 or byte(digits, zeros) != 0 by bits
  prove every k in 0..8 { k < zeros or text[k - zeros] == '0' + byte(digits, k) }

  spells_value(digits, zeros, text, 8)
}

proof fn spells_value(digits: u64, zeros: Int, text: [u8; 8], count: Int) {
  require has_digits(digits),
    0 <= zeros < 8,
    0 <= count <= 8,
    zeros == 7 or byte(digits, zeros) != 0
  require every k in 0..zeros { byte(digits, k) == 0 }
  require every k in zeros..8 { text[k - zeros] == '0' + byte(digits, k) }
  decreases count
  claim value(digits, count) >= 0 and (count > zeros or value(digits, count) == 0)
  claim count <= zeros or zeros == 7 or value(digits, count) > 0
  claim count <= zeros or text[..count - zeros] == decimal(value(digits, count))

  if count > 0 { spells_value(digits, zeros, text, count - 1) }
}

// A space and then the number, with more spaces before it to make `cell_width` digits.
pub spec fn column(number: Int, cell_width: Int) -> [u8] {
  require number >= 0

  repeated_byte(' ', max(1 + cell_width - decimal(number).size, 0)) + decimal(number)
}

pub inline fn Pen.put_column(edit self, number: Size, cell_width: Int) {
  proved require decimal(number).size <= cell_width
  claim @text() == (old self).text() + column(number, cell_width)

  if cell_width <= 2 {
    text = ((u32(two_digits(number)) << 8 | ' ') >> (8 * (2 - cell_width))).le_bytes()

    @put_first(1 + cell_width, text)
  } else {
    digits = digit_count(number)
    for done in 0..1 + cell_width - digits {
      invariant @text() == (old self).text() + repeated_byte(' ', done)

      @put(" ")
    }

    @put_number(number)
  }
}

// A number below 10 starts with a space.
inline fn two_digits(number: Size) -> u16 {
  claim number < 100
  claim result % 256 == (if number < 10 { 32 } else { 48 + number / 10 })
    and result / 256 == 48 + number % 10

  digit_pairs[number]
}

const digit_pairs: List<u16> =
  List.filled_by(100, number => "{number}".pad_start(2).bytes.load_le16(0))

pub spec fn hex(number: u64) -> [u8] {
  range_list(0, 16).map(k => "0123456789abcdef"[Int(number >> (60 - 4 * k) & 15)])
}

pub const hex_digits = 16

pub fn Pen.put_hex(edit self, number: u64) {
  claim @text() == (old self).text() + hex(number)

  var text = [u8(0); hex_digits]
  for k in 0..hex_digits {
    text[k] = "0123456789abcdef"[Int(number >> (60 - 4 * k) & 15)]
  }

  @put(text)
}

pub fn digit_count(number: Int) -> Int {
  claim if number >= 0 { result == decimal(number).size }

  var digits = 1, rest = number
  while rest >= 10 {
    digits += 1
    rest /= 10
  }

  digits
}
