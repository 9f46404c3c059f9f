// Writes text into room that was made beforehand, so that short parts can be stored a word at a
// time.

// A store may spill this far past the end of what it writes.
const margin = 64

pub type Pen { bytes: List<u8>, size: Size = 0 }

pub fn Pen.new(room: Size) -> Pen { Pen { bytes: List.filled(room + margin, u8(0)) } }

pub fn Pen.into_bytes(take self) -> List<u8> {
  @bytes.truncate(@size)
  @bytes
}

pub inline fn Pen.put(edit self, text: [u8]) {
  @bytes[@size..][..text.size].copy_from(text)
  @size += text.size
}

// Lets `fill` write up to 64 bytes, and keeps the first `size`.
pub inline fn Pen.put_with(edit self, size: Size, fill: fn(edit [u8])) {
  fill(edit @bytes[@size..][..margin])
  @size += size
}

pub inline fn Pen.put_number(edit self, number: Size) {
  if number >= 100_000_000 { return @put("{number}") }

  // Each step halves the groups of digits. The first digit ends up in the lowest byte.
  fours = u64(number / 10_000) | u64(number % 10_000) << 32
  hundreds = (fours * 10_486) >> 20 & 0x7f_0000_007f
  twos = hundreds | (fours -% hundreds * 100) <<% 16
  tens = (twos *% 103) >> 10 & 0x000f_000f_000f_000f
  digits = tens | (twos -% tens * 10) <<% 8
  zeros = (digits | 1 << 56).trailing_zeros() / 8
  @bytes.store_le64(@size, (digits | 0x3030_3030_3030_3030) >> (8 * zeros))
  @size += 8 - zeros
}

// The same, but faster where most numbers have one or two digits.
pub inline fn Pen.put_short_number(edit self, number: Size) {
  if number >= 100 { return @put_number(number) }
  @bytes.store_le16(@size, two_digits[number] >> (8 * Int(number < 10)))
  @size += 1 + Int(number >= 10)
}

// Puts a space and then the number, with more spaces before it to make `width` digits.
pub inline fn Pen.put_column(edit self, number: Size, width: Int) {
  if width <= 2 {
    text = u32(two_digits[number]) << 8 | ' '
    @bytes.store_le32(@size, text >> (8 * (2 - width)))
    @size += 1 + width
  } else {
    for _ in digit_count(number)..=width { @put(" ") }
    @put_number(number)
  }
}

// A number below 10 starts with a space.
const two_digits: List<u16> =
  List.filled_by(100, number => "{number}".pad_start(2).bytes.load_le16(0))

pub fn Pen.put_hex(edit self, number: u64) {
  @put_with(16, (edit text) => {
    for k in 0..16 {
      text[k] = "0123456789abcdef"[Int(number >> (60 - 4 * k) & 15)]
    }
  })
}

pub fn digit_count(number: Int) -> Int {
  var digits = 1, rest = number
  while rest >= 10 {
    digits += 1
    rest /= 10
  }

  digits
}
