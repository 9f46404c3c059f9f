// Turns text into a byte for each word and each end of a line, dropping spaces and comments.
import masks
import cpu/filters
import cpu/simd512
import ./tables
import ./vectors { bytes_by, load, look_up, matches }

// A token below 100 is that number.
pub const end_of_line: u8 = 0x80

// The whole of a line that has only a comment.
pub const comment_line: u8 = 0x81

// Any other word. Its value is the next of the lexer's `others`.
pub const other_word: u8 = 0x82

// Vectors may be loaded from this far past the last token.
pub const margin = 128

const byte_order_mark: [u8] = [0xef, 0xbb, 0xbf]

pub type Lexer {
  // The first `size` are the tokens of whole lines.
  pub readonly tokens: List<u8> = [],
  pub readonly size: Int = 0,

  // A word that no table could have gets the value max_order.
  pub readonly others: List<u32> = [],

  // The start of a line whose end hasn't arrived yet.
  unfinished: List<u8> = [],
  is_at_start: Bool,
}

// `is_at_start` is false for a piece of a file that has other pieces before it.
pub fn Lexer.new(is_at_start: Bool) -> Lexer { Lexer { is_at_start } }

// Reads the next part of the text, which may be cut anywhere.
pub fn Lexer.add(edit self, text: [u8]) {
  @tokens.grow_to(@size + @unfinished.size + text.size + 1 + margin, 0)
  var at = 0
  while text[at..].find('\n') is some(size) {
    @end_line(text[at..at + size])
    at += size + 1
    (taken, end) = add_simple_lines(text[at..], edit @tokens, @size)
    at += taken
    @size = end
  }

  @unfinished.extend(text[at..])
}

pub fn Lexer.finish(edit self) {
  if not @unfinished.is_empty() { @add("\n") }
}

// Drops this many tokens and others from the front.
pub fn Lexer.discard(edit self, token_count: Int, other_count: Int) {
  @tokens.copy_items(token_count, 0, @size - token_count)
  @size -= token_count
  @others.remove_range(0, other_count)
}

fn Lexer.end_line(edit self, rest: [u8]) {
  if @unfinished.is_empty() { return @add_line(rest) }
  @unfinished.extend(rest)
  @add_line(@unfinished.take())
}

fn Lexer.add_line(edit self, whole_line: [u8]) {
  line = if @is_at_start {
    whole_line.strip_prefix(byte_order_mark) else whole_line
  } else {
    whole_line
  }

  @is_at_start = false
  (row, comment) = line.cut('#')
  start = @size
  for word in row.words() {
    number = min(word.parse_digits(10) else tables.max_order, tables.max_order)
    if number >= 100 { @others.push(u32(number)) }
    @push(if number < 100 { u8(number) } else { other_word })
  }

  @push(if @size == start and comment is not none { comment_line } else { end_of_line })
}

inline fn Lexer.push(edit self, token: u8) {
  @tokens[@size] = token
  @size += 1
}

// Each byte that's allowed in a simple line is at its own index, and no other is.
const simple_bytes =
  bytes_by(k => if u8(k).is_digit() or u8(k).is_space() { u8(k) } else { u8(k ^ 1) })

const tens = bytes_by(k => u8.wrap(10 * k))

// A simple line has only spaces and numbers of one or two digits. Puts the tokens of those at the
// start of the text after tokens[..start], and leaves the last few. Returns how much of the text
// that took, and where the tokens end.
simd fn add_simple_lines(text: [u8], edit tokens: [u8], start: Int) -> (Int, Int) {
  simd512.enable()
  var at = 0, end = start, ended_in_digit: u64 = 0
  while at + 65 <= text.size {
    bytes = load(text, at)
    following = load(text, at + 1)
    values = bytes_by(k => bytes[k] -% '0')
    next_values = bytes_by(k => following[k] -% '0')
    digits = masks.bitmask_x64(k => values[k] < 10)
    before_digit = masks.bitmask_x64(k => next_values[k] < 10)
    after_digit = digits <<% 1 | ended_in_digit
    line_ends = matches(bytes, ['\n'; 64])

    // A number's token is made at its first digit.
    times_ten = look_up(tens, values)
    numbers =
      bytes_by(k => if next_values[k] < 10 { times_ten[k] +% next_values[k] } else { values[k] })
    found = bytes_by(k => if bytes[k] == '\n' { end_of_line } else { numbers[k] })
    kept = digits & ~after_digit | line_ends
    unusual = ~matches(look_up(simple_bytes, bytes), bytes) | after_digit & digits & before_digit
    if unusual != 0 {
      end = filters.append_selected_u8(found, kept & (unusual - 1) & ~unusual, edit tokens, end)
      at += unusual.trailing_zeros()
      break
    }

    end = filters.append_selected_u8(found, kept, edit tokens, end)
    ended_in_digit = digits >> 63
    at += 64
  }

  (
    (text[..at].find_last('\n') else -1) + 1,
    start + (tokens[start..end].find_last(end_of_line) else -1) + 1,
  )
}
