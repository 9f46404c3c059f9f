// Turns text into a byte for each word and each end of a line, dropping spaces and comments. A line
// that has a bar is kept as text, since its words are names.
part proofs/tokens

import masks
import cpu/filters
import cpu/simd512
import ./tables
import ./vectors { Bytes64, bytes_by, load, look_up, matches }
import ./spec/grids { barred_of }
import ./spec/words {
  Word, byte_order_mark, line_words, number_of, numbers_in, unfinished_line, words_of,
}

// A token below 100 is that number.
pub const end_of_line: u8 = 0x80

// The whole of a line that has only a comment.
pub const comment_line: u8 = 0x81

// Any other word. Its value is the next of the lexer's `others`.
pub const other_word: u8 = 0x82

// The whole of a line that goes on after a carriage return.
pub const stray_return_line: u8 = 0x83

// The whole of a line that has a bar. Its text is the next of the lexer's `barred`.
pub const barred_line: u8 = 0x84

// The end of a line that has only hyphens and plus signs, which come before it as other words.
pub const end_of_ruling: u8 = 0x85

// Vectors may be loaded from this far past the last token.
pub const margin = 128

// A line that has a bar. `text` leaves out its comment.
pub data BarredLine { text: List<u8>, has_empty_comment: Bool }

pub spec fn BarredLine.word(self) -> Word { Word.barred(barred_of(@text), @has_empty_comment) }

pub type Lexer {
  // The first `size` are the tokens of whole lines.
  pub readonly tokens: List<u8> = [],
  pub readonly size: Size = 0,

  // A word that no table could have gets the value max_order.
  pub readonly others: List<u32> = [],

  // The lines that have bars.
  pub readonly barred: List<BarredLine> = [],

  // The start of a line whose end hasn't arrived yet.
  pub readonly unfinished: List<u8> = [],
  pub readonly is_at_start: Bool,

  // What the tokens stand for.
  pub readonly words: ProofOnly<List<Word>> = proof_only([]),
}
  claim @size <= @tokens.size and are_tokens_of(@words, @tokens[..@size], @others)
  claim are_barred_of(@words, @tokens[..@size], @barred)
  claim not @unfinished.has('\n')

// `is_at_start` is false for a piece of a file that has other pieces before it.
pub fn Lexer.new(is_at_start: Bool) -> Lexer {
  claim result.words == [] and result.unfinished == [] and result.is_at_start == is_at_start

  Lexer { is_at_start }
}

// Whether this is the lexer `before` once it has read this text.
pub spec fn Lexer.has_read(self, before: Lexer, text: [u8]) -> Bool {
  @words == before.words + words_of(before.unfinished + text, before.is_at_start)
    and @unfinished == unfinished_line(before.unfinished + text)
    and @is_at_start == (before.is_at_start and not text.has('\n'))
}

// Reads the next part of the text, which may be cut anywhere.
pub fn Lexer.add(edit self, text: [u8]) {
  claim @has_read(old self, text)

  spec (whole, was_at_start) = (@unfinished + text, @is_at_start)
  @tokens.grow_to(@size + @unfinished.size + text.size + 1 + margin, 0)
  var at = 0
  while text[at..].find('\n') is some(size) {
    invariant 0 <= at <= text.size
      and @is_at_start == (was_at_start and at == 0)
      and (at == 0 or text.has('\n'))
    invariant @words + words_of(@unfinished + text[at..], @is_at_start)
      == old @words + words_of(whole, was_at_start)
    invariant unfinished_line(@unfinished + text[at..]) == unfinished_line(whole)

    proof words.starts_with_line(
      @unfinished + text[at..at + size],
      text[at + size + 1..],
      @is_at_start,
    )
    @end_line(text[at..at + size])
    at += size + 1
    at += @add_simple_lines(text[at..])
  }

  @unfinished.extend(text[at..])
}

// A last line needn't end in a newline.
pub fn Lexer.finish(edit self) {
  claim @words
    == old @words
      + if old @unfinished == [] { [] } else { words_of(old @unfinished + "\n", old @is_at_start) }

  if not @unfinished.is_empty() { @add("\n") }
}

// Drops this many tokens from the front, along with their others and barred lines.
pub fn Lexer.discard(edit self, token_count: Size) {
  require token_count <= @size
  claim @words == (old @words)[token_count..]
  claim @unfinished == old @unfinished and @is_at_start == old @is_at_start

  proof tokens_after(@words, @tokens[..@size], @others, token_count)
  proof barred_after(@words, @tokens[..@size], @barred, token_count)
  if not @others.is_empty() {
    @others.remove_range(0, @tokens[..token_count].count(token => token == other_word))
  }

  if not @barred.is_empty() {
    @barred.remove_range(0, @tokens[..token_count].count(token => token == barred_line))
  }

  @tokens.copy_items(token_count, 0, @size - token_count)
  @size -= token_count
  @words = proof_only(@words[token_count..])
}

fn Lexer.end_line(edit self, rest: [u8]) {
  claim @words == old @words + line_words(old @unfinished + rest, old @is_at_start)
  claim @unfinished == [] and not @is_at_start

  if @unfinished.is_empty() { return @add_line(rest) }
  var line = @unfinished.take()
  line.extend(rest)
  @add_line(line)
}

fn Lexer.add_line(edit self, whole_line: [u8]) {
  claim @words == old @words + line_words(whole_line, old @is_at_start)
  claim @unfinished == old @unfinished and not @is_at_start

  line = if @is_at_start {
    whole_line.strip_prefix(byte_order_mark) else whole_line
  } else {
    whole_line
  }

  @is_at_start = false
  if goes_on_after_return(whole_line) { return @push_end(stray_return_line) }
  (row, comment) = line.cut('#')
  if row.has('|') { return @push_barred(row, is_empty_comment(comment)) }
  start = @size
  for word in row.words() {
    invariant @words + _rest.remaining().map(later => Word.number(number_of(later)))
      == old @words + numbers_in(row)

    @push_number(min(word.parse_digits(10) else tables.max_order, tables.max_order))
  }

  if @size == start {
    return @push_end(if comment is none { end_of_line } else { comment_line })
  }

  @push_end(if is_ruling(row) { end_of_ruling } else { end_of_line })
}

inline fn is_empty_comment(comment: [u8]?) -> Bool {
  claim result == words.is_empty_comment(comment)

  comment is some(text) and text.all(byte => byte.is_space())
}

inline fn is_ruling(row: [u8]) -> Bool {
  claim result == words.is_ruling(row)

  row.all(byte => byte is '-' | '+' or byte.is_space())
}

inline fn goes_on_after_return(line: [u8]) -> Bool {
  claim result == words.has_stray_return(line)

  at = line.find('\r') else return false
  line[at..].any(byte => not byte.is_space())
}

inline fn Lexer.push_number(edit self, number: Size) {
  claim @words == old @words + [Word.number(number)]
  claim @unfinished == old @unfinished and @is_at_start == old @is_at_start

  token = if number < 100 { u8(number) } else { other_word }
  if token == other_word { @others.push(u32(number)) }
  @tokens[@size] = token
  @size += 1
  @words = proof_only(@words + [Word.number(number)])
}

inline fn Lexer.push_end(edit self, token: u8) {
  proved require ending(token) is not none
  claim ending(token) is some(word) and @words == old @words + [word]
  claim @unfinished == old @unfinished and @is_at_start == old @is_at_start

  @tokens[@size] = token
  @size += 1
  @words = proof_only(@words + [ending(token) else never])
}

fn Lexer.push_barred(edit self, row: [u8], has_empty_comment: Bool) {
  claim @words == old @words + [Word.barred(barred_of(row), has_empty_comment)]
  claim @unfinished == old @unfinished and @is_at_start == old @is_at_start

  @barred.push(BarredLine { text: row, has_empty_comment })
  @tokens[@size] = barred_line
  @size += 1
  @words = proof_only(@words + [Word.barred(barred_of(row), has_empty_comment)])
}

// Reads the simple lines that the text starts with, and returns how much of it they take.
inline fn Lexer.add_simple_lines(edit self, text: [u8]) -> Int {
  claim 0 <= result <= text.size
    and @words + words_of(text[result..], false) == old @words + words_of(text, false)
  claim unfinished_line(text[result..]) == unfinished_line(text)
  claim @unfinished == old @unfinished and @is_at_start == old @is_at_start

  (taken, end) = scan_simple_lines(text, edit @tokens, @size)
  spec added = simple_tokens(text, 0, taken)
  proof {
    simple_lines_agree(text, 0, taken)
    tokens_join(@words, (old @tokens)[..@size], @others, simple_words(added), added, List<u32>())
    words.leaves_nothing_unfinished(text[..taken])
    words.words_join(text[..taken], text[taken..], false)
  }

  @size = end
  @words = proof_only(@words + simple_words(added))
  taken
}

// Each byte that's allowed in a simple line is at its own index, and no other is.
const simple_bytes =
  bytes_by(k => if u8(k).is_digit() or u8(k).is_space() { u8(k) } else { u8(k ^ 1) })

const tens = bytes_by(k => u8.wrap(10 * k))

// A simple line has only spaces and numbers of one or two digits, and no number after a carriage
// return. Puts the tokens of those at the start of the text after tokens[..start], and leaves the
// last few. Returns how much of the text that took, and where the tokens end.
simd fn scan_simple_lines(text: [u8], edit tokens: [u8], start: Size) -> (Int, Size) {
  proved require start <= tokens.size
  claim are_simple(text, 0, result.0) and words.has_whole_lines(text[..result.0])
  claim result.1 <= tokens.size
    and tokens[..result.1] == (old tokens)[..start] + simple_tokens(text, 0, result.0)

  simd512.enable()
  var at = 0, end: Int = start, ended_in_digit: u64 = 0, ended_after_return: u64 = 0
  while at + 65 <= text.size {
    invariant are_simple(text, 0, at) and ended_in_digit == Int(has_digit(text, at - 1))

    // A number may be any count of blocks after its line's carriage return.
    invariant ended_after_return == Int(is_after_return(text, at))
    invariant 0 <= end <= tokens.size
      and tokens[..end] == (old tokens)[..start] + simple_tokens(text, 0, at)

    block = scan_block(text, at, ended_in_digit, ended_after_return)
    if block.unusual != 0 {
      count = block.unusual.trailing_zeros()
      end = append(
        block.found,
        before_first(block.kept, block.unusual),
        edit tokens,
        end,
        text,
        at,
        count,
      )
      at += count
      break
    }

    end = append(block.found, block.kept, edit tokens, end, text, at, 64)
    ended_in_digit = block.digits >> 63
    ended_after_return = block.ends_after_return
    at += 64
  }

  prove tokens[start..end] == simple_tokens(text, 0, at)
  proof keeps_whole_lines(text, at)
  (
    (text[..at].find_last('\n') else -1) + 1,
    start + (tokens[start..end].find_last(end_of_line) else -1) + 1,
  )
}

// `kept` has a bit for each lane in which a token starts, and `found` has those tokens.
data Block { found: Bytes64, kept: u64, digits: u64, ends_after_return: u64, unusual: u64 }

inline fn scan_block(text: [u8], at: Int, ended_in_digit: u64, ended_after_return: u64) -> Block {
  proved require 0 <= at <= text.size - 65 and ended_in_digit == Int(has_digit(text, at - 1))
  proved require ended_after_return == Int(is_after_return(text, at))
  claim picks_tokens(text, at, result.found, result.kept, 64)
  claim result.digits >> 63 == Int(has_digit(text, at + 63))
  claim result.ends_after_return == Int(is_after_return(text, at + 64))
  claim every k in 0..64 { result.unusual >> k & 1 == 1 or is_simple(text, at + k) }

  bytes = load(text, at)
  following = load(text, at + 1)
  values = bytes_by(k => bytes[k] -% '0')
  next_values = bytes_by(k => following[k] -% '0')
  digits = masks.bitmask_x64(k => values[k] < 10)
  before_digit = masks.bitmask_x64(k => next_values[k] < 10)
  after_digit = digits <<% 1 | ended_in_digit
  line_ends = matches(bytes, ['\n'; 64])
  carriage_returns = matches(bytes, ['\r'; 64])
  after_return = lanes_after(carriage_returns, line_ends, ended_after_return)
  proof finds_returns(text, at, carriage_returns, line_ends, after_return, 63)

  // A number's token is made at its first digit.
  times_ten = look_up(tens, values)
  numbers =
    bytes_by(k => if next_values[k] < 10 { times_ten[k] +% next_values[k] } else { values[k] })
  prove every k in 0..64 {
    if has_digit(text, at + k) { numbers[k] == token_at(text, at + k) }
  }

  Block {
    found: bytes_by(k => if bytes[k] == '\n' { end_of_line } else { numbers[k] }),
    kept: digits & ~after_digit | line_ends,
    digits,
    ends_after_return: (carriage_returns | after_return & ~line_ends) >> 63,
    unusual: ~allowed_lanes(bytes) | after_digit & digits & before_digit | digits & after_return,
  }
}

// Has a bit for each lane that follows one of `starts`, as far as the next of `stops`. Those are
// the carries of a sum in which each start makes a carry, and only a stop doesn't pass one on.
inline fn lanes_after(starts: u64, stops: u64, carry: u64) -> u64 {
  proved require starts & stops == 0 and carry <= 1
  claim result & 1 == carry and are_carries(result, starts, stops)

  (~stops +% starts +% carry) ^ ~stops ^ starts
}

inline fn allowed_lanes(bytes: Bytes64) -> u64 {
  claim every k in 0..64 {
    if result >> k & 1 == 1 { bytes[k].is_space() or bytes[k].is_digit() }
  }

  matches(look_up(simple_bytes, bytes), bytes)
}

// Keeps the bits that are below the lowest of `stops`.
inline fn before_first(bits: u64, stops: u64) -> u64 {
  require stops != 0
  claim every k in 0..64 {
    (result >> k & 1 == 1) == (k < stops.trailing_zeros() and bits >> k & 1 == 1)
  }

  bits & (stops - 1) & ~stops
}

// Puts the mask's lanes after tokens[..end], and returns where they end. They're the tokens of
// _count bytes of the text.
inline fn append(
  found: Bytes64,
  mask: u64,
  edit tokens: [u8],
  end: Int,
  _text: [u8],
  _at: Int,
  _count: Int,
) -> Int {
  proved require _at >= 0 and 0 <= _count <= 64 and picks_tokens(_text, _at, found, mask, _count)
  claim 0 <= end <= result <= tokens.size
  claim tokens[..result] == (old tokens)[..end] + simple_tokens(_text, _at, _at + _count)
  claim simple_tokens(_text, 0, _at + _count)
    == simple_tokens(_text, 0, _at) + simple_tokens(_text, _at, _at + _count)

  proof selects_tokens(_text, _at, found, mask, _count, 64)
  proof simple_tokens_join(_text, 0, _at, _at + _count)
  filters.append_selected_u8(found, mask, edit tokens, end)
}
