// What the lines of a text say, once spaces and comments are dropped. tokens.stet is proved to
// agree.
import ../tables { max_order }
import ./grids { Barred, barred_of }

// Every word but a number ends a line. A line that could be a ruling has its numbers too, since
// it's read as a row unless it's under a heading.
pub spec type Word =
  | number(Int)
  | line_end
  | ruling_end
  | comment_only
  | stray_return
  | barred(line: Barred, has_empty_comment: Bool)

// The numbers that these words are.
pub spec fn values(all: [Word]) -> [Int] {
  all.map(word => if word is :number(value) { value } else { 0 })
}

pub const byte_order_mark: [u8] = [0xef, 0xbb, 0xbf]

// The words of the text's whole lines. `is_at_start` is false if other text came before it.
pub spec fn words_of(text: [u8], is_at_start: Bool) -> [Word] {
  opaque

  decreases text.size

  end = text.find('\n') else return []
  line_words(text[..end], is_at_start) + words_of(text[end + 1..], false)
}

pub spec fn line_words(line: [u8], is_at_start: Bool) -> [Word] {
  opaque

  if has_stray_return(line) { return [Word.stray_return] }
  (row, comment) =
    (if is_at_start { line.strip_prefix(byte_order_mark) else line } else { line }).cut('#')
  if row.has('|') {
    return [Word.barred(barred_of(row), is_empty_comment(comment))]
  }

  numbers = numbers_in(row)
  if numbers.size == 0 {
    return [if comment is none { Word.line_end } else { Word.comment_only }]
  }

  numbers + [if is_ruling(row) { Word.ruling_end } else { Word.line_end }]
}

// The comment is what follows a line's first #, if it has one.
pub spec fn is_empty_comment(comment: [u8]?) -> Bool {
  comment is some(text) and every byte in text { byte.is_space() }
}

// The row isn't blank.
pub spec fn is_ruling(row: [u8]) -> Bool {
  every byte in row { byte is '-' | '+' or byte.is_space() }
}

pub spec fn numbers_in(row: [u8]) -> [Word] {
  row.word_list().map(word => Word.number(number_of(word)))
}

// Only white space may follow a carriage return in its line, even in a comment.
pub spec fn has_stray_return(line: [u8]) -> Bool {
  any at, byte in line { not byte.is_space() and line[..at].has('\r') }
}

// A word that no table could have gets the value max_order.
pub spec fn number_of(word: [u8]) -> Int {
  claim 0 <= result <= max_order

  min(word.parse_digits(10) else max_order, max_order)
}

// What follows the text's last newline.
pub spec fn unfinished_line(text: [u8]) -> [u8] {
  opaque

  decreases text.size
  claim not result.has('\n') and (text.has('\n') or result == text)

  end = text.find('\n') else return text
  unfinished_line(text[end + 1..])
}

pub proof fn starts_with_line(line: [u8], rest: [u8], is_at_start: Bool) {
  require not line.has('\n')
  claim words_of(line + "\n" + rest, is_at_start)
    == line_words(line, is_at_start) + words_of(rest, false)
  claim unfinished_line(line + "\n" + rest) == unfinished_line(rest)
}

pub proof fn has_no_line(text: [u8], is_at_start: Bool) {
  require not text.has('\n')
  claim words_of(text, is_at_start) == []
}

// A text may be cut anywhere, if its unfinished line is carried over.
pub proof fn words_join(text: [u8], more: [u8], is_at_start: Bool) {
  decreases text.size
  claim words_of(text + more, is_at_start)
    == words_of(text, is_at_start)
      + words_of(unfinished_line(text) + more, is_at_start and not text.has('\n'))
  claim unfinished_line(text + more) == unfinished_line(unfinished_line(text) + more)

  if text.find('\n') is some(end) {
    (line, rest) = (text[..end], text[end + 1..])
    starts_with_line(line, rest + more, is_at_start)
    words_join(rest, more, false)
  }
}

pub spec fn has_whole_lines(text: [u8]) -> Bool { text.size == 0 or text[text.size - 1] == '\n' }

pub proof fn leaves_nothing_unfinished(text: [u8]) {
  decreases text.size
  claim (unfinished_line(text) == []) == has_whole_lines(text)

  if text.find('\n') is some(end) { leaves_nothing_unfinished(text[end + 1..]) }
}
