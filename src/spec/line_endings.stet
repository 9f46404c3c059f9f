// What line endings can't do to a reading. These are checks on the format itself, so the public
// claims speak only of a text's bytes.
import ./format { Reading, read_on, read_text, with_newline }
import ./words { Word, has_whole_lines, line_words, words_of }

// Whether an editor that ends lines at carriage returns would show text[hidden] on a later line
// than text[at], though no newline comes between them.
spec fn is_behind_return(text: [u8], at: Int, hidden: Int) -> Bool {
  0 <= at < hidden < text.size and text[at] == '\r' and every k in at..hidden { text[k] != '\n' }
}

// In a text that isn't refused, there's nothing behind a carriage return but white space.
pub proof fn returns_hide_nothing(text: [u8], at: Int, hidden: Int) {
  require is_behind_return(text, at, hidden)
  claim text[hidden].is_space() or read_text(text, true).mistake_line is not none

  if not text[hidden].is_space() {
    finds_stray_return(with_newline(text), at, hidden, true)
    stray_return_is_mistake(words_of(with_newline(text), true))
  }
}

proof fn finds_stray_return(text: [u8], at: Int, hidden: Int, is_at_start: Bool) {
  require is_behind_return(text, at, hidden), not text[hidden].is_space(), has_whole_lines(text)
  decreases text.size
  claim words_of(text, is_at_start).has(Word.stray_return)

  end = text.find('\n') else never
  if end < at {
    finds_stray_return(text[end + 1..], at - end - 1, hidden - end - 1, false)
  }
}

proof fn stray_return_is_mistake(all: [Word]) {
  decreases all.size
  claim if all.has(Word.stray_return) { read_on(Reading {}, all).mistake_line is not none }

  if all.size > 0 { stray_return_is_mistake(all[..all.size - 1]) }
}

spec fn with_windows_endings(text: [u8]) -> [u8] {
  text.flat_map(byte => if byte == '\n' { ['\r', '\n'] } else { [byte] })
}

// Windows line endings change neither the tables, nor their lines, nor the line of a mistake.
pub proof fn windows_endings_read_the_same(text: [u8]) {
  claim read_text(with_windows_endings(text), true) == read_text(text, true)

  has_same_words(text, true)
}

proof fn has_same_words(text: [u8], is_at_start: Bool) {
  decreases text.size
  claim words_of(with_newline(with_windows_endings(text)), is_at_start)
    == words_of(with_newline(text), is_at_start)

  end = text.find('\n') else {
    keeps_line(text)
    return
  }

  (line, rest) = (text[..end], text[end + 1..])
  keeps_line(line)
  prove with_windows_endings(text) == line + "\r" + "\n" + with_windows_endings(rest)
  starts_with_line(line, rest, is_at_start)
  starts_with_line(line + "\r", with_windows_endings(rest), is_at_start)
  last_return_is_dropped(line, is_at_start)
  has_same_words(rest, false)
}

proof fn keeps_line(line: [u8]) {
  require not line.has('\n')
  decreases line.size
  claim with_windows_endings(line) == line

  if line.size > 0 { keeps_line(line[..line.size - 1]) }
}

proof fn starts_with_line(line: [u8], rest: [u8], is_at_start: Bool) {
  require not line.has('\n')
  claim words_of(with_newline(line + "\n" + rest), is_at_start)
    == line_words(line, is_at_start) + words_of(with_newline(rest), false)

  words.starts_with_line(line, with_newline(rest), is_at_start)
}

proof fn last_return_is_dropped(line: [u8], is_at_start: Bool) {
  claim line_words(line + "\r", is_at_start) == line_words(line, is_at_start)

  prove words.has_stray_return(line + "\r") == words.has_stray_return(line)

  row = if is_at_start { line.strip_prefix(words.byte_order_mark) else line } else { line }
  prove if is_at_start {
    ((line + "\r").strip_prefix(words.byte_order_mark) else (line + "\r")) == row + "\r"
  }

  last_return_is_no_word(row)
}

proof fn last_return_is_no_word(row: [u8]) {
  decreases row.size
  claim (row + "\r").word_list() == row.word_list()

  start = row.word_start(0)
  if start < row.size {
    end = row.word_end(start + 1)
    last_return_is_no_word(row[end..])
  }
}
