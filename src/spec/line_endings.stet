// What line endings can't do to a reading. These are checks on the format itself, so the public
// claims speak only of a text's bytes.
import ./format { Reading, read_on, read_text, with_newline }
import ./words { has_whole_lines, line_words, stray_return, words_of }

// Whether an editor that ends lines at carriage returns would show text[hidden] on a later line
// than text[at], though no newline comes between them.
spec fn is_behind_return(text: [u8], at: Int, hidden: Int) -> Bool {
  0 <= at < hidden < text.size and text[at] == '\r' and every k in at..hidden { text[k] != '\n' }
}

// In a text that isn't refused, there's nothing behind a carriage return but white space.
pub proof fn returns_hide_nothing(text: [u8], at: Int, hidden: Int) {
  require is_behind_return(text, at, hidden)
  claim text[hidden].is_space() or read_text(text, true).mistake_line is not none

  if not text[hidden].is_space() {
    finds_stray_return(with_newline(text), at, hidden, true)
    stray_return_is_mistake(words_of(with_newline(text), true))
  }
}

proof fn finds_stray_return(text: [u8], at: Int, hidden: Int, is_at_start: Bool) {
  require is_behind_return(text, at, hidden), not text[hidden].is_space(), has_whole_lines(text)
  decreases text.size
  claim words_of(text, is_at_start).has(stray_return)

  end = text.find('\n') else never
  if end < at {
    finds_stray_return(text[end + 1..], at - end - 1, hidden - end - 1, false)
  } else {
    prove hidden < end and text[..end][..hidden][at] == '\r'
    prove line_words(text[..end], is_at_start) == [stray_return]
  }
}

proof fn stray_return_is_mistake(all: [Int]) {
  decreases all.size
  claim if all.has(stray_return) { read_on(Reading {}, all).mistake_line is not none }

  if all.size > 0 { stray_return_is_mistake(all[..all.size - 1]) }
}
