// What breaking lines can't do to a report. These are checks on fitted_text.stet itself.
import ./fitted_text { broken_line, broken_lines, filled, fitted }

// No word is lost, repeated, moved, split or joined to another.
pub proof fn fitting_keeps_words(text: [u8], width: Int?) {
  decreases text.size
  claim fitted(text, width).word_list() == text.word_list()

  if width is some(given) and text.find('\n') is some(end) {
    (line, rest) = (text[..end], text[end + 1..])
    fitting_keeps_words(rest, width)
    line_keeps_words(line, given)
    space_parts_words(line, '\n', rest)
    space_parts_words(broken_line(line, given), '\n', broken_lines(rest, given))
  }
}

proof fn line_keeps_words(line: [u8], width: Int) {
  claim broken_line(line, width).word_list() == line.word_list()

  all = line.word_list()
  if all.size > 0 {
    indent = line[..line.skip(0, " ")]
    words_are_words(line)
    indented_word(indent, all[0])
    filling_keeps_words(indent + all[0], all[1..], width)
  }
}

proof fn filling_keeps_words(line: [u8], rest: [List<u8>], width: Int) {
  require every word in rest { is_one_word(word) }
  decreases rest.size
  claim filled(line, rest, width).word_list() == line.word_list() + rest

  if rest.first() is some(word) {
    indented_word([], word)
    indented_word("      ", word)
    filling_keeps_words(line + " " + word, rest[1..], width)
    filling_keeps_words("      " + word, rest[1..], width)
    space_parts_words(line, ' ', word)
    space_parts_words(line, '\n', filled("      " + word, rest[1..], width))
  }
}

spec fn is_one_word(word: [u8]) -> Bool {
  word.size > 0 and every byte in word { not byte.is_space() }
}

proof fn words_are_words(text: [u8]) {
  claim every word in text.word_list() { is_one_word(word) }
}

proof fn indented_word(indent: [u8], word: [u8]) {
  require is_one_word(word), every byte in indent { byte == ' ' }
  claim (indent + word).word_list() == [word]
}

proof fn space_parts_words(left: [u8], space: u8, right: [u8]) {
  require space.is_space()
  claim (left + [space] + right).word_list() == left.word_list() + right.word_list()
}

// Nothing runs off the page but a representative, or a word that has a line to itself.
pub proof fn broken_line_fits(line: [u8], width: Int) {
  require not line.has('\n'), not line.starts_with("    ")
  claim every part in broken_line(line, width).parts('\n') { fits(part, width) }

  all = line.word_list()
  parts_one(line, '\n')
  if all.size > 0 {
    indent = line[..line.skip(0, " ")]
    words_are_words(line)
    indented_word(indent, all[0])
    filling_fits(indent + all[0], all[1..], width)
  }
}

spec fn fits(line: [u8], width: Int) -> Bool {
  line.char_count() <= width or line.word_list().size <= 1
}

proof fn filling_fits(line: [u8], rest: [List<u8>], width: Int) {
  require not line.has('\n'), fits(line, width), every word in rest { is_one_word(word) }
  decreases rest.size
  claim every part in filled(line, rest, width).parts('\n') { fits(part, width) }

  parts_one(line, '\n')
  if rest.first() is some(word) {
    if (line + " " + word).char_count() <= width {
      filling_fits(line + " " + word, rest[1..], width)
    } else {
      indented_word("      ", word)
      filling_fits("      " + word, rest[1..], width)
      parts_join(line, '\n', filled("      " + word, rest[1..], width))
    }
  }
}
