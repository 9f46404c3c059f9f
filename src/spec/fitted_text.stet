// What --width makes of the report, byte for byte. fitting.stet is proved to agree.
import ./words { has_whole_lines }

pub spec fn fitted(text: [u8], width: Int?) -> [u8] {
  if width is some(given) { broken_lines(text, given) } else { text }
}

pub spec fn broken_lines(text: [u8], width: Int) -> [u8] {
  opaque

  decreases text.size

  end = text.find('\n') else return text
  broken_line(text[..end], width) + "\n" + broken_lines(text[end + 1..], width)
}

// A line that's indented four spaces is a representative's.
pub spec fn broken_line(line: [u8], width: Int) -> [u8] {
  opaque

  all = line.word_list()
  if line.starts_with("    ") or line.char_count() <= width or all.size == 0 { return line }
  filled(line[..line.skip(0, " ")] + all[0], all[1..], width)
}

// The line takes as many of these words as fit, and the rest go on in the next.
pub spec fn filled(line: [u8], rest: [List<u8>], width: Int) -> [u8] {
  decreases rest.size

  word = rest.first() else return line
  longer = line + " " + word
  if longer.char_count() <= width {
    filled(longer, rest[1..], width)
  } else {
    line + "\n" + filled("      " + word, rest[1..], width)
  }
}

// So the report can be fitted a page at a time.
pub proof fn fitted_joins(text: [u8], more: [u8], width: Int?) {
  require has_whole_lines(text)
  decreases text.size
  claim fitted(text + more, width) == fitted(text, width) + fitted(more, width)

  if text.find('\n') is some(end) { fitted_joins(text[end + 1..], more, width) }
}
