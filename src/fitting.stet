// Breaks the report's long lines, so that it fits a page.
import ./naming { width_of }

// The most code points that a line should have.
pub type Width = Int where 20 <= it <= 10_000

// Only a representative's rows and heading start this way. They're never broken, since they
// couldn't then be pasted back in.
const row_indent = "    "

const continuation_indent = "      "

// The text is whole lines of the report. With no width, it's handed back without a look.
pub fn fit(take text: List<u8>, width: Width?) -> List<u8> {
  if width is some(given) { break_lines(text, given) } else { text }
}

fn break_lines(text: [u8], width: Width) -> List<u8> {
  var fitted = List<u8>(), rest = text
  fitted.reserve(text.size)
  while rest.find('\n') is some(end) {
    add_line(edit fitted, rest[..end], width)
    fitted.push('\n')
    rest = rest[end + 1..]
  }

  fitted.extend(rest)
  fitted
}

fn add_line(edit text: List<u8>, line: [u8], width: Width) {
  if line.starts_with(row_indent) or width_of(line) <= width { return text.extend(line) }
  var words = line.words()
  first = words.next() else return text.extend(line)
  indent = line[..line.skip(0, " ")]
  text.extend(indent)
  text.extend(first)
  var used = indent.size + width_of(first)
  for word in copy words {
    size = width_of(word)
    if used + 1 + size <= width {
      text.push(' ')
      used += 1 + size
    } else {
      text.push('\n')
      text.extend(continuation_indent)
      used = continuation_indent.size + size
    }

    text.extend(word)
  }
}
