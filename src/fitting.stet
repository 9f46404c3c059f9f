// Breaks the report's long lines, so that it fits a page.
import ./layout { length_of, row_indent }
import ./spec/fitted_text { broken_line, broken_lines, filled, fitted }

// The most code points that a line should have.
pub type Width = Int where 20 <= it <= 10_000

const continuation_indent = "      "

// The text is whole lines of the report. With no width, it's handed back without a look.
pub fn fit(take text: List<u8>, width: Width?) -> List<u8> {
  claim result == fitted(text, width)

  if width is some(given) { break_lines(text, given) } else { text }
}

fn break_lines(text: [u8], width: Width) -> List<u8> {
  claim result == broken_lines(text, width)

  var broken = List<u8>(), rest = text
  broken.reserve(text.size)
  while rest.find('\n') is some(end) {
    // What's done, and what the rest will become, make up the whole answer.
    invariant broken + broken_lines(rest, width) == broken_lines(text, width)

    add_line(edit broken, rest[..end], width)
    broken.push('\n')
    rest = rest[end + 1..]
  }

  broken.extend(rest)
  broken
}

fn add_line(edit text: List<u8>, line: [u8], width: Width) {
  claim text == old text + broken_line(line, width)

  // A representative couldn't be pasted back in if its lines were broken.
  if line.starts_with(row_indent) or length_of(line) <= width { return text.extend(line) }
  var words = line.words()
  first = words.next() else return text.extend(line)
  indent = line[..line.skip(0, " ")]
  text.extend(indent)
  text.extend(first)
  var used = indent.size + length_of(first)
  spec var done: [u8] = old text
  spec var current: [u8] = indent + first
  for word in copy words {
    invariant text == done + current and used == current.char_count()
    invariant done + filled(current, _rest.remaining(), width)
      == old text + broken_line(line, width)

    size = length_of(word)
    if used + 1 + size <= width {
      text.push(' ')
      used += 1 + size
      spec current = current + " " + word
    } else {
      text.push('\n')
      text.extend(continuation_indent)
      used = continuation_indent.size + size
      spec done = done + current + "\n"
      spec current = continuation_indent + word
    }

    text.extend(word)
  }
}
