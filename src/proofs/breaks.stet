// Why a search that reads a little at a time finds the next cut.
part of breaks

spec fn is_part(contents: [u8], text: [u8], at: Int) -> Bool {
  0 <= at <= contents.size - text.size and contents[at..at + text.size] == text
}

// Whether a search from `from` has got to `at` without passing a break, or a newline beyond `to`.
// `is_blank` says that it's in a line that's blank so far.
spec fn is_looking(text: [u8], from: Int, to: Int, at: Int, is_blank: Bool) -> Bool {
  opaque

  0 <= from <= at <= text.size
    and from <= to <= text.size
    and next_cut(text, from)
      == ((if is_blank { blank_end(text, at) } else { none }) else next_cut(text, at))
    and every k in to..at { text[k] != '\n' }
}

spec fn is_scanning(
  contents: [u8],
  text: [u8],
  from: Int,
  to: Int,
  at: Int,
  is_blank: Bool,
) -> Bool {
  is_part(contents, text, at) and is_looking(contents, from, to, at, is_blank)
}

// Whether this is what the search from `from` should make of the text up to `end`.
spec fn is_scan(scan: Scan, text: [u8], from: Int, to: Int, end: Int, is_blank: Bool) -> Bool {
  match scan {
    :found(cut) => 0 <= from and next_cut(text, from) == cut
    :past_range => 0 <= from <= to and next_cut(text, from) == next_cut(text, to)
    :not_yet => is_looking(text, from, to, end, is_blank)
  }
}

proof fn gives_up(text: [u8], from: Int, to: Int, at: Int, is_blank: Bool) {
  require is_looking(text, from, to, at, is_blank), at >= text.size or (at >= to and not is_blank)
  claim 0 <= from <= to and next_cut(text, from) == next_cut(text, to)
}

proof fn every_line_step(text: [u8], at: Int, from: Int, to: Int, i: Int) {
  spec end = at + i + (text[i..].find('\n') else text.size - i)

  require 0 <= i < text.size

  claim every contents: List<u8> {
    if is_part(contents, text, at) and is_looking(contents, from, to, at + i, false) {
      if end == at + text.size {
        is_looking(contents, from, to, end, false)
      } else if end >= to {
        0 <= from <= to and next_cut(contents, from) == next_cut(contents, to)
      } else {
        is_looking(contents, from, to, end + 1, true)
      }
    }
  } by {
    if is_part(contents, text, at) and is_looking(contents, from, to, at + i, false) {
      if end < at + text.size { prove contents[end] == text[i..][end - at - i] }
    }
  }
}
