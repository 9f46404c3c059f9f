// Finds the places where a file can be cut between tables.
part proofs/breaks

import io
import ./spec/cuts { blank_end, next_cut }

// Whether all that has been read from the file so far agrees with these contents.
pub spec fn holds(file: io.File, size: Int, contents: [u8]) -> Bool {
  contents.size == size and io.holds(file.name, contents)
}

// A break is a newline that's followed by a blank line. Returns the end of that line, for the first
// such newline in from..to.
pub fn find_break(file: io.File, size: Int, from: Int, to: Int, edit buffer: [u8]) -> Int? {
  require 0 <= from <= to <= size
  claim every contents: List<u8> {
    if succeeds and holds(file, size, contents) {
      next_cut(contents, from) == (result else next_cut(contents, to))
    }
  }

  var at = from, is_blank = false
  while at < size and (at < to or is_blank) {
    invariant every contents: List<u8> {
      if holds(file, size, contents) { is_looking(contents, from, to, at, is_blank) }
    }

    edit text = buffer.first_items(size - at)
    fill(file, at, edit text)
    match scan_for_break(text, at, from, to, edit is_blank) {
      :found(end) => return end
      :past_range => return none
      :not_yet => at += text.size
    }
  }

  prove every contents: List<u8> {
    if holds(file, size, contents) { next_cut(contents, from) == next_cut(contents, to) }
  } by {
    if holds(file, size, contents) { gives_up(contents, from, to, at, is_blank) }
  }

  none
}

type Scan = found(Int) | past_range | not_yet

// Goes on looking for a break, in some text that's at `at` in the file.
fn scan_for_break(text: [u8], at: Int, _from: Int, to: Int, edit is_blank: Bool) -> Scan {
  claim every contents: List<u8> {
    if is_scanning(contents, text, _from, to, at, old is_blank) {
      is_scan(result, contents, _from, to, at + text.size, is_blank)
    }
  }

  var i = 0
  while i < text.size {
    invariant every contents: List<u8> {
      if is_scanning(contents, text, _from, to, at, old is_blank) {
        is_looking(contents, _from, to, at + i, is_blank)
      }
    }

    if is_blank {
      if text[i] == '\n' { return :found(at + i + 1) }
      is_blank = text[i].is_space()
    } else {
      proof every_line_step(text, at, _from, to, i)
      i += text[i..].find('\n') else return :not_yet
      if at + i >= to { return :past_range }
      is_blank = true
    }

    i += 1
  }

  :not_yet
}

// Fails as an io.Reader does if the file has become shorter since it was opened.
pub fn fill(file: io.File, at: Int, edit buffer: [u8]) {
  claim every contents: List<u8> {
    if succeeds and io.holds(file.name, contents) and buffer.size > 0 {
      is_part(contents, buffer, at)
    }
  }

  if file.read_at(at, edit buffer) < buffer.size { fail file.error(:busy) }
}
