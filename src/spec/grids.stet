// What the lines of a headed table say. headed.stet is proved to agree.
import ../tables { max_order }

// The words before a line's first bar, and those after it. A second bar is in a word that's no
// name.
pub spec data Barred { before: List<List<u8>>, after: List<List<u8>> }

// The line has no comment.
pub spec fn barred_of(line: [u8]) -> Barred {
  (before, after) = line.cut('|')
  Barred { before: before.word_list(), after: (after else []).word_list() }
}

// The title is empty if there's none. Element x is called names[x].
pub spec data Heading { title: List<u8>, names: List<List<u8>> }

pub spec fn heading_of(line: Barred) -> Heading {
  Heading { title: line.before.first() else [], names: line.after }
}

pub spec fn is_heading(line: Barred) -> Bool {
  line.before.size <= 1
    and 1 <= line.after.size <= max_order
    and (every title in line.before { is_name(title) })
    and (every name in line.after { is_name(name) })
    and are_different(line.after)
}

pub spec fn are_different(names: [List<u8>]) -> Bool {
  every y in 0..names.size {
    every x in 0..y { names[x] != names[y] }
  }
}

// Whether a word that's outside a comment may be a name or a title.
pub spec fn is_name(word: [u8]) -> Bool {
  opaque

  claim if result { not word.has('|') }

  is_utf8(word)
    and not word.has('|')
    and not word.contains("->")
    and every code in utf8_chars(word) { 0x20 <= code < 0x7f or code >= 0xa0 }
}

// A headed table that's being read. rows[x] has the products of element x, or is empty until its
// row comes. `takes_ruling` is true until there's been a row or a ruling.
pub spec data Grid { heading: Heading, rows: List<List<Int>>, takes_ruling: Bool }

// These three are none if there's a mistake.
pub spec fn start(line: Barred) -> Grid? {
  opaque

  claim if result is some(grid) { grid.rows.size > 0 }

  if not is_heading(line) { return none }
  Grid { heading: heading_of(line), rows: line.after.map(_ => List<Int>()), takes_ruling: true }
}

pub spec fn with_row(grid: Grid, line: Barred) -> Grid? {
  opaque

  names = grid.heading.names
  if line.before.size != 1 or line.after.size != names.size { return none }
  x = try names.find(line.before[0])
  if grid.rows.get(x) != List<Int>() or any entry in line.after { not names.has(entry) } {
    return none
  }

  row = line.after.map(entry => names.find(entry) else 0)
  Grid { ..grid, rows: grid.rows.with_item_at(x, row), takes_ruling: false }
}

pub spec fn products(grid: Grid) -> [Int]? {
  opaque

  if any row in grid.rows { row.size == 0 } { none } else { grid.rows.flat_map(row => row) }
}
