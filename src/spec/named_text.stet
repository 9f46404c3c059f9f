// How the report shows names, byte for byte. naming.stet is proved to agree. A plain table's
// heading is none.
import ../tables { Element, Table }
import ./grids { Heading }

// A plain table's names are its numbers.
pub spec fn name_of(heading: Heading?, x: Int) -> [u8] {
  if heading is some(given) { given.names.get(x) else [] } else { signed_decimal(x) }
}

pub spec fn names_of(heading: Heading?, order: Int) -> [List<u8>] {
  range_list(0, order).map(x => name_of(heading, x))
}

pub spec fn title_of(heading: Heading?) -> [u8] { heading?.title else [] }

// What follows a member's line number.
pub spec fn title_text(heading: Heading?) -> [u8] {
  if title_of(heading) == [] { [] } else { ", " + title_of(heading) }
}

// The first `count` elements, each with its new name.
pub spec fn renaming_text(from: Heading?, renaming: [Element], to: Heading?, count: Int) -> [u8] {
  require 0 <= count <= renaming.size

  if count == 0 { return [] }
  x = count - 1
  renaming_text(from, renaming, to, x) + " " + name_of(from, x) + "->" + name_of(to, renaming[x])
}

// The heading, and then the rows in its order.
pub spec fn headed_text(heading: Heading?, table: Table) -> [u8] {
  opaque

  (title, names) = (title_of(heading), names_of(heading, table.order))
  cell_width = widest(names)
  first_width = max(title.char_count(), cell_width)
  barred_text(title, first_width, names, cell_width) + range_list(0, table.order).flat_map(x => {
    barred_text(name_of(heading, x), first_width, entries_of(heading, table, x), cell_width)
  })
}

// The names of x times each element.
pub spec fn entries_of(heading: Heading?, table: Table, x: Int) -> [List<u8>] {
  n = table.order
  if not 0 <= x < n { return [] }
  table.products[x * n..x * n + n].map(product => name_of(heading, product))
}

pub spec fn widest(names: [List<u8>]) -> Int {
  last = names.last() else return 0
  max(widest(names[..names.size - 1]), last.char_count())
}

pub spec fn barred_text(first: [u8], first_width: Int, cells: [List<u8>], cell_width: Int) -> [u8] {
  "   "
    + cell_text(first, first_width)
    + " |"
    + cells.flat_map(cell => cell_text(cell, cell_width))
    + "\n"
}

// A space and then the word, with more spaces before it to make `cell_width` code points.
pub spec fn cell_text(word: [u8], cell_width: Int) -> [u8] {
  repeated_byte(' ', 1 + max(cell_width - word.char_count(), 0)) + word
}
