// Which tables a text has, or else the line of its first mistake. parser.stet is proved to agree.
import ../tables { Element, Table, max_order }
import ./grids { Barred, Grid, Heading }
import ./words { Word, has_whole_lines, values, words_of }

// A table's products, a row at a time, its first line and any heading.
pub spec data Entry { line: Int, products: List<Int>, heading: Heading? = none }

// `draft` is a table whose rows are being read, and `order` is its count of columns, or 0 if
// there's no draft. If it's headed, its rows are in `grid`. `row` has the numbers of the current
// line so far.
pub spec data Reading {
  entries: List<Entry> = [],
  mistake_line: Int? = none,
  line_count: Int = 0,
  draft: Entry = Entry { line: 0, products: [] },
  order: Int = 0,
  grid: Grid? = none,
  row: List<Int> = [],
}

// The reading that's between tables, after these entries and this many lines.
pub spec fn between_tables(entries: [Entry], line_count: Int) -> Reading {
  Reading { entries, line_count }
}

// Reads a whole text, whose last line needn't end in a newline.
pub spec fn read_text(text: [u8], is_at_start: Bool) -> Reading {
  end_table(read_on(Reading {}, words_of(with_newline(text), is_at_start)))
}

pub spec fn with_newline(text: [u8]) -> [u8] {
  if has_whole_lines(text) { text } else { text + "\n" }
}

pub spec fn read_on(start: Reading, all: [Word]) -> Reading {
  opaque

  decreases all.size

  last = all.last() else return start
  read_word(read_on(start, all[..all.size - 1]), last)
}

pub spec fn read_word(so_far: Reading, word: Word) -> Reading {
  if so_far.mistake_line is not none { return so_far }
  if word is :number(value) { return Reading { ..so_far, row: so_far.row + [value] } }
  next = Reading { ..so_far, line_count: so_far.line_count + 1, row: [] }
  if word is :stray_return { return Reading { mistake_line: next.line_count } }
  if word is :barred(line, has_empty_comment) { return add_barred(next, line, has_empty_comment) }
  if so_far.row.size == 0 {
    return if word is :comment_only { next } else { end_table(next) }
  }

  grid = so_far.grid else return add_row(next, so_far.row)
  if word is :ruling_end and grid.takes_ruling {
    Reading { ..next, grid: Grid { ..grid, takes_ruling: false } }
  } else {
    Reading { mistake_line: next.line_count }
  }
}

// A line with a bar is a table's heading, or else a row of a table that has one. A heading can't
// end in an empty comment, since that's how an element called # would look.
pub spec fn add_barred(so_far: Reading, line: Barred, has_empty_comment: Bool) -> Reading {
  mistake = Reading { mistake_line: so_far.line_count }
  if so_far.order == 0 {
    if has_empty_comment { return mistake }
    grid = grids.start(line) else return mistake
    draft = Entry { line: so_far.line_count, products: [] }
    return Reading { ..so_far, order: grid.rows.size, draft, grid }
  }

  grid = so_far.grid else return mistake
  filled = grids.with_row(grid, line) else return mistake
  Reading { ..so_far, grid: filled }
}

// A plain table's first row sets its order.
pub spec fn add_row(so_far: Reading, row: [Int]) -> Reading {
  order = if so_far.order == 0 { row.size } else { so_far.order }
  draft = if so_far.order == 0 {
    Entry { line: so_far.line_count, products: [] }
  } else {
    so_far.draft
  }

  if order > max_order
      or row.size != order
      or draft.products.size == order * order
      or any number in row { number >= order } {
    return Reading { mistake_line: so_far.line_count }
  }

  Reading { ..so_far, order, draft: Entry { ..draft, products: draft.products + row } }
}

// A table that has too few rows is refused with its first line.
pub spec fn end_table(so_far: Reading) -> Reading {
  if so_far.mistake_line is not none { return so_far }
  if so_far.order == 0 { return Reading { ..so_far, row: [] } }
  entry = finished(so_far) else return Reading { mistake_line: so_far.draft.line }
  Reading { entries: so_far.entries + [entry], line_count: so_far.line_count }
}

pub spec fn finished(so_far: Reading) -> Entry? {
  if so_far.grid is some(grid) {
    products = try grids.products(grid)
    return Entry { line: so_far.draft.line, products, heading: grid.heading }
  }

  if so_far.draft.products.size < so_far.order * so_far.order { none } else { so_far.draft }
}

pub spec fn numbers(products: [Element]) -> [Int] { products.map(product => Int(product)) }

// The entries for these tables, which start on these lines and have these headings.
pub spec fn entries_of(all: [Table], lines: [Int], headings: [Heading?]) -> [Entry] {
  claim result.size == min(all.size, min(lines.size, headings.size))
  claim every i, entry in result {
    entry.line == lines[i]
      and entry.products == numbers(all[i].products)
      and entry.heading == headings[i]
  }

  range_list(0, min(all.size, min(lines.size, headings.size)))
    .map(i => Entry { line: lines[i], products: numbers(all[i].products), heading: headings[i] })
}

pub proof fn reads_in_parts(start: Reading, first: [Word], last: [Word]) {
  decreases last.size
  claim read_on(start, first + last) == read_on(read_on(start, first), last)

  if last.size > 0 { reads_in_parts(start, first, last[..last.size - 1]) }
}

pub proof fn reads_one_more(start: Reading, all: [Word], at: Int) {
  require 0 <= at < all.size
  claim read_on(start, all[..at + 1]) == read_word(read_on(start, all[..at]), all[at])
}

pub proof fn mistake_stays(start: Reading, all: [Word]) {
  require start.mistake_line is not none
  decreases all.size
  claim read_on(start, all) == start

  if all.size > 0 { mistake_stays(start, all[..all.size - 1]) }
}

pub proof fn reads_numbers(start: Reading, all: [Word], from: Int, to: Int) {
  spec before = read_on(start, all[..from])

  require 0 <= from <= to <= all.size,
    before.mistake_line is none,
    every at in from..to { all[at] is :number(_) }
  decreases to - from

  claim read_on(start, all[..to]) == Reading { ..before, row: before.row + values(all[from..to]) }

  if from < to { reads_numbers(start, all, from, to - 1) }
}
