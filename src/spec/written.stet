// What names can't do to a reading. These are checks on the format itself.
import ../tables { Element, Table, turns_into }
import ./format { Entry, Reading, numbers, read_on, read_text, read_word }
import ./grids { Barred, Grid, Heading, is_name }
import ./words { Word, words_of }

// The grid after this heading and these rows, or none if they have a mistake.
pub spec fn grid_of(heading: Barred, rows: [Barred]) -> Grid? {
  decreases rows.size

  last = rows.last() else return grids.start(heading)
  grid = try grid_of(heading, rows[..rows.size - 1])
  grids.with_row(grid, last)
}

// If these lines are read as the table, then a renaming of it fits them as they were written. The
// entry in any row and column is renamed to the product of those two names' new ones.
pub proof fn renaming_fits_what_was_written(
  heading: Barred,
  rows: [Barred],
  table: Table,
  renaming: [Element],
  to: Table,
  line: Int,
  y: Int,
) {
  spec (names, n) = (heading.after, table.order)

  require grid_of(heading, rows) is some(grid) and grids.products(grid) == numbers(table.products)
  require turns_into(table, renaming, to), 0 <= line < rows.size, 0 <= y < names.size

  claim names.size == n and rows[line].before.size == 1 and rows[line].after.size == n
  claim names.find(rows[line].before[0]) is some(x)
    and names.find(rows[line].after[y]) is some(z)
    and renaming[z] == to.products[renaming[x] * n + renaming[y]]

  filled = grid_of(heading, rows) else never
  keeps_rows(heading, rows)
  prove has_row(filled, rows[line])
  x = heading.after.find(rows[line].before[0]) else never
  rows_are_joined(filled.rows, heading.after.size, x, y)
  prove heading.after.size == table.order
}

spec fn has_row(grid: Grid, line: Barred) -> Bool {
  names = grid.heading.names
  line.before.size == 1
    and line.after.size == names.size
    and names.find(line.before[0]) is some(x)
    and grid.rows.get(x) is some(row)
    and row.size == names.size
    and every y, entry in line.after { names.find(entry) == row[y] }
}

spec fn is_square(grid: Grid) -> Bool {
  n = grid.heading.names.size
  grid.rows.size == n and every row in grid.rows { row.size == 0 or row.size == n }
}

proof fn keeps_rows(heading: Barred, rows: [Barred]) {
  decreases rows.size
  claim if grid_of(heading, rows) is some(grid) {
    grid.heading.names == heading.after
      and is_square(grid)
      and every line in rows { has_row(grid, line) }
  }

  if rows.last() is some(last) { keeps_rows(heading, rows[..rows.size - 1]) }
}

proof fn rows_are_joined(rows: [List<Int>], n: Int, x: Int, y: Int) {
  spec all = rows.flat_map(row => row)

  require every row in rows { row.size == n }
  decreases rows.size

  claim all.size == rows.size * n
  claim if 0 <= x < rows.size and 0 <= y < n { all.get(x * n + y) == rows[x][y] }

  if rows.size > 0 { rows_are_joined(rows[..rows.size - 1], n, x, y) }
}

pub spec fn is_word(word: [u8]) -> Bool {
  word.size > 0 and every byte in word { not byte.is_space() and byte != '#' }
}

// Whether this has a different name for each of so many elements, and only words that can be names.
pub spec fn suits(heading: Heading, order: Int) -> Bool {
  heading.names.size == order
    and (heading.title == [] or (is_word(heading.title) and is_name(heading.title)))
    and (every name in heading.names { is_word(name) and is_name(name) })
    and grids.are_different(heading.names)
}

spec fn is_suited(entry: Entry) -> Bool {
  heading = entry.heading else return true
  n = heading.names.size
  suits(heading, n) and entry.products.size == n * n
}

// Every heading that's read suits its table.
pub proof fn headings_suit_tables(text: [u8], position: Int, table: Table) {
  spec entries = read_text(text, true).entries

  require 0 <= position < entries.size, entries[position].products == numbers(table.products)

  claim if entries[position].heading is some(heading) { suits(heading, table.order) }

  all = words_of(format.with_newline(text), true)
  has_only_words(format.with_newline(text), true)
  stays_suited(all)
  end_stays_suited(read_on(Reading {}, all))
}

spec fn has_words(word: Word) -> Bool {
  :barred(line, _) = word else return true
  (every title in line.before { is_word(title) }) and every name in line.after { is_word(name) }
}

proof fn has_only_words(text: [u8], is_at_start: Bool) {
  decreases text.size
  claim every word in words_of(text, is_at_start) { has_words(word) }

  if text.find('\n') is some(end) { has_only_words(text[end + 1..], false) }
}

spec fn is_all_suited(reading: Reading) -> Bool {
  (every entry in reading.entries { is_suited(entry) })
    and reading.draft.heading is none
    and if reading.grid is some(grid) { is_square(grid) and suits(grid.heading, grid.rows.size) }
}

proof fn stays_suited(all: [Word]) {
  require every word in all { has_words(word) }
  decreases all.size
  claim is_all_suited(read_on(Reading {}, all))

  if all.last() is some(last) {
    stays_suited(all[..all.size - 1])
    word_stays_suited(read_on(Reading {}, all[..all.size - 1]), last)
  }
}

proof fn word_stays_suited(so_far: Reading, word: Word) {
  require is_all_suited(so_far), has_words(word)
  claim is_all_suited(read_word(so_far, word))

  end_stays_suited(Reading { ..so_far, line_count: so_far.line_count + 1, row: [] })
}

proof fn end_stays_suited(so_far: Reading) {
  require is_all_suited(so_far)
  claim is_all_suited(format.end_table(so_far))

  if so_far.grid is some(grid) and grids.products(grid) is not none {
    rows_are_joined(grid.rows, grid.rows.size, 0, 0)
  }
}
