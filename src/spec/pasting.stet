// A representative that's printed with a heading can be pasted back in. This checks the format and
// the report against each other.
import ../tables { Table }
import ./cuts
import ./format { Entry, Reading, numbers, read_on, read_text }
import ./grids { Barred, Grid, Heading, is_name }
import ./named_text {
  barred_text, cell_text, entries_of, headed_text, name_of, names_of, title_of, widest,
}
import ./words { Word, line_words, words_of }
import ./written { is_word, suits }

// It's read as just that table, with the same title and names. A plain table's heading is none, and
// written.stet shows that any other which has been read suits its table.
pub proof fn printed_table_reads_back(heading: Heading?, table: Table) {
  spec reading = read_text(headed_text(heading, table), true)

  require if heading is some(given) { suits(given, table.order) }

  claim reading.mistake_line is none
  claim reading.entries
    == [Entry { line: 1, products: numbers(table.products), heading: shown(heading, table) }]

  if heading is some(given) { prove shown(heading, table) == given } else { numbers_suit(table) }

  reads_first_rows(heading, table, table.order)
  rows_make_products(table, table.order)
  prove headed_text(heading, table) == first_rows(heading, table, table.order)
  prove rows_after(table, table.order) == range_list(0, table.order).map(x => row_of(table, x))
  prove grids.products(grid_after(heading, table, table.order)) == numbers(table.products)
}

pub spec fn shown(heading: Heading?, table: Table) -> Heading {
  Heading { title: title_of(heading), names: names_of(heading, table.order) }
}

pub proof fn numbers_suit(table: Table) {
  claim suits(shown(none, table), table.order)

  prove every x in 0..table.order { is_word(signed_decimal(x)) and is_name(signed_decimal(x)) } by {
    digits_are_name(signed_decimal(x))
  }
}

proof fn digits_are_name(word: [u8]) {
  require every byte in word { '0' <= byte <= '9' }
  claim is_name(word)
}

// The heading and the first `count` rows, as they're printed.
pub spec fn first_rows(heading: Heading?, table: Table, count: Int) -> [u8] {
  (title, names) = (title_of(heading), names_of(heading, table.order))
  cell_width = widest(names)
  first_width = max(title.char_count(), cell_width)
  barred_text(title, first_width, names, cell_width) + range_list(0, count).flat_map(x => {
    barred_text(name_of(heading, x), first_width, entries_of(heading, table, x), cell_width)
  })
}

spec fn row_of(table: Table, x: Int) -> [Int] {
  n = table.order
  if 0 <= x < n { numbers(table.products[x * n..x * n + n]) } else { [] }
}

spec fn rows_after(table: Table, count: Int) -> [List<Int>] {
  range_list(0, table.order).map(x => if x < count { row_of(table, x) } else { [] })
}

spec fn grid_after(heading: Heading?, table: Table, count: Int) -> Grid {
  Grid { heading: shown(heading, table), rows: rows_after(table, count), takes_ruling: count == 0 }
}

proof fn reads_first_rows(heading: Heading?, table: Table, count: Int) {
  require suits(shown(heading, table), table.order), 0 <= count <= table.order
  decreases count
  claim first_rows(heading, table, count).last() == '\n'
  claim read_on(Reading {}, words_of(first_rows(heading, table, count), true)) == Reading {
    line_count: count + 1,
    draft: Entry { line: 1, products: [] },
    order: table.order,
    grid: grid_after(heading, table, count),
  }

  (title, names) = (title_of(heading), names_of(heading, table.order))
  cell_width = widest(names)
  first_width = max(title.char_count(), cell_width)
  if count == 0 {
    prove first_rows(heading, table, 0) == barred_text(title, first_width, names, cell_width)
    reads_line(title, first_width, names, cell_width, true)
    starts_grid(heading, table)
    format.reads_one_more(Reading {}, words_of(first_rows(heading, table, 0), true), 0)
  } else {
    x = count - 1
    (name, entries) = (name_of(heading, x), entries_of(heading, table, x))
    (before, line) =
      (first_rows(heading, table, x), barred_text(name, first_width, entries, cell_width))
    reads_first_rows(heading, table, x)
    adds_row(heading, table, x)
    reads_line(name, first_width, entries, cell_width, false)
    prove first_rows(heading, table, count) == before + line
    cuts.whole_lines_join(before, line)
    format.reads_one_more(Reading {}, words_of(before + line, true), words_of(before, true).size)
  }
}

spec fn barred(first: [u8], cells: [List<u8>]) -> Barred {
  Barred { before: if first == [] { [] } else { [first] }, after: cells }
}

proof fn starts_grid(heading: Heading?, table: Table) {
  require suits(shown(heading, table), table.order)
  claim grids.start(barred(title_of(heading), names_of(heading, table.order)))
    == grid_after(heading, table, 0)
}

pub proof fn adds_row(heading: Heading?, table: Table, x: Int) {
  spec (name, entries) = (name_of(heading, x), entries_of(heading, table, x))

  require suits(shown(heading, table), table.order), 0 <= x < table.order

  claim is_word(name) and every entry in entries { is_word(entry) }
  claim grids.with_row(grid_after(heading, table, x), barred(name, entries))
    == grid_after(heading, table, x + 1)

  (names, cells) = (names_of(heading, table.order), entries_of(heading, table, x))
  prove every z in 0..table.order {
    names[z] == name_of(heading, z) and names.find(names[z]) == z
  }

  prove every y, cell in cells { names.find(cell) == row_of(table, x)[y] }
  prove cells.map(cell => names.find(cell) else 0) == row_of(table, x)
  prove rows_after(table, x).with_item_at(x, row_of(table, x)) == rows_after(table, x + 1)
}

proof fn rows_make_products(table: Table, count: Int) {
  require 0 <= count <= table.order
  decreases count
  claim range_list(0, count).map(x => row_of(table, x)).flat_map(row => row)
    == numbers(table.products[..count * table.order])

  if count > 0 {
    x = count - 1
    rows_make_products(table, x)
  }
}

// Whether the text has nothing that would end a line or start a comment.
spec fn is_one_line(text: [u8]) -> Bool {
  every byte in text { byte != '\n' and byte != '\r' and byte != '#' }
}

proof fn reads_line(
  first: [u8],
  first_width: Int,
  cells: [List<u8>],
  cell_width: Int,
  is_at_start: Bool,
) {
  require first == [] or is_word(first), not first.has('|'), every cell in cells { is_word(cell) }
  claim words_of(barred_text(first, first_width, cells, cell_width), is_at_start)
    == [Word.barred(barred(first, cells), false)]

  indent = "   " + repeated_byte(' ', 1 + max(first_width - first.char_count(), 0))
  (left, right) = (indent + first + " ", cells.flat_map(cell => cell_text(cell, cell_width)))
  line = left + "|" + right
  cells_are_words(cells, cell_width)
  first_is_word(indent, first)
  line_is_barred(left, right, is_at_start)
  words.starts_with_line(line, line[..0], is_at_start)
}

proof fn first_is_word(indent: [u8], first: [u8]) {
  require every byte in indent { byte == ' ' }
  require first == [] or is_word(first)
  claim (indent + first + " ").word_list() == if first == [] { [] } else { [first] }
}

proof fn line_is_barred(left: [u8], right: [u8], is_at_start: Bool) {
  require is_one_line(left), is_one_line(right), not left.has('|'), left.first() == ' '
  claim line_words(left + "|" + right, is_at_start)
    == [Word.barred(Barred { before: left.word_list(), after: right.word_list() }, false)]
}

pub proof fn cells_are_words(cells: [List<u8>], cell_width: Int) {
  spec text = cells.flat_map(cell => cell_text(cell, cell_width))

  require every cell in cells { is_word(cell) }
  decreases cells.size

  claim text.word_list() == cells and is_one_line(text) and (text.first() else ' ') == ' '

  if cells.first() is some(word) {
    rest = cells[1..].flat_map(cell => cell_text(cell, cell_width))
    cells_are_words(cells[1..], cell_width)
    flat_map_join([word], cells[1..], cell => cell_text(cell, cell_width))
    starts_with_word(repeated_byte(' ', 1 + max(cell_width - word.char_count(), 0)), word, rest)
  }
}

proof fn starts_with_word(indent: [u8], word: [u8], rest: [u8]) {
  require every byte in indent { byte == ' ' }
  require is_word(word), (rest.first() else ' ') == ' '
  claim (indent + word + rest).word_list() == [word] + rest.word_list()
}
