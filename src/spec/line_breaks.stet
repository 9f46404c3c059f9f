// What breaking lines can't do to a report. These are checks on fitted_text.stet itself.
import ../pen { column }
import ../tables { Element, Table }
import ./fitted_text { broken_line, filled, fitted, fitted_joins }
import ./grids { Heading }
import ./named_text { barred_text, entries_of, name_of, names_of, title_of, widest }
import ./pasting { first_rows, shown }
import ./report_text { row_text, rows_text, table_text }
import ./words { has_whole_lines }
import ./written { suits }

// No word is lost, repeated, moved, split or joined to another.
pub proof fn fitting_keeps_words(text: [u8], width: Int?) {
  decreases text.size
  claim fitted(text, width).word_list() == text.word_list()

  if width is some(given) and text.find('\n') is some(end) {
    (line, rest) = (text[..end], text[end + 1..])
    fitting_keeps_words(rest, width)
    line_keeps_words(line, given)
    space_parts_words(line, '\n', rest)
  }
}

proof fn line_keeps_words(line: [u8], width: Int) {
  claim broken_line(line, width).word_list() == line.word_list()

  all = line.word_list()
  if all.size > 0 {
    indent = line[..line.skip(0, " ")]
    indented_word(indent, all[0])
    filling_keeps_words(indent + all[0], all[1..], width)
  }
}

proof fn filling_keeps_words(line: [u8], rest: [List<u8>], width: Int) {
  require every word in rest { is_one_word(word) }
  decreases rest.size
  claim filled(line, rest, width).word_list() == line.word_list() + rest

  if rest.first() is some(word) {
    indented_word([], word)
    filling_keeps_words(line + " " + word, rest[1..], width)
    filling_keeps_words("      " + word, rest[1..], width)
  }
}

spec fn is_one_word(word: [u8]) -> Bool {
  word.size > 0 and every byte in word { not byte.is_space() }
}

proof fn indented_word(indent: [u8], word: [u8]) {
  require is_one_word(word), every byte in indent { byte == ' ' }
  claim (indent + word).word_list() == [word]
}

proof fn space_parts_words(left: [u8], space: u8, right: [u8]) {
  require space.is_space()
  claim (left + [space] + right).word_list() == left.word_list() + right.word_list()
}

// Nothing runs off the page but a representative, or a word that has a line to itself.
pub proof fn broken_line_fits(line: [u8], width: Int) {
  require not line.has('\n'), not line.starts_with("    ")
  claim every part in broken_line(line, width).parts('\n') { fits(part, width) }

  all = line.word_list()
  if all.size > 0 {
    indent = line[..line.skip(0, " ")]
    indented_word(indent, all[0])
    filling_fits(indent + all[0], all[1..], width)
  }
}

spec fn fits(line: [u8], width: Int) -> Bool {
  line.char_count() <= width or line.word_list().size <= 1
}

proof fn filling_fits(line: [u8], rest: [List<u8>], width: Int) {
  require not line.has('\n'), fits(line, width), every word in rest { is_one_word(word) }
  decreases rest.size
  claim every part in filled(line, rest, width).parts('\n') { fits(part, width) }

  if rest.first() is some(word) {
    if (line + " " + word).char_count() <= width {
      filling_fits(line + " " + word, rest[1..], width)
    } else {
      filling_fits("      " + word, rest[1..], width)
    }
  }
}

// A representative is printed as it is, whatever comes before and after it. So what pasting.stet
// shows of it holds at any width.
pub proof fn representative_stays_whole(
  before: [u8],
  heading: Heading?,
  heads_all: Bool,
  table: Table,
  after: [u8],
  width: Int?,
) {
  spec text = table_text(heading, heads_all, table)

  require has_whole_lines(before), if heading is some(given) { suits(given, table.order) }

  claim fitted(before + text + after, width) == fitted(before, width) + text + fitted(after, width)

  if heading is none { pasting.numbers_suit(table) }
  plain_rows_stay(table, table.order, width)
  headed_rows_stay(heading, table, table.order, width)
  fitted_joins(before, text + after, width)
}

spec fn stays(text: [u8], width: Int?) -> Bool {
  has_whole_lines(text) and fitted(text, width) == text
}

proof fn plain_rows_stay(table: Table, count: Int, width: Int?) {
  require 0 <= count <= table.order
  decreases count
  claim stays(rows_text(table, count), width)

  if count > 0 {
    (x, n) = (count - 1, table.order)
    (row, digits) = (table.products[x * n..x * n + n], decimal(n - 1).size)
    plain_rows_stay(table, x, width)
    columns_are_indented(row, digits)
    indented_line_stays("   " + row.flat_map(product => column(product, digits)), width)
    fitted_joins(rows_text(table, x), row_text(row, digits), width)
  }
}

proof fn columns_are_indented(row: [Element], digits: Int) {
  spec text = row.flat_map(product => column(product, digits))

  require every product in row { decimal(product).size <= digits }
  decreases row.size

  claim not text.has('\n') and (row.size == 0 or text.first() == ' ')

  if row.size > 0 { columns_are_indented(row[..row.size - 1], digits) }
}

proof fn headed_rows_stay(heading: Heading?, table: Table, count: Int, width: Int?) {
  require suits(shown(heading, table), table.order), 0 <= count <= table.order
  decreases count
  claim stays(first_rows(heading, table, count), width)

  (title, names) = (title_of(heading), names_of(heading, table.order))
  cell_width = widest(names)
  first_width = max(title.char_count(), cell_width)
  if count == 0 {
    barred_line_stays(title, first_width, names, cell_width, width)
  } else {
    x = count - 1
    (name, entries) = (name_of(heading, x), entries_of(heading, table, x))
    (before, line) =
      (first_rows(heading, table, x), barred_text(name, first_width, entries, cell_width))
    headed_rows_stay(heading, table, x, width)
    pasting.adds_row(heading, table, x)
    barred_line_stays(name, first_width, entries, cell_width, width)
    prove first_rows(heading, table, count) == before + line
    fitted_joins(before, line, width)
  }
}

proof fn barred_line_stays(
  first: [u8],
  first_width: Int,
  cells: [List<u8>],
  cell_width: Int,
  width: Int?,
) {
  require not first.has('\n'), every cell in cells { written.is_word(cell) }
  claim stays(barred_text(first, first_width, cells, cell_width), width)

  pasting.cells_are_words(cells, cell_width)
}

proof fn indented_line_stays(line: [u8], width: Int?) {
  require line.starts_with("    "), not line.has('\n')
  claim stays(line + "\n", width)
}
