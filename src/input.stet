// Reads tables from text. A table is n lines of n numbers, each from 0 to n - 1. Blank lines
// separate the tables, and # starts a comment.
import ./medium { Medium }
import ./small { Small }
import ./tables { Element, Order, Table }

// lines[i] is the line that has the first row of the table whose index is i. The tables are sorted
// into tiers by their order, and each is kept with its index.
pub data Input {
  lines: List<Int> = [],
  small: List<Small> = [],
  small_indexes: List<Int> = [],
  medium: List<(Int, Medium)> = [],
  large: List<(Int, Table)> = [],
}

fn Input.add(edit self, line: Int, take table: Table) {
  if table.order <= small.max_order {
    @small_indexes.push(@lines.size)
    @small.push(Small.of(table))
  } else if table.order <= medium.max_order {
    @medium.push((@lines.size, Medium.of(table)))
  } else {
    @large.push((@lines.size, table))
  }

  @lines.push(line)
}

pub data Mistake { line: Int, problem: Problem }

pub type Problem =
  | too_many_elements
  | wrong_row_size(order: Order, size: Int)
  | bad_entry(order: Order, column: Int)
  | missing_rows(order: Order, rows: Int)
  | extra_row(order: Order)

pub fn Mistake.message(self) -> Text {
  "line {@line}: " + match @problem {
    :too_many_elements => "a table can have at most {tables.max_order.with_commas()} elements"
    :wrong_row_size(order, size) =>
      "this row has {size.with_noun("entry", "entries")}, but the table's first row has {order}"
    :bad_entry(order, column) => "entry {column} isn't a number from 0 to {order - 1}"
    :missing_rows(order, rows) => "this table has {order} columns, but only {count_rows(rows)}"
    :extra_row(order) => "expected a blank line, since the table above has its {count_rows(order)}"
  }
}

fn count_rows(rows: Int) -> Text { rows.with_noun("row", "rows") }

// A table whose rows are being read. Its first row sets its order.
type Draft { first_line: Int, order: Order, products: List<Element> }

const byte_order_mark: [u8] = [0xef, 0xbb, 0xbf]

pub type Parser {
  input: Input = Input {},
  draft: Draft? = none,

  // The start of a line whose end hasn't arrived yet.
  unfinished: List<u8> = [],
  line_number: Int = 0,
  is_at_start: Bool,
}

// `is_at_start` is false for a piece of a file that has other pieces before it.
pub fn Parser.new(is_at_start: Bool) -> Parser { Parser { is_at_start } }

// Reads the next part of the text, which may be cut anywhere.
pub fn Parser.add(edit self, text: [u8]) {
  var at = 0
  while text[at..].find('\n') is some(size) {
    @end_line(text[at..at + size])
    at += size + 1
  }

  @unfinished.extend(text[at..])
}

// Returns the tables that have been finished since the last call.
pub fn Parser.take_input(edit self) -> Input { replace(edit @input, Input {}) }

// Ends the text, and returns how many lines it had.
pub fn Parser.finish(edit self) -> Int {
  if not @unfinished.is_empty() { @end_line([]) }
  @end_table()
  @line_number
}

fn Parser.end_line(edit self, rest: [u8]) {
  if @unfinished.is_empty() { return @add_line(rest) }
  @unfinished.extend(rest)
  @add_line(@unfinished.take())
}

fn Parser.add_line(edit self, whole_line: [u8]) {
  @line_number += 1
  may_have_mark = @is_at_start and @line_number == 1
  line = if may_have_mark {
    whole_line.strip_prefix(byte_order_mark) else whole_line
  } else {
    whole_line
  }

  (row, comment) = line.cut('#')
  if row.trim_start().is_empty() {
    if comment is none { @end_table() }
    return
  }

  if @draft is none {
    order = Order.of(row.words().count())
      else fail Mistake { line: @line_number, problem: :too_many_elements }
    @draft = Draft { first_line: @line_number, order, products: [] }
  }

  if edit @draft is some(draft) {
    draft.add_row(row) catch problem { fail Mistake { line: @line_number, problem } }
  }
}

fn Parser.end_table(edit self) {
  draft = @draft.take() else return
  order = draft.order
  rows = draft.products.size / order
  if rows < order {
    fail Mistake { line: draft.first_line, problem: :missing_rows(order, rows) }
  }

  // allow(slow-guard): one more pass over the products costs little beside parsing them.
  @input.add(draft.first_line, Table { order, products: draft.products })
}

fn Draft.add_row(edit self, row: [u8]) {
  if @products.size == @order * @order { fail Problem.extra_row(@order) }
  var size = 0
  for word in row.words() {
    size += 1
    if word.parse_digits(10) is some(number) and number < @order {
      @products.push(Element(number))
    } else {
      fail Problem.bad_entry(@order, size)
    }
  }

  if size != @order { fail Problem.wrong_row_size(@order, size) }
}
