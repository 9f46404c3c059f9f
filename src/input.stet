// Reads tables from text. A table is n lines of n numbers, each from 0 to n - 1. Blank lines
// separate the tables, and # starts a comment.
import ./tables { Element, Order, Table }

// lines[i] is the line that has the first row of tables[i].
pub data Input { tables: List<Table>, lines: List<Int> }

pub data Mistake { line: Int, problem: Problem }

pub type Problem =
  | too_many_elements
  | wrong_row_size(order: Order, size: Int)
  | bad_entry(order: Order, column: Int)
  | missing_rows(order: Order, rows: Int)
  | extra_row(order: Order)

pub fn Mistake.message(self) -> Text {
  "line {@line}: " + match @problem {
    :too_many_elements => "a table can have at most {tables.max_order.with_commas()} elements"
    :wrong_row_size(order, size) =>
      "this row has {size.with_noun("entry", "entries")}, but the table's first row has {order}"
    :bad_entry(order, column) => "entry {column} isn't a number from 0 to {order - 1}"
    :missing_rows(order, rows) => "this table has {order} columns, but only {count_rows(rows)}"
    :extra_row(order) => "expected a blank line, since the table above has its {count_rows(order)}"
  }
}

fn count_rows(rows: Int) -> Text { rows.with_noun("row", "rows") }

// A table whose rows are being read. Its first row sets its order.
type Draft { first_line: Int, order: Order, products: List<Element> }

pub type Parser { input: Input, draft: Draft?, line_number: Int }

pub fn Parser.new() -> Parser {
  Parser { input: Input { tables: [], lines: [] }, draft: none, line_number: 0 }
}

pub fn Parser.add_line(edit self, line: [u8]) {
  @line_number += 1
  (row, comment) = line.cut('#')
  if row.trim_start().is_empty() {
    if comment is none { @end_table() }
    return
  }

  if @draft is none {
    order = Order.of(row.words().count())
      else fail Mistake { line: @line_number, problem: :too_many_elements }
    @draft = Draft { first_line: @line_number, order, products: [] }
  }

  if edit @draft is some(draft) {
    draft.add_row(row) catch problem { fail Mistake { line: @line_number, problem } }
  }
}

pub fn Parser.finish(take self) -> Input {
  @end_table()
  @input
}

fn Parser.end_table(edit self) {
  draft = @draft.take() else return
  order = draft.order
  rows = draft.products.size / order
  if rows < order {
    fail Mistake { line: draft.first_line, problem: :missing_rows(order, rows) }
  }

  @input.lines.push(draft.first_line)

  // allow(slow-guard): one more pass over the products costs little beside parsing them.
  @input.tables.push(Table { order, products: draft.products })
}

fn Draft.add_row(edit self, row: [u8]) {
  if @products.size == @order * @order { fail Problem.extra_row(@order) }
  var size = 0
  for word in row.words() {
    size += 1
    if word.parse_digits(10) is some(number) and number < @order {
      @products.push(Element(number))
    } else {
      fail Problem.bad_entry(@order, size)
    }
  }

  if size != @order { fail Problem.wrong_row_size(@order, size) }
}
