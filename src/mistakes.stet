// Every mistake that the input can have, and its message.
import ./tables { Order }

pub data Mistake { line: Int, problem: Problem }

pub type Problem =
  // In any table.
  | stray_return
  | too_many_elements

  // In a plain table.
  | wrong_row_size(order: Order, size: Int)
  | bad_entry(order: Order, column: Int)
  | missing_rows(order: Order, rows: Int)
  | extra_row(order: Order)
  | stray_bar

  // In a heading.
  | empty_heading_comment
  | long_title
  | no_names
  | bad_name(List<u8>)
  | repeated_name(List<u8>)

  // In a headed table's lines.
  | second_bar
  | missing_bar
  | misplaced_ruling
  | no_row_name
  | unknown_name(List<u8>)
  | repeated_row(List<u8>)
  | wrong_named_row_size(order: Order, size: Int)
  | missing_named_row(List<u8>)

pub fn Mistake.message(self) -> Text { "line {@line}: " + @problem.message() }

pub fn Problem.message(self) -> Text {
  match self {
    :stray_return => "this line goes on after a carriage return, but lines must end in newlines"
    :too_many_elements => "a table can have at most {tables.max_order.with_commas()} elements"

    :wrong_row_size(order, size) =>
      "this row has {count_entries(size)}, but the table's first row has {order}"
    :bad_entry(order, column) => "entry {column} isn't a number from 0 to {order - 1}"
    :missing_rows(order, rows) => "this table has {order} columns, but only {count_rows(rows)}"
    :extra_row(order) => "expected a blank line, since the table above has its {count_rows(order)}"
    :stray_bar => "this line has a bar, but its table's first line has none"

    :empty_heading_comment => `a name can't have "#", and a heading can't end in an empty comment`
    :long_title => "a title can only be one word"
    :no_names => "this heading has no names after its bar"
    :bad_name(word) =>
      "{quoted(word)} can't be a name or title: those are UTF-8, with no -> or control character"
    :repeated_name(name) => "{quoted(name)} is in the heading twice"

    :second_bar => "this line has more than one bar"
    :missing_bar => "this row has no bar, but its table has a heading"
    :misplaced_ruling => "a table can have only one ruling, between its heading and its first row"
    :no_row_name => "a row needs exactly one name before its bar"
    :unknown_name(name) => "{quoted(name)} isn't in the heading"
    :repeated_row(name) => "{quoted(name)} already has a row"
    :wrong_named_row_size(order, size) =>
      "this row has {count_entries(size)}, but the heading has {order.with_noun("name", "names")}"
    :missing_named_row(name) => "this table has no row for {quoted(name)}"
  }
}

fn count_entries(entries: Int) -> Text { entries.with_noun("entry", "entries") }

fn count_rows(rows: Int) -> Text { rows.with_noun("row", "rows") }

fn quoted(word: [u8]) -> Text { "\"{word.utf8_lossy()}\"" }
