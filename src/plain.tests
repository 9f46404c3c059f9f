// The plain way to read tables, which the fast one is compared with.
import ./input { Input, Mistake, Problem }
import ./tables { Element, Order, Table }

// Returns each table, with the line of its first row.
pub fn plain_parse(text: [u8]) -> List<(Int, Table)> {
  var found = List<(Int, Table)>(), products = List<Element>(), order: Order = 1, first_line = 0
  lines = (text.strip_prefix([0xef, 0xbb, 0xbf]) else text).split('\n').list() + [text[..0]]
  for i, line in lines {
    if line.trim_end().has('\r') { fail Mistake { line: i + 1, problem: :stray_return } }
    (row, comment) = line.cut('#')
    words = row.words().list()
    if words.is_empty() {
      if comment is not none or products.is_empty() { continue }
      rows = products.size / order
      if rows < order {
        fail Mistake { line: first_line, problem: :missing_rows(order, rows) }
      }

      found.push((first_line, Table { order, products: products.take() }))
      continue
    }

    if products.is_empty() {
      first_line = i + 1
      order = Order.of(words.size) else fail Mistake { line: i + 1, problem: :too_many_elements }
    }

    add_row(edit products, order, words) catch problem { fail Mistake { line: i + 1, problem } }
  }

  found
}

fn add_row(edit products: List<Element>, order: Order, words: [[u8]]) {
  if products.size == order * order { fail Problem.extra_row(order) }
  for i, word in words {
    number = word.parse_digits(10) else order
    if number >= order { fail Problem.bad_entry(order, i + 1) }
    products.push(Element(number))
  }

  if words.size != order { fail Problem.wrong_row_size(order, words.size) }
}

// Returns what the fast reader has read, in the same form.
pub fn tables_of(given: Input) -> List<(Int, Table)> {
  var all = copy given.large
  for i, table in given.small { all.push((given.small_indexes[i], table.widen())) }
  for (index, table) in given.medium { all.push((index, table.widen())) }
  all.sort_by(((index, _)) => index)
  expect all.map(((index, _)) => index) == List.filled_by(given.lines.size, i => i)
  all.map(((index, table)) => (given.lines[index], copy table))
}
