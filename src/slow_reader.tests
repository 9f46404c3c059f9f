// The slow, obvious way to read tables, which the fast one is compared with.
import ./input { Input }
import ./mistakes { Mistake, Problem }
import ./tables { Element, Order, Table }

// Returns each table, with its first line.
pub fn parse(text: [u8]) -> List<(Int, Table)> {
  var found = List<(Int, Table)>(), paragraph = List<(Int, [u8])>()
  lines = (text.strip_prefix([0xef, 0xbb, 0xbf]) else text).split('\n').list() + [text[..0]]
  for i, line in lines {
    if line.trim_end().has('\r') {
      if not paragraph.is_empty() { _ = read_rows(paragraph) }
      fail Mistake { line: i + 1, problem: :stray_return }
    }

    (row, comment) = line.cut('#')
    if paragraph.is_empty() and row.has('|') and comment is some(rest) and rest.trim().is_empty() {
      fail Mistake { line: i + 1, problem: :empty_heading_comment }
    }

    if not row.trim().is_empty() {
      paragraph.push((i + 1, row))
    } else if comment is none and not paragraph.is_empty() {
      found.push((paragraph[0].0, read_table(paragraph)))
      paragraph.clear()
    }
  }

  found
}

// A paragraph has a table's lines, each with its number and without its comment.
fn read_table(paragraph: [(Int, [u8])]) -> Table {
  (line, first) = paragraph[0]
  rows = read_rows(paragraph)
  if rows.find_where(row => row.is_empty()) is some(x) {
    names = first.cut('|').1 else fail Mistake { line, problem: :missing_rows(rows.size, x) }
    fail Mistake { line, problem: :missing_named_row(names.words().list()[x]) }
  }

  Table { order: rows.size, products: rows.flatten() }
}

// A row that's missing is empty.
fn read_rows(paragraph: [(Int, [u8])]) -> List<List<Element>> {
  (first_line, first) = paragraph[0]
  if first.has('|') { return read_headed_rows(paragraph) }
  order = Order.of(first.words().count())
    else fail Mistake { line: first_line, problem: :too_many_elements }
  var products = List<Element>()
  for (line, row) in paragraph {
    if row.has('|') and products.size < order * order { fail Mistake { line, problem: :stray_bar } }
    add_row(edit products, order, row.words().list()) catch problem {
      fail Mistake { line, problem }
    }
  }

  List.filled_by(order, x => copy (products.slice(x * order, x * order + order) else products[..0]))
}

fn read_headed_rows(paragraph: [(Int, [u8])]) -> List<List<Element>> {
  var names = List<[u8]>(), rows = List<List<Element>>()
  for i, (line, row) in paragraph {
    if row.words().all(word => word.all(byte => "-+".has(byte))) {
      if i == 1 { continue }
      fail Mistake { line, problem: :misplaced_ruling }
    }

    if not row.has('|') { fail Mistake { line, problem: :missing_bar } }
    [left, right] = row.split('|').list() else fail Mistake { line, problem: :second_bar }
    (before, after) = (left.words().list(), right.words().list())
    if i == 0 {
      check_heading(before, after) catch problem { fail Mistake { line, problem } }

      names = after
      rows = names.map(_ => List<Element>())
    } else {
      add_headed_row(edit rows, names, before, after) catch problem {
        fail Mistake { line, problem }
      }
    }
  }

  rows
}

fn check_heading(titles: [[u8]], names: [[u8]]) {
  if titles.size > 1 { fail Problem.long_title }
  for title in titles { check_name(title) }
  for x, name in names {
    if x == 65_536 { fail Problem.too_many_elements }
    check_name(name)
    if names[..x].has(name) { fail Problem.repeated_name(name) }
  }

  if names.is_empty() { fail Problem.no_names }
}

fn check_name(word: [u8]) {
  has_control = word.any(byte => byte < ' ' or byte == 0x7f)
    or List.filled_by(32, k => [0xc2, u8(0x80 + k)]).any(control => word.contains(control))
  if word.utf8() is none or word.contains("->") or has_control { fail Problem.bad_name(word) }
}

fn add_headed_row(edit rows: [List<Element>], names: [[u8]], before: [[u8]], entries: [[u8]]) {
  [name] = before else fail Problem.no_row_name
  x = names.find(name) else fail Problem.unknown_name(name)
  if not rows[x].is_empty() { fail Problem.repeated_row(name) }
  for entry in entries {
    rows[x].push(Element(names.find(entry) else fail Problem.unknown_name(entry)))
  }

  if entries.size != names.size { fail Problem.wrong_named_row_size(names.size, entries.size) }
}

fn add_row(edit products: List<Element>, order: Order, words: [[u8]]) {
  if products.size == order * order { fail Problem.extra_row(order) }
  for i, word in words {
    number = word.parse_digits(10) else order
    if number >= order { fail Problem.bad_entry(order, i + 1) }
    products.push(Element(number))
  }

  if words.size != order { fail Problem.wrong_row_size(order, words.size) }
}

// Returns what the fast reader has read, in the same form.
pub fn tables_of(given: Input) -> List<(Int, Table)> {
  var all = copy given.large
  for i, table in given.small { all.push((given.small_indexes[i], table.widen())) }
  for (index, table) in given.medium { all.push((index, table.widen())) }
  all.sort_by(((index, _)) => index)
  expect all.map(((index, _)) => index) == List.filled_by(given.lines.size, i => i)
  all.map(((index, table)) => (given.lines[index], copy table))
}
