// Reads a table that has a heading, and numbers its names from 0 in the heading's order.
import ./mistakes { Problem }
import ./spec/format { numbers }
import ./spec/grids { Grid, barred_of, heading_of }
import ./tables { Element, Table }

// `heading` is the table's first line. A row is empty until it's read, so a long heading alone
// takes little memory.
pub type HeadedDraft {
  pub readonly heading: List<u8>,
  elements: Map<List<u8>, Element>,
  rows: List<List<Element>>,
  takes_ruling: Bool = true,
}
  claim has_names(@elements, barred_of(@heading).after)
  claim every name in barred_of(@heading).after { not name.has('|') }
  claim @rows.size == barred_of(@heading).after.size and @rows.size > 0

// Whether the map takes just these names to their positions.
spec fn has_names(elements: Map<List<u8>, Element>, names: [List<u8>]) -> Bool {
  (every x, name in names { elements.get(name) is some(found) and found == x })
    and every name, x in elements { names.get(x) == name }
}

pub spec fn HeadedDraft.grid(self) -> Grid {
  Grid {
    heading: heading_of(barred_of(@heading)),
    rows: @rows.map(row => numbers(row)),
    takes_ruling: @takes_ruling,
  }
}

// Like a row, the heading is a line that has a bar, without its comment.
pub fn HeadedDraft.new(heading: [u8], has_empty_comment: Bool) -> HeadedDraft {
  claim if has_empty_comment {
    fails
  } else {
    grids.start(barred_of(heading)) == if succeeds { some(result.grid()) } else { none }
  }

  if has_empty_comment { fail Problem.empty_heading_comment }
  (before, after) = cut_at_bar(heading)
  titles = before.words().list()
  if titles.size > 1 { fail Problem.long_title }
  if titles.first() is some(title) and not is_name(title) { fail Problem.bad_name(title) }

  var elements = Map<List<u8>, Element>()
  names = after.words().list()
  for x, name in names {
    invariant elements.size == x and has_names(elements, barred_of(heading).after[..x])
    invariant x <= tables.max_order
      and every earlier in barred_of(heading).after[..x] { grids.is_name(earlier) }

    element = Element.of(x) else fail Problem.too_many_elements
    if not is_name(name) { fail Problem.bad_name(name) }
    if elements.has(name) { fail Problem.repeated_name(name) }
    elements[name] = element
  }

  if elements.is_empty() { fail Problem.no_names }
  rows = List.filled(elements.size, List<Element>())
  HeadedDraft { heading, elements, rows }
}

fn cut_at_bar(line: [u8]) -> ([u8], [u8]) {
  claim if succeeds {
    barred_of(line).before == result.0.word_list() and barred_of(line).after == result.1.word_list()
  }

  claim if fails {
    any word in barred_of(line).after { word.has('|') }
  }

  (before, rest) = line.cut('|')
  after = rest else panic("the line has a bar")
  proof bar_is_in_word(after)
  if after.has('|') { fail Problem.second_bar }
  (before, after)
}

proof fn bar_is_in_word(text: [u8]) {
  decreases text.size
  claim if text.has('|') {
    any word in text.word_list() { word.has('|') }
  }

  start = text.word_start(0)
  if start < text.size { bar_is_in_word(text[text.word_end(start + 1)..]) }
}

fn is_name(word: [u8]) -> Bool {
  claim result == grids.is_name(word)

  text = word.utf8() else return false
  for char in text.chars {
    if Int(char) is 0..=0x1f | 0x7f..=0x9f { return false }
  }

  not word.has('|') and not word.contains("->")
}

// A line of words that has no bar can only be the ruling.
pub fn HeadedDraft.add_unbarred(edit self, is_ruling: Bool) {
  claim succeeds == (is_ruling and (old self).grid().takes_ruling)
  claim @grid() == Grid { ..(old self).grid(), takes_ruling: false }

  takes_ruling = replace(edit @takes_ruling, false)
  if not is_ruling { fail Problem.missing_bar }
  if not takes_ruling { fail Problem.misplaced_ruling }
}

pub fn HeadedDraft.add_row(edit self, line: [u8]) {
  claim grids.with_row((old self).grid(), barred_of(line))
    == if succeeds { some(@grid()) } else { none }

  (before, after) = cut_at_bar(line)
  [name] = before.words().list() else fail Problem.no_row_name
  x = @element(name)
  if not @rows[x].is_empty() { fail Problem.repeated_row(name) }
  var row = List<Element>()
  row.reserve(@rows.size)
  spec (names, entries) = (@grid().heading.names, barred_of(line).after)
  for entry in after.words() {
    invariant row.size <= entries.size and _rest.remaining() == entries[row.size..]
    invariant every y, product in row { names.find(entries[y]) == Int(product) }

    row.push(@element(entry))
  }

  if row.size != @rows.size { fail Problem.wrong_named_row_size(@rows.size, row.size) }
  @rows[x] = row
  @takes_ruling = false
}

inline fn HeadedDraft.element(self, name: [u8]) -> Element {
  claim @grid().heading.names.find(name) == if succeeds { some(Int(result)) } else { none }

  @elements.get(name) else fail Problem.unknown_name(name)
}

pub fn HeadedDraft.table(self) -> Table {
  claim grids.products(@grid()) == if succeeds { some(numbers(result.products)) } else { none }

  if @rows.find_where(row => row.is_empty()) is some(x) {
    fail Problem.missing_named_row(@elements.keys()[x])
  }

  // allow(slow-guard): one more pass over the products costs little beside parsing them.
  Table { order: @rows.size, products: @rows.flatten() }
}
