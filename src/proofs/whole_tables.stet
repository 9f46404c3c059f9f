// Why reading a table's tokens all at once is the same as reading them a row at a time.
part of whole_tables

// Whether the tokens start with the rows of this table, each followed by the end of its line.
spec fn starts_with_rows(all: [u8], table: Table) -> Bool {
  opaque

  table.order <= medium.max_order and every x in 0..table.order { has_row(all, table, x) }
}

spec fn has_row(all: [u8], table: Table, x: Int) -> Bool {
  n = table.order
  0 <= x < n
    and all.get(x * (n + 1) + n) == end_of_line
    and every y in 0..n { all[x * (n + 1) + y] == table.products[x * n + y] }
}

// Whether none of these tokens has a value or a text that the lexer keeps elsewhere.
spec fn stand_alone(all: [u8], from: Int, to: Int) -> Bool {
  0 <= from <= to <= all.size
    and every at in from..to { all[at] != other_word and all[at] != barred_line }
}

proof fn reads_whole_table(
  start: Reading,
  all: [u8],
  known: [Word],
  at: Int,
  table: Table,
  entries: [Entry],
  line: Int,
) {
  spec n = table.order
  spec blank_line = at + n * (n + 1)

  require are_words(all, known), 0 <= at, blank_line < known.size, all[blank_line] == end_of_line
  require starts_with_rows(all[at..], table),
    read_on(start, known[..at]) == between_tables(entries, line)

  claim read_on(start, known[..blank_line + 1])
    == between_tables(entries + [entry_of(line + 1, none, table)], line + n + 1)
  claim stand_alone(all, at, blank_line + 1)

  reads_rows(start, all, known, at, table, entries, line, table.order)
}

spec fn after_rows(entries: [Entry], line: Int, table: Table, count: Int) -> Reading {
  require 0 <= count <= table.order

  if count == 0 { return between_tables(entries, line) }
  draft = Entry { line: line + 1, products: format.numbers(table.products)[..count * table.order] }
  Reading { entries, line_count: line + count, draft, order: table.order }
}

proof fn reads_rows(
  start: Reading,
  all: [u8],
  known: [Word],
  at: Int,
  table: Table,
  entries: [Entry],
  line: Int,
  count: Int,
) {
  spec n = table.order

  require are_words(all, known), 0 <= at, at + n * (n + 1) < known.size, 0 <= count <= n
  require starts_with_rows(all[at..], table),
    read_on(start, known[..at]) == between_tables(entries, line)
  decreases count

  claim at + count * (n + 1) < known.size
  claim read_on(start, known[..at + count * (n + 1)]) == after_rows(entries, line, table, count)
  claim stand_alone(all, at, at + count * (n + 1))

  if count > 0 {
    (x, order) = (count - 1, table.order)
    from = at + x * (order + 1)
    reads_rows(start, all, known, at, table, entries, line, x)
    row_has_words(all, known, at, table, x)
    format.reads_numbers(start, known, from, from + order)
    adds_row(entries, line, table, x)
  }
}

proof fn row_has_words(all: [u8], known: [Word], at: Int, table: Table, x: Int) {
  spec n = table.order
  spec from = at + x * (n + 1)

  require are_words(all, known),
    0 <= at,
    at + n * (n + 1) < known.size,
    n <= medium.max_order,
    has_row(all[at..], table, x)

  claim 0 <= from
    and from + n < known.size
    and known[from + n] == Word.line_end
    and stand_alone(all, from, from + n + 1)
  claim values(known[from..from + n]) == format.numbers(table.products)[x * n..x * n + n]
  claim every k in from..from + n { known[k] is :number(_) }
}

proof fn adds_row(entries: [Entry], line: Int, table: Table, x: Int) {
  spec n = table.order

  require 0 <= x < n

  claim format.add_row(
    Reading { ..after_rows(entries, line, table, x), line_count: line + x + 1 },
    format.numbers(table.products)[x * n..x * n + n],
  ) == after_rows(entries, line, table, x + 1)
}

spec fn is_layout(layout: Layout, order: Int) -> Bool {
  1 <= order <= small.max_order
    and (every k in 0..64 {
      (layout.cells >> k & 1 == 1) == (k / 8 < order and k % 8 < order)
    })
    and (every k in 0..64 { layout.sources[k] == k / 8 % 4 * (order + 1) + k % 8 })
    and every x in 0..order {
      layout.line_ends[x / 4] >> (x % 4 * (order + 1) + order) & 1 == 1
    }
}

proof fn layout_is_right(order: Int) {
  require 1 <= order <= small.max_order
  claim is_layout(layouts[order], order)
}

proof fn small_has_rows(
  from: [u8],
  layout: Layout,
  top: Bytes64,
  bottom: Bytes64,
  entries: Bytes64,
  table: Small,
) {
  spec n = Int(table.order)

  require is_layout(layout, n),
    every k in 0..64 {
      from.get(k) == top[k] and from.get(4 * (n + 1) + k) == bottom[k]
    }

  require every k in 0..64 {
    entries[k] == (if k < 32 { top } else { bottom })[layout.sources[k] % 64]
  }

  require every k in 0..64 {
    if k / 8 < n and k % 8 < n { table.cells[k] == entries[k] }
  }

  require every k in 0..64 {
    if layout.line_ends[0] >> k & 1 == 1 { top[k] == end_of_line }
  }

  require every k in 0..64 {
    if layout.line_ends[1] >> k & 1 == 1 { bottom[k] == end_of_line }
  }

  claim starts_with_rows(from, table.table())

  order = Int(table.order)
  prove every x in 0..order { from.get(x * (order + 1) + order) == end_of_line }
  prove every x in 0..order {
    every y in 0..order { from.get(x * (order + 1) + y) == table.cells[x * 8 + y] }
  }
}
