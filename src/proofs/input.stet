// Why reading a table's tokens all at once is the same as reading them a row at a time.
part of input

// Whether the tokens start with the rows of this table, each followed by the end of its line.
spec fn starts_with_rows(all: [u8], table: Table) -> Bool {
  opaque

  table.order <= medium.max_order and every x in 0..table.order { has_row(all, table, x) }
}

spec fn has_row(all: [u8], table: Table, x: Int) -> Bool {
  n = table.order
  0 <= x < n
    and all.get(x * (n + 1) + n) == end_of_line
    and every y in 0..n { all[x * (n + 1) + y] == table.products[x * n + y] }
}

// Whether each token that isn't other_word is this word.
spec fn are_words(all: [u8], known: [Word]) -> Bool {
  known.size <= all.size and every at, word in known {
    if all[at] == other_word {
      word is :number(_)
    } else {
      tokens.is_token_of(word, all[at], List<u32>(), 0)
    }
  }
}

proof fn lexer_has_words(lexer: Lexer) {
  claim are_words(lexer.tokens, lexer.words) and lexer.words.size == lexer.size
}

// Whether none of these tokens has a value or a text that the lexer keeps elsewhere.
spec fn stand_alone(all: [u8], from: Int, to: Int) -> Bool {
  0 <= from <= to <= all.size
    and every at in from..to { all[at] != other_word and all[at] != barred_line }
}

// The reading that's between tables, after these entries and this many lines.
spec fn between_tables(entries: [Entry], line_count: Int) -> Reading {
  Reading { entries, line_count }
}

proof fn reads_whole_table(
  start: Reading,
  all: [u8],
  known: [Word],
  at: Int,
  table: Table,
  entries: [Entry],
  line: Int,
) {
  spec n = table.order
  spec blank_line = at + n * (n + 1)

  require are_words(all, known), 0 <= at, blank_line < known.size, all[blank_line] == end_of_line
  require starts_with_rows(all[at..], table),
    read_on(start, known[..at]) == between_tables(entries, line)

  claim read_on(start, known[..blank_line + 1])
    == between_tables(entries + [entry_of(line + 1, none, table)], line + n + 1)
  claim stand_alone(all, at, blank_line + 1)

  reads_rows(start, all, known, at, table, entries, line, table.order)
}

spec fn after_rows(entries: [Entry], line: Int, table: Table, count: Int) -> Reading {
  require 0 <= count <= table.order

  if count == 0 { return between_tables(entries, line) }
  draft = Entry { line: line + 1, products: format.numbers(table.products)[..count * table.order] }
  Reading { entries, line_count: line + count, draft, order: table.order }
}

proof fn reads_rows(
  start: Reading,
  all: [u8],
  known: [Word],
  at: Int,
  table: Table,
  entries: [Entry],
  line: Int,
  count: Int,
) {
  spec n = table.order

  require are_words(all, known), 0 <= at, at + n * (n + 1) < known.size, 0 <= count <= n
  require starts_with_rows(all[at..], table),
    read_on(start, known[..at]) == between_tables(entries, line)
  decreases count

  claim at + count * (n + 1) < known.size
  claim read_on(start, known[..at + count * (n + 1)]) == after_rows(entries, line, table, count)
  claim stand_alone(all, at, at + count * (n + 1))

  if count > 0 {
    (x, order) = (count - 1, table.order)
    from = at + x * (order + 1)
    reads_rows(start, all, known, at, table, entries, line, x)
    row_has_words(all, known, at, table, x)
    format.reads_numbers(start, known, from, from + order)
    adds_row(entries, line, table, x)
  }
}

proof fn row_has_words(all: [u8], known: [Word], at: Int, table: Table, x: Int) {
  spec n = table.order
  spec from = at + x * (n + 1)

  require are_words(all, known),
    0 <= at,
    at + n * (n + 1) < known.size,
    n <= medium.max_order,
    has_row(all[at..], table, x)

  claim 0 <= from
    and from + n < known.size
    and known[from + n] == Word.line_end
    and stand_alone(all, from, from + n + 1)
  claim values(known[from..from + n]) == format.numbers(table.products)[x * n..x * n + n]
  claim every k in from..from + n { known[k] is :number(_) }
}

proof fn adds_row(entries: [Entry], line: Int, table: Table, x: Int) {
  spec n = table.order

  require 0 <= x < n

  claim format.add_row(
    Reading { ..after_rows(entries, line, table, x), line_count: line + x + 1 },
    format.numbers(table.products)[x * n..x * n + n],
  ) == after_rows(entries, line, table, x + 1)
}

spec fn Parser.reading(self) -> Reading {
  so_far = between_tables(@taken + @input.entries(), @line_number)
  match @draft {
    none => so_far
    some(:plain(draft)) => Reading {
      ..so_far,
      order: draft.order,
      draft: Entry { line: draft.first_line, products: format.numbers(draft.products) },
    }
    some(:headed(line, draft)) => Reading {
      ..so_far,
      order: draft.grid().rows.size,
      draft: Entry { line, products: [] },
      grid: draft.grid(),
    }
  }
}

spec fn Parser.has_same_text(self, before: Parser) -> Bool {
  @text == before.text
    and @starts_input == before.starts_input
    and @taken == before.taken
    and @lexer.unfinished == before.lexer.unfinished
    and @lexer.is_at_start == before.lexer.is_at_start
}

spec fn Parser.has_same_words(self, before: Parser) -> Bool {
  @has_same_text(before) and identical(@lexer, before.lexer)
}

spec fn has_numbers(known: [Int], row: [u8], others: [u32]) -> Bool {
  known.size == row.size and every k, token in row {
    tokens.is_token_of(Word.number(known[k]), token, others, row[..k].count_of(other_word))
  }
}

proof fn mistake_is_first(start: Reading, known: [Word], end: Int) {
  require 0 <= end <= known.size
  claim if read_on(start, known[..end]).mistake_line is not none {
    read_on(start, known) == read_on(start, known[..end])
  }

  claim read_on(start, known) == read_on(read_on(start, known[..end]), known[end..])
}

proof fn ends_last_line(text: [u8], is_at_start: Bool) {
  spec last = words.unfinished_line(text)
  claim words_of(format.with_newline(text), is_at_start)
    == words_of(text, is_at_start)
      + if last == [] { [] } else { words_of(last + "\n", is_at_start and not text.has('\n')) }

  words.words_join(text, "\n", is_at_start)
  words.leaves_nothing_unfinished(text)
}

spec fn is_layout(layout: Layout, order: Int) -> Bool {
  1 <= order <= small.max_order
    and (every k in 0..64 {
      (layout.cells >> k & 1 == 1) == (k / 8 < order and k % 8 < order)
    })
    and (every k in 0..64 { layout.sources[k] == k / 8 % 4 * (order + 1) + k % 8 })
    and every x in 0..order {
      layout.line_ends[x / 4] >> (x % 4 * (order + 1) + order) & 1 == 1
    }
}

proof fn layout_is_right(order: Int) {
  require 1 <= order <= small.max_order
  claim is_layout(layouts[order], order)
}

proof fn small_has_rows(
  from: [u8],
  layout: Layout,
  top: Bytes64,
  bottom: Bytes64,
  entries: Bytes64,
  table: Small,
) {
  spec n = Int(table.order)

  require is_layout(layout, n),
    every k in 0..64 {
      from.get(k) == top[k] and from.get(4 * (n + 1) + k) == bottom[k]
    }

  require every k in 0..64 {
    entries[k] == (if k < 32 { top } else { bottom })[layout.sources[k] % 64]
  }

  require every k in 0..64 {
    if k / 8 < n and k % 8 < n { table.cells[k] == entries[k] }
  }

  require every k in 0..64 {
    if layout.line_ends[0] >> k & 1 == 1 { top[k] == end_of_line }
  }

  require every k in 0..64 {
    if layout.line_ends[1] >> k & 1 == 1 { bottom[k] == end_of_line }
  }

  claim starts_with_rows(from, table.table())

  order = Int(table.order)
  prove every x in 0..order { from.get(x * (order + 1) + order) == end_of_line }
  prove every x in 0..order {
    every y in 0..order { from.get(x * (order + 1) + y) == table.cells[x * 8 + y] }
  }
}

// How many others and barred lines come before the end of a line, and which of them it ends with.
proof fn passes_line(lexer: Lexer, at: Int, size: Int) {
  spec (all, end) = (lexer.tokens, at + size)

  require 0 <= at <= end < lexer.size, lexer.words[end] is not :number(_)
  require every k in at..end { lexer.words[k] is :number(_) }

  claim all[..end + 1].count_of(other_word)
    == all[..at].count_of(other_word) + all[at..end].count_of(other_word)
  claim all[..end + 1].count_of(barred_line)
    == all[..at].count_of(barred_line) + Int(all[end] == barred_line)
  claim if all[end] == barred_line {
    lexer.barred.get(all[..at].count_of(barred_line)) is some(line)
      and lexer.words[end] == line.word()
  }

  lexer_has_words(lexer)
  prove lexer.tokens[at..at + size].count_of(barred_line) == 0
}
