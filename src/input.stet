// Reads tables from text. A table is n lines of n numbers, each from 0 to n - 1. Blank lines
// separate the tables, and # starts a comment.
import masks
import cpu/simd512
import ./medium { Medium, MediumOrder }
import ./small { Small, SmallOrder }
import ./tables { Element, Order, Table }
import ./tokens { Lexer, comment_line, end_of_line, other_word }
import ./vectors { Bytes64, bytes_by, load, look_up, matches }
import ./buckets

// lines[i] is the line that has the first row of tables[i]. The tables are sorted into tiers by
// their order, and each is kept with its index.
pub type Input {
  pub readonly tables: ProofOnly<List<Table>> = proof_only([]),
  pub readonly lines: List<Size> = [],
  pub readonly small: List<Small> = [],
  pub readonly small_indexes: List<Int> = [],
  pub readonly medium: List<(Int, Medium)> = [],
  pub readonly large: List<(Int, Table)> = [],
}
  claim @lines.size == @tables.size and @small.size == @small_indexes.size
  claim every i, table in @small { @tables.get(@small_indexes[i]) == table.table() }
  claim every entry in @medium { @tables.get(entry.0) == entry.1.table() }
  claim every entry in @large { @tables.get(entry.0) == entry.1 }
  claim buckets.is_rising(@small_indexes)
    and buckets.is_rising(indexes(@medium))
    and buckets.is_rising(indexes(@large))

  // Each table is in exactly one tier.
  claim every index: Int {
    @small_indexes.count_of(index)
        + indexes(@medium).count_of(index)
        + indexes(@large).count_of(index)
      == Int(0 <= index < @tables.size)
  }

pub spec fn indexes<T: Exact>(entries: [(Int, T)]) -> [Int] { entries.map(entry => entry.0) }

pub fn Input.new() -> Input {
  claim result.tables == []

  Input {}
}

// Whether this is the input `before` with one more table.
spec fn Input.has_added(self, before: Input, line: Int, table: Table) -> Bool {
  @tables == before.tables + [table] and @lines == before.lines + [line]
}

fn Input.add(edit self, line: Size, take table: Table) {
  claim @has_added(old self, line, table)

  if table.order <= small.max_order { return @add_small(line, Small.of(table)) }
  if table.order <= medium.max_order { return @add_medium(line, Medium.of(table)) }
  @tables = proof_only(@tables + [table])
  @large.push((@lines.size, table))
  @lines.push(line)
}

inline fn Input.add_small(edit self, line: Size, table: Small) {
  claim @has_added(old self, line, table.table())

  @tables = proof_only(@tables + [table.table()])
  @small.push(table)
  @small_indexes.push(@lines.size)
  @lines.push(line)
}

inline fn Input.add_medium(edit self, line: Size, take table: Medium) {
  claim @has_added(old self, line, table.table())

  @tables = proof_only(@tables + [table.table()])
  @medium.push((@lines.size, table))
  @lines.push(line)
}

pub data Mistake { line: Int, problem: Problem }

pub type Problem =
  | too_many_elements
  | wrong_row_size(order: Order, size: Int)
  | bad_entry(order: Order, column: Int)
  | missing_rows(order: Order, rows: Int)
  | extra_row(order: Order)

pub fn Mistake.message(self) -> Text {
  "line {@line}: " + match @problem {
    :too_many_elements => "a table can have at most {tables.max_order.with_commas()} elements"
    :wrong_row_size(order, size) =>
      "this row has {size.with_noun("entry", "entries")}, but the table's first row has {order}"
    :bad_entry(order, column) => "entry {column} isn't a number from 0 to {order - 1}"
    :missing_rows(order, rows) => "this table has {order} columns, but only {count_rows(rows)}"
    :extra_row(order) => "expected a blank line, since the table above has its {count_rows(order)}"
  }
}

fn count_rows(rows: Int) -> Text { rows.with_noun("row", "rows") }

// A table whose rows are being read. Its first row sets its order.
type Draft { first_line: Int, order: Order, products: List<Element> }

pub type Parser {
  lexer: Lexer,
  input: Input = Input {},
  draft: Draft? = none,
  line_number: Int = 0,
}

// `is_at_start` is false for a piece of a file that has other pieces before it.
pub fn Parser.new(is_at_start: Bool) -> Parser { Parser { lexer: Lexer.new(is_at_start) } }

// Reads the next part of the text, which may be cut anywhere. If more will come at once, the last
// few lines may wait for it, since a table is read faster when it's whole.
pub fn Parser.add(edit self, text: [u8], is_more_coming: Bool) {
  @lexer.add(text)
  @read_tokens(if is_more_coming { most_medium_tokens } else { 0 })
}

const most_medium_tokens = medium.max_order * (medium.max_order + 1) + 1

// Returns the tables that have been finished since the last call.
pub fn Parser.take_input(edit self) -> Input { replace(edit @input, Input {}) }

// Ends the text, and returns how many lines it had.
pub fn Parser.finish(edit self) -> Int {
  @lexer.finish()
  @read_tokens(0)
  @end_table()
  @line_number
}

fn Parser.read_tokens(edit self, may_leave: Int) {
  var at = 0, others_taken = 0
  loop {
    if @draft is none {
      at = @input.add_whole_tables(@lexer.tokens, at, @lexer.size, edit @line_number)
      if @lexer.size - at < may_leave { break }
    }

    size = @lexer.tokens[at..@lexer.size].find_where(
      token => token is tokens.end_of_line | tokens.comment_line
    ) else break
    @line_number += 1
    if size > 0 {
      others_taken += @add_row(at, size, others_taken)
    } else if @lexer.tokens[at] == end_of_line {
      @end_table()
    }

    at += size + 1
  }

  @lexer.discard(at)
}

// Reads the row of `size` tokens at `at`, and returns how many of the lexer's others it took.
fn Parser.add_row(edit self, at: Int, size: Int, others_taken: Int) -> Int {
  if @draft is none {
    order = Order.of(size) else fail Mistake { line: @line_number, problem: :too_many_elements }
    @draft = Draft { first_line: @line_number, order, products: [] }
  }

  edit draft = @draft else panic("a row always has a draft")
  draft.add_row(@lexer.tokens[at..at + size], @lexer.others[others_taken..]) catch problem {
    fail Mistake { line: @line_number, problem }
  }
}

fn Parser.end_table(edit self) {
  draft = @draft.take() else return
  order = draft.order
  rows = draft.products.size / order
  if rows < order {
    fail Mistake { line: draft.first_line, problem: :missing_rows(order, rows) }
  }

  // allow(slow-guard): one more pass over the products costs little beside parsing them.
  @input.add(draft.first_line, Table { order, products: draft.products })
}

// Returns how many of the others it took.
fn Draft.add_row(edit self, row: [u8], others: [u32]) -> Int {
  if @products.size == @order * @order { fail Problem.extra_row(@order) }
  var taken = 0
  for column, token in row {
    number = if token == other_word { Int(others[taken]) } else { Int(token) }
    taken += Int(token == other_word)
    if number >= @order { fail Problem.bad_entry(@order, column + 1) }
    @products.push(Element(number))
  }

  if row.size != @order { fail Problem.wrong_row_size(@order, row.size) }
  taken
}

// Reads small and medium tables from tokens[start..end], a row or more at a time. Stops at the
// first that's cut off, or has a mistake or anything else unusual, and returns where that starts.
simd fn Input.add_whole_tables(
  edit self,
  all: [u8],
  start: Int,
  end: Int,
  edit line_number: Int,
) -> Int {
  simd512.enable()
  var at = start, line = line_number
  while at < end {
    first_tokens = load(all, at)
    order = masks.bitmask_x64(k => first_tokens[k] >= end_of_line).trailing_zeros()
    if order == 0 {
      if all[at] == other_word { break }
      at += 1
      line += 1
      continue
    }

    blank_line = at + order * (order + 1)
    if blank_line >= end or all[blank_line] != end_of_line { break }
    if order <= small.max_order {
      @add_small(line + 1, whole_small(all[at..], order) else break)
    } else {
      @add_medium(line + 1, whole_medium(all[at..], order) else break)
    }

    at = blank_line + 1
    line += order + 1
  }

  line_number = line
  at
}

// A small table's tokens are loaded in two halves of four rows. `sources` says where each cell is
// in its half, `cells` which lanes aren't padding, and `line_ends` where each half's rows end.
data Layout { sources: Bytes64, cells: u64, line_ends: [u64; 2] }

const layouts: List<Layout> = List.filled_by(small.max_order + 1, order => Layout {
  sources: bytes_by(k => u8(k / 8 % 4 * (order + 1) + k % 8)),
  cells: masks.bitmask_x64(k => max(k / 8, k % 8) < order),
  line_ends: [line_ends(order, 0), line_ends(order, 4)],
})

fn line_ends(order: Int, first_row: Int) -> u64 {
  masks.bitmask_x64(k => {
    row = k / (order + 1)
    k % (order + 1) == order and row < 4 and first_row + row < order
  })
}

inline fn whole_small(from: [u8], order: Int) -> Small? {
  layout = layouts[order]
  top = load(from, 0)
  bottom = load(from, 4 * (order + 1))
  upper = look_up(top, layout.sources)
  lower = look_up(bottom, layout.sources)
  entries = bytes_by(k => if k < 32 { upper[k] } else { lower[k] })
  limit = SmallOrder(order)
  wrong = layout.cells & masks.bitmask_x64(k => entries[k] >= limit)
    | layout.line_ends[0] & ~matches(top, [end_of_line; 64])
    | layout.line_ends[1] & ~matches(bottom, [end_of_line; 64])
  if wrong != 0 { return none }
  inside = layout.cells
  prove every k in 0..64 { (inside >> k & 1 == 1) == (k / 8 < order and k % 8 < order) } by {
    cases order
  }

  prove every k in 0..64 {
    if inside >> k & 1 == 1 { entries[k] < limit }
  }

  Small.new(bytes_by(k => if inside >> k & 1 == 1 { entries[k] } else { small.padding }), limit)
}

inline fn whole_medium(from: [u8], order: MediumOrder) -> Medium? {
  var cells = List.filled(order * order + 64, u8(0)), largest = [u8(0); 64], has_line_ends = true
  for x in 0..order {
    invariant every done in 0..x {
      every y in 0..order { cells[done * order + y] <= largest[y] }
    }

    row = load(from, x * (order + 1))
    largest = bytes_by(k => max(largest[k], row[k]))
    has_line_ends &= from[x * (order + 1) + order] == end_of_line
    cells[x * order..][..64].copy_from(row)
  }

  cells[order * order..].fill(0)
  limit = u8(order)
  first_too_large = masks.bitmask_x64(k => largest[k] >= limit).trailing_zeros()
  if first_too_large < order or not has_line_ends { return none }
  Medium.new(order, cells)
}
