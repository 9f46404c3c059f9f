// The parser's fast path, which reads plain tables of up to 64 elements with vectors. It reports no
// mistakes, and leaves whatever it can't take to be read a line at a time.
part proofs/whole_tables

import masks
import cpu/simd512
import ./input { Input, entry_of }
import ./medium { Medium, MediumOrder }
import ./small { Small, SmallOrder }
import ./spec/format { Entry, Reading, between_tables, read_on }
import ./spec/words { Word, values }
import ./tables { Table }
import ./tokens { Lexer, are_words, barred_line, comment_line, end_of_line, other_word }
import ./vectors { Bytes64, bytes_by, load, look_up, matches }

// Reads small and medium tables from the tokens at `from`, a row or more at a time. Stops at the
// first that's cut off, or has a mistake or anything else unusual, and returns where that starts.
// `start` is the reading before the first token, and `earlier` has the tables before the Input's.
pub simd fn add_to(
  edit input: Input,
  lexer: Lexer,
  from: Int,
  edit line_number: Size,
  start: ProofOnly<Reading>,
  earlier: ProofOnly<List<Entry>>,
) -> Int {
  proved require 0 <= from <= lexer.size
  proved require read_on(start, lexer.words[..from])
    == between_tables(earlier + input.entries(), line_number)
  claim from <= result <= lexer.size
    and lexer.tokens[..result].count_of(other_word) == lexer.tokens[..from].count_of(other_word)
    and lexer.tokens[..result].count_of(barred_line) == lexer.tokens[..from].count_of(barred_line)
  claim read_on(start, lexer.words[..result])
    == between_tables(earlier + input.entries(), line_number)

  simd512.enable()
  proof tokens.lexer_has_words(lexer)
  (all, end) = (lexer.tokens[..], lexer.size)
  var at = from, line: Int = line_number
  while at < end {
    invariant at <= end and stand_alone(all, from, at)
    invariant read_on(start, lexer.words[..at]) == between_tables(earlier + input.entries(), line)

    first_tokens = load(all, at)
    order = masks.bitmask_x64(k => first_tokens[k] >= end_of_line).trailing_zeros()
    if order == 0 {
      if all[at] > comment_line { break }
      prove all[at] >= end_of_line
      proof format.reads_one_more(start, lexer.words, at)
      at += 1
      line += 1
      continue
    }

    blank_line = at + order * (order + 1)
    if blank_line >= end or all[blank_line] != end_of_line { break }
    spec entries = earlier + input.entries()
    if order <= small.max_order {
      table = whole_small(all[at..], order) else break
      proof reads_whole_table(start, all, lexer.words, at, table.table(), entries, line)
      input.add_small(line + 1, none, table)
    } else {
      table = whole_medium(all[at..], order) else break
      proof reads_whole_table(start, all, lexer.words, at, table.table(), entries, line)
      input.add_medium(line + 1, none, table)
    }

    at = blank_line + 1
    line += order + 1
  }

  prove all[..at] == all[..from] + all[from..at]
    and all[from..at].count_of(other_word) == 0
    and all[from..at].count_of(barred_line) == 0
  line_number = line
  at
}

// A small table's tokens are loaded in two halves of four rows. `sources` says where each cell is
// in its half, `cells` which lanes aren't padding, and `line_ends` where each half's rows end.
data Layout { sources: Bytes64, cells: u64, line_ends: [u64; 2] }

const layouts: List<Layout> = List.filled_by(small.max_order + 1, order => Layout {
  sources: bytes_by(k => u8(k / 8 % 4 * (order + 1) + k % 8)),
  cells: masks.bitmask_x64(k => max(k / 8, k % 8) < order),
  line_ends: [line_ends(order, 0), line_ends(order, 4)],
})

fn line_ends(order: Int, first_row: Int) -> u64 {
  masks.bitmask_x64(k => {
    row = k / (order + 1)
    k % (order + 1) == order and row < 4 and first_row + row < order
  })
}

inline fn whole_small(from: [u8], order: Int) -> Small? {
  proved require 1 <= order <= small.max_order
  claim if result is some(table) {
    table.order == order and starts_with_rows(from, table.table())
  }

  layout = layouts[order]
  top = load(from, 0)
  bottom = load(from, 4 * (order + 1))
  entries = gather(layout, top, bottom)
  limit = SmallOrder(order)
  wrong = layout.cells & masks.bitmask_x64(k => entries[k] >= limit)
    | layout.line_ends[0] & ~matches(top, [end_of_line; 64])
    | layout.line_ends[1] & ~matches(bottom, [end_of_line; 64])
  if wrong != 0 { return none }
  proof layout_is_right(order)
  inside = layout.cells

  prove every k in 0..64 {
    if layout.line_ends[0] >> k & 1 == 1 { top[k] == end_of_line }
  }

  prove every k in 0..64 {
    if layout.line_ends[1] >> k & 1 == 1 { bottom[k] == end_of_line }
  }

  table =
    Small.new(bytes_by(k => if inside >> k & 1 == 1 { entries[k] } else { small.padding }), limit)
  proof small_has_rows(from, layout, top, bottom, entries, table)
  table
}

inline fn gather(layout: Layout, top: Bytes64, bottom: Bytes64) -> Bytes64 {
  claim every k in 0..64 {
    result[k] == (if k < 32 { top } else { bottom })[layout.sources[k] % 64]
  }

  upper = look_up(top, layout.sources)
  lower = look_up(bottom, layout.sources)
  bytes_by(k => if k < 32 { upper[k] } else { lower[k] })
}

inline fn whole_medium(from: [u8], order: MediumOrder) -> Medium? {
  claim if result is some(table) {
    table.order == order and starts_with_rows(from, table.table())
  }

  var cells = List.filled(order * order + 64, u8(0)), largest = [u8(0); 64], has_line_ends = true
  for x in 0..order {
    invariant every done in 0..x {
      every y in 0..order { cells[done * order + y] <= largest[y] }
    }

    invariant every done in 0..x {
      every y in 0..order { from.get(done * (order + 1) + y) == cells[done * order + y] }
    }

    invariant if has_line_ends {
      every done in 0..x { from.get(done * (order + 1) + order) == end_of_line }
    }

    row = load(from, x * (order + 1))
    largest = bytes_by(k => max(largest[k], row[k]))
    has_line_ends &= from[x * (order + 1) + order] == end_of_line
    cells[x * order..][..64].copy_from(row)
  }

  cells[order * order..].fill(0)
  limit = u8(order)
  first_too_large = masks.bitmask_x64(k => largest[k] >= limit).trailing_zeros()
  if first_too_large < order or not has_line_ends { return none }
  table = Medium.new(order, cells)
  proof unfold starts_with_rows(from, table.table())
  table
}
