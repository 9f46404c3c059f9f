// Reads tables from text, a line at a time. A plain table is n lines of n numbers, each from 0 to
// n - 1, and headed.stet reads the other kind. Blank lines separate the tables, and # starts a
// comment.
part proofs/parser

import ./headed { HeadedDraft }
import ./input { Input }
import ./medium
import ./mistakes { Mistake, Problem }
import ./spec/format { Entry, Reading, between_tables, read_on }
import ./spec/grids { barred_of }
import ./spec/words { Word, values, words_of }
import ./tables { Element, Order, Table }
import ./tokens {
  Lexer, barred_line, comment_line, end_of_line, end_of_ruling, other_word, stray_return_line,
}
import ./whole_tables

// A table whose rows are being read.
type Draft = plain(PlainDraft) | headed(first_line: Int, HeadedDraft)

// Its first row sets its order.
type PlainDraft { first_line: Int, order: Order, products: List<Element> }

pub type Parser {
  lexer: Lexer,
  input: Input = Input.new(),
  draft: Draft? = none,
  line_number: Size = 0,

  // All the text so far, and the tables that have been taken.
  pub readonly text: ProofOnly<List<u8>> = proof_only([]),
  pub readonly starts_input: ProofOnly<Bool>,
  pub readonly taken: ProofOnly<List<Entry>> = proof_only([]),
}

// Whether it's still reading, and has made of the text so far what the format does.
pub spec fn Parser.is_reading(self) -> Bool {
  opaque

  @lexer.unfinished == words.unfinished_line(@text)
    and @lexer.is_at_start == (@starts_input and not @text.has('\n'))
    and read_on(@reading(), @lexer.words) == read_on(Reading {}, words_of(@text, @starts_input))
}

// The tables that it has finished, whether or not they've been taken.
pub spec fn Parser.entries(self) -> [Entry] { @taken + @input.entries() }

// `is_at_start` is false for a piece of a file that has other pieces before it.
pub fn Parser.new(is_at_start: Bool) -> Parser {
  claim result.is_reading()
    and result.text == []
    and result.taken == []
    and result.starts_input == is_at_start

  Parser { lexer: Lexer.new(is_at_start), starts_input: proof_only(is_at_start) }
}

// Reads the next part of the text, which may be cut anywhere. If more will come at once, the last
// few lines may wait for it, since a table is read faster when it's whole.
pub fn Parser.add(edit self, text: [u8], is_more_coming: Bool) {
  claim @text == old @text + text and @starts_input == old @starts_input and @taken == old @taken
  claim if (old self).is_reading() and succeeds { @is_reading() }
  claim if (old self).is_reading() and fails Mistake(mistake) {
    read_on(Reading {}, words_of(@text, @starts_input)).mistake_line == mistake.line
  }

  spec added = words_of(@lexer.unfinished + text, @lexer.is_at_start)
  proof {
    words.words_join(@text, text, @starts_input)
    format.reads_in_parts(@reading(), @lexer.words, added)
    format.reads_in_parts(Reading {}, words_of(@text, @starts_input), added)
  }

  @text = proof_only(@text + text)
  @lexer.add(text)
  @read_tokens(if is_more_coming { most_medium_tokens } else { 0 })
}

const most_medium_tokens = medium.max_order * (medium.max_order + 1) + 1

// Returns the tables that have been finished since the last call.
pub fn Parser.take_input(edit self) -> Input {
  claim @taken == old @taken + result.entries() and @taken == (old self).entries()
  claim @text == old @text and @starts_input == old @starts_input
  claim if (old self).is_reading() { @is_reading() }

  @taken = proof_only(@entries())
  replace(edit @input, Input.new())
}

// Ends the text, and returns how many lines it had.
pub fn Parser.finish(edit self) -> Size {
  spec whole = format.read_text(old @text, old @starts_input)
  claim @text == old @text and @starts_input == old @starts_input and @taken == old @taken
  claim if (old self).is_reading() and succeeds {
    whole == Reading { entries: @entries(), line_count: result }
  }

  claim if (old self).is_reading() and fails Mistake(mistake) { whole.mistake_line == mistake.line }

  spec added = if @lexer.unfinished == [] {
    []
  } else {
    words_of(@lexer.unfinished + "\n", @lexer.is_at_start)
  }

  proof {
    ends_last_line(@text, @starts_input)
    format.reads_in_parts(@reading(), @lexer.words, added)
    format.reads_in_parts(Reading {}, words_of(@text, @starts_input), added)
  }

  @lexer.finish()
  @read_tokens(0)
  proof {
    format.reads_numbers(@reading(), @lexer.words, 0, @lexer.words.size)
  }

  @end_table()
  @line_number
}

// How many of the lexer's others and barred lines have been read.
data Consumed { others: Int = 0, barred: Int = 0 }

spec fn Consumed.is_of(self, all: [u8]) -> Bool {
  @others == all.count_of(other_word) and @barred == all.count_of(barred_line)
}

fn Parser.read_tokens(edit self, may_leave: Int) {
  spec wanted = read_on((old self).reading(), old @lexer.words)
  claim @has_same_text(old self)
  claim if succeeds { read_on(@reading(), @lexer.words) == wanted }
  claim if succeeds and may_leave == 0 {
    every word in @lexer.words { word is :number(_) }
  }

  claim if fails Mistake(mistake) { wanted.mistake_line == mistake.line }

  spec (start, known) = (@reading(), @lexer.words)
  proof { tokens.lexer_has_words(@lexer) }

  var at = 0, consumed = Consumed {}
  loop {
    invariant @reading() == read_on(start, known[..at])
    invariant consumed.is_of(@lexer.tokens[..at])

    if @draft is none {
      at = whole_tables.add_to(
        edit @input,
        @lexer,
        at,
        edit @line_number,
        proof_only(start),
        @taken,
      )
      if @lexer.size - at < may_leave { break }
    }

    size = @lexer.tokens[at..@lexer.size].find_where(
      token => token >= end_of_line and token != other_word
    ) else break
    proof {
      format.reads_numbers(start, known, at, at + size)
      format.reads_one_more(start, known, at + size)
      mistake_is_first(start, known, at + size + 1)
      prove @lexer.tokens[..at + size + 1]
        == @lexer.tokens[..at] + @lexer.tokens[at..at + size] + [@lexer.tokens[at + size]]
    }

    @read_line(at, size, edit consumed)
    at += size + 1
  }

  proof mistake_is_first(start, known, at)
  @lexer.discard(at)
}

// Reads the line at `at`, which has `size` numbers.
inline fn Parser.read_line(edit self, at: Int, size: Int, edit consumed: Consumed) {
  spec wanted = format.read_word(
    Reading { ..(old self).reading(), row: values((old @lexer.words)[at..at + size]) },
    (old @lexer.words)[at + size],
  )
  proved require 0 <= at <= at + size < @lexer.size and consumed.is_of(@lexer.tokens[..at])
  proved require @lexer.words[at + size] is not :number(_)
    and every k in at..at + size { @lexer.words[k] is :number(_) }
  claim @has_same_words(old self)
  claim if succeeds {
    @reading() == wanted and consumed.is_of(@lexer.tokens[..at + size + 1])
  }

  claim if fails Mistake(mistake) { wanted.mistake_line == mistake.line }

  @line_number += 1
  end = @lexer.tokens[at + size]
  if end == stray_return_line { fail Mistake { line: @line_number, problem: :stray_return } }
  proof passes_line(@lexer, at, size)
  if end == barred_line {
    if size > 0 { panic("a line with a bar has only one token") }
    @add_barred(consumed.barred)
    consumed.barred += 1
  } else if size == 0 {
    if end != comment_line { @end_table() }
  } else if edit @draft is some(:headed(_, draft)) {
    draft.add_unbarred(end == end_of_ruling) catch problem {
      fail Mistake { line: @line_number, problem }
    }

    consumed.others += @lexer.tokens[at..at + size].count(token => token == other_word)
  } else {
    consumed.others += @add_row(at, size, consumed.others)
  }
}

// Reads the lexer's barred line that has this index.
fn Parser.add_barred(edit self, index: Int) {
  spec given = (old @lexer.barred)[index]
  spec wanted =
    format.add_barred((old self).reading(), barred_of(given.text), given.has_empty_comment)
  proved require 0 <= index < @lexer.barred.size
  claim @has_same_words(old self)
  claim if succeeds { @reading() == wanted }
  claim if fails Mistake(mistake) { wanted.mistake_line == mistake.line }

  line = @lexer.barred[index]
  {
    match edit @draft {
      none => @draft = :headed(@line_number, HeadedDraft.new(line.text, line.has_empty_comment))
      some(:headed(_, draft)) => draft.add_row(line.text)
      some(:plain(draft)) => fail draft.problem_with_bar()
    }
  } catch problem {
    fail Mistake { line: @line_number, problem }
  }
}

// After a table's last row, a bar is likely to be the next table's heading.
fn PlainDraft.problem_with_bar(self) -> Problem {
  if @products.size == @order * @order { :extra_row(@order) } else { :stray_bar }
}

// Reads a row of a plain table, and returns how many of the lexer's others it read.
fn Parser.add_row(edit self, at: Int, size: Int, others_before: Int) -> Int {
  spec wanted = format.add_row((old self).reading(), values((old @lexer.words)[at..at + size]))
  proved require 0 <= at < at + size < @lexer.size
    and others_before == @lexer.tokens[..at].count_of(other_word)
  proved require every k in at..at + size { @lexer.words[k] is :number(_) }
  proved require @draft is not some(:headed(_, _))
  claim @has_same_words(old self)
  claim if succeeds {
    @reading() == wanted and result == @lexer.tokens[at..at + size].count_of(other_word)
  }

  claim if fails Mistake(mistake) { wanted.mistake_line == mistake.line }

  if @draft is none {
    order = Order.of(size) else fail Mistake { line: @line_number, problem: :too_many_elements }
    @draft = :plain(PlainDraft { first_line: @line_number, order, products: [] })
  }

  some(:plain(draft)) = edit @draft else panic("a plain row always has a plain draft")
  known: ProofOnly<List<Int>> = proof_only(values(@lexer.words[at..at + size]))
  draft.add_row(@lexer.tokens[at..at + size], @lexer.others[others_before..], known) catch problem {
    fail Mistake { line: @line_number, problem }
  }
}

fn Parser.end_table(edit self) {
  spec wanted = format.end_table((old self).reading())
  claim @has_same_words(old self)
  claim if succeeds { @reading() == wanted and @draft is none }
  claim if fails Mistake(mistake) { wanted.mistake_line == mistake.line }

  match @draft.take() {
    none => {}
    some(:plain(draft)) => {
      order = draft.order
      rows = draft.products.size / order
      if rows < order {
        fail Mistake { line: draft.first_line, problem: :missing_rows(order, rows) }
      }

      // allow(slow-guard): one more pass over the products costs little beside parsing them.
      @input.add(draft.first_line, none, Table { order, products: draft.products })
    }
    some(:headed(line, draft)) => {
      table = draft.table() catch problem { fail Mistake { line, problem } }
      @input.add(line, draft.heading[..], table)
    }
  }
}

// Returns how many of the others it read. `known` has the row's numbers.
fn PlainDraft.add_row(edit self, row: [u8], others: [u32], known: ProofOnly<List<Int>>) -> Int {
  proved require has_numbers(known, row, others)
  claim @order == old @order and @first_line == old @first_line
  claim fails
    == (old @products.size == @order * @order
      or known.size != @order
      or any number in known { number >= @order })
  claim if succeeds {
    format.numbers(@products) == format.numbers(old @products) + known
      and result == row.count_of(other_word)
  }

  if @products.size == @order * @order { fail Problem.extra_row(@order) }
  var other_count = 0
  for column, token in row {
    invariant @order == old @order
      and @first_line == old @first_line
      and other_count == row[..column].count_of(other_word)
    invariant format.numbers(@products) == format.numbers(old @products) + known[..column]

    number = if token == other_word { Int(others[other_count]) } else { Int(token) }
    other_count += Int(token == other_word)
    if number >= @order { fail Problem.bad_entry(@order, column + 1) }
    @products.push(Element(number))
  }

  if row.size != @order { fail Problem.wrong_row_size(@order, row.size) }
  other_count
}
