// What the parser's state means in the format's terms, and why each line keeps the two in step.
part of parser

spec fn Parser.reading(self) -> Reading {
  so_far = between_tables(@taken + @input.entries(), @line_number)
  match @draft {
    none => so_far
    some(:plain(draft)) => Reading {
      ..so_far,
      order: draft.order,
      draft: Entry { line: draft.first_line, products: format.numbers(draft.products) },
    }
    some(:headed(line, draft)) => Reading {
      ..so_far,
      order: draft.grid().rows.size,
      draft: Entry { line, products: [] },
      grid: draft.grid(),
    }
  }
}

spec fn Parser.has_same_text(self, before: Parser) -> Bool {
  @text == before.text
    and @starts_input == before.starts_input
    and @taken == before.taken
    and @lexer.unfinished == before.lexer.unfinished
    and @lexer.is_at_start == before.lexer.is_at_start
}

spec fn Parser.has_same_words(self, before: Parser) -> Bool {
  @has_same_text(before) and identical(@lexer, before.lexer)
}

spec fn has_numbers(known: [Int], row: [u8], others: [u32]) -> Bool {
  known.size == row.size and every k, token in row {
    tokens.is_token_of(Word.number(known[k]), token, others, row[..k].count_of(other_word))
  }
}

proof fn mistake_is_first(start: Reading, known: [Word], end: Int) {
  require 0 <= end <= known.size
  claim if read_on(start, known[..end]).mistake_line is not none {
    read_on(start, known) == read_on(start, known[..end])
  }

  claim read_on(start, known) == read_on(read_on(start, known[..end]), known[end..])
}

proof fn ends_last_line(text: [u8], is_at_start: Bool) {
  spec last = words.unfinished_line(text)
  claim words_of(format.with_newline(text), is_at_start)
    == words_of(text, is_at_start)
      + if last == [] { [] } else { words_of(last + "\n", is_at_start and not text.has('\n')) }

  words.words_join(text, "\n", is_at_start)
  words.leaves_nothing_unfinished(text)
}

// How many others and barred lines come before the end of a line, and which of them it ends with.
proof fn passes_line(lexer: Lexer, at: Int, size: Int) {
  spec (all, end) = (lexer.tokens, at + size)

  require 0 <= at <= end < lexer.size, lexer.words[end] is not :number(_)
  require every k in at..end { lexer.words[k] is :number(_) }

  claim all[..end + 1].count_of(other_word)
    == all[..at].count_of(other_word) + all[at..end].count_of(other_word)
  claim all[..end + 1].count_of(barred_line)
    == all[..at].count_of(barred_line) + Int(all[end] == barred_line)
  claim if all[end] == barred_line {
    lexer.barred.get(all[..at].count_of(barred_line)) is some(line)
      and lexer.words[end] == line.word()
  }

  tokens.lexer_has_words(lexer)
  prove lexer.tokens[at..at + size].count_of(barred_line) == 0
}
