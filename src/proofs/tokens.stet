// Why the tokens that vectors make of simple lines are those lines' words.
part of tokens

// Whether this byte is a space, a newline, or a digit that's neither amid two other digits nor
// after a carriage return.
spec fn is_simple(text: [u8], at: Int) -> Bool {
  0 <= at < text.size
    and (text[at].is_space()
      or (has_digit(text, at)
        and not (has_digit(text, at - 1) and has_digit(text, at + 1))
        and not is_after_return(text, at)))
}

// Whether a carriage return comes earlier in this byte's line.
spec fn is_after_return(text: [u8], at: Int) -> Bool {
  opaque

  decreases at

  0 < at <= text.size
    and (text[at - 1] == '\r' or (text[at - 1] != '\n' and is_after_return(text, at - 1)))
}

spec fn are_carries(carries: u64, starts: u64, stops: u64) -> Bool {
  every k in 0..63 {
    (carries >> (k + 1) & 1 == 1)
      == (starts >> k & 1 == 1 or (stops >> k & 1 == 0 and carries >> k & 1 == 1))
  }
}

proof fn finds_returns(
  text: [u8],
  at: Int,
  carriage_returns: u64,
  line_ends: u64,
  found: u64,
  last: Int,
) {
  require 0 <= at <= text.size - 64, 0 <= last < 64
  require every k in 0..64 {
    (carriage_returns >> k & 1 == 1) == (text[at + k] == '\r')
      and (line_ends >> k & 1 == 1) == (text[at + k] == '\n')
  }

  require found & 1 == Int(is_after_return(text, at)),
    are_carries(found, carriage_returns, line_ends)
  decreases last
  claim every k in 0..last + 1 { (found >> k & 1 == 1) == is_after_return(text, at + k) }

  if last > 0 {
    finds_returns(text, at, carriage_returns, line_ends, found, last - 1)
  }
}

spec fn has_digit(text: [u8], at: Int) -> Bool { 0 <= at < text.size and '0' <= text[at] <= '9' }

spec fn starts_token(text: [u8], at: Int) -> Bool {
  text.get(at) == '\n' or (has_digit(text, at) and not has_digit(text, at - 1))
}

spec fn token_at(text: [u8], at: Int) -> u8 {
  if not has_digit(text, at) { return end_of_line }
  if has_digit(text, at + 1) {
    10 * (text[at] - '0') + (text[at + 1] - '0')
  } else {
    text[at] - '0'
  }
}

// The tokens that start in text[from..to].
spec fn simple_tokens(text: [u8], from: Int, to: Int) -> [u8] {
  opaque

  decreases to - from
  claim every token in result { token < 100 or token == end_of_line }

  if to <= from { return [] }
  simple_tokens(text, from, to - 1)
    + if starts_token(text, to - 1) { [token_at(text, to - 1)] } else { [] }
}

proof fn simple_tokens_join(text: [u8], from: Int, middle: Int, to: Int) {
  require from <= middle <= to
  decreases to - middle
  claim simple_tokens(text, from, to)
    == simple_tokens(text, from, middle) + simple_tokens(text, middle, to)

  if middle < to { simple_tokens_join(text, from, middle, to - 1) }
}

// Whether the mask picks the tokens that start in the first `count` of the bytes from `at` on.
spec fn picks_tokens(text: [u8], at: Int, found: Bytes64, mask: u64, count: Int) -> Bool {
  every k in 0..64 {
    (mask >> k & 1 == 1) == (k < count and starts_token(text, at + k))
      and (k >= count or not starts_token(text, at + k) or found[k] == token_at(text, at + k))
  }
}

proof fn selects_tokens(text: [u8], at: Int, found: Bytes64, mask: u64, count: Int, lanes: Int) {
  require picks_tokens(text, at, found, mask, count), 0 <= count <= 64, 0 <= lanes <= 64
  decreases lanes
  claim filters.selected(found, mask, lanes) == simple_tokens(text, at, at + min(count, lanes))

  if lanes > 0 { selects_tokens(text, at, found, mask, count, lanes - 1) }
}

// Cutting the tokens after their last line is the same as cutting the text after its last.
proof fn keeps_whole_lines(text: [u8], at: Int) {
  spec all = simple_tokens(text, 0, at)

  require 0 <= at <= text.size

  claim all[..(all.find_last(end_of_line) else -1) + 1]
    == simple_tokens(text, 0, (text[..at].find_last('\n') else -1) + 1)
}

spec fn are_simple(text: [u8], from: Int, to: Int) -> Bool {
  0 <= from <= to <= text.size and every at in from..to { is_simple(text, at) }
}

spec fn simple_words(tokens: [u8]) -> [Word] {
  tokens.map(token => if token == end_of_line { Word.line_end } else { Word.number(token) })
}

proof fn simple_lines_agree(text: [u8], from: Int, to: Int) {
  require are_simple(text, from, to),
    not has_digit(text, from - 1),
    from == to or text[to - 1] == '\n'
  decreases to - from
  claim simple_words(simple_tokens(text, from, to)) == words_of(text[from..to], false)

  if text[from..to].find('\n') is some(size) {
    end = from + size
    simple_line_agrees(text, from, end)
    simple_lines_agree(text, end + 1, to)
    simple_tokens_join(text, from, end + 1, to)
  }
}

spec fn is_simple_row(text: [u8], from: Int, to: Int) -> Bool {
  are_simple(text, from, to) and text.get(to) == '\n' and every at in from..to { text[at] != '\n' }
}

proof fn simple_line_agrees(text: [u8], from: Int, to: Int) {
  require is_simple_row(text, from, to), not has_digit(text, from - 1)
  claim simple_words(simple_tokens(text, from, to + 1)) == line_words(text[from..to], false)

  has_no_stray_return(text, from, to)
  simple_row_agrees(text, from, to)
}

proof fn has_no_stray_return(text: [u8], from: Int, to: Int) {
  require are_simple(text, from, to), every at in from..to { text[at] != '\n' }
  decreases to - from
  claim not words.has_stray_return(text[from..to])
  claim if text[from..to].has('\r') { is_after_return(text, to) }

  if from < to { has_no_stray_return(text, from, to - 1) }
}

proof fn simple_row_agrees(text: [u8], from: Int, to: Int) {
  require is_simple_row(text, from, to), not (has_digit(text, from - 1) and has_digit(text, from))
  decreases to - from
  claim simple_words(simple_tokens(text, from, to)) == numbers_in(text[from..to])

  if from == to { return }
  if not has_digit(text, from) {
    simple_tokens_join(text, from, from + 1, to)
    simple_row_agrees(text, from + 1, to)
  } else {
    next = from + 1 + Int(has_digit(text, from + 1))
    reads_number(text, from, next, to)
    simple_tokens_join(text, from, next, to)
    simple_row_agrees(text, next, to)
  }
}

proof fn reads_number(text: [u8], from: Int, next: Int, to: Int) {
  require is_simple_row(text, from, to),
    from < to,
    has_digit(text, from),
    not has_digit(text, from - 1)
  require next == from + 1 + Int(has_digit(text, from + 1))
  claim next <= to and not has_digit(text, next)
  claim simple_tokens(text, from, next) == [token_at(text, from)] and token_at(text, from) < 100
  claim numbers_in(text[from..to])
    == [Word.number(token_at(text, from))] + numbers_in(text[next..to])

  prove next == to or is_simple(text, next)
}

// The word that a token stands for, if it's one of those that just end a line.
spec fn ending(token: u8) -> Word? {
  if token == end_of_line { return Word.line_end }
  if token == end_of_ruling { return Word.ruling_end }
  if token == comment_line { return Word.comment_only }
  if token == stray_return_line { Word.stray_return } else { none }
}

// Whether the token is the word, given how many of the others come before it.
pub spec fn is_token_of(word: Word, token: u8, others: [u32], others_before: Int) -> Bool {
  if token == other_word {
    return others.get(others_before) is some(other) and word == Word.number(other)
  }

  if token == barred_line { return word is :barred(_, _) }
  if token < 100 { word == Word.number(token) } else { ending(token) == word }
}

pub spec fn are_tokens_of(all: [Word], tokens: [u8], others: [u32]) -> Bool {
  opaque

  claim if result { all.size == tokens.size }

  all.size == tokens.size
    and others.size == tokens.count_of(other_word)
    and every at, token in tokens {
      is_token_of(all[at], token, others, tokens[..at].count_of(other_word))
    }
}

// Whether these lines are the text of the words that have bars.
pub spec fn are_barred_of(all: [Word], tokens: [u8], lines: [BarredLine]) -> Bool {
  opaque

  lines.size == tokens.count_of(barred_line) and every at, token in tokens {
    if token == barred_line {
      lines.get(tokens[..at].count_of(barred_line)) is some(line) and all.get(at) == line.word()
    }
  }
}

proof fn tokens_join(
  first: [Word],
  first_tokens: [u8],
  first_others: [u32],
  last: [Word],
  last_tokens: [u8],
  last_others: [u32],
) {
  require are_tokens_of(first, first_tokens, first_others),
    are_tokens_of(last, last_tokens, last_others)
  claim are_tokens_of(first + last, first_tokens + last_tokens, first_others + last_others)
}

pub proof fn tokens_after(all: [Word], tokens: [u8], others: [u32], cut: Int) {
  spec taken = tokens[..cut].count_of(other_word)

  require are_tokens_of(all, tokens, others), 0 <= cut <= tokens.size

  claim taken <= others.size and are_tokens_of(all[cut..], tokens[cut..], others[taken..])
}

proof fn barred_after(all: [Word], tokens: [u8], lines: [BarredLine], cut: Int) {
  spec taken = tokens[..cut].count_of(barred_line)

  require are_barred_of(all, tokens, lines), 0 <= cut <= tokens.size, all.size == tokens.size

  claim taken <= lines.size and are_barred_of(all[cut..], tokens[cut..], lines[taken..])
}

// Whether each token that isn't other_word is this word.
pub spec fn are_words(all: [u8], known: [Word]) -> Bool {
  known.size <= all.size and every at, word in known {
    if all[at] == other_word {
      word is :number(_)
    } else {
      is_token_of(word, all[at], List<u32>(), 0)
    }
  }
}

pub proof fn lexer_has_words(lexer: Lexer) {
  claim are_words(lexer.tokens, lexer.words) and lexer.words.size == lexer.size
}
