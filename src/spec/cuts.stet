// Where a file is cut into pieces, and why reading those one by one is the same as reading it
// whole.
import ./format { Entry, Reading, end_table, read_on, read_text, read_word }
import ./words { Word, line_words, words_of }

// A break is a newline that's followed by a blank line. This is the end of that line for the first
// break from this position on, or else the end of the text.
pub spec fn next_cut(text: [u8], from: Int) -> Int {
  opaque

  require 0 <= from
  decreases text.size - from
  claim min(from, text.size) <= result <= text.size

  if from >= text.size { return text.size }
  if text[from] == '\n' and blank_end(text, from + 1) is some(end) { return end }
  next_cut(text, from + 1)
}

// Where the line ends, if it has only spaces from here on.
pub spec fn blank_end(text: [u8], at: Int) -> Int? {
  opaque

  require 0 <= at
  decreases text.size - at
  claim if result is some(end) {
    at < end <= text.size
      and text[end - 1] == '\n'
      and every k in at..end - 1 { text[k].is_space() and text[k] != '\n' }
  }

  byte = try text.get(at)
  if byte == '\n' { return at + 1 }
  if byte.is_space() { blank_end(text, at + 1) } else { none }
}

// Where the piece starts whose range of the text starts here.
pub spec fn piece_start(text: [u8], from: Int) -> Int {
  claim 0 <= result <= text.size

  if from <= 0 { 0 } else { next_cut(text, from) }
}

pub proof fn only_newlines_break(text: [u8], from: Int, to: Int) {
  require 0 <= from <= to <= text.size, every at in from..to { text[at] != '\n' }
  decreases to - from
  claim next_cut(text, from) == next_cut(text, to)

  if from < to { only_newlines_break(text, from + 1, to) }
}

pub proof fn cuts_rise(text: [u8], from: Int, to: Int) {
  require 0 <= from <= to
  decreases to - from
  claim next_cut(text, from) <= next_cut(text, to)

  if from < to { cuts_rise(text, from + 1, to) }
}

// Whether the text up to here ends in a blank line.
spec fn is_between_tables(text: [u8], end: Int) -> Bool {
  opaque

  claim if result { 0 < end <= text.size and text[end - 1] == '\n' }

  0 < end <= text.size and any at in 0..end { text[at] == '\n' and blank_end(text, at + 1) == end }
}

proof fn cuts_between_tables(text: [u8], from: Int) {
  require 0 <= from
  decreases text.size - from
  claim next_cut(text, from) == text.size or is_between_tables(text, next_cut(text, from))

  if from < text.size { cuts_between_tables(text, from + 1) }
}

proof fn words_end_with_line(text: [u8], is_at_start: Bool) {
  decreases text.size
  claim words_of(text, is_at_start).last() is not some(:number(_))

  if text.find('\n') is some(end) { words_end_with_line(text[end + 1..], false) }
}

pub proof fn whole_lines_join(text: [u8], more: [u8]) {
  require text.last() == '\n'
  claim words_of(text + more, true) == words_of(text, true) + words_of(more, false)

  words.words_join(text, more, true)
  words.leaves_nothing_unfinished(text)
}

spec fn read_lines(text: [u8]) -> Reading { read_on(Reading {}, words_of(text, true)) }

// A reading has nothing else once it has a mistake, and has no draft unless it has an order.
spec fn is_tidy(reading: Reading) -> Bool {
  if reading.mistake_line is some(line) { return reading == Reading { mistake_line: line } }
  reading.order > 0
    or (reading.order == 0
      and reading.draft == Entry { line: 0, products: [] }
      and reading.grid is none)
}

proof fn stays_tidy(all: [Word]) {
  decreases all.size
  claim is_tidy(read_on(Reading {}, all))
  claim all.last() is some(:number(_)) or read_on(Reading {}, all).row == []

  if all.size > 0 { stays_tidy(all[..all.size - 1]) }
}

proof fn blank_line_ends_table(text: [u8], at: Int, end: Int) {
  require 0 <= at < text.size, text[at] == '\n', blank_end(text, at + 1) == end
  claim read_text(text[..end], true) == read_lines(text[..end])

  (before, blank) = (text[..at + 1], text[at + 1..end - 1])
  whole_lines_join(before, blank + "\n" + text[..0])
  words.starts_with_line(blank, text[..0], false)
  words.has_no_line(text[..0], false)
  prove not blank.has('#') and blank.word_start(0) == blank.size
  prove line_words(blank, false) == [Word.line_end] by { unfold blank.word_list() }

  all = words_of(before, true)
  prove words_of(text[..end], true) == all + [Word.line_end]
  words_end_with_line(before, true)
  stays_tidy(all)
}

pub spec fn moved(entries: [Entry], line_count: Int) -> [Entry] {
  entries.map(entry => Entry { ..entry, line: line_count + entry.line })
}

// What a piece's own reading comes to, after these entries and this many lines.
pub spec fn following(entries: [Entry], line_count: Int, piece: Reading) -> Reading {
  if piece.mistake_line is some(line) { return Reading { mistake_line: line_count + line } }
  Reading {
    ..piece,
    entries: entries + moved(piece.entries, line_count),
    line_count: line_count + piece.line_count,
    draft: if piece.order == 0 {
      piece.draft
    } else {
      Entry { ..piece.draft, line: line_count + piece.draft.line }
    },
  }
}

proof fn end_follows(entries: [Entry], line_count: Int, piece: Reading) {
  require is_tidy(piece)
  claim end_table(following(entries, line_count, piece))
    == following(entries, line_count, end_table(piece))
}

proof fn word_follows(entries: [Entry], line_count: Int, piece: Reading, word: Word) {
  require is_tidy(piece)
  claim read_word(following(entries, line_count, piece), word)
    == following(entries, line_count, read_word(piece, word))
}

proof fn words_follow(entries: [Entry], line_count: Int, all: [Word]) {
  decreases all.size
  claim read_on(Reading { entries, line_count }, all)
    == following(entries, line_count, read_on(Reading {}, all))

  if all.last() is some(last) {
    earlier = all[..all.size - 1]
    words_follow(entries, line_count, earlier)
    word_follows(entries, line_count, read_on(Reading {}, earlier), last)
  }
}

proof fn ends_table_at_cut(text: [u8], end: Int) {
  require is_between_tables(text, end)
  claim read_text(text[..end], true) == read_lines(text[..end])

  at = range_list(0, end).first_where(at => text[at] == '\n' and blank_end(text, at + 1) == end)
    else never
  blank_line_ends_table(text, at, end)
}

// Whether the text before the range that starts at `from` has just these entries and lines.
pub spec fn reads_up_to(text: [u8], from: Int, entries: [Entry], line_count: Int) -> Bool {
  opaque

  read_text(text[..piece_start(text, from)], true) == Reading { entries, line_count }
}

// The reading of the piece whose range is from..to.
pub spec fn read_piece(text: [u8], from: Int, to: Int) -> Reading {
  opaque

  start = piece_start(text, from)
  read_text(text[start..max(start, piece_start(text, to))], from <= 0)
}

proof fn empty_piece_has_nothing(text: [u8], from: Int, to: Int) {
  require piece_start(text, from) == piece_start(text, to)
  claim read_piece(text, from, to) == Reading {}
}

// One more piece adds its own tables, and its first mistake is the whole text's.
pub proof fn piece_follows(text: [u8], from: Int, to: Int, entries: [Entry], line_count: Int) {
  spec piece = read_piece(text, from, to)

  require 0 <= from < to, reads_up_to(text, from, entries, line_count)

  claim if piece.mistake_line is some(line) {
    read_text(text, true).mistake_line == line_count + line
  }

  claim if piece.mistake_line is none {
    reads_up_to(text, to, entries + moved(piece.entries, line_count), line_count + piece.line_count)
  }

  (start, end, own) = (piece_start(text, from), piece_start(text, to), read_piece(text, from, to))
  prefix_grows(text, from, to, entries, line_count)
  cuts_between_tables(text, to)
  if own.mistake_line is none {
    prove own == Reading { entries: own.entries, line_count: own.line_count } by {
      ends_between_tables(text[start..max(start, end)], from <= 0)
    }
  } else if end < text.size {
    ends_table_at_cut(text, end)
    mistake_stays(text, end, true)
  }
}

proof fn ends_between_tables(text: [u8], is_at_start: Bool) {
  spec whole = read_text(text, is_at_start)
  claim whole.mistake_line is not none
    or whole == Reading { entries: whole.entries, line_count: whole.line_count }

  stays_tidy(words_of(format.with_newline(text), is_at_start))
}

proof fn prefix_grows(text: [u8], from: Int, to: Int, entries: [Entry], line_count: Int) {
  require 0 <= from < to, reads_up_to(text, from, entries, line_count)
  claim read_text(text[..piece_start(text, to)], true)
    == following(entries, line_count, read_piece(text, from, to))

  (start, end) = (piece_start(text, from), piece_start(text, to))
  cuts_rise(text, from, to)
  unfold reads_up_to(text, from, entries, line_count)
  unfold read_piece(text, from, to)
  if start == end {
    // No table starts in this range.
    empty_piece_has_nothing(text, from, to)
  } else if from == 0 {
    stays_tidy(words_of(format.with_newline(text[..end]), true))
  } else {
    cuts_between_tables(text, from)
    ends_table_at_cut(text, start)
    more = format.with_newline(text[start..end])
    whole_lines_join(text[..start], more)
    format.reads_in_parts(Reading {}, words_of(text[..start], true), words_of(more, false))
    words_follow(entries, line_count, words_of(more, false))
    stays_tidy(words_of(more, false))
    end_follows(entries, line_count, read_on(Reading {}, words_of(more, false)))
  }
}

// A mistake in the whole lines of text[..end] is the whole text's first.
pub proof fn mistake_stays(text: [u8], end: Int, is_at_start: Bool) {
  spec so_far = read_on(Reading {}, words_of(text[..end], is_at_start))

  require 0 <= end <= text.size

  claim so_far.mistake_line is none
    or read_text(text, is_at_start).mistake_line == so_far.mistake_line

  (before, rest) = (text[..end], format.with_newline(text)[end..])
  words.words_join(before, rest, is_at_start)
  later = words_of(words.unfinished_line(before) + rest, is_at_start and not before.has('\n'))
  format.reads_in_parts(Reading {}, words_of(before, is_at_start), later)
  reading = read_on(Reading {}, words_of(before, is_at_start))
  if reading.mistake_line is not none { format.mistake_stays(reading, later) }
}
