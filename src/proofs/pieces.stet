// Why the pieces have the whole input's tables, or else its first mistake.
part of pieces

spec fn range_has_piece(text: [u8], from: Int, to: Int, piece_size: Int, size: Int) -> Bool {
  require 0 <= from <= to

  (start, end, piece) =
    (piece_start(text, from), next_cut(text, to), cuts.read_piece(text, from, from + piece_size))
  text.size != size
    or (start <= end
      and piece == read_text(text[start..end], from == 0)
      and (start < end or piece == Reading {}))
}

// Whether the text has any mistake that's in the whole lines of its prefix.
spec fn has_mistakes_of(text: [u8], prefix: [u8], is_at_start: Bool) -> Bool {
  line = format.read_on(Reading {}, words.words_of(prefix, is_at_start)).mistake_line
  line is none or read_text(text, is_at_start).mistake_line == line
}

spec fn Piece.entries<R>(self) -> [Entry] { cuts.moved(@input.entries(), @lines_before) }

spec fn entries_in<R>(batch: [Piece<R>]) -> [Entry] { batch.flat_map(piece => piece.entries()) }

proof fn adds_entries<R>(all: [Table], lines: [Int], headings: [Heading?], batch: [Piece<R>]) {
  spec more = batch.flat_map(piece => piece.input.tables)
  spec more_lines = batch.flat_map(piece => piece.lines())
  spec more_headings = batch.flat_map(piece => piece.input.headings.all)

  require all.size == lines.size == headings.size
  decreases batch.size

  claim more.size == more_lines.size == more_headings.size
  claim format.entries_of(all + more, lines + more_lines, headings + more_headings)
    == format.entries_of(all, lines, headings) + entries_in(batch)

  if batch.last() is some(last) {
    before = batch[..batch.size - 1]
    adds_entries(all, lines, headings, before)
    entries_join(
      all + before.flat_map(piece => piece.input.tables),
      lines + before.flat_map(piece => piece.lines()),
      headings + before.flat_map(piece => piece.input.headings.all),
      last.input,
      last.lines_before,
    )
  }
}

proof fn entries_join(
  all: [Table],
  lines: [Int],
  headings: [Heading?],
  input: Input,
  lines_before: Size,
) {
  require all.size == lines.size == headings.size
  claim format.entries_of(
    all + input.tables,
    lines + moved_down(input.lines, lines_before),
    headings + input.headings.all,
  ) == format.entries_of(all, lines, headings) + cuts.moved(input.entries(), lines_before)
}

spec fn StreamSource.is_reading(self, contents: [u8]) -> Bool {
  @parser.is_reading()
    and @parser.starts_input
    and @reader.end == system.no_limit
    and @parser.text.size == @reader.position()
    and @parser.text.size <= contents.size
    and @parser.text == contents[..@parser.text.size]
}

spec fn StreamSource.has_read(self, contents: [u8]) -> Bool {
  if not @has_ended { return @is_reading(contents) }
  whole = read_text(contents, true)
  whole.mistake_line is none and whole.entries == @parser.taken
}

spec fn is_outcome<R>(outcome: Outcome<R>, piece: Reading) -> Bool {
  match outcome {
    :done(line_count, input, _) => piece == Reading { entries: input.entries(), line_count }
    :refused(mistake) => piece.mistake_line == mistake.line
  }
}

// Whether these are the outcomes of the pieces from this position on.
spec fn are_outcomes<R>(outcomes: [Outcome<R>], contents: [u8], at: Int, piece_size: Int) -> Bool {
  every i, outcome in outcomes {
    is_outcome(
      outcome,
      cuts.read_piece(contents, at + i * piece_size, at + i * piece_size + piece_size),
    )
  }
}

proof fn outcome_follows<R>(
  outcome: Outcome<R>,
  at: Int,
  piece_size: Int,
  entries: [Entry],
  line_count: Int,
) {
  require at >= 0, piece_size > 0
  claim every contents: List<u8> {
    if is_outcome(outcome, cuts.read_piece(contents, at, at + piece_size))
        and cuts.reads_up_to(contents, at, entries, line_count) {
      match outcome {
        :done(lines, input, _) => cuts.reads_up_to(
          contents,
          at + piece_size,
          entries + cuts.moved(input.entries(), line_count),
          line_count + lines,
        )
        :refused(mistake) => read_text(contents, true).mistake_line == line_count + mistake.line
      }
    }
  } by {
    if cuts.reads_up_to(contents, at, entries, line_count) {
      cuts.piece_follows(contents, at, at + piece_size, entries, line_count)
    }
  }
}

// At the end, the tables that were handed out are all that the contents have.
pub proof fn reads_everything(source: Source) {
  spec entries = format.entries_of(source.tables, source.lines, source.headings)

  require source.has_ended()

  claim every contents: List<u8> {
    if source.has_read(contents) and source.has_size_of(contents) {
      read_text(contents, true).mistake_line is none
        and read_text(contents, true).entries == entries
    }
  }
}

pub spec fn Source.has_size_of(self, contents: [u8]) -> Bool {
  if @origin is :file(source) { source.size == contents.size } else { true }
}
