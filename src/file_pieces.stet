// Has each core read and parse its own pieces of a file.
part of pieces

// A piece can't know its line numbers until those before it are counted, so it can't fail with one.
type Outcome<R> = done(line_count: Int, input: ProofOnly<Input>, result: R) | refused(Mistake)

inline fn FileSource.next_batch<R: Copy + Owned>(
  edit self,
  sizes: Sizes,
  most_pieces: Int,
  earlier: ProofOnly<List<Entry>>,
  work: concurrent fn(Input) -> R,
) -> List<Piece<R>> {
  claim if succeeds {
    every piece in result { is_made_by(piece.result, piece.input, work) }
  }

  claim @file.name == old @file.name and @size == old @size
  claim every contents: List<u8> {
    if holds(@file, @size, contents)
        and cuts.reads_up_to(contents, old @at, earlier, old @line_count)
        and succeeds {
      cuts.reads_up_to(contents, @at, earlier + entries_in(result), @line_count)
    }
  }

  claim every contents: List<u8> {
    if holds(@file, @size, contents)
        and cuts.reads_up_to(contents, old @at, earlier, old @line_count)
        and fails Mistake(mistake) {
      read_text(contents, true).mistake_line == mistake.line
    }
  }

  count = min(most_pieces, (@size - @at).ceil_div(sizes.piece))
  starts = List.filled_by(count, i => @at + i * sizes.piece)
  file = @file
  size = @size
  outcomes = cores.map(starts, from => {
    (line_count, input) = read_piece(file, size, from, sizes) catch Mistake(mistake) {
      return Outcome<R>.refused(mistake)
    }

    :done(line_count, for_proofs(input), result_of(input, work) else never)
  })

  prove every contents: List<u8> {
    if holds(@file, @size, contents) { are_outcomes(outcomes, contents, @at, sizes.piece) }
  }

  prove every outcome in outcomes {
    if outcome is :done(_, input, made) { is_made_by(made, input, work) }
  }

  spec given = outcomes
  var pieces = List<Piece<R>>()
  for done, outcome in take outcomes {
    invariant @file.name == old @file.name
      and @size == old @size
      and @at == old @at + done * sizes.piece

    invariant every piece in pieces { is_made_by(piece.result, piece.input, work) }
    invariant every contents: List<u8> {
      if are_outcomes(given, contents, old @at, sizes.piece)
          and cuts.reads_up_to(contents, old @at, earlier, old @line_count) {
        cuts.reads_up_to(contents, @at, earlier + entries_in(pieces), @line_count)
      }
    }

    proof outcome_follows(given[done], @at, sizes.piece, earlier + entries_in(pieces), @line_count)
    match take outcome {
      :refused(mistake) => fail Mistake { ..mistake, line: @line_count + mistake.line }
      :done(line_count, input, result) => {
        pieces.push(Piece { lines_before: @line_count, input, result })
        @line_count += line_count
        @at += sizes.piece
      }
    }
  }

  pieces
}

// A piece starts after the first break in its own range of the file, and ends after the first break
// beyond that range. It's empty if its range has none. Returns its count of lines, and its tables.
fn read_piece(file: io.File, size: Int, from: Int, sizes: Sizes) -> (Int, Input) {
  require 0 <= from < size
  claim every contents: List<u8> {
    if succeeds and holds(file, size, contents) {
      cuts.read_piece(contents, from, from + sizes.piece)
        == Reading { entries: result.1.entries(), line_count: result.0 }
    }
  }

  claim every contents: List<u8> {
    if fails Mistake(mistake) and holds(file, size, contents) {
      cuts.read_piece(contents, from, from + sizes.piece).mistake_line == mistake.line
    }
  }

  to = min(from + sizes.piece, size)
  var buffer = List.filled(sizes.read, u8(0))
  edit probe = buffer[..sizes.read.ceil_div(16)]
  prove every contents: List<u8> { range_has_piece(contents, from, to, sizes.piece, size) }

  var start = 0
  if from > 0 {
    start = find_break(file, size, from, to, edit probe) else return (0, Input.new())
  }

  end = find_break(file, size, to, size, edit probe) else size
  parse_range(file, size, start, end, from == 0, edit buffer)
}

// Returns the count of lines in start..end, and their tables.
fn parse_range(
  file: io.File,
  size: Int,
  start: Int,
  end: Int,
  is_at_start: Bool,
  edit buffer: [u8],
) -> (Int, Input) {
  claim every contents: List<u8> {
    if succeeds and holds(file, size, contents) and 0 <= start <= end <= size {
      read_text(contents[start..end], is_at_start)
        == Reading { entries: result.1.entries(), line_count: result.0 }
    }
  }

  claim every contents: List<u8> {
    if fails Mistake(mistake) and holds(file, size, contents) and 0 <= start <= end <= size {
      read_text(contents[start..end], is_at_start).mistake_line == mistake.line
    }
  }

  var parser = Parser.new(is_at_start), at = start
  while at < end {
    invariant parser.is_reading() and parser.taken == [] and parser.starts_input == is_at_start
    invariant every contents: List<u8> {
      if holds(file, size, contents) and 0 <= start <= end <= size {
        parser.text == contents[start..at]
      }
    }

    edit text = buffer.first_items(end - at)
    fill(file, at, edit text)
    spec so_far = parser.text + text
    prove every contents: List<u8> {
      if holds(file, size, contents) and 0 <= start <= end <= size {
        so_far == contents[start..at + text.size]
          and has_mistakes_of(contents[start..end], so_far, is_at_start)
      }
    } by {
      if holds(file, size, contents) and 0 <= start <= end <= size {
        cuts.mistake_stays(contents[start..end], so_far.size, is_at_start)
      }
    }

    parser.add(text, true)
    at += text.size
  }

  line_count = parser.finish()
  (line_count, parser.take_input())
}
