// Cuts the input into pieces of whole tables, and works on a batch of pieces at a time, on all
// cores. Each core reads and parses its own pieces of a file. A stream is parsed as it arrives.
part proofs/pieces

import cores
import io
import ./breaks { fill, find_break, holds }
import ./cuts { next_cut, piece_start }
import ./format { Entry, Reading, read_text }
import ./input { Input, Mistake, Parser }
import ./tables { Table }
import ./words

// The first two are in bytes. Tests make them small.
pub data Sizes { piece: Int = 1 << 18, read: Int = 1 << 15, most_pieces_in_batch: Int = 64 }

// The line numbers in the piece's Input need `lines_before` added.
pub data Piece<R> { lines_before: Size, input: ProofOnly<Input>, result: R }

inline fn for_proofs(input: Input) -> ProofOnly<Input> { proof_only(input) }

// `at` is where the next piece starts to look for its first table.
type FileSource { file: io.File, size: Int, at: Int = 0, line_count: Int = 0 }
type StreamSource { reader: io.Reader, parser: Parser, has_ended: Bool = false }
type Origin = file(FileSource) | stream(StreamSource)

// The lines of the whole input that the piece's tables start on.
pub spec fn Piece.lines<R>(self) -> [Int] { moved_down(@input.lines, @lines_before) }

pub spec fn moved_down(lines: [Size], count: Size) -> [Int] { lines.map(line => count + line) }

// `tables` are those that have been handed out, and `lines` says where they start.
pub type Source {
  origin: Origin,
  sizes: Sizes,
  pieces_in_batch: Int = 2,
  pub readonly tables: ProofOnly<List<Table>> = proof_only([]),
  pub readonly lines: ProofOnly<List<Int>> = proof_only([]),
}

pub spec fn Source.has_ended(self) -> Bool {
  match @origin {
    :file(source) => source.at >= source.size
    :stream(source) => source.has_ended
  }
}

// Reads standard input if there's no path.
pub fn Source.open(path: Path?, sizes: Sizes) -> Source {
  claim if succeeds { result.tables == [] and result.lines == [] }

  Source { origin: open_origin(path, sizes), sizes }
}

fn open_origin(path: Path?, sizes: Sizes) -> Origin {
  found = if path is some(name) { some(io.open(name)) } else { io.open_stdin() }
  file = take found else return stream_of(io.stdin())
  stat = file.stat()
  if stat.kind is :file and stat.size > sizes.piece {
    :file(FileSource { file, size: stat.size })
  } else {
    stream_of(file.into_reader())
  }
}

fn stream_of(take reader: io.Reader) -> Origin {
  :stream(StreamSource { reader, parser: Parser.new(true) })
}

// Returns what `work` makes of each of the next few pieces, or none at the end of the input.
// Batches start small, so that what the first ones teach the caller can help with the rest.
pub inline fn Source.next_batch<R: Copy + Owned>(
  edit self,
  work: concurrent fn(Input) -> R,
) -> List<Piece<R>>? {
  claim if succeeds and result is some(batch) {
    every piece in batch { identical(piece.result, work(piece.input)) }
  }

  claim if succeeds {
    @tables == old @tables + (result else []).flat_map(piece => piece.input.tables)
  }

  claim if succeeds {
    @lines == old @lines + (result else []).flat_map(piece => piece.lines())
  }

  claim if succeeds and result is none { @has_ended() }

  @pieces_in_batch = min(2 * @pieces_in_batch, @sizes.most_pieces_in_batch)
  batch = match edit @origin {
    :file(source) => try source.next_batch(@sizes, @pieces_in_batch, work)
    :stream(source) => {
      if source.has_ended { return none }
      inputs = source.read_pieces(@sizes, @pieces_in_batch)
      cores.map(inputs, input => Piece {
        lines_before: 0,
        input: for_proofs(input),
        result: work(input),
      })
    }
  }

  @tables = proof_only(@tables + batch.flat_map(piece => piece.input.tables))
  @lines = proof_only(@lines + batch.flat_map(piece => piece.lines()))
  batch
}

fn StreamSource.read_pieces(edit self, sizes: Sizes, count: Int) -> List<Input> {
  var inputs = List<Input>()
  while inputs.size < count and not @has_ended {
    var bytes_read = 0
    while bytes_read < sizes.piece and not @has_ended {
      size = min(@reader.fill(1), sizes.read)

      // A short read may be from a person, who should hear of a mistake at once.
      @parser.add(@reader.buffered()[..size], size > sizes.read / 32)
      @reader.skip(size)
      bytes_read += size
      @has_ended = size == 0
    }

    if @has_ended { _ = @parser.finish() }
    inputs.push(@parser.take_input())
  }

  inputs
}

// A piece can't know its line numbers until those before it are counted, so it can't fail with one.
type Outcome<R> = done(line_count: Int, input: ProofOnly<Input>, result: R) | refused(Mistake)

inline fn FileSource.next_batch<R: Copy + Owned>(
  edit self,
  sizes: Sizes,
  most_pieces: Int,
  work: concurrent fn(Input) -> R,
) -> List<Piece<R>>? {
  claim if succeeds and result is some(batch) {
    every piece in batch { identical(piece.result, work(piece.input)) }
  }

  claim if succeeds and result is none { @at >= @size }

  if @at >= @size { return none }
  count = min(most_pieces, (@size - @at).ceil_div(sizes.piece))
  starts = List.filled_by(count, i => @at + i * sizes.piece)
  @at += count * sizes.piece
  file = @file
  size = @size
  outcomes = cores.map(starts, from => {
    (line_count, input) = read_piece(file, size, from, sizes) catch Mistake(mistake) {
      return Outcome<R>.refused(mistake)
    }

    :done(line_count, for_proofs(input), work(input))
  })

  prove every outcome in outcomes {
    if outcome is :done(_, input, made) { identical(made, work(input)) }
  }

  var pieces = List<Piece<R>>()
  for outcome in take outcomes {
    invariant every piece in pieces { identical(piece.result, work(piece.input)) }

    match take outcome {
      :refused(mistake) => fail Mistake { ..mistake, line: @line_count + mistake.line }
      :done(line_count, input, result) => {
        pieces.push(Piece { lines_before: @line_count, input, result })
        @line_count += line_count
      }
    }
  }

  pieces
}

// A piece starts after the first break in its own range of the file, and ends after the first break
// beyond that range. It's empty if its range has none. Returns its count of lines, and its tables.
fn read_piece(file: io.File, size: Int, from: Int, sizes: Sizes) -> (Int, Input) {
  require 0 <= from < size, sizes.piece > 0
  claim every contents: List<u8> {
    if succeeds and holds(file, size, contents) {
      cuts.read_piece(contents, from, from + sizes.piece)
        == Reading { entries: result.1.entries(), line_count: result.0 }
    }
  }

  claim every contents: List<u8> {
    if fails Mistake(mistake) and holds(file, size, contents) {
      cuts.read_piece(contents, from, from + sizes.piece).mistake_line == mistake.line
    }
  }

  to = min(from + sizes.piece, size)
  var buffer = List.filled(sizes.read, u8(0))
  edit probe = buffer[..sizes.read.ceil_div(16)]
  prove every contents: List<u8> { range_has_piece(contents, from, to, sizes.piece, size) } by {
    if contents.size == size { finds_piece(contents, from, to, sizes.piece) }
  }

  var start = 0
  if from > 0 {
    start = find_break(file, size, from, to, edit probe) else return (0, Input.new())
  }

  end = find_break(file, size, to, size, edit probe) else size
  parse_range(file, size, start, end, from == 0, edit buffer)
}

// Returns the count of lines in start..end, and their tables.
fn parse_range(
  file: io.File,
  size: Int,
  start: Int,
  end: Int,
  is_at_start: Bool,
  edit buffer: [u8],
) -> (Int, Input) {
  claim every contents: List<u8> {
    if succeeds and holds(file, size, contents) and 0 <= start <= end <= size {
      read_text(contents[start..end], is_at_start)
        == Reading { entries: result.1.entries(), line_count: result.0 }
    }
  }

  claim every contents: List<u8> {
    if fails Mistake(mistake) and holds(file, size, contents) and 0 <= start <= end <= size {
      read_text(contents[start..end], is_at_start).mistake_line == mistake.line
    }
  }

  var parser = Parser.new(is_at_start), at = start
  while at < end {
    invariant parser.is_reading() and parser.taken == [] and parser.starts_input == is_at_start
    invariant at == start + parser.text.size and (at == start or at <= end)
    invariant every contents: List<u8> {
      if holds(file, size, contents) and 0 <= start <= end <= size {
        parser.text == contents[start..at]
      }
    }

    edit text = buffer.first_items(end - at)
    fill(file, at, edit text)
    spec so_far = parser.text + text
    prove every contents: List<u8> {
      if holds(file, size, contents) and 0 <= start <= end <= size {
        so_far == contents[start..at + text.size]
          and has_mistakes_of(contents[start..end], so_far, is_at_start)
      }
    } by {
      if holds(file, size, contents) and 0 <= start <= end <= size {
        prove so_far == contents[start..end][..so_far.size]
        cuts.mistake_stays(contents[start..end], so_far.size, is_at_start)
      }
    }

    parser.add(text, true)
    at += text.size
  }

  line_count = parser.finish()
  (line_count, parser.take_input())
}
