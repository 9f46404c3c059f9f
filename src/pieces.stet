// Cuts the input into pieces of whole tables, and works on a batch of pieces at a time, on all
// cores. Each core reads and parses its own pieces of a file. A stream is parsed as it arrives.
part file_pieces, stream_pieces, proofs/pieces

import cores
import io
import system
import ./breaks { fill, find_break, holds }
import ./spec/cuts { next_cut, piece_start }
import ./spec/format { Entry, Reading, read_text }
import ./spec/grids { Heading }
import ./input { Input }
import ./mistakes { Mistake }
import ./parser { Parser }
import ./tables { Table }
import ./spec/words

type ByteCount = Int where it > 0

// Tests make these small.
pub data Sizes {
  piece: ByteCount = 1 << 18,
  read: ByteCount = 1 << 15,
  most_pieces_in_batch: Int = 64,
}

// The line numbers in the piece's Input need `lines_before` added.
pub data Piece<R> { lines_before: Size, input: ProofOnly<Input>, result: R }

inline fn for_proofs(input: Input) -> ProofOnly<Input> { proof_only(input) }

// This is only optional for the sake of claims, to which it's none if the work wouldn't return.
pub fn result_of<R: Owned>(input: Input, work: concurrent fn(Input) -> R) -> R? { work(input) }

pub spec fn is_made_by<R: Owned>(given: R, input: Input, work: concurrent fn(Input) -> R) -> Bool {
  result_of(input, work) is some(made) and identical(given, made)
}

// `at` is where the next piece starts to look for its first table.
type FileSource { file: io.File, size: Int, at: Size = 0, line_count: Int = 0 }
type StreamSource { reader: io.Reader, parser: Parser, has_ended: Bool = false }
type Origin = file(FileSource) | stream(StreamSource)

// The lines of the whole input that the piece's tables start on.
pub spec fn Piece.lines<R>(self) -> [Int] { moved_down(@input.lines, @lines_before) }

pub spec fn moved_down(lines: [Size], count: Size) -> [Int] { lines.map(line => count + line) }

// `tables` are those that have been handed out, `lines` says where they start, and `headings` what
// their elements are called.
pub type Source {
  origin: Origin,
  sizes: Sizes,
  pieces_in_batch: Int = 2,
  pub readonly tables: ProofOnly<List<Table>> = proof_only([]),
  pub readonly lines: ProofOnly<List<Int>> = proof_only([]),
  pub readonly headings: ProofOnly<List<Heading?>> = proof_only([]),
}

// Whether all that has been read agrees with these contents. For a file, so does its size.
pub spec fn Source.holds(self, contents: [u8]) -> Bool {
  match @origin {
    :file(source) => holds(source.file, source.size, contents)
    :stream(source) => io.holds(source.reader.name, contents)
  }
}

pub spec fn Source.has_same_origin(self, before: Source) -> Bool {
  match @origin {
    :file(now) =>
      before.origin is :file(then) and now.file.name == then.file.name and now.size == then.size
    :stream(now) => before.origin is :stream(then) and now.reader.name == then.reader.name
  }
}

// Whether the tables that it has handed out are those of the contents, as far as it has got.
pub spec fn Source.has_read(self, contents: [u8]) -> Bool {
  opaque

  if not @tables.size == @lines.size == @headings.size { return false }
  entries = format.entries_of(@tables, @lines, @headings)
  match @origin {
    :file(source) => cuts.reads_up_to(contents, source.at, entries, source.line_count)
    :stream(source) => source.has_read(contents) and source.parser.taken == entries
  }
}

pub spec fn Source.has_ended(self) -> Bool {
  match @origin {
    :file(source) => source.at >= source.size
    :stream(source) => source.has_ended
  }
}

// Reads standard input if there's no path.
pub fn Source.open(path: Path?, sizes: Sizes) -> Source {
  claim if succeeds {
    result.tables == [] and result.lines == [] and result.headings == []
  }

  claim every contents: List<u8> {
    if succeeds { result.has_read(contents) }
  }

  Source { origin: open_origin(path, sizes), sizes }
}

fn open_origin(path: Path?, sizes: Sizes) -> Origin {
  // The claims about a file are about its first `size` bytes, so those have to be all of it.
  claim if succeeds and result is :file(source) {
    last io.File.stat returned opened and source.size == opened.size
  }

  found = if path is some(name) { some(io.open(name)) } else { io.open_stdin() }
  file = take found else return stream_of(io.stdin())
  stat = file.stat()
  if stat.kind is :file and stat.size > sizes.piece {
    :file(FileSource { file, size: stat.size })
  } else {
    stream_of(file.into_reader())
  }
}

fn stream_of(take reader: io.Reader) -> Origin {
  :stream(StreamSource { reader, parser: Parser.new(true) })
}

// Returns what `work` makes of each of the next few pieces, or none at the end of the input.
// Batches start small, so that what the first ones teach the caller can help with the rest.
pub fn Source.next_batch<R: Copy + Owned>(
  edit self,
  work: concurrent fn(Input) -> R,
) -> List<Piece<R>>? {
  claim if succeeds and result is some(batch) {
    every piece in batch { is_made_by(piece.result, piece.input, work) }
  }

  claim if succeeds {
    @tables == old @tables + (result else []).flat_map(piece => piece.input.tables)
  }

  claim if succeeds {
    @lines == old @lines + (result else []).flat_map(piece => piece.lines())
  }

  claim if succeeds {
    @headings == old @headings + (result else []).flat_map(piece => piece.input.headings.all)
  }

  claim if succeeds and result is none { @has_ended() }
  claim @has_same_origin(old self)
  claim every contents: List<u8> {
    if (old self).has_read(contents) and @holds(contents) {
      (old self).holds(contents) and (fails or @has_read(contents))
    }
  }

  claim every contents: List<u8> {
    if (old self).has_read(contents) and @holds(contents) and fails Mistake(mistake) {
      read_text(contents, true).mistake_line == mistake.line
    }
  }

  @pieces_in_batch = min(2 * @pieces_in_batch, @sizes.most_pieces_in_batch)
  earlier: ProofOnly<List<Entry>> = proof_only(format.entries_of(@tables, @lines, @headings))
  batch = match edit @origin {
    :file(source) => {
      if source.at >= source.size { return none }
      source.next_batch(@sizes, @pieces_in_batch, earlier, work)
    }
    :stream(source) => {
      if source.has_ended { return none }
      inputs = source.read_pieces(@sizes, @pieces_in_batch)
      pieces = cores.map(inputs, input => Piece {
        lines_before: 0,
        input: for_proofs(input),
        result: result_of(input, work) else never,
      })

      proof flat_map_same(pieces, piece => piece.entries(), inputs, input => input.entries())
      pieces
    }
  }

  proof if @tables.size == @lines.size == @headings.size {
    adds_entries(@tables, @lines, @headings, batch)
  }

  @tables = proof_only(@tables + batch.flat_map(piece => piece.input.tables))
  @lines = proof_only(@lines + batch.flat_map(piece => piece.lines()))
  @headings = proof_only(@headings + batch.flat_map(piece => piece.input.headings.all))
  batch
}
