import random
import system { FakeDisk }
import ./samples
import ./slow_reader

with Fs, Disk, FileInfo, FileControl = FakeDisk.new()

fn read_all(take source: Source) -> List<(Int, Table)> {
  var found = List<(Int, Table)>()
  while source.next_batch(input => input) is some(batch) {
    for piece in batch {
      for (line, table) in slow_reader.tables_of(piece.result) {
        found.push((piece.lines_before + line, table))
      }
    }
  }

  found
}

fn open_text(text: [u8], sizes: Sizes, is_stream: Bool) -> Source {
  Fs.files["in"] = copy text
  if not is_stream { return Source.open("in", sizes) }
  Source { origin: stream_of(io.reader("in")), sizes }
}

fn any_sizes(edit rng: random.Rng, text: [u8]) -> Sizes {
  piece = rng.between(1, text.size / 4 + 2)
  read = rng.between(1 + text.size / 100, 2 + text.size)
  Sizes { piece, read, most_pieces_in_batch: rng.between(1, 5) }
}

test "however it's cut, the input has the slow reader's tables or mistake" (seed: u32) {
  var rng = random.new(seed)
  text = samples.any_text(edit rng, 70, headed_in_4: each(0, 2))
  source = open_text(text, any_sizes(edit rng, text), each(false, true))
  expected = slow_reader.parse(text) catch mistake {
    _ = read_all(source) catch Mistake(found) {
      expect found == mistake
      return
    }

    panic("a mistake was missed")
  }

  expect read_all(source) == expected
}

// The rows that an editor shows, if it ends lines at carriage returns as well as at newlines.
fn rows_shown(text: [u8]) -> List<List<Int?>> {
  lines = (text.strip_prefix(words.byte_order_mark) else text).replace("\r", "\n")
  lines.split('\n')
    .map(line => line.cut('#').0.words().map(word => word.to_int()))
    .filter(row => not row.is_empty())
}

test "every row that an editor shows is read, unless the input is refused" (seed: u32) {
  var rng = random.new(seed), text = List<u8>()
  for _ in 0..rng.between(1, 4) {
    order = rng.between(1, 9)
    table = samples.table_text(samples.random_table(edit rng, order))
    paragraph = ["", "# a name\n"][rng.below(2)] + table
    ending = ["\n", "\r\n", "\r \r\n", "\r", "\r\t", " # a note\r"][rng.below(6)]
    text.extend(paragraph.replace("\n", ending) + "\n\n")
  }

  found = read_all(
    open_text(text, any_sizes(edit rng, text), each(false, true))
  ) catch Mistake(mistake) {
    expect text.split('\n').list()[mistake.line - 1].trim_end().has('\r')
    return
  }

  rows = found.flat_map(((_, table)) => {
    table.products.chunks(table.order).map(row => row.map(product => some(Int(product))))
  })

  expect rows == rows_shown(text)
}

test "a piece may start anywhere in a run of blank lines and comments" {
  text = "\n \n0\n\n\n\t \r\n# one\n\n0 1\n#\n1 0\n \n0\n\n|e\n#\n-\ne|e\n\n "
  sizes = Sizes { piece: each(1..text.size), read: each(1, 3, 64) }
  expect read_all(open_text(text, sizes, false)) == slow_reader.parse(text)
}

test "a byte-order mark is only dropped at the start of the input" {
  source = open_text("\u{feff}0\n\n\u{feff}0\n", Sizes { piece: each(1..12) }, each(false, true))
  expect read_all(source) fails Mistake { line: 3, .. }
}

test "a file that shrinks while it's read is refused" {
  source = open_text("0\n\n0\n\n0\n", Sizes { piece: 2 }, false)
  io.open_to_write("in").resize(4)
  expect read_all(source) fails io.Error { reason: :busy, .. }
}
