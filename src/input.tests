import random
import ./plain
import ./samples { cyclic_group, table_text }

fn parse(text: [u8]) -> List<(Int, Table)> {
  var parser = Parser.new(true)
  parser.add(text)
  _ = parser.finish()
  plain.tables_of(parser.take_input())
}

fn complaint(text: [u8]) -> Text {
  _ = parse(text) catch mistake { return mistake.message() }
  "accepted"
}

test "comments, tabs and extra blank lines are allowed" {
  expect parse("# two groups\n\n 0\t1 # first row\n# between rows\n1  00\n \n\n0")
    == [(3, cyclic_group(2)), (8, cyclic_group(1))]
  expect parse("").is_empty() and parse("# nothing\n\n").is_empty()
}

test "each mistake is reported with its line" {
  expect complaint("0 1\n1 2") == "line 2: entry 2 isn't a number from 0 to 1"
  expect complaint("0 1\n1") == "line 2: this row has 1 entry, but the table's first row has 2"
  expect complaint("0 1\n1 0 0")
    == "line 2: this row has 3 entries, but the table's first row has 2"
  expect complaint("0\n\n0 1\n\n1 0") == "line 3: this table has 2 columns, but only 1 row"
  expect complaint("0 0 0\n0 0 0") == "line 1: this table has 3 columns, but only 2 rows"
  expect complaint("0 1\n1 0\n# next\n0 1")
    == "line 4: expected a blank line, since the table above has its 2 rows"
}

test "an entry has only digits, and a large one doesn't wrap around" {
  entry = each("e", "-0", "+1", "1.0", "1,", "0x1", "é", "65536", "18446744073709551616")
  expect complaint("{entry} 0\n0 0") == "line 1: entry 1 isn't a number from 0 to 1"
}

test "the widest row is read, and a wider one is refused" {
  expect complaint("65535 ".repeat(65_536))
    == "line 1: this table has 65536 columns, but only 1 row"
  expect complaint("0 ".repeat(65_537)) == "line 1: a table can have at most 65,536 elements"
}

test "tables that are written out read back the same" (seed: u32) {
  var rng = random.new(seed)
  written = List.filled_by(rng.below(5), _ => {
    order = rng.between(1, 12)
    samples.random_table(edit rng, order)
  })

  expect parse(written.map(table => table_text(table)).join("\n")).map(found => found.1) == written
}

test "damaged input is refused, or else read as it's written" (position: u16, new_byte: u8?) {
  var text = copy "0 1 2\n1 2 0\n2 0 1 # a group\n\n0 0\n0 1\n".bytes
  at = Int(position) % text.size
  if new_byte is some(byte) { text[at] = byte } else { text.truncate(at) }
  input = parse(text) catch mistake {
    expect 1 <= mistake.line <= 7
    return
  }

  written =
    text.split('\n').list().flat_map(line => line.cut('#').0.words().map(word => word.to_int()))
  expect input.flat_map(((_, table)) => table.products.map(product => some(Int(product))))
    == written
}
