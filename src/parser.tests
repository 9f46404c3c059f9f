import random
import ./samples { cyclic_group, table_text }
import ./slow_reader

fn parse(text: [u8]) -> List<(Int, Table)> {
  var parser = Parser.new(true)
  parser.add(text, true)
  _ = parser.finish()
  slow_reader.tables_of(parser.take_input())
}

fn complaint(text: [u8]) -> Text {
  _ = parse(text) catch mistake { return mistake.message() }
  "accepted"
}

test "comments, tabs and extra blank lines are allowed" {
  expect parse("# two groups\n\n 0\t1 # first row\n# between rows\n1  00\n \n\n0")
    == [(3, cyclic_group(2)), (8, cyclic_group(1))]
  expect parse("").is_empty() and parse("# nothing\n\n").is_empty()
}

test "each mistake is reported with its line" {
  expect complaint("0 1\n1 2") == "line 2: entry 2 isn't a number from 0 to 1"
  expect complaint("0 1\n1") == "line 2: this row has 1 entry, but the table's first row has 2"
  expect complaint("0 1\n1 0 0")
    == "line 2: this row has 3 entries, but the table's first row has 2"
  expect complaint("0\n\n0 1\n\n1 0") == "line 3: this table has 2 columns, but only 1 row"
  expect complaint("0 0 0\n0 0 0") == "line 1: this table has 3 columns, but only 2 rows"
  expect complaint("0 1\n1 0\n# next\n0 1")
    == "line 4: expected a blank line, since the table above has its 2 rows"
}

const stray_return = "this line goes on after a carriage return, but lines must end in newlines"

test "a carriage return is the mistake, whatever else is wrong with its line" {
  line = each("1 0\r# a note", "\r#", "1 0\r\u{b}", "x\r0", "1\r0 0", "0\r".repeat(65_537))
  before = each("0 1\n1 0\n", "0\n\n", "\n0 1\n", "\u{feff}\r\n#\n")
  expect complaint(before + line + each("", "\n", "\r\n\n0\n")) == "line 3: {stray_return}"
}

test "a table that's short is only reported first if it ended before the carriage return" {
  expect complaint("0 1\n\n#\r1 0\n") == "line 1: this table has 2 columns, but only 1 row"
  expect complaint("0 1\n#\r1 0\n\n") == "line 2: {stray_return}"
}

test "carriage returns at the end of a row make no blank line" {
  expect complaint("0\r\r\n0\n")
    == "line 2: expected a blank line, since the table above has its 1 row"
}

test "an entry has only digits, and a large one doesn't wrap around" {
  entry = each("e", "-0", "+1", "1.0", "1,", "0x1", "é", "65536", "18446744073709551616")
  expect complaint("{entry} 0\n0 0") == "line 1: entry 1 isn't a number from 0 to 1"
}

test "the widest row is read, and a wider one is refused" {
  expect complaint("65535 ".repeat(65_536))
    == "line 1: this table has 65536 columns, but only 1 row"
  expect complaint("0 ".repeat(65_537)) == "line 1: a table can have at most 65,536 elements"
}

test "tables that are written out read back the same" (seed: u32) {
  var rng = random.new(seed)
  written = List.filled_by(rng.below(5), _ => {
    order = rng.between(1, 12)
    samples.random_table(edit rng, order)
  })

  expect parse(written.map(table => table_text(table)).join("\n")).map(found => found.1) == written
}

test "damaged input is refused, or else read as it's written" (position: u16, new_byte: u8?) {
  var text = copy "0 1 2\n1 2 0\n2 0 1 # a group\n\n0 0\n0 1\n".bytes
  at = Int(position) % text.size
  if new_byte is some(byte) { text[at] = byte } else { text.truncate(at) }
  input = parse(text) catch mistake {
    expect 1 <= mistake.line <= 7
    return
  }

  written =
    text.split('\n').list().flat_map(line => line.cut('#').0.words().map(word => word.to_int()))
  expect input.flat_map(((_, table)) => table.products.map(product => some(Int(product))))
    == written
}

// The first line and the last few are never read by vectors, so the table goes between two others.
test "any one byte of a table is read as the slow reader does" (position: u16, byte: u8) {
  order = each(1, 4, 5, 8, 9, 11, 64)
  var table = table_text(cyclic_group(order)).into_bytes() + ['\n']
  table[Int(position) % table.size] = if byte < 128 {
    byte
  } else {
    "\n\r\t 0189#\u{b}"[Int(byte) % 10]
  }

  text = concat(["0\n\n", table, table_text(cyclic_group(8))])
  expected = slow_reader.parse(text) catch mistake {
    expect complaint(text) == mistake.message()
    return
  }

  expect parse(text) == expected
}

test "a mistake is found at once, unless more text is coming" {
  var parser = Parser.new(true)
  expect parser.add("0 1\n1 2\n", false) fails Mistake { line: 2, .. }
}

test "headed tables mix with plain ones, and start at their headings" {
  text = "\u{feff}| e a # a | b\n# - \n-+- # |\na|a e\n#\ne|e a\r\n\n0 # |\n\n\nU | 1\n1 | 1"
  expect parse(text) == [(1, cyclic_group(2)), (8, cyclic_group(1)), (11, cyclic_group(1))]
}

test "a ruling doesn't disturb the large numbers that follow it" {
  expect parse("| e\n- + -\ne | e\n\n" + table_text(cyclic_group(102)))
    == [(1, cyclic_group(1)), (5, cyclic_group(102))]
}

test "a bar is in every row of a table, or in none" {
  expect complaint("0 1\n1 | 0")
    == "line 2: this line has a bar, but its table's first line has none"
  expect complaint("0\n| e\ne | e")
    == "line 2: expected a blank line, since the table above has its 1 row"
  expect complaint("| 0 1\n0 | 0 1\n{each("1 0", "1 1 0", "--=--")}\n\n")
    == "line 3: this row has no bar, but its table has a heading"
}

test "there's at most one ruling, and it's just below the heading" {
  expect complaint(each("| e\n--\n--\ne | e", "| e\ne | e\n--", "| e a\ne | e a\n+\na | a e"))
    == "line 3: a table can have only one ruling, between its heading and its first row"
  expect complaint("--+--\n| e\ne | e") == "line 1: entry 1 isn't a number from 0 to 0"
  expect complaint("0 1\n- +\n1 0") == "line 2: entry 1 isn't a number from 0 to 1"
  expect complaint("| e\n--|--\ne | e") == `line 2: "--" isn't in the heading`
}

test "a missing row is reported at the heading, unless there's a mistake before the table ends" {
  expect complaint("0\n\n| e a\n--\n\nx") == `line 3: this table has no row for "e"`
  expect complaint("| e a b\nb | e a")
    == "line 2: this row has 2 entries, but the heading has 3 names"
  expect complaint("| e a\ne | e a\ra | a e\n") == "line 2: {stray_return}"
}

test "any one byte of a headed table is read as the slow reader does" {
  var table = copy "Z | e 1\n-+-\n1 | 1 e\ne | e 1 #\n\n".bytes
  table[each(0..table.size)] = "\n\r 01e#|->\u{b}é"[each(0..13)]
  text = concat(["0\n\n", table, table_text(cyclic_group(8))])
  expected = slow_reader.parse(text) catch mistake {
    expect complaint(text) == mistake.message()
    return
  }

  expect parse(text) == expected
}

test "only white space after a heading's first # is a mistake, and a carriage return comes first" {
  for comment in ["#1", "##", "# #", "#\u{b}", "#\u{a0}"] {
    expect parse("| e {comment}\ne | e") == [(1, cyclic_group(1))]
  }

  expect parse("\u{feff}| e #\r\u{c}\r\ne | e") fails Mistake {
    line: 1,
    problem: :empty_heading_comment,
  }

  expect complaint("| e\r #\ne | e") == "line 1: {stray_return}"
}

test "a table with a name that ends in # is refused, and never read without it" (seed: u32) {
  var rng = random.new(seed)
  order = rng.between(1, 5)
  table = samples.any_table(edit rng, order)
  var names = samples.random_names(edit rng, order)
  marked = rng.below(order)
  names[marked] = ["#", "C#", "ρ#"][rng.below(3)]
  title = samples.random_title(edit rng)
  ending = ["\n", "\r\n", " \t\u{c}\n"][rng.below(3)]
  text = ["", "0\n\n", "#\n"][rng.below(3)] + samples.headed_text(edit rng, title, names, table)
  expect parse(text.replace("\n", ending)) fails Mistake { .. }
}
