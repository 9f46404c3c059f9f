import ./samples { cyclic_group, table_by }

fn table_of(lines: [[u8]]) -> Table {
  var draft = HeadedDraft.new(lines[0], false)
  for line in lines[1..] { draft.add_row(line) }
  draft.table()
}

fn parse(text: [u8]) -> Table { table_of(text.split('\n').list()) }

fn complaint(text: [u8]) -> Text {
  _ = parse(text) catch problem { return problem.message() }
  "accepted"
}

test "names are numbered in the heading's order, whatever order the rows are in" {
  expect parse("U6 | 1 5\n1 | 1 5\n5 | 5 1") == cyclic_group(2)
  expect parse("|c b a\na|a c b\n\tc\t|\tc b a\r\nb|b a c") == cyclic_group(3)
  expect parse("left | 1 0\n0 | 0 0\n1 | 1 1") == table_by(2, (x, _) => x)
}

test "names match byte for byte" {
  (e, a) = each(("a", "A"), ("01", "1"), ("é", "e\u{301}"), ("-", ">"), ("~", "\u{a0}"))
  expect parse("{e} | {e} {a}\n{e} | {e} {a}\n{a} | {a} {e}") == cyclic_group(2)
}

test "a name or a title is UTF-8, with no arrow or control character" {
  word = each("a->b", "->", "\u{0}", "a\u{b}", "\u{1f}", "\u{7f}", "\u{80}", "é\u{9f}")
  expect parse("| e {word}") fails :bad_name(_) and parse("{word} | e") fails :bad_name(_)
  for bytes in [[u8(0xff), 'a', 'a'], [0xc0, 0x80, 'a'], [0xed, 0xa0, 0x80], ['a', 'a', 0xce]] {
    expect parse(concat(["| ", bytes])) fails :bad_name(_)
  }
}

test "each mistake in a heading has its message" {
  expect complaint("| e | a") == "this line has more than one bar"
  expect complaint("Z 2 | e a") == "a title can only be one word"
  expect complaint("Z |") == "this heading has no names after its bar"
  expect complaint("| e a e") == `"e" is in the heading twice`
  expect complaint("| a->b")
    == `"a->b" can't be a name or title: those are UTF-8, with no -> or control character`
}

test "each mistake in a row has its message" {
  expect complaint("| e a\ne | e a |") == "this line has more than one bar"
  expect complaint("| e a\n{each("", "e a")} | e a")
    == "a row needs exactly one name before its bar"
  expect complaint("| e a\nb | e a") == `"b" isn't in the heading`
  expect complaint("| e a\ne | e a -i") == `"-i" isn't in the heading`
  expect complaint("| e a\na | a e\na | a e") == `"a" already has a row`
  expect complaint("| e a\ne | e") == "this row has 1 entry, but the heading has 2 names"
  expect complaint("| e\ne | e e") == "this row has 2 entries, but the heading has 1 name"
  expect complaint("| e b a\ne | e b a") == `this table has no row for "b"`
}

test "the longest heading is read, and a longer one is refused" {
  heading = "| " + List.filled_by(65_536, x => "g{x}").join(" ")
  expect complaint(heading) == `this table has no row for "g0"`
  expect complaint(heading + " more") == "a table can have at most 65,536 elements"
}
