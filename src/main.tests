// These tests run the real main on a simulated machine.
import random
import server/scenarios { CommandResult, run_command, start_command }
import ./samples { cyclic_group, table_by, table_text }
import ./steps { fingerprint_of }
import ./tables { Table }

const two_element_tables = "# xor\n0 1\n1 0\n\n# and\n0 0\n0 1\n\n# xnor\n1 0\n0 1\n"

fn with_tool(scene: fn()) { scenarios.run(main, autostart: false, scene: scene) }

// Runs the tool on this text from a file and from a pipe, which have to give the same result.
fn classify(text: Str, options: Str = "") -> CommandResult {
  var result = CommandResult {}
  with_tool(() => {
    scenarios.write_file("in", text)
    result = run_command("{options} in")
    expect run_command(options, input: text) == result
  })

  result
}

fn printed(stdout: Str) -> CommandResult { CommandResult { stdout } }

fn refused(message: Str) -> CommandResult {
  CommandResult { exit_code: 1, stderr: "classify: {message}\n" }
}

test "it prints each class's size, representative and renamings" with scenarios {
  conjunction = table_by(2, (x, y) => x & y)
  expected = """
    3 tables in 2 classes, after 1 direct comparison

    class 1: 2 tables of order 2, fingerprint {fingerprint_of(cyclic_group(2)).hex(16)}
        0 1
        1 0
      table 1 (line 2): 0->0 1->1
      table 3 (line 10): 0->1 1->0

    class 2: 1 table of order 2, fingerprint {fingerprint_of(conjunction).hex(16)}
        0 0
        0 1
      table 2 (line 6): 0->0 1->1

    """
  expect classify(two_element_tables) == printed(expected)
  with_tool(() => {
    expect run_command("-", input: two_element_tables.replace("\n", "\r\n")) == printed(expected)
  })
}

test "columns line up when elements have two digits" with scenarios {
  lines = classify(table_text(cyclic_group(11))).stdout
  expect lines.contains("\n     9 10  0  1  2  3  4  5  6  7  8\n    10  0  1  2  3")
}

fn number(digits: Str?) -> u16 { u16(digits?.to_int() else panic("expected a number")) }

// This reads only what was printed, as a student who doubted it would.
test "each table is listed once, with a renaming into the printed representative" (seed: u32)
    with scenarios {
  var rng = random.new(seed)
  all = List.filled_by(rng.between(1, 10), _ => {
    order = rng.between(1, 4)
    table = samples.any_table(edit rng, order)
    samples.shuffled(edit rng, table)
  })

  output = classify(all.map(table => table_text(table)).join("\n")).stdout
  var listed = List<Int>(), structures = Set<List<u16>>()
  for paragraph in output.split_text("\n\n").list()[1..] {
    lines = paragraph.lines()
    size = number(lines[0].words().get(2))
    order = number(lines[0].cut(',').0.words().last())
    expect lines.size == 1 + order + size
    products = lines[1..1 + order].flat_map(row => row.words().map(word => number(word)))
    representative = Table { order, products }
    expect structures.add(samples.least_relabeling(representative))
    for line in lines[1 + order..] {
      words = line.words().list()
      position = number(words[1]) - 1
      names = words[4..].map(pair => number(pair.cut('>').1))
      expect samples.plain_is_renaming(all[position], names, representative)
      listed.push(position)
    }
  }

  expect listed.sorted() == List.filled_by(all.size, i => i)
}

test "empty input has no classes" with scenarios {
  expect classify("") == printed("0 tables in 0 classes, after 0 direct comparisons\n")
}

test "a mistake or a missing file is reported, and no classes are printed" with scenarios {
  expect classify("0\n\n1 2\n2 1\n") == refused("line 3: entry 2 isn't a number from 0 to 1")
  with_tool(() => {
    expect run_command("x")
      == CommandResult { exit_code: 2, stderr: "classify: \"x\": no such file or folder\n" }
    expect run_command("--help").stdout.contains("usage")
  })
}

test "a line that goes on after a carriage return is refused" with scenarios {
  (text, line) = each(
    ("# two tables\r0 1\r1 0\r\r1 0\r0 1\r", 1),
    ("0 1\n1 0\n\n# second\r1 0\r0 1\r\n", 4),
    ("0 1\r1 0\r", 1),
    ("0 1\r\n1\r0\r\n", 2),
    ("0 1\n\r1 0\n", 2),
  )
  problem = "this line goes on after a carriage return, but lines must end in newlines"
  expect classify(text) == refused("line {line}: {problem}")
}

test "a mistake on a line before a carriage return comes first" with scenarios {
  expect classify("0 1\n1 2\n\n# second\r0\n")
    == refused("line 2: entry 2 isn't a number from 0 to 1")
}

test "a carriage return may have white space after it" with scenarios {
  (text, second_line) = each(
    ("# two tables\r\n0 1 # first row\r\n1 0\r\n\r\n1 0\r\n0 1\r", 5),
    ("# two tables\r \t\r\n0 1\r\r\n1 0\r\r\n\r\r\n# second\r\r\n1 0\r \n0 1\r\r\n# end\r", 6),
  )
  expected = """
    2 tables in 1 class, after 1 direct comparison

    class 1: 2 tables of order 2, fingerprint {fingerprint_of(cyclic_group(2)).hex(16)}
        0 1
        1 0
      table 1 (line 2): 0->0 1->1
      table 2 (line {second_line}): 0->1 1->0

    """
  expect classify(text) == printed(expected)
}

test "a reader that goes away ends the tool with 141" with scenarios {
  with_tool(() => {
    scenarios.write_file("in", two_element_tables)
    process = start_command("in")
    process.close_output()
    expect process.wait_for_exit(1m) == 141
  })
}

test "a mistake in a headed table is refused with its line, and quotes the name" with scenarios {
  (text, message) = each(
    ("* | 1 -1 i\n1 | 1 -1 i\n-1 | -1 1 -i\ni | i -i -1\n", `line 3: "-i" isn't in the heading`),
    ("* | e a\ne | e a\ne | a e\n", `line 3: "e" already has a row`),
    (
      "0\n\n* | e a b\n--+------\ne | e a b\nb | b e a\n\n0\n",
      `line 3: this table has no row for "a"`,
    ),
    (
      "* | e a\ne | e a\na | a e\n\n* | e a->b\ne | e a->b\na->b | a->b e\n",
      `line 5: "a->b" can't be a name or title: those are UTF-8, with no -> or control character`,
    ),
    ("| ρ\nρ | ρ²\n", `line 2: "ρ²" isn't in the heading`),
    ("| e\ne | \u{1b}[2J\n", `line 2: "\x1b[2J" isn't in the heading`),
  )
  expect classify(text) == refused(message)
}

test "a heading that ends in # is refused" with scenarios {
  (options, text, line) = each(
    ("", "* | @ #\n@ | @ #\n# | # @\n", 1),
    (
      "",
      "0 1\r\n1 0\r\n\r\n* | @ $ # \t\r\n--+------\r\n@ | @ $ #\r\n$ | $ @ #\r\n# | # # #\r\n",
      4,
    ),
    ("--headings", "# no space before the mark\n| C#\nC | C\n", 2),
    ("", "| e #", 1),
  )
  problem = `a name can't have "#", and a heading can't end in an empty comment`
  expect classify(text, options) == refused("line {line}: {problem}")
}

test "every other comment is still a comment, even an empty one" with scenarios {
  text = "#\n# | #\n* | e a # see exercise #\n--+---- #\ne | e a #\n#\na | a e #\n\n"
    + "1 0 #\n0 1 #\n\n+ | x y #1\nx | y x\ny | x y\n"
  expected = """
    3 tables in 1 class, after 2 direct comparisons

    class 1: 3 tables of order 2, fingerprint 92250cbdd3a965f8
        * | e a
        e | e a
        a | a e
      table 1 (line 3, *): e->e a->a
      table 2 (line 9): 0->a 1->e
      table 3 (line 12, +): x->a y->e

    """
  expect classify(text) == printed(expected)
}

test "headed tables are answered in their own names" with scenarios {
  text = """
    # Which of these groups are the same?
    C |  1 -1  i -i
    --+------------
     1 |  1 -1  i -i
    -1 | -1  1 -i  i
     i |  i -i -1  1
    -i | -i  i  1 -1

    U(8) | 1 3 5 7
       1 | 1 3 5 7
       3 | 3 1 7 5
       5 | 5 7 1 3
       7 | 7 5 3 1

    0 1 2 3
    1 2 3 0
    2 3 0 1
    3 0 1 2

      | e a b c
    e | e a b c
    a | a e c b
    b | b c e a
    c | c b a e

    """
  expected = """
    4 tables in 2 classes, after 2 direct comparisons

    class 1: 2 tables of order 4, fingerprint c00c5bf6e2df62b3
         C |  1 -1  i -i
         1 |  1 -1  i -i
        -1 | -1  1 -i  i
         i |  i -i -1  1
        -i | -i  i  1 -1
      table 1 (line 2, C): 1->1 -1->-1 i->i -i->-i
      table 3 (line 15): 0->1 1->i 2->-1 3->-i

    class 2: 2 tables of order 4, fingerprint d4a0a5e53e3cd1c7
        U(8) | 1 3 5 7
           1 | 1 3 5 7
           3 | 3 1 7 5
           5 | 5 7 1 3
           7 | 7 5 3 1
      table 2 (line 9, U(8)): 1->1 3->3 5->5 7->7
      table 4 (line 20): e->1 a->3 b->5 c->7

    """
  expect classify(text) == printed(expected)
}

test "rows are printed in the heading's order, and a plain table's names are its numbers"
    with scenarios {
  text = "0 1 2\r\n1 1 2\r\n2 2 2\r\n\r\n"
    + "min|1 2 3 # from 1 | rows out of order\r\n# a comment\r\n---+-----\r\n"
    + "3|1 2 3\r\n1|1 1 1\r\n2|1 2 2\r\n\r\nleft | 1 0\r\n0 | 0 0\r\n1 | 1 1\r\n"
  expected = """
    3 tables in 2 classes, after 1 direct comparison

    class 1: 2 tables of order 3, fingerprint 12a37d7fd2b54afa
        0 1 2
        1 1 2
        2 2 2
      table 1 (line 1): 0->0 1->1 2->2
      table 2 (line 5, min): 1->2 2->1 3->0

    class 2: 1 table of order 2, fingerprint 151a70144d8010e4
        left | 1 0
           1 | 1 1
           0 | 0 0
      table 3 (line 12, left): 1->1 0->0

    """
  expect classify(text) == printed(expected)
}

test "names are compared as bytes, and measured in code points" with scenarios {
  text = """
    × | - +
    - | + -
    + | - +

    | ρ² ρ
    ρ² | ρ² ρ²
    ρ | ρ² ρ

    | a A
    a | A a
    A | a A

    | 01 1
    01 | 01 1
    1 | 1 1

    """
  expected = """
    4 tables in 2 classes, after 2 direct comparisons

    class 1: 2 tables of order 2, fingerprint 92250cbdd3a965f8
        × | - +
        - | + -
        + | - +
      table 1 (line 1, ×): -->- +->+
      table 3 (line 9): a->- A->+

    class 2: 2 tables of order 2, fingerprint e053b088ba11caa7
           | ρ²  ρ
        ρ² | ρ² ρ²
         ρ | ρ²  ρ
      table 2 (line 5): ρ²->ρ² ρ->ρ
      table 4 (line 13): 01->ρ 1->ρ²

    """
  expect classify(text) == printed(expected)
}

// A headed table as it's written: the product of each pair of names.
fn products_in(lines: [Str]) -> Map<(Text, Text), Text> {
  columns = (lines[0].cut('|').1 else panic("expected a heading")).words().list()
  var products = Map<(Text, Text), Text>()
  for line in lines[1..] {
    (name, some(entries)) = line.cut('|') else continue
    for y, entry in entries.words().list() { products[(name.trim(), columns[y])] = entry }
  }

  products
}

fn drawn_headed_tables(edit rng: random.Rng) -> List<Text> {
  kinds = List.filled_by(rng.between(1, 3), _ => {
    order = rng.between(1, 11)
    samples.any_table(edit rng, order)
  })

  (kinds + kinds).map(kind => {
    (title, names) = (samples.random_title(edit rng), samples.random_names(edit rng, kind.order))
    table = samples.shuffled(edit rng, kind)
    samples.headed_text(edit rng, title, names, table)
  })
}

test "a printed renaming turns the table as it was written into the printed one" (seed: u32)
    with scenarios {
  var rng = random.new(seed)
  texts = drawn_headed_tables(edit rng)
  output = classify("\n" + texts.join("\n")).stdout
  var count = 0
  for paragraph in output.split_text("\n\n").list()[1..] {
    representative = products_in(paragraph.lines().filter(line => line.has('|')))
    for line in paragraph.lines().filter(line => line.starts_with("  table")) {
      pairs = (line.cut_text("): ").1 else "").words().map(pair => pair.cut_text("->"))
      renaming = Map.of(pairs, ((from, to)) => (copy from, copy (to else "")))
      var renamed = Map<(Text, Text), Text>()
      for (x, y), product in products_in(texts[number(line.words().get(1)) - 1].lines()) {
        renamed[(renaming[x], renaming[y])] = renaming[product]
      }

      expect renamed == representative
      count += 1
    }
  }

  expect count == texts.size
}

test "a printed representative can be pasted back in" (seed: u32) with scenarios {
  var rng = random.new(seed)
  text = drawn_headed_tables(edit rng)[0]
  first = classify("\n" + text)
  pasted = first.stdout.lines().filter(line => line.has('|'))
  expect products_in(pasted) == products_in(text.lines())
  expect classify("\n" + pasted.join("\n")) == first
}

test "a representative that has no heading can be pasted back in too" with scenarios {
  text = table_text(cyclic_group(each(1, 4, 11)))
  first = classify(text)
  pasted = first.stdout.lines().filter(line => line.starts_with("    "))
  expect classify(pasted.join("\n")) == first
}

test "--headings gives a plain representative a heading, with no title" with scenarios {
  text = "1 0\n0 1\n\nU6 | 1 5\n---+----\n 1 | 1 5\n 5 | 5 1\n\nor | no yes\nno | no yes\nyes | yes yes\n"
  expected = """
    3 tables in 2 classes, after 1 direct comparison

    class 1: 2 tables of order 2, fingerprint 92250cbdd3a965f8
          | 0 1
        0 | 1 0
        1 | 0 1
      table 1 (line 1): 0->0 1->1
      table 2 (line 4, U6): 1->1 5->0

    class 2: 1 table of order 2, fingerprint e053b088ba11caa7
         or |  no yes
         no |  no yes
        yes | yes yes
      table 3 (line 9, or): no->no yes->yes

    """
  expect classify(text, "--headings") == printed(expected)
}

test "--headings lines up longer numbers, and changes nothing else" with scenarios {
  text = table_text(cyclic_group(11)) + "\n" + two_element_tables
  (plain, headed) = (classify(text), classify(text, "--headings"))
  expect headed.stdout.contains("\n       |  0  1  2  3  4  5  6  7  8  9 10\n     0 |  0  1  2")
  expect headed.stdout.contains("\n    10 | 10  0  1  2  3  4  5  6  7  8  9\n  table 1 ")
  expect headed.stdout.lines().filter(line => not line.starts_with("    "))
    == plain.stdout.lines().filter(line => not line.starts_with("    "))
}

test "the help shows a headed table that can be read, and the options" with scenarios {
  help = classify("", "--help").stdout
  example = help.lines().filter(line => line.contains(" | ") or line.contains("-+-"))
  expect classify(example.join("\n")).stdout.ends_with("(line 1, *): e->e a->a\n")
  expect help.contains("--headings")
  expect help.contains("--width N")
}

test "--width breaks a member's line between its pairs" with scenarios {
  expected = """
    1 table in 1 class, after 0 direct comparisons

    class 1: 1 table of order 16, fingerprint 0f8ef3adb8f780d5
         0  1  2  3  4  5  6  7  8  9 10 11 12 13 14 15
         1  2  3  4  5  6  7  8  9 10 11 12 13 14 15  0
         2  3  4  5  6  7  8  9 10 11 12 13 14 15  0  1
         3  4  5  6  7  8  9 10 11 12 13 14 15  0  1  2
         4  5  6  7  8  9 10 11 12 13 14 15  0  1  2  3
         5  6  7  8  9 10 11 12 13 14 15  0  1  2  3  4
         6  7  8  9 10 11 12 13 14 15  0  1  2  3  4  5
         7  8  9 10 11 12 13 14 15  0  1  2  3  4  5  6
         8  9 10 11 12 13 14 15  0  1  2  3  4  5  6  7
         9 10 11 12 13 14 15  0  1  2  3  4  5  6  7  8
        10 11 12 13 14 15  0  1  2  3  4  5  6  7  8  9
        11 12 13 14 15  0  1  2  3  4  5  6  7  8  9 10
        12 13 14 15  0  1  2  3  4  5  6  7  8  9 10 11
        13 14 15  0  1  2  3  4  5  6  7  8  9 10 11 12
        14 15  0  1  2  3  4  5  6  7  8  9 10 11 12 13
        15  0  1  2  3  4  5  6  7  8  9 10 11 12 13 14
      table 1 (line 1): 0->0 1->1 2->2 3->3 4->4 5->5 6->6 7->7
          8->8 9->9 10->10 11->11 12->12 13->13 14->14 15->15

    """
  expect classify(table_text(cyclic_group(16)), "--width 60") == printed(expected)
}

test "--width counts code points, and leaves a line that just fits" with scenarios {
  text = """
    U5 | 1 2 4 3
    1 | 1 2 4 3
    2 | 2 4 3 1
    4 | 4 3 1 2
    3 | 3 1 2 4

    turns | ρ⁰ ρ¹ ρ² ρ³
    ρ⁰ | ρ⁰ ρ¹ ρ² ρ³
    ρ¹ | ρ¹ ρ² ρ³ ρ⁰
    ρ² | ρ² ρ³ ρ⁰ ρ¹
    ρ³ | ρ³ ρ⁰ ρ¹ ρ²

    """
  (width, gap) = each((50, " "), (49, "\n      "))
  expected = """
    2 tables in 1 class, after 1 direct comparison

    class 1: 2 tables of order 4, fingerprint
          c00c5bf6e2df62b3
        U5 | 1 2 4 3
         1 | 1 2 4 3
         2 | 2 4 3 1
         4 | 4 3 1 2
         3 | 3 1 2 4
      table 1 (line 1, U5): 1->1 2->2 4->4 3->3
      table 2 (line 7, turns): ρ⁰->1 ρ¹->2 ρ²->4{gap}ρ³->3

    """
  expect classify(text, "--width {width}") == printed(expected)
}

test "--width never splits a word" with scenarios {
  text = """
     | e a
    e | e a
    a | a e

    flips | leave_the_coin_just_as_it_is_lying turn
    leave_the_coin_just_as_it_is_lying | leave_the_coin_just_as_it_is_lying turn
    turn | turn leave_the_coin_just_as_it_is_lying

    """
  expected = """
    2 tables in 1 class, after 1
          direct comparison

    class 1: 2 tables of order 2,
          fingerprint
          92250cbdd3a965f8
          | e a
        e | e a
        a | a e
      table 1 (line 1): e->e a->a
      table 2 (line 5, flips):
          leave_the_coin_just_as_it_is_lying->e
          turn->a

    """
  expect classify(text, "--width 30") == printed(expected)
}

test "--width works with --headings" with scenarios {
  expected = """
    2 tables in 2
          classes, after
          0 direct
          comparisons

    class 1: 1 table of
          order 3,
          fingerprint
          069ae00d4e3a73eb
          | 0 1 2
        0 | 0 1 2
        1 | 1 2 0
        2 | 2 0 1
      table 1 (line 1):
          0->0 1->1 2->2

    class 2: 1 table of
          order 1,
          fingerprint
          2c51f7e76c5b4777
          | 0
        0 | 0
      table 2 (line 5):
          0->0

    """
  expect classify("0 1 2\n1 2 0\n2 0 1\n\n0\n", "--width 20 --headings") == printed(expected)
}

test "--width changes nothing in a report that fits" with scenarios {
  expected = """
    1 table in 1 class, after 0 direct comparisons

    class 1: 1 table of order 2, fingerprint 92250cbdd3a965f8
        0 1
        1 0
      table 1 (line 1): 0->0 1->1

    """
  expect classify("0 1\n1 0\n", "--width {each(80, 10_000)}") == printed(expected)
}

test "a representative that's wider than --width can still be pasted back in" with scenarios {
  (options, text) = each(
    ("--width 20", table_text(cyclic_group(11))),
    ("--width 20 --headings", table_text(cyclic_group(11))),
    ("--width 20", "flips | leave turn\nleave | leave turn\nturn | turn leave\n"),
  )
  first = classify(text, options)
  below = first.stdout.cut_text("fingerprint\n").1 else panic("expected a broken line")
  pasted = below.cut_text("  table 1").0.lines()[1..]
  expect pasted.all(line => line.size > 20)
  expect classify(pasted.join("\n"), options) == first
}

test "a width that isn't a whole number from 20 to 10,000 is a wrong option" with scenarios {
  width = each("19", "10001", "0", "-60", "60.5", "6e1", "1,000", "wide", "9".repeat(30), "")
  with_tool(() => {
    run = run_command("--width {width}", input: "0\n")
    expect run.exit_code == 2 and run.stdout == "" and run.stderr.contains("--width")
  })
}

test "--width breaks neither an error message nor the help" with scenarios {
  expect classify("* | 1 i\n1 | 1 i\ni | i -1\n", "--width 20")
    == refused("line 3: \"-1\" isn't in the heading")

  expect classify("", "--width 20 --help") == classify("", "--help")
}

test "a hexagon and two triangles of order 8 share a fingerprint, but not a class" with scenarios {
  text = """
    0 0 0 0 0 0 0 0
    0 0 0 0 0 0 0 0
    0 0 0 1 0 0 0 1
    0 0 1 0 1 0 0 0
    0 0 0 1 0 1 0 0
    0 0 0 0 1 0 1 0
    0 0 0 0 0 1 0 1
    0 0 1 0 0 0 1 0

    0 0 0 0 0 0 0 0
    0 0 0 0 0 0 0 0
    0 0 0 1 1 0 0 0
    0 0 1 0 1 0 0 0
    0 0 1 1 0 0 0 0
    0 0 0 0 0 0 1 1
    0 0 0 0 0 1 0 1
    0 0 0 0 0 1 1 0

    """
  expected = """
    2 tables in 2 classes, after 1 direct comparison

    class 1: 1 table of order 8, fingerprint 7bf507f7d8038f1a
        0 0 0 0 0 0 0 0
        0 0 0 0 0 0 0 0
        0 0 0 1 0 0 0 1
        0 0 1 0 1 0 0 0
        0 0 0 1 0 1 0 0
        0 0 0 0 1 0 1 0
        0 0 0 0 0 1 0 1
        0 0 1 0 0 0 1 0
      table 1 (line 1): 0->0 1->1 2->2 3->3 4->4 5->5 6->6 7->7

    class 2: 1 table of order 8, fingerprint 7bf507f7d8038f1a
        0 0 0 0 0 0 0 0
        0 0 0 0 0 0 0 0
        0 0 0 1 1 0 0 0
        0 0 1 0 1 0 0 0
        0 0 1 1 0 0 0 0
        0 0 0 0 0 0 1 1
        0 0 0 0 0 1 0 1
        0 0 0 0 0 1 1 0
      table 2 (line 10): 0->0 1->1 2->2 3->3 4->4 5->5 6->6 7->7

    """
  expect classify(text) == printed(expected)
}

test "--width leaves a wide heading and its rows whole" with scenarios {
  text = """
    turn | none quarter half back
    none | none quarter half back
    quarter | quarter half back none
    half | half back none quarter
    back | back none quarter half

    """
  expected = """
    1 table in 1 class,
          after 0 direct
          comparisons

    class 1: 1 table of
          order 4,
          fingerprint
          c00c5bf6e2df62b3
           turn |    none quarter    half    back
           none |    none quarter    half    back
        quarter | quarter    half    back    none
           half |    half    back    none quarter
           back |    back    none quarter    half
      table 1 (line 1,
          turn):
          none->none
          quarter->quarter
          half->half
          back->back

    """
  expect classify(text, "--width 20") == printed(expected)
}

test "comments and blank lines alone are empty input" with scenarios {
  expect classify("# nothing yet\n\n \t\n")
    == printed("0 tables in 0 classes, after 0 direct comparisons\n")
}

test "a mirror image is another structure, and a table given twice counts twice" with scenarios {
  text = "\u{feff}0 0 0\n1 1 1\n2 2 2\n\n0 1 2\n0 1 2\n0 1 2\n\n0 0 0\n1 1 1\n2 2 2\n"
  expected = """
    3 tables in 2 classes, after 1 direct comparison

    class 1: 2 tables of order 3, fingerprint df973d4a76caa431
        0 0 0
        1 1 1
        2 2 2
      table 1 (line 1): 0->0 1->1 2->2
      table 3 (line 9): 0->0 1->1 2->2

    class 2: 1 table of order 3, fingerprint 8579a93233d71ee1
        0 1 2
        0 1 2
        0 1 2
      table 2 (line 5): 0->0 1->1 2->2

    """
  expect classify(text) == printed(expected)
  with_tool(() => { expect run_command("-", input: text) == printed(expected) })
}

test "standard input is no stand-in for a missing file" with scenarios {
  message = "classify: \"missing.txt\": no such file or folder\n"
  with_tool(() => {
    expect run_command("missing.txt", input: "0\n")
      == CommandResult { exit_code: 2, stderr: message }
  })
}

test "a ruling with a bar is read as a row, and refused" with scenarios {
  expect classify("* | e a\n---|---\ne | e a\na | a e\n")
    == refused("line 2: \"---\" isn't in the heading")
}

test "--width never breaks a line at a no-break space" with scenarios {
  // Each ~ stands for one.
  text = """
    coin~flips | leave~it turn~it~over
    leave~it | leave~it turn~it~over
    turn~it~over | turn~it~over leave~it

    """
  expected = """
    1 table in 1 class,
          after 0 direct
          comparisons

    class 1: 1 table of
          order 2,
          fingerprint
          92250cbdd3a965f8
          coin~flips |     leave~it turn~it~over
            leave~it |     leave~it turn~it~over
        turn~it~over | turn~it~over     leave~it
      table 1 (line 1,
          coin~flips):
          leave~it->leave~it
          turn~it~over->turn~it~over

    """
  expect classify(text.replace("~", "\u{a0}"), "--width 24")
    == printed(expected.replace("~", "\u{a0}"))
}

test "counts have commas, but the numbers of tables and lines don't" with scenarios {
  expected = "1,000 tables in 1 class, after 999 direct comparisons\n\n"
    + "class 1: 1,000 tables of order 1, fingerprint 2c51f7e76c5b4777\n    0\n"
    + List.filled_by(1000, i => "  table {i + 1} (line {2 * i + 1}): 0->0\n").join("")
  expect classify("0\n\n".repeat(999) + "0\n") == printed(expected)
}

// The semigroup in which the ends of an edge make `joined`, and any other two elements make `zero`.
fn edge_semigroup(order: Int, zero: Int, joined: Int, edges: [(Int, Int)]) -> Table {
  table_by(order, (x, y) => if edges.has((min(x, y), max(x, y))) { joined } else { zero })
}

// The report's paragraph on a class that has all[first], and any copy with its renaming. The tables
// are of one order, from 11 to 100.
fn class_text(
  class_number: Int,
  hash: Str,
  all: [Table],
  first: Int,
  second: (Int, List<Int>)?,
) -> Text {
  order = all[first].order
  var members: List<(Int, List<Int>)> = [(first, List.filled_by(order, x => x))]
  if second is some(member) { members.push(member) }
  size = members.size.with_noun("table", "tables")
  var text = "\nclass {class_number}: {size} of order {order}, fingerprint {hash}\n"
  for row in all[first].products.chunks(order) {
    text.add("    " + row.map(entry => "{entry}".pad_start(2)).join(" ") + "\n")
  }

  for (position, names) in members {
    pairs = List.filled_by(order, x => "{x}->{names[x]}").join(" ")
    text.add("  table {position + 1} (line {position * (order + 1) + 1}): {pairs}\n")
  }

  text
}

// Each has its zero, the product of an edge's ends, and its edges, with a digit in base 18 for each
// end. The last three are copies of earlier ones.
const cubic_graphs: List<(Int, Int, Text)> = [
  (0, 1, "26 29 2e 3b 3d 3f 49 4f 4h 58 5a 5g 67 6f 78 7h 8c 9e ac ah bd bg ce dg"),
  (0, 1, "23 2b 2d 34 3f 47 4c 58 59 5h 67 6a 6e 7f 8f 8g 9c 9e ab ah be cd dg gh"),
  (0, 1, "24 26 27 37 38 3d 48 4h 59 5b 5g 6b 6f 7c 8c 9c 9f ab ae ag de dg eh fh"),
  (0, 1, "25 2a 2c 35 37 3b 47 48 4f 57 6a 6b 6f 89 8c 9d 9e ag bh ch dg dh ef eg"),
  (0, 1, "27 2c 2g 38 39 3e 47 4f 4h 59 5c 5h 6a 6e 6f 78 8e 9g ab ad bg bh cd df"),
  (0, 1, "23 26 2g 36 3f 49 4d 4h 59 5a 5f 6e 7c 7e 7f 89 8b 8d ab ad bc cg eh gh"),
  (0, 1, "25 27 28 3a 3f 3g 45 46 4e 5b 6a 6d 79 7c 89 8h 9e ag bd be cf cg dh fh"),
  (0, 1, "23 2a 2d 34 3e 47 49 56 5b 5g 6e 6f 7e 7f 8b 8d 8g 9c 9f ag ah bh cd ch"),
  (0, 1, "28 2d 2e 34 3d 3g 49 4e 56 5c 5f 68 6e 79 7f 7g 8b 9a ab ag bh cd ch fh"),
  (0, 1, "23 24 25 38 3e 49 4c 5a 5g 6a 6b 6e 79 7b 7e 89 8c ad bd cf dh fg fh gh"),
  (0, 1, "24 2b 2c 35 37 3e 4c 4g 5d 5h 68 6a 6b 79 7a 8b 8e 9c 9g af df dh ef gh"),
  (0, 1, "23 24 2e 35 37 46 4f 58 5c 67 69 7a 8c 8g 9f 9g ab af bd be ch dg dh eh"),
  (0, 1, "2c 2d 2g 38 3d 3g 47 4e 4h 5a 5g 5h 68 69 6b 7b 7e 8a 9f 9h ab ce cf df"),
  (0, 1, "27 2a 2c 3d 3e 3g 47 4c 4e 56 5a 5f 69 6f 7b 89 8d 8h 9g ae bf bh cd gh"),
  (0, 1, "23 25 2f 3b 3h 48 4d 4e 56 5c 6b 6g 7b 7c 7e 8a 8f 9a 9f 9h ag ch de dg"),
  (0, 1, "28 29 2c 36 37 3b 49 4d 4g 58 5f 5g 6b 6d 78 7h 9h ae af ag be ce cf dh"),
  (0, 1, "23 2a 2h 37 3f 49 4d 4g 57 5c 5d 6c 6e 6f 7a 89 8e 8f 9b ag bg bh cd eh"),
  (0, 1, "26 2c 2h 34 3a 3f 48 4g 56 5a 5h 69 78 7b 7e 89 9b ad bg cd ce dg ef fh"),
  (0, 1, "23 27 2e 35 3f 45 46 49 5h 6d 6g 7b 7e 8c 8d 8g 9c 9h ab ac af bh df eg"),
  (0, 1, "28 2c 2h 3a 3f 3g 49 4c 4e 57 5b 5f 67 68 6d 7e 8g 9c 9d ag ah bd be fh"),
  (0, 1, "28 2e 2h 38 3a 3d 4c 4d 4g 58 5c 5e 67 6g 6h 79 7f 9a 9c ab bd bg ef fh"),
  (0, 1, "27 28 2c 35 36 3f 4a 4c 4f 59 5d 6g 6h 79 7e 8c 8h 9b ae ag bg bh de df"),
  (0, 1, "26 2c 2d 34 37 3f 46 4c 57 5e 5f 6h 79 89 8a 8c 9b af ag be bh de dg gh"),
  (0, 1, "28 2e 2g 37 3b 3g 4a 4g 4h 56 5d 5e 69 6h 7b 7c 89 8a 9e af bc cf df dh"),
  (6, 11, "01 08 0c 13 1e 25 2c 2g 35 3c 48 4g 4h 5h 79 7a 7f 8e 9a 9d ad dh ef fg"),
  (5, 8, "01 02 0b 19 1f 2e 2g 34 3d 3f 46 4d 6c 6d 79 7a 7g 9a ah bc bh ce eh fg"),
  (2, 1, "0b 0c 0g 38 3d 3e 46 47 4h 5b 5c 5e 68 6c 78 7d 9a 9b 9g af ah df eh fg"),
]

test "more structures than a fingerprint has room for keep it, and find their copies"
    with scenarios {
  set_time_limit(120s)
  all = cubic_graphs.map(((zero, joined, edges)) => {
    pairs = edges.words().map(edge => edge.parse_digits(18) else panic("expected two digits"))
    edge_semigroup(18, zero, joined, pairs.map(pair => (pair / 18, pair % 18)))
  })

  var copies = Map<Int, (Int, List<Int>)>()
  copies[0] = (25, [17, 4, 7, 3, 11, 0, 16, 2, 1, 9, 14, 10, 5, 13, 8, 15, 6, 12])
  copies[20] = (26, [2, 1, 0, 4, 10, 5, 3, 11, 13, 15, 7, 14, 8, 16, 12, 6, 17, 9])
  copies[23] = (24, [6, 5, 8, 14, 4, 2, 0, 12, 17, 7, 11, 1, 9, 3, 13, 15, 10, 16])
  var expected = "27 tables in 24 classes, after 38 direct comparisons\n"
  for i in 0..24 {
    expected.add(class_text(i + 1, "5ab864d1dc7152dd", all, i, copies.get(i)))
  }

  expect classify(all.map(table => table_text(table)).join("\n")) == printed(expected)
}

test "a hexagon and two triangles stay apart beside lone edges and idle elements" with scenarios {
  set_time_limit(120s)
  all = [
    (0, 1, "2-3 2-7 3-4 4-5 5-6 6-7 8-9 10-11 12-13 14-15 16-17 18-19"),
    (27, 32, "0-49 1-13 9-56 12-47 20-52 20-53 30-37 30-46 37-46 38-39 48-59 52-53"),
    (34, 37, "1-20 1-62 9-33 11-52 12-53 18-58 18-62 20-42 25-50 39-61 42-58 54-57"),
  ].map(((zero, joined, edges)) => {
    ends = edges.words().map(edge => edge.cut('-'))
    edge_semigroup(65, zero, joined, ends.map(((x, y)) => (Int(number(x)), Int(number(y)))))
  })

  names: List<Int> = [
    20, 2, 21, 22, 23, 24, 25, 26, 27, 8, 28, 10, 12, 29, 30, 31, 32, 33, 6, 34, 3, 35, 36, 37,
    38, 14, 39, 40, 41, 42, 43, 44, 45, 9, 0, 46, 47, 1, 48, 16, 49, 50, 4, 51, 52, 53, 54, 55,
    56, 57, 15, 58, 11, 13, 18, 59, 60, 19, 5, 61, 62, 17, 7, 63, 64,
  ]

  expected = "3 tables in 2 classes, after 2 direct comparisons\n"
    + class_text(1, "2a33ef5396a86b57", all, 0, (2, names))
    + class_text(2, "2a33ef5396a86b57", all, 1, none)
  expect classify(all.map(table => table_text(table)).join("\n")) == printed(expected)
}
