// Tables that have headings: how they're answered or refused, pasting back in, and --headings.
import random
import server/scenarios
import ../main { classify, number, printed, refused, two_element_tables }
import ../samples { cyclic_group, table_text }

test "headed tables are answered in their own names" with scenarios {
  text = """
    # Which of these groups are the same?
    C |  1 -1  i -i
    --+------------
     1 |  1 -1  i -i
    -1 | -1  1 -i  i
     i |  i -i -1  1
    -i | -i  i  1 -1

    U(8) | 1 3 5 7
       1 | 1 3 5 7
       3 | 3 1 7 5
       5 | 5 7 1 3
       7 | 7 5 3 1

    0 1 2 3
    1 2 3 0
    2 3 0 1
    3 0 1 2

      | e a b c
    e | e a b c
    a | a e c b
    b | b c e a
    c | c b a e

    """
  expected = """
    4 tables in 2 classes, after 2 direct comparisons

    class 1: 2 tables of order 4, fingerprint c00c5bf6e2df62b3
         C |  1 -1  i -i
         1 |  1 -1  i -i
        -1 | -1  1 -i  i
         i |  i -i -1  1
        -i | -i  i  1 -1
      table 1 (line 2, C): 1->1 -1->-1 i->i -i->-i
      table 3 (line 15): 0->1 1->i 2->-1 3->-i

    class 2: 2 tables of order 4, fingerprint d4a0a5e53e3cd1c7
        U(8) | 1 3 5 7
           1 | 1 3 5 7
           3 | 3 1 7 5
           5 | 5 7 1 3
           7 | 7 5 3 1
      table 2 (line 9, U(8)): 1->1 3->3 5->5 7->7
      table 4 (line 20): e->1 a->3 b->5 c->7

    """
  expect classify(text) == printed(expected)
}

test "rows are printed in the heading's order, and a plain table's names are its numbers"
    with scenarios {
  text = "0 1 2\r\n1 1 2\r\n2 2 2\r\n\r\n"
    + "min|1 2 3 # from 1 | rows out of order\r\n# a comment\r\n---+-----\r\n"
    + "3|1 2 3\r\n1|1 1 1\r\n2|1 2 2\r\n\r\nleft | 1 0\r\n0 | 0 0\r\n1 | 1 1\r\n"
  expected = """
    3 tables in 2 classes, after 1 direct comparison

    class 1: 2 tables of order 3, fingerprint 12a37d7fd2b54afa
        0 1 2
        1 1 2
        2 2 2
      table 1 (line 1): 0->0 1->1 2->2
      table 2 (line 5, min): 1->2 2->1 3->0

    class 2: 1 table of order 2, fingerprint 151a70144d8010e4
        left | 1 0
           1 | 1 1
           0 | 0 0
      table 3 (line 12, left): 1->1 0->0

    """
  expect classify(text) == printed(expected)
}

test "names are compared as bytes, and measured in code points" with scenarios {
  text = """
    × | - +
    - | + -
    + | - +

    | ρ² ρ
    ρ² | ρ² ρ²
    ρ | ρ² ρ

    | a A
    a | A a
    A | a A

    | 01 1
    01 | 01 1
    1 | 1 1

    """
  expected = """
    4 tables in 2 classes, after 2 direct comparisons

    class 1: 2 tables of order 2, fingerprint 92250cbdd3a965f8
        × | - +
        - | + -
        + | - +
      table 1 (line 1, ×): -->- +->+
      table 3 (line 9): a->- A->+

    class 2: 2 tables of order 2, fingerprint e053b088ba11caa7
           | ρ²  ρ
        ρ² | ρ² ρ²
         ρ | ρ²  ρ
      table 2 (line 5): ρ²->ρ² ρ->ρ
      table 4 (line 13): 01->ρ 1->ρ²

    """
  expect classify(text) == printed(expected)
}

// A headed table as it's written: the product of each pair of names.
fn products_in(lines: [Str]) -> Map<(Text, Text), Text> {
  columns = (lines[0].cut('|').1 else panic("expected a heading")).words().list()
  var products = Map<(Text, Text), Text>()
  for line in lines[1..] {
    (name, some(entries)) = line.cut('|') else continue
    for y, entry in entries.words().list() { products[(name.trim(), columns[y])] = entry }
  }

  products
}

fn drawn_headed_tables(edit rng: random.Rng) -> List<Text> {
  kinds = List.filled_by(rng.between(1, 3), _ => {
    order = rng.between(1, 11)
    samples.any_table(edit rng, order)
  })

  (kinds + kinds).map(kind => {
    (title, names) = (samples.random_title(edit rng), samples.random_names(edit rng, kind.order))
    table = samples.shuffled(edit rng, kind)
    samples.headed_text(edit rng, title, names, table)
  })
}

test "a printed renaming turns the table as it was written into the printed one" (seed: u32)
    with scenarios {
  var rng = random.new(seed)
  texts = drawn_headed_tables(edit rng)
  output = classify("\n" + texts.join("\n")).stdout
  var count = 0
  for paragraph in output.split_text("\n\n").list()[1..] {
    representative = products_in(paragraph.lines().filter(line => line.has('|')))
    for line in paragraph.lines().filter(line => line.starts_with("  table")) {
      pairs = (line.cut_text("): ").1 else "").words().map(pair => pair.cut_text("->"))
      renaming = Map.of(pairs, ((from, to)) => (copy from, copy (to else "")))
      var renamed = Map<(Text, Text), Text>()
      for (x, y), product in products_in(texts[number(line.words().get(1)) - 1].lines()) {
        renamed[(renaming[x], renaming[y])] = renaming[product]
      }

      expect renamed == representative
      count += 1
    }
  }

  expect count == texts.size
}

test "a printed representative can be pasted back in" (seed: u32) with scenarios {
  var rng = random.new(seed)
  text = drawn_headed_tables(edit rng)[0]
  first = classify("\n" + text)
  pasted = first.stdout.lines().filter(line => line.has('|'))
  expect products_in(pasted) == products_in(text.lines())
  expect classify("\n" + pasted.join("\n")) == first
}

test "a representative that has no heading can be pasted back in too" with scenarios {
  text = table_text(cyclic_group(each(1, 4, 11)))
  first = classify(text)
  pasted = first.stdout.lines().filter(line => line.starts_with("    "))
  expect classify(pasted.join("\n")) == first
}

test "a mistake in a headed table is refused with its line, and quotes the name" with scenarios {
  (text, message) = each(
    ("* | 1 -1 i\n1 | 1 -1 i\n-1 | -1 1 -i\ni | i -i -1\n", `line 3: "-i" isn't in the heading`),
    ("* | e a\ne | e a\ne | a e\n", `line 3: "e" already has a row`),
    (
      "0\n\n* | e a b\n--+------\ne | e a b\nb | b e a\n\n0\n",
      `line 3: this table has no row for "a"`,
    ),
    (
      "* | e a\ne | e a\na | a e\n\n* | e a->b\ne | e a->b\na->b | a->b e\n",
      `line 5: "a->b" can't be a name or title: those are UTF-8, with no -> or control character`,
    ),
    ("| ρ\nρ | ρ²\n", `line 2: "ρ²" isn't in the heading`),
    ("| e\ne | \u{1b}[2J\n", `line 2: "\x1b[2J" isn't in the heading`),
  )
  expect classify(text) == refused(message)
}

test "a ruling with a bar is read as a row, and refused" with scenarios {
  expect classify("* | e a\n---|---\ne | e a\na | a e\n")
    == refused("line 2: \"---\" isn't in the heading")
}

test "a heading that ends in # is refused" with scenarios {
  (options, text, line) = each(
    ("", "* | @ #\n@ | @ #\n# | # @\n", 1),
    (
      "",
      "0 1\r\n1 0\r\n\r\n* | @ $ # \t\r\n--+------\r\n@ | @ $ #\r\n$ | $ @ #\r\n# | # # #\r\n",
      4,
    ),
    ("--headings", "# no space before the mark\n| C#\nC | C\n", 2),
    ("", "| e #", 1),
  )
  problem = `a name can't have "#", and a heading can't end in an empty comment`
  expect classify(text, options) == refused("line {line}: {problem}")
}

test "every other comment is still a comment, even an empty one" with scenarios {
  text = "#\n# | #\n* | e a # see exercise #\n--+---- #\ne | e a #\n#\na | a e #\n\n"
    + "1 0 #\n0 1 #\n\n+ | x y #1\nx | y x\ny | x y\n"
  expected = """
    3 tables in 1 class, after 2 direct comparisons

    class 1: 3 tables of order 2, fingerprint 92250cbdd3a965f8
        * | e a
        e | e a
        a | a e
      table 1 (line 3, *): e->e a->a
      table 2 (line 9): 0->a 1->e
      table 3 (line 12, +): x->a y->e

    """
  expect classify(text) == printed(expected)
}

test "--headings gives a plain representative a heading, with no title" with scenarios {
  text = "1 0\n0 1\n\nU6 | 1 5\n---+----\n 1 | 1 5\n 5 | 5 1\n\nor | no yes\nno | no yes\nyes | yes yes\n"
  expected = """
    3 tables in 2 classes, after 1 direct comparison

    class 1: 2 tables of order 2, fingerprint 92250cbdd3a965f8
          | 0 1
        0 | 1 0
        1 | 0 1
      table 1 (line 1): 0->0 1->1
      table 2 (line 4, U6): 1->1 5->0

    class 2: 1 table of order 2, fingerprint e053b088ba11caa7
         or |  no yes
         no |  no yes
        yes | yes yes
      table 3 (line 9, or): no->no yes->yes

    """
  expect classify(text, "--headings") == printed(expected)
}

test "--headings lines up longer numbers, and changes nothing else" with scenarios {
  text = table_text(cyclic_group(11)) + "\n" + two_element_tables
  (plain, headed) = (classify(text), classify(text, "--headings"))
  expect headed.stdout.contains("\n       |  0  1  2  3  4  5  6  7  8  9 10\n     0 |  0  1  2")
  expect headed.stdout.contains("\n    10 | 10  0  1  2  3  4  5  6  7  8  9\n  table 1 ")
  expect headed.stdout.lines().filter(line => not line.starts_with("    "))
    == plain.stdout.lines().filter(line => not line.starts_with("    "))
}
