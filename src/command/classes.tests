// What the report says of plain tables.
import random
import server/scenarios { run_command }
import ../main { classify, number, printed, two_element_tables, with_tool }
import ../samples { cyclic_group, table_by, table_text }
import ../steps { fingerprint_of }
import ../tables { Table }

test "it prints each class's size, representative and renamings" with scenarios {
  conjunction = table_by(2, (x, y) => x & y)
  expected = """
    3 tables in 2 classes, after 1 direct comparison

    class 1: 2 tables of order 2, fingerprint {fingerprint_of(cyclic_group(2)).hex(16)}
        0 1
        1 0
      table 1 (line 2): 0->0 1->1
      table 3 (line 10): 0->1 1->0

    class 2: 1 table of order 2, fingerprint {fingerprint_of(conjunction).hex(16)}
        0 0
        0 1
      table 2 (line 6): 0->0 1->1

    """
  expect classify(two_element_tables) == printed(expected)
  with_tool(() => {
    expect run_command("-", input: two_element_tables.replace("\n", "\r\n")) == printed(expected)
  })
}

test "a mirror image is another structure, and a table given twice counts twice" with scenarios {
  text = "\u{feff}0 0 0\n1 1 1\n2 2 2\n\n0 1 2\n0 1 2\n0 1 2\n\n0 0 0\n1 1 1\n2 2 2\n"
  expected = """
    3 tables in 2 classes, after 1 direct comparison

    class 1: 2 tables of order 3, fingerprint df973d4a76caa431
        0 0 0
        1 1 1
        2 2 2
      table 1 (line 1): 0->0 1->1 2->2
      table 3 (line 9): 0->0 1->1 2->2

    class 2: 1 table of order 3, fingerprint 8579a93233d71ee1
        0 1 2
        0 1 2
        0 1 2
      table 2 (line 5): 0->0 1->1 2->2

    """
  expect classify(text) == printed(expected)
  with_tool(() => { expect run_command("-", input: text) == printed(expected) })
}

// This reads only what was printed, as a student who doubted it would.
test "each table is listed once, with a renaming into the printed representative" (seed: u32)
    with scenarios {
  var rng = random.new(seed)
  all = List.filled_by(rng.between(1, 10), _ => {
    order = rng.between(1, 4)
    table = samples.any_table(edit rng, order)
    samples.shuffled(edit rng, table)
  })

  output = classify(all.map(table => table_text(table)).join("\n")).stdout
  var listed = List<Int>(), structures = Set<List<u16>>()
  for paragraph in output.split_text("\n\n").list()[1..] {
    lines = paragraph.lines()
    size = number(lines[0].words().get(2))
    order = number(lines[0].cut(',').0.words().last())
    expect lines.size == 1 + order + size
    products = lines[1..1 + order].flat_map(row => row.words().map(word => number(word)))
    representative = Table { order, products }
    expect structures.add(samples.least_relabeling(representative))
    for line in lines[1 + order..] {
      words = line.words().list()
      position = number(words[1]) - 1
      names = words[4..].map(pair => number(pair.cut('>').1))
      expect samples.slow_is_renaming(all[position], names, representative)
      listed.push(position)
    }
  }

  expect listed.sorted() == List.filled_by(all.size, i => i)
}

test "empty input has no classes" with scenarios {
  expect classify("") == printed("0 tables in 0 classes, after 0 direct comparisons\n")
}

test "comments and blank lines alone are empty input" with scenarios {
  expect classify("# nothing yet\n\n \t\n")
    == printed("0 tables in 0 classes, after 0 direct comparisons\n")
}

test "columns line up when elements have two digits" with scenarios {
  lines = classify(table_text(cyclic_group(11))).stdout
  expect lines.contains("\n     9 10  0  1  2  3  4  5  6  7  8\n    10  0  1  2  3")
}

test "counts have commas, but the numbers of tables and lines don't" with scenarios {
  expected = "1,000 tables in 1 class, after 999 direct comparisons\n\n"
    + "class 1: 1,000 tables of order 1, fingerprint 2c51f7e76c5b4777\n    0\n"
    + List.filled_by(1000, i => "  table {i + 1} (line {2 * i + 1}): 0->0\n").join("")
  expect classify("0\n\n".repeat(999) + "0\n") == printed(expected)
}
