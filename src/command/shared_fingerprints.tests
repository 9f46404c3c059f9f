// Whole reports of different structures that have one fingerprint, at each size of table.
import server/scenarios
import ../main { classify, number, printed }
import ../samples { table_by, table_text }
import ../tables { Table }

test "a hexagon and two triangles of order 8 share a fingerprint, but not a class" with scenarios {
  text = """
    0 0 0 0 0 0 0 0
    0 0 0 0 0 0 0 0
    0 0 0 1 0 0 0 1
    0 0 1 0 1 0 0 0
    0 0 0 1 0 1 0 0
    0 0 0 0 1 0 1 0
    0 0 0 0 0 1 0 1
    0 0 1 0 0 0 1 0

    0 0 0 0 0 0 0 0
    0 0 0 0 0 0 0 0
    0 0 0 1 1 0 0 0
    0 0 1 0 1 0 0 0
    0 0 1 1 0 0 0 0
    0 0 0 0 0 0 1 1
    0 0 0 0 0 1 0 1
    0 0 0 0 0 1 1 0

    """
  expected = """
    2 tables in 2 classes, after 1 direct comparison

    class 1: 1 table of order 8, fingerprint 7bf507f7d8038f1a
        0 0 0 0 0 0 0 0
        0 0 0 0 0 0 0 0
        0 0 0 1 0 0 0 1
        0 0 1 0 1 0 0 0
        0 0 0 1 0 1 0 0
        0 0 0 0 1 0 1 0
        0 0 0 0 0 1 0 1
        0 0 1 0 0 0 1 0
      table 1 (line 1): 0->0 1->1 2->2 3->3 4->4 5->5 6->6 7->7

    class 2: 1 table of order 8, fingerprint 7bf507f7d8038f1a
        0 0 0 0 0 0 0 0
        0 0 0 0 0 0 0 0
        0 0 0 1 1 0 0 0
        0 0 1 0 1 0 0 0
        0 0 1 1 0 0 0 0
        0 0 0 0 0 0 1 1
        0 0 0 0 0 1 0 1
        0 0 0 0 0 1 1 0
      table 2 (line 10): 0->0 1->1 2->2 3->3 4->4 5->5 6->6 7->7

    """
  expect classify(text) == printed(expected)
}

// The semigroup in which the ends of an edge make `joined`, and any other two elements make `zero`.
fn edge_semigroup(order: Int, zero: Int, joined: Int, edges: [(Int, Int)]) -> Table {
  table_by(order, (x, y) => if edges.has((min(x, y), max(x, y))) { joined } else { zero })
}

// The report's paragraph on a class that has all[first], and any copy with its renaming. The tables
// are of one order, from 11 to 100.
fn class_text(
  class_number: Int,
  hash: Str,
  all: [Table],
  first: Int,
  second: (Int, List<Int>)?,
) -> Text {
  order = all[first].order
  var members: List<(Int, List<Int>)> = [(first, List.filled_by(order, x => x))]
  if second is some(member) { members.push(member) }
  size = members.size.with_noun("table", "tables")
  var text = "\nclass {class_number}: {size} of order {order}, fingerprint {hash}\n"
  for row in all[first].products.chunks(order) {
    text.add("    " + row.map(entry => "{entry}".pad_start(2)).join(" ") + "\n")
  }

  for (position, names) in members {
    pairs = List.filled_by(order, x => "{x}->{names[x]}").join(" ")
    text.add("  table {position + 1} (line {position * (order + 1) + 1}): {pairs}\n")
  }

  text
}

// Each has its zero, the product of an edge's ends, and its edges, with a digit in base 18 for each
// end. The last three are copies of earlier ones.
const cubic_graphs: List<(Int, Int, Text)> = [
  (0, 1, "26 29 2e 3b 3d 3f 49 4f 4h 58 5a 5g 67 6f 78 7h 8c 9e ac ah bd bg ce dg"),
  (0, 1, "23 2b 2d 34 3f 47 4c 58 59 5h 67 6a 6e 7f 8f 8g 9c 9e ab ah be cd dg gh"),
  (0, 1, "24 26 27 37 38 3d 48 4h 59 5b 5g 6b 6f 7c 8c 9c 9f ab ae ag de dg eh fh"),
  (0, 1, "25 2a 2c 35 37 3b 47 48 4f 57 6a 6b 6f 89 8c 9d 9e ag bh ch dg dh ef eg"),
  (0, 1, "27 2c 2g 38 39 3e 47 4f 4h 59 5c 5h 6a 6e 6f 78 8e 9g ab ad bg bh cd df"),
  (0, 1, "23 26 2g 36 3f 49 4d 4h 59 5a 5f 6e 7c 7e 7f 89 8b 8d ab ad bc cg eh gh"),
  (0, 1, "25 27 28 3a 3f 3g 45 46 4e 5b 6a 6d 79 7c 89 8h 9e ag bd be cf cg dh fh"),
  (0, 1, "23 2a 2d 34 3e 47 49 56 5b 5g 6e 6f 7e 7f 8b 8d 8g 9c 9f ag ah bh cd ch"),
  (0, 1, "28 2d 2e 34 3d 3g 49 4e 56 5c 5f 68 6e 79 7f 7g 8b 9a ab ag bh cd ch fh"),
  (0, 1, "23 24 25 38 3e 49 4c 5a 5g 6a 6b 6e 79 7b 7e 89 8c ad bd cf dh fg fh gh"),
  (0, 1, "24 2b 2c 35 37 3e 4c 4g 5d 5h 68 6a 6b 79 7a 8b 8e 9c 9g af df dh ef gh"),
  (0, 1, "23 24 2e 35 37 46 4f 58 5c 67 69 7a 8c 8g 9f 9g ab af bd be ch dg dh eh"),
  (0, 1, "2c 2d 2g 38 3d 3g 47 4e 4h 5a 5g 5h 68 69 6b 7b 7e 8a 9f 9h ab ce cf df"),
  (0, 1, "27 2a 2c 3d 3e 3g 47 4c 4e 56 5a 5f 69 6f 7b 89 8d 8h 9g ae bf bh cd gh"),
  (0, 1, "23 25 2f 3b 3h 48 4d 4e 56 5c 6b 6g 7b 7c 7e 8a 8f 9a 9f 9h ag ch de dg"),
  (0, 1, "28 29 2c 36 37 3b 49 4d 4g 58 5f 5g 6b 6d 78 7h 9h ae af ag be ce cf dh"),
  (0, 1, "23 2a 2h 37 3f 49 4d 4g 57 5c 5d 6c 6e 6f 7a 89 8e 8f 9b ag bg bh cd eh"),
  (0, 1, "26 2c 2h 34 3a 3f 48 4g 56 5a 5h 69 78 7b 7e 89 9b ad bg cd ce dg ef fh"),
  (0, 1, "23 27 2e 35 3f 45 46 49 5h 6d 6g 7b 7e 8c 8d 8g 9c 9h ab ac af bh df eg"),
  (0, 1, "28 2c 2h 3a 3f 3g 49 4c 4e 57 5b 5f 67 68 6d 7e 8g 9c 9d ag ah bd be fh"),
  (0, 1, "28 2e 2h 38 3a 3d 4c 4d 4g 58 5c 5e 67 6g 6h 79 7f 9a 9c ab bd bg ef fh"),
  (0, 1, "27 28 2c 35 36 3f 4a 4c 4f 59 5d 6g 6h 79 7e 8c 8h 9b ae ag bg bh de df"),
  (0, 1, "26 2c 2d 34 37 3f 46 4c 57 5e 5f 6h 79 89 8a 8c 9b af ag be bh de dg gh"),
  (0, 1, "28 2e 2g 37 3b 3g 4a 4g 4h 56 5d 5e 69 6h 7b 7c 89 8a 9e af bc cf df dh"),
  (6, 11, "01 08 0c 13 1e 25 2c 2g 35 3c 48 4g 4h 5h 79 7a 7f 8e 9a 9d ad dh ef fg"),
  (5, 8, "01 02 0b 19 1f 2e 2g 34 3d 3f 46 4d 6c 6d 79 7a 7g 9a ah bc bh ce eh fg"),
  (2, 1, "0b 0c 0g 38 3d 3e 46 47 4h 5b 5c 5e 68 6c 78 7d 9a 9b 9g af ah df eh fg"),
]

test "more structures than a fingerprint has room for keep it, and find their copies"
    with scenarios {
  set_time_limit(120s)
  all = cubic_graphs.map(((zero, joined, edges)) => {
    pairs = edges.words().map(edge => edge.parse_digits(18) else panic("expected two digits"))
    edge_semigroup(18, zero, joined, pairs.map(pair => (pair / 18, pair % 18)))
  })

  var copies = Map<Int, (Int, List<Int>)>()
  copies[0] = (25, [17, 4, 7, 3, 11, 0, 16, 2, 1, 9, 14, 10, 5, 13, 8, 15, 6, 12])
  copies[20] = (26, [2, 1, 0, 4, 10, 5, 3, 11, 13, 15, 7, 14, 8, 16, 12, 6, 17, 9])
  copies[23] = (24, [6, 5, 8, 14, 4, 2, 0, 12, 17, 7, 11, 1, 9, 3, 13, 15, 10, 16])
  var expected = "27 tables in 24 classes, after 38 direct comparisons\n"
  for i in 0..24 {
    expected.add(class_text(i + 1, "5ab864d1dc7152dd", all, i, copies.get(i)))
  }

  expect classify(all.map(table => table_text(table)).join("\n")) == printed(expected)
}

test "a hexagon and two triangles stay apart beside lone edges and idle elements" with scenarios {
  set_time_limit(120s)
  all = [
    (0, 1, "2-3 2-7 3-4 4-5 5-6 6-7 8-9 10-11 12-13 14-15 16-17 18-19"),
    (27, 32, "0-49 1-13 9-56 12-47 20-52 20-53 30-37 30-46 37-46 38-39 48-59 52-53"),
    (34, 37, "1-20 1-62 9-33 11-52 12-53 18-58 18-62 20-42 25-50 39-61 42-58 54-57"),
  ].map(((zero, joined, edges)) => {
    ends = edges.words().map(edge => edge.cut('-'))
    edge_semigroup(65, zero, joined, ends.map(((x, y)) => (Int(number(x)), Int(number(y)))))
  })

  names: List<Int> = [
    20, 2, 21, 22, 23, 24, 25, 26, 27, 8, 28, 10, 12, 29, 30, 31, 32, 33, 6, 34, 3, 35, 36, 37,
    38, 14, 39, 40, 41, 42, 43, 44, 45, 9, 0, 46, 47, 1, 48, 16, 49, 50, 4, 51, 52, 53, 54, 55,
    56, 57, 15, 58, 11, 13, 18, 59, 60, 19, 5, 61, 62, 17, 7, 63, 64,
  ]

  expected = "3 tables in 2 classes, after 2 direct comparisons\n"
    + class_text(1, "2a33ef5396a86b57", all, 0, (2, names))
    + class_text(2, "2a33ef5396a86b57", all, 1, none)
  expect classify(all.map(table => table_text(table)).join("\n")) == printed(expected)
}
