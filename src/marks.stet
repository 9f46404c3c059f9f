// Marks each pair of elements with facts that no relabeling changes, for the colors to sum up.
import ./tables { Element, Table }

// How many bits an equation's shape takes, where it's packed beside other facts.
pub const shape_bits = 6

// How many it takes to count from 0 to the largest order.
const count_bits = 17

// Returns a bit for each coincidence that x * y = z could have.
pub inline fn equation_shape(table: Table, x: Int, y: Int, z: Int) -> u64 {
  u64(x == y)
    | u64(z == x) << 1
    | u64(z == y) << 2
    | u64(z == table.product(y, x)) << 3
    | u64(z == table.product(x, x)) << 4
    | u64(z == table.product(y, y)) << 5
}

// Hashes how the two ways to multiply three elements compare, when `other` comes before x * y = z
// and when it comes between x and y.
pub inline fn associations(table: Table, colors: [u16], other: Int, x: Int, y: Int, z: Int) -> u64 {
  (other_x, x_other) = (table.product(other, x), table.product(x, other))
  other_y = table.product(other, y)
  before = compare(table, colors, table.product(other_x, y), table.product(other, z))
  between = compare(table, colors, table.product(x_other, y), table.product(x, other_y))

  // Multiplying keeps a mark from canceling out against the colors that it's combined with.
  (before << count_bits | between) *% 0x9e37_79b9_7f4a_7c15
}

// If two elements aren't the same, the color of their product may still show how they differ.
inline fn compare(table: Table, colors: [u16], a: Element, b: Element) -> u64 {
  if a == b { 0 } else { 1 + u64(colors[table.product(a, b)]) }
}

// Returns a mark for each pair, laid out as the products are. These take cubic time, but they can
// see into very regular tables, such as groups and triple systems, where the shapes are all alike.
pub fn deep_marks(table: Table) -> List<u64> {
  n = table.order
  var marks = List.filled(n * n, u64(0))
  var column = List.filled(n, Element(0)), sizes = List.filled(n, 0), path = List<Int>()

  // Each mark has a shape, and then three counts.
  for x in 0..n {
    count_reachable(table.row(x), edit sizes, edit path)
    for y, z in table.row(x) {
      marks[x * n + y] = equation_shape(table, x, y, z)
        | u64(count_associating(table, x, y)) << shape_bits
        | u64(sizes[y]) << (shape_bits + count_bits)
    }
  }

  for y in 0..n {
    for x in 0..n { column[x] = table.product(x, y) }
    count_reachable(column, edit sizes, edit path)
    for x in 0..n {
      marks[x * n + y] |= u64(sizes[x]) << (shape_bits + 2 * count_bits)
    }
  }

  marks
}

// Counts the elements z for which (x * y) * z is x * (y * z).
fn count_associating(table: Table, x: Int, y: Int) -> Int {
  x_times = table.row(x)
  xy_times = table.row(x_times[y])
  var count = 0
  for z, yz in table.row(y) { count += Int(xy_times[z] == x_times[yz]) }
  count
}

// Sets sizes[y] to the number of different elements among y, next[y], next[next[y]] and so on. For
// a group's row, that's the order of its element. `path` is scratch space.
fn count_reachable(next: [Element], edit sizes: [Int], edit path: List<Int>) {
  unvisited = 0
  on_path = -1
  sizes.fill(unvisited)
  for start in 0..next.size {
    var at = start
    while sizes[at] == unvisited {
      sizes[at] = on_path
      path.push(at)
      at = next[at]
    }

    if sizes[at] == on_path {
      cycle_start = path.find_last(at) else panic("an element that's marked is on the path")
      for element in path[cycle_start..] { sizes[element] = path.size - cycle_start }
      path.truncate(cycle_start)
    }

    while path.pop() is some(element) { sizes[element] = sizes[next[element]] + 1 }
  }
}
