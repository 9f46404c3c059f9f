// Tables for the tests to share, and a slow model that tries every renaming.
import random
import ./tables { Element, Order, Renaming, Table }

pub fn table_by(order: Order, product: fn(Int, Int) -> Int) -> Table {
  Table { order, products: List.filled_by(order * order, i => u16(product(i / order, i % order))) }
}

pub fn cyclic_group(order: Order) -> Table { table_by(order, (x, y) => (x + y) % order) }

pub fn klein_group() -> Table { table_by(4, (x, y) => x ^ y) }

// Drawing the products from only a few values makes elements look alike.
pub fn random_table(edit rng: random.Rng, order: Order) -> Table {
  values = rng.between(1, order)
  table_by(order, (_, _) => rng.below(values))
}

pub fn renamed(table: Table, names: [Element]) -> Table {
  n = table.order
  var products = List.filled(n * n, u16(0))
  for i, product in table.products { products[n * names[i / n] + names[i % n]] = names[product] }
  Table { order: n, products }
}

pub fn random_renaming(edit rng: random.Rng, order: Order) -> Renaming {
  var names = List.filled_by(order, x => u16(x))
  rng.shuffle(edit names)
  names
}

pub fn shuffled(edit rng: random.Rng, table: Table) -> Table {
  renamed(table, random_renaming(edit rng, table.order))
}

pub fn all_renamings(order: Int) -> List<Renaming> {
  if order == 0 { return [[]] }
  var all = List<Renaming>()
  for shorter in all_renamings(order - 1) {
    for at in 0..order {
      var names = copy shorter
      names.insert(at, u16(order - 1))
      all.push(names)
    }
  }

  all
}

// Says whether the names are a rearrangement of the elements that turns one table into the other.
pub fn slow_is_renaming(from: Table, names: [Element], to: Table) -> Bool {
  names.sorted() == List.filled_by(from.order, x => u16(x)) and renamed(from, names) == to
}

pub fn table_text(table: Table) -> Text {
  table.products.chunks(table.order)
    .map(row => row.map(entry => "{entry}").join(" ") + "\n")
    .join("")
}

const odd_names: List<Text> = [
  "e",
  "a",
  "A",
  "-i",
  "(12)",
  "0",
  "1",
  "01",
  "2",
  "-",
  "+",
  "--",
  ">",
  "a-",
  "ρ²",
  "×",
  "𝔾",
  "\u{feff}",
]

// Some of these are the numbers of other elements.
pub fn random_names(edit rng: random.Rng, order: Order) -> List<Text> {
  var names = odd_names + List.filled_by(order, x => "{x + 3}")
  rng.shuffle(edit names)
  names.truncate(order)
  names
}

// The rows are shuffled, and there may be a ruling.
pub fn headed_text(edit rng: random.Rng, title: Str, names: [Text], table: Table) -> Text {
  bar = [" | ", "|", "\t|"][rng.below(3)]
  ruling = ["", "", "--+--\n", "- + -\n"][rng.below(4)]
  rows = random_renaming(edit rng, table.order).map(x => {
    names[x] + bar + table.row(x).map(product => copy names[product]).join(" ") + "\n"
  })

  title + bar + names.join(" ") + "\n" + ruling + rows.join("")
}

pub fn random_title(edit rng: random.Rng) -> Text { ["", "", "*", "U(8)", "ℤ₂×ℤ₂"][rng.below(5)] }

// Returns all n^(n * n) tables of order n.
pub fn all_tables(order: Order) -> List<Table> {
  List.filled_by(order.pow(order * order), digits => {
    table_by(order, (x, y) => digits / order.pow(x * order + y) % order)
  })
}

// Over a prime, x * y = a x + (1 - a) y. Each a is a different structure, and its symmetries can
// take any two elements to any other two, so there's little for a color to see.
pub fn weighted_mean(prime: Order, a: Int) -> Table {
  table_by(prime, (x, y) => (a * x + (1 - a) * y).floor_mod(prime))
}

// In a graph's table, x * y is x if an edge leads from x to y, and otherwise y.
pub fn graph(order: Order, has_edge: fn(Int, Int) -> Bool) -> Table {
  table_by(order, (x, y) => if has_edge(x, y) { x } else { y })
}

// Returns a graph whose points each have two edges in and two out, unless some edges coincide.
fn random_regular_graph(edit rng: random.Rng, order: Order) -> Table {
  first = random_renaming(edit rng, order)
  second = random_renaming(edit rng, order)
  graph(order, (x, y) => first[x] == y or second[x] == y)
}

// Returns one of several kinds of table, most of which have elements that look alike.
pub fn any_table(edit rng: random.Rng, order: Order) -> Table {
  names = random_renaming(edit rng, order)
  match rng.below(7) {
    0 => random_table(edit rng, order)
    1 => random_regular_graph(edit rng, order)
    2 => graph(order, (x, y) => names[x] == y or names[y] == x)
    3 => table_by(order, (x, y) => names[(x + y) % order])
    4 => table_by(order, (x, _) => names[x])
    5 => table_by(order, (x, y) => x * y % order)
    else => weighted_mean(order, rng.below(order))
  }
}

// Returns the graph of separate rings with these sizes. All of their points look alike.
pub fn rings(sizes: [Int]) -> Table {
  var next = List<Int>()
  for size in sizes {
    first = next.size
    for i in 0..size { next.push(first + (i + 1) % size) }
  }

  graph(next.size, (x, y) => next[x] == y or next[y] == x)
}

// Two tables are the same structure exactly when these are equal.
pub fn least_relabeling(table: Table) -> List<Element> {
  all_renamings(table.order).map(names => renamed(table, names).products).min()
    else panic("every table has a renaming")
}

// Returns a Steiner triple system, in which x * y is the third element of the triple that has x and
// y. It's found by hill climbing. The order has to leave 1 or 3 when it's divided by 6.
pub fn random_triple_system(edit rng: random.Rng, order: Order) -> Table {
  var third = List.filled(order, List<Int?>.filled(order, none)), missing = order * (order - 1) / 6
  while missing > 0 {
    x = rng.below(order)
    free = List.filled_by(order, y => y).filter(y => y != x and third[x][y] is none)
    if free.is_empty() { continue }
    pair = rng.sample(free, 2)
    (y, z) = (pair[0], pair[1])
    if third[y][z] is some(w) {
      for (a, b) in [(w, y), (y, w), (w, z), (z, w)] { third[a][b] = none }
    } else {
      missing -= 1
    }

    for (a, b, c) in [(x, y, z), (y, z, x), (z, x, y)] {
      third[a][b] = c
      third[b][a] = c
    }
  }

  table_by(order, (x, y) => third[x][y] else x)
}

// Returns the text of a few tables, laid out in any way that's allowed, of which about this many in
// 4 are headed. One time in three it's then damaged.
pub fn any_text(edit rng: random.Rng, max_order: Order, headed_in_4: Int) -> List<u8> {
  var text = if rng.below(8) == 0 { "\u{feff}" } else { "" }
  for _ in 0..rng.below(8) {
    order = rng.between(1, if rng.below(2) == 0 { 9 } else { max_order })
    table = table_by(order, (_, _) => rng.below(order))
    var rows = table_text(table) + "\n"
    if rng.below(4) < headed_in_4 {
      (title, names) = (random_title(edit rng), random_names(edit rng, order))
      rows = headed_text(edit rng, title, names, table) + "\n"
    }

    for _ in 0..rng.below(3) {
      (part, new_part) = layout_changes[rng.below(layout_changes.size)]
      rows = rows.replace(part, new_part)
    }

    text.add(rows)
  }

  var bytes = text.into_bytes()
  if rng.below(3) == 0 and not bytes.is_empty() {
    at = rng.below(bytes.size)
    match rng.below(4) {
      0 => bytes.truncate(at)
      1 => bytes.remove(at)
      2 => bytes[at] = u8(rng.below(256))
      else => bytes.insert(at, "\n\r 0189#|-"[rng.below(10)])
    }
  }

  bytes
}

const layout_changes: List<(Text, Text)> = [
  ("\n", "\r\n"),
  ("\n", "\r \r\n"),
  ("\n", " \n"),
  ("\n", "\n  "),
  ("\n\n", "\n\n\n\n"),
  ("\n\n", "\n\n# a name\n"),
  ("1\n", "1 # a note\n"),
  ("0\n", "0\n#\n"),
  (" ", "\t"),
  (" ", "    "),
  (" 1", "\u{c}1"),
  (" 1", " 01"),
  (" 2", " 0002"),
]

// The pairs (i, j) modulo m and n, where j acts on i as multiplying by r^j does. It's a group if
// r^n leaves 1 when it's divided by m.
pub fn semidirect_product(m: Order, n: Order, r: Int) -> Table {
  var powers: List<Int> = [1]
  for j in 1..n { powers.push(powers[j - 1] * r % m) }
  table_by(m * n, (x, y) => (x / n + y / n * powers[x % n]) % m * n + (x + y) % n)
}

pub fn direct_product(a: Table, b: Table) -> Table {
  n = b.order
  table_by(a.order * n, (x, y) => Int(a.product(x / n, y / n)) * n + b.product(x % n, y % n))
}

// Returns a relabeled product of small groups, which often don't commute.
pub fn any_group(edit rng: random.Rng, max_order: Order) -> Table {
  var group = cyclic_group(1)
  while 2 * group.order <= max_order {
    m = rng.between(2, min(max_order / group.order, 16))
    n = rng.between(1, min(max_order / group.order / m, 8))
    roots = List.filled_by(m, r => r).filter(r => r.pow(n) % m == 1)
    group = direct_product(group, semidirect_product(m, n, roots[rng.below(roots.size)]))
  }

  shuffled(edit rng, group)
}

// Each part is the graph of a rook's moves on a 4 by 4 board, or else the Shrikhande graph. They
// still look alike once a point is singled out, so the search meets dead ends on its way to a
// match.
pub fn lookalikes(is_rook: [Bool]) -> Table {
  graph(16 * is_rook.size, (x, y) => {
    (down, across) = ((x / 4 - y / 4).floor_mod(4), (x - y).floor_mod(4))
    if x == y or x / 16 != y / 16 { return false }
    if is_rook[x / 16] { return down == 0 or across == 0 }
    [(0, 1), (0, 3), (1, 0), (3, 0), (1, 1), (3, 3)].has((down, across))
  })
}

// Returns a nilpotent semigroup that stands for a graph whose points each have three edges: those
// of a ring, and one more. All those of one size share a fingerprint. `points` is even.
pub fn cubic_semigroup(edit rng: random.Rng, points: Order) -> Table {
  var partners = List.filled(points, 0)
  while any x in 0..points { (partners[x] - x + 1).floor_mod(points) <= 2 } {
    for pair in random_renaming(edit rng, points).chunks(2) {
      (partners[pair[0]], partners[pair[1]]) = (pair[1], pair[0])
    }
  }

  table_by(points + 2, (x, y) => {
    if max(x, y) >= points { return points }
    points + Int(partners[x] == y or (x + 1) % points == y or (y + 1) % points == x)
  })
}

// Returns the nilpotent semigroup of a graph's table, in which only the ends of an edge have a
// product. Its zero is the first element after the points.
pub fn semigroup_of(points: Table) -> Table {
  n = points.order
  table_by(n + 2, (x, y) => n + Int(max(x, y) < n and x != y and points.product(x, y) == x))
}

pub type Outcome = zero | left | right

// What the products of some added elements are. By default they're idle.
pub data Padding {
  square: Outcome = :zero,
  of_two: Outcome = :zero,
  on_left: Outcome = :zero,
  on_right: Outcome = :zero,
}

// Adds interchangeable elements to any table. Their outcome `zero` is its last element but one,
// which is the zero of a graph's semigroup.
pub fn padded(table: Table, count: Int, padding: Padding = Padding {}) -> Table {
  n = table.order
  table_by(n + count, (x, y) => {
    outcome = match (x >= n, y >= n) {
      (false, false) => return Int(table.product(x, y))
      (true, true) => if x == y { padding.square } else { padding.of_two }
      (true, false) => padding.on_left
      (false, true) => padding.on_right
    }

    match outcome {
      :zero => n - 2
      :left => x
      :right => y
    }
  })
}

// Whether this is laid out as `semigroup_of` and `cubic_semigroup` do it: the points, then the
// zero, and last the product of an edge's ends.
fn is_graph_semigroup(table: Table) -> Bool {
  zero = table.order - 2
  zero >= 0
    and table.products.all(product => product >= zero)
    and table.row(zero).all(product => product == zero)
}

// Adds separate rings of one size to a graph's semigroup. A ring of two is a lone edge.
pub fn with_rings(semigroup: Table, count: Int, size: Int) -> Table {
  require is_graph_semigroup(semigroup)

  (n, added) = (semigroup.order, rings(List.filled(count, size)))
  (zero, joined) = (n - 2, n - 1)
  table_by(n + added.order, (x, y) => {
    if max(x, y) < n { return Int(semigroup.product(x, y)) }
    is_edge = min(x, y) >= n and x != y and added.product(x - n, y - n) == x - n
    if is_edge { joined } else { zero }
  })
}

// Returns the loop of the units of a Cayley-Dickson algebra, where 2 * a is e_a and 2 * a + 1 is
// its negative. Each doubling adds a unit whose square is -1, or else 1 if it's split.
pub fn cayley_dickson(is_split: [Bool]) -> Table {
  var signs: List<List<Bool>> = [[false]]
  for split in is_split {
    half = signs.size
    signs = List.filled_by(2 * half, x => List.filled_by(2 * half, y => {
      (a, b) = (x % half, y % half)
      match (x >= half, y >= half) {
        (false, false) => signs[a][b]
        (false, true) => signs[b][a]
        (true, false) => signs[a][b] != (b > 0)
        (true, true) => signs[b][a] != ((b == 0) != split)
      }
    }))
  }

  table_by(2 * signs.size, (x, y) => x ^ y ^ Int(signs[x / 2][y / 2]))
}
