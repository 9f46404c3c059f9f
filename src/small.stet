// Tables of up to 8 elements, each of which fits in one vector.
import ./tables { Element, Table, keeps_product, turns_into }
import ./vectors { Bytes64, bytes_by, look_up, matches, transposed }

pub const max_order = 8
pub type SmallOrder = u8 where 1 <= it <= max_order

// Lane 8 x + y has x * y. The elements from `order` to 7 are padding, and any product with one of
// them is `padding`.
pub type Small { pub readonly cells: Bytes64, pub readonly order: SmallOrder }
  claim is_padded_table(@cells, @order)

pub const padding: u8 = 7

pub spec fn is_padded_table(cells: Bytes64, order: Int) -> Bool {
  every k in 0..64 {
    if k / 8 < order and k % 8 < order { cells[k] < order } else { cells[k] == padding }
  }
}

pub inline fn Small.new(cells: Bytes64, order: SmallOrder) -> Small {
  proved require is_padded_table(cells, order)
  claim result.cells == cells and result.order == order

  Small { cells, order }
}

// The table that this stands for.
pub spec fn Small.table(self) -> Table { tables.unpacked(@cells, 8, @order) }

pub fn Small.of(table: Table) -> Small {
  require table.order <= max_order
  claim result.table() == table

  cells = bytes_by(k => {
    if max(k / 8, k % 8) < table.order { u8(table.product(k / 8, k % 8)) } else { padding }
  })

  packed = Small { cells, order: SmallOrder(table.order) }
  proof tables.same_products_are_equal(packed.table(), table)
  packed
}

pub fn Small.widen(self) -> Table {
  claim result == @table()

  n = Int(@order)
  var products = List<Element>()
  products.reserve(n * n)
  for x in 0..n {
    invariant products == @table().products[..x * n]

    for y, product in @cells[8 * x..8 * x + n] {
      invariant products == @table().products[..x * n + y]

      products.push(product)
    }
  }

  Table { order: n, products }
}

// A byte for each element, with element 0's lowest.
pub type PerElement = u64

pub const identity: PerElement = 0x0706_0504_0302_0100

// Returns y's byte in the lane of each x * y.
pub inline fn by_column(values: PerElement) -> Bytes64 {
  claim every k in 0..64 { result[k] == name(values, k % 8) }

  var bytes = [u8(0); 64]
  for x in 0..8 { bytes.store_le64(8 * x, values) }
  bytes
}

// Returns x's byte in the lane of each x * y.
pub inline fn by_row(values: PerElement) -> Bytes64 {
  claim every k in 0..64 { result[k] == name(values, k / 8) }

  transposed(by_column(values))
}

// Returns the product of each lane's two elements.
pub inline fn times(cells: Bytes64, left: Bytes64, right: Bytes64) -> Bytes64 {
  claim every k in 0..64 {
    if left[k] < 8 and right[k] < 8 { result[k] == cells[8 * left[k] + right[k]] }
  }

  look_up(cells, bytes_by(k => left[k] <<% 3 | right[k]))
}

// The renaming that the first `order` bytes stand for.
pub spec fn renaming(names: PerElement, order: SmallOrder) -> [Element] {
  claim result.size == order and every x in 0..order { result[x] == name(names, x) }

  range_list(0, order).map(x => Element(name(names, x)))
}

pub spec fn name(names: PerElement, x: Int) -> u8 {
  require 0 <= x < 8

  u8.wrap(names >> (8 * x))
}

// Whether the names are a renaming by the textbook, and leave the padding alone.
pub spec fn renames(from: Small, names: PerElement, to: Table) -> Bool {
  opaque

  claim if result { turns_into(from.table(), renaming(names, from.order), to) }
  claim if result {
    every x in 0..8 { name(names, x) < 8 }
  }

  turns_into(from.table(), renaming(names, from.order), to)
    and every x in Int(from.order)..8 { name(names, x) == x }
}

// Every renaming that the search proposes has to get past this, so no hash can merge two classes.
pub inline fn is_renaming(from: Small, names: PerElement, to: Small) -> Bool {
  claim result == renames(from, names, to.table())

  proof if from.order == to.order and every x in Int(from.order)..8 { name(names, x) == x } {
    lanes_agree_with_textbook(from, names, to)
  }

  keeps_products(from.cells, names, to.cells)
    & are_distinct(names)
    & keeps_padding(names, from.order)
    & (from.order == to.order)
}

pub spec fn keeps_lanes(from: Bytes64, names: PerElement, to: Bytes64) -> Bool {
  (every x in 0..8 { name(names, x) < 8 }) and every k in 0..64 { keeps_lane(from, names, to, k) }
}

pub spec fn keeps_lane(from: Bytes64, names: PerElement, to: Bytes64, k: Int) -> Bool {
  require 0 <= k < 64

  (x, y) = (name(names, k / 8), name(names, k % 8))
  from[k] < 8 and x < 8 and y < 8 and name(names, from[k]) == to[8 * x + y]
}

pub spec fn has_distinct_names(names: PerElement) -> Bool {
  every x in 0..8 {
    every y in 0..x { name(names, x) != name(names, y) }
  }
}

inline fn keeps_products(from: Bytes64, names: PerElement, to: Bytes64) -> Bool {
  claim if (every x in 0..8 { name(names, x) < 8 }) and every k in 0..64 { from[k] < 8 } {
    result == keeps_lanes(from, names, to)
  }

  right = by_column(names)
  matches(look_up(right, from), times(to, by_row(names), right)) == u64.max_value()
}

inline fn are_distinct(names: PerElement) -> Bool {
  claim result == has_distinct_names(names)

  same = matches(by_row(names), by_column(names))

  prove if has_distinct_names(names) { same == diagonal } by {
    prove every k in 0..64 { (same >> k & 1 == 1) == (k / 8 == k % 8) }
    prove same == diagonal by bits
  }

  same == diagonal
}

inline fn keeps_padding(names: PerElement, order: SmallOrder) -> Bool {
  claim result == every x in 0..8 { name(names, x) < 8 and (x < order or name(names, x) == x) }

  (names & 0xf8f8_f8f8_f8f8_f8f8 == 0) & ((names ^ identity) & padding_bytes(order) == 0)
}

// If the padding keeps its names, then renaming all 8 elements is the same as renaming the real
// ones.
proof fn lanes_agree_with_textbook(from: Small, names: PerElement, to: Small) {
  require from.order == to.order, every x in Int(from.order)..8 { name(names, x) == x }
  claim turns_into(from.table(), renaming(names, from.order), to.table())
    == (has_distinct_names(names) and keeps_lanes(from.cells, names, to.cells))

  n = Int(from.order)
  if has_distinct_names(names) and every x in 0..8 { name(names, x) < 8 } {
    prove every x in 0..n { name(names, x) < n }
  }

  if turns_into(from.table(), renaming(names, from.order), to.table()) {
    prove every k in 0..64 { keeps_lane(from.cells, names, to.cells, k) } by {
      if k / 8 < n and k % 8 < n { lane_agrees_with_textbook(from, names, to, k / 8, k % 8) }
    }
  } else if has_distinct_names(names) and keeps_lanes(from.cells, names, to.cells) {
    prove every x in 0..n {
      every y in 0..n {
        keeps_product(from.table(), renaming(names, from.order), to.table(), x, y)
      }
    } by {
      lane_agrees_with_textbook(from, names, to, x, y)
    }
  }
}

proof fn lane_agrees_with_textbook(from: Small, names: PerElement, to: Small, x: Int, y: Int) {
  require from.order == to.order, 0 <= x < from.order, 0 <= y < from.order
  require every z in 0..Int(from.order) { name(names, z) < from.order }
  claim keeps_lane(from.cells, names, to.cells, 8 * x + y)
    == keeps_product(from.table(), renaming(names, from.order), to.table(), x, y)
}

// Every renaming has a packed form, so it's enough that none of those works.
pub proof fn is_apart(from: Small, to: Table) {
  require every names: PerElement { not renames(from, names, to) }
  claim tables.are_apart(from.table(), to)

  prove every names: List<Element> { not turns_into(from.table(), names, to) } by {
    if turns_into(from.table(), names, to) {
      bytes = range_list(0, 8).map(x => if x < from.order { u8(names[x]) } else { u8(x) })
      packed = bytes.load_le64(0)
      prove every x in 0..8 { name(packed, x) == bytes[x] }
      unfold renames(from, packed, to)
    }
  }
}

pub proof fn renames_lanes(from: Small, names: PerElement, to: Small) {
  require renames(from, names, to.table())
  claim from.order == to.order
    and has_distinct_names(names)
    and keeps_lanes(from.cells, names, to.cells)
  claim every x in 0..8 {
    if x < from.order { name(names, x) < from.order } else { name(names, x) == x }
  }

  lanes_agree_with_textbook(from, names, to)
}

const diagonal: u64 = 0x8040_2010_0804_0201

// Returns all ones in the byte of each padding element.
pub inline fn padding_bytes(order: SmallOrder) -> PerElement {
  ~(u64.max_value() >> (64 - 8 * Int(order)))
}
