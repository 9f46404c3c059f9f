// Tables of up to 8 elements, each of which fits in one vector.
import ./tables { Element, Table }
import ./vectors { Bytes64, bytes_by, look_up, matches, transposed }

pub const max_order = 8
pub type SmallOrder = u8 where 1 <= it <= max_order

// Lane 8 x + y has x * y. The elements from `order` to 7 are padding, and any product with one of
// them is `padding`.
pub data Small { cells: Bytes64, order: SmallOrder }

pub const padding: u8 = 7

pub fn Small.of(table: Table) -> Small {
  require table.order <= max_order

  cells = bytes_by(k => {
    if max(k / 8, k % 8) < table.order { u8(table.product(k / 8, k % 8)) } else { padding }
  })

  Small { cells, order: SmallOrder(table.order) }
}

pub fn Small.widen(self) -> Table {
  n = Int(@order)
  var products = List<Element>()
  products.reserve(n * n)
  for x in 0..n {
    for product in @cells[8 * x..8 * x + n] { products.push(product) }
  }

  Table { order: n, products }
}

// A byte for each element, with element 0's lowest.
pub type PerElement = u64

pub const identity: PerElement = 0x0706_0504_0302_0100

// Returns y's byte in the lane of each x * y.
pub inline fn by_column(values: PerElement) -> Bytes64 {
  claim every k in 0..64 { result[k] == name(values, k % 8) }

  var bytes = [u8(0); 64]
  for x in 0..8 { bytes.store_le64(8 * x, values) }
  bytes
}

// Returns x's byte in the lane of each x * y.
pub inline fn by_row(values: PerElement) -> Bytes64 {
  claim every k in 0..64 { result[k] == name(values, k / 8) }

  transposed(by_column(values))
}

// Returns the product of each lane's two elements.
pub inline fn times(cells: Bytes64, left: Bytes64, right: Bytes64) -> Bytes64 {
  claim every k in 0..64 {
    if left[k] < 8 and right[k] < 8 { result[k] == cells[8 * left[k] + right[k]] }
  }

  look_up(cells, bytes_by(k => left[k] <<% 3 | right[k]))
}

// The textbook definition, as in tables.stet, of a renaming that also leaves the padding alone.
pub spec fn turns_into(from: Small, names: PerElement, to: Small) -> Bool {
  to.order == from.order
    and (every x in 0..8 {
      name(names, x) < 8 and (x < from.order or name(names, x) == x)
    })
    and (every x in 0..8 {
      every y in 0..x { name(names, x) != name(names, y) }
    })
    and every k in 0..64 {
      name(names, from.cells[k] % 8) == to.cells[8 * name(names, k / 8) + name(names, k % 8)]
    }
}

pub spec fn name(names: PerElement, x: Int) -> u8 {
  require 0 <= x < 8

  u8.wrap(names >> (8 * x))
}

// Every renaming that the search proposes has to get past this, so no hash can merge two classes.
pub inline fn is_renaming(from: Small, names: PerElement, to: Small) -> Bool {
  claim if result { turns_into(from, names, to) }

  keeps_products(from.cells, names, to.cells)
    & are_distinct(names)
    & keeps_padding(names, from.order)
    & (from.order == to.order)
}

inline fn keeps_products(from: Bytes64, names: PerElement, to: Bytes64) -> Bool {
  claim if result and every x in 0..8 { name(names, x) < 8 } {
    every k in 0..64 {
      name(names, from[k] % 8) == to[8 * name(names, k / 8) + name(names, k % 8)]
    }
  }

  right = by_column(names)
  matches(look_up(right, from), times(to, by_row(names), right)) == u64.max_value()
}

inline fn are_distinct(names: PerElement) -> Bool {
  claim if result {
    every x in 0..8 {
      every y in 0..x { name(names, x) != name(names, y) }
    }
  }

  matches(by_row(names), by_column(names)) == diagonal
}

inline fn keeps_padding(names: PerElement, order: SmallOrder) -> Bool {
  claim result == every x in 0..8 { name(names, x) < 8 and (x < order or name(names, x) == x) }

  (names & 0xf8f8_f8f8_f8f8_f8f8 == 0) & ((names ^ identity) & padding_bytes(order) == 0)
}

const diagonal: u64 = 0x8040_2010_0804_0201

// Returns all ones in the byte of each padding element.
pub inline fn padding_bytes(order: SmallOrder) -> PerElement {
  ~(u64.max_value() >> (64 - 8 * Int(order)))
}
