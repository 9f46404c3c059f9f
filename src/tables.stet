// Operation tables, and what it means for a renaming to turn one into another.
import ./spec/relabeling

pub type Element = u16

// A table's order is its number of elements. The largest is as many as an Element can number.
pub const max_order = 1 << 16
pub type Order = Int where 1 <= it <= max_order

// The elements are 0 to order - 1. The products are stored a row at a time.
pub data Table { order: Order, products: List<Element> }
  where products.size == order * order and every product in products { product < order }

// Item x is the new name of element x.
pub type Renaming = List<Element>

// Returns x times each element.
pub inline fn Table.row(self, x: Int) -> [Element] {
  require 0 <= x < @order

  @products[x * @order..x * @order + @order]
}

pub inline fn Table.product(self, x: Int, y: Int) -> Element {
  require 0 <= x < @order, 0 <= y < @order

  @products[x * @order + y]
}

// Returns the table that has cells[x * stride + y] for x * y. It's what packed cells stand for.
pub spec fn unpacked(cells: [u8], stride: Int, order: Order) -> Table {
  opaque

  require has_table(cells, stride, order)
  claim result.order == order
  claim every x in 0..order {
    every y in 0..order { result.products[x * order + y] == cells[x * stride + y] }
  }

  prove every i in 0..order * order {
    0 <= i / order * stride + i % order < cells.size
      and cells[i / order * stride + i % order] < order
  } by {
    splits_into_row_and_column(i, order)
    has_cell(cells, stride, order, i / order, i % order)
  }

  products = range_list(0, order * order).map(i => Element(cells[i / order * stride + i % order]))
  Table { order, products }
}

// Whether the cells have room for a table, all of whose products are among its elements.
pub spec fn has_table(cells: [u8], stride: Int, order: Order) -> Bool {
  order <= stride and order * stride <= cells.size and every x in 0..order {
    every y in 0..order { cells[x * stride + y] < order }
  }
}

pub spec fn have_same_products(a: Table, b: Table) -> Bool {
  n = a.order
  b.order == n and every x in 0..n {
    every y in 0..n { a.products[x * n + y] == b.products[x * n + y] }
  }
}

pub proof fn same_products_are_equal(a: Table, b: Table) {
  require have_same_products(a, b)
  claim a == b

  n = a.order
  prove every i in 0..n * n { a.products[i] == b.products[i] } by {
    same_product(a, b, i / n, i % n)
  }
}

proof fn same_product(a: Table, b: Table, x: Int, y: Int) {
  require have_same_products(a, b), 0 <= x < a.order, 0 <= y < a.order
  claim a.products[x * a.order + y] == b.products[x * a.order + y]
}

proof fn has_cell(cells: [u8], stride: Int, order: Order, x: Int, y: Int) {
  require has_table(cells, stride, order), 0 <= x < order, 0 <= y < order
  claim 0 <= x * stride + y < cells.size and cells[x * stride + y] < order
}

proof fn splits_into_row_and_column(i: Int, order: Order) {
  require 0 <= i < order * order
  claim 0 <= i / order < order and 0 <= i % order < order and i / order * order + i % order == i
}

// The textbook definition of an isomorphism: the names are the other table's elements, no name is
// used twice, and the new name of a product is the product of the new names.
pub spec fn turns_into(from: Table, names: [Element], to: Table) -> Bool {
  n = from.order
  to.order == n and is_one_to_one(names, n) and every x in 0..n {
    every y in 0..n { keeps_product(from, names, to, x, y) }
  }
}

pub spec fn keeps_product(from: Table, names: [Element], to: Table, x: Int, y: Int) -> Bool {
  spec n = from.order

  require to.order == n, names.size == n, 0 <= x < n, 0 <= y < n, names[x] < n, names[y] < n

  names[from.products[x * from.order + y]] == to.products[names[x] * to.order + names[y]]
}

spec fn is_one_to_one(names: [Element], order: Int) -> Bool {
  names.size == order and (every x in 0..order { names[x] < order }) and every x in 0..order {
    every y in 0..x { names[x] != names[y] }
  }
}

// Every renaming that the search proposes has to get past this, so no hash can merge two classes.
pub fn is_renaming(from: Table, names: [Element], to: Table) -> Bool {
  claim result == turns_into(from, names, to)

  if to.order != from.order or not uses_each_name_once(names, from.order) { return false }
  for x in 0..from.order {
    for y in 0..from.order {
      if names[from.product(x, y)] != to.product(names[x], names[y]) { return false }
    }
  }

  true
}

fn uses_each_name_once(names: [Element], order: Order) -> Bool {
  claim result == is_one_to_one(names, order)

  if names.size != order { return false }
  var is_used = List.filled(order, false)
  for name in names {
    if name >= order or is_used[name] { return false }
    is_used[name] = true
  }

  true
}

// Returns the renaming that changes nothing.
pub fn identity(order: Order) -> Renaming {
  claim result.size == order and every x in 0..order { result[x] == x }

  List.filled_by(order, x => Element(x))
}

// Whether no renaming turns the one into the other.
pub spec fn are_apart(from: Table, to: Table) -> Bool {
  opaque
  every names: List<Element> { not turns_into(from, names, to) }
}

// Returns the names that the first renaming and then the second give.
pub spec fn composed(first: [Element], second: [Element]) -> [Element] {
  require every name in first { name < second.size }
  claim result.size == first.size and every x, name in first { result[x] == second[name] }

  first.map(name => second[name])
}

pub proof fn renamings_compose(a: Table, first: [Element], b: Table, second: [Element], c: Table) {
  require turns_into(a, first, b), turns_into(b, second, c)
  claim turns_into(a, composed(first, second), c)
}

// Returns the renaming that undoes this one.
pub spec fn inverse(names: [Element], order: Order) -> [Element] {
  opaque

  require is_one_to_one(names, order)
  claim result.size == order and every x, name in result { name < order and names[name] == x }

  range_list(0, order).map(x => Element(relabeling.named(names.map(name => Int(name)), x)))
}

pub proof fn renaming_inverts(from: Table, names: [Element], to: Table) {
  require turns_into(from, names, to)
  claim turns_into(to, inverse(names, from.order), from)
}
