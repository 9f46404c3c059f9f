// Operation tables, and what it means for a renaming to turn one into another.

pub type Element = u16

// A table's order is its number of elements. The largest is as many as an Element can number.
pub const max_order = 1 << 16
pub type Order = Int where 1 <= it <= max_order

// The elements are 0 to order - 1. The products are stored a row at a time.
pub data Table { order: Order, products: List<Element> }
  where products.size == order * order and every product in products { product < order }

// Item x is the new name of element x.
pub type Renaming = List<Element>

// Returns x times each element.
pub inline fn Table.row(self, x: Int) -> [Element] {
  require 0 <= x < @order

  @products[x * @order..x * @order + @order]
}

pub inline fn Table.product(self, x: Int, y: Int) -> Element {
  require 0 <= x < @order, 0 <= y < @order

  @products[x * @order + y]
}

// The textbook definition of an isomorphism: the names are the other table's elements, no name is
// used twice, and the new name of a product is the product of the new names.
pub spec fn turns_into(from: Table, names: [Element], to: Table) -> Bool {
  n = from.order
  to.order == n and is_one_to_one(names, n) and every x in 0..n {
    every y in 0..n {
      names[from.products[x * n + y]] == to.products[names[x] * n + names[y]]
    }
  }
}

spec fn is_one_to_one(names: [Element], order: Int) -> Bool {
  names.size == order and (every x in 0..order { names[x] < order }) and every x in 0..order {
    every y in 0..x { names[x] != names[y] }
  }
}

// Every renaming that the search proposes has to get past this, so no hash can merge two classes.
pub fn is_renaming(from: Table, names: [Element], to: Table) -> Bool {
  claim result == turns_into(from, names, to)

  if to.order != from.order or not uses_each_name_once(names, from.order) { return false }
  for x in 0..from.order {
    for y in 0..from.order {
      if names[from.product(x, y)] != to.product(names[x], names[y]) { return false }
    }
  }

  true
}

fn uses_each_name_once(names: [Element], order: Order) -> Bool {
  claim result == is_one_to_one(names, order)

  if names.size != order { return false }
  var is_used = List.filled(order, false)
  for name in names {
    if name >= order or is_used[name] { return false }
    is_used[name] = true
  }

  true
}

// Returns the renaming that changes nothing.
pub fn identity(order: Order) -> Renaming {
  claim result.size == order and every x in 0..order { result[x] == x }

  List.filled_by(order, x => Element(x))
}
