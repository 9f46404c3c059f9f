// Tables for the tests to share, and a plain model that tries every renaming.
import random
import ./tables { Element, Order, Renaming, Table }

pub fn table_by(order: Order, product: fn(Int, Int) -> Int) -> Table {
  Table { order, products: List.filled_by(order * order, i => u16(product(i / order, i % order))) }
}

pub fn cyclic_group(order: Order) -> Table { table_by(order, (x, y) => (x + y) % order) }

pub fn klein_group() -> Table { table_by(4, (x, y) => x ^ y) }

// Drawing the products from only a few values makes elements look alike.
pub fn random_table(edit rng: random.Rng, order: Order) -> Table {
  values = rng.between(1, order)
  table_by(order, (_, _) => rng.below(values))
}

pub fn renamed(table: Table, names: [Element]) -> Table {
  n = table.order
  var products = List.filled(n * n, u16(0))
  for i, product in table.products { products[n * names[i / n] + names[i % n]] = names[product] }
  Table { order: n, products }
}

pub fn random_renaming(edit rng: random.Rng, order: Order) -> Renaming {
  var names = List.filled_by(order, x => u16(x))
  rng.shuffle(edit names)
  names
}

pub fn shuffled(edit rng: random.Rng, table: Table) -> Table {
  renamed(table, random_renaming(edit rng, table.order))
}

pub fn all_renamings(order: Int) -> List<Renaming> {
  if order == 0 { return [[]] }
  var all = List<Renaming>()
  for shorter in all_renamings(order - 1) {
    for at in 0..order {
      var names = copy shorter
      names.insert(at, u16(order - 1))
      all.push(names)
    }
  }

  all
}

// Says whether the names are a rearrangement of the elements that turns one table into the other.
pub fn plain_is_renaming(from: Table, names: [Element], to: Table) -> Bool {
  names.sorted() == List.filled_by(from.order, x => u16(x)) and renamed(from, names) == to
}

pub fn table_text(table: Table) -> Text {
  table.products.chunks(table.order)
    .map(row => row.map(entry => "{entry}").join(" ") + "\n")
    .join("")
}
