import random
import ./samples { Padding, cubic_semigroup, padded, renamed, shuffled }

fn is_product_of_others(table: Table, element: Element) -> Bool {
  others = tables.identity(table.order).filter(other => other != element)
  others.any(x => others.any(y => table.product(x, y) == element))
}

// With one color, the colors rule out no pair.
fn check_every_pair(table: Table) {
  twins = Twins.of(table, List.filled(table.order, u16(0)))
  elements = tables.identity(table.order)
  for b in elements {
    for a in elements[..b] {
      var names = copy elements
      names.swap(a, b)
      expect twins.are_all([a, b])
        == (renamed(table, names) == table and not is_product_of_others(table, a))
    }
  }
}

test "twins are the pairs that can be swapped, in every table of up to three elements" {
  for table in samples.all_tables(each(1, 2, 3)) { check_every_pair(table) }
}

test "twins are the pairs that can be swapped, in larger tables" (seed: u32, padding: Padding) {
  var rng = random.new(seed)
  (order, count) = (rng.between(2, 8), rng.below(5))
  table = padded(samples.any_table(edit rng, order), count, padding)
  check_every_pair(shuffled(edit rng, table))
}

test "a set with one stranger among its twins isn't all twins" {
  var rng = random.new(1)
  twins = Twins.of(padded(cubic_semigroup(edit rng, 6), 3), List.filled(11, u16(0)))
  expect twins.are_all([8, 9, 10]) and twins.are_all([0]) and not twins.are_all([8, 9, 0, 10])
}
