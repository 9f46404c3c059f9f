import random
import ./samples { renamed, table_by }

fn names_of(renaming: [Element]) -> Bytes64 { bytes_by(k => u8(renaming.get(k) else 200)) }

test "the check agrees with the textbook one, on names that are right or nearly so" (
  seed: u32,
  change: (u8, u8)?,
) {
  var rng = random.new(seed)
  order = rng.between(1, max_order)
  from = samples.any_table(edit rng, order)
  var names = samples.random_renaming(edit rng, order)
  to = renamed(from, names)
  if change is some((x, name)) {
    names[Int(x) % order] = if name < 200 { name % 65 } else { name }
  }

  expect is_renaming(Medium.of(from), names_of(names), Medium.of(to))
    == tables.is_renaming(from, names, to)
  expect Medium.of(from).widen() == from
}

test "the check refuses a table that differs in any one cell" {
  zeros = Medium.of(table_by(9, (_, _) => 0))
  var other = copy zeros
  other.cells[each(0..81)] = 1
  expect not is_renaming(zeros, lane_numbers, other) and not is_renaming(other, lane_numbers, zeros)
}

fn slow_is_group(table: Table) -> Bool {
  all = tables.identity(table.order)
  all.all(x => {
    table.row(x).sorted() == all
      and all.map(y => table.product(y, x)).sorted() == all
      and all.all(y => table.row(table.product(x, y)) == table.row(y).map(z => table.product(x, z)))
  })
}

fn is_group(table: Table) -> Bool {
  var columns = [[u8(0); 64]; 64]
  for i, z in table.products { columns[i % table.order][i / table.order] = u8(z) }
  Medium.of(table).is_group(columns)
}

test "a group is known for one, and isn't once a few cells change" (seed: u32) {
  var rng = random.new(seed)
  group = samples.any_group(edit rng, 24)
  expect is_group(group)
  var products = copy group.products
  for _ in 0..rng.below(3) {
    products[rng.below(products.size)] = u16(rng.below(group.order))
  }

  changed = Table { order: group.order, products }
  expect is_group(changed) == slow_is_group(changed)
}

test "no other table of up to three elements passes for a group" {
  for table in samples.all_tables(each(1, 2, 3)) { expect is_group(table) == slow_is_group(table) }
}
