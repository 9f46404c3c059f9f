import random
import ./samples { cyclic_group, direct_product, renamed, table_by, weighted_mean }
import ./steps { study_of }
import ./tables { Table }

fn fingerprint(table: Table) -> u64 { study_of(table).fingerprint }

test "relabeling moves the colors along, and keeps the fingerprint" (seed: u32) {
  var rng = random.new(seed)
  order = rng.between(1, if rng.below(8) == 0 { 64 } else { 20 })
  table = if rng.below(4) == 0 {
    samples.any_group(edit rng, order)
  } else {
    samples.any_table(edit rng, order)
  }

  names = samples.random_renaming(edit rng, table.order)
  before = study_of(table)

  // What another table has left in the study mustn't matter.
  var after = study_of(samples.random_table(edit rng, 24))
  after.color(Medium.of(renamed(table, names)))
  colors = before.colors[..table.order]
  expect after.fingerprint == before.fingerprint
  expect names.map(name => after.colors[name]) == colors
  expect colors.all(own => colors.count(other => other < own) == own)
  expect before.has_ties == (Set.of(colors).size < table.order)
  for i, z in table.products { expect before.columns[i % table.order][i / table.order] == z }
}

test "colors spread along a chain, a round at a time" {
  expect not study_of(table_by(64, (x, _) => max(x - 1, 0))).has_ties
}

test "the orders of elements tell groups apart" {
  p = each(2, 3, 5, 7)
  expect fingerprint(direct_product(cyclic_group(p), cyclic_group(p)))
    != fingerprint(cyclic_group(p * p))
}

test "weighted means and triple systems have their own fingerprints" {
  var rng = random.new(1)
  systems = List.filled_by(20, _ => samples.random_triple_system(edit rng, 19))
  expect Set.of(systems.map(system => fingerprint(system))).size == 20
  expect Set.of(List.filled_by(11, a => fingerprint(weighted_mean(11, a)))).size == 11
}

test "changing any one cell of a table without ties changes its fingerprint" {
  var rng = random.new(1)
  products = List.filled_by(81, _ => u16(rng.below(9)))
  changed = List.filled_by(81, at => {
    fingerprint(table_by(9, (x, y) => (products[9 * x + y] + Int(9 * x + y == at)) % 9))
  })

  expect Set.of(changed).size == 81
}
