import random
import ./samples { cyclic_group, klein_group, renamed, table_by }

fn fingerprint(table: Table) -> u64 { Coloring.of(table).hash }

test "relabeling moves the colors along, and keeps the fingerprint" (seed: u32) {
  var rng = random.new(seed)
  order = rng.between(1, 20)
  table = samples.any_table(edit rng, order)
  names = samples.random_renaming(edit rng, order)
  before = Coloring.of(table)
  after = Coloring.of(renamed(table, names))
  expect after.hash == before.hash
  expect names.map(name => after.colors[name]) == before.colors
}

test "relabeling moves the colors along once an element is singled out" (seed: u32) {
  var rng = random.new(seed)
  order = rng.between(1, 20)
  table = samples.any_table(edit rng, order)
  names = samples.random_renaming(edit rng, order)
  (other, element) = (renamed(table, names), Element(rng.below(order)))
  before = Coloring.of(table).single_out(table, element)
  after = Coloring.of(other).single_out(other, names[element])
  expect after.hash == before.hash and names.map(name => after.colors[name]) == before.colors
  expect before.colors.count(color => color == before.colors[element]) == 1
}

test "no relabeling of any table of up to three elements changes its fingerprint" {
  order = each(1, 2, 3)
  renamings = samples.all_renamings(order)
  for table in samples.all_tables(order) {
    expected = fingerprint(table)
    expect renamings.all(names => fingerprint(renamed(table, names)) == expected)
  }
}

// The counts of structures are from OEIS A001329.
test "each structure of two or three elements has its own fingerprint" {
  expect Set.of(samples.all_tables(2).map(table => fingerprint(table))).size == 10
  expect Set.of(samples.all_tables(3).map(table => fingerprint(table))).size == 3330
}

test "elements share a color when they play the same part" {
  // The identity, the element of order 2 and the two generators.
  cyclic = Coloring.of(cyclic_group(4))
  expect cyclic.color_count == 3 and cyclic.colors[1] == cyclic.colors[3]
  expect Coloring.of(klein_group()).color_count == 2
}

test "colors spread along a chain, a round at a time" {
  expect not Coloring.of(table_by(30, (x, _) => max(x - 1, 0))).has_ties()
}

test "the orders of elements tell groups apart" {
  five_by_five = table_by(25, (x, y) => (x / 5 + y / 5) % 5 * 5 + (x + y) % 5)
  expect fingerprint(five_by_five) != fingerprint(cyclic_group(25))
}

// There are billions of these, and every equation in them has one of two shapes.
test "triple systems have their own fingerprints, which relabeling keeps" {
  var rng = random.new(1)
  systems = List.filled_by(20, _ => samples.random_triple_system(edit rng, 19))
  expect Set.of(systems.map(system => fingerprint(system))).size == 20
  for system in systems {
    expect fingerprint(samples.shuffled(edit rng, system)) == fingerprint(system)
  }
}
