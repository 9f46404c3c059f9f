import random
import ./samples { cyclic_group, renamed, table_by }
import ./tables { Table }

fn color(all: [Table]) -> List<SmallColoring> { color_all(all.map(table => Small.of(table))) }

fn fingerprints(all: [Table]) -> List<u64> { color(all).map(coloring => coloring.fingerprint) }

test "relabeling moves the colors along, and keeps the fingerprint" (seed: u32) {
  var rng = random.new(seed)
  order = rng.between(1, 8)
  table = samples.any_table(edit rng, order)
  names = samples.random_renaming(edit rng, order)
  [before, after] = color([table, renamed(table, names)]) else panic("each table has a coloring")
  colors = before.colors.le_bytes()
  expect after.fingerprint == before.fingerprint
  expect names.map(name => after.colors.le_bytes()[name]) == colors[..order]
  expect colors[order..] == small.identity.le_bytes()[order..]
  expect colors.all(own => colors.count(other => other < own) == own)
}

// The counts of structures are from OEIS A001329.
test "each structure of up to three elements has one fingerprint, which is its own" {
  (order, count) = each((1, 1), (2, 10), (3, 3330))
  all = samples.all_tables(order)
  var by_structure = Map<List<u16>, u64>()
  for i, fingerprint in fingerprints(all) {
    expect by_structure.get_or_insert(samples.least_relabeling(all[i]), fingerprint) == fingerprint
  }

  expect Set.of(by_structure.values()).size == count
}

test "colors spread along a chain, and leave the ties that a symmetry has" {
  expect is_discrete(color([table_by(8, (x, _) => max(x - 1, 0))])[0].colors)
  colors = color([cyclic_group(4)])[0].colors.le_bytes()
  expect colors[1] == colors[3] and Set.of(colors).size == 7
}

test "a table that looks like padding is still a different structure" {
  padded = table_by(8, (x, y) => if max(x, y) < 7 { (x + y) % 7 } else { 7 })
  expect Small.of(padded).cells == Small.of(cyclic_group(7)).cells
  expect Set.of(fingerprints([padded, cyclic_group(7)])).size == 2
  expect Small.of(cyclic_group(7)).widen() == cyclic_group(7)
}
