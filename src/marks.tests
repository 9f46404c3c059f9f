import random
import ./samples

fn slow_reachable(start: Int, step: fn(Int) -> Int) -> Int {
  var seen = Set<Int>(), at = start
  while seen.add(at) { at = step(at) }
  seen.size
}

test "a deep mark has the pair's shape and its three counts" (seed: u32) {
  var rng = random.new(seed)
  n = rng.between(1, 10)
  table = samples.any_table(edit rng, n)
  for i, mark in deep_marks(table) {
    (x, y) = (i / n, i % n)
    associating = tables.identity(n)
      .count(z => table.product(table.product(x, y), z) == table.product(x, table.product(y, z)))
    expect mark & 63 == equation_shape(table, x, y, table.product(x, y))
    expect (mark >> 6) & 0x1_ffff == u64(associating)
    expect (mark >> 23) & 0x1_ffff == u64(slow_reachable(y, at => table.product(x, at)))
    expect mark >> 40 == u64(slow_reachable(x, at => table.product(at, y)))
  }
}
