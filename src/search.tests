import random
import ./samples {
  Padding, cubic_semigroup, cyclic_group, least_relabeling, lookalikes, padded, rings, shuffled,
  table_by, weighted_mean,
}
import ./steps { Searcher, general_search_finds }

// Returns how many choices it takes to get this answer.
fn effort_for(from: Table, to: Table, is_same: Bool) -> Int {
  var searcher = Searcher.new(to)
  expect searcher.finds(from) == is_same
  searcher.effort
}

test "a relabeled table is always recognized, as a goal is used again and again" (seed: u32) {
  var rng = random.new(seed)
  order = rng.between(1, 16)
  to = samples.any_table(edit rng, order)
  var searcher = Searcher.new(to)
  for _ in 0..3 { expect searcher.finds(shuffled(edit rng, to)) }
}

test "the search agrees with trying every renaming" (seed: u32) {
  var rng = random.new(seed)
  order = rng.between(1, 5)
  from = samples.any_table(edit rng, order)
  to = samples.any_table(edit rng, order)
  expect general_search_finds(from, to) == (least_relabeling(from) == least_relabeling(to))
}

test "the search tells apart structures that have the same fingerprint" {
  (from, to) = each((rings([5, 5]), rings([10])), (weighted_mean(11, 7), weighted_mean(11, 8)))
  expect Coloring.of(from).hash == Coloring.of(to).hash
  expect not general_search_finds(from, to) and not general_search_finds(to, from)
}

test "the search backs out of a choice that looked right" {
  var rng = random.new(each(0..20))
  expect general_search_finds(
    shuffled(edit rng, rings([5, 7, 6, 5])),
    shuffled(edit rng, rings([6, 5, 5, 7])),
  )
}

test "the product of cyclic groups is cyclic just when their orders are coprime" {
  a = each(2..=5)
  b = each(2..=5)
  product = table_by(a * b, (x, y) => (x / b + y / b) % a * b + (x + y) % b)
  expect general_search_finds(product, cyclic_group(a * b)) == (a.gcd(b) == 1)
}

test "tables of different sizes never match" {
  expect not general_search_finds(cyclic_group(1), cyclic_group(2))
}

// Without the symmetries, this would try 7! * 10^7 ways to match the rings of five.
test "many interchangeable parts don't make the search explode" {
  var rng = random.new(1)
  even = shuffled(edit rng, rings([5, 5, 5, 5, 5, 5, 5, 5, 5]))
  uneven = shuffled(edit rng, rings([5, 5, 5, 5, 5, 5, 5, 10]))
  expect Coloring.of(even).hash == Coloring.of(uneven).hash
  expect not general_search_finds(even, uneven) and not general_search_finds(uneven, even)
}

test "skipping symmetric choices never skips the one that works" {
  var rng = random.new(each(0..12))
  to = shuffled(edit rng, lookalikes([true, false, false]))
  expect general_search_finds(shuffled(edit rng, to), to)
  expect not general_search_finds(shuffled(edit rng, lookalikes([true, true, false])), to)
}

test "a hexagon is told from two triangles by its six points, however many elements are idle" {
  idle = each(0, 7, 60)
  hexagon = padded(samples.semigroup_of(rings([6])), idle)
  triangles = padded(samples.semigroup_of(rings([3, 3])), idle)
  expect effort_for(hexagon, triangles, false) == 6 and effort_for(triangles, hexagon, false) == 6
}

test "no count of interchangeable elements changes an answer, or makes its search long" (
  seed: u32,
  padding: Padding,
) {
  set_time_limit(120s)
  var rng = random.new(seed)
  points = 2 * rng.between(3, 5)
  (a, b) = (cubic_semigroup(edit rng, points), cubic_semigroup(edit rng, points))
  count = rng.below(40)
  from = shuffled(edit rng, padded(a, count, padding))
  to = shuffled(edit rng, padded(b, count, padding))

  // With no padding, the hardest of these graphs take about 40 choices.
  expect effort_for(from, to, general_search_finds(a, b)) <= 100
}

test "copies of a small part add only a few choices each to a search" (seed: u32) {
  set_time_limit(120s)
  var rng = random.new(seed)
  (a, b) = (cubic_semigroup(edit rng, 6), cubic_semigroup(edit rng, 6))
  (count, size) = (rng.between(1, 12), rng.between(2, 4))
  from = shuffled(edit rng, samples.with_rings(a, count, size))
  to = shuffled(edit rng, samples.with_rings(b, count, size))
  expect effort_for(from, to, general_search_finds(a, b)) <= 40 + 20 * count
}

test "a copy of the Cayley-Dickson loop of order 64 is soon recognized" {
  set_time_limit(120s)
  var rng = random.new(1)
  units = samples.cayley_dickson([false; 5])
  expect effort_for(shuffled(edit rng, units), shuffled(edit rng, units), true) <= 2 * units.order
}

test "a copy of a table that only triples can see into takes few choices" (seed: u32) {
  set_time_limit(120s)
  var rng = random.new(seed)
  doublings = rng.between(3, 5)
  units = samples.cayley_dickson(List.filled_by(doublings, _ => rng.below(4) == 0))
  factor_order = rng.between(1, 64 / units.order)
  product = samples.direct_product(units, samples.any_table(edit rng, min(factor_order, 2)))
  table = if rng.below(2) == 0 {
    product
  } else {
    table_by(product.order, (x, y) => product.product(y, x))
  }

  expect effort_for(shuffled(edit rng, table), shuffled(edit rng, table), true) <= 3 * table.order
}

test "a loop is soon recognized beside a factor in which no three elements associate" {
  set_time_limit(120s)
  var rng = random.new(each(0..4))
  factor = table_by(2, (x, _) => 1 - x)
  table = samples.direct_product(samples.cayley_dickson([false; 5]), factor)
  expect effort_for(shuffled(edit rng, table), shuffled(edit rng, table), true) <= 2 * table.order
}
