import random
import ./samples { cyclic_group, rings, shuffled, table_by }
import ./steps { general_search_finds }

// Also checks the renaming, if there is one.
fn is_found(from: Table, to: Table) -> Bool {
  both = [Small.of(from), Small.of(to)]
  colorings = small_coloring.color_all(both)
  class = SmallClass.new(both[1], colorings[1])
  expect class.representative().widen() == to
  names = class.find_renaming(both[0], colorings[0]) else return false
  expect samples.slow_is_renaming(from, names.le_bytes()[..from.order].map(name => u16(name)), to)
  true
}

test "a relabeled table is always recognized" (seed: u32) {
  var rng = random.new(seed)
  for order in 1..=8 {
    to = samples.any_table(edit rng, order)
    expect is_found(shuffled(edit rng, to), to)
  }
}

test "the search agrees with the general one" (seed: u32) {
  var rng = random.new(seed)
  for order in 1..=8 {
    from = samples.any_table(edit rng, order)
    to = samples.any_table(edit rng, order)
    expect is_found(from, to) == general_search_finds(from, to)
  }
}

test "the search backs out of a choice that looked right" {
  var rng = random.new(each(0..20))
  expect is_found(shuffled(edit rng, rings([4, 4])), shuffled(edit rng, rings([4, 4])))
  expect not is_found(shuffled(edit rng, rings([4, 4])), shuffled(edit rng, rings([8])))
}

test "a table never matches one of another order, even with the same cells" {
  padded = table_by(8, (x, y) => if max(x, y) < 7 { (x + y) % 7 } else { 7 })
  expect not is_found(padded, cyclic_group(7)) and not is_found(cyclic_group(7), padded)
}

test "the check agrees with the textbook one, on names that are right or nearly so" (
  seed: u32,
  change: (u8, u8)?,
) {
  var rng = random.new(seed)
  order = rng.between(1, 8)
  from = samples.any_table(edit rng, order)
  right = samples.random_renaming(edit rng, order)
  to = samples.renamed(from, right)
  var names = small.identity.le_bytes()
  for x, name in right { names[x] = u8(name) }
  if change is some((x, name)) {
    names[Int(x) % order] = if name < 200 { name % 9 } else { name }
  }

  expect is_renaming(Small.of(from), names.load_le64(0), Small.of(to))
    == tables.is_renaming(from, names[..order].map(name => u16(name)), to)
}
