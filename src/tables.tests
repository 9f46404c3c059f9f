import random
import ./samples { all_renamings, cyclic_group, klein_group, renamed, table_by }

test "a renaming is read from the first table to the second" {
  relabeled = renamed(cyclic_group(3), [1, 2, 0])
  expect relabeled.products == [2, 0, 1, 0, 1, 2, 1, 2, 0]
  expect is_renaming(cyclic_group(3), [1, 2, 0], relabeled)
  expect not is_renaming(relabeled, [1, 2, 0], cyclic_group(3))
}

test "nothing turns the cyclic group of order 4 into the Klein group" {
  expect not all_renamings(4).any(names => is_renaming(cyclic_group(4), names, klein_group()))
}

test "names that are repeated, missing or out of range are refused, though the products agree" {
  zeros = table_by(3, (_, _) => 0)
  expect is_renaming(zeros, [0, 2, 1], zeros)
  expect not is_renaming(zeros, [0, 1, 1], zeros)
  expect not is_renaming(zeros, [0, 1], zeros)
  expect not is_renaming(zeros, [0, 1, 3], zeros)
  expect not is_renaming(zeros, [0, 1, 2], table_by(4, (_, _) => 0))
}

test "the check agrees with renaming the whole table" (seed: u32) {
  var rng = random.new(seed)
  order = rng.between(1, 4)
  from = samples.random_table(edit rng, order)
  to = samples.shuffled(edit rng, from)
  for names in all_renamings(order) {
    expect is_renaming(from, names, to) == samples.slow_is_renaming(from, names, to)
  }
}
