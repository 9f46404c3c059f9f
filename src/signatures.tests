import random
import ./samples { Padding, cubic_semigroup, padded, rings, shuffled }

fn signature(table: Table, budget: Int) -> Signature {
  Signature.of(table, Coloring.of(table), budget)
}

test "relabeling never changes a signature, whatever its budget" (seed: u32) {
  set_time_limit(120s)
  var rng = random.new(seed)
  size = rng.between(2, 7)
  table = match rng.below(4) {
    0 => cubic_semigroup(edit rng, 2 * size)
    1 => samples.any_group(edit rng, 2 * size)
    2 => rings([size + 3, 5])
    else => samples.any_table(edit rng, size + 4)
  }

  budget = rng.below(150)
  expect signature(shuffled(edit rng, table), budget).hash == signature(table, budget).hash
}

test "a level is only taken if the budget has room for all of it" {
  (split, whole) = (rings([5, 5]), rings([10]))
  expect signature(split, 9).hash == signature(whole, 9).hash
  expect signature(split, 10).hash != signature(whole, 10).hash
}

test "interchangeable elements take none of the budget" (seed: u32, padding: Padding) {
  set_time_limit(120s)
  var rng = random.new(seed)
  points = 2 * rng.between(4, 6)
  (a, b) = (cubic_semigroup(edit rng, points), cubic_semigroup(edit rng, points))
  count = rng.below(30)
  one = shuffled(edit rng, padded(a, count, padding))
  other = shuffled(edit rng, padded(b, count, padding))
  expect (signature(one, points).hash == signature(other, points).hash)
    == (signature(a, points).hash == signature(b, points).hash)
}

test "what one choice shows isn't hidden by copies of a small part" (seed: u32) {
  set_time_limit(120s)
  var rng = random.new(seed)
  (a, b) = (cubic_semigroup(edit rng, 8), cubic_semigroup(edit rng, 8))
  (count, size) = (rng.between(1, 6), rng.between(2, 4))
  one = shuffled(edit rng, samples.with_rings(a, count, size))
  other = shuffled(edit rng, samples.with_rings(b, count, size))
  are_told_apart = signature(one, 2 * one.order).hash != signature(other, 2 * one.order).hash
  if signature(a, 8).hash != signature(b, 8).hash { expect are_told_apart }
  expect signature(shuffled(edit rng, one), 2 * one.order).hash
    == signature(one, 2 * one.order).hash
}

test "a sharper sieve parts the classes that it already has, and guesses a copy's renaming" {
  var rng = random.new(each(0..5))
  kinds = [rings([5, 5]), rings([10])]
  all = [0, 1, 1, 0].map(kind => shuffled(edit rng, kinds[kind]))
  colorings = all.map(table => Coloring.of(table))
  bucket = [0, 1, 2, 3]
  var sieve = Sieve.new(colorings, bucket)
  for founder in [0, 1] { sieve.add_class(founder) }
  expect sieve.candidates(2) == [0, 1]

  sieve.sharpen(all, colorings, bucket, 1000)
  for (place, class) in [(2, 1), (3, 0)] {
    expect sieve.candidates(place) == [class]
    expect sieve.guess_renaming(place, class) is some(names)
      and samples.slow_is_renaming(all[place], names, all[class])
  }
}
