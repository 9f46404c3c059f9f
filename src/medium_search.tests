import random
import ./samples { lookalikes, rings, shuffled, weighted_mean }

fn class_of(table: Table) -> MediumClass {
  var study = Study.new()
  study.color(Medium.of(table))
  MediumClass.new(Medium.of(table), study)
}

// Also checks the renaming, if there is one.
fn is_member(table: Table, class: MediumClass) -> Bool {
  var study = Study.new()
  study.color(Medium.of(table))
  names = class.find_renaming(Medium.of(table), study) else return false
  renaming = names[..table.order].map(name => u16(name))
  expect samples.plain_is_renaming(table, renaming, class.representative.widen())
  true
}

fn plain_is_found(from: Table, to: Table) -> Bool {
  var goal = Goal.new(Coloring.of(to))
  search.find_renaming(from, Coloring.of(from), to, edit goal) is not none
}

test "a relabeled table is always recognized" (seed: u32) {
  set_time_limit(120s)
  var rng = random.new(seed)
  order = rng.between(1, if rng.below(8) == 0 { 64 } else { 20 })
  table = if rng.below(3) == 0 {
    samples.any_group(edit rng, order)
  } else {
    samples.any_table(edit rng, order)
  }

  class = class_of(table)
  for _ in 0..3 { expect is_member(shuffled(edit rng, table), class) }
}

test "the search agrees with the one for large tables" (seed: u32) {
  set_time_limit(120s)
  var rng = random.new(seed)
  order = rng.between(9, 16)
  from = samples.any_table(edit rng, order)
  to = samples.any_table(edit rng, order)
  expect is_member(from, class_of(to)) == plain_is_found(from, to)
  first = samples.any_group(edit rng, 16)
  second = samples.any_group(edit rng, 16)
  expect is_member(first, class_of(second)) == plain_is_found(first, second)
}

test "symmetries leave one choice to try for each generator of a weighted mean" {
  class = class_of(weighted_mean(31, 3))
  expect class.levels.map(level => (level.candidate_count, level.tries)) == [(31, 1), (30, 1)]
  expect not is_member(weighted_mean(31, 11), class)
}

test "the search backs out of a choice that looked right" {
  var rng = random.new(each(0..10))
  class = class_of(shuffled(edit rng, rings([6, 5, 5, 7])))
  expect is_member(shuffled(edit rng, rings([5, 7, 6, 5])), class)
  expect not is_member(shuffled(edit rng, rings([5, 6, 6, 6])), class)
}

test "a search that runs out of budget still gets the right answer" {
  set_time_limit(120s)
  var rng = random.new(each(0..4))
  class = class_of(shuffled(edit rng, lookalikes([true, false, false])))
  expect is_member(shuffled(edit rng, class.representative.widen()), class)
  expect not is_member(shuffled(edit rng, lookalikes([true, true, false])), class)
  even = shuffled(edit rng, rings([5, 5, 5, 5, 5, 5, 5, 5, 5]))
  uneven = shuffled(edit rng, rings([5, 5, 5, 5, 5, 5, 5, 10]))
  expect not is_member(even, class_of(uneven)) and not is_member(uneven, class_of(even))
  expect is_member(shuffled(edit rng, uneven), class_of(uneven))
}
