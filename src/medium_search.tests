import random
import ./samples { lookalikes, rings, shuffled, weighted_mean }
import ./steps { general_search_finds, study_of }

fn class_of(table: Table) -> MediumClass { MediumClass.new(Medium.of(table), study_of(table)) }

// Also checks the renaming, if there is one.
fn is_member(table: Table, class: MediumClass) -> Bool {
  names = class.find_renaming(Medium.of(table), study_of(table)) else return false
  renaming = names[..table.order].map(name => u16(name))
  expect samples.slow_is_renaming(table, renaming, class.representative.widen())
  true
}

test "a relabeled table is always recognized" (seed: u32) {
  set_time_limit(120s)
  var rng = random.new(seed)
  order = rng.between(1, if rng.below(8) == 0 { 64 } else { 20 })
  table = if rng.below(3) == 0 {
    samples.any_group(edit rng, order)
  } else {
    samples.any_table(edit rng, order)
  }

  class = class_of(table)
  for _ in 0..3 { expect is_member(shuffled(edit rng, table), class) }
}

test "the search agrees with the general one" (seed: u32) {
  set_time_limit(120s)
  var rng = random.new(seed)
  order = rng.between(9, 16)
  from = samples.any_table(edit rng, order)
  to = samples.any_table(edit rng, order)
  expect is_member(from, class_of(to)) == general_search_finds(from, to)
  first = samples.any_group(edit rng, 16)
  second = samples.any_group(edit rng, 16)
  expect is_member(first, class_of(second)) == general_search_finds(first, second)
}

test "symmetries leave one choice to try for each generator of a weighted mean" {
  class = class_of(weighted_mean(31, 3))
  expect class.levels.map(level => (level.candidate_count, level.tries)) == [(31, 1), (30, 1)]
  expect not is_member(weighted_mean(31, 11), class)
}

test "the search backs out of a choice that looked right" {
  var rng = random.new(each(0..10))
  class = class_of(shuffled(edit rng, rings([6, 5, 5, 7])))
  expect is_member(shuffled(edit rng, rings([5, 7, 6, 5])), class)
  expect not is_member(shuffled(edit rng, rings([5, 6, 6, 6])), class)
}

test "a search that runs out of budget still gets the right answer" {
  set_time_limit(120s)
  var rng = random.new(each(0..4))
  class = class_of(shuffled(edit rng, lookalikes([true, false, false])))
  expect is_member(shuffled(edit rng, class.representative.widen()), class)
  expect not is_member(shuffled(edit rng, lookalikes([true, true, false])), class)
  even = shuffled(edit rng, rings([5, 5, 5, 5, 5, 5, 5, 5, 5]))
  uneven = shuffled(edit rng, rings([5, 5, 5, 5, 5, 5, 5, 10]))
  expect not is_member(even, class_of(uneven)) and not is_member(uneven, class_of(even))
  expect is_member(shuffled(edit rng, uneven), class_of(uneven))
}

// The search tries the lowest elements first. So for each size of ring, one of these orders puts
// all the choices that work after all those that don't.
test "the tries that symmetries leave are enough, even if the right choices come last" {
  orders: List<List<Int>> = [[5, 5, 6], [5, 6, 5], [6, 5, 5], [7, 9], [9, 7]]
  to = orders[each(0..5)]
  class = class_of(rings(to))
  expect class.levels[0].tries < class.levels[0].candidate_count
  for from in orders {
    expect is_member(rings(from), class) == (from.sorted() == to.sorted())
  }
}

test "the answer is the same at whichever choice the budget runs out" {
  set_time_limit(120s)
  class = class_of(rings([5, 5, 6]))
  (sizes, is_same) = each(([6, 5, 5][..], true), ([5, 6, 5][..], true), ([5, 11][..], false))
  table = rings(sizes)
  study = study_of(table)
  for budget in 0..40 {
    expect (class.find_within(Medium.of(table), study, budget) is not none) == is_same
  }
}

test "no copy is missed, however early the search for symmetries was cut short" {
  set_time_limit(120s)
  to = rings([5, 6, 5])
  class = MediumClass.new_within(Medium.of(to), study_of(to), each(0..30))
  expect is_member(rings([6, 5, 5]), class) and is_member(rings([5, 5, 6]), class)
}

test "small budgets give the general search's answer" (seed: u32) {
  set_time_limit(120s)
  var rng = random.new(seed)
  order = rng.between(9, 14)
  to = samples.any_table(edit rng, order)
  kind = if rng.below(2) == 0 { to } else { samples.any_table(edit rng, order) }
  from = shuffled(edit rng, kind)
  class = MediumClass.new_within(Medium.of(to), study_of(to), rng.below(20))
  found = class.find_within(Medium.of(from), study_of(from), rng.below(20))
  expect (found is not none) == general_search_finds(from, to)
}
