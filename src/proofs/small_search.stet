// Why the search never misses a renaming. If there's one, some choice that's still to be tried
// always leads to it.
part of small_search

// Returns a renaming if there is one.
spec fn some_renaming(from: Small, to: Table) -> PerElement {
  opaque

  claim every names: PerElement {
    not small.renames(from, names, to) or small.renames(from, result, to)
  }

  all = range_list(0, 1 << 64)
  prove every names: PerElement { all[Int(names)] == names }
  u64(all.first_where(names => small.renames(from, u64(names), to)) else 0)
}

// Where each element comes in order of color, and then of its own number.
spec fn places(colors: [Int]) -> [Int] {
  require colors.size == 8

  colors_by(range_list(0, 8).map(x => 8 * colors[x] + x))
}

spec fn tie(colors: [Int], color: Int) -> [Int] { colors.map(other => Int(other == color)) }

spec fn is_sorted_by_color(by_color: PerElement, colors: [Int]) -> Bool {
  colors.size == 8 and every x in 0..8 {
    0 <= places(colors)[x] < 8 and name(by_color, places(colors)[x]) == x
  }
}

proof fn place_is_in_tie(colors: [Int], x: Int) {
  require small_coloring.are_ranks(colors), 0 <= x < 8
  claim colors[x] <= places(colors)[x] < colors[x] + tie(colors, colors[x]).sum()

  ranks = range_list(0, 8).map(y => 8 * colors[y] + y)
  sums_eight(lower_than(ranks, ranks[x]))
  sums_eight(lower_than(colors, colors[x]))
  prove every y in 0..8 {
    lower_than(colors, colors[x])[y] <= lower_than(ranks, ranks[x])[y]
      and lower_than(ranks, ranks[x])[y] + Int(y == x)
        <= lower_than(colors, colors[x])[y] + tie(colors, colors[x])[y]
  }
}

proof fn places_differ(colors: [Int], x: Int, y: Int) {
  require colors.size == 8, 0 <= x < 8, 0 <= y < 8, x != y
  claim places(colors)[x] != places(colors)[y] and 0 <= places(colors)[x] < 8

  ranks = range_list(0, 8).map(z => 8 * colors[z] + z)
  small_coloring.keeps_order(ranks, x, y)
  small_coloring.keeps_order(ranks, y, x)
}

// Colors only add up to 28 if each is its element's place.
proof fn has_no_tie(colors: [Int], x: Int) {
  require small_coloring.are_ranks(colors), colors.sum() == 28, 0 <= x < 8
  claim tie(colors, colors[x]).sum() == 1

  all = places(colors)
  prove every y in 0..8 {
    every z in 0..8 { y == z or (all[y] != all[z] and 0 <= all[y] < 8) }
  } by {
    if y != z { places_differ(colors, y, z) }
  }

  relabeling.keeps_sum(all, all, range_list(0, 8))
  prove every y in 0..8 { colors[y] <= all[y] } by { place_is_in_tie(colors, y) }
  sums_eight(all)
  sums_eight(colors)
  sums_eight(range_list(0, 8))
  prove every y in 0..8 { colors[y] == all[y] }
}

// Whether `right` is a renaming, in which each element's name is among those that the search tries.
spec fn is_findable(
  right: PerElement,
  from: Small,
  colors: PerElement,
  to: Small,
  by_color: PerElement,
  guess: PerElement,
) -> Bool {
  small.renames(from, right, to.table()) and every x in 0..8 {
    size = tie(listed(colors), name(colors, x)).sum()
    is_among(name(right, x), by_color, name(colors, x), name(colors, x) + size)
      and (size != 1 or name(guess, x) == name(right, x))
  }
}

spec fn is_among(wanted: Int, by_color: PerElement, start: Int, end: Int) -> Bool {
  any place in 0..8 { start <= place < end and name(by_color, place) == wanted }
}

spec fn is_guess(guess: PerElement, colors: PerElement, by_color: PerElement) -> Bool {
  every x in 0..8 {
    0 <= places(listed(colors))[x] < 8
      and name(guess, x) == name(by_color, places(listed(colors))[x])
  }
}

proof fn renaming_is_findable(
  class: SmallClass,
  right: PerElement,
  from: Small,
  coloring: SmallColoring,
  guess: PerElement,
) {
  require small.renames(from, right, class.table()),
    is_coloring_of(from, coloring),
    is_guess(guess, coloring.colors, class.by_color)
  claim class.to.table() == class.table()
    and is_findable(right, from, coloring.colors, class.to, class.by_color, guess)
  claim listed(coloring.colors).sum() != 28 or guess == right

  (colors, moved) = (listed(coloring.colors), listed(class.coloring.colors))
  small_coloring.relabeling_keeps_fingerprint(from, right, class.to, coloring, class.coloring)
  small_coloring.has_ranks(from, coloring)
  prove every x in 0..8 {
    is_among(name(right, x), class.by_color, colors[x], colors[x] + tie(colors, colors[x]).sum())
      and (tie(colors, colors[x]).sum() != 1 or name(guess, x) == name(right, x))
  } by {
    relabeling.keeps_sum(listed(right), tie(colors, colors[x]), tie(moved, colors[x]))
    place_is_in_tie(moved, listed(right)[x])
  }

  if colors.sum() == 28 {
    prove every x in 0..8 { name(guess, x) == name(right, x) } by { has_no_tie(colors, x) }
    small_coloring.keeps_lists_apart(guess, right)
  }
}

// Whether the names that it has given are all right's.
spec fn Attempt.leads_to(self, right: PerElement) -> Bool {
  opaque
  every x in 0..8 {
    name(right, x) < 8
      and if name(@names, x) == unnamed {
        @used >> name(right, x) & 1 == 0
      } else {
        name(@names, x) == name(right, x) and @used >> name(right, x) & 1 == 1
      }
  }
}

spec fn Attempt.is_naming(self, before: Attempt, x: Int, given: Int) -> Bool {
  0 <= x < 8
    and 0 <= given < 8
    and (every y in 0..8 {
      name(@names, y) == if y == x { given } else { Int(name(before.names, y)) }
    })
    and every other in 0..8 {
      (@used >> other & 1 == 1) == (other == given or before.used >> other & 1 == 1)
    }
}

proof fn right_name_leads_on(right: PerElement, before: Attempt, x: Int, after: Attempt) {
  require 0 <= x < 8,
    small.has_distinct_names(right),
    before.leads_to(right),
    after.is_naming(before, x, name(right, x))
  claim after.leads_to(right)
}

spec fn Choice.leads_to(self, right: PerElement, by_color: PerElement) -> Bool {
  0 <= @x < 8
    and @before.leads_to(right)
    and name(@before.names, @x) == unnamed
    and is_among(name(right, @x), by_color, @next, @end)
}

spec fn any_leads_to(
  choices: [Choice; 8],
  depth: Int,
  right: PerElement,
  by_color: PerElement,
) -> Bool {
  any level in 0..8 { level < depth and choices[level].leads_to(right, by_color) }
}

proof fn finds_unnamed(attempt: Attempt, right: PerElement) {
  spec unnamed_bits = attempt.names & all_unnamed

  require attempt.leads_to(right)

  claim if unnamed_bits == 0 {
    attempt.names == right
  } else {
    unnamed_bits.trailing_zeros() / 8 < 8
      and name(attempt.names, unnamed_bits.trailing_zeros() / 8) == unnamed
  }

  unfold attempt.leads_to(right)
  names = attempt.names
  prove (names & all_unnamed == 0) == every x in 0..8 { name(names, x) & 8 == 0 } by bits
  small_coloring.keeps_lists_apart(names, right)
}

// The equation in lane k has names for both of its factors, and they should make `wanted`.
proof fn equation_holds(attempt: Attempt, right: PerElement, from: Bytes64, to: Bytes64, k: Int) {
  spec x = name(attempt.names, k / 8)
  spec y = name(attempt.names, k % 8)

  require 0 <= k < 64, attempt.leads_to(right), small.keeps_lanes(from, right, to), x | y < 8

  claim x < 8
    and y < 8
    and from[k] < 8
    and to[8 * x + y] == name(right, from[k])
    and to[8 * x + y] < 8
  claim name(attempt.names, from[k]) == to[8 * x + y]
    or (name(attempt.names, from[k]) == unnamed and attempt.used >> to[8 * x + y] & 1 == 0)

  prove small.keeps_lane(from, right, to, k)
}
