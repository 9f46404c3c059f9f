// What it means for a relabeling to move something along, and why sums and counts don't notice it.

// Item x is the new name of element x.
pub spec fn is_relabeling(names: [Int]) -> Bool {
  (every name in names { 0 <= name < names.size }) and every y in 0..names.size {
    every x in 0..y { names[x] != names[y] }
  }
}

// Whether `to` says of each element's new name what `from` says of the element.
pub spec fn moves(names: [Int], from: [Int], to: [Int]) -> Bool {
  is_relabeling(names)
    and from.size == to.size == names.size
    and every x, name in names { to[name] == from[x] }
}

// Returns the element that gets this name.
pub spec fn named(names: [Int], name: Int) -> Int {
  opaque

  require is_relabeling(names), 0 <= name < names.size
  claim 0 <= result < names.size and names[result] == name

  proof pigeonhole_in_range(names, other => other, 0, names.size)

  names.find(name) else 0
}

proof fn is_rearrangement(names: [Int]) {
  require is_relabeling(names)
  claim is_permutation(names, range_list(0, names.size))

  prove every name in 0..names.size { names.count_of(name) == 1 } by {
    has_once(names, named(names, name))
  }

  prove every name in 0..names.size { range_list(0, names.size).count_of(name) == 1 } by {
    has_once(range_list(0, names.size), name)
  }
}

proof fn has_once(all: [Int], at: Int) {
  require 0 <= at < all.size,
    every y in 0..all.size {
      every x in 0..y { all[x] != all[y] }
    }

  claim all.count_of(all[at]) == 1
}

pub proof fn keeps_sum(names: [Int], from: [Int], to: [Int]) {
  require moves(names, from, to)
  claim from.sum() == to.sum()

  all = range_list(0, names.size)
  is_rearrangement(names)
  prove names.map(name => to.get(name) else 0) == from
    and all.map(name => to.get(name) else 0) == to
}

// Two lists that are moved alike are equal afterward just if they were before.
pub proof fn keeps_equality(names: [Int], a: [Int], moved_a: [Int], b: [Int], moved_b: [Int]) {
  require moves(names, a, moved_a), moves(names, b, moved_b)
  claim (a == b) == (moved_a == moved_b)

  if a == b {
    prove every name in 0..names.size { moved_a[name] == moved_b[name] } by {
      prove a[named(names, name)] == b[named(names, name)]
    }
  }
}

// Each element's color is the number of elements whose ranks are lower.
pub spec fn colors_by(ranks: [Int]) -> [Int] {
  opaque

  claim result.size == ranks.size
    and every x, rank in ranks { result[x] == lower_than(ranks, rank).sum() }

  ranks.map(rank => lower_than(ranks, rank).sum())
}

pub spec fn lower_than(ranks: [Int], rank: Int) -> [Int] { ranks.map(other => Int(other < rank)) }

pub proof fn color_is_element(ranks: [Int], x: Int) {
  require 0 <= x < ranks.size
  claim 0 <= colors_by(ranks)[x] < ranks.size
}

pub proof fn moves_colors_by(names: [Int], from: [Int], to: [Int]) {
  require moves(names, from, to)
  claim moves(names, colors_by(from), colors_by(to))

  prove every x, name in names { colors_by(to)[name] == colors_by(from)[x] } by {
    keeps_sum(names, lower_than(from, from[x]), lower_than(to, from[x]))
  }
}

// A number of rounds, which has no limit.
pub spec data Rounds { count: Int }
