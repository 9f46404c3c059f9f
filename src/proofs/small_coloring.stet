// The coloring of a small table an element at a time, and why no relabeling changes it.
part of small_coloring

spec fn product(cells: Bytes64, x: Int, y: Int) -> Int {
  opaque

  claim 0 <= result < 8
    and if 0 <= x < 8 and 0 <= y < 8 and cells[8 * x + y] < 8 {
      result == cells[8 * x + y]
    } else {
      true
    }

  cells[(8 * x + y).floor_mod(64)] % 8
}

spec fn has_elements(cells: Bytes64) -> Bool {
  every k in 0..64 { cells[k] < 8 }
}

spec fn shape(cells: Bytes64, x: Int, y: Int) -> Int {
  (xy, xx) = (product(cells, x, y), product(cells, x, x))
  Int(x == y)
    + 2 * Int(xy == x)
    + 4 * Int(xy == y)
    + 8 * Int(xy == product(cells, y, x))
    + 16 * Int(xy == xx)
    + 32 * Int(xy == product(cells, y, y))
    + 64 * Int(xx == y)
    + 128 * Int(product(cells, x, xy) == y)
}

spec fn weight(cells: Bytes64, x: Int, y: Int, z: Int) -> Int {
  x_yz = product(cells, x, product(cells, y, z))
  27 * Int(product(cells, product(cells, x, y), z) == x_yz)
    + 101 * Int(x_yz == z)
    + 47 * Int(product(cells, x, z) == y)
    + 183 * Int(product(cells, z, x) == y)
}

spec fn weights(cells: Bytes64, x: Int, y: Int) -> [Int] {
  opaque

  claim result.size == 8 and every z in 0..8 { result[z] == weight(cells, x, y, z) }

  range_list(0, 8).map(z => weight(cells, x, y, z))
}

spec fn mark(cells: Bytes64, is_deep: Bool, x: Int, y: Int) -> u8 {
  opaque
  u8((shape(cells, x, y) + if is_deep { weights(cells, x, y).sum() } else { 0 }).floor_mod(256))
}

spec fn are_marks(marks: Bytes64, cells: Bytes64, is_deep: Bool) -> Bool {
  every k in 0..64 { marks[k] == mark(cells, is_deep, k / 8, k % 8) }
}

pub spec fn are_colors(colors: [Int]) -> Bool {
  colors.size == 8 and every color in colors { 0 <= color < 8 }
}

pub spec fn listed(colors: PerElement) -> [Int] {
  opaque

  claim result.size == 8 and every x in 0..8 { result[x] == name(colors, x) }

  range_list(0, 8).map(x => Int(name(colors, x)))
}

// What the equations x * y and y * x add to the key of y.
spec fn term(cells: Bytes64, is_deep: Bool, colors: [Int], x: Int, y: Int) -> Int {
  opaque

  require are_colors(colors), 0 <= x < 8

  hash_of(colors[x], colors[product(cells, x, y)], mark(cells, is_deep, x, y), 0x9e3b)
    + hash_of(colors[x], colors[product(cells, y, x)], mark(cells, is_deep, y, x), 0x5bd1)
}

spec fn hash_of(other: Int, color: Int, marks: u8, salt: u16) -> Int {
  require 0 <= other < 8, 0 <= color < 8

  vectors.scrambled(u16(8 * other + color + 256 * Int(marks)), salt)
}

spec fn terms(cells: Bytes64, is_deep: Bool, colors: [Int], y: Int) -> [Int] {
  opaque

  require are_colors(colors)
  claim result.size == 8 and every x in 0..8 { result[x] == term(cells, is_deep, colors, x, y) }

  range_list(0, 8).map(x => term(cells, is_deep, colors, x, y))
}

spec fn keys_for(cells: Bytes64, is_deep: Bool, colors: [Int]) -> [Int] {
  opaque

  require are_colors(colors)
  claim result.size == 8 and every y in 0..8 {
    result[y] == terms(cells, is_deep, colors, y).sum().floor_mod(65_536)
  }

  range_list(0, 8).map(y => terms(cells, is_deep, colors, y).sum().floor_mod(65_536))
}

spec fn are_keys(words: Words32, keys: [Int]) -> Bool {
  keys.size == 8 and every k in 0..32 { words[k] == keys[k % 8] }
}

spec fn ranks_of(colors: [Int], keys: [Int]) -> [Int] {
  require colors.size == keys.size
  claim result.size == keys.size
    and every x, key in keys { result[x] == 8192 * colors[x] + key / 8 }

  range_list(0, keys.size).map(x => 8192 * colors[x] + keys[x] / 8)
}

pub proof fn sums_eight(all: [Int]) {
  require all.size == 8
  claim all.sum() == all[0] + all[1] + all[2] + all[3] + all[4] + all[5] + all[6] + all[7]
}

spec fn round(cells: Bytes64, is_deep: Bool, colors: [Int]) -> [Int] {
  opaque

  require are_colors(colors)
  claim are_colors(result)

  ranks = ranks_of(colors, keys_for(cells, is_deep, colors))
  prove every x in 0..8 { 0 <= colors_by(ranks)[x] < 8 } by {
    sums_eight(lower_than(ranks, ranks[x]))
    cases x
  }

  colors_by(ranks)
}

spec fn has_no_ties(colors: [Int]) -> Bool { colors.sum() == 28 }

spec fn first_colors(order: Int) -> [Int] {
  claim are_colors(result) and every x in 0..8 {
    result[x] == if x < order { 0 } else { x }
  }

  range_list(0, 8).map(x => if x < order { 0 } else { x })
}

// The colors after the round with shapes, and then this many with deep marks.
spec fn colors_after(table: Small, count: Int) -> [Int] {
  opaque

  decreases count
  claim are_colors(result)

  if count <= 0 { return round(table.cells, false, first_colors(table.order)) }
  before = colors_after(table, count - 1)
  if has_no_ties(before) { before } else { round(table.cells, true, before) }
}

spec fn is_settled(table: Small, count: Int) -> Bool {
  colors_after(table, count + 1) == colors_after(table, count)
}

spec fn is_deep(table: Small) -> Bool { not has_no_ties(colors_after(table, 0)) }

spec fn fingerprint_of(keys: [Int], order: Int) -> u64 {
  mix(u64((order + keys.map(key => vectors.spread(key)).sum()).floor_mod(1 << 64)))
}

spec fn is_coloring_after(table: Small, coloring: SmallColoring, count: Int) -> Bool {
  count >= 0
    and is_settled(table, count)
    and listed(coloring.colors) == colors_after(table, count)
    and coloring.fingerprint == fingerprint_of(
      keys_for(table.cells, is_deep(table), colors_after(table, count)),
      table.order,
    )
}

// Whether this is what the rounds make of the table, once they change nothing more.
pub spec fn is_coloring_of(table: Small, coloring: SmallColoring) -> Bool {
  opaque
  any rounds: Rounds { is_coloring_after(table, coloring, rounds.count) }
}

proof fn is_coloring(table: Small, coloring: SmallColoring, rounds: Rounds) {
  require is_coloring_after(table, coloring, rounds.count)
  claim is_coloring_of(table, coloring)
}

// Whether each table of the block has had this many deep rounds, or needs no more if it isn't tied.
spec fn has_had_rounds(block: [Small], colors: [PerElement], tied: [u8], count: Int) -> Bool {
  count >= 0
    and block.size <= colors.size
    and lists_some(tied, block.size)
    and every i, table in block {
      listed(colors[i]) == colors_after(table, count)
        and if lists(tied, i) {
          is_deep(table) and not has_no_ties(listed(colors[i]))
        } else {
          is_settled(table, count)
        }
    }
}

spec fn lists_some(tied: [u8], size: Int) -> Bool {
  (every i in tied { i < size }) and every k in 0..tied.size {
    every j in 0..k { tied[j] < tied[k] }
  }
}

proof fn stays_settled(table: Small, count: Int, later: Int) {
  require 0 <= count <= later, is_settled(table, count)
  decreases later - count
  claim is_settled(table, later) and colors_after(table, later) == colors_after(table, count)

  if count < later { stays_settled(table, count, later - 1) }
}

// Whether the names turn the one's cells into the other's.
spec fn relabels(names: [Int], from: Bytes64, to: Bytes64) -> Bool {
  names.size == 8 and is_relabeling(names) and every x in 0..8 {
    every y in 0..8 {
      product(to, names[x], names[y]) == names[product(from, x, y)]
    }
  }
}

proof fn keeps_shape(names: [Int], from: Bytes64, to: Bytes64, x: Int, y: Int) {
  require relabels(names, from, to), 0 <= x < 8, 0 <= y < 8
  claim shape(to, names[x], names[y]) == shape(from, x, y)
}

proof fn keeps_weight(names: [Int], from: Bytes64, to: Bytes64, x: Int, y: Int, z: Int) {
  require relabels(names, from, to), 0 <= x < 8, 0 <= y < 8, 0 <= z < 8
  claim weight(to, names[x], names[y], names[z]) == weight(from, x, y, z)
}

proof fn keeps_mark(names: [Int], from: Bytes64, to: Bytes64, is_deep: Bool, x: Int, y: Int) {
  require relabels(names, from, to), 0 <= x < 8, 0 <= y < 8
  claim mark(to, is_deep, names[x], names[y]) == mark(from, is_deep, x, y)

  keeps_shape(names, from, to, x, y)
  prove every z in 0..8 {
    weights(to, names[x], names[y])[names[z]] == weights(from, x, y)[z]
  } by {
    keeps_weight(names, from, to, x, y, z)
  }

  keeps_sum(names, weights(from, x, y), weights(to, names[x], names[y]))
}

proof fn moves_keys(
  names: [Int],
  from: Bytes64,
  to: Bytes64,
  is_deep: Bool,
  colors: [Int],
  moved: [Int],
) {
  require relabels(names, from, to),
    moves(names, colors, moved),
    are_colors(colors),
    are_colors(moved)
  claim moves(names, keys_for(from, is_deep, colors), keys_for(to, is_deep, moved))

  prove every y in 0..8 {
    keys_for(to, is_deep, moved)[names[y]] == keys_for(from, is_deep, colors)[y]
  } by {
    prove every x in 0..8 {
      terms(to, is_deep, moved, names[y])[names[x]] == terms(from, is_deep, colors, y)[x]
    } by {
      keeps_mark(names, from, to, is_deep, x, y)
      keeps_mark(names, from, to, is_deep, y, x)
    }

    keeps_sum(names, terms(from, is_deep, colors, y), terms(to, is_deep, moved, names[y]))
  }
}

proof fn moves_round(
  names: [Int],
  from: Bytes64,
  to: Bytes64,
  is_deep: Bool,
  colors: [Int],
  moved: [Int],
) {
  require relabels(names, from, to),
    moves(names, colors, moved),
    are_colors(colors),
    are_colors(moved)
  claim moves(names, round(from, is_deep, colors), round(to, is_deep, moved))

  moves_keys(names, from, to, is_deep, colors, moved)
  relabeling.moves_colors_by(
    names,
    ranks_of(colors, keys_for(from, is_deep, colors)),
    ranks_of(moved, keys_for(to, is_deep, moved)),
  )
}

spec fn relabels_table(names: [Int], from: Small, to: Small) -> Bool {
  from.order == to.order
    and relabels(names, from.cells, to.cells)
    and moves(names, first_colors(from.order), first_colors(to.order))
}

proof fn moves_rounds(names: [Int], from: Small, to: Small, count: Int) {
  require relabels_table(names, from, to)
  decreases count
  claim moves(names, colors_after(from, count), colors_after(to, count))

  if count <= 0 {
    moves_round(
      names,
      from.cells,
      to.cells,
      false,
      first_colors(from.order),
      first_colors(to.order),
    )
  } else {
    moves_rounds(names, from, to, count - 1)
    keeps_sum(names, colors_after(from, count - 1), colors_after(to, count - 1))
    moves_round(
      names,
      from.cells,
      to.cells,
      true,
      colors_after(from, count - 1),
      colors_after(to, count - 1),
    )
  }
}

proof fn moves_coloring(
  names: [Int],
  from: Small,
  to: Small,
  before: SmallColoring,
  after: SmallColoring,
  rounds: Rounds,
  other: Rounds,
) {
  require relabels_table(names, from, to),
    is_coloring_after(from, before, rounds.count),
    is_coloring_after(to, after, other.count)
  claim before.fingerprint == after.fingerprint
    and moves(names, listed(before.colors), listed(after.colors))

  count = max(rounds.count, other.count)
  stays_settled(from, rounds.count, count)
  stays_settled(to, other.count, count)
  moves_rounds(names, from, to, count)
  keeps_sum(names, colors_after(from, 0), colors_after(to, 0))
  moves_keys(
    names,
    from.cells,
    to.cells,
    is_deep(from),
    colors_after(from, count),
    colors_after(to, count),
  )
  (keys, moved) = (
    keys_for(from.cells, is_deep(from), colors_after(from, count)),
    keys_for(to.cells, is_deep(from), colors_after(to, count)),
  )
  keeps_sum(names, keys.map(key => vectors.spread(key)), moved.map(key => vectors.spread(key)))
}

proof fn renaming_relabels(from: Small, names: PerElement, to: Small) {
  require small.renames(from, names, to.table())
  claim relabels_table(listed(names), from, to)

  small.renames_lanes(from, names, to)
}

pub proof fn names_itself() {
  claim every x in 0..8 { name(small.identity, x) == x }
}

proof fn adds_bytes(colors: PerElement) {
  claim if every x in 0..8 { name(colors, x) < 8 } {
    (colors *% 0x0101_0101_0101_0101) >> 56
      == Int(name(colors, 0))
        + name(colors, 1)
        + name(colors, 2)
        + name(colors, 3)
        + name(colors, 4)
        + name(colors, 5)
        + name(colors, 6)
        + name(colors, 7)
  }
}

pub proof fn shifts_bytes(colors: PerElement) {
  require every x in 0..8 { name(colors, x) < 8 }
  claim colors < 1 << 59
  claim every x in 0..8 {
    name(colors <<% 3, x) == 8 * name(colors, x) and name(colors <<% 5, x) == 32 * name(colors, x)
  } by bits
}

pub proof fn keeps_lists_apart(a: PerElement, b: PerElement) {
  claim (a == b) == (listed(a) == listed(b))

  prove (a == b) == (every x in 0..8 { name(a, x) == name(b, x) }) by bits
}

spec fn lane_hash(others: Bytes64, products: Bytes64, marks: Bytes64, salt: u16, k: Int) -> Int {
  opaque

  require 0 <= k < 64, others[k] < 64, products[k] < 8

  hash_of(others[k] / 8, products[k], marks[k], salt)
}

pub spec fn ones_in_byte(bits: u64, x: Int) -> Int {
  require 0 <= x < 8

  bit(bits, 8 * x)
    + bit(bits, 8 * x + 1)
    + bit(bits, 8 * x + 2)
    + bit(bits, 8 * x + 3)
    + bit(bits, 8 * x + 4)
    + bit(bits, 8 * x + 5)
    + bit(bits, 8 * x + 6)
    + bit(bits, 8 * x + 7)
}

spec fn bit(bits: u64, k: Int) -> Int {
  require 0 <= k < 64

  bits >> k & 1
}

pub proof fn adds_ones(bits: u64, x: Int, ones: [Int]) {
  require 0 <= x < 8, ones.size == 8, every y in 0..8 { bits >> (8 * x + y) & 1 == ones[y] }
  claim ones_in_byte(bits, x) == ones.sum()
}

pub proof fn counts_lower(is_lower: u64, counts: PerElement, ranks: [Int]) {
  require ranks.size == 8,
    every k in 0..64 { is_lower >> k & 1 == Int(ranks[k % 8] < ranks[k / 8]) }
  require every x in 0..8 { name(counts, x) == ones_in_byte(is_lower, x) }
  claim listed(counts) == colors_by(ranks)

  prove every x in 0..8 { listed(counts)[x] == colors_by(ranks)[x] } by {
    sums_eight(lower_than(ranks, ranks[x]))
    cases x
  }
}

spec fn lists(tied: [u8], i: Int) -> Bool { tied.any(other => other == i) }

// Whether the tables that `were_tied` have had one more round, and those that need another are
// `tied`.
spec fn is_round(
  block: [Small],
  before: [PerElement],
  were_tied: [u8],
  colors: [PerElement],
  tied: [u8],
  is_first: Bool,
) -> Bool {
  block.size <= before.size
    and block.size <= colors.size
    and lists_some(tied, block.size)
    and every i, table in block {
      has_round(
        table,
        listed(before[i]),
        lists(were_tied, i),
        listed(colors[i]),
        lists(tied, i),
        is_first,
      )
    }
}

spec fn has_round(
  table: Small,
  before: [Int],
  was_tied: Bool,
  colors: [Int],
  is_tied: Bool,
  is_first: Bool,
) -> Bool {
  if not was_tied { return colors == before and not is_tied }
  are_colors(before)
    and colors == round(table.cells, not is_first, before)
    and is_tied == ((is_first or colors != before) and not has_no_ties(colors))
}

proof fn is_untouched(
  block: [Small],
  start: [PerElement],
  all: [u8],
  at: Int,
  colors: [PerElement],
  tied: [u8],
  is_first: Bool,
) {
  require 0 <= at < all.size,
    lists_some(all, block.size),
    is_round(block, start, all[..at], colors, tied, is_first)
  claim listed(colors[all[at]]) == listed(start[all[at]]) and every i in tied { i < all[at] }

  prove every i in tied { i < all[at] } by { prove lists(tied, i) }
}

proof fn ends_first_round(
  block: [Small],
  start: [PerElement],
  everyone: [u8],
  colors: [PerElement],
  tied: [u8],
) {
  require is_round(block, start, everyone, colors, tied, true), everyone.size == block.size
  require every i, table in block {
    everyone[i] == i and listed(start[i]) == first_colors(table.order)
  }

  claim has_had_rounds(block, colors, tied, 0)
    and every i, table in block { lists(tied, i) == is_deep(table) }
}

proof fn ends_deep_round(
  block: [Small],
  before: [PerElement],
  were_tied: [u8],
  colors: [PerElement],
  tied: [u8],
  count: Int,
) {
  require has_had_rounds(block, before, were_tied, count),
    is_round(block, before, were_tied, colors, tied, false)
  claim has_had_rounds(block, colors, tied, count + 1)
}

// Whether each element's color is the number of elements whose colors come before it.
pub spec fn are_ranks(colors: [Int]) -> Bool {
  are_colors(colors) and every color in colors { color == lower_than(colors, color).sum() }
}

pub proof fn keeps_order(ranks: [Int], x: Int, y: Int) {
  require ranks.size == 8, 0 <= x < 8, 0 <= y < 8
  claim if ranks[x] < ranks[y] {
    colors_by(ranks)[x] < colors_by(ranks)[y]
  } else {
    colors_by(ranks)[x] >= colors_by(ranks)[y]
  }

  sums_eight(lower_than(ranks, ranks[x]))
  prove every z in 0..8 {
    if ranks[x] < ranks[y] {
      lower_than(ranks, ranks[x])[z] + Int(z == x) <= lower_than(ranks, ranks[y])[z]
    } else {
      lower_than(ranks, ranks[x])[z] >= lower_than(ranks, ranks[y])[z]
    }
  }
}

proof fn round_gives_ranks(cells: Bytes64, is_deep: Bool, before: [Int]) {
  require are_colors(before)
  claim are_ranks(round(cells, is_deep, before))

  ranks = ranks_of(before, keys_for(cells, is_deep, before))
  colors = colors_by(ranks)
  prove every x in 0..8 { lower_than(colors, colors[x]) == lower_than(ranks, ranks[x]) } by {
    prove every y in 0..8 { (colors[y] < colors[x]) == (ranks[y] < ranks[x]) } by {
      keeps_order(ranks, y, x)
    }
  }
}

proof fn rounds_give_ranks(table: Small, count: Int) {
  decreases count
  claim are_ranks(colors_after(table, count))

  if count <= 0 {
    round_gives_ranks(table.cells, false, first_colors(table.order))
  } else {
    rounds_give_ranks(table, count - 1)
  }
}

pub proof fn has_ranks(table: Small, coloring: SmallColoring) {
  require is_coloring_of(table, coloring)
  claim are_ranks(listed(coloring.colors))

  prove every rounds: Rounds { are_ranks(colors_after(table, rounds.count)) } by {
    rounds_give_ranks(table, rounds.count)
  }
}
