// The coloring of a medium table an element at a time, and why no relabeling changes it.
part of medium_coloring

pub spec fn listed(lanes: Bytes64, order: MediumOrder) -> [Int] {
  opaque

  claim result.size == order and every x in 0..order { result[x] == lanes[x] }

  range_list(0, order).map(x => Int(lanes[x]))
}

// x * y, or y * x if it's turned.
spec fn side(table: Medium, is_turned: Bool, x: Int, y: Int) -> Int {
  if is_turned { table.times(y, x) } else { table.times(x, y) }
}

spec fn has_side(lanes: Bytes64, table: Medium, is_turned: Bool, x: Int) -> Bool {
  0 <= x < table.order and every y in 0..table.order { lanes[y] == side(table, is_turned, x, y) }
}

spec fn has_squares(lanes: Bytes64, table: Medium) -> Bool {
  every x in 0..table.order { lanes[x] == table.times(x, x) }
}

// x after it's been squared this many times.
spec fn squared(table: Medium, x: Int, count: Int) -> Int {
  require 0 <= x < table.order
  decreases count
  claim 0 <= result < table.order

  if count <= 0 { return x }
  before = squared(table, x, count - 1)
  table.times(before, before)
}

spec fn square_sum(table: Medium, x: Int, count: Int) -> Int {
  require 0 <= x < table.order
  decreases count
  claim result >= 0

  if count <= 0 { return 0 }
  power = squared(table, x, count)
  square_sum(table, x, count - 1) + 11 * Int(power == x) + Int(power == table.times(power, power))
}

spec fn start_colors(table: Medium) -> [Int] {
  opaque

  claim result.size == table.order
    and every x in 0..table.order { result[x] == square_sum(table, x, table.order) % 64 }

  range_list(0, table.order).map(x => square_sum(table, x, table.order) % 64)
}

spec fn shape(table: Medium, is_turned: Bool, x: Int, y: Int) -> u8 {
  opaque

  (xy, xx, yy) = (side(table, is_turned, x, y), table.times(x, x), table.times(y, y))
  u8(
    Int(x == y)
      + 2 * Int(xy == x)
      + 4 * Int(xy == y)
      + 8 * Int(xy == side(table, is_turned, y, x))
      + 16 * Int(xy == yy)
      + 32 * Int(xx == y)
      + 64 * Int(xx == yy)
  )
}

spec fn associating(table: Medium, x: Int, y: Int) -> [Int] {
  opaque

  claim result.size == table.order
  claim every z in 0..table.order {
    result[z] == Int(table.times(table.times(x, y), z) == table.times(x, table.times(y, z)))
  }

  range_list(0, table.order)
    .map(z => Int(table.times(table.times(x, y), z) == table.times(x, table.times(y, z))))
}

// y after it's been multiplied by x this many times.
spec fn walked(table: Medium, is_turned: Bool, x: Int, y: Int, steps: Int) -> Int {
  require 0 <= y < table.order
  decreases steps
  claim 0 <= result < table.order

  if steps <= 0 {
    y
  } else {
    side(table, is_turned, x, walked(table, is_turned, x, y, steps - 1))
  }
}

spec fn are_all_back(table: Medium, is_turned: Bool, x: Int, steps: Int) -> Bool {
  opaque
  every y in 0..table.order { walked(table, is_turned, x, y, steps) == y }
}

// How many steps the walk takes, if it has taken this many.
spec fn walk_size(table: Medium, is_turned: Bool, x: Int, steps: Int) -> Int {
  opaque

  decreases table.order - steps

  if steps >= table.order or are_all_back(table, is_turned, x, steps) {
    steps
  } else {
    walk_size(table, is_turned, x, steps + 1)
  }
}

// Adds up the steps at which y is at the target, each times the salt.
spec fn visits(
  table: Medium,
  is_turned: Bool,
  x: Int,
  y: Int,
  target: Int,
  salt: u8,
  steps: Int,
) -> u8 {
  require 0 <= y < table.order
  decreases steps

  if steps <= 0 { return 0 }
  before = visits(table, is_turned, x, y, target, salt, steps - 1)
  if walked(table, is_turned, x, y, steps) == target {
    before +% weight_at(salt, steps)
  } else {
    before
  }
}

spec fn weight_at(salt: u8, steps: Int) -> u8 {
  decreases steps

  if steps <= 1 { salt } else { weight_at(salt, steps - 1) +% salt }
}

spec fn walk_mark(table: Medium, is_turned: Bool, x: Int, y: Int, salt: u8, before: u8) -> u8 {
  opaque

  require 0 <= y < table.order

  steps = walk_size(table, is_turned, x, 1)
  vectors.stirred(
    before +% visits(table, is_turned, x, y, side(table, is_turned, y, x), salt, steps),
    visits(table, is_turned, x, y, y, salt, steps),
  )
}

spec fn counted_mark(table: Medium, x: Int, y: Int) -> u8 {
  u8((shape(table, false, x, y) + 27 * associating(table, x, y).sum()).floor_mod(256))
}

spec fn deep_mark(table: Medium, x: Int, y: Int) -> u8 {
  opaque

  require 0 <= y < table.order

  walk_mark(table, true, x, y, 75, walk_mark(table, false, x, y, 101, counted_mark(table, x, y)))
}

spec fn mark(table: Medium, is_deep: Bool, is_turned: Bool, x: Int, y: Int) -> u8 {
  require 0 <= x < table.order, 0 <= y < table.order

  if not is_deep {
    shape(table, is_turned, x, y)
  } else if is_turned {
    deep_mark(table, y, x)
  } else {
    deep_mark(table, x, y)
  }
}

spec fn are_marks(marks: Square, table: Medium, is_deep: Bool, is_turned: Bool) -> Bool {
  every x in 0..table.order {
    every y in 0..table.order { marks[x][y] == mark(table, is_deep, is_turned, x, y) }
  }
}

spec fn Study.has_marks(self, table: Medium, is_deep: Bool) -> Bool {
  table.has_columns(@columns)
    and are_marks(@marks, table, is_deep, false)
    and are_marks(@column_marks, table, is_deep, true)
}

spec fn are_colors(colors: [Int], table: Medium) -> Bool {
  colors.size == table.order and every color in colors { 0 <= color < 64 }
}

spec fn salt_of(color: Int) -> u16 {
  opaque
  color_salts[color.floor_mod(64)]
}

spec fn hash_of(by_row: u16, by_column: u16, other: u16) -> u16 {
  opaque
  vectors.scrambled((by_row ^ other) +% by_column *% 0x5bd1, 0x9e3b)
}

// What x * y and y * x add to the key of y.
spec fn term(table: Medium, is_deep: Bool, colors: [Int], x: Int, y: Int) -> Int {
  opaque

  require are_colors(colors, table), 0 <= x < table.order, 0 <= y < table.order

  by_row = u16(colors[table.times(x, y)] + 256 * Int(mark(table, is_deep, false, x, y)))
  by_column = u16(mark(table, is_deep, true, x, y) + 256 * colors[table.times(y, x)])
  hash_of(by_row, by_column, salt_of(colors[x]))
}

spec fn terms(table: Medium, is_deep: Bool, colors: [Int], y: Int) -> [Int] {
  opaque

  require are_colors(colors, table), 0 <= y < table.order
  claim result.size == table.order
    and every x in 0..table.order { result[x] == term(table, is_deep, colors, x, y) }

  range_list(0, table.order).map(x => term(table, is_deep, colors, x, y))
}

spec fn pair_hash(left: Int, right: Int) -> u16 {
  opaque
  (salt_of(left).rotate_left(8) | 1) *% salt_of(right)
}

// What each pair in row x adds to the key of z.
spec fn pairs(table: Medium, colors: [Int], x: Int, z: Int) -> [Int] {
  opaque

  require are_colors(colors, table), 0 <= x < table.order
  claim result.size == table.order
  claim every y in 0..table.order {
    result[y] == if table.times(x, y) == z { Int(pair_hash(colors[x], colors[y])) } else { 0 }
  }

  range_list(0, table.order)
    .map(y => if table.times(x, y) == z { Int(pair_hash(colors[x], colors[y])) } else { 0 })
}

spec fn rows_of_pairs(table: Medium, colors: [Int], z: Int) -> [Int] {
  opaque

  require are_colors(colors, table)
  claim result.size == table.order
    and every x in 0..table.order { result[x] == pairs(table, colors, x, z).sum() }

  range_list(0, table.order).map(x => pairs(table, colors, x, z).sum())
}

spec fn key(table: Medium, is_deep: Bool, colors: [Int], y: Int) -> Int {
  require are_colors(colors, table), 0 <= y < table.order

  (
    terms(table, is_deep, colors, y).sum()
      + if is_deep { rows_of_pairs(table, colors, y).sum() } else { 0 }
  ).floor_mod(65_536)
}

spec fn keys_for(table: Medium, is_deep: Bool, colors: [Int]) -> [Int] {
  opaque

  require are_colors(colors, table)
  claim result.size == table.order
    and every y in 0..table.order { result[y] == key(table, is_deep, colors, y) }

  range_list(0, table.order).map(y => key(table, is_deep, colors, y))
}

spec fn are_keys(lanes: [u16; 64], keys: [Int]) -> Bool {
  keys.size <= 64 and every y, key in keys { lanes[y] == key }
}

spec fn ranks_of(colors: [Int], keys: [Int]) -> [Int] {
  require colors.size == keys.size
  claim result.size == keys.size
    and every x, key in keys { result[x] == 1024 * colors[x] + key / 64 }

  range_list(0, keys.size).map(x => 1024 * colors[x] + keys[x] / 64)
}

spec fn sum_of(keys: [Int]) -> u64 {
  u64(keys.map(key => vectors.spread(key)).sum().floor_mod(1 << 64))
}

// `is_stable` says that the last round split no color, and then later ones change nothing.
pub spec data Progress { colors: List<Int>, fingerprint: u64, is_stable: Bool = false }

spec fn round(table: Medium, is_deep: Bool, so_far: Progress) -> Progress {
  opaque

  require are_colors(so_far.colors, table)
  claim are_colors(result.colors, table)

  keys = keys_for(table, is_deep, so_far.colors)
  ranks = ranks_of(so_far.colors, keys)
  prove every x in 0..ranks.size { 0 <= colors_by(ranks)[x] < ranks.size } by {
    relabeling.color_is_element(ranks, x)
  }

  Progress {
    colors: colors_by(ranks),
    fingerprint: mix(so_far.fingerprint ^ sum_of(keys)),
    is_stable: colors_by(ranks) == so_far.colors,
  }
}

spec fn refined(table: Medium, is_deep: Bool, start: Progress, count: Int) -> Progress {
  opaque

  require are_colors(start.colors, table)
  decreases count
  claim are_colors(result.colors, table)

  if count <= 0 { return Progress { ..start, is_stable: false } }
  before = refined(table, is_deep, start, count - 1)
  if before.is_stable { before } else { round(table, is_deep, before) }
}

spec fn has_ties(colors: [Int]) -> Bool {
  opaque
  not every color in 0..64 { colors.has(color) == (color < colors.size) }
}

spec fn Study.progress(self, table: Medium) -> Progress {
  Progress { colors: listed(@colors, table.order), fingerprint: @fingerprint, is_stable: true }
}

spec fn by_shapes(table: Medium, count: Int) -> Progress {
  refined(
    table,
    false,
    Progress { colors: start_colors(table), fingerprint: u64(table.order), is_stable: true },
    count,
  )
}

spec fn is_coloring_after(table: Medium, progress: Progress, count: Int, deep_count: Int) -> Bool {
  first = by_shapes(table, count)
  first.is_stable
    and progress.is_stable
    and progress
      == if has_ties(first.colors) and not table.has_group_laws() {
        refined(table, true, first, deep_count)
      } else {
        first
      }
}

// Whether these are the colors and fingerprint that the rounds end with.
pub spec fn Study.is_of(self, table: Medium) -> Bool {
  opaque
  any rounds: Rounds {
    any deep_rounds: Rounds {
      is_coloring_after(table, @progress(table), rounds.count, deep_rounds.count)
    }
  }
}

proof fn is_study(study: Study, table: Medium, rounds: Rounds, deep_rounds: Rounds) {
  require is_coloring_after(table, study.progress(table), rounds.count, deep_rounds.count)
  claim study.is_of(table)
}

proof fn keeps_squares(names: [Int], from: Medium, to: Medium, x: Int, count: Int) {
  require relabels(names, from, to), 0 <= x < from.order
  decreases count
  claim squared(to, names[x], count) == names[squared(from, x, count)]
    and square_sum(to, names[x], count) == square_sum(from, x, count)

  if count > 0 { keeps_squares(names, from, to, x, count - 1) }
}

proof fn keeps_walk(
  names: [Int],
  from: Medium,
  to: Medium,
  is_turned: Bool,
  x: Int,
  y: Int,
  steps: Int,
) {
  require relabels(names, from, to), 0 <= x < from.order, 0 <= y < from.order
  decreases steps
  claim walked(to, is_turned, names[x], names[y], steps)
    == names[walked(from, is_turned, x, y, steps)]

  if steps > 0 { keeps_walk(names, from, to, is_turned, x, y, steps - 1) }
}

proof fn keeps_all_back(
  names: [Int],
  from: Medium,
  to: Medium,
  is_turned: Bool,
  x: Int,
  steps: Int,
) {
  require relabels(names, from, to), 0 <= x < from.order
  claim are_all_back(to, is_turned, names[x], steps) == are_all_back(from, is_turned, x, steps)

  if are_all_back(from, is_turned, x, steps) {
    prove every y in 0..to.order { walked(to, is_turned, names[x], y, steps) == y } by {
      keeps_walk(names, from, to, is_turned, x, relabeling.named(names, y), steps)
    }
  } else if are_all_back(to, is_turned, names[x], steps) {
    prove every y in 0..from.order { walked(from, is_turned, x, y, steps) == y } by {
      keeps_walk(names, from, to, is_turned, x, y, steps)
    }
  }
}

proof fn keeps_walk_size(
  names: [Int],
  from: Medium,
  to: Medium,
  is_turned: Bool,
  x: Int,
  steps: Int,
) {
  require relabels(names, from, to), 0 <= x < from.order
  decreases from.order - steps
  claim walk_size(to, is_turned, names[x], steps) == walk_size(from, is_turned, x, steps)

  keeps_all_back(names, from, to, is_turned, x, steps)
  if steps < from.order { keeps_walk_size(names, from, to, is_turned, x, steps + 1) }
}

proof fn keeps_visits(
  names: [Int],
  from: Medium,
  to: Medium,
  is_turned: Bool,
  x: Int,
  y: Int,
  target: Int,
  salt: u8,
  steps: Int,
) {
  require relabels(names, from, to),
    0 <= x < from.order,
    0 <= y < from.order,
    0 <= target < from.order
  decreases steps
  claim visits(to, is_turned, names[x], names[y], names[target], salt, steps)
    == visits(from, is_turned, x, y, target, salt, steps)

  if steps > 0 {
    keeps_walk(names, from, to, is_turned, x, y, steps)
    keeps_visits(names, from, to, is_turned, x, y, target, salt, steps - 1)
  }
}

proof fn keeps_walk_mark(
  names: [Int],
  from: Medium,
  to: Medium,
  is_turned: Bool,
  x: Int,
  y: Int,
  salt: u8,
  before: u8,
) {
  require relabels(names, from, to), 0 <= x < from.order, 0 <= y < from.order
  claim walk_mark(to, is_turned, names[x], names[y], salt, before)
    == walk_mark(from, is_turned, x, y, salt, before)

  steps = walk_size(from, is_turned, x, 1)
  keeps_walk_size(names, from, to, is_turned, x, 1)
  keeps_visits(names, from, to, is_turned, x, y, y, salt, steps)
  keeps_visits(names, from, to, is_turned, x, y, side(from, is_turned, y, x), salt, steps)
}

proof fn keeps_shape(names: [Int], from: Medium, to: Medium, is_turned: Bool, x: Int, y: Int) {
  require relabels(names, from, to), 0 <= x < from.order, 0 <= y < from.order
  claim shape(to, is_turned, names[x], names[y]) == shape(from, is_turned, x, y)
}

proof fn keeps_deep_mark(names: [Int], from: Medium, to: Medium, x: Int, y: Int) {
  require relabels(names, from, to), 0 <= x < from.order, 0 <= y < from.order
  claim deep_mark(to, names[x], names[y]) == deep_mark(from, x, y)

  keeps_shape(names, from, to, false, x, y)
  keeps_sum(names, associating(from, x, y), associating(to, names[x], names[y]))
  counted = counted_mark(from, x, y)
  keeps_walk_mark(names, from, to, false, x, y, 101, counted)
  keeps_walk_mark(names, from, to, true, x, y, 75, walk_mark(from, false, x, y, 101, counted))
}

spec fn moves_colors(names: [Int], from: Medium, to: Medium, colors: [Int], moved: [Int]) -> Bool {
  relabels(names, from, to)
    and moves(names, colors, moved)
    and are_colors(colors, from)
    and are_colors(moved, to)
}

proof fn keeps_key(
  names: [Int],
  from: Medium,
  to: Medium,
  is_deep: Bool,
  colors: [Int],
  moved: [Int],
  y: Int,
) {
  require moves_colors(names, from, to, colors, moved), 0 <= y < from.order
  claim key(to, is_deep, moved, names[y]) == key(from, is_deep, colors, y)

  prove every x in 0..from.order {
    term(to, is_deep, moved, names[x], names[y]) == term(from, is_deep, colors, x, y)
  } by {
    keeps_shape(names, from, to, false, x, y)
    keeps_shape(names, from, to, true, x, y)
    keeps_deep_mark(names, from, to, x, y)
  }

  keeps_sum(names, terms(from, is_deep, colors, y), terms(to, is_deep, moved, names[y]))
  prove every x in 0..from.order {
    pairs(to, moved, names[x], names[y]).sum() == pairs(from, colors, x, y).sum()
  } by {
    keeps_sum(names, pairs(from, colors, x, y), pairs(to, moved, names[x], names[y]))
  }

  keeps_sum(names, rows_of_pairs(from, colors, y), rows_of_pairs(to, moved, names[y]))
}

spec fn moves_progress(
  names: [Int],
  from: Medium,
  to: Medium,
  before: Progress,
  after: Progress,
) -> Bool {
  moves_colors(names, from, to, before.colors, after.colors)
    and before.fingerprint == after.fingerprint
    and before.is_stable == after.is_stable
}

proof fn moves_round(
  names: [Int],
  from: Medium,
  to: Medium,
  is_deep: Bool,
  before: Progress,
  after: Progress,
) {
  require moves_progress(names, from, to, before, after)
  claim moves_progress(names, from, to, round(from, is_deep, before), round(to, is_deep, after))

  (keys, moved) = (keys_for(from, is_deep, before.colors), keys_for(to, is_deep, after.colors))
  prove every y in 0..from.order { moved[names[y]] == keys[y] } by {
    keeps_key(names, from, to, is_deep, before.colors, after.colors, y)
  }

  keeps_sum(names, keys.map(key => vectors.spread(key)), moved.map(key => vectors.spread(key)))
  (ranks, moved_ranks) = (ranks_of(before.colors, keys), ranks_of(after.colors, moved))
  relabeling.moves_colors_by(names, ranks, moved_ranks)
  relabeling.keeps_equality(
    names,
    colors_by(ranks),
    colors_by(moved_ranks),
    before.colors,
    after.colors,
  )
}

proof fn moves_rounds(
  names: [Int],
  from: Medium,
  to: Medium,
  is_deep: Bool,
  before: Progress,
  after: Progress,
  count: Int,
) {
  require moves_progress(names, from, to, before, after)
  decreases count
  claim moves_progress(
    names,
    from,
    to,
    refined(from, is_deep, before, count),
    refined(to, is_deep, after, count),
  )

  if count > 0 {
    moves_rounds(names, from, to, is_deep, before, after, count - 1)
    moves_round(
      names,
      from,
      to,
      is_deep,
      refined(from, is_deep, before, count - 1),
      refined(to, is_deep, after, count - 1),
    )
  }
}

proof fn stays_stable(table: Medium, is_deep: Bool, start: Progress, count: Int, later: Int) {
  require are_colors(start.colors, table),
    count <= later,
    refined(table, is_deep, start, count).is_stable
  decreases later - count
  claim refined(table, is_deep, start, later) == refined(table, is_deep, start, count)

  if count < later { stays_stable(table, is_deep, start, count, later - 1) }
}

proof fn moves_stable(
  names: [Int],
  from: Medium,
  to: Medium,
  is_deep: Bool,
  before: Progress,
  after: Progress,
  count: Int,
  other: Int,
) {
  require moves_progress(names, from, to, before, after),
    refined(from, is_deep, before, count).is_stable,
    refined(to, is_deep, after, other).is_stable
  claim moves_progress(
    names,
    from,
    to,
    refined(from, is_deep, before, count),
    refined(to, is_deep, after, other),
  )

  stays_stable(from, is_deep, before, count, max(count, other))
  stays_stable(to, is_deep, after, other, max(count, other))
  moves_rounds(names, from, to, is_deep, before, after, max(count, other))
}

proof fn keeps_ties(names: [Int], colors: [Int], moved: [Int]) {
  require moves(names, colors, moved)
  claim has_ties(colors) == has_ties(moved)

  prove every color in 0..64 { colors.has(color) == moved.has(color) } by {
    if moved.find(color) is some(x) { prove colors[relabeling.named(names, x)] == color }
  }
}

proof fn moves_coloring(
  names: [Int],
  from: Medium,
  to: Medium,
  before: Progress,
  after: Progress,
  counts: (Rounds, Rounds),
  others: (Rounds, Rounds),
) {
  require relabels(names, from, to),
    is_coloring_after(from, before, counts.0.count, counts.1.count),
    is_coloring_after(to, after, others.0.count, others.1.count)
  claim before.fingerprint == after.fingerprint and moves(names, before.colors, after.colors)

  prove every x in 0..from.order { start_colors(to)[names[x]] == start_colors(from)[x] } by {
    keeps_squares(names, from, to, x, from.order)
  }

  start = Progress { colors: start_colors(from), fingerprint: u64(from.order), is_stable: true }
  moves_stable(
    names,
    from,
    to,
    false,
    start,
    Progress { ..start, colors: start_colors(to) },
    counts.0.count,
    others.0.count,
  )
  (first, moved) = (by_shapes(from, counts.0.count), by_shapes(to, others.0.count))
  keeps_ties(names, first.colors, moved.colors)
  medium.keeps_group_laws(names, from, to)
  if has_ties(first.colors) and not from.has_group_laws() {
    moves_stable(names, from, to, true, first, moved, counts.1.count, others.1.count)
  }
}

proof fn moves_any_coloring(
  names: [Int],
  from: Medium,
  to: Medium,
  before: Progress,
  after: Progress,
) {
  require relabels(names, from, to)
  claim every a: Rounds {
    every b: Rounds {
      every c: Rounds {
        every d: Rounds {
          if is_coloring_after(from, before, a.count, b.count)
              and is_coloring_after(to, after, c.count, d.count) {
            before.fingerprint == after.fingerprint and moves(names, before.colors, after.colors)
          }
        }
      }
    }
  } by {
    moves_coloring(names, from, to, before, after, (a, b), (c, d))
  }
}

spec fn unzipped(low: Words32, high: Words32, y: Int) -> u16 {
  require 0 <= y < 64

  if y % 16 < 8 { low[y / 16 * 8 + y % 8] } else { high[y / 16 * 8 + y % 8] }
}
