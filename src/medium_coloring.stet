// Colors medium tables as coloring.stet does large ones, with a whole row in each instruction. All
// sums run down the lanes, so the lanes past a table's order never affect the others.
part proofs/medium_coloring

import cpu/simd512
import ./coloring { mix }
import ./medium { Elements, Medium, MediumOrder, relabels }
import ./spec/relabeling { Rounds, colors_by, keeps_sum, lower_than, moves }
import ./tables { Element, turns_into }
import ./vectors {
  Bytes64, Words32, add, bytes_by, lane_numbers, look_up, scramble, tally, words_by, zip,
}

type Square = [Bytes64; 64]

// All that coloring finds out about a table. It's large, so one is used for table after table.
pub type Study {
  pub readonly columns: Square = [[0; 64]; 64],

  // Facts about each pair of elements that no relabeling changes, by row and by column.
  pub readonly marks: Square = [[0; 64]; 64],
  pub readonly column_marks: Square = [[0; 64]; 64],

  // An element's color is the number of elements whose colors come before it.
  pub readonly colors: Bytes64 = [0; 64],
  pub readonly has_ties: Bool = false,
  pub readonly fingerprint: u64 = 0,
}

pub fn Study.new() -> Study { Study {} }

// Relabeling a table moves its colors along, and never changes its fingerprint.
pub proof fn relabeling_keeps_fingerprint(
  from: Medium,
  renaming: [Element],
  to: Medium,
  before: Study,
  after: Study,
) {
  spec names = renaming.map(name => Int(name))
  spec is_kept = before.fingerprint == after.fingerprint
    and moves(names, listed(before.colors, from.order), listed(after.colors, to.order))

  require turns_into(from.table(), renaming, to.table()), before.is_of(from), after.is_of(to)

  claim is_kept

  medium.renaming_relabels(from, renaming, to)
  moves_any_coloring(
    renaming.map(name => Int(name)),
    from,
    to,
    before.progress(from),
    after.progress(to),
  )
}

pub simd fn Study.color(edit self, table: Medium) {
  claim @is_of(table)

  simd512.enable()
  @find_columns(table)
  squares = squares_of(table)
  @mark_shapes(table, squares)
  @colors = first_colors(table, squares)
  @fingerprint = u64(table.order)
  rounds = @refine(table, false)

  // Deep marks take cubic time, and say nothing about a group that its shapes haven't.
  if @has_ties and not table.is_group(@columns) {
    @mark_deeply(table)
    deep_rounds = @refine(table, true)
    proof is_study(self, table, rounds, deep_rounds)
  } else {
    // It has had no deep rounds, so their count doesn't matter.
    proof is_study(self, table, rounds, rounds)
  }
}

inline fn squares_of(table: Medium) -> Bytes64 {
  claim has_squares(result, table)

  var squares = [u8(0); 64]
  for x in 0..table.order { squares[x] = table.product(u8(x), u8(x)) }
  squares
}

// The marks come next, so their room is free for the rows until then.
inline fn Study.find_columns(edit self, table: Medium) {
  claim table.has_columns(@columns)

  for x in 0..table.order { @marks[x] = table.row(x) }

  transpose(table.order, @marks, edit @columns)
}

inline fn transpose(order: MediumOrder, rows: Square, edit columns: Square) {
  claim every y in 0..order {
    every x in 0..order { columns[y][x] == rows[x][y] }
  }

  // Each 8 by 8 block is first gathered into a vector, which is put with those in its columns.
  var eight = [[u8(0); 64]; 8]
  for band in 0..order.ceil_div(8) {
    invariant every x in 0..min(8 * band, order) {
      every y in 0..64 { columns[y / 8 * 8 + x / 8][x % 8 * 8 + y % 8] == rows[x][y] }
    }

    for i in 0..8 { eight[i] = rows[min(8 * band + i, order - 1)] }
    vectors.transpose_runs(edit eight)
    spec before = columns
    for i in 0..8 { columns[8 * i + band] = eight[i] }
    prove every k in 0..64 {
      columns[k] == if k % 8 == band { eight[k / 8] } else { before[k] }
    }
  }

  spec blocks = columns
  for band in 0..order.ceil_div(8) {
    invariant every k in 8 * band..64 { columns[k] == blocks[k] }
    invariant every y in 0..min(8 * band, 64) {
      every x in 0..order { columns[y][x] == rows[x][y] }
    }

    for i in 0..8 { eight[i] = vectors.transposed(columns[8 * band + i]) }
    prove every i in 0..8 {
      every k in 0..64 { eight[i][k] == blocks[8 * band + i][k % 8 * 8 + k / 8] }
    }

    vectors.transpose_runs(edit eight)

    for i in 0..8 { columns[8 * band + i] = eight[i] }
  }
}

// Squaring an element again and again shows much about its order, which would take many rounds.
inline fn first_colors(table: Medium, squares: Bytes64) -> Bytes64 {
  proved require has_squares(squares, table)
  claim listed(result, table.order) == start_colors(table)

  proof vectors.lanes_are_numbered()
  var sums = [u8(0); 64], power = squares
  for done in 0..table.order {
    invariant every x in 0..table.order {
      power[x] == squared(table, x, done + 1) and sums[x] == square_sum(table, x, done) % 256
    }

    next = look_up(squares, power)
    tally(edit sums, power, lane_numbers, 11)
    tally(edit sums, power, next, 1)
    power = next
  }

  bytes_by(k => sums[k] & 63)
}

inline fn Study.mark_shapes(edit self, table: Medium, squares: Bytes64) {
  proved require table.has_columns(@columns) and has_squares(squares, table)
  claim @has_marks(table, false)

  for x in 0..table.order {
    @marks[x] = shapes(u8(x), table.row(x), @columns[x], squares, table, false)
    @column_marks[x] = shapes(u8(x), @columns[x], table.row(x), squares, table, true)
  }
}

// Returns a bit for each coincidence that an element x could have with each y.
inline fn shapes(
  element: u8,
  xy: Bytes64,
  yx: Bytes64,
  yy: Bytes64,
  _table: Medium,
  _is_turned: Bool,
) -> Bytes64 {
  proved require has_side(xy, _table, _is_turned, element)
    and has_side(yx, _table, not _is_turned, element)
    and has_squares(yy, _table)
  claim every y in 0.._table.order { result[y] == shape(_table, _is_turned, element, y) }

  x = [element; 64]
  xx = [yy[element]; 64]
  var marks = [u8(0); 64]
  tally(edit marks, x, lane_numbers, 1)
  tally(edit marks, xy, x, 2)
  tally(edit marks, xy, lane_numbers, 4)
  tally(edit marks, xy, yx, 8)
  tally(edit marks, xy, yy, 16)
  tally(edit marks, xx, lane_numbers, 32)
  tally(edit marks, xx, yy, 64)
  marks
}

// Adds a hash of how many z have (x * y) * z == x * (y * z), and of where y goes as it's multiplied
// by x again and again on either side.
inline fn Study.mark_deeply(edit self, table: Medium) {
  proved require @has_marks(table, false)
  claim @has_marks(table, true) and @colors == old @colors and @fingerprint == old @fingerprint

  for x in 0..table.order { @marks[x] = deep_marks(table, @columns, x, @marks[x]) }

  transpose(table.order, @marks, edit @column_marks)
}

inline fn deep_marks(table: Medium, columns: Square, x: Int, shapes_alone: Bytes64) -> Bytes64 {
  proved require 0 <= x < table.order
    and table.has_columns(columns)
    and every y in 0..table.order { shapes_alone[y] == shape(table, false, x, y) }
  claim every y in 0..table.order { result[y] == deep_mark(table, x, y) }

  xy = table.row(x)
  yx = copy columns[x]
  var marks = copy shapes_alone
  for z, yz in columns[..table.order] {
    invariant every y in 0..table.order {
      marks[y] == (shapes_alone[y] + 27 * associating(table, x, y)[..z].sum()).floor_mod(256)
    }

    (left, right) = (look_up(yz, xy), look_up(xy, yz))
    tally(edit marks, left, right, 27)
  }

  walk(table, xy, yx, 101, edit marks, x, false)
  walk(table, yx, xy, 75, edit marks, x, true)
  marks
}

// Takes every element along `next` until they're all back at once, or for `order` steps. Adds a
// hash of the steps at which each is back, or is at its landmark. `salt` is odd.
inline fn walk(
  table: Medium,
  next: Bytes64,
  landmarks: Bytes64,
  salt: u8,
  edit marks: Bytes64,
  _x: Int,
  _is_turned: Bool,
) {
  proved require has_side(next, table, _is_turned, _x)
    and has_side(landmarks, table, not _is_turned, _x)
  claim every y in 0..table.order {
    marks[y] == walk_mark(table, _is_turned, _x, y, salt, (old marks)[y])
  }

  proof vectors.lanes_are_numbered()
  var at = next, weights = [salt; 64], returns = [u8(0); 64]
  for done in 0..table.order {
    invariant walk_size(table, _is_turned, _x, 1)
      == if done < table.order { walk_size(table, _is_turned, _x, done + 1) } else { done }
    invariant every y in 0..table.order {
      at[y] == walked(table, _is_turned, _x, y, done + 1)
        and weights[y] == weight_at(salt, done + 1)
    }

    invariant every y in 0..table.order {
      returns[y] == visits(table, _is_turned, _x, y, y, salt, done)
    }

    marks = bytes_by(k => if at[k] == landmarks[k] { marks[k] +% weights[k] } else { marks[k] })
    returns =
      bytes_by(k => if at[k] == lane_numbers[k] { returns[k] +% weights[k] } else { returns[k] })
    weights = bytes_by(k => weights[k] +% salt)
    prove every y in 0..table.order {
      marks[y] == (old marks)[y] +% visits(table, _is_turned, _x, y, landmarks[y], salt, done + 1)
    }

    prove every y in 0..table.order {
      returns[y] == visits(table, _is_turned, _x, y, y, salt, done + 1)
    }

    are_back = table.are_same(at, lane_numbers)
    prove are_back == are_all_back(table, _is_turned, _x, done + 1)
    if are_back { break }
    at = look_up(next, at)
  }

  marks = vectors.stir(marks, returns)
}

// Splits colors until none splits any further. Colors never merge, so keys that collide can only
// leave a tie for the search to break. Deep rounds also count each element's pairs of factors.
inline fn Study.refine(edit self, table: Medium, is_deep: Bool) -> ProofOnly<Rounds> {
  proved require @has_marks(table, is_deep) and are_colors(listed(@colors, table.order), table)
  claim @progress(table) == refined(table, is_deep, (old self).progress(table), result.count)
  claim @has_ties == has_ties(listed(@colors, table.order)) and @has_marks(table, is_deep)

  spec start = @progress(table)
  spec var count = 0
  loop {
    invariant count >= 0
      and refined(table, is_deep, start, count) == Progress { ..@progress(table), is_stable: false }

    proof {
      unfold round(table, is_deep, refined(table, is_deep, start, count))
    }

    spec wanted = keys_for(table, is_deep, listed(@colors, table.order))
    var keys = @keys(table, is_deep)
    if is_deep { @add_product_keys(table, edit keys) }
    @fingerprint = mix(@fingerprint ^ sum_keys(keys, table.order, proof_only(wanted)))
    next = split(table, @colors, keys, proof_only(wanted))
    spec count += 1
    is_stable = table.are_same(next, @colors)
    prove is_stable == (listed(next, table.order) == listed(@colors, table.order))
    if is_stable { break }
    @colors = next
  }

  @has_ties = find_ties(table, @colors)
  proof_only(Rounds { count })
}

inline fn sum_keys(keys: [u16; 64], order: MediumOrder, _listed_keys: ProofOnly<List<Int>>) -> u64 {
  proved require are_keys(keys, _listed_keys) and _listed_keys.size == order
  claim result == sum_of(_listed_keys)

  var sum: u64 = 0
  for done, key in keys[..order] {
    invariant sum
      == _listed_keys.map(each_key => vectors.spread(each_key))[..done].sum().floor_mod(1 << 64)

    sum +%= vectors.spread_key(key)
  }

  sum
}

inline fn find_ties(table: Medium, colors: Bytes64) -> Bool {
  claim result == has_ties(listed(colors, table.order))

  spec all = listed(colors, table.order)
  var used: Elements = 0
  for done, color in colors[..table.order] {
    invariant every k in 0..64 { (used >> k & 1 == 1) == all[..done].has(k) }

    used |= u64(1) << color
  }

  not table.are_all_elements(used)
}

// Returns a key for each element, which sums up its row and its column by their colors and marks.
inline fn Study.keys(self, table: Medium, is_deep: Bool) -> [u16; 64] {
  spec given = listed(@colors, table.order)
  proved require @has_marks(table, is_deep) and are_colors(given, table)
  claim every y in 0..table.order {
    result[y] == terms(table, is_deep, given, y).sum().floor_mod(65_536)
  }

  colors = copy @colors
  var low = [u16(0); 32], high = [u16(0); 32]
  for x in 0..table.order {
    invariant every y in 0..table.order {
      unzipped(low, high, y)
        == terms(table, is_deep, listed(colors, table.order), y)[..x].sum().floor_mod(65_536)
    }

    (more_low, more_high) = @row_hashes(table, colors, x, is_deep)
    low = add(low, more_low)
    high = add(high, more_high)
  }

  var keys = [u16(0); 64]
  for k in 0..64 {
    keys[k] = if k % 16 < 8 { low[k / 16 * 8 + k % 8] } else { high[k / 16 * 8 + k % 8] }
  }

  keys
}

// Returns what x adds to the keys, in the two halves that zip makes.
inline fn Study.row_hashes(
  self,
  table: Medium,
  colors: Bytes64,
  x: Int,
  _is_deep: Bool,
) -> (Words32, Words32) {
  spec given = listed(colors, table.order)
  proved require 0 <= x < table.order
    and @has_marks(table, _is_deep)
    and are_colors(given, table)
    and colors == @colors
  claim every y in 0..table.order {
    unzipped(result.0, result.1, y) == term(table, _is_deep, given, x, y)
  } by {
    unfold term(table, _is_deep, given, x, y)
  }

  other = color_salts[Int(@colors[x] & 63)]
  prove other == salt_of(colors[x])
  by_row = look_up(colors, table.row(x))
  by_column = look_up(colors, @columns[x])
  prove every y in 0..table.order {
    by_row[y] == colors[table.times(x, y)] and by_column[y] == colors[table.times(y, x)]
  }

  (
    hashes(zip(by_row, @marks[x], 0), zip(@column_marks[x], by_column, 0), other),
    hashes(zip(by_row, @marks[x], 1), zip(@column_marks[x], by_column, 1), other),
  )
}

const color_salts: List<u16> = List.filled_by(64, color => u16.wrap(mix(u64(color))))

// Hashes what x * y and y * x look like, together with the color of x. One has its marks in
// the high byte and the other in the low, since equal marks in one byte could cancel out.
inline fn hashes(by_row: Words32, by_column: Words32, other: u16) -> Words32 {
  claim every k in 0..32 { result[k] == hash_of(by_row[k], by_column[k], other) }

  scramble(words_by(k => (by_row[k] ^ other) +% by_column[k] *% 0x5bd1), 0x9e3b)
}

// Adds to each element's key the colors of the pairs whose product it is.
inline fn Study.add_product_keys(self, table: Medium, edit keys: [u16; 64]) {
  spec given = listed(@colors, table.order)
  proved require are_colors(given, table)
  claim every z in 0..table.order {
    keys[z] == ((old keys)[z] + rows_of_pairs(table, given, z).sum()).floor_mod(65_536)
  }

  spec colors = listed(@colors, table.order)
  var salts = [u16(0); 64]
  for y in 0..table.order { salts[y] = color_salts[Int(@colors[y] & 63)] }
  prove every y in 0..table.order { salts[y] == salt_of(colors[y]) }

  for x in 0..table.order {
    invariant every z in 0..table.order {
      keys[z] == ((old keys)[z] + rows_of_pairs(table, colors, z)[..x].sum()).floor_mod(65_536)
    }

    left = salts[x].rotate_left(8) | 1
    spec before = keys
    for y, product in table.cells[x * table.order..][..table.order] {
      invariant every z in 0..table.order {
        keys[z] == (before[z] + pairs(table, colors, x, z)[..y].sum()).floor_mod(65_536)
      }

      prove product == table.times(x, y) and left *% salts[y] == pair_hash(colors[x], colors[y])

      keys[Int(product & 63)] +%= left *% salts[y]
    }
  }
}

inline fn split(
  table: Medium,
  colors: Bytes64,
  keys: [u16; 64],
  _listed_keys: ProofOnly<List<Int>>,
) -> Bytes64 {
  proved require are_colors(listed(colors, table.order), table)
    and are_keys(keys, _listed_keys)
    and _listed_keys.size == table.order
  claim listed(result, table.order)
    == colors_by(ranks_of(listed(colors, table.order), _listed_keys))

  spec all = ranks_of(listed(colors, table.order), _listed_keys)
  var ranks = [u16(0); 64], counts = [u16(0); 64]
  for k in 0..64 { ranks[k] = u16(colors[k]) <<% 10 | keys[k] >> 6 }
  prove every x in 0..table.order { ranks[x] == all[x] }
  for done, rank in ranks[..table.order] {
    invariant every x in 0..table.order {
      counts[x] <= done and counts[x] == lower_than(all, all[x])[..done].sum()
    }

    count_lower(edit counts, rank, ranks)
  }

  bytes_by(k => u8.wrap(counts[k]))
}

inline fn count_lower(edit counts: [u16; 64], rank: u16, ranks: [u16; 64]) {
  claim every k in 0..64 { counts[k] == (old counts)[k] +% u16(rank < ranks[k]) }

  for k in 0..64 { counts[k] +%= u16(rank < ranks[k]) }
}
