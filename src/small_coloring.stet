// Colors small tables as coloring.stet does large ones, with a whole table in each instruction.
//
// Tables take different numbers of rounds, which a branch would mispredict. So each round is run on
// a block of tables, and keeps a list of those that need another.
part proofs/small_coloring

import masks
import cpu/simd512
import ./coloring { mix }
import ./small { PerElement, Small, by_column, by_row, name, times }
import ./spec/relabeling { Rounds, colors_by, is_relabeling, keeps_sum, lower_than, moves }
import ./vectors {
  Bytes64, Words32, add, bytes_by, look_up, scramble, tally, transposed, words_by, zip,
}

// An element's color is the number of elements whose colors come before it. Each padding element is
// its own color.
pub data SmallColoring { colors: PerElement, fingerprint: u64 }

// Whether every element has its own color, in which case they add up to 0 + 1 + … + 7.
pub inline fn is_discrete(colors: PerElement) -> Bool {
  claim if are_colors(listed(colors)) { result == has_no_ties(listed(colors)) }

  proof adds_bytes(colors)
  (colors *% 0x0101_0101_0101_0101) >> 56 == 28
}

const block_size = 256

// Relabeling a table moves its colors along, and never changes its fingerprint.
pub proof fn relabeling_keeps_fingerprint(
  from: Small,
  names: PerElement,
  to: Small,
  before: SmallColoring,
  after: SmallColoring,
) {
  require small.renames(from, names, to.table()),
    is_coloring_of(from, before),
    is_coloring_of(to, after)
  claim before.fingerprint == after.fingerprint
    and moves(listed(names), listed(before.colors), listed(after.colors))

  renaming_relabels(from, names, to)
  prove every rounds: Rounds {
    every other: Rounds {
      if is_coloring_after(from, before, rounds.count)
          and is_coloring_after(to, after, other.count) {
        before.fingerprint == after.fingerprint
          and moves(listed(names), listed(before.colors), listed(after.colors))
      }
    }
  } by {
    moves_coloring(listed(names), from, to, before, after, rounds, other)
  }
}

pub simd fn color_all(all: [Small]) -> List<SmallColoring> {
  claim result.size == all.size and every i, table in all { is_coloring_of(table, result[i]) }

  simd512.enable()
  var colorings = List<SmallColoring>()
  colorings.reserve(all.size)
  var marks = [[u8(0); 64]; block_size], colors = [u64(0); block_size], tied = [u8(0); block_size]
  while colorings.size < all.size {
    invariant colorings.size <= all.size
      and every i, coloring in colorings { is_coloring_of(all[i], coloring) }

    block = all[colorings.size..].first_items(block_size)
    rounds = color_block(block, edit marks, edit colors, edit tied)
    spec start = colorings.size
    for i, table in block {
      invariant colorings.size == start + i
        and every done, coloring in colorings { is_coloring_of(all[done], coloring) }

      keys = keys_of(table.cells, marks[i], colors[i], proof_only(is_deep(table)))
      coloring = SmallColoring {
        colors: colors[i],
        fingerprint: hash(
          keys,
          table.order,
          proof_only(keys_for(table.cells, is_deep(table), listed(colors[i]))),
        ),
      }

      proof is_coloring(table, coloring, rounds)
      colorings.push(coloring)
    }
  }

  colorings
}

// Runs rounds until no table needs another, and returns how many deep ones that took.
inline fn color_block(
  block: [Small],
  edit marks: [Bytes64; block_size],
  edit colors: [PerElement; block_size],
  edit tied: [u8; block_size],
) -> ProofOnly<Rounds> {
  proved require block.size <= block_size
  claim has_had_rounds(block, colors, [], result.count)
  claim every i, table in block { are_marks(marks[i], table.cells, is_deep(table)) }

  for i, table in block {
    marks[i] = shapes(table.cells)
    colors[i] = start_colors(table.order)
    tied[i] = u8(i)
  }

  // Most tables have no ties after one round, and never need their deep marks.
  spec (start, everyone) = (colors, tied[..block.size])
  var count = split_each(block, marks, edit colors, edit tied[..block.size], true)
  proof ends_first_round(block, start, everyone, colors, tied[..count])
  for done, i in tied[..count] {
    invariant every k, table in block { are_marks(marks[k], table.cells, lists(tied[..done], k)) }

    marks[i] = deep_marks(block[i].cells, marks[i])
  }

  spec var rounds = 0
  while count > 0 {
    invariant 0 <= count <= block_size and has_had_rounds(block, colors, tied[..count], rounds)

    spec (before, were_tied) = (colors, tied[..count])
    count = split_each(block, marks, edit colors, edit tied[..count], false)
    proof ends_deep_round(block, before, were_tied, colors, tied[..count], rounds)
    spec rounds += 1
  }

  proof_only(Rounds { count: rounds })
}

inline fn start_colors(order: small.SmallOrder) -> PerElement {
  claim listed(result) == first_colors(order)

  small.identity & small.padding_bytes(order)
}

// Runs one round on each of the `tied` tables. Moves those that need another to the front of that
// list, and counts them. The first round has no deep marks, and keeps stable tables too.
inline fn split_each(
  block: [Small],
  marks: [Bytes64; block_size],
  edit colors: [PerElement; block_size],
  edit tied: [u8],
  is_first: Bool,
) -> Int {
  proved require block.size <= block_size and lists_some(tied, block.size)
  proved require every i in tied {
    are_marks(marks[i], block[i].cells, not is_first) and are_colors(listed(colors[i]))
  }

  claim 0 <= result <= tied.size
    and is_round(block, old colors, old tied, colors, tied[..result], is_first)

  var kept = 0
  for at in 0..tied.size {
    invariant 0 <= kept <= at and every k in at..tied.size { tied[k] == (old tied)[k] }
    invariant is_round(block, old colors, (old tied)[..at], colors, tied[..kept], is_first)

    i = tied[at]
    spec (before, kept_before) = (colors, tied[..kept])
    proof is_untouched(block, old colors, old tied, at, colors, kept_before, is_first)
    next = next_colors(block[i], marks[i], colors[i], not is_first)
    tied[kept] = i
    proof keeps_lists_apart(next, colors[i])
    kept += Int((is_first | (next != colors[i])) & (not is_discrete(next)))
    colors[i] = next
  }

  kept
}

inline fn next_colors(
  table: Small,
  marks: Bytes64,
  colors: PerElement,
  _is_deep: Bool,
) -> PerElement {
  proved require are_marks(marks, table.cells, _is_deep) and are_colors(listed(colors))
  claim listed(result) == round(table.cells, _is_deep, listed(colors))

  keys = keys_of(table.cells, marks, colors, proof_only(_is_deep))
  split(colors, keys, proof_only(keys_for(table.cells, _is_deep, listed(colors))))
}

// Returns a bit for each coincidence that x * y could have.
inline fn shapes(cells: Bytes64) -> Bytes64 {
  proved require has_elements(cells)
  claim are_marks(result, cells, false)

  x = by_row(small.identity)
  y = by_column(small.identity)
  proof names_itself()
  xx = bytes_by(k => cells[k / 8 * 9])
  var marks = bytes_by(k => u8(k / 8 == k % 8))
  tally(edit marks, cells, x, 2)
  tally(edit marks, cells, y, 4)
  tally(edit marks, cells, transposed(cells), 8)
  tally(edit marks, cells, xx, 16)
  tally(edit marks, cells, transposed(xx), 32)
  tally(edit marks, xx, y, 64)
  tally(edit marks, times(cells, x, cells), y, 128)
  prove every k in 0..64 { marks[k] == mark(cells, false, k / 8, k % 8) } by {
    prove marks[k] == shape(cells, k / 8, k % 8)
  }

  marks
}

// Adds a hash of how many elements z meet each of a few equations with x and y.
inline fn deep_marks(cells: Bytes64, shapes_alone: Bytes64) -> Bytes64 {
  proved require has_elements(cells) and are_marks(shapes_alone, cells, false)
  claim are_marks(result, cells, true)

  var marks = shapes_alone
  for z in 0..8 {
    invariant every k in 0..64 {
      marks[k] == (shapes_alone[k] + weights(cells, k / 8, k % 8)[..z].sum()).floor_mod(256)
    }

    add_weights(edit marks, cells, u8(z))
  }

  marks
}

inline fn add_weights(edit marks: Bytes64, cells: Bytes64, element: u8) {
  proved require has_elements(cells) and element < 8
  claim every k in 0..64 {
    marks[k] == ((old marks)[k] + weight(cells, k / 8, k % 8, element)) % 256
  }

  x = by_row(small.identity)
  y = by_column(small.identity)
  z = [element; 64]
  x_yz = times(cells, x, times(cells, y, z))
  tally(edit marks, times(cells, cells, z), x_yz, 27)
  tally(edit marks, x_yz, z, 101)
  tally(edit marks, times(cells, x, z), y, 47)
  tally(edit marks, times(cells, z, x), y, 183)
}

// Returns a key for each element, which sums up its row and its column by their colors and marks.
// The 8 keys are repeated to fill the vector.
inline fn keys_of(
  cells: Bytes64,
  marks: Bytes64,
  colors: PerElement,
  _is_deep: ProofOnly<Bool>,
) -> Words32 {
  proved require has_elements(cells)
    and are_marks(marks, cells, _is_deep)
    and are_colors(listed(colors))
  claim are_keys(result, keys_for(cells, _is_deep, listed(colors)))

  products = look_up(by_column(colors), cells)
  proof shifts_bytes(colors)
  others = by_row(colors << 3)
  by_columns = column_hashes(others, products, marks, 0x9e3b)
  (turned_products, turned_marks) = (transposed(products), transposed(marks))
  by_rows = column_hashes(others, turned_products, turned_marks, 0x5bd1)
  sums = add(by_columns, by_rows)
  prove every k in 0..64 {
    lane_hash(others, products, marks, 0x9e3b, k)
        + lane_hash(others, turned_products, turned_marks, 0x5bd1, k)
      == term(cells, _is_deep, listed(colors), k / 8, k % 8)
  } by {
    prove others[k] == 8 * listed(colors)[k / 8]
    prove turned_products[k] == listed(colors)[product(cells, k % 8, k / 8)]
    prove turned_marks[k] == mark(cells, _is_deep, k % 8, k / 8)
  }

  prove every k in 0..32 {
    sums[k]
      == (
        term(cells, _is_deep, listed(colors), k / 8 * 2, k % 8)
          + term(cells, _is_deep, listed(colors), k / 8 * 2 + 1, k % 8)
      ) % 65_536
  }

  keys = add_quarters(sums)
  prove every k in 0..32 { keys[k] == keys_for(cells, _is_deep, listed(colors))[k % 8] } by {
    sums_eight(terms(cells, _is_deep, listed(colors), k % 8))
  }

  keys
}

inline fn add_quarters(sums: Words32) -> Words32 {
  claim every k in 0..32 {
    result[k] == (Int(sums[k % 8]) + sums[8 + k % 8] + sums[16 + k % 8] + sums[24 + k % 8]) % 65_536
  }

  halves = add(sums, words_by(k => sums[k ^ 16]))
  add(halves, words_by(k => halves[k ^ 8]))
}

// Each 8 words are the sum of the hashes of two rows.
inline fn column_hashes(others: Bytes64, products: Bytes64, marks: Bytes64, salt: u16) -> Words32 {
  proved require every k in 0..64 { others[k] < 64 and others[k] % 8 == 0 and products[k] < 8 }
  claim every k in 0..32 {
    result[k]
      == (
        lane_hash(others, products, marks, salt, k / 8 * 16 + k % 8)
          + lane_hash(others, products, marks, salt, k / 8 * 16 + 8 + k % 8)
      ) % 65_536
  }

  colors = bytes_by(k => others[k] | products[k])
  prove every k in 0..64 { colors[k] == others[k] + products[k] }
  add(scramble(zip(colors, marks, 0), salt), scramble(zip(colors, marks, 1), salt))
}

// Splits each color among its elements' different keys. Colors never merge, so keys that collide
// can only leave a tie.
inline fn split(
  colors: PerElement,
  keys: Words32,
  _listed_keys: ProofOnly<List<Int>>,
) -> PerElement {
  proved require are_colors(listed(colors)) and are_keys(keys, _listed_keys)
  claim listed(result) == colors_by(ranks_of(listed(colors), _listed_keys))

  spec all = ranks_of(listed(colors), _listed_keys)
  proof shifts_bytes(colors)
  old_colors = zip([0; 64], by_column(colors << 5), 0)
  prove every k in 0..32 { old_colors[k] == 8192 * Int(name(colors, k % 8)) }
  ranks = words_by(k => old_colors[k] | keys[k] >> 3)
  prove every k in 0..32 { ranks[k] == all[k % 8] }
  first_four = words_by(k => ranks[k / 8])
  last_four = words_by(k => ranks[4 + k / 8])
  low = masks.bitmask_x32(k => ranks[k] < first_four[k])
  high = masks.bitmask_x32(k => ranks[k] < last_four[k])
  is_lower = u64(low) | u64(high) << 32
  prove every k in 0..32 {
    is_lower >> k & 1 == u64(low) >> k & 1 and is_lower >> (k + 32) & 1 == u64(high) >> k & 1
  } by bits

  prove every k in 0..64 { is_lower >> k & 1 == Int(all[k % 8] < all[k / 8]) } by {
    if k >= 32 { prove is_lower >> k & 1 == u64(high) >> (k - 32) & 1 }
  }

  counts = count_in_bytes(is_lower)
  proof counts_lower(is_lower, counts, all)
  counts
}

// Counts the ones in each byte.
pub inline fn count_in_bytes(bits: u64) -> PerElement {
  claim every x in 0..8 { name(result, x) == ones_in_byte(bits, x) }

  twos = bits -% (bits >> 1 & 0x5555_5555_5555_5555)
  fours = (twos & 0x3333_3333_3333_3333) + (twos >> 2 & 0x3333_3333_3333_3333)
  (fours + (fours >> 4)) & 0x0f0f_0f0f_0f0f_0f0f
}

// A sum ignores the order of the keys.
inline fn hash(keys: Words32, order: u8, _listed_keys: ProofOnly<List<Int>>) -> u64 {
  proved require are_keys(keys, _listed_keys)
  claim result == fingerprint_of(_listed_keys, order)

  var sum = u64(order)
  for k in 0..8 {
    invariant sum
      == (order + _listed_keys.map(key => vectors.spread(key))[..k].sum()).floor_mod(1 << 64)

    sum +%= vectors.spread_key(keys[k])
  }

  mix(sum)
}
