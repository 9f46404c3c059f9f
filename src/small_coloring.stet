// Colors small tables as coloring.stet does large ones, with a whole table in each instruction.
//
// Tables take different numbers of rounds, which a branch would mispredict. So each round is run on
// a block of tables, and keeps a list of those that need another.
import masks
import cpu/simd512
import ./coloring { mix }
import ./small { PerElement, Small, by_column, by_row, times }
import ./vectors {
  Bytes64, Words32, add, bytes_by, look_up, scramble, tally, transposed, words_by, zip,
}

// An element's color is the number of elements whose colors come before it. Each padding element is
// its own color.
pub data SmallColoring { colors: PerElement, fingerprint: u64 }

// Whether every element has its own color, in which case they add up to 0 + 1 + … + 7.
pub inline fn is_discrete(colors: PerElement) -> Bool {
  (colors *% 0x0101_0101_0101_0101) >> 56 == 28
}

const block_size = 256

pub simd fn color_all(all: [Small]) -> List<SmallColoring> {
  simd512.enable()
  var colorings = List<SmallColoring>()
  colorings.reserve(all.size)
  var marks = [[u8(0); 64]; block_size], colors = [u64(0); block_size], tied = [u8(0); block_size]
  for start in 0..all.size by block_size {
    block = all[start..].first_items(block_size)
    for i, table in block {
      marks[i] = shapes(table.cells)
      colors[i] = small.identity & small.padding_bytes(table.order)
      tied[i] = u8(i)
    }

    // Most tables have no ties after one round, and never need their deep marks.
    var count = split_each(block, marks, edit colors, edit tied[..block.size], true)
    for i in tied[..count] { marks[i] = deep_marks(block[i].cells, marks[i]) }
    while count > 0 {
      count = split_each(block, marks, edit colors, edit tied[..count], false)
    }

    for i, table in block {
      keys = keys_of(table.cells, marks[i], colors[i])
      colorings.push(SmallColoring { colors: colors[i], fingerprint: hash(keys, table.order) })
    }
  }

  colorings
}

// Runs one round on each of the `tied` tables. Moves those that need another to the front of that
// list, and counts them.
inline fn split_each(
  block: [Small],
  marks: [Bytes64; block_size],
  edit colors: [PerElement; block_size],
  edit tied: [u8],
  keeps_stable: Bool,
) -> Int {
  var kept = 0
  for at in 0..tied.size {
    i = tied[at]
    next = split(colors[i], keys_of(block[i].cells, marks[i], colors[i]))
    tied[kept] = i
    kept += Int((keeps_stable | (next != colors[i])) & (not is_discrete(next)))
    colors[i] = next
  }

  kept
}

// Returns a bit for each coincidence that x * y could have.
inline fn shapes(cells: Bytes64) -> Bytes64 {
  x = by_row(small.identity)
  y = by_column(small.identity)
  xx = bytes_by(k => cells[k / 8 * 9])
  var marks = bytes_by(k => u8(k / 8 == k % 8))
  tally(edit marks, cells, x, 2)
  tally(edit marks, cells, y, 4)
  tally(edit marks, cells, transposed(cells), 8)
  tally(edit marks, cells, xx, 16)
  tally(edit marks, cells, transposed(xx), 32)
  tally(edit marks, xx, y, 64)
  tally(edit marks, times(cells, x, cells), y, 128)
  marks
}

// Adds a hash of how many elements z meet each of a few equations with x and y.
inline fn deep_marks(cells: Bytes64, shape: Bytes64) -> Bytes64 {
  x = by_row(small.identity)
  y = by_column(small.identity)
  var marks = shape
  for element in 0..8 {
    z = [u8(element); 64]
    x_yz = times(cells, x, times(cells, y, z))
    tally(edit marks, times(cells, cells, z), x_yz, 27)
    tally(edit marks, x_yz, z, 101)
    tally(edit marks, times(cells, x, z), y, 47)
    tally(edit marks, times(cells, z, x), y, 183)
  }

  marks
}

// Returns a key for each element, which sums up its row and its column by their colors and marks.
// The 8 keys are repeated to fill the vector.
inline fn keys_of(cells: Bytes64, marks: Bytes64, colors: PerElement) -> Words32 {
  products = look_up(by_column(colors), cells)
  others = by_row(colors << 3)
  sums = add(
    column_hashes(others, products, marks, 0x9e3b),
    column_hashes(others, transposed(products), transposed(marks), 0x5bd1),
  )

  halves = add(sums, words_by(k => sums[k ^ 16]))
  add(halves, words_by(k => halves[k ^ 8]))
}

// Each 8 words are the sum of the hashes of two rows.
inline fn column_hashes(others: Bytes64, products: Bytes64, marks: Bytes64, salt: u16) -> Words32 {
  colors = bytes_by(k => others[k] | products[k])
  add(scramble(zip(colors, marks, 0), salt), scramble(zip(colors, marks, 1), salt))
}

// Splits each color among its elements' different keys. Colors never merge, so keys that collide
// can only leave a tie.
inline fn split(colors: PerElement, keys: Words32) -> PerElement {
  old_colors = zip([0; 64], by_column(colors << 5), 0)
  ranks = words_by(k => old_colors[k] | keys[k] >> 3)
  first_four = words_by(k => ranks[k / 8])
  last_four = words_by(k => ranks[4 + k / 8])
  count_in_bytes(
    u64(masks.bitmask_x32(k => ranks[k] < first_four[k]))
      | u64(masks.bitmask_x32(k => ranks[k] < last_four[k])) << 32
  )
}

// Counts the ones in each byte.
pub inline fn count_in_bytes(bits: u64) -> PerElement {
  twos = bits -% (bits >> 1 & 0x5555_5555_5555_5555)
  fours = (twos & 0x3333_3333_3333_3333) + (twos >> 2 & 0x3333_3333_3333_3333)
  (fours + (fours >> 4)) & 0x0f0f_0f0f_0f0f_0f0f
}

// A sum ignores the order of the keys.
inline fn hash(keys: Words32, order: u8) -> u64 {
  var sum = u64(order)
  for k in 0..8 {
    product = u64(keys[k]) *% 0x9e37_79b9_7f4a_7c15
    sum +%= product ^ product >> 29
  }

  mix(sum)
}
