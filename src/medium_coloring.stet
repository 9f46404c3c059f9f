// Colors medium tables as coloring.stet does large ones, with a whole row in each instruction. All
// sums run down the lanes, so the lanes past a table's order never affect the others.
import cpu/simd512
import ./coloring { mix }
import ./medium { Elements, Medium, MediumOrder }
import ./vectors {
  Bytes64, Words32, add, bytes_by, lane_numbers, look_up, scramble, tally, words_by, zip,
}

type Square = [Bytes64; 64]

// All that coloring finds out about a table. It's large, so one is used for table after table.
pub type Study {
  pub readonly columns: Square = [[0; 64]; 64],

  // Facts about each pair of elements that no relabeling changes, by row and by column.
  pub readonly marks: Square = [[0; 64]; 64],
  pub readonly column_marks: Square = [[0; 64]; 64],

  // An element's color is the number of elements whose colors come before it.
  pub readonly colors: Bytes64 = [0; 64],
  pub readonly has_ties: Bool = false,
  pub readonly fingerprint: u64 = 0,
}

pub fn Study.new() -> Study { Study {} }

pub simd fn Study.color(edit self, table: Medium) {
  simd512.enable()
  @find_columns(table)
  var squares = [u8(0); 64]
  for x in 0..table.order { squares[x] = table.product(u8(x), u8(x)) }
  @mark_shapes(table, squares)
  @colors = first_colors(table.order, squares)
  @fingerprint = u64(table.order)
  @refine(table, false)

  // Deep marks take cubic time, and say nothing about a group that its shapes haven't.
  if @has_ties and not table.is_group(@columns) {
    @mark_deeply(table)
    @refine(table, true)
  }
}

// The marks come next, so their room is free for the rows until then.
inline fn Study.find_columns(edit self, table: Medium) {
  claim table.has_columns(@columns)

  for x in 0..table.order {
    invariant every done in 0..x {
      every y in 0..table.order { @marks[done][y] == table.times(done, y) }
    }

    @marks[x] = table.row(x)
  }

  transpose(table.order, @marks, edit @columns)
}

inline fn transpose(order: MediumOrder, rows: Square, edit columns: Square) {
  claim every y in 0..order {
    every x in 0..order { columns[y][x] == rows[x][y] }
  }

  // Each 8 by 8 block is first gathered into a vector, which is put with those in its columns.
  var eight = [[u8(0); 64]; 8]
  for band in 0..order.ceil_div(8) {
    invariant every x in 0..min(8 * band, order) {
      every y in 0..64 { columns[y / 8 * 8 + x / 8][x % 8 * 8 + y % 8] == rows[x][y] }
    }

    for i in 0..8 { eight[i] = rows[min(8 * band + i, order - 1)] }
    prove every i in 0..8 { eight[i] == rows[min(8 * band + i, order - 1)] }
    vectors.transpose_runs(edit eight)
    spec before = columns
    for i in 0..8 { columns[8 * i + band] = eight[i] }
    prove every k in 0..64 {
      columns[k] == if k % 8 == band { eight[k / 8] } else { before[k] }
    }
  }

  spec blocks = columns
  for band in 0..order.ceil_div(8) {
    invariant every k in 8 * band..64 { columns[k] == blocks[k] }
    invariant every y in 0..min(8 * band, 64) {
      every x in 0..order { columns[y][x] == rows[x][y] }
    }

    for i in 0..8 { eight[i] = vectors.transposed(columns[8 * band + i]) }
    prove every i in 0..8 {
      every k in 0..64 { eight[i][k] == blocks[8 * band + i][k % 8 * 8 + k / 8] }
    }

    vectors.transpose_runs(edit eight)
    prove every i in 0..8 {
      every x in 0..order { eight[i][x] == rows[x][8 * band + i] }
    } by {
      prove eight[i][x] == blocks[8 * band + x / 8][x % 8 * 8 + i]
      prove blocks[(8 * band + i) / 8 * 8 + x / 8][x % 8 * 8 + (8 * band + i) % 8]
        == rows[x][8 * band + i]
    }

    for i in 0..8 { columns[8 * band + i] = eight[i] }
  }
}

// Squaring an element again and again shows much about its order, which would take many rounds.
inline fn first_colors(order: Int, squares: Bytes64) -> Bytes64 {
  var sums = [u8(0); 64], power = squares
  for _ in 0..order {
    next = look_up(squares, power)
    tally(edit sums, power, lane_numbers, 11)
    tally(edit sums, power, next, 1)
    power = next
  }

  bytes_by(k => sums[k] & 63)
}

inline fn Study.mark_shapes(edit self, table: Medium, squares: Bytes64) {
  for x in 0..table.order {
    @marks[x] = shapes(u8(x), table.row(x), @columns[x], squares)
    @column_marks[x] = shapes(u8(x), @columns[x], table.row(x), squares)
  }
}

// Returns a bit for each coincidence that an element x could have with each y.
inline fn shapes(element: u8, xy: Bytes64, yx: Bytes64, yy: Bytes64) -> Bytes64 {
  x = [element; 64]
  xx = [yy[element]; 64]
  var marks = [u8(0); 64]
  tally(edit marks, x, lane_numbers, 1)
  tally(edit marks, xy, x, 2)
  tally(edit marks, xy, lane_numbers, 4)
  tally(edit marks, xy, yx, 8)
  tally(edit marks, xy, yy, 16)
  tally(edit marks, xx, lane_numbers, 32)
  tally(edit marks, xx, yy, 64)
  marks
}

// Adds a hash of how many z have (x * y) * z == x * (y * z), and of where y goes as it's multiplied
// by x again and again on either side.
inline fn Study.mark_deeply(edit self, table: Medium) {
  for x in 0..table.order {
    xy = table.row(x)
    yx = copy @columns[x]
    var marks = copy @marks[x]
    for yz in @columns[..table.order] { tally(edit marks, look_up(yz, xy), look_up(xy, yz), 27) }
    walk(table, xy, yx, 101, edit marks)
    walk(table, yx, xy, 75, edit marks)
    @marks[x] = marks
  }

  transpose(table.order, @marks, edit @column_marks)
}

// Takes every element along `next` until they're all back at once, or for `order` steps. Adds a
// hash of the steps at which each is back, or is at its landmark. `salt` is odd.
inline fn walk(table: Medium, next: Bytes64, landmarks: Bytes64, salt: u8, edit marks: Bytes64) {
  var at = next, weights = [salt; 64], returns = [u8(0); 64]
  for _ in 0..table.order {
    for k in 0..64 {
      marks[k] = if at[k] == landmarks[k] { marks[k] +% weights[k] } else { marks[k] }
      returns[k] = if at[k] == lane_numbers[k] { returns[k] +% weights[k] } else { returns[k] }
      weights[k] +%= salt
    }

    if table.are_same(at, lane_numbers) { break }
    at = look_up(next, at)
  }

  marks = vectors.stir(marks, returns)
}

// Splits colors until none splits any further. Colors never merge, so keys that collide can only
// leave a tie for the search to break.
inline fn Study.refine(edit self, table: Medium, counts_products: Bool) {
  loop {
    var keys = @keys(table)
    if counts_products { @add_product_keys(table, edit keys) }
    var sum: u64 = 0
    for key in keys[..table.order] {
      product = u64(key) *% 0x9e37_79b9_7f4a_7c15
      sum +%= product ^ product >> 29
    }

    @fingerprint = mix(@fingerprint ^ sum)
    next = split(table.order, @colors, keys)
    if table.are_same(next, @colors) { break }
    @colors = next
  }

  var used: Elements = 0
  for color in @colors[..table.order] { used |= u64(1) << color }
  @has_ties = used != table.elements()
}

// Returns a key for each element, which sums up its row and its column by their colors and marks.
inline fn Study.keys(self, table: Medium) -> [u16; 64] {
  colors = copy @colors
  var low = [u16(0); 32], high = [u16(0); 32]
  for x in 0..table.order {
    other = color_salts[Int(@colors[x] & 63)]
    by_row = look_up(colors, table.row(x))
    by_column = look_up(colors, @columns[x])
    low = add(low, hashes(zip(by_row, @marks[x], 0), zip(@column_marks[x], by_column, 0), other))
    high = add(high, hashes(zip(by_row, @marks[x], 1), zip(@column_marks[x], by_column, 1), other))
  }

  var keys = [u16(0); 64]
  for k in 0..64 {
    keys[k] = if k % 16 < 8 { low[k / 16 * 8 + k % 8] } else { high[k / 16 * 8 + k % 8] }
  }

  keys
}

const color_salts: List<u16> = List.filled_by(64, color => u16.wrap(mix(u64(color))))

// Hashes what x * y and y * x look like, together with the color of x. One has its marks in
// the high byte and the other in the low, since equal marks in one byte could cancel out.
inline fn hashes(by_row: Words32, by_column: Words32, other: u16) -> Words32 {
  scramble(words_by(k => (by_row[k] ^ other) +% by_column[k] *% 0x5bd1), 0x9e3b)
}

// Adds to each element's key the colors of the pairs whose product it is.
inline fn Study.add_product_keys(self, table: Medium, edit keys: [u16; 64]) {
  var salts = [u16(0); 64]
  for y in 0..table.order { salts[y] = color_salts[Int(@colors[y] & 63)] }
  for x in 0..table.order {
    left = salts[x].rotate_left(8) | 1
    for y, z in table.cells[x * table.order..][..table.order] {
      keys[Int(z & 63)] +%= left *% salts[y]
    }
  }
}

inline fn split(order: Int, colors: Bytes64, keys: [u16; 64]) -> Bytes64 {
  var ranks = [u16(0); 64], counts = [u16(0); 64]
  for k in 0..64 { ranks[k] = u16(colors[k]) <<% 10 | keys[k] >> 6 }
  for rank in ranks[..order] {
    for k in 0..64 { counts[k] +%= u16(rank < ranks[k]) }
  }

  bytes_by(k => u8.wrap(counts[k]))
}
