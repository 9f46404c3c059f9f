// Tables of up to 64 elements, each of whose rows fits in one vector.
part proofs/groups

import masks
import ./spec/relabeling
import ./tables { Element, Table, turns_into }
import ./vectors { Bytes64, bytes_by, lane_numbers, look_up, matches }

pub const max_order = 64
pub type MediumOrder = Int where 1 <= it <= max_order

// The products are stored a row at a time. Zeros follow them, so that the last row can be loaded.
pub type Medium { pub readonly order: MediumOrder, pub readonly cells: List<u8> }
  where cells.size == order * order + 64
  claim tables.has_table(@cells, @order, @order)

// A set of elements has a bit for each.
pub type Elements = u64

pub inline fn Medium.new(order: MediumOrder, take cells: List<u8>) -> Medium {
  proved require tables.has_table(cells, order, order)
  claim result.order == order and result.cells == cells

  Medium { order, cells }
}

// The table that this stands for.
pub spec fn Medium.table(self) -> Table { tables.unpacked(@cells, @order, @order) }

pub fn Medium.of(table: Table) -> Medium {
  require table.order <= max_order
  claim result.table() == table

  Medium.new(table.order, table.products.map(z => u8(z)) + List.filled(64, u8(0)))
}

pub fn Medium.widen(self) -> Table {
  claim result == @table()

  Table { order: @order, products: @cells[..@order * @order].map(z => Element(z)) }
}

pub inline fn Medium.elements(self) -> Elements { u64.max_value() >> (64 - @order) }

// Returns x times each element. The lanes from `order` on mean nothing.
pub inline fn Medium.row(self, x: Int) -> Bytes64 {
  claim every k in 0..64 { result[k] == @cells[x * @order + k] }
  claim if 0 <= x < @order {
    every y in 0..@order { result[y] == @times(x, y) }
  }

  vectors.load(@cells, x * @order)
}

pub inline fn Medium.product(self, x: u8, y: u8) -> u8 { @cells[Int(x) * @order + y] }

// Whether two rows are the same for every element.
pub inline fn Medium.are_same(self, a: Bytes64, b: Bytes64) -> Bool {
  claim result == every k in 0..64 { k >= @order or a[k] == b[k] }

  ~matches(a, b) & @elements() == 0
}

// The renaming that the first `order` lanes stand for.
pub spec fn renaming(names: Bytes64, order: MediumOrder) -> [Element] {
  claim result.size == order and every x in 0..order { result[x] == names[x] }

  range_list(0, order).map(x => Element(names[x]))
}

spec fn keeps_rows(from: Medium, names: Bytes64, to: Medium) -> Bool {
  n = from.order
  to.order == n
    and (every x in 0..n { names[x] < n })
    and (every x in 0..n {
      every y in 0..x { names[x] != names[y] }
    })
    and every x in 0..n { keeps_row(from, names, to, x) }
}

spec fn keeps_row(from: Medium, names: Bytes64, to: Medium, x: Int) -> Bool {
  n = from.order
  0 <= x < n and to.order == n and names[x] < n and every y in 0..n {
    names[y] < n and names[from.cells[x * n + y]] == to.cells[names[x] * n + names[y]]
  }
}

// Every renaming that the search proposes has to get past this, so no hash can merge two classes.
pub inline fn is_renaming(from: Medium, names: Bytes64, to: Medium) -> Bool {
  claim result == turns_into(from.table(), renaming(names, from.order), to.table())

  proof lanes_agree_with_textbook(from, names, to)
  check_rows(from, names, to)
}

inline fn check_rows(from: Medium, names: Bytes64, to: Medium) -> Bool {
  claim result == keeps_rows(from, names, to)

  spec n = from.order
  if from.order != to.order { return false }
  var is_used = [false; 64]
  for x in 0..from.order {
    // The names so far are all different, and their rows agree.
    invariant every k in 0..64 {
      is_used[k] == any done in 0..x { names[done] == k }
    }

    invariant every done in 0..x {
      names[done] < n and every y in 0..n {
        (y >= done or names[y] != names[done])
          and (names[y] >= n or names[from.times(done, y)] == to.times(names[done], names[y]))
      }
    }

    if names[x] >= to.order or is_used[names[x]] { return false }
    is_used[names[x]] = true
    renamed = look_up(names, from.row(x))
    if not from.are_same(renamed, look_up(to.row(names[x]), names)) { return false }
  }

  true
}

proof fn lanes_agree_with_textbook(from: Medium, names: Bytes64, to: Medium) {
  claim keeps_rows(from, names, to)
    == turns_into(from.table(), renaming(names, from.order), to.table())
}

// A finite table is a group if it has an identity, is associative and allows canceling.
pub spec fn Medium.has_group_laws(self) -> Bool {
  (any one in 0..@order { @is_identity(one) }) and every g in 0..@order { @is_regular(g) }
}

// This is Light's test: it's enough that each of some generators associates with every pair. One
// that does so and has an inverse has a finite order, so each element that they take to the
// identity is a product of them.
pub inline fn Medium.is_group(self, columns: [Bytes64; 64]) -> Bool {
  proved require @has_columns(columns)
  claim result == @has_group_laws()

  proof vectors.lanes_are_numbered()
  one = @first_lane(@row(0), 0)
  proof group_passes(self, one)
  if one >= @order { return false }
  is_one = @are_same(@row(one), lane_numbers) and @are_same(columns[one], lane_numbers)
  prove is_one == @is_identity(one)
  if not is_one { return false }

  proof identity_is_regular(self, one)
  var generators: Elements = 0, reached = bytes_by(k => u8(lane_numbers[k] == u8(one)))
  loop {
    // All that has been reached associates and cancels, so reaching everything shows a group.
    invariant @are_generators(generators) and @are_regular(reached)

    g = @first_lane(reached, 0)
    if g >= @order { return true }
    inverse = @first_lane(@row(g), u8(one))
    prove inverse < @order or not @has_right_inverse(g, one)
    if inverse >= @order or not @associates_through(g, columns[g]) { return false }
    proof makes_generator(self, one, g, inverse)
    generators |= u64(1) << g
    @spread(edit reached, generators)
  }
}

// Returns the first element whose lane has this value, or 64 if there's none.
inline fn Medium.first_lane(self, lanes: Bytes64, value: u8) -> Int {
  claim result == 64 or (0 <= result < @order and lanes[result] == value)
  claim every k in 0..min(result, @order) { lanes[k] != value }

  found = matches(lanes, [value; 64]) & @elements()
  found.trailing_zeros()
}

// Whether (x * g) * y is always x * (g * y). `column` is g's.
inline fn Medium.associates_through(self, g: Int, column: Bytes64) -> Bool {
  proved require 0 <= g < @order and every x in 0..@order { column[x] == @times(x, g) }
  claim result == @associates(g)

  g_times = @row(g)
  var agreed = u64.max_value()
  for x in 0..@order {
    invariant every y in 0..@order {
      (agreed >> y & 1 == 1)
        == every done in 0..x { @times(@times(done, g), y) == @times(done, @times(g, y)) }
    }

    same = matches(@row(column[x]), look_up(@row(x), g_times))

    agreed &= same
  }

  @has_every_element(agreed)
}

pub inline fn Medium.are_all_elements(self, set: Elements) -> Bool {
  claim result == every k in 0..64 { (set >> k & 1 == 1) == (k < @order) }

  set == @elements()
}

inline fn Medium.has_every_element(self, set: Elements) -> Bool {
  claim result == every k in 0..64 { k >= @order or set >> k & 1 == 1 }

  ~set & @elements() == 0
}

// Puts a 1 in the lane of each element that the generators can take to one that has a 1.
inline fn Medium.spread(self, edit reached: Bytes64, generators: Elements) {
  proved require @are_generators(generators) and @are_regular(reached)
  claim @are_regular(reached)

  loop {
    before = copy reached
    var rest = generators
    while rest != 0 {
      invariant @are_generators(rest) and @are_regular(reached)

      g = rest.trailing_zeros()
      var power = @row(g)
      for _ in 0..6 {
        invariant @leads_back(power) and @are_regular(reached)

        further = look_up(reached, power)
        reached = bytes_by(k => reached[k] | further[k])
        power = look_up(power, power)
      }

      rest = masks.clear_first_set_bit(rest)
    }

    if @are_same(reached, before) { return }
  }
}
