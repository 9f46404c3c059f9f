// Why Light's test passes exactly the groups, so that a table's names can't change its answer.
part of medium

// x * y, for two of the table's elements.
pub spec fn Medium.times(self, x: Int, y: Int) -> Int {
  opaque

  claim 0 <= result < @order
  claim if 0 <= x < @order and 0 <= y < @order { result == @cells[x * @order + y] }

  if 0 <= x < @order and 0 <= y < @order { @cells[x * @order + y] } else { 0 }
}

pub spec fn Medium.has_columns(self, columns: [Bytes64; 64]) -> Bool {
  every y in 0..@order {
    every x in 0..@order { columns[y][x] == @times(x, y) }
  }
}

pub spec fn Medium.is_identity(self, one: Int) -> Bool {
  0 <= one < @order and every x in 0..@order { @times(one, x) == x and @times(x, one) == x }
}

pub spec fn Medium.associates(self, g: Int) -> Bool {
  every x in 0..@order {
    every y in 0..@order { @times(@times(x, g), y) == @times(x, @times(g, y)) }
  }
}

pub spec fn Medium.cancels(self, g: Int) -> Bool {
  every x in 0..@order {
    every y in 0..@order { x == y or @times(x, g) != @times(y, g) }
  }
}

// Whether g behaves as a group's elements do.
pub spec fn Medium.is_regular(self, g: Int) -> Bool {
  opaque
  @associates(g) and @cancels(g)
}

// Whether knowing that next[x] is regular shows that x is.
spec fn Medium.leads_back(self, next: Bytes64) -> Bool {
  every x in 0..@order {
    next[x] < @order and (not @is_regular(next[x]) or @is_regular(x))
  }
}

spec fn Medium.is_generator(self, g: Int) -> Bool {
  opaque
  every x in 0..@order { not @is_regular(@times(g, x)) or @is_regular(x) }
}

spec fn Medium.are_generators(self, set: Elements) -> Bool {
  every g in 0..64 { set >> g & 1 == 0 or (g < @order and @is_generator(g)) }
}

spec fn Medium.are_regular(self, reached: Bytes64) -> Bool {
  every x in 0..@order { reached[x] == 0 or @is_regular(x) }
}

// Returns the x for which x * g is `product`.
spec fn Medium.divided(self, product: Int, g: Int) -> Int {
  opaque

  require @cancels(g), 0 <= product < @order
  claim 0 <= result < @order and @times(result, g) == product

  relabeling.named(range_list(0, @order).map(x => @times(x, g)), product)
}

proof fn identity_is_regular(table: Medium, one: Int) {
  require table.is_identity(one)
  claim table.is_regular(one)
}

// Whether multiplying by the one undoes multiplying by the other, on either side.
spec fn Medium.undoes(self, h: Int, g: Int) -> Bool {
  every x in 0..@order {
    @times(@times(x, g), h) == x and @times(h, @times(g, x)) == x
  }
}

proof fn has_inverse(table: Medium, one: Int, g: Int, h: Int) {
  require table.is_identity(one),
    0 <= g < table.order,
    0 <= h < table.order,
    table.associates(g),
    table.times(g, h) == one
  claim table.undoes(h, g) and table.undoes(g, h)

  n = table.order

  // Multiplying by h undoes g, so g is one-to-one, and in a finite table it then undoes h too.
  prove every x in 0..n { table.times(table.times(x, g), h) == x }
  prove every x in 0..n { table.times(table.times(x, h), g) == x } by {
    prove table.times(x, h) == table.divided(x, g)
  }

  prove every x in 0..n { table.times(h, table.times(g, x)) == x }
  row = range_list(0, n).map(x => table.times(g, x))

  prove every x in 0..n { table.times(g, table.times(h, x)) == x } by {
    prove table.times(h, x) == relabeling.named(row, x)
  }
}

proof fn product_is_regular(table: Medium, a: Int, b: Int) {
  require 0 <= a < table.order, 0 <= b < table.order, table.is_regular(a), table.is_regular(b)
  claim table.is_regular(table.times(a, b))

  (n, ab) = (table.order, table.times(a, b))
  unfold table.is_regular(a)
  prove every x in 0..n {
    every y in 0..n {
      table.times(table.times(x, ab), y) == table.times(x, table.times(ab, y))
    }
  } by {
    prove table.times(table.times(table.times(x, a), b), y)
      == table.times(table.times(x, a), table.times(b, y))
  }
}

proof fn makes_generator(table: Medium, one: Int, g: Int, h: Int) {
  require table.is_identity(one),
    0 <= g < table.order,
    0 <= h < table.order,
    table.associates(g),
    table.times(g, h) == one
  claim table.is_generator(g)

  has_inverse(table, one, g, h)

  prove every x in 0..table.order {
    not table.is_regular(table.times(g, x)) or table.is_regular(x)
  } by {
    if table.is_regular(table.times(g, x)) { product_is_regular(table, h, table.times(g, x)) }
  }
}

// In a group, just the identity has 0 * one == 0, and each element has an inverse on its right.
proof fn group_has_inverses(table: Medium, one: Int) {
  require table.is_identity(one), every g in 0..table.order { table.is_regular(g) }
  claim every y in 0..table.order { (table.times(0, y) == 0) == (y == one) }
  claim every g in 0..table.order { table.associates(g) and table.has_right_inverse(g, one) }

  prove every g in 0..table.order { table.associates(g) and table.cancels(g) } by {
    unfold table.is_regular(g)
  }

  prove every g in 0..table.order { table.has_right_inverse(g, one) } by {
    h = table.divided(one, g)
    prove table.times(table.times(g, h), g) == table.times(one, g)
    prove table.times(g, h) == one
  }

  prove every y in 0..table.order { table.times(0, y) != 0 or y == one } by {
    h = table.divided(one, 0)
    prove table.times(table.times(h, 0), y) == table.times(h, table.times(0, y))
  }
}

spec fn Medium.has_right_inverse(self, g: Int, one: Int) -> Bool {
  any h in 0..@order { @times(g, h) == one }
}

proof fn group_passes(table: Medium, one: Int) {
  require one >= table.order or table.times(0, one) == 0,
    0 <= one,
    every y in 0..min(one, table.order) { table.times(0, y) != 0 }
  claim if table.has_group_laws() {
    table.is_identity(one)
      and every g in 0..table.order { table.associates(g) and table.has_right_inverse(g, one) }
  }

  if table.has_group_laws() {
    found = range_list(0, table.order).first_where(x => table.is_identity(x)) else never
    group_has_inverses(table, found)
  }
}

// Whether the names turn the one table into the other.
pub spec fn relabels(names: [Int], from: Medium, to: Medium) -> Bool {
  names.size == from.order == to.order
    and relabeling.is_relabeling(names)
    and every x in 0..from.order {
      every y in 0..from.order { to.times(names[x], names[y]) == names[from.times(x, y)] }
    }
}

pub proof fn renaming_relabels(from: Medium, names: [Element], to: Medium) {
  require turns_into(from.table(), names, to.table())
  claim relabels(names.map(name => Int(name)), from, to)

  prove every x in 0..from.order {
    every y in 0..from.order { to.times(names[x], names[y]) == names[from.times(x, y)] }
  } by {
    prove tables.keeps_product(from.table(), names, to.table(), x, y)
  }
}

proof fn pulls_back_group(names: [Int], from: Medium, to: Medium) {
  require relabels(names, from, to), to.has_group_laws()
  claim from.has_group_laws()

  n = from.order
  one = range_list(0, n).first_where(x => to.is_identity(x)) else never
  was = relabeling.named(names, one)
  prove every x in 0..n { from.times(was, x) == x and from.times(x, was) == x }

  prove every g in 0..n { from.is_regular(g) } by {
    unfold to.is_regular(names[g])
    prove every x in 0..n {
      every y in 0..n {
        from.times(from.times(x, g), y) == from.times(x, from.times(g, y))
      }
    } by {
      prove to.times(to.times(names[x], names[g]), names[y])
        == to.times(names[x], to.times(names[g], names[y]))
    }

    prove every x in 0..n {
      every y in 0..n { x == y or from.times(x, g) != from.times(y, g) }
    }
  }
}

pub proof fn keeps_group_laws(names: [Int], from: Medium, to: Medium) {
  require relabels(names, from, to)
  claim from.has_group_laws() == to.has_group_laws()

  back = range_list(0, from.order).map(name => relabeling.named(names, name))

  prove relabels(back, to, from)
  if to.has_group_laws() { pulls_back_group(names, from, to) }

  // The other direction is the same, by the inverse relabeling.
  if from.has_group_laws() { pulls_back_group(back, to, from) }
}
