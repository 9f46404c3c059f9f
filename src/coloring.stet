// Colors each element by how it combines with the others, until no color splits any further.
//
// Nothing here may depend on an element's name, other than its place among the elements of its own
// color. That's why relabeling a table moves its colors along and leaves its hash alone.
import ./marks { shape_bits }
import ./tables { Element, Renaming, Table }
import ./twins { Twins }

// An element's color is the number of elements whose colors come before it.
pub type Color = u16

pub type Coloring {
  colors: List<Color>,

  // The elements in order of color, so that those of color c start at position c.
  by_color: List<Element>,
  color_count: Int,
  twins: Twins = Twins.new(),

  // A hash of every key that has split these colors, or has failed to.
  pub readonly hash: u64,
}

// Colors a table. The result's hash is the table's fingerprint.
pub fn Coloring.of(table: Table) -> Coloring {
  var coloring = Coloring {
    colors: List.filled(table.order, Color(0)),
    by_color: tables.identity(table.order),
    color_count: 1,
    hash: 0,
  }

  coloring.refine(table)
  if coloring.has_ties() { coloring.refine_deeply(table) }

  if coloring.has_ties() {
    coloring.twins = Twins.of(table, coloring.colors)
  } else {
    // Once every element has its own color, one more round hashes the whole structure.
    _ = coloring.split(coloring.shape_keys(table))
  }

  coloring
}

fn Coloring.has_ties(self) -> Bool { @color_count < @colors.size }

// If this is false, no renaming takes the one's colors to the other's.
pub fn Coloring.resembles(self, other: Coloring) -> Bool {
  @hash == other.hash and @color_count == other.color_count and @colors.size == other.colors.size
}

// Pairs off the elements of each color. If either has no open ties, then this works if any renaming
// that keeps the colors does.
pub fn Coloring.guess_renaming(self, to: Coloring) -> Renaming {
  require @resembles(to)

  var names = List.filled(@by_color.size, Element(0))
  for at, element in @by_color { names[element] = to.by_color[at] }
  names
}

// Returns the elements of each color whose tie is worth breaking. One among twins isn't, since
// singling out a twin shows nothing, however many there are.
pub fn Coloring.open_ties(self) -> List<[Element]> {
  @by_color.chunks_by(element => @colors[element]).filter(tie => not @twins.are_all(tie))
}

pub fn Coloring.has_open_ties(self) -> Bool { not @open_ties().is_empty() }

// Returns the first open tie that has the most elements, or none of them if there's no such tie.
// Singling out one of many tends to break the most ties, as a group's generator does.
pub fn Coloring.largest_tie(self) -> [Element] {
  @open_ties().max_by(tie => tie.size) else @by_color[..0]
}

pub fn Coloring.color_of(self, element: Element) -> Color { @colors[element] }

pub fn Coloring.elements_of(self, color: Color) -> [Element] {
  @by_color[color..@end_of_color(color)]
}

// Returns the coloring that follows from giving one element a color of its own.
pub fn Coloring.single_out(self, table: Table, element: Element) -> Coloring {
  var next = self
  _ = next.split(List.filled_by(table.order, other => key_beside(table, element, other)))

  // In some loops every pair looks alike, and only the triples differ. Without this round, a wrong
  // choice wouldn't show until several more had been made.
  keys = next.keys(table, (x, y, z) => marks.associations(table, next.colors, element, x, y, z))
  if next.split(keys) { next.refine(table) }
  next
}

// Returns the first key of `other`, when `element` is singled out. Only the element's own key lacks
// the top bit, so it comes first in its color. Below that are the shapes of their two products,
// which stand in for those that the next round omits.
inline fn key_beside(table: Table, element: Element, other: Int) -> u64 {
  on_left = marks.equation_shape(table, element, other, table.product(element, other))
  on_right = marks.equation_shape(table, other, element, table.product(other, element))
  u64(other != element) << (2 * shape_bits) | on_left << shape_bits | on_right
}

fn Coloring.refine(edit self, table: Table) {
  while @has_ties() {
    if not @split(@shape_keys(table)) { return }
  }
}

fn Coloring.refine_deeply(edit self, table: Table) {
  // Mixing keeps a mark from canceling out against the colors that it's combined with.
  mixed = marks.deep_marks(table).map(mark => mix(mark))
  while @has_ties() {
    if not @split(@keys(table, (x, y, _) => mixed[x * table.order + y])) { return }
  }
}

fn Coloring.shape_keys(self, table: Table) -> List<u64> {
  @keys(table, (x, y, z) => marks.equation_shape(table, x, y, z))
}

// Returns a key for each element, which sums up the equations x * y = z that it's in, by their
// colors and marks. A sum ignores the order that they're met in.
inline fn Coloring.keys(self, table: Table, mark: fn(Int, Int, Int) -> u64) -> List<u64> {
  var keys = List.filled(table.order, u64(0))
  for x in 0..table.order {
    var as_left: u64 = 0
    for y, z in table.row(x) {
      colors = u64(@colors[x]) << 48 | u64(@colors[y]) << 32 | u64(@colors[z]) << 16
      equation = mix(colors ^ mark(x, y, z))

      // The rotations tell the three roles apart.
      as_left +%= equation
      keys[y] +%= equation.rotate_left(21)
      keys[z] +%= equation.rotate_left(42)
    }

    keys[x] +%= as_left
  }

  keys
}

// Splits each color among its elements' different keys, and returns whether any color was split.
// Colors never merge, so keys that collide can only leave a tie for the search to break.
fn Coloring.split(edit self, keys: [u64]) -> Bool {
  count_before = @color_count
  var start = 0
  while start < @by_color.size {
    end = @end_of_color(start)
    if end - start > 1 { @by_color[start..end].sort_by(element => keys[element]) }
    var color = start
    for at in start..end {
      element = @by_color[at]
      if keys[element] != keys[@by_color[color]] {
        color = at
        @color_count += 1
      }

      @colors[element] = Color(color)
      @hash = mix(@hash ^ keys[element])
    }

    start = end
  }

  @color_count > count_before
}

// Returns the position in by_color that's just past the elements of this color.
fn Coloring.end_of_color(self, color: Int) -> Int {
  var end = color + 1
  while end < @by_color.size and @colors[@by_color[end]] == color { end += 1 }
  end
}

// The step and finalizer of SplitMix64. The step keeps 0 from hashing to 0, and vanishing in a sum.
pub inline fn mix(value: u64) -> u64 {
  var bits = value +% 0x9e37_79b9_7f4a_7c15
  bits = (bits ^ (bits >> 30)) *% 0xbf58_476d_1ce4_e5b9
  bits = (bits ^ (bits >> 27)) *% 0x94d0_49bb_1331_11eb
  bits ^ (bits >> 31)
}
