// A backtracking search for a renaming that turns a small table into a class's representative. Each
// step tests all 64 equations at once, and takes any name that one of them forces.
import masks
import cpu/simd512
import ./shelves { Fingerprinted }
import ./small { PerElement, Small, SmallOrder, by_column, by_row, is_renaming, times }
import ./small_coloring { SmallColoring, count_in_bytes, is_discrete }
import ./tables { Table }
import ./vectors { Bytes64, bytes_by, look_up, matches }

// The representative's cells are packed two to a byte. `by_color` has its elements in order of
// color.
pub type SmallClass {
  packed: [u8; 32],
  by_color: PerElement,
  hash: u64,
  pub readonly order: SmallOrder,
}
  claim small.is_padded_table(unpack(@packed), @order)

pub SmallClass is Fingerprinted {
  fn fingerprint(self) -> u64 { @hash }
}

pub inline fn SmallClass.new(table: Small, coloring: SmallColoring) -> SmallClass {
  claim result.table() == table.table()

  var packed = [u8(0); 32], by_color: PerElement = 0
  for k in 0..32 { packed[k] = table.cells[k] | table.cells[32 + k] <<% 4 }
  places = places_of(coloring.colors)
  for x in 0..8 { by_color |= u64(x) << (8 * item(places, x)) }
  prove unpack(packed) == table.cells
  SmallClass { packed, by_color, hash: coloring.fingerprint, order: table.order }
}

inline fn unpack(packed: [u8; 32]) -> Bytes64 {
  claim every k in 0..64 {
    result[k] == if k < 32 { packed[k] % 8 } else { packed[k - 32] / 16 }
  }

  both = bytes_by(k => packed[k % 32])
  bytes_by(k => if k < 32 { both[k] & 7 } else { both[k] >> 4 })
}

pub inline fn SmallClass.representative(self) -> Small {
  claim result.table() == @table()

  Small.new(unpack(@packed), @order)
}

// The table that the representative stands for.
pub spec fn SmallClass.table(self) -> Table { tables.unpacked(unpack(@packed), 8, @order) }

// Returns none if the table is a different structure. `colors` are the table's.
pub inline fn SmallClass.find_renaming(self, table: Small, colors: PerElement) -> PerElement? {
  claim if result is some(names) { small.renames(table, names, @table()) }

  to = @representative()
  guess = look_up(by_column(@by_color), by_column(places_of(colors))).load_le64(0)
  if is_renaming(table, guess, to) { return guess }
  if is_discrete(colors) { return none }
  search(table, colors, to, @by_color, guess)
}

inline fn item(values: PerElement, x: Int) -> Int { Int(values >> (8 * x) & 0xff) }

// Returns where each element comes in order of color.
inline fn places_of(colors: PerElement) -> PerElement {
  ranks = colors << 3 | small.identity
  others = by_column(ranks)
  own = by_row(ranks)
  count_in_bytes(masks.bitmask_x64(k => others[k] < own[k]))
}

// The name of an element that hasn't been given one.
const unnamed: u8 = 8
const all_unnamed: PerElement = 0x0808_0808_0808_0808

// Some names, and a bit for each name that's among them.
data Attempt { names: PerElement, used: u8 }

inline fn Attempt.naming(self, x: Int, name: Int) -> Attempt {
  Attempt { names: @names ^ (u64(name) ^ unnamed) << (8 * x), used: @used | u8(1) << name }
}

// The element x has yet to try the names in by_color[next..end].
data Choice { before: Attempt, x: Int, next: Int, end: Int }

simd fn search(
  from: Small,
  colors: PerElement,
  to: Small,
  by_color: PerElement,
  guess: PerElement,
) -> PerElement? {
  claim if result is some(names) { small.renames(from, names, to.table()) }

  simd512.enable()

  // The guess is right about each element that has its own color.
  tie_sizes = count_in_bytes(matches(by_row(colors), by_column(colors)))
  var attempt = Attempt { names: all_unnamed, used: 0 }
  for x in 0..8 {
    attempt = if item(tie_sizes, x) == 1 { attempt.naming(x, item(guess, x)) } else { attempt }
  }

  var choices = [Choice { before: attempt, x: 0, next: 0, end: 0 }; 8], depth = 0
  loop {
    if follow(from.cells, to.cells, attempt) is some(forced) {
      if forced.names & all_unnamed != 0 {
        x = (forced.names & all_unnamed).trailing_zeros() / 8
        next = item(colors, x)
        choices[depth] = Choice { before: forced, x, next, end: next + item(tie_sizes, x) }
        depth += 1
      } else if is_renaming(from, forced.names, to) {
        return forced.names
      }
    }

    loop {
      if depth == 0 { return none }
      edit choice = choices[depth - 1]
      if choice.next == choice.end {
        depth -= 1
        continue
      }

      name = item(by_color, choice.next)
      choice.next += 1
      if choice.before.used >> name & 1 == 0 {
        attempt = choice.before.naming(choice.x, name)
        break
      }
    }
  }
}

// Names the product of any two elements that have names, until there's none left to name. Returns
// none if that breaks an equation, or needs a name twice.
inline fn follow(from: Bytes64, to: Bytes64, start: Attempt) -> Attempt? {
  var attempt = copy start
  loop {
    left = by_row(attempt.names)
    right = by_column(attempt.names)
    wanted = times(to, left, right)
    given = look_up(right, from)
    wrong = masks.bitmask_x64(k => (left[k] | right[k]) < unnamed) & ~matches(given, wanted)
    if wrong == 0 { return attempt }
    if wrong & ~matches(given, [unnamed; 64]) != 0 { return none }
    at = wrong.trailing_zeros()
    name = Int(to[8 * item(attempt.names, at / 8) + item(attempt.names, at % 8)])
    if attempt.used >> name & 1 == 1 { return none }
    attempt = attempt.naming(from[at], name)
  }
}
