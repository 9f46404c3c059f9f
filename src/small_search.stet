// A backtracking search for a renaming that turns a small table into a class's representative. Each
// step tests all 64 equations at once, and takes any name that one of them forces.
part proofs/small_search

import masks
import cpu/simd512
import ./shelves { Fingerprinted }
import ./small { PerElement, Small, SmallOrder, by_column, by_row, is_renaming, name, times }
import ./small_coloring {
  SmallColoring, count_in_bytes, is_coloring_of, is_discrete, listed, sums_eight,
}
import ./spec/relabeling { colors_by, lower_than }
import ./tables { Table, are_apart }
import ./vectors { Bytes64, bytes_by, look_up, matches }

// The representative's cells are packed two to a byte. `by_color` has its elements in order of
// color.
pub type SmallClass {
  packed: [u8; 32],
  by_color: PerElement,
  hash: u64,
  pub readonly order: SmallOrder,

  // What those were made from.
  to: ProofOnly<Small>,
  coloring: ProofOnly<SmallColoring>,
}
  claim unpack(@packed) == @to.cells and @order == @to.order
  claim is_coloring_of(@to, @coloring) and @hash == @coloring.fingerprint
  claim is_sorted_by_color(@by_color, listed(@coloring.colors))

pub SmallClass is Fingerprinted {
  fn fingerprint(self) -> u64 { @hash }
}

pub inline fn SmallClass.new(table: Small, coloring: SmallColoring) -> SmallClass {
  proved require is_coloring_of(table, coloring)
  claim result.table() == table.table()

  var packed = [u8(0); 32]
  for k in 0..32 { packed[k] = table.cells[k] | table.cells[32 + k] <<% 4 }
  SmallClass {
    packed,
    by_color: sorted_by_color(coloring.colors),
    hash: coloring.fingerprint,
    order: table.order,
    to: proof_only(table),
    coloring: proof_only(coloring),
  }
}

inline fn sorted_by_color(colors: PerElement) -> PerElement {
  proved require small_coloring.are_colors(listed(colors))
  claim is_sorted_by_color(result, listed(colors))

  spec all = places(listed(colors))
  prove every x in 0..8 {
    every y in 0..8 { x == y or all[x] != all[y] }
  }

  found = places_of(colors)
  var by_color: PerElement = 0
  for x in 0..8 {
    invariant every y in 0..8 {
      name(by_color, all[y]) == if y < x { y } else { 0 }
    }

    by_color = with_bits(by_color, item(found, x), u8(x))
  }

  by_color
}

inline fn with_bits(values: PerElement, x: Int, bits: u8) -> PerElement {
  proved require 0 <= x < 8
  claim every y in 0..8 {
    name(result, y) == if y == x { name(values, y) | bits } else { name(values, y) }
  }

  values | u64(bits) << (8 * x)
}

inline fn unpack(packed: [u8; 32]) -> Bytes64 {
  claim every k in 0..64 {
    result[k] == if k < 32 { packed[k] % 8 } else { packed[k - 32] / 16 }
  }

  both = bytes_by(k => packed[k % 32])
  bytes_by(k => if k < 32 { both[k] & 7 } else { both[k] >> 4 })
}

pub inline fn SmallClass.representative(self) -> Small {
  claim result.table() == @table()

  Small.new(unpack(@packed), @order)
}

// The table that the representative stands for.
pub spec fn SmallClass.table(self) -> Table { @to.table() }

// A table can only be in a class that has its fingerprint.
pub proof fn needs_same_fingerprint(class: SmallClass, table: Small, coloring: SmallColoring) {
  require is_coloring_of(table, coloring), class.fingerprint() != coloring.fingerprint
  claim are_apart(table.table(), class.table())

  prove every names: PerElement { not small.renames(table, names, class.table()) } by {
    if small.renames(table, names, class.table()) {
      small_coloring.relabeling_keeps_fingerprint(table, names, class.to, coloring, class.coloring)
    }
  }

  small.is_apart(table, class.table())
}

// Returns none just if the table is a different structure. `coloring` is the table's.
pub inline fn SmallClass.find_renaming(self, table: Small, coloring: SmallColoring) -> PerElement? {
  claim if result is some(names) { small.renames(table, names, @table()) }
  claim if result is none and is_coloring_of(table, coloring) { are_apart(table.table(), @table()) }

  to = @representative()
  guess = guess_renaming(coloring.colors, @by_color)
  spec right = some_renaming(table, @table())
  proof if is_coloring_of(table, coloring) and small.renames(table, right, @table()) {
    renaming_is_findable(self, right, table, coloring, guess)
  }

  proof if not small.renames(table, right, @table()) { small.is_apart(table, @table()) }
  if is_renaming(table, guess, to) { return guess }
  if is_discrete(coloring.colors) { return none }
  search(table, coloring.colors, to, @by_color, guess, proof_only(right))
}

// Pairs off the elements of each color.
inline fn guess_renaming(colors: PerElement, by_color: PerElement) -> PerElement {
  claim if small_coloring.are_colors(listed(colors)) { is_guess(result, colors, by_color) }

  found = places_of(colors)
  names = look_up(by_column(by_color), by_column(found))
  guess = names.load_le64(0)

  // Without the cases, this takes a long search.
  prove every x in 0..8 { name(guess, x) == names[x] } by { cases x }
  guess
}

inline fn item(values: PerElement, x: Int) -> Int {
  claim 0 <= x < 8 and result == name(values, x)

  Int(values >> (8 * x) & 0xff)
}

// Returns where each element comes in order of color.
inline fn places_of(colors: PerElement) -> PerElement {
  claim if small_coloring.are_colors(listed(colors)) {
    listed(result) == places(listed(colors)) and small_coloring.are_colors(listed(result))
  }

  spec all = range_list(0, 8).map(x => 8 * listed(colors)[x] + x)
  ranks = colors << 3 | small.identity
  prove if every x in 0..8 { name(colors, x) < 8 } {
    every x in 0..8 { name(ranks, x) == 8 * name(colors, x) + x }
  } by bits

  others = by_column(ranks)
  own = by_row(ranks)
  is_lower = masks.bitmask_x64(k => others[k] < own[k])
  counts = count_in_bytes(is_lower)
  proof if small_coloring.are_colors(listed(colors)) {
    prove every x in 0..8 { name(colors, x) == listed(colors)[x] }
    small_coloring.counts_lower(is_lower, counts, all)
  }

  counts
}

// The name of an element that hasn't been given one.
const unnamed: u8 = 8
const all_unnamed: PerElement = 0x0808_0808_0808_0808

// Some names, and a bit for each name that's among them.
data Attempt { names: PerElement, used: u8 }

inline fn Attempt.naming(self, x: Int, given: Int) -> Attempt {
  claim if 0 <= x < 8 and name(@names, x) == unnamed { result.is_naming(self, x, given) }

  Attempt { names: @names ^ (u64(given) ^ unnamed) << (8 * x), used: @used | u8(1) << given }
}

// The element x has yet to try the names in by_color[next..end].
data Choice { before: Attempt, x: Int, next: Int, end: Int }

// `right` is any names. If they're a renaming, this finds them or another.
simd fn search(
  from: Small,
  colors: PerElement,
  to: Small,
  by_color: PerElement,
  guess: PerElement,
  right: ProofOnly<PerElement>,
) -> PerElement? {
  claim if result is some(names) { small.renames(from, names, to.table()) }
  claim if is_findable(right, from, colors, to, by_color, guess) { result is not none }

  simd512.enable()
  spec can_find = is_findable(right, from, colors, to, by_color, guess)
  proof if can_find { small.renames_lanes(from, right, to) }
  tie_sizes = tie_sizes_of(colors)
  var attempt = name_untied(tie_sizes, guess, right)
  var choices = [Choice { before: attempt, x: 0, next: 0, end: 0 }; 8], depth = 0
  loop {
    invariant 0 <= depth <= 8
    invariant if can_find {
      attempt.leads_to(right) or any_leads_to(choices, depth, right, by_color)
    }

    if follow(from.cells, to.cells, attempt, right) is some(forced) {
      proof if forced.leads_to(right) { finds_unnamed(forced, right) }
      if forced.names & all_unnamed != 0 {
        x = (forced.names & all_unnamed).trailing_zeros() / 8
        next = item(colors, x)
        choices[depth] = Choice { before: forced, x, next, end: next + item(tie_sizes, x) }
        prove if can_find and forced.leads_to(right) { choices[depth].leads_to(right, by_color) }
        depth += 1
      } else if is_renaming(from, forced.names, to) {
        return forced.names
      }
    }

    // If there's a renaming, some choice that's still to be tried leads to it.
    prove if can_find { any_leads_to(choices, depth, right, by_color) }
    attempt = try next_attempt(edit choices, edit depth, by_color, right)
  }
}

// Returns how many elements have each one's color.
inline fn tie_sizes_of(colors: PerElement) -> PerElement {
  claim every x in 0..8 {
    name(result, x) == tie(listed(colors), name(colors, x)).sum()
  }

  is_same = matches(by_row(colors), by_column(colors))
  prove every x in 0..8 {
    small_coloring.ones_in_byte(is_same, x) == tie(listed(colors), name(colors, x)).sum()
  } by {
    small_coloring.adds_ones(is_same, x, tie(listed(colors), name(colors, x)))
  }

  count_in_bytes(is_same)
}

// The guess is right about each element that has its own color.
inline fn name_untied(
  tie_sizes: PerElement,
  guess: PerElement,
  _right: ProofOnly<PerElement>,
) -> Attempt {
  spec is_right = small.has_distinct_names(_right) and every x in 0..8 {
    name(_right, x) < 8 and (name(tie_sizes, x) != 1 or name(guess, x) == name(_right, x))
  }

  claim if is_right { result.leads_to(_right) }

  var attempt = Attempt { names: all_unnamed, used: 0 }
  for x in 0..8 {
    invariant every y in x..8 { name(attempt.names, y) == unnamed }
    invariant if small.has_distinct_names(_right) and every y in 0..8 {
      name(_right, y) < 8 and (name(tie_sizes, y) != 1 or name(guess, y) == name(_right, y))
    } {
      attempt.leads_to(_right)
    }

    attempt = if item(tie_sizes, x) == 1 { attempt.naming(x, item(guess, x)) } else { attempt }
  }

  attempt
}

// Tries the next name of the latest choice that has one left.
inline fn next_attempt(
  edit choices: [Choice; 8],
  edit depth: Int,
  by_color: PerElement,
  _right: ProofOnly<PerElement>,
) -> Attempt? {
  proved require 0 <= depth <= 8
  claim 0 <= depth <= 8
  claim if small.has_distinct_names(_right)
      and any_leads_to(old choices, old depth, _right, by_color) {
    result is some(attempt)
      and (attempt.leads_to(_right) or any_leads_to(choices, depth, _right, by_color))
  }

  loop {
    invariant if any_leads_to(old choices, old depth, _right, by_color) {
      any_leads_to(choices, depth, _right, by_color)
    }

    if depth == 0 { return none }
    spec was = choices[depth - 1]
    edit choice = choices[depth - 1]
    if choice.next == choice.end {
      depth -= 1
      continue
    }

    given = item(by_color, choice.next)
    choice.next += 1
    spec is_right = was.leads_to(_right, by_color) and given == name(_right, was.x)
    prove if is_right { was.before.used >> given & 1 == 0 }

    if choice.before.used >> given & 1 == 0 {
      attempt = choice.before.naming(choice.x, given)
      proof if is_right and small.has_distinct_names(_right) {
        right_name_leads_on(_right, was.before, was.x, attempt)
      }

      return attempt
    }
  }
}

// Names the product of any two elements that have names, until there's none left to name. Returns
// none if that breaks an equation, or needs a name twice.
inline fn follow(
  from: Bytes64,
  to: Bytes64,
  start: Attempt,
  _right: ProofOnly<PerElement>,
) -> Attempt? {
  claim if small.has_distinct_names(_right)
      and small.keeps_lanes(from, _right, to)
      and start.leads_to(_right) {
    result is some(forced) and forced.leads_to(_right)
  }

  spec is_on_way = small.has_distinct_names(_right)
    and small.keeps_lanes(from, _right, to)
    and start.leads_to(_right)
  var attempt = copy start
  loop {
    invariant if is_on_way { attempt.leads_to(_right) }

    left = by_row(attempt.names)
    right = by_column(attempt.names)
    wanted = times(to, left, right)
    given = look_up(right, from)
    wrong = masks.bitmask_x64(k => (left[k] | right[k]) < unnamed) & ~matches(given, wanted)
    if wrong == 0 { return attempt }
    is_unnamed = matches(given, [unnamed; 64])

    prove if is_on_way {
      every k in 0..64 { wrong >> k & 1 == 0 or is_unnamed >> k & 1 == 1 }
    }

    if wrong & ~is_unnamed != 0 { return none }
    at = wrong.trailing_zeros()
    proof if is_on_way { equation_holds(attempt, _right, from, to, at) }
    forced = Int(to[8 * item(attempt.names, at / 8) + item(attempt.names, at % 8)])
    if attempt.used >> forced & 1 == 1 { return none }
    attempt = attempt.naming(from[at], forced)
  }
}
