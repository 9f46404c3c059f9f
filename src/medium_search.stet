// A backtracking search for a renaming that turns a medium table into a class's representative.
//
// The representative has a plan: a few generators, and a way to make every other element from them.
// The search only chooses which element of the table plays the part of each generator. It keeps a
// key for each element, which hashes its color and how it combines with the choices so far.
import masks
import cpu/simd512
import ./coloring { Coloring }
import ./medium { Elements, Medium, is_renaming }
import ./medium_coloring { Study }
import ./search { Goal }
import ./shelves { Fingerprinted }
import ./tables { Table, turns_into }
import ./vectors { Bytes64, bytes_by, lane_numbers, look_up, matches, stir }

// left * right is `product`, which has this key.
data Step { left: u8, right: u8, product: u8, key: u8 }

type Level {
  generator: u8,
  color: u8,
  key: u8,

  // How many elements look like the generator, and how many of them have to be tried. If symmetries
  // can take the generator to k elements, then either k choices work or none does.
  candidate_count: u8,
  tries: u8,

  // A hash of all the keys, once the generator has been chosen.
  trace: u8,
  first_step: u8,
  end_step: u8,

  // The elements that have been made by the end of this level, and the rows to test them on.
  made: Elements,
  rows: Elements,
}

// A representative without ties has no levels, since only one renaming could keep its colors.
pub type MediumClass {
  pub readonly representative: Medium,
  hash: u64,
  by_color: Bytes64,
  levels: List<Level> = [],
  steps: List<Step> = [],

  // How much of its fingerprint's room it takes. That's more if it's costly to compare with.
  pub readonly share: Int = 1,
}

// A table is compared with every medium class that has its fingerprint, so once their shares add up
// to this, no more are started.
pub const room_per_fingerprint = 16

pub MediumClass is Fingerprinted {
  fn fingerprint(self) -> u64 { @hash }
}

// The table that the representative stands for.
pub spec fn MediumClass.table(self) -> Table { @representative.table() }

pub spec fn MediumClass.renames(self, table: Medium, names: Bytes64) -> Bool {
  turns_into(table.table(), medium.renaming(names, table.order), @table())
}

// `study` is the table's.
pub fn MediumClass.new(take table: Medium, study: Study) -> MediumClass {
  claim result.table() == table.table()

  budget = usual_budget(table)
  MediumClass.new_within(table, study, budget)
}

// `budget` is how many choices may be spent on finding symmetries.
simd fn MediumClass.new_within(take table: Medium, study: Study, budget: Int) -> MediumClass {
  claim result.table() == table.table()

  simd512.enable()
  var by_color = [u8(0); 64]
  for x, place in places_of(table, study)[..table.order] { by_color[place] = u8(x) }
  var class = MediumClass { representative: table, hash: study.fingerprint, by_color }
  if study.has_ties {
    starts = class.plan(study)

    // A table that only looks like this one would take about as many choices to turn away.
    spent = class.find_symmetries(study, starts, budget)
    class.share += room_per_fingerprint * spent / usual_budget(class.representative)
  }

  class
}

// Returns none if the table is a different structure. `study` is the table's.
pub fn MediumClass.find_renaming(self, table: Medium, study: Study) -> Bytes64? {
  claim if result is some(names) { @renames(table, names) }

  @find_within(table, study, usual_budget(table))
}

// After `budget` choices, this hands over to the general search.
simd fn MediumClass.find_within(self, table: Medium, study: Study, budget: Int) -> Bytes64? {
  claim if result is some(names) { @renames(table, names) }

  simd512.enable()
  to = @representative
  if table.order != to.order { return none }
  guess = look_up(@by_color, places_of(table, study))
  if is_renaming(table, guess, to) { return guess }
  if @levels.is_empty() { return none }
  var attempt = Attempt { parts: lane_numbers, names: lane_numbers, budget }
  if @search(table, study, 0, study.colors, 0, edit attempt) { return attempt.names }
  if attempt.budget > 0 { return none }
  names = try search_thoroughly(table, to)
  if not is_renaming(table, names, to) { panic("the two checks of a renaming disagree") }
  names
}

// How many choices cost about as much as it does to start on the general search.
inline fn usual_budget(table: Medium) -> Int { 2 * table.order * table.order }

// That search is slower at each choice, but it's much harder to lead astray.
fn search_thoroughly(table: Medium, representative: Medium) -> Bytes64? {
  from = table.widen()
  to = representative.widen()
  var goal = Goal.new(Coloring.of(to)), effort = 0
  names = try search.find_renaming(from, Coloring.of(from), to, edit goal, edit effort)
  bytes_by(k => u8(names.get(k) else 0))
}

// Returns where each element comes in order of color.
inline fn places_of(table: Medium, study: Study) -> Bytes64 {
  var places = copy study.colors
  if study.has_ties {
    var next = lane_numbers
    for edit place in places[..table.order] {
      color = Int(place & 63)
      place = next[color]
      next[color] += 1
    }
  }

  places
}

// parts[x] is the table's element that plays the part of the representative's x. `names` is the
// other way around, and is only filled in at the end. `budget` is how many more choices may be
// made.
data Attempt { parts: Bytes64, names: Bytes64, budget: Int }

// Tries the choices at this depth. `used` are the table's elements that already play a part.
simd fn MediumClass.search(
  self,
  table: Medium,
  study: Study,
  depth: Int,
  keys: Bytes64,
  used: Elements,
  edit attempt: Attempt,
) -> Bool {
  claim if result { @renames(table, attempt.names) }

  simd512.enable()
  if depth == @levels.size {
    for x in 0..table.order { attempt.names[Int(attempt.parts[x] & 63)] = u8(x) }
    return is_renaming(table, attempt.names, @representative)
  }

  level = @levels[depth]
  var rest = candidates(study, keys, level.color, level.key) & table.elements() & ~used
  if rest.count_ones() != level.candidate_count { return false }
  for _ in 0..level.tries {
    choice = u8(rest.trailing_zeros())
    if @choose(table, study, depth, keys, used, choice, edit attempt) { return true }
    if attempt.budget <= 0 { return false }
    rest = masks.clear_first_set_bit(rest)
  }

  false
}

inline fn candidates(study: Study, keys: Bytes64, color: u8, key: u8) -> Elements {
  matches(study.colors, [color; 64]) & matches(keys, [key; 64])
}

// Lets `choice` play the part of this depth's generator, and searches on from there.
inline fn MediumClass.choose(
  self,
  table: Medium,
  study: Study,
  depth: Int,
  keys: Bytes64,
  used: Elements,
  choice: u8,
  edit attempt: Attempt,
) -> Bool {
  claim if result { @renames(table, attempt.names) }

  attempt.budget -= 1
  level = @levels[depth]
  next_keys = keys_after(table, study, keys, choice)
  if trace_of(table, next_keys) != level.trace { return false }
  edit parts = attempt.parts
  parts[level.generator] = choice
  var now_used = used | u64(1) << choice
  for step in @steps[level.first_step..level.end_step] {
    product = table.product(parts[step.left], parts[step.right])
    if (now_used >> product & 1 == 1) | (next_keys[product] != step.key) { return false }
    parts[step.product] = product
    now_used |= u64(1) << product
  }

  var rows = level.rows
  while rows != 0 {
    x = rows.trailing_zeros()
    agreed = matches(look_up(parts, @representative.row(x)), look_up(table.row(parts[x]), parts))
    if ~agreed & level.made != 0 { return false }
    rows = masks.clear_first_set_bit(rows)
  }

  @search(table, study, depth + 1, next_keys, now_used, edit attempt)
}

inline fn keys_after(table: Medium, study: Study, keys: Bytes64, choice: u8) -> Bytes64 {
  by_row = stir(stir(keys, study.marks[choice]), look_up(keys, table.row(choice)))
  stir(stir(by_row, study.column_marks[choice]), look_up(keys, study.columns[choice]))
}

inline fn trace_of(table: Medium, keys: Bytes64) -> u8 {
  order = u8(table.order)
  var sum: u8 = 0
  for k in 0..64 {
    sum +%= if lane_numbers[k] < order { keys[k] } else { 0 }
  }

  sum
}

// Fills in the levels and steps. Returns the keys that each level starts with.
inline fn MediumClass.plan(edit self, study: Study) -> List<Bytes64> {
  table = @representative
  var starts = List<Bytes64>(), keys = copy study.colors
  var made: Elements = 0, generators: Elements = 0, members = List<u8>()
  while made != table.elements() {
    (generator, count) = most_common(study, keys, table.elements() & ~made)
    starts.push(keys)
    key = keys[generator]
    keys = keys_after(table, study, keys, generator)
    first_step = @steps.size
    add_generator(table, keys, generator, edit members, edit made, edit @steps)
    generators |= u64(1) << generator
    @levels.push(Level {
      generator,
      color: study.colors[generator],
      key,
      candidate_count: count,
      tries: count,
      trace: trace_of(table, keys),
      first_step: u8(first_step),
      end_step: u8(@steps.size),
      made,
      rows: if first_step == @steps.size { u64(1) << generator } else { generators },
    })
  }

  starts
}

// Returns one of the most elements that look alike, and their count. Choosing one of many tends to
// break the most ties.
inline fn most_common(study: Study, keys: Bytes64, among: Elements) -> (u8, u8) {
  var best = 0, best_count = 0, rest = among
  while rest != 0 {
    x = rest.trailing_zeros()
    alike = candidates(study, keys, study.colors[x], keys[x]) & among
    if alike.count_ones() > best_count { (best, best_count) = (x, alike.count_ones()) }
    rest &= ~alike
  }

  (u8(best), u8(best_count))
}

// Adds a step for each element that can now be made. `members` lists `made` in the order of making.
fn add_generator(
  table: Medium,
  keys: Bytes64,
  generator: u8,
  edit members: List<u8>,
  edit made: Elements,
  edit steps: List<Step>,
) {
  var next = members.size
  members.push(generator)
  made |= u64(1) << generator
  while next < members.size and made != table.elements() {
    for i in 0..=next {
      for (left, right) in [(members[next], members[i]), (members[i], members[next])] {
        product = table.product(left, right)
        if made >> product & 1 == 1 { continue }
        made |= u64(1) << product
        members.push(product)
        steps.push(Step { left, right, product, key: keys[product] })
      }
    }

    next += 1
  }
}

// Searches the representative against itself, to cut each level's tries. The last level is done
// first, since its symmetries also keep what the earlier ones have made. Returns how much of
// the budget it spent.
inline fn MediumClass.find_symmetries(
  edit self,
  study: Study,
  starts: [Bytes64],
  budget: Int,
) -> Int {
  table = @representative

  // Elements have the same label if the symmetries that have been found take one to the other.
  var labels = lane_numbers, budget_left = budget
  for depth in reverse 0..@levels.size {
    level = copy @levels[depth]
    used = if depth == 0 { u64(0) } else { @levels[depth - 1].made }
    var rest = candidates(study, starts[depth], level.color, level.key) & table.elements() & ~used
    rest &= ~orbit(labels, level.generator)
    while rest != 0 and budget_left > 0 {
      choice = u8(rest.trailing_zeros())
      var attempt = Attempt { parts: lane_numbers, names: lane_numbers, budget: budget_left }
      if @choose(table, study, depth, starts[depth], used, choice, edit attempt) {
        for x in 0..table.order {
          (from, to) = (labels[x], labels[attempt.names[x]])
          if from != to {
            labels = bytes_by(k => if labels[k] == from { to } else { labels[k] })
          }
        }
      }

      budget_left = attempt.budget
      rest &= ~orbit(labels, choice) & ~orbit(labels, level.generator)
    }

    @levels[depth].tries -= u8(orbit(labels, level.generator).count_ones() - 1)
  }

  budget - budget_left
}

inline fn orbit(labels: Bytes64, x: u8) -> Elements { matches(labels, [labels[x]; 64]) }
