// The general search: it backtracks to find a renaming that turns a table of any order into a goal.
//
// Where colors leave a tie, the goal singles out one of the tied elements, and the table tries each
// of its own of that color. Both are then colored again, and the search goes on one level deeper.
//
// Each renaming that's found is checked, but it isn't proved that none is missed. That rests on
// each of these four shortcuts skipping only choices that can't succeed, or that another stands
// for.
//
// - Colors. A choice is dropped if its coloring doesn't resemble the goal's. Colors don't depend on
//   names, so a renaming that made this choice would take the one coloring to the other.
// - Twins. A tie among twins is never broken. Swapping two of them keeps the table and its colors,
//   so if any way to pair them off works, they all do. Once there are no other ties, one guess
//   settles it.
// - Symmetries. A table with k interchangeable parts would fail in k! ways that are all alike. So
//   once a choice has failed, those that a symmetry of the table takes to it are skipped. Colors
//   only ever split in place, so such a symmetry keeps all the colors that came before the choice,
//   and would turn a renaming below the one choice into a renaming below the other.
// - Blocked ties. A renaming has to pair each of the goal's elements with one that looks like it.
//   So if one has no such match at this depth, no choice here can succeed. See `is_blocked`.
import ./coloring { Coloring }
import ./orbits { Orbits }
import ./tables { Renaming, Table }

// The goal's choices never change, so they're made once for all the tables that it's compared with.
// Each coloring is the one before it with another element singled out.
pub type Goal { colorings: List<Coloring> }

pub fn Goal.new(take start: Coloring) -> Goal { Goal { colorings: [start] } }

fn Goal.extend_past(edit self, table: Table, depth: Int) {
  if depth + 1 < @colorings.size { return }
  last = @colorings[depth]
  @colorings.push(last.single_out(table, last.largest_tie()[0]))
}

// One search, for a renaming that turns `from` into `to`.
type Search {
  from: read Table,
  to: read Table,

  // The effort at which it gives up. Only a search for a symmetry has one, since missing a symmetry
  // only costs time.
  limit: Int? = none,

  // The depth of the last tie that it started on. After a failure, that's the likely cause.
  last_tie_depth: Int = 0,
}

// A choice that resembled the goal's but led nowhere, and the effort that it took to learn that.
type DeadEnd { goal: Goal, cost: Int }

// Returns a renaming from `from` to `to`, or none if they're different structures. `start` is the
// coloring of `from`, and `goal` was made from that of `to`. It adds the choices that it tries to
// `effort`.
pub fn find_renaming(
  from: Table,
  start: Coloring,
  to: Table,
  edit goal: Goal,
  edit effort: Int,
) -> Renaming? {
  claim if result is some(names) { tables.turns_into(from, names, to) }

  if not start.resembles(goal.colorings[0]) { return none }
  var search = Search { from, to }
  search.find_below(start, edit goal, 0, edit effort)
}

// Finds a renaming that takes `coloring` to the goal's coloring at this depth. `effort` counts the
// choices that have been tried.
fn Search.find_below(
  edit self,
  coloring: Coloring,
  edit goal: Goal,
  depth: Int,
  edit effort: Int,
) -> Renaming? {
  claim @from == old @from and @to == old @to
  claim if result is some(names) { tables.turns_into(@from, names, @to) }

  // A wrong guess is usually refused at once. A right one saves singling out each of many elements
  // that are interchangeable.
  guess = coloring.guess_renaming(goal.colorings[depth])
  if tables.is_renaming(@from, guess, @to) { return guess }
  if not goal.colorings[depth].has_open_ties() { return none }

  @last_tie_depth = depth
  var dead_ends = List<DeadEnd>(), orbits = Orbits.new(@from.order)
  for element in coloring.largest_tie() {
    if @limit is some(most) and effort >= most { return none }
    if not orbits.visit(element) { continue }
    effort += 1
    goal.extend_past(@to, depth)
    next = coloring.single_out(@from, element)
    if not next.resembles(goal.colorings[depth + 1]) { continue }
    if find_symmetry(@from, next, edit dead_ends, edit effort) is some(symmetry) {
      orbits.join(symmetry)
      continue
    }

    effort_before = effort
    if @find_below(next, edit goal, depth + 1, edit effort) is some(names) { return names }

    // It would be just as safe to ask this after every failure. But whether a tie is blocked
    // doesn't depend on which choice failed, so asking again after the first dead end would mostly
    // repeat the same work.
    if dead_ends.is_empty() and @is_blocked(coloring, goal, depth, edit effort) { return none }

    // Without open ties, there was nothing below this choice for a symmetry to save.
    if next.has_open_ties() {
      dead_ends.push(DeadEnd { goal: Goal.new(next), cost: effort - effort_before })
    }
  }

  none
}

// Returns true only if no renaming keeps this depth's colors, because one of the goal's elements
// looks like none of the table's once they're singled out. Any element would be safe to try. This
// takes one from the tie that the search has just failed at.
fn Search.is_blocked(self, coloring: Coloring, goal: Goal, depth: Int, edit effort: Int) -> Bool {
  // It's only worth trying if that tie is deeper, and the choices on the way there never split it.
  // Then they may have had nothing to do with the failure.
  if @last_tie_depth == depth { return false }
  here = goal.colorings[depth]
  tie = goal.colorings[@last_tie_depth].largest_tie()
  color = here.color_of(tie[0])
  if here.elements_of(color).size != tie.size { return false }

  wanted = here.single_out(@to, tie[0])
  for element in coloring.elements_of(color) {
    effort += 1
    if coloring.single_out(@from, element).resembles(wanted) { return false }
  }

  true
}

// Looks for a renaming of the table into itself that takes a choice to one that has failed. It's
// worth about as much effort as one more dead end would be, which is shared among them.
fn find_symmetry(
  table: Table,
  choice: Coloring,
  edit dead_ends: [DeadEnd],
  edit effort: Int,
) -> Renaming? {
  claim if result is some(names) { tables.turns_into(table, names, table) }

  count = dead_ends.size
  for edit dead_end in dead_ends {
    var search = Search { from: table, to: table, limit: effort + dead_end.cost / count }
    found = search.find_below(choice, edit dead_end.goal, 0, edit effort)
    if found is some(symmetry) { return symmetry }
  }

  none
}
