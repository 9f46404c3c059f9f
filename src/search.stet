// A backtracking search for a renaming that turns a table into a goal.
//
// Where colors leave a tie, the goal singles out one of the tied elements, and the table tries each
// of its own in that part. Both are then colored again, and a choice is dropped if they differ.
//
// A table with k interchangeable parts would fail in k! ways that are all alike. So once a choice
// has failed, the search skips those that a symmetry of the table takes to it. Colors only ever
// split in place, so a symmetry between two choices keeps all the colors that came before them.
import ./coloring { Coloring }
import ./orbits { Orbits }
import ./tables { Renaming, Table }

// The goal's choices never change, so they're made once for all the tables that it's compared with.
// Each coloring is the one before it with another element singled out. `last_depth` is where a
// search last started on a tie.
pub type Goal { colorings: List<Coloring>, last_depth: Int = 0 }

pub fn Goal.new(take start: Coloring) -> Goal { Goal { colorings: [start] } }

// A choice that resembled the goal's but led nowhere, and the effort that it took to learn that.
type DeadEnd { goal: Goal, cost: Int }

// Returns a renaming from `from` to `to`, or none if they're different structures. `start` is the
// coloring of `from`, and `goal` was made from that of `to`. It adds the choices that it tries to
// `effort`.
pub fn find_renaming(
  from: Table,
  start: Coloring,
  to: Table,
  edit goal: Goal,
  edit effort: Int,
) -> Renaming? {
  claim if result is some(names) { tables.turns_into(from, names, to) }

  if not start.resembles(goal.colorings[0]) { return none }
  search_below(from, start, to, edit goal, 0, edit effort, none)
}

// Finds a renaming that takes `coloring` to the goal's coloring at this depth. `effort` counts the
// choices that have been tried. Only a search for a symmetry has a limit, at which it gives up.
fn search_below(
  from: Table,
  coloring: Coloring,
  to: Table,
  edit goal: Goal,
  depth: Int,
  edit effort: Int,
  limit: Int?,
) -> Renaming? {
  claim if result is some(names) { tables.turns_into(from, names, to) }

  // A wrong guess is usually refused at once. A right one saves singling out each of many elements
  // that are interchangeable.
  guess = coloring.guess_renaming(goal.colorings[depth])
  if tables.is_renaming(from, guess, to) { return guess }
  if not goal.colorings[depth].has_open_ties() { return none }

  goal.last_depth = depth
  var dead_ends = List<DeadEnd>(), orbits = Orbits.new(from.order)
  for element in coloring.largest_tie() {
    if limit is some(most) and effort >= most { return none }
    if not orbits.visit(element) { continue }
    effort += 1
    goal.extend_past(to, depth)
    next = coloring.single_out(from, element)
    if not next.resembles(goal.colorings[depth + 1]) { continue }
    if find_symmetry(from, next, edit dead_ends, edit effort) is some(symmetry) {
      orbits.join(symmetry)
      continue
    }

    effort_before = effort
    found = search_below(from, next, to, edit goal, depth + 1, edit effort, limit)
    if found is some(names) { return names }
    if dead_ends.is_empty() and is_blocked(from, coloring, to, goal, depth, edit effort) {
      return none
    }

    // Without open ties, there was nothing below this choice for a symmetry to save.
    if next.has_open_ties() {
      dead_ends.push(DeadEnd { goal: Goal.new(next), cost: effort - effort_before })
    }
  }

  none
}

// If the choices from this depth on never split the tie that the search has just failed at, they
// may have nothing to do with it. Returns whether that tie has no choice that looks right even
// without them, in which case no renaming keeps this depth's colors.
fn is_blocked(
  from: Table,
  coloring: Coloring,
  to: Table,
  goal: Goal,
  depth: Int,
  edit effort: Int,
) -> Bool {
  here = goal.colorings[depth]
  tie = goal.colorings[goal.last_depth].largest_tie()
  color = here.color_of(tie[0])
  if goal.last_depth == depth or here.elements_of(color).size != tie.size { return false }
  wanted = here.single_out(to, tie[0])
  for element in coloring.elements_of(color) {
    effort += 1
    if coloring.single_out(from, element).resembles(wanted) { return false }
  }

  true
}

// Looks for a renaming of the table into itself that takes a choice to one that has failed. It's
// worth about as much effort as one more dead end would be, which is shared among them.
fn find_symmetry(
  table: Table,
  choice: Coloring,
  edit dead_ends: [DeadEnd],
  edit effort: Int,
) -> Renaming? {
  claim if result is some(names) { tables.turns_into(table, names, table) }

  count = dead_ends.size
  for edit dead_end in dead_ends {
    limit = effort + dead_end.cost / count
    found = search_below(table, choice, table, edit dead_end.goal, 0, edit effort, limit)
    if found is some(symmetry) { return symmetry }
  }

  none
}

fn Goal.extend_past(edit self, table: Table, depth: Int) {
  if depth + 1 < @colorings.size { return }
  last = @colorings[depth]
  @colorings.push(last.single_out(table, last.largest_tie()[0]))
}
