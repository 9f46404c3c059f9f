// A backtracking search for a renaming that turns a table into a goal.
//
// Where colors leave a tie, the goal singles out one of the tied elements, and the table tries each
// of its own in that part. Both are then colored again, and a choice is dropped if they differ.
import ./coloring { Coloring }
import ./tables { Renaming, Table }

// The goal's choices never change, so they're made once for all the tables that it's compared with.
// Each coloring is the one before it with another element singled out.
pub type Goal { colorings: List<Coloring> }

pub fn Goal.new(take start: Coloring) -> Goal { Goal { colorings: [start] } }

// Returns a renaming from `from` to `to`, or none if they're different structures. `start` is the
// coloring of `from`, and `goal` was made from that of `to`.
pub fn find_renaming(from: Table, start: Coloring, to: Table, edit goal: Goal) -> Renaming? {
  claim if result is some(names) { tables.turns_into(from, names, to) }

  if not start.resembles(goal.colorings[0]) { return none }
  search_below(from, start, to, edit goal, 0)
}

// Finds a renaming that takes `coloring` to the goal's coloring at this depth.
fn search_below(
  from: Table,
  coloring: Coloring,
  to: Table,
  edit goal: Goal,
  depth: Int,
) -> Renaming? {
  claim if result is some(names) { tables.turns_into(from, names, to) }

  // A wrong guess is usually refused at once. A right one saves singling out each of many elements
  // that are interchangeable.
  guess = coloring.guess_renaming(goal.colorings[depth])
  if tables.is_renaming(from, guess, to) { return guess }
  if not coloring.has_ties() { return none }

  goal.extend_past(to, depth)
  for element in coloring.largest_tie() {
    next = coloring.single_out(from, element)
    if not next.resembles(goal.colorings[depth + 1]) { continue }
    if search_below(from, next, to, edit goal, depth + 1) is some(names) { return names }
  }

  none
}

fn Goal.extend_past(edit self, table: Table, depth: Int) {
  if depth + 1 < @colorings.size { return }
  last = @colorings[depth]
  @colorings.push(last.single_out(table, last.largest_tie()[0]))
}
