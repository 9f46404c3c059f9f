// The program's steps, set up for the tests to try on a table or two.
import ./coloring { Coloring }
import ./medium { Medium }
import ./medium_coloring { Study }
import ./samples
import ./search { Goal }
import ./small { Small }
import ./small_coloring
import ./tables { Table }

pub fn study_of(table: Table) -> Study {
  var study = Study.new()
  study.color(Medium.of(table))
  study
}

// The fingerprint that the report should give a table, from the code for its order.
pub fn fingerprint_of(table: Table) -> u64 {
  if table.order > medium.max_order { return Coloring.of(table).hash }
  if table.order > small.max_order { return study_of(table).fingerprint }
  small_coloring.color_all([Small.of(table)])[0].fingerprint
}

// The general search for renamings into one table. `effort` counts the choices that it has tried.
pub type Searcher { to: Table, goal: Goal, pub readonly effort: Int = 0 }

pub fn Searcher.new(to: Table) -> Searcher { Searcher { to, goal: Goal.new(Coloring.of(to)) } }

// Also checks the renaming, if there is one.
pub fn Searcher.finds(edit self, from: Table) -> Bool {
  found = search.find_renaming(from, Coloring.of(from), @to, edit @goal, edit @effort)
  names = found else return false
  expect samples.slow_is_renaming(from, names, @to)
  true
}

pub fn general_search_finds(from: Table, to: Table) -> Bool {
  var searcher = Searcher.new(to)
  searcher.finds(from)
}
