// Tells apart tables that share a fingerprint, by what happens as their elements are singled out.
//
// Thousands of structures can share one fingerprint, and comparing each with all the others would
// take quadratic time. A signature costs far more than a fingerprint, though, and more than most
// comparisons. So a bucket only spends on signatures in proportion to what its searches have cost.
import parallel
import ./coloring { Coloring }
import ./tables { Renaming, Table }

// Relabeling a table never changes `hash`. `deepest` is one of the last colorings that led to it.
data Signature { hash: u64, deepest: Coloring }

// Singles out each element of the largest tie, and then does the same in the colorings that have
// the least hash, for as many whole levels as `budget` choices allow. It adds up all the hashes,
// along with those that `hash_other_ties` gets from the rest of the first coloring's ties.
fn Signature.of(table: Table, start: Coloring, budget: Int) -> Signature {
  var level: List<Coloring> = [start], hash = hash_other_ties(table, start, budget)
  var budget_left = budget
  while level.all(coloring => coloring.has_open_ties()) {
    budget_left -= level.sum(coloring => coloring.largest_tie().size)
    if budget_left < 0 { break }
    level = level.flat_map(coloring => {
      coloring.largest_tie().map(element => coloring.single_out(table, element))
    })

    for coloring in level { hash +%= coloring.hash }
    least = level.map(coloring => coloring.hash).min() else panic("a tie has elements")
    level.retain(coloring => coloring.hash == least)
  }

  Signature { hash, deepest: level[0] }
}

// The largest tie may show nothing of the others, as when it's many copies of a small part. So
// their elements are each singled out too, one level deep, once the budget is twice the size of
// all the ties. Those choices aren't taken from the budget.
fn hash_other_ties(table: Table, start: Coloring, budget: Int) -> u64 {
  (ties, largest) = (start.open_ties(), start.largest_tie())
  if budget < 2 * ties.sum(tie => tie.size) { return 0 }
  var hash: u64 = 0
  for tie in ties.filter(tie => tie != largest) {
    for element in tie { hash +%= start.single_out(table, element).hash }
  }

  hash
}

// Says which of a bucket's classes each of its tables could be in. Tables are named by their places
// in the bucket, and classes are numbered from 0 as they're added.
pub type Sieve {
  // Each table's signature. They can only be compared because they all have the same budget.
  signatures: List<Signature>,
  budget: Int = 0,

  // The first table of each class, and the classes that have each signature, in order.
  founders: List<Int> = [],
  classes: Map<u64, List<Int>> = Map(),
}

// Signatures may make this many choices for each that the searches have. All the cores share them,
// while a bucket's searches are on one.
const generosity = 8

// A signature may hold a coloring for each choice, so this limits its memory.
const max_budget = 1 << 16

// `bucket` has the tables' positions in `colorings`.
pub fn Sieve.new(colorings: [Coloring], bucket: [Int]) -> Sieve {
  Sieve { signatures: bucket.map(position => Signature { hash: 0, deepest: colorings[position] }) }
}

// Returns the classes that this table has to be compared with.
pub fn Sieve.candidates(self, place: Int) -> List<Int> {
  @classes.get(@signatures[place].hash) else []
}

// If their signatures leave no open ties, this nearly always turns the table into the class's
// first.
pub fn Sieve.guess_renaming(self, place: Int, class: Int) -> Renaming? {
  from = @signatures[place].deepest
  to = @signatures[@founders[class]].deepest
  if from.resembles(to) { from.guess_renaming(to) } else { none }
}

pub fn Sieve.add_class(edit self, founder: Int) {
  @classes.get_or_insert(@signatures[founder].hash, []).push(@founders.size)
  @founders.push(founder)
}

// Signs the tables again if `effort` pays for over twice the last budget. That's how many choices
// the bucket's searches have tried so far.
pub fn Sieve.sharpen(edit self, all: [Table], colorings: [Coloring], bucket: [Int], effort: Int) {
  budget = min(generosity * effort / bucket.size, max_budget)
  if budget <= 2 * @budget { return }
  @budget = budget
  @signatures =
    parallel.map(bucket, position => Signature.of(all[position], colorings[position], budget))
  @classes = Map()
  for founder in replace(edit @founders, []) { @add_class(founder) }
}
