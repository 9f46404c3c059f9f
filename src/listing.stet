// Puts the tables in the report's order: a class at a time, each in the order of the input.
import ./roster { Member, Roster, Seat, no_member }

// Some neighboring members of a class, of which `head` is the address of the first. `class_size` is
// 0 except in a class's first run. Long chains are cut into runs so that many can be read at once.
pub data Run { class: Int, class_size: Int, head: Int, size: Int }

const max_run_size = 64

type Chain { head: Int = 0, size: Int = 0 }

// `runs` has each class's members in turn.
pub type Listing { pub readonly roster: Roster, pub readonly runs: List<Run> }

// Links the members of each class. `number_of` takes a class, as it was placed, to a number below
// `class_count`.
pub inline fn Listing.of(
  take roster: Roster,
  class_count: Int,
  number_of: fn(Int) -> Int,
) -> Listing {
  var chains = List.filled(class_count, Chain {}), cuts = List<(Int, Int)>()
  for sheet in reverse 0..roster.starts.size - 1 {
    for position in reverse roster.starts[sheet]..roster.starts[sheet + 1] {
      seat = Seat { sheet, position }
      class = number_of(roster.link(seat))
      edit chain = chains[class]
      if (chain.size % max_run_size == 0) & (chain.size > 0) { cuts.push((class, chain.head)) }
      chain = Chain { head: roster.set_link(seat, chain.head), size: chain.size + 1 }
    }
  }

  Listing { roster, runs: runs_of(chains, cuts) }
}

// Each cut is a class and the head of a full run, and they go from the input's end to its start.
fn runs_of(chains: [Chain], cuts: [(Int, Int)]) -> List<Run> {
  var classes = List.filled_by(chains.size, class => class)
  classes.sort_by_int(class => chains[class].head)
  var runs = List<Run>(), ends = List.filled(chains.size, 0)
  runs.reserve(chains.size + cuts.size)
  for class in classes {
    chain = chains[class]
    full_runs = (chain.size - 1) / max_run_size
    size = chain.size - full_runs * max_run_size
    runs.push(Run { class, class_size: chain.size, head: chain.head, size })
    runs.grow_by(full_runs, Run { class, class_size: 0, head: 0, size: max_run_size })
    ends[class] = runs.size
  }

  for (class, head) in cuts {
    ends[class] -= 1
    runs[ends[class]].head = head
  }

  runs
}

type Cursor { address: Int, at: Int, end: Int }

// Returns the members of each of runs[start..end] in turn. It takes a step along every run before
// it takes the next, so that their cache misses overlap.
pub fn Listing.members(self, start: Int, end: Int) -> List<Member> {
  var cursors = List<Cursor>(), count = 0
  for run in @runs[start..end] {
    cursors.push(Cursor { address: run.head, at: count, end: count + run.size })
    count += run.size
  }

  var members = List.filled(count, no_member)
  while not cursors.is_empty() {
    var kept = 0
    for i in 0..cursors.size {
      cursor = copy cursors[i]
      (member, next) = @roster.member_at(cursor.address)
      @roster.prefetch(next)
      members[cursor.at] = member
      cursors[kept] = Cursor { address: next, at: cursor.at + 1, end: cursor.end }
      kept += Int(cursor.at + 1 < cursor.end)
    }

    cursors.truncate(kept)
  }

  members
}
