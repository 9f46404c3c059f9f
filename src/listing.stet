// Puts the tables in the report's order: a class at a time, each in the order of the input.
part proofs/listing

import ./roster { Member, Roster, Seat, no_member }

// Some neighboring members of a class, of which `head` is the address of the first. `class_size` is
// 0 except in a class's first run. Long chains are cut into runs so that many can be read at once.
pub data Run { class: Int, class_size: Int, head: Int, size: u8, positions: ProofOnly<List<Int>> }

const max_run_size = 64

// `classes` has the number of each table's class.
pub type Listing {
  pub readonly roster: Roster,
  pub readonly runs: List<Run>,
  pub readonly classes: ProofOnly<List<Int>>,
}
  claim @classes.size == @roster.links.size
  claim is_report_order(@classes, listed(@runs))
  claim every run in @runs { is_run(@classes, run) and can_follow(@roster, run) }

// The positions of the tables in these runs, as they're listed.
pub spec fn listed(runs: [Run]) -> [Int] { runs.flat_map(run => run.positions) }

// Every table is listed exactly once. Classes come in the order of their first members, and each
// one's members come together, in the order of the input.
pub spec fn is_report_order(classes: [Int], positions: [Int]) -> Bool {
  opaque

  (every position in positions { 0 <= position < classes.size })
    and (every position in 0..classes.size { positions.count_of(position) == 1 })
    and every k in 0..positions.size {
      every j in 0..k { comes_before(classes, positions[j], positions[k]) }
    }
}

pub spec fn comes_before(classes: [Int], a: Int, b: Int) -> Bool {
  0 <= a < classes.size
    and 0 <= b < classes.size
    and if classes[a] == classes[b] {
      a < b
    } else {
      first_of(classes, classes[a]) < first_of(classes, classes[b])
    }
}

// The position of a class's first member, or the count of tables if it has none.
pub spec fn first_of(classes: [Int], class: Int) -> Int {
  opaque

  claim 0 <= result <= classes.size and (result == classes.size or classes[result] == class)
  claim every position in 0..result { classes[position] != class }

  classes.find(class) else classes.size
}

// A run is all in one class. It has that class's size if it starts with the class's first member,
// which is nowhere else in it.
pub spec fn is_run(classes: [Int], run: Run) -> Bool {
  first = first_of(classes, run.class)
  run.positions.size == run.size
    and run.size > 0
    and (every k, position in run.positions {
      classes.get(position) == run.class and (k == 0 or position != first)
    })
    and run.class_size == if run.positions[0] == first { classes.count_of(run.class) } else { 0 }
}

// The members of a class that have been linked so far.
type Chain { head: Int = 0, size: Int = 0 }

// The heads of each long class's full runs, from the input's end to its start.
type Cuts = Map<Int, List<Int>>

// Links the members of each class. `number_of` takes a class, as it was placed, to a number below
// `class_count`, and `classes` says what it makes of each table's.
pub inline fn Listing.of(
  take unsorted: Roster,
  class_count: Int,
  classes: ProofOnly<List<Int>>,
  number_of: fn(Int) -> Int,
) -> Listing {
  proved require classes.size == unsorted.links.size
  proved require every position, link in unsorted.links { number_of(link) == classes[position] }
  proved require every class in 0..class_count { classes.has(class) }
  claim result.classes == classes
  claim result.roster.lines == unsorted.lines and result.roster.renamings == unsorted.renamings

  spec given = unsorted
  var roster = unsorted, chains = List.filled(class_count, Chain {}), cuts = Cuts()
  for sheet in reverse 0..roster.starts.size - 1 {
    invariant has_only_relinked(roster, given, given.starts[sheet]) and chains.size == class_count

    for position in reverse roster.starts[sheet]..roster.starts[sheet + 1] {
      invariant has_only_relinked(roster, given, position) and chains.size == class_count
      invariant is_linked_from(position, roster.links, roster.addresses, chains, cuts, classes)

      seat = Seat { sheet, position }
      class = number_of(roster.link(seat))
      add_to_front(edit roster, edit chains, edit cuts, seat, class, classes)
    }
  }

  runs = runs_of(chains, cuts, proof_only(roster), classes)
  Listing { roster, runs, classes }
}

inline fn add_to_front(
  edit roster: Roster,
  edit chains: [Chain],
  edit cuts: Cuts,
  seat: Seat,
  class: Int,
  classes: ProofOnly<List<Int>>,
) {
  proved require classes.get(seat.position) == class
  proved require is_linked_from(
    seat.position + 1,
    roster.links,
    roster.addresses,
    chains,
    cuts,
    classes,
  )
  claim is_linked_from(seat.position, roster.links, roster.addresses, chains, cuts, classes)
  claim has_only_relinked(roster, old roster, seat.position)

  spec (links, chains_before, cuts_before) = (roster.links, chains, cuts)
  chain = copy chains[class]
  if (chain.size % max_run_size == 0) & (chain.size > 0) {
    cuts.get_or_insert(class, []).push(chain.head)
  }

  chains[class] = Chain { head: roster.set_link(seat, chain.head), size: chain.size + 1 }
  proof links_one_more(
    seat.position, links, roster.addresses, chains_before, cuts_before, chains, cuts, classes,
  )
}

fn runs_of(
  chains: [Chain],
  cuts: Cuts,
  roster: ProofOnly<Roster>,
  classes: ProofOnly<List<Int>>,
) -> List<Run> {
  proved require is_linked_from(0, roster.links, roster.addresses, chains, cuts, classes)
  proved require every class in 0..chains.size { classes.has(class) }
  claim is_report_order(classes, listed(result))
  claim every run in result { is_run(classes, run) and can_follow(roster, run) }

  var in_order = List.filled_by(chains.size, class => class)
  in_order.sort_by_int(class => chains[class].head)
  proof heads_give_report_order(roster, chains, cuts, classes, in_order)
  var runs = List<Run>()
  runs.reserve(chains.size + cuts.values().sum(heads => heads.size))
  for done, class in in_order {
    invariant listed(runs) == in_turn(classes, in_order[..done])

    add_runs(edit runs, class, chains[class], cuts, roster, classes)
  }

  runs
}

inline fn add_runs(
  edit runs: List<Run>,
  class: Int,
  chain: Chain,
  cuts: Cuts,
  roster: ProofOnly<Roster>,
  classes: ProofOnly<List<Int>>,
) {
  spec group = members_from(classes, class, 0)
  proved require classes.has(class)
  proved require is_chain(group, roster.links, roster.addresses, chain, heads_of(cuts, class))
  proved require every run in runs { is_run(classes, run) and can_follow(roster, run) }
  claim listed(runs) == listed(old runs) + group
  claim every run in runs { is_run(classes, run) and can_follow(roster, run) }

  spec (all, before) = (members_from(classes, class, 0), listed(runs))
  full_runs = (chain.size - 1) / max_run_size
  size = chain.size - full_runs * max_run_size
  first = Run {
    class,
    class_size: chain.size,
    head: chain.head,
    size: u8(size),
    positions: proof_only(all[..size]),
  }

  proof part_is_run(roster, classes, first, 0)
  runs.push(first)
  for left in reverse 0..full_runs {
    invariant listed(runs) == before + all[..chain.size - left * max_run_size]

    spec start = chain.size - (left + 1) * max_run_size
    run = Run {
      class,
      class_size: 0,
      head: cuts[class][left],
      size: max_run_size,
      positions: proof_only(all[start..start + max_run_size]),
    }

    proof part_is_run(roster, classes, run, start)
    runs.push(run)
  }
}

// Returns the position of each class's first member.
pub fn Listing.firsts(self, class_count: Size) -> List<Int> {
  claim every class in 0..class_count {
    if @classes.has(class) { result.get(class) == first_of(@classes, class) }
  }

  var firsts = List.filled(class_count, 0)
  for done, run in @runs {
    invariant every earlier in @runs[..done] {
      if earlier.class_size > 0 {
        firsts.get(earlier.class) == first_of(@classes, earlier.class)
      }
    }

    if run.class_size > 0 { firsts[run.class] = @roster.member_at(run.head).0.position }
  }

  prove every class in 0..class_count {
    if @classes.has(class) { firsts.get(class) == first_of(@classes, class) }
  } by {
    has_first_run(@classes, @runs, class)
  }

  firsts
}

type Cursor { address: Int, at: Int, end: Int }

// Returns the members of each of runs[start..end] in turn. It takes a step along every run before
// it takes the next, so that their cache misses overlap.
pub fn Listing.members(self, start: Int, end: Int) -> List<Member> {
  require 0 <= start <= end <= @runs.size
  claim result.size == listed(@runs[start..end]).size
  claim every k, position in listed(@runs[start..end]) { is_member(@roster, result[k], position) }

  runs = @runs[start..end]
  var cursors = List<Cursor>(), count = 0
  for done, run in runs {
    invariant count == listed(runs[..done]).size
    invariant every k in 0..count { is_ahead(cursors, k) }

    cursor = Cursor { address: run.head, at: count, end: count + run.size }
    proof starts_on_track(@roster, listed(runs[..done]), cursors, run, cursor)
    cursors.push(cursor)
    count += run.size
  }

  spec wanted = listed(runs)
  var members = List.filled(count, no_member)
  while not cursors.is_empty() {
    // Each member has been found, or else is ahead of a cursor.
    invariant is_on_way(@roster, wanted, cursors, members)

    step(@roster, edit cursors, edit members, proof_only(wanted))
  }

  members
}

// Reads a member for each cursor, and drops the cursors that have reached their ends.
inline fn step(
  roster: Roster,
  edit cursors: List<Cursor>,
  edit members: [Member],
  wanted: ProofOnly<List<Int>>,
) {
  proved require is_on_way(roster, wanted, cursors, members)
  claim is_on_way(roster, wanted, cursors, members)

  spec before = cursors
  var kept = 0
  for i in 0..cursors.size {
    invariant 0 <= kept <= i and cursors.size == before.size and members.size == wanted.size
    invariant every j in i..before.size { cursors[j] == before[j] }
    invariant every k, member in members {
      is_member(roster, member, wanted[k])
        or (any j in 0..kept { cursors[j].at <= k < cursors[j].end })
        or any j in i..before.size { before[j].at <= k < before[j].end }
    }

    cursor = copy cursors[i]
    (member, next) = roster.member_at(cursor.address)
    roster.prefetch(next)
    members[cursor.at] = member
    cursors[kept] = Cursor { address: next, at: cursor.at + 1, end: cursor.end }
    kept += Int(cursor.at + 1 < cursor.end)
  }

  cursors.truncate(kept)
}

pub spec fn is_member(roster: Roster, member: Member, position: Int) -> Bool {
  member.position == position and roster.has_member(member)
}
