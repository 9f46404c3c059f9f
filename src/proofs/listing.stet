// Why linking the roster's records, and then following the links, gives the report's order.
part of listing

// The positions of a class's members, from this one on.
spec fn members_from(classes: [Int], class: Int, from: Int) -> [Int] {
  opaque

  require 0 <= from <= classes.size
  decreases classes.size - from
  claim every position in result {
    from <= position < classes.size and classes[position] == class
  }

  claim every k in 0..result.size {
    every j in 0..k { result[j] < result[k] }
  }

  claim every position in 0..classes.size {
    result.count_of(position) == Int(from <= position and classes[position] == class)
  }

  claim result.size == classes[from..].count_of(class)

  if from == classes.size { return [] }
  later = members_from(classes, class, from + 1)
  if classes[from] == class { [from] + later } else { later }
}

// Whether each of these tables links to the next.
spec fn are_linked(positions: [Int], links: [Int], addresses: [Int]) -> Bool {
  links.size == addresses.size
    and (every position in positions { 0 <= position < links.size })
    and every k in 1..positions.size { links[positions[k - 1]] == addresses[positions[k]] }
}

spec fn can_follow(roster: Roster, run: Run) -> Bool {
  run.positions.size == run.size
    and run.size > 0
    and are_linked(run.positions, roster.links, roster.addresses)
    and run.head == roster.addresses[run.positions[0]]
}

spec fn heads_of(cuts: Cuts, class: Int) -> [Int] { cuts.get(class) else [] }

spec fn is_chain(group: [Int], links: [Int], addresses: [Int], chain: Chain, heads: [Int]) -> Bool {
  chain.size == group.size
    and are_linked(group, links, addresses)
    and (group.size == 0 or chain.head == addresses[group[0]])
    and heads.size == max(group.size - 1, 0) / max_run_size
    and every k, head in heads {
      head == addresses[group[group.size - (k + 1) * max_run_size]]
    }
}

// Whether the chains have just the tables from this position on.
spec fn is_linked_from(
  from: Int,
  links: [Int],
  addresses: [Int],
  chains: [Chain],
  cuts: Cuts,
  classes: [Int],
) -> Bool {
  opaque

  claim if result { links.size == addresses.size == classes.size }

  0 <= from <= classes.size
    and links.size == addresses.size == classes.size
    and (every position in from..classes.size { 0 <= classes[position] < chains.size })
    and every class, chain in chains {
      is_chain(members_from(classes, class, from), links, addresses, chain, heads_of(cuts, class))
    }
}

spec fn has_only_relinked(roster: Roster, before: Roster, from: Int) -> Bool {
  roster.starts == before.starts
    and roster.addresses == before.addresses
    and roster.lines == before.lines
    and roster.renamings == before.renamings
    and every position in 0..from { roster.links.get(position) == before.links.get(position) }
}

spec fn grows_chain(
  chain: Chain,
  heads: [Int],
  address: Int,
  grown: Chain,
  grown_heads: [Int],
) -> Bool {
  grown.head == address
    and grown.size == chain.size + 1
    and grown_heads
      == if chain.size % max_run_size == 0 and chain.size > 0 {
        heads + [chain.head]
      } else {
        heads
      }
}

proof fn links_one_more(
  position: Int,
  links: [Int],
  addresses: [Int],
  chains: [Chain],
  cuts: Cuts,
  new_chains: [Chain],
  new_cuts: Cuts,
  classes: [Int],
) {
  spec class = classes[position]

  require 0 <= position < classes.size, 0 <= class < chains.size, new_chains.size == chains.size
  require is_linked_from(position + 1, links, addresses, chains, cuts, classes)
  require grows_chain(
    chains[class],
    heads_of(cuts, class),
    addresses[position],
    new_chains[class],
    heads_of(new_cuts, class),
  )
  require every other in 0..chains.size {
    other == class
      or (new_chains[other] == chains[other] and heads_of(new_cuts, other) == heads_of(cuts, other))
  }

  claim is_linked_from(
    position,
    links.with_item_at(position, chains[class].head),
    addresses,
    new_chains,
    new_cuts,
    classes,
  )
}

// The members of these classes, one class after another.
spec fn in_turn(classes: [Int], some_classes: [Int]) -> [Int] {
  some_classes.flat_map(class => members_from(classes, class, 0))
}

proof fn heads_give_report_order(
  roster: Roster,
  chains: [Chain],
  cuts: Cuts,
  classes: [Int],
  in_order: [Int],
) {
  require is_linked_from(0, roster.links, roster.addresses, chains, cuts, classes)
  require every class in 0..chains.size { classes.has(class) }
  require is_permutation(in_order, range_list(0, chains.size))
  require every class in in_order { 0 <= class < chains.size }
  require in_order.sorted((a, b) => chains[a].head < chains[b].head)
  claim is_report_order(classes, in_turn(classes, in_order))

  unfold is_linked_from(0, roster.links, roster.addresses, chains, cuts, classes)
  prove every class in 0..chains.size {
    first_of(classes, class) < classes.size
      and chains[class].head == roster.addresses[first_of(classes, class)]
  }

  lists_in_order(classes, in_order)
  prove every position in 0..classes.size { in_order.count_of(classes[position]) == 1 } by {
    range_has_once(chains.size, classes[position])
  }
}

proof fn range_has_once(size: Int, number: Int) {
  claim range_list(0, size).count_of(number) == Int(0 <= number < size)
}

proof fn lists_in_order(classes: [Int], in_order: [Int]) {
  spec all = in_turn(classes, in_order)

  require every k in 0..in_order.size {
    every j in 0..k {
      first_of(classes, in_order[j]) < first_of(classes, in_order[k])
    }
  }

  decreases in_order.size

  claim every position in all {
    0 <= position < classes.size and in_order.has(classes[position])
  }

  claim every position in 0..classes.size {
    all.count_of(position) == in_order.count_of(classes[position])
  }

  claim every k in 0..all.size {
    every j in 0..k { comes_before(classes, all[j], all[k]) }
  }

  if in_order.last() is some(last) {
    earlier = in_order[..in_order.size - 1]
    lists_in_order(classes, earlier)
    prove in_turn(classes, in_order) == in_turn(classes, earlier) + members_from(classes, last, 0)
  }
}

proof fn part_is_run(roster: Roster, classes: [Int], run: Run, start: Int) {
  spec group = members_from(classes, run.class, 0)

  require classes.has(run.class), are_linked(group, roster.links, roster.addresses)
  require 0 <= start < start + run.size <= group.size,
    run.positions == group[start..start + run.size]
  require run.head == roster.addresses[group[start]]
  require run.class_size == if start == 0 { group.size } else { 0 }

  claim is_run(classes, run) and can_follow(roster, run)
}

// Whether the links from the cursor lead to the tables that are wanted from `at` to `end`.
spec fn is_on_track(roster: Roster, wanted: [Int], cursor: Cursor) -> Bool {
  0 <= cursor.at < cursor.end <= wanted.size
    and roster.addresses.get(wanted[cursor.at]) == cursor.address
    and every k in cursor.at + 1..cursor.end {
      roster.addresses.get(wanted[k]) is some(address)
        and roster.links.get(wanted[k - 1]) == address
    }
}

spec fn is_ahead(cursors: [Cursor], k: Int) -> Bool {
  any cursor in cursors { cursor.at <= k < cursor.end }
}

// Each member has been read, or else a cursor will get to it.
spec fn is_on_way(roster: Roster, wanted: [Int], cursors: [Cursor], members: [Member]) -> Bool {
  members.size == wanted.size
    and (every cursor in cursors { is_on_track(roster, wanted, cursor) })
    and every k, member in members { is_member(roster, member, wanted[k]) or is_ahead(cursors, k) }
}

proof fn starts_on_track(
  roster: Roster,
  wanted: [Int],
  cursors: [Cursor],
  run: Run,
  cursor: Cursor,
) {
  require can_follow(roster, run), every other in cursors { is_on_track(roster, wanted, other) }
  require cursor.address == run.head, cursor.at == wanted.size, cursor.end == wanted.size + run.size
  claim every other in cursors + [cursor] { is_on_track(roster, wanted + run.positions, other) }
}

proof fn has_first_run(classes: [Int], runs: [Run], class: Int) {
  require is_report_order(classes, listed(runs)), every run in runs { is_run(classes, run) }
  claim if classes.has(class) {
    any run in runs { run.class == class and run.class_size > 0 }
  }

  if classes.has(class) {
    first = first_of(classes, class)
    prove listed(runs).has(first)
  }
}
