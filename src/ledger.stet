// The classes so far, and the tables that have been placed in them. Every way to place a table is
// here, and has to keep the claims on Ledger.
import ./catalog { Catalog, Founders, is_apart_from }
import ./classes { Class, is_valid_class, times_listed }
import ./medium_search { MediumClass }
import ./queues { times_seated }
import ./roster { Roster, Seat }
import ./sheets { Sheet }
import ./small { PerElement, Small }
import ./small_coloring { SmallColoring, is_coloring_of }
import ./small_search { SmallClass }
import ./tables { Element, Table, turns_into }

// `tables` are all that have been read. One that has no renaming yet is waiting for a class.
pub type Ledger {
  pub readonly catalog: Catalog,
  pub readonly roster: Roster,
  pub readonly tables: ProofOnly<List<Table>>,
}
  claim renames_placed(@tables, @roster.links, @roster.renamings, @catalog.founders)
  claim has_founders_first(@tables, @roster.links, @roster.renamings, @catalog.founders)

// Each table that's been placed has a renaming into the founder of its own class.
pub spec fn renames_placed(
  tables: [Table],
  ids: [Int],
  renamings: [List<Element>],
  founders: Founders,
) -> Bool {
  tables.size == ids.size == renamings.size and every position, names in renamings {
    names == []
      or (founders.get(ids[position]) is some(founder)
        and fits(tables[position], names, founder.table))
  }
}

// This only keeps the prover from looking into turns_into where it has no need to.
pub spec fn fits(from: Table, names: [Element], to: Table) -> Bool {
  opaque

  claim if result { names.size > 0 }

  turns_into(from, names, to)
}

// Each class's founder is one of its members, and comes before the others.
pub spec fn has_founders_first(
  tables: [Table],
  ids: [Int],
  renamings: [List<Element>],
  founders: Founders,
) -> Bool {
  tables.size == ids.size == renamings.size
    and (every id: Int {
      if founders.get(id) is some(founder) {
        tables.get(founder.position) == founder.table
          and ids[founder.position] == id
          and renamings[founder.position] != []
      }
    })
    and every position, names in renamings {
      names == [] or (founders.get(ids[position]) is some(founder) and founder.position <= position)
    }
}

// This is 1 if the table at this position is waiting for a class, and otherwise 0.
pub spec fn waiting(renamings: [List<Element>], position: Int) -> Int {
  Int(0 <= position < renamings.size and renamings[position].size == 0)
}

pub spec fn Ledger.waiting(self, position: Int) -> Int { waiting(@roster.renamings, position) }

// Whether this has the same tables as `before`, and all of its classes.
pub spec fn Ledger.follows(self, before: Ledger) -> Bool {
  @tables == before.tables
    and @roster.lines == before.roster.lines
    and keeps(@catalog.founders, before.catalog.founders)
}

pub spec fn keeps(founders: Founders, before: Founders) -> Bool {
  every id: Int {
    if before.has(id) { founders.get(id) == before.get(id) }
  }
}

// Whether this is the ledger `before` with just this table placed.
pub spec fn Ledger.has_placed(self, before: Ledger, placed: Int) -> Bool {
  @follows(before) and every position: Int {
    @waiting(position) == before.waiting(position) - Int(position == placed)
  }
}

// Whether every class was started before this position.
pub spec fn Ledger.is_founded_before(self, position: Int) -> Bool {
  every id: Int {
    if @catalog.founders.get(id) is some(founder) { founder.position < position }
  }
}

pub fn Ledger.new() -> Ledger {
  claim result.tables == [] and result.roster.lines == []

  Ledger { catalog: Catalog.new(), roster: Roster.new(), tables: proof_only([]) }
}

// Adds the next piece's tables, and returns the seat of the first.
pub fn Ledger.add_sheet(
  edit self,
  take sheet: Sheet,
  lines_before: Size,
  tables: ProofOnly<List<Table>>,
) -> Seat {
  proved require renames_placed(tables, sheet.links, sheet.renamings, @catalog.founders)
  claim result.position == old @tables.size and @is_founded_before(result.position)
  claim @tables == old @tables + tables and identical(@catalog, old @catalog)
  claim @roster.renamings == old @roster.renamings + sheet.renamings
  claim @roster.lines == old @roster.lines + sheet.lines.map(line => lines_before + line)

  @tables = proof_only(@tables + tables)
  @roster.add(sheet, lines_before)
}

pub inline fn Ledger.join_small(edit self, seat: Seat, table: Small, id: Int, names: PerElement) {
  proved require @waiting(seat.position) == 1 and @tables[seat.position] == table.table()
  proved require @catalog.founders.get(id) is some(founder)
    and founder.position < seat.position
    and small.renames(table, names, founder.table)
  claim @has_placed(old self, seat.position) and identical(@catalog, old @catalog)

  @roster.place_packed(seat, id, names, table.order)
}

pub inline fn Ledger.start_small(edit self, seat: Seat, table: Small, coloring: SmallColoring) {
  proved require is_coloring_of(table, coloring)
  proved require is_apart_from(table.table(), @catalog.founders, 0, @catalog.small.classes.size)
  proved require @waiting(seat.position) == 1 and @tables[seat.position] == table.table()
  claim @has_placed(old self, seat.position)
  claim if (old self).is_founded_before(seat.position) { @is_founded_before(seat.position + 1) }

  proof identity_fits(table.table(), small.renaming(small.identity, table.order))
  id = @catalog.add_small(SmallClass.new(table, coloring), seat.position)
  @roster.place_packed(seat, id, small.identity, table.order)
}

proof fn identity_fits(table: Table, names: [Element]) {
  require names.size == table.order, every x, name in names { name == x }
  claim fits(table, names, table)
}

// What the catalog keeps of a class that isn't small. One of the general tier has its fingerprint.
pub type Representative = medium(MediumClass) | general(Table, u64)

pub spec fn Representative.table(self) -> Table {
  match self {
    :medium(class) => class.table()
    :general(table, _) => table
  }
}

// Whether these tables are waiting at these seats, in the order of the input.
pub spec fn Ledger.has_queue(self, seats: [Seat], queue: [Table]) -> Bool {
  seats.size == queue.size
    and (every k, seat in seats { @tables.get(seat.position) == queue[k] })
    and every k in 0..seats.size {
      every j in 0..k { seats[j].position < seats[k].position }
    }
}

// Adds the classes that some waiting tables were sorted into. Those tables are queue[k] at
// seats[k], and the classes name them by k. One that's in none of the classes goes on waiting.
pub fn Ledger.add_classes(
  edit self,
  seats: [Seat],
  queue: ProofOnly<List<Table>>,
  found: [Class],
  take representatives: List<Representative>,
) {
  proved require @has_queue(seats, queue) and every seat in seats { @waiting(seat.position) == 1 }
  proved require every class in found { is_valid_class(queue, class) }
  proved require every k in 0..seats.size { times_listed(found, k) <= 1 }
  proved require representatives.size == found.size
    and every i, class in found { representatives[i].table() == queue[class.representative] }
  claim @follows(old self) and @leaves_others(old self, seats)
  claim every k, seat in seats { @waiting(seat.position) == 1 - times_listed(found, k) }
  claim if every k in 0..seats.size { times_listed(found, k) == 1 } {
    every position: Int {
      @waiting(position) == (old self).waiting(position) - times_seated(seats, position)
    }
  }

  for i, representative in take representatives {
    invariant @follows(old self) and @leaves_others(old self, seats)
    invariant every k, seat in seats { @waiting(seat.position) == 1 - times_listed(found[..i], k) }

    @add_class(seats, queue, found[i], representative)
  }

  prove every position: Int {
    times_seated(seats, position) == Int(any seat in seats { seat.position == position })
  } by {
    seated_once(seats, position)
  }
}

spec fn times_in(members: [classes.Match], k: Int) -> Int {
  members.count(member => member.position == k)
}

spec fn Ledger.leaves_others(self, before: Ledger, seats: [Seat]) -> Bool {
  every position: Int {
    @waiting(position) == before.waiting(position) or times_seated(seats, position) > 0
  }
}

proof fn seated_once(seats: [Seat], position: Int) {
  require every k in 0..seats.size {
    every j in 0..k { seats[j].position < seats[k].position }
  }

  claim times_seated(seats, position) == Int(any seat in seats { seat.position == position })
}

fn Ledger.add_class(
  edit self,
  seats: [Seat],
  queue: ProofOnly<List<Table>>,
  class: Class,
  take representative: Representative,
) {
  proved require @has_queue(seats, queue) and is_valid_class(queue, class)
  proved require representative.table() == queue[class.representative]
  proved require every k, seat in seats { @waiting(seat.position) >= times_in(class.members, k) }
  claim @follows(old self) and @leaves_others(old self, seats)
  claim every k, seat in seats {
    @waiting(seat.position) == (old self).waiting(seat.position) - times_in(class.members, k)
  }

  first = class.members[0]
  id = @start(seats[first.position], representative, first.renaming)
  for done in 1..class.members.size {
    invariant every k, seat in seats {
      @waiting(seat.position)
        == (old self).waiting(seat.position) - times_in(class.members[..done], k)
    }

    member = class.members[done]
    prove times_in(class.members[..done], member.position)
      < times_in(class.members, member.position)
    @join(seats[member.position], id, member.renaming)
  }
}

// Returns the new class's id.
fn Ledger.start(
  edit self,
  seat: Seat,
  take representative: Representative,
  names: [Element],
) -> Int {
  spec table = (old representative).table()
  proved require @waiting(seat.position) == 1
    and @tables[seat.position] == table
    and fits(table, names, table)
  claim @has_placed(old self, seat.position)
  claim @catalog.founders.get(result) is some(founder)
    and founder.position == seat.position
    and founder.table == table

  id = match take representative {
    :medium(class) => @catalog.add_medium(class, seat.position)
    :general(kept, fingerprint) => @catalog.add_general(kept, fingerprint, seat.position)
  }

  @roster.place(seat, id, names)
  id
}

fn Ledger.join(edit self, seat: Seat, id: Int, names: [Element]) {
  proved require @waiting(seat.position) == 1
  proved require @catalog.founders.get(id) is some(founder)
    and founder.position <= seat.position
    and fits(@tables[seat.position], names, founder.table)
  claim @has_placed(old self, seat.position)

  @roster.place(seat, id, names)
}

pub fn Ledger.close(edit self) {
  claim @follows(old self) and @roster.renamings == old @roster.renamings

  @catalog.close()
}

pub fn Ledger.into_parts(take self) -> (Catalog, Roster) {
  claim identical(result, (@catalog, @roster))

  Ledger { catalog, roster, .. } = take self
  (catalog, roster)
}
