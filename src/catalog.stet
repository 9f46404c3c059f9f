// The classes that have been found. Three kinds of code store and compare tables in different ways,
// so each has a tier with its own list.
import ./medium { Medium }
import ./medium_coloring { Study }
import ./medium_search { MediumClass, room_per_fingerprint }
import ./shelves { Shelf }
import ./small { PerElement, Small }
import ./small_coloring { SmallColoring, is_coloring_of }
import ./small_search { SmallClass }
import ./tables { Order, Table, are_apart, turns_into }
import ./vectors { Bytes64 }

// The general code takes any order. Its tier has the large classes, and also those of medium order
// whose fingerprint had no room left in the medium tier.
pub type Tier = small | medium | general

// The table that started a class, and so is its representative.
pub data Founder { position: Int, table: Table }

// Each class's founder, by the class's id.
pub type Founders = SpecMap<Int, Founder>

// A class of the general tier is just its representative and fingerprint.
pub type Catalog {
  pub readonly small: Shelf<SmallClass>,
  pub readonly medium: Shelf<MediumClass>,
  general: List<(Table, u64)>,
  pub readonly founders: ProofOnly<Founders>,
}
  claim every id: Int {
    @founders.has(id)
      == (0 <= id
        and id / 4 < [@small.classes.size, @medium.classes.size, @general.size, 0][id % 4])
  }
  claim every place, class in @small.classes { @founders.get(4 * place)?.table == class.table() }
  claim every place, class in @medium.classes {
    @founders.get(4 * place + 1)?.table == class.table()
  }
  claim every place, class in @general { @founders.get(4 * place + 2)?.table == class.0 }

  // No two small classes are the same structure, and no other class has a small table.
  claim every k, class in @small.classes {
    every j in 0..k { are_apart(class.table(), @small.classes[j].table()) }
  }
  claim every class in @medium.classes { class.representative.order > small.max_order }
  claim every class in @general { class.0.order > small.max_order }

pub fn Catalog.new() -> Catalog {
  claim result.founders.is_empty()

  Catalog {
    small: Shelf<SmallClass>(),
    medium: Shelf<MediumClass>(),
    general: [],
    founders: proof_only(SpecMap<Int, Founder>()),
  }
}

// Names a class by its place in its tier, which stays the same as the catalog grows.
pub inline fn class_id(tier: Tier, place: Int) -> Int { 4 * place + Int(tier) }

// Whether no renaming turns the table into any of the small classes in these places.
pub spec fn is_apart_from(table: Table, founders: Founders, first: Int, end: Int) -> Bool {
  every place in first..end {
    founders.get(4 * place) is some(founder) and are_apart(table, founder.table)
  }
}

// Returns the id of the table's class, and its renaming. The first `known` classes aren't tried.
pub inline fn Catalog.find_small(
  self,
  table: Small,
  coloring: SmallColoring,
  known: Size,
  edit comparisons: Int,
) -> (Int, PerElement)? {
  proved require is_coloring_of(table, coloring)
  claim if result is some((id, names)) {
    @founders.get(id) is some(founder) and small.renames(table, names, founder.table)
  }

  claim if result is none {
    is_apart_from(table.table(), @founders, known, @small.classes.size)
  }

  var probe = @small.probe(coloring.fingerprint, known)
  prove every place in known..@small.classes.size {
    @small.is_ahead(probe, place) or are_apart(table.table(), @small.classes[place].table())
  } by {
    if @small.classes[place].fingerprint() != coloring.fingerprint {
      small_search.needs_same_fingerprint(@small.classes[place], table, coloring)
    }
  }

  while @small.next(edit probe) is some(place) {
    invariant every other in known..@small.classes.size {
      @small.is_ahead(probe, other) or are_apart(table.table(), @small.classes[other].table())
    }

    comparisons += 1
    if @small.classes[place].find_renaming(table, coloring) is some(names) {
      return (class_id(Tier.small, place), names)
    }
  }

  none
}

// The same for a medium table, whose study this is.
pub fn Catalog.find_medium(
  self,
  table: Medium,
  study: Study,
  edit comparisons: Int,
) -> (Int, Bytes64)? {
  claim if result is some((id, names)) {
    @founders.get(id) is some(founder)
      and turns_into(table.table(), medium.renaming(names, table.order), founder.table)
  }

  var probe = @medium.probe(study.fingerprint, 0)
  while @medium.next(edit probe) is some(place) {
    comparisons += 1
    if @medium.classes[place].find_renaming(table, study) is some(names) {
      return (class_id(Tier.medium, place), names)
    }
  }

  none
}

// Another medium class with this fingerprint may be started if this is above 0.
pub fn Catalog.medium_room(self, fingerprint: u64) -> Int {
  var room = room_per_fingerprint, probe = @medium.probe(fingerprint, 0)
  while @medium.next(edit probe) is some(place) { room -= @medium.classes[place].share }
  room
}

// Whether this is the catalog `before` with one more class.
pub spec fn Catalog.has_added(self, before: Catalog, id: Int, founder: Founder) -> Bool {
  not before.founders.has(id) and identical(@founders, before.founders.with_entry(id, founder))
}

// These three return the class's id. `position` is that of its representative in the input.
pub inline fn Catalog.add_small(edit self, class: SmallClass, _position: Int) -> Int {
  proved require is_apart_from(class.table(), @founders, 0, @small.classes.size)
  claim @has_added(old self, result, Founder { position: _position, table: class.table() })

  id = class_id(Tier.small, @small.add(class))
  @founders =
    proof_only(@founders.with_entry(id, Founder { position: _position, table: class.table() }))
  id
}

pub fn Catalog.add_medium(edit self, take class: MediumClass, _position: Int) -> Int {
  require class.representative.order > small.max_order
  claim @has_added(old self, result, Founder { position: _position, table: class.table() })

  spec founder = Founder { position: _position, table: class.table() }
  id = class_id(Tier.medium, @medium.add(class))
  @founders = proof_only(@founders.with_entry(id, founder))
  id
}

pub fn Catalog.add_general(edit self, take table: Table, fingerprint: u64, _position: Int) -> Int {
  require table.order > small.max_order
  claim @has_added(old self, result, Founder { position: _position, table })

  id = class_id(Tier.general, @general.size)
  @founders = proof_only(@founders.with_entry(id, Founder { position: _position, table }))
  @general.push((table, fingerprint))
  id
}

// Frees the largest hash table, once nothing more will be looked up.
pub fn Catalog.close(edit self) {
  claim identical(@founders, old @founders)

  @small.close()
}

// Once the catalog is complete, its classes are numbered from 0, a tier at a time.
pub inline fn Catalog.number_of(self, id: Int) -> Int {
  claim if @founders.has(id) { result == @number(id) }

  (id >> 2) + [0, @first_medium(), @first_general()][id & 3]
}

pub spec fn Catalog.number(self, id: Int) -> Int {
  opaque

  claim if @founders.has(id) { 0 <= result < @count() and @id(result) == id }

  (small_count, medium_count) = (@small.classes.size, @medium.classes.size)
  id / 4
    + if id % 4 == 0 { 0 } else if id % 4 == 1 { small_count } else { small_count + medium_count }
}

// The id of the class that has this number.
pub spec fn Catalog.id(self, number: Int) -> Int {
  claim if 0 <= number < @count() { @founders.has(result) }

  (small_count, medium_count) = (@small.classes.size, @medium.classes.size)
  if number < small_count { return 4 * number }
  if number < small_count + medium_count { return 4 * (number - small_count) + 1 }
  4 * (number - small_count - medium_count) + 2
}

pub spec fn Catalog.count(self) -> Int {
  @small.classes.size + @medium.classes.size + @general.size
}

// The representative of the class that has this number.
pub spec fn Catalog.representative(self, number: Int) -> Table? {
  @founders.get(@id(number))?.table
}

pub spec fn Catalog.fingerprint(self, number: Int) -> u64 {
  if @small.classes.get(number) is some(class) { return class.fingerprint() }
  if @medium.classes.get(number - @small.classes.size) is some(class) { return class.fingerprint() }
  @general.get(number - @small.classes.size - @medium.classes.size)?.1 else 0
}

pub proof fn small_classes_differ(
  catalog: Catalog,
  earlier: Int,
  later: Int,
  from: Table,
  to: Table,
) {
  require 0 <= earlier < later < catalog.count(),
    catalog.representative(later) == from,
    catalog.representative(earlier) == to
  claim from.order > small.max_order or are_apart(from, to)
}

inline fn Catalog.first_medium(self) -> Int { @small.classes.size }

inline fn Catalog.first_general(self) -> Int { @first_medium() + @medium.classes.size }

pub fn Catalog.size(self) -> Int {
  claim result == @count()

  @first_general() + @general.size
}

pub fn Catalog.order(self, number: Int) -> Order {
  claim @representative(number)?.order == result

  if @small.classes.get(number) is some(class) { return class.order }
  if @medium.classes.get(number - @first_medium()) is some(class) {
    return class.representative.order
  }

  @general[number - @first_general()].0.order
}

// Returns a class's representative and fingerprint.
pub fn Catalog.describe(self, number: Int) -> (Table, u64) {
  claim @representative(number) == result.0 and @fingerprint(number) == result.1

  if @small.classes.get(number) is some(class) {
    return (class.representative().widen(), class.fingerprint())
  }

  if @medium.classes.get(number - @first_medium()) is some(class) {
    return (class.representative.widen(), class.fingerprint())
  }

  @general[number - @first_general()]
}
