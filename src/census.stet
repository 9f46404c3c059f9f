// Takes in the input a batch of pieces at a time, and finds every table's class and renaming.
//
// All the cores look up a batch's tables in the catalog, which they only read. The few strangers
// that it doesn't have yet are then admitted in the input's order. So the result is the same as if
// the tables had come one by one.
part findings, intake, medium_classes

import cores
import cpu/simd512
import ./buckets
import ./catalog { Catalog, Founders, is_apart_from }
import ./classes { Class, Match, is_valid_class, times_listed }
import ./spec/format { entries_of, read_text }
import ./spec/grids { Heading }
import ./spec/lists { indexes, is_rising }
import ./headings { Headings, heading_in }
import ./input { Input }
import ./ledger as ledgers { Ledger, Representative, keeps, renames_placed, waiting }
import ./listing { Listing, first_of }
import ./medium { Medium }
import ./medium_coloring { Study }
import ./medium_search { MediumClass }
import ./mistakes { Mistake }
import ./pieces { Piece, Source, moved_down }
import ./queues { Queue, times_seated }
import ./roster { Seat }
import ./sheets { Sheet }
import ./small { Small }
import ./small_coloring { SmallColoring, is_coloring_of }
import ./tables { Element, Table, turns_into }

// `tables` are all that were read, and `comparisons` is how many times one of them was compared
// with a representative. That each is listed once, and in what order, is claimed of Listing.
pub type Census {
  pub readonly tables: ProofOnly<List<Table>>,
  pub readonly catalog: Catalog,
  pub readonly listing: Listing,
  pub readonly headings: Headings,
  pub readonly comparisons: Int,

  // The position of each class's representative, which is only needed to find its heading.
  firsts: List<Int>?,
}
  claim if @firsts is some(all) {
    every class in 0..@catalog.count() { all.get(class) == first_of(@listing.classes, class) }
  } else {
    every position: Int { @headings.at(position) is none }
  }

  claim @listing.classes.size == @headings.all.size == @tables.size

  // Each table's renaming turns it into the representative of its own class.
  claim every position, class in @listing.classes {
    0 <= class < @catalog.count()
      and @catalog.representative(class) is some(representative)
      and turns_into(@tables[position], @listing.roster.renamings[position], representative)
  }

  // Each class's representative is its first member.
  claim every class in 0..@catalog.count() {
    @tables.get(first_of(@listing.classes, class)) is some(first)
      and @catalog.representative(class) == first
  }

// The heading of a class's representative.
pub spec fn Census.class_heading(self, class: Int) -> Heading? {
  @headings.at(first_of(@listing.classes, class))
}

pub inline fn Census.class_heading_line(self, class: Int) -> [u8]? {
  claim if 0 <= class < @catalog.count() { heading_in(result) == @class_heading(class) }

  @headings.line((try @firsts)[class])
}

// Two tables of up to 8 elements that differ only by relabeling are never in different classes.
pub proof fn small_copies_stay_together(census: Census, one: Int, renaming: [Element], other: Int) {
  require 0 <= one < census.tables.size,
    0 <= other < census.tables.size,
    census.tables[one].order <= small.max_order
  require turns_into(census.tables[one], renaming, census.tables[other])
  claim census.listing.classes[one] == census.listing.classes[other]

  tables.renaming_inverts(census.tables[one], renaming, census.tables[other])
  copy_is_in_no_earlier_class(census, one, renaming, other)
  copy_is_in_no_earlier_class(
    census,
    other,
    tables.inverse(renaming, census.tables[one].order),
    one,
  )
}

proof fn copy_is_in_no_earlier_class(census: Census, one: Int, renaming: [Element], other: Int) {
  require 0 <= one < census.tables.size,
    0 <= other < census.tables.size,
    census.tables[one].order <= small.max_order
  require turns_into(census.tables[one], renaming, census.tables[other])
  claim census.listing.classes[one] <= census.listing.classes[other]

  (numbers, names) = (census.listing.classes, census.listing.roster.renamings)
  from = census.catalog.representative(numbers[one]) else never
  to = census.catalog.representative(numbers[other]) else never
  back = tables.inverse(names[one], from.order)
  tables.renaming_inverts(census.tables[one], names[one], from)

  // Three renamings lead from one representative to the other, by way of the two tables.
  tables.renamings_compose(from, back, census.tables[one], renaming, census.tables[other])
  tables.renamings_compose(
    from,
    tables.composed(back, renaming),
    census.tables[other],
    names[other],
    to,
  )
  if numbers[other] < numbers[one] {
    catalog.small_classes_differ(census.catalog, numbers[other], numbers[one], from, to)
  }
}

pub fn Census.of(edit source: Source) -> Census {
  claim if succeeds { source.tables == old source.tables + result.tables }
  claim if succeeds {
    source.lines == old source.lines + result.listing.roster.lines
  }

  claim if succeeds { source.headings == old source.headings + result.headings.all }
  claim if succeeds { source.has_ended() }

  // It has read all the tables of the input, or else failed with the line of the first mistake.
  claim every contents: List<u8> {
    if (old source).has_read(contents) and source.holds(contents) and succeeds {
      read_text(contents, true).mistake_line is none
        and read_text(contents, true).entries
          == entries_of(source.tables, source.lines, source.headings)
    }
  }

  claim every contents: List<u8> {
    if (old source).has_read(contents) and source.holds(contents) and fails Mistake(mistake) {
      read_text(contents, true).mistake_line == mistake.line
    }
  }

  // The headings are kept apart from the intake, since they have no say in the classes.
  var intake = Intake.new(), headings = Headings.new()
  loop {
    invariant source.tables == old source.tables + intake.ledger.tables
      and intake.medium.seats == []
    invariant source.lines == old source.lines + intake.ledger.roster.lines
    invariant source.headings == old source.headings + headings.all
    invariant headings.all.size == intake.ledger.tables.size
    invariant every contents: List<u8> {
      if (old source).has_read(contents) and source.holds(contents) { source.has_read(contents) }
    }

    spec before = source
    next = source.next_batch(input => look_up(intake.ledger.catalog, input))
    prove every contents: List<u8> {
      if (old source).has_read(contents) and source.holds(contents) {
        before.has_read(contents) and source.has_read(contents)
      }
    }

    batch = take next else break
    prove every piece in batch {
      piece.result.tables == piece.input.tables
        and piece.result.sheet.lines == piece.input.lines
        and piece.result.headings.all == piece.input.headings.all
        and identical(piece.result.founders, intake.ledger.catalog.founders)
    }

    proof flat_map_same(batch, piece => piece.input.tables, batch, piece => piece.result.tables)
    proof flat_map_same(
      batch,
      piece => piece.lines(),
      batch,
      piece => moved_down(piece.result.sheet.lines, piece.lines_before),
    )
    add_headings(edit headings, batch)
    intake.admit(batch)
  }

  proof pieces.reads_everything(source)
  (ledger, comparisons) = intake.finish()
  Census.of_ledger(ledger, headings, comparisons)
}

fn add_headings(edit headings: Headings, batch: [Piece<Findings>]) {
  proved require every piece in batch { piece.result.headings.all == piece.input.headings.all }
  claim headings.all == old headings.all + batch.flat_map(piece => piece.input.headings.all)
  claim headings.all.size
    == old headings.all.size + batch.flat_map(piece => piece.input.tables).size

  for piece in batch { headings.append(piece.result.headings) }
}

fn Census.of_ledger(take ledger: Ledger, take headings: Headings, comparisons: Int) -> Census {
  proved require every position in 0..ledger.tables.size { ledger.waiting(position) == 0 }
  proved require headings.all.size == ledger.tables.size
  claim result.tables == ledger.tables and result.listing.roster.lines == ledger.roster.lines
  claim result.headings.all == headings.all

  spec whole = ledger
  all = ledger.tables
  (catalog, roster) = ledger.into_parts()
  spec numbers = numbered(whole)
  prove every class in 0..catalog.count() {
    catalog.founders.get(catalog.id(class)) is some(founder)
      and first_of(numbers, class) == founder.position
      and numbers.has(class)
  } by {
    founder_is_first(whole, class)
  }

  prove every position, class in numbers {
    catalog.representative(class) is some(representative)
      and turns_into(all[position], roster.renamings[position], representative)
  }

  listing = Listing.of(roster, catalog.size(), proof_only(numbers), id => catalog.number_of(id))
  firsts = if headings.is_empty() { none } else { some(listing.firsts(catalog.size())) }
  Census { tables: all, catalog, listing, headings, comparisons, firsts }
}

// The number of each table's class, once they all have one.
spec fn numbered(ledger: Ledger) -> [Int] {
  require every position in 0..ledger.tables.size { ledger.waiting(position) == 0 }
  claim result.size == ledger.tables.size
  claim every position, id in ledger.roster.links {
    ledger.catalog.founders.has(id) and result[position] == ledger.catalog.number(id)
  }

  ledger.roster.links.map(id => ledger.catalog.number(id))
}

proof fn founder_is_first(ledger: Ledger, class: Int) {
  require every position in 0..ledger.tables.size { ledger.waiting(position) == 0 }
  require 0 <= class < ledger.catalog.count()
  claim ledger.catalog.founders.get(ledger.catalog.id(class)) is some(founder)
    and first_of(numbered(ledger), class) == founder.position
    and numbered(ledger).get(founder.position) == class

  prove numbered(ledger)[ledger.catalog.founders[ledger.catalog.id(class)].position] == class
}
