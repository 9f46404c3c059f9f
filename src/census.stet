// Takes in the input a batch of pieces at a time, and finds every table's class and renaming.
//
// All the cores look up a batch's tables in the catalog, which they only read. The few strangers
// that it doesn't have yet are then admitted in the input's order. So the result is the same as if
// the tables had come one by one.
import cpu/simd512
import ./catalog { Catalog, Tier, class_id }
import ./classes
import ./input { Input }
import ./pieces { Piece, Source }
import ./roster { Roster, Run, Sheet }
import ./shelves { Shelf }
import ./small { Small }
import ./small_coloring { SmallColoring }
import ./small_search { SmallClass }
import ./tables { Table }

pub type Census {
  pub readonly catalog: Catalog = Catalog.new(),
  pub readonly roster: Roster = Roster.new(),

  // Each class's members in turn.
  pub readonly runs: List<Run> = [],

  // How many times a table was compared with a representative.
  pub readonly comparisons: Int = 0,

  // Large tables are held until the end, since one of them can keep a core busy for a whole batch.
  large: List<Table> = [],
  large_seats: List<Seat> = [],
}

// Where a table's record is.
data Seat { sheet: Int, index: Int }

// `index` is the table's in its piece.
data SmallStranger { index: Int, table: Small, coloring: SmallColoring }

// What the catalog has to say about a piece.
data Findings {
  sheet: Sheet,
  comparisons: Int = 0,
  small: List<SmallStranger> = [],
  large: List<(Int, Table)>,
}

pub fn Census.of(take source: Source) -> Census {
  var census = Census {}
  while take source.next_batch(input => look_up(census.catalog, input)) is some(batch) {
    census.admit(batch)
  }

  census.admit_large()
  catalog = census.catalog
  census.runs = census.roster.sort(catalog.size(), id => catalog.number_of(id))
  census
}

fn look_up(catalog: Catalog, input: Input) -> Findings {
  var findings = Findings { sheet: Sheet.new(input.lines), large: input.large }
  look_up_small(catalog.small, input, edit findings)
  findings
}

// How many tables ahead to start fetching a class.
const lookahead = 8

simd fn look_up_small(shelf: Shelf<SmallClass>, input: Input, edit findings: Findings) {
  simd512.enable()
  colorings = small_coloring.color_all(input.small)
  var comparisons = 0
  for i, table in input.small {
    if colorings.get(i + 2 * lookahead) is some(later) { shelf.prefetch_slot(later.fingerprint) }
    if colorings.get(i + lookahead) is some(later) { shelf.prefetch_class(later.fingerprint) }
    coloring = colorings[i]
    index = input.small_indexes[i]
    found = shelf.find(coloring.fingerprint, 0, edit comparisons, class => {
      class.find_renaming(table, coloring.colors)
    })

    if found is some((number, names)) {
      findings.sheet.place_packed(index, class_id(Tier.small, number), names)
    } else {
      findings.small.push(SmallStranger { index, table, coloring })
    }
  }

  findings.comparisons += comparisons
}

fn Census.admit(edit self, take batch: List<Piece<Findings>>) {
  known = @catalog.small.classes.size
  for piece in take batch {
    var findings = take piece.result
    admit_small(edit @catalog.small, known, edit findings)
    @comparisons += findings.comparisons
    sheet = @roster.add(take findings.sheet, piece.lines_before)
    for (index, table) in take findings.large {
      @large_seats.push(Seat { sheet, index })
      @large.push(table)
    }
  }
}

// The strangers have already been compared with the first `known` classes.
simd fn admit_small(edit shelf: Shelf<SmallClass>, known: Int, edit findings: Findings) {
  simd512.enable()
  for stranger in findings.small { shelf.prefetch_slot(stranger.coloring.fingerprint) }
  for stranger in findings.small {
    found = shelf.find(stranger.coloring.fingerprint, known, edit findings.comparisons, class => {
      class.find_renaming(stranger.table, stranger.coloring.colors)
    })

    (number, names) =
      found else (shelf.add(SmallClass.new(stranger.table, stranger.coloring)), small.identity)
    findings.sheet.place_packed(stranger.index, class_id(Tier.small, number), names)
  }
}

fn Census.admit_large(edit self) {
  found = classes.classify(@large)
  @comparisons += found.comparisons
  for number, class in found.classes {
    for member in class.members {
      seat = @large_seats[member.position]
      @roster.sheet(seat.sheet).place(seat.index, class_id(Tier.large, number), member.renaming)
    }

    @catalog.large.push((copy @large[class.representative], class.fingerprint))
  }

  @large = []
}
