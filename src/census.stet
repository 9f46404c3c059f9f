// Takes in the input a batch of pieces at a time, and finds every table's class and renaming.
//
// All the cores look up a batch's tables in the catalog, which they only read. The few strangers
// that it doesn't have yet are then admitted in the input's order. So the result is the same as if
// the tables had come one by one.
import cores
import cpu/simd512
import ./buckets
import ./catalog { Catalog, Tier, class_id }
import ./classes
import ./input { Input }
import ./listing { Listing }
import ./medium { Medium }
import ./medium_coloring { Study }
import ./medium_search { MediumClass }
import ./pieces { Piece, Source }
import ./roster { Roster, Seat }
import ./sheets { Sheet }
import ./shelves { Shelf }
import ./small { Small }
import ./small_coloring { SmallColoring }
import ./small_search { SmallClass }
import ./tables { Table }
import ./vectors { Bytes64 }

// `comparisons` is how many times a table was compared with a representative.
pub type Census {
  pub readonly catalog: Catalog,
  pub readonly listing: Listing,
  pub readonly comparisons: Int,
}

// A census that's being taken.
type Intake {
  catalog: Catalog = Catalog.new(),
  roster: Roster = Roster.new(),
  comparisons: Int = 0,

  // Large tables are held until the end, since one of them can keep a core busy for a whole batch.
  large: List<Table> = [],
  large_seats: List<Seat> = [],
}

// `index` is the table's in its piece.
data SmallStranger { index: Int, table: Small, coloring: SmallColoring }
data MediumStranger { index: Int, table: Medium, fingerprint: u64 }

// What the catalog has to say about a piece.
data Findings {
  sheet: Sheet,
  comparisons: Int = 0,
  small: List<SmallStranger> = [],
  medium: List<MediumStranger> = [],
  large: List<(Int, Table)>,
}

pub fn Census.of(take source: Source) -> Census {
  var intake = Intake {}
  while take source.next_batch(input => look_up(intake.catalog, input)) is some(batch) {
    intake.admit(batch)
  }

  intake.catalog.close()
  intake.admit_large()
  Intake { catalog, roster, comparisons, .. } = take intake
  listing = Listing.of(roster, catalog.size(), id => catalog.number_of(id))
  Census { catalog, listing, comparisons }
}

fn look_up(catalog: Catalog, input: Input) -> Findings {
  var findings = Findings { sheet: Sheet.new(input.lines), large: input.large }
  look_up_small(catalog.small, input, edit findings)
  look_up_medium(catalog.medium, input, edit findings)
  findings
}

// How many tables ahead to start fetching a class.
const lookahead = 8

simd fn look_up_small(shelf: Shelf<SmallClass>, input: Input, edit findings: Findings) {
  simd512.enable()
  colorings = small_coloring.color_all(input.small)
  var comparisons = 0
  for i, table in input.small {
    if colorings.get(i + 2 * lookahead) is some(later) { shelf.prefetch_slot(later.fingerprint) }
    if colorings.get(i + lookahead) is some(later) { shelf.prefetch_class(later.fingerprint) }
    coloring = colorings[i]
    index = input.small_indexes[i]
    found = shelf.find(coloring.fingerprint, 0, edit comparisons, class => {
      class.find_renaming(table, coloring.colors)
    })

    if found is some((number, names)) {
      findings.sheet.place_packed(index, class_id(Tier.small, number), names, table.order)
    } else {
      findings.small.push(SmallStranger { index, table, coloring })
    }
  }

  findings.comparisons += comparisons
}

fn look_up_medium(shelf: Shelf<MediumClass>, input: Input, edit findings: Findings) {
  if input.medium.is_empty() { return }
  var study = Study.new()
  for (index, table) in input.medium {
    study.color(table)
    found = shelf.find(study.fingerprint, 0, edit findings.comparisons, class => {
      class.find_renaming(table, study)
    })

    if found is some((number, names)) {
      findings.sheet.place_bytes(index, class_id(Tier.medium, number), names[..table.order])
    } else {
      findings.medium.push(MediumStranger { index, table, fingerprint: study.fingerprint })
    }
  }
}

fn Intake.admit(edit self, take batch: List<Piece<Findings>>) {
  known = @catalog.small.classes.size
  var strangers = List<(Seat, MediumStranger)>()
  for piece in take batch {
    findings = take piece.result
    first = @roster.add(take findings.sheet, piece.lines_before)
    @comparisons += findings.comparisons
    @admit_small(known, first, findings.small)
    for stranger in take findings.medium { strangers.push((first.plus(stranger.index), stranger)) }
    for (index, table) in take findings.large {
      @large_seats.push(first.plus(index))
      @large.push(table)
    }
  }

  @admit_medium(strangers)
}

// The strangers have already been compared with the first `known` classes. `first` is the seat of
// their piece's first table.
simd fn Intake.admit_small(edit self, known: Int, first: Seat, strangers: [SmallStranger]) {
  simd512.enable()
  for stranger in strangers { @catalog.small.prefetch_slot(stranger.coloring.fingerprint) }
  for stranger in strangers {
    found = @catalog.small.find(stranger.coloring.fingerprint, known, edit @comparisons, class => {
      class.find_renaming(stranger.table, stranger.coloring.colors)
    })

    seat = first.plus(stranger.index)
    (id, names) = if found is some((number, names)) {
      (class_id(Tier.small, number), names)
    } else {
      (
        @catalog.add_small(SmallClass.new(stranger.table, stranger.coloring), seat.position),
        small.identity,
      )
    }

    @roster.place_packed(seat, id, names, stranger.table.order)
  }
}

// A new class, whose first member is its representative.
data NewClass { class: MediumClass, members: List<Newcomer> }

data Newcomer { seat: Seat, names: Bytes64 }

// Each stranger comes with its seat. Planning a class takes a while, so the buckets are shared
// among the cores.
fn Intake.admit_medium(edit self, strangers: [(Seat, MediumStranger)]) {
  by_fingerprint = buckets.group(strangers.map(((_, stranger)) => stranger.fingerprint))
  for (found, comparisons) in take cores.map(
    by_fingerprint,
    bucket => classify_bucket(strangers, bucket),
  ) {
    @comparisons += comparisons
    for new in take found {
      order = new.class.representative.order
      id = @catalog.add_medium(take new.class, new.members[0].seat.position)
      for member in new.members { @roster.place_bytes(member.seat, id, member.names[..order]) }
    }
  }
}

// Returns the bucket's classes, and how many comparisons it took.
fn classify_bucket(strangers: [(Seat, MediumStranger)], bucket: [Int]) -> (List<NewClass>, Int) {
  var found = List<NewClass>(), comparisons = 0, study = Study.new()
  for at in bucket {
    (seat, stranger) = strangers[at]
    study.color(stranger.table)
    var is_placed = false
    for i in 0..found.size {
      comparisons += 1
      names = found[i].class.find_renaming(stranger.table, study) else continue
      found[i].members.push(Newcomer { seat, names })
      is_placed = true
      break
    }

    if not is_placed {
      itself = Newcomer { seat, names: vectors.lane_numbers }
      found.push(NewClass { class: MediumClass.new(stranger.table, study), members: [itself] })
    }
  }

  (found, comparisons)
}

fn Intake.admit_large(edit self) {
  found = classes.classify(@large)
  @comparisons += found.comparisons
  for class in found.classes {
    founder = @large_seats[class.representative]
    id = @catalog.add_large(@large[class.representative], class.fingerprint, founder.position)
    for member in class.members {
      @roster.place(@large_seats[member.position], id, member.renaming)
    }
  }

  @large = []
}
