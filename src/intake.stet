// Admits the tables that the catalog had no class for, in the input's order.
part of census

// A census that's being taken. The tables that are waiting for a class are just those in its
// queues.
type Intake {
  ledger: Ledger,
  comparisons: Int = 0,

  // Medium strangers wait until the end of their batch. Large tables are held until the end of the
  // input, since one of them can keep a core busy for a whole batch.
  medium: Queue<MediumStranger> = Queue<MediumStranger>(),
  large: Queue<Table> = Queue<Table>(),

  // These medium tables match none of the medium classes, and no more will be started with their
  // fingerprints. They're held too, and the general code sorts both kinds.
  crowded: Queue<MediumStranger> = Queue<MediumStranger>(),
}
  claim @ledger.has_queue(@medium.seats, tables_of(@medium.items))
    and @ledger.has_queue(@large.seats, @large.items)
    and @ledger.has_queue(@crowded.seats, tables_of(@crowded.items))
  claim every earlier in @crowded.seats {
    every later in @medium.seats { earlier.position < later.position }
  }
  claim every position: Int {
    @ledger.waiting(position)
      == times_seated(@medium.seats, position)
        + times_seated(@large.seats, position)
        + times_seated(@crowded.seats, position)
  }

spec fn tables_of(strangers: [MediumStranger]) -> [Table] {
  strangers.map(stranger => stranger.table.table())
}

fn Intake.new() -> Intake {
  claim result.ledger.tables == []
    and result.ledger.roster.lines == []
    and result.medium.seats == []

  Intake { ledger: Ledger.new() }
}

fn Intake.admit(edit self, take batch: List<Piece<Findings>>) {
  proved require every piece in batch { identical(piece.result.founders, @ledger.catalog.founders) }
  claim @ledger.tables == old @ledger.tables + batch.flat_map(piece => piece.result.tables)
  claim @ledger.roster.lines
    == old @ledger.roster.lines
      + batch.flat_map(piece => moved_down(piece.result.sheet.lines, piece.lines_before))
  claim @medium.seats == []

  for done, piece in take batch {
    invariant keeps(@ledger.catalog.founders, old @ledger.catalog.founders)
    invariant @ledger.tables
      == old @ledger.tables + (old batch)[..done].flat_map(earlier => earlier.result.tables)

    invariant @ledger.roster.lines
      == old @ledger.roster.lines + (old batch)[..done].flat_map(
        earlier => moved_down(earlier.result.sheet.lines, earlier.lines_before)
      )

    @admit_piece(take piece.result, piece.lines_before)
  }

  @admit_medium()
}

fn Intake.admit_piece(edit self, take findings: Findings, lines_before: Size) {
  proved require keeps(@ledger.catalog.founders, findings.founders)
  claim keeps(@ledger.catalog.founders, old @ledger.catalog.founders)
  claim @ledger.tables == old @ledger.tables + findings.tables
  claim @ledger.roster.lines
    == old @ledger.roster.lines + findings.sheet.lines.map(line => lines_before + line)

  spec given = findings
  Findings {
    tables,
    known,
    sheet,
    comparisons,
    small: small_strangers,
    medium: medium_strangers,
    large,
    ..,
  } = take findings

  first = @ledger.add_sheet(sheet, lines_before, tables)

  prove every entry in small_strangers { waiting(given.sheet.renamings, entry.0) == 1 } by {
    prove indexes(small_strangers).count_of(entry.0) >= 1
  }

  @comparisons += comparisons + admit_small(edit @ledger, known, first, small_strangers)
  @medium.add_all(first, medium_strangers)
  @large.add_all(first, large)
}

// The strangers have already been compared with the first `known` classes. `first` is the seat of
// the piece's first table. Returns the count of comparisons.
simd fn admit_small(
  edit ledger: Ledger,
  known: Size,
  first: Seat,
  strangers: [(Int, SmallStranger)],
) -> Int {
  proved require ledger.is_founded_before(first.position) and is_rising(indexes(strangers))
  proved require every entry in strangers {
    entry.0 >= 0
      and ledger.waiting(first.position + entry.0) == 1
      and ledger.tables[first.position + entry.0] == entry.1.table.table()
  }

  proved require every entry in strangers {
    is_apart_from(entry.1.table.table(), ledger.catalog.founders, 0, known)
  }

  claim ledger.follows(old ledger)
  claim every position: Int {
    ledger.waiting(position)
      == (old ledger).waiting(position) - indexes(strangers).count_of(position - first.position)
  }

  simd512.enable()
  var comparisons = 0
  for (_, stranger) in strangers {
    ledger.catalog.small.prefetch_slot(stranger.coloring.fingerprint)
  }

  for i, (index, stranger) in strangers {
    invariant ledger.follows(old ledger)
    invariant ledger.is_founded_before(
      first.position + if i == 0 { 0 } else { strangers[i - 1].0 + 1 }
    )
    invariant every position: Int {
      ledger.waiting(position)
        == (old ledger).waiting(position)
          - indexes(strangers)[..i].count_of(position - first.position)
    }

    prove indexes(strangers)[..i].count_of(index) == 0
    prove indexes(strangers)[..i + 1] == indexes(strangers)[..i] + [index]
    prove i == 0 or indexes(strangers)[i - 1] < indexes(strangers)[i]
    prove is_apart_from(stranger.table.table(), ledger.catalog.founders, 0, known)
    seat = first.plus(index)
    if ledger.catalog.find_small(stranger.table, stranger.coloring, known, edit comparisons)
        is some((id, names)) {
      ledger.join_small(seat, stranger.table, id, names)
    } else {
      ledger.start_small(seat, stranger.table, stranger.coloring)
    }
  }

  comparisons
}

fn Intake.admit_medium(edit self) {
  claim @ledger.follows(old @ledger) and @medium.seats == []

  found = classify_medium(@ledger.catalog, @medium.items)
  @comparisons += found.comparisons
  @ledger.add_classes(
    @medium.seats,
    proof_only(tables_of(@medium.items)),
    found.classes,
    take found.representatives,
  )

  crowded_out = Set.of(found.crowded_out)
  prove every k, seat in @medium.seats { @ledger.waiting(seat.position) == Int(crowded_out.has(k)) }
  for k, seat in @medium.seats {
    invariant @ledger.has_queue(@crowded.seats, tables_of(@crowded.items))
    invariant every earlier in @crowded.seats {
      every later in k..@medium.seats.size { earlier.position < @medium.seats[later].position }
    }

    // Of the seats so far, just those that are still waiting have been added.
    invariant every position: Int {
      times_seated(@crowded.seats, position)
        == times_seated(old @crowded.seats, position)
          + if times_seated(@medium.seats[..k], position) > 0 {
            @ledger.waiting(position)
          } else {
            0
          }
    }

    if crowded_out.has(k) { @crowded.push(seat, @medium.items[k]) }
  }

  @medium = Queue<MediumStranger>()
}

// Classifies the tables that were held. Returns the ledger, and the count of comparisons.
fn Intake.finish(take self) -> (Ledger, Int) {
  proved require @medium.seats == []
  claim result.0.follows(@ledger)
    and every position in 0..@ledger.tables.size { result.0.waiting(position) == 0 }

  Intake { ledger: given, comparisons, large, crowded, .. } = take self
  var ledger = given, total = comparisons
  ledger.close()
  total += admit_held(edit ledger, large.seats, large.items, class => class.fingerprint)

  // These keep their medium fingerprints, which they share with the classes that crowded them out.
  widened = crowded.items.map(stranger => stranger.table.widen())
  total += admit_held(edit ledger, crowded.seats, widened, class => {
    crowded.items[class.representative].fingerprint
  })

  (ledger, total)
}

// Sorts tables that match no class so far into new ones, and returns the count of comparisons.
fn admit_held(
  edit ledger: Ledger,
  seats: [Seat],
  held: [Table],
  fingerprint_of: fn(Class) -> u64,
) -> Int {
  proved require ledger.has_queue(seats, held)
    and every seat in seats { ledger.waiting(seat.position) == 1 }
  claim ledger.follows(old ledger)
  claim every position: Int {
    ledger.waiting(position) == (old ledger).waiting(position) - times_seated(seats, position)
  }

  found = classes.classify(held)
  representatives = found.classes.map(class => {
    Representative.general(held[class.representative], fingerprint_of(class))
  })

  ledger.add_classes(seats, proof_only(held), found.classes, representatives)
  found.comparisons
}
