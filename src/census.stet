// Takes in the input a piece at a time, and finds every table's class and renaming.
import ./classes
import ./pieces { Source }
import ./roster { Roster, Run, Sheet }
import ./tables { Order, Table }

// The runs have each class's members in turn. `comparisons` is how many times a table was compared
// with a representative.
pub data Census { catalog: Catalog, roster: Roster, runs: List<Run>, comparisons: Int }

// Each class's representative and fingerprint.
pub type Catalog { classes: List<(Table, u64)> }

pub fn Catalog.size(self) -> Int { @classes.size }

pub fn Catalog.order(self, class: Int) -> Order { @classes[class].0.order }

pub fn Catalog.describe(self, class: Int) -> (Table, u64) { @classes[class] }

// Where a table's record is.
data Seat { sheet: Int, index: Int }

pub fn Census.of(take source: Source) -> Census {
  var roster = Roster.new(), all = List<Table>(), seats = List<Seat>()
  while source.next_batch(input => input) is some(batch) {
    for piece in take batch {
      sheet = roster.add(Sheet.new(piece.result.lines), piece.lines_before)
      for index in 0..piece.result.lines.size { seats.push(Seat { sheet, index }) }
      all.append(piece.result.tables)
    }
  }

  found = classes.classify(all)
  for number, class in found.classes {
    for member in class.members {
      seat = seats[member.position]
      roster.sheet(seat.sheet).place(seat.index, number, member.renaming)
    }
  }

  catalog = Catalog {
    classes: found.classes.map(class => (copy all[class.representative], class.fingerprint)),
  }

  runs = roster.sort(catalog.size(), class => class)
  Census { catalog, roster, runs, comparisons: found.comparisons }
}
