// Lays out the parts of the report that use a heading's names. Each heading is given as its line,
// or is none for a plain table.
import ./census { Census }
import ./headings { heading_in }
import ./layout { before_cells, length_of }
import ./roster { Member }
import ./spec/grids { Heading }
import ./spec/named_text {
  barred_text, cell_text, entries_of, name_of, names_of, renaming_text, title_of,
}
import ./spec/report_text { member_line }
import ./tables { Element, Order, Table }

// Returns what each element is called.
pub fn names(heading: [u8]?, order: Order) -> List<List<u8>> {
  claim result == names_of(heading_in(heading), order)

  line = heading else return List.filled_by(order, x => "{x}".into_bytes())
  after = line.cut('|').1 else panic("a heading has a bar")
  words = after.words().list()
  List.filled_by(order, x => copy words[x])
}

// Is empty if there's none.
fn title(heading: [u8]?) -> List<u8> {
  claim result == title_of(heading_in(heading))

  line = heading else return []
  word = line.cut('|').0.words().first() else return []
  word
}

// The line of a member that has a heading, or whose representative has. `new_names` are the
// representative's.
pub fn member_text(
  census: Census,
  member: Member,
  new_names: [List<u8>],
  _to: ProofOnly<Heading?>,
) -> List<u8> {
  spec roster = census.listing.roster
  proved require roster.has_member(member)
    and roster.renamings[member.position].size == new_names.size
  proved require new_names == names_of(_to, new_names.size)
  claim result == member_line(census, member.position, _to)

  (from, order) = (census.headings.line(member.position), Order(new_names.size))
  var line = "  table {member.position + 1} (line {member.line}".into_bytes()
  label = title(from)
  if not label.is_empty() {
    line.extend(", ")
    line.extend(label)
  }

  line.extend("):")
  spec before = line
  for x, name in names(from, order) {
    invariant line
      == before + renaming_text(heading_in(from), roster.renamings[member.position], _to, x)

    line.push(' ')
    line.extend(name)
    line.extend("->")
    line.extend(new_names[census.listing.roster.name(member, order, x)])
  }

  line.push('\n')
  line
}

// A representative's heading and rows.
pub fn headed_text(heading: [u8]?, table: Table) -> List<u8> {
  claim result == named_text.headed_text(heading_in(heading), table)

  spec given = heading_in(heading)
  (corner, all) = (title(heading), names(heading, table.order))
  cell_width = widest(all)
  first_width = max(length_of(corner), cell_width)
  cells = all.map(name => cell(name, cell_width))
  var text = List<u8>()
  add_line(edit text, cell(corner, first_width), cells, tables.identity(table.order))
  prove text == barred_text(corner, first_width, all, cell_width) by {
    flat_map_same(
      range_list(0, table.order).map(x => Element(x)),
      x => cells.get(x) else [],
      all,
      name => cell_text(name, cell_width),
    )
  }

  spec top = text
  for x, name in all {
    invariant text
      == top + range_list(0, x).flat_map(done => {
        barred_text(name_of(given, done), first_width, entries_of(given, table, done), cell_width)
      })

    spec before = text
    add_line(edit text, cell(name, first_width), cells, table.row(x))
    prove text
        == before + barred_text(name, first_width, entries_of(given, table, x), cell_width) by {
      flat_map_same(
        table.row(x),
        product => cells.get(product) else [],
        entries_of(given, table, x),
        entry => cell_text(entry, cell_width),
      )
    }
  }

  text
}

// `first` is a cell too, so the line starts with layout.row_indent.
fn add_line(edit text: List<u8>, first: [u8], cells: [List<u8>], row: [Element]) {
  claim text == old text + "   " + first + " |" + row.flat_map(x => cells.get(x) else []) + "\n"

  text.extend(before_cells)
  text.extend(first)
  text.extend(" |")
  for x in row { text.extend(cells[x]) }
  text.push('\n')
}

fn widest(all: [List<u8>]) -> Int {
  claim result == named_text.widest(all) and every name in all { name.char_count() <= result }

  var cell_width = 0
  for name in all { cell_width = max(cell_width, length_of(name)) }
  cell_width
}

// At least one space, and then the word.
fn cell(word: [u8], cell_width: Int) -> List<u8> {
  claim if word.char_count() <= cell_width { result == cell_text(word, cell_width) }

  var text = List.filled(1 + cell_width - length_of(word), u8(' '))
  text.extend(word)
  text
}
