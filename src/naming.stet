// Lays out the parts of the report that use a heading's names. Each heading is given as its line,
// or is none for a plain table.
import ./headings { heading_in }
import ./spec/named_text { barred_text, cell_text, entries_of, name_of, names_of, title_of }
import ./tables { Order, Table }

// Returns what each element is called.
pub fn names(heading: [u8]?, order: Order) -> List<List<u8>> {
  claim result == names_of(heading_in(heading), order)

  line = heading else return List.filled_by(order, x => "{x}".into_bytes())
  after = line.cut('|').1 else panic("a heading has a bar")
  words = after.words().list()
  List.filled_by(order, x => copy words[x])
}

// Is empty if there's none.
pub fn title(heading: [u8]?) -> List<u8> {
  claim result == title_of(heading_in(heading))

  line = heading else return []
  word = line.cut('|').0.words().first() else return []
  word
}

pub fn headed_text(heading: [u8]?, table: Table) -> List<u8> {
  claim result == named_text.headed_text(heading_in(heading), table)

  (corner, all) = (title(heading), names(heading, table.order))
  var width = 0
  for name in all { width = max(width, width_of(name)) }

  first_width = max(width_of(corner), width)
  cells = all.map(name => cell(name, width))
  var text = row_start(corner, first_width)
  for top in cells { text.extend(top) }

  text.push('\n')
  for x, name in all {
    text.extend(row_start(name, first_width))
    for product in table.row(x) { text.extend(cells[product]) }

    text.push('\n')
  }

  text
}

fn row_start(word: [u8], width: Int) -> List<u8> {
  claim if word.char_count() <= width { result == "   " + cell_text(word, width) + " |" }

  concat(["   ", cell(word, width), " |"])
}

fn cell(word: [u8], width: Int) -> List<u8> {
  claim if word.char_count() <= width { result == cell_text(word, width) }

  var text = List.filled(1 + width - width_of(word), u8(' '))
  text.extend(word)
  text
}

fn width_of(word: [u8]) -> Int {
  claim result == word.char_count()

  (word.utf8() else panic("a name is UTF-8")).char_count()
}
