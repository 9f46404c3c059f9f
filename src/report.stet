// Writes out the classes. Tables and classes are numbered from 1.
import ./classes { Class, Classification }
import ./input { Input }
import ./tables { Element, Table }

// Passes the report to `add`, a class at a time.
pub fn write<E>(input: Input, found: Classification, add: fn([u8]) fails E) {
  add(summary(input.tables.size, found))
  var text = ""
  for i, class in found.classes {
    text.clear()
    add_class(edit text, input, i + 1, class)
    add(text)
  }
}

fn summary(table_count: Int, found: Classification) -> Text {
  class_count = found.classes.size.with_noun("class", "classes")
  comparisons = found.comparisons.with_noun("direct comparison", "direct comparisons")
  "{count_tables(table_count)} in {class_count}, after {comparisons}\n"
}

fn count_tables(count: Int) -> Text { count.with_noun("table", "tables") }

fn add_class(edit text: Text, input: Input, number: Int, class: Class) {
  representative = input.tables[class.representative]
  text.add("\nclass {number}: {count_tables(class.members.size)} of order {representative.order}")
  text.add(", fingerprint {class.fingerprint.hex(16)}\n")
  add_rows(edit text, representative)
  for member in class.members {
    text.add("  table {member.position + 1} (line {input.lines[member.position]}):")
    add_renaming(edit text, member.renaming)
  }
}

// The columns line up, and the rows can be read back as input.
fn add_rows(edit text: Text, table: Table) {
  width = digit_count(table.order - 1)
  for x in 0..table.order {
    text.add("   ")
    for product in table.row(x) {
      for _ in digit_count(product)..=width { text.push(' ') }
      text.add_int(product)
    }

    text.push('\n')
  }
}

fn add_renaming(edit text: Text, names: [Element]) {
  for element, name in names { text.add(" {element}->{name}") }
  text.push('\n')
}

fn digit_count(number: Int) -> Int {
  var digits = 1, rest = number
  while rest >= 10 {
    digits += 1
    rest /= 10
  }

  digits
}
