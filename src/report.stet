// Writes out the classes. Tables and classes are numbered from 1. All the cores lay out pages of
// the report, while one at a time writes them.
import cores
import io
import ./census { Census }
import ./roster { Member, Roster, Run }
import ./tables { Order, Table }

// The report of runs[start..end], which takes about `size` bytes.
data Page { start: Int, end: Int, classes_before: Int, size: Int }

const page_size = 1 << 17

pub fn write(census: Census) {
  io.write_stdout(summary(census))
  _ = cores.fold(
    pages(census, page_size),
    :in_order,
    0,
    page => page_text(census, page),
    (edit _, take text) => io.write_stdout(text),
  )
}

fn summary(census: Census) -> Text {
  class_count = census.catalog.size().with_noun("class", "classes")
  comparisons = census.comparisons.with_noun("direct comparison", "direct comparisons")
  "{count_tables(census.roster.size)} in {class_count}, after {comparisons}\n"
}

fn count_tables(count: Int) -> Text { count.with_noun("table", "tables") }

fn pages(census: Census, full_size: Int) -> List<Page> {
  var all = List<Page>(), start = 0, size = 0, classes_before = 0, class_count = 0
  for i, run in census.runs {
    order = census.catalog.order(run.class)
    size += run.size * (34 + order * (3 + 2 * digit_count(order - 1)))
    if run.class_size > 0 {
      class_count += 1
      size += 72 + order * (4 + order * (1 + digit_count(order - 1)))
    }

    if size >= full_size or i + 1 == census.runs.size {
      all.push(Page { start, end: i + 1, classes_before, size })
      (start, size, classes_before) = (i + 1, 0, class_count)
    }
  }

  all
}

fn page_text(census: Census, page: Page) -> List<u8> {
  runs = census.runs[page.start..page.end]
  members = census.roster.members(runs)
  var text = List<u8>(), number = page.classes_before, at = 0
  text.reserve(page.size)
  for run in runs {
    if run.class_size > 0 {
      number += 1
      add_heading(edit text, census, number, run)
    }

    order = census.catalog.order(run.class)
    for member in members[at..at + run.size] { add_member(edit text, census.roster, member, order) }
    at += run.size
  }

  text
}

fn add_heading(edit text: List<u8>, census: Census, number: Int, run: Run) {
  (representative, fingerprint) = census.catalog.describe(run.class)
  text.extend("\nclass {number}: {count_tables(run.class_size)} of order {representative.order}")
  text.extend(", fingerprint {fingerprint.hex(16)}\n")
  add_rows(edit text, representative)
}

// The columns line up, and the rows can be read back as input.
fn add_rows(edit text: List<u8>, table: Table) {
  width = digit_count(table.order - 1)
  for x in 0..table.order {
    text.extend("   ")
    for product in table.row(x) {
      for _ in digit_count(product)..=width { text.push(' ') }
      text.extend_number(product, 10)
    }

    text.push('\n')
  }
}

fn add_member(edit text: List<u8>, roster: Roster, member: Member, order: Order) {
  text.extend("  table ")
  text.extend_number(member.position + 1, 10)
  text.extend(" (line ")
  text.extend_number(member.line, 10)
  text.extend("):")
  for x in 0..order {
    text.push(' ')
    text.extend_number(x, 10)
    text.extend("->")
    text.extend_number(roster.name(member, order, x), 10)
  }

  text.push('\n')
}

fn digit_count(number: Int) -> Int {
  var digits = 1, rest = number
  while rest >= 10 {
    digits += 1
    rest /= 10
  }

  digits
}
