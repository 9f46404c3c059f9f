// Writes out the classes. Tables and classes are numbered from 1. All the cores lay out pages of
// the report, while one at a time writes them.
import cores
import io
import ./census { Census }
import ./listing { Run }
import ./pen { Pen, digit_count }
import ./roster { Member, Roster }
import ./sheets { max_packed_order }
import ./tables { Order, Table }

// The report of runs[start..end], which takes at most `size` bytes.
data Page { start: Int, end: Int, classes_before: Int, size: Int }

const page_size = 1 << 17

pub fn write(census: Census) {
  io.write_stdout(summary(census))
  _ = cores.fold(
    pages(census),
    :in_order,
    0,
    page => page_text(census, page),
    (edit _, take text) => io.write_stdout(text),
  )
}

fn summary(census: Census) -> Text {
  class_count = census.catalog.size().with_noun("class", "classes")
  comparisons = census.comparisons.with_noun("direct comparison", "direct comparisons")
  "{count_tables(census.listing.roster.size())} in {class_count}, after {comparisons}\n"
}

fn count_tables(count: Int) -> Text { count.with_noun("table", "tables") }

fn pages(census: Census) -> List<Page> {
  // No number has more digits than the last line's, and commas don't double a count's.
  member_words = "  table  (line ):\n".size + 2 * digit_count(census.listing.roster.last_line())
  heading = "\nclass :  tables of order , fingerprint \n".size
    + 16
    + 5
    + 3 * digit_count(census.listing.roster.size())
  var all = List<Page>(), start = 0, size = 0, classes_before = 0, class_count = 0
  for i, run in census.listing.runs {
    order = census.catalog.order(run.class)
    width = digit_count(order - 1)
    size += run.size * (member_words + order * (3 + 2 * width))
    if run.class_size > 0 {
      class_count += 1
      size += heading + order * (4 + order * (1 + width))
    }

    if size >= page_size or i + 1 == census.listing.runs.size {
      all.push(Page { start, end: i + 1, classes_before, size })
      (start, size, classes_before) = (i + 1, 0, class_count)
    }
  }

  all
}

fn page_text(census: Census, page: Page) -> List<u8> {
  runs = census.listing.runs[page.start..page.end]
  members = census.listing.members(page.start, page.end)
  var text = Pen.new(page.size), number = page.classes_before, at = 0
  for run in runs {
    if run.class_size > 0 {
      number += 1
      add_heading(edit text, census, number, run)
    }

    order = census.catalog.order(run.class)
    for member in members[at..at + run.size] {
      add_member(edit text, census.listing.roster, member, order)
    }

    at += run.size
  }

  text.into_bytes()
}

inline fn add_heading(edit text: Pen, census: Census, number: Int, run: Run) {
  (representative, fingerprint) = census.catalog.describe(run.class)
  text.put("\nclass ")
  text.put_number(number)
  text.put(": ")
  if run.class_size < 1000 {
    text.put_number(run.class_size)
    if run.class_size == 1 { text.put(" table") } else { text.put(" tables") }
  } else {
    text.put(count_tables(run.class_size))
  }

  text.put(" of order ")
  text.put_short_number(representative.order)
  text.put(", fingerprint ")
  text.put_hex(fingerprint)
  text.put("\n")
  add_rows(edit text, representative)
}

// The columns line up, and the rows can be read back as input.
inline fn add_rows(edit text: Pen, table: Table) {
  width = digit_count(table.order - 1)
  for x in 0..table.order {
    text.put("   ")
    for product in table.row(x) { text.put_column(product, width) }
    text.put("\n")
  }
}

const short_renaming = " 0->? 1->? 2->? 3->? 4->? 5->? 6->? 7->?"

inline fn add_member(edit text: Pen, all: Roster, member: Member, order: Order) {
  text.put("  table ")
  text.put_number(member.position + 1)
  text.put(" (line ")
  text.put_number(member.line)
  text.put("):")
  if order <= max_packed_order {
    var names = [u8(0); 40]
    names.copy_from(short_renaming)
    for x in 0..max_packed_order { names[5 * x + 4] = '0' + u8(all.name(member, order, x)) }
    text.put_first(5 * order, names)
  } else {
    for x in 0..order {
      text.put(" ")
      text.put_short_number(x)
      text.put("->")
      text.put_short_number(all.name(member, order, x))
    }
  }

  text.put("\n")
}
