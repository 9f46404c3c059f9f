// What the report says, byte for byte. report.stet is proved to print just this, apart from the
// line breaks that fitted_text.stet adds.
import ../census { Census }
import ../listing { Run }
import ../pen { column, hex }
import ../tables { Element, Table }
import ./grids { Heading }
import ./named_text { headed_text, renaming_text, title_text }
import ./words { has_whole_lines }

// With `heads_all`, even a plain representative is printed with a heading.
pub spec fn whole(census: Census, heads_all: Bool) -> [u8] {
  summary_text(census) + runs_text(census, heads_all, 0, census.listing.runs.size)
}

pub spec fn summary_text(census: Census) -> [u8] {
  counted(census.tables.size, "table", "tables")
    + " in "
    + counted(census.catalog.count(), "class", "classes")
    + ", after "
    + counted(census.comparisons, "direct comparison", "direct comparisons")
    + "\n"
}

pub spec fn counted(count: Int, one: [u8], many: [u8]) -> [u8] {
  decimal_with_commas(count) + " " + if count == 1 { one } else { many }
}

pub spec fn runs_text(census: Census, heads_all: Bool, start: Int, end: Int) -> [u8] {
  decreases end - start

  runs = census.listing.runs
  if not 0 <= start < end <= runs.size { return [] }
  runs_text(census, heads_all, start, end - 1)
    + run_text(census, heads_all, runs[end - 1], classes_in(runs[..end]))
}

// How many classes start among these runs.
pub spec fn classes_in(runs: [Run]) -> Int { runs.count(run => run.class_size > 0) }

// `number` is that of the run's class in the report.
pub spec fn run_text(census: Census, heads_all: Bool, run: Run, number: Int) -> [u8] {
  opaque

  (if run.class_size > 0 { opening(census, heads_all, run, number) } else { [] })
    + run.positions.flat_map(
      position => member_line(census, position, census.class_heading(run.class))
    )
}

// What comes before a class's members.
pub spec fn opening(census: Census, heads_all: Bool, run: Run, number: Int) -> [u8] {
  opaque

  table = census.catalog.representative(run.class) else return []
  "\nclass "
    + signed_decimal(number)
    + ": "
    + counted(run.class_size, "table", "tables")
    + " of order "
    + decimal(table.order)
    + ", fingerprint "
    + hex(census.catalog.fingerprint(run.class))
    + "\n"
    + table_text(census.class_heading(run.class), heads_all, table)
}

pub spec fn table_text(heading: Heading?, heads_all: Bool, table: Table) -> [u8] {
  if heading is none and not heads_all {
    rows_text(table, table.order)
  } else {
    headed_text(heading, table)
  }
}

// The first `count` rows.
pub spec fn rows_text(table: Table, count: Int) -> [u8] {
  require 0 <= count <= table.order

  if count == 0 { return [] }
  (x, n) = (count - 1, table.order)
  rows_text(table, x) + row_text(table.products[x * n..x * n + n], decimal(n - 1).size)
}

pub spec fn row_text(row: [Element], cell_width: Int) -> [u8] {
  "   " + row.flat_map(product => column(product, cell_width)) + "\n"
}

// `to` is the heading of its representative.
pub spec fn member_line(census: Census, position: Int, to: Heading?) -> [u8] {
  opaque

  (roster, from) = (census.listing.roster, census.headings.at(position))
  names = roster.renamings.get(position) else return []
  "  table "
    + decimal(position + 1)
    + " (line "
    + signed_decimal(roster.lines[position])
    + title_text(from)
    + "):"
    + renaming_text(from, names, to, names.size)
    + "\n"
}

pub proof fn runs_join(census: Census, heads_all: Bool, middle: Int, end: Int) {
  require 0 <= middle <= end <= census.listing.runs.size
  decreases end - middle
  claim runs_text(census, heads_all, 0, middle) + runs_text(census, heads_all, middle, end)
    == runs_text(census, heads_all, 0, end)

  if middle < end { runs_join(census, heads_all, middle, end - 1) }
}

pub proof fn runs_end_their_lines(census: Census, heads_all: Bool, end: Int) {
  require 0 <= end <= census.listing.runs.size
  decreases end
  claim has_whole_lines(runs_text(census, heads_all, 0, end))

  if end > 0 {
    runs = census.listing.runs
    (run, number) = (runs[end - 1], classes_in(runs[..end]))
    runs_end_their_lines(census, heads_all, end - 1)
    opening_ends_its_lines(census, heads_all, run, number)
    members_end_their_lines(census, run.positions, census.class_heading(run.class))
    unfold run_text(census, heads_all, run, number)
  }
}

proof fn opening_ends_its_lines(census: Census, heads_all: Bool, run: Run, number: Int) {
  claim has_whole_lines(opening(census, heads_all, run, number))

  if census.catalog.representative(run.class) is some(table) {
    unfold headed_text(census.class_heading(run.class), table)
  }
}

proof fn members_end_their_lines(census: Census, positions: [Int], to: Heading?) {
  decreases positions.size
  claim has_whole_lines(positions.flat_map(position => member_line(census, position, to)))

  if positions.size > 0 {
    members_end_their_lines(census, positions[..positions.size - 1], to)
  }
}
