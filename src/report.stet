// Writes out the classes. Tables and classes are numbered from 1. All the cores lay out pages of
// the report, while one at a time writes them.
import cores
import io
import ./census { Census }
import ./fitting { Width, fit }
import ./headings { heading_in }
import ./layout { before_cells }
import ./listing { Run, is_member, listed }
import ./naming
import ./spec/fitted_text { fitted }
import ./spec/named_text { renaming_text }
import ./pen { Pen, digit_count }
import ./spec/report_text {
  member_line, opening, row_text, rows_text, run_text, runs_text, summary_text,
}
import ./roster { Member, Roster }
import ./sheets { max_packed_order }
import ./tables { Element, Order, Table }

// The report of runs[start..end], which takes at most `size` bytes, apart from what has names.
data Page { start: Int, end: Int, classes_before: Int, size: Int }

const page_size = 1 << 17

// All that has been written to standard output. A claim can't follow the writes of several cores,
// so it follows this value, which they pass along in turn.
pub type Output { pub readonly sent: ProofOnly<List<u8>> = proof_only([]) }

fn Output.send(edit self, text: [u8]) {
  claim if succeeds { io.printed() == text and @sent == old @sent + text }

  io.write_stdout(text)
  @sent = proof_only(@sent + text)
}

// With `heads_all`, even a plain representative is printed with a heading.
pub fn write(census: Census, heads_all: Bool, width: Width?) -> Output {
  claim if succeeds {
    result.sent == fitted(report_text.whole(census, heads_all), width)
  }

  claim never uses Stdout except [Output.send]

  var output = Output {}
  output.send(fit(summary(census).into_bytes(), width))
  all = pages(census)
  proof pages_join(census, heads_all, width, all)
  proof fitted_text.fitted_joins(
    summary_text(census),
    runs_text(census, heads_all, 0, census.listing.runs.size),
    width,
  )
  write_pages(census, heads_all, width, all, output)
}

fn write_pages(
  census: Census,
  heads_all: Bool,
  width: Width?,
  all: [Page],
  take output: Output,
) -> Output {
  proved require every page in all {
    0 <= page.start <= census.listing.runs.size
      and page.classes_before == report_text.classes_in(census.listing.runs[..page.start])
  }

  claim if succeeds {
    result.sent
      == output.sent
        + all.flat_map(page => fitted(runs_text(census, heads_all, page.start, page.end), width))
  }

  cores.fold(
    all,
    :in_order,
    output,
    page => fit(page_text(census, heads_all, page), width),
    (edit so_far, take text) => so_far.send(text),
  )
}

fn summary(census: Census) -> Text {
  claim result == summary_text(census)

  class_count = census.catalog.size().with_noun("class", "classes")
  comparisons = census.comparisons.with_noun("direct comparison", "direct comparisons")
  "{count_tables(census.listing.roster.size())} in {class_count}, after {comparisons}\n"
}

fn count_tables(count: Int) -> Text { count.with_noun("table", "tables") }

// Whether the pages follow each other, from the first run up to this one.
spec fn reach(all: [Page], runs: [Run], end: Int) -> Bool {
  end == (all.last()?.end else 0) and every i, page in all {
    page.start == (if i == 0 { 0 } else { all[i - 1].end })
      and 0 <= page.start <= page.end <= runs.size
  }
}

proof fn pages_join(census: Census, heads_all: Bool, width: Int?, all: [Page]) {
  spec end = all.last()?.end else 0

  require reach(all, census.listing.runs, end)
  decreases all.size

  claim all.flat_map(page => fitted(runs_text(census, heads_all, page.start, page.end), width))
    == fitted(runs_text(census, heads_all, 0, end), width)

  if all.last() is some(last) {
    pages_join(census, heads_all, width, all[..all.size - 1])
    report_text.runs_join(census, heads_all, last.start, last.end)
    report_text.runs_end_their_lines(census, heads_all, last.start)
    fitted_text.fitted_joins(
      runs_text(census, heads_all, 0, last.start),
      runs_text(census, heads_all, last.start, last.end),
      width,
    )
  }
}

// The most bytes that each part of the report can take. A Pen panics if it runs out of room, so
// these have to follow any change to `add_opening` or `add_member`. What naming.stet writes isn't
// counted, since `Pen.put_extra` makes room for that.
type Room { class_line: Int, member_label: Int }

fn Room.of(roster: Roster) -> Room {
  // There are no more classes than tables, and no more tables than lines.
  class_number = digit_count(roster.size())
  class_size = roster.size().with_commas().size
  order = digit_count(tables.max_order)
  line_number = digit_count(roster.last_line())
  table_number = line_number
  Room {
    class_line: "\nclass :  tables of order , fingerprint \n".size
      + class_number
      + class_size
      + order
      + pen.hex_digits,
    member_label: "  table  (line ):\n".size + table_number + line_number,
  }
}

// A class's line, and its representative's rows.
inline fn Room.for_opening(self, order: Order) -> Int {
  cell = " ".size + digit_count(order - 1)
  @class_line + order * (before_cells.size + order * cell + "\n".size)
}

inline fn Room.for_member(self, order: Order) -> Int {
  pair = " ->".size + 2 * digit_count(order - 1)
  @member_label + order * pair
}

fn pages(census: Census) -> List<Page> {
  claim reach(result, census.listing.runs, census.listing.runs.size)
  claim every page in result {
    page.classes_before == report_text.classes_in(census.listing.runs[..page.start])
  }

  room = Room.of(census.listing.roster)
  var all = List<Page>(), start = 0, size = 0, names_size = 0, classes_before = 0, class_count = 0
  for i, run in census.listing.runs {
    invariant reach(all, census.listing.runs, start)
      and 0 <= start <= i
      and (i < census.listing.runs.size or start == i)

    invariant classes_before == report_text.classes_in(census.listing.runs[..start])
    invariant class_count == report_text.classes_in(census.listing.runs[..i])

    order = census.catalog.order(run.class)
    size += run.size * room.for_member(order)
    if run.class_size > 0 {
      class_count += 1
      size += room.for_opening(order)
    }

    // Each member repeats its representative's names, so long ones mean fewer members to a page.
    names_size += run.size * (census.class_heading_line(run.class)?.size else 0)
    if size + names_size >= page_size or i + 1 == census.listing.runs.size {
      all.push(Page { start, end: i + 1, classes_before, size })
      (start, size, names_size, classes_before) = (i + 1, 0, 0, class_count)
    }
  }

  all
}

fn page_text(census: Census, heads_all: Bool, page: Page) -> List<u8> {
  require 0 <= page.start <= page.end <= census.listing.runs.size
  claim if page.classes_before == report_text.classes_in(census.listing.runs[..page.start]) {
    result == runs_text(census, heads_all, page.start, page.end)
  }

  spec all = census.listing.runs
  members = census.listing.members(page.start, page.end)
  var text = Pen.new(page.size), number = page.classes_before, at = 0
  for i in page.start..page.end {
    invariant at == listed(all[page.start..i]).size
    invariant if page.classes_before == report_text.classes_in(all[..page.start]) {
      number == report_text.classes_in(all[..i])
        and text.text() == runs_text(census, heads_all, page.start, i)
    }

    run = census.listing.runs[i]
    number += Int(run.class_size > 0)
    proof listed_splits(all, page.start, i, page.end)
    add_run(edit text, census, heads_all, run, number, members[at..at + run.size])
    at += run.size
  }

  text.into_bytes()
}

proof fn listed_splits(runs: [Run], start: Int, i: Int, end: Int) {
  require 0 <= start <= i < end <= runs.size
  claim listed(runs[start..i + 1]) == listed(runs[start..i]) + runs[i].positions
  claim listed(runs[start..end])
    == listed(runs[start..i]) + runs[i].positions + listed(runs[i + 1..end])
}

// `number` is that of the run's class in the report.
inline fn add_run(
  edit text: Pen,
  census: Census,
  heads_all: Bool,
  run: Run,
  number: Int,
  members: [Member],
) {
  proved require listing.is_run(census.listing.classes, run) and members.size == run.size
  proved require every k, member in members {
    is_member(census.listing.roster, member, run.positions[k])
  }

  claim text.text() == (old text).text() + run_text(census, heads_all, run, number)

  proof unfold run_text(census, heads_all, run, number)
  if run.class_size > 0 { add_opening(edit text, census, heads_all, number, run) }
  spec before = text.text()
  order = census.catalog.order(run.class)
  to = census.class_heading_line(run.class)
  new_names = if census.headings.is_empty() { [] } else { naming.names(to, order) }
  for done, member in members {
    invariant text.text()
      == before + run.positions[..done].flat_map(
        position => member_line(census, position, census.class_heading(run.class))
      )

    prove census.listing.classes[member.position] == run.class
    if to is none and census.headings.line(member.position) is none {
      add_member(edit text, census, member, order)
    } else {
      text.put_extra(naming.member_text(census, member, new_names, proof_only(heading_in(to))))
    }
  }
}

inline fn add_opening(edit text: Pen, census: Census, heads_all: Bool, number: Int, run: Run) {
  proved require run.class_size > 0
  claim text.text() == (old text).text() + opening(census, heads_all, run, number)

  proof unfold opening(census, heads_all, run, number)
  (representative, fingerprint) = census.catalog.describe(run.class)
  text.put("\nclass ")
  text.put_number(number)
  text.put(": ")
  add_class_size(edit text, run.class_size)
  text.put(" of order ")
  text.put_short_number(representative.order)
  text.put(", fingerprint ")
  text.put_hex(fingerprint)
  text.put("\n")
  heading = census.class_heading_line(run.class)
  if heading is none and not heads_all {
    add_rows(edit text, representative)
  } else {
    text.put_extra(naming.headed_text(heading, representative))
  }
}

inline fn add_class_size(edit text: Pen, size: Size) {
  claim text.text() == (old text).text() + report_text.counted(size, "table", "tables")

  if size < 1000 {
    text.put_number(size)
    if size == 1 { text.put(" table") } else { text.put(" tables") }
  } else {
    text.put(count_tables(size))
  }
}

// The columns line up, and the rows can be read back as input.
inline fn add_rows(edit text: Pen, table: Table) {
  claim text.text() == (old text).text() + rows_text(table, table.order)

  cell_width = digit_count(table.order - 1)
  for x in 0..table.order { add_row(edit text, table.row(x), table.order, cell_width) }
}

// A column starts with a space, so the line starts with layout.row_indent.
inline fn add_row(edit text: Pen, row: [Element], _order: Order, cell_width: Int) {
  proved require cell_width == decimal(_order - 1).size
    and every product in row { product < _order }
  claim text.text() == (old text).text() + row_text(row, cell_width)

  text.put(before_cells)
  spec before = text.text()
  for done, product in row {
    invariant text.text()
      == before + row[..done].flat_map(earlier => pen.column(earlier, cell_width))

    text.put_column(product, cell_width)
  }

  text.put("\n")
}

// The line of a plain member of a plain representative.
inline fn add_member(edit text: Pen, census: Census, member: Member, order: Order) {
  spec roster = census.listing.roster
  proved require roster.has_member(member) and roster.renamings[member.position].size == order
  proved require every name in roster.renamings[member.position] { name < order }
  proved require census.headings.at(member.position) is none
  claim text.text() == (old text).text() + member_line(census, member.position, none)

  text.put("  table ")
  text.put_number(member.position + 1)
  text.put(" (line ")
  text.put_number(member.line)
  text.put("):")
  if order <= max_packed_order {
    add_short_renaming(edit text, census.listing.roster, member, order)
  } else {
    add_renaming(edit text, census.listing.roster, member, order)
  }

  text.put("\n")
}

const short_renaming = " 0->? 1->? 2->? 3->? 4->? 5->? 6->? 7->?"

inline fn add_short_renaming(edit text: Pen, all: Roster, member: Member, order: Order) {
  proved require all.has_member(member)
    and all.renamings[member.position].size == order
    and order <= max_packed_order
  proved require every name in all.renamings[member.position] { name < order }
  claim text.text()
    == (old text).text() + renaming_text(none, all.renamings[member.position], none, order)

  var line = [u8(0); 40]
  line.copy_from(short_renaming)
  for x in 0..max_packed_order {
    invariant every k in 0..40 { k % 5 == 4 or line[k] == short_renaming[k] }

    line[5 * x + 4] = '0' + u8(all.name(member, order, x))
  }

  proof fills_in(line, all.renamings[member.position], order)
  text.put_first(5 * order, line)
}

proof fn fills_in(line: [u8; 40], names: [Element], count: Int) {
  require 0 <= count <= names.size <= 8,
    every k in 0..40 { k % 5 == 4 or line[k] == short_renaming[k] }
  require every x, name in names { name < 8 and line[5 * x + 4] == '0' + name }
  decreases count
  claim line[..5 * count] == renaming_text(none, names, none, count)

  if count > 0 {
    x = count - 1
    fills_in(line, names, x)
  }
}

inline fn add_renaming(edit text: Pen, all: Roster, member: Member, order: Order) {
  proved require all.has_member(member) and all.renamings[member.position].size == order
  claim text.text()
    == (old text).text() + renaming_text(none, all.renamings[member.position], none, order)

  for x in 0..order {
    invariant text.text()
      == (old text).text() + renaming_text(none, all.renamings[member.position], none, x)

    text.put(" ")
    text.put_short_number(x)
    text.put("->")
    text.put_short_number(all.name(member, order, x))
  }
}
