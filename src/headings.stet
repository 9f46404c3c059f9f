// Remembers the headings of the tables that have them, for the report. A plain table takes no room.
import ./spec/grids { Heading, barred_of, heading_of }

// A heading is kept as its line, which is much smaller than a list of its names.
pub type Headings {
  lines: Map<Int, List<u8>> = Map(),
  count: Size = 0,

  // What the lines stand for, with an item for each table.
  pub readonly all: ProofOnly<List<Heading?>> = proof_only([]),
}
  claim @all.size == @count and every index, _ in @lines { 0 <= index < @count }
  claim every index, heading in @all { heading == heading_in(@lines.get(index)) }

pub spec fn heading_in(line: [u8]?) -> Heading? { heading_of(barred_of(try line)) }

pub fn Headings.new() -> Headings {
  claim result.all == []

  Headings {}
}

// Adds the next table, which has no line if it's plain.
pub inline fn Headings.add(edit self, line: [u8]?) {
  claim @all == old @all + [heading_in(line)]

  if line is some(text) { @lines[@count] = text }
  @count += 1
  @all = proof_only(@all + [heading_in(line)])
}

pub fn Headings.append(edit self, later: Headings) {
  claim @all == old @all + later.all

  for index, line in later.lines { @lines[@count + index] = line }
  @count += later.count
  @all = proof_only(@all + later.all)
}

// Whether every table is plain.
pub inline fn Headings.is_empty(self) -> Bool {
  claim if result {
    every index: Int { @at(index) is none }
  }

  @lines.is_empty()
}

pub spec fn Headings.at(self, index: Int) -> Heading? { @all.get(index) else none }

// Returns none for a plain table.
pub inline fn Headings.line(self, index: Int) -> [u8]? {
  claim heading_in(result) == @at(index)

  if @is_empty() { return none }
  (try @lines.get(index))[..]
}
