// The tables that have been read from a piece of the input, each in the form that suits its order.
import ./headings { Headings, heading_in }
import ./medium { Medium }
import ./small { Small }
import ./spec/format { Entry }
import ./spec/grids { Heading }
import ./spec/lists { indexes, is_rising }
import ./tables { Table }

// lines[i] is the line that tables[i] starts on. The tables are sorted into tiers by
// their order, and each is kept with its index.
pub type Input {
  pub readonly tables: ProofOnly<List<Table>> = proof_only([]),
  pub readonly lines: List<Size> = [],
  pub readonly headings: Headings = Headings.new(),
  pub readonly small: List<Small> = [],
  pub readonly small_indexes: List<Int> = [],
  pub readonly medium: List<(Int, Medium)> = [],
  pub readonly large: List<(Int, Table)> = [],
}
  claim @lines.size == @headings.all.size == @tables.size and @small.size == @small_indexes.size
  claim every i, table in @small { @tables.get(@small_indexes[i]) == table.table() }
  claim every entry in @medium { @tables.get(entry.0) == entry.1.table() }
  claim every entry in @large { @tables.get(entry.0) == entry.1 }
  claim is_rising(@small_indexes) and is_rising(indexes(@medium)) and is_rising(indexes(@large))

  // Each table is in exactly one tier.
  claim every index: Int {
    @small_indexes.count_of(index)
        + indexes(@medium).count_of(index)
        + indexes(@large).count_of(index)
      == Int(0 <= index < @tables.size)
  }

pub spec fn Input.entries(self) -> [Entry] { format.entries_of(@tables, @lines, @headings.all) }

pub spec fn entry_of(line: Int, heading: Heading?, table: Table) -> Entry {
  Entry { line, products: format.numbers(table.products), heading }
}

pub fn Input.new() -> Input {
  claim result.tables == []

  Input {}
}

// Whether this is the input `before` with one more table.
pub spec fn Input.has_added(self, before: Input, line: Int, heading: [u8]?, table: Table) -> Bool {
  @entries() == before.entries() + [entry_of(line, heading_in(heading), table)]
}

// `heading` is the first line of a table that has one.
pub fn Input.add(edit self, line: Size, heading: [u8]?, take table: Table) {
  claim @has_added(old self, line, heading, table)

  if table.order <= small.max_order { return @add_small(line, heading, Small.of(table)) }
  if table.order <= medium.max_order { return @add_medium(line, heading, Medium.of(table)) }
  @tables = proof_only(@tables + [table])
  @large.push((@lines.size, table))
  @lines.push(line)
  @headings.add(heading)
}

pub inline fn Input.add_small(edit self, line: Size, heading: [u8]?, table: Small) {
  claim @has_added(old self, line, heading, table.table())

  @tables = proof_only(@tables + [table.table()])
  @small.push(table)
  @small_indexes.push(@lines.size)
  @lines.push(line)
  @headings.add(heading)
}

pub inline fn Input.add_medium(edit self, line: Size, heading: [u8]?, take table: Medium) {
  claim @has_added(old self, line, heading, table.table())

  @tables = proof_only(@tables + [table.table()])
  @medium.push((@lines.size, table))
  @lines.push(line)
  @headings.add(heading)
}
