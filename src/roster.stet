// The sheets of all the pieces, which together have a record for each table of the input.
import ./sheets { Sheet, max_sheet_size }
import ./small { PerElement, SmallOrder }
import ./tables { Element, Order }

// Where a table's record is. `position` counts the input's tables from 0.
pub data Seat { sheet: Int, position: Int }

pub inline fn Seat.plus(self, count: Int) -> Seat { Seat { ..self, position: @position + count } }

pub type Roster {
  sheets: List<Sheet> = [],

  // The position that each sheet starts at, and then the one that the next will.
  pub readonly starts: List<Int> = [0],
  lines_before: List<Size> = [],

  // What the sheets say, by position.
  pub readonly links: ProofOnly<List<Int>> = proof_only([]),
  pub readonly lines: ProofOnly<List<Int>> = proof_only([]),
  pub readonly renamings: ProofOnly<List<List<Element>>> = proof_only([]),

  // An address is a seat in one number, which fits in a link.
  pub readonly addresses: ProofOnly<List<Int>> = proof_only([]),
}
  claim @starts.size == @sheets.size + 1 and @lines_before.size == @sheets.size
  claim @links.size == @lines.size == @renamings.size == @addresses.size == @starts[@sheets.size]
  claim @starts[0] == 0 and every t in 0..@starts.size {
    every s in 0..t { @starts[s] <= @starts[t] }
  }
  claim every s, sheet in @sheets { @starts[s + 1] == @starts[s] + sheet.lines.size }
  claim every s, sheet in @sheets {
    every i, link in sheet.links { @links.get(@starts[s] + i) == link }
  }
  claim every s, sheet in @sheets {
    every i, line in sheet.lines { @lines.get(@starts[s] + i) == @lines_before[s] + line }
  }
  claim every s, sheet in @sheets {
    every i, renaming in sheet.renamings { @renamings.get(@starts[s] + i) == renaming }
  }
  claim every s, sheet in @sheets {
    every i in 0..sheet.lines.size { @addresses.get(@starts[s] + i) == s * max_sheet_size + i }
  }
  claim every address in @addresses { 0 <= address < @sheets.size * max_sheet_size }
  claim every q in 0..@addresses.size {
    every p in 0..q { @addresses[p] < @addresses[q] }
  }

// A link has room for the addresses of this many sheets, which would be a 64 TB file.
const max_sheet_count = 1 << 28

pub fn Roster.new() -> Roster {
  claim result.links == []

  Roster {}
}

pub fn Roster.size(self) -> Int {
  claim result == @links.size

  @starts[@sheets.size]
}

// Returns the line that the last table starts on.
pub fn Roster.last_line(self) -> Int {
  number = @sheets.find_last_where(sheet => sheet.size() > 0) else return 0
  @lines_before[number] + @sheets[number].line(@sheets[number].size() - 1)
}

// Adds the next piece's sheet, and returns the seat of its first table.
pub fn Roster.add(edit self, take sheet: Sheet, lines_before: Size) -> Seat {
  claim result.position == old @links.size
  claim @links == old @links + sheet.links and @renamings == old @renamings + sheet.renamings
  claim @lines == old @lines + sheet.lines.map(line => lines_before + line)

  if @sheets.size >= max_sheet_count { panic("the input has too many pieces") }
  first = Seat { sheet: @sheets.size, position: @size() }
  @links = proof_only(@links + sheet.links)
  @lines = proof_only(@lines + sheet.lines.map(line => lines_before + line))
  @renamings = proof_only(@renamings + sheet.renamings)
  @addresses = proof_only(
    @addresses + range_list(0, sheet.lines.size).map(i => first.sheet * max_sheet_size + i)
  )
  @starts.push(first.position + sheet.size())
  @lines_before.push(lines_before)
  @sheets.push(sheet)
  first
}

// Whether this is the roster `before` with one more table placed.
pub spec fn Roster.has_placed(
  self,
  before: Roster,
  position: Int,
  class: Int,
  renaming: [Element],
) -> Bool {
  0 <= position < before.links.size
    and @links == before.links.with_item_at(position, class)
    and @renamings == before.renamings.with_item_at(position, renaming)
    and @lines == before.lines
}

// These two are as for a Sheet.
pub inline fn Roster.place_packed(
  edit self,
  seat: Seat,
  class: Int,
  names: PerElement,
  order: SmallOrder,
) {
  proved require every x in 0..8 { small.name(names, x) < 8 }
  claim @has_placed(old self, seat.position, class, small.renaming(names, order))

  @sheets[seat.sheet].place_packed(seat.position - @starts[seat.sheet], class, names, order)
  @links = proof_only(@links.with_item_at(seat.position, class))
  @renamings = proof_only(@renamings.with_item_at(seat.position, small.renaming(names, order)))
}

pub fn Roster.place(edit self, seat: Seat, class: Int, names: [Element]) {
  claim @has_placed(old self, seat.position, class, names)

  @sheets[seat.sheet].place(seat.position - @starts[seat.sheet], class, names)
  @links = proof_only(@links.with_item_at(seat.position, class))
  @renamings = proof_only(@renamings.with_item_at(seat.position, names))
}

pub inline fn Roster.link(self, seat: Seat) -> Int {
  claim @links.get(seat.position) == result

  @sheets[seat.sheet].link(seat.position - @starts[seat.sheet])
}

// Changes a table's link, and returns the table's address.
pub inline fn Roster.set_link(edit self, seat: Seat, link: Int) -> Int {
  claim @addresses.get(seat.position) == result
  claim @links == (old @links).with_item_at(seat.position, link)
  claim @lines == old @lines and @renamings == old @renamings
  claim @addresses == old @addresses and @starts == old @starts

  index = seat.position - @starts[seat.sheet]
  @sheets[seat.sheet].set_link(index, link)
  @links = proof_only(@links.with_item_at(seat.position, link))
  seat.sheet * max_sheet_size + index
}

// A table as the report lists it. `sheet` and `names` say where its renaming is kept.
pub type Member { pub position: Int, pub line: Int, sheet: Int, names: Int }

pub const no_member = Member { position: 0, line: 0, sheet: 0, names: 0 }

// Whether the member has all that the roster says of the table at its position.
pub spec fn Roster.has_member(self, member: Member) -> Bool {
  opaque

  claim if result { @lines.get(member.position) == member.line }

  @lines.get(member.position) == member.line
    and @sheets.get(member.sheet) is some(sheet)
    and sheet.has_names(member.names, @renamings[member.position])
    and sheet.renamings.has(@renamings[member.position])
}

// Also returns the member's link.
pub inline fn Roster.member_at(self, address: Size) -> (Member, Int) {
  claim @has_member(result.0)
  claim @addresses[result.0.position] == address and @links[result.0.position] == result.1

  (number, index) = (address / max_sheet_size, address % max_sheet_size)
  sheet = @sheets[number]
  member = Member {
    position: @starts[number] + index,
    line: @lines_before[number] + sheet.line(index),
    sheet: number,
    names: sheet.names(index),
  }

  (member, sheet.link(index))
}

pub inline fn Roster.prefetch(self, address: Size) {
  @sheets[address / max_sheet_size].prefetch(address % max_sheet_size)
}

// Returns the new name of element x, in a member of this order.
pub inline fn Roster.name(self, member: Member, order: Order, x: Int) -> Int {
  claim if @has_member(member) and @renamings[member.position].size == order and 0 <= x < order {
    result == @renamings[member.position][x]
  }

  @sheets[member.sheet].name(member.names, order, x)
}
