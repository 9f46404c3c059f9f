// Remembers the class, line and renaming of each table in a piece of the input. That takes 11
// bytes, so the table itself can be dropped.
import ./small { PerElement, SmallOrder }
import ./tables { Element, Order }

// A record has a link in 6 bytes, the low bits of a line number in 2, and a renaming in 3. The link
// is the table's class until the roster is sorted, and from then on it's the class's next member.
type Record = [u8; 11]
const link_mask: u64 = (1 << 48) - 1

// Up to this order, a renaming fits in its record. A longer one's record has its offset instead.
pub const max_packed_order = 8

pub const max_sheet_size = 1 << 20

pub type Sheet {
  records: List<Record>,
  first_line: Int,

  // The index that follows each time that a record's 16 bits of line number wrap around.
  wraps: List<Int>,
  long_names: List<u8> = [],

  // What the records stand for. A table's renaming is empty until it's placed in a class.
  pub readonly links: ProofOnly<List<Int>>,
  pub readonly lines: ProofOnly<List<Size>>,
  pub readonly renamings: ProofOnly<List<List<Element>>>,
}
  claim @links.size == @lines.size == @renamings.size == @records.size
    and @records.size <= max_sheet_size
  claim every i, record in @records { link_in(record) == @links[i] }
  claim every i, record in @records {
    has_line(line_in(record), @wraps, i, @lines[i] - @first_line)
  }
  claim every i, record in @records { has_renaming(names_in(record), @long_names, @renamings[i]) }

spec fn link_in(record: Record) -> Int { record.load_le32(0) + (Int(record.load_le16(4)) << 32) }

spec fn line_in(record: Record) -> Int { record.load_le16(6) }

spec fn names_in(record: Record) -> Int { record.load_le16(8) + (Int(record[10]) << 16) }

spec fn has_line(low_bits: Int, wraps: [Int], index: Int, line: Int) -> Bool {
  0 <= line
    and low_bits == line % 65_536
    and line / 65_536 <= wraps.size
    and every k, at in wraps { (at <= index) == (k < line / 65_536) }
}

spec fn has_renaming(names: Int, long_names: [u8], renaming: [Element]) -> Bool {
  n = renaming.size
  if n <= max_packed_order {
    every x in 0..n { renaming[x] == names >> (3 * x) & 7 }
  } else if n <= 256 {
    0 <= names <= long_names.size - n and every x in 0..n { renaming[x] == long_names[names + x] }
  } else {
    0 <= names <= long_names.size - 2 * n and every x in 0..n {
      renaming[x] == long_names[names + 2 * x] + 256 * Int(long_names[names + 2 * x + 1])
    }
  }
}

// Makes a sheet for the tables that start on these lines. Each then has to be placed in a class.
pub fn Sheet.new(lines: [Size]) -> Sheet {
  require lines.size <= max_sheet_size, lines.is_sorted()

  claim result.lines == lines and every renaming in result.renamings { renaming == [] }

  first_line = lines.first() else 0
  var records = List.filled(lines.size, [u8(0); 11]), wraps = List<Int>()
  for index, line in lines {
    invariant every at in wraps { at < index }
    invariant wraps.size == if index == 0 { 0 } else { (lines[index - 1] - first_line) / 65_536 }

    while (line - first_line) >> 16 > wraps.size {
      invariant every i in 0..index {
        has_line(line_in(records[i]), wraps, i, lines[i] - first_line)
      }

      wraps.push(index)
    }

    records[index].store_le16(6, u16.wrap(line - first_line))
  }

  Sheet {
    records,
    first_line,
    wraps,
    links: proof_only(lines.map(_ => 0)),
    lines: proof_only(lines),
    renamings: proof_only(lines.map(_ => List<Element>())),
  }
}

pub inline fn Sheet.size(self) -> Int {
  claim result == @lines.size

  @records.size
}

// Whether this is the sheet `before` with one more table placed.
pub spec fn Sheet.has_placed(
  self,
  before: Sheet,
  index: Int,
  class: Int,
  renaming: [Element],
) -> Bool {
  0 <= index < before.lines.size
    and @links == before.links.with_item_at(index, class)
    and @renamings == before.renamings.with_item_at(index, renaming)
    and @lines == before.lines
}

// Places a table of up to max_packed_order.
pub inline fn Sheet.place_packed(
  edit self,
  index: Int,
  class: Int,
  names: PerElement,
  _order: SmallOrder,
) {
  proved require every x in 0..8 { small.name(names, x) < 8 }
  claim @has_placed(old self, index, class, small.renaming(names, _order))

  write(edit @records[index], class, pack(names))
  @links = proof_only(@links.with_item_at(index, class))
  @renamings = proof_only(@renamings.with_item_at(index, small.renaming(names, _order)))
}

inline fn pack(names: PerElement) -> Int {
  proved require every x in 0..8 { small.name(names, x) < 8 }
  claim every x in 0..8 { result >> (3 * x) & 7 == small.name(names, x) }

  pairs = (names | names >> 5) & 0x003f_003f_003f_003f
  fours = (pairs | pairs >> 10) & 0x0000_0fff_0000_0fff
  Int((fours | fours >> 20) & 0xff_ffff)
}

// Places a table that's too large to pack, but whose names each fit in a byte.
pub fn Sheet.place_bytes(edit self, index: Int, class: Int, names: [u8]) {
  require max_packed_order < names.size <= 256
  claim @has_placed(old self, index, class, names.map(name => Element(name)))

  write(edit @records[index], class, @long_names.size)
  @long_names.extend(names)
  @links = proof_only(@links.with_item_at(index, class))
  @renamings = proof_only(@renamings.with_item_at(index, names.map(name => Element(name))))
}

// Places a table of any order that's too large to pack.
pub fn Sheet.place(edit self, index: Int, class: Int, names: [Element]) {
  claim @has_placed(old self, index, class, names)

  if names.size <= 256 {
    return @place_bytes(index, class, names.map(name => u8(name)))
  }

  write(edit @records[index], class, @long_names.size)
  @long_names.extend(wide_bytes(names))
  @links = proof_only(@links.with_item_at(index, class))
  @renamings = proof_only(@renamings.with_item_at(index, names))
}

fn wide_bytes(names: [Element]) -> List<u8> {
  claim result.size == 2 * names.size
  claim every x, name in names { name == result[2 * x] + 256 * Int(result[2 * x + 1]) }

  var bytes = List<u8>()
  for name in names { bytes.put_le16(name) }
  bytes
}

inline fn write(edit record: Record, link: Int, names: Int) {
  claim link_in(record) == link and names_in(record) == names
  claim line_in(record) == line_in(old record)

  record.store_le32(0, u32.wrap(link))
  record.store_le16(4, u16(link >> 32))
  record.store_le16(8, u16.wrap(names))
  record[10] = u8(names >> 16)
}

pub inline fn Sheet.line(self, index: Int) -> Int {
  claim 0 <= index < @lines.size and result == @lines[index]

  low_bits = @records[index].load_le16(6)
  high = if @wraps.is_empty() { 0 } else { @wraps.partition_point(at => at <= index) }
  @first_line + (high << 16) + low_bits
}

pub inline fn Sheet.link(self, index: Int) -> Int {
  claim 0 <= index < @links.size and result == @links[index]

  Int(@records[index].load_le64(0) & link_mask)
}

pub inline fn Sheet.set_link(edit self, index: Int, link: Int) {
  require 0 <= link <= link_mask
  claim 0 <= index < @links.size and @links == (old @links).with_item_at(index, link)
  claim @lines == old @lines and @renamings == old @renamings

  relink(edit @records[index], u64(link))
  @links = proof_only(@links.with_item_at(index, link))
}

inline fn relink(edit record: Record, link: u64) {
  proved require link <= link_mask
  claim link_in(record) == link
  claim line_in(record) == line_in(old record) and names_in(record) == names_in(old record)

  record.store_le64(0, record.load_le64(0) & ~link_mask | link)
}

pub inline fn Sheet.prefetch(self, index: Int) { @records.prefetch(index) }

// Returns a table's renaming if that's packed, or else its offset. Either is for `name`.
pub inline fn Sheet.names(self, index: Int) -> Int {
  claim 0 <= index < @renamings.size and @has_names(result, @renamings[index])

  Int(@records[index].load_le32(7) >> 8)
}

pub spec fn Sheet.has_names(self, names: Int, renaming: [Element]) -> Bool {
  opaque
  has_renaming(names, @long_names, renaming)
}

// Returns the new name of element x, in a table of this order.
pub inline fn Sheet.name(self, names: Int, order: Order, x: Int) -> Int {
  claim every renaming in @renamings {
    if @has_names(names, renaming) and renaming.size == order and 0 <= x < order {
      result == renaming[x]
    }
  }

  if order <= max_packed_order { return names >> (3 * x) & 7 }
  if order <= 256 { @long_names[names + x] } else { @long_names.load_le16(names + 2 * x) }
}
