// Remembers each table's class, line and renaming in 11 bytes, so that the table can be dropped.
// Each piece of the input fills in its own sheet.
import ./tables { Element, Order }

// A record has a link in 6 bytes, the low bits of a line number in 2, and a renaming in 3. The link
// is the table's class until the roster is sorted, and from then on it's the class's next member.
const record_size = 11
const link_mask: u64 = (1 << 48) - 1

// Up to this order, a renaming fits in its record. A longer one's record has its offset instead.
pub const max_packed_order = 8

// A member's address is its sheet's number, and then its index there in this many bits.
const index_bits = 20
pub const max_sheet_size = 1 << index_bits

pub type Sheet {
  records: List<u8>,
  first_line: Int,
  first_position: Int = 0,

  // The index that follows each time that a record's 16 bits of line number wrap around.
  wraps: List<Int>,
  long_names: List<u8> = [],
}

// Makes a sheet for the tables that start on these lines. Each then has to be placed in a class.
pub fn Sheet.new(lines: [Int]) -> Sheet {
  require lines.size <= max_sheet_size

  first_line = lines.first() else 0
  var records = List.filled(lines.size * record_size, u8(0)), wraps = List<Int>()
  for index, line in lines {
    while (line - first_line) >> 16 > wraps.size { wraps.push(index) }
    records.store_le16(index * record_size + 6, u16.wrap(line - first_line))
  }

  Sheet { records, first_line, wraps }
}

// Places a table of up to max_packed_order. Byte x of `names` is the new name of element x.
pub inline fn Sheet.place_packed(edit self, index: Int, class: Int, names: u64) {
  pairs = (names | names >> 5) & 0x003f_003f_003f_003f
  fours = (pairs | pairs >> 10) & 0x0000_0fff_0000_0fff
  @write(index, class, Int((fours | fours >> 20) & 0xff_ffff))
}

// Places a table that's too large to pack, but whose names each fit in a byte.
pub fn Sheet.place_bytes(edit self, index: Int, class: Int, names: [u8]) {
  require max_packed_order < names.size <= 256

  @write(index, class, @long_names.size)
  @long_names.extend(names)
}

// Places a table of any order that's too large to pack.
pub fn Sheet.place(edit self, index: Int, class: Int, names: [Element]) {
  if names.size <= 256 {
    return @place_bytes(index, class, names.map(name => u8(name)))
  }

  @write(index, class, @long_names.size)
  for name in names { @long_names.put_le16(name) }
}

inline fn Sheet.write(edit self, index: Int, class: Int, names: Int) {
  edit record = @records[index * record_size..][..record_size]
  record.store_le32(0, u32.wrap(class))
  record.store_le16(4, u16(class >> 32))
  record.store_le16(8, u16.wrap(names))
  record[10] = u8(names >> 16)
}

inline fn Sheet.line(self, index: Int) -> Int {
  high = if @wraps.is_empty() { 0 } else { @wraps.partition_point(at => at <= index) }
  @first_line + (high << 16) + @records.load_le16(index * record_size + 6)
}

pub type Roster {
  sheets: List<Sheet> = [],
  pub readonly size: Int = 0,

  // The line that the last table starts on.
  pub readonly last_line: Int = 0,
}

pub fn Roster.new() -> Roster { Roster {} }

// Adds the next piece's sheet, and returns its number.
pub fn Roster.add(edit self, take sheet: Sheet, lines_before: Int) -> Int {
  sheet.first_line += lines_before
  sheet.first_position = @size
  count = sheet.records.size / record_size
  @size += count
  if count > 0 { @last_line = sheet.line(count - 1) }
  @sheets.push(sheet)
  @sheets.size - 1
}

pub fn Roster.sheet(self, number: Int) -> edit Sheet { @sheets[number] }

// Some neighboring members of a class, of which `head` is the address of the first. `class_size` is
// 0 except in a class's first run. Long chains are cut into runs so that many can be read at once.
pub data Run { class: Int, class_size: Int, head: Int, size: Int }

const max_run_size = 64

type Chain { head: Int = 0, size: Int = 0 }

// Links the members of each class, which can only be done once. Returns the runs in the report's
// order. `number_of` takes a class, as it was placed, to a number below `class_count`.
pub inline fn Roster.sort(edit self, class_count: Int, number_of: fn(Int) -> Int) -> List<Run> {
  var chains = List.filled(class_count, Chain {}), cuts = List<(Int, Int)>()
  for number in reverse 0..@sheets.size {
    edit records = @sheets[number].records
    for index in reverse 0..records.size / record_size {
      word = records.load_le64(index * record_size)
      class = number_of(Int(word & link_mask))
      edit chain = chains[class]
      if (chain.size % max_run_size == 0) & (chain.size > 0) { cuts.push((class, chain.head)) }
      records.store_le64(index * record_size, word & ~link_mask | u64(chain.head))
      chain = Chain { head: number << index_bits | index, size: chain.size + 1 }
    }
  }

  runs_of(chains, cuts)
}

// Each cut is a class and the head of a full run, and they go from the input's end to its start.
fn runs_of(chains: [Chain], cuts: [(Int, Int)]) -> List<Run> {
  var classes = List.filled_by(chains.size, class => class)
  classes.sort_by_int(class => chains[class].head)
  var runs = List<Run>(), ends = List.filled(chains.size, 0)
  runs.reserve(chains.size + cuts.size)
  for class in classes {
    chain = chains[class]
    full_runs = (chain.size - 1) / max_run_size
    size = chain.size - full_runs * max_run_size
    runs.push(Run { class, class_size: chain.size, head: chain.head, size })
    runs.grow_by(full_runs, Run { class, class_size: 0, head: 0, size: max_run_size })
    ends[class] = runs.size
  }

  for (class, head) in cuts {
    ends[class] -= 1
    runs[ends[class]].head = head
  }

  runs
}

// `position` counts the input's tables from 0.
pub type Member { pub position: Int, pub line: Int, sheet: Int, names: Int }

type Cursor { address: Int, at: Int, end: Int }

// Returns the members of each run in turn. It takes a step along every run before it takes the
// next, so that their cache misses overlap.
pub fn Roster.members(self, runs: [Run]) -> List<Member> {
  var cursors = List<Cursor>(), count = 0
  for run in runs {
    cursors.push(Cursor { address: run.head, at: count, end: count + run.size })
    count += run.size
  }

  var members = List.filled(count, Member { position: 0, line: 0, sheet: 0, names: 0 })
  while not cursors.is_empty() {
    var kept = 0
    for i in 0..cursors.size {
      cursor = copy cursors[i]
      (member, next) = @member_at(cursor.address)
      @sheets[next >> index_bits].records.prefetch((next & (max_sheet_size - 1)) * record_size)
      members[cursor.at] = member
      cursors[kept] = Cursor { address: next, at: cursor.at + 1, end: cursor.end }
      kept += Int(cursor.at + 1 < cursor.end)
    }

    cursors.truncate(kept)
  }

  members
}

// Also returns the member's link.
inline fn Roster.member_at(self, address: Int) -> (Member, Int) {
  sheet = @sheets[address >> index_bits]
  index = address & (max_sheet_size - 1)
  record = sheet.records[index * record_size..][..record_size]
  member = Member {
    position: sheet.first_position + index,
    line: sheet.line(index),
    sheet: address >> index_bits,
    names: record.load_le32(7) >> 8,
  }

  (member, Int(record.load_le64(0) & link_mask))
}

// Returns the new name of element x, in a member of this order.
pub inline fn Roster.name(self, member: Member, order: Order, x: Int) -> Int {
  if order <= max_packed_order { return member.names >> (3 * x) & 7 }
  names = @sheets[member.sheet].long_names[member.names..]
  if order <= 256 { names[x] } else { names.load_le16(2 * x) }
}
