import random
import ./samples
import ./tables { Order, Renaming }

data Entry { position: Int, line: Int, class: Int, names: Renaming }

const orders: List<Order> = [1, 5, 8, 9, 64, 256, 257]

test "members come back by class, as they were placed" (seed: u32) {
  var rng = random.new(seed), roster = Roster.new(), entries = List<Entry>(), lines_before = 0
  var numbers = Map<Int, Int>()
  for _ in 0..rng.below(4) {
    var line = 0, lines = List<Int>()
    for _ in 0..rng.below(300) {
      line += rng.between(2, if rng.below(20) == 0 { 200_000 } else { 9 })
      lines.push(line)
    }

    var sheet = Sheet.new(lines)
    for index, first_line in lines {
      class = if rng.below(10) == 0 { rng.below(orders.size) } else { 1 }
      names = samples.random_renaming(edit rng, orders[class])
      sheet.place(index, class << 40, names)
      count = numbers.size
      _ = numbers.get_or_insert(class, count)
      entries.push(Entry { position: entries.size, line: lines_before + first_line, class, names })
    }

    _ = roster.add(sheet, lines_before)
    lines_before += line
  }

  // The classes are numbered backward, so sorting has to put them in order.
  classes = numbers.keys().reversed()
  runs = roster.sort(classes.size, placed => classes.size - 1 - numbers[placed >> 40])
  found = roster.members(runs).map(member => {
    class = entries[member.position].class
    names = List.filled_by(orders[class], x => u16(roster.name(member, orders[class], x)))
    Entry { position: member.position, line: member.line, class, names }
  })

  groups = entries.group_by(entry => entry.class).values()
  expect found == groups.join([])
  expect runs.filter(run => run.class_size > 0).map(run => (classes[run.class], run.class_size))
    == groups.map(group => (group[0].class, group.size))
}

test "a renaming is packed the same from bytes as from a list" (seed: u32) {
  var rng = random.new(seed), from_list = Sheet.new([1]), from_bytes = Sheet.new([1])
  names = samples.random_renaming(edit rng, max_packed_order)
  from_list.place(0, 7, names)
  from_bytes.place_packed(0, 7, names.map(name => u8(name)).load_le64(0))
  expect from_bytes == from_list
}
