import random
import ./samples
import ./sheets { Sheet, max_packed_order }
import ./tables { Order, Renaming }

data Entry { position: Int, line: Int, class: Int, names: Renaming }

const orders: List<Order> = [1, 5, 8, 9, 64, 256, 257]

fn place(edit sheet: Sheet, index: Int, class: Int, names: Renaming) {
  if names.size > max_packed_order { return sheet.place(index, class, names) }
  padded = List.filled_by(8, x => u8(names.get(x) else u16(x)))
  sheet.place_packed(index, class, padded.load_le64(0), u8(names.size))
}

test "members come back by class, as they were placed" (seed: u32) {
  var rng = random.new(seed), roster = Roster.new(), entries = List<Entry>(), lines_before = 0
  var numbers = Map<Int, Int>()
  for _ in 0..rng.below(4) {
    var line = 0, lines = List<Size>()
    for _ in 0..rng.below(300) {
      line += rng.between(2, if rng.below(20) == 0 { 200_000 } else { 9 })
      lines.push(line)
    }

    var sheet = Sheet.new(lines)
    for index, first_line in lines {
      class = if rng.below(10) == 0 { rng.below(orders.size) } else { 1 }
      names = samples.random_renaming(edit rng, orders[class])
      place(edit sheet, index, class << 40, names)
      count = numbers.size
      _ = numbers.get_or_insert(class, count)
      entries.push(Entry { position: entries.size, line: lines_before + first_line, class, names })
    }

    _ = roster.add(sheet, lines_before)
    lines_before += line
  }

  // The classes are numbered backward, so sorting has to put them in order.
  classes = numbers.keys().reversed()
  listing = Listing.of(
    roster,
    classes.size,
    proof_only([]),
    placed => classes.size - 1 - numbers[placed >> 40],
  )
  runs = listing.runs
  found = listing.members(0, runs.size).map(member => {
    class = entries[member.position].class
    names = List.filled_by(orders[class], x => u16(listing.roster.name(member, orders[class], x)))
    Entry { position: member.position, line: member.line, class, names }
  })

  groups = entries.group_by(entry => entry.class).values()
  expect found == groups.join([])
  expect runs.filter(run => run.class_size > 0).map(run => (classes[run.class], run.class_size))
    == groups.map(group => (group[0].class, group.size))
}
