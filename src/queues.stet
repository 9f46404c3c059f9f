// Tables that are waiting for a class, each with the seat where its class will be recorded.
import ./roster { Seat }
import ./spec/lists { indexes }

// items[k] is waiting at seats[k]. They aren't kept as pairs, so that all the items can be
// classified without being copied.
pub type Queue<T> { pub readonly seats: List<Seat> = [], pub readonly items: List<T> = [] }
  claim @seats.size == @items.size

pub spec fn times_seated(seats: [Seat], position: Int) -> Int {
  seats.count(seat => seat.position == position)
}

pub fn Queue.new() -> Queue<T> {
  claim result.seats == []

  Queue {}
}

pub fn Queue.push(edit self, seat: Seat, take item: T) {
  claim @seats == old @seats + [seat] and identical(@items, old @items + [item])

  @seats.push(seat)
  @items.push(item)
}

// Adds items that each have their index in a piece. `first` is the seat of the piece's first table.
pub fn Queue.add_all(edit self, first: Seat, take entries: List<(Int, T)>) {
  claim @seats.size == old @seats.size + entries.size and @seats[..old @seats.size] == old @seats
  claim every k, entry in entries {
    @seats[old @seats.size + k].position == first.position + entry.0
  }

  claim every position: Int {
    times_seated(@seats, position)
      == times_seated(old @seats, position) + indexes(entries).count_of(position - first.position)
  }

  claim identical(@items, old @items + entries.map(entry => entry.1))

  for (index, item) in take entries { @push(first.plus(index), item) }
}
