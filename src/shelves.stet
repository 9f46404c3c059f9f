// A list of classes that grows, with a flat hash table that finds them by fingerprint.

pub trait Fingerprinted { fingerprint(self) -> u64 }

// A slot has the top of a fingerprint, above one more than its class's number. An empty one is 0.
// The numbers' 40 bits are more than any memory has room for. A fingerprint is already well mixed,
// so its low bits say where a linear probe starts.
const number_mask: u64 = (1 << 40) - 1

// `homes` has the slot of each class. A shelf that's been closed has no slots.
pub type Shelf<T: Fingerprinted> {
  pub readonly classes: List<T>,
  slots: List<u64>,
  homes: ProofOnly<List<Int>> = proof_only([]),
}
  claim @homes.size == @classes.size and @classes.size < number_mask
  claim @slots.size == 0
    or (@slots.size.is_power_of_two() and every number, class in @classes {
      is_filed(@slots, class.fingerprint(), number, @homes[number])
    })

// Whether the class is in this slot, and a probe for it meets no empty one on the way.
spec fn is_filed(slots: [u64], fingerprint: u64, number: Int, home: Int) -> Bool {
  0 <= number < number_mask
    and slots.get(home) == slot_for(fingerprint, number)
    and every at, slot in slots {
      slot != 0 or not is_between(start_of(fingerprint, slots.size), at, home)
    }
}

// Whether a probe from `start` passes `at` before it gets to `end`.
spec fn is_between(start: Int, at: Int, end: Int) -> Bool {
  if start <= end { start <= at < end } else { start <= at or at < end }
}

spec fn slot_for(fingerprint: u64, number: Int) -> u64 {
  opaque

  require 0 <= number < number_mask
  claim result != 0 and result & number_mask == number + 1 and (result ^ fingerprint) <= number_mask

  fingerprint & ~number_mask | u64(number + 1)
}

spec fn start_of(fingerprint: u64, slot_count: Int) -> Int {
  opaque
  if 0 < slot_count < 1 << 64 { Int(fingerprint & u64(slot_count - 1)) } else { 0 }
}

pub fn Shelf.new<T: Fingerprinted>() -> Shelf<T> {
  Shelf { classes: [], slots: List.filled(16, u64(0)) }
}

// Returns the class's number.
pub inline fn Shelf.add<T: Fingerprinted>(edit self, take class: T) -> Int {
  require @classes.size + 1 < number_mask
  claim result == old @classes.size and identical(@classes, old @classes + [class])

  if 2 * @classes.size >= @slots.size { @grow() }
  home = file(edit @slots, class.fingerprint(), @classes.size)
  @homes = proof_only(@homes + [home])
  @classes.push(class)
  @classes.size - 1
}

// Frees the hash table, once nothing more will be looked up.
pub fn Shelf.close<T: Fingerprinted>(edit self) {
  claim identical(@classes, old @classes)

  @slots = []
}

// Filing the classes in order means that a probe meets those of one fingerprint in order too.
fn Shelf.grow<T: Fingerprinted>(edit self) {
  require @slots.size > 0
  claim identical(@classes, old @classes) and @slots.size > 0

  @slots = List.filled(2 * @slots.size, u64(0))
  spec var homes = List<Int>()
  for number, class in @classes {
    invariant homes.size == number and @slots.size == 2 * old @slots.size
    invariant every done in 0..number {
      is_filed(@slots, @classes[done].fingerprint(), done, homes[done])
    }

    home = file(edit @slots, class.fingerprint(), number)
    spec homes = homes + [home]
  }

  @homes = proof_only(homes)
}

// Returns the slot that it took.
inline fn file(edit slots: [u64], fingerprint: u64, number: Int) -> Int {
  proved require slots.size.is_power_of_two() and 0 <= number < number_mask
  claim is_filed(slots, fingerprint, number, result)
  claim every at, slot in old slots { slot == 0 or slots[at] == slot }

  var at = first_slot(slots, fingerprint)
  while slots[at] != 0 {
    // No empty slot is passed, so a probe won't stop short of this class.
    invariant 0 <= at < slots.size and every other, slot in slots {
      slot != 0 or not is_between(start_of(fingerprint, slots.size), other, at)
    }

    at = next_slot(slots, at)
  }

  slots[at] = fingerprint & ~number_mask | u64(number + 1)
  at
}

inline fn first_slot(slots: [u64], fingerprint: u64) -> Int {
  claim 0 <= result < slots.size and result == start_of(fingerprint, slots.size)

  Int(fingerprint & u64(slots.size - 1))
}

inline fn next_slot(slots: [u64], at: Int) -> Int {
  claim if slots.size.is_power_of_two() and 0 <= at < slots.size {
    result == if at + 1 == slots.size { 0 } else { at + 1 }
  }

  (at + 1) & (slots.size - 1)
}

// A walk along the classes that have this fingerprint, in order from number `first`.
pub type Probe { pub readonly fingerprint: u64, pub readonly first: Int, at: Int }

// Whether the probe has yet to return this class.
pub spec fn Shelf.is_ahead<T: Fingerprinted>(self, probe: Probe, number: Int) -> Bool {
  max(probe.first, 0) <= number < @classes.size
    and @classes[number].fingerprint() == probe.fingerprint
    and 0 <= probe.at < @slots.size
    and (probe.at == @homes[number]
      or is_between(start_of(probe.fingerprint, @slots.size), probe.at, @homes[number]))
}

pub inline fn Shelf.probe<T: Fingerprinted>(self, fingerprint: u64, first: Int) -> Probe {
  claim every number in max(first, 0)..@classes.size {
    @classes[number].fingerprint() != fingerprint or @is_ahead(result, number)
  }

  Probe { fingerprint, first, at: first_slot(@slots, fingerprint) }
}

// Returns the number of the probe's next class. None is ever passed over.
pub inline fn Shelf.next<T: Fingerprinted>(self, edit probe: Probe) -> Int? {
  claim if result is some(number) { 0 <= number < @classes.size }
  claim every number in 0..@classes.size {
    if @is_ahead(old probe, number) {
      result is some(found) and (found == number or @is_ahead(probe, number))
    }
  }

  while @slots[probe.at] != 0 {
    invariant every number in 0..@classes.size {
      not @is_ahead(old probe, number) or @is_ahead(probe, number)
    }

    slot = @slots[probe.at]
    probe.at = next_slot(@slots, probe.at)
    number = Int(slot & number_mask) - 1
    if (slot ^ probe.fingerprint) > number_mask or number < probe.first { continue }
    if @classes[number].fingerprint() == probe.fingerprint { return number }
  }

  none
}

// These two start to fetch what a probe will read. Call the second some time after the first.
pub inline fn Shelf.prefetch_slot<T: Fingerprinted>(self, fingerprint: u64) {
  @slots.prefetch(first_slot(@slots, fingerprint))
}

pub inline fn Shelf.prefetch_class<T: Fingerprinted>(self, fingerprint: u64) {
  at = first_slot(@slots, fingerprint)
  first = @slots[at]
  slot = if (first ^ fingerprint) <= number_mask { first } else { @slots[next_slot(@slots, at)] }

  @classes.prefetch(Int(slot & number_mask) - 1)
}
