// A list of classes that grows, with a flat hash table that finds them by fingerprint.

pub trait Fingerprinted { fingerprint(self) -> u64 }

// A slot has the top of a fingerprint, above one more than its class's number. An empty one is 0.
// The numbers' 40 bits are more than any memory has room for. A fingerprint is already well mixed,
// so its low bits say where a linear probe starts.
const number_mask: u64 = (1 << 40) - 1

pub type Shelf<T> { pub readonly classes: List<T>, slots: List<u64> }

pub fn Shelf.new<T>() -> Shelf<T> { Shelf { classes: [], slots: List.filled(16, u64(0)) } }

// Returns the class's number.
pub inline fn Shelf.add<T: Fingerprinted>(edit self, take class: T) -> Int {
  claim result == old @classes.size and identical(@classes, old @classes + [class])

  if 2 * @classes.size >= @slots.size { @grow() }
  @classes.push(class)
  @file(@classes.size - 1)
  @classes.size - 1
}

// Frees the hash table, once nothing more will be looked up.
pub fn Shelf.close<T>(edit self) {
  claim identical(@classes, old @classes)

  @slots = []
}

// Filing the classes in order means that a probe meets those of one fingerprint in order too.
fn Shelf.grow<T: Fingerprinted>(edit self) {
  @slots = List.filled(2 * @slots.size, u64(0))
  for number in 0..@classes.size { @file(number) }
}

inline fn Shelf.file<T: Fingerprinted>(edit self, number: Int) {
  fingerprint = @classes[number].fingerprint()
  var at = @first_slot(fingerprint)
  while @slots[at] != 0 { at = (at + 1) & (@slots.size - 1) }
  @slots[at] = fingerprint & ~number_mask | u64(number + 1)
}

inline fn Shelf.first_slot<T>(self, fingerprint: u64) -> Int {
  Int(fingerprint & u64(@slots.size - 1))
}

// Calls `compare` on each class with this fingerprint, in order from number `first`, until it
// returns something. Returns that with the class's number, and counts the calls.
pub inline fn Shelf.find<T: Fingerprinted, R>(
  self,
  fingerprint: u64,
  first: Int,
  edit comparisons: Int,
  compare: fn(T) -> R?,
) -> (Int, R)? {
  claim if result is some((number, found)) {
    0 <= number < @classes.size
      and compare(@classes[number]) is some(same)
      and identical(found, same)
  }

  var at = @first_slot(fingerprint)
  while @slots[at] != 0 {
    slot = @slots[at]
    at = (at + 1) & (@slots.size - 1)
    number = Int(slot & number_mask) - 1
    if (slot ^ fingerprint) > number_mask or number < first { continue }
    if @classes[number].fingerprint() != fingerprint { continue }
    comparisons += 1
    if take compare(@classes[number]) is some(found) { return (number, found) }
  }

  none
}

// These two start to fetch what `find` will read. Call the second some time after the first.
pub inline fn Shelf.prefetch_slot<T>(self, fingerprint: u64) {
  @slots.prefetch(@first_slot(fingerprint))
}

pub inline fn Shelf.prefetch_class<T>(self, fingerprint: u64) {
  at = @first_slot(fingerprint)
  first = @slots[at]
  slot = if (first ^ fingerprint) <= number_mask {
    first
  } else {
    @slots[(at + 1) & (@slots.size - 1)]
  }

  @classes.prefetch(Int(slot & number_mask) - 1)
}
