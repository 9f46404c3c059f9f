// Groups tables by fingerprint, in one flat hash table with linear probing.
import ./spec/lists { is_rising }

// The positions of the tables that have one fingerprint, in rising order.
pub type Bucket = List<Int>

// The fingerprint is kept in the slot, so a probe reads nothing else.
type Slot { fingerprint: u64, bucket: Int }

const no_bucket = -1

pub spec fn times_grouped(buckets: [Bucket], wanted: Int) -> Int {
  buckets.sum(bucket => bucket.count(position => position == wanted))
}

// Returns a bucket for each fingerprint, in the order that they first appear.
pub fn group(fingerprints: [u64]) -> List<Bucket> {
  // Each position is in exactly one bucket.
  claim every wanted in 0..fingerprints.size { times_grouped(result, wanted) == 1 }
  claim every bucket in result { is_rising(bucket) }

  // Over half of the slots stay empty, so a probe soon reaches one, and the table never grows.
  slot_count = 2 << fingerprints.size.bit_width()
  var slots = List.filled(slot_count, Slot { fingerprint: 0, bucket: no_bucket })
  var buckets = List<Bucket>()
  for position, fingerprint in fingerprints {
    invariant every wanted in 0..fingerprints.size {
      times_grouped(buckets, wanted) == Int(wanted < position)
    }

    invariant every bucket in buckets {
      is_rising(bucket) and every earlier in bucket { earlier < position }
    }

    edit slot = slots[find_slot(slots, fingerprint)]
    if slot.bucket == no_bucket {
      slot = Slot { fingerprint, bucket: buckets.size }
      buckets.push([])
    }

    buckets[slot.bucket].push(position)
  }

  buckets
}

// Returns the slot that has this fingerprint, or else the empty one where it belongs. A fingerprint
// is already well mixed, so its low bits say where to start.
fn find_slot(slots: [Slot], fingerprint: u64) -> Int {
  require slots.size.is_power_of_two()

  mask = slots.size - 1
  var at = Int(fingerprint & u64(mask))
  while slots[at].bucket != no_bucket and slots[at].fingerprint != fingerprint {
    at = (at + 1) & mask
  }

  at
}
