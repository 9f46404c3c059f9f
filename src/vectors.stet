// Vectors of 64 bytes. In a `simd fn`, each of these helpers takes only a few instructions.
import masks { Lane32, Lane64 }
import ./coloring { mix }

pub type Bytes64 = [u8; 64]
pub type Words32 = [u16; 32]
pub type Half = Int where 0 <= it <= 1

pub inline fn bytes_by(byte: fn(Lane64) -> u8) -> Bytes64 {
  claim every k in 0..64 { result[k] == byte(k) }

  var bytes = [u8(0); 64]
  for k in 0..64 { bytes[k] = byte(k) }
  bytes
}

pub inline fn words_by(word: fn(Lane32) -> u16) -> Words32 {
  claim every k in 0..32 { result[k] == word(k) }

  var words = [u16(0); 32]
  for k in 0..32 { words[k] = word(k) }
  words
}

pub inline fn load(bytes: [u8], at: Int) -> Bytes64 {
  claim every k in 0..64 { result[k] == bytes[at + k] }

  part = bytes[at..][..64]
  bytes_by(k => part[k])
}

// Each index is taken modulo 64, as the instruction does.
pub inline fn look_up(from: Bytes64, indexes: Bytes64) -> Bytes64 {
  claim every k in 0..64 { result[k] == from[indexes[k] % 64] }

  bytes_by(k => from[Int(indexes[k] & 63)])
}

// Returns a bit for each lane in which the two are the same.
pub inline fn matches(a: Bytes64, b: Bytes64) -> u64 {
  claim every k in 0..64 { (result >> k & 1 == 1) == (a[k] == b[k]) }

  masks.bitmask_x64(k => a[k] == b[k])
}

// Adds `amount` in each lane where a and b are the same. The sums are hashes, so they wrap.
pub inline fn tally(edit sums: Bytes64, a: Bytes64, b: Bytes64, amount: u8) {
  claim every k in 0..64 {
    sums[k] == ((old sums)[k] + Int(amount) * Int(a[k] == b[k])) % 256
  }

  for k in 0..64 {
    sums[k] = if a[k] == b[k] { sums[k] +% amount } else { sums[k] }
  }
}

// Pairs up the bytes in the first 8 of every 16 lanes, or with a `half` of 1, in the last 8.
pub inline fn zip(low: Bytes64, high: Bytes64, half: Half) -> Words32 {
  claim every k in 0..32 {
    result[k] == low[k / 8 * 16 + half * 8 + k % 8] + 256 * Int(high[k / 8 * 16 + half * 8 + k % 8])
  }

  pairs = bytes_by(k => {
    from = k / 16 * 16 + half * 8 + k % 16 / 2
    if k % 2 == 0 { low[from] } else { high[from] }
  })

  words_by(k => pairs.load_le16(2 * k))
}

// Hashes each word, so that a sum of them depends on all of their bits. `salt` is odd.
pub inline fn scramble(words: Words32, salt: u16) -> Words32 {
  claim every k in 0..32 { result[k] == scrambled(words[k], salt) }

  product = words_by(k => words[k] *% salt)
  mixed = words_by(k => product[k] ^ product[k] >> 7 ^ 0x6b35)
  words_by(k => mixed[k] *% (mixed[k] | 1))
}

pub spec fn scrambled(word: u16, salt: u16) -> u16 {
  opaque

  product = word *% salt
  mixed = product ^ product >> 7 ^ 0x6b35
  mixed *% (mixed | 1)
}

// Hashes a key, for a fingerprint to add up.
pub inline fn spread_key(key: u16) -> u64 {
  claim result == spread(key)

  product = u64(key) *% 0x9e37_79b9_7f4a_7c15
  product ^ product >> 29
}

pub spec fn spread(key: Int) -> Int {
  opaque

  product = u64(key.floor_mod(65_536)) *% 0x9e37_79b9_7f4a_7c15
  product ^ product >> 29
}

// The low 6 bits of these are all different, so that stirring loses nothing of the sum.
const stirring: Bytes64 = {
  order = List.filled_by(64, k => k).sorted_by(k => mix(u64(k)))
  bytes_by(k => u8(order[k]) | u8.wrap(mix(u64(k))) & 0xc0)
}

// Hashes each lane's two bytes into one.
pub inline fn stir(keys: Bytes64, more: Bytes64) -> Bytes64 {
  claim every k in 0..64 { result[k] == stirred(keys[k], more[k]) }

  sums = bytes_by(k => keys[k] +% more[k])
  looked_up = look_up(stirring, sums)
  bytes_by(k => looked_up[k] ^ sums[k] & 0xc0)
}

pub spec fn stirred(key: u8, more: u8) -> u8 {
  opaque
  stirring[(key +% more) % 64] ^ (key +% more) & 0xc0
}

pub inline fn add(a: Words32, b: Words32) -> Words32 {
  claim every k in 0..32 { result[k] == (a[k] + Int(b[k])) % 65_536 }

  words_by(k => a[k] +% b[k])
}

pub const lane_numbers: Bytes64 = bytes_by(k => u8(k))

pub proof fn lanes_are_numbered() {
  claim every k in 0..64 { lane_numbers[k] == k }
}

// Transposes 8 rows of 8 bytes.
pub inline fn transposed(cells: Bytes64) -> Bytes64 {
  claim every k in 0..64 { result[k] == cells[k % 8 * 8 + k / 8] }

  bytes_by(k => cells[k % 8 * 8 + k / 8])
}

// Transposes 8 vectors of 8 runs of 8 bytes, keeping each run whole.
pub inline fn transpose_runs(edit rows: [Bytes64; 8]) {
  claim every i in 0..8 {
    every k in 0..64 { rows[i][k] == (old rows)[k / 8][8 * i + k % 8] }
  }

  zip_rows(edit rows)
  zip_rows(edit rows)
  zip_rows(edit rows)
}

inline fn zip_rows(edit rows: [Bytes64; 8]) {
  claim every i in 0..8 {
    every k in 0..64 {
      rows[i][k] == (old rows)[i / 2 + k / 8 % 2 * 4][i % 2 * 32 + k / 16 * 8 + k % 8]
    }
  }

  before = copy rows
  for i in 0..4 {
    rows[2 * i] = zip_runs(before[i], before[i + 4], 0)
    rows[2 * i + 1] = zip_runs(before[i], before[i + 4], 1)
  }
}

inline fn zip_runs(even: Bytes64, odd: Bytes64, half: Half) -> Bytes64 {
  claim every k in 0..64 {
    result[k] == (if k / 8 % 2 == 0 { even } else { odd })[half * 32 + k / 16 * 8 + k % 8]
  }

  bytes_by(k => {
    from = half * 32 + k / 16 * 8 + k % 8
    if k / 8 % 2 == 0 { even[from] } else { odd[from] }
  })
}
