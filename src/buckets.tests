fn slow_group(fingerprints: [u64]) -> List<Bucket> {
  var buckets = Map<u64, Bucket>()
  for position, fingerprint in fingerprints {
    buckets.get_or_insert(fingerprint, []).push(position)
  }

  buckets.values()
}

// There are few fingerprints, and many of them start from the same slot.
test "it groups as the built-in Map does" (parts: List<(u8, u8)>) {
  fingerprints = parts.map(((high, low)) => u64(high % 4) << 62 | u64(low % 8))
  expect group(fingerprints) == slow_group(fingerprints)
}

test "a probe wraps around from the last slot to the first" {
  last = u64.max_value()
  expect group([last, last >> 1, 0, last >> 1, last, 0]) == [[0, 4], [1, 3], [2, 5]]
}

test "there's room when every fingerprint is different" {
  count = each(0, 1, 2, 3, 1023, 1024)
  expect group(List.filled_by(count, i => u64(i))) == List.filled_by(count, i => [i].list())
}
