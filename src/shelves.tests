data Item { hash: u64 }

Item is Fingerprinted {
  fn fingerprint(self) -> u64 { @hash }
}

// There are few fingerprints. Many start from the last slot, or differ only in their middle bits.
test "a probe meets the classes with a fingerprint in order, as a scan does" (
  parts: List<u8>,
  first: u8,
) {
  items = parts.map(bits => Item {
    hash: u64(bits & 1) << 63 | u64(bits & 2) << 30 | (0xffff - u64(bits >> 6)),
  })

  var shelf = Shelf<Item>()
  for number, item in items { expect shelf.add(item) == number }
  start = Int(first) % (items.size + 1)
  for item in items {
    var probe = shelf.probe(item.hash, start), found = List<Int>()
    while shelf.next(edit probe) is some(number) { found.push(number) }
    all = List.filled_by(items.size, number => number)
    expect found == all[start..].filter(number => items[number].hash == item.hash)
  }
}
