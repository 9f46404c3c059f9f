data Item { hash: u64, label: u8 }

Item is Fingerprinted {
  fn fingerprint(self) -> u64 { @hash }
}

// There are few fingerprints. Many start from the last slot, or differ only in their middle bits.
test "it tries the classes with a fingerprint in order, as a scan does" (
  parts: List<(u8, u8)>,
  first: u8,
) {
  items = parts.map(((bits, label)) => Item {
    hash: u64(bits & 1) << 63 | u64(bits & 2) << 30 | (0xffff - u64(bits >> 6)),
    label: label % 4,
  })

  var shelf = Shelf<Item>()
  for number, item in items { expect shelf.add(item) == number }
  start = Int(first) % (items.size + 1)
  for item in items {
    var comparisons = 0
    found = shelf.find(item.hash, start, edit comparisons, other => {
      if other.label == item.label { some(other.hash) } else { none }
    })

    expected = items[start..].find(item).map(at => start + at)
    expect found == expected.map(number => (number, item.hash))
    tried = items[start..(expected else items.size - 1) + 1]
    expect comparisons == tried.count(other => other.hash == item.hash)
  }
}
