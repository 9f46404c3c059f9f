fn written(write: fn(edit Pen)) -> List<u8> {
  var pen = Pen.new(100)
  write(edit pen)
  pen.into_bytes()
}

fn expect_printed(number: Size) {
  expect written((edit pen) => pen.put_number(number)) == "{number}".bytes
  expect written((edit pen) => pen.put_short_number(number)) == "{number}".bytes
}

test "numbers are written as the language prints them" (number: Size, bits: u64) {
  expect_printed(number)
  expect_printed(Int(bits % 100_000_000))
  expect written((edit pen) => pen.put_hex(bits)) == bits.hex(16).bytes
}

test "every group of four digits is right, in either half of a number" {
  for group in 0..=10_000 {
    expect_printed(group)
    expect_printed(group * 10_000 + 9999 - min(group, 9999))
  }
}

test "a column is as wide as it's asked to be" {
  number = each(0, 9, 10, 99, 100, 65_535)
  for cell_width in digit_count(number)..=5 {
    expect written((edit pen) => pen.put_column(number, cell_width))
      == "{number}".pad_start(cell_width + 1).bytes
  }
}
