fn tokens_of(text: [u8], part_size: Int) -> (List<u8>, List<u32>) {
  var lexer = Lexer.new(true)
  for part in text.chunks(part_size) { lexer.add(part) }
  lexer.finish()
  (copy lexer.tokens[..lexer.size], lexer.others)
}

test "words, comments and ends of lines each have their token" {
  expect tokens_of("7 099\t100\r\n# a\nx 99999 # b", 64)
    == (
      [7, 99, other_word, end_of_line, comment_line, other_word, other_word, end_of_line],
      [100, 65_536, 65_536],
    )
}

// Text that comes a byte at a time never meets the vector code.
test "vectors make the same tokens, whatever byte is in whichever lane" {
  at = each(0, 1, 2, 61, 62, 63, 64, 65, 127)
  for byte in 0..256 {
    var text =
      ("\n" + "10 2\n34\t\t56 \r\n7".repeat(2) + "\n" + "12 3 45\n".repeat(24)).into_bytes()
    text[1 + at] = u8(byte)
    expect tokens_of(text, text.size) == tokens_of(text, 1)
  }
}

test "a number is seen after a carriage return, from any lane and across any gap" {
  (indent, gap) = (" ".repeat(each(0..66)), " ".repeat(each(0, 1, 62, 63, 64, 130)))
  text = "\n{indent}\r{gap}1\n{indent}2\r{gap}\n3\n" + " ".repeat(65)
  expect tokens_of(text, text.size).0
    == [end_of_line, stray_return_line, 2, end_of_line, 3, end_of_line, end_of_line]
}
