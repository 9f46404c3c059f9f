// What the code that writes the report's lines and the code that breaks them have to agree on.

// A representative's rows and heading start this way, and no other line of the report may. That's
// how fitting.stet knows to leave them whole. spec/line_breaks.stet proves that it does.
pub const row_indent = "    "

// What's written before such a line's first cell. Every cell starts with a space, and that one
// completes the indent.
pub const before_cells = row_indent[1..]

// Columns are lined up, and lines are fitted, by counting code points.
pub fn length_of(text: [u8]) -> Int {
  claim result == text.char_count()

  (text.utf8() else panic("names are UTF-8")).char_count()
}
