import system { FakeDisk }
import ./pieces { Sizes, Source }
import ./samples { cyclic_group, table_text }

with Fs, Disk, FileInfo, FileControl = FakeDisk.new()

// A Pen's margin could hide a few missing bytes, until a page had many members.
test "a page has room for its text, just where a number gains a digit or a comma" {
  (order, count) = each((1, 9), (1, 10), (1, 1000), (8, 100), (10, 10), (11, 10), (101, 1))
  Fs.files["in"] = (table_text(cyclic_group(order)) + "\n").repeat(count).into_bytes()
  var source = Source.open("in", Sizes {})
  census = Census.of(edit source)
  for page in pages(census) { expect page_text(census, false, page).size <= page.size }
}
