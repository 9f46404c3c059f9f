# Notes

## Open questions
None.

## Rules that must always hold
1. The renaming that's printed for a table, applied to the table as I wrote it, gives exactly its
   class's printed representative. It never gives two elements the same name.
2. Two tables that differ only by relabeling are never put in different classes. Different structures
   never share a class, even when they have the same fingerprint.
3. Relabeling a table never changes its fingerprint.
4. Every table that I give is listed in exactly one class, and the sizes count those lists.
5. A table with a mistake in it is refused, with its line, and is never guessed at or skipped.
6. A carriage return never hides a table or a row from me: the input is read whole, or refused with
   its line. Windows line endings give the same report as newlines alone.
7. Names change only the wording. The classes, fingerprints, renamings and count of comparisons are
   those that I'd get by numbering each heading's names from 0.
8. A printed representative, pasted back in, is read as the same table, with the same names. That
   holds at any `--width`, and matters more than the page's edge, since the input has no way to
   continue a row.
9. Breaking lines never loses, repeats or reorders a word of the report.
10. Above order 8, elements that can all be swapped with each other never turn a few comparisons a
    table into a comparison of every pair. Idle elements and a graph's lone points are like that.

## Other rules
### Input
- The control characters that a name can't have are U+0000 to U+001F and U+007F to U+009F.
- Only ASCII white space ends a word. So a no-break space or a direction mark is part of a name, and
  `--width` never breaks a line there. It may break one at any other space, even inside
  `(line 7, turns):`.
- A line with a bar is never a ruling, so Markdown's `---|---` is read as a row, and refused.
- A title is only a label. It may be one of the names, or another table's title.
- A line that has only a comment doesn't end a table.
- A byte-order mark is dropped at the start of the input, and nowhere else.
- Empty input isn't a mistake.
- A large file is read up to the size that it had when it was opened. If it shrinks during the run,
  that's input that can't be read.

### Which mistake is reported
- A heading that ends in an empty comment is refused for that, whatever else is wrong with its line,
  except for a misplaced carriage return.
- A name that's repeated or isn't in the heading is reported before its row's wrong size.
- A table with too few rows is reported at its first line, but only found to be short where it ends.
  So a misplaced carriage return, or any other mistake before that end, is reported instead. A headed
  table's message quotes the first name in its heading that has no row.

### Classes
- A mirror image, with rows and columns swapped, isn't a relabeling. It shares a class only if some
  renaming turns one table into the other.
- A table that's given twice counts twice.
- A fingerprint is the same in every run of one version, but may change between versions. So may the
  count of comparisons, and which of a symmetric table's renamings is printed. Nothing in the report
  depends on the processor, the number of cores, or whether the input is a file or a pipe.

### Comparisons and time
- Sharing a fingerprint with many other structures doesn't get a table compared with them all, if
  singling out one element tells them apart. If it takes a few, they have to come from the largest
  ties that aren't of interchangeable elements. Neither is so up to order 8, where it's cheap.
- SPEC.md's "nearly all direct comparisons" sets no number. Each member after a class's first needs one
  to get its renaming, so only those beyond that are wasted. Up to order 8, it's fine to waste 29 a
  table on a million tables whose elements all look alike, since that takes seconds.
- Each input that test/speed.py makes takes under 10 seconds, however its tables are relabeled, and
  100,000 headed tables of order 8 take under a second. README.md has to say which tables are slow.
