# Notes

## Open questions
None.

## Rules that must always hold
1. The renaming that's printed for a table turns it exactly into its class's representative, and
   never gives two elements the same name.
2. Two tables that differ only by relabeling are never put in different classes.
3. Relabeling a table never changes its fingerprint.
4. Different structures stay in separate classes, even when they have the same fingerprint.
5. Every table that I give is listed in exactly one class, and the sizes count those lists.
6. A table with a mistake in it is refused, with its line, and is never guessed at or skipped.
7. A carriage return never hides a table or a row from me: the input is read whole, or refused with
   its line.
8. Files with Windows line endings give the same report as files with plain newlines.
9. Names change only the wording. The classes, fingerprints, renamings and count of comparisons are
   those that I'd get by numbering each heading's names from 0.
10. A printed renaming, applied to my table as I wrote it, gives exactly the printed representative.
11. A printed representative, pasted back in, is read as the same table, with the same names.
    That holds at any `--width`.
12. Breaking lines never loses, repeats or reorders a word of the report.
13. Above order 8, idle elements never turn a few comparisons a table into a comparison of every pair.
    Nor do a graph's lone points, or any other elements that can all be swapped with each other.

## Other rules
- A class's representative is its first table in the input, and is listed as a member too. Classes
  and members are in the input's order, on any number of cores.
- A plain table's elements are the numbers from 0. Letters, and numbers from 1, are only read under a
  heading.
- The control characters that a name can't have are U+0000 to U+001F and U+007F to U+009F. Only ASCII
  white space ends a word, so a no-break space or a direction mark is part of a name.
- A line with a bar is never a ruling, so Markdown's `---|---` is read as a row, and refused.
- A title is only a label. It may be one of the names, or another table's title.
- A name that's repeated or isn't in the heading is reported before its row's wrong size.
- A mirror image, with rows and columns swapped, isn't a relabeling. It shares a class only if some
  renaming turns one table into the other.
- Tables of different orders may be mixed, and none has to be associative or obey any other law.
- A table that's given twice counts twice.
- A line that has only a comment doesn't end a table.
- The first mistake ends the run, and no classes are printed. Empty input isn't a mistake.
- A heading that ends in an empty comment is refused for that, whatever else is wrong with its line,
  except for a misplaced carriage return.
- A table with too few rows is reported at its first line, but only found to be short where it ends.
  So a misplaced carriage return, or any other mistake before that end, is reported instead. A headed
  table's message quotes the first name in its heading that has no row.
- A table can have at most 65,536 elements, since each is stored in 16 bits.
- A "direct comparison" is one search of a table against a representative. Each member after the
  first needs one to get its renaming, so only those beyond that are wasted.
- Sharing a fingerprint with many other structures doesn't get a table compared with them all, if
  singling out one element tells them apart. If it takes a few, they have to come from the largest
  ties that aren't of interchangeable elements. Neither is so up to order 8, where it's cheap.
- "Nearly all direct comparisons" sets no number. Today's waste up to order 8 is fine: 29
  comparisons a table, for a million tables whose elements all look alike, since that takes seconds.
- A run never gives up on a comparison, since a slow, right answer is better than none. It prints no
  sign of progress, and README.md has to say which tables are slow.
- Each input that test/speed.py makes takes under 10 seconds, however its tables are relabeled.
- A fingerprint is the same in every run of one version, but may change between versions. So may the
  count of comparisons, and which of a symmetric table's renamings is printed. None of them depends
  on the processor, the number of cores, or whether the input is a file or a pipe.
- A file of plain tables pays for headed ones in neither time nor memory. 100,000 headed tables of
  order 8 take under a second.
- Without `--width`, a run pays for it in neither time nor memory.
- Pasting a representative back matters more than the page's edge, and the input has no way to
  continue a row.
- `--width` never breaks a line at a no-break space, or any other that's part of a name. It may break
  one anywhere else that has a space, even inside `(line 7, turns):`.
- A large file is read up to the size that it had when it was opened. If it shrinks during the run,
  that's input that can't be read.
