# Notes

## Open questions
- SPEC.md gives no input format. Elements are the numbers from 0, and there are no headings. Should
  letters, or numbers from 1, be read too? They'd need a heading, since a table whose entries are
  all 1 doesn't show where its numbers start.
- Is a table the same as its mirror image, with rows and columns swapped? SPEC.md speaks only of
  relabeling, so here it isn't, unless a renaming happens to turn one into the other.

## Rules that must always hold
1. The renaming that's printed for a table turns it exactly into its class's representative, and
   never gives two elements the same name.
2. Two tables that differ only by relabeling are never put in different classes.
3. Relabeling a table never changes its fingerprint.
4. Different structures stay in separate classes, even when they have the same fingerprint.
5. Every table that I give is listed in exactly one class, and the sizes count those lists.
6. A table with a mistake in it is refused, with its line, and is never guessed at or skipped.
